// The chef's courses: their order, their pace and the piece that each is served on.
import calls { Edit, Seen }
import server/backend { Tx }
import ../share/model { Course, CourseDetails }
import ./access
import ./history
import ./planning
import ./rows { SavedCourse }
import ./state { State }

const max_courses = 30

export mutation add_course(edit db: State, edit tx: Tx, details: CourseDetails) -> Text {
  access.check_may_edit(tx, :menu)
  if db.courses.size() >= max_courses {
    fail calls.invalid("A menu has at most {max_courses} courses.")
  }

  check_piece_exists(db, details.piece_id)
  last_position = db.courses.all().map(row => row.value().position).max() else 0
  id = tx.new_id()
  db.courses.insert(id, SavedCourse { details, position: last_position + 1 })
  history.record(edit db, edit tx, "Added {describe(db, details)}")
  id
}

export mutation change_course(
  edit db: State,
  edit tx: Tx,
  id: Text,
  change: Edit<CourseDetails>,
) -> CourseDetails {
  access.check_may_edit(tx, :menu)
  saved = find_course(db, id)
  details = change.over(saved.details)
  check_piece_exists(db, details.piece_id)
  db.courses.put(id, SavedCourse { ..saved, details })
  if details != saved.details {
    history.record(edit db, edit tx, "Changed {describe(db, details)}")
  }

  details
}

// Puts a course just before another, or else last.
export mutation move_course(edit db: State, edit tx: Tx, id: Text, before_id: Text?) {
  access.check_may_edit(tx, :menu)
  name = find_course(db, id).details.name
  var order = planning.courses_in(db).map(course => course.id).filter(other => other != id)
  place = match before_id {
    some(next) => order.find(next) else fail calls.invalid("The menu has changed. Try again.")
    none => order.size
  }

  order.insert(place, id)
  for position, course_id in order {
    _ = db.courses.update(course_id, course => { course.position = position })
  }

  history.record(edit db, edit tx, "Made {name} course {place + 1}")
}

export mutation remove_course(edit db: State, edit tx: Tx, seen: Seen<Course>) {
  access.check_may_edit(tx, :menu)
  id = seen.value.id
  seen.check_unchanged(Course { id, details: find_course(db, id).details })
  db.courses.remove(id)
  history.record(edit db, edit tx, "Took {seen.value.details.name} off the menu")
}

fn find_course(db: State, id: Str) -> SavedCourse {
  db.courses.get(id) else fail calls.not_found("That course has been taken off the menu.")
}

pub fn check_piece_exists(db: State, piece_id: Text?) {
  if piece_id is some(id) and not db.pieces.has(id) {
    fail calls.invalid("The ceramicist has removed that piece. Choose another.", field: "piece_id")
  }
}

fn describe(db: State, course: CourseDetails) -> Text {
  match db.pieces.get(course.piece_id else "") {
    some(piece) => "{course.name}, on {piece.details.name}"
    none => "{course.name}, which has no piece yet"
  }
}
