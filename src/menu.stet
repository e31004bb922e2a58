// The chef's courses: their order, their pace and the piece that each is served on.
import calls { Edit, Seen }
import server/backend { Tx }
import ../share/model { are_distinct, Course, CourseDetails }
import ./access
import ./history
import ./planning { position_of }
import ./rows { SavedCourse }
import ./state { State }

const max_courses = 30
const menu_has_changed = "The menu has changed. Try again."

export mutation add_course(edit db: State, edit tx: Tx, details: CourseDetails) -> Text {
  claim succeeds
    == (access.may_edit(old tx, :menu)
      and (old db).courses.size() < 30
      and can_be_served(details, old db))

  // It comes last.
  claim if succeeds {
    (old db).courses.row(result) is none
      and db.courses.row(result) is some(added)
      and added.details == details
      and sets_course(db, old db, result, added)
      and every other: Text {
        if (old db).courses.row(other) is some(it) { it.position < added.position }
      }
  }

  access.check_may_edit(tx, :menu)
  if db.courses.size() >= max_courses {
    fail calls.invalid("A menu has at most {max_courses} courses.")
  }

  check_piece_exists(db, details.piece_id)
  id = tx.new_id()
  db.courses.insert(id, SavedCourse { details, position: last_position(db) + 1 })
  history.record(edit db, edit tx, "Added {describe(db, details)}")
  id
}

fn last_position(db: State) -> Int {
  claim every id: Text {
    if db.courses.row(id) is some(it) { it.position <= result }
  }

  db.courses.all().values().map(course => course.position).max() else 0
}

export mutation change_course(
  edit db: State,
  edit tx: Tx,
  id: Text,
  change: Edit<CourseDetails>,
) -> CourseDetails {
  spec found = (old db).courses.row(id)
  claim succeeds
    == (access.may_edit(old tx, :menu)
      and found is some(course)
      and change.over(course.details) returns wanted
      and can_be_served(wanted, old db))
  claim if succeeds {
    found is some(course)
      and result == change.over(course.details)
      and sets_course(db, old db, id, SavedCourse { ..course, details: result })
  }

  access.check_may_edit(tx, :menu)
  saved = find_course(db, id)
  details = change.over(saved.details)
  check_piece_exists(db, details.piece_id)
  db.courses.put(id, SavedCourse { ..saved, details })
  if details != saved.details {
    history.record(edit db, edit tx, "Changed {describe(db, details)}")
  }

  details
}

// Puts a course just before another, or else last. `seen` is the menu that the chef was looking at.
export mutation move_course(
  edit db: State,
  edit tx: Tx,
  seen: Seen<List<Course>>,
  id: Text,
  before_id: Text?,
) {
  spec courses = (old db).courses
  claim succeeds
    == (access.may_edit(old tx, :menu)
      and seen.value == planning.courses_in(old db)
      and courses.row(id) is not none
      and (if before_id is some(next) { next != id and courses.row(next) is not none }))

  // It's next to the course that was named, or else last, and the others keep their order.
  claim if succeeds and before_id is some(next) { position_of(id, db) + 1 == position_of(next, db) }
  claim if succeeds and before_id is none {
    every other: Text {
      other == id or courses.row(other) is none or position_of(other, db) < position_of(id, db)
    }
  }

  claim every one: Text {
    every other: Text {
      if one != id
          and other != id
          and courses.row(one) is some(a)
          and courses.row(other) is some(b)
          and a.position < b.position {
        position_of(one, db) < position_of(other, db)
      }
    }
  }

  // Only the order changes.
  claim every other: Text {
    db.courses.row(other)?.details == courses.row(other)?.details
  }

  claim identical(db, State { ..old db, courses: db.courses, history: db.history })

  access.check_may_edit(tx, :menu)
  name = find_course(db, id).details.name
  seen.check_unchanged(planning.courses_in(db), message: menu_has_changed)
  var order = other_courses(db, id)
  place = match before_id {
    some(next) => order.find(next) else fail calls.invalid(menu_has_changed)
    none => order.size
  }

  order.insert(place, id)
  prove keeps_order(order, id, db)
  renumber(edit db, order)
  history.record(edit db, edit tx, "Made {name} course {place + 1}")
}

fn renumber(edit db: State, order: [Text]) {
  proved require are_distinct(order)
  claim every position, id in order {
    db.courses.row(id) is none or position_of(id, db) == position
  }

  claim every id: Text {
    db.courses.row(id)?.details == (old db).courses.row(id)?.details
  }

  claim identical(db, State { ..old db, courses: db.courses })

  for position, id in order {
    _ = db.courses.update(id, course => { course.position = position })
  }
}

fn other_courses(db: State, id: Str) -> List<Text> {
  claim every other: Text {
    result.has(other) == (other != id and db.courses.row(other) is not none)
  }

  claim are_distinct(result) and keeps_order(result, id, db)

  planning.courses_in(db).map(course => course.id).filter(other => other != id)
}

// Apart from the one that's moved, they're in the order that they're saved in.
spec fn keeps_order(order: [Text], moved: Str, db: State) -> Bool {
  every j in 0..order.size {
    every i in 0..j {
      order[i] == moved
        or order[j] == moved
        or position_of(order[i], db) <= position_of(order[j], db)
    }
  }
}

export mutation remove_course(edit db: State, edit tx: Tx, seen: Seen<Course>) {
  spec is_as_seen = (old db).courses.row(seen.value.id)?.details == seen.value.details
  claim succeeds == (access.may_edit(old tx, :menu) and is_as_seen)
  claim if succeeds { sets_course(db, old db, seen.value.id, none) }

  access.check_may_edit(tx, :menu)
  id = seen.value.id
  seen.check_unchanged(Course { id, details: find_course(db, id).details })
  db.courses.remove(id)
  history.record(edit db, edit tx, "Took {seen.value.details.name} off the menu")
}

// That course is now `row`, and nothing else has changed but the history.
spec fn sets_course(db: State, was: State, id: Text, row: SavedCourse?) -> Bool {
  db.courses.row(id) == row
    and db.courses.differs_only_at(was.courses, id)
    and identical(db, State { ..was, courses: db.courses, history: db.history })
}

spec fn can_be_served(course: CourseDetails, db: State) -> Bool {
  if course.piece_id is some(id) { db.pieces.row(id) is not none } else { true }
}

fn find_course(db: State, id: Str) -> SavedCourse {
  db.courses.get(id) else fail calls.not_found("That course has been taken off the menu.")
}

pub fn check_piece_exists(db: State, piece_id: Text?) {
  if piece_id is some(id) and not db.pieces.has(id) {
    fail calls.invalid("The ceramicist has removed that piece. Choose another.", field: "piece_id")
  }
}

fn describe(db: State, course: CourseDetails) -> Text {
  match db.pieces.get(course.piece_id else "") {
    some(piece) => "{course.name}, on {piece.details.name}"
    none => "{course.name}, which has no piece yet"
  }
}
