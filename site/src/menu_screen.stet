// The chef's part: the courses, in the order that they're served.
import calls
import icons { Icon }
import extra/sortable { Sortable }
import widgets/dialog
import ../../share/commission
import ../../share/model { Course, Plan }
import ../../src/account
import ../../src/menu
import ../../src/planning
import ./course_form { EditCourseDialog, NewCourseDialog }
import ./layout { Heading, Shell }
import ./parts { IconButton, KeptBy, PieceLabel }
import ./shelf { Verdict }

view MenuScreen() at "/menu" in Shell {
  live me = await Server.account.me()
  live plan = await Server.planning.current()
  live may_edit = @me.part == :menu
  var is_adding = false
  var editing_id: Text? = none

  <title>"Menu"</title>
  <Heading
    title="Menu"
    subtitle="{@plan.courses.size.with_noun("course", "courses")}, which take a table {@plan.meal_minutes()} minutes."
  >
    if @may_edit {
      <button class="primary" on.click={@is_adding = true}>
        <Icon name={icons.plus}/>"Add a course"
      </button>
    } else {
      <KeptBy part={:menu}/>
    }
  </Heading>
  if @plan.courses.is_empty() {
    <p class="empty">"No courses yet. The chef adds each dish, and chooses its bowl or plate."</p>
  } else if @may_edit {
    <SortableCourses plan={@plan} on.change={@editing_id = value}/>
  } else {
    <ol class="courses">
      for course in @plan.courses { <li><CourseRow course={course} plan={@plan}/></li> }
    </ol>
  }
  if @is_adding {
    <NewCourseDialog pieces={@plan.pieces} on.close={@is_adding = false}/>
  }
  if @plan.courses.first_where(course => course.id == @editing_id) is some(course) {
    <EditCourseDialog course={course} pieces={@plan.pieces} on.close={@editing_id = none}/>
  }
}

view SortableCourses(plan: Plan, on.change: Text) {
  // A course stays where it was dropped while its move is on the way to the server.
  live courses = {
    var order = copy plan.courses
    for sent in Server.menu.move_course.pending {
      order = moved(order, sent.args.id, sent.args.before_id)
    }

    order
  }

  fn move(id: Text, before_id: Text?) {
    // allow(unchecked-edit): the chef drops a course into the list that they're watching.
    Server.menu.move_course(calls.Seen.of(@courses), id, before_id)
  }

  <Sortable
    class="courses"
    items={@courses}
    id={course => course.id}
    name={course => course.details.name}
    label="Courses"
    by_handle_only={true}
    on.move={move(value.id, value.before)}
  >
    view row(course) {
      <CourseRow course={course} plan={plan}>
        <CourseButtons course={course} on.change={on.change(course.id)}/>
      </CourseRow>
    }
  </Sortable>
}

fn moved(courses: [Course], id: Str, before_id: Text?) -> List<Course> {
  var others = courses.filter(course => course.id != id)
  if courses.first_where(course => course.id == id) is some(course) {
    others.insert(others.find_where(other => other.id == before_id) else others.size, course)
  }

  others
}

view CourseRow(course: Course, plan: Plan, children: view() = view() {}) {
  details = course.details

  <div class="course">
    <hgroup>
      <h2>{details.name}</h2>
      if not details.note.is_blank() { <p>{details.note}</p> }
    </hgroup>
    <div class="served-on">
      if plan.piece(details.piece_id) is some(piece) {
        <PieceLabel piece={piece}/>
        <small>{details.portion.label}</small>
        <Verdict standing={commission.standing_of(plan, piece)}/>
      } else {
        <span class="badge warning">"No piece chosen"</span>
      }
    </div>
    <dl class="pace">
      <div><dt>"Pause"</dt><dd>"{details.pause} min"</dd></div>
      <div><dt>"Plating"</dt><dd>"{details.plating} min"</dd></div>
      <div><dt>"At table"</dt><dd>"{details.eating} min"</dd></div>
    </dl>
    children()
  </div>
}

view CourseButtons(course: Course, on.change) {
  live decision = calls.deciding_on(course)
  live name = course.details.name

  <div class="row-buttons">
    <IconButton icon={icons.pencil} tip="Edit" aria-label="Edit {@name}" on.click={on.change()}/>
    <IconButton
      icon={icons.trash_2}
      tip="Remove"
      aria-label="Remove {@name}"
      on.click={
        if await dialog.confirm(
          "Take {@name} off the menu?",
          detail: "Whatever the ceramicist has agreed to make still stands.",
          accept: "Take it off",
          is_destructive: true,
        ) {
          await Server.menu.remove_course(@decision.seen)
        }
      }
    />
  </div>
}
