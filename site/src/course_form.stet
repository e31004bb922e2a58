// The chef's forms for a course.
import editing { Draft }
import widgets/dialog
import ../../share/model { Course, CourseDetails, Piece, Portion }
import ../../src/menu
import ./layout { Field }
import ./parts { FormButtons }

pub view NewCourseDialog(pieces: [Piece], on.close) {
  var draft = Draft<CourseDetails>.blank()

  <dialog.Dialog aria-label="New course" on.close={on.close()}>
    <form
      edits={edit @draft}
      key={1}
      on.submit={
        _ = await Server.menu.add_course(form)
        on.close()
      }
    >
      <h2>"New course"</h2>
      <CourseFields draft={edit @draft} pieces={pieces}/>
      <FormButtons on.cancel={on.close()}/>
    </form>
  </dialog.Dialog>
}

pub view EditCourseDialog(course: Course, pieces: [Piece], on.close) {
  var draft = Draft.of(course.details)

  <dialog.Dialog aria-label="Edit course" on.close={on.close()}>
    <form
      edits={edit @draft}
      key={course.id}
      on.submit={
        await Server.menu.change_course(course.id, form)
        on.close()
      }
    >
      <h2>"Edit course"</h2>
      <CourseFields draft={edit @draft} pieces={pieces}/>
      <FormButtons on.cancel={on.close()}/>
    </form>
  </dialog.Dialog>
}

view CourseFields(edit draft: Draft<CourseDetails>, pieces: [Piece]) {
  <Field label="Dish" value={edit @draft.name} required autofocus/>
  <Field label="Description" value={edit @draft.note}/>
  <div class="fields">
    <label>
      "Served on"
      <select value={edit @draft.piece_id}>
        <option value="">"Not chosen yet"</option>
        for piece in pieces { <option value={piece.id}>{piece.details.name}</option> }
      </select>
    </label>
    <label>
      "How many"
      <select value={edit @draft.portion}>
        for portion in Portion.all { <option value={portion.name}>{portion.label}</option> }
      </select>
    </label>
  </div>
  <div class="fields">
    <Field label="Pause before" type="number" value={edit @draft.pause} required/>
    <Field label="Plating" type="number" value={edit @draft.plating} required/>
    <Field label="At the table" type="number" value={edit @draft.eating} required/>
  </div>
  <small class="muted">
    "In minutes. The pause is how long guests wait for this course. Plating ends as it's served."
  </small>
}
