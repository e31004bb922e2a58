// Makes the changes that someone has tried out part of the plan.
import calls
import server/backend { Tx }
import ../share/trial { Change }
import ./access
import ./history
import ./menu
import ./planning
import ./state { State }

export mutation apply(edit db: State, edit tx: Tx, changes: List<Change>) {
  save_all(edit db, tx, changes)
  history.record(edit db, edit tx, "Applied: {trial.describe_all(changes, planning.plan_in(db))}")
}

// Either all of them are saved or none is, since their effect was only seen together.
pub fn save_all(edit db: State, tx: Tx, changes: [Change]) {
  for change in changes { access.check_may_edit(tx, change.part()) }
  check_changes(db, changes)
  for change in changes { save(edit db, change) }
}

pub fn check_changes(db: State, changes: [Change]) {
  if changes.is_empty() or changes.any(change => change.does_nothing()) {
    fail calls.invalid("That wouldn't change anything.")
  }

  plan = planning.plan_in(db)
  for index, change in changes {
    if not change.fits(plan) {
      fail calls.invalid(
        "The plan has changed, so this no longer applies: {change.describe(plan)}."
      )
    }

    if changes[..index].any(earlier => earlier.subject() == change.subject()) {
      fail calls.invalid("Two of those changes are about the same thing.")
    }
  }
}

fn save(edit db: State, change: Change) {
  match change {
    :serve(id, _, piece_id) => {
      menu.check_piece_exists(db, piece_id)
      _ = db.courses.update(id, course => { course.details.piece_id = piece_id })
    }
    :seat(id, _, seated) => _ = db.parties.update(id, party => { party.details.seated = seated })
    :wash(_, minutes) => db.washing = minutes
  }
}
