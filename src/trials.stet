// Makes the changes that someone has tried out part of the plan.
part proofs/trials

import calls { Seen }
import server/backend { Tx }
import ../share/commission_spec
import ../share/demand_spec
import ../share/effect { Effect }
import ../share/model { are_distinct, Course, Party, Piece, Plan }
import ../share/trial { Change }
import ../share/trial_spec { allowance_after, course_after, party_after, washing_after }
import ./access
import ./history
import ./menu
import ./planning
import ./rows { SavedCourse, SavedParty }
import ./state { State }

// `seen` has the figures that were shown for these changes alone.
export mutation apply(edit db: State, edit tx: Tx, changes: List<Change>, seen: Seen<Effect>) {
  claim succeeds
    == (are_own(changes, old tx)
      and can_be_saved(changes, old db)
      and seen.value.is_true_of(planning.plan_in(old db), changes))
  claim if succeeds { has_changes(db, old db, changes) }

  // The saved plan's two figures go from just what the person saw to just what they were told.
  claim if succeeds {
    seen.value.before.are_true_of(planning.plan_in(old db))
      and seen.value.after.are_true_of(planning.plan_in(db))
  }

  save_all(edit db, tx, changes, seen)
  history.record(edit db, edit tx, "Applied: {trial.describe_all(changes, planning.plan_in(db))}")
  proof saving_keeps_figures(changes, db, old db)
}

// The saved plan is what trying these changes showed, and differs from `was` in no other way.
pub spec fn has_changes(db: State, was: State, changes: [Change]) -> Bool {
  (every id: Text {
    db.courses.row(id) == was.courses.row(id)
      .map(it => SavedCourse { ..it, details: course_after(changes, id, it.details) })
  })
    and (every id: Text {
      db.parties.row(id) == was.parties.row(id)
        .map(it => SavedParty { details: party_after(changes, id, it.details) })
    })
    and db.washing == washing_after(changes, was.washing)
    and db.allowance == allowance_after(changes, was.allowance)
    and identical(db.pieces, was.pieces)
    and identical(db.agreements, was.agreements)
}

pub spec fn are_own(changes: [Change], tx: Tx) -> Bool {
  every change in changes { access.may_edit(tx, change.part()) }
}

pub spec fn can_be_saved(changes: [Change], db: State) -> Bool {
  changes.size > 0 and trial_spec.go_together(changes, planning.plan_in(db))
}

// Whether all that they ask for is in the saved plan, however it got there.
pub fn are_in_plan(changes: [Change], db: State) -> Bool {
  // What each is about is still there, and making it would leave the plan as it is.
  claim result == every change in changes {
    not (change.subject() is :course(id) and db.courses.row(id) is none)
      and not (change.subject() is :party(id) and db.parties.row(id) is none)
      and has_changes(db, db, [change])
  }

  changes.all(change => match change {
    :serve(id, _, to) => db.courses.get(id)?.details.piece_id == to
    :seat(id, _, to) => db.parties.get(id)?.details.seated == to
    :wash(_, to) => db.washing == to
    :allow(_, to) => db.allowance == to
  })
}

// Either all of them are saved or none is, since their effect was only seen together.
pub fn save_all(edit db: State, tx: Tx, changes: [Change], seen: Seen<Effect>) {
  claim succeeds
    == (are_own(changes, tx)
      and can_be_saved(changes, old db)
      and seen.value.is_true_of(planning.plan_in(old db), changes))
  claim if succeeds { has_changes(db, old db, changes) } else { identical(db, old db) }

  for change in changes { access.check_may_edit(tx, change.part()) }
  check_changes(db, changes)
  seen.check_unchanged(
    Effect.of(planning.plan_in(db), changes),
    message: "The figures have changed since you saw them. Look again before you go ahead.",
  )

  for done, change in changes {
    invariant has_changes(db, old db, changes[..done])

    save(edit db, change)
  }
}

pub fn check_changes(db: State, changes: [Change]) {
  claim succeeds == can_be_saved(changes, db)

  if changes.is_empty() or changes.any(change => change.does_nothing()) {
    fail calls.invalid("That wouldn't change anything.")
  }

  plan = planning.plan_in(db)
  for index, change in changes {
    if not change.fits(plan) {
      fail calls.invalid(
        "The plan has changed, so this no longer applies: {change.describe(plan)}."
      )
    }

    if changes[..index].any(earlier => earlier.subject() == change.subject()) {
      fail calls.invalid("Two of those changes are about the same thing.")
    }
  }
}

fn save(edit db: State, change: Change) {
  match change {
    :serve(id, _, piece_id) => {
      menu.check_piece_exists(db, piece_id)
      _ = db.courses.update(id, course => { course.details.piece_id = piece_id })
    }
    :seat(id, _, seated) => _ = db.parties.update(id, party => { party.details.seated = seated })
    :wash(_, minutes) => db.washing = minutes
    :allow(_, minutes) => db.allowance = minutes
  }
}
