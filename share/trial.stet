// Changes to try on a plan: reusing a piece, staggering a table, washing faster, or allowing for
// lateness.
part proofs/trial

import ./clock { Seating }
import ./model { Allowance, Part, Plan, WashingMinutes }
import ./trial_spec {
  allowance_after, course_after, go_together, party_after, plan_after, washing_after,
}

// Each says what it changes from, so that it can't undo a later edit that nobody saw.
pub type Change =
  | serve(course_id: Text, from: Text?, to: Text)
  | seat(party_id: Text, from: Seating, to: Seating)
  | wash(from: WashingMinutes, to: WashingMinutes)
  | allow(from: Allowance, to: Allowance)

pub table Change.part(self) -> Part {
  :serve(_, _, _)                               => :menu
  :seat(_, _, _) or :wash(_, _) or :allow(_, _) => :dining_room
}

// Whether the plan is still as the change found it.
pub fn Change.fits(self, plan: Plan) -> Bool {
  claim if plan.has_distinct_ids() { result == trial_spec.fits(self, plan) }

  match self {
    :serve(id, from, to) => plan.course(id) is some(course)
      and course.details.piece_id == from
      and plan.piece(to) is not none
    :seat(id, from, _) => plan.party(id)?.details.seated == from
    :wash(from, _) => plan.washing == from
    :allow(from, _) => plan.allowance == from
  }
}

pub type Subject = course(id: Text) | party(id: Text) | washing | allowance

// What it's about.
pub fn Change.subject(self) -> Subject {
  match self {
    :serve(id, _, _) => :course(id)
    :seat(id, _, _) => :party(id)
    :wash(_, _) => :washing
    :allow(_, _) => :allowance
  }
}

pub fn Change.does_nothing(self) -> Bool {
  match self {
    :serve(_, from, to) => from == to
    :seat(_, from, to) => from == to
    :wash(from, to) => from == to
    :allow(from, to) => from == to
  }
}

pub fn Change.describe(self, plan: Plan) -> Text {
  match self {
    :serve(id, _, to) => {
      dish = plan.course(id)?.details.name else "a removed course"
      "Serve {dish} on {plan.piece(to)?.details.name else "a removed piece"}"
    }
    :seat(id, from, to) =>
      "Move {plan.party(id)?.details.name else "a removed table"} from {from} to {to}"
    :wash(from, to) => "Wash in {to.with_noun("minute", "minutes")}, not {from}"
    :allow(from, to) => "Allow for parties {to.with_noun("minute", "minutes")} late, not {from}"
  }
}

pub fn describe_all(changes: [Change], plan: Plan) -> Text {
  changes.map(change => change.describe(plan)).join(". ")
}

// The order that changes were tried in makes no difference to them.
pub fn are_alike(one: [Change], other: [Change]) -> Bool {
  claim result == trial_spec.are_the_same(one, other)

  one.all(change => other.has(change)) and other.all(change => one.has(change))
}

// The parties keep their positions, so that a row doesn't jump while its time is being nudged.
pub fn applied(plan: Plan, changes: [Change]) -> Plan {
  // No change touches what exists, what can be made or what has been agreed.
  claim result.pieces == plan.pieces
  claim if plan.has_distinct_ids() {
    result == plan_after(changes, plan) and result.has_distinct_ids()
  }

  var tried = copy plan
  for done, change in changes {
    invariant if plan.has_distinct_ids() { tried == plan_after(changes[..done], plan) }

    match change {
      :serve(id, _, to) => {
        if edit tried.courses.first_where(it => it.id == id) is some(course) {
          course.details.piece_id = to
        }
      }
      :seat(id, _, to) => {
        if edit tried.parties.first_where(it => it.id == id) is some(party) {
          party.details.seated = to
        }
      }
      :wash(_, to) => tried.washing = to
      :allow(_, to) => tried.allowance = to
    }
  }

  tried
}

// Adds a change in place of any other about the same thing. It's made to start from the saved plan,
// so a table that's moved twice is moved once, and one that's moved back isn't moved at all.
pub fn with_change(changes: [Change], change: Change, saved: Plan) -> List<Change> {
  // Either way, the plan that's tried is the one that was being tried, with this change made to it.
  claim if saved.has_distinct_ids() {
    plan_after(result, saved) == plan_after([change], plan_after(changes, saved))
  }

  // So long as it's to a piece that exists, the server can save what this builds up.
  claim if saved.has_distinct_ids() and go_together(changes, saved) {
    go_together(result, saved)
      or (change is :serve(_, _, to) and every it in saved.pieces { it.id != to })
  }

  var kept = changes.filter(other => other.subject() != change.subject())
  proof leaving_out(changes, change.subject(), kept)
  if from_saved(change, saved) is some(whole) and not whole.does_nothing() { kept.push(whole) }
  kept
}

fn from_saved(change: Change, saved: Plan) -> Change? {
  match change {
    :serve(id, _, to) => :serve(id, (try saved.course(id)).details.piece_id, to)
    :seat(id, _, to) => :seat(id, (try saved.party(id)).details.seated, to)
    :wash(_, to) => :wash(saved.washing, to)
    :allow(_, to) => :allow(saved.allowance, to)
  }
}
