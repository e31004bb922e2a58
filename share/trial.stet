// Changes to try on a plan: reusing a piece, staggering a table, or washing faster.
import ./clock { Seating }
import ./model { Part, Plan, WashingMinutes }

// Each says what it changes from, so that it can't undo a later edit that nobody saw.
pub type Change =
  | serve(course_id: Text, from: Text?, to: Text)
  | seat(party_id: Text, from: Seating, to: Seating)
  | wash(from: WashingMinutes, to: WashingMinutes)

pub table Change.part(self) -> Part {
  :serve(_, _, _)               => :menu
  :seat(_, _, _) or :wash(_, _) => :dining_room
}

// Whether the plan is still as the change found it.
pub fn Change.fits(self, plan: Plan) -> Bool {
  match self {
    :serve(id, from, to) => plan.course(id) is some(course)
      and course.details.piece_id == from
      and plan.piece(to) is not none
    :seat(id, from, _) => plan.party(id)?.details.seated == from
    :wash(from, _) => plan.washing == from
  }
}

// The id of the course or the party that it's about. The washing time has none.
pub fn Change.subject(self) -> Text {
  match self {
    :serve(id, _, _) | :seat(id, _, _) => id
    :wash(_, _) => ""
  }
}

pub fn Change.does_nothing(self) -> Bool {
  match self {
    :serve(_, from, to) => from == to
    :seat(_, from, to) => from == to
    :wash(from, to) => from == to
  }
}

pub fn Change.describe(self, plan: Plan) -> Text {
  match self {
    :serve(id, _, to) => {
      dish = plan.course(id)?.details.name else "a removed course"
      "Serve {dish} on {plan.piece(to)?.details.name else "a removed piece"}"
    }
    :seat(id, from, to) =>
      "Move {plan.party(id)?.details.name else "a removed table"} from {from} to {to}"
    :wash(from, to) => "Wash in {to.with_noun("minute", "minutes")}, not {from}"
  }
}

pub fn describe_all(changes: [Change], plan: Plan) -> Text {
  changes.map(change => change.describe(plan)).join(". ")
}

// The parties keep their positions, so that a row doesn't jump while its time is being nudged.
pub fn applied(plan: Plan, changes: [Change]) -> Plan {
  // No change touches what exists, what can be made or what has been agreed.
  claim result.pieces == plan.pieces

  var tried = copy plan
  for change in changes {
    match change {
      :serve(id, _, to) => {
        if edit tried.courses.first_where(it => it.id == id) is some(course) {
          course.details.piece_id = to
        }
      }
      :seat(id, _, to) => {
        if edit tried.parties.first_where(it => it.id == id) is some(party) {
          party.details.seated = to
        }
      }
      :wash(_, to) => tried.washing = to
    }
  }

  tried
}

// Adds a change in place of any other about the same thing. It's made to start from the saved plan,
// so a table that's moved twice is moved once, and one that's moved back isn't moved at all.
pub fn with_change(changes: [Change], change: Change, saved: Plan) -> List<Change> {
  var kept = changes.filter(other => other.subject() != change.subject())
  if from_saved(change, saved) is some(whole) and not whole.does_nothing() { kept.push(whole) }
  kept
}

fn from_saved(change: Change, saved: Plan) -> Change? {
  match change {
    :serve(id, _, to) => :serve(id, (try saved.course(id)).details.piece_id, to)
    :seat(id, _, to) => :seat(id, (try saved.party(id)).details.seated, to)
    :wash(_, to) => :wash(saved.washing, to)
  }
}
