// What a list of changes does to a plan. Trying them on the page and saving them on the server are
// both proved against this, so they can't differ. Only proofs use it, so it's never built.
import ./model { Allowance, Course, CourseDetails, Party, PartyDetails, Plan, WashingMinutes }
import ./trial { Change }

pub spec fn plan_after(changes: [Change], plan: Plan) -> Plan {
  Plan {
    pieces: plan.pieces,
    courses: plan.courses.map(it => Course {
      id: it.id,
      details: course_after(changes, it.id, it.details),
    }),
    parties: plan.parties.map(it => Party {
      id: it.id,
      details: party_after(changes, it.id, it.details),
    }),
    washing: washing_after(changes, plan.washing),
    allowance: allowance_after(changes, plan.allowance),
  }
}

// In each of these, the last change that's about the thing decides.
pub spec fn course_after(changes: [Change], id: Str, was: CourseDetails) -> CourseDetails {
  claim result == CourseDetails { ..was, piece_id: result.piece_id }

  match changes.last() {
    none => was
    some(:serve(course_id, _, to)) if course_id == id => CourseDetails { ..was, piece_id: to }
    else => course_after(changes[..changes.size - 1], id, was)
  }
}

pub spec fn party_after(changes: [Change], id: Str, was: PartyDetails) -> PartyDetails {
  claim result == PartyDetails { ..was, seated: result.seated }

  match changes.last() {
    none => was
    some(:seat(party_id, _, to)) if party_id == id => PartyDetails { ..was, seated: to }
    else => party_after(changes[..changes.size - 1], id, was)
  }
}

pub spec fn washing_after(changes: [Change], was: WashingMinutes) -> WashingMinutes {
  match changes.last() {
    none => was
    some(:wash(_, to)) => to
    else => washing_after(changes[..changes.size - 1], was)
  }
}

pub spec fn allowance_after(changes: [Change], was: Allowance) -> Allowance {
  match changes.last() {
    none => was
    some(:allow(_, to)) => to
    else => allowance_after(changes[..changes.size - 1], was)
  }
}

// The thing is still as the change found it, and a course's new piece hasn't been removed.
pub spec fn fits(change: Change, plan: Plan) -> Bool {
  match change {
    :serve(id, from, to) => (any it in plan.courses { it.id == id and it.details.piece_id == from })
      and (any it in plan.pieces { it.id == to })
    :seat(id, from, _) => any it in plan.parties { it.id == id and it.details.seated == from }
    :wash(from, _) => plan.washing == from
    :allow(from, _) => plan.allowance == from
  }
}

// Each of them fits the plan and alters something, and no two alter the same thing.
pub spec fn go_together(changes: [Change], plan: Plan) -> Bool {
  (every change in changes { fits(change, plan) and alters_something(change) })
    and (every j in 0..changes.size {
      every i in 0..j { not clash(changes[i], changes[j]) }
    })
}

// Neither list has a change that the other lacks, whatever their order.
pub spec fn are_the_same(one: [Change], other: [Change]) -> Bool {
  every change: Change { one.has(change) == other.has(change) }
}

spec fn alters_something(change: Change) -> Bool {
  match change {
    :serve(_, from, to) => from != to
    :seat(_, from, to) => from != to
    :wash(from, to) => from != to
    :allow(from, to) => from != to
  }
}

spec fn clash(one: Change, other: Change) -> Bool {
  match (one, other) {
    (:serve(id, _, _), :serve(other_id, _, _)) | (:seat(id, _, _), :seat(other_id, _, _)) =>
      id == other_id
    (:wash(_, _), :wash(_, _)) | (:allow(_, _), :allow(_, _)) => true
    else => false
  }
}
