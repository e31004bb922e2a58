// What "busy" means, in the brief's own terms. Only proofs use this, so it's never built.
import ./model { Course, Party, Plan }

// How many of a piece are busy during this minute, across the whole dining room.
pub spec fn busy(plan: Plan, piece_id: Str, minute: Int) -> Int {
  plan.parties.sum(party => busy_for(plan, party, piece_id, minute))
}

pub spec fn busy_for(plan: Plan, party: Party, piece_id: Str, minute: Int) -> Int {
  range_list(0, plan.courses.size)
    .sum(index => busy_in_course(plan, party, index, piece_id, minute))
}

// A piece is busy from plating until it's washed.
pub spec fn busy_in_course(
  plan: Plan,
  party: Party,
  index: Int,
  piece_id: Str,
  minute: Int,
) -> Int {
  course = plan.courses.get(index)?.details else return 0
  served = party.details.seated.minute + time_for(plan.courses[..index]) + course.pause
  is_busy = served - course.plating <= minute < served + course.eating + plan.washing
  if course.piece_id != piece_id or not is_busy { return 0 }

  guests = party.details.guests
  match course.portion {
    :per_guest => guests
    :per_pair => guests / 2 + guests % 2
    :per_table => 1
  }
}

pub spec fn time_for(courses: [Course]) -> Int {
  courses.sum(course => course.details.pause + course.details.eating)
}
