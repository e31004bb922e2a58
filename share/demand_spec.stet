// What "busy" means, in the brief's own terms. Only proofs use this, so it's never built.
import ./model { Course, Party, Plan }

// How many of a piece are busy during this minute, across the whole dining room, if every party is
// on time.
pub spec fn busy(plan: Plan, piece_id: Str, minute: Int) -> Int {
  plan.parties.sum(party => busy_for(plan, party, piece_id, minute))
}

pub spec fn busy_for(plan: Plan, party: Party, piece_id: Str, minute: Int) -> Int {
  claim result >= 0 and (minute >= 0 or result == 0)

  range_list(0, plan.courses.size)
    .sum(index => busy_in_course(plan, party, index, piece_id, minute))
}

// A piece is busy from plating until it's washed.
pub spec fn busy_in_course(
  plan: Plan,
  party: Party,
  index: Int,
  piece_id: Str,
  minute: Int,
) -> Int {
  course = plan.courses.get(index)?.details else return 0
  served = party.details.seated.minute + time_for(plan.courses[..index]) + course.pause
  is_busy = served - course.plating <= minute < served + course.eating + plan.washing
  if course.piece_id != piece_id or not is_busy { return 0 }

  guests = party.details.guests
  match course.portion {
    :per_guest => guests
    :per_pair => guests / 2 + guests % 2
    :per_table => 1
  }
}

pub spec fn time_for(courses: [Course]) -> Int {
  courses.sum(course => course.details.pause + course.details.eating)
}

// ## Parties that sit down late

// A party's own allowance takes the place of the usual one.
pub spec fn allowance(plan: Plan, party: Party) -> Int {
  if party.details.allowance is some(own) { own } else { plan.allowance }
}

// An evening is how late each party is, and each may be up to its allowance, whatever the others
// do.
pub spec fn is_allowed(evening: [Int], plan: Plan) -> Bool {
  evening.size == plan.parties.size
    and every index, party in plan.parties { 0 <= evening[index] <= allowance(plan, party) }
}

// A late party's whole meal moves with it.
pub spec fn busy_on(evening: [Int], plan: Plan, piece_id: Str, minute: Int) -> Int {
  require evening.size == plan.parties.size

  range_list(0, plan.parties.size)
    .sum(index => busy_for(plan, plan.parties[index], piece_id, minute - evening[index]))
}

// The most that one party could hold in this minute, if it's up to `late` minutes late.
pub spec fn most_for(plan: Plan, party: Party, piece_id: Str, minute: Int, late: Int) -> Int {
  opaque

  require late >= 0
  decreases late
  claim every delay in 0..late + 1 { busy_for(plan, party, piece_id, minute - delay) <= result }
  claim any delay in 0..late + 1 { busy_for(plan, party, piece_id, minute - delay) == result }

  latest = busy_for(plan, party, piece_id, minute - late)
  if late == 0 {
    latest
  } else {
    max(latest, most_for(plan, party, piece_id, minute, late - 1))
  }
}

// The most that could be busy in this minute.
pub spec fn most_busy(plan: Plan, piece_id: Str, minute: Int) -> Int {
  plan.parties.sum(party => most_for(plan, party, piece_id, minute, allowance(plan, party)))
}

// The number needed is the most that could be busy at once.
pub spec fn needed(plan: Plan, piece_id: Str) -> Int {
  opaque

  claim every minute: Int { most_busy(plan, piece_id, minute) <= result }
  claim any minute: Int { most_busy(plan, piece_id, minute) == result }

  most_busy(plan, piece_id, busiest_until(plan, piece_id, Int.max_value()))
}

// This looks at every minute that there is, so that none has to be argued away.
spec fn busiest_until(plan: Plan, piece_id: Str, last: Int) -> Int {
  require Int.min_value() <= last
  decreases last - Int.min_value()
  claim Int.min_value() <= result <= last
  claim every minute: Int {
    minute > last or most_busy(plan, piece_id, minute) <= most_busy(plan, piece_id, result)
  }

  if last == Int.min_value() { return last }
  earlier = busiest_until(plan, piece_id, last - 1)
  if most_busy(plan, piece_id, last) > most_busy(plan, piece_id, earlier) { last } else { earlier }
}

// No evening that's allowed runs out, if there are as many as are needed.
pub proof fn needed_is_enough(evening: [Int], plan: Plan, piece_id: Str, minute: Int) {
  require is_allowed(evening, plan)
  claim busy_on(evening, plan, piece_id, minute) <= most_busy(plan, piece_id, minute)
  claim most_busy(plan, piece_id, minute) <= needed(plan, piece_id)
}

// The two plans differ at most in their allowances, and no party's is lower in the second.
pub spec fn is_raised(lower: Plan, higher: Plan) -> Bool {
  lower.courses == higher.courses
    and lower.washing == higher.washing
    and lower.parties.size == higher.parties.size
    and every index, was in lower.parties {
      now = higher.parties[index]
      was.details.seated == now.details.seated
        and was.details.guests == now.details.guests
        and allowance(lower, was) <= allowance(higher, now)
    }
}

pub proof fn raising_never_lowers(lower: Plan, higher: Plan, piece_id: Str) {
  require is_raised(lower, higher)
  claim needed(lower, piece_id) <= needed(higher, piece_id)

  needs_no_more(lower, higher, piece_id)
}

// If no party ever holds more, or may be later, the dining room needs no more.
pub proof fn needs_no_more(less: Plan, more: Plan, piece_id: Str) {
  require less.parties.size == more.parties.size
  require every index, party in less.parties {
    allowance(less, party) <= allowance(more, more.parties[index]) and every minute: Int {
      busy_for(less, party, piece_id, minute)
        <= busy_for(more, more.parties[index], piece_id, minute)
    }
  }

  claim needed(less, piece_id) <= needed(more, piece_id)

  prove every minute: Int {
    most_busy(less, piece_id, minute) <= most_busy(more, piece_id, minute)
  }
}

// With every allowance at 0, the number needed is the most that are busy at once on time.
pub proof fn no_allowance_is_on_time(plan: Plan, piece_id: Str) {
  require every party in plan.parties { allowance(plan, party) == 0 }
  claim every minute: Int {
    most_busy(plan, piece_id, minute) == busy(plan, piece_id, minute)
  }

  claim every minute: Int { busy(plan, piece_id, minute) <= needed(plan, piece_id) }
  claim any minute: Int { busy(plan, piece_id, minute) == needed(plan, piece_id) }
}
