// Why the search's shortcuts are safe.
part of ideas

// These are just the changes that have to be looked at for that course or party.
spec fn are_all_for(subject: Subject, changes: [Change], plan: Plan) -> Bool {
  (every change in changes { change.subject() == subject and is_looked_at(change, plan) })
    and every change: Change {
      if change.subject() == subject and is_looked_at(change, plan) { changes.has(change) }
    }
}

// Whether that's the party or the course at these positions in the plan. The washing time and the
// usual allowance are about them all.
spec fn touches(subject: Subject, plan: Plan, party: Int, course: Int) -> Bool {
  match subject {
    :course(id) => plan.courses.get(course)?.id == id
    :party(id) => plan.parties.get(party)?.id == id
    :washing | :allowance => true
  }
}

// No change alters the menu's pace.
proof fn keeps_pace(change: Change, plan: Plan, count: Int) {
  require 0 <= count <= plan.courses.size
  claim time_for(plan_after([change], plan).courses[..count]) == time_for(plan.courses[..count])

  if count > 0 { keeps_pace(change, plan, count - 1) }
}

proof fn keeps_the_rest(
  change: Change,
  plan: Plan,
  party: Int,
  course: Int,
  piece_id: Str,
  minute: Int,
) {
  require 0 <= party < plan.parties.size and 0 <= course < plan.courses.size

  spec tried = plan_after([change], plan)
  claim touches(change.subject(), plan, party, course)
    or busy_in_course(tried, tried.parties[party], course, piece_id, minute)
      == busy_in_course(plan, plan.parties[party], course, piece_id, minute)

  keeps_pace(change, plan, course)
}

// Serving a course on another piece only matters to the piece that it leaves and the one it goes
// to.
proof fn others_are_unaffected(change: Change, plan: Plan, piece_id: Str) {
  require plan.has_distinct_ids() and trial_spec.fits(change, plan)
  require change is :serve(_, from, to) and from != piece_id and to != piece_id
  claim needed(plan_after([change], plan), piece_id) == needed(plan, piece_id)

  tried = plan_after([change], plan)
  prove every party in 0..plan.parties.size {
    every minute: Int {
      busy_for(tried, tried.parties[party], piece_id, minute)
        == busy_for(plan, plan.parties[party], piece_id, minute)
    }
  } by {
    prove every course in 0..plan.courses.size {
      busy_in_course(tried, tried.parties[party], course, piece_id, minute)
        == busy_in_course(plan, plan.parties[party], course, piece_id, minute)
    } by {
      keeps_the_rest(change, plan, party, course, piece_id, minute)
    }
  }

  demand_spec.needs_no_more(plan, tried, piece_id)
  demand_spec.needs_no_more(tried, plan, piece_id)
}

// Every party and course that holds any of the piece in that minute of that evening is among the
// uses.
spec fn has_holders(evening: [Int], piece_id: Str, minute: Int, uses: [Use], plan: Plan) -> Bool {
  evening.size == plan.parties.size and every party in 0..plan.parties.size {
    every course in 0..plan.courses.size {
      busy_in_course(plan, plan.parties[party], course, piece_id, minute - evening[party]) == 0
        or any use in uses { use.party == party and use.course == course }
    }
  }
}

spec fn has_peak_of(piece_id: Str, uses: [Use], plan: Plan) -> Bool {
  any evening: List<Int> {
    any minute: Int {
      is_allowed(evening, plan)
        and busy_on(evening, plan, piece_id, minute) == needed(plan, piece_id)
        and has_holders(evening, piece_id, minute, uses, plan)
    }
  }
}

// Every change about that course or party is covered.
spec fn is_settled(subject: Subject, ideas: [Idea], plan: Plan) -> Bool {
  every change: Change {
    change.subject() != subject or is_covered(change, ideas, plan)
  }
}

// A change to something that isn't in a piece's busiest minute leaves that minute as busy as it
// was.
proof fn peak_stays(change: Change, plan: Plan, piece_id: Str, uses: [Use]) {
  require has_peak_of(piece_id, uses, plan)
  require change.subject() is :course(_) | :party(_)
  require every use in uses { not touches(change.subject(), plan, use.party, use.course) }
  claim needed(plan_after([change], plan), piece_id) >= needed(plan, piece_id)

  prove every evening: List<Int> {
    every minute: Int {
      if is_allowed(evening, plan) and has_holders(evening, piece_id, minute, uses, plan) {
        busy_on(evening, plan, piece_id, minute) <= needed(plan_after([change], plan), piece_id)
      }
    }
  } by {
    minute_stays(change, plan, evening, piece_id, minute, uses)
  }
}

// The same evening is still allowed after the change, since that alters no allowance.
proof fn minute_stays(
  change: Change,
  plan: Plan,
  evening: [Int],
  piece_id: Str,
  minute: Int,
  uses: [Use],
) {
  require is_allowed(evening, plan) and has_holders(evening, piece_id, minute, uses, plan)
  require change.subject() is :course(_) | :party(_)
  require every use in uses { not touches(change.subject(), plan, use.party, use.course) }

  spec tried = plan_after([change], plan)
  claim busy_on(evening, plan, piece_id, minute) <= needed(tried, piece_id)

  prove every party in 0..plan.parties.size {
    busy_for(plan, plan.parties[party], piece_id, minute - evening[party])
      <= busy_for(tried, tried.parties[party], piece_id, minute - evening[party])
  } by {
    prove every course in 0..plan.courses.size {
      busy_in_course(plan, plan.parties[party], course, piece_id, minute - evening[party])
        <= busy_in_course(tried, tried.parties[party], course, piece_id, minute - evening[party])
    } by {
      keeps_the_rest(change, plan, party, course, piece_id, minute - evening[party])
    }
  }

  demand_spec.needed_is_enough(evening, tried, piece_id, minute)
}

proof fn skipping_is_safe(subject: Subject, crowding: [Use], plan: Plan) {
  require subject is :course(_) | :party(_)
  require every piece in plan.pieces {
    to_make(plan, piece) == piece.agreed or has_peak_of(piece.id, crowding, plan)
  }

  claim if every use in crowding { not touches(subject, plan, use.party, use.course) } {
    every change: Change {
      change.subject() != subject or not is_worth_trying(change, plan)
    }
  }

  if every use in crowding { not touches(subject, plan, use.party, use.course) } {
    prove every change: Change {
      if change.subject() == subject { not is_worth_trying(change, plan) }
    } by {
      tried = plan_after([change], plan)
      prove every piece in plan.pieces { to_make(plan, piece) <= to_make(tried, piece) } by {
        if to_make(plan, piece) != piece.agreed { peak_stays(change, plan, piece.id, crowding) }
      }
    }
  }
}

spec fn are_in_order(ideas: [Idea]) -> Bool {
  every j in 0..ideas.size {
    every i in 0..j { ideas[i].rank() <= ideas[j].rank() }
  }
}

spec fn are_best_for(part: Part, shown: [Idea], found: [Idea]) -> Bool {
  shown.size <= 2
    and (every idea in shown { idea.change.part() == part and found.has(idea) })
    and every idea in found {
      idea.change.part() != part
        or shown.has(idea)
        or (shown.size == 2 and shown[0].rank() <= idea.rank() and shown[1].rank() <= idea.rank())
    }
}

proof fn two_each_are_enough(
  change: Change,
  found: [Idea],
  for_chef: [Idea],
  for_manager: [Idea],
  plan: Plan,
) {
  require are_sound(found, plan) and is_covered(change, found, plan)
  require are_best_for(:menu, for_chef, found) and are_best_for(:dining_room, for_manager, found)
  claim is_answered(change, for_chef + for_manager, plan)

  all = for_chef + for_manager
  prove every idea in found {
    if idea.change.subject() == change.subject() and beats(idea, change, plan) {
      is_answered(change, all, plan)
    }
  } by {
    start = if change.part() == :menu { 0 } else { for_chef.size }
    if for_chef.has(idea) or for_manager.has(idea) {
      prove all.has(idea)
    } else {
      prove beats(all[start], change, plan) and beats(all[start + 1], change, plan)
    }
  }
}
