// Why the search's shortcuts are safe.
part of ideas

// Whether the change is about that party or that course, which are positions in the plan.
spec fn touches(change: Change, plan: Plan, party: Int, course: Int) -> Bool {
  match change {
    :serve(id, _, _) => plan.courses.get(course)?.id == id
    :seat(id, _, _) => plan.parties.get(party)?.id == id
    :wash(_, _) => true
  }
}

// No change alters the menu's pace.
proof fn keeps_pace(change: Change, plan: Plan, count: Int) {
  require 0 <= count <= plan.courses.size
  claim time_for(plan_after([change], plan).courses[..count]) == time_for(plan.courses[..count])

  if count > 0 { keeps_pace(change, plan, count - 1) }
}

proof fn keeps_the_rest(
  change: Change,
  plan: Plan,
  party: Int,
  course: Int,
  piece_id: Str,
  minute: Int,
) {
  require 0 <= party < plan.parties.size and 0 <= course < plan.courses.size

  spec tried = plan_after([change], plan)
  claim touches(change, plan, party, course)
    or busy_in_course(tried, tried.parties[party], course, piece_id, minute)
      == busy_in_course(plan, plan.parties[party], course, piece_id, minute)

  keeps_pace(change, plan, course)
}

// If no course of any party has fewer busy, the dining room doesn't.
proof fn adds_up(less: Plan, more: Plan, piece_id: Str, minute: Int) {
  require less.parties.size == more.parties.size and less.courses.size == more.courses.size
  require every party in 0..less.parties.size {
    every course in 0..less.courses.size {
      busy_in_course(less, less.parties[party], course, piece_id, minute)
        <= busy_in_course(more, more.parties[party], course, piece_id, minute)
    }
  }

  claim busy(less, piece_id, minute) <= busy(more, piece_id, minute)

  prove every party in 0..less.parties.size {
    busy_for(less, less.parties[party], piece_id, minute)
      <= busy_for(more, more.parties[party], piece_id, minute)
  }
}

// Serving a course on another piece only matters to the piece that it leaves and the one it goes
// to.
proof fn others_are_unaffected(change: Change, plan: Plan, piece_id: Str) {
  require plan.has_distinct_ids() and trial_spec.fits(change, plan)
  require change is :serve(_, from, to) and from != piece_id and to != piece_id
  claim needed(plan_after([change], plan), piece_id) == needed(plan, piece_id)

  tried = plan_after([change], plan)
  prove every minute: Int {
    busy(tried, piece_id, minute) == busy(plan, piece_id, minute)
  } by {
    prove every party in 0..plan.parties.size {
      every course in 0..plan.courses.size {
        busy_in_course(tried, tried.parties[party], course, piece_id, minute)
          == busy_in_course(plan, plan.parties[party], course, piece_id, minute)
      }
    } by {
      keeps_the_rest(change, plan, party, course, piece_id, minute)
    }

    adds_up(plan, tried, piece_id, minute)
    adds_up(tried, plan, piece_id, minute)
  }
}
