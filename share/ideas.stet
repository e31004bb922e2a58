// Finds single changes that would leave fewer that can't be made, or lower the commission.
part proofs/ideas

import ./clock { Seating }
import ./commission { Standing }
import ./commission_spec { out_of_reach, to_make, total_out_of_reach }
import ./demand { Use }
import ./demand_spec { busy_for, busy_in_course, busy_on, is_allowed, needed, time_for }
import ./ideas_spec {
  are_sound, beats, have_own_subjects, is_answered, is_as_good, is_covered, is_exact, is_looked_at,
  is_worth_trying, rescued_by,
}
import ./lateness
import ./model { Course, Part, Party, Plan, Shape }
import ./trial { Change, Subject }
import ./trial_spec { plan_after }

// `fewer` is how many fewer pieces there would be to make, and `rescued` how many fewer would be
// beyond what the studio can make. A negative number means that many more.
pub data Idea { change: Change, fewer: Int, rescued: Int }

// Pieces that can't be made would stop the service, so those count first.
fn Idea.rank(self) -> (Int, Int) { (-@rescued, -@fewer) }

fn Idea.is_worth_trying(self) -> Bool { @rescued > 0 or (@rescued == 0 and @fewer > 0) }

// Says in words what an idea that's worth trying does to both figures.
pub fn Idea.describe_effect(self) -> Text {
  if @fewer == 0 {
    return "{@rescued} fewer that can't be made, with the same commission"
  }

  to_make = if @fewer > 0 { "{@fewer} fewer to make" } else { "{-@fewer} more to make" }
  if @rescued == 0 { return "{to_make}, and no change to what can't be made" }

  "{to_make}, and {@rescued} fewer that can't be made"
}

// The two best ideas for the chef, and then the two best for the dining room manager.
pub fn offered(plan: Plan) -> List<Idea> {
  // Each idea is worth trying, and trying it does exactly what it says.
  claim if plan.has_distinct_ids() { are_sound(result, plan) }

  // No idea leaves more that can't be made.
  claim if plan.has_distinct_ids() {
    every idea in result {
      total_out_of_reach(plan_after([idea.change], plan)) <= total_out_of_reach(plan)
    }
  }

  // If a change that's looked at would leave fewer that can't be made, an idea leaves as few.
  claim if plan.has_distinct_ids() {
    every change: Change {
      if is_looked_at(change, plan) and rescued_by(change, plan) > 0 {
        any idea in result { rescued_by(idea.change, plan) >= rescued_by(change, plan) }
      }
    }
  }

  // A change that's worth trying is only left out for a better one of its own course or party, or
  // for two better ones in its part. So there are no ideas only when nothing would help.
  claim if plan.has_distinct_ids() {
    every change: Change { is_answered(change, result, plan) }
  }

  claim every part: Part { result.count(idea => idea.change.part() == part) <= 2 }

  found = find(plan)
  (for_chef, for_manager) = (best_for(:menu, found), best_for(:dining_room, found))
  prove every change: Change {
    if plan.has_distinct_ids() { is_answered(change, for_chef + for_manager, plan) }
  } by {
    two_each_are_enough(change, found, for_chef, for_manager, plan)
  }

  for_chef + for_manager
}

fn best_for(part: Part, found: [Idea]) -> List<Idea> {
  proved require are_in_order(found)
  claim are_best_for(part, result, found)
  claim if have_own_subjects(found) { have_own_subjects(result) }

  var of_part = found.filter(idea => idea.change.part() == part)
  of_part.truncate(2)
  of_part
}

// The best change for each course and for each party, with the best of all first.
fn find(plan: Plan) -> List<Idea> {
  claim if plan.has_distinct_ids() {
    are_sound(result, plan) and every change: Change { is_covered(change, result, plan) }
  }

  claim are_in_order(result)

  before = commission.standings(plan)
  crowding = crowding_uses(plan, before)
  var found = List<Idea>()
  for index, course in plan.courses {
    invariant if plan.has_distinct_ids() { are_sound(found, plan) }
    invariant if plan.has_distinct_ids() {
      every idea in found {
        any i in 0..index { idea.change.subject() == :course(plan.courses[i].id) }
      }
    }

    invariant if plan.has_distinct_ids() {
      every i in 0..index { is_settled(:course(plan.courses[i].id), found, plan) }
    }

    if not crowding.any(use => use.course == index) {
      proof skipping_is_safe(:course(course.id), crowding, plan)
      continue
    }

    if best(plan, before, reuses(plan, course)) is some(idea) { found.push(idea) }
  }

  for index, party in plan.parties {
    invariant if plan.has_distinct_ids() { are_sound(found, plan) }
    invariant if plan.has_distinct_ids() {
      every idea in found {
        idea.change.subject() is :course(_)
          or any i in 0..index { idea.change.subject() == :party(plan.parties[i].id) }
      }
    }

    invariant if plan.has_distinct_ids() {
      every course in plan.courses { is_settled(:course(course.id), found, plan) }
    }

    invariant if plan.has_distinct_ids() {
      every i in 0..index { is_settled(:party(plan.parties[i].id), found, plan) }
    }

    if not crowding.any(use => use.party == index) {
      proof skipping_is_safe(:party(party.id), crowding, plan)
      continue
    }

    if best(plan, before, staggers(plan, party)) is some(idea) { found.push(idea) }
  }

  found.sorted_by(idea => idea.rank())
}

// The uses that make up the busiest minute of each piece that's short, on its worst evening.
// Changing any other can't lower either figure, so there's no need to try it.
fn crowding_uses(plan: Plan, standings: [Standing]) -> List<Use> {
  proved require commission.are_standings_of(standings, plan)
  claim every piece in plan.pieces {
    to_make(plan, piece) == piece.agreed or has_peak_of(piece.id, result, plan)
  }

  var crowding = List<Use>()
  for done, standing in standings {
    invariant every piece in plan.pieces[..done] {
      to_make(plan, piece) == piece.agreed or has_peak_of(piece.id, crowding, plan)
    }

    if standing.shortfall() > standing.piece.agreed {
      crowding.append(uses_at_peak(plan, standing.piece.id))
    }
  }

  crowding
}

fn uses_at_peak(plan: Plan, piece_id: Str) -> List<Use> {
  claim has_peak_of(piece_id, result, plan)

  worst = lateness.worst_evening(plan, piece_id)
  at_peak = worst.uses.filter(use => use.busy_at(worst.peak.minute) > 0)
  prove has_holders(worst.delays, piece_id, worst.peak.minute, at_peak, plan)
  at_peak
}

table is_hollow(shape: Shape) -> Bool {
  :bowl or :deep_bowl or :cup     => true
  :plate or :deep_plate or :stand => false
}

// A broth can go in another bowl, but not on a plate.
fn reuses(plan: Plan, course: Course) -> List<Change> {
  claim if plan.has_distinct_ids() and plan.courses.has(course) {
    are_all_for(:course(course.id), result, plan)
  }

  current = plan.piece(course.details.piece_id) else return []
  plan.pieces
    .filter(
      it => it.id != current.id and is_hollow(it.details.shape) == is_hollow(current.details.shape)
    )
    .map(piece => Change.serve(course.id, current.id, piece.id))
}

// The smallest moves come first, so that they win a tie.
const shifts = [15, -15, 30, -30]

// A table isn't moved onto another sitting of its own.
fn staggers(plan: Plan, party: Party) -> List<Change> {
  claim if plan.has_distinct_ids() and plan.parties.has(party) {
    are_all_for(:party(party.id), result, plan)
  }

  seated = party.details.seated
  sittings = plan.other_sittings(party)
  times = shifts.filter_map(minutes => seated.shifted(minutes))
  prove every to: Seating {
    times.has(to) == ((to.minute - seated.minute).abs() is 15 | 30)
  }

  free = times.filter(
    to => sittings.all(it => (it.details.seated.minute - to.minute).abs() >= plan.meal_minutes())
  )
  prove every to in times {
    free.has(to) == ideas_spec.is_table_free(party, to.minute, plan)
  }

  changes = free.map(to => Change.seat(party.id, seated, to))

  // This saves the prover a long search.
  prove every change: Change {
    if plan.has_distinct_ids()
        and plan.parties.has(party)
        and change.subject() == :party(party.id)
        and is_looked_at(change, plan) {
      change is :seat(id, from, to)
        and id == party.id
        and from == seated
        and times.has(to)
        and free.has(to)
    }
  }

  changes
}

fn best(plan: Plan, before: [Standing], changes: [Change]) -> Idea? {
  proved require commission.are_standings_of(before, plan)

  // It's one of the changes, with its exact figures, and none that's worth trying is better.
  claim if plan.has_distinct_ids() and every change in changes { trial_spec.fits(change, plan) } {
    (if result is some(idea) { changes.has(idea.change) and is_exact(idea, plan) })
      and every change in changes {
        if is_worth_trying(change, plan) {
          result is some(idea) and is_as_good(idea.change, change, plan)
        }
      }
  }

  // It's worth trying itself. The claim above would allow any change if none of them helped.
  claim if result is some(idea) { idea.rescued >= 0 and (idea.rescued > 0 or idea.fewer > 0) }

  ideas = changes.map(change => weigh(plan, before, change))
  ideas.filter(idea => idea.is_worth_trying()).min_by(idea => idea.rank())
}

fn weigh(plan: Plan, before: [Standing], change: Change) -> Idea {
  proved require commission.are_standings_of(before, plan)
  claim result.change == change
  claim if plan.has_distinct_ids() and trial_spec.fits(change, plan) { is_exact(result, plan) }

  tried = trial.applied(plan, [change])
  var idea = Idea { change, fewer: 0, rescued: 0 }
  for was in before {
    if change is :serve(_, from, to) and was.piece.id != from and was.piece.id != to {
      proof {
        if plan.has_distinct_ids() and trial_spec.fits(change, plan) {
          others_are_unaffected(change, plan, was.piece.id)
        }
      }

      continue
    }

    now = commission.standing_of(tried, was.piece)
    idea.fewer += was.commission() - now.commission()
    idea.rescued += was.out_of_reach() - now.out_of_reach()
  }

  idea
}
