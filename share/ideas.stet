// Finds single changes that would leave fewer that can't be made, or lower the commission.
part proofs/ideas

import ./clock { Seating }
import ./commission { Standing }
import ./commission_spec { out_of_reach, to_make }
import ./demand { Use }
import ./demand_spec { busy, busy_for, busy_in_course, needed, time_for }
import ./ideas_spec { fewer_by, is_as_good, is_looked_at, is_worth_trying, rescued_by }
import ./model { Course, Part, Party, Plan, Shape }
import ./trial { Change, Subject }
import ./trial_spec { plan_after }

// `fewer` is how many fewer pieces there would be to make, and `rescued` how many fewer would be
// beyond what the studio can make. A negative number means that many more.
pub data Idea { change: Change, fewer: Int, rescued: Int }

// Trying it changes both totals by exactly what it says.
pub spec fn Idea.is_true_of(self, plan: Plan) -> Bool {
  @fewer == fewer_by(@change, plan) and @rescued == rescued_by(@change, plan)
}

// Pieces that can't be made would stop the service, so those count first.
fn Idea.rank(self) -> (Int, Int) { (-@rescued, -@fewer) }

fn Idea.is_worth_trying(self) -> Bool { @rescued > 0 or (@rescued == 0 and @fewer > 0) }

// What an idea that's worth trying does to both figures.
pub fn Idea.effect(self) -> Text {
  if @fewer == 0 {
    return "{@rescued} fewer that can't be made, with the same commission"
  }

  to_make = if @fewer > 0 { "{@fewer} fewer to make" } else { "{-@fewer} more to make" }
  if @rescued == 0 { return "{to_make}, and no change to what can't be made" }

  "{to_make}, and {@rescued} fewer that can't be made"
}

// The two best ideas for the chef, and then the two best for the dining room manager.
pub fn offered(plan: Plan) -> List<Idea> {
  found = find(plan)
  best_for(:menu, found) + best_for(:dining_room, found)
}

fn best_for(part: Part, found: [Idea]) -> List<Idea> {
  var of_part = found.filter(idea => idea.change.part() == part)
  of_part.truncate(2)
  of_part
}

// The best change for each course and for each party, with the best of all first.
fn find(plan: Plan) -> List<Idea> {
  before = commission.standings(plan)
  crowding = crowding_uses(plan, before)
  var found = List<Idea>()
  for index, course in plan.courses {
    if not crowding.any(use => use.course == index) { continue }
    if best(plan, before, reuses(plan, course)) is some(idea) { found.push(idea) }
  }

  for index, party in plan.parties {
    if not crowding.any(use => use.party == index) { continue }
    if best(plan, before, staggers(plan, party)) is some(idea) { found.push(idea) }
  }

  found.sorted_by(idea => idea.rank())
}

// The uses that make up the busiest minute of each piece that's short. Changing any other can't
// lower either figure, so there's no need to try it.
fn crowding_uses(plan: Plan, standings: [Standing]) -> List<Use> {
  standings.filter(it => it.shortfall() > it.piece.agreed).flat_map(standing => {
    uses = demand.uses_of(plan, standing.piece.id)
    minute = demand.load_of(uses).peak().minute
    uses.filter(use => use.busy_at(minute) > 0)
  })
}

// These are just the changes that have to be looked at for that course or party.
spec fn are_all_for(subject: Subject, changes: [Change], plan: Plan) -> Bool {
  (every change in changes { change.subject() == subject and is_looked_at(change, plan) })
    and every change: Change {
      if change.subject() == subject and is_looked_at(change, plan) { changes.has(change) }
    }
}

table is_hollow(shape: Shape) -> Bool {
  :bowl or :deep_bowl or :cup     => true
  :plate or :deep_plate or :stand => false
}

// A broth can go in another bowl, but not on a plate.
fn reuses(plan: Plan, course: Course) -> List<Change> {
  claim if plan.has_distinct_ids() and plan.courses.has(course) {
    are_all_for(:course(course.id), result, plan)
  }

  current = plan.piece(course.details.piece_id) else return []
  plan.pieces
    .filter(
      it => it.id != current.id and is_hollow(it.details.shape) == is_hollow(current.details.shape)
    )
    .map(piece => Change.serve(course.id, current.id, piece.id))
}

// The smallest moves come first, so that they win a tie.
const shifts = [15, -15, 30, -30]

// A table isn't moved onto another sitting of its own.
fn staggers(plan: Plan, party: Party) -> List<Change> {
  claim if plan.has_distinct_ids() and plan.parties.has(party) {
    are_all_for(:party(party.id), result, plan)
  }

  seated = party.details.seated
  sittings = plan.parties.filter(it => it.id != party.id and it.details.name == party.details.name)
  times = shifts.filter_map(minutes => seated.shifted(minutes))
  prove every to: Seating {
    times.has(to) == ((to.minute - seated.minute).abs() is 15 | 30)
  }

  free = times.filter(
    to => sittings.all(it => (it.details.seated.minute - to.minute).abs() >= plan.meal_minutes())
  )
  prove every to in times {
    free.has(to) == ideas_spec.is_table_free(party, to.minute, plan)
  }

  free.map(to => Change.seat(party.id, seated, to))
}

fn best(plan: Plan, before: [Standing], changes: [Change]) -> Idea? {
  proved require commission.are_standings_of(before, plan)
  claim if result is some(idea) {
    any change in changes { idea == weigh(plan, before, change) }
  }

  // No change that would leave fewer that can't be made is passed over for one that does less.
  claim every change in changes {
    weigh(plan, before, change).rescued <= (result?.rescued else 0)
  }

  // An idea never leaves more that can't be made, and it lowers one of the two figures.
  claim if result is some(idea) { idea.rescued >= 0 and (idea.rescued > 0 or idea.fewer > 0) }

  ideas = changes.map(change => weigh(plan, before, change))
  ideas.filter(idea => idea.is_worth_trying()).min_by(idea => idea.rank())
}

fn weigh(plan: Plan, before: [Standing], change: Change) -> Idea {
  proved require commission.are_standings_of(before, plan)
  claim result.change == change
  claim if plan.has_distinct_ids() and trial_spec.fits(change, plan) { result.is_true_of(plan) }

  tried = trial.applied(plan, [change])
  var idea = Idea { change, fewer: 0, rescued: 0 }
  for done, was in before {
    invariant if plan.has_distinct_ids() and trial_spec.fits(change, plan) {
      idea.fewer
          == plan.pieces[..done].sum(it => to_make(plan, it))
            - plan.pieces[..done].sum(it => to_make(tried, it))
        and idea.rescued
          == plan.pieces[..done].sum(it => out_of_reach(plan, it))
            - plan.pieces[..done].sum(it => out_of_reach(tried, it))
    }

    if change is :serve(_, from, to) and was.piece.id != from and was.piece.id != to {
      proof {
        if plan.has_distinct_ids() and trial_spec.fits(change, plan) {
          others_are_unaffected(change, plan, was.piece.id)
        }
      }

      continue
    }

    now = commission.standing_of(tried, was.piece)
    idea.fewer += was.commission() - now.commission()
    idea.rescued += was.out_of_reach() - now.out_of_reach()
  }

  idea
}
