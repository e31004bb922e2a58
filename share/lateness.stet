// How many of a piece could be busy when parties sit down late. Each is late whatever the others
// do, so the most in a minute is the sum of each party's own most.
//
// A `Use` is one course on the piece, and the courses that share a piece may overlap. A `Span` has
// whatever is busy for some minutes, added up. Both are one party's, and go by the clock. A
// `MealUse` and a `MealSpan` are the same for any party, in minutes from when it sits down. So
// `most_load` goes:
// 1. from the menu to a `MealUse` for each course on the piece;
// 2. from those to `MealSpan`s, which don't overlap;
// 3. from those to each party's `Span`s, first on time and then with its allowance;
// 4. from all the parties' spans to a `Load`, which has a count for each minute.
//
// Spans don't say who holds the pieces, so `worst_evening` gives `Use`s for that.
part proofs/lateness

import ./demand { Load, Peak, Use }
import ./demand_spec { allowance, busy_for, busy_on, is_allowed, most_busy, most_for, needed }
import ./model { Party, Plan, Portion }
import ./spans { Span }

// One course on the piece, in minutes from when a party sits down.
data MealUse { plated: Int, washed: Int, portion: Portion } where plated < washed

fn meal_uses_of(plan: Plan, piece_id: Str) -> List<MealUse> {
  claim are_meal_uses_of(result, plan, piece_id)

  var meal_uses = List<MealUse>(), cleared = 0
  for course in plan.courses {
    details = course.details
    served = cleared + details.pause
    cleared = served + details.eating
    if details.piece_id == piece_id {
      meal_uses.push(MealUse {
        plated: served - details.plating,
        washed: cleared + plan.washing,
        portion: details.portion,
      })
    }
  }

  meal_uses
}

// A part of the meal in which the piece is busy for the same courses throughout. These are alike
// for every party, so they're only worked out once.
data MealSpan { from: Int, until: Int, meal_uses: List<MealUse> } where from < until

fn meal_spans_of(meal_uses: [MealUse]) -> List<MealSpan> {
  claim are_meal_spans_of(result, meal_uses)

  edges = (meal_uses.map(use => use.plated) + meal_uses.map(use => use.washed)).sorted()
  var meal_spans = List<MealSpan>()
  for index in 1..edges.size {
    invariant every meal_span in meal_spans {
      meal_span.is_even(meal_uses) and meal_span.until <= edges[index - 1]
    }

    invariant every use in meal_uses {
      every minute in use.plated..use.washed {
        minute >= edges[index - 1] or any it in meal_spans { it.from <= minute < it.until }
      }
    }

    (from, until) = (edges[index - 1], edges[index])
    busy = meal_uses.filter(use => use.plated <= from < use.washed)
    if from < until and not busy.is_empty() {
      meal_spans.push(MealSpan { from, until, meal_uses: busy })
    }
  }

  meal_spans
}

fn MealSpan.on_time_for(self, party: Party) -> Span {
  claim is_span_of(self, result, party)

  Span {
    from: party.details.seated.minute + @from,
    until: party.details.seated.minute + @until,
    count: @meal_uses.sum(use => demand.pieces_for(use.portion, party.details.guests)),
  }
}

// The most that could be busy in each minute. Each minute has its own worst evening.
pub fn most_load(plan: Plan, piece_id: Str) -> Load {
  claim every minute: Int { result.height(minute) == most_busy(plan, piece_id, minute) }

  meal_uses = meal_uses_of(plan, piece_id)
  meal_spans = meal_spans_of(meal_uses)
  var highest = List<Span>()
  for party in plan.parties {
    on_time = meal_spans.map(meal_span => meal_span.on_time_for(party))
    proof meal_spans_fit(on_time, meal_spans, meal_uses, plan, party, piece_id)
    late = spans.highest_within(on_time, plan.allowance_of(party))
    prove every minute: Int {
      spans.height(late, minute) == most_for(plan, party, piece_id, minute, allowance(plan, party))
    } by {
      highest_is_most(spans.height(late, minute), on_time, plan, party, piece_id, minute)
    }

    highest.append(late)
  }

  spans.total(highest)
}

// The number needed, and the first minute at which that many can be busy.
pub fn needed_peak(plan: Plan, piece_id: Str) -> Peak {
  claim result.count == needed(plan, piece_id)
  claim most_busy(plan, piece_id, result.minute) == result.count
  claim every minute: Int {
    result.count == 0 or minute >= result.minute or most_busy(plan, piece_id, minute) < result.count
  }

  most_load(plan, piece_id).peak()
}

// How late each party has to be, at the least, for the most to be busy in that minute.
fn delays_for(plan: Plan, piece_id: Str, minute: Int) -> List<Int> {
  claim is_allowed(result, plan)
  claim every index, party in plan.parties {
    is_fewest(result[index], plan, party, piece_id, minute)
  }

  List.filled_by(plan.parties.size, party => delay_for(plan, party, piece_id, minute))
}

// `party` is a position in the plan.
fn delay_for(plan: Plan, party: Int, piece_id: Str, minute: Int) -> Int {
  require 0 <= party < plan.parties.size
  claim is_fewest(result, plan, plan.parties[party], piece_id, minute)

  uses = demand.uses_by(plan, party, piece_id)
  var fewest = 0, most = uses.sum(use => use.busy_at(minute))
  for late in 1..plan.allowance_of(plan.parties[party]) + 1 {
    invariant 0 <= fewest < late
      and most == busy_for(plan, plan.parties[party], piece_id, minute - fewest)
    invariant every other in 0..late {
      held = busy_for(plan, plan.parties[party], piece_id, minute - other)
      held < most or (held == most and other >= fewest)
    }

    on_time = minute - late
    count = uses.sum(use => use.busy_at(on_time))
    if count > most { (fewest, most) = (late, count) }
  }

  fewest
}

// They're each use of the piece on that evening, and they add up to what's busy.
pub spec fn are_uses_on(evening: [Int], uses: [Use], plan: Plan, piece_id: Str) -> Bool {
  require evening.size == plan.parties.size

  (every minute: Int {
    uses.sum(use => use.busy_at(minute)) == busy_on(evening, plan, piece_id, minute)
  })
    and (every use in uses {
      evening.get(use.party) is some(late) and use.is_true_of(plan, piece_id, late)
    })
    and every party in 0..plan.parties.size { demand.has_all_for(party, uses, plan, piece_id) }
}

fn uses_on(evening: [Int], plan: Plan, piece_id: Str) -> List<Use> {
  require evening.size == plan.parties.size
  claim are_uses_on(evening, result, plan, piece_id)

  var uses = List<Use>()
  for party in 0..plan.parties.size {
    invariant every minute: Int {
      uses.sum(use => use.busy_at(minute)) == range_list(0, party)
        .sum(it => busy_for(plan, plan.parties[it], piece_id, minute - evening[it]))
    }

    uses.append(demand.uses_by(plan, party, piece_id, late: evening[party]))
  }

  uses
}

// Why that many are needed. `delays` has how late each party is, by its position in the plan.
pub data WorstEvening { peak: Peak, delays: List<Int>, uses: List<Use> }

pub fn worst_evening(plan: Plan, piece_id: Str) -> WorstEvening {
  claim result.peak.count == needed(plan, piece_id)

  // With one fewer, this evening would run out: its late parties do make that many busy just then.
  claim is_allowed(result.delays, plan)
    and busy_on(result.delays, plan, piece_id, result.peak.minute) == result.peak.count
    and are_uses_on(result.delays, result.uses, plan, piece_id)

  // With this many, no evening would, and none has them all busy sooner.
  claim every evening: List<Int> {
    if is_allowed(evening, plan) {
      every minute: Int {
        count = busy_on(evening, plan, piece_id, minute)
        count < result.peak.count
          or (count == result.peak.count and (count == 0 or minute >= result.peak.minute))
      }
    }
  }

  // No evening has them all busy just then with any party less late.
  claim every evening: List<Int> {
    if is_allowed(evening, plan)
        and busy_on(evening, plan, piece_id, result.peak.minute) == result.peak.count {
      result.delays.size == evening.size
        and every party, late in evening { result.delays[party] <= late }
    }
  }

  peak = needed_peak(plan, piece_id)
  delays = delays_for(plan, piece_id, peak.minute)
  prove every evening: List<Int> {
    if is_allowed(evening, plan) {
      every minute: Int {
        busy_on(evening, plan, piece_id, minute) <= most_busy(plan, piece_id, minute)
      }
    }
  }

  proof none_can_be_earlier(delays, plan, piece_id, peak.minute)
  WorstEvening { peak, uses: uses_on(delays, plan, piece_id), delays }
}
