// Why working on meal spans gives what playing every evening would.
part of lateness

spec fn share_of(portion: Portion, guests: Int) -> Int {
  match portion {
    :per_guest => guests
    :per_pair => (guests + 1) / 2
    :per_table => 1
  }
}

spec fn MealUse.held_by(self, party: Party, minute: Int) -> Int {
  is_busy = @plated <= minute - party.details.seated.minute < @washed
  if is_busy { share_of(@portion, party.details.guests) } else { 0 }
}

spec fn are_meal_uses_of(meal_uses: [MealUse], plan: Plan, piece_id: Str) -> Bool {
  every party: Party {
    every minute: Int {
      meal_uses.sum(use => use.held_by(party, minute)) == busy_for(plan, party, piece_id, minute)
    }
  }
}

// No use begins or ends during it, and it has those that last through it.
spec fn MealSpan.is_even(self, meal_uses: [MealUse]) -> Bool {
  @meal_uses == meal_uses.filter(use => use.plated <= @from < use.washed)
    and every use in meal_uses {
      not @from < use.plated < @until and not @from < use.washed < @until
    }
}

spec fn are_meal_spans_of(meal_spans: [MealSpan], meal_uses: [MealUse]) -> Bool {
  (every meal_span in meal_spans { meal_span.is_even(meal_uses) })
    and (every j in 0..meal_spans.size {
      every i in 0..j { meal_spans[i].until <= meal_spans[j].from }
    })
    and every use in meal_uses {
      every minute in use.plated..use.washed {
        any it in meal_spans { it.from <= minute < it.until }
      }
    }
}

spec fn is_span_of(meal_span: MealSpan, span: Span, party: Party) -> Bool {
  span.from == party.details.seated.minute + meal_span.from
    and span.until == party.details.seated.minute + meal_span.until
    and span.count == meal_span.meal_uses.sum(use => share_of(use.portion, party.details.guests))
}

// The spans say how many the party holds in each minute, if it's on time.
spec fn are_on_time(on_time: [Span], plan: Plan, party: Party, piece_id: Str) -> Bool {
  spans.are_in_order(on_time)
    and (every span in on_time {
      every minute in span.from..span.until {
        busy_for(plan, party, piece_id, minute) == span.count
      }
    })
    and every minute: Int {
      busy_for(plan, party, piece_id, minute) == 0
        or any span in on_time { span.from <= minute < span.until }
    }
}

proof fn meal_spans_fit(
  on_time: [Span],
  meal_spans: [MealSpan],
  meal_uses: [MealUse],
  plan: Plan,
  party: Party,
  piece_id: Str,
) {
  require are_meal_uses_of(meal_uses, plan, piece_id) and are_meal_spans_of(meal_spans, meal_uses)
  require on_time.size == meal_spans.size
  require every index, span in on_time { is_span_of(meal_spans[index], span, party) }
  claim are_on_time(on_time, plan, party, piece_id)

  prove every index, span in on_time {
    every minute in span.from..span.until { busy_for(plan, party, piece_id, minute) == span.count }
  } by {
    meal_span_is_level(meal_spans[index], span, meal_uses, party, minute)
  }

  prove every minute: Int {
    busy_for(plan, party, piece_id, minute) == 0
      or any span in on_time { span.from <= minute < span.until }
  } by {
    offset = minute - party.details.seated.minute
    if meal_spans.find_where(it => it.from <= offset < it.until) is none {
      prove every use in meal_uses { use.held_by(party, minute) == 0 }
    }
  }
}

proof fn meal_span_is_level(
  meal_span: MealSpan,
  span: Span,
  meal_uses: [MealUse],
  party: Party,
  minute: Int,
) {
  require meal_span.is_even(meal_uses) and is_span_of(meal_span, span, party)
  require span.from <= minute < span.until
  claim meal_uses.sum(use => use.held_by(party, minute)) == span.count
}

proof fn highest_is_most(
  count: Int,
  on_time: [Span],
  plan: Plan,
  party: Party,
  piece_id: Str,
  minute: Int,
) {
  spec late = allowance(plan, party)

  require are_on_time(on_time, plan, party, piece_id)
    and spans.is_highest(count, on_time, late, minute)
  require minute <= Int.max_value()

  claim count == most_for(plan, party, piece_id, minute, late)

  if on_time.first_where(it => it.can_reach(minute, late) and it.count == count) is some(span) {
    delay = max(0, minute - (span.until - 1))
    prove busy_for(plan, party, piece_id, minute - delay) == count
  }
}

// It's the least lateness with which the party holds the most that it could in that minute.
spec fn is_fewest(late: Int, plan: Plan, party: Party, piece_id: Str, minute: Int) -> Bool {
  most = most_for(plan, party, piece_id, minute, allowance(plan, party))
  0 <= late <= allowance(plan, party)
    and busy_for(plan, party, piece_id, minute - late) == most
    and every less in 0..late { busy_for(plan, party, piece_id, minute - less) < most }
}

// One party can't make up for another, since each already holds the most that it could.
proof fn none_can_be_earlier(delays: [Int], plan: Plan, piece_id: Str, minute: Int) {
  require delays.size == plan.parties.size
  require every index, party in plan.parties {
    is_fewest(delays[index], plan, party, piece_id, minute)
  }

  claim busy_on(delays, plan, piece_id, minute) == most_busy(plan, piece_id, minute)
  claim every evening: List<Int> {
    if is_allowed(evening, plan)
        and busy_on(evening, plan, piece_id, minute) == most_busy(plan, piece_id, minute) {
      every party, late in evening { delays[party] <= late }
    }
  }
}
