// Why working on stretches gives what playing every evening would.
part of lateness

spec fn share_of(portion: Portion, guests: Int) -> Int {
  match portion {
    :per_guest => guests
    :per_pair => (guests + 1) / 2
    :per_table => 1
  }
}

spec fn Turn.held_by(self, party: Party, minute: Int) -> Int {
  is_busy = @plated <= minute - party.details.seated.minute < @washed
  if is_busy { share_of(@portion, party.details.guests) } else { 0 }
}

spec fn are_turns_of(turns: [Turn], plan: Plan, piece_id: Str) -> Bool {
  every party: Party {
    every minute: Int {
      turns.sum(turn => turn.held_by(party, minute)) == busy_for(plan, party, piece_id, minute)
    }
  }
}

// No turn begins or ends during it, and it has those that last through it.
spec fn Stretch.is_even(self, turns: [Turn]) -> Bool {
  @turns == turns.filter(turn => turn.plated <= @from < turn.washed) and every turn in turns {
    not @from < turn.plated < @until and not @from < turn.washed < @until
  }
}

spec fn are_stretches_of(stretches: [Stretch], turns: [Turn]) -> Bool {
  (every stretch in stretches { stretch.is_even(turns) })
    and (every j in 0..stretches.size {
      every i in 0..j { stretches[i].until <= stretches[j].from }
    })
    and every turn in turns {
      every minute in turn.plated..turn.washed {
        any it in stretches { it.from <= minute < it.until }
      }
    }
}

spec fn is_span_of(stretch: Stretch, span: Span, party: Party) -> Bool {
  span.from == party.details.seated.minute + stretch.from
    and span.until == party.details.seated.minute + stretch.until
    and span.count == stretch.turns.sum(turn => share_of(turn.portion, party.details.guests))
}

// The spans say how many the party holds in each minute, if it's on time.
spec fn are_on_time(on_time: [Span], plan: Plan, party: Party, piece_id: Str) -> Bool {
  spans.are_in_order(on_time)
    and (every span in on_time {
      every minute in span.from..span.until {
        busy_for(plan, party, piece_id, minute) == span.count
      }
    })
    and every minute: Int {
      busy_for(plan, party, piece_id, minute) == 0
        or any span in on_time { span.from <= minute < span.until }
    }
}

proof fn stretches_fit(
  on_time: [Span],
  stretches: [Stretch],
  turns: [Turn],
  plan: Plan,
  party: Party,
  piece_id: Str,
) {
  require are_turns_of(turns, plan, piece_id) and are_stretches_of(stretches, turns)
  require on_time.size == stretches.size
  require every index, span in on_time { is_span_of(stretches[index], span, party) }
  claim are_on_time(on_time, plan, party, piece_id)

  prove every index, span in on_time {
    every minute in span.from..span.until { busy_for(plan, party, piece_id, minute) == span.count }
  } by {
    stretch_is_level(stretches[index], span, turns, party, minute)
  }

  prove every minute: Int {
    busy_for(plan, party, piece_id, minute) == 0
      or any span in on_time { span.from <= minute < span.until }
  } by {
    offset = minute - party.details.seated.minute
    if stretches.find_where(it => it.from <= offset < it.until) is none {
      prove every turn in turns { turn.held_by(party, minute) == 0 }
    }
  }
}

proof fn stretch_is_level(stretch: Stretch, span: Span, turns: [Turn], party: Party, minute: Int) {
  require stretch.is_even(turns) and is_span_of(stretch, span, party)
  require span.from <= minute < span.until
  claim turns.sum(turn => turn.held_by(party, minute)) == span.count
}

proof fn highest_is_most(
  count: Int,
  on_time: [Span],
  plan: Plan,
  party: Party,
  piece_id: Str,
  minute: Int,
) {
  spec late = allowance(plan, party)

  require are_on_time(on_time, plan, party, piece_id)
    and spans.is_highest(count, on_time, late, minute)
  require minute <= Int.max_value()

  claim count == most_for(plan, party, piece_id, minute, late)

  if on_time.first_where(it => it.can_reach(minute, late) and it.count == count) is some(span) {
    delay = max(0, minute - (span.until - 1))
    prove busy_for(plan, party, piece_id, minute - delay) == count
  }
}

// It's the least lateness with which the party holds the most that it could in that minute.
spec fn is_fewest(late: Int, plan: Plan, party: Party, piece_id: Str, minute: Int) -> Bool {
  most = most_for(plan, party, piece_id, minute, allowance(plan, party))
  0 <= late <= allowance(plan, party)
    and busy_for(plan, party, piece_id, minute - late) == most
    and every less in 0..late { busy_for(plan, party, piece_id, minute - less) < most }
}

// One party can't make up for another, since each already holds the most that it could.
proof fn none_can_be_earlier(delays: [Int], plan: Plan, piece_id: Str, minute: Int) {
  require delays.size == plan.parties.size
  require every index, party in plan.parties {
    is_fewest(delays[index], plan, party, piece_id, minute)
  }

  claim busy_on(delays, plan, piece_id, minute) == most_busy(plan, piece_id, minute)
  claim every evening: List<Int> {
    if is_allowed(evening, plan)
        and busy_on(evening, plan, piece_id, minute) == most_busy(plan, piece_id, minute) {
      every party, late in evening { delays[party] <= late }
    }
  }
}
