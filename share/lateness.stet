// How many of a piece could be busy when parties sit down late. Each is late whatever the others
// do, so the most in a minute is the sum of each party's own most.
import ./demand { Load, Peak, Use }
import ./demand_spec { allowance, busy_for, busy_on, is_allowed, most_busy, most_for, needed }
import ./model { Party, Plan, Portion }
import ./spans { Span }

// One course on the piece, in minutes from when a party sits down.
data Turn { plated: Int, washed: Int, portion: Portion } where plated < washed

fn turns_of(plan: Plan, piece_id: Str) -> List<Turn> {
  var turns = List<Turn>(), cleared = 0
  for course in plan.courses {
    details = course.details
    served = cleared + details.pause
    cleared = served + details.eating
    if details.piece_id == piece_id {
      turns.push(Turn {
        plated: served - details.plating,
        washed: cleared + plan.washing,
        portion: details.portion,
      })
    }
  }

  turns
}

// A part of the meal in which the piece is busy for the same courses throughout. These are alike
// for every party, so they're only worked out once.
data Stretch { from: Int, until: Int, turns: List<Turn> } where from < until

fn stretches_of(turns: [Turn]) -> List<Stretch> {
  edges = (turns.map(turn => turn.plated) + turns.map(turn => turn.washed)).sorted()
  var stretches = List<Stretch>()
  for index in 1..edges.size {
    (from, until) = (edges[index - 1], edges[index])
    busy = turns.filter(turn => turn.plated <= from < turn.washed)
    if from < until and not busy.is_empty() { stretches.push(Stretch { from, until, turns: busy }) }
  }

  stretches
}

fn Stretch.on_time_for(self, party: Party) -> Span {
  Span {
    from: party.details.seated.minute + @from,
    until: party.details.seated.minute + @until,
    count: @turns.sum(turn => demand.pieces_for(turn.portion, party.details.guests)),
  }
}

// The most that could be busy in each minute. Each minute has its own worst evening.
pub fn most_load(plan: Plan, piece_id: Str) -> Load {
  stretches = stretches_of(turns_of(plan, piece_id))
  var highest = List<Span>()
  for party in plan.parties {
    on_time = stretches.map(stretch => stretch.on_time_for(party))
    highest.append(spans.highest_within(on_time, plan.allowance_of(party)))
  }

  spans.total(highest)
}

// The number needed, and the first minute at which that many can be busy.
pub fn peak_of(plan: Plan, piece_id: Str) -> Peak {
  claim result.count == needed(plan, piece_id)

  most_load(plan, piece_id).peak()
}

// How late each party has to be, at the least, for the most to be busy in that minute.
pub fn delays_for(plan: Plan, piece_id: Str, minute: Int) -> List<Int> {
  List.filled_by(plan.parties.size, party => delay_for(plan, party, piece_id, minute))
}

// `party` is a position in the plan.
fn delay_for(plan: Plan, party: Int, piece_id: Str, minute: Int) -> Int {
  uses = demand.uses_by(plan, party, piece_id)
  var fewest = 0, most = 0
  for late in 0..plan.allowance_of(plan.parties[party]) + 1 {
    count = uses.sum(use => use.busy_at(minute - late))
    if count > most { (fewest, most) = (late, count) }
  }

  fewest
}

// Every use of one piece, on an evening when the parties are this late.
pub fn uses_on(evening: [Int], plan: Plan, piece_id: Str) -> List<Use> {
  require evening.size == plan.parties.size

  var uses = List<Use>()
  for party in 0..plan.parties.size {
    uses.append(demand.uses_by(plan, party, piece_id).map(use => use.later_by(evening[party])))
  }

  uses
}

// Why that many are needed. `delays` has how late each party is, by its position in the plan.
pub data WorstEvening { peak: Peak, delays: List<Int>, uses: List<Use> }

pub fn worst_evening(plan: Plan, piece_id: Str) -> WorstEvening {
  peak = peak_of(plan, piece_id)
  delays = delays_for(plan, piece_id, peak.minute)
  WorstEvening { peak, uses: uses_on(delays, plan, piece_id), delays }
}
