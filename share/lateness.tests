// The slow model here goes by the words of NOTES.md: it plays every evening that's allowed.
import random
import ./clock
import ./example
import ./model { Course, CourseDetails, PartyDetails }
import ./plan_parts

// How many bowls one party holds in that minute, if it sits down this late.
fn held(plan: Plan, party: Party, late: Int, minute: Int) -> Int {
  guests = party.details.guests
  var now = party.details.seated.minute + late, count = 0
  for Course { details, .. } in plan.courses {
    plated = now + details.pause - details.plating
    now += details.pause + details.eating
    if details.piece_id == "bowl" and plated <= minute < now + plan.washing {
      count += match details.portion {
        :per_guest => guests
        :per_pair => guests / 2 + guests % 2
        :per_table => 1
      }
    }
  }

  count
}

fn busy_in(evening: [Int], plan: Plan, minute: Int) -> Int {
  var count = 0
  for index, party in plan.parties { count += held(plan, party, evening[index], minute) }
  count
}

// An evening says how late each party is.
fn allowed_evenings(plan: Plan) -> List<List<Int>> {
  var evenings: List<List<Int>> = [[]]
  for party in plan.parties {
    allowance = party.details.allowance else plan.allowance
    evenings = evenings.flat_map(so_far => List.filled_by(allowance + 1, late => so_far + [late]))
  }

  evenings
}

// The numbers are small, so that every evening can be played, and courses often overlap or just
// miss each other. A long plating may begin before that of the course before.
pub fn drawn_plan(seed: u64) -> Plan {
  var dice = random.new(seed)
  var plan = Plan { washing: dice.below(4), allowance: dice.below(6) }
  for n in 0..dice.below(6) {
    piece_id: Text = if dice.below(4) == 0 { "plate" } else { "bowl" }
    plan.courses.push(Course {
      id: "Dish {n}",
      details: CourseDetails {
        name: "Dish",
        piece_id,
        portion: Portion.all[dice.below(Portion.all.size)],
        pause: dice.below(6),
        plating: dice.below(2) * dice.below(9),
        eating: 1 + dice.below(3),
      },
    })
  }

  for n in 0..dice.below(4) {
    plan.parties.push(Party {
      id: "Party {n}",
      details: PartyDetails {
        name: "Table {dice.below(2)}",
        seated: clock.at(18, dice.below(15)),
        guests: 1 + dice.below(6),
        allowance: if dice.below(3) == 0 { dice.below(8) } else { none },
      },
    })
  }

  plan
}

// Nothing of a drawn plan is busy outside these minutes.
const opening = 17 * 60 + 50
const closing = 19 * 60 + 10

test "each minute has the most that any allowed evening makes busy, and the fewest delays for it" (
  seed: u64,
) {
  plan = drawn_plan(seed)
  (evenings, load) = (allowed_evenings(plan), most_load(plan, "bowl"))
  var peak = Peak { count: 0, minute: 0 }
  for minute in opening..closing {
    most =
      evenings.map(evening => busy_in(evening, plan, minute)).max() else panic("one is on time")
    expect load.at(minute) == most
    if most > peak.count { peak = Peak { count: most, minute } }

    delays = delays_for(plan, "bowl", minute)
    as_busy = evenings.filter(evening => busy_in(evening, plan, minute) == most)
    expect as_busy.has(delays)
    for party, late in delays { expect as_busy.all(evening => evening[party] >= late) }
  }

  expect needed_peak(plan, "bowl").count == peak.count
  if peak.count > 0 { expect needed_peak(plan, "bowl") == peak }
}

test "the worst evening's uses are where its late parties would have the pieces" (seed: u64) {
  plan = drawn_plan(seed)
  WorstEvening { peak, delays, uses } = worst_evening(plan, "bowl")
  expect allowed_evenings(plan).has(delays) and busy_in(delays, plan, peak.minute) == peak.count
  for minute in opening..closing {
    expect uses.sum(use => use.busy_at(minute)) == busy_in(delays, plan, minute)
  }
}

test "with no allowance, the most that could be busy is the on-time evening" (seed: u64) {
  var plan = drawn_plan(seed)
  plan.allowance = 0
  for edit party in plan.parties { party.details.allowance = none }
  expect most_load(plan, "bowl") == demand.load_of(demand.uses_of(plan, "bowl"))
}

test "raising the usual allowance never lowers a number needed" {
  var plan = example.plan()
  piece = copy plan.pieces[each(0..6)]
  var needed = demand.on_time_peak(plan, piece.id).count
  for allowance in 0..=60 {
    plan.allowance = allowance
    expect needed_peak(plan, piece.id).count >= needed
    needed = needed_peak(plan, piece.id).count
  }
}

// Each party's bowls are busy for the 30 minutes after it's seated.
fn soup_at(first: clock.Seating, second: clock.Seating, allowance: Int) -> Plan {
  Plan {
    courses: [plan_parts.course("Soup", "bowl")],
    parties: [plan_parts.party("Window", first, 4), plan_parts.party("Window", second, 3)],
    allowance,
  }
}

test "a late sitting doesn't hold up the next one at its table" {
  (first, second) = (clock.at(18, 0), clock.at(19, 29))
  expect needed_peak(soup_at(first, second, 59), "bowl").count == 4
  expect needed_peak(soup_at(first, second, 60), "bowl") == Peak { count: 7, minute: second.minute }
  expect delays_for(soup_at(first, second, 60), "bowl", second.minute) == [60, 0]
}

test "a party that's booked for the evening's last minute can still be an hour late" {
  plan = soup_at(clock.at(5, 0), clock.at(28, 59), 60)
  expect most_load(plan, "bowl").end() == clock.at(28, 59).minute + 90
  expect needed_peak(plan, "bowl").count == 4
}
