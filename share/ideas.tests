import random
import ./clock
import ./commission { Totals }
import ./example
import ./model { Allowance, CourseDetails, PartyDetails, Piece, PieceDetails, Portion }
import ./plan_parts

fn figures(plan: Plan) -> Totals { commission.totals(commission.standings(plan)) }

const hollow: List<Shape> = [:bowl, :deep_bowl, :cup]

// The changes that are looked at, in a list for each course and each party. This goes by NOTES.md
// and not by the search's own lists, so that it notices a change that's left off those.
fn looked_at(plan: Plan) -> List<List<Change>> {
  plan.courses.map(course => other_pieces(plan, course))
    + plan.parties.map(party => other_times(plan, party))
}

fn other_pieces(plan: Plan, course: Course) -> List<Change> {
  var changes = List<Change>()
  for current in plan.pieces {
    if current.id != course.details.piece_id { continue }
    for other in plan.pieces {
      is_same_kind = hollow.has(other.details.shape) == hollow.has(current.details.shape)
      if other != current and is_same_kind { changes.push(:serve(course.id, current.id, other.id)) }
    }
  }

  changes
}

fn other_times(plan: Plan, party: Party) -> List<Change> {
  meal = plan.courses.sum(course => course.details.pause + course.details.eating)
  var changes = List<Change>()
  for shift in [15, -15, 30, -30] {
    start = party.details.seated.minute + shift
    if not 5 * 60 <= start < 29 * 60 { continue }
    is_taken = plan.parties.any(other => {
      sits = other.details.seated.minute
      other != party
        and other.details.name.trim().lower_ascii() == party.details.name.trim().lower_ascii()
        and sits < start + meal
        and start < sits + meal
    })

    if not is_taken {
      changes.push(:seat(party.id, party.details.seated, clock.at(0, start)))
    }
  }

  changes
}

// This is `find` with no shortcuts: it tries every change, and counts every piece afresh.
fn found_slowly(plan: Plan) -> List<Idea> {
  before = figures(plan)
  best_of_each = looked_at(plan).filter_map(changes => {
    outcomes = changes.map(change => (change, figures(trial.applied(plan, [change]))))
    worth_trying = outcomes.filter(
      ((_, after)) => after.out_of_reach < before.out_of_reach
        or (after.commission < before.commission and after.out_of_reach <= before.out_of_reach)
    )
    worth_trying.min_by(((_, after)) => (after.out_of_reach, after.commission))
  })

  best_first = best_of_each.sorted_by(((_, after)) => (after.out_of_reach, after.commission))
  best_first.map(((change, after)) => Idea {
    change,
    fewer: before.commission - after.commission,
    rescued: before.out_of_reach - after.out_of_reach,
  })
}

test "the shortcuts miss no idea, and misjudge none" (
  shifts: [u8; 11],
  stock: [u8; 6],
  allowance: Allowance,
) {
  var plan = Plan { ..example.plan(), allowance }
  for index, shift in shifts { plan.parties[index].details.seated = clock.at(17, shift) }
  for index, count in stock { plan.pieces[index].details.existing = Int(count) % 25 }
  expect find(plan) == found_slowly(plan)
}

test "no idea puts a hollow piece's course on a flat one, or seats two parties at one table" {
  plan = example.plan()
  expect reuses(plan, plan.courses[2]).map(change => change.describe(plan))
    == ["Serve Mushroom broth on Tide bowl", "Serve Mushroom broth on Heath bowl"]

  // The meal takes 149 minutes, and the Window is taken again at 20:15.
  expect staggers(plan, plan.parties[0]).map(change => change.describe(plan)) == [
    "Move Window from 17:30 to 17:45",
    "Move Window from 17:30 to 17:15",
    "Move Window from 17:30 to 17:00",
  ]
}

test "no table is moved onto a sitting of its own whose name was typed differently" {
  var plan = example.plan()
  plan.parties[9].details.name = each("window", "Window ")
  expect not staggers(plan, plan.parties[0]).any(it => it.describe(plan).ends_with("to 18:00"))
}

test "which moves are looked at goes by the booked times, however late a party may be" {
  (plan, late) = (example.plan(), Plan { ..example.plan(), allowance: 60 })
  for party in plan.parties {
    expect staggers(late, party) == staggers(plan, party) and not late.is_table_taken(party)
  }
}

test "no table is moved into another day" {
  plan = Plan {
    parties: [
      plan_parts.party("First", clock.at(5, 15), 2),
      plan_parts.party("Last", clock.at(28, 44), 2),
    ],
  }

  expect plan.parties.flat_map(party => staggers(plan, party)).map(change => change.describe(plan))
    == [
      "Move First from 05:15 to 05:30",
      "Move First from 05:15 to 05:00",
      "Move First from 05:15 to 05:45",
      "Move Last from 04:44 to 04:59",
      "Move Last from 04:44 to 04:29",
      "Move Last from 04:44 to 04:14",
    ]
}

expect find(Plan {}).is_empty()

fn wording(fewer: Int, rescued: Int) -> Text {
  Idea { change: :wash(15, 10), fewer, rescued }.describe_effect()
}

test wording {
  3, 0  => "3 fewer to make, and no change to what can't be made"
  3, 2  => "3 fewer to make, and 2 fewer that can't be made"
  0, 2  => "2 fewer that can't be made, with the same commission"
  -1, 2 => "1 more to make, and 2 fewer that can't be made"
}

// ## Any small restaurant

const spellings: List<Text> = ["Table", "TABLE", " Table"]

// The numbers are small, so that pieces often run out and tables often overlap.
fn drawn_plan(seed: u64) -> Plan {
  var dice = random.new(seed)
  var plan = Plan { washing: 5 * dice.below(5), allowance: dice.below(2) * dice.below(61) }
  for n in 0..2 + dice.below(4) {
    can_make = dice.below(2) * dice.below(20)
    shape = Shape.all[dice.below(Shape.all.size)]
    plan.pieces.push(Piece {
      id: "Piece {n}",
      details: PieceDetails { name: "Piece {n}", shape, existing: dice.below(10), can_make },
      agreed: dice.below(2) * dice.below(can_make + 1),
    })
  }

  for n in 0..1 + dice.below(5) {
    plan.courses.push(Course {
      id: "Dish {n}",
      details: CourseDetails {
        name: "Dish {n}",
        piece_id: plan.pieces.get(dice.below(plan.pieces.size + 1))?.id,
        portion: Portion.all[dice.below(Portion.all.size)],
        pause: 5 * dice.below(6),
        plating: dice.below(6),
        eating: 5 + 5 * dice.below(4),
      },
    })
  }

  for n in 0..1 + dice.below(5) {
    plan.parties.push(Party {
      id: "Party {n}",
      details: PartyDetails {
        name: "{spellings[dice.below(3)]} {dice.below(6)}",
        seated: clock.at(18, 15 * dice.below(6)),
        guests: 1 + dice.below(8),
        allowance: if dice.below(4) == 0 { dice.below(2) * dice.below(61) } else { none },
      },
    })
  }

  plan
}

test "the search lists every change that has to be looked at, and no other" (seed: u64) {
  plan = drawn_plan(seed)
  for course in plan.courses { expect reuses(plan, course) == other_pieces(plan, course) }
  for party in plan.parties { expect staggers(plan, party) == other_times(plan, party) }
}

test "each idea is the best for its course or party, and none is missed" (seed: u64) {
  plan = drawn_plan(seed)
  expect find(plan) == found_slowly(plan)
}

test "no change would leave fewer that can't be made than one of the ideas does" (seed: u64) {
  plan = drawn_plan(seed)
  most_rescued = offered(plan).map(idea => idea.rescued).max() else 0
  for changes in looked_at(plan) {
    for change in changes {
      after = figures(trial.applied(plan, [change]))
      expect figures(plan).out_of_reach - after.out_of_reach <= most_rescued
    }
  }
}

// As on the page, each idea is tried on top of those before it.
test "trying ideas does just what they say, until nothing would help" (seed: u64, choice: u8) {
  saved = drawn_plan(seed)
  var trying = List<Change>()
  loop {
    tried = trial.applied(saved, trying)
    ideas = offered(tried)
    if ideas.is_empty() {
      expect found_slowly(tried).is_empty()
      return
    }

    idea = ideas[Int(choice) % ideas.size]
    trying = trial.with_change(trying, idea.change, saved)
    (before, after) = (figures(tried), figures(trial.applied(saved, trying)))
    expect after.commission == before.commission - idea.fewer
    expect after.out_of_reach == before.out_of_reach - idea.rescued
    expect (after.out_of_reach, after.commission) < (before.out_of_reach, before.commission)
    expect not idea.describe_effect()
      .words()
      .list()
      .any(word => word == "0" or word.starts_with("-"))
  }
}
