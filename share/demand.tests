import ./clock
import ./model { CourseDetails, EatingMinutes, Guests, Minutes }
import ./plan_parts { course, party }

// Each party's bowls are busy for the 30 minutes after it's seated.
fn soup_for(take parties: List<Party>, portion: Portion = :per_guest) -> Plan {
  Plan { courses: [course("Soup", "bowl", portion)], parties, washing: 15 }
}

fn bowls(plan: Plan) -> Int { on_time_peak(plan, "bowl").count }

test "a bowl can be plated again in the minute that it's washed, and no sooner" {
  first = party("A", clock.at(18, 0), 4)
  expect bowls(soup_for([first, party("B", clock.at(18, 30), 3)])) == 4
  expect on_time_peak(soup_for([first, party("B", clock.at(18, 29), 3)]), "bowl")
    == Peak { count: 7, minute: 18 * 60 + 29 }
}

test "an evening runs on past midnight, whatever order its tables are in" {
  expect bowls(soup_for([party("B", clock.at(24, 10), 3), party("A", clock.at(23, 50), 4)])) == 7
}

test "a shared piece is rounded up for each party" {
  parties: List<Party> = [party("A", clock.at(18, 0), 3), party("B", clock.at(18, 0), 5)]
  expect bowls(soup_for(parties, :per_pair)) == 5 and bowls(soup_for(parties, :per_table)) == 2
}

test "a bowl that's used twice is only needed once if it's washed in between" {
  var plan = soup_for([party("A", clock.at(18, 0), 4)])
  plan.courses.extend([course("Bread", none), course("Berries", "bowl")])
  expect bowls(plan) == 4
  plan.washing = 16
  expect bowls(plan) == 8
}

test "nothing is needed with no tables, no courses or another piece" {
  one_party: List<Party> = [party("A", clock.at(18, 0), 4)]
  expect bowls(soup_for([])) == 0 and bowls(Plan { parties: one_party }) == 0
  expect on_time_peak(soup_for(one_party), "plate").count == 0
}

data DrawnCourse { is_bowl: Bool, pause: Minutes, plating: Minutes, eating: EatingMinutes }

// This plays the evening with a shelf, and has a bowl made whenever one is wanted and it's empty.
test "the on-time peak is the number that a kitchen would have had to make, with nobody late" (
  drawn: List<DrawnCourse>,
  tables: List<(u8, Guests)>,
  washing: u8,
) {
  var plan = Plan { washing: Int(washing) % 60 }, events = List<(Int, Int)>()
  for (offset, guests) in tables { plan.parties.push(party("A", clock.at(17, offset), guests)) }
  for DrawnCourse { is_bowl, pause, plating, eating } in drawn {
    piece_id: Text = if is_bowl { "bowl" } else { "plate" }
    plan.courses.push(Course {
      id: "",
      details: CourseDetails { name: "Dish", piece_id, pause, plating, eating },
    })
  }

  for (offset, guests) in tables {
    var now = Int(offset)
    for dish in drawn {
      now += dish.pause
      if dish.is_bowl { events.push((now - dish.plating, guests)) }
      now += dish.eating
      if dish.is_bowl { events.push((now + plan.washing, -guests)) }
    }
  }

  var on_shelf = 0, made = 0
  for (_, taken) in events.sorted() {
    made += max(0, taken - on_shelf)
    on_shelf = max(0, on_shelf - taken)
  }

  expect bowls(plan) == made
}
