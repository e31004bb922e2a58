import ./clock
import ./example
import ./model { CourseDetails, PartyDetails, Piece, PieceDetails }

// This is `find` with no shortcuts: it tries every change, and counts every piece afresh.
fn found_slowly(plan: Plan) -> List<Idea> {
  before = commission.totals(commission.standings(plan))
  groups = plan.courses.map(course => reuses(plan, course))
    + plan.parties.map(party => staggers(plan, party))
  best_of_each = groups.filter_map(changes => {
    ideas = changes.map(change => {
      after = commission.totals(commission.standings(trial.applied(plan, [change])))
      Idea {
        change,
        fewer: before.commission - after.commission,
        rescued: before.out_of_reach - after.out_of_reach,
      }
    })

    ideas.filter(it => it.fewer > 0 and it.rescued >= 0).min_by(it => (-it.rescued, -it.fewer))
  })

  best_of_each.sorted_by(it => (-it.rescued, -it.fewer))
}

test "the shortcuts miss no idea, and misjudge none" (shifts: [u8; 11], stock: [u8; 6]) {
  var plan = example.plan()
  for index, shift in shifts { plan.parties[index].details.seated = clock.at(17, shift) }
  for index, count in stock { plan.pieces[index].details.existing = Int(count) % 25 }
  expect find(plan) == found_slowly(plan)
}

test "no idea puts a hollow piece's course on a flat one, or seats two parties at one table" {
  plan = example.plan()
  expect reuses(plan, plan.courses[2]).map(change => change.describe(plan))
    == ["Serve Mushroom broth on Tide bowl", "Serve Mushroom broth on Heath bowl"]

  // The meal takes 149 minutes, and the Window is taken again at 20:15.
  expect staggers(plan, plan.parties[0]).map(change => change.describe(plan)) == [
    "Move Window from 17:30 to 17:45",
    "Move Window from 17:30 to 17:15",
    "Move Window from 17:30 to 17:00",
  ]
}

expect find(Plan {}).is_empty()
