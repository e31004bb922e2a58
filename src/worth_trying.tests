// The ideas that What if offers, on plans that are small enough to work out by hand.
import test_tabs { BrowserTab, css, open_tab }
import server/scenarios
import ../share/clock
import ../share/model { Piece, Plan }
import ../share/plan_parts { course, party, piece }
import ./main { play }
import ./reading { score }
import ./team { team_with, team_with_plan }

with scenarios

// One party of six has Broth on Old bowl.
fn broth_with(take pieces: List<Piece>) -> Plan {
  Plan {
    pieces,
    courses: [course("Broth", "Old bowl", pause: 5, plating: 4, eating: 12)],
    parties: [party("Window", clock.at(18, 0), 6)],
  }
}

fn what_if(plan: Plan) -> BrowserTab { team_with(plan).chef.open_tab("/what-if") }

// What each idea would change, and what it says that would do.
fn ideas_on(tab: BrowserTab) -> List<(Text, Text)> {
  effects = tab.texts(css(".ideas small"))
  rows = tab.texts(css(".ideas .lever-name"))
  List.filled_by(rows.size, i => (Text(rows[i].replace(effects[i], "").trim()), copy effects[i]))
}

fn says_nothing_helps(tab: BrowserTab) -> Bool { tab.has_text(css("main"), "would help by itself") }

test "a bowl that saves the service is offered, though the commission stays the same"
    with test_tabs {
  play(() => {
    tab = what_if(broth_with([piece("Old bowl", 0, 0), piece("New bowl", 0, 20)]))
    expect not says_nothing_helps(tab)
    expect ideas_on(tab)
      == [("Serve Broth on New bowl", "6 fewer that can't be made, with the same commission")]
    tab.click("Try: Serve Broth on New bowl")
    expect score(tab) == ["6", "6 → 0", "0"]
  })
}

test "a bowl that saves the service is offered though the commission rises, and going back isn't"
    with test_tabs {
  play(() => {
    tab = what_if(broth_with([piece("Old bowl", 4, 0), piece("New bowl", 0, 20)]))
    expect ideas_on(tab)
      == [("Serve Broth on New bowl", "4 more to make, and 2 fewer that can't be made")]
    tab.click("Try: Serve Broth on New bowl")
    expect score(tab) == ["2 → 6", "2 → 0", "0"]
    expect ideas_on(tab).is_empty() and says_nothing_helps(tab)
  })
}

// Small bowl has the smallest commission, but leaves one that can't be made.
test "the best bowl leaves the fewest that can't be made, and then the smallest commission"
    with test_tabs {
  play(() => {
    tab = what_if(broth_with([
      piece("Old bowl", 4, 0),
      piece("New bowl", 0, 20),
      piece("Small bowl", 5, 0),
      piece("Wide bowl", 1, 20),
    ]))

    expect ideas_on(tab)
      == [("Serve Broth on Wide bowl", "3 more to make, and 2 fewer that can't be made")]
  })
}

test "an idea counts on bowls that are already agreed, and they stay agreed" with test_tabs {
  play(() => {
    tab = what_if(broth_with([piece("Old bowl", 0, 0), piece("New bowl", 0, 20, agreed: 8)]))
    expect ideas_on(tab)
      == [("Serve Broth on New bowl", "6 fewer to make, and 6 fewer that can't be made")]
    tab.click("Try: Serve Broth on New bowl")
    expect score(tab) == ["14 → 8", "6 → 0", "8"]
  })
}

test "when nothing would help, the page says that only pieces of the same kind were tried"
    with test_tabs {
  play(() => {
    tab = what_if(broth_with([piece("Old bowl", 0, 0), piece("Plate", 0, 20, shape: :plate)]))
    expect ideas_on(tab).is_empty() and says_nothing_helps(tab)
    expect tab.has_text(
      css("main"),
      "by itself. Only pieces of the same kind, hollow or flat, were tried.",
    )
  })
}

// Parting the two tables' broths brings one's Cod or Deer up against the other's next course. So
// four more plates are needed, which can be made, and four fewer bowls, which can't.
fn two_tables(bowls: Int) -> Plan {
  Plan {
    pieces: [piece("Old bowl", bowls, 0), piece("Plate", 4, 10, shape: :plate)],
    courses: [
      course("Broth", "Old bowl", pause: 0, plating: 0, eating: 20),
      course("Cod", "Plate", pause: 0, plating: 0, eating: 10),
      course("Deer", "Plate", pause: 20, plating: 0, eating: 10),
      course("Cheese", "Plate", pause: 35, plating: 0, eating: 10),
    ],
    parties: [party("Window", clock.at(18, 0), 4), party("Corner", clock.at(18, 15), 4)],
    washing: 0,
  }
}

test "moving a table is offered when it saves the service, though the commission stays the same"
    with test_tabs {
  play(() => {
    tab = what_if(two_tables(bowls: 4))
    expect score(tab) == ["4", "4", "0"]
    expect ideas_on(tab) == [
      ("Move Window from 18:00 to 17:45", "4 fewer that can't be made, with the same commission"),
      ("Move Corner from 18:15 to 18:30", "4 fewer that can't be made, with the same commission"),
    ]
    tab.click("Try: Move Corner from 18:15 to 18:30")
    expect score(tab) == ["4", "4 → 0", "0"]
  })
}

test "moving a table is offered when it saves the service, though the commission rises"
    with test_tabs {
  play(() => {
    tab = what_if(two_tables(bowls: 7))
    expect ideas_on(tab) == [
      ("Move Window from 18:00 to 17:45", "3 more to make, and 1 fewer that can't be made"),
      ("Move Corner from 18:15 to 18:30", "3 more to make, and 1 fewer that can't be made"),
    ]
    expect tab.count(css(".trade-off")) == 2
    tab.click("Try: Move Window from 18:00 to 17:45")
    expect score(tab) == ["1 → 4", "1 → 0", "0"]
  })
}

test "the made-up restaurant has two ideas for the menu, and two for the tables" with test_tabs {
  play(() => {
    tab = open_tab("/example")
    tab.click("What if")
    expect ideas_on(tab) == [
      ("Serve Koldskål on Broth cup", "17 fewer to make, and no change to what can't be made"),
      ("Serve Fallow deer on Dune plate", "8 fewer to make, and no change to what can't be made"),
      ("Move Long table from 18:30 to 18:15", "17 fewer to make, and 2 fewer that can't be made"),
      ("Move Corner from 18:45 to 19:15", "17 fewer to make, and 2 fewer that can't be made"),
    ]
    expect tab.count(css(".trade-off")) == 0
  })
}

// ## On the small plan in team.tests

// Every piece in this plan is bowl-shaped, so any may be reused. Cod in the bowl takes five more
// bowls, but saves two plates, of which one can't be made. Berries in the bowl save five cups.
// Moving either of the first two tables by a quarter of an hour parts them, and saves four bowls
// and two plates.
test "the ideas say what they'd save, and trying one saves just that" with test_tabs {
  play(() => {
    tab = team_with_plan().manager.open_tab("/what-if")
    expect tab.texts(css(".ideas small")) == [
      "3 more to make, and 1 fewer that can't be made",
      "5 fewer to make, and no change to what can't be made",
      "6 fewer to make, and 1 fewer that can't be made",
      "6 fewer to make, and 1 fewer that can't be made",
    ]
    tab.click("Try: Move Corner from 18:30 to 18:45")
    expect score(tab) == ["12 → 6", "1 → 0", "0"]
  })
}

test "ideas are weighed with the allowance, whether it's saved or only tried" with test_tabs {
  play(() => {
    (team, is_saved) = (team_with_plan(), each(true, false))
    if is_saved { team.set_allowance(10) }
    tab = team.manager.open_tab("/what-if")
    tab.type("Usual allowance", "10")
    expect tab.texts(css(".ideas li:has([aria-label^='Try: Move']) small")) == [
      "10 fewer to make, and 1 fewer that can't be made",
      "6 fewer to make, and 1 fewer that can't be made",
    ]
    expect tab.is_visible("Try: Move Window from 18:00 to 17:30")
      and tab.is_visible("Try: Move Corner from 18:30 to 19:00")
    expect not tab.has_text(css(".ideas"), "Allow")

    for _ in 0..3 { tab.click("Later: Corner at 18:30") }
    expect score(tab) == [if is_saved { "16 → 8" } else { "12 → 8" }, "1", "0"]
  })
}
