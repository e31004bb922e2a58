// What if's controls, and what they do to its figures and its charts.
import test_tabs { css, open_tab }
import server/scenarios
import ../share/model { CourseDetails }
import ./main { play }
import ./reading { being_tried, score }
import ./team { team_with_plan }

with scenarios, test_tabs

// The berries are plated from 18:57, when the Window's broth bowls are clean again and the Corner's
// five are still busy. So nine bowls are still enough, and the five cups aren't needed.
test "reusing a bowl lowers the commission, but never what's agreed" {
  play(() => {
    team = team_with_plan()
    team.agree("Cup", 2)
    (before, tab) = (team.plan(), team.chef.open_tab("/what-if"))
    expect score(tab) == ["12", "1", "2"]
    tab.type("Piece for Berries", "Bowl")
    expect score(tab) == ["12 → 9", "1", "2"] and tab.is_visible("2 spare, already agreed")
    expect tab.texts(css(".comparisons p"))
      == ["Need 9, make 5", "Need 9, make 2", "Need 5 → 0, make 5 → 2"]
    expect team.plan() == before

    tab.click("Apply to the plan")
    expect score(tab) == ["9", "1", "2"] and tab.is_disabled("Start over")
    expect team.standing("Cup").needed == 0 and team.standing("Cup").piece.agreed == 2
  })
}

// Five minutes parts the Corner's bowls from the Window's, and ten parts their plates.
test "staggering a table lowers the commission, and only the manager is offered Apply" {
  play(() => {
    team = team_with_plan()
    tab = team.chef.open_tab("/what-if")
    tab.click("Later: Corner at 18:30")
    expect score(tab) == ["12 → 8", "1", "0"]
    tab.click("Later: Corner at 18:30")
    expect score(tab) == ["12 → 6", "1 → 0", "0"] and tab.count(css(".spark .saved")) == 3
    expect tab.is_visible("Move Corner from 18:30 to 18:40")
      and not tab.is_visible("Apply to the plan")

    tab.click("Undo: Move Corner from 18:30 to 18:40")
    tab.type("Washing time", "10")
    expect score(tab) == ["12 → 8", "1", "0"]
    tab.click("Start over")
    expect score(tab) == ["12", "1", "0"]
  })
}

// The coffee is plated as the berries are cleared, so each party needs two cups a guest. The
// Corner's ten, from 19:40, are the most, since the Window's are all clean by 19:30.
test "a course that has no piece can be tried on one, and applied" {
  play(() => {
    team = team_with_plan()
    team.add_course(CourseDetails { name: "Coffee", pause: 0, plating: 0, eating: 5 })
    tab = team.chef.open_tab("/what-if")
    tab.type("Piece for Coffee", "Cup")
    expect score(tab) == ["12 → 17", "1", "0"]
    tab.click("Apply to the plan")
    expect score(tab) == ["17", "1", "0"] and team.standing("Cup").needed == 10
  })
}

test "a trial is drawn over the saved plan, and each figure is marked better or worse" {
  play(() => {
    tab = team_with_plan().chef.open_tab("/what-if")
    tab.type("Piece for Cod", "Bowl")
    expect tab.texts(css(".scoreboard .worse")) == ["15"]
      and tab.texts(css(".scoreboard .better")) == ["0"]
    expect tab.attribute(css(".comparisons li:nth-child(2) .area"), "d") == "M0 0"
    expect tab.attribute(css(".comparisons li:nth-child(2) .saved"), "d")
      == "M1106 0H1106V-4H1136V-9H1145V-5H1175V0H1196V-2H1235V0"
  })
}

test "the washing time's slider goes to twice what's saved, from 45 to 240, whatever is tried" {
  play(() => {
    team = team_with_plan()
    (saved, highest) = each((15, "45"), (30, "60"), (200, "240"))
    team.set_washing(saved)
    tab = team.chef.open_tab("/what-if")
    expect tab.attribute("Washing time", "max") == highest
    tab.type("Washing time", highest)
    expect being_tried(tab) == ["Wash in {highest} minutes, not {saved}"]
    expect tab.attribute("Washing time", "max") == highest
    expect tab.attribute("Usual allowance", "max") == "60"
  })
}

test "a visitor tries both parts of the example, and can neither apply nor suggest them" {
  play(() => {
    tab = open_tab("/example?showing=what_if")
    expect score(tab)[..2] == ["51", "2"]
    tab.click("Try: Serve Koldskål on Broth cup")
    for _ in 0..3 { tab.click("Earlier: Long table at 18:30") }
    expect being_tried(tab)
      == ["Serve Koldskål on Broth cup", "Move Long table from 18:30 to 18:15"]
    expect score(tab)[..2] == ["51 → 22", "2 → 0"]
    expect tab.texts(css(".alone dd")) == ["51 → 34", "2", "51 → 34", "2 → 0"]
    expect not tab.has_text(css("main"), "Apply") and not tab.has_text(css("main"), "Suggest")
  })
}

// ## With parties that may be late

test "a party keeps its own allowance when the usual one is tried, and when it's moved" {
  play(() => {
    team = team_with_plan()
    team.set_own_allowance("Window", 0)
    tab = team.manager.open_tab("/what-if")
    tab.type("Usual allowance", "10")
    expect score(tab)[0] == "12"
      and tab.is_visible("This leaves out 1 party with its own allowance.")

    // From 17:55 its bowls are clean just as the Corner's are plated, so long as it isn't late.
    tab.click("Earlier: Window at 18:00")
    expect score(tab)[0] == "12 → 8"
    tab.click("Apply to the plan")
    expect team.figures().0 == 8 and team.plan().allowance == 10
    expect team.plan().parties[0].details.allowance == 0
  })
}

test "the charts draw the most that could be busy" {
  play(() => {
    tab = team_with_plan().chef.open_tab("/what-if")
    tab.type("Usual allowance", "10")

    // The cups are plated at 18:57, 19:27 and 20:27, and each lot could be busy for 38 minutes.
    expect tab.attribute(css(".comparisons li:nth-child(3) .area"), "d")
      == "M1137 0H1137V-4H1167V-9H1175V-5H1205V0H1227V-2H1265V0"
    expect tab.attribute(css(".comparisons li:nth-child(3) .saved"), "d")
      == "M1137 0H1137V-4H1165V0H1167V-5H1195V0H1227V-2H1255V0"
    expect tab.texts(css(".comparisons p"))[2] == "Need 5 → 9, make 5 → 9"
  })
}
