import calls { Edit }
import test_tabs { BrowserTab, css }
import server/scenarios { becomes_true }
import ../share/model { CourseDetails }
import ./main { play }
import ./reading { being_tried, score }
import ./suggestions
import ./team { reversed, team_with_plan }

with scenarios

test "each person applies changes to their own part, and a mixed batch saves nothing" {
  play(() => {
    team = team_with_plan()
    (before, reuse, stagger) = (team.plan(), team.berries_on("Bowl"), team.corner_at(18, 45))
    for person in [copy team.chef, copy team.manager, copy team.ceramicist] {
      expect person.send(team.applying([reuse, stagger])) fails e and e.kind is :forbidden
    }

    expect team.plan() == before
    team.chef.send(team.applying([reuse]))
    team.manager.send(team.applying([stagger, :wash(15, 10)]))
    expect team.plan() == trial.applied(before, [reuse, stagger, :wash(15, 10)])
  })
}

test "nothing is applied if one of the changes is out of date, repeated or empty" {
  play(() => {
    team = team_with_plan()
    team.set_washing(20)
    (before, stagger) = (team.plan(), team.corner_at(18, 45))
    expect team.manager.send(team.applying([stagger, :wash(15, 10)])) fails e
      and e.message
        == "The plan has changed, so this no longer applies: Wash in 10 minutes, not 15."
    expect team.manager.send(team.applying([stagger, team.corner_at(19, 0)])) fails e
      and e.message.starts_with("Two of those changes")
    expect team.manager.send(team.applying([])) fails e
      and e.message == "That wouldn't change anything."
    expect team.plan() == before
  })
}

test "a press that's on old figures and has another fault too is told of that one" {
  play(() => {
    team = team_with_plan()
    team.chef.send(Server.suggestions.suggest([:wash(15, 10)], ""))
    id = team.oldest_suggestion().id
    late = each(team.applying([:wash(15, 10)]), team.accepting(id))
    team.set_washing(45)
    expect team.chef.send(late) fails e and e.kind is :forbidden
    expect team.manager.send(late) fails e and e.message.starts_with("The plan has changed")
  })
}

// ## Through the page

// The berries are plated from 18:57, when the Window's broth bowls are clean again and the Corner's
// five are still busy. So nine bowls are still enough, and the five cups aren't needed.
test "reusing a bowl lowers the commission, but never what's agreed" with test_tabs {
  play(() => {
    team = team_with_plan()
    team.agree("Cup", 2)
    (before, tab) = (team.plan(), team.chef.open_tab("/what-if"))
    expect score(tab) == ["12", "1", "2"]
    tab.type("Piece for Berries", "Bowl")
    expect score(tab) == ["12 → 9", "1", "2"] and tab.is_visible("2 spare, already agreed")
    expect tab.texts(css(".comparisons p"))
      == ["Need 9, make 5", "Need 9, make 2", "Need 5 → 0, make 5 → 2"]
    expect team.plan() == before

    tab.click("Apply to the plan")
    expect score(tab) == ["9", "1", "2"] and tab.is_disabled("Start over")
    expect team.standing("Cup").needed == 0 and team.standing("Cup").piece.agreed == 2
  })
}

// Five minutes parts the Corner's bowls from the Window's, and ten parts their plates.
test "staggering a table lowers the commission, and only the manager is offered Apply"
    with test_tabs {
  play(() => {
    team = team_with_plan()
    tab = team.chef.open_tab("/what-if")
    tab.click("Later: Corner at 18:30")
    expect score(tab) == ["12 → 8", "1", "0"]
    tab.click("Later: Corner at 18:30")
    expect score(tab) == ["12 → 6", "1 → 0", "0"] and tab.count(css(".spark .saved")) == 3
    expect tab.is_visible("Move Corner from 18:30 to 18:40")
      and not tab.is_visible("Apply to the plan")

    tab.click("Undo: Move Corner from 18:30 to 18:40")
    tab.type("Washing time", "10")
    expect score(tab) == ["12 → 8", "1", "0"]
    tab.click("Start over")
    expect score(tab) == ["12", "1", "0"]
  })
}

// The coffee is plated as the berries are cleared, so each party needs two cups a guest. The
// Corner's ten, from 19:40, are the most, since the Window's are all clean by 19:30.
test "a course that has no piece can be tried on one, and applied" with test_tabs {
  play(() => {
    team = team_with_plan()
    team.add_course(CourseDetails { name: "Coffee", pause: 0, plating: 0, eating: 5 })
    tab = team.chef.open_tab("/what-if")
    tab.type("Piece for Coffee", "Cup")
    expect score(tab) == ["12 → 17", "1", "0"]
    tab.click("Apply to the plan")
    expect score(tab) == ["17", "1", "0"] and team.standing("Cup").needed == 10
  })
}

// Every piece in this plan is bowl-shaped, so any may be reused. Cod in the bowl takes five more
// bowls, but saves two plates, of which one can't be made. Berries in the bowl save five cups.
// Moving either of the first two tables by a quarter of an hour parts them, and saves four bowls
// and two plates.
test "the ideas say what they'd save, and trying one saves just that" with test_tabs {
  play(() => {
    tab = team_with_plan().manager.open_tab("/what-if")
    expect tab.texts(css(".ideas small")) == [
      "3 more to make, and 1 fewer that can't be made",
      "5 fewer to make, and no change to what can't be made",
      "6 fewer to make, and 1 fewer that can't be made",
      "6 fewer to make, and 1 fewer that can't be made",
    ]
    tab.click("Try: Move Corner from 18:30 to 18:45")
    expect score(tab) == ["12 → 6", "1 → 0", "0"]
  })
}

test "a trial is drawn over the saved plan, and each figure is marked better or worse"
    with test_tabs {
  play(() => {
    tab = team_with_plan().chef.open_tab("/what-if")
    tab.type("Piece for Cod", "Bowl")
    expect tab.texts(css(".scoreboard .worse")) == ["15"]
      and tab.texts(css(".scoreboard .better")) == ["0"]
    expect tab.attribute(css(".comparisons li:nth-child(2) .area"), "d") == "M0 0"
    expect tab.attribute(css(".comparisons li:nth-child(2) .saved"), "d")
      == "M1106 0H1106V-4H1136V-9H1145V-5H1175V0H1196V-2H1235V0"
  })
}
