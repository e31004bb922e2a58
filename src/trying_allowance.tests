// What if, with parties that may be late.
import test_tabs { css }
import server/scenarios { wait }
import ./main { play }
import ./reading { card_figures, score }
import ./suggestions
import ./team { team_with_plan }

with scenarios, test_tabs

test "ideas are weighed with the allowance, whether it's saved or only tried" {
  play(() => {
    (team, is_saved) = (team_with_plan(), each(true, false))
    if is_saved { team.set_allowance(10) }
    tab = team.manager.open_tab("/what-if")
    tab.type("Usual allowance", "10")
    expect tab.texts(css(".ideas li:has([aria-label^='Try: Move']) small")) == [
      "10 fewer to make, and 1 fewer that can't be made",
      "6 fewer to make, and 1 fewer that can't be made",
    ]
    expect tab.is_visible("Try: Move Window from 18:00 to 17:30")
      and tab.is_visible("Try: Move Corner from 18:30 to 19:00")
    expect not tab.has_text(css(".ideas"), "Allow")

    for _ in 0..3 { tab.click("Later: Corner at 18:30") }
    expect score(tab) == [if is_saved { "16 → 8" } else { "12 → 8" }, "1", "0"]
  })
}

test "anyone may suggest an allowance, and lowering it again doesn't alter what was agreed" {
  play(() => {
    team = team_with_plan()
    tab = team.ceramicist.open_tab("/what-if")
    tab.type("Usual allowance", "10")
    expect score(tab) == ["12 → 16", "1", "0"] and not tab.is_visible("Apply to the plan")
    tab.click("Suggest to the dining room manager")
    tab.click(css("nav a", text: "Commission"))
    expect tab.texts(css(".stats dd"))[0] == "12"
    for other in [copy team.chef, copy team.ceramicist] {
      expect other.send(team.applying([:allow(0, 10)])) fails e and e.kind is :forbidden
    }

    team.manager.open_tab("/what-if").click("Accept: Allow for parties 10 minutes late, not 0")
    expect team.plan().allowance == 10 and team.figures() == (16, 1)
    team.agree("Cup", 9)
    team.set_allowance(0)
    cup = team.standing("Cup")
    expect cup.needed == 5 and cup.piece.agreed == 9 and team.figures().0 == 16
  })
}

test "a party keeps its own allowance when the usual one is tried, and when it's moved" {
  play(() => {
    team = team_with_plan()
    team.set_own_allowance("Window", 0)
    tab = team.manager.open_tab("/what-if")
    tab.type("Usual allowance", "10")
    expect score(tab)[0] == "12"
      and tab.is_visible("This leaves out 1 party with its own allowance.")

    // From 17:55 its bowls are clean just as the Corner's are plated, so long as it isn't late.
    tab.click("Earlier: Window at 18:00")
    expect score(tab)[0] == "12 → 8"
    tab.click("Apply to the plan")
    expect team.figures().0 == 8 and team.plan().allowance == 10
    expect team.plan().parties[0].details.allowance == 0
  })
}

test "the charts draw the most that could be busy" {
  play(() => {
    tab = team_with_plan().chef.open_tab("/what-if")
    tab.type("Usual allowance", "10")

    // The cups are plated at 18:57, 19:27 and 20:27, and each lot could be busy for 38 minutes.
    expect tab.attribute(css(".comparisons li:nth-child(3) .area"), "d")
      == "M1137 0H1137V-4H1167V-9H1175V-5H1205V0H1227V-2H1265V0"
    expect tab.attribute(css(".comparisons li:nth-child(3) .saved"), "d")
      == "M1137 0H1137V-4H1165V0H1167V-5H1195V0H1227V-2H1255V0"
    expect tab.texts(css(".comparisons p"))[2] == "Need 5 → 9, make 5 → 9"
  })
}

test "Accept and Agree are both refused if the allowance has moved their figures" {
  play(() => {
    team = team_with_plan()
    team.ceramicist.send(Server.suggestions.suggest([team.berries_on("Bowl")], ""))
    (chef, ceramicist) = (team.chef.open_tab("/what-if"), team.ceramicist.open_tab("/commission"))
    ceramicist.click("Agree to make Cup")
    expect card_figures(chef) == ["12 → 7"]
    expect ceramicist.texts(css("dialog dd"))[0] == "5"
    for tab in [chef, ceramicist] { tab.set_network(:offline) }
    team.set_allowance(10)
    before = team.plan()
    chef.click("Accept: Serve Berries on Bowl")
    ceramicist.click("Agree")
    for tab in [chef, ceramicist] { tab.set_network(:ok) }
    wait(10s)
    expect team.plan() == before and card_figures(chef) == ["16 → 7"]
    expect chef.has_text(css("body"), "Look again before you go ahead.")
    expect ceramicist.has_text(css("dialog"), "Look again before you agree.")
  })
}
