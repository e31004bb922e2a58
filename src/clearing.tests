// Suggestions whose changes have got into the plan without being accepted.
import test_tabs { BrowserTab, css }
import server/scenarios { becomes_true }
import ./history { newest }
import ./main { play }
import ./suggestions
import ./team { team_with_plan }

with scenarios, test_tabs

const move = "Move Corner from 18:30 to 18:45"

// What the suggestions' cards say of the plan, and their buttons.
fn card(tab: BrowserTab) -> List<Text> { tab.texts(css(".suggestion .badge, .suggestion button")) }

fn badge(tab: BrowserTab) -> List<Text> { tab.texts(css("nav .badge")) }

type Route = preview_and_apply | save_on_tables

test "a suggestion that was taken up is cleared, and not declined" {
  play(() => {
    team = team_with_plan()
    team.chef.send(Server.suggestions.suggest([team.corner_at(18, 45)], ""))
    tab = team.manager.open_tab("/what-if")
    expect badge(tab) == ["1"]
    match each(Route.all) {
      :preview_and_apply => {
        tab.click("Preview: {move}")
        tab.click("Apply to the plan")
      }
      :save_on_tables => {
        tab.click("Tables")
        tab.click("Edit Corner at 18:30")
        tab.type("Time", "18:45")
        tab.click("Save")
        tab.click(css("nav a[href='/what-if']"))
      }
    }

    expect team.figures() == (6, 0)
    expect card(tab) == ["Already in the plan", "Clear"] and badge(tab) == []
    (before, id) = (team.plan(), team.chef.send(Server.suggestions.waiting())[0].id)
    expect team.ceramicist.send(Server.suggestions.decline(id)) fails e and e.kind is :forbidden

    tab.click("Clear: {move}")
    expect tab.count(css(".suggestion")) == 0 and team.plan() == before
    event = copy team.chef.send(Server.history.page(none)).events[0]
    expect event.text == "Cleared mads's suggestion, which was already in the plan: {move}"
    expect (event.commission_before, event.commission_after) == (6, 6)
  })
}

test "a suggestion that's only partly in the plan is declined, or accepted once that's undone" {
  play(() => {
    team = team_with_plan()
    team.chef.send(Server.suggestions.suggest([team.corner_at(18, 45), :wash(15, 10)], ""))
    team.set_washing(10)
    (tab, wording) = (team.manager.open_tab("/what-if"), "{move}. Wash in 10 minutes, not 15")
    expect card(tab) == ["The plan has changed since", "Decline"] and badge(tab) == ["1"]
    if each(true, false) {
      tab.click("Decline: {wording}")
      expect newest(team) == "Declined mads's suggestion: {wording}"
    } else {
      team.set_washing(15)
      expect becomes_true(15s, () => card(tab) == ["Preview", "Decline", "Accept"])
      tab.click("Accept: {wording}")
      expect team.figures() == (6, 0)
    }
  })
}
