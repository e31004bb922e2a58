// Suggestions whose changes have got into the plan without being accepted.
import calls { Seen }
import tasks
import test_tabs { BrowserTab, css }
import server/scenarios { becomes_true }
import ../share/trial { Change }
import ./dining_room
import ./main { play }
import ./reading { badge, card_offers }
import ./suggestions
import ./team { reversed, summary, team_with_plan }

with scenarios, test_tabs

const move = "Move Corner from 18:30 to 18:45"

type Route = preview_and_apply | save_on_tables

test "a suggestion that was taken up is cleared, and not declined" {
  play(() => {
    team = team_with_plan()
    team.chef.send(Server.suggestions.suggest([team.corner_at(18, 45)], ""))
    tab = team.manager.open_tab("/what-if")
    expect badge(tab) == ["1"]
    match each(Route.all) {
      :preview_and_apply => {
        tab.click("Preview: {move}")
        tab.click("Apply to the plan")
      }
      :save_on_tables => {
        tab.click("Tables")
        tab.click("Edit Corner at 18:30")
        tab.type("Time", "18:45")
        tab.click("Save")
        tab.click(css("nav a[href='/what-if']"))
      }
    }

    expect team.figures() == (6, 0)
    expect card_offers(tab) == ["Already in the plan", "Clear"] and badge(tab) == []
    (before, id) = (team.plan(), team.oldest_suggestion().id)
    expect team.ceramicist.send(Server.suggestions.decline(id)) fails e and e.kind is :forbidden

    tab.click("Clear: {move}")
    expect tab.count(css(".suggestion")) == 0 and team.plan() == before
    expect summary(team.newest_event())
      == ("Cleared mads's suggestion, which was already in the plan: {move}", 6, 6)
  })
}

test "a suggestion that's only partly in the plan is declined, or accepted once that's undone" {
  play(() => {
    team = team_with_plan()
    team.chef.send(Server.suggestions.suggest([team.corner_at(18, 45), :wash(15, 10)], ""))
    team.set_washing(10)
    (tab, wording) = (team.manager.open_tab("/what-if"), "{move}. Wash in 10 minutes, not 15")
    expect card_offers(tab) == ["The plan has changed since", "Decline"] and badge(tab) == ["1"]
    if each(true, false) {
      tab.click("Decline: {wording}")
      expect team.newest_event().text == "Declined mads's suggestion: {wording}"
    } else {
      team.set_washing(15)
      expect becomes_true(15s, () => card_offers(tab) == ["Preview", "Decline", "Accept"])
      tab.click("Accept: {wording}")
      expect team.figures() == (6, 0)
    }
  })
}

test "each kind of suggestion is in the plan just while the plan has what it asks for" {
  set_time_limit(2m)
  play(() => {
    team = team_with_plan()
    (asked, other): (Change, Change) = each(
      (team.berries_on("Bowl"), team.berries_on("Plate")),
      (team.corner_at(18, 45), team.corner_at(18, 46)),
      (Change.wash(15, 10), Change.wash(15, 5)),
      (Change.allow(0, 10), Change.allow(0, 20)),
    )

    owner = team.owner_of(asked)
    team.ceramicist.send(Server.suggestions.suggest([asked], ""))
    (tab, evening) = (owner.open_tab("/what-if"), owner.open_tab("/"))
    for (edit_made, shown) in [
      (asked, "Already in the plan | Clear"),
      (reversed(asked), "Preview | Decline | Accept"),
      (other, "The plan has changed since | Decline"),
    ] {
      owner.send(team.applying([edit_made]))
      expect becomes_true(15s, () => card_offers(tab).join(" | ") == shown)
      asks_for_answer = edit_made != asked
      expect (badge(tab) == ["1"]) == asks_for_answer
      expect becomes_true(15s, () => evening.is_visible("Answer 1 suggestion") == asks_for_answer)
    }
  })
}

test "a suggestion to move a table that has been removed isn't in the plan" {
  play(() => {
    team = team_with_plan()
    team.chef.send(Server.suggestions.suggest([team.corner_at(18, 45)], ""))
    team.seat("Corner", 18, 45)
    team.manager.send(Server.dining_room.remove_party(Seen.of(team.party("Corner"))))
    expect card_offers(team.manager.open_tab("/what-if"))
      == ["The plan has changed since", "Decline"]
  })
}

test "others can't clear a suggestion that's in the plan, and its author may take it back" {
  play(() => {
    team = team_with_plan()
    team.chef.send(Server.suggestions.suggest([team.corner_at(18, 45)], ""))
    team.seat("Corner", 18, 45)
    expect card_offers(team.ceramicist.open_tab("/what-if")) == ["Already in the plan"]
    tab = team.chef.open_tab("/what-if")
    expect card_offers(tab) == ["Already in the plan", "Take back"]
    tab.click("Take back: {move}")
    expect card_offers(tab) == [] and team.newest_event().text.starts_with("Changed Corner")
  })
}

test "the event goes by the saved plan at the press, and not by a screen that's behind" {
  play(() => {
    team = team_with_plan()
    team.chef.send(Server.suggestions.suggest([team.corner_at(18, 45)], ""))
    (shown, saved, button, event) =
      each((30, 45, "Decline", "Cleared"), (45, 30, "Clear", "Declined"))
    team.seat("Corner", 18, shown)
    tab = team.manager.open_tab("/what-if")
    tab.set_network(:offline)
    team.seat("Corner", 18, saved)
    tab.click("{button}: {move}")
    tab.set_network(:ok)
    expect becomes_true(15s, () => team.newest_event().text.starts_with(event))
  })
}

test "when a suggestion is declined just as its change is saved, the history agrees with itself" {
  play(() => {
    team = team_with_plan()
    team.chef.send(Server.suggestions.suggest([:wash(15, 10)], ""))
    id = team.oldest_suggestion().id
    presses = [team.applying([:wash(15, 10)]), Server.suggestions.decline(id)]
    _ = simulate(only: [], () => tasks.map_index(2, i => team.manager.post_call(presses[i])))
    events = team.events()
    (second, first) = (events[0].text, events[1].text)
    expect (first.starts_with("Applied") and second.starts_with("Cleared"))
      or (first.starts_with("Declined") and second.starts_with("Applied"))
  })
}
