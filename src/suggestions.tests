// Making, answering, clearing and taking back suggestions.
import tasks
import test_tabs { css }
import server/scenarios { becomes_true }
import ./dining_room
import ./main { play }
import ./reading { badge, being_tried, card_figures, card_offers, score }
import ./team { reversed, summary, team_with_plan }

with scenarios

test "the ceramicist suggests a later table, and nothing changes until the manager accepts"
    with test_tabs {
  play(() => {
    team = team_with_plan()
    (before, studio, floor) =
      (team.plan(), team.ceramicist.open_tab("/what-if"), team.manager.open_tab("/"))
    studio.click("Try: Move Corner from 18:30 to 18:45")
    studio.type("Note for the dining room manager", "I can't fire more plates.")
    studio.click("Suggest to the dining room manager")
    expect team.plan() == before
      and not studio.is_visible("Accept: Move Corner from 18:30 to 18:45")

    expect becomes_true(15s, () => badge(floor) == ["1"])
    floor.click("Answer 1 suggestion")
    expect floor.is_visible("I can't fire more plates.")
    expect card_figures(floor) == ["12 → 6", "1 → 0"]
    floor.click("Preview: Move Corner from 18:30 to 18:45")
    expect score(floor) == ["12 → 6", "1 → 0", "0"]
    floor.click("Accept: Move Corner from 18:30 to 18:45")
    expect score(floor) == ["6", "0", "0"] and floor.count(css(".suggestion, nav .badge")) == 0
    expect becomes_true(15s, () => score(studio) == ["6", "0", "0"])
  })
}

test "a suggestion that the plan has overtaken can only be declined" with test_tabs {
  play(() => {
    team = team_with_plan()
    team.manager.send(Server.suggestions.suggest([team.berries_on("Bowl")], ""))
    team.chef.send(team.applying([team.berries_on("Plate")]))
    expect team.chef.send(team.accepting(team.oldest_suggestion().id)) fails e
      and e.message.starts_with("The plan has changed")

    tab = team.chef.open_tab("/what-if")
    expect tab.is_visible("The plan has changed since")
      and tab.texts(css(".suggestion button")) == ["Decline"]
    tab.click("Decline: Serve Berries on Bowl")
    expect tab.count(css(".suggestion")) == 0
      and tab.value("Piece for Berries") == team.standing("Plate").piece.id
  })
}

test "a suggestion about a course that's taken off the menu drops out, and can only be declined"
    with test_tabs {
  play(() => {
    team = team_with_plan()
    team.ceramicist.send(Server.suggestions.suggest([team.berries_on("Bowl")], ""))
    tab = team.chef.open_tab("/what-if")
    tab.click("Preview: Serve Berries on Bowl")
    tab.type("Washing time", "10")
    tab.click("Menu")
    tab.click("Remove Berries")
    tab.click("Take it off")

    tab.click(css("nav a[href='/what-if']"))
    expect being_tried(tab) == ["Wash in 10 minutes, not 15"] and score(tab)[0] == "7 → 3"
    expect tab.texts(css(".suggestion strong")) == ["Serve a removed course on Bowl"]
    expect card_offers(tab) == ["The plan has changed since", "Decline"] and badge(tab) == ["1"]
    tab.click("Decline: Serve a removed course on Bowl")
    expect team.newest_event().text == "Declined signe's suggestion: Serve a removed course on Bowl"
  })
}

test "only the part's owner answers a suggestion, and only its author takes it back" {
  play(() => {
    team = team_with_plan()
    team.ceramicist.send(Server.suggestions.suggest([team.berries_on("Bowl")], ""))
    id = team.oldest_suggestion().id
    for person in [copy team.ceramicist, copy team.manager] {
      expect person.send(team.accepting(id)) fails e and e.kind is :forbidden
      expect person.send(Server.suggestions.decline(id)) fails e and e.kind is :forbidden
    }

    expect team.manager.send(Server.suggestions.take_back(id)) fails e and e.kind is :forbidden
    team.ceramicist.send(Server.suggestions.take_back(id))
    expect team.chef.send(team.accepting(id)) fails e and e.message.contains("taken back")
  })
}

test "a suggestion is for one person, isn't made twice, and each author has at most ten" {
  play(() => {
    team = team_with_plan()
    mixed = Server.suggestions.suggest([team.berries_on("Bowl"), team.corner_at(19, 0)], "")
    expect team.ceramicist.send(mixed) fails e and e.message.contains("their own part")
    for minutes in 1..=10 {
      team.chef.send(Server.suggestions.suggest([:wash(15, minutes)], ""))
    }

    expect team.ceramicist.send(Server.suggestions.suggest([:wash(15, 10)], "")) fails e
      and e.message.contains("already been suggested")
    eleventh = Server.suggestions.suggest([:wash(15, 11)], "")
    expect team.chef.send(eleventh) fails e and e.message.starts_with("You have 10 suggestions")
    team.ceramicist.send(eleventh)
  })
}

test "the same changes in another order are the same suggestion, but fewer or more aren't" {
  play(() => {
    team = team_with_plan()
    stagger = team.corner_at(18, 45)
    team.chef.send(Server.suggestions.suggest([stagger], ""))
    team.chef.send(Server.suggestions.suggest([stagger, :wash(15, 10)], ""))
    team.chef.send(Server.suggestions.suggest([:wash(15, 10)], ""))
    expect team.ceramicist.send(Server.suggestions.suggest([:wash(15, 10), stagger], "")) fails e
      and e.message.contains("already been suggested")
  })
}

test "when a suggestion is accepted and taken back at once, just one of those happens" {
  play(() => {
    simulate(only: [], () => {
      team = team_with_plan()
      team.chef.send(Server.suggestions.suggest([:wash(15, 10)], ""))
      id = team.oldest_suggestion().id
      accept = team.accepting(id)
      replies = tasks.map_index(2, i => {
        if i == 0 {
          team.manager.post_call(accept)
        } else {
          team.chef.post_call(Server.suggestions.take_back(id))
        }
      })

      expect replies.count(reply => reply.status() == 200) == 1
      expect (team.plan().washing == 10) == (replies[0].status() == 200)
    })
  })
}

test "only its author is offered Take back" with test_tabs {
  play(() => {
    team = team_with_plan()
    team.ceramicist.send(Server.suggestions.suggest([team.berries_on("Bowl")], ""))
    expect team.manager.open_tab("/what-if").texts(css(".suggestion button")) == ["Preview"]
    tab = team.ceramicist.open_tab("/what-if")
    tab.click("Take back: Serve Berries on Bowl")
    expect team.chef.send(Server.suggestions.waiting()).is_empty()
  })
}

test "anyone may suggest an allowance, and lowering it again doesn't alter what was agreed"
    with test_tabs {
  play(() => {
    team = team_with_plan()
    tab = team.ceramicist.open_tab("/what-if")
    tab.type("Usual allowance", "10")
    expect score(tab) == ["12 → 16", "1", "0"] and not tab.is_visible("Apply to the plan")
    tab.click("Suggest to the dining room manager")
    tab.click(css("nav a", text: "Commission"))
    expect tab.texts(css(".stats dd"))[0] == "12"
    for other in [copy team.chef, copy team.ceramicist] {
      expect other.send(team.applying([:allow(0, 10)])) fails e and e.kind is :forbidden
    }

    team.manager.open_tab("/what-if").click("Accept: Allow for parties 10 minutes late, not 0")
    expect team.plan().allowance == 10 and team.figures() == (16, 1)
    team.agree("Cup", 9)
    team.set_allowance(0)
    cup = team.standing("Cup")
    expect cup.needed == 5 and cup.piece.agreed == 9 and team.figures().0 == 16
  })
}

// ## Suggestions that have got into the plan without being accepted

const move = "Move Corner from 18:30 to 18:45"

type Route = preview_and_apply | save_on_tables

test "a suggestion that was taken up is cleared, and not declined" with test_tabs {
  play(() => {
    team = team_with_plan()
    team.chef.send(Server.suggestions.suggest([team.corner_at(18, 45)], ""))
    tab = team.manager.open_tab("/what-if")
    expect badge(tab) == ["1"]
    match each(Route.all) {
      :preview_and_apply => {
        tab.click("Preview: {move}")
        tab.click("Apply to the plan")
      }
      :save_on_tables => {
        tab.click("Tables")
        tab.click("Edit Corner at 18:30")
        tab.type("Time", "18:45")
        tab.click("Save")
        tab.click(css("nav a[href='/what-if']"))
      }
    }

    expect team.figures() == (6, 0)
    expect card_offers(tab) == ["Already in the plan", "Clear"] and badge(tab) == []
    (before, id) = (team.plan(), team.oldest_suggestion().id)
    expect team.ceramicist.send(Server.suggestions.decline(id)) fails e and e.kind is :forbidden

    tab.click("Clear: {move}")
    expect tab.count(css(".suggestion")) == 0 and team.plan() == before
    expect summary(team.newest_event())
      == ("Cleared mads's suggestion, which was already in the plan: {move}", 6, 6)
  })
}

test "a suggestion that's only partly in the plan is declined, or accepted once that's undone"
    with test_tabs {
  play(() => {
    team = team_with_plan()
    team.chef.send(Server.suggestions.suggest([team.corner_at(18, 45), :wash(15, 10)], ""))
    team.set_washing(10)
    (tab, wording) = (team.manager.open_tab("/what-if"), "{move}. Wash in 10 minutes, not 15")
    expect card_offers(tab) == ["The plan has changed since", "Decline"] and badge(tab) == ["1"]
    if each(true, false) {
      tab.click("Decline: {wording}")
      expect team.newest_event().text == "Declined mads's suggestion: {wording}"
    } else {
      team.set_washing(15)
      expect becomes_true(15s, () => card_offers(tab) == ["Preview", "Decline", "Accept"])
      tab.click("Accept: {wording}")
      expect team.figures() == (6, 0)
    }
  })
}

test "each kind of suggestion is in the plan just while the plan has what it asks for"
    with test_tabs {
  set_time_limit(2m)
  play(() => {
    team = team_with_plan()
    (asked, other): (Change, Change) = each(
      (team.berries_on("Bowl"), team.berries_on("Plate")),
      (team.corner_at(18, 45), team.corner_at(18, 46)),
      (Change.wash(15, 10), Change.wash(15, 5)),
      (Change.allow(0, 10), Change.allow(0, 20)),
    )

    owner = team.owner_of(asked)
    team.ceramicist.send(Server.suggestions.suggest([asked], ""))
    (tab, evening) = (owner.open_tab("/what-if"), owner.open_tab("/"))
    for (edit_made, shown) in [
      (asked, "Already in the plan | Clear"),
      (reversed(asked), "Preview | Decline | Accept"),
      (other, "The plan has changed since | Decline"),
    ] {
      owner.send(team.applying([edit_made]))
      expect becomes_true(15s, () => card_offers(tab).join(" | ") == shown)
      asks_for_answer = edit_made != asked
      expect (badge(tab) == ["1"]) == asks_for_answer
      expect becomes_true(15s, () => evening.is_visible("Answer 1 suggestion") == asks_for_answer)
    }
  })
}

test "a suggestion to move a table that has been removed isn't in the plan" with test_tabs {
  play(() => {
    team = team_with_plan()
    team.chef.send(Server.suggestions.suggest([team.corner_at(18, 45)], ""))
    team.seat("Corner", 18, 45)
    team.manager.send(Server.dining_room.remove_party(Seen.of(team.party("Corner"))))
    expect card_offers(team.manager.open_tab("/what-if"))
      == ["The plan has changed since", "Decline"]
  })
}

test "others can't clear a suggestion that's in the plan, and its author may take it back"
    with test_tabs {
  play(() => {
    team = team_with_plan()
    team.chef.send(Server.suggestions.suggest([team.corner_at(18, 45)], ""))
    team.seat("Corner", 18, 45)
    expect card_offers(team.ceramicist.open_tab("/what-if")) == ["Already in the plan"]
    tab = team.chef.open_tab("/what-if")
    expect card_offers(tab) == ["Already in the plan", "Take back"]
    tab.click("Take back: {move}")
    expect card_offers(tab) == [] and team.newest_event().text.starts_with("Changed Corner")
  })
}

test "the event goes by the saved plan at the press, and not by a screen that's behind"
    with test_tabs {
  play(() => {
    team = team_with_plan()
    team.chef.send(Server.suggestions.suggest([team.corner_at(18, 45)], ""))
    (shown, saved, button, event) =
      each((30, 45, "Decline", "Cleared"), (45, 30, "Clear", "Declined"))
    team.seat("Corner", 18, shown)
    tab = team.manager.open_tab("/what-if")
    tab.set_network(:offline)
    team.seat("Corner", 18, saved)
    tab.click("{button}: {move}")
    tab.set_network(:ok)
    expect becomes_true(15s, () => team.newest_event().text.starts_with(event))
  })
}

test "when a suggestion is declined just as its change is saved, the history agrees with itself" {
  play(() => {
    team = team_with_plan()
    team.chef.send(Server.suggestions.suggest([:wash(15, 10)], ""))
    id = team.oldest_suggestion().id
    presses = [team.applying([:wash(15, 10)]), Server.suggestions.decline(id)]
    _ = simulate(only: [], () => tasks.map_index(2, i => team.manager.post_call(presses[i])))
    events = team.events()
    (second, first) = (events[0].text, events[1].text)
    expect (first.starts_with("Applied") and second.starts_with("Cleared"))
      or (first.starts_with("Declined") and second.starts_with("Applied"))
  })
}
