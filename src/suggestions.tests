import tasks
import test_tabs { css }
import server/scenarios { becomes_true }
import ./main { play }
import ./reading { badge, being_tried, card_figures, score }
import ./team { Team, team_with_plan }

with scenarios

test "the ceramicist suggests a later table, and nothing changes until the manager accepts"
    with test_tabs {
  play(() => {
    team = team_with_plan()
    (before, studio, floor) =
      (team.plan(), team.ceramicist.open_tab("/what-if"), team.manager.open_tab("/"))
    studio.click("Try: Move Corner from 18:30 to 18:45")
    studio.type("Note for the dining room manager", "I can't fire more plates.")
    studio.click("Suggest to the dining room manager")
    expect team.plan() == before
      and not studio.is_visible("Accept: Move Corner from 18:30 to 18:45")

    expect becomes_true(15s, () => badge(floor) == ["1"])
    floor.click("Answer 1 suggestion")
    expect floor.is_visible("I can't fire more plates.")
    expect card_figures(floor) == ["12 → 6", "1 → 0"]
    floor.click("Preview: Move Corner from 18:30 to 18:45")
    expect score(floor) == ["12 → 6", "1 → 0", "0"]
    floor.click("Accept: Move Corner from 18:30 to 18:45")
    expect score(floor) == ["6", "0", "0"] and floor.count(css(".suggestion, nav .badge")) == 0
    expect becomes_true(15s, () => score(studio) == ["6", "0", "0"])
  })
}

test "a suggestion that the plan has overtaken can only be declined" with test_tabs {
  play(() => {
    team = team_with_plan()
    team.manager.send(Server.suggestions.suggest([team.berries_on("Bowl")], ""))
    team.chef.send(team.applying([team.berries_on("Plate")]))
    expect team.chef.send(team.accepting(team.oldest_suggestion().id)) fails e
      and e.message.starts_with("The plan has changed")

    tab = team.chef.open_tab("/what-if")
    expect tab.is_visible("The plan has changed since")
      and tab.texts(css(".suggestion button")) == ["Decline"]
    tab.click("Decline: Serve Berries on Bowl")
    expect tab.count(css(".suggestion")) == 0
      and tab.value("Piece for Berries") == team.standing("Plate").piece.id
  })
}

test "only the part's owner answers a suggestion, and only its author takes it back" {
  play(() => {
    team = team_with_plan()
    team.ceramicist.send(Server.suggestions.suggest([team.berries_on("Bowl")], ""))
    id = team.oldest_suggestion().id
    for person in [copy team.ceramicist, copy team.manager] {
      expect person.send(team.accepting(id)) fails e and e.kind is :forbidden
      expect person.send(Server.suggestions.decline(id)) fails e and e.kind is :forbidden
    }

    expect team.manager.send(Server.suggestions.take_back(id)) fails e and e.kind is :forbidden
    team.ceramicist.send(Server.suggestions.take_back(id))
    expect team.chef.send(team.accepting(id)) fails e and e.message.contains("taken back")
  })
}

test "a suggestion is for one person, isn't made twice, and each author has at most ten" {
  play(() => {
    team = team_with_plan()
    mixed = Server.suggestions.suggest([team.berries_on("Bowl"), team.corner_at(19, 0)], "")
    expect team.ceramicist.send(mixed) fails e and e.message.contains("their own part")
    for minutes in 1..=10 {
      team.chef.send(Server.suggestions.suggest([:wash(15, minutes)], ""))
    }

    expect team.ceramicist.send(Server.suggestions.suggest([:wash(15, 10)], "")) fails e
      and e.message.contains("already been suggested")
    eleventh = Server.suggestions.suggest([:wash(15, 11)], "")
    expect team.chef.send(eleventh) fails e and e.message.starts_with("You have 10 suggestions")
    team.ceramicist.send(eleventh)
  })
}

test "the same changes in another order are the same suggestion, but fewer or more aren't" {
  play(() => {
    team = team_with_plan()
    stagger = team.corner_at(18, 45)
    team.chef.send(Server.suggestions.suggest([stagger], ""))
    team.chef.send(Server.suggestions.suggest([stagger, :wash(15, 10)], ""))
    team.chef.send(Server.suggestions.suggest([:wash(15, 10)], ""))
    expect team.ceramicist.send(Server.suggestions.suggest([:wash(15, 10), stagger], "")) fails e
      and e.message.contains("already been suggested")
  })
}

test "when a suggestion is accepted and taken back at once, just one of those happens" {
  play(() => {
    simulate(only: [], () => {
      team = team_with_plan()
      team.chef.send(Server.suggestions.suggest([:wash(15, 10)], ""))
      id = team.oldest_suggestion().id
      accept = team.accepting(id)
      replies = tasks.map_index(2, i => {
        if i == 0 {
          team.manager.post_call(accept)
        } else {
          team.chef.post_call(Server.suggestions.take_back(id))
        }
      })

      expect replies.count(reply => reply.status() == 200) == 1
      expect (team.plan().washing == 10) == (replies[0].status() == 200)
    })
  })
}

test "only its author is offered Take back" with test_tabs {
  play(() => {
    team = team_with_plan()
    team.ceramicist.send(Server.suggestions.suggest([team.berries_on("Bowl")], ""))
    expect team.manager.open_tab("/what-if").texts(css(".suggestion button")) == ["Preview"]
    tab = team.ceramicist.open_tab("/what-if")
    tab.click("Take back: Serve Berries on Bowl")
    expect team.chef.send(Server.suggestions.waiting()).is_empty()
  })
}
