// How long a change that's being tried lasts, and when it drops out.
import test_tabs { BrowserTab, css }
import server/scenarios { becomes_true, wait }
import ../share/trial { Change }
import ./main { play }
import ./reading { being_tried, score }
import ./screens { addresses }
import ./suggestions
import ./team { reversed, team_with_plan }

with scenarios, test_tabs

test "a reload drops what's being tried" {
  play(() => {
    tab = team_with_plan().chef.open_tab("/what-if")
    tab.type("Piece for Berries", "Bowl")
    tab.type("Washing time", "10")
    tab.reload()
    expect score(tab) == ["12", "1", "0"] and tab.count(css(".trying")) == 0
  })
}

test "what's being tried outlasts anything that's done with a suggestion, and a look elsewhere" {
  set_time_limit(2m)
  play(() => {
    team = team_with_plan()
    team.ceramicist.send(Server.suggestions.suggest([:wash(15, 10)], ""))
    team.manager.send(Server.suggestions.suggest([team.berries_on("Plate")], ""))
    tab = team.manager.open_tab("/what-if")
    tab.type("Piece for Cod", "Bowl")
    tab.click("Later: Bar at 19:30")
    tab.click(
      each(
        "Preview: Wash in 10 minutes, not 15",
        "Preview: Serve Berries on Plate",
        "Accept: Wash in 10 minutes, not 15",
        "Decline: Wash in 10 minutes, not 15",
        "Take back: Serve Berries on Plate",
        "Suggest to the chef",
        "Tables",
      )
    )

    tab.press("escape")
    tab.click(css("nav a[href='/what-if']"))
    expect being_tried(tab) == ["Serve Cod on Bowl", "Move Bar from 19:30 to 19:35"]
  })
}

test "Preview asks before it drops changes that are only being tried" {
  play(() => {
    team = team_with_plan()
    team.ceramicist.send(Server.suggestions.suggest([team.corner_at(18, 45)], ""))
    team.ceramicist.send(Server.suggestions.suggest([:wash(15, 10)], ""))
    tab = team.manager.open_tab("/what-if")
    tab.click("Later: Bar at 19:30")
    tab.click("Preview: Move Corner from 18:30 to 18:45")
    expect being_tried(tab) == ["Move Bar from 19:30 to 19:35"]
    tab.click("Drop them and preview")
    expect being_tried(tab) == ["Move Corner from 18:30 to 18:45"]

    // That one is still waiting, so nothing is lost by going on to the next.
    tab.click("Preview: Wash in 10 minutes, not 15")
    expect being_tried(tab) == ["Wash in 10 minutes, not 15"]
  })
}

test "the example and the saved plan each have their own tried changes" {
  play(() => {
    tab = team_with_plan().chef.open_tab("/example")
    tab.click("Go to your own plan")
    tab.click("What if")
    tab.type("Washing time", "10")
    for _ in 0..2 { tab.back() }
    tab.click("What if")
    expect tab.is_visible("An example evening") and being_tried(tab) == []
    tab.type("Usual allowance", "10")
    expect score(tab)[0] == "51 → 62"

    tab.click("Go to your own plan")
    tab.click("What if")
    expect being_tried(tab) == ["Wash in 10 minutes, not 15"] and score(tab)[0] == "12 → 8"
  })
}

// ## When the saved plan overtakes a change

test "a tried change drops out when someone else changes the same thing" {
  play(() => {
    team = team_with_plan()
    tab = team.ceramicist.open_tab("/what-if")
    tab.click("Later: Corner at 18:30")
    tab.type("Piece for Berries", "Plate")
    team.manager.send(team.applying([team.corner_at(19, 0)]))
    expect becomes_true(15s, () => being_tried(tab) == ["Serve Berries on Plate"])
  })
}

type SavedBy = apply | accept | another_tab

test "however a tried change drops out, it stays out when the plan goes back" {
  set_time_limit(2m)
  play(() => {
    team = team_with_plan()
    change: Change =
      each(team.berries_on("Bowl"), team.corner_at(18, 45), :wash(15, 10), :allow(0, 10))
    owner = team.owner_of(change)
    team.ceramicist.send(Server.suggestions.suggest([change], ""))
    (tab, wording) = (owner.open_tab("/what-if"), change.describe(team.plan()))
    tab.click("Preview: {wording}")
    expect being_tried(tab) == [wording]
    match each(SavedBy.apply, :accept, :another_tab) {
      :apply => tab.click("Apply to the plan")
      :accept => tab.click("Accept: {wording}")
      :another_tab => owner.send(team.applying([change]))
    }

    expect becomes_true(15s, () => tab.count(css(".trying li")) == 0)
    owner.send(team.applying([reversed(change)]))
    expect becomes_true(15s, () => score(tab)[0].starts_with("12"))
    expect score(tab) == ["12", "1", "0"] and tab.count(css(".trying li")) == 0
  })
}

// The tab misses Apply's reply and is then offline, so it only ever reads a washing time of 15.
test "a change that's applied drops out, even if it's undone before the tab reads the plan again" {
  play(() => {
    team = team_with_plan()
    tab = team.manager.open_tab("/what-if")
    tab.type("Washing time", "10")
    tab.set_network(:lost_reply(1))
    tab.click("Apply to the plan")
    tab.set_network(:offline)
    expect team.plan().washing == 10
    team.set_washing(15)
    wait(3s)
    tab.set_network(:ok)
    wait(20s)
    expect being_tried(tab) == [] and score(tab) == ["12", "1", "0"]
  })
}

test "a move that was saved and undone on Tables isn't applied with a new washing time" {
  play(() => {
    team = team_with_plan()
    tab = team.manager.open_tab("/what-if")
    tab.click("Try: Move Corner from 18:30 to 18:45")
    tab.click("Tables")
    for (from, to) in [("18:30", "18:45"), ("18:45", "18:30")] {
      tab.click("Edit Corner at {from}")
      tab.type("Time", to)
      tab.click("Save")
    }

    tab.click("What if")
    expect being_tried(tab) == [] and score(tab) == ["12", "1", "0"]
    tab.type("Washing time", "10")
    tab.click("Apply to the plan")
    expect team.party("Corner").label() == "Corner at 18:30" and team.figures() == (8, 1)
  })
}

test "a suggestion that was previewed and accepted isn't tried again when the table moves back" {
  play(() => {
    team = team_with_plan()
    team.ceramicist.send(Server.suggestions.suggest([team.corner_at(18, 45)], ""))
    tab = team.manager.open_tab("/what-if")
    tab.click("Preview: Move Corner from 18:30 to 18:45")
    tab.click("Accept: Move Corner from 18:30 to 18:45")
    tab.click("Tables")
    tab.click("Edit Corner at 18:45")
    tab.type("Time", "18:30")
    tab.click("Save")

    tab.click("What if")
    tab.type("Washing time", "10")
    tab.click("Apply to the plan")
    expect team.plan().parties[1].label() == "Corner at 18:30" and team.plan().washing == 10
  })
}

test "a move that someone else saves and undoes drops out while Commission is showing" {
  play(() => {
    team = team_with_plan()
    tab = team.ceramicist.open_tab("/what-if")
    tab.click("Try: Move Corner from 18:30 to 18:45")
    tab.type("Piece for Berries", "Bowl")
    tab.click("Commission")
    for (minute, commission) in [(45, "6"), (30, "12")] {
      team.seat("Corner", 18, minute)
      expect becomes_true(15s, () => tab.texts(css(".stats dd"))[0] == commission)
    }

    tab.click("What if")
    expect being_tried(tab) == ["Serve Berries on Bowl"] and score(tab)[0] == "12 → 7"
  })
}

// ## On every screen

// Returns how many links that took.
fn follow_links_to_what_if(tab: BrowserTab) -> Int {
  links = [css("nav a[href='/what-if']"), css("main a[href='/']"), "Get a new link"]
  var count = 0
  while tab.address() != "/what-if" {
    tab.click(links.first_where(link => tab.is_visible(link)) else panic("no link leads there"))
    count += 1
  }

  count
}

// The tab returns to the screen by Back, since loading it would drop all that's being tried.
test "on every screen, the tried changes that are overtaken drop out for good, and no others" {
  set_time_limit(2m)
  play(() => {
    team = team_with_plan()
    address = each(addresses(team))
    tab = team.ceramicist.open_tab(address)
    steps = follow_links_to_what_if(tab)
    tab.type("Piece for Cod", "Bowl")
    tab.type("Piece for Berries", "Bowl")
    tab.click("Later: Corner at 18:30")
    tab.click("Later: Bar at 19:30")
    tab.type("Washing time", "10")
    tab.type("Usual allowance", "10")
    expect tab.count(css(".trying li")) == 6
    for _ in 0..steps { tab.back() }
    expect tab.address() == address

    edits: List<Change> = [
      team.berries_on("Plate"), team.corner_at(18, 35), :wash(15, 20), :allow(0, 10),
    ]
    for change in edits + edits.map(it => reversed(it)) {
      owner = team.owner_of(change)
      owner.send(team.applying([change]))
      wait(3s)
    }

    for _ in 0..steps { tab.forward() }
    expect being_tried(tab) == ["Serve Cod on Bowl", "Move Bar from 19:30 to 19:35"]
  })
}

// Back draws a screen from its last results, before it asks for new ones.
test "a tried change outlasts going Back to a screen that last showed an older plan" {
  set_time_limit(2m)
  play(() => {
    team = team_with_plan()
    address = each(addresses(team).filter(it => it != "/what-if"))
    tab = team.ceramicist.open_tab(address)
    steps = follow_links_to_what_if(tab)
    tab.click("Later: Bar at 19:30")
    team.seat("Corner", 18, 45)
    wait(3s)
    tab.click("Later: Corner at 18:45")
    for _ in 0..steps { tab.back() }
    for _ in 0..steps { tab.forward() }
    expect being_tried(tab) == ["Move Bar from 19:30 to 19:35", "Move Corner from 18:45 to 18:50"]
  })
}
