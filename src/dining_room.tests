// The manager's part: the tables, the washing time and the allowances for lateness.
import calls { ExportCall }
import tasks
import test_tabs { css, role }
import server/scenarios { kill, start, wait }
import ../share/clock
import ../share/example
import ./account { signed_in }
import ./main { play }
import ./people { invited }
import ./team { new_team, summary, team_with_plan }

with scenarios

test "the manager adds, changes and removes tables, and one after midnight comes last"
    with test_tabs {
  play(() => {
    tab = new_team().manager.open_tab("/tables")
    expect tab.has_text(css(".empty"), "No tables yet")
    for (name, seated, guests) in [
      ("Late", "00:15", "2"), ("Window", "18:00", "4"), ("Bar", "19:30", "3"),
    ] {
      tab.type("Table name", name)
      tab.type("Seated at", seated)
      tab.type("Guests", guests)
      tab.click("Add")
    }

    expect tab.texts(css("tbody td:nth-child(2)")) == ["18:00", "19:30", "00:15"]
    tab.click("Edit Bar at 19:30")
    expect tab.value("Time") == "19:30"
    tab.type("Time", "17:45")
    tab.type("Party size", "0")
    tab.click("Save")
    expect tab.is_visible("Enter from 1 to 99 guests.")
    tab.type("Party size", "6")
    tab.click("Save")
    tab.click("Remove Window at 18:00")
    tab.click("Remove it")
    tab.type("Minutes until clean", "20")
    tab.click("Set")
    expect tab.texts(css("tbody td:nth-child(1)")) == ["Bar", "Late"]
    expect tab.texts(css("tbody td:nth-child(3)")) == ["6", "2"]
    expect tab.is_visible("8 guests in 2 parties. Washing takes 20 minutes.")
  })
}

test "the chef sees the tables, but can't change them" with test_tabs {
  play(() => {
    team = team_with_plan()
    tab = team.chef.open_tab("/tables")
    expect tab.is_visible("11 guests in 3 parties. Washing takes 15 minutes.")
    expect tab.count(css("main form, .row-buttons")) == 0
    expect team.chef.send(Server.dining_room.set_washing(Edit.of(15, 1))) fails e
      and e.message == "Only the dining room manager can change the tables and the washing time."
  })
}

test "a table is added once, whatever the network does" with test_tabs {
  set_time_limit(120s)
  play(() => {
    team = new_team()
    tab = team.manager.open_tab("/tables")
    tab.type("Table name", "Window")
    tab.type("Seated at", "18:00")
    tab.set_network(each(:lost_request(1), :lost_reply(1), :repeat(5s)))
    tab.click("Add")
    wait(45s)
    expect team.plan().parties.map(party => party.label()) == ["Window at 18:00"]
  })
}

test "a screen that's behind can't overwrite or remove what has changed" {
  play(() => {
    team = team_with_plan()
    window = copy team.plan().parties[0]
    later = Edit.of(window.details, PartyDetails { ..window.details, seated: clock.at(21, 0) })
    larger = Edit.of(window.details, PartyDetails { ..window.details, guests: 8 })
    _ = team.manager.send(Server.dining_room.change_party(window.id, later))
    team.set_washing(10)
    expect team.manager.send(Server.dining_room.change_party(window.id, larger)) fails e
      and e.code == "changed_elsewhere"
    expect team.manager.send(Server.dining_room.remove_party(Seen.of(window))) fails e
      and e.code == "changed_elsewhere"
    expect team.manager.send(Server.dining_room.set_washing(Edit.of(15, 30))) fails e
      and e.code == "changed_elsewhere"
  })
}

test "each meal is drawn course by course, and a table that's turned too soon is marked"
    with test_tabs {
  play(() => {
    team = team_with_plan()
    team.add_party(PartyDetails { name: "Window", seated: clock.at(19, 10) })
    team.add_party(PartyDetails { name: "Corner", seated: clock.at(19, 39) })
    tab = team.manager.open_tab("/tables")
    expect tab.is_visible(role(:img, "From 18:30 to 19:40"))

    // The Window has its cod for 20 minutes from 18:30, which is minute 1,110.
    expect tab.count(css(`.meal rect[x="1110"][width="20"]`)) == 1
    expect tab.count(css(".taken")) == 1 and tab.has_text(css("tr:has(.taken)"), "19:39")
  })
}

// A phone's keyboard adds a space after a word that it has completed.
test "a table is the same table in another case, or with a space after its name" with test_tabs {
  play(() => {
    team = team_with_plan()
    team.add_party(PartyDetails { name: each("window", "Window "), seated: clock.at(19, 9) })
    tab = team.manager.open_tab("/tables")
    expect tab.count(css(".taken")) == 1 and tab.has_text(css("tr:has(.taken)"), "19:09")
  })
}

test "a keyboard can find out what the mark beside a table means" with test_tabs {
  play(() => {
    team = team_with_plan()
    team.add_party(PartyDetails { name: "Window", seated: clock.at(19, 0) })
    tab = team.chef.open_tab("/what-if")
    tab.focus("Earlier: Window at 19:00")
    tab.press("shift+tab")
    wait(1s)
    expect tab.texts(role(:tooltip)) == ["The earlier party is still at this table."]
  })
}

// ## Allowances for lateness

expect example.plan().allowance == 0

// The Window's cups are clean at 19:25, and the Corner's are plated at 19:27.
test "the usual allowance starts at 0, and raises a need once two parties can overlap" {
  play(() => {
    team = team_with_plan()
    expect team.plan().allowance == 0
    team.set_allowance(2)
    expect team.needs() == [9, 9, 5] and team.figures() == (12, 1)
    team.set_allowance(3)
    expect team.needs() == [9, 9, 9] and team.figures() == (16, 1)
    expect summary(team.newest_event())
      == ("Set the usual allowance for lateness to 3 minutes", 12, 16)
    team.set_allowance(3)
    expect team.newest_event().commission_before == 12

    team.set_allowance(60)
    kill()
    start([])
    expect team.needs() == [11, 11, 9] and team.figures() == (20, 3)
  })
}

test "a party's own allowance takes the place of the usual one, until it's blanked" with test_tabs {
  play(() => {
    team = team_with_plan()
    tab = team.manager.open_tab("/tables")
    tab.type("Minutes a party may be late", "10")
    tab.click("Set the usual allowance")
    tab.click("Edit Window at 18:00")
    expect tab.value("Its own allowance") == ""
    tab.type("Its own allowance", "0")
    tab.click("Save")
    expect tab.texts(css("tbody td:nth-child(4)"))
      == ["0 min (own)", "10 min (usual)", "10 min (usual)"]
    expect summary(team.newest_event())
      == (
        "Changed Window at 18:00, for 4, to Window at 18:00, for 4, with its own allowance of 0 minutes",
        16,
        12,
      )

    tab.click("Edit Window at 18:00")
    expect tab.value("Its own allowance") == "0"
    tab.type("Its own allowance", "")
    tab.click("Save")
    expect team.figures().0 == 16 and team.plan().parties[0].details.allowance is none
    expect team.chef.open_tab("/tables")
      .has_text(css("hgroup"), "The usual allowance for lateness is 10 minutes.")

    team.set_allowance(0)
    team.set_own_allowance("Corner", 60)
    expect team.needs() == [9, 9, 7] and team.figures().0 == 14
  })
}

test "a table can be added with an allowance of its own, which the next doesn't inherit"
    with test_tabs {
  play(() => {
    team = new_team()
    tab = team.manager.open_tab("/tables")
    tab.type("Own allowance", "60")
    for seated in ["18:00", "19:00"] {
      tab.type("Table name", "Window")
      tab.type("Seated at", seated)
      tab.click("Add")
    }

    expect tab.texts(css("tbody td:nth-child(4)")) == ["60 min (own)", "0 min (usual)"]
  })
}

test "the forms refuse an allowance that isn't from 0 to 60" with test_tabs {
  play(() => {
    team = team_with_plan()
    (before, tab, typed) = (team.plan(), team.manager.open_tab("/tables"), each("61", "-1"))
    if each(true, false) {
      tab.type("Minutes a party may be late", typed)
      tab.click("Set the usual allowance")
    } else {
      tab.click("Edit Window at 18:00")
      tab.type("Its own allowance", typed)
      tab.click("Save")
    }

    expect tab.is_visible("Enter from 0 to 60 minutes.") and team.plan() == before
  })
}

test "so does the server, whatever a page sends" {
  play(() => {
    team = team_with_plan()
    before = team.plan()
    window = before.parties[0]
    own = Edit.of(window.details, PartyDetails { ..window.details, allowance: 59 })
    (path, body) = each(
      path_and_body(Server.dining_room.set_allowance(Edit.of(0, 59))),
      path_and_body(Server.dining_room.change_party(window.id, own)),
    )
    for refused in ["61", "-1", "2.5"] {
      expect team.manager.post(path, body.replace(":59", ":{refused}")).status() == 400
    }

    expect team.plan() == before and team.manager.post(path, body).status() == 200
  })
}

fn path_and_body<T: Owned>(call: ExportCall<T>) -> (Text, Text) { (call.path, call.body) }

test "only the manager sets either allowance" {
  play(() => {
    team = team_with_plan()
    (before, other) = (team.plan(), each(team.chef, team.ceramicist, signed_in("admin")))
    window = before.parties[0]
    own = Edit.of(window.details, PartyDetails { ..window.details, allowance: 5 })
    expect other.send(Server.dining_room.set_allowance(Edit.of(0, 5))) fails e
      and e.kind is :forbidden
    expect other.send(Server.dining_room.change_party(window.id, own)) fails e
      and e.kind is :forbidden
    expect team.plan() == before
  })
}

test "a screen that's behind can't overwrite either allowance, or remove its party" {
  play(() => {
    team = team_with_plan()
    window = copy team.plan().parties[0]
    team.set_allowance(10)
    team.set_own_allowance("Window", 20)
    larger = Edit.of(window.details, PartyDetails { ..window.details, guests: 8 })
    expect team.manager.send(Server.dining_room.set_allowance(Edit.of(0, 5))) fails e
      and e.code == "changed_elsewhere"
    expect team.manager.send(Server.dining_room.change_party(window.id, larger)) fails e
      and e.code == "changed_elsewhere"
    expect team.manager.send(Server.dining_room.remove_party(Seen.of(window))) fails e
      and e.code == "changed_elsewhere"
  })
}

test "when two managers set the usual allowance at once, only one of them does" {
  play(() => {
    team = team_with_plan()
    managers = [copy team.manager, invited("ole", :manager).0]
    replies = simulate(only: [], () => tasks.map_index(2, i => {
      managers[i].post_call(Server.dining_room.set_allowance(Edit.of(0, 10 + i)))
    }))

    expect replies.count(reply => reply.status() == 200) == 1
    expect replies[team.plan().allowance - 10].status() == 200
  })
}
