import test_tabs { css, role }
import server/scenarios { wait }
import ../share/clock
import ./main { play }
import ./team { new_team, team_with_plan }

with scenarios

test "the manager adds, changes and removes tables, and one after midnight comes last"
    with test_tabs {
  play(() => {
    tab = new_team().manager.open_tab("/tables")
    expect tab.has_text(css(".empty"), "No tables yet")
    for (name, seated, guests) in [
      ("Late", "00:15", "2"), ("Window", "18:00", "4"), ("Bar", "19:30", "3"),
    ] {
      tab.type("Table name", name)
      tab.type("Seated at", seated)
      tab.type("Guests", guests)
      tab.click("Add")
    }

    expect tab.texts(css("tbody td:nth-child(2)")) == ["18:00", "19:30", "00:15"]
    tab.click("Edit Bar at 19:30")
    expect tab.value("Time") == "19:30"
    tab.type("Time", "17:45")
    tab.type("Party size", "0")
    tab.click("Save")
    expect tab.is_visible("Enter from 1 to 99 guests.")
    tab.type("Party size", "6")
    tab.click("Save")
    tab.click("Remove Window at 18:00")
    tab.click("Remove it")
    tab.type("Minutes until clean", "20")
    tab.click("Set")
    expect tab.texts(css("tbody td:nth-child(1)")) == ["Bar", "Late"]
    expect tab.texts(css("tbody td:nth-child(3)")) == ["6", "2"]
    expect tab.is_visible("8 guests in 2 parties. Washing takes 20 minutes.")
  })
}

test "the chef sees the tables, but can't change them" with test_tabs {
  play(() => {
    team = team_with_plan()
    tab = team.chef.open_tab("/tables")
    expect tab.is_visible("11 guests in 3 parties. Washing takes 15 minutes.")
    expect tab.count(css("main form, .row-buttons")) == 0
    expect team.chef.send(Server.dining_room.set_washing(Edit.of(15, 1))) fails e
      and e.message == "Only the dining room manager can change the tables and the washing time."
  })
}

test "a table is added once, whatever the network does" with test_tabs {
  set_time_limit(120s)
  play(() => {
    team = new_team()
    tab = team.manager.open_tab("/tables")
    tab.type("Table name", "Window")
    tab.type("Seated at", "18:00")
    tab.set_network(each(:lost_request(1), :lost_reply(1), :repeat(5s)))
    tab.click("Add")
    wait(45s)
    expect team.plan().parties.map(party => party.label()) == ["Window at 18:00"]
  })
}

test "a screen that's behind can't overwrite or remove what has changed" {
  play(() => {
    team = team_with_plan()
    window = copy team.plan().parties[0]
    later = Edit.of(window.details, PartyDetails { ..window.details, seated: clock.at(21, 0) })
    larger = Edit.of(window.details, PartyDetails { ..window.details, guests: 8 })
    _ = team.manager.send(Server.dining_room.change_party(window.id, later))
    team.set_washing(10)
    expect team.manager.send(Server.dining_room.change_party(window.id, larger)) fails e
      and e.code == "changed_elsewhere"
    expect team.manager.send(Server.dining_room.remove_party(Seen.of(window))) fails e
      and e.code == "changed_elsewhere"
    expect team.manager.send(Server.dining_room.set_washing(Edit.of(15, 30))) fails e
      and e.code == "changed_elsewhere"
  })
}

test "each meal is drawn course by course, and a table that's turned too soon is marked"
    with test_tabs {
  play(() => {
    team = team_with_plan()
    team.add_party(PartyDetails { name: "Window", seated: clock.at(19, 10) })
    team.add_party(PartyDetails { name: "Corner", seated: clock.at(19, 39) })
    tab = team.manager.open_tab("/tables")
    expect tab.is_visible(role(:img, "From 18:30 to 19:40"))

    // The Window has its cod for 20 minutes from 18:30, which is minute 1,110.
    expect tab.count(css(`.meal rect[x="1110"][width="20"]`)) == 1
    expect tab.count(css(".taken")) == 1 and tab.has_text(css("tr:has(.taken)"), "19:39")
  })
}

// A phone's keyboard adds a space after a word that it has completed.
test "a table is the same table in another case, or with a space after its name" with test_tabs {
  play(() => {
    team = team_with_plan()
    team.add_party(PartyDetails { name: each("window", "Window "), seated: clock.at(19, 9) })
    tab = team.manager.open_tab("/tables")
    expect tab.count(css(".taken")) == 1 and tab.has_text(css("tr:has(.taken)"), "19:09")
  })
}

test "a keyboard can find out what the mark beside a table means" with test_tabs {
  play(() => {
    team = team_with_plan()
    team.add_party(PartyDetails { name: "Window", seated: clock.at(19, 0) })
    tab = team.chef.open_tab("/what-if")
    tab.focus("Earlier: Window at 19:00")
    tab.press("shift+tab")
    wait(1s)
    expect tab.texts(role(:tooltip)) == ["The earlier party is still at this table."]
  })
}
