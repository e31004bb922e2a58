// The manager says how late the parties may be, and the figures follow.
import calls { Edit, ExportCall, Seen }
import tasks
import test_tabs { css }
import server/scenarios { kill, start }
import ../share/example
import ../share/model { PartyDetails }
import ./account { signed_in }
import ./dining_room
import ./main { play }
import ./people { invited }
import ./team { new_team, summary, team_with_plan }

with scenarios

expect example.plan().allowance == 0

// The Window's cups are clean at 19:25, and the Corner's are plated at 19:27.
test "the usual allowance starts at 0, and raises a need once two parties can overlap" {
  play(() => {
    team = team_with_plan()
    expect team.plan().allowance == 0
    team.set_allowance(2)
    expect team.needs() == [9, 9, 5] and team.figures() == (12, 1)
    team.set_allowance(3)
    expect team.needs() == [9, 9, 9] and team.figures() == (16, 1)
    expect summary(team.newest_event())
      == ("Set the usual allowance for lateness to 3 minutes", 12, 16)
    team.set_allowance(3)
    expect team.newest_event().commission_before == 12

    team.set_allowance(60)
    kill()
    start([])
    expect team.needs() == [11, 11, 9] and team.figures() == (20, 3)
  })
}

test "a party's own allowance takes the place of the usual one, until it's blanked" with test_tabs {
  play(() => {
    team = team_with_plan()
    tab = team.manager.open_tab("/tables")
    tab.type("Minutes a party may be late", "10")
    tab.click("Set the usual allowance")
    tab.click("Edit Window at 18:00")
    expect tab.value("Its own allowance") == ""
    tab.type("Its own allowance", "0")
    tab.click("Save")
    expect tab.texts(css("tbody td:nth-child(4)"))
      == ["0 min (own)", "10 min (usual)", "10 min (usual)"]
    expect summary(team.newest_event())
      == (
        "Changed Window at 18:00, for 4, to Window at 18:00, for 4, with its own allowance of 0 minutes",
        16,
        12,
      )

    tab.click("Edit Window at 18:00")
    expect tab.value("Its own allowance") == "0"
    tab.type("Its own allowance", "")
    tab.click("Save")
    expect team.figures().0 == 16 and team.plan().parties[0].details.allowance is none
    expect team.chef.open_tab("/tables")
      .has_text(css("hgroup"), "The usual allowance for lateness is 10 minutes.")

    team.set_allowance(0)
    team.set_own_allowance("Corner", 60)
    expect team.needs() == [9, 9, 7] and team.figures().0 == 14
  })
}

test "a table can be added with an allowance of its own, which the next doesn't inherit"
    with test_tabs {
  play(() => {
    team = new_team()
    tab = team.manager.open_tab("/tables")
    tab.type("Own allowance", "60")
    for seated in ["18:00", "19:00"] {
      tab.type("Table name", "Window")
      tab.type("Seated at", seated)
      tab.click("Add")
    }

    expect tab.texts(css("tbody td:nth-child(4)")) == ["60 min (own)", "0 min (usual)"]
  })
}

test "the forms refuse an allowance that isn't from 0 to 60" with test_tabs {
  play(() => {
    team = team_with_plan()
    (before, tab, typed) = (team.plan(), team.manager.open_tab("/tables"), each("61", "-1"))
    if each(true, false) {
      tab.type("Minutes a party may be late", typed)
      tab.click("Set the usual allowance")
    } else {
      tab.click("Edit Window at 18:00")
      tab.type("Its own allowance", typed)
      tab.click("Save")
    }

    expect tab.is_visible("Enter from 0 to 60 minutes.") and team.plan() == before
  })
}

test "so does the server, whatever a page sends" {
  play(() => {
    team = team_with_plan()
    before = team.plan()
    window = before.parties[0]
    own = Edit.of(window.details, PartyDetails { ..window.details, allowance: 59 })
    (path, body) = each(
      path_and_body(Server.dining_room.set_allowance(Edit.of(0, 59))),
      path_and_body(Server.dining_room.change_party(window.id, own)),
    )
    for refused in ["61", "-1", "2.5"] {
      expect team.manager.post(path, body.replace(":59", ":{refused}")).status() == 400
    }

    expect team.plan() == before and team.manager.post(path, body).status() == 200
  })
}

fn path_and_body<T: Owned>(call: ExportCall<T>) -> (Text, Text) { (call.path, call.body) }

test "only the manager sets either allowance" {
  play(() => {
    team = team_with_plan()
    (before, other) = (team.plan(), each(team.chef, team.ceramicist, signed_in("admin")))
    window = before.parties[0]
    own = Edit.of(window.details, PartyDetails { ..window.details, allowance: 5 })
    expect other.send(Server.dining_room.set_allowance(Edit.of(0, 5))) fails e
      and e.kind is :forbidden
    expect other.send(Server.dining_room.change_party(window.id, own)) fails e
      and e.kind is :forbidden
    expect team.plan() == before
  })
}

test "a screen that's behind can't overwrite either allowance, or remove its party" {
  play(() => {
    team = team_with_plan()
    window = copy team.plan().parties[0]
    team.set_allowance(10)
    team.set_own_allowance("Window", 20)
    larger = Edit.of(window.details, PartyDetails { ..window.details, guests: 8 })
    expect team.manager.send(Server.dining_room.set_allowance(Edit.of(0, 5))) fails e
      and e.code == "changed_elsewhere"
    expect team.manager.send(Server.dining_room.change_party(window.id, larger)) fails e
      and e.code == "changed_elsewhere"
    expect team.manager.send(Server.dining_room.remove_party(Seen.of(window))) fails e
      and e.code == "changed_elsewhere"
  })
}

test "when two managers set the usual allowance at once, only one of them does" {
  play(() => {
    team = team_with_plan()
    managers = [copy team.manager, invited("ole", :manager).0]
    replies = simulate(only: [], () => tasks.map_index(2, i => {
      managers[i].post_call(Server.dining_room.set_allowance(Edit.of(0, 10 + i)))
    }))

    expect replies.count(reply => reply.status() == 200) == 1
    expect replies[team.plan().allowance - 10].status() == 200
  })
}
