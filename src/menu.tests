import test_tabs { css }
import server/scenarios { becomes_true, wait }
import ./account { signed_in }
import ./main { play }
import ./people { invited }
import ./team { Team, new_team, team_with_plan }

with scenarios

fn dishes(team: Team) -> List<Text> { team.plan().courses.map(course => course.details.name) }

test "the chef adds a course, gives it a piece and takes it off again" with test_tabs {
  play(() => {
    team = team_with_plan()
    tab = team.chef.open_tab("/menu")
    tab.click("Add a course")
    tab.type("Dish", "Bread")
    tab.type("At the table", "0")
    tab.click("Save")
    expect tab.is_visible("Enter from 1 to 120 minutes.")
    tab.type("At the table", "8")
    tab.click("Save")
    expect tab.is_visible("No piece chosen")
      and tab.is_visible("4 courses, which take a table 83 minutes.")
    expect tab.texts(css(".pace dd"))[9..] == ["5 min", "4 min", "8 min"]

    tab.click("Edit Bread")
    tab.type("Served on", "Plate")
    tab.type("How many", "One for the table")
    tab.click("Save")
    expect tab.texts(css(".served-on .piece-label")) == ["Bowl", "Plate", "Cup", "Plate"]
    expect tab.texts(css(".served-on small"))[3] == "One for the table"
    expect tab.texts(css(".verdict .badge"))[0] == "5 still to agree"

    tab.click("Remove Cod")
    tab.click("Take it off")
    expect tab.texts(css(".course h2")) == ["Broth", "Berries", "Bread"]
  })
}

test "the chef moves a course, and the manager's screen follows" with test_tabs {
  play(() => {
    team = team_with_plan()
    (kitchen, floor) = (team.chef.open_tab("/menu"), team.manager.open_tab("/menu"))
    kitchen.focus("Move Berries")
    for key in ["space", "up", "up", "space"] { kitchen.press(key) }
    expect becomes_true(15s, () => floor.texts(css(".course h2")) == ["Berries", "Broth", "Cod"])
    expect floor.count(css("main button")) == 0

    team.move_course(team.plan().courses[0].id, none)
    team.add_course(CourseDetails { name: "Coffee" })
    expect dishes(team) == ["Broth", "Cod", "Berries", "Coffee"]
  })
}

// access.tests can't send a move of its own, since its two users would each see a different menu.
test "only the chef moves a course" {
  play(() => {
    team = team_with_plan()
    courses = team.plan().courses
    moving = Server.menu.move_course(Seen.of(courses), courses[0].id, none)
    for person in [team.manager, team.ceramicist, invited("bo").0, signed_in("admin")] {
      expect person.send(moving) fails e and e.kind is :forbidden
    }

    team.chef.send(moving)
    expect dishes(team) == ["Cod", "Berries", "Broth"]
  })
}

test "a move that arrives late doesn't undo one that was made meanwhile" with test_tabs {
  play(() => {
    team = team_with_plan()
    tab = team.chef.open_tab("/menu")
    tab.set_network(:late_request(5s))
    tab.focus("Move Berries")
    for key in ["space", "up", "space"] { tab.press(key) }

    [broth, _, berries] = team.plan().courses else never
    team.move_course(berries.id, broth.id)
    wait(15s)
    expect dishes(team) == ["Berries", "Broth", "Cod"]
    expect tab.has_text(css("body"), "The menu has changed. Try again.")
    expect becomes_true(15s, () => tab.texts(css(".course h2")) == dishes(team))
  })
}

test "moves that are made before the earlier ones have been saved are all kept" with test_tabs {
  play(() => {
    team = team_with_plan()
    tab = team.chef.open_tab("/menu")
    tab.set_network(each(:late_request(5s), :lost_reply(1)))
    for dish in ["Berries", "Berries", "Cod"] {
      tab.focus("Move {dish}")
      for key in ["space", "up", "space"] { tab.press(key) }
    }

    wait(30s)
    expect dishes(team) == ["Berries", "Cod", "Broth"]
      and tab.texts(css(".course h2")) == dishes(team)
    expect not tab.has_text(css("body"), "The menu has changed.")
  })
}

test "a screen that's behind can't overwrite, remove or move beside a course that has changed" {
  play(() => {
    team = team_with_plan()
    [broth, cod, _] = team.plan().courses else never
    slower = CourseDetails { ..broth.details, eating: 30 }
    change = Server.menu.change_course(broth.id, Edit.of(broth.details, slower))
    _ = team.chef.send(change)
    renaming = Edit.of(broth.details, CourseDetails { ..broth.details, name: "Soup" })
    expect team.chef.send(Server.menu.change_course(broth.id, renaming)) fails e
      and e.code == "changed_elsewhere"
    expect team.chef.send(Server.menu.remove_course(Seen.of(broth))) fails e
      and e.code == "changed_elsewhere"

    team.chef.send(Server.menu.remove_course(Seen.of(cod)))
    expect team.move_course(broth.id, cod.id) fails e
      and e.message == "The menu has changed. Try again."
    expect dishes(team) == ["Broth", "Berries"]
  })
}

test "a course needs a piece that exists, and a menu has at most 30" {
  play(() => {
    team = new_team()
    expect team.add_course(CourseDetails { name: "Soup", piece_id: "gone" }) fails e
      and e.message.contains("has removed that piece")
    for _ in 0..30 { team.add_course(CourseDetails { name: "Snack" }) }
    expect team.add_course(CourseDetails { name: "Snack" }) fails e
      and e.message == "A menu has at most 30 courses."
  })
}
