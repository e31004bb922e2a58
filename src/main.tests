// Scenes run the real main on a simulated network, disk and clock.
import test_tabs { css, open_tab }
import server/scenarios { kill, start }
import ../share/clock
import ../share/model { CourseDetails, PartyDetails, PieceDetails }
import ../share/trial { Change }
import ./account { signed_in }
import ./planning
import ./reading { commission_row, score }
import ./suggestions
import ./team { new_team, reversed, team_with_example }

// Starts the server and runs a scene.
pub fn play(scene: fn()) {
  settings: [Str] = [
    "ADMIN_EMAIL=admin@example.com",
    "ADMIN_PASSWORD=a-password",
    "SMTP={scenarios.mail_relay_address("smtp")}",
    "MAIL_FROM=app@example.com",
    "SITE_URL=https://app.example",
  ]

  scenarios.run(main, settings: settings, scene)
}

test "the first plan in README.md gives the figures that it says" with scenarios, test_tabs {
  play(() => {
    team = new_team()
    studio = team.ceramicist.open_tab("/pieces")
    studio.click("Add a piece")
    studio.type("Name", "Bowl")
    studio.type("How many exist", "4")
    studio.type("How many more can be made", "10")
    studio.click("Save")

    kitchen = team.chef.open_tab("/menu")
    kitchen.click("Add a course")
    kitchen.type("Dish", "Broth")
    kitchen.type("Served on", "Bowl")
    kitchen.click("Save")

    tab = team.manager.open_tab("/tables")
    for (name, seated, guests) in [("Window", "18:00", "4"), ("Corner", "18:20", "5")] {
      tab.type("Table name", name)
      tab.type("Seated at", seated)
      tab.type("Guests", guests)
      tab.click("Add")
    }

    tab.click("Commission")
    expect commission_row(tab, "Bowl")[..3] == ["9", "4", "5"]
    tab.click("Evening")
    expect tab.texts(css(".need")) == ["9 needed at 18:21"]
    tab.click("Why 9? Bowl")
    expect tab.texts(css("tbody td"))[..5]
      == ["Window at 18:00", "Broth", "Being washed", "4", "18:32"]

    tab.click("What if")
    tab.click("Try: Move Corner from 18:20 to 18:35")
    expect score(tab)[0] == "5 → 1" and team.figures().0 == 5
    tab.click("Apply to the plan")
    expect team.figures().0 == 1
  })
}

test "a whole plan is still there after the server is killed" with scenarios {
  play(() => {
    entered = team_with_example().plan()
    kill()
    start([])
    expect signed_in("admin").send(Server.planning.current()) == entered
  })
}

// Every party sits down at once, so each course is short of pieces and every idea has to be
// weighed.
test "the largest plan can be charted and tried, and nothing more can be added"
    with scenarios, test_tabs {
  set_time_limit(2m)
  play(() => {
    team = new_team()
    ids = List.filled_by(40, n => team.add_piece(PieceDetails {
      name: "Bowl {n}",
      existing: 0,
      can_make: 999,
    }))

    for n in 0..30 {
      team.add_course(CourseDetails { name: "Dish {n}", piece_id: ids[n] })
    }

    for n in 0..80 {
      team.add_party(PartyDetails { name: "Table {n}", seated: clock.at(18, 0), guests: 4 })
    }

    expect team.add_piece(PieceDetails { name: "Jug", existing: 0, can_make: 0 }) fails e
      and e.message.contains("room for 40 pieces")
    expect team.add_party(PartyDetails { name: "Bar", seated: clock.at(18, 0) }) fails e
      and e.message.contains("at most 80 parties")

    tab = team.chef.open_tab("/")
    expect tab.count(css(".chart-card")) == 30
    tab.click("What if")
    tab.type("Piece for Dish 29", "Bowl 0")
    expect score(tab)[0] == "9600 → 9280"

    // Five minutes parts no table from the others.
    tab.click("Later: Table 0 at 18:00")
    expect tab.texts(css(".alone dd")) == ["9600 → 9280", "0", "9600", "0"]
    tab.click("Apply to the plan")
    expect team.figures() == (9280, 0)

    // Half of the tables move by an hour, which halves the need for every piece.
    later =
      team.plan().parties[..40].map(it => Change.seat(it.id, it.details.seated, clock.at(19, 0)))
    team.chef.send(Server.suggestions.suggest(later, ""))
    team.manager.send(team.accepting(team.oldest_suggestion().id))
    expect team.figures() == (4640, 0)

    // A suggestion to move every table is applied, and so cleared.
    earlier = team.plan().parties.map(it => {
      Change.seat(it.id, it.details.seated, clock.at(0, it.details.seated.minute - 1))
    })

    team.chef.send(Server.suggestions.suggest(earlier, ""))
    team.manager.send(team.applying(earlier))
    taken_up = team.oldest_suggestion()
    team.manager.send(Server.suggestions.decline(taken_up.id))
    expect taken_up.is_in_plan and team.newest_event().text.starts_with("Cleared")
    team.manager.send(team.applying(earlier.map(it => reversed(it))))

    // An hour's lateness brings the two halves together again, and a nudge can't part them.
    team.set_allowance(60)
    tab.reload()
    tab.click("Earlier: Table 79 at 18:00")
    expect score(tab)[0] == "9280"

    // The first half's bowls are busy for 31 minutes, so they meet the second's if they're 30 late.
    tab.visit("/pieces/{ids[1]}")
    expect tab.count(css(".late-parties li"), showing: ", 30 minutes late") == 40
    team.agree("Bowl 1", 160)
    tab.visit("/commission")
    expect tab.count(css(".margin")) == 29 and tab.texts(css(".margin"))[1] == "29 minutes"

    // The largest delivery that there can be covers all 320 of that piece.
    team.deliver(team.newest_agreement(), 9_999)
    tab.reload()
    expect tab.is_visible("All delivered, and 9839 extra") and team.figures() == (8960, 0)
  })
}

test "the server starts with no settings and no data" with scenarios, test_tabs {
  scenarios.run(main, () => { expect open_tab("/").is_visible("Sign in") })
}
