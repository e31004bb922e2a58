import calls { Edit }
import test_tabs { css }
import server/scenarios
import ../share/model { CourseDetails, PieceDetails }
import ./main { play }
import ./menu
import ./studio
import ./suggestions
import ./team { team_with_plan }

with scenarios

test "the first screen says what was done lately, and what it did to the commission"
    with test_tabs {
  play(() => {
    team = team_with_plan()
    team.agree("Cup", 2)
    team.ceramicist.send(Server.suggestions.suggest([team.berries_on("Bowl")], ""))
    team.chef.send(team.accepting(team.oldest_suggestion().id))
    tab = team.manager.open_tab("/")
    expect tab.texts(css(".deed")) == [
      "Accepted signe's suggestion: Serve Berries on Bowl",
      "Agreed to make 2 × Cup",
      "Added Bar at 19:30, for 2",
      "Added Corner at 18:30, for 5",
      "Added Window at 18:00, for 4",
    ]
    expect tab.texts(css(".effect"))
      == ["Commission 12 → 9", "Commission 4 → 12", "Commission 0 → 4"]
  })
}

test "older events are on the next page" with test_tabs {
  play(() => {
    team = team_with_plan()
    for _ in 0..22 { team.add_course(CourseDetails { name: "Snack" }) }
    tab = team.chef.open_tab("/")
    tab.click("All the history")
    expect tab.count(css(".deed")) == 30
    tab.click("Older")
    expect tab.texts(css(".deed")) == ["Added Bowl: 4 exist, and 10 more can be made"]
  })
}

test "each kind of edit is recorded, but not a form that's saved as it was" {
  play(() => {
    team = team_with_plan()
    plan = team.plan()
    (broth, bowl) = (copy plan.courses[0], copy plan.pieces[0])
    _ = team.chef.send(Server.menu.change_course(broth.id, Edit.of(broth.details, broth.details)))
    expect team.newest_event().text == "Added Bar at 19:30, for 2"

    team.move_course(broth.id, none)
    expect team.newest_event().text == "Made Broth course 3"
    unplated = CourseDetails { ..broth.details, piece_id: none }
    _ = team.chef.send(Server.menu.change_course(broth.id, Edit.of(broth.details, unplated)))
    expect team.newest_event().text == "Changed Broth, which has no piece yet"

    team.change_party("Window", party => { party.guests = 6 })
    expect team.newest_event().text == "Changed Window at 18:00, for 4, to Window at 18:00, for 6"
    team.set_washing(12)
    expect team.newest_event().text == "Set the washing time to 12 minutes"

    chipped = PieceDetails { ..bowl.details, existing: 3 }
    _ = team.ceramicist.send(Server.studio.change_piece(bowl.id, Edit.of(bowl.details, chipped)))
    expect team.newest_event().text == "Changed Bowl: 3 exist, and 10 more can be made"
    team.agree("Cup", 5)
    team.deliver(team.newest_agreement(), 2)
    expect team.newest_event().text == "Delivered 2 × Cup"
    team.withdraw(team.newest_agreement())
    expect team.newest_event().text == "Withdrew 3 × Cup"
  })
}
