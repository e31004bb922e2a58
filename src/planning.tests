// The figures and the charts that are worked out from the plan. team.tests has the arithmetic.
import test_tabs { css, open_tab }
import server/scenarios { anonymous, becomes_true }
import ../share/model { CourseDetails, Glaze, PieceDetails }
import ./main { play }
import ./team { new_team, team_with_plan }

with scenarios

test "until there's something to chart, each person is shown their first step" with test_tabs {
  play(() => {
    team = new_team()
    _ = team.add_piece(PieceDetails { name: "Bowl", existing: 1, can_make: 1 })
    tab = team.chef.open_tab("/")
    expect tab.texts(css(".first-steps .badge")) == ["Started", "Waiting"]
    tab.click("Start your part")
    expect tab.address() == "/menu"
  })
}

// At 18:35 the Window has four bowls being washed and four plates, and the Corner's five bowls are
// being plated. At 18:57 the Window has four plates and four cups, and the Corner has five bowls
// and five plates.
test "the evening shows its busiest minute, and each piece's" with test_tabs {
  play(() => {
    team = team_with_plan()
    team.agree("Bowl", 2)
    tab = team.manager.open_tab("/")
    expect tab.texts(css(".stats dd")) == ["18:57", "18 pieces busy", "12", "2", "9", "1"]
    expect tab.texts(css(".need"))
      == ["9 needed at 18:35", "9 needed at 18:56", "5 needed at 19:27"]
    expect tab.texts(css(".supply")) == ["4 exist", "6 with agreed", "7 exist"]

    expect tab.texts(css(".readout dt")) == ["Cup", "Plate", "Bowl"]
    expect tab.texts(css(".readout dd")) == ["4", "9", "5"]
    tab.type("Time of the evening", "{18 * 60 + 35}")
    expect tab.is_visible("13 busy at 18:35") and tab.texts(css(".readout dd")) == ["0", "4", "9"]
  })
}

test "a piece's chart rises at each plating, and falls after each wash" with test_tabs {
  play(() => {
    tab = team_with_plan().manager.open_tab("/")

    // Four from 18:05 to 18:40, five from 18:35 to 19:10, and two from 19:35 to 20:10.
    expect tab.attribute(css(".chart-card:first-child .area"), "d")
      == "M1085 0H1085V-4H1115V-9H1120V-5H1150V0H1175V-2H1210V0"

    // From 18:00 to 21:00, and up to ten pieces.
    expect tab.attribute(css(".chart-card:first-child .plot svg"), "viewBox") == "1080 -10 180 10"
    expect tab.attribute(css(".chart-card:first-child .supply"), "style")?.contains("40%") == true
  })
}

test "an open screen follows the chef, and says which courses aren't counted" with test_tabs {
  play(() => {
    team = team_with_plan()
    tab = team.ceramicist.open_tab("/")
    team.add_course(CourseDetails { name: "Coffee" })
    expect becomes_true(15s, () => tab.has_text(css("main"), "These figures leave out Coffee,"))
  })
}

test "a visitor can look at the example, and nothing of it is saved" with test_tabs {
  play(() => {
    tab = open_tab("/")
    tab.click("See an example evening")
    expect tab.count(css(".chart-card")) == 6
    tab.click("What if")
    tab.type("Piece for Koldskål", "Broth cup")
    expect tab.is_visible("Serve Koldskål on Broth cup") and not tab.is_visible("Apply to the plan")
    expect new_team().plan() == Plan {}
  })
}

test "a piece's screen shows where they all are in its busiest minute" with test_tabs {
  play(() => {
    team = team_with_plan()
    team.agree("Cup", 3)
    tab = team.chef.open_tab("/")
    tab.click("Why 9? Bowl")
    expect tab.is_visible("For Broth.") and tab.count(css(".terms")) == 0
    expect tab.is_visible("9 busy at 18:35") and tab.texts(css(".readout dd")) == ["5", "0", "4"]
    cells = tab.texts(css("tbody td"))
    expect cells[..5] == ["Window at 18:00", "Broth", "Being washed", "4", "18:40"]
    expect cells[5..] == ["Corner at 18:30", "Broth", "Being plated", "5", "19:10"]

    tab.type("Time of the evening", "{18 * 60 + 40}")
    expect tab.texts(css(".readout dd")) == ["0", "5", "0"]
    tab.visit("/pieces/gone")
    expect tab.has_text(css("main"), "There's no such piece.")
  })
}

test "the large chart piles the plates on the bowls, and follows the pointer" with test_tabs {
  play(() => {
    tab = team_with_plan().manager.open_tab("/")
    plates = css(".layer:nth-of-type(2)")
    expect tab.attribute(plates, "fill") == Glaze.rust.color
    expect tab.attribute(plates, "d")
      == "M1080 0H1085V-4H1106V-8H1115V-13H1120V-9H1136V-14H1145V-10H1150V-5H1175V-2H1196V-4H1210V-2H1235V0"

    // A quarter of the way from 18:00 to 21:00.
    tab.point_at(css(".plot.tall svg"), 1125.5, -2.0)
    expect tab.is_visible("9 busy at 18:45")
    expect tab.attribute(css(".cursor"), "style")?.contains("left: 25%") == true
  })
}
