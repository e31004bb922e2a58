// Wherever someone decides from the figures, they're told of any course that has no piece.
import calls { Edit }
import test_tabs { css }
import server/scenarios { becomes_true }
import ../share/model { CourseDetails }
import ./main { play }
import ./menu
import ./reading { score, warnings }
import ./team { new_team, Team, team_with_plan }

with scenarios, test_tabs

fn leaving_out(names: Str) -> List<Text> {
  ["These figures leave out {names}, for which the chef hasn't chosen a piece."]
}

fn team_with_unplated_berries() -> Team {
  team = team_with_plan()
  berries = copy team.plan().courses[2]
  change = Edit.of(berries.details, CourseDetails { ..berries.details, piece_id: none })
  _ = team.chef.send(Server.menu.change_course(berries.id, change))
  team
}

test "Commission names a course that it leaves out, on paper too" {
  play(() => {
    tab = team_with_unplated_berries().ceramicist.open_tab("/commission")
    expect tab.texts(css(".stats dd"))[0] == "7" and warnings(tab) == leaving_out("Berries")
    tab.set_printing(true)
    expect tab.is_visible(leaving_out("Berries")[0]) and not tab.is_visible("Print")
  })
}

test "the form for agreeing names it too, wherever it's opened, and agreeing goes through" {
  play(() => {
    team = team_with_unplated_berries()
    tab = team.ceramicist.open_tab(each("/commission", "/pieces/{team.plan().pieces[0].id}"))
    tab.click("Agree to make Bowl")
    expect warnings(tab, within: "dialog") == leaving_out("Berries")
    tab.type("How many", "5")
    tab.click("Agree")
    expect team.standing("Bowl").piece.agreed == 5
  })
}

test "What if warns by the plan that's being tried, and the other screens by the saved one" {
  play(() => {
    tab = team_with_unplated_berries().chef.open_tab("/what-if")
    expect warnings(tab) == leaving_out("Berries")
    tab.type("Piece for Berries", "Cup")
    expect warnings(tab) == [] and score(tab)[0] == "7 → 12"
    tab.click(css("nav a", text: "Commission"))
    expect warnings(tab) == leaving_out("Berries")

    tab.click(css("nav a", text: "What if"))
    tab.click("Apply to the plan")
    for address in ["/", "/what-if", "/commission"] {
      tab.visit(address)
      expect (address, warnings(tab)) == (address, [])
    }
  })
}

test "an open screen names each such course, in the menu's order" {
  play(() => {
    team = team_with_unplated_berries()
    tab = team.ceramicist.open_tab(each("/", "/what-if", "/commission"))
    team.add_course(CourseDetails { name: "Snack" })
    team.add_course(CourseDetails { name: "Coffee" })
    team.move_course(team.plan().courses[3].id, team.plan().courses[0].id)
    expect becomes_true(15s, () => warnings(tab) == leaving_out("Snack, Berries, Coffee"))
  })
}

test "Commission and What if say so even before there's anything to chart" {
  play(() => {
    team = new_team()
    tab = team.ceramicist.open_tab(each("/what-if", "/commission"))
    expect warnings(tab) == []
    team.add_course(CourseDetails { name: "Coffee" })
    expect becomes_true(15s, () => warnings(tab) == leaving_out("Coffee"))
  })
}
