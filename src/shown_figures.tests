// Apply and Accept change the commission, and how many can't be made, just as the person was shown.
import test_tabs { css }
import server/scenarios
import ./main { play }
import ./team { team_with_plan }
import ./trials { score }

with scenarios, test_tabs

test "with changes to both parts, each shows what it would do alone, and Apply does that" {
  play(() => {
    team = team_with_plan()
    team.set_washing(45)
    tab = team.chef.open_tab("/what-if")
    tab.type("Piece for Berries", "Bowl")
    expect score(tab) == ["16 → 14", "1 → 3", "0"] and tab.count(css(".trying dd")) == 0
    tab.type("Washing time", "15")
    expect score(tab) == ["16 → 7", "1", "0"]
    expect tab.texts(css(".trying h2")) == ["For the chef", "For the dining room manager"]
    expect tab.texts(css(".trying dd")) == ["16 → 14", "1 → 3", "16 → 12", "1"]

    tab.click("Apply to the plan")
    expect team.figures() == (14, 3)
    expect tab.texts(css(".trying li")) == ["Wash in 15 minutes, not 45"]
    expect score(tab) == ["14 → 7", "3 → 1", "0"] and tab.count(css(".trying dd")) == 0
  })
}
