// What has to be true of every screen, whoever is looking at it.
import test_tabs { css }
import server/scenarios
import ./main { play }
import ./team { team_with_plan }

with scenarios, test_tabs

test "each link in the main menu opens its screen, and is then marked" {
  play(() => {
    tab = team_with_plan().chef.open_tab("/history")
    for (label, title) in [
      ("Evening", "The evening"), ("Menu", "Menu"), ("Tables", "Tables"), ("Pieces", "Pieces"),
      ("What if", "What if"), ("Commission", "Commission"),
    ] {
      tab.click(css("nav a", text: label))
      expect tab.texts(css("h1")) == [title] and tab.texts(css("nav [aria-current]")) == [label]
    }
  })
}
