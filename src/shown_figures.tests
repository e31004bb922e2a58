// Apply and Accept change the commission, and how many can't be made, just as the person was shown.
import test_tabs { BrowserTab, css }
import server/scenarios
import ./main { play }
import ./team { team_with_plan }
import ./trials { score }

with scenarios, test_tabs

test "with changes to both parts, each shows what it would do alone, and Apply does that" {
  play(() => {
    team = team_with_plan()
    team.set_washing(45)
    tab = team.chef.open_tab("/what-if")
    tab.type("Piece for Berries", "Bowl")
    expect score(tab) == ["16 → 14", "1 → 3", "0"] and tab.count(css(".trying dd")) == 0
    tab.type("Washing time", "15")
    expect score(tab) == ["16 → 7", "1", "0"]
    expect tab.texts(css(".alone p"))
      == ["The chef's changes alone", "The dining room manager's changes alone"]
    expect tab.texts(css(".trying dd")) == ["16 → 14", "1 → 3", "16 → 12", "1"]

    tab.click("Apply to the plan")
    expect team.figures() == (14, 3)
    expect tab.texts(css(".trying li")) == ["Wash in 15 minutes, not 45"]
    expect score(tab) == ["14 → 7", "3 → 1", "0"] and tab.count(css(".trying dd")) == 0
  })
}

test "on a phone, a part's own figures are labeled, and in sight with its button" {
  play(() => {
    tab = team_with_plan().chef.open_tab("/what-if")
    tab.resize(390, 800)
    tab.type("Piece for Berries", "Bowl")
    tab.click("Later: Corner at 18:30")
    expect tab.is_visible("The chef's changes alone")
      and not tab.overflows_horizontally(css("html"))
    figures = tab.bounding_boxes(css(".alone"))[0]
    expect 0.0 <= tab.bounding_box("Apply to the plan").y - (figures.y + figures.height) < 20.0
  })
}

type Pick = Int where 0 <= it <= 2
type Try = serve(course: Pick, piece: Pick) | seat_later(party: Pick) | wash(twenties: Pick)

// There are enough that most runs change both parts.
type Tries = List<Try> where 4 <= it.size <= 8

fn try_all(tab: BrowserTab, tries: [Try]) {
  for tried in tries {
    match tried {
      :serve(course, piece) =>
        tab.type("Piece for {["Broth", "Cod", "Berries"][course]}", ["Bowl", "Plate", "Cup"][piece])
      :seat_later(party) =>
        tab.click("Later: {["Window at 18:00", "Corner at 18:30", "Bar at 19:30"][party]}")
      :wash(twenties) => tab.type("Washing time", "{20 * twenties}")
    }
  }
}

// How the screen words a figure that goes from one number to another.
fn shift(before: Int, after: Int) -> Text {
  if before == after { "{after}" } else { "{before} → {after}" }
}

test "whatever is tried, Apply does what the figures nearest to it said" (tries: Tries) {
  set_time_limit(2m)
  play(() => {
    team = team_with_plan()
    tab = each(team.chef, team.manager).open_tab("/what-if")
    try_all(tab, tries)
    if not tab.is_visible("Apply to the plan") { return }

    beside = tab.texts(css(".trying:not(:has(form)) dd"))
    (shown, before) = (if beside.is_empty() { score(tab) } else { beside }, team.figures())
    tab.click("Apply to the plan")
    after = team.figures()
    expect shown[..2] == [shift(before.0, after.0), shift(before.1, after.1)]
  })
}
