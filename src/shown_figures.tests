// Apply and Accept change the commission, and how many can't be made, just as the person was shown.
import calls { Edit }
import test_tabs { BrowserTab, css }
import server/scenarios { becomes_true, wait }
import ../share/commission
import ../share/trial { Change }
import ../share/model { CourseDetails, PieceDetails }
import ./main { play }
import ./reading { being_tried, card_figures, score }
import ./studio
import ./suggestions
import ./team { Pick, Team, team_with_plan }

with scenarios, test_tabs

const look_again = "The figures have changed since you saw them. Look again before you go ahead."
const accept_berries = "Accept: Serve Berries on Bowl"

// The chef's screen shows the suggestion, and then hears nothing more.
fn chef_falls_behind(team: Team) -> BrowserTab {
  team.ceramicist.send(Server.suggestions.suggest([team.berries_on("Bowl")], ""))
  tab = team.chef.open_tab("/what-if")
  expect card_figures(tab) == ["12 → 7"]
  tab.set_network(:offline)
  tab
}

// The press is made on the old figures, and reaches the server once the tab is back online.
fn press_and_catch_up(tab: BrowserTab, button: Str) {
  tab.click(button)
  tab.set_network(:ok)
  wait(10s)
}

type Few = Int where 1 <= it <= 6

// An edit by any of the three, which may or may not move a figure.
type Meanwhile =
  | wash(fives: Few)
  | allow(minutes: Few)
  | guests(party: Pick, count: Few)
  | add_course(piece: Pick)
  | can_make(piece: Pick, count: Few)
  | agree(piece: Pick)

fn make(team: Team, meanwhile: Meanwhile) {
  plan = team.plan()
  match meanwhile {
    :wash(fives) => team.set_washing(5 * fives)
    :allow(minutes) => team.set_allowance(minutes)
    :guests(pick, guests) =>
      team.change_party(plan.parties[pick].details.name, party => { party.guests = guests })
    :add_course(pick) =>
      team.add_course(CourseDetails { name: "Coffee", piece_id: plan.pieces[pick].id })
    :can_make(pick, can_make) => {
      piece = plan.pieces[pick]
      change = Edit.of(piece.details, PieceDetails { ..piece.details, can_make })
      _ = team.ceramicist.send(Server.studio.change_piece(piece.id, change))
    }
    :agree(pick) => team.agree(plan.pieces[pick].details.name, 1)
  }
}

test "Accept is refused if the washing time has moved its figures, and then goes through" {
  play(() => {
    team = team_with_plan()
    tab = chef_falls_behind(team)
    team.set_washing(45)
    (plan, history) = (team.plan(), team.events())
    press_and_catch_up(tab, accept_berries)
    expect team.plan() == plan and team.events() == history
    expect tab.is_visible(look_again) and card_figures(tab) == ["16 → 14", "1 → 3"]

    tab.click(accept_berries)
    expect team.figures() == (14, 3) and card_figures(tab) == [] and not tab.is_visible(look_again)
  })
}

test "Accept is refused if only the commission before it has changed" {
  play(() => {
    team = team_with_plan()
    tab = chef_falls_behind(team)
    team.set_washing(20)
    press_and_catch_up(tab, accept_berries)
    expect tab.is_visible(look_again)
      and card_figures(tab) == ["16 → 7"]
      and team.figures() == (16, 1)
  })
}

test "Accept is refused if an agreement has changed only the commission after it" {
  play(() => {
    team = team_with_plan()
    tab = chef_falls_behind(team)
    team.agree("Cup", 5)
    press_and_catch_up(tab, accept_berries)
    expect tab.is_visible(look_again)
      and card_figures(tab) == ["12"]
      and team.standing("Cup").needed == 5
  })
}

// The card doesn't have this figure, since the berries wouldn't change it, but the top does.
test "Accept is refused if only how many can't be made has changed" {
  play(() => {
    team = team_with_plan()
    tab = chef_falls_behind(team)
    make(team, :can_make(piece: 1, count: 2))
    press_and_catch_up(tab, accept_berries)
    expect tab.is_visible(look_again) and card_figures(tab) == ["12 → 7"] and score(tab)[1] == "0"
  })
}

test "an edit that leaves the figures as they were doesn't stop Accept" {
  play(() => {
    team = team_with_plan()
    tab = chef_falls_behind(team)
    make(team, :guests(party: 2, count: 3))
    press_and_catch_up(tab, accept_berries)
    expect team.figures() == (7, 1) and not tab.is_visible(look_again)
  })
}

test "Apply is refused if the chef has moved its figures, and the change is still being tried" {
  play(() => {
    team = team_with_plan()
    tab = team.manager.open_tab("/what-if")
    tab.click("Try: Move Corner from 18:30 to 18:45")
    expect score(tab) == ["12 → 6", "1 → 0", "0"]
    tab.set_network(:offline)
    team.chef.send(team.applying([team.berries_on("Bowl")]))
    (plan, history) = (team.plan(), team.events())
    press_and_catch_up(tab, "Apply to the plan")
    expect team.plan() == plan and team.events() == history
    expect tab.is_visible(look_again) and score(tab) == ["7 → 5", "1 → 0", "0"]
    expect being_tried(tab) == ["Move Corner from 18:30 to 18:45"]

    tab.click("Apply to the plan")
    expect team.plan().parties[1].label() == "Corner at 18:45" and team.figures() == (5, 0)
  })
}

// Only what the screen shows at the press counts, and not what it showed earlier.
test "once the screen has caught up, the first press goes through" {
  play(() => {
    team = team_with_plan()
    tab = chef_falls_behind(team)
    tab.click("Preview: Serve Berries on Bowl")
    team.set_washing(45)
    tab.set_network(:ok)
    expect becomes_true(15s, () => card_figures(tab) == ["16 → 14", "1 → 3"])
    wait(1s)
    tab.click(each(accept_berries, "Apply to the plan"))
    expect team.figures() == (14, 3)
  })
}

test "a press that's sent again isn't refused over the figures that it changed itself" {
  play(() => {
    team = team_with_plan()
    team.ceramicist.send(Server.suggestions.suggest([team.berries_on("Bowl")], ""))
    (tab, history) = (team.chef.open_tab("/what-if"), team.events())
    tab.click("Preview: Serve Berries on Bowl")
    tab.set_network(each(:lost_reply(1), :repeat(1s)))
    tab.click(each(accept_berries, "Apply to the plan"))
    expect becomes_true(15s, () => tab.is_visible("That's now part of the plan."))
    wait(2s)
    expect not tab.is_visible(look_again) and team.events().size == history.size + 1
  })
}

test "Accept and Agree are both refused if the allowance has moved their figures" {
  play(() => {
    team = team_with_plan()
    team.ceramicist.send(Server.suggestions.suggest([team.berries_on("Bowl")], ""))
    (chef, ceramicist) = (team.chef.open_tab("/what-if"), team.ceramicist.open_tab("/commission"))
    ceramicist.click("Agree to make Cup")
    expect card_figures(chef) == ["12 → 7"]
    expect ceramicist.texts(css("dialog dd"))[0] == "5"
    for tab in [chef, ceramicist] { tab.set_network(:offline) }
    team.set_allowance(10)
    before = team.plan()
    chef.click("Accept: Serve Berries on Bowl")
    ceramicist.click("Agree")
    for tab in [chef, ceramicist] { tab.set_network(:ok) }
    wait(10s)
    expect team.plan() == before and card_figures(chef) == ["16 → 7"]
    expect chef.has_text(css("body"), "Look again before you go ahead.")
    expect ceramicist.has_text(css("dialog"), "Look again before you agree.")
  })
}

test "a press that's on old figures and has another fault too is told of that one" {
  play(() => {
    team = team_with_plan()
    team.chef.send(Server.suggestions.suggest([:wash(15, 10)], ""))
    id = team.oldest_suggestion().id
    late = each(team.applying([:wash(15, 10)]), team.accepting(id))
    team.set_washing(45)
    expect team.chef.send(late) fails e and e.kind is :forbidden
    expect team.manager.send(late) fails e and e.message.starts_with("The plan has changed")
  })
}

// The two figures as they are, and as they would be with this change.
fn four_numbers(team: Team, change: Change) -> ((Int, Int), (Int, Int)) {
  after = commission.totals_of(trial.applied(team.plan(), [change]))
  (team.figures(), (after.commission, after.out_of_reach))
}

type Press = accept | apply | apply_one_part_of_two

test "whatever is edited meanwhile, a press is refused just if one of its four numbers has moved" (
  meanwhile: Meanwhile,
  press: Press,
  is_chef: Bool,
) {
  set_time_limit(2m)
  play(() => {
    team = team_with_plan()
    change = if is_chef { team.berries_on("Bowl") } else { team.corner_at(18, 45) }
    team.ceramicist.send(Server.suggestions.suggest([change], ""))
    tab = team.owner_of(change).open_tab("/what-if")
    wording = change.describe(team.plan())
    if press != :accept { tab.click("Preview: {wording}") }
    if press == :apply_one_part_of_two {
      try_all(tab, [if is_chef { Try.seat_later(1) } else { :serve(1, 0) }])
    }

    shown = four_numbers(team, change)
    tab.set_network(:offline)
    make(team, meanwhile)
    (now, plan, history) = (four_numbers(team, change), team.plan(), team.events())
    button = if press == :accept { "Accept: {wording}" } else { "Apply to the plan" }
    press_and_catch_up(tab, button)
    expect tab.is_visible(look_again) == (now != shown)
    if now != shown {
      expect team.plan() == plan and team.events() == history
      tab.click(button)
    }

    expect team.figures() == now.1 and team.events().size == history.size + 1
  })
}

test "with changes to both parts, each shows what it would do alone, and Apply does that" {
  play(() => {
    team = team_with_plan()
    team.set_washing(45)
    tab = team.chef.open_tab("/what-if")
    tab.type("Piece for Berries", "Bowl")
    expect score(tab) == ["16 → 14", "1 → 3", "0"] and tab.count(css(".trying dd")) == 0
    tab.type("Washing time", "15")
    expect score(tab) == ["16 → 7", "1", "0"]
    expect tab.texts(css(".alone p"))
      == ["The chef's changes alone", "The dining room manager's changes alone"]
    expect tab.texts(css(".trying dd")) == ["16 → 14", "1 → 3", "16 → 12", "1"]

    tab.click("Apply to the plan")
    expect team.figures() == (14, 3)
    expect being_tried(tab) == ["Wash in 15 minutes, not 45"]
    expect score(tab) == ["14 → 7", "3 → 1", "0"] and tab.count(css(".trying dd")) == 0
  })
}

test "on a phone, a part's own figures are labeled, and in sight with its button" {
  play(() => {
    tab = team_with_plan().chef.open_tab("/what-if")
    tab.resize(390, 800)
    tab.type("Piece for Berries", "Bowl")
    tab.click("Later: Corner at 18:30")
    expect tab.is_visible("The chef's changes alone")
      and not tab.overflows_horizontally(css("html"))
    figures = tab.bounding_boxes(css(".alone"))[0]
    expect 0.0 <= tab.bounding_box("Apply to the plan").y - (figures.y + figures.height) < 20.0
  })
}

type Try =
  | serve(course: Pick, piece: Pick)
  | seat_later(party: Pick)
  | wash(twenties: Pick)
  | allow(tens: Pick)

// There are enough that most runs change both parts.
type Tries = List<Try> where 4 <= it.size <= 8

fn try_all(tab: BrowserTab, tries: [Try]) {
  for tried in tries {
    match tried {
      :serve(course, piece) =>
        tab.type("Piece for {["Broth", "Cod", "Berries"][course]}", ["Bowl", "Plate", "Cup"][piece])
      :seat_later(party) =>
        tab.click("Later: {["Window at 18:00", "Corner at 18:30", "Bar at 19:30"][party]}")
      :wash(twenties) => tab.type("Washing time", "{20 * twenties}")
      :allow(tens) => tab.type("Usual allowance", "{10 * tens}")
    }
  }
}

// How the screen words a figure that goes from one number to another.
fn shift(before: Int, after: Int) -> Text {
  if before == after { "{after}" } else { "{before} → {after}" }
}

test "whatever is tried, Apply does what the figures nearest to it said" (tries: Tries) {
  set_time_limit(2m)
  play(() => {
    team = team_with_plan()
    tab = each(team.chef, team.manager).open_tab("/what-if")
    try_all(tab, tries)
    if not tab.is_visible("Apply to the plan") { return }

    beside = tab.texts(css(".trying:not(:has(form)) dd"))
    (shown, before) = (if beside.is_empty() { score(tab) } else { beside }, team.figures())
    tab.click("Apply to the plan")
    after = team.figures()
    expect shown[..2] == [shift(before.0, after.0), shift(before.1, after.1)]
  })
}
