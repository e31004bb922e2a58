// A name may have 60 characters. What's cut off is still in the page, so these measure what shows.
import calls { Edit }
import test_tabs { BoundingBox, BrowserTab, css }
import server/scenarios
import ../share/clock
import ../share/model { CourseDetails, PartyDetails, PieceDetails }
import ./main { play }
import ./menu
import ./screens { addresses }
import ./team { team_with_plan }

with scenarios, test_tabs

// Paper is A4, less its margins.
type Medium = window(width: Int) | paper

const usual_media: List<Medium> = [
  :window(390), :window(820), :window(1_280), :window(1_920), :paper,
]

fn where_it_fails(tab: BrowserTab, media: [Medium], check: fn() -> Bool) -> List<Medium> {
  media.filter(medium => {
    tab.set_printing(medium is :paper)
    tab.resize(if medium is :window(width) { width } else { 718 }, 800)
    not check()
  })
}

fn is_inside(inner: BoundingBox, outer: BoundingBox) -> Bool {
  outer.x <= inner.x
    and inner.x + inner.width <= outer.x + outer.width
    and outer.y <= inner.y
    and inner.y + inner.height <= outer.y + outer.height
}

// Nothing is cut off the cells that match, and none has to be scrolled to sideways.
fn are_whole(tab: BrowserTab, cells: Str) -> Bool {
  screen = tab.bounding_box(css("main"))
  not tab.overflows_horizontally(css("html, {cells}"))
    and tab.bounding_boxes(css(cells)).all(cell => is_inside(cell, screen))
}

fn marks_are_seen(tab: BrowserTab, holder: Str) -> Bool {
  holders = tab.bounding_boxes(css("{holder}:has(.taken)"))
  are_whole(tab, "{holder}:has(.taken)")
    and tab.bounding_boxes(css(".taken")).all(mark => holders.any(it => is_inside(mark, it)))
}

test "Tables marks a double booking after a long name" {
  play(() => {
    team = team_with_plan()
    for (name, hour) in [("Table by the window", 20), ("W".repeat(60), 21)] {
      team.add_party(PartyDetails { name, seated: clock.at(hour, 0) })
      team.add_party(PartyDetails { name, seated: clock.at(hour, 10) })
    }

    tab = team.manager.open_tab("/tables")
    expect tab.texts(css("tr:has(.taken) td:nth-child(2)")) == ["20:10", "21:10"]
    expect where_it_fails(tab, usual_media, () => marks_are_seen(tab, "td")) == []
  })
}

// The side bar comes at 769, and leaves a table its least room.
fn every_medium() -> List<Medium> {
  List.filled_by(18, step => Medium.window(390 + 90 * step)) + [:window(768), :window(769), :paper]
}

test "wherever a double booking is marked, the mark is seen after a name of any length" {
  set_time_limit(2m)
  play(() => {
    team = team_with_plan()
    longest = each("W".repeat(60), "Bordet ved vinduet, ".repeat(3))
    for length in 2..=60 by 2 {
      for minute in [0, 10] {
        team.add_party(PartyDetails { name: longest[..length], seated: clock.at(20, minute) })
      }
    }

    (address, holder) = each(("/tables", "td"), ("/what-if", ".lever-name"))
    tab = team.manager.open_tab(address)
    expect tab.count(css(".taken")) == 30
    expect where_it_fails(tab, every_medium(), () => marks_are_seen(tab, holder)) == []
  })
}

const names_and_times = "td:nth-child(-n + 2)"

test "two tables whose names only differ at the end can be told apart" {
  play(() => {
    team = team_with_plan()
    (first, second) = ("Vinduesbordet mod havnen 1", "Vinduesbordet mod havnen 2")
    dish = "Brown butter langoustine with fermented gooseberry and dill"
    team.add_party(PartyDetails { name: first, seated: clock.at(18, 5) })
    team.add_party(PartyDetails { name: second, seated: clock.at(18, 10) })
    broth = copy team.plan().courses[0]
    renaming = Edit.of(broth.details, CourseDetails { ..broth.details, name: dish })
    _ = team.chef.send(Server.menu.change_course(broth.id, renaming))

    tab = team.manager.open_tab("/tables")
    expect tab.texts(css("td:first-child")) == ["Window", first, second, "Corner", "Bar"]
    expect where_it_fails(tab, usual_media, () => are_whole(tab, names_and_times)) == []

    bowl = team.manager.open_tab(team.address_of("Bowl"))
    expect bowl.is_visible("Where they are at 18:35")
    expect bowl.texts(css("td:first-child"))
      == ["Window at 18:00", "{first} at 18:05", "{second} at 18:10", "Corner at 18:30"]
    expect bowl.texts(css("td:nth-child(2)")) == [dish, dish, dish, dish]
    expect where_it_fails(bowl, usual_media, () => are_whole(bowl, "td")) == []
  })
}

// On the other screens, the columns after the first two may have to be scrolled to.
test "every screen's tables show the longest names whole, and what's beside them" {
  set_time_limit(2m)
  play(() => {
    team = team_with_plan()
    name = each("W".repeat(60), "Bordet ved vinduet, ".repeat(3))
    bowl_id = team.standing("Bowl").piece.id
    _ = team.add_piece(PieceDetails { name, existing: 0, can_make: 0 })
    team.add_course(CourseDetails { name, piece_id: bowl_id })
    team.add_party(PartyDetails { name, seated: clock.at(17, 0), guests: 99 })
    team.add_party(PartyDetails { name, seated: clock.at(17, 5), guests: 99 })
    team.set_allowance(60)
    tab = team.manager.open_tab("/pieces/{bowl_id}")
    expect tab.count(css("table"), showing: "at 17:05") == 2

    var cut_off = List<(Text, List<Medium>)>()
    for address in addresses(team) {
      tab.visit(address)
      if tab.count(css("td")) == 0 { continue }
      cells = if address == "/pieces/{bowl_id}" { "td" } else { names_and_times }
      media = where_it_fails(tab, every_medium(), () => are_whole(tab, cells))
      if not media.is_empty() { cut_off.push((address, media)) }
    }

    expect cut_off == []
  })
}
