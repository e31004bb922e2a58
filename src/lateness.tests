// What the screens say about lateness. team.tests has the small plan's times.
import calls { Seen }
import test_tabs { BrowserTab, css }
import server/scenarios { becomes_true }
import ../share/clock
import ../share/model { PartyDetails, PieceDetails }
import ./dining_room
import ./main { play }
import ./team { Team, team_with_plan }

with scenarios, test_tabs

fn team_allowing(minutes: Int) -> Team {
  team = team_with_plan()
  team.set_allowance(minutes)
  team
}

fn screen_of(piece_name: Str, team: Team) -> BrowserTab {
  team.ceramicist.open_tab(team.address_of(piece_name))
}

// The cups are plated at 18:57, 19:27 and 20:27, and are busy for 28 minutes, or up to 3 more.
const cups_on_time = "M1137 0H1137V-4H1165V0H1167V-5H1195V0H1227V-2H1255V0"
const cups_at_most = "M1137 0H1137V-4H1167V-9H1168V-5H1198V0H1227V-2H1258V0"

test "Evening gives the on-time number beside a need that's raised, and outlines the most" {
  play(() => {
    tab = team_allowing(3).chef.open_tab("/")
    expect tab.texts(css(".need"))
      == ["9 needed at 18:35", "9 needed at 18:56", "9 needed at 19:27 (5 on time)"]
    expect tab.attribute(css(".chart-card:last-child .area"), "d") == cups_on_time
    expect tab.attribute(css(".chart-card:last-child .most"), "d") == cups_at_most
    expect tab.texts(css(".peak")) == ["9", "9", "9"] and tab.count(css(".chart-card .most")) == 3
  })
}

// The Bar's cups could be busy until 21:55, and the chart has to have room for eleven bowls.
test "a piece's charts have room for the outline" {
  play(() => {
    team = team_allowing(60)
    expect team.chef.open_tab("/").attribute(css(".chart-card:first-child .plot svg"), "viewBox")
      == "1080 -12 240 12"
    expect screen_of("Bowl", team).attribute(css(".plot svg"), "viewBox") == "1080 -12 210 12"
  })
}

test "Evening's stacked chart and busiest minute stay on time, and say so with any allowance" {
  play(() => {
    team = team_with_plan()
    tab = team.chef.open_tab("/")
    top_layer = css(".layer:first-of-type")
    on_time = tab.attribute(top_layer, "d")
    expect not tab.screen().contains("on time") and tab.count(css(".most")) == 0

    if each(true, false) { team.set_allowance(60) } else { team.set_own_allowance("Bar", 1) }
    tab.reload()
    expect tab.texts(css(".stats > :first-child > *"))
      == ["Busiest minute, on time", "18:57", "18 pieces busy"]
    expect tab.is_visible("Pieces in use, if everyone is on time")
    expect tab.attribute(top_layer, "d") == on_time and tab.count(css(".tall .most")) == 0
  })
}

test "Commission gives it too, on paper as well, and so does the form for agreeing" {
  play(() => {
    tab = team_allowing(3).ceramicist.open_tab("/commission")
    tab.set_printing(each(true, false))
    expect tab.texts(css("tbody td:nth-child(2)")) == ["9", "9", "9 (5 on time)"]
    expect tab.is_visible("(5 on time)")
    tab.set_printing(false)
    tab.click("Agree to make Cup")
    expect tab.texts(css("dialog dt"))[..2] == ["Needed", "If on time"]
    expect tab.texts(css("dialog dd")) == ["9", "5", "0", "0", "20"]
      and tab.value("How many") == "9"
    tab.click("Cancel")
    tab.click("Agree to make Bowl")
    expect tab.texts(css("dialog dd")) == ["9", "4", "0", "10"]
  })
}

test "a piece's own chart keeps the on-time evening, and outlines the most" {
  play(() => {
    tab = screen_of("Cup", team_allowing(3))
    expect tab.texts(css(".piece-summary dd"))[..3] == ["9", "5", "0"]
    expect tab.attribute(css(".plot .most"), "d") == cups_at_most
    expect tab.is_visible("5 busy at 19:27")
      and tab.texts(css(".readout dd")) == ["5", "0", "0", "9"]
    tab.type("Time of the evening", "{19 * 60 + 26}")
    expect tab.texts(css(".readout dd")) == ["0", "0", "0", "4"]
  })
}

// The heading, and then each party that's named as late.
fn why(tab: BrowserTab) -> List<Text> { tab.texts(css(".worst h2, .late-parties li")) }

test "a piece's screen names who must be late, and shows where every piece then is" {
  play(() => {
    team = team_allowing(3)
    tab = screen_of("Cup", team)
    expect why(tab) == ["9 can be busy at 19:27", "Window at 18:00, 3 minutes late"]
    cells = tab.texts(css(".worst tbody td"))
    expect cells[..5] == ["Window at 18:00", "Berries", "Being washed", "4", "19:28"]
    expect cells[5..] == ["Corner at 18:30", "Berries", "Being plated", "5", "19:55"]
    expect why(screen_of("Bowl", team)) == []
  })
}

test "each is late by the fewest minutes that will do, and one that needn't be isn't named" {
  play(() => {
    team = team_allowing(60)
    tab = screen_of("Bowl", team)
    expect why(tab) == [
      "11 can be busy at 19:35",
      "Window at 18:00, 56 minutes late",
      "Corner at 18:30, 26 minutes late",
    ]
    expect tab.texts(css(".worst td:nth-child(4)")) == ["4", "5", "2"]

    team.set_allowance(0)
    team.set_own_allowance("Corner", 60)
    expect why(screen_of("Cup", team))
      == ["7 can be busy at 20:27", "Corner at 18:30, 33 minutes late"]
  })
}

// A late Window could make 9 cups busy at 19:27, but the Bar takes 9 at 20:27 even on time.
test "if lateness only brings a piece's peak earlier, the screens give the on-time minute" {
  play(() => {
    team = team_allowing(3)
    team.change_party("Bar", party => { party.guests = 9 })
    evening = team.chef.open_tab("/")
    expect evening.texts(css(".need"))[2] == "9 needed at 20:27" and team.figures().0 == 16

    cup = screen_of("Cup", team)
    expect cup.texts(css(".piece-summary dt")) == ["Needed", "Exist", "Agreed", "Can be made"]
    expect why(cup) == [] and cup.is_visible("9 busy at 20:27")
  })
}

test "a late party's courses move together, so lateness isn't the same as slower washing" {
  play(() => {
    team = team_with_plan()
    team.chef.send(team.applying([team.berries_on("Bowl")]))
    team.set_washing(45)
    expect team.standing("Bowl").needed == 16
    team.set_washing(15)
    team.set_allowance(30)
    expect why(screen_of("Bowl", team))
      == ["11 can be busy at 19:35", "Window at 18:00, 11 minutes late"]
    expect team.figures().0 == 9

    for party in team.plan().parties[1..] {
      team.manager.send(Server.dining_room.remove_party(Seen.of(party)))
    }

    expect team.standing("Bowl").needed == 4
  })
}

test "an open screen follows as parties come and go, and the allowance ends" {
  play(() => {
    team = team_allowing(60)
    tab = screen_of("Cup", team)
    team.add_party(PartyDetails { name: "Early", seated: clock.at(17, 30), guests: 1 })
    expect becomes_true(
      15s,
      () => why(tab) == [
        "10 can be busy at 19:27",
        "Early at 17:30, 33 minutes late",
        "Window at 18:00, 3 minutes late",
      ],
    )

    team.manager.send(Server.dining_room.remove_party(Seen.of(team.plan().parties[1])))
    expect becomes_true(
      15s,
      () => why(tab) == ["7 can be busy at 20:27", "Corner at 18:30, 33 minutes late"],
    )
    team.set_allowance(0)
    expect becomes_true(15s, () => why(tab) == [])
    expect tab.count(css(".most")) == 0 and tab.is_visible("Through the evening")
  })
}

// As Commission gives them, once each piece's own screen has been seen to agree.
fn margins(team: Team) -> List<Text> {
  listed = team.chef.open_tab("/commission").texts(css(".margin"))
  expect team.plan().pieces.flat_map(it => screen_of(it.details.name, team).texts(css(".margin")))
    == listed
  listed
}

test "each used piece has a margin, which goes by those that exist and those agreed" {
  set_time_limit(2m)
  play(() => {
    (team, short) = (team_with_plan(), "Falls short even on time")
    _ = team.add_piece(PieceDetails { name: "Jug", existing: 5, can_make: 0 })
    expect margins(team) == [short, short, short]
    team.agree("Bowl", 5)
    team.agree("Cup", 5)
    expect margins(team) == ["55 minutes", short, "2 minutes"]
    team.set_allowance(10)
    team.set_own_allowance("Window", 0)
    expect margins(team) == ["55 minutes", short, "2 minutes"]

    for agreement in team.agreements() { team.deliver(agreement, 5) }

    expect margins(team) == ["55 minutes", short, "2 minutes"]
    team.agree("Cup", 4)
    expect margins(team) == ["55 minutes", short, "60 minutes or more"]
  })
}
