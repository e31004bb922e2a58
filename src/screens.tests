// What has to be true of every screen, whoever is looking at it.
import test_tabs { css }
import server/scenarios { TestClient }
import ../share/clock
import ../share/model { CourseDetails, PartyDetails, PieceDetails }
import ./account { signed_in }
import ./main { play }
import ./suggestions
import ./team { Team, team_with_plan }

with scenarios, test_tabs

// The small plan, with an agreement, a waiting suggestion, a table that's turned too soon, and
// parties that may be late.
fn busy_team() -> Team {
  team = team_with_plan()
  team.agree("Bowl", 2)
  team.set_allowance(60)
  team.ceramicist.send(Server.suggestions.suggest([team.berries_on("Bowl")], ""))
  team.add_party(PartyDetails { name: "Bar", seated: clock.at(20, 0) })
  team
}

fn anyone_in(team: Team) -> TestClient {
  each(team.chef, team.manager, team.ceramicist, signed_in("admin"))
}

pub fn addresses(team: Team) -> List<Text> {
  [
    "/", "/menu", "/tables", "/pieces", "/pieces/{team.plan().pieces[0].id}", "/what-if",
    "/commission", "/history", "/people", "/account", "/example", "/example?showing=what_if",
    "/forgot-password", "/reset",
  ]
}

test "each link in the main menu opens its screen, and is then marked" {
  play(() => {
    tab = team_with_plan().chef.open_tab("/history")
    for (label, title) in [
      ("Evening", "The evening"), ("Menu", "Menu"), ("Tables", "Tables"), ("Pieces", "Pieces"),
      ("What if", "What if"), ("Commission", "Commission"),
    ] {
      tab.click(css("nav a", text: label))
      expect tab.texts(css("h1")) == [title] and tab.texts(css("nav [aria-current]")) == [label]
    }
  })
}

test "on every screen, each link has an address and a keyboard can reach each tooltip" {
  set_time_limit(2m)
  play(() => {
    team = busy_team()
    tab = anyone_in(team).open_tab("/")
    for address in addresses(team) {
      tab.visit(address)
      expect (address, tab.texts(css("a:not([href])"))) == (address, [])
      expect (address, tab.count(css("[data-tip]:not(a, button, [tabindex='0'])"))) == (address, 0)
    }
  })
}

test "every screen fits a phone, even with the longest names" {
  set_time_limit(2m)
  play(() => {
    (team, name, note) = (busy_team(), "W".repeat(60), "W".repeat(300))
    piece_id = team.add_piece(PieceDetails { name, note, existing: 9_999, can_make: 9_999 })
    team.add_course(CourseDetails { name, note, piece_id })
    team.add_course(CourseDetails { name })
    team.add_party(PartyDetails { name, seated: clock.at(18, 0), guests: 99 })
    team.add_party(PartyDetails { name, seated: clock.at(17, 0), guests: 99, allowance: 59 })
    team.agree(name, 9_999)
    team.agree("Cup", 1)
    team.deliver(team.newest_agreement(), 9_999)
    team.ceramicist.send(Server.suggestions.suggest([team.berries_on(name)], note))
    tab = team.ceramicist.open_tab("/")
    tab.resize(390, 800)
    tab.visit("/pieces/{piece_id}")
    expect tab.has_text(css(".late-parties"), name)
    too_wide = (addresses(team) + ["/pieces/{piece_id}"]).filter(address => {
      tab.visit(address)
      tab.overflows_horizontally(css("html"))
    })

    expect too_wide == []
  })
}
