// How an agreement ends: it's delivered, perhaps with extras, or what's left is withdrawn. The
// small plan needs 9 bowls, 9 plates and 5 cups, so its commission starts at 12, of which 1 can't
// be made.
import calls { Seen }
import tasks
import test_tabs { BrowserTab, css }
import server/scenarios { becomes_true, kill, start, wait }
import ../share/margin
import ../share/model { PieceDetails }
import ./account { signed_in }
import ./agreements
import ./main { play }
import ./people { invited }
import ./reading { agreements_shown, commission_row, warnings }
import ./team { march, summary, Team, team_with_plan }

with scenarios

fn team_agreed_to(quantity: Int, piece_name: Str) -> Team {
  team = team_with_plan()
  team.agree(piece_name, quantity)
  team
}

// Each agreement's quantity, and how many are delivered and extra, with the newest first.
fn progress(team: Team) -> List<(Int, Int, Int)> {
  team.agreements().map(it => (it.quantity, it.delivered, it.extra))
}

test "a delivery moves pieces to the shelf, and a withdrawal frees the rest" {
  play(() => {
    team = team_with_plan()
    team.agree("Bowl", 5)
    at_first = team.newest_agreement()
    team.deliver(at_first, 2)
    expect team.counts("Bowl") == (6, 8, 3)
    expect team.deliver(at_first, 2) fails e and e.code == "changed_elsewhere"

    team.withdraw(team.newest_agreement())
    ended = team.newest_agreement()
    expect team.counts("Bowl") == (6, 8, 0)
      and (ended.quantity, ended.delivered, ended.withdrawn) == (5, 2, 3)
    expect team.deliver(ended, 1) fails e and e.message == "Nothing is left of that agreement."
  })
}

test "a delivery that the shelf can't count is refused, and nothing of it is saved" {
  play(() => {
    team = team_with_plan()
    _ = team.add_piece(PieceDetails { name: "Jug", existing: 9_998, can_make: 2 })
    team.agree("Jug", 2)
    seen = team.newest_agreement()
    expect team.deliver(seen, 2) fails e and e.message == "No more than 9,999 of a piece can exist."
    team.deliver(seen, 1)
    expect team.standing("Jug").piece.details.existing == 9_999
  })
}

test "a delivery is of at least 1, and extras can bring a piece to 9,999 but no further" {
  play(() => {
    team = team_agreed_to(5, "Bowl")
    before = (team.plan(), progress(team), team.events())
    call = Server.agreements.deliver(Seen.of(team.newest_agreement()), 9_995)
    for refused in ["0", "-1", "10000"] {
      expect team.ceramicist.post(call.path, call.body.replace(":9995", ":{refused}")).status()
        == 400
    }

    expect team.deliver(team.newest_agreement(), 9_996) fails e
      and e.message == "No more than 9,999 of a piece can exist."
    expect (team.plan(), progress(team), team.events()) == before
    expect team.ceramicist.post(call.path, call.body).status() == 200
    expect team.counts("Bowl") == (9_999, 0, 0) and progress(team) == [(5, 5, 9_990)]
  })
}

test "only the ceramicist delivers extras, and only against the agreement as it now is" {
  play(() => {
    team = team_agreed_to(5, "Bowl")
    at_first = team.newest_agreement()
    for other in [copy team.chef, copy team.manager, signed_in("admin")] {
      expect other.send(Server.agreements.deliver(Seen.of(at_first), 7)) fails e
        and e.kind is :forbidden
    }

    team.deliver(at_first, 3)
    expect team.deliver(at_first, 7) fails e and e.code == "changed_elsewhere"
    expect team.counts("Bowl") == (7, 7, 2)
    team.deliver(team.newest_agreement(), 2)
    expect team.newest_event().text == "Delivered 2 × Bowl" and progress(team) == [(5, 5, 0)]
    expect team.deliver(team.newest_agreement(), 1) fails e
      and e.message == "Nothing is left of that agreement."
  })
}

test "a delivery is counted once, even if the server crashes or its disk fails" {
  play(() => {
    team = team_with_plan()
    team.agree("Bowl", 5)
    same_call = team.ceramicist.with_header("idempotency-key", "first-crate")
    delivering = Server.agreements.deliver(Seen.of(team.newest_agreement()), 2)
    _ = simulate(() => same_call.post_call(delivering))
    same_call.send(delivering)
    expect team.counts("Bowl") == (6, 8, 3)
  })
}

test "when two ceramicists record the same crate at once, the second isn't taken for extras" {
  play(() => {
    team = team_agreed_to(5, "Bowl")
    potters = [copy team.ceramicist, invited("ole", :ceramicist).0]
    count = each(3, 7)
    delivering = Server.agreements.deliver(Seen.of(team.newest_agreement()), count)
    replies = simulate(only: [], () => tasks.map_index(2, i => potters[i].post_call(delivering)))
    expect replies.count(reply => reply.status() == 200) == 1
    expect team.counts("Bowl").0 == 4 + count
  })
}

// ## Extras

test "extras complete the agreement and reach the shelf, in one event that outlasts a restart" {
  play(() => {
    team = team_agreed_to(5, "Bowl")
    team.deliver(team.newest_agreement(), 7)
    kill()
    start([])
    expect team.counts("Bowl") == (11, 3, 0) and progress(team) == [(5, 5, 2)]
    expect team.events()[..2].map(it => summary(it))
      == [("Delivered 7 × Bowl, 2 of them extra", 12, 7), ("Agreed to make 5 × Bowl", 12, 12)]
    expect team.deliver(team.newest_agreement(), 1) fails e
      and e.message == "Nothing is left of that agreement."
  })
}

test "extras are those beyond what's left, after an earlier delivery" {
  play(() => {
    team = team_agreed_to(5, "Bowl")
    team.deliver(team.newest_agreement(), 3)
    expect summary(team.newest_event()) == ("Delivered 3 × Bowl", 12, 9)
      and progress(team) == [(5, 3, 0)]
    team.deliver(team.newest_agreement(), 4)
    expect summary(team.newest_event()) == ("Delivered 4 × Bowl, 2 of them extra", 9, 7)
    expect team.counts("Bowl") == (11, 3, 0) and progress(team) == [(5, 5, 2)]
  })
}

test "how many can be made stops at 0" {
  play(() => {
    team = team_agreed_to(1, "Plate")
    team.deliver(team.newest_agreement(), 3)
    expect team.counts("Plate") == (10, 0, 0) and team.figures() == (10, 0)
  })
}

test "extras don't count toward another agreement" {
  play(() => {
    team = team_agreed_to(5, "Cup")
    first = team.newest_agreement()
    team.agree("Cup", 4)
    team.deliver(first, 7)
    expect team.counts("Cup") == (7, 13, 4) and team.figures() == (11, 1)
    expect progress(team) == [(4, 0, 0), (5, 5, 2)]
  })
}

test "extras leave the room that another agreement needs, and that one can still be delivered" {
  play(() => {
    (other, count, room) = each((5, 7, 5), (4, 7, 4), (3, 7, 3), (2, 7, 3), (1, 30, 1))
    team = team_agreed_to(5, "Bowl")
    first = team.newest_agreement()
    team.agree("Bowl", other)
    team.deliver(first, count)
    expect team.counts("Bowl") == (4 + count, room, other)
    expect progress(team) == [(other, 0, 0), (5, 5, count - 5)]
    team.deliver(team.newest_agreement(), other)
    expect team.counts("Bowl") == (4 + count + other, room - other, 0)
  })
}

test "extras cover what lateness needs, and raise the margin" {
  play(() => {
    team = team_with_plan()
    team.set_allowance(10)
    team.agree("Cup", 5)
    expect team.standing("Cup").to_agree() == 4
    expect margin.margin_of(team.plan(), team.standing("Cup").piece) == 2
    team.deliver(team.newest_agreement(), 9)
    expect team.standing("Cup").to_agree() == 0
    expect margin.margin_of(team.plan(), team.standing("Cup").piece) == 60
    expect summary(team.newest_event()) == ("Delivered 9 × Cup, 4 of them extra", 16, 7)
  })
}

// ## Through the page

test "the ceramicist agrees, delivers some and withdraws the rest" with test_tabs {
  play(() => {
    tab = team_with_plan().ceramicist.open_tab("/commission")
    tab.click("Agree to make Bowl")
    expect tab.value("How many") == "5" and tab.texts(css("dialog dd")) == ["9", "4", "0", "10"]
    tab.type("Ready by (optional)", "2027-02-28")
    tab.click("Agree")
    expect tab.is_visible("That date has already passed.")
    tab.type("Ready by (optional)", "2027-04-01")
    tab.click("Agree")
    expect tab.is_visible("Agreed by signe on Mar 1, 2027, for Apr 1, 2027")

    tab.click("Deliver 5 × Bowl")
    tab.type("How many have arrived", "2")
    tab.click("Record the delivery")
    expect tab.is_visible("2 of 5 delivered")
      and commission_row(tab, "Bowl") == ["9", "6", "3", "3", "0", "0"]
    tab.click("Withdraw 3 × Bowl")
    tab.click("Withdraw")
    expect tab.is_visible("2 delivered, 3 withdrawn")
      and commission_row(tab, "Bowl") == ["9", "6", "3", "0", "3", "0"]
  })
}

test "an agreement gives its extras on Commission, on paper and on its piece's screen"
    with test_tabs {
  play(() => {
    team = team_agreed_to(2, "Cup")
    team.deliver(team.newest_agreement(), 2)
    team.agree("Cup", 5)
    second = team.newest_agreement()
    team.agree("Cup", 4)
    team.deliver(second, 7)
    kill()
    start([])
    expected: List<Text> = [
      "4 × Cup",
      "0 of 4 delivered",
      "5 × Cup",
      "All delivered, and 2 extra",
      "2 × Cup",
      "All delivered",
    ]

    tab = team.chef.open_tab("/pieces/{second.piece_id}")
    expect agreements_shown(tab) == expected
    tab.visit("/history")
    expect tab.texts(css(".deed"))[0] == "Delivered 7 × Cup, 2 of them extra"
    tab.visit("/commission")
    expect agreements_shown(tab) == expected
    tab.set_printing(true)
    expect tab.is_visible("All delivered, and 2 extra")
  })
}

const arrived = "How many have arrived"

fn delivering_5_bowls(team: Team) -> BrowserTab {
  tab = team.ceramicist.open_tab("/commission")
  tab.click("Deliver 5 × Bowl")
  tab
}

test "the form starts at what's left, and says how many of a larger number would be extra"
    with test_tabs {
  play(() => {
    team = team_agreed_to(5, "Bowl")
    tab = delivering_5_bowls(team)
    expect tab.value(arrived) == "5" and not tab.has_text(css("dialog"), "extra")
    for no_extras in ["5", "4", "0", "-7", "7.5", ""] {
      tab.type(arrived, "6")
      expect warnings(tab, within: "dialog")
        == ["1 would be extra, as this agreement has 5 left to deliver."]
      tab.type(arrived, no_extras)
      expect warnings(tab, within: "dialog") == []
    }

    tab.type(arrived, "70")
    tab.click("Cancel")
    tab.click("Deliver 5 × Bowl")
    expect tab.value(arrived) == "5" and warnings(tab, within: "dialog") == []

    tab.type(arrived, "7")
    expect warnings(tab, within: "dialog")
      == ["2 would be extra, as this agreement has 5 left to deliver."]
    tab.click("Record the delivery")
    expect agreements_shown(tab) == ["5 × Bowl", "All delivered, and 2 extra"]
    expect team.counts("Bowl") == (11, 3, 0) and tab.count(css("dialog, .agreements button")) == 0
  })
}

test "the form says why too few or too many are refused" with test_tabs {
  play(() => {
    team = team_agreed_to(5, "Bowl")
    tab = delivering_5_bowls(team)
    for (count, reason) in [
      ("0", "Enter a number from 1 to 9,999."),
      ("9996", "No more than 9,999 of a piece can exist."),
    ] {
      tab.type(arrived, count)
      tab.click("Record the delivery")
      expect tab.is_visible(reason) and team.counts("Bowl") == (4, 10, 5)
    }

    tab.type(arrived, "9995")
    tab.click("Record the delivery")
    expect agreements_shown(tab) == ["5 × Bowl", "All delivered, and 9990 extra"]
  })
}

test "a delivery in another tab stops this one once, and the extras are counted afresh"
    with test_tabs {
  play(() => {
    team = team_agreed_to(5, "Bowl")
    (untouched, tab) = (delivering_5_bowls(team), delivering_5_bowls(team))
    tab.type(arrived, "7")
    team.deliver(team.newest_agreement(), 3)
    expect becomes_true(15s, () => untouched.value(arrived) == "2")
      and warnings(untouched, within: "dialog") == []
    expect becomes_true(15s, () => {
      warnings(tab, within: "dialog")
        == ["5 would be extra, as this agreement has 2 left to deliver."]
    })

    tab.click("Record the delivery")
    expect tab.has_text(css("dialog"), "has changed") and team.counts("Bowl") == (7, 7, 2)
    tab.click("Record the delivery")
    expect team.counts("Bowl") == (14, 0, 0) and progress(team) == [(5, 5, 5)]
  })
}

// ## When the date passes after the agreement was seen

// It's 23:50 in Denmark, and five bowls are due that day.
fn team_before_midnight() -> Team {
  team = team_with_plan()
  wait(13h + 50m)
  team.agree("Bowl", 5, ready_by: march(1))
  team
}

test "an agreement that becomes overdue while Commission is open is delivered at the first press"
    with test_tabs {
  play(() => {
    team = team_before_midnight()
    tab = team.ceramicist.open_tab("/commission")
    wait(20m)
    tab.click("Deliver 5 × Bowl")
    tab.click("Record the delivery")
    expect team.counts("Bowl") == (9, 5, 0) and tab.texts(css(".stats dd"))[0] == "7"
  })
}

test "an agreement that becomes overdue while Commission is open is withdrawn at the first press"
    with test_tabs {
  play(() => {
    team = team_before_midnight()
    tab = team.ceramicist.open_tab("/commission")
    wait(20m)
    tab.click("Withdraw 5 × Bowl")
    tab.click("Withdraw")
    expect team.counts("Bowl") == (4, 10, 0) and tab.is_visible("0 delivered, 5 withdrawn")
  })
}

test "a delivery after midnight is still refused if some were delivered in another tab"
    with test_tabs {
  play(() => {
    team = team_before_midnight()
    tab = team.ceramicist.open_tab("/commission")
    tab.click("Deliver 5 × Bowl")
    wait(20m)
    team.deliver(team.newest_agreement(), 3)
    wait(each(0s, 5s))
    tab.type("How many have arrived", "5")
    tab.click("Record the delivery")
    expect tab.has_text(css("dialog"), "has changed") and team.counts("Bowl") == (7, 7, 2)
  })
}

// The page has a check of its own, for a change that reaches it after the button was drawn.
test "on either screen, the first press goes through after the page has heard that it's overdue"
    with test_tabs {
  set_time_limit(2m)
  play(() => {
    team = team_before_midnight()
    tab = team.ceramicist.open_tab(each("/commission", team.address_of("Bowl")))
    (opening, confirming, outcome) = each(
      ("Deliver 5 × Bowl", "Record the delivery", (9, 5, 0)),
      ("Withdraw 5 × Bowl", "Withdraw", (4, 10, 0)),
    )

    is_open_at_midnight = each(true, false)
    if is_open_at_midnight { tab.click(opening) }
    wait(11m)
    team.set_washing(20)  // Any save makes the page ask again.
    expect becomes_true(15s, () => tab.count(css(".agreements .badge.danger")) == 1)
    wait(1s)
    if not is_open_at_midnight { tab.click(opening) }
    tab.click(confirming)
    expect team.counts("Bowl") == outcome
  })
}
