// Delivering and withdrawing an agreement whose date passes after it was seen.
import test_tabs { css }
import server/scenarios { becomes_true, wait }
import ./main { play }
import ./team { march, Team, team_with_plan }

with scenarios, test_tabs

// It's 23:50 in Denmark, and five bowls are due that day.
fn team_before_midnight() -> Team {
  team = team_with_plan()
  wait(13h + 50m)
  team.agree("Bowl", 5, ready_by: march(1))
  team
}

test "an agreement that becomes overdue while Commission is open is delivered at the first press" {
  play(() => {
    team = team_before_midnight()
    tab = team.ceramicist.open_tab("/commission")
    wait(20m)
    tab.click("Deliver 5 × Bowl")
    tab.click("Record the delivery")
    expect team.counts("Bowl") == (9, 5, 0) and tab.texts(css(".stats dd"))[0] == "7"
  })
}

test "an agreement that becomes overdue while Commission is open is withdrawn at the first press" {
  play(() => {
    team = team_before_midnight()
    tab = team.ceramicist.open_tab("/commission")
    wait(20m)
    tab.click("Withdraw 5 × Bowl")
    tab.click("Withdraw")
    expect team.counts("Bowl") == (4, 10, 0) and tab.is_visible("0 delivered, 5 withdrawn")
  })
}

test "a delivery after midnight is still refused if some were delivered in another tab" {
  play(() => {
    team = team_before_midnight()
    tab = team.ceramicist.open_tab("/commission")
    tab.click("Deliver 5 × Bowl")
    wait(20m)
    team.deliver(team.newest_agreement(), 3)
    wait(each(0s, 5s))
    tab.type("How many have arrived", "5")
    tab.click("Record the delivery")
    expect tab.has_text(css("dialog"), "has changed") and team.counts("Bowl") == (7, 7, 2)
  })
}

// The page has a check of its own, for a change that reaches it after the button was drawn.
test "on either screen, the first press goes through after the page has heard that it's overdue" {
  set_time_limit(2m)
  play(() => {
    team = team_before_midnight()
    tab = team.ceramicist.open_tab(each("/commission", team.address_of("Bowl")))
    (opening, confirming, outcome) = each(
      ("Deliver 5 × Bowl", "Record the delivery", (9, 5, 0)),
      ("Withdraw 5 × Bowl", "Withdraw", (4, 10, 0)),
    )

    is_open_at_midnight = each(true, false)
    if is_open_at_midnight { tab.click(opening) }
    wait(11m)
    team.set_washing(20)  // Any save makes the page ask again.
    expect becomes_true(15s, () => tab.count(css(".agreements .badge.danger")) == 1)
    wait(1s)
    if not is_open_at_midnight { tab.click(opening) }
    tab.click(confirming)
    expect team.counts("Bowl") == outcome
  })
}
