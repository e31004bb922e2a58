// Agreeing to make pieces, and how Commission lists that. deliveries.tests has how an agreement
// ends.
import calls { Edit }
import tasks
import test_tabs { css }
import server/scenarios { becomes_true, kill, start, wait }
import ../share/model { CourseDetails }
import ./main { play }
import ./menu
import ./people { invited }
import ./reading { agreements_shown, commission_row }
import ./team { march, team_with_plan }

with scenarios

test "no change to the menu alters what the ceramicist has agreed to make" {
  play(() => {
    team = team_with_plan()
    team.agree("Bowl", 5)
    agreed = team.newest_agreement()
    broth = copy team.plan().courses[0]
    shared = CourseDetails { ..broth.details, portion: :per_table }
    _ = team.chef.send(Server.menu.change_course(broth.id, Edit.of(broth.details, shared)))
    expect team.standing("Bowl").needed == 2 and team.standing("Bowl").commission() == 5

    for course in team.plan().courses { team.chef.send(Server.menu.remove_course(Seen.of(course))) }
    kill()
    start([])
    expect team.newest_agreement() == agreed and team.counts("Bowl") == (4, 10, 5)
    expect team.chef.send(Server.agreements.withdraw(Seen.of(agreed))) fails e
      and e.kind is :forbidden
  })
}

test "the ceramicist can agree to all that they can make, and no more" {
  play(() => {
    team = team_with_plan()
    team.agree("Bowl", 7)
    expect team.agree("Bowl", 4) fails e and e.message.starts_with("You can make 3 more.")
    team.agree("Bowl", 3)
  })
}

test "an agreement is refused if the chef has changed what's needed since it was seen" {
  play(() => {
    team = team_with_plan()
    seen = Seen.of(team.standing("Bowl"))
    team.remove_course("Broth")
    expect team.ceramicist.send(Server.agreements.agree(seen, 5, none)) fails e
      and e.message.contains("Look again before you agree")
  })
}

test "a date passes at midnight in Denmark" {
  play(() => {
    team = team_with_plan()
    wait(13h + 50m)  // It's 23:50 there.
    team.agree("Bowl", 1, ready_by: march(1))
    expect not team.manager.send(Server.agreements.list())[0].is_overdue
    wait(20m)
    expect team.manager.send(Server.agreements.list())[0].is_overdue
    expect team.agree("Bowl", 1, ready_by: march(1)) fails e
      and e.message == "That date has already passed."
  })
}

test "when two ceramicists agree to the same shortfall at once, it's agreed once" {
  play(() => {
    simulate(only: [], () => {
      team = team_with_plan()
      potters = [copy team.ceramicist, invited("ole", :ceramicist).0]
      agreeing = Server.agreements.agree(Seen.of(team.standing("Bowl")), 5, none)
      replies = tasks.map_index(potters.size, i => potters[i].post_call(agreeing))
      expect replies.count(reply => reply.status() == 200) == 1
        and team.counts("Bowl") == (4, 10, 5)
    })
  })
}

// ## Through the page

test "the commission shows what's needed, what's agreed and what can't be made" with test_tabs {
  play(() => {
    team = team_with_plan()
    team.agree("Bowl", 2)
    team.agree("Cup", 8)
    tab = team.chef.open_tab("/commission")
    expect commission_row(tab, "Bowl") == ["9", "4", "5", "2", "3", "0"]
    expect commission_row(tab, "Plate") == ["9", "7", "2", "0", "1", "1"]
    expect commission_row(tab, "Cup") == ["5", "0", "8", "8 (3 spare)", "0", "0"]
    expect tab.texts(css(".stats dd")) == ["15", "10", "4", "1"]
    expect tab.texts(css(".terms")) == ["8 × Cup", "2 × Bowl"]
    expect tab.count(css("tbody button, .agreements button")) == 0
  })
}

test "the ceramicist agrees from a piece's own screen" with test_tabs {
  play(() => {
    team = team_with_plan()
    tab = team.ceramicist.open_tab(team.address_of("Cup"))
    tab.click("Agree to make Cup")
    tab.click("Agree")
    expect tab.texts(css(".terms")) == ["5 × Cup"]
    expect team.plan().pieces.map(piece => Int(piece.agreed)) == [0, 0, 5]
  })
}

test "the ceramicist is stopped once if the need changes while they're agreeing" with test_tabs {
  play(() => {
    team = team_with_plan()
    tab = team.ceramicist.open_tab("/commission")
    tab.click("Agree to make Bowl")
    tab.type("How many", "6")
    team.remove_course("Broth")
    expect becomes_true(15s, () => tab.texts(css("dialog dd"))[0] == "0")
    tab.click("Agree")
    expect tab.has_text(css("dialog"), "has changed") and team.counts("Bowl") == (4, 10, 0)
    tab.click("Agree")
    expect team.counts("Bowl") == (4, 10, 6)
  })
}

test "only an agreement that's still open is overdue, and it takes up room" with test_tabs {
  play(() => {
    team = team_with_plan()
    team.agree("Bowl", 3, ready_by: march(1))
    team.agree("Cup", 5, ready_by: march(1))
    team.deliver(team.newest_agreement(), 5)
    wait(15h)
    tab = team.ceramicist.open_tab("/commission")
    expect tab.texts(css(".agreements .badge")) == ["Overdue", "0 of 3 delivered", "All delivered"]
    tab.click("Agree to make Bowl")
    expect tab.value("How many") == "2" and tab.texts(css("dialog dd")) == ["9", "4", "3", "7"]
  })
}

test "an agreement goes by its piece's name, and by the one it was agreed under once that's removed"
    with test_tabs {
  play(() => {
    team = team_with_plan()
    team.agree("Bowl", 5)
    tab = team.ceramicist.open_tab("/pieces")
    tab.click("Edit Bowl")
    tab.type("Name", "Skål")
    tab.click("Save")
    tab.click("Commission")
    expect agreements_shown(tab) == ["5 × Skål", "0 of 5 delivered"]
    tab.click("Deliver 5 × Skål")
    tab.click("Record the delivery")
    expect team.newest_event().text == "Delivered 5 × Skål"

    team.remove_course("Broth")
    tab.visit("/pieces")
    tab.click("Remove Skål")
    tab.click("Remove it")
    tab.click("Commission")
    expect agreements_shown(tab) == ["5 × Bowl", "All delivered"]
  })
}
