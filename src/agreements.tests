import calls { Edit }
import tasks
import server/scenarios { kill, start, wait }
import ../share/model { CourseDetails }
import ./main { play }
import ./menu
import ./people { invited }
import ./team { Team, team_with_plan }

with scenarios

// How many bowls exist, can be made and are agreed.
fn bowls(team: Team) -> (Int, Int, Int) {
  piece = team.standing("Bowl").piece
  (piece.details.existing, piece.details.can_make, piece.agreed)
}

pub fn march(day: Int) -> time.Date {
  time.Date.parse("2027-03-{day.zero_pad(2)}") else panic("no such day")
}

test "no change to the menu alters what the ceramicist has agreed to make" {
  play(() => {
    team = team_with_plan()
    team.agree("Bowl", 5)
    agreed = team.newest_agreement()
    broth = copy team.plan().courses[0]
    shared = CourseDetails { ..broth.details, portion: :per_table }
    _ = team.chef.send(Server.menu.change_course(broth.id, Edit.of(broth.details, shared)))
    expect team.standing("Bowl").needed == 2 and team.standing("Bowl").commission() == 5

    for course in team.plan().courses { team.chef.send(Server.menu.remove_course(Seen.of(course))) }
    kill()
    start([])
    expect team.newest_agreement() == agreed and bowls(team) == (4, 10, 5)
    expect team.chef.send(Server.agreements.withdraw(Seen.of(agreed))) fails e
      and e.kind is :forbidden
  })
}

test "a delivery moves pieces to the shelf, and a withdrawal frees the rest" {
  play(() => {
    team = team_with_plan()
    team.agree("Bowl", 5)
    at_first = Seen.of(team.newest_agreement())
    expect team.ceramicist.send(Server.agreements.deliver(at_first, 6)) fails e
      and e.message == "This agreement has only 5 left to deliver."
    team.ceramicist.send(Server.agreements.deliver(at_first, 2))
    expect bowls(team) == (6, 8, 3)
    expect team.ceramicist.send(Server.agreements.deliver(at_first, 2)) fails e
      and e.code == "changed_elsewhere"

    team.ceramicist.send(Server.agreements.withdraw(Seen.of(team.newest_agreement())))
    ended = team.newest_agreement()
    expect bowls(team) == (6, 8, 0)
      and (ended.quantity, ended.delivered, ended.withdrawn) == (5, 2, 3)
    expect team.ceramicist.send(Server.agreements.deliver(Seen.of(ended), 1)) fails e
      and e.message == "Nothing is left of that agreement."
  })
}

test "the ceramicist can agree to all that they can make, and no more" {
  play(() => {
    team = team_with_plan()
    team.agree("Bowl", 7)
    expect team.agree("Bowl", 4) fails e and e.message.starts_with("You can make 3 more.")
    team.agree("Bowl", 3)
  })
}

test "an agreement is refused if the chef has changed what's needed since it was seen" {
  play(() => {
    team = team_with_plan()
    seen = Seen.of(team.standing("Bowl"))
    team.chef.send(Server.menu.remove_course(Seen.of(team.plan().courses[0])))
    expect team.ceramicist.send(Server.agreements.agree(seen, 5, none)) fails e
      and e.message.contains("Look again before you agree")
  })
}

test "a date passes at midnight in Denmark" {
  play(() => {
    team = team_with_plan()
    wait(13h + 50m)  // It's 23:50 there.
    team.agree("Bowl", 1, ready_by: march(1))
    expect not team.newest_agreement().is_overdue
    wait(20m)
    expect team.newest_agreement().is_overdue
    expect team.agree("Bowl", 1, ready_by: march(1)) fails e
      and e.message == "That date has already passed."
  })
}

test "when two ceramicists agree to the same shortfall at once, it's agreed once" {
  play(() => {
    simulate(only: [], () => {
      team = team_with_plan()
      potters = [copy team.ceramicist, invited("ole", :ceramicist).0]
      agreeing = Server.agreements.agree(Seen.of(team.standing("Bowl")), 5, none)
      replies = tasks.map_index(potters.size, i => potters[i].post_call(agreeing))
      expect replies.count(reply => reply.status() == 200) == 1 and bowls(team) == (4, 10, 5)
    })
  })
}

test "a delivery is counted once, even if the server crashes or its disk fails" {
  play(() => {
    team = team_with_plan()
    team.agree("Bowl", 5)
    same_call = team.ceramicist.with_header("idempotency-key", "first-crate")
    delivering = Server.agreements.deliver(Seen.of(team.newest_agreement()), 2)
    _ = simulate(() => same_call.post_call(delivering))
    same_call.send(delivering)
    expect bowls(team) == (6, 8, 3)
  })
}
