// The three of them at work on the small plan, in any order and at the same time. The proofs are
// about one mutation at a time, so these look at what has to hold from one to the next.
import calls { Seen }
import tasks
import server/scenarios { kill, start }
import ../share/commission
import ../share/ideas
import ../share/model { Plan }
import ./agreements
import ./main { play }
import ./studio
import ./suggestions
import ./team { Pick, Team, team_with_plan }

with scenarios

// Each event takes up the commission where the one before left it, and the newest has today's.
fn check_history(team: Team) {
  events = team.events()
  expect events[0].commission_after == commission.totals_of(team.plan()).commission
  for older in 1..events.size {
    expect events[older - 1].commission_before == events[older].commission_after
  }
}

type Step =
  | agree(piece: Pick)
  | deliver(agreement: Pick)
  | deliver_with_extras(agreement: Pick)
  | withdraw(agreement: Pick)
  | move_to_end(course: Pick)
  | set_washing(tens: Pick)
  | set_allowance(half_hours: Pick)
  | apply_idea(idea: Pick)
  | accept_idea(idea: Pick)
  | crash

type Steps = List<Step> where it.size <= 12

test "the history and the agreements add up, whatever order things are done in" (steps: Steps) {
  set_time_limit(2m)
  play(() => {
    team = team_with_plan()
    team.agree("Bowl", 2)
    var agreed = 2, delivered = 0, withdrawn = 0, extra = 0, room_used_by_extras = 0
    for step in steps {
      plan = team.plan()
      open = team.agreements().filter(it => it.outstanding > 0)
      match step {
        :agree(pick) => {
          piece = plan.pieces[pick]
          quantity = min(3, piece.details.can_make - piece.agreed)
          if quantity > 0 { team.agree(piece.details.name, quantity) }
          agreed += quantity
        }
        :deliver(pick) => if not open.is_empty() {
          team.deliver(open[pick % open.size], 1)
          delivered += 1
        }
        :deliver_with_extras(pick) => if not open.is_empty() {
          agreement = open[pick % open.size]
          piece = plan.piece(agreement.piece_id) else panic("no such piece")
          team.deliver(agreement, agreement.outstanding + 6)
          delivered += agreement.outstanding
          extra += 6
          room_used_by_extras += min(6, piece.details.can_make - piece.agreed)
        }
        :withdraw(pick) => if not open.is_empty() {
          team.withdraw(open[pick % open.size])
          withdrawn += open[pick % open.size].outstanding
        }
        :move_to_end(pick) => team.move_course(plan.courses[pick].id, none)
        :set_washing(tens) => team.set_washing(10 * tens)
        :set_allowance(half_hours) => team.set_allowance(30 * half_hours)
        :apply_idea(pick) => take_up_idea(team, plan, pick, is_suggested: false)
        :accept_idea(pick) => take_up_idea(team, plan, pick, is_suggested: true)
        :crash => {
          kill()
          start([])
        }
      }

      // The plan began with 11 pieces on the shelf, and 31 more that could be made.
      pieces = team.plan().pieces
      expect pieces.sum(it => it.details.existing) == 11 + delivered + extra
      expect pieces.sum(it => it.details.can_make) == 31 - delivered - room_used_by_extras
      expect pieces.sum(it => it.agreed) == agreed - delivered - withdrawn
      expect team.agreements().sum(it => it.quantity) == agreed
      expect team.agreements().sum(it => it.extra) == extra
      check_history(team)
    }
  })
}

// Saving an idea has to do to the plan what it said on the page.
fn take_up_idea(team: Team, plan: Plan, pick: Int, is_suggested: Bool) {
  offered = ideas.offered(plan)
  if offered.is_empty() { return }
  idea = offered[pick % offered.size]
  owner = team.owner_of(idea.change)
  if is_suggested {
    team.ceramicist.send(Server.suggestions.suggest([idea.change], ""))
    expect team.plan() == plan
    owner.send(team.accepting(team.oldest_suggestion().id))
  } else {
    owner.send(team.applying([idea.change]))
  }

  (before, after) = (commission.totals_of(plan), commission.totals_of(team.plan()))
  expect after.commission == before.commission - idea.fewer
  expect after.out_of_reach == before.out_of_reach - idea.rescued
}

// Each of the three changes moves the commission, so only an Apply that comes first is as shown.
test "when all three save at once, a later Apply has to look again, and the history has them in turn" {
  play(() => {
    team = team_with_plan()
    team.agree("Bowl", 5)
    (reuse, stagger) = (team.berries_on("Bowl"), team.corner_at(18, 45))
    (reusing, staggering) = (team.applying([reuse]), team.applying([stagger]))
    agreement = Seen.of(team.newest_agreement())
    replies = simulate(only: [], () => tasks.map_index(3, i => match i {
      0 => team.chef.post_call(reusing)
      1 => team.manager.post_call(staggering)
      else => team.ceramicist.post_call(Server.agreements.deliver(agreement, 2))
    }))

    events = team.events()
    first = events[replies.count(reply => reply.status() == 200) - 1].text
    expect replies.map(reply => reply.status()) == match first {
      "Applied: Serve Berries on Bowl" => [200, 400, 200]
      "Applied: Move Corner from 18:30 to 18:45" => [400, 200, 200]
      else => [400, 400, 200]
    }

    expect replies.all(reply => reply.status() == 200 or reply.body.contains("Look again"))
    if replies[0].status() == 400 { team.chef.send(team.applying([reuse])) }
    if replies[1].status() == 400 { team.manager.send(team.applying([stagger])) }
    expect not reuse.fits(team.plan()) and not stagger.fits(team.plan())
    expect team.standing("Bowl").piece.details.existing == 6
    check_history(team)
  })
}

test "when a piece is removed just as a course is put on it, only one of those happens" {
  play(() => {
    team = team_with_plan()
    jug = team.add_piece(model.PieceDetails { name: "Jug", existing: 0, can_make: 0 })
    (reusing, seen) = (team.applying([team.berries_on("Jug")]), Seen.of(team.standing("Jug").piece))
    replies = simulate(only: [], () => tasks.map_index(2, i => match i {
      0 => team.chef.post_call(reusing)
      else => team.ceramicist.post_call(Server.studio.remove_piece(seen))
    }))

    is_served = replies[0].status() == 200
    expect replies[if is_served { 1 } else { 0 }].status() == 400
      and replies.any(it => it.status() == 200)
    expect (team.plan().courses[2].details.piece_id == jug) == is_served
    expect (team.plan().piece(jug) is not none) == is_served
  })
}
