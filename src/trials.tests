// What the server saves when changes are applied, and what it refuses.
import server/scenarios
import ./main { play }
import ./team { team_with_plan }

with scenarios

test "each person applies changes to their own part, and a mixed batch saves nothing" {
  play(() => {
    team = team_with_plan()
    (before, reuse, stagger) = (team.plan(), team.berries_on("Bowl"), team.corner_at(18, 45))
    for person in [copy team.chef, copy team.manager, copy team.ceramicist] {
      expect person.send(team.applying([reuse, stagger])) fails e and e.kind is :forbidden
    }

    expect team.plan() == before
    team.chef.send(team.applying([reuse]))
    team.manager.send(team.applying([stagger, :wash(15, 10)]))
    expect team.plan() == trial.applied(before, [reuse, stagger, :wash(15, 10)])
  })
}

test "nothing is applied if one of the changes is out of date, repeated or empty" {
  play(() => {
    team = team_with_plan()
    team.set_washing(20)
    (before, stagger) = (team.plan(), team.corner_at(18, 45))
    expect team.manager.send(team.applying([stagger, :wash(15, 10)])) fails e
      and e.message
        == "The plan has changed, so this no longer applies: Wash in 10 minutes, not 15."
    expect team.manager.send(team.applying([stagger, team.corner_at(19, 0)])) fails e
      and e.message.starts_with("Two of those changes")
    expect team.manager.send(team.applying([])) fails e
      and e.message == "That wouldn't change anything."
    expect team.plan() == before
  })
}
