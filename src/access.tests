import calls { Edit, Seen }
import server/access_test { Customer }
import server/scenarios { anonymous }
import server/two_worlds
import ../share/clock
import ../share/model { CourseDetails, Party, PartyDetails, PieceDetails }
import ./account { signed_in }
import ./dining_room
import ./main { play }
import ./menu
import ./people { invited }
import ./studio
import ./suggestions
import ./team { new_team, Team }

// This finds each export by itself, and fails if a role can use one that isn't for it. Everyone
// works on the same plan, so every route is shared.
test "each route refuses the roles that it isn't for" with scenarios {
  set_time_limit(5m)
  access_test.run(play, set_up_users, [:shared("/*")])
}

// This plays a scene twice, changing only an address, and fails if any route then sends an outsider
// something different. A viewer is refused before most mutations read anything, so the outsiders
// include one of each role, who use their own routes.
test "only an admin can tell what someone's email address is" with scenarios {
  set_time_limit(5m)
  two_worlds.run(play, worlds => {
    (admin, (bo, _), team) = (signed_in("admin"), invited("bo"), new_team())
    _ = worlds.secretly_either(
      owner: admin,
      outsiders: [bo, anonymous(), copy team.chef, copy team.manager, copy team.ceramicist],
      () => admin.post_call(Server.people.invite("Ann", "ann@example.com", :viewer)),
      () => admin.post_call(Server.people.invite("Ann", "amy@example.com", :viewer)),
    )
    use_each_route(team, "Ann")
    team.move_course(team.plan().courses[1].id, team.plan().courses[0].id)
  })
}

const shared_queries =
  "/_calls/planning/* /_calls/history/* /_calls/agreements/list /_calls/suggestions/waiting"

const menu_calls = "/_calls/menu/*"
const trial_calls = "/_calls/trials/* /_calls/suggestions/accept /_calls/suggestions/decline"
const room_calls = "/_calls/dining_room/*"
const studio_calls = "/_calls/studio/* /_calls/agreements/* except /_calls/agreements/list"

// This is called for each of two users, on one server.
fn set_up_users(name: Str) -> Customer {
  (viewer, signed_out, admin) = (invited(name).0, invited("old-{name}").0, signed_in("admin"))
  expect signed_out.post("/_calls/sign_out", "").status() == 204
  (ceramicist, _) = invited("ceramicist-{name}", :ceramicist)
  (chef, _) = invited("chef-{name}", :chef)
  (manager, _) = invited("manager-{name}", :manager)
  (leaver, leaver_id) = invited("left-{name}", :ceramicist)

  // A leaver may use whatever is shared, which here is everything. So one is listed as refused too.
  (disabled, disabled_id) = invited("disabled-{name}", :ceramicist)
  admin.send(Server.people.set_disabled(disabled_id, true))
  use_each_route(Team { chef, manager, ceramicist }, name)
  Customer {
    people: [copy ceramicist, copy chef, copy manager, copy viewer],
    staff: [copy admin],
    staff_only: ["/_calls/people/*"],
    refused: [
      (signed_out, "/_calls/account/me {shared_queries}"),
      (disabled, "/_calls/account/me /_calls/suggestions/* {shared_queries} {studio_calls}"),
      (viewer, "{trial_calls} {menu_calls} {room_calls} {studio_calls}"),
      (copy admin, "{trial_calls} {menu_calls} {room_calls} {studio_calls}"),
      (manager, "{menu_calls} {studio_calls}"),
      (chef, "{room_calls} {studio_calls}"),
      (ceramicist, "{trial_calls} {menu_calls} {room_calls}"),
    ],
    leavers: [(leaver, admin.new_call(Server.people.set_disabled(leaver_id, true)))],
  }
}

// Sends the calls that the test can't make up, since their arguments have to agree with saved rows.
fn use_each_route(team: Team, name: Str) {
  piece_id = team.add_piece(PieceDetails { name: "Bowl {name}", existing: 4, can_make: 90 })
  soup = CourseDetails { name: "Soup", piece_id }
  (first, second) =
    (team.chef.send(Server.menu.add_course(soup)), team.chef.send(Server.menu.add_course(soup)))
  _ = team.chef.send(Server.menu.change_course(first, Edit.of(soup, soup)))

  window = PartyDetails { name: "Window", seated: clock.at(18, 0) }
  party_id = team.manager.send(Server.dining_room.add_party(window))
  _ = team.manager.send(Server.dining_room.change_party(party_id, Edit.of(window, window)))
  team.set_allowance(0)
  washing = team.plan().washing
  team.manager.send(team.applying([
    :seat(party_id, window.seated, clock.at(19, 0)),
    :wash(washing, washing + 1),
    :allow(0, 5),
  ]))
  cup_id = team.add_piece(PieceDetails { name: "Cup {name}", existing: 4, can_make: 90 })
  team.chef.send(team.applying([:serve(second, piece_id, cup_id)]))
  bar = Party { id: team.manager.send(Server.dining_room.add_party(window)), details: window }
  team.manager.send(Server.dining_room.remove_party(Seen.of(bar)))
  team.chef.send(Server.suggestions.suggest([:seat(party_id, clock.at(19, 0), window.seated)], ""))
  team.chef.send(Server.suggestions.suggest([:wash(washing + 1, washing + 2), :allow(5, 10)], ""))
  waiting = team.manager.send(Server.suggestions.waiting())
  team.manager.send(team.accepting(waiting[waiting.size - 1].id))

  bowl = team.standing("Bowl {name}").piece.details
  _ = team.ceramicist.send(Server.studio.change_piece(piece_id, Edit.of(bowl, bowl)))
  _ = team.add_piece(PieceDetails { name: "Jug {name}", existing: 0, can_make: 0 })
  team.ceramicist.send(Server.studio.remove_piece(Seen.of(team.standing("Jug {name}").piece)))
  team.agree("Bowl {name}", 20)
  team.deliver(team.newest_agreement(), 1)
  team.withdraw(team.newest_agreement())
}
