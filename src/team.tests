// The people and the small plan that most scenes begin with, and what scenes do and ask through
// the server.
import calls { Edit, ExportCall, Seen }
import time
import server/scenarios { TestClient }
import ../share/clock
import ../share/commission { Standing }
import ../share/effect { Effect }
import ../share/example
import ../share/model { Allowance, CourseDetails, Party, PartyDetails, PieceDetails, Plan }
import ../share/trial { Change }
import ./agreements { Agreement }
import ./dining_room
import ./history { Event }
import ./menu
import ./people { invited }
import ./planning
import ./studio
import ./suggestions { Suggestion }
import ./trials

pub data Team { chef: TestClient, manager: TestClient, ceramicist: TestClient }

pub fn new_team() -> Team {
  Team {
    chef: invited("mads", :chef).0,
    manager: invited("freja", :manager).0,
    ceramicist: invited("signe", :ceramicist).0,
  }
}

// Counted from when a party is seated, the broth is plated at 5 minutes, served at 10 and cleared
// at 25. The cod is plated at 26, served at 30 and cleared at 50, and the berries at 57, 60 and 70.
// Washing takes 15 minutes, so the Window's pieces and the Corner's overlap like this:
//   9 bowls from 18:35 to 18:40, 9 plates from 18:56 to 19:05, and no cups (19:25 against 19:27).
pub fn team_with_plan() -> Team {
  team = new_team()
  bowl = team.add_piece(PieceDetails { name: "Bowl", existing: 4, can_make: 10 })
  plate = team.add_piece(PieceDetails { name: "Plate", existing: 7, can_make: 1, glaze: :rust })
  cup = team.add_piece(PieceDetails { name: "Cup", existing: 0, can_make: 20, glaze: :oat })
  team.add_course(CourseDetails {
    name: "Broth",
    piece_id: bowl,
    pause: 10,
    plating: 5,
    eating: 15,
  })

  team.add_course(CourseDetails { name: "Cod", piece_id: plate, pause: 5, plating: 4, eating: 20 })
  team.add_course(CourseDetails {
    name: "Berries",
    piece_id: cup,
    pause: 10,
    plating: 3,
    eating: 10,
  })

  team.add_party(PartyDetails { name: "Window", seated: clock.at(18, 0), guests: 4 })
  team.add_party(PartyDetails { name: "Corner", seated: clock.at(18, 30), guests: 5 })
  team.add_party(PartyDetails { name: "Bar", seated: clock.at(19, 30), guests: 2 })
  team
}

// One of the small plan's three pieces, courses or parties, for a test that draws its steps.
pub type Pick = Int where 0 <= it <= 2

pub fn team_with_example() -> Team { team_with(example.plan()) }

// Enters a plan as the three of them would.
pub fn team_with(wanted: Plan) -> Team {
  team = new_team()
  ids = Map.of(wanted.pieces, piece => (piece.id, team.add_piece(piece.details)))
  for course in wanted.courses {
    team.add_course(CourseDetails {
      ..course.details,
      piece_id: ids.get(course.details.piece_id else ""),
    })
  }

  for party in wanted.parties { team.add_party(party.details) }
  team.set_washing(wanted.washing)
  team.set_allowance(wanted.allowance)
  for piece in wanted.pieces {
    if piece.agreed > 0 { team.agree(piece.details.name, piece.agreed) }
  }

  team
}

// ## Reading the plan

pub fn Team.plan(self) -> Plan { @manager.send(Server.planning.current()) }

pub fn Team.party(self, name: Str) -> Party {
  @plan().parties.first_where(it => it.details.name == name) else panic("no such party")
}

pub fn Team.standing(self, piece_name: Str) -> Standing {
  commission.standings(@plan()).first_where(it => it.piece.details.name == piece_name)
    else panic("no such piece")
}

// How many of each piece are needed.
pub fn Team.needs(self) -> List<Int> { commission.standings(@plan()).map(it => Int(it.needed)) }

// The saved plan's commission, and how many can't be made.
pub fn Team.figures(self) -> (Int, Int) {
  totals = commission.totals_of(@plan())
  (totals.commission, totals.out_of_reach)
}

// How many of a piece exist, can be made and are agreed.
pub fn Team.counts(self, piece_name: Str) -> (Int, Int, Int) {
  piece = @standing(piece_name).piece
  (piece.details.existing, piece.details.can_make, piece.agreed)
}

// Where a piece's own screen is.
pub fn Team.address_of(self, piece_name: Str) -> Text { "/pieces/{@standing(piece_name).piece.id}" }

// ## Editing it

pub fn Team.add_piece(self, details: PieceDetails) -> Text {
  @ceramicist.send(Server.studio.add_piece(details))
}

pub fn Team.add_course(self, details: CourseDetails) {
  _ = @chef.send(Server.menu.add_course(details))
}

pub fn Team.move_course(self, id: Text, before_id: Text?) {
  @chef.send(Server.menu.move_course(Seen.of(@plan().courses), id, before_id))
}

pub fn Team.remove_course(self, name: Str) {
  course = @plan().courses.first_where(it => it.details.name == name) else panic("no such course")
  @chef.send(Server.menu.remove_course(Seen.of(course)))
}

pub fn Team.add_party(self, details: PartyDetails) {
  _ = @manager.send(Server.dining_room.add_party(details))
}

pub fn Team.change_party(self, name: Str, make_edit: fn(edit PartyDetails)) {
  party = @party(name)
  var details = copy party.details
  make_edit(edit details)
  _ = @manager.send(Server.dining_room.change_party(party.id, Edit.of(party.details, details)))
}

pub fn Team.seat(self, party_name: Str, hour: Int, minute: Int) {
  @change_party(party_name, party => { party.seated = clock.at(hour, minute) })
}

pub fn Team.set_own_allowance(self, party_name: Str, allowance: Allowance?) {
  @change_party(party_name, party => { party.allowance = allowance })
}

pub fn Team.set_washing(self, minutes: Int) {
  _ = @manager.send(Server.dining_room.set_washing(Edit.of(@plan().washing, minutes)))
}

pub fn Team.set_allowance(self, minutes: Int) {
  _ = @manager.send(Server.dining_room.set_allowance(Edit.of(@plan().allowance, minutes)))
}

// ## Agreements

pub fn Team.agree(self, piece_name: Str, quantity: Int, ready_by: time.Date? = none) {
  @ceramicist.send(Server.agreements.agree(Seen.of(@standing(piece_name)), quantity, ready_by))
}

pub fn Team.agreements(self) -> List<Agreement> {
  @manager.send(Server.agreements.list()).map(it => it.agreement)
}

pub fn Team.newest_agreement(self) -> Agreement { copy @agreements()[0] }

pub fn Team.deliver(self, agreement: Agreement, count: Int) {
  @ceramicist.send(Server.agreements.deliver(Seen.of(agreement), count))
}

pub fn Team.withdraw(self, agreement: Agreement) {
  @ceramicist.send(Server.agreements.withdraw(Seen.of(agreement)))
}

// A scene starts on the first of March.
pub fn march(day: Int) -> time.Date {
  time.Date.parse("2027-03-{day.zero_pad(2)}") else panic("no such day")
}

// ## Changes and suggestions

pub fn Team.berries_on(self, piece_name: Str) -> Change {
  berries = copy @plan().courses[2]
  :serve(berries.id, berries.details.piece_id, @standing(piece_name).piece.id)
}

pub fn Team.corner_at(self, hour: Int, minute: Int) -> Change {
  :seat(@plan().parties[1].id, clock.at(18, 30), clock.at(hour, minute))
}

// The change that undoes it.
pub fn reversed(change: Change) -> Change {
  match change {
    :serve(id, from, to) => :serve(id, to, from else panic("it had a piece"))
    :seat(id, from, to) => :seat(id, to, from)
    :wash(from, to) => :wash(to, from)
    :allow(from, to) => :allow(to, from)
  }
}

pub fn Team.owner_of(self, change: Change) -> TestClient {
  if change.part() == :menu { @chef } else { @manager }
}

pub fn Team.oldest_suggestion(self) -> Suggestion {
  copy @chef.send(Server.suggestions.waiting())[0]
}

// These two are the calls that Apply and Accept would make from a screen that's up to date now.
pub fn Team.applying(self, changes: List<Change>) -> ExportCall<()> {
  Server.trials.apply(changes, Seen.of(Effect.of(@plan(), changes)))
}

pub fn Team.accepting(self, id: Text) -> ExportCall<()> {
  waiting = @manager.send(Server.suggestions.waiting())
  changes = waiting.filter(it => it.id == id).flat_map(it => it.changes)
  Server.suggestions.accept(id, Seen.of(Effect.of(@plan(), changes)))
}

// ## The history

// The first page, which has the newest first.
pub fn Team.events(self) -> List<Event> { @chef.send(Server.history.page(none)).events }

pub fn Team.newest_event(self) -> Event { copy @events()[0] }

// Its words, and the commission before and after it.
pub fn summary(event: Event) -> (Text, Int, Int) {
  (event.text, event.commission_before, event.commission_after)
}
