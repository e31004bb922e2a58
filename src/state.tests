// These tests break each rule on purpose. The mutations never do, so nothing else would notice if a
// rule were weakened or removed.
import ../share/clock

fn bowl(existing: Int = 10) -> SavedPiece {
  SavedPiece { details: PieceDetails { name: "Bowl", existing, can_make: 20 } }
}

fn soup(piece_id: Text?) -> SavedCourse {
  SavedCourse { details: CourseDetails { name: "Soup", piece_id }, position: 0 }
}

fn party_of(guests: Int) -> SavedParty {
  SavedParty { details: PartyDetails { name: "Window", seated: clock.at(18, 0), guests } }
}

fn sample_state() -> State {
  var sample = State {}
  for id in ["bowl", "spare"] { sample.pieces.insert(id, bowl()) }
  sample.courses.insert("soup", soup("bowl"))
  sample.parties.insert("window", party_of(2))
  sample
}

// Returns whether the rules let Ann make this edit to the sample, if she has that role.
fn is_allowed(role: Role, make_edit: fn(edit State)) -> Bool {
  before = sample_state()
  var after = copy before, tx = saved_state.fake_tx("ann", Moment.epoch(), role.rank())
  make_edit(edit after)
  saved_state.run_rules(before, after, edit tx)
  tx.broken_rule is none
}

fn roles_allowed(make_edit: fn(edit State)) -> List<Role> {
  Role.all.filter(role => is_allowed(role, make_edit))
}

test "only an admin can set someone else's name" {
  expect roles_allowed(db => db.names.put("ann", "Ann")) == Role.all
  expect roles_allowed(db => db.names.put("bo", "Bo")) == [:admin]
}

test "only the ceramicist changes the pieces" {
  expect roles_allowed(db => db.pieces.put(each("bowl", "new"), bowl(existing: 11)))
    == [:ceramicist]
  expect roles_allowed(db => db.pieces.remove("spare")) == [:ceramicist]
}

test "only the chef changes the menu" {
  expect roles_allowed(db => db.courses.put(each("soup", "new"), soup("spare"))) == [:chef]
  expect roles_allowed(db => db.courses.remove("soup")) == [:chef]
}

test "a course is never served on a piece that isn't there" {
  expect roles_allowed(db => db.courses.put(each("soup", "new"), soup("missing"))).is_empty()
  expect roles_allowed(db => db.pieces.remove("bowl")).is_empty()
}

test "only the manager changes the dining room" {
  expect roles_allowed(db => db.parties.put(each("window", "new"), party_of(3))) == [:manager]
  expect roles_allowed(db => db.parties.remove("window")) == [:manager]
  expect roles_allowed(db => { db.washing = 5 }) == [:manager]
}
