// These tests break each rule on purpose. The mutations never do, so nothing else would notice if a
// rule were weakened or removed.
import ../share/clock
import ../share/model { CourseDetails, PartyDetails, PieceDetails }
import ./rows { Terms }

fn bowl(existing: Int = 10) -> SavedPiece {
  SavedPiece { details: PieceDetails { name: "Bowl", existing, can_make: 20 } }
}

fn soup(piece_id: Text?) -> SavedCourse {
  SavedCourse { details: CourseDetails { name: "Soup", piece_id }, position: 0 }
}

fn party_of(guests: Int) -> SavedParty {
  SavedParty { details: PartyDetails { name: "Window", seated: clock.at(18, 0), guests } }
}

// Makes or replaces an agreement for the cup, and keeps the cup's total right.
fn force_agreement(
  edit db: State,
  id: Str,
  quantity: Int,
  by: Str = "ann",
  delivered: Int = 0,
  is_withdrawn: Bool = false,
  extra: Int = 0,
) {
  terms = Terms {
    piece_id: "cup",
    piece_name: "Cup",
    quantity,
    ready_by: none,
    agreed_by: by,
    agreed_at: Moment.epoch(),
  }

  db.agreements.put(id, SavedAgreement { terms, delivered, is_withdrawn, extra })
  db.pieces.put("cup", SavedPiece {
    ..bowl(),
    agreed: db.agreements.all().values().sum(it => it.outstanding()),
  })
}

// The sample has 10 cups, and 20 more can be made.
fn recount_cups(edit db: State, existing: Int, can_make: Int) {
  _ = db.pieces.update("cup", cup => {
    cup.details = PieceDetails { ..cup.details, existing, can_make }
  })
}

fn suggestion_by(author_id: Str, note: Str = "") -> SavedSuggestion {
  SavedSuggestion {
    part: :dining_room,
    changes: [:wash(15, 10)],
    note,
    author_id,
    sent_at: Moment.epoch(),
  }
}

fn event_by(author_id: Str, text: Str = "Added Soup") -> SavedEvent {
  SavedEvent { author_id, at: Moment.epoch(), text, commission_before: 0, commission_after: 0 }
}

fn sample_state() -> State {
  var sample = State {}
  for id in ["bowl", "spare"] { sample.pieces.insert(id, bowl()) }
  sample.courses.insert("soup", soup("bowl"))
  sample.parties.insert("window", party_of(2))
  force_agreement(edit sample, "first", 6)
  force_agreement(edit sample, "begun", 5, delivered: 2)
  force_agreement(edit sample, "withdrawn", 4, delivered: 1, is_withdrawn: true)
  force_agreement(edit sample, "complete", 3, delivered: 3, extra: 1)
  sample.suggestions.insert("bo's", suggestion_by("bo"))
  sample.suggestions.insert("ann's", suggestion_by("ann"))
  sample.history.insert("first", event_by("ann"))
  sample
}

// Returns whether the rules let Ann make this edit to the sample, if she has that role.
fn is_allowed(role: Role, make_edit: fn(edit State), is_recorded: Bool = true) -> Bool {
  before = sample_state()
  var after = copy before, tx = saved_state.fake_tx("ann", Moment.epoch(), role.rank())
  make_edit(edit after)
  if is_recorded { after.history.insert("newest", event_by("ann")) }
  saved_state.run_rules(before, after, edit tx)
  tx.broken_rule is none
}

fn roles_allowed(make_edit: fn(edit State)) -> List<Role> {
  Role.all.filter(role => is_allowed(role, make_edit))
}

test "only an admin can set someone else's name" {
  expect roles_allowed(db => db.names.put("ann", "Ann")) == Role.all
  expect roles_allowed(db => db.names.put("bo", "Bo")) == [:admin]
}

test "only the ceramicist changes the pieces" {
  expect roles_allowed(db => db.pieces.put(each("bowl", "new"), bowl(existing: 11)))
    == [:ceramicist]
  expect roles_allowed(db => db.pieces.remove("spare")) == [:ceramicist]
}

test "only the chef changes the menu" {
  expect roles_allowed(db => db.courses.put(each("soup", "new"), soup("spare"))) == [:chef]
  expect roles_allowed(db => db.courses.remove("soup")) == [:chef]
}

test "a course is never served on a piece that isn't there" {
  expect roles_allowed(db => db.courses.put(each("soup", "new"), soup("missing"))).is_empty()
  expect roles_allowed(db => db.pieces.remove("bowl")).is_empty()
}

test "only the manager changes the dining room" {
  expect roles_allowed(db => db.parties.put(each("window", "new"), party_of(3))) == [:manager]
  expect roles_allowed(db => db.parties.remove("window")) == [:manager]
  expect roles_allowed(db => { db.washing = 5 }) == [:manager]
  expect roles_allowed(db => { db.allowance = 5 }) == [:manager]
}

test "only the ceramicist makes an agreement, and only in their own name" {
  expect roles_allowed(db => force_agreement(edit db, "second", 2)) == [:ceramicist]
  expect roles_allowed(db => force_agreement(edit db, "second", 2, by: "bo")).is_empty()
}

test "nobody changes an agreed quantity, or removes an agreement" {
  expect roles_allowed(db => force_agreement(edit db, "first", each(5, 7))).is_empty()
  expect roles_allowed(db => {
    db.agreements.remove("first")
    db.pieces.put("cup", SavedPiece { ..bowl(), agreed: 3 })
  }).is_empty()
}

test "an agreement starts with nothing delivered or withdrawn" {
  expect roles_allowed(db => force_agreement(edit db, "second", 2, delivered: 1)).is_empty()
  expect roles_allowed(db => force_agreement(edit db, "second", 2, is_withdrawn: true)).is_empty()
}

test "a delivery isn't undone, even if its pieces come off the shelf again" {
  expect roles_allowed(db => {
    force_agreement(edit db, "begun", 5, delivered: 1)
    recount_cups(edit db, 9, 21)
  }).is_empty()
}

test "a withdrawn agreement stays withdrawn, and nothing more of it is delivered" {
  expect roles_allowed(db => force_agreement(edit db, "begun", 5, delivered: 2, is_withdrawn: true))
    == [:ceramicist]
  expect roles_allowed(db => force_agreement(edit db, "withdrawn", 4, delivered: 1)).is_empty()
  expect roles_allowed(db => {
    force_agreement(edit db, "withdrawn", 4, delivered: 2, is_withdrawn: true)
    recount_cups(edit db, 11, 19)
  }).is_empty()
}

test "a delivery moves just that many from what can be made to what exists" {
  (existing, can_make) = (each(10, 11, 12, 13), each(17, 18, 19, 20))
  allowed = roles_allowed(db => {
    force_agreement(edit db, "first", 6, delivered: 2)
    recount_cups(edit db, existing, can_make)
  })

  if (existing, can_make) == (12, 18) {
    expect allowed == [:ceramicist]
  } else {
    expect allowed.is_empty()
  }
}

test "extras go onto the shelf too, and come off what can be made" {
  (existing, can_make) = (each(16, 17, 18, 19), each(11, 12, 13, 14))
  is_saved = is_allowed(:ceramicist, db => {
    force_agreement(edit db, "first", 6, delivered: 6, extra: 2)
    recount_cups(edit db, existing, can_make)
  })

  expect is_saved == ((existing, can_make) == (18, 12))
}

test "extras bring what can be made down to what's still agreed, which here is 3" {
  (extra, can_make) = (each(11, 12, 30), each(3, 4, 14))
  is_saved = is_allowed(:ceramicist, db => {
    force_agreement(edit db, "first", 6, delivered: 6, extra: extra)
    recount_cups(edit db, 16 + extra, can_make)
  })

  expect is_saved == (can_make == 3)
}

test "a complete agreement neither gains extras nor loses them" {
  change = each(-1, 1)
  expect roles_allowed(db => {
    force_agreement(edit db, "complete", 3, delivered: 3, extra: 1 + change)
    recount_cups(edit db, 10 + change, 20 - change)
  }).is_empty()
}

test "a delivery can't go onto another piece's shelf, or vanish with its own" {
  expect roles_allowed(db => {
    force_agreement(edit db, "first", 6, delivered: 2)
    db.pieces.put("bowl", SavedPiece {
      details: PieceDetails { name: "Bowl", existing: 12, can_make: 18 },
    })
  }).is_empty()

  expect roles_allowed(db => {
    force_agreement(edit db, "first", 6, delivered: 6)
    force_agreement(edit db, "begun", 5, delivered: 5)
    db.pieces.remove("cup")
  }).is_empty()
}

test "two deliveries in one change both reach the shelf" {
  shelved = each(1, 2)
  is_saved = is_allowed(:ceramicist, db => {
    force_agreement(edit db, "first", 6, delivered: 1)
    force_agreement(edit db, "begun", 5, delivered: 3)
    recount_cups(edit db, 10 + shelved, 20 - shelved)
  })

  expect is_saved == (shelved == 2)
}

test "a piece's agreed number is the sum of its agreements" {
  expect roles_allowed(db => db.pieces.put("cup", SavedPiece { ..bowl(), agreed: 5 })).is_empty()
  expect roles_allowed(db => db.pieces.remove("cup")).is_empty()
}

test "a suggestion is its author's, until they take it back or it's answered" {
  expect roles_allowed(db => db.suggestions.put("new", suggestion_by("ann"))) == Role.all
  expect roles_allowed(db => db.suggestions.put("new", suggestion_by("bo"))).is_empty()
  expect roles_allowed(db => db.suggestions.put("ann's", suggestion_by("ann", "Edited"))).is_empty()
  expect roles_allowed(db => db.suggestions.remove("ann's")) == Role.all
  expect roles_allowed(db => db.suggestions.remove("bo's")) == [:manager]
}

fn may_say(text: Str, saved_washing: Int) -> Bool {
  before = State { ..sample_state(), washing: saved_washing }
  var after = copy before, tx = saved_state.fake_tx("ann", Moment.epoch(), Role.manager.rank())
  after.suggestions.remove("bo's")
  after.history.insert("newest", event_by("ann", text))
  saved_state.run_rules(before, after, edit tx)
  tx.broken_rule is none
}

// Bo's suggestion is to wash in 10 minutes, not 15.
test "the history never says that a suggestion was declined when it was in the plan" {
  expect not may_say("Declined bo's suggestion", saved_washing: 10)
  expect may_say("Cleared bo's suggestion", saved_washing: 10)
  expect may_say("Declined bo's suggestion", saved_washing: each(15, 20))
}

test "the history only grows, in each person's own name" {
  expect roles_allowed(db => db.history.put("second", event_by("ann"))) == Role.all
  expect roles_allowed(db => db.history.put("second", event_by("bo"))).is_empty()
  expect roles_allowed(db => db.history.put("first", event_by("ann", "Nothing"))).is_empty()
  expect roles_allowed(db => db.history.remove("first")).is_empty()
  postdated = SavedEvent { ..event_by("ann"), at: Moment.epoch() + 1h }
  expect roles_allowed(db => db.history.put("second", postdated)).is_empty()
}

fn needs_a_record(role: Role, make_edit: fn(edit State)) -> Bool {
  is_allowed(role, make_edit) and not is_allowed(role, make_edit, is_recorded: false)
}

test "every change to the plan is in the history" {
  expect needs_a_record(:ceramicist, db => db.pieces.put(each("bowl", "new"), bowl(existing: 11)))
  expect needs_a_record(:ceramicist, db => db.pieces.remove("spare"))
  expect needs_a_record(:chef, db => db.courses.put(each("soup", "new"), soup("spare")))
  expect needs_a_record(:chef, db => db.courses.remove("soup"))
  expect needs_a_record(:manager, db => db.parties.put(each("window", "new"), party_of(3)))
  expect needs_a_record(:manager, db => db.parties.remove("window"))
  expect needs_a_record(:manager, db => { db.washing = 5 })
  expect needs_a_record(:manager, db => { db.allowance = 5 })
}

test "an agreement that replaces another is in the history, though the piece's total is the same" {
  expect needs_a_record(:ceramicist, db => {
    force_agreement(edit db, "first", 6, is_withdrawn: true)
    force_agreement(edit db, "second", 6)
  })
}

test "a suggestion, or a row that's saved as it was, needs no record" {
  expect is_allowed(
    :chef,
    db => db.suggestions.put("new", suggestion_by("ann")),
    is_recorded: false,
  )
  expect is_allowed(:chef, db => db.courses.put("soup", soup("bowl")), is_recorded: false)
}
