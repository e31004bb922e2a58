// What the ceramicist has agreed to make. An agreement's quantity never changes. Its pieces are
// delivered, perhaps with extras, or else the ceramicist withdraws what's left of it.
import calls { Seen }
import time
import tzdata
import server/backend { Now, Tx, User }
import ../share/commission { Standing }
import ../share/demand_spec
import ../share/model { Quantity }
import ./access
import ./account
import ./history
import ./planning
import ./rows { SavedAgreement, Terms }
import ./state { State }
import ./studio

// Delivering and withdrawing are refused if this has changed since it was seen, so nothing in it
// may depend on the time.
pub data Agreement {
  key id: Text,
  piece_id: Text,
  piece_name: Text,
  quantity: Int,
  delivered: Int,
  outstanding: Int,
  withdrawn: Int,
  extra: Int,
  ready_by: time.Date?,
  agreed_by: Text,
  agreed_on: time.Date,
}

pub data ListedAgreement { agreement: Agreement, is_overdue: Bool }

// Gives the newest first.
export query list(_user: User, db: State, now: Now) -> List<ListedAgreement> {
  db.agreements.all().reversed().map(row => {
    agreement = shown(db, row.key(), row.value())
    is_overdue = agreement.outstanding > 0 and has_passed(agreement.ready_by, now)
    ListedAgreement { agreement, is_overdue }
  })
}

fn shown(db: State, id: Str, saved: SavedAgreement) -> Agreement {
  claim result.id == id and result.piece_id == saved.terms.piece_id
  claim result.quantity == saved.terms.quantity and result.delivered == saved.delivered
  claim result.delivered + result.outstanding + result.withdrawn == result.quantity
  claim if saved.is_withdrawn { result.outstanding == 0 } else { result.withdrawn == 0 }
  claim result.extra == saved.extra
  claim if result.extra > 0 { result.delivered == result.quantity }

  terms = saved.terms
  Agreement {
    id,
    piece_id: terms.piece_id,
    piece_name: db.pieces.get(terms.piece_id)?.details.name else terms.piece_name,
    quantity: terms.quantity,
    delivered: saved.delivered,
    outstanding: saved.outstanding(),
    withdrawn: terms.quantity - saved.delivered - saved.outstanding(),
    extra: saved.extra,
    ready_by: terms.ready_by,
    agreed_by: account.name_of(db, terms.agreed_by),
    agreed_on: danish_date(terms.agreed_at),
  }
}

// `seen` has the figures that the ceramicist was looking at, so they can't agree to make bowls that
// the chef has just taken off the menu.
export mutation agree(
  edit db: State,
  edit tx: Tx,
  seen: Seen<Standing>,
  quantity: Quantity,
  ready_by: time.Date?,
) {
  spec asked = seen.value.piece
  spec is_as_seen = studio.is_saved(asked, old db)
    and seen.value.needed == demand_spec.needed(planning.plan_in(old db), asked.id)
  claim succeeds
    == (access.may_edit(old tx, :studio)
      and is_as_seen
      and asked.agreed + quantity <= asked.details.can_make
      and not has_passed(ready_by, (old tx).now))
  claim if succeeds {
    any id: Text {
      (old db).agreements.row(id) is none
        and db.agreements.row(id) is some(made)
        and (made.terms.piece_id, made.terms.quantity, made.terms.ready_by)
          == (asked.id, quantity, ready_by)
        and changes_only(id, asked.id, db, old db)
    }
  }

  claim if succeeds { db.pieces.row(asked.id)?.details == asked.details }

  access.check_may_edit(tx, :studio)
  piece_id = seen.value.piece.id
  var piece = studio.find_piece(db, piece_id)
  seen.check_unchanged(
    commission.standing_of(planning.plan_in(db), piece.with_id(piece_id)),
    message: "The figures for this piece have changed since you saw them. Look again before you agree.",
  )

  room = piece.details.can_make - piece.agreed
  if quantity > room {
    fail calls.invalid(
      "You can make {room} more. To agree to {quantity}, first raise how many can be made.",
      field: "quantity",
    )
  }

  if has_passed(ready_by, tx.now) {
    fail calls.invalid("That date has already passed.", field: "ready_by")
  }

  terms = Terms {
    piece_id,
    piece_name: piece.details.name,
    quantity,
    ready_by,
    agreed_by: tx.user_id,
    agreed_at: tx.now,
  }

  db.agreements.insert(tx.new_id(), SavedAgreement { terms })
  piece.agreed += quantity
  db.pieces.put(piece_id, piece)
  history.record(edit db, edit tx, "Agreed to make {quantity} × {piece.details.name}")
}

// Pieces that are delivered now exist, and are no longer among those that can be made. Any beyond
// what's left of the agreement are extras.
export mutation deliver(edit db: State, edit tx: Tx, seen: Seen<Agreement>, count: Quantity) {
  spec asked = seen.value
  claim succeeds
    == (access.may_edit(old tx, :studio)
      and is_current(asked, old db)
      and asked.outstanding > 0
      and (old db).pieces.row(asked.piece_id) is some(it)
      and it.details.existing + count <= 9_999)

  claim if succeeds {
    (old db).pieces.row(asked.piece_id)?.details is some(was)
      and db.pieces.row(asked.piece_id)?.details is some(now)
      and now.existing == was.existing + count
      and (old db).pieces.row(asked.piece_id)?.agreed is some(agreed)
      and now.can_make == max(was.can_make - count, agreed - min(count, asked.outstanding))
      and (now.name, now.shape, now.glaze, now.note) == (was.name, was.shape, was.glaze, was.note)
  }

  claim if succeeds {
    db.agreements.row(asked.id) is some(it)
      and it.delivered + it.extra == asked.delivered + count
      and it.extra == max(0, count - asked.outstanding)
      and it.terms.quantity == asked.quantity
      and not it.is_withdrawn
      and changes_only(asked.id, asked.piece_id, db, old db)
  }

  // Extras let the ceramicist off none of their other agreements, and leave them able to make
  // those. Nor are they ever said to be able to make more than they could before.
  claim if succeeds {
    (old db).pieces.row(asked.piece_id) is some(was)
      and db.pieces.row(asked.piece_id) is some(now)
      and was.agreed - asked.outstanding
        <= now.agreed
        <= now.details.can_make
        < was.details.can_make
  }

  access.check_may_edit(tx, :studio)
  var agreement = find_open(db, seen)
  extra = max(0, count - agreement.outstanding())
  var piece = studio.find_piece(db, agreement.terms.piece_id)
  piece.details.existing = model.Count.of(piece.details.existing + count)
    else fail calls.invalid("No more than 9,999 of a piece can exist.", field: "count")
  piece.agreed -= count - extra

  // The piece's other agreements stand, so the ceramicist keeps the room to make those.
  piece.details.can_make = max(piece.details.can_make - count, piece.agreed)
  agreement.delivered += count - extra
  agreement.extra = extra
  db.pieces.put(agreement.terms.piece_id, piece)
  db.agreements.put(seen.value.id, agreement)
  extras = if extra > 0 { ", {extra} of them extra" } else { "" }
  history.record(edit db, edit tx, "Delivered {count} × {piece.details.name}{extras}")
}

export mutation withdraw(edit db: State, edit tx: Tx, seen: Seen<Agreement>) {
  spec asked = seen.value
  claim succeeds
    == (access.may_edit(old tx, :studio)
      and is_current(asked, old db)
      and asked.outstanding > 0
      and (old db).pieces.row(asked.piece_id) is not none)
  claim if succeeds {
    db.agreements.row(asked.id) is some(it)
      and it.delivered == asked.delivered
      and it.is_withdrawn
      and changes_only(asked.id, asked.piece_id, db, old db)
      and db.pieces.row(asked.piece_id)?.details == (old db).pieces.row(asked.piece_id)?.details
  }

  access.check_may_edit(tx, :studio)
  var agreement = find_open(db, seen)
  var piece = studio.find_piece(db, agreement.terms.piece_id)
  piece.agreed -= agreement.outstanding()
  agreement.is_withdrawn = true
  db.pieces.put(agreement.terms.piece_id, piece)
  db.agreements.put(seen.value.id, agreement)
  history.record(edit db, edit tx, "Withdrew {seen.value.outstanding} × {piece.details.name}")
}

// The list of agreements would show just this one, at any time.
spec fn is_current(agreement: Agreement, db: State) -> Bool {
  db.agreements.row(agreement.id) is some(saved) and agreement == shown(db, agreement.id, saved)
}

// Nothing has changed but that agreement, its piece and the history.
spec fn changes_only(id: Text, piece_id: Text, db: State, was: State) -> Bool {
  db.agreements.differs_only_at(was.agreements, id)
    and db.pieces.differs_only_at(was.pieces, piece_id)
    and identical(db, State {
      ..was,
      agreements: db.agreements,
      pieces: db.pieces,
      history: db.history,
    })
}

fn find_open(db: State, seen: Seen<Agreement>) -> SavedAgreement {
  saved = db.agreements.get(seen.value.id) else fail calls.not_found()
  seen.check_unchanged(shown(db, seen.value.id, saved))
  if saved.outstanding() == 0 { fail calls.invalid("Nothing is left of that agreement.") }
  saved
}

fn has_passed(date: time.Date?, now: Moment) -> Bool {
  date is some(day) and day < danish_date(now)
}

fn danish_date(moment: Moment) -> time.Date {
  tzdata.load("Europe/Copenhagen")?.to_local(moment).date else panic("that zone is built in")
}
