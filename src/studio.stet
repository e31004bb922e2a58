// The ceramicist's pieces, with how many exist and how many more can be made.
import calls { Edit, Seen }
import unicode
import server/backend { Tx }
import ../share/model { Piece, PieceDetails }
import ./access
import ./history
import ./rows { SavedPiece }
import ./state { State }

const max_pieces = 40

export mutation add_piece(edit db: State, edit tx: Tx, details: PieceDetails) -> Text {
  claim if fails {
    not access.may_edit(old tx, :studio)
      or (old db).pieces.size() >= 40
      or any other: Text { is_named(other, details.name, old db) }
  }

  claim if succeeds {
    access.may_edit(old tx, :studio)
      and (old db).pieces.size() < 40
      and (old db).pieces.row(result) is none
      and is_free(details.name, result, old db)
      and sets_piece(db, old db, result, SavedPiece { details, agreed: 0 })
  }

  access.check_may_edit(tx, :studio)
  if db.pieces.size() >= max_pieces {
    fail calls.invalid("There's room for {max_pieces} pieces. Remove one that's no longer used.")
  }

  id = tx.new_id()
  check_name_is_free(db, id, details.name)
  db.pieces.insert(id, SavedPiece { details })
  history.record(edit db, edit tx, "Added {describe(details)}")
  id
}

export mutation change_piece(
  edit db: State,
  edit tx: Tx,
  id: Text,
  change: Edit<PieceDetails>,
) -> PieceDetails {
  spec found = (old db).pieces.row(id)
  claim succeeds
    == (access.may_edit(old tx, :studio)
      and found is some(piece)
      and change.over(piece.details) returns wanted
      and wanted.can_make >= piece.agreed
      and is_free(wanted.name, id, old db))
  claim if succeeds {
    found is some(piece)
      and result == change.over(piece.details)
      and result.can_make >= piece.agreed
      and sets_piece(db, old db, id, SavedPiece { ..piece, details: result })
  }

  access.check_may_edit(tx, :studio)
  saved = find_piece(db, id)
  details = change.over(saved.details)
  check_name_is_free(db, id, details.name)
  if details.can_make < saved.agreed {
    fail calls.invalid(
      "You've agreed to make {saved.agreed}. To go below that, withdraw an agreement first.",
      field: "can_make",
    )
  }

  db.pieces.put(id, SavedPiece { details, agreed: saved.agreed })
  if details != saved.details {
    history.record(edit db, edit tx, "Changed {describe(details)}")
  }

  details
}

// Taking a piece from under a course would change the chef's part, so that's refused.
export mutation remove_piece(edit db: State, edit tx: Tx, seen: Seen<Piece>) {
  spec piece = seen.value
  spec is_on_the_menu = any course_id: Text {
    (old db).courses.row(course_id) is some(it) and it.details.piece_id == piece.id
  }

  claim succeeds
    == (access.may_edit(old tx, :studio)
      and is_saved(piece, old db)
      and piece.agreed == 0
      and not is_on_the_menu)
  claim if succeeds { sets_piece(db, old db, piece.id, none) }

  access.check_may_edit(tx, :studio)
  id = seen.value.id
  saved = find_piece(db, id)
  seen.check_unchanged(saved.with_id(id))
  if db.courses.count_by(it => it.piece, id) > 0 {
    fail calls.invalid("{saved.details.name} is on the menu. Ask the chef to choose another first.")
  }

  if saved.agreed > 0 {
    fail calls.invalid(
      "You've agreed to make {saved.agreed} more. Deliver or withdraw those first."
    )
  }

  db.pieces.remove(id)
  history.record(edit db, edit tx, "Removed {saved.details.name}")
}

// That piece is now `row`, and nothing else has changed but the history.
spec fn sets_piece(db: State, was: State, id: Text, row: SavedPiece?) -> Bool {
  db.pieces.row(id) == row
    and db.pieces.differs_only_at(was.pieces, id)
    and identical(db, State { ..was, pieces: db.pieces, history: db.history })
}

pub spec fn is_saved(piece: Piece, db: State) -> Bool {
  db.pieces.row(piece.id) is some(saved)
    and saved.details == piece.details
    and saved.agreed == piece.agreed
}

spec fn is_named(id: Text, name: Str, db: State) -> Bool {
  db.pieces.row(id) is some(piece)
    and unicode.name_key(piece.details.name) == unicode.name_key(name)
}

spec fn is_free(name: Str, for_id: Str, db: State) -> Bool {
  every other: Text { other == for_id or not is_named(other, name, db) }
}

pub fn find_piece(db: State, id: Str) -> SavedPiece {
  db.pieces.get(id) else fail calls.not_found("That piece has been removed.")
}

// The chef chooses a piece by its name, so no two may share one.
fn check_name_is_free(db: State, id: Str, name: Str) {
  claim succeeds == is_free(name, id, db)

  for row in db.pieces.all() {
    if row.key() != id and unicode.name_key(row.value().details.name) == unicode.name_key(name) {
      fail calls.invalid("Another piece already has that name.", field: "name")
    }
  }
}

fn describe(piece: PieceDetails) -> Text {
  "{piece.name}: {piece.existing} exist, and {piece.can_make} more can be made"
}
