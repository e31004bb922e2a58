// The ceramicist's pieces, with how many exist and how many more can be made.
import calls { Edit, Seen }
import unicode
import server/backend { Tx }
import ../share/model { Piece, PieceDetails }
import ./access
import ./history
import ./rows { SavedPiece }
import ./state { State }

const max_pieces = 40

export mutation add_piece(edit db: State, edit tx: Tx, details: PieceDetails) -> Text {
  access.check_may_edit(tx, :studio)
  if db.pieces.size() >= max_pieces {
    fail calls.invalid("There's room for {max_pieces} pieces. Remove one that's no longer used.")
  }

  id = tx.new_id()
  check_name_is_free(db, id, details.name)
  db.pieces.insert(id, SavedPiece { details })
  history.record(edit db, edit tx, "Added {describe(details)}")
  id
}

export mutation change_piece(
  edit db: State,
  edit tx: Tx,
  id: Text,
  change: Edit<PieceDetails>,
) -> PieceDetails {
  access.check_may_edit(tx, :studio)
  saved = find_piece(db, id)
  details = change.over(saved.details)
  check_name_is_free(db, id, details.name)
  if details.can_make < saved.agreed {
    fail calls.invalid(
      "You've agreed to make {saved.agreed}. To go below that, withdraw an agreement first.",
      field: "can_make",
    )
  }

  db.pieces.put(id, SavedPiece { details, agreed: saved.agreed })
  if details != saved.details {
    history.record(edit db, edit tx, "Changed {describe(details)}")
  }

  details
}

// Taking a piece from under a course would change the chef's part, so that's refused.
export mutation remove_piece(edit db: State, edit tx: Tx, seen: Seen<Piece>) {
  access.check_may_edit(tx, :studio)
  id = seen.value.id
  saved = find_piece(db, id)
  seen.check_unchanged(saved.with_id(id))
  if db.courses.count_by(it => it.piece, id) > 0 {
    fail calls.invalid("{saved.details.name} is on the menu. Ask the chef to choose another first.")
  }

  if saved.agreed > 0 {
    fail calls.invalid(
      "You've agreed to make {saved.agreed} more. Deliver or withdraw those first."
    )
  }

  db.pieces.remove(id)
  history.record(edit db, edit tx, "Removed {saved.details.name}")
}

pub fn find_piece(db: State, id: Str) -> SavedPiece {
  db.pieces.get(id) else fail calls.not_found("That piece has been removed.")
}

// The chef chooses a piece by its name, so no two may share one.
fn check_name_is_free(db: State, id: Str, name: Str) {
  for row in db.pieces.all() {
    if row.key() != id and unicode.name_key(row.value().details.name) == unicode.name_key(name) {
      fail calls.invalid("Another piece already has that name.", field: "name")
    }
  }
}

fn describe(piece: PieceDetails) -> Text {
  "{piece.name}: {piece.existing} exist, and {piece.can_make} more can be made"
}
