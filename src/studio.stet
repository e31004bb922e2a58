// The ceramicist's pieces, with how many exist and how many more can be made.
import calls
import unicode
import server/backend { Tx }
import ../share/model { PieceDetails }
import ./access
import ./state { SavedPiece, State }

const max_pieces = 40

export mutation add_piece(edit db: State, edit tx: Tx, details: PieceDetails) -> Text {
  access.check_may_edit(tx, :studio)
  if db.pieces.size() >= max_pieces {
    fail calls.invalid("There's room for {max_pieces} pieces. Remove one that's no longer used.")
  }

  id = tx.new_id()
  check_name_is_free(db, id, details.name)
  db.pieces.insert(id, SavedPiece { details })
  id
}

pub fn find_piece(db: State, id: Str) -> SavedPiece {
  db.pieces.get(id) else fail calls.not_found("That piece has been removed.")
}

// The chef chooses a piece by its name, so no two may share one.
fn check_name_is_free(db: State, id: Str, name: Str) {
  for row in db.pieces.all() {
    if row.key() != id and unicode.name_key(row.value().details.name) == unicode.name_key(name) {
      fail calls.invalid("Another piece already has that name.", field: "name")
    }
  }
}
