// Short ways to write a plan's parts, for tests that work one out by hand. Each one's id is its
// name.
import ./clock { Seating }
import ./model { Course, CourseDetails, Party, PartyDetails, Piece, PieceDetails, Portion, Shape }

pub fn piece(
  name: Str,
  existing: Int,
  can_make: Int,
  agreed: Int = 0,
  shape: Shape = :bowl,
) -> Piece {
  Piece { id: name, details: PieceDetails { name, shape, existing, can_make }, agreed }
}

pub fn course(
  name: Str,
  piece_id: Text?,
  portion: Portion = :per_guest,
  pause: Int = 5,
  plating: Int = 5,
  eating: Int = 10,
) -> Course {
  Course { id: name, details: CourseDetails { name, piece_id, portion, pause, plating, eating } }
}

pub fn party(name: Str, seated: Seating, guests: Int) -> Party {
  Party { id: name, details: PartyDetails { name, seated, guests } }
}
