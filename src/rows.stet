// The rows that the server saves. They wrap the details that a form may set, and add what only the
// server may.
import time
import server/store
import ../share/model {
  Count, CourseDetails, Note, Part, PartyDetails, Piece, PieceDetails, Quantity,
}
import ../share/trial { Change }

// `agreed` is the total that's outstanding in its agreements.
pub data SavedPiece { details: PieceDetails, agreed: Count = 0 } where agreed <= details.can_make

pub fn SavedPiece.with_id(self, id: Str) -> Piece {
  Piece { id, details: @details, agreed: @agreed }
}

// The piece's name is kept so that a finished agreement still makes sense if the piece is removed.
pub data Terms {
  piece_id: Text,
  piece_name: Text,
  quantity: Quantity,
  ready_by: time.Date?,
  agreed_by: Text,
  agreed_at: Moment,
}

// `delivered` counts toward the quantity, and `extra` is how many arrived beyond it.
pub data SavedAgreement {
  terms: Terms,
  delivered: Count = 0,
  is_withdrawn: Bool = false,
  extra: Count = 0,
} where delivered <= terms.quantity and (extra == 0 or delivered == terms.quantity)

pub fn SavedAgreement.outstanding(self) -> Int {
  if @is_withdrawn { 0 } else { @terms.quantity - @delivered }
}

pub fn SavedAgreement.delivered_of(self, piece_id: Str) -> Int {
  if @terms.piece_id == piece_id { @delivered } else { 0 }
}

pub fn SavedAgreement.arrived_of(self, piece_id: Str) -> Int {
  if @terms.piece_id == piece_id { @delivered + @extra } else { 0 }
}

pub data SavedParty { details: PartyDetails }

pub data SavedCourse { details: CourseDetails, position: Int }
pub data CourseIndexes { piece: store.Index<Text> }

pub CourseIndexes is store.Indexes<Text, SavedCourse> {
  fn add_keys(edit self, _id: Text, course: SavedCourse) {
    if course.details.piece_id is some(piece_id) { @piece.add(piece_id) }
  }
}

pub data SavedSuggestion {
  part: Part,
  changes: List<Change>,
  note: Note,
  author_id: Text,
  sent_at: Moment,
}

pub data SavedEvent {
  author_id: Text,
  at: Moment,
  text: Text,
  commission_before: Int,
  commission_after: Int,
}
