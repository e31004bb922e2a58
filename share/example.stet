// A made-up restaurant, for people who want to see the charts before they have a plan. It's never
// saved.
import ./clock
import ./model {
  Course, CourseDetails, Glaze, Party, PartyDetails, Piece, PieceDetails, Plan, Portion, Shape,
}

pub fn plan() -> Plan {
  Plan { pieces: pieces(), courses: courses(), parties: parties(), washing: 15 }
}

fn pieces() -> List<Piece> {
  [
    piece("Pebble stand", :stand, :ash, "Unglazed foot, 14 cm", existing: 10, can_make: 6),
    piece("Tide bowl", :bowl, :fjord, "Stoneware, 16 cm", existing: 12, can_make: 24, agreed: 6),
    piece("Broth cup", :cup, :tenmoku, "No handle, 120 ml", existing: 20, can_make: 30),
    piece("Dune plate", :plate, :oat, "Bornholm clay, 27 cm", existing: 16, can_make: 10),
    piece("Ember dish", :deep_plate, :rust, "Wood-fired, 22 cm", existing: 8, can_make: 12),
    piece("Heath bowl", :deep_bowl, :heather, "Porcelain, 11 cm", existing: 0, can_make: 24),
  ]
}

// The three numbers are the minutes of pause, of plating and at the table.
fn courses() -> List<Course> {
  [
    course("Æbleskiver", "Smoked cheese, lovage", "Pebble stand", (10, 3, 8), portion: :per_pair),
    course("Limfjord oyster", "Green gooseberry, dill oil", "Tide bowl", (4, 5, 8)),
    course("Mushroom broth", "Spruce, roasted yeast", "Broth cup", (4, 2, 7)),
    course("North Sea turbot", "Mussel sauce, white asparagus", "Dune plate", (7, 6, 16)),
    course("New potatoes", "Buttermilk, bleak roe", "Tide bowl", (6, 4, 12)),
    course("Fallow deer", "Beetroot, blackcurrant, juniper", "Ember dish", (9, 7, 20)),
    course("Koldskål", "Elderflower, kammerjunker", "Heath bowl", (10, 4, 11)),
    course("Flødeboller", "Sea buckthorn", "Pebble stand", (5, 2, 12), portion: :per_table),
  ]
}

fn parties() -> List<Party> {
  [
    party("Window", 17, 30, guests: 2),
    party("Table 2", 17, 45, guests: 4),
    party("Table 3", 18, 0, guests: 2),
    party("Long table", 18, 30, guests: 8),
    party("Table 5", 18, 30, guests: 4),
    party("Corner", 18, 45, guests: 5),
    party("Table 7", 19, 0, guests: 2),
    party("Counter", 19, 0, guests: 3),
    party("Table 9", 19, 30, guests: 4),
    party("Window", 20, 15, guests: 2),
    party("Table 2", 20, 30, guests: 4),
  ]
}

fn piece(
  name: Str,
  shape: Shape,
  glaze: Glaze,
  note: Str,
  existing: Int,
  can_make: Int,
  agreed: Int = 0,
) -> Piece {
  Piece { id: name, details: PieceDetails { name, shape, glaze, note, existing, can_make }, agreed }
}

fn course(
  name: Str,
  note: Str,
  piece_id: Text,
  minutes: (Int, Int, Int),
  portion: Portion = :per_guest,
) -> Course {
  (pause, plating, eating) = minutes
  Course {
    id: name,
    details: CourseDetails { name, note, piece_id, portion, pause, plating, eating },
  }
}

fn party(name: Str, hour: Int, minute: Int, guests: Int) -> Party {
  seated = clock.at(hour, minute)
  Party { id: "{name} {seated}", details: PartyDetails { name, seated, guests } }
}
