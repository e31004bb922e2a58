// The whole plan, as every screen reads it.
import server/backend { User }
import ../share/model { Course, Party, Piece, Plan }
import ./state { State }

export query current(_user: User, db: State) -> Plan { plan_in(db) }

pub fn plan_in(db: State) -> Plan {
  Plan {
    pieces: pieces_in(db),
    courses: courses_in(db),
    parties: parties_in(db),
    washing: db.washing,
  }
}

fn pieces_in(db: State) -> List<Piece> {
  db.pieces.all().map(row => row.value().with_id(row.key()))
}

pub fn courses_in(db: State) -> List<Course> {
  in_order = db.courses.all().to_list().sorted_by(((_, saved)) => saved.position)
  in_order.map(((id, saved)) => Course { id, details: saved.details })
}

fn parties_in(db: State) -> List<Party> {
  parties = db.parties.all().map(row => Party { id: row.key(), details: row.value().details })
  parties.sorted_by(party => party.details.seated.minute)
}
