// The whole plan, as every screen reads it.
import server/backend { User }
import ../share/model { Piece, Plan }
import ./state { State }

export query current(_user: User, db: State) -> Plan { plan_in(db) }

pub fn plan_in(db: State) -> Plan {
  Plan { pieces: db.pieces.all().map(row => Piece { id: row.key(), details: row.value().details }) }
}
