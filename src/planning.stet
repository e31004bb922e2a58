// The whole plan, as every screen reads it.
import server/backend { User }
import ../share/model { are_distinct, Course, Party, Piece, Plan }
import ./state { State }

export query current(_user: User, db: State) -> Plan {
  claim succeeds and is_saved_plan(result, db)

  plan_in(db)
}

// The plan has each saved row once, just as it's saved, and nothing else.
pub spec fn is_saved_plan(plan: Plan, db: State) -> Bool {
  has_saved_pieces(plan.pieces, db)
    and has_saved_courses(plan.courses, db)
    and has_saved_parties(plan.parties, db)
    and plan.washing == db.washing
    and plan.allowance == db.allowance
    and plan.has_distinct_ids()
}

pub spec fn has_saved_pieces(pieces: [Piece], db: State) -> Bool {
  (every piece in pieces {
    db.pieces.row(piece.id) is some(saved)
      and saved.details == piece.details
      and saved.agreed == piece.agreed
  })
    and (every id: Text {
      db.pieces.row(id) is none or any piece in pieces { piece.id == id }
    })
}

// They're in the chef's order.
pub spec fn has_saved_courses(courses: [Course], db: State) -> Bool {
  (every course in courses { db.courses.row(course.id)?.details == course.details })
    and (every id: Text {
      db.courses.row(id) is none or any course in courses { course.id == id }
    })
    and (every j in 0..courses.size {
      every i in 0..j {
        position_of(courses[i].id, db) <= position_of(courses[j].id, db)
      }
    })
}

pub spec fn position_of(course_id: Str, db: State) -> Int {
  db.courses.row(course_id)?.position else 0
}

// Even courses that shared a position would always be read in the same order.
pub spec fn has_one_order(courses: [Course], db: State) -> Bool {
  every j in 0..courses.size {
    every i in 0..j { comes_before(courses[i].id, courses[j].id, db) }
  }
}

pub spec fn comes_before(id: Str, other_id: Str, db: State) -> Bool {
  position_of(id, db) < position_of(other_id, db)
    or (position_of(id, db) == position_of(other_id, db) and id < other_id)
}

// They're in the order that they sit down.
pub spec fn has_saved_parties(parties: [Party], db: State) -> Bool {
  (every party in parties { db.parties.row(party.id)?.details == party.details })
    and (every id: Text {
      db.parties.row(id) is none or any party in parties { party.id == id }
    })
    and (every i in 1..parties.size {
      parties[i - 1].details.seated.minute <= parties[i].details.seated.minute
    })
}

pub fn plan_in(db: State) -> Plan {
  claim is_saved_plan(result, db) and has_one_order(result.courses, db)

  Plan {
    pieces: pieces_in(db),
    courses: courses_in(db),
    parties: parties_in(db),
    washing: db.washing,
    allowance: db.allowance,
  }
}

fn pieces_in(db: State) -> List<Piece> {
  claim has_saved_pieces(result, db)
  claim are_distinct(result.map(it => it.id))

  db.pieces.all().map(row => row.value().with_id(row.key()))
}

pub fn courses_in(db: State) -> List<Course> {
  claim has_saved_courses(result, db) and has_one_order(result, db)
  claim are_distinct(result.map(it => it.id))

  in_order = db.courses.all().to_list().sorted_by(((_, saved)) => saved.position)
  in_order.map(((id, saved)) => Course { id, details: saved.details })
}

fn parties_in(db: State) -> List<Party> {
  claim has_saved_parties(result, db)
  claim are_distinct(result.map(it => it.id))

  parties = db.parties.all().map(row => Party { id: row.key(), details: row.value().details })
  prove every id: Text {
    db.parties.row(id) is none or any party in parties { party.id == id }
  }

  parties.sorted_by(party => party.details.seated.minute)
}
