// Why a plan that has been saved and read back has the figures that trying it gave. It isn't the
// same plan, since a table that's moved may be read back in another place.
part of trials

pub proof fn saving_keeps_figures(changes: [Change], db: State, was: State) {
  require has_changes(db, was, changes)

  spec saved = planning.plan_in(db)
  spec tried = trial_spec.plan_after(changes, planning.plan_in(was))
  claim commission_spec.total_to_make(saved) == commission_spec.total_to_make(tried)
  claim commission_spec.total_out_of_reach(saved) == commission_spec.total_out_of_reach(tried)

  same_pieces(saved.pieces, tried.pieces, db)
  same_parties(changes, saved.parties, planning.plan_in(was), db, was)
  same_courses(changes, saved.courses, planning.plan_in(was), db, was)
  order_is_irrelevant(saved, tried)
}

proof fn same_pieces(one: [Piece], other: [Piece], db: State) {
  require planning.has_saved_pieces(one, db) and planning.has_saved_pieces(other, db)
  require are_distinct(one.map(it => it.id)) and are_distinct(other.map(it => it.id))
  claim is_permutation(one, other)

  prove every piece: Piece { one.has(piece) == other.has(piece) }

  reordered(one, other)
}

proof fn same_parties(changes: [Change], saved: [Party], plan: Plan, db: State, was: State) {
  require has_changes(db, was, changes) and planning.is_saved_plan(plan, was)
  require planning.has_saved_parties(saved, db) and are_distinct(saved.map(it => it.id))

  spec tried = trial_spec.plan_after(changes, plan).parties
  claim is_permutation(saved, tried)

  prove every party in saved { tried.has(party) }
  prove every party in tried { saved.has(party) }
  reordered(saved, tried)
}

// The order of the courses does matter, and saving changes keeps it.
proof fn same_courses(changes: [Change], saved: [Course], plan: Plan, db: State, was: State) {
  require has_changes(db, was, changes)
  require planning.has_saved_courses(plan.courses, was)
    and planning.has_one_order(plan.courses, was)
  require planning.has_saved_courses(saved, db) and planning.has_one_order(saved, db)

  spec tried = trial_spec.plan_after(changes, plan).courses
  claim saved == tried

  prove every id: Text {
    planning.position_of(id, db) == planning.position_of(id, was)
  }

  prove every course in saved { tried.has(course) }
  prove every course in tried { saved.has(course) }
  prove planning.has_one_order(tried, db)
  same_members_sorted(saved, tried, (one, other) => planning.comes_before(one.id, other.id, db))
}

// Two lists with the same items, and none twice, differ at most in their order.
proof fn reordered<T: Exact + Equal>(one: [T], other: [T]) {
  require one.all_distinct(it => it) and other.all_distinct(it => it)
  require every item in one { other.has(item) }
  require every item in other { one.has(item) }
  claim is_permutation(one, other)
}

// Neither figure depends on the order of the pieces, or of the parties.
proof fn order_is_irrelevant(one: Plan, other: Plan) {
  require is_permutation(one.pieces, other.pieces) and is_permutation(one.parties, other.parties)
  require one.courses == other.courses and one.washing == other.washing
  require one.allowance == other.allowance
  claim commission_spec.total_to_make(one) == commission_spec.total_to_make(other)
  claim commission_spec.total_out_of_reach(one) == commission_spec.total_out_of_reach(other)

  prove every id: Text { demand_spec.needed(one, id) == demand_spec.needed(other, id) } by {
    needs_as_many(one, other, id)
  }
}

proof fn needs_as_many(one: Plan, other: Plan, piece_id: Str) {
  require is_permutation(one.parties, other.parties)
  require one.courses == other.courses and one.washing == other.washing
  require one.allowance == other.allowance
  claim demand_spec.needed(one, piece_id) == demand_spec.needed(other, piece_id)

  prove every minute: Int {
    demand_spec.most_busy(one, piece_id, minute) == demand_spec.most_busy(other, piece_id, minute)
  } by {
    prove every party in one.parties {
      late = demand_spec.allowance(one, party)
      demand_spec.most_for(one, party, piece_id, minute, late)
        == demand_spec.most_for(other, party, piece_id, minute, late)
    }
  }
}
