// What the commission means, in the words of NOTES.md. Only proofs use this, so it's never built.
import ./demand_spec { needed }
import ./model { Piece, Plan }

// How many more are needed than exist, or how many are agreed and undelivered if that's more.
pub spec fn to_make(plan: Plan, piece: Piece) -> Int {
  max(needed(plan, piece.id) - piece.details.existing, piece.agreed)
}

// The part of that which the studio can't make.
pub spec fn out_of_reach(plan: Plan, piece: Piece) -> Int {
  max(0, to_make(plan, piece) - piece.details.can_make)
}

pub spec fn total_to_make(plan: Plan) -> Int { plan.pieces.sum(piece => to_make(plan, piece)) }

pub spec fn total_out_of_reach(plan: Plan) -> Int {
  plan.pieces.sum(piece => out_of_reach(plan, piece))
}
