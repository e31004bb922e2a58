// What the ceramicist would have to make. Only `needed` depends on the menu and the tables, so no
// change to those can alter what has been agreed.
import ./commission_spec
import ./demand { Peak }
import ./demand_spec
import ./lateness
import ./model { Piece, Plan }

pub data Standing { piece: Piece, needed: Size }

pub fn standing_of(plan: Plan, piece: Piece) -> Standing {
  claim result.piece == piece and result.needed == demand_spec.needed(plan, piece.id)
  claim result.commission() == commission_spec.to_make(plan, piece)
  claim result.out_of_reach() == commission_spec.out_of_reach(plan, piece)

  // Once the commission is delivered, no evening that's allowed runs out.
  claim every minute: Int {
    demand_spec.most_busy(plan, piece.id, minute) <= piece.details.existing + result.commission()
  }

  Standing { piece, needed: lateness.needed_peak(plan, piece.id).count }
}

pub spec fn are_standings_of(all: [Standing], plan: Plan) -> Bool {
  all.size == plan.pieces.size and every index, piece in plan.pieces {
    all[index].piece == piece and all[index].needed == demand_spec.needed(plan, piece.id)
  }
}

pub fn standings(plan: Plan) -> List<Standing> {
  claim are_standings_of(result, plan)

  plan.pieces.map(piece => standing_of(plan, piece))
}

// How many would be needed if every party were on time, or none if lateness doesn't raise the need.
pub fn Standing.fewer_on_time(self, plan: Plan) -> Int? {
  claim if result is some(count) {
    every minute: Int { demand_spec.busy(plan, @piece.id, minute) <= count }
  }

  claim any minute: Int {
    busy = demand_spec.busy(plan, @piece.id, minute)
    if result is some(count) { busy == count and count < @needed } else { busy >= @needed }
  }

  @fewer_on_time_given(demand.on_time_peak(plan, @piece.id))
}

// The same, for a caller that has already worked out the piece's on-time peak.
pub fn Standing.fewer_on_time_given(self, on_time: Peak) -> Int? {
  if on_time.count < @needed { on_time.count } else { none }
}

// How many more are needed than exist.
pub fn Standing.shortfall(self) -> Int { max(0, @needed - @piece.details.existing) }

// How many are to be made.
pub fn Standing.commission(self) -> Int {
  // It covers what's needed, and takes nothing away from what's agreed.
  claim @piece.details.existing + result >= @needed and result >= @piece.agreed

  // Nobody is asked to make more than that.
  claim result == @piece.agreed or @piece.details.existing + result == @needed

  max(@shortfall(), @piece.agreed)
}

// The part of the commission that the ceramicist could make, but hasn't yet agreed to.
pub fn Standing.to_agree(self) -> Int {
  claim result >= 0 and @piece.agreed + result <= @piece.details.can_make
  claim @piece.agreed + result + @out_of_reach() == @commission()

  min(@commission(), @piece.details.can_make) - @piece.agreed
}

// How many the evening would lack even if the ceramicist made all that they can.
pub fn Standing.out_of_reach(self) -> Int {
  max(0, @needed - @piece.details.existing - @piece.details.can_make)
}

// How many of those agreed the plan doesn't need.
pub fn Standing.spare(self) -> Int { @commission() - @shortfall() }

pub data Totals { commission: Int, agreed: Int, to_agree: Int, out_of_reach: Int }

// The figures for the whole plan, as the screens and the history give them.
pub fn totals_of(plan: Plan) -> Totals {
  claim result.commission == commission_spec.total_to_make(plan)
  claim result.out_of_reach == commission_spec.total_out_of_reach(plan)
  claim result.agreed == plan.pieces.sum(piece => piece.agreed)

  // One piece's spares never hide another's lack: if it says that all can be made, none runs out.
  claim if result.out_of_reach == 0 {
    every piece in plan.pieces {
      every minute: Int {
        demand_spec.most_busy(plan, piece.id, minute)
          <= piece.details.existing + piece.details.can_make
      }
    }
  }

  totals(standings(plan))
}

pub fn totals(all: [Standing]) -> Totals {
  claim result.agreed == all.sum(it => it.piece.agreed)
  claim result.commission
    == all.sum(it => max(it.needed - it.piece.details.existing, it.piece.agreed))

  // Each piece of the commission is counted once, and it's never below what's agreed.
  claim result.agreed + result.to_agree + result.out_of_reach == result.commission
  claim result.to_agree >= 0 and result.out_of_reach >= 0

  Totals {
    commission: all.sum(standing => standing.commission()),
    agreed: all.sum(standing => standing.piece.agreed),
    to_agree: all.sum(standing => standing.to_agree()),
    out_of_reach: all.sum(standing => standing.out_of_reach()),
  }
}
