// How late the parties could all be before a piece ran out.
import ./demand_spec
import ./lateness
import ./model { Allowance, max_allowance, Party, PartyDetails, Piece, Plan }

// The largest allowance for every party alike that those which exist and those agreed would cover.
// It's none if they fall short even on time.
pub fn margin_of(plan: Plan, piece: Piece) -> Allowance? {
  claim every allowance: Allowance {
    is_covered(plan, piece, allowance) == (result is some(margin) and allowance <= margin)
  }

  proof less_is_covered_too(plan, piece)
  if not covers(plan, piece, 0) { return none }

  // A larger allowance never needs fewer, so the range can be halved.
  var covered = 0, too_late = max_allowance + 1
  while covered + 1 < too_late {
    invariant 0 <= covered < too_late <= max_allowance + 1 and is_covered(plan, piece, covered)
    invariant too_late > max_allowance or not is_covered(plan, piece, too_late)

    middle = (covered + too_late) / 2
    if covers(plan, piece, middle) { covered = middle } else { too_late = middle }
  }

  covered
}

fn covers(plan: Plan, piece: Piece, allowance: Allowance) -> Bool {
  claim result == is_covered(plan, piece, allowance)

  var alike = copy plan
  for edit party in alike.parties { party.details.allowance = allowance }
  prove alike == allowing_all(plan, allowance)
  lateness.needed_peak(alike, piece.id).count <= piece.details.existing + piece.agreed
}

// Those which exist and those agreed would be enough, if every party had this allowance.
pub spec fn is_covered(plan: Plan, piece: Piece, allowance: Allowance) -> Bool {
  demand_spec.needed(allowing_all(plan, allowance), piece.id)
    <= piece.details.existing + piece.agreed
}

pub spec fn allowing_all(plan: Plan, allowance: Allowance) -> Plan {
  Plan {
    ..plan,
    parties: plan.parties.map(it => Party {
      ..it,
      details: PartyDetails { ..it.details, allowance },
    }),
  }
}

proof fn less_is_covered_too(plan: Plan, piece: Piece) {
  claim every more: Allowance {
    every less: Allowance {
      less > more or is_covered(plan, piece, less) or not is_covered(plan, piece, more)
    }
  }

  prove every more: Allowance {
    every less: Allowance {
      less > more or is_covered(plan, piece, less) or not is_covered(plan, piece, more)
    }
  } by {
    if less <= more {
      demand_spec.raising_never_lowers(allowing_all(plan, less), allowing_all(plan, more), piece.id)
    }
  }
}

pub fn describe(margin: Allowance?) -> Text {
  minutes = margin else return "Falls short even on time"
  if minutes == max_allowance {
    "{minutes} minutes or more"
  } else {
    minutes.with_noun("minute", "minutes")
  }
}
