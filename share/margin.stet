// How late the parties could all be before a piece ran out.
import ./lateness
import ./model { Allowance, max_allowance, Piece, Plan }

// The largest allowance for every party alike that those which exist and those agreed would cover.
// It's none if they fall short even on time.
pub fn margin_of(plan: Plan, piece: Piece) -> Allowance? {
  if not covers(plan, piece, 0) { return none }

  // A larger allowance never needs fewer, so the range can be halved.
  var covered = 0, too_late = max_allowance + 1
  while covered + 1 < too_late {
    middle = (covered + too_late) / 2
    if covers(plan, piece, middle) { covered = middle } else { too_late = middle }
  }

  covered
}

fn covers(plan: Plan, piece: Piece, allowance: Allowance) -> Bool {
  var alike = Plan { ..plan, allowance }
  for edit party in alike.parties { party.details.allowance = none }
  lateness.peak_of(alike, piece.id).count <= piece.details.existing + piece.agreed
}

pub fn describe(margin: Allowance?) -> Text {
  minutes = margin else return "Falls short even on time"
  if minutes == max_allowance {
    "{minutes} minutes or more"
  } else {
    minutes.with_noun("minute", "minutes")
  }
}
