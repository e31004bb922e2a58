import ./model { PieceDetails }

test describe {
  none => "Falls short even on time"
  0    => "0 minutes"
  1    => "1 minute"
  59   => "59 minutes"
  60   => "60 minutes or more"
}

// This tries each allowance in turn, as every party's own.
test "the margin is the last allowance before one that isn't covered" (
  seed: u64,
  exist: u8,
  agreed: u8,
) {
  plan = lateness.drawn_plan(seed)
  details = PieceDetails { name: "Bowl", existing: Int(exist) % 12, can_make: 99 }
  piece = Piece { id: "bowl", details, agreed: Int(agreed) % 8 }
  var alike = copy plan, largest: Allowance? = none
  for minutes in 0..=60 {
    for edit party in alike.parties { party.details.allowance = minutes }
    if lateness.needed_peak(alike, "bowl").count <= details.existing + piece.agreed {
      largest = minutes
    }
  }

  expect margin_of(plan, piece) == largest
}
