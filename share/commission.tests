import ./model { PieceDetails }

// Ten exist, six more can be made, and four of those are agreed.
fn figures(needed: Int) -> (Int, Int, Int, Int) {
  piece = Piece {
    id: "",
    details: PieceDetails { name: "Bowl", existing: 10, can_make: 6 },
    agreed: 4,
  }

  standing = Standing { piece, needed }
  (standing.commission(), standing.to_agree(), standing.out_of_reach(), standing.spare())
}

expect figures(each(0, 10)) == (4, 0, 0, 4)
expect figures(13) == (4, 0, 0, 1)
expect figures(14) == (4, 0, 0, 0)
expect figures(16) == (6, 2, 0, 0)
expect figures(19) == (9, 2, 3, 0)
