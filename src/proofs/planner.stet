// Why arranging the pieces comes to an end.
part of planner

proof fn only_one_is_in_a_clearing(layout: Layout, piece: Piece) {
  require layout.is_settled(), layout.centers[piece] is some(center) and tracks.is_middle(center)

  claim layout.others_are_on_spots(piece)
}

proof fn some_spot_is_free(layout: Layout) {
  claim any spot in geometry.spots { layout.is_free(spot) }

  spec used = pieces.all.map(piece => layout.centers[piece]?.spot())
  prove every spot: Spot { layout.is_free(spot) or used.has(spot) } by {
    if layout.piece_on(spot) is some(piece) { prove used[piece] == spot }
  }

  geometry.some_slot_is_left(used)
}

spec fn count_away(layout: Layout, homes: [Spot; piece_count]) -> Int {
  pieces.all.count(piece => layout.centers[piece] != homes[piece].center())
}

// A piece that's carried home is one fewer to carry. If it can only step aside, it frees a home.
proof fn carrying_helps(before: Layout, after: Layout, piece: Piece, homes: [Spot; piece_count]) {
  require pieces.are_separate(homes), after.differs_only_in(piece, before)
  require before.centers[piece] != homes[piece].center(),
    after.centers[piece] != before.centers[piece]

  claim count_away(after, homes)
    == count_away(before, homes) - Int(after.centers[piece] == homes[piece].center())
  claim if are_all_taken(before, homes)
      and every other: Piece { after.centers[piece] != homes[other].center() } {
    not are_all_taken(after, homes)
  }

  count_differs_at(
    pieces.all,
    piece,
    it => after.centers[it] != homes[it].center(),
    it => before.centers[it] != homes[it].center(),
  )
  if are_all_taken(before, homes) {
    pigeonhole_in_range(pieces.all, it => before.piece_on(homes[it]) else 0, 0, piece_count)
    if pieces.all.first_where(it => before.piece_on(homes[it]) == piece) is some(owner) {
      prove after.is_free(homes[owner])
    }
  }
}
