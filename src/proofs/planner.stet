// Why arranging the pieces comes to an end, and why a squeeze is clear and rightly priced.
part of planner

proof fn only_one_is_on_a_middle(layout: Layout, piece: Piece) {
  require layout.is_settled(), layout.centers[piece] is some(center) and tracks.is_middle(center)

  claim layout.others_are_on_spots(piece)
}

proof fn some_spot_is_free(layout: Layout) {
  claim any spot in geometry.spots { layout.is_free(spot) }

  spec used = pieces.all.map(piece => layout.centers[piece]?.spot())
  prove every spot: Spot { layout.is_free(spot) or used.has(spot) } by {
    if layout.piece_on(spot) is some(piece) { prove used[piece] == spot }
  }

  geometry.some_slot_is_left(used)
}

spec fn count_away(layout: Layout, homes: [Spot; piece_count]) -> Int {
  pieces.all.count(piece => layout.centers[piece] != homes[piece].center())
}

// A piece that's carried home is one fewer to carry. If it can only step aside, it frees a home.
proof fn carrying_helps(before: Layout, after: Layout, piece: Piece, homes: [Spot; piece_count]) {
  require pieces.share_no_home(homes), after.differs_only_in(piece, before)
  require before.centers[piece] != homes[piece].center(),
    after.centers[piece] != before.centers[piece]

  claim count_away(after, homes)
    == count_away(before, homes) - Int(after.centers[piece] == homes[piece].center())
  claim if are_all_taken(before, homes)
      and every other: Piece { after.centers[piece] != homes[other].center() } {
    not are_all_taken(after, homes)
  }

  count_differs_at(
    pieces.all,
    piece,
    it => after.centers[it] != homes[it].center(),
    it => before.centers[it] != homes[it].center(),
  )
  if are_all_taken(before, homes) {
    pigeonhole_in_range(pieces.all, it => before.piece_on(homes[it]) else 0, 0, piece_count)
    if pieces.all.first_where(it => before.piece_on(homes[it]) == piece) is some(owner) {
      prove after.is_free(homes[owner])
    }
  }
}

// ## A squeeze

// Whether only the three pieces of a squeeze have moved, each to the other end of its stroke.
spec fn is_during_squeeze(
  start: Layout,
  now: Layout,
  piece: Piece,
  to: Point,
  first: Nudge,
  second: Nudge,
) -> Bool {
  start.others_are_on_spots(piece)
    and start.centers[piece] is some(from)
    and lanes.is_squeeze(start, piece, from, to, first, second)
    and every it: Piece {
      now.centers[it] == start.centers[it]
        or (it == piece and now.centers[it] == to)
        or (it == first.piece and now.centers[it] == first.to)
        or (it == second.piece and now.centers[it] == second.to)
    }
}

proof fn nudge_has_way(
  start: Layout,
  now: Layout,
  piece: Piece,
  to: Point,
  nudge: Nudge,
  facing: Nudge,
) {
  require is_during_squeeze(start, now, piece, to, nudge, facing)

  claim now.has_way(
    nudge.piece,
    if now.centers[nudge.piece] == nudge.to { nudge.from } else { nudge.to },
  )

  tracks.nudge_is_clear(nudge.from, nudge.to, facing.from, facing.to, start.center(piece), to)
}

proof fn gap_has_way(
  start: Layout,
  now: Layout,
  piece: Piece,
  to: Point,
  first: Nudge,
  second: Nudge,
) {
  require is_during_squeeze(start, now, piece, to, first, second)
  require now.centers[piece] == start.centers[piece]
  require now.centers[first.piece] == first.to, now.centers[second.piece] == second.to

  claim now.has_way(piece, to)

  tracks.gap_is_clear(first.from, first.to, second.from, second.to, start.center(piece), to)
}

proof fn squeeze_is_measured(from: Point, to: Point, first: Nudge, second: Nudge) {
  require tracks.is_gap(from, to), first.from != second.from
  require tracks.makes_way(first.from, first.to, from, to)
  require tracks.makes_way(second.from, second.to, from, to)

  claim first.from.steps_to(first.to) == 10 and first.to.steps_to(first.from) == 10
  claim second.from.steps_to(second.to) == 10 and second.to.steps_to(second.from) == 10
  claim first.to.steps_to(second.from) == 50 and first.from.steps_to(second.to) == 50
  claim second.to.steps_to(from) == 30 and to.steps_to(first.to) == 30
  claim from.steps_to(to) == 40 and second.from.steps_to(to) == 20
}
