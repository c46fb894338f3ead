// Why each entry of the record is true.
part of board

// A piece goes from one point to another, and ousts any that was there.
proof fn one_piece_moves(
  before: Position,
  after: Position,
  was: [Spot?; piece_count],
  points: [Spot?; piece_count],
  piece: Piece,
) {
  require before.shows(was), after.shows(points), pieces_share_no_point(was)
  require every other: Piece {
    other == piece or points[other] == if was[other] == points[piece] { none } else { was[other] }
  }

  claim after.matches(before) or after.is_one_move_from(before, was[piece], points[piece])
}

// Whichever piece counted on this spot may leave play, and the others stay.
proof fn one_piece_may_leave(
  before: Position,
  after: Position,
  was: [Spot?; piece_count],
  points: [Spot?; piece_count],
  spot: Spot,
) {
  require before.shows(was), after.shows(points), pieces_share_no_point(was)
  require every other: Piece {
    points[other] == was[other] or (was[other] == spot and points[other] is none)
  }

  claim after.matches(before) or after.is_one_move_from(before, spot.unless_slot(), none)

  if pieces.all.first_where(it => points[it] != was[it]) is some(ousted) {
    one_piece_moves(before, after, was, points, ousted)
  }
}

// There's no room on the spot of a piece that's only nudged.
proof fn none_is_by(now: Layout, piece: Piece, spot: Spot) {
  require now.has_room(piece, spot.center())

  claim every other: Piece {
    if other != piece and now.centers[other] is some(center) { not tracks.is_by(center, spot) }
  }
}

// If each piece counts as being at its home, the position is the one that the magnet will leave.
proof fn shows_homes(position: Position, points: [Spot?; piece_count], homes: [Spot; piece_count]) {
  require position.shows(points), every piece: Piece { points[piece] == homes[piece].unless_slot() }

  claim position.is_done_at(homes)
}

// Once an order is finished, the pieces are where the record had them.
proof fn comes_true(
  position: Position,
  order: Order,
  now: Layout,
  toyed_with: [Piece],
  homes: [Spot; piece_count],
) {
  require foresees(position, order, points_of(order, now, toyed_with, homes))
  require order.is_done_at(homes),
    every piece: Piece { now.centers[piece] == homes[piece].center() }

  claim position.is_done_at(homes)
  claim foresees(position, none, points_of(none, now, toyed_with, homes))

  prove pieces.share_no_home(homes)

  // This spares the prover a long search.
  if order is not :set_up(_) {
    prove points_of(none, now, toyed_with, homes) == points_of(order, now, toyed_with, homes)
    shows_homes(position, points_of(none, now, toyed_with, homes), homes)
  }
}
