// Why each entry of the record is true.
part of game

// A piece goes from one point to another, and ousts any that was there.
proof fn one_piece_moves(
  before: Position,
  after: Position,
  was: [Spot?; piece_count],
  points: [Spot?; piece_count],
  piece: Piece,
) {
  require before.shows(was), after.shows(points), pieces_share_no_point(was)
  require every other: Piece {
    other == piece or points[other] == if was[other] == points[piece] { none } else { was[other] }
  }

  claim after.matches(before) or after.is_one_move_from(before, was[piece], points[piece])
}

// Whichever piece counted on this spot may leave play, and the others stay.
proof fn one_piece_may_leave(
  before: Position,
  after: Position,
  was: [Spot?; piece_count],
  points: [Spot?; piece_count],
  spot: Spot,
) {
  require before.shows(was), after.shows(points), pieces_share_no_point(was)
  require every other: Piece {
    points[other] == was[other] or (was[other] == spot and points[other] is none)
  }

  claim after.matches(before) or after.is_one_move_from(before, spot.unless_slot(), none)

  if pieces.all.first_where(it => points[it] != was[it]) is some(ousted) {
    one_piece_moves(before, after, was, points, ousted)
  }
}

// If each piece counts as being at its home, the position is the one that the magnet will leave.
proof fn shows_homes(position: Position, points: [Spot?; piece_count], homes: [Spot; piece_count]) {
  require position.shows(points), every piece: Piece { points[piece] == homes[piece].unless_slot() }

  claim position.is_done_at(homes)
}

// Once an order is finished, the pieces are where the record had them.
pub proof fn comes_true(game: Game, position: Position) {
  require game.foresees(position), game.order is some(order) and order.is_done_at(game.homes)
  require pieces.share_no_home(game.homes), every piece: Piece { not game.is_ousted[piece] }

  spec finished = Game { ..game, order: none }
  claim position.is_done_at(game.homes) and finished.foresees(position)

  // This spares the prover a long search.
  if game.order is not some(:set_up(_)) {
    prove points_of(finished) == points_of(game)
    shows_homes(position, points_of(finished), game.homes)
  }
}
