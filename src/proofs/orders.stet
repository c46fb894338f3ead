// Why each point of a position gets a piece.
part of orders

// A position has no more points of a kind than there are pieces. So once all those pieces have been
// chosen, each of the points has one.
proof fn none_is_left_over(chosen: [Spot?; piece_count], wanted: Position, placement: Placement) {
  require is_matching(chosen, wanted), wanted.placements.has(placement)

  claim chosen.has(placement.spot) or any piece: Piece {
    pieces.letter(piece) == placement.letter and chosen[piece] is none
  }

  spec alike = pieces.all.filter(piece => pieces.letter(piece) == placement.letter)
  spec points = wanted.placements.filter(it => it.letter == placement.letter)
  if every piece in alike { chosen[piece] is not none } {
    pigeonhole(
      alike,
      piece => Placement { letter: placement.letter, spot: chosen[piece] else placement.spot },
      points,
    )
  }
}
