// Why each point of a position gets a piece.
part of orders

// A position has no more points of a kind than there are pieces. So once all those pieces have been
// chosen, each of the points has one.
proof fn none_is_left_over(chosen: [Spot?; piece_count], wanted: Position, placement: Placement) {
  require is_matching(chosen, wanted), wanted.placements.has(placement)

  claim chosen.has(placement.spot) or any piece: Piece {
    pieces.letter(piece) == placement.letter and chosen[piece] is none
  }

  spec alike = pieces.all.filter(piece => pieces.letter(piece) == placement.letter)
  spec points = wanted.placements.filter(it => it.letter == placement.letter)
  if every piece in alike { chosen[piece] is not none } {
    pigeonhole(
      alike,
      piece => Placement { letter: placement.letter, spot: chosen[piece] else placement.spot },
      points,
    )
  }
}

// By the time that a parked piece is offered a point, so have all those like it that are in play.
proof fn those_in_play_come_first(
  pairs: [(Piece, Spot)],
  index: Int,
  parking: Parking,
  wanted: Position,
) {
  require 0 <= index < pairs.size
  require wanted.wants(pairs[index].0, pairs[index].1)
  require every placement in wanted.placements {
    every piece: Piece {
      pieces.letter(piece) != placement.letter or pairs.has((piece, placement.spot))
    }
  }

  require every later in index..pairs.size {
    parking.slots[pairs[index].0] is none or parking.slots[pairs[later].0] is not none
  }

  spec (piece, spot) = (pairs[index].0, pairs[index].1)
  claim parking.slots[piece] is none or every other: Piece {
    if parking.slots[other] is none and pieces.letter(other) == pieces.letter(piece) {
      pairs[..index].has((other, spot))
    }
  }
}
