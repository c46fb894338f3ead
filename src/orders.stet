// What a caller can ask the magnet to do, and where each piece belongs once that's done.
import ./geometry { Spot }
import ./layout { Layout }
import ./parking
import ./pieces { Piece, piece_count }
import ./position { Placement, Position }

pub type Order = move(Move) | set_up(Position)

pub data Move { piece: Piece, to: Spot, captured: Piece? }

pub spec fn Order.is_done_at(self, homes: [Spot; piece_count]) -> Bool {
  match self {
    :move(move) => move.is_done_at(homes)
    :set_up(wanted) => wanted.is_done_at(homes)
  }
}

spec fn Move.is_done_at(self, homes: [Spot; piece_count]) -> Bool {
  homes[@piece] == @to
    and if @captured is some(victim) { victim == @piece or homes[victim].is_slot() }
}

// Whether this order has to leave a piece on the game point that's its home.
pub spec fn Order.spares(self, piece: Piece, home: Spot) -> Bool {
  self is :move(move)
    and piece != move.piece
    and move.captured != piece
    and home != move.to
    and not home.is_slot()
}

// Returns where each piece belongs once this order is done. `layout` has to be settled.
pub fn Order.homes_after(self, layout: Layout, homes: [Spot; piece_count]) -> [Spot; piece_count] {
  claim @is_done_at(result)
  claim every piece: Piece {
    if @spares(piece, homes[piece]) { result[piece] == homes[piece] }
  }

  match self {
    :move(move) => move.homes_after(layout, homes)
    :set_up(wanted) => parking.park_the_rest(layout, choose_pieces(layout, wanted))
  }
}

// The piece goes to its spot, its capture is parked, and the others keep their homes.
fn Move.homes_after(self, layout: Layout, homes: [Spot; piece_count]) -> [Spot; piece_count] {
  var wanted: [Spot?; piece_count] =
    pieces.map(piece => if @needs_slot(piece, layout, homes[piece]) { none } else { homes[piece] })
  wanted[@piece] = @to
  parking.park_the_rest(layout, wanted)
}

// Since the move began, a hand may have set a piece on its destination, or taken the slot that a
// piece was on its way to.
fn Move.needs_slot(self, piece: Piece, layout: Layout, home: Spot) -> Bool {
  @captured == piece or home == @to or (home.is_slot() and layout.center(piece) != home.center())
}

// Decides which of the like pieces takes each of a position's points. The nearest pairs are matched
// first, so a piece that's in place stays. A parked piece only comes back if none in play is left.
fn choose_pieces(layout: Layout, wanted: Position) -> [Spot?; piece_count] {
  claim is_matching(result, wanted)
  claim every placement in wanted.placements { result.has(placement.spot) }

  var pairs = possible_pairs(wanted)
  pairs.sort_by(((piece, spot)) => {
    center = layout.center(piece)
    (center.spot()?.is_slot() else false, center.distance_squared(spot.center()))
  })

  var chosen: [Spot?; piece_count] = [none; piece_count]
  for index, (piece, spot) in pairs {
    invariant is_matching(chosen, wanted)
    invariant every pair in pairs[..index] { chosen[pair.0] is not none or chosen.has(pair.1) }

    if chosen[piece] is none and not chosen.has(spot) { chosen[piece] = spot }
  }

  prove every placement in wanted.placements { chosen.has(placement.spot) } by {
    none_is_left_over(chosen, wanted, placement)
  }

  chosen
}

fn possible_pairs(wanted: Position) -> List<(Piece, Spot)> {
  claim every pair in result { wanted.wants(pair.0, pair.1) }
  claim every placement in wanted.placements {
    every piece: Piece {
      pieces.letter(piece) != placement.letter or result.has((piece, placement.spot))
    }
  }

  var pairs = List<(Piece, Spot)>()
  for placement in wanted.placements {
    for piece in 0..piece_count {
      if pieces.letter(piece) == placement.letter { pairs.push((piece, placement.spot)) }
    }
  }

  pairs
}

// Whether each chosen piece has a point of its own, where the position wants one of its kind.
spec fn is_matching(chosen: [Spot?; piece_count], wanted: Position) -> Bool {
  (every piece: Piece {
    if chosen[piece] is some(spot) { wanted.wants(piece, spot) }
  }) and every a: Piece, b: Piece { a == b or chosen[a] is none or chosen[a] != chosen[b] }
}

// A position has no more points of a kind than there are pieces. So once all those pieces have been
// chosen, each of the points has one.
proof fn none_is_left_over(chosen: [Spot?; piece_count], wanted: Position, placement: Placement) {
  require is_matching(chosen, wanted), wanted.placements.has(placement)

  claim chosen.has(placement.spot) or any piece: Piece {
    pieces.letter(piece) == placement.letter and chosen[piece] is none
  }

  spec alike = pieces.all.filter(piece => pieces.letter(piece) == placement.letter)
  spec points = wanted.placements.filter(it => it.letter == placement.letter)
  if every piece in alike { chosen[piece] is not none } {
    pigeonhole(
      alike,
      piece => Placement { letter: placement.letter, spot: chosen[piece] else placement.spot },
      points,
    )
  }
}
