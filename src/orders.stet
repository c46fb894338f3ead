// What a caller can ask the magnet to do, and where each piece belongs once that's done.
import ./geometry { Spot }
import ./layout { Layout }
import ./parking
import ./pieces { Piece, piece_count }
import ./position { Placement }

pub type Order = move(Move) | set_up(List<Placement>)

pub data Move { piece: Piece, to: Spot, captured: Piece? }

pub spec fn Move.is_done_at(self, homes: [Spot; piece_count]) -> Bool {
  homes[@piece] == @to
    and if @captured is some(victim) { victim == @piece or homes[victim].is_slot() }
}

// Whether this order has to leave a piece on the game point that's its home.
pub spec fn Order.spares(self, piece: Piece, home: Spot) -> Bool {
  self is :move(move)
    and piece != move.piece
    and move.captured != piece
    and home != move.to
    and not home.is_slot()
}

// Returns where each piece belongs once this order is done. `layout` has to be settled.
pub fn Order.homes_after(self, layout: Layout, homes: [Spot; piece_count]) -> [Spot; piece_count] {
  claim if self is :move(move) { move.is_done_at(result) }
  claim every piece: Piece {
    if @spares(piece, homes[piece]) { result[piece] == homes[piece] }
  }

  match self {
    :move(move) => move.homes_after(layout, homes)
    :set_up(placements) => parking.park_the_rest(layout, choose_pieces(layout, placements))
  }
}

// The piece goes to its spot, its capture is parked, and the others keep their homes.
fn Move.homes_after(self, layout: Layout, homes: [Spot; piece_count]) -> [Spot; piece_count] {
  var wanted: [Spot?; piece_count] =
    pieces.map(piece => if @needs_slot(piece, layout, homes[piece]) { none } else { homes[piece] })
  wanted[@piece] = @to
  parking.park_the_rest(layout, wanted)
}

// Since the move began, a hand may have set a piece on its destination, or taken the slot that a
// piece was on its way to.
fn Move.needs_slot(self, piece: Piece, layout: Layout, home: Spot) -> Bool {
  @captured == piece or home == @to or (home.is_slot() and layout.center(piece) != home.center())
}

// Decides which of the like pieces takes each of a position's points. The nearest pairs are matched
// first, so a piece that's in place stays. A parked piece only comes back if none in play is left.
fn choose_pieces(layout: Layout, placements: [Placement]) -> [Spot?; piece_count] {
  var pairs = List<(Piece, Spot)>()
  for placement in placements {
    for piece in pieces.all {
      if pieces.set[piece].letter == placement.letter { pairs.push((piece, placement.spot)) }
    }
  }

  pairs.sort_by(((piece, spot)) => {
    center = layout.center(piece)
    (center.spot()?.is_slot() else false, center.distance_squared(spot.center()))
  })

  var chosen: [Spot?; piece_count] = [none; piece_count]
  for (piece, spot) in pairs {
    if chosen[piece] is none and not chosen.has(spot) { chosen[piece] = spot }
  }

  chosen
}
