// What a caller can ask the magnet to do, and where each piece belongs once that's done.
import arrays
import ./geometry { Spot }
import ./layout { Layout }
import ./parking
import ./pieces { Piece, piece_count }
import ./position { Placement }

pub type Order = move(Move) | set_up(List<Placement>)

pub data Move { piece: Piece, to: Spot, captured: List<Piece> }

pub fn Order.homes_after(self, layout: Layout, homes: [Spot; piece_count]) -> [Spot; piece_count] {
  match self {
    :move(move) => move.homes_after(layout, homes)
    :set_up(placements) => parking.park_the_rest(layout, choose_pieces(layout, placements))
  }
}

// The piece goes to its spot, the captured are parked, and all the others keep their homes.
fn Move.homes_after(self, layout: Layout, homes: [Spot; piece_count]) -> [Spot; piece_count] {
  claim result[@piece] == @to
  claim every other: Piece {
    other == @piece
      or if @captured.has(other) { result[other].is_slot() } else { result[other] == homes[other] }
  }

  var wanted: [Spot?; piece_count] =
    arrays.filled_by(piece => if @captured.has(piece) { none } else { homes[piece] })
  wanted[@piece] = @to
  parking.park_the_rest(layout, wanted)
}

// Decides which of the like pieces takes each of a position's points. The nearest pairs are matched
// first, so a piece that's in place stays. A parked piece only comes back if none in play is left.
fn choose_pieces(layout: Layout, placements: [Placement]) -> [Spot?; piece_count] {
  var pairs = List<(Piece, Spot)>()
  for placement in placements {
    for piece in pieces.all {
      if pieces.set[piece].letter == placement.letter { pairs.push((piece, placement.spot)) }
    }
  }

  pairs.sort_by(((piece, spot)) => {
    center = layout.center(piece)
    (center.spot()?.is_slot() else false, center.distance_squared(spot.center()))
  })

  var chosen: [Spot?; piece_count] = [none; piece_count]
  for (piece, spot) in pairs {
    if chosen[piece] is none and not chosen.has(spot) { chosen[piece] = spot }
  }

  chosen
}
