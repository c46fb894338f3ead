// What a caller can ask the magnet to do, and where each piece belongs once that's done.
import arrays
import ./geometry { Spot }
import ./layout { Layout }
import ./parking
import ./pieces { Piece, piece_count }
import ./position { Placement }

pub type Order = move(Move) | set_up(List<Placement>)

pub data Move { piece: Piece, to: Spot, captured: List<Piece> }

pub spec fn Move.is_done_at(self, homes: [Spot; piece_count]) -> Bool {
  homes[@piece] == @to and every victim in @captured { victim == @piece or homes[victim].is_slot() }
}

// Changes the homes of the pieces that this order is about. `layout` has to be settled.
pub fn Order.assign_homes(edit self, layout: Layout, edit homes: [Spot; piece_count]) {
  match edit self {
    :move(move) => move.assign_homes(layout, edit homes)
    :set_up(placements) => homes = parking.park_the_rest(layout, choose_pieces(layout, placements))
  }
}

// The piece goes to its spot, the captured are parked, and all the others keep their homes.
fn Move.assign_homes(edit self, layout: Layout, edit homes: [Spot; piece_count]) {
  claim @is_done_at(homes)
  claim @piece == old @piece and @to == old @to
  claim every other: Piece {
    other == @piece
      or (old @captured).has(other)
      or (old homes)[other] == @to
      or homes[other] == (old homes)[other]
  }

  // A hand may have set a piece on the destination since the move began.
  for other in pieces.all {
    if other != @piece and homes[other] == @to { @captured.push_unique(other) }
  }

  var wanted: [Spot?; piece_count] =
    arrays.filled_by(piece => if @captured.has(piece) { none } else { homes[piece] })
  wanted[@piece] = @to
  homes = parking.park_the_rest(layout, wanted)
}

// Decides which of the like pieces takes each of a position's points. The nearest pairs are matched
// first, so a piece that's in place stays. A parked piece only comes back if none in play is left.
fn choose_pieces(layout: Layout, placements: [Placement]) -> [Spot?; piece_count] {
  var pairs = List<(Piece, Spot)>()
  for placement in placements {
    for piece in pieces.all {
      if pieces.set[piece].letter == placement.letter { pairs.push((piece, placement.spot)) }
    }
  }

  pairs.sort_by(((piece, spot)) => {
    center = layout.center(piece)
    (center.spot()?.is_slot() else false, center.distance_squared(spot.center()))
  })

  var chosen: [Spot?; piece_count] = [none; piece_count]
  for (piece, spot) in pairs {
    if chosen[piece] is none and not chosen.has(spot) { chosen[piece] = spot }
  }

  chosen
}
