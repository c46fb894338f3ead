// What a caller can ask the magnet to do, and where each piece belongs once that's done.
import arrays
import ./geometry { Spot }
import ./layout { Layout }
import ./parking
import ./pieces { Piece, piece_count }

pub data Move { piece: Piece, to: Spot, captured: List<Piece> }

// The piece goes to its spot, the captured are parked, and all the others keep their homes.
pub fn Move.homes_after(self, layout: Layout, homes: [Spot; piece_count]) -> [Spot; piece_count] {
  claim result[@piece] == @to
  claim every other: Piece {
    other == @piece
      or if @captured.has(other) { result[other].is_slot() } else { result[other] == homes[other] }
  }

  var wanted: [Spot?; piece_count] =
    arrays.filled_by(piece => if @captured.has(piece) { none } else { homes[piece] })
  wanted[@piece] = @to
  parking.park_the_rest(layout, wanted)
}
