// Chooses slots at the edge for the pieces that are out of the game.
import ./geometry { Spot }
import ./layout { Layout }
import ./pieces { Piece, piece_count }

// Returns a home for every piece: the one that's wanted for it, or else a slot of its own.
pub fn park_the_rest(layout: Layout, wanted: [Spot?; piece_count]) -> [Spot; piece_count] {
  claim every piece: Piece {
    if wanted[piece] is some(spot) { result[piece] == spot } else { result[piece].is_slot() }
  }

  var homes = pieces.opening, taken = Set.of(wanted.filter_map(spot => spot))
  for piece in 0..piece_count {
    homes[piece] = wanted[piece] else choose_slot(layout, piece, taken)
    taken.add(homes[piece])
  }

  homes
}

// A piece that's parked stays where it is. Otherwise Red's go beside file a and Black's beside
// file i, and the outer column fills first, so that the way to it stays open.
fn choose_slot(layout: Layout, piece: Piece, taken: Set<Spot>) -> Spot {
  claim result.is_slot()

  center = layout.center(piece)
  if center.spot() is some(spot) and spot.is_slot() and not taken.has(spot) { return spot }

  outer_column = if pieces.set[piece].side is :red { -2 } else { geometry.file_count + 1 }
  free =
    geometry.spots.filter(spot => spot.is_slot() and layout.is_free(spot) and not taken.has(spot))
  free.min_by(slot => ((slot.column - outer_column).abs(), center.distance_squared(slot.center())))
    else panic("there are more slots than pieces")
}
