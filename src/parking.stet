// Chooses slots at the edge for the pieces that are out of the game.
part proofs/parking

import ./geometry { Spot }
import ./layout { Layout }
import ./pieces { Piece, piece_count }

// The slot that each piece is parked in, if it is. The sensors alone can't tell, since a route may
// cross a slot, and a hand may stop the magnet just then.
pub type Parking { pub readonly slots: [Spot?; piece_count] }
  claim every piece: Piece {
    if @slots[piece] is some(slot) { slot.is_slot() }
  }

pub fn Parking.new() -> Parking { Parking { slots: [none; piece_count] } }

// Whether the parked pieces are in their slots, and include all whose home is the slot they're in.
pub spec fn Parking.is_current(self, layout: Layout, homes: [Spot; piece_count]) -> Bool {
  @agrees_with(layout) and every piece: Piece {
    if homes[piece].is_slot() and layout.centers[piece] == homes[piece].center() {
      @slots[piece] == homes[piece]
    }
  }
}

pub spec fn Parking.agrees_with(self, layout: Layout) -> Bool {
  every piece: Piece {
    if @slots[piece] is some(slot) { layout.centers[piece] == slot.center() }
  }
}

// A piece is parked from when it reaches the slot where it belongs, until it leaves that slot.
pub fn Parking.update(edit self, layout: Layout, homes: [Spot; piece_count]) {
  claim @is_current(layout, homes)
  claim every piece: Piece {
    @slots[piece] is none or @slots[piece] == homes[piece] or @slots[piece] == (old @slots)[piece]
  }

  @slots = pieces.map(piece => {
    slot = try layout.centers[piece]?.spot()
    if slot.is_slot() and (homes[piece] == slot or @slots[piece] == slot) { slot } else { none }
  })
}

// Whether a parked piece is only brought back if all those like it that are in play stay in play.
pub spec fn Parking.is_last_resort(self, homes: [Spot; piece_count]) -> Bool {
  every parked: Piece, other: Piece {
    if @slots[parked] is not none
        and @slots[other] is none
        and pieces.letter(parked) == pieces.letter(other) {
      homes[parked].is_slot() or not homes[other].is_slot()
    }
  }
}

// Whether a piece that's sent to a slot passes up no spare one in a column that comes first for it.
pub spec fn Parking.is_in_turn(self, piece: Piece, homes: [Spot; piece_count]) -> Bool {
  not homes[piece].is_slot() or @slots[piece] == homes[piece] or every slot: Spot {
    if slot.is_slot() and comes_first(piece, slot, homes[piece]) {
      homes.has(slot) or @slots.has(slot)
    }
  }
}

// Red fills the columns from w to z, and Black from z to w.
spec fn comes_first(piece: Piece, slot: Spot, other: Spot) -> Bool {
  if pieces.set[piece].side is :red {
    slot.column < other.column
  } else {
    slot.column > other.column
  }
}

// Returns a home for every piece: the one that's wanted for it, or else a slot of its own.
// The only slot that may be wanted for a piece that isn't in it is `destination`.
pub fn park_the_rest(
  layout: Layout,
  parking: Parking,
  wanted: [Spot?; piece_count],
  destination: ProofOnly<Spot?>,
) -> [Spot; piece_count] {
  proved require not layout.has_piece_in_hand() and parking.agrees_with(layout)
  proved require every a: Piece, b: Piece { a == b or wanted[a] is none or wanted[a] != wanted[b] }
  proved require every piece: Piece {
    if wanted[piece] is some(spot) and spot.is_slot() {
      destination == spot or parking.slots[piece] == spot
    }
  }

  // **There's always a slot.**
  claim never panics
  claim pieces.share_no_home(result)
  claim every piece: Piece {
    if wanted[piece] is some(spot) { result[piece] == spot } else { result[piece].is_slot() }
  }

  // A piece that's parked keeps its slot, unless that's wanted.
  claim every piece: Piece, slot: Spot {
    if wanted[piece] is none and parking.slots[piece] == slot and not wanted.has(slot) {
      result[piece] == slot
    }
  }

  claim every piece: Piece {
    wanted[piece] is not none or parking.is_in_turn(piece, result)
  }

  var homes = pieces.opening, taken = Set.of(wanted.filter_map(spot => spot))
  for piece in 0..piece_count {
    invariant every done in 0..piece {
      if wanted[done] is some(spot) { homes[done] == spot } else { homes[done].is_slot() }
    }

    invariant every other: Piece, slot: Spot {
      if wanted[other] is none and parking.slots[other] == slot and not wanted.has(slot) {
        if other < piece { homes[other] == slot } else { not taken.has(slot) }
      }
    }

    invariant every done in 0..piece { taken.has(homes[done]) }
    invariant every spot: Spot {
      if wanted.has(spot) { taken.has(spot) }
    }

    invariant every a in 0..piece {
      (wanted[a] is not none or not wanted.has(homes[a]))
        and every b in 0..a { homes[a] != homes[b] }
    }

    invariant every spot in taken {
      wanted.has(spot) or any done in 0..piece { homes[done] == spot }
    }

    invariant every done in 0..piece {
      wanted[done] is not none or parking.slots[done] == homes[done] or every slot: Spot {
        if slot.is_slot() and comes_first(done, slot, homes[done]) {
          taken.has(slot) or parking.slots.has(slot)
        }
      }
    }

    // Each piece uses up at most one slot, so one is always left.
    invariant is_accounted_for(taken, parking, homes, piece, destination)

    proof has_free_slot(taken, parking, homes, piece, destination)
    home = wanted[piece] else choose_slot(layout, parking, piece, taken)
    prove if wanted[piece] is none and own_slot(parking, piece, destination) is some(slot) {
      parking.slots[piece] == slot and not wanted.has(slot) and home == slot
    }

    homes[piece] = home
    taken.add(home)
  }

  homes
}

// A piece that's parked stays where it is. Otherwise Red's go beside file a and Black's beside
// file i, and the outer column fills first, so that the way to it stays open.
fn choose_slot(layout: Layout, parking: Parking, piece: Piece, taken: Set<Spot>) -> Spot {
  proved require layout.centers[piece] is not none and has_slot(parking, taken)

  claim never panics
  claim result.is_slot() and not taken.has(result)
  claim not parking.slots.has(result) or parking.slots[piece] == result
  claim every slot: Spot {
    if parking.slots[piece] == slot and not taken.has(slot) { result == slot }
  }

  claim parking.slots[piece] == result or every slot: Spot {
    if slot.is_slot() and comes_first(piece, slot, result) {
      taken.has(slot) or parking.slots.has(slot)
    }
  }

  proof geometry.every_spot_is_listed()
  if parking.slots[piece] is some(slot) and not taken.has(slot) { return slot }

  center = layout.center(piece)
  outer_column = if pieces.set[piece].side is :red { -2 } else { geometry.file_count + 1 }
  free = geometry.spots.filter(
    spot => spot.is_slot() and not parking.slots.has(spot) and not taken.has(spot)
  )
  free.min_by(slot => ((slot.column - outer_column).abs(), center.distance_squared(slot.center())))
    else panic("there are more slots than pieces")
}

spec fn has_slot(parking: Parking, taken: Set<Spot>) -> Bool {
  any spot in geometry.spots {
    spot.is_slot() and not parking.slots.has(spot) and not taken.has(spot)
  }
}
