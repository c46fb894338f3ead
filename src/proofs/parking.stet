// Why the slots never run out.
part of parking

// Returns the slot that a piece is parked in, unless it has to give that up.
spec fn own_slot(parking: Parking, piece: Piece, destination: Spot?) -> Spot? {
  if parking.slots[piece] == destination { none } else { parking.slots[piece] }
}

// Whether each empty slot that's taken is the destination, or went to a piece that had no slot.
spec fn is_accounted_for(
  taken: Set<Spot>,
  parking: Parking,
  homes: [Spot; piece_count],
  done: Int,
  destination: Spot?,
) -> Bool {
  every slot in taken {
    if slot.is_slot() and destination != slot and not parking.slots.has(slot) {
      any piece: Piece {
        piece < done and homes[piece] == slot and own_slot(parking, piece, destination) is none
      }
    }
  }
}

// So each piece uses up at most one slot.
proof fn has_free_slot(
  taken: Set<Spot>,
  parking: Parking,
  homes: [Spot; piece_count],
  done: Int,
  destination: Spot?,
) {
  require is_accounted_for(taken, parking, homes, done, destination)

  claim has_slot(parking, taken)

  spec used = pieces.all.map(piece => some(own_slot(parking, piece, destination) else homes[piece]))
    + [destination]
  prove every piece: Piece {
    used[piece] == (own_slot(parking, piece, destination) else homes[piece])
  }

  // A slot that's parked in is its piece's own, or else the destination.
  prove every slot: Spot {
    if slot.is_slot() and parking.slots.has(slot) { used.has(slot) }
  }

  prove every slot in taken {
    if slot.is_slot() { used.has(slot) }
  }

  geometry.some_slot_is_left(used)
}
