// What a caller can ask the magnet to do, and where each piece belongs once that's done.
part proofs/orders

import ./geometry { Spot }
import ./layout { Layout }
import ./parking { Parking, park_the_rest }
import ./pieces { Piece, piece_count }
import ./position { Placement, Position }

pub type Order =
  | move(Move)
  | set_up(Position)
  | put_back  // What's left of a stopped order, if pieces are nudged but none is on its way.

pub data Move { piece: Piece, to: Spot, captured: Piece? }

pub spec fn Order.is_done_at(self, homes: [Spot; piece_count]) -> Bool {
  match self {
    :move(move) => move.is_done_at(homes)
    :set_up(wanted) => wanted.is_done_at(homes)
    :put_back => true
  }
}

spec fn Move.is_done_at(self, homes: [Spot; piece_count]) -> Bool {
  homes[@piece] == @to
    and if @captured is some(victim) { victim == @piece or homes[victim].is_slot() }
}

// The point where this move leaves a piece that counts as being on `spot`, if it stays in play.
pub fn Move.point_for(self, piece: Piece, spot: Spot?) -> Spot? {
  if piece == @piece { return @to.unless_slot() }
  if @captured == piece or spot == @to { none } else { spot?.unless_slot() }
}

// Whether this order has to leave a piece on the spot where it stands.
pub spec fn Order.spares(self, piece: Piece, spot: Spot) -> Bool {
  match self {
    :move(move) =>
      piece != move.piece and spot != move.to and (move.captured != piece or spot.is_slot())
    :set_up(wanted) => wanted.wants(piece, spot)
    :put_back => true
  }
}

// Whether a piece that stands on `spot` may be given this home. Unless the order is about it, it
// stays, and only a move to its slot can send a parked piece to another.
pub spec fn Order.allows(self, piece: Piece, spot: Spot, home: Spot) -> Bool {
  is_reparked = self is :set_up(_) and spot.is_slot() and home.is_slot()
  home == spot or not (@spares(piece, spot) or is_reparked)
}

// Whether this is a move of another piece than one that belongs on a point of the game, or else
// moves no piece at all.
pub spec fn Order.is_bystander(self, piece: Piece, home: Spot) -> Bool {
  self is :put_back or (self is :move(move) and piece != move.piece and not home.is_slot())
}

// Whether these homes follow the rules of parking. A move may send its own piece to any slot.
pub spec fn Order.parks_properly(self, parking: Parking, homes: [Spot; piece_count]) -> Bool {
  opaque
  match self {
    :move(move) => every piece: Piece { piece == move.piece or parking.is_in_turn(piece, homes) }
    :set_up(_) => parking.is_last_resort(homes)
      and every piece: Piece { parking.is_in_turn(piece, homes) }
    :put_back => every piece: Piece { parking.is_in_turn(piece, homes) }
  }
}

// Returns where each piece belongs once this order is done.
pub fn Order.homes_after(
  self,
  layout: Layout,
  parking: Parking,
  homes: [Spot; piece_count],
) -> [Spot; piece_count] {
  proved require not layout.has_piece_in_hand() and parking.is_current(layout, homes)
  proved require every piece: Piece {
    if @is_bystander(piece, homes[piece]) { layout.centers[piece] == homes[piece].center() }
  }

  claim never panics
  claim @is_done_at(result) and pieces.share_no_home(result)
  claim @parks_properly(parking, result)
  claim every piece: Piece {
    if layout.centers[piece] == homes[piece].center() {
      @allows(piece, homes[piece], result[piece])
    }
  }

  // A move gives no other piece a new point.
  claim if self is :move(move) {
    every piece: Piece {
      piece == move.piece or result[piece].is_slot() or result[piece] == homes[piece]
    }
  }

  match self {
    :move(move) => move.homes_after(layout, parking, homes)
    :set_up(wanted) => homes_in(wanted, layout, parking)
    :put_back => homes
  }
}

// The piece goes to its spot, its capture is parked, and the others keep their homes.
fn Move.homes_after(
  self,
  layout: Layout,
  parking: Parking,
  homes: [Spot; piece_count],
) -> [Spot; piece_count] {
  proved require not layout.has_piece_in_hand() and parking.is_current(layout, homes)
  proved require every piece: Piece {
    piece == @piece or homes[piece].is_slot() or layout.centers[piece] == homes[piece].center()
  }

  claim never panics

  var wanted: [Spot?; piece_count] =
    pieces.map(piece => if @needs_slot(piece, layout, homes[piece]) { none } else { homes[piece] })
  wanted[@piece] = @to
  park_the_rest(layout, parking, wanted, proof_only(@to))
}

// Since the move began, a hand may have set a piece on its destination, or taken the slot that a
// piece was on its way to.
fn Move.needs_slot(self, piece: Piece, layout: Layout, home: Spot) -> Bool {
  @captured == piece or home == @to or (home.is_slot() and layout.centers[piece] != home.center())
}

fn homes_in(wanted: Position, layout: Layout, parking: Parking) -> [Spot; piece_count] {
  proved require not layout.has_piece_in_hand() and parking.agrees_with(layout)

  claim never panics
  claim wanted.is_done_at(result) and pieces.share_no_home(result)
  claim parking.is_last_resort(result) and every piece: Piece { parking.is_in_turn(piece, result) }
  claim every piece: Piece, spot: Spot {
    if layout.centers[piece] == spot.center()
        and (wanted.wants(piece, spot)
          or (parking.slots[piece] == spot and result[piece].is_slot())) {
      result[piece] == spot
    }
  }

  chosen = choose_pieces(layout, parking, wanted)
  prove every placement in wanted.placements {
    chosen.find(placement.spot) is some(piece) and pieces.letter(piece) == placement.letter
  }

  park_the_rest(layout, parking, chosen, proof_only(none))
}

// Decides which of the like pieces takes each of a position's points. The nearest pairs are matched
// first, so a piece that's in place stays. A parked piece only comes back if none in play is left.
fn choose_pieces(layout: Layout, parking: Parking, wanted: Position) -> [Spot?; piece_count] {
  proved require not layout.has_piece_in_hand() and parking.agrees_with(layout)

  claim never panics
  claim is_matching(result, wanted) and prefers_those_in_play(result, parking)
  claim every placement in wanted.placements { result.has(placement.spot) }
  claim every piece: Piece, spot: Spot {
    if wanted.wants(piece, spot) and layout.centers[piece] == spot.center() {
      result[piece] == spot
    }
  }

  var pairs = possible_pairs(wanted)
  pairs.sort_by(pair => reluctance(layout, parking, pair))

  var chosen: [Spot?; piece_count] = [none; piece_count]
  for index, (piece, spot) in pairs {
    invariant is_matching(chosen, wanted) and prefers_those_in_play(chosen, parking)
    invariant every pair in pairs[..index] { chosen[pair.0] is not none or chosen.has(pair.1) }
    invariant every pair in pairs[..index] {
      if is_in_place(layout, pair) { chosen[pair.0] == pair.1 }
    }

    invariant every other: Piece {
      if chosen[other] is some(there) { pairs[..index].has((other, there)) }
    }

    // The pieces that are in place come first.
    prove every pair in pairs[..=index] {
      not pair.1.is_slot()
        and reluctance(layout, parking, pair) <= reluctance(layout, parking, (piece, spot))
    }

    prove if is_in_place(layout, (piece, spot)) {
      every pair in pairs[..index] { is_in_place(layout, pair) }
    }

    // The parked pieces come last.
    proof those_in_play_come_first(pairs, index, parking, wanted)

    if chosen[piece] is none and not chosen.has(spot) { chosen[piece] = spot }
  }

  prove every placement in wanted.placements { chosen.has(placement.spot) } by {
    none_is_left_over(chosen, wanted, placement)
  }

  chosen
}

spec fn prefers_those_in_play(chosen: [Spot?; piece_count], parking: Parking) -> Bool {
  every parked: Piece, other: Piece {
    if parking.slots[parked] is not none
        and parking.slots[other] is none
        and pieces.letter(parked) == pieces.letter(other) {
      chosen[parked] is none or chosen[other] is not none
    }
  }
}

spec fn is_in_place(layout: Layout, pair: (Piece, Spot)) -> Bool {
  layout.centers[pair.0] == pair.1.center()
}

// The lower this is, the sooner a piece is matched with a point.
fn reluctance(layout: Layout, parking: Parking, pair: (Piece, Spot)) -> (Bool, Int) {
  claim result.0 == (parking.slots[pair.0] is not none) and result.1 >= 0
  claim if parking.agrees_with(layout) and not pair.1.is_slot() {
    (result == (false, 0)) == is_in_place(layout, pair)
  }

  (piece, spot) = pair
  (parking.slots[piece] is not none, layout.center(piece).distance_squared(spot.center()))
}

fn possible_pairs(wanted: Position) -> List<(Piece, Spot)> {
  claim every pair in result { wanted.wants(pair.0, pair.1) }
  claim every placement in wanted.placements {
    every piece: Piece {
      pieces.letter(piece) != placement.letter or result.has((piece, placement.spot))
    }
  }

  var pairs = List<(Piece, Spot)>()
  for placement in wanted.placements {
    for piece in 0..piece_count {
      if pieces.letter(piece) == placement.letter { pairs.push((piece, placement.spot)) }
    }
  }

  pairs
}

// Whether each chosen piece has a point of its own, where the position wants one of its kind.
spec fn is_matching(chosen: [Spot?; piece_count], wanted: Position) -> Bool {
  (every piece: Piece {
    if chosen[piece] is some(spot) { wanted.wants(piece, spot) }
  }) and every a: Piece, b: Piece { a == b or chosen[a] is none or chosen[a] != chosen[b] }
}
