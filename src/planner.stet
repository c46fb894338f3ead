// Plans the strokes that take the pieces where they belong.
import ./geometry { Point, Spot }
import ./layout { Layout }
import ./mechanism { Mechanism, Purpose }
import ./pieces { Piece, piece_count }
import ./route { Nudge }
import ./tracks

// Begins a plan wherever a hand stopped the last one, from the sensed positions alone. At most one
// piece was traveling, and two were nudged. Each goes to its nearest waypoint.
pub fn settle(edit mechanism: Mechanism) {
  proved require not mechanism.planned.has_piece_in_hand()

  spec start = old mechanism.planned
  claim mechanism.now == old mechanism.now and mechanism.planned.is_settled()
  claim every piece: Piece { mechanism.planned.centers[piece] == start.stop_of(piece) }

  // A piece that's in a gap has to be out of it before the gap closes.
  for piece in 0..piece_count {
    invariant every other: Piece { mechanism.planned.stop_of(other) == start.stop_of(other) }
    invariant every done in 0..piece { not mechanism.planned.is_in_gap(done) }

    waypoint = tracks.nearest_waypoint(mechanism.planned.center(piece))
    if tracks.is_clearing(waypoint) { take_to_waypoint(edit mechanism, piece, :carry) }
  }

  for piece in 0..piece_count {
    invariant every other: Piece {
      mechanism.planned.stop_of(other) == start.stop_of(other)
        and not mechanism.planned.is_in_gap(other)
    }

    invariant every done in 0..piece { mechanism.planned.is_on_waypoint(done) }

    take_to_waypoint(edit mechanism, piece, :restore)
  }
}

fn take_to_waypoint(edit mechanism: Mechanism, piece: Piece, purpose: Purpose) {
  proved require mechanism.planned.may_stop(piece)

  claim mechanism.now == old mechanism.now
  claim mechanism.planned.differs_only_in(piece, old mechanism.planned)
  claim mechanism.planned.centers[piece] == (old mechanism.planned).stop_of(piece)
  claim mechanism.planned.is_on_waypoint(piece)

  proof layout.has_way_to_waypoint(mechanism.planned, piece)
  mechanism.add_stroke(piece, tracks.nearest_waypoint(mechanism.planned.center(piece)), purpose)
}

// Takes each piece to its home, and leaves alone those that are there.
pub fn arrange(edit mechanism: Mechanism, homes: [Spot; piece_count]) {
  require Set.of(homes).size == piece_count  // Two pieces would take turns at one home forever.
  proved require mechanism.planned.is_settled()

  claim mechanism.now == old mechanism.now
  claim every piece: Piece { mechanism.planned.centers[piece] == homes[piece].center() }

  loop {
    invariant mechanism.planned.is_settled()

    piece = next_to_carry(mechanism, homes) else return
    carry(edit mechanism, piece, next_stop(mechanism.planned, piece, homes[piece]))
  }
}

// Of the pieces that aren't home, chooses the nearest to the magnet whose home is free. If no home
// is free, those pieces form rings, and moving any of them aside opens one.
fn next_to_carry(mechanism: Mechanism, homes: [Spot; piece_count]) -> Piece? {
  proved require mechanism.planned.is_settled()

  claim if result is some(piece) {
    mechanism.planned.others_are_on_spots(piece)
  } else {
    every piece: Piece { mechanism.planned.centers[piece] == homes[piece].center() }
  }

  layout = mechanism.planned
  magnet = mechanism.strokes.last()?.to else mechanism.magnet

  // A piece that was stopped in a clearing goes first, since routes expect the others on spots.
  if pieces.all.first_where(piece => layout.center(piece).spot() is none) is some(piece) {
    proof only_one_is_in_a_clearing(layout, piece)
    return piece
  }

  away = pieces.all.filter(piece => layout.center(piece) != homes[piece].center())
  away.min_by(piece => (not layout.is_free(homes[piece]), magnet.steps_to(layout.center(piece))))
}

// Returns the piece's home, or if that's taken, a free spot where it can wait.
fn next_stop(layout: Layout, piece: Piece, home: Spot) -> Spot {
  if layout.is_free(home) { return home }
  center = layout.center(piece)
  free = geometry.spots.filter(spot => layout.is_free(spot))
  free.min_by(spot => center.steps_to(spot.center()) + spot.center().steps_to(home.center()))
    else panic("there are more spots than pieces")
}

// Takes one piece to a free spot.
fn carry(edit mechanism: Mechanism, piece: Piece, goal: Spot) {
  proved require mechanism.planned.others_are_on_spots(piece)

  claim mechanism.now == old mechanism.now and mechanism.planned.centers[piece] == goal.center()

  // **Every nudged piece is put back.**
  claim mechanism.planned.differs_only_in(piece, old mechanism.planned)

  legs = route.find(mechanism.planned, piece, goal)
  spec start = mechanism.planned.center(piece)
  for index, leg in legs {
    invariant mechanism.planned.differs_only_in(piece, old mechanism.planned)
    invariant mechanism.planned.centers[piece] == route.end_of(legs[..index], start)

    prove leg.is_passable(old mechanism.planned, piece, route.end_of(legs[..index], start))
    prove leg.is_passable(mechanism.planned, piece, route.end_of(legs[..index], start))
    match leg.nudges {
      none => mechanism.add_stroke(piece, leg.to, :carry)
      some((first, second)) => squeeze(edit mechanism, piece, leg.to, first, second)
    }
  }
}

// The one magnet leaves the piece in a clearing, parts the two in its way, takes it through to the
// next clearing, and closes the gap again.
fn squeeze(edit mechanism: Mechanism, piece: Piece, to: Point, first: Nudge, second: Nudge) {
  proved require mechanism.planned.others_are_on_spots(piece)
  proved require mechanism.planned.centers[piece] is some(from)
    and route.is_squeeze(mechanism.planned, piece, from, to, first, second)

  claim mechanism.now == old mechanism.now and mechanism.planned.centers[piece] == to
  claim mechanism.planned.differs_only_in(piece, old mechanism.planned)

  first_home = mechanism.planned.center(first.piece)
  second_home = mechanism.planned.center(second.piece)
  spec from = mechanism.planned.center(piece)
  proof tracks.nudge_is_clear(first_home, first.to, second_home, second.to, from, to)
  proof tracks.nudge_is_clear(second_home, second.to, first_home, first.to, from, to)
  proof tracks.gap_is_clear(first_home, first.to, second_home, second.to, from, to)
  mechanism.add_stroke(first.piece, first.to, :nudge)
  mechanism.add_stroke(second.piece, second.to, :nudge)
  mechanism.add_stroke(piece, to, :carry)
  mechanism.add_stroke(first.piece, first_home, :restore)
  mechanism.add_stroke(second.piece, second_home, :restore)
}

proof fn only_one_is_in_a_clearing(layout: Layout, piece: Piece) {
  require layout.is_settled(), layout.centers[piece] is some(center) and tracks.is_middle(center)

  claim layout.others_are_on_spots(piece)
}
