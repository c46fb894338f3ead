// Plans the strokes that take the pieces where they belong.
import ./geometry { Point, Spot }
import ./layout { Layout }
import ./mechanism { Mechanism }
import ./pieces { Piece, piece_count }
import ./route { Nudge }
import ./tracks

// Begins a plan wherever a hand stopped the last one, from the sensed positions alone. At most one
// piece was traveling, and two were nudged. Each goes to its nearest waypoint.
pub fn settle(edit mechanism: Mechanism) {
  claim mechanism.now == old mechanism.now

  layout = mechanism.planned
  stops = pieces.all.map(piece => (piece, tracks.nearest_waypoint(layout.center(piece))))

  // A piece that's in a gap has to be out of it before the gap closes.
  for (piece, stop) in stops {
    if stop.spot() is none { mechanism.add_stroke(piece, stop, :carry) }
  }

  for (piece, stop) in stops {
    if stop.spot() is not none { mechanism.add_stroke(piece, stop, :restore) }
  }
}

// Takes each piece to its home, and leaves alone those that are there. They have to be settled.
pub fn arrange(edit mechanism: Mechanism, homes: [Spot; piece_count]) {
  require Set.of(homes).size == piece_count  // Two pieces would take turns at one home forever.

  claim mechanism.now == old mechanism.now
  claim every piece: Piece { mechanism.planned.centers[piece] == homes[piece].center() }

  loop {
    piece = next_to_carry(mechanism, homes) else return
    carry(edit mechanism, piece, next_stop(mechanism.planned, piece, homes[piece]))
  }
}

// Of the pieces that aren't home, chooses the nearest to the magnet whose home is free. If no home
// is free, those pieces form rings, and moving any of them aside opens one.
fn next_to_carry(mechanism: Mechanism, homes: [Spot; piece_count]) -> Piece? {
  layout = mechanism.planned
  magnet = mechanism.strokes.last()?.to else mechanism.magnet
  away = pieces.all.filter(piece => layout.center(piece) != homes[piece].center())

  // A piece that was stopped in a clearing goes first, since routes expect the others on spots.
  if away.first_where(piece => layout.center(piece).spot() is none) is some(piece) { return piece }

  away.min_by(piece => (not layout.is_free(homes[piece]), magnet.steps_to(layout.center(piece))))
}

// Returns the piece's home, or if that's taken, a free spot where it can wait.
fn next_stop(layout: Layout, piece: Piece, home: Spot) -> Spot {
  if layout.is_free(home) { return home }
  center = layout.center(piece)
  free = geometry.spots.filter(spot => layout.is_free(spot))
  free.min_by(spot => center.steps_to(spot.center()) + spot.center().steps_to(home.center()))
    else panic("there are more spots than pieces")
}

// Takes one piece to a free spot.
fn carry(edit mechanism: Mechanism, piece: Piece, goal: Spot) {
  claim mechanism.now == old mechanism.now

  // **Every nudged piece is put back.**
  claim mechanism.planned.differs_only_in(piece, old mechanism.planned)

  for leg in route.find(mechanism.planned, piece, goal) {
    match leg.nudges {
      none => mechanism.add_stroke(piece, leg.to, :carry)
      some((first, second)) => squeeze(edit mechanism, piece, leg.to, first, second)
    }
  }
}

// The one magnet leaves the piece in a clearing, parts the two in its way, takes it through to the
// next clearing, and closes the gap again.
fn squeeze(edit mechanism: Mechanism, piece: Piece, to: Point, first: Nudge, second: Nudge) {
  first_home = mechanism.planned.center(first.piece)
  second_home = mechanism.planned.center(second.piece)
  mechanism.add_stroke(first.piece, first.to, :nudge)
  mechanism.add_stroke(second.piece, second.to, :nudge)
  mechanism.add_stroke(piece, to, :carry)
  mechanism.add_stroke(first.piece, first_home, :restore)
  mechanism.add_stroke(second.piece, second_home, :restore)
}
