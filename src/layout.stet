// Where each piece is. Other modules can't write that, so every movement is one of these methods.
part proofs/layout

import ./geometry { Point, Spot, touches }
import ./pieces { Piece, piece_count }
import ./tracks

// Each piece has one entry: its center, or none while it's in a hand.
pub type Layout { pub readonly centers: [Point?; piece_count] }
  // **No two pieces touch.**
  claim every a: Piece, b: Piece { a == b or are_apart(@centers[a], @centers[b]) }

  // **Wherever a hand stops the pieces, the magnet can go on from there.**
  claim every piece: Piece {
    if @centers[piece] is some(center) { @admits(piece, center) }
  }

// The claim has its own wording of the rule, and doesn't rely on `touches`.
spec fn are_apart(first: Point?, second: Point?) -> Bool {
  a = first else return true
  b = second else return true
  (a.x - b.x) * (a.x - b.x) + (a.y - b.y) * (a.y - b.y) > 28 * 28
}

pub spec fn Layout.differs_only_in(self, piece: Piece, before: Layout) -> Bool {
  every other: Piece { other == piece or @centers[other] == before.centers[other] }
}

pub spec fn Layout.has_room(self, piece: Piece, center: Point) -> Bool {
  every other: Piece { other == piece or are_apart(center, @centers[other]) }
}

// Whether a piece may be here, with the others where they are.
pub spec fn Layout.admits(self, piece: Piece, center: Point) -> Bool {
  tracks.is_on_track(center) and every other: Piece {
    if other != piece and @centers[other] is some(there) { tracks.fit(center, there) }
  }
}

// Whether a piece can slide from where it is to `to`.
pub spec fn Layout.has_way(self, piece: Piece, to: Point) -> Bool {
  @centers[piece] is some(from) and every point: Point {
    if point.lies_on(from, to) { @admits(piece, point) }
  }
}

// Stands each piece on its spot.
pub fn Layout.on_spots(spots: [Spot; piece_count]) -> Layout {
  claim every piece: Piece { result.centers[piece] == spots[piece].center() }

  var layout = Layout { centers: [none; piece_count] }
  for piece in 0..piece_count {
    invariant every done in 0..piece { layout.centers[done] == spots[done].center() }

    if not layout.put(piece, spots[piece].center()) { panic("two pieces were given one spot") }
  }

  layout
}

pub fn Layout.opening() -> Layout { Layout.on_spots(pieces.opening) }

// Returns the piece whose center is exactly on this spot.
pub fn Layout.piece_on(self, spot: Spot) -> Piece? {
  @centers.find_where(center => center == spot.center())
}

pub fn Layout.spots(self) -> [Spot; piece_count] {
  proved require @is_on_spots()

  claim never panics
  claim every piece: Piece { @centers[piece] == result[piece].center() }

  pieces.map(piece => @center(piece).spot() else panic("every piece is on a spot"))
}

// Whether a piece is over a spot's sensor, as a nudged one still is.
fn Layout.covers(self, piece: Piece, spot: Spot) -> Bool {
  radius = geometry.diameter / 2
  @centers[piece] is some(center) and center.distance_squared(spot.center()) <= radius * radius
}

// The claims have their own wording of that.
pub spec fn is_sensed(center: Point?, spot: Spot) -> Bool {
  // So no piece is over two sensors.
  claim if result and center is some(at) { at.steps_to(spot.center()) <= 14 }

  at = center else return false
  (dx, dy) = (at.x - 40 * spot.column, at.y - 40 * spot.rank)
  dx * dx + dy * dy <= 14 * 14
}

// Whether this is the spot whose sensor sees a piece, or is none because no sensor does.
pub spec fn is_reading_for(center: Point?, reading: Spot?) -> Bool {
  if reading is some(spot) {
    is_sensed(center, spot)
  } else {
    every spot: Spot { not is_sensed(center, spot) }
  }
}

pub fn Layout.piece_over(self, spot: Spot) -> Piece? {
  claim if result is some(piece) {
    is_sensed(@centers[piece], spot)
  } else {
    every piece: Piece { not is_sensed(@centers[piece], spot) }
  }

  pieces.all.first_where(piece => @covers(piece, spot))
}

pub fn Layout.spot_under(self, piece: Piece) -> Spot? {
  claim is_reading_for(@centers[piece], result)

  proof geometry.every_spot_is_listed()
  geometry.spots.first_where(spot => @covers(piece, spot))
}

pub fn Layout.is_free(self, spot: Spot) -> Bool { @piece_on(spot) is none }

pub inline fn Layout.center(self, piece: Piece) -> Point {
  @centers[piece] else panic("the magnet isn't given a piece that's in a hand")
}

// Slides a piece one step.
pub fn Layout.slide(edit self, piece: Piece, goal: Point) {
  proved require @has_way(piece, goal)

  claim never panics
  claim (old @centers)[piece] is some(from) and @centers[piece] == from.toward(goal)
  claim @differs_only_in(piece, old self)
  claim @has_way(piece, goal)

  proof geometry.after_a_step(@center(piece), goal)  // The rest of a clear way is clear.
  if not @put(piece, @center(piece).toward(goal)) { panic("a sliding piece would touch another") }
}

pub fn Layout.has_piece_in_hand(self) -> Bool { @centers.any(center => center is none) }

pub fn Layout.lift(edit self, piece: Piece) { @centers[piece] = none }

// Puts a piece's center here, unless it would touch another piece.
pub fn Layout.put(edit self, piece: Piece, center: Point) -> Bool {
  proved require tracks.is_spot(center) or @admits(piece, center)

  claim if (old self).admits(piece, center) { result }
  claim @centers[piece] == if result { center } else { (old @centers)[piece] }
  claim @differs_only_in(piece, old self)

  // Only a piece that's really in the way is a reason to refuse.
  claim result == (old self).has_room(piece, center)

  proof room_is_enough(self, piece, center)
  for other in 0..piece_count {
    if other != piece and @centers[other] is some(there) and touches(center, there) { return false }
  }

  @centers[piece] = center
  true
}

// ## Waypoints

// Where a piece goes first, if a hand stops the magnet now.
pub spec fn Layout.stop_of(self, piece: Piece) -> Point? {
  tracks.nearest_waypoint(try @centers[piece])
}

pub spec fn Layout.is_on_waypoint(self, piece: Piece) -> Bool {
  @centers[piece] is some(center) and tracks.is_waypoint(center) and @stop_of(piece) == center
}

pub spec fn Layout.is_settled(self) -> Bool {
  every piece: Piece { @is_on_waypoint(piece) }
}

pub spec fn Layout.is_on_spots(self) -> Bool {
  every piece: Piece { @centers[piece] is some(center) and tracks.is_spot(center) }
}

pub spec fn Layout.others_are_on_spots(self, piece: Piece) -> Bool {
  every other: Piece {
    other == piece or (@centers[other] is some(center) and tracks.is_spot(center))
  }
}

pub spec fn Layout.is_in_gap(self, piece: Piece) -> Bool {
  @centers[piece] is some(center) and tracks.is_in_gap(center)
}

// Whether it's this piece's turn to go to its waypoint. One that's in a gap goes first.
pub spec fn Layout.may_stop(self, piece: Piece) -> Bool {
  @stop_of(piece) is some(stop)
    and (tracks.is_middle(stop) or every other: Piece { not @is_in_gap(other) })
}

// ## During a step

// Whether no two pieces touch at any instant, as they glide from where they were to where they are.
pub spec fn Layout.is_reached_safely_from(self, before: Layout) -> Bool {
  every a: Piece, b: Piece {
    a == b or stay_apart(before.centers[a], @centers[a], before.centers[b], @centers[b])
  }
}

spec fn stay_apart(a_from: Point?, a_to: Point?, b_from: Point?, b_to: Point?) -> Bool {
  (some(a), some(next_a), some(b), some(next_b)) = (a_from, a_to, b_from, b_to) else return true
  (x, y) = (a.x - b.x, a.y - b.y)
  (dx, dy) = (next_a.x - next_b.x - x, next_a.y - next_b.y - y)
  every part: Int, whole: Int {
    if 0 <= part <= whole and whole > 0 { is_apart_partway(x, y, dx, dy, part, whole) }
  }
}

// `x` and `y` are the distance between two pieces, which has changed by `part / whole` of `dx` and
// `dy`. All the lengths are multiplied by `whole`, to keep them exact.
spec fn is_apart_partway(x: Int, y: Int, dx: Int, dy: Int, part: Int, whole: Int) -> Bool {
  opaque
  (scaled_x, scaled_y) = (whole * x + part * dx, whole * y + part * dy)
  scaled_x * scaled_x + scaled_y * scaled_y > 28 * 28 * whole * whole
}
