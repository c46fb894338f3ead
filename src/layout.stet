// Where each piece is. Other modules can't write that, so every movement is one of these methods.
import ./geometry { Point, Spot, touches }
import ./pieces { Piece, piece_count }

// Each piece has one entry: its center, or none while it's in a hand.
pub type Layout { pub readonly centers: [Point?; piece_count] }
  // **No two pieces touch.**
  claim every a: Piece, b: Piece { a == b or are_apart(@centers[a], @centers[b]) }

// The claim has its own wording of the rule, and doesn't rely on `touches`.
spec fn are_apart(first: Point?, second: Point?) -> Bool {
  a = first else return true
  b = second else return true
  (a.x - b.x) * (a.x - b.x) + (a.y - b.y) * (a.y - b.y) > 28 * 28
}

pub spec fn Layout.differs_only_in(self, piece: Piece, before: Layout) -> Bool {
  every other: Piece { other == piece or @centers[other] == before.centers[other] }
}

pub spec fn Layout.has_room(self, piece: Piece, center: Point) -> Bool {
  every other: Piece { other == piece or are_apart(center, @centers[other]) }
}

// Stands each piece on its spot.
pub fn Layout.on_spots(spots: [Spot; piece_count]) -> Layout {
  claim every piece: Piece { result.centers[piece] == spots[piece].center() }

  var layout = Layout { centers: [none; piece_count] }
  for piece in 0..piece_count {
    invariant every done in 0..piece { layout.centers[done] == spots[done].center() }

    if not layout.put(piece, spots[piece].center()) { panic("two pieces were given one spot") }
  }

  layout
}

pub fn Layout.opening() -> Layout { Layout.on_spots(pieces.opening) }

// Returns the piece whose center is exactly on this spot.
pub fn Layout.piece_on(self, spot: Spot) -> Piece? {
  @centers.find_where(center => center == spot.center())
}

// Whether a piece is over a spot's sensor, as a nudged one still is.
fn Layout.covers(self, piece: Piece, spot: Spot) -> Bool {
  radius = geometry.diameter / 2
  @centers[piece] is some(center) and center.distance_squared(spot.center()) <= radius * radius
}

// The claims have their own wording of that.
pub spec fn is_sensed(center: Point?, spot: Spot) -> Bool {
  at = center else return false
  (dx, dy) = (at.x - 40 * spot.column, at.y - 40 * spot.rank)
  dx * dx + dy * dy <= 14 * 14
}

// Whether this is the spot whose sensor sees a piece, or is none because no sensor does.
pub spec fn is_reading_for(center: Point?, reading: Spot?) -> Bool {
  if reading is some(spot) {
    is_sensed(center, spot)
  } else {
    every spot: Spot { not is_sensed(center, spot) }
  }
}

pub fn Layout.piece_over(self, spot: Spot) -> Piece? {
  claim if result is some(piece) {
    is_sensed(@centers[piece], spot)
  } else {
    every piece: Piece { not is_sensed(@centers[piece], spot) }
  }

  pieces.all.first_where(piece => @covers(piece, spot))
}

pub fn Layout.spot_under(self, piece: Piece) -> Spot? {
  claim is_reading_for(@centers[piece], result)

  proof geometry.every_spot_is_listed()
  geometry.spots.first_where(spot => @covers(piece, spot))
}

pub fn Layout.is_free(self, spot: Spot) -> Bool { @piece_on(spot) is none }

pub fn Layout.center(self, piece: Piece) -> Point {
  @centers[piece] else panic("the magnet isn't given a piece that's in a hand")
}

// Slides a piece one step. The planner only asks for steps that are clear.
pub fn Layout.slide(edit self, piece: Piece, goal: Point) {
  claim (old @centers)[piece] is some(from) and @centers[piece] == from.toward(goal)
  claim @differs_only_in(piece, old self)

  if not @put(piece, @center(piece).toward(goal)) { panic("a sliding piece would touch another") }
}

pub fn Layout.has_piece_in_hand(self) -> Bool { @centers.any(center => center is none) }

pub fn Layout.lift(edit self, piece: Piece) { @centers[piece] = none }

// Puts a piece's center here, unless it would touch another piece.
pub fn Layout.put(edit self, piece: Piece, center: Point) -> Bool {
  claim @centers[piece] == if result { center } else { (old @centers)[piece] }
  claim @differs_only_in(piece, old self)

  // Only a piece that's really in the way is a reason to refuse.
  claim result == (old self).has_room(piece, center)

  for other in 0..piece_count {
    if other != piece and @centers[other] is some(there) and touches(center, there) { return false }
  }

  @centers[piece] = center
  true
}

// Pieces that are apart before and after a step are also apart during it. `x` and `y` are the
// distance between two of them, and one has gone `part / whole` of the step `dx`, `dy`.
pub proof fn apart_during_a_step(x: Int, y: Int, dx: Int, dy: Int, part: Int, whole: Int) {
  require -1 <= dx <= 1, -1 <= dy <= 1, 0 <= part <= whole, whole > 0
  require x * x + y * y > 28 * 28, (x + dx) * (x + dx) + (y + dy) * (y + dy) > 28 * 28

  spec scaled_x = whole * x + part * dx
  spec scaled_y = whole * y + part * dy
  claim scaled_x * scaled_x + scaled_y * scaled_y > 28 * 28 * whole * whole

  spec rest = whole - part
  spec at_start = x * x + y * y
  spec at_end = (x + dx) * (x + dx) + (y + dy) * (y + dy)

  // The squared distance is a weighted mean of those at the two ends, less a dip of at most 1/2.
  prove scaled_x * scaled_x + scaled_y * scaled_y
    == at_start * (whole * rest) + at_end * (whole * part) - (dx * dx + dy * dy) * (part * rest)
  mul_monotonic(28 * 28 + 1, at_start, whole * rest)
  mul_monotonic(28 * 28 + 1, at_end, whole * part)
}
