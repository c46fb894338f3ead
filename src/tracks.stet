// Where a piece may be while the magnet works, and where it goes if a hand stops it there.
//
// A waypoint is a spot or a clearing. A clearing is the middle of a square of four spots, and has
// just room for a piece even if all four are taken. The tracks are the straight lines that join
// neighboring waypoints.
import ./geometry { Point, Spot, pitch }

pub const half = pitch / 2

// This leaves a nudged piece 30 mm from both the passing piece and its own next neighbor.
pub const nudge_distance = 10

pub fn is_clearing(point: Point) -> Bool {
  claim result == is_middle(point)

  point.offset(-half, -half).spot() is not none and point.offset(half, half).spot() is not none
}

// Returns the waypoint that a piece can slide straight to, from anywhere along a route or a nudge.
// It's always so close that no piece can have been put in the way.
pub fn nearest_waypoint(point: Point) -> Point {
  (x, y) = (point.x.floor_mod(pitch), point.y.floor_mod(pitch))
  corner = point.offset(-x, -y)
  middle = corner.offset(half, half)
  if (x == half or y == half) and is_clearing(middle) { return middle }
  corner.offset(if x > half { pitch } else { 0 }, if y > half { pitch } else { 0 })
}

// ## Kinds of point

spec fn is_within(point: Point, margin: Int) -> Bool {
  -80 - margin <= point.x <= 400 + margin and -margin <= point.y <= 360 + margin
}

pub spec fn is_spot(point: Point) -> Bool {
  is_within(point, 0) and point.x.floor_mod(pitch) == 0 and point.y.floor_mod(pitch) == 0
}

pub spec fn is_middle(point: Point) -> Bool {
  is_within(point, 0) and point.x.floor_mod(pitch) == half and point.y.floor_mod(pitch) == half
}

pub spec fn is_waypoint(point: Point) -> Bool { is_spot(point) or is_middle(point) }

// Whether a piece here is on a spot, or no farther from one than a nudge takes it.
pub spec fn is_near_spot(point: Point) -> Bool {
  (x, y) = (point.x.floor_mod(pitch), point.y.floor_mod(pitch))
  is_within(point, nudge_distance)
    and (x == 0 or y == 0)
    and (x + y <= nudge_distance or x + y >= pitch - nudge_distance)
}

pub spec fn is_on_track(point: Point) -> Bool {
  (x, y) = (point.x.floor_mod(pitch), point.y.floor_mod(pitch))
  is_near_spot(point)
    or (is_within(point, 0)
      and (x == 0 or y == 0 or x == half or y == half or x == y or x + y == pitch))
}

// Whether one center is outside an octagon around the other. That octagon holds every center that
// would touch, and spares the proofs from squares.
pub spec fn are_clear(a: Point, b: Point) -> Bool {
  (dx, dy) = ((a.x - b.x).abs(), (a.y - b.y).abs())
  dx > 28 or dy > 28 or dx + dy >= 40
}

// Whether a piece here is at most a nudge away from this spot.
pub spec fn is_by(point: Point, spot: Spot) -> Bool { point.steps_to(spot.center()) <= 10 }

// ## Stopping

// Whether two pieces are clear of each other, and could get to their nearest waypoints if a hand
// stopped them here.
pub spec fn fit(a: Point, b: Point) -> Bool {
  are_clear(a, b)
    and (is_spot(a)
      or is_spot(b)
      or (is_near_spot(a) and is_near_spot(b))
      or passes(a, b)
      or passes(b, a))
}

// A piece only travels while another is nudged if it's in a gap, with a clearing to escape to.
spec fn passes(traveler: Point, nudged: Point) -> Bool {
  stop = nearest_waypoint(traveler)
  is_near_spot(nudged) and is_middle(stop) and are_clear(stop, nudged)
}

// A hand can't spoil that, wherever it finds room to set a piece down.
pub proof fn placed_piece_fits(spot: Point, other: Point) {
  require is_spot(spot), is_on_track(other), not geometry.touches(spot, other)

  claim fit(spot, other) and fit(other, spot)

  spec dx = (spot.x - other.x).abs()
  spec dy = (spot.y - other.y).abs()
  prove dx == 0
    or dy == 0
    or dx == dy
    or dx + dy >= 40
    or dx == 20
    or dy == 20
    or dx > 28
    or dy > 28
}

pub proof fn fitting_pieces_are_apart(a: Point, b: Point) {
  require fit(a, b)

  claim not geometry.touches(a, b) and fit(b, a)

  outside_the_circle((a.x - b.x).abs(), (a.y - b.y).abs())
}

proof fn outside_the_circle(dx: Int, dy: Int) {
  require dx >= 0, dy >= 0, dx > 28 or dy > 28 or dx + dy >= 40

  claim dx * dx + dy * dy > 28 * 28
}

// A stopped piece has a clear way to its nearest waypoint, if the one in a gap goes first.
pub proof fn way_to_waypoint_is_clear(from: Point, point: Point, other: Point) {
  spec stop = nearest_waypoint(from)

  require is_on_track(from), is_on_track(other), fit(from, other), point.lies_on(from, stop)
  require is_middle(stop) or not is_in_gap(other)

  claim fit(point, other)

  way_to_waypoint_is_on_track(from, point)
  if is_spot(from) {
    prove point == from  // It has nowhere to go.
  } else if is_spot(other) {
    way_is_clear_of_spot(from, point, other)
  } else if is_near_spot(from) {
    way_back_is_clear(from, point, other)
  } else {
    way_out_of_gap_is_clear(from, point, other)
  }
}

pub proof fn way_to_waypoint_is_on_track(from: Point, point: Point) {
  require is_on_track(from), point.lies_on(from, nearest_waypoint(from))

  claim is_on_track(point) and nearest_waypoint(point) == nearest_waypoint(from)
  claim if is_near_spot(from) { is_near_spot(point) }
}

proof fn way_is_clear_of_spot(from: Point, point: Point, other: Point) {
  require is_on_track(from), point.lies_on(from, nearest_waypoint(from))
  require is_spot(other), are_clear(from, other)

  claim are_clear(point, other)
}

proof fn way_back_is_clear(from: Point, point: Point, other: Point) {
  require is_near_spot(from), point.lies_on(from, nearest_waypoint(from))
  require is_near_spot(other) or is_middle(other), are_clear(from, other)

  claim are_clear(point, other)
}

proof fn way_out_of_gap_is_clear(from: Point, point: Point, other: Point) {
  require point.lies_on(from, nearest_waypoint(from)), passes(from, other), are_clear(from, other)

  claim are_clear(point, other)
}

// Whether a piece has yet to reach the clearing that's its nearest waypoint.
pub spec fn is_in_gap(point: Point) -> Bool {
  is_middle(nearest_waypoint(point)) and not is_middle(point)
}

pub proof fn stops_on_waypoint(point: Point) {
  require is_on_track(point)

  claim is_waypoint(nearest_waypoint(point))
}

// ## Lanes

// Whether these are two clearings side by side.
pub spec fn is_gap(from: Point, to: Point) -> Bool {
  is_middle(from) and is_middle(to) and (to.x - from.x).abs() + (to.y - from.y).abs() == pitch
}

// Whether this is one of the two spots that a piece passes between on its way through a gap.
pub spec fn flanks(point: Point, from: Point, to: Point) -> Bool {
  is_spot(point) and point.steps_to(from) == half and point.steps_to(to) == half
}

// Whether a piece that goes from `home` to `aside` is nudged straight out of the gap.
pub spec fn makes_way(home: Point, aside: Point, from: Point, to: Point) -> Bool {
  flanks(home, from, to)
    and 4 * (aside.x - home.x) == 2 * home.x - from.x - to.x
    and 4 * (aside.y - home.y) == 2 * home.y - from.y - to.y
}

// Whether these are neighboring waypoints.
pub spec fn is_lane(from: Point, to: Point) -> Bool {
  (dx, dy) = ((to.x - from.x).abs(), (to.y - from.y).abs())
  is_gap(from, to)
    or (is_spot(from) and is_spot(to) and dx + dy == pitch)
    or (is_spot(from) and is_middle(to) and dx == half and dy == half)
    or (is_middle(from) and is_spot(to) and dx == half and dy == half)
}

// A lane is blocked only by a piece on one of its ends, or on a spot that flanks it.
pub proof fn lane_is_clear(from: Point, to: Point, point: Point) {
  require is_lane(from, to), point.lies_on(from, to)

  claim is_on_track(point)
  claim every other: Point {
    if is_spot(other) and other != from and other != to and not flanks(other, from, to) {
      are_clear(point, other)
    }
  }
}

// A piece can be nudged out of a gap and back, while the traveler waits in either clearing, and
// whether or not the piece that faces it has been nudged.
pub proof fn nudge_is_clear(
  home: Point,
  aside: Point,
  facing: Point,
  facing_aside: Point,
  from: Point,
  to: Point,
) {
  require is_gap(from, to), home != facing
  require makes_way(home, aside, from, to), makes_way(facing, facing_aside, from, to)

  claim every point: Point {
    if point.lies_on(home, aside) or point.lies_on(aside, home) {
      is_near_spot(point)
        and fit(point, from)
        and fit(point, to)
        and fit(point, facing_aside)
        and every other: Point {
          if is_spot(other) and other != home { fit(point, other) }
        }
    }
  }
}

// A traveler can go through a gap whose two pieces have been nudged.
pub proof fn gap_is_clear(
  left: Point,
  left_aside: Point,
  right: Point,
  right_aside: Point,
  from: Point,
  to: Point,
) {
  require is_gap(from, to), left != right
  require makes_way(left, left_aside, from, to), makes_way(right, right_aside, from, to)

  claim every point: Point {
    if point.lies_on(from, to) {
      is_on_track(point)
        and fit(point, left_aside)
        and fit(point, right_aside)
        and every other: Point {
          if is_spot(other) and other != left and other != right { fit(point, other) }
        }
    }
  }
}
