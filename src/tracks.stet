// Where a piece may be while the magnet works, and where it goes if a hand stops it there.
//
// A waypoint is a spot, or the middle of a square of four spots. A middle has just room for a piece
// even if all four are taken. The tracks are the straight lines that join neighboring waypoints.
part proofs/tracks

import ./geometry { Point, Spot, pitch }

pub const half = pitch / 2

// This leaves a nudged piece 30 mm from both the passing piece and its own next neighbor.
pub const nudge_distance = 10

// The claims have their own wording of this, in `is_middle`.
pub fn is_middle_of_square(point: Point) -> Bool {
  claim result == is_middle(point)

  point.offset(-half, -half).spot() is not none and point.offset(half, half).spot() is not none
}

// Returns the waypoint that a piece can slide straight to, from anywhere along a route or a nudge.
// It's always so close that no piece can have been put in the way.
pub fn nearest_waypoint(point: Point) -> Point {
  (x, y) = (point.x.floor_mod(pitch), point.y.floor_mod(pitch))
  corner = point.offset(-x, -y)
  middle = corner.offset(half, half)
  if (x == half or y == half) and is_middle_of_square(middle) { return middle }
  corner.offset(if x > half { pitch } else { 0 }, if y > half { pitch } else { 0 })
}

// ## Kinds of point

spec fn is_within(point: Point, margin: Int) -> Bool {
  -80 - margin <= point.x <= 400 + margin and -margin <= point.y <= 360 + margin
}

pub spec fn is_spot(point: Point) -> Bool {
  is_within(point, 0) and point.x.floor_mod(pitch) == 0 and point.y.floor_mod(pitch) == 0
}

pub spec fn is_middle(point: Point) -> Bool {
  is_within(point, 0) and point.x.floor_mod(pitch) == half and point.y.floor_mod(pitch) == half
}

pub spec fn is_waypoint(point: Point) -> Bool { is_spot(point) or is_middle(point) }

// Whether this is on the cross that nudges trace around a spot: straight along its file or its
// rank, as far as a nudge goes. A point on a diagonal is not.
pub spec fn is_on_nudge_line(point: Point) -> Bool {
  (x, y) = (point.x.floor_mod(pitch), point.y.floor_mod(pitch))
  is_within(point, nudge_distance)
    and (x == 0 or y == 0)
    and (x + y <= nudge_distance or x + y >= pitch - nudge_distance)
}

pub spec fn is_on_track(point: Point) -> Bool {
  (x, y) = (point.x.floor_mod(pitch), point.y.floor_mod(pitch))
  is_on_nudge_line(point)
    or (is_within(point, 0)
      and (x == 0 or y == 0 or x == half or y == half or x == y or x + y == pitch))
}

// Whether one center is outside an octagon around the other. That octagon holds every center that
// would touch, and spares the proofs from squares.
pub spec fn are_clear(a: Point, b: Point) -> Bool {
  (dx, dy) = ((a.x - b.x).abs(), (a.y - b.y).abs())
  dx > 28 or dy > 28 or dx + dy >= 40
}

// Whether this is in the square around a spot, at most a nudge from it on each axis. That takes in
// a traveler that has just set out on a diagonal.
pub spec fn is_by(point: Point, spot: Spot) -> Bool { point.steps_to(spot.center()) <= 10 }

// Whether this is in that square around any spot.
pub spec fn is_by_a_spot(point: Point) -> Bool {
  (point.x + nudge_distance).floor_mod(pitch) <= 2 * nudge_distance
    and (point.y + nudge_distance).floor_mod(pitch) <= 2 * nudge_distance
}

// ## Stopping

// Whether two pieces are clear of each other, and could get to their nearest waypoints if a hand
// stopped them here.
pub spec fn fit(a: Point, b: Point) -> Bool {
  are_clear(a, b)
    and (is_spot(a)
      or is_spot(b)
      or (is_on_nudge_line(a) and is_on_nudge_line(b))
      or passes(a, b)
      or passes(b, a))
}

// A piece only travels while another is nudged if it's in a gap, with a middle to escape to.
spec fn passes(traveler: Point, nudged: Point) -> Bool {
  stop = nearest_waypoint(traveler)
  is_on_nudge_line(nudged) and is_middle(stop) and are_clear(stop, nudged)
}

// Whether a piece has yet to reach the middle that's its nearest waypoint.
pub spec fn is_in_gap(point: Point) -> Bool {
  is_middle(nearest_waypoint(point)) and not is_middle(point)
}

// ## Lanes

// Whether these are two middles side by side.
pub spec fn is_gap(from: Point, to: Point) -> Bool {
  is_middle(from) and is_middle(to) and (to.x - from.x).abs() + (to.y - from.y).abs() == pitch
}

// Whether this is one of the two spots that a piece passes between on its way through a gap.
pub spec fn flanks(point: Point, from: Point, to: Point) -> Bool {
  is_spot(point) and point.steps_to(from) == half and point.steps_to(to) == half
}

// Whether a piece that stands on `spot` is nudged straight out of the gap if it goes to `aside`.
pub spec fn makes_way(spot: Point, aside: Point, from: Point, to: Point) -> Bool {
  flanks(spot, from, to)
    and 4 * (aside.x - spot.x) == 2 * spot.x - from.x - to.x
    and 4 * (aside.y - spot.y) == 2 * spot.y - from.y - to.y
}

// Whether these are neighboring waypoints.
pub spec fn is_lane(from: Point, to: Point) -> Bool {
  (dx, dy) = ((to.x - from.x).abs(), (to.y - from.y).abs())
  is_gap(from, to)
    or (is_spot(from) and is_spot(to) and dx + dy == pitch)
    or (is_spot(from) and is_middle(to) and dx == half and dy == half)
    or (is_middle(from) and is_spot(to) and dx == half and dy == half)
}
