// The geometry that keeps pieces on tracks clear of each other, two at a time.
part of tracks

// A hand can't spoil that, wherever it finds room to set a piece down.
pub proof fn placed_piece_fits(spot: Point, other: Point) {
  require is_spot(spot), is_on_track(other), not geometry.touches(spot, other)

  claim fit(spot, other) and fit(other, spot)

  spec dx = (spot.x - other.x).abs()
  spec dy = (spot.y - other.y).abs()
  prove dx == 0
    or dy == 0
    or dx == dy
    or dx + dy >= 40
    or dx == 20
    or dy == 20
    or dx > 28
    or dy > 28
}

pub proof fn fitting_pieces_are_apart(a: Point, b: Point) {
  require fit(a, b)

  claim not geometry.touches(a, b) and fit(b, a)

  outside_the_circle((a.x - b.x).abs(), (a.y - b.y).abs())
}

proof fn outside_the_circle(dx: Int, dy: Int) {
  require dx >= 0, dy >= 0, dx > 28 or dy > 28 or dx + dy >= 40

  claim dx * dx + dy * dy > 28 * 28
}

// A stopped piece has a clear way to its nearest waypoint, if the one in a gap goes first.
pub proof fn way_to_waypoint_is_clear(from: Point, point: Point, other: Point) {
  spec stop = nearest_waypoint(from)

  require is_on_track(from), is_on_track(other), fit(from, other), point.lies_on(from, stop)
  require is_middle(stop) or not is_in_gap(other)

  claim fit(point, other)

  way_to_waypoint_is_on_track(from, point)
  if is_spot(from) {
    prove point == from  // It has nowhere to go.
  } else if is_spot(other) {
    way_is_clear_of_spot(from, point, other)
  } else if is_on_nudge_line(from) {
    way_back_is_clear(from, point, other)
  } else {
    way_out_of_gap_is_clear(from, point, other)  // It's passing the other, which is nudged.
  }
}

pub proof fn way_to_waypoint_is_on_track(from: Point, point: Point) {
  require is_on_track(from), point.lies_on(from, nearest_waypoint(from))

  claim is_on_track(point) and nearest_waypoint(point) == nearest_waypoint(from)
  claim if is_on_nudge_line(from) { is_on_nudge_line(point) }
}

proof fn way_is_clear_of_spot(from: Point, point: Point, other: Point) {
  require is_on_track(from), point.lies_on(from, nearest_waypoint(from))
  require is_spot(other), are_clear(from, other)

  claim are_clear(point, other)
}

proof fn way_back_is_clear(from: Point, point: Point, other: Point) {
  require is_on_nudge_line(from), point.lies_on(from, nearest_waypoint(from))
  require is_on_nudge_line(other) or is_middle(other), are_clear(from, other)

  claim are_clear(point, other)
}

proof fn way_out_of_gap_is_clear(from: Point, point: Point, other: Point) {
  require point.lies_on(from, nearest_waypoint(from)), passes(from, other), are_clear(from, other)

  claim are_clear(point, other)
}

pub proof fn stops_on_waypoint(point: Point) {
  require is_on_track(point)

  claim is_waypoint(nearest_waypoint(point))
}

// A lane is blocked only by a piece on one of its ends, or on a spot that flanks it.
pub proof fn lane_is_clear(from: Point, to: Point, point: Point) {
  require is_lane(from, to), point.lies_on(from, to)

  claim is_on_track(point)
  claim every other: Point {
    if is_spot(other) and other != from and other != to and not flanks(other, from, to) {
      are_clear(point, other)
    }
  }
}

// A piece can be nudged out of a gap and back, while the traveler waits on either middle, and
// whether or not the piece that faces it has been nudged.
pub proof fn nudge_is_clear(
  spot: Point,
  aside: Point,
  facing: Point,
  facing_aside: Point,
  from: Point,
  to: Point,
) {
  require is_gap(from, to), spot != facing
  require makes_way(spot, aside, from, to), makes_way(facing, facing_aside, from, to)

  claim every point: Point {
    if point.lies_on(spot, aside) or point.lies_on(aside, spot) {
      is_on_nudge_line(point)
        and fit(point, from)
        and fit(point, to)
        and fit(point, facing_aside)
        and every other: Point {
          if is_spot(other) and other != spot { fit(point, other) }
        }
    }
  }
}

// A traveler can go through a gap whose two pieces have been nudged.
pub proof fn gap_is_clear(
  left: Point,
  left_aside: Point,
  right: Point,
  right_aside: Point,
  from: Point,
  to: Point,
) {
  require is_gap(from, to), left != right
  require makes_way(left, left_aside, from, to), makes_way(right, right_aside, from, to)

  claim every point: Point {
    if point.lies_on(from, to) {
      is_on_track(point)
        and fit(point, left_aside)
        and fit(point, right_aside)
        and every other: Point {
          if is_spot(other) and other != left and other != right { fit(point, other) }
        }
    }
  }
}
