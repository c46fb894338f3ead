// Why a piece can be slid, stopped and set down without touching another.
part of layout

// What the tracks admit touches nothing, and a spot that touches nothing is admitted.
proof fn room_is_enough(layout: Layout, piece: Piece, center: Point) {
  claim every other: Piece {
    if other != piece
        and layout.centers[other] is some(there)
        and (tracks.fit(center, there) or (tracks.is_spot(center) and not touches(center, there))) {
      tracks.fit(center, there) and tracks.fit(there, center) and not touches(center, there)
    }
  } by {
    spec there = layout.center(other)
    if tracks.fit(center, there) {
      tracks.fitting_pieces_are_apart(center, there)
    } else {
      tracks.placed_piece_fits(center, there)
    }
  }
}

pub proof fn has_way_to_waypoint(layout: Layout, piece: Piece) {
  require layout.may_stop(piece)

  claim layout.stop_of(piece) is some(stop)
    and layout.has_way(piece, stop)
    and tracks.is_waypoint(stop)
    and tracks.nearest_waypoint(stop) == stop

  spec from = layout.center(piece)
  tracks.stops_on_waypoint(from)
  prove every point: Point {
    if point.lies_on(from, tracks.nearest_waypoint(from)) { layout.admits(piece, point) }
  } by {
    tracks.way_to_waypoint_is_on_track(from, point)
    prove every other: Piece {
      if other != piece and layout.centers[other] is some(there) { tracks.fit(point, there) }
    } by {
      tracks.way_to_waypoint_is_clear(from, point, layout.center(other))
    }
  }
}

// It's safe for one piece to move a step, or for none to.
pub proof fn step_is_safe(before: Layout, after: Layout, piece: Piece) {
  require after.differs_only_in(piece, before)
  require before.centers[piece] is some(from)
    and after.centers[piece] is some(to)
    and from.steps_to(to) <= 1

  claim after.is_reached_safely_from(before)

  prove every a: Piece, b: Piece {
    a == b or stay_apart(before.centers[a], after.centers[a], before.centers[b], after.centers[b])
  } by {
    if a != b
        and (before.centers[a], after.centers[a], before.centers[b], after.centers[b])
          is (some(a0), some(a1), some(b0), some(b1)) {
      pair_stays_apart(a0, a1, b0, b1)
    }
  }
}

proof fn pair_stays_apart(a: Point, next_a: Point, b: Point, next_b: Point) {
  require are_apart(a, b), are_apart(next_a, next_b)
  require a.steps_to(next_a) + b.steps_to(next_b) <= 1

  claim stay_apart(a, next_a, b, next_b)

  spec x = a.x - b.x
  spec y = a.y - b.y
  spec dx = next_a.x - next_b.x - x
  spec dy = next_a.y - next_b.y - y
  prove every part: Int, whole: Int {
    if 0 <= part <= whole and whole > 0 { is_apart_partway(x, y, dx, dy, part, whole) }
  } by {
    apart_during_a_step(x, y, dx, dy, part, whole)
  }
}

// Pieces that are apart before and after a step are also apart during it.
proof fn apart_during_a_step(x: Int, y: Int, dx: Int, dy: Int, part: Int, whole: Int) {
  require -1 <= dx <= 1, -1 <= dy <= 1, 0 <= part <= whole, whole > 0
  require x * x + y * y > 28 * 28, (x + dx) * (x + dx) + (y + dy) * (y + dy) > 28 * 28

  claim is_apart_partway(x, y, dx, dy, part, whole)

  spec scaled_x = whole * x + part * dx
  spec scaled_y = whole * y + part * dy
  spec rest = whole - part
  spec at_start = x * x + y * y
  spec at_end = (x + dx) * (x + dx) + (y + dy) * (y + dy)

  // The squared distance is a weighted mean of those at the two ends, less a dip of at most 1/2.
  prove scaled_x * scaled_x + scaled_y * scaled_y
    == at_start * (whole * rest) + at_end * (whole * part) - (dx * dx + dy * dy) * (part * rest)

  // At both ends it's at least 1 more than a touch, which covers the dip.
  mul_monotonic(28 * 28 + 1, at_start, whole * rest)
  mul_monotonic(28 * 28 + 1, at_end, whole * part)
}
