// Plans the strokes that take the pieces where they belong.
part proofs/planner

import ./geometry { Point, Spot }
import ./lanes { Nudge }
import ./layout { Layout }
import ./mechanism { Mechanism, Purpose }
import ./pieces { Piece, piece_count }
import ./route
import ./tracks

// Whether a plan ends with a piece on this spot, and does no more than nudge it meanwhile.
pub spec fn stays_on(mechanism: Mechanism, piece: Piece, spot: Spot) -> Bool {
  mechanism.keeps(piece, spot) and mechanism.planned.centers[piece] == spot.center()
}

// Whether the strokes that were added only nudge the other pieces, and put them back.
spec fn leaves_others(mechanism: Mechanism, piece: Piece, before: Mechanism) -> Bool {
  mechanism.planned.differs_only_in(piece, before.planned) and every other: Piece, spot: Spot {
    if other != piece and stays_on(before, other, spot) { mechanism.keeps(other, spot) }
  }
}

// Begins a plan wherever a hand stopped the last one, from the sensed positions alone. At most one
// piece was traveling, and two were nudged. Each goes to its nearest waypoint.
pub fn settle(edit mechanism: Mechanism) {
  proved require mechanism.strokes.is_empty() and not mechanism.now.has_piece_in_hand()

  spec start = old mechanism.planned
  claim never panics
  claim mechanism.now == old mechanism.now and mechanism.planned.is_settled()
  claim every piece: Piece { mechanism.planned.centers[piece] == start.stop_of(piece) }

  // **A nudged piece goes back to its spot.**
  claim every piece: Piece, spot: Spot {
    if (old mechanism).keeps(piece, spot) { stays_on(mechanism, piece, spot) }
  }

  prove every piece: Piece, spot: Spot {
    if mechanism.keeps(piece, spot) { start.stop_of(piece) == spot.center() }
  }

  // A piece that's in a gap has to be out of it before the gap closes.
  for piece in 0..piece_count {
    invariant every other: Piece { mechanism.planned.stop_of(other) == start.stop_of(other) }

    invariant every done in 0..piece { not mechanism.planned.is_in_gap(done) }

    waypoint = tracks.nearest_waypoint(mechanism.planned.center(piece))
    if tracks.is_middle_of_square(waypoint) { take_to_waypoint(edit mechanism, piece, :carry) }
  }

  for piece in 0..piece_count {
    invariant every other: Piece {
      mechanism.planned.stop_of(other) == start.stop_of(other)
        and not mechanism.planned.is_in_gap(other)
    }

    invariant every other: Piece, spot: Spot {
      if (old mechanism).keeps(other, spot) { mechanism.keeps(other, spot) }
    }

    invariant every done in 0..piece { mechanism.planned.is_on_waypoint(done) }

    take_to_waypoint(edit mechanism, piece, :restore)
  }
}

fn take_to_waypoint(edit mechanism: Mechanism, piece: Piece, purpose: Purpose) {
  proved require mechanism.planned.may_stop(piece)
  proved require mechanism.planned.stop_of(piece) is some(stop)
    and (mechanism.planned.centers[piece] == stop
      or purpose == if tracks.is_middle(stop) { :carry } else { :restore })

  claim never panics
  claim mechanism.now == old mechanism.now
  claim mechanism.planned.differs_only_in(piece, old mechanism.planned)
  claim mechanism.planned.centers[piece] == (old mechanism.planned).stop_of(piece)
  claim mechanism.planned.is_on_waypoint(piece)
  claim every other: Piece, spot: Spot {
    if (old mechanism).keeps(other, spot)
        and (old mechanism.planned).stop_of(other) == spot.center() {
      mechanism.keeps(other, spot)
    }
  }

  proof layout.has_way_to_waypoint(mechanism.planned, piece)
  mechanism.add_stroke(piece, tracks.nearest_waypoint(mechanism.planned.center(piece)), purpose)
}

// Takes each piece to its home, and leaves alone those that are there.
pub fn arrange(edit mechanism: Mechanism, homes: [Spot; piece_count]) {
  require Set.of(homes).size == piece_count  // Two pieces would take turns at one home forever.
  proved require mechanism.planned.is_settled() and pieces.share_no_home(homes)

  // **The plan comes to an end,** even if the pieces form rings.
  claim terminates
  claim never panics except [route.path_is_broken]
  claim mechanism.now == old mechanism.now
  claim every piece: Piece { mechanism.planned.centers[piece] == homes[piece].center() }
  claim every piece: Piece {
    if stays_on(old mechanism, piece, homes[piece]) { mechanism.keeps(piece, homes[piece]) }
  }

  loop {
    invariant every piece: Piece {
      if stays_on(old mechanism, piece, homes[piece]) { stays_on(mechanism, piece, homes[piece]) }
    }

    decreases (
      Int(not mechanism.planned.is_on_spots()),
      count_away(mechanism.planned, homes),
      Int(are_all_taken(mechanism.planned, homes)),
    )

    piece = next_to_carry(mechanism, homes) else return
    spec before = mechanism.planned
    carry(edit mechanism, piece, next_stop(mechanism.planned, piece, homes[piece]))
    proof carrying_helps(before, mechanism.planned, piece, homes)
  }
}

// Of the pieces that aren't home, chooses the nearest to the magnet whose home is free. If no home
// is free, those pieces form rings, and moving any of them aside opens one.
fn next_to_carry(mechanism: Mechanism, homes: [Spot; piece_count]) -> Piece? {
  proved require mechanism.planned.is_settled()

  claim never panics
  claim if result is some(piece) {
    mechanism.planned.others_are_on_spots(piece)
      and mechanism.planned.centers[piece] != homes[piece].center()
      and (not mechanism.planned.is_on_spots()
        or mechanism.planned.is_free(homes[piece])
        or are_all_taken(mechanism.planned, homes))
  } else {
    every piece: Piece { mechanism.planned.centers[piece] == homes[piece].center() }
  }

  layout = mechanism.planned
  magnet = mechanism.planned_magnet()

  // A piece that was stopped on a middle goes first, since routes expect the others on spots.
  if pieces.all.first_where(piece => layout.center(piece).spot() is none) is some(piece) {
    proof only_one_is_on_a_middle(layout, piece)
    return piece
  }

  away = pieces.all.filter(piece => layout.center(piece) != homes[piece].center())
  away.min_by(piece => (not layout.is_free(homes[piece]), magnet.steps_to(layout.center(piece))))
}

// Returns the piece's home, or if that's taken, a free spot where it can wait.
fn next_stop(layout: Layout, piece: Piece, home: Spot) -> Spot {
  proved require layout.is_settled()

  claim never panics
  claim layout.is_free(result) and if layout.is_free(home) { result == home }

  if layout.is_free(home) { return home }
  proof some_spot_is_free(layout)
  center = layout.center(piece)
  free = geometry.spots.filter(spot => layout.is_free(spot))
  free.min_by(spot => center.steps_to(spot.center()) + spot.center().steps_to(home.center()))
    else panic("there are more spots than pieces")
}

// Takes one piece to a free spot.
fn carry(edit mechanism: Mechanism, piece: Piece, goal: Spot) {
  proved require mechanism.planned.is_settled() and mechanism.planned.others_are_on_spots(piece)
  proved require mechanism.planned.is_free(goal)

  claim never panics except [route.path_is_broken]
  claim mechanism.now == old mechanism.now and mechanism.planned.centers[piece] == goal.center()

  // **Every nudged piece is put back.**
  claim leaves_others(mechanism, piece, old mechanism)

  // **No way around takes fewer steps,** as `POLL` counts them.
  claim route.beats_going_around(
    mechanism.distance_left() - (old mechanism).distance_left(),
    (old mechanism).planned,
    piece,
    goal.center(),
    (old mechanism).planned_magnet(),
  )

  magnet = mechanism.planned_magnet()
  legs = route.find(mechanism.planned, piece, goal, magnet)
  spec start = mechanism.planned.center(piece)
  for index, leg in legs {
    invariant leaves_others(mechanism, piece, old mechanism)
    invariant mechanism.planned.centers[piece] == route.point_after(legs[..index], start)
    invariant tracks.is_waypoint(route.point_after(legs[..index], start))
    invariant steps_to_reach(mechanism, route.point_after(legs[..index], magnet))
      <= (old mechanism).distance_left() + route.steps_of(legs[..index], start, magnet)

    prove leg.is_passable(mechanism.planned, piece, route.point_after(legs[..index], start))
    match leg.nudges {
      none => mechanism.add_stroke(piece, leg.to, :carry)
      some((first, second)) => squeeze(edit mechanism, piece, leg.to, first, second)
    }
  }
}

// The one magnet leaves the piece on a middle, parts the two in its way, takes it through to the
// next middle, and closes the gap again.
fn squeeze(edit mechanism: Mechanism, piece: Piece, to: Point, first: Nudge, second: Nudge) {
  proved require mechanism.planned.others_are_on_spots(piece)
  proved require mechanism.planned.centers[piece] is some(from)
    and lanes.is_squeeze(mechanism.planned, piece, from, to, first, second)

  claim never panics
  claim mechanism.now == old mechanism.now and mechanism.planned.centers[piece] == to
  claim leaves_others(mechanism, piece, old mechanism)

  // It takes just the steps that the route was priced at.
  claim steps_to_reach(mechanism, to)
    == steps_to_reach(old mechanism, first.from) + lanes.squeeze_steps

  spec from = mechanism.planned.center(piece)
  spec start = mechanism.planned
  proof squeeze_is_measured(from, to, first, second)
  proof nudge_has_way(start, mechanism.planned, piece, to, first, second)
  mechanism.add_stroke(first.piece, first.to, :nudge)
  proof nudge_has_way(start, mechanism.planned, piece, to, second, first)
  mechanism.add_stroke(second.piece, second.to, :nudge)
  proof gap_has_way(start, mechanism.planned, piece, to, first, second)
  mechanism.add_stroke(piece, to, :carry)
  proof nudge_has_way(start, mechanism.planned, piece, to, first, second)
  mechanism.add_stroke(first.piece, first.from, :restore)
  proof nudge_has_way(start, mechanism.planned, piece, to, second, first)
  mechanism.add_stroke(second.piece, second.from, :restore)
}

// The steps of the whole plan, and then of the magnet's way to this point.
spec fn steps_to_reach(mechanism: Mechanism, point: Point) -> Int {
  mechanism.distance_left() + mechanism.planned_magnet().steps_to(point)
}

spec fn are_all_taken(layout: Layout, homes: [Spot; piece_count]) -> Bool {
  every piece: Piece { not layout.is_free(homes[piece]) }
}
