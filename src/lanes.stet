// Lists the ways that one piece can go from a waypoint to the next, while the others stand on
// spots.
//
// Between two middles is a gap, which is too narrow if there's a piece on each side, but wide
// enough once both are nudged. So the lanes join every waypoint, however crowded the board is.
import ./geometry { Point, Spot, pitch }
import ./layout { Layout }
import ./pieces { Piece }
import ./tracks { half, is_middle_of_square, nudge_distance }

// A lane's cost is its steps, each worth `step_cost`, plus its length. So lengths only decide
// between routes of equally many steps, which keeps a piece from zigzagging. They're about the
// distance that the magnet goes, in millimeters.
const line_length = pitch
const diagonal_length = 29
const open_gap_length = pitch + 1  // Of two equal routes, take the one along the board's lines.

// This is a low guess at the magnet's extra way to open and close a gap, which is really 240 steps.
// Because it's low, a route that nudges tends to win a tie, so changing it changes plans.
const nudging_length = 200
const squeeze_length = pitch + nudging_length

// No lane that nudges nothing is longer than this for each of its steps. A diagonal comes nearest.
const max_length_per_step = 2

// One step costs more than the length of any route that could be chosen.
pub const step_cost = 100_000

// The most that a step costs with its share of the length, on a lane that nudges nothing.
pub const max_open_step_cost = step_cost + max_length_per_step

// Any two points are within 700 steps, so the magnet's way to a lane and a squeeze take under this.
pub const max_lane_steps = 1_000
pub const max_cost = max_lane_steps * step_cost

// From the first piece of a gap, the magnet slides each of the two out and back, crosses between
// them twice, goes to the traveler and away again, carries it through, and ends under it.
pub const squeeze_steps =
  4 * nudge_distance + 2 * (pitch + nudge_distance) + 2 * (half + nudge_distance) + pitch + half

// A spot has up to 12 lanes, and the middle beside it has up to 4.
pub const max_lanes = 16 * geometry.spots.size

pub data Nudge { piece: Piece, from: Point, to: Point }

// A straight part of a route, and the two pieces that have to make way for it, if any do.
pub data Leg { to: Point, nudges: (Nudge, Nudge)? = none }

// The steps of a leg that begins at `from`, until the magnet is under the traveler at its end.
pub fn Leg.steps(self, from: Point, magnet: Point) -> Int {
  (first, _) = @nudges else return magnet.steps_to(from) + from.steps_to(@to)
  magnet.steps_to(first.from) + squeeze_steps
}

pub type Lane { pub readonly from: Point, pub readonly leg: Leg, length: Size }
  claim tracks.is_lane(@from, @leg.to) and @length <= squeeze_length
  claim @leg.nudges is not none or @length <= max_length_per_step * @from.steps_to(@leg.to)

pub fn Lane.cost(self, magnet: Point) -> u32 {
  spec steps = @leg.steps(@from, magnet)
  claim steps * step_cost <= result <= max_cost
  claim @leg.nudges is not none or result <= steps * max_open_step_cost

  u32(@leg.steps(@from, magnet) * step_cost + @length)
}

pub fn Lane.direction(self) -> (Int, Int) { @from.direction_to(@leg.to) }

// Whether a piece can make this leg from `from`, past the others that stand on spots.
pub spec fn Leg.is_passable(self, layout: Layout, piece: Piece, from: Point) -> Bool {
  (first, second) = @nudges else return is_open(layout, piece, from, @to)
  is_squeeze(layout, piece, from, @to, first, second)
}

pub spec fn is_squeeze(
  layout: Layout,
  piece: Piece,
  from: Point,
  to: Point,
  first: Nudge,
  second: Nudge,
) -> Bool {
  tracks.is_gap(from, to)
    and first.piece != second.piece
    and first.makes_way(layout, piece, from, to)
    and second.makes_way(layout, piece, from, to)
}

spec fn Nudge.makes_way(self, layout: Layout, traveler: Piece, from: Point, to: Point) -> Bool {
  @piece != traveler and layout.centers[@piece] == @from and tracks.makes_way(@from, @to, from, to)
}

pub spec fn is_open(layout: Layout, piece: Piece, from: Point, to: Point) -> Bool {
  geometry.is_straight(from, to) and every point: Point {
    if point.lies_on(from, to) { is_free(layout, piece, point) }
  }
}

// Whether a piece can go from each of these waypoints to the next, and nudge nothing.
pub spec fn is_way_around(way: [Point], layout: Layout, piece: Piece) -> Bool {
  every index in 1..way.size {
    tracks.is_lane(way[index - 1], way[index])
      and is_open(layout, piece, way[index - 1], way[index])
  }
}

spec fn is_free(layout: Layout, piece: Piece, point: Point) -> Bool {
  tracks.is_on_track(point) and every other: Piece {
    if other != piece and layout.centers[other] is some(there) and tracks.is_spot(there) {
      tracks.are_clear(point, there)
    }
  }
}

pub spec fn are_passable(lanes: [Lane], obstacles: Obstacles) -> Bool {
  every lane in lanes {
    lane.leg.is_passable(obstacles.layout, obstacles.traveler, lane.from)
  }
}

// Whether no lane is missing that a piece might need, to get from one waypoint to another.
pub spec fn are_complete(lanes: [Lane], obstacles: Obstacles) -> Bool {
  every point: Point { has_lanes_of(point, lanes, obstacles) }
}

// A free spot is joined to the middles around it. A middle is joined to the next, unless
// there's a free spot beside the gap.
spec fn has_lanes_of(from: Point, lanes: [Lane], obstacles: Obstacles) -> Bool {
  every to: Point {
    if tracks.is_middle(to) and tracks.is_lane(from, to) { gets_to(from, to, lanes, obstacles) }
  }
}

pub spec fn gets_to(from: Point, middle: Point, lanes: [Lane], obstacles: Obstacles) -> Bool {
  if tracks.is_spot(from) {
    obstacles.on(from) is not none
      or (has_lane(lanes, from, middle) and has_lane(lanes, middle, from))
  } else {
    has_lane(lanes, from, middle) or any side: Point {
      tracks.flanks(side, from, middle) and obstacles.on(side) is none
    }
  }
}

pub spec fn has_lane(lanes: [Lane], from: Point, to: Point) -> Bool {
  any lane in lanes { lane.from == from and lane.leg.to == to }
}

spec fn extends(lanes: [Lane], before: [Lane]) -> Bool {
  every from: Point, to: Point {
    if has_lane(before, from, to) { has_lane(lanes, from, to) }
  }
}

// The pieces that a traveler has to get past.
pub type Obstacles {
  by_center: Map<Point, Piece>,
  pub readonly layout: ProofOnly<Layout>,
  pub readonly traveler: ProofOnly<Piece>,
}
  claim every center, piece in @by_center {
    piece != @traveler and @layout.centers[piece] == center
  }
  claim every piece: Piece {
    if piece != @traveler and @layout.centers[piece] is some(center) { @by_center.has(center) }
  }

pub fn Obstacles.new(layout: Layout, traveler: Piece) -> Obstacles {
  claim result.layout == layout and result.traveler == traveler

  var by_center = Map<Point, Piece>()
  for piece in 0..pieces.piece_count {
    if piece != traveler { by_center[layout.center(piece)] = piece }
  }

  Obstacles { by_center, layout: proof_only(layout), traveler: proof_only(traveler) }
}

pub fn Obstacles.on(self, center: Point) -> Piece? { @by_center.get(center) }

const straights: [(Int, Int); 4] = [(1, 0), (0, 1), (-1, 0), (0, -1)]
const diagonals: [(Int, Int); 4] = [(1, 1), (-1, 1), (-1, -1), (1, -1)]

pub fn open_lanes(obstacles: Obstacles) -> List<Lane> {
  claim never panics
  claim are_passable(result, obstacles) and are_complete(result, obstacles)
  claim result.size <= max_lanes

  var lanes = List<Lane>()
  lanes.reserve(max_lanes)
  for index, spot in geometry.spots {
    invariant lanes.size <= 16 * index
    invariant every done in geometry.spots[..index] {
      has_lanes_of(done.center(), lanes, obstacles)
        and has_lanes_of(done.center().offset(half, half), lanes, obstacles)
    }

    center = spot.center()
    if obstacles.on(center) is none { add_lanes_of_spot(edit lanes, obstacles, spot) }
    if spot.column < geometry.file_count + 1 and spot.rank < geometry.rank_count - 1 {
      add_lanes_of_middle(edit lanes, obstacles, center.offset(half, half))
    }
  }

  prove every point: Point { has_lanes_of(point, lanes, obstacles) } by {
    geometry.every_spot_is_listed()
    if tracks.is_waypoint(point) {
      spec spot = Spot { column: point.x.floor_div(pitch), rank: point.y.floor_div(pitch) }
      prove geometry.spots.has(spot)
    }
  }

  lanes
}

fn add_lanes_of_spot(edit lanes: List<Lane>, obstacles: Obstacles, spot: Spot) {
  proved require are_passable(lanes, obstacles) and obstacles.on(spot.center()) is none

  claim never panics
  claim are_passable(lanes, obstacles) and has_lanes_of(spot.center(), lanes, obstacles)
  claim extends(lanes, old lanes) and lanes.size <= old lanes.size + 12

  from = spot.center()
  for index, (dx, dy) in straights {
    invariant extends(lanes, old lanes) and lanes.size <= old lanes.size + index

    if spot.neighbor(dx, dy)?.center() is some(to) and obstacles.on(to) is none {
      add_open_lane(edit lanes, proof_only(obstacles), from, to, line_length)
    }
  }

  for index, (dx, dy) in diagonals {
    invariant extends(lanes, old lanes) and lanes.size <= old lanes.size + 4 + 2 * index
    invariant every done in 0..index {
      spec to = from.offset(diagonals[done].0 * half, diagonals[done].1 * half)
      if tracks.is_middle(to) { gets_to(from, to, lanes, obstacles) }
    }

    if spot.neighbor(dx, dy) is none { continue }
    middle = from.offset(dx * half, dy * half)
    add_open_lane(edit lanes, proof_only(obstacles), from, middle, diagonal_length)
    add_open_lane(edit lanes, proof_only(obstacles), middle, from, diagonal_length)
  }
}

fn add_lanes_of_middle(edit lanes: List<Lane>, obstacles: Obstacles, from: Point) {
  proved require are_passable(lanes, obstacles) and tracks.is_middle(from)

  claim never panics
  claim are_passable(lanes, obstacles) and has_lanes_of(from, lanes, obstacles)
  claim extends(lanes, old lanes) and lanes.size <= old lanes.size + 4

  for index, (dx, dy) in straights {
    invariant extends(lanes, old lanes) and lanes.size <= old lanes.size + index
    invariant every done in 0..index {
      spec next = from.offset(straights[done].0 * pitch, straights[done].1 * pitch)
      if tracks.is_middle(next) { gets_to(from, next, lanes, obstacles) }
    }

    gap = from.offset(dx * half, dy * half)
    left = gap.offset(-dy * half, dx * half)
    right = gap.offset(dy * half, -dx * half)
    to = gap.offset(dx * half, dy * half)
    if not is_middle_of_square(to) { continue }

    prove tracks.flanks(left, from, to) and tracks.flanks(right, from, to)
    match (obstacles.on(left), obstacles.on(right)) {
      (none, none) => add_open_lane(edit lanes, proof_only(obstacles), from, to, open_gap_length)
      (some(on_left), some(on_right)) => {
        nudges = (
          Nudge {
            piece: on_left,
            from: left,
            to: left.offset(-dy * nudge_distance, dx * nudge_distance),
          },
          Nudge {
            piece: on_right,
            from: right,
            to: right.offset(dy * nudge_distance, -dx * nudge_distance),
          },
        )
        lanes.push(Lane { from, leg: Leg { to, nudges }, length: squeeze_length })
      }
      // A lone piece is never nudged, since it's quicker to swerve over the free spot beside it.
      else => {}
    }
  }
}

fn add_open_lane(
  edit lanes: List<Lane>,
  obstacles: ProofOnly<Obstacles>,
  from: Point,
  to: Point,
  length: Size,
) {
  proved require are_passable(lanes, obstacles)
    and tracks.is_lane(from, to)
    and length <= max_length_per_step * from.steps_to(to)
  proved require every point: Point {
    if tracks.is_spot(point) and (point == from or point == to or tracks.flanks(point, from, to)) {
      obstacles.on(point) is none
    }
  }

  claim never panics
  claim are_passable(lanes, obstacles) and has_lane(lanes, from, to)
  claim extends(lanes, old lanes) and lanes.size == old lanes.size + 1

  prove every point: Point {
    if point.lies_on(from, to) { is_free(obstacles.layout, obstacles.traveler, point) }
  } by {
    tracks.lane_is_clear(from, to, point)
  }

  lanes.push(Lane { from, leg: Leg { to }, length })
}
