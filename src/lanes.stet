// Lists the ways that one piece can go from a waypoint to the next, while the others stand on
// spots.
//
// Between two clearings is a gap, which is too narrow if there's a piece on each side, but wide
// enough once both are nudged. So the lanes join every waypoint, however crowded the board is.
import ./geometry { Point, Spot, pitch }
import ./layout { Layout }
import ./pieces { Piece }
import ./tracks { half, is_clearing, nudge_distance }

// Costs are about the distance that the magnet goes, in millimeters.
const line_cost = pitch
const diagonal_cost = 29
const open_gap_cost = pitch + 1  // Of two equal routes, take the one along the board's lines.
const squeeze_cost = pitch + 200

pub data Nudge { piece: Piece, to: Point }

// A straight part of a route, and the two pieces that have to make way for it, if any do.
pub data Leg { to: Point, nudges: (Nudge, Nudge)? = none }

pub data Lane { from: Point, leg: Leg, cost: u32 }

pub fn Lane.direction(self) -> (Int, Int) { @from.direction_to(@leg.to) }

// Whether a piece can make this leg from `from`, past the others that stand on spots.
pub spec fn Leg.is_passable(self, layout: Layout, piece: Piece, from: Point) -> Bool {
  (first, second) = @nudges else return is_open(layout, piece, from, @to)
  is_squeeze(layout, piece, from, @to, first, second)
}

pub spec fn is_squeeze(
  layout: Layout,
  piece: Piece,
  from: Point,
  to: Point,
  first: Nudge,
  second: Nudge,
) -> Bool {
  tracks.is_gap(from, to)
    and first.piece != second.piece
    and first.makes_way(layout, piece, from, to)
    and second.makes_way(layout, piece, from, to)
}

spec fn Nudge.makes_way(self, layout: Layout, traveler: Piece, from: Point, to: Point) -> Bool {
  @piece != traveler
    and layout.centers[@piece] is some(home)
    and tracks.makes_way(home, @to, from, to)
}

spec fn is_open(layout: Layout, piece: Piece, from: Point, to: Point) -> Bool {
  geometry.is_straight(from, to) and every point: Point {
    if point.lies_on(from, to) { is_free(layout, piece, point) }
  }
}

spec fn is_free(layout: Layout, piece: Piece, point: Point) -> Bool {
  tracks.is_on_track(point) and every other: Piece {
    if other != piece and layout.centers[other] is some(there) and tracks.is_spot(there) {
      tracks.are_clear(point, there)
    }
  }
}

pub spec fn are_passable(lanes: [Lane], obstacles: Obstacles) -> Bool {
  every lane in lanes {
    lane.leg.is_passable(obstacles.layout, obstacles.traveler, lane.from)
  }
}

// The pieces that a traveler has to get past.
pub type Obstacles {
  by_center: Map<Point, Piece>,
  pub readonly layout: ProofOnly<Layout>,
  pub readonly traveler: ProofOnly<Piece>,
}
  claim every center, piece in @by_center {
    piece != @traveler and @layout.centers[piece] == center
  }
  claim every piece: Piece {
    if piece != @traveler and @layout.centers[piece] is some(center) { @by_center.has(center) }
  }

pub fn Obstacles.new(layout: Layout, traveler: Piece) -> Obstacles {
  claim result.layout == layout and result.traveler == traveler

  var by_center = Map<Point, Piece>()
  for piece in 0..pieces.piece_count {
    if piece != traveler { by_center[layout.center(piece)] = piece }
  }

  Obstacles { by_center, layout: proof_only(layout), traveler: proof_only(traveler) }
}

fn Obstacles.on(self, center: Point) -> Piece? { @by_center.get(center) }

const straights: [(Int, Int); 4] = [(1, 0), (0, 1), (-1, 0), (0, -1)]
const diagonals: [(Int, Int); 4] = [(1, 1), (-1, 1), (-1, -1), (1, -1)]

pub fn open_lanes(obstacles: Obstacles) -> List<Lane> {
  claim are_passable(result, obstacles)

  var lanes = List<Lane>()
  for spot in geometry.spots {
    center = spot.center()
    if obstacles.on(center) is none { add_lanes_of_spot(edit lanes, obstacles, spot) }
    if spot.column < geometry.file_count + 1 and spot.rank < geometry.rank_count - 1 {
      add_lanes_of_clearing(edit lanes, obstacles, center.offset(half, half))
    }
  }

  lanes
}

fn add_lanes_of_spot(edit lanes: List<Lane>, obstacles: Obstacles, spot: Spot) {
  proved require are_passable(lanes, obstacles) and obstacles.on(spot.center()) is none
  claim are_passable(lanes, obstacles)

  from = spot.center()
  for (dx, dy) in straights {
    if spot.neighbor(dx, dy)?.center() is some(to) and obstacles.on(to) is none {
      add_open_lane(edit lanes, proof_only(obstacles), from, to, line_cost)
    }
  }

  for (dx, dy) in diagonals {
    if spot.neighbor(dx, dy) is none { continue }
    clearing = from.offset(dx * half, dy * half)
    add_open_lane(edit lanes, proof_only(obstacles), from, clearing, diagonal_cost)
    add_open_lane(edit lanes, proof_only(obstacles), clearing, from, diagonal_cost)
  }
}

fn add_lanes_of_clearing(edit lanes: List<Lane>, obstacles: Obstacles, from: Point) {
  proved require are_passable(lanes, obstacles) and tracks.is_middle(from)
  claim are_passable(lanes, obstacles)

  for (dx, dy) in straights {
    gap = from.offset(dx * half, dy * half)
    left = gap.offset(-dy * half, dx * half)
    right = gap.offset(dy * half, -dx * half)
    to = gap.offset(dx * half, dy * half)
    if not is_clearing(to) { continue }

    match (obstacles.on(left), obstacles.on(right)) {
      (none, none) => add_open_lane(edit lanes, proof_only(obstacles), from, to, open_gap_cost)
      (some(on_left), some(on_right)) => {
        nudges = (
          Nudge { piece: on_left, to: left.offset(-dy * nudge_distance, dx * nudge_distance) },
          Nudge { piece: on_right, to: right.offset(dy * nudge_distance, -dx * nudge_distance) },
        )
        lanes.push(Lane { from, leg: Leg { to, nudges }, cost: squeeze_cost })
      }
      // A lone piece is never nudged, since it's quicker to swerve over the free spot beside it.
      else => {}
    }
  }
}

fn add_open_lane(
  edit lanes: List<Lane>,
  obstacles: ProofOnly<Obstacles>,
  from: Point,
  to: Point,
  cost: u32,
) {
  proved require are_passable(lanes, obstacles) and tracks.is_lane(from, to)
  proved require every point: Point {
    if tracks.is_spot(point) and (point == from or point == to or tracks.flanks(point, from, to)) {
      obstacles.on(point) is none
    }
  }

  claim are_passable(lanes, obstacles)

  prove every point: Point {
    if point.lies_on(from, to) { is_free(obstacles.layout, obstacles.traveler, point) }
  } by {
    tracks.lane_is_clear(from, to, point)
  }

  lanes.push(Lane { from, leg: Leg { to }, cost })
}
