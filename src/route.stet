// Finds one piece's way to a spot, while all the others stand on spots.
//
// A route's waypoints are the free spots and the clearings. A clearing is the middle of a square of
// four spots, and has just room for a piece even if all four are taken. Between two clearings is a
// gap, which is too narrow if there's a piece on each side, but wide enough once both are nudged.
// So there's a route however crowded the board is.
import graph
import ./geometry { Point, Spot, pitch }
import ./layout { Layout }
import ./pieces { Piece }

const half = pitch / 2

// This leaves a nudged piece 30 mm from both the passing piece and its own next neighbor.
const nudge_distance = 10

// Costs are about the distance that the magnet goes, in millimeters.
const line_cost = pitch
const diagonal_cost = 29
const open_gap_cost = pitch + 1  // Of two equal routes, take the one along the board's lines.
const squeeze_cost = pitch + 200

pub data Nudge { piece: Piece, to: Point }

// A straight part of a route, and the two pieces that have to make way for it, if any do.
pub data Leg { to: Point, nudges: (Nudge, Nudge)? = none }

data Lane { from: Point, leg: Leg, cost: u32 }

// The piece has to be on a waypoint, and `goal` has to be free.
pub fn find(layout: Layout, piece: Piece, goal: Spot) -> List<Leg> {
  lanes = open_lanes(obstacles(layout, piece))
  edges = lanes.map(lane => (node(lane.from), node(lane.leg.to)))
  network = graph.Network.from_edges(node_count, edges) else panic("each waypoint has a node")
  start = node(layout.center(piece))
  path = network.shortest_path(start, node(goal.center()), lanes.map(lane => lane.cost))
    else panic("every free spot can be reached")

  join_straight_lanes(path.edges.map(edge => lanes[edge]))
}

// Returns the waypoint that a piece can slide straight to, from anywhere along a route or a nudge.
// It's always so close that no piece can have been put in the way.
pub fn nearest_waypoint(point: Point) -> Point {
  (x, y) = (point.x.floor_mod(pitch), point.y.floor_mod(pitch))
  corner = point.offset(-x, -y)
  middle = corner.offset(half, half)
  if (x == half or y == half) and is_clearing(middle) { return middle }
  corner.offset(if x > half { pitch } else { 0 }, if y > half { pitch } else { 0 })
}

// The graph has a node for every half pitch, though only waypoints have edges.
const nodes_per_row = 2 * (geometry.file_count + 4) - 1
const node_count = nodes_per_row * (2 * geometry.rank_count - 1)

fn node(waypoint: Point) -> Int {
  waypoint.y / half * nodes_per_row + (waypoint.x + 2 * pitch) / half
}

type Obstacles = Map<Point, Piece>

fn obstacles(layout: Layout, traveler: Piece) -> Obstacles {
  var found = Obstacles()
  for piece in 0..pieces.piece_count {
    if piece != traveler { found[layout.center(piece)] = piece }
  }

  found
}

fn is_clearing(point: Point) -> Bool {
  point.offset(-half, -half).spot() is not none and point.offset(half, half).spot() is not none
}

const straights: [(Int, Int); 4] = [(1, 0), (0, 1), (-1, 0), (0, -1)]
const diagonals: [(Int, Int); 4] = [(1, 1), (-1, 1), (-1, -1), (1, -1)]

fn open_lanes(obstacles: Obstacles) -> List<Lane> {
  var lanes = List<Lane>()
  for spot in geometry.spots {
    center = spot.center()
    if not obstacles.has(center) { add_lanes_of_spot(edit lanes, obstacles, spot) }
    if spot.column < geometry.file_count + 1 and spot.rank < geometry.rank_count - 1 {
      add_lanes_of_clearing(edit lanes, obstacles, center.offset(half, half))
    }
  }

  lanes
}

fn add_lanes_of_spot(edit lanes: List<Lane>, obstacles: Obstacles, spot: Spot) {
  from = spot.center()
  for (dx, dy) in straights {
    if spot.neighbor(dx, dy)?.center() is some(to) and not obstacles.has(to) {
      lanes.push(Lane { from, leg: Leg { to }, cost: line_cost })
    }
  }

  for (dx, dy) in diagonals {
    if spot.neighbor(dx, dy) is none { continue }
    clearing = from.offset(dx * half, dy * half)
    lanes.push(Lane { from, leg: Leg { to: clearing }, cost: diagonal_cost })
    lanes.push(Lane { from: clearing, leg: Leg { to: from }, cost: diagonal_cost })
  }
}

fn add_lanes_of_clearing(edit lanes: List<Lane>, obstacles: Obstacles, from: Point) {
  for (dx, dy) in straights {
    gap = from.offset(dx * half, dy * half)
    left = gap.offset(-dy * half, dx * half)
    right = gap.offset(dy * half, -dx * half)
    to = gap.offset(dx * half, dy * half)
    if not is_clearing(to) { continue }

    match (obstacles.get(left), obstacles.get(right)) {
      (none, none) => lanes.push(Lane { from, leg: Leg { to }, cost: open_gap_cost })
      (some(on_left), some(on_right)) => {
        nudges = (
          Nudge { piece: on_left, to: left.offset(-dy * nudge_distance, dx * nudge_distance) },
          Nudge { piece: on_right, to: right.offset(dy * nudge_distance, -dx * nudge_distance) },
        )
        lanes.push(Lane { from, leg: Leg { to, nudges }, cost: squeeze_cost })
      }
      // A lone piece is never nudged, since it's quicker to swerve over the free spot beside it.
      else => {}
    }
  }
}

fn Lane.direction(self) -> (Int, Int) {
  ((@leg.to.x - @from.x).sign(), (@leg.to.y - @from.y).sign())
}

fn join_straight_lanes(lanes: [Lane]) -> List<Leg> {
  var legs = List<Leg>()
  for index, lane in lanes {
    carries_on = lanes.get(index + 1) is some(next)
      and next.direction() == lane.direction()
      and next.leg.nudges is none
      and lane.leg.nudges is none
    if not carries_on { legs.push(lane.leg) }
  }

  legs
}
