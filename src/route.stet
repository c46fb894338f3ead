// Finds one piece's quickest way to a spot, along the lanes that are open to it.
part proofs/route

import graph { ShortestPaths }
import ./geometry { Point, Spot, pitch }
import ./lanes {
  Lane, Leg, Obstacles, are_complete, are_passable, gets_to, has_lane, is_open, is_way_around,
  max_cost, max_lane_steps, max_lanes, max_open_step_cost, open_lanes, step_cost,
}
import ./layout { Layout }
import ./pieces { Piece }
import ./tracks { half }

// Where a piece is once it has made these legs.
pub spec fn point_after(legs: [Leg], start: Point) -> Point { legs.last()?.to else start }

spec fn is_route(legs: [Leg], layout: Layout, piece: Piece, start: Point) -> Bool {
  every index, leg in legs {
    leg.is_passable(layout, piece, point_after(legs[..index], start))
  }
}

// The steps of these legs, from when the magnet is at `magnet`.
pub spec fn steps_of(legs: [Leg], start: Point, magnet: Point) -> Int {
  last = legs.last() else return 0
  before = legs[..legs.size - 1]
  steps_of(before, start, magnet)
    + last.steps(point_after(before, start), point_after(before, magnet))
}

pub spec fn steps_along(way: [Point]) -> Int {
  claim result >= 0

  if way.size < 2 { return 0 }
  steps_along(way[..way.size - 1]) + way[way.size - 2].steps_to(way[way.size - 1])
}

// Whether there's no way to `goal` that nudges nothing and takes fewer steps, the magnet's way to
// the piece included.
pub spec fn beats_going_around(
  steps: Int,
  layout: Layout,
  piece: Piece,
  goal: Point,
  magnet: Point,
) -> Bool {
  opaque
  every way: [Point] {
    if way.first() is some(start)
        and layout.centers[piece] == start
        and way.last() == goal
        and is_way_around(way, layout, piece) {
      steps <= magnet.steps_to(start) + steps_along(way)
    }
  }
}

// After a pause the magnet may be nearer to some gaps than to others, so it matters where it is.
pub fn find(layout: Layout, piece: Piece, goal: Spot, magnet: Point) -> List<Leg> {
  proved require layout.is_settled() and layout.is_free(goal)

  // **There's always a route.**
  claim never panics except [path_is_broken]
  claim terminates

  // **Each leg is clear,** once its two pieces are nudged, and the last one ends on the goal.
  claim layout.centers[piece] is some(start)
    and is_route(result, layout, piece, start)
    and point_after(result, start) == goal.center()

  claim every leg in result { tracks.is_waypoint(leg.to) }

  // **No way around is quicker.**
  claim layout.centers[piece] is some(start)
    and beats_going_around(steps_of(result, start, magnet), layout, piece, goal.center(), magnet)

  obstacles = Obstacles(layout, piece)
  lanes = open_lanes(obstacles)
  start = layout.center(piece)
  paths = search(lanes, start, magnet)
  spec done = Search { paths, lanes, obstacles, start, magnet }
  proof reaches_every_free_spot(done, goal.center())
  path = paths.path(node(goal.center())) else panic("every free spot can be reached")

  chosen = path.edges.map(edge => lanes[edge])
  if not joins_up(chosen, start, goal.center()) { path_is_broken() }
  if not adds_up(chosen, start, magnet, path.cost) { path_is_broken() }
  legs = join_straight_lanes(chosen, proof_only(obstacles), proof_only(start), proof_only(magnet))
  proof no_way_around_is_quicker(done, goal.center(), steps_of(legs, start, magnet))
  legs
}

// The graph library doesn't claim that a path's edges join up, or add up to its cost, so each route
// checks that.
pub fn path_is_broken() -> never { panic("a path's edges don't join up or add up") }

// The first lane, which is the one from `start`, includes the magnet's way there. At each later one
// the magnet is under the piece already.
fn price(lane: Lane, start: Point, magnet: Point) -> u32 {
  lane.cost(if lane.from == start { magnet } else { lane.from })
}

fn search(lanes: [Lane], start: Point, magnet: Point) -> ShortestPaths {
  proved require tracks.is_waypoint(start) and lanes.size <= max_lanes

  claim never panics
  claim result.edge_count == lanes.size and reaches(result, start, 0)
  claim is_cheapest(result, lanes, start, magnet)

  edges = lanes.map(lane => (node(lane.from), node(lane.leg.to)))
  network = graph.Network.from_edges(node_count, edges) else panic("each waypoint has a node")
  costs = lanes.map(lane => price(lane, start, magnet))

  // The type shows that it's in the graph, which spares a check at run time.
  first: Node = node(start)
  network.shortest_paths([first], costs)
}

// Whether these lanes go from `start` to `goal`, and only the first of them leaves `start`.
fn joins_up(lanes: [Lane], start: Point, goal: Point) -> Bool {
  claim result
    == (are_joined(lanes, start)
      and never_return(lanes, start)
      and (lanes.last()?.leg.to else start) == goal)

  var at = start
  for lane in lanes {
    if lane.from != at or lane.leg.to == start { return false }
    at = lane.leg.to
  }

  at == goal
}

fn adds_up(lanes: [Lane], start: Point, magnet: Point, cost: Int) -> Bool {
  proved require are_joined(lanes, start) and never_return(lanes, start)

  claim if result { lane_steps(lanes, magnet) * step_cost <= cost }

  var left = cost
  for index, lane in lanes {
    invariant lane_steps(lanes[..index], magnet) * step_cost <= cost - left

    spent = price(lane, start, magnet)
    if spent > left { return false }
    left -= spent
  }

  left == 0
}

spec fn lane_steps(lanes: [Lane], magnet: Point) -> Int {
  last = lanes.last() else return 0
  before = lanes[..lanes.size - 1]
  lane_steps(before, magnet)
    + last.leg.steps(last.from, if before.is_empty() { magnet } else { last.from })
}

spec fn are_joined(lanes: [Lane], start: Point) -> Bool {
  every index, lane in lanes {
    lane.from == if index == 0 { start } else { lanes[index - 1].leg.to }
  }
}

spec fn never_return(lanes: [Lane], start: Point) -> Bool {
  every lane in lanes { lane.leg.to != start }
}

// The graph has a node for every half pitch, though only waypoints have edges.
const nodes_per_row = 2 * (geometry.file_count + 4) - 1
const node_count = nodes_per_row * (2 * geometry.rank_count - 1)

type Node = Int where 0 <= it < node_count

fn node(waypoint: Point) -> Int {
  claim if tracks.is_waypoint(waypoint) { 0 <= result < node_count }

  waypoint.y / half * nodes_per_row + (waypoint.x + 2 * pitch) / half
}

fn join_straight_lanes(
  lanes: [Lane],
  obstacles: ProofOnly<Obstacles>,
  start: ProofOnly<Point>,
  magnet: ProofOnly<Point>,
) -> List<Leg> {
  proved require are_passable(lanes, obstacles) and are_joined(lanes, start)

  claim is_route(result, obstacles.layout, obstacles.traveler, start)
  claim point_after(result, start) == (lanes.last()?.leg.to else start)
  claim every leg in result { tracks.is_waypoint(leg.to) }
  claim steps_of(result, start, magnet) <= lane_steps(lanes, magnet)

  var legs = List<Leg>()
  for index, lane in lanes {
    invariant if index < lanes.size {
      spec next = lanes[index]
      steps_of(legs, start, magnet)
          + next.leg.steps(point_after(legs, start), point_after(legs, magnet))
        <= lane_steps(lanes[..index + 1], magnet)
    } else {
      steps_of(legs, start, magnet) <= lane_steps(lanes, magnet)
    }

    invariant if index < lanes.size {
      spec from = point_after(legs, start)
      lanes[index].leg.is_passable(obstacles.layout, obstacles.traveler, from)
        and from.direction_to(lanes[index].leg.to) == lanes[index].direction()
    } else {
      point_after(legs, start) == (lanes.last()?.leg.to else start)
    }

    carries_on = lanes.get(index + 1) is some(next)
      and next.direction() == lane.direction()
      and next.leg.nudges is none
      and lane.leg.nudges is none
    if carries_on {
      proof geometry.straight_lines_join(
        point_after(legs, start),
        lane.leg.to,
        lanes[index + 1].leg.to,
      )
    } else {
      legs.push(lane.leg)
    }
  }

  legs
}

// ## What the search reaches

spec fn reaches(paths: ShortestPaths, point: Point, cost: Int) -> Bool {
  tracks.is_waypoint(point) and paths.cost(node(point)) is some(found) and found <= cost
}

// Whether no lane that the search went along is a cheaper way to its end.
spec fn is_cheapest(paths: ShortestPaths, lanes: [Lane], start: Point, magnet: Point) -> Bool {
  every lane in lanes {
    if paths.cost(node(lane.from)) is some(cost) and cost <= cost_limit {
      reaches(paths, lane.leg.to, cost + price(lane, start, magnet))
    }
  }
}
