// Finds one piece's cheapest way to a spot, along the lanes that are open to it.
import graph
import ./geometry { Point, Spot, pitch }
import ./lanes { Lane, Leg, Obstacles, are_passable, open_lanes }
import ./layout { Layout }
import ./pieces { Piece }
import ./tracks { half }

// Where a piece is once it has made these legs.
pub spec fn end_of(legs: [Leg], start: Point) -> Point { legs.last()?.to else start }

spec fn is_route(legs: [Leg], layout: Layout, piece: Piece, start: Point) -> Bool {
  every index, leg in legs { leg.is_passable(layout, piece, end_of(legs[..index], start)) }
}

// The piece has to be on a waypoint, and `goal` has to be free.
pub fn find(layout: Layout, piece: Piece, goal: Spot) -> List<Leg> {
  // **Each leg is clear,** once its two pieces are nudged, and the last one ends on the goal.
  claim layout.centers[piece] is some(start)
    and is_route(result, layout, piece, start)
    and end_of(result, start) == goal.center()

  obstacles = Obstacles(layout, piece)
  lanes = open_lanes(obstacles)
  edges = lanes.map(lane => (node(lane.from), node(lane.leg.to)))
  network = graph.Network.from_edges(node_count, edges) else panic("each waypoint has a node")
  start = node(layout.center(piece))
  path = network.shortest_path(start, node(goal.center()), lanes.map(lane => lane.cost))
    else panic("every free spot can be reached")

  // The search doesn't claim that its edges join up, so that's checked here.
  chosen = path.edges.map(edge => lanes[edge])
  if not leads(chosen, layout.center(piece), goal.center()) { panic("a path's edges join up") }

  join_straight_lanes(chosen, proof_only(obstacles), proof_only(layout.center(piece)))
}

fn leads(lanes: [Lane], start: Point, goal: Point) -> Bool {
  claim if result {
    are_joined(lanes, start) and (lanes.last()?.leg.to else start) == goal
  }

  var at = start
  for lane in lanes {
    if lane.from != at { return false }
    at = lane.leg.to
  }

  at == goal
}

spec fn are_joined(lanes: [Lane], start: Point) -> Bool {
  every index, lane in lanes {
    lane.from == if index == 0 { start } else { lanes[index - 1].leg.to }
  }
}

// The graph has a node for every half pitch, though only waypoints have edges.
const nodes_per_row = 2 * (geometry.file_count + 4) - 1
const node_count = nodes_per_row * (2 * geometry.rank_count - 1)

fn node(waypoint: Point) -> Int {
  waypoint.y / half * nodes_per_row + (waypoint.x + 2 * pitch) / half
}

fn join_straight_lanes(
  lanes: [Lane],
  obstacles: ProofOnly<Obstacles>,
  start: ProofOnly<Point>,
) -> List<Leg> {
  proved require are_passable(lanes, obstacles) and are_joined(lanes, start)

  claim is_route(result, obstacles.layout, obstacles.traveler, start)
  claim end_of(result, start) == (lanes.last()?.leg.to else start)

  var legs = List<Leg>()
  for index, lane in lanes {
    invariant is_route(legs, obstacles.layout, obstacles.traveler, start)
    invariant if index < lanes.size {
      spec from = end_of(legs, start)
      lanes[index].leg.is_passable(obstacles.layout, obstacles.traveler, from)
        and from.direction_to(lanes[index].leg.to) == lanes[index].direction()
    } else {
      end_of(legs, start) == (lanes.last()?.leg.to else start)
    }

    carries_on = lanes.get(index + 1) is some(next)
      and next.direction() == lane.direction()
      and next.leg.nudges is none
      and lane.leg.nudges is none
    if carries_on {
      proof geometry.straight_lines_join(end_of(legs, start), lane.leg.to, lanes[index + 1].leg.to)
    } else {
      legs.push(lane.leg)
    }
  }

  legs
}
