// Why there's always a route.
part of route

// The search would take a large enough cost for no path at all, so the proofs keep below this.
const cost_limit = 100 * max_cost

proof fn reaches_every_free_spot(
  paths: ShortestPaths,
  lanes: [Lane],
  obstacles: Obstacles,
  start: Point,
  goal: Point,
) {
  require are_complete(lanes, obstacles), follows(paths, lanes), reaches(paths, start, 0)
  require obstacles.on(start) is none, tracks.is_spot(goal), obstacles.on(goal) is none

  claim reaches(paths, goal, cost_limit)

  spec first = if tracks.is_middle(start) { start } else { clearing_beside(start) }
  spec last = clearing_beside(goal)
  prove first == start or gets_to(start, first, lanes, obstacles)
  reaches_every_clearing(paths, lanes, obstacles, first, last, max_cost)
}

spec fn clearing_beside(spot: Point) -> Point {
  Point {
    x: if spot.x > 0 { spot.x - half } else { spot.x + half },
    y: if spot.y > 0 { spot.y - half } else { spot.y + half },
  }
}

// Each gap on the way takes one lane, or two by the free spot beside it.
proof fn reaches_every_clearing(
  paths: ShortestPaths,
  lanes: [Lane],
  obstacles: Obstacles,
  from: Point,
  to: Point,
  cost: Int,
) {
  spec gaps = ((to.x - from.x).abs() + (to.y - from.y).abs()) / pitch

  require are_complete(lanes, obstacles), follows(paths, lanes), reaches(paths, from, cost)
  require tracks.is_middle(from), tracks.is_middle(to), cost + 2 * max_cost * gaps <= cost_limit
  decreases gaps

  claim reaches(paths, to, cost + 2 * max_cost * gaps)

  if from != to {
    spec next = if from.x == to.x {
      from.offset(0, (to.y - from.y).sign() * pitch)
    } else {
      from.offset((to.x - from.x).sign() * pitch, 0)
    }

    reaches_next_clearing(paths, lanes, obstacles, from, next, cost)
    reaches_every_clearing(paths, lanes, obstacles, next, to, cost + 2 * max_cost)
  }
}

proof fn reaches_next_clearing(
  paths: ShortestPaths,
  lanes: [Lane],
  obstacles: Obstacles,
  from: Point,
  to: Point,
  cost: Int,
) {
  require are_complete(lanes, obstacles), follows(paths, lanes), reaches(paths, from, cost)
  require tracks.is_gap(from, to), cost + max_cost <= cost_limit

  claim reaches(paths, to, cost + 2 * max_cost)

  prove gets_to(from, to, lanes, obstacles)

  // If there's no lane through the gap, there are two by way of the free spot beside it.
  prove every side: Point {
    if tracks.flanks(side, from, to) and obstacles.on(side) is none {
      reaches(paths, to, cost + 2 * max_cost)
    }
  }
}
