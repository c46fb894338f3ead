// Why there's always a route, and no way around is quicker.
part of route

// The search would take a large enough cost for no path at all, so the proofs keep below this.
const cost_limit = 100 * max_cost

// From a middle in one corner to the one opposite, a piece passes every column and rank of spots
// but the outermost, each by a gap.
const max_gaps = (geometry.file_count + 4 - 2) + (geometry.rank_count - 2)

// So even on a crowded board, no trip needs more steps than this: a lane to a middle, up to two for
// each gap, and one to the goal. It's few enough that the lengths of an open way that long are
// worth less than one step.
const max_steps = (1 + 2 * max_gaps + 1) * max_lane_steps

spec data Search {
  paths: ShortestPaths,
  lanes: List<Lane>,
  obstacles: Obstacles,
  start: Point,
  magnet: Point,
}

spec fn Search.is_done(self) -> Bool {
  are_complete(@lanes, @obstacles)
    and are_passable(@lanes, @obstacles)
    and is_cheapest(@paths, @lanes, @start, @magnet)
    and reaches(@paths, @start, 0)
}

// ## Reaching every spot

proof fn reaches_every_free_spot(search: Search, goal: Point) {
  spec (start, obstacles) = (search.start, search.obstacles)

  require search.is_done(), obstacles.on(start) is none
  require tracks.is_spot(goal), obstacles.on(goal) is none

  claim reaches(search.paths, goal, max_steps * step_cost)

  spec first = if tracks.is_middle(start) { start } else { middle_beside(start) }
  spec last = middle_beside(goal)
  prove first == start or gets_to(start, first, search.lanes, obstacles)
  reaches_every_middle(search, first, last, max_cost)
}

spec fn middle_beside(spot: Point) -> Point {
  Point {
    x: if spot.x > 0 { spot.x - half } else { spot.x + half },
    y: if spot.y > 0 { spot.y - half } else { spot.y + half },
  }
}

// Each gap on the way takes one lane, or two by the free spot beside it.
proof fn reaches_every_middle(search: Search, from: Point, to: Point, cost: Int) {
  spec gaps = ((to.x - from.x).abs() + (to.y - from.y).abs()) / pitch

  require search.is_done(), reaches(search.paths, from, cost)
  require tracks.is_middle(from), tracks.is_middle(to), cost + 2 * max_cost * gaps <= cost_limit
  decreases gaps

  claim reaches(search.paths, to, cost + 2 * max_cost * gaps)

  if from != to {
    spec next = if from.x == to.x {
      from.offset(0, (to.y - from.y).sign() * pitch)
    } else {
      from.offset((to.x - from.x).sign() * pitch, 0)
    }

    reaches_next_middle(search, from, next, cost)
    reaches_every_middle(search, next, to, cost + 2 * max_cost)
  }
}

proof fn reaches_next_middle(search: Search, from: Point, to: Point, cost: Int) {
  require search.is_done(), reaches(search.paths, from, cost)
  require tracks.is_gap(from, to), cost + max_cost <= cost_limit

  claim reaches(search.paths, to, cost + 2 * max_cost)

  prove gets_to(from, to, search.lanes, search.obstacles)

  // If there's no lane through the gap, there are two by way of the free spot beside it.
  prove every side: Point {
    if tracks.flanks(side, from, to) and search.obstacles.on(side) is none {
      reaches(search.paths, to, cost + 2 * max_cost)
    }
  }
}

// ## Going around

// Whether the search got here as cheaply as a way around of this many steps would.
spec fn Search.matches(self, point: Point, steps: Int) -> Bool {
  point == @start or reaches(@paths, point, steps * max_open_step_cost)
}

proof fn no_way_around_is_quicker(search: Search, goal: Point, steps: Int) {
  spec layout = search.obstacles.layout
  spec piece = search.obstacles.traveler
  spec fetching = search.magnet.steps_to(search.start)

  require search.is_done(), layout.centers[piece] == search.start, search.start != goal
  require search.paths.cost(node(goal)) is some(cost)
    and steps * step_cost <= cost <= max_steps * step_cost

  claim beats_going_around(steps, layout, piece, goal, search.magnet)

  prove every way: [Point] {
    if way.first() == search.start
        and is_way_around(way, layout, piece)
        and fetching + steps_along(way) <= max_steps {
      search.matches(way[way.size - 1], fetching + steps_along(way))
    }
  } by {
    matches_way(search, way)
  }
}

proof fn matches_way(search: Search, way: [Point]) {
  spec fetching = search.magnet.steps_to(search.start)
  spec obstacles = search.obstacles

  require search.is_done(), way.first() == search.start, fetching + steps_along(way) <= max_steps
  require is_way_around(way, obstacles.layout, obstacles.traveler)
  decreases way.size

  claim search.matches(way[way.size - 1], fetching + steps_along(way))

  if way.size > 1 {
    spec before = way[..way.size - 1]
    matches_way(search, before)
    matches_lane(search, way[way.size - 2], way[way.size - 1], fetching + steps_along(before))
  }
}

proof fn matches_lane(search: Search, from: Point, to: Point, steps: Int) {
  spec obstacles = search.obstacles

  require search.is_done(), search.matches(from, steps)
  require search.magnet.steps_to(search.start) <= steps <= max_steps
  require tracks.is_lane(from, to), is_open(obstacles.layout, obstacles.traveler, from, to)

  claim search.matches(to, steps + from.steps_to(to))

  open_lane_is_free(obstacles, from, to)
  if from.steps_to(to) == half {
    matches_diagonal(search, from, to, steps)
  } else {
    // A straight lane takes as many steps as two diagonals, by a middle or a spot beside it.
    spec via = beside_lane(from, to)
    matches_diagonal(search, from, via, steps)       // Out to the side,
    matches_diagonal(search, via, to, steps + half)  // and back onto the line.
  }
}

spec fn beside_lane(from: Point, to: Point) -> Point {
  opaque
  inward = middle_beside(from)
  if from.x == to.x {
    Point { x: inward.x, y: (from.y + to.y) / 2 }
  } else {
    Point { x: (from.x + to.x) / 2, y: inward.y }
  }
}

spec fn is_free_diagonal(obstacles: Obstacles, from: Point, to: Point) -> Bool {
  tracks.is_lane(from, to)
    and from.steps_to(to) == half
    and obstacles.on(if tracks.is_spot(from) { from } else { to }) is none
}

proof fn open_lane_is_free(obstacles: Obstacles, from: Point, to: Point) {
  require tracks.is_lane(from, to), is_open(obstacles.layout, obstacles.traveler, from, to)

  spec via = beside_lane(from, to)
  claim if from.steps_to(to) == half {
    is_free_diagonal(obstacles, from, to)
  } else {
    from.steps_to(to) == pitch
      and is_free_diagonal(obstacles, from, via)
      and is_free_diagonal(obstacles, via, to)
  }

  prove from.lies_on(from, to) and to.lies_on(from, to)
  prove Point { x: (from.x + to.x) / 2, y: (from.y + to.y) / 2 }.lies_on(from, to)
}

proof fn matches_diagonal(search: Search, from: Point, to: Point, steps: Int) {
  require search.is_done(),
    search.matches(from, steps),
    is_free_diagonal(search.obstacles, from, to)
  require search.magnet.steps_to(search.start) <= steps <= max_steps + half

  claim search.matches(to, steps + half)

  prove has_lane(search.lanes, from, to)
}
