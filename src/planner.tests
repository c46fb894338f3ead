import random
import ./helpers { crowd, layout_with, overlaps, piece_named, run_to_end, shuffled, spot }

// Carries a piece, checks that only it ends up elsewhere, and returns the strokes.
fn strokes_to_carry(layout: Layout, piece: Piece, goal: Spot) -> List<Text> {
  var mechanism = Mechanism(layout)
  carry(edit mechanism, piece, goal)
  strokes = mechanism.strokes.map(it => "{it.purpose.name} {it.from} {it.to}")

  run_to_end(edit mechanism)
  for other in 0..pieces.piece_count {
    expected = if other == piece { goal.center() } else { layout.center(other) }
    expect mechanism.now.center(other) == expected
  }

  strokes
}

test "a clear line is one stroke" {
  expect strokes_to_carry(Layout.opening(), piece_named("red-cannon-2"), spot("e2"))
    == ["carry 280,80 160,80"]
  expect strokes_to_carry(Layout.opening(), piece_named("red-elephant-1"), spot("e2"))
    == ["carry 80,0 160,80"]
}

test "a piece goes around a lone blocker" {
  strokes = strokes_to_carry(Layout.opening(), piece_named("red-cannon-1"), spot("b8"))
  expect strokes.size > 1 and strokes.all(stroke => stroke.starts_with("carry"))
}

test "a wall is parted and closed again" {
  layout = layout_with(["e3", "w4", "x4", "a4", "b4", "c4", "d4", "e4", "f4", "g4", "h4", "i4"])
  expect strokes_to_carry(layout, 0, spot("f5")) == [
    "carry 160,120 180,140",
    "nudge 160,160 150,160",
    "nudge 200,160 210,160",
    "carry 180,140 180,180",
    "restore 150,160 160,160",
    "restore 210,160 200,160",
    "carry 180,180 200,200",
  ]
}

test "every piece gets out of a solid block, in the middle or in a corner" {
  layout = Layout.on_spots(crowd(each("w0", "c2", "f4"), 0))
  _ = strokes_to_carry(layout, each(0..pieces.piece_count), spot("w9"))
}

// Arranges the pieces, checks every step and the result, and returns the pieces that were carried.
fn carried_to_arrange(from: [Spot; piece_count], to: [Spot; piece_count]) -> List<Piece> {
  var mechanism = Mechanism(Layout.on_spots(from))
  arrange(edit mechanism, to)
  var carried = mechanism.strokes.filter(it => it.purpose is :carry).map(it => it.piece)
  carried.dedup()

  run_to_end(edit mechanism)
  expect mechanism.now == Layout.on_spots(to)
  carried
}

test "pieces that are home aren't moved" {
  expect carried_to_arrange(pieces.opening, pieces.opening).is_empty()
}

test "two pieces swap by one of them waiting aside" {
  var swapped = pieces.opening
  swapped.swap(0, 1)
  expect carried_to_arrange(pieces.opening, swapped) == [1, 0, 1]
}

test "a piece leaves before another takes its spot" {
  var homes = pieces.opening
  homes[7] = homes[0]
  homes[0] = spot("e1")
  expect carried_to_arrange(pieces.opening, homes) == [0, 7]
}

test "a solid block can be shuffled in place" {
  (corner, seed) = (each("w0", "c2", "f4"), u64(each(0..4)))
  _ = carried_to_arrange(crowd(corner, seed), crowd(corner, seed + 100))
}

test "any arrangement can follow any other" {
  seed = u64(each(0..20))
  _ = carried_to_arrange(shuffled(geometry.spots, seed), shuffled(geometry.spots, seed + 100))
}

// ## Disturbances

// Plans again from where the pieces are, and checks every step and the result.
fn expect_recovery(take mechanism: Mechanism, homes: [Spot; piece_count]) {
  settle(edit mechanism)
  arrange(edit mechanism, homes)
  run_to_end(edit mechanism)
  expect mechanism.now == Layout.on_spots(homes)
}

test "after any step, a hand may move any piece nearby to any spot nearby that has room" {
  set_time_limit(120s)

  // Piece 0 goes along a line, across a square, and through the wall, which is in each direction.
  (names, goal) = each(
    (["e2", "e4", "f4", "d4", "c4", "b4", "a4", "g4", "h4", "i4", "y4"], "f5"),
    (["e5", "e4", "f4", "d4", "c4", "b4", "a4", "g4", "h4", "i4", "y4"], "f2"),
    (["c2", "e2", "e3", "e0", "e1", "e4", "e5", "e6", "z0", "z1", "z2"], "f3"),
    (["g2", "e2", "e3", "e0", "e1", "e4", "e5", "e6", "z0", "z1", "z2"], "d3"),
  )
  var mechanism = Mechanism(layout_with(names))
  carry(edit mechanism, 0, spot(goal))
  expect mechanism.strokes.any(stroke => stroke.purpose is :nudge)
  homes: [Spot; piece_count] =
    pieces.map(piece => mechanism.planned.center(piece).spot() else panic("a plan ends on spots"))

  while not mechanism.strokes.is_empty() {
    before = mechanism.now
    mechanism.step()
    if mechanism.now == before { continue }

    traveler = mechanism.now.center(0)
    nearby = geometry.spots.filter(it => it.center().steps_to(traveler) < 50)
    for piece in 0..4 {
      for landing in nearby {
        var disturbed = copy mechanism
        disturbed.lift(piece)
        if disturbed.place(piece, landing) { expect_recovery(disturbed, homes) }
      }
    }
  }
}

test "a piece that's stopped on the outermost line doesn't leave the board" {
  (from, to) = each(("z0", "z1"), ("w0", "w1"), ("a0", "b0"), ("y9", "z9"))
  var homes = crowd("c2", 0)
  homes[0] = spot(from)
  var mechanism = Mechanism(Layout.on_spots(homes))
  homes[0] = spot(to)
  arrange(edit mechanism, homes)
  for _ in 0..mechanism.steps_left() - each(0..=40) { mechanism.step() }

  mechanism.lift(1)
  expect mechanism.place(1, homes[1])
  expect_recovery(mechanism, homes)
}

test "a hand can't set a piece down on another, even one that's between spots" {
  var mechanism = Mechanism(Layout.opening())
  mechanism.add_stroke(piece_named("red-chariot-1"), spot("a1").center(), :carry)
  for _ in 0..12 { mechanism.step() }

  mechanism.lift(0)
  for name in ["a0", "a1", "b0"] { expect not mechanism.place(0, spot(name)) }
  expect mechanism.place(0, spot("a2"))
}

// ## Cutting a plan short

test "a plan that's cut short after any step finishes the trip that has begun, and no other" {
  // Pieces 0 and 1 swap sides of a wall, so one of them has to wait aside.
  wall = ["w4", "x4", "a4", "b4", "c4", "d4", "e4", "f4", "g4", "h4", "i4", "y4", "z4"]
  var mechanism = Mechanism(layout_with(["e2", "f5"] + wall))
  var homes: [Spot; piece_count] =
    pieces.map(piece => mechanism.now.center(piece).spot() else panic("they begin on spots"))
  homes.swap(0, 1)
  arrange(edit mechanism, homes)
  expect mechanism.strokes.any(stroke => stroke.purpose is :nudge)

  var ends: List<Layout> = [mechanism.now]
  while not mechanism.strokes.is_empty() {
    var stopped = copy mechanism
    stopped.cut_short()
    expect stopped.strokes == mechanism.strokes.first_items(stopped.strokes.size)
    expect stopped.strokes.is_empty() == (mechanism.now == ends.last())
    run_to_end(edit stopped)
    expect stopped.now == stopped.planned and stopped.traveler is none
    if ends.last() != stopped.now { ends.push(stopped.now) }
    mechanism.step()
  }

  expect ends.map(it => "{it.center(0)} {it.center(1)}")
    == ["160,80 200,200", "120,120 200,200", "120,120 160,80", "200,200 160,80"]
  expect ends.all(it => it.centers[2..] == ends[0].centers[2..])
}

// ## The fewest steps

// Piece 0 is about to be carried to `goal`.
data Trip { mechanism: Mechanism, goal: Spot }

// Draws a scattered or a crowded board. If `is_paused`, a hand has stopped piece 0 on its way, so
// it may be on a middle, with the magnet under another piece.
fn draw_trip(seed: Int, is_paused: Bool) -> Trip {
  var rng = random.new(u64(seed))
  (columns, ranks) = (rng.between(6, 13), rng.between(6, 10))
  (column, rank) = (rng.between(-2, 11 - columns), rng.between(0, 10 - ranks))
  block =
    geometry.spots.filter(it => 0 <= it.column - column < columns and 0 <= it.rank - rank < ranks)
  homes = shuffled(block, u64(seed))
  free = block.filter(it => not homes.has(it))
  var mechanism = Mechanism(Layout.on_spots(homes))
  if is_paused {
    carry(edit mechanism, 0, free[rng.below(free.size)])
    for _ in 0..rng.below(mechanism.steps_left()) { mechanism.step() }
    resting = pieces.all.last_where(it => mechanism.now.center(it) == homes[it].center())
      else panic("most pieces are at rest")
    mechanism.lift(resting)
    expect mechanism.place(resting, homes[resting])
    settle(edit mechanism)
  }

  goals = block.filter(it => mechanism.planned.is_free(it))
  Trip { mechanism, goal: goals[rng.below(goals.size)] }
}

// The steps of the whole plan, as `POLL` counts them.
fn Trip.steps(self) -> Int {
  var mechanism = copy @mechanism
  if mechanism.planned.is_free(@goal) { carry(edit mechanism, 0, @goal) }
  mechanism.steps_left()
}

// Finds the fewest steps by spots and middles of squares that nudge nothing. It goes by the size
// of the pieces, and uses none of the program's lanes.
fn steps_around(layout: Layout, goal: Point) -> Int? {
  others = pieces.all[1..].map(piece => layout.center(piece))
  var reached = Map.of_pairs([(layout.center(0), 0)]), waiting: List<Point> = [layout.center(0)]
  while not waiting.is_empty() {
    at = waiting.remove(0)
    for (dx, dy) in [(2, 2), (2, -2), (-2, 2), (-2, -2), (4, 0), (-4, 0), (0, 4), (0, -4)] {
      next = at.offset(10 * dx, 10 * dy)
      steps = reached[at] + 10 * max(dx.abs(), dy.abs())
      if not (-80 <= next.x <= 400 and 0 <= next.y <= 360) { continue }
      if reached.get(next) is some(known) and known <= steps { continue }
      if others.any(it => overlaps(it, next) or overlaps(it, at.offset(5 * dx, 5 * dy))) {
        continue
      }

      reached[next] = steps
      waiting.push(next)
    }
  }

  reached.get(goal)
}

test "no trip takes more steps than a way around" {
  set_time_limit(120s)
  trip = draw_trip(each(0..2_000), each(false, true))
  Trip { mechanism, goal } = trip
  around = steps_around(mechanism.planned, goal.center()) else return
  fetching =
    mechanism.steps_left() + mechanism.planned_magnet().steps_to(mechanism.planned.center(0))
  expect trip.steps() - fetching <= around
}

// If that holds wherever a piece is, every route has the fewest steps, however many gaps it opens.
test "no trip would take fewer steps if it began by another lane" {
  set_time_limit(120s)
  trip = draw_trip(each(0..2_000), each(false, true))
  layout = trip.mechanism.planned
  steps = trip.steps()
  for lane in lanes.open_lanes(lanes.Obstacles(layout, 0)) {
    if lane.from != layout.center(0) { continue }
    var other = copy trip
    match lane.leg.nudges {
      none => other.mechanism.add_stroke(0, lane.leg.to, :carry)
      some((first, second)) => squeeze(edit other.mechanism, 0, lane.leg.to, first, second)
    }

    expect steps <= other.steps()
  }
}
