// Plays long random sessions, and watches every step of the magnet against a model of the rules.
import random
import ./helpers { draw_position, expect_safe_step, upper_spots }
import ./park { Park }
import ./position { Placement }

const step_time = 100ms

// It calls the board directly, and not by requests, so that it sees each step.
type Watcher {
  park: Park,
  rng: random.Rng,
  spots: List<Spot>,  // Where orders and hands aim. The fewer there are, the more crowded it gets.

  // The model, which follows from the requests alone.
  in_hand: List<Piece> = [],
  last_placed: MonotonicTime = MonotonicTime.distant_past(),
  expected: [Spot?; piece_count],  // It's none for a piece whose spot the board may choose.
  moving: (Piece, Spot)? = none,
  captured: Set<Piece> = Set(),
  setting_up: List<Placement>? = none,

  nudges_disturbed: Int = 0,
}

fn Watcher.new(seed: Int, spots: [Spot]) -> Watcher {
  var watcher = Watcher {
    park: Park(speed: 10),
    rng: random.new(u64(seed)),
    spots,
    expected: pieces.map(piece => some(pieces.opening[piece])),
  }

  watcher.wait(0)
  watcher
}

fn Watcher.wait(edit self, steps: Int) {
  @park.time += step_time * steps
  @park.board.advance(@park.time)
}

fn Watcher.any_spot(edit self) -> Spot { @spots[@rng.below(@spots.size)] }

// Lets time pass, a step at a time.
fn Watcher.watch(edit self, steps: Int) {
  for _ in 0..steps {
    before = @park.board.mechanism
    @wait(1)
    now = @park.board.mechanism.now
    expect_safe_step(before.now, now)
    expect now.centers.count(center => center is none) == @in_hand.size
    if not @in_hand.is_empty() or @park.time <= @last_placed + 1s {
      expect now == before.now and @park.board.mechanism.magnet == before.magnet
    }

    if @park.board.status() is :idle { return @expect_finished() }
  }
}

fn Watcher.expect_finished(edit self) {
  now = @park.board.mechanism.now
  if @moving is some((piece, to)) {
    for other in pieces.all {
      if other != piece and @expected[other] == to { @captured.add(other) }
    }

    for victim in @captured { @expected[victim] = none }
    @expected[piece] = to
  }

  if @setting_up is not none { @expected = [none; piece_count] }
  var placed = 0
  for piece in pieces.all {
    if @in_hand.has(piece) { continue }
    spot = now.center(piece).spot() else panic("a piece was left between spots")
    if @expected[piece] is some(wanted) {
      expect spot == wanted
    } else if not spot.is_slot() {
      expect @setting_up?.has(Placement { letter: pieces.set[piece].letter, spot }) == true
      placed += 1
    }

    @expected[piece] = spot
  }

  expect placed == (@setting_up?.size else 0)
  expect @park.board.steps_done == @park.board.steps_planned
  @moving = none
  @captured = Set()
  @setting_up = none
}

fn Watcher.order_move(edit self) {
  piece = @rng.below(piece_count)
  (from, to) = (@expected[piece] else panic("an idle piece has a spot"), @any_spot())
  if from == to { return }
  @park.board.move(from, to)
  @moving = (piece, to)
  if @expected.find(to) is some(victim) { @captured.add(victim) }
}

fn Watcher.order_position(edit self) {
  letters = draw_position(edit @rng, @spots, shares: [0.875])
  placements = letters.map((spot, letter) => Placement { letter, spot })
  @park.board.set_up(Position(placements))
  @setting_up = placements
}

// Half of the time, the hand goes for a piece that the magnet is about to move.
fn Watcher.lift(edit self) {
  strokes = @park.board.mechanism.strokes.first_items(4)
  aimed = if @rng.chance(0.5) { @rng.choice(strokes)?.piece } else { none }
  piece: Piece = aimed else @rng.below(piece_count)
  if @in_hand.has(piece) { return }
  if strokes.any(stroke => stroke.purpose is :restore) { @nudges_disturbed += 1 }
  @park.board.lift(piece)
  @in_hand.push(piece)
}

fn Watcher.place(edit self) {
  piece = @in_hand.last() else return
  spot = if @rng.chance(0.9) {
    @any_spot()
  } else {
    geometry.spots[@rng.below(geometry.spots.size)]
  }

  @park.board.place(piece, spot) catch refusal {
    expect refusal is :blocked
    return
  }

  _ = @in_hand.pop()
  @expected[piece] = spot
  @last_placed = @park.time
}

fn Watcher.empty_hands(edit self) {
  while not @in_hand.is_empty() {
    @place()
    @watch(@rng.below(3))
  }
}

fn watch_orders(seed: Int, spots: [Spot]) -> Watcher {
  var watcher = Watcher(seed, spots)
  for round in 0..12 {
    if round % 6 == 0 { watcher.order_position() } else { watcher.order_move() }
    for _ in 0..watcher.rng.below(if round % 6 == 0 { 40 } else { 6 }) {
      watcher.watch(watcher.rng.below(400))
      for _ in 0..=watcher.rng.below(3) { watcher.lift() }
      watcher.empty_hands()
    }

    watcher.watch(100_000)
    expect watcher.park.board.status() is :idle
  }

  watcher
}

test "the rules hold on an open board, whatever hands do" {
  set_time_limit(120s)
  _ = watch_orders(each(0..15), geometry.spots)
}

test "the rules hold in a crowd, whatever hands do" {
  set_time_limit(120s)
  (first, last) = each((-2, 4), (1, 6), (4, 10))
  var nudges_disturbed = 0
  for seed in 0..8 {
    nudges_disturbed += watch_orders(seed, upper_spots(first, last)).nudges_disturbed
  }

  expect nudges_disturbed > 20
}

// Stops the order, and watches the rest by the pieces' centers alone.
fn Watcher.stop_and_watch(edit self) {
  start = @park.board.mechanism.now
  @park.board.stop()
  record = @park.board.record
  var carried = Set<Piece>()
  while @park.board.status() is not :idle {
    before = @park.board.mechanism.now
    @wait(1)
    now = @park.board.mechanism.now
    expect_safe_step(before, now)
    carried.extend(pieces.all.filter(it => now.spot_under(it) != start.spot_under(it)))
  }

  end = @park.board.mechanism.now
  expect carried.size <= 1 and end.centers.all(center => center?.spot() is not none)
  expect @park.board.record == record and record.position.fen() == position.sensed(end)
  expect @park.board.steps_done == @park.board.steps_planned
}

test "after STOP at most one piece reaches a new spot, and the record says where they all are" {
  set_time_limit(120s)
  (first, last) = each((-2, 10), (-2, 4), (1, 6), (4, 10))
  var watcher = Watcher(0, upper_spots(first, last))
  for _ in 0..100 {
    watcher.order_position()
    for _ in 0..=watcher.rng.below(3) {
      watcher.wait(watcher.rng.below(watcher.park.board.mechanism.steps_left() + 1))
      if watcher.park.board.status() is not :idle and watcher.rng.chance(0.5) { watcher.lift() }
      while not watcher.in_hand.is_empty() { watcher.place() }
    }

    if watcher.park.board.status() is not :idle { watcher.stop_and_watch() }
  }
}
