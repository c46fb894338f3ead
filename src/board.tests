// Plays long random sessions, and watches every step of the magnet against a model of the rules.
import random
import ./helpers { expect_safe_step }
import ./position { Placement }

const step_time = 100ms

type Session {
  board: Board = Board(10),
  time: MonotonicTime,
  rng: random.Rng,
  spots: List<Spot>,  // Where orders and hands aim. The fewer there are, the more crowded it gets.

  // The model, which follows from the requests alone.
  in_hand: List<Piece> = [],
  last_placed: MonotonicTime = MonotonicTime.distant_past(),
  expected: [Spot?; piece_count],  // It's none for a piece whose spot the board may choose.
  moving: (Piece, Spot)? = none,
  captured: Set<Piece> = Set(),
  setting_up: List<Placement>? = none,

  nudges_disturbed: Int = 0,
}

fn Session.any_spot(edit self) -> Spot { @spots[@rng.below(@spots.size)] }

// Lets time pass, a step at a time.
fn Session.watch(edit self, steps: Int) {
  for _ in 0..steps {
    before = @board.mechanism
    @time += step_time
    @board.advance(@time)
    now = @board.mechanism.now
    expect_safe_step(before.now, now)
    expect now.centers.count(center => center is none) == @in_hand.size
    if not @in_hand.is_empty() or @time <= @last_placed + 1s {
      expect now == before.now and @board.mechanism.magnet == before.magnet
    }

    if @board.status() is :idle { return @expect_finished() }
  }
}

fn Session.expect_finished(edit self) {
  now = @board.mechanism.now
  if @moving is some((piece, to)) {
    for other in pieces.all {
      if other != piece and @expected[other] == to { @captured.add(other) }
    }

    for victim in @captured { @expected[victim] = none }
    @expected[piece] = to
  }

  if @setting_up is not none { @expected = [none; piece_count] }
  var placed = 0
  for piece in pieces.all {
    if @in_hand.has(piece) { continue }
    spot = now.center(piece).spot() else panic("a piece was left between spots")
    if @expected[piece] is some(wanted) {
      expect spot == wanted
    } else if not spot.is_slot() {
      expect @setting_up?.has(Placement { letter: pieces.set[piece].letter, spot }) == true
      placed += 1
    }

    @expected[piece] = spot
  }

  expect placed == (@setting_up?.size else 0)
  expect @board.steps_done == @board.steps_planned
  @moving = none
  @captured = Set()
  @setting_up = none
}

fn Session.order_move(edit self) {
  piece = @rng.below(piece_count)
  (from, to) = (@expected[piece] else panic("an idle piece has a spot"), @any_spot())
  if from == to { return }
  @board.move(from, to)
  @moving = (piece, to)
  if @expected.find(to) is some(victim) { @captured.add(victim) }
}

fn Session.order_position(edit self) {
  var points = @spots.filter(spot => not spot.is_slot()), placements = List<Placement>()
  @rng.shuffle(edit points)
  for piece in pieces.set {
    if @rng.below(8) > 0 and points.pop() is some(spot) {
      placements.push(Placement { letter: piece.letter, spot })
    }
  }

  @board.set_up(Position(placements))
  @setting_up = placements
}

// Half of the time, the hand goes for a piece that the magnet is about to move.
fn Session.lift(edit self) {
  strokes = @board.mechanism.strokes.first_items(4)
  aimed = if @rng.chance(0.5) { @rng.choice(strokes)?.piece } else { none }
  piece: Piece = aimed else @rng.below(piece_count)
  if @in_hand.has(piece) { return }
  if strokes.any(stroke => stroke.purpose is :restore) { @nudges_disturbed += 1 }
  @board.lift(piece)
  @in_hand.push(piece)
}

fn Session.place(edit self) {
  piece = @in_hand.last() else return
  spot = if @rng.chance(0.9) {
    @any_spot()
  } else {
    geometry.spots[@rng.below(geometry.spots.size)]
  }

  @board.place(piece, spot) catch refusal {
    expect refusal is :blocked
    return
  }

  _ = @in_hand.pop()
  @expected[piece] = spot
  @last_placed = @time
}

fn Session.empty_hands(edit self) {
  while not @in_hand.is_empty() {
    @place()
    @watch(@rng.below(3))
  }
}

fn play_session(spots: [Spot], seed: u64) -> Session {
  var session = Session {
    time: Clock.monotonic(),
    rng: random.new(seed),
    spots,
    expected: pieces.map(piece => some(pieces.opening[piece])),
  }

  session.board.advance(session.time)

  for round in 0..12 {
    if round % 6 == 0 { session.order_position() } else { session.order_move() }
    for _ in 0..session.rng.below(if round % 6 == 0 { 40 } else { 6 }) {
      session.watch(session.rng.below(400))
      for _ in 0..=session.rng.below(3) { session.lift() }
      session.empty_hands()
    }

    session.watch(100_000)
    expect session.board.status() is :idle
  }

  session
}

test "the rules hold on an open board, whatever hands do" {
  set_time_limit(120s)
  _ = play_session(geometry.spots, u64(each(0..15)))
}

test "the rules hold in a crowd, whatever hands do" {
  set_time_limit(120s)
  (first, last) = each((-2, 4), (1, 6), (4, 10))
  spots = geometry.spots.filter(spot => first <= spot.column <= last and spot.rank >= 4)
  var nudges_disturbed = 0
  for seed in 0..8 {
    nudges_disturbed += play_session(spots, u64(seed)).nudges_disturbed
  }

  expect nudges_disturbed > 20
}

// Stops the order, and watches the rest by the pieces' centers alone.
fn Session.stop_and_watch(edit self) {
  start = @board.mechanism.now
  @board.stop()
  record = @board.record
  var carried = Set<Piece>()
  while @board.status() is not :idle {
    before = @board.mechanism.now
    @time += step_time
    @board.advance(@time)
    now = @board.mechanism.now
    expect_safe_step(before, now)
    carried.extend(pieces.all.filter(it => now.spot_under(it) != start.spot_under(it)))
  }

  end = @board.mechanism.now
  expect carried.size <= 1 and end.centers.all(center => center?.spot() is not none)
  expect @board.record == record and record.position.fen() == position.sensed(end)
  expect @board.steps_done == @board.steps_planned
}

test "after STOP at most one piece reaches a new spot, and the record says where they all are" {
  set_time_limit(120s)
  (first, last) = each((-2, 10), (-2, 4), (1, 6), (4, 10))
  var session = Session {
    time: Clock.monotonic(),
    rng: random.new(0),
    spots: geometry.spots.filter(spot => first <= spot.column <= last and spot.rank >= 4),
    expected: [none; piece_count],
  }

  session.board.advance(session.time)
  for _ in 0..100 {
    session.order_position()
    for _ in 0..=session.rng.below(3) {
      session.time += step_time * session.rng.below(session.board.mechanism.steps_left() + 1)
      session.board.advance(session.time)
      if session.board.status() is not :idle and session.rng.chance(0.5) { session.lift() }
      while not session.in_hand.is_empty() { session.place() }
    }

    if session.board.status() is not :idle { session.stop_and_watch() }
  }
}
