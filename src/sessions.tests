// Sends random requests at random moments, and compares every reply with the model's.
import random
import ./geometry { Spot }
import ./helpers { draw_position, piece_named, upper_spots }
import ./model { Model, name, ticks_per_second }
import ./park { Park }
import ./pieces { Piece, piece_count }

// What a session may do besides orders and hands, with its chance after each action.
table Extra | chance: F64 {
  take_back | 0.15
  call_off  | 0.1
}

// What a test's sessions are meant to try.
type Aim = hands | stops | crossing

// The moments that sessions have to reach, to be a fair test of each aim.
table Event                | aim: Aim {
  order_while_lifted       | :hands
  order_while_busy         | :hands
  lift_while_nudged        | :hands
  place_blocked            | :hands
  stop_at_once             | :stops
  stop_on_trip             | :stops
  stop_while_nudged        | :stops
  stop_with_only_nudges    | :stops
  stop_repeated            | :stops
  plan_while_crossing_slot | :crossing
}

fn expect_reached(seen: Set<Event>, aim: Aim) {
  expect Event.all.filter(event => event.aim == aim and not seen.has(event)) == []
}

type Session {
  park: Park,
  model: Model = Model(),
  rng: random.Rng,
  spots: List<Spot>,  // Where orders and hands aim. The fewer there are, the more crowded it gets.
  seen: Set<Event> = Set(),
}

fn Session.new(seed: Int, spots: [Spot] = geometry.spots) -> Session {
  Session { park: Park(ticks_per_second), rng: random.new(u64(seed)), spots }
}

fn Session.expect_reply(edit self, line: Str, expected: Str) {
  expect (line, @park.send(line)) == (line, expected)
  if not @model.needs_plan() { return }
  if @model.is_crossing_slot() { @seen.add(:plan_while_crossing_slot) }
  @model.follow_plan(@park.send("PLAN"))
}

fn Session.expect_same_view(edit self) {
  @expect_reply("POLL", @model.poll())
  @expect_reply("PLAN", @model.plan())
  @expect_reply("POSITION", @model.position())
  @expect_reply("PIECES", @model.pieces())
  after = max(@model.reports.size + @rng.between(-5, 1), 0)
  @expect_reply("SENSORS {after}", @model.sensors(after))
  seen = max(@model.latest_entry() - 2, 0)
  @expect_reply("GAME {seen}", @model.game(seen))

  // The record never misleads.
  if @model.is_idle() and @model.in_hand().is_empty() {
    @expect_reply("POSITION", "OK {model.fen(@model.game_position())}")
  }
}

// The board hears nothing meanwhile, so it has to catch up at the next request.
fn Session.wait(edit self, ticks: Int) {
  for _ in 0..ticks { @model.tick() }
  @park.time += 1s / ticks_per_second * ticks
}

fn Session.wait_for_nudge(edit self) {
  for _ in 0..50 {
    if @model.has_nudged_piece() { return }
    @wait(@rng.below(20))
  }
}

fn Session.finish_order(edit self) {
  while not @model.in_hand().is_empty() { @place() }
  while not @model.is_idle() { @wait(100) }
}

fn Session.any_spot(edit self) -> Spot {
  choice = if @rng.chance(0.9) { @rng.choice(@spots) } else { @rng.choice(geometry.spots) }
  choice else panic("there are spots")
}

// Sends an order that the model has just answered, when its latest entry was `latest`.
fn Session.order(edit self, line: Str, latest: Int, reply: Str) {
  if reply == "ERR busy" { @seen.add(:order_while_busy) }
  if reply.starts_with("OK") and not @model.in_hand().is_empty() { @seen.add(:order_while_lifted) }
  if latest > 0 { expect @park.send("AT {latest - 1} {line}") == "ERR stale" }
  @expect_reply(if latest % 2 == 0 { "AT {latest} {line}" } else { line }, reply)
}

fn Session.move(edit self, from: Spot, to: Spot) {
  latest = @model.latest_entry()
  expected = @model.move(from, to)
  @order("MOVE {from} {to}", latest, expected)
}

fn Session.undo(edit self) {
  latest = @model.latest_entry()
  expected = @model.undo()
  @order("UNDO", latest, expected)
}

fn Session.take_back(edit self) {
  @undo()
  while @rng.chance(0.6) {
    @finish_order()
    @expect_same_view()
    @undo()
  }
}

fn Session.stop(edit self) {
  was_stopped = @park.board.is_stopped
  expected = @model.stop()
  @expect_reply("STOP", expected)
  if expected.starts_with("ERR") { return }
  @seen.add(match @park.board.game.order {
    _ if was_stopped => :stop_repeated
    none => :stop_at_once
    some(:put_back) => :stop_with_only_nudges
    else => if @model.has_nudged_piece() { :stop_while_nudged } else { :stop_on_trip }
  })
}

// A hand often comes just before, so that the plan is a fresh one.
fn Session.call_off(edit self) {
  if @rng.chance(0.5) { @wait_for_nudge() }
  if @rng.chance(0.5) {
    if @model.traveler() is some(piece) and @rng.chance(0.5) { @lift_piece(piece) } else { @lift() }
    while not @model.in_hand().is_empty() { @place() }
    @wait(@rng.below(3 * ticks_per_second))
  }

  @stop()
}

fn Session.set_up(edit self) {
  letters = draw_position(edit @rng, @spots, shares: [0.3, 0.9, 1.0])
  latest = @model.latest_entry()
  expected = @model.set_up(letters)
  @order("SETUP {model.fen(letters)}", latest, expected)
}

// Half of the time, the hand goes for a piece that the magnet is about to move.
fn Session.lift(edit self) {
  if @model.has_nudged_piece() { @seen.add(:lift_while_nudged) }
  aimed = if @rng.chance(0.5) { @rng.choice(@model.next_pieces()) } else { none }
  @lift_piece(aimed else @rng.below(piece_count))
}

fn Session.lift_piece(edit self, piece: Piece) {
  @expect_reply("LIFT {name(piece)}", @model.lift(piece))
}

fn Session.lift_from(edit self, spot: Spot) {
  piece = @model.piece_over(spot) else return @expect_reply("LIFT {spot}", "ERR empty")
  @expect_reply("LIFT {spot}", @model.lift(piece))
}

fn Session.place_on(edit self, spot: Spot) {
  @place_piece(@rng.choice(@model.in_hand()) else @rng.below(piece_count), spot)
}

fn Session.place_piece(edit self, piece: Piece, spot: Spot) {
  expected = @model.place(piece, spot)
  if expected == "ERR blocked" { @seen.add(:place_blocked) }
  @expect_reply("PLACE {name(piece)} {spot}", expected)
}

fn Session.place(edit self) { @place_on(@any_spot()) }

// Hands and orders keep coming back to two spots, so that they get in each other's way.
fn Session.play_round(edit self, extras: [Extra]) {
  disputed = [@any_spot(), @any_spot()]
  for _ in 0..20 {
    side = @rng.below(2)
    match @rng.below(20) {
      0..=2 => @move(disputed[side], disputed[1 - side])
      3 => @move(@any_spot(), @any_spot())
      4 => if @rng.chance(0.3) { @set_up() }
      5..=6 => @lift()
      7..=8 => @lift_from(disputed[side])
      9..=11 => @place_on(disputed[side])
      12..=14 => @place()
      15..=16 => @wait(@rng.below(2 * ticks_per_second))
      17 => @wait(@rng.below(500))
      else => @wait_for_nudge()
    }

    for extra in extras {
      if not @rng.chance(extra.chance) { continue }
      match extra {
        :take_back => @take_back()
        :call_off => @call_off()
      }
    }

    @expect_same_view()
  }
}

// Returns the moments that the session reached.
fn play_session(seed: Int, spots: [Spot], extras: [Extra] = []) -> Set<Event> {
  var session = Session(seed, spots)
  session.set_up()
  for _ in 0..12 {
    if session.rng.chance(0.7) { session.finish_order() }
    if extras.has(:call_off) and session.rng.chance(0.3) {
      session.set_up()
      session.wait(session.rng.below(10_000))
      session.call_off()
    }

    session.play_round(extras)
  }

  session.finish_order()
  session.expect_same_view()
  session.expect_reply("SENSORS", session.model.sensors(none))
  session.expect_reply("GAME", session.model.game(none))
  session.seen
}

test "every reply is the model's, on an open board and in a crowd" {
  set_time_limit(120s)
  (first, last) = each((-2, 10), (-2, 4), (1, 6), (4, 10))
  var seen = Set<Event>()
  for seed in 0..12 { seen.add_all(play_session(seed, upper_spots(first, last))) }
  expect_reached(seen, :hands)
}

test "every reply is the model's, when moves are taken back" {
  set_time_limit(120s)
  (first, last) = each((-2, 10), (-2, 4), (4, 10))
  for seed in 0..6 {
    _ = play_session(seed, upper_spots(first, last), [:take_back])
  }
}

test "every reply is the model's, when orders are stopped" {
  set_time_limit(120s)
  var seen = Set<Event>()
  for (first, last) in [(-2, 10), (-2, 4), (1, 6), (4, 10)] {
    for seed in 0..12 {
      extras: List<Extra> = if seed % 2 == 0 { [:take_back, :call_off] } else { [:call_off] }
      seen.add_all(play_session(seed, upper_spots(first, last), extras))
    }
  }

  expect_reached(seen, :stops)
}

test "every reply is the model's, when a hand stops a piece exactly on a slot that it's crossing" {
  // Few seeds get there. If a change to the sessions loses the moment, look for another that does.
  expect_reached(play_session(119, upper_spots(-2, 10)), :crossing)
}

// ## A small world

// With three pieces and three spots, one of them a slot, nearly every action meets another.
table Pawn | piece: Str {
  red      | "red-soldier-1"
  black    | "black-soldier-1"
  other    | "red-horse-1"
}

type Site = a4 | b4 | x4

type Action =
  | lift(Pawn)
  | move_by_hand(Pawn, Site)
  | toy_with(Pawn, Site)
  | move(Site, Site)
  | wait(u8)
  | finish
  | undo
  | stop

fn Site.spot(self) -> Spot { helpers.spot(@name) }

fn Session.move_by_hand(edit self, pawn: Pawn, site: Site) {
  @lift_piece(piece_named(pawn.piece))
  @place_piece(piece_named(pawn.piece), site.spot())
}

test "every reply is the model's, when hands and moves compete for three spots" (
  actions: List<Action>,
) {
  var session = Session(0)
  for action in actions {
    match action {
      :lift(pawn) => session.lift_piece(piece_named(pawn.piece))
      :move_by_hand(pawn, site) => session.move_by_hand(pawn, site)
      :toy_with(pawn, site) => {
        session.move_by_hand(pawn, site)
        session.lift_piece(piece_named(pawn.piece))
      }
      :move(from, to) => session.move(from.spot(), to.spot())
      :wait(ticks) => session.wait(ticks)
      :finish => session.finish_order()
      :undo => session.undo()
      :stop => session.stop()
    }

    session.expect_same_view()
  }

  session.finish_order()
  session.expect_same_view()
}

fn Session.meddle(edit self, times: Int) {
  for _ in 0..times {
    @move_by_hand(Pawn.all[@rng.below(3)], Site.all[@rng.below(3)])
  }

  while not @model.in_hand().is_empty() { @place() }
}

test "every reply is the model's, when hands come around each STOP and all is taken back" {
  set_time_limit(120s)
  var session = Session(each(0..20))
  for _ in 0..40 {
    match session.rng.below(10) {
      0 => session.set_up()
      1..=5 => session.move(
        session.park.board.game.homes[session.rng.below(piece_count)],
        session.any_spot(),
      )
      else => session.undo()
    }

    session.wait(session.rng.below(400))
    session.meddle(session.rng.below(4))
    if session.rng.chance(0.7) { session.stop() }
    session.meddle(session.rng.below(2))
    session.finish_order()
    session.expect_same_view()
  }

  for _ in 0..=session.model.latest_entry() {
    session.undo()
    session.finish_order()
  }

  expect session.park.send("UNDO") == "ERR nothing"
  session.expect_reply("GAME", session.model.game(none))
}

test "every reply is the model's, when more is played and taken back than the record keeps" {
  set_time_limit(120s)
  var session = Session(each(0..3))
  while session.model.latest_entry() < 1_100 {
    session.move_by_hand(Pawn.all[session.rng.below(3)], Site.all[session.rng.below(3)])
  }

  for _ in 0..600 {
    session.finish_order()
    session.undo()
  }

  expect session.park.send("UNDO") == "ERR forgotten"
  session.expect_reply("GAME", session.model.game(none))
}
