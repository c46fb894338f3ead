// The whole simulated board: its mechanism, the order that it's carrying out, and its clock.
//
// Nothing runs in the background. Each request first calls `advance`, which makes the steps that
// have come due since the last one.
part proofs/board

import ./counts { count_on }
import ./game { Game, comes_true, points_of }
import ./geometry { Spot }
import ./journal { Journal }
import ./layout { Layout }
import ./mechanism { Mechanism }
import ./orders { Move, Order }
import ./parking { Parking }
import ./pieces { Piece, piece_count }
import ./planner
import ./position { Position }
import ./record { Record }
import ./refusal { Refusal }
import ./route
import ./sensors { Report }
import ./tracks

pub type Speed = Int where 1 <= it <= 10_000  // In steps of a millimeter per second.

// How long the magnet waits for a hand to withdraw, after it has set a piece down.
const withdrawal_time = 1s

pub type Status = idle | moving | paused

pub type Board {
  pub readonly mechanism: Mechanism,
  pub readonly sensors: Journal<Report> = Journal(),
  pub readonly record: Record = Record(),
  pub readonly game: Game = Game {},
  parking: Parking = Parking(),  // As of the latest plan.

  pub readonly order_number: Int = 0,     // Of the latest order. They count from 1.
  pub readonly is_stopped: Bool = false,  // Whether `STOP` has cut the latest order short.
  pub readonly steps_done: Int = 0,       // For the latest order.
  pub readonly steps_planned: Int = 0,    // For the latest order, including those that are done.

  step_time: Duration,
  pub readonly time: MonotonicTime = MonotonicTime.distant_past(),  // As of the latest `advance`.
  last_step: MonotonicTime = MonotonicTime.distant_past(),  // The next is due `step_time` later.
  // When the last hand is out of the way.
  pub readonly hand_gone: MonotonicTime = MonotonicTime.distant_past(),
}
  // **When the magnet has finished, every piece is where it belongs,** unless a hand has it.
  claim if @game.order is none {
    @mechanism.strokes.is_empty() and every piece: Piece {
      @mechanism.now.centers[piece] is none
        or @mechanism.now.centers[piece] == @game.homes[piece].center()
    }
  }

  // Until then, the plan ends with every piece where it belongs, and that's what was ordered.
  claim @mechanism.now.has_piece_in_hand() or every piece: Piece {
    @mechanism.planned.centers[piece] == @game.homes[piece].center()
  }
  claim if @game.order is some(order) {
    @mechanism.now.has_piece_in_hand() or order.is_done_at(@game.homes)
  }

  // **Every plan parks pieces in turn, and brings none back needlessly.**
  claim if @game.order is some(order) {
    @mechanism.now.has_piece_in_hand() or order.parks_properly(@parking, @game.homes)
  }

  // **During a move, the rest of the game is never more than a nudge out of place.**
  claim if @game.order is some(order) { bystanders_rest(order, @mechanism, @game.homes) }

  // A poll's numbers are true. The steps that aren't done are those that the magnet has left.
  claim if @game.order is not none and @mechanism.now.has_piece_in_hand() {
    @mechanism.strokes.is_empty()
  } else {
    @steps_planned - @steps_done == @mechanism.distance_left()
  }

  claim @step_time > 0s
  claim every method { @step_time == old @step_time }
  claim every piece: Piece {
    if @game.is_ousted[piece] { @mechanism.now.centers[piece] is none }
  }

  // A move's two spots can't each mean more than one piece.
  claim if @game.order is none {
    every a: Piece, b: Piece {
      a == b
        or not (@game.counts_as_on(a, @game.homes[a]) and @game.counts_as_on(b, @game.homes[a]))
    }
  }

  // Only time moves the magnet, and only that or a hand moves a piece.
  claim every method except [advance] {
    @mechanism.magnet == old @mechanism.magnet and @time == old @time
  }
  claim every method except [advance, lift, place] { @mechanism.now == old @mechanism.now }

  // **Only a hand is reported.**
  claim every method except [lift, place] { @sensors == old @sensors }

  // **The record never misleads.** An idle board shows its position, unless a hand has a piece.
  claim if @game.order is none and not @mechanism.now.has_piece_in_hand() {
    @record.position.is_done_at(@game.homes)
  }

  // Until then, it has the position that the pieces will be in.
  claim @game.foresees(@record.position.value)

  // **Only an order, a stop or a placing adds an entry,** and never the magnet or a lift.
  claim every method except [move, set_up, undo, start, stop, place] { @record == old @record }

  // Nothing cuts short the wait for a hand to withdraw.
  claim every method except [place] { @hand_gone == old @hand_gone }

// When the magnet will have finished, in microseconds, if no hand disturbs it again.
spec fn Board.finish_time(self) -> Int { @after_steps(@last_step, @mechanism.distance_left()) }

spec fn Board.after_steps(self, start: MonotonicTime, steps: Int) -> Int {
  micros(start) + steps * @step_time.micros()
}

spec fn micros(time: MonotonicTime) -> Int { (time - MonotonicTime.distant_past()).micros() }

// Whether the magnet sets out now, or else as soon as the last hand has withdrawn.
spec fn Board.sets_out_at_once(self) -> Bool {
  @finish_time() == @after_steps(max(@time, @hand_gone), @steps_planned - @steps_done)
}

// Whether a piece is at most a nudge away from its home, and no stroke will take it farther.
spec fn Board.is_resting(self, piece: Piece) -> Bool { @mechanism.keeps(piece, @game.homes[piece]) }

spec fn bystanders_rest(order: Order, mechanism: Mechanism, homes: [Spot; piece_count]) -> Bool {
  every piece: Piece {
    if order.is_bystander(piece, homes[piece]) {
      mechanism.now.centers[piece] is none or mechanism.keeps(piece, homes[piece])
    }
  }
}

// Whether the order, if there is one, leaves alone a piece that was resting on this spot.
spec fn Board.respects(self, piece: Piece, spot: Spot) -> Bool {
  (if @game.order is some(order) {
    order.allows(piece, spot, @game.homes[piece])
  } else {
    @game.homes[piece] == spot
  }) and if @game.homes[piece] == spot { @is_resting(piece) }
}

spec fn Board.respects_all_but(self, touched: Piece?, before: Board) -> Bool {
  every piece: Piece {
    if touched != piece and before.is_resting(piece) { @respects(piece, before.game.homes[piece]) }
  }
}

pub fn Board.new(speed: Speed) -> Board {
  claim result.step_time == 1s / speed

  Board { mechanism: Mechanism(Layout.opening()), step_time: 1s / speed }
}

pub fn Board.status(self) -> Status {
  if @game.order is none { :idle } else if @is_disturbed() { :paused } else { :moving }
}

fn Board.is_disturbed(self) -> Bool { @mechanism.now.has_piece_in_hand() or @time < @hand_gone }

pub fn Board.advance(edit self, time: MonotonicTime) {
  claim @time == time and @game.homes == old @game.homes
  claim @game.order is none or @game.order == old @game.order

  // **An order only ends by being carried out,** with every piece on the board.
  claim if old @game.order is some(order) and @game.order is none {
    order.is_done_at(@game.homes)
      and every piece: Piece { @mechanism.now.centers[piece] == @game.homes[piece].center() }
  }

  // **Nothing moves while a hand is on the board.**
  claim if old @mechanism.now.has_piece_in_hand() or time < old @hand_gone {
    @mechanism == old @mechanism and @game.order == old @game.order
  }

  claim every piece: Piece {
    if (old self).is_resting(piece) { @is_resting(piece) }
  }

  // The magnet takes no piece off the board, and brings none onto it.
  claim every piece: Piece {
    (@mechanism.now.centers[piece] is none) == ((old @mechanism).now.centers[piece] is none)
  }

  // **The magnet gets there.** An undisturbed order is finished on time, however often it's polled.
  claim never panics
  claim terminates
  claim @steps_planned == old @steps_planned
  claim if time < MonotonicTime.distant_future() {
    @finish_time() == (old self).finish_time()
      and if not @is_disturbed() {
        (@game.order is none)
          == (old @mechanism.strokes.is_empty() or micros(time) >= @finish_time())
      }
  }

  // Until then, it has made every step that's due, and none that isn't.
  claim if @status() is :moving { time < @last_step + @step_time }
  claim @steps_done == old @steps_done or @last_step <= time

  @time = time
  if @is_disturbed() { return }

  while not @mechanism.strokes.is_empty() and @last_step + @step_time <= time {
    decreases @mechanism.distance_left()

    @mechanism.step()
    @last_step += @step_time
    @steps_done += 1
  }

  proof if @mechanism.strokes.is_empty() and @game.order is not none {
    comes_true(@game, @record.position.value)
  }

  if @mechanism.strokes.is_empty() { @game.order = none }
}

// ## Orders

// Begins to move the piece on `from`. If there's one on `to`, it's captured.
pub fn Board.move(edit self, from: Spot, to: Spot) {
  claim if succeeds and not @mechanism.now.has_piece_in_hand() { @sets_out_at_once() }

  // An idle board accepts a move of any piece, to any other spot.
  claim if old @game.order is none and from != to and not (old @mechanism).now.is_free(from) {
    succeeds
  }

  claim if succeeds {
    @game.order is some(:move(move))
      and (old @game.homes)[move.piece] == from
      and move.to == to
      and ((old @mechanism).now.is_free(to) or move.captured == (old @mechanism).now.piece_on(to))
  }

  // That goes for a piece that a hand is toying with, too.
  claim succeeds
    == (old @game.order is none
      and from != to
      and any piece: Piece { (old @game).counts_as_on(piece, from) })
  claim if succeeds and @game.order is some(:move(move)) {
    (old @game).counts_as_on(move.piece, from) and every piece: Piece {
      (move.captured == piece) == (old @game).counts_as_on(piece, to)
    }
  }

  // **A move leaves the rest of the game alone,** and the parked pieces too.
  claim every piece: Piece {
    spec home = (old @game.homes)[piece]
    home == from or home == to or @game.homes[piece] == home
  }

  claim if succeeds { @respects_all_but(none, old self) } else { self == old self }

  claim if succeeds { @record.notes(:order, old @record) }

  if from == to { fail Refusal.same }
  if @game.order is not none { fail Refusal.busy }
  piece = @game.occupant(from) else fail Refusal.empty
  move = Move { piece, to, captured: @game.occupant(to) }
  var record = @record
  @game.note_move(move, edit record)
  @start(:move(move), record)
}

// Begins to set up a whole position. The pieces that it leaves out are parked.
pub fn Board.set_up(edit self, wanted: Position) {
  claim if succeeds and not @mechanism.now.has_piece_in_hand() { @sets_out_at_once() }

  // An idle board accepts any position.
  claim succeeds == (old @game.order is none)
  claim if succeeds { @game.order == :set_up(wanted) } else { self == old self }

  // **A piece that's in place stays there,** and a parked one keeps its slot or comes into play.
  claim if succeeds { @respects_all_but(none, old self) }

  claim if succeeds { @record.notes(:order, old @record) }

  if @game.order is not none { fail Refusal.busy }
  var record = @record
  record.note_set_up(wanted)
  @start(:set_up(wanted), record)
}

// Begins to set up the position before the latest entry that can be taken back.
pub fn Board.undo(edit self) {
  claim if succeeds and not @mechanism.now.has_piece_in_hand() { @sets_out_at_once() }
  claim succeeds == (old @game.order is none and (old @record).can_undo())

  // **It works as a `SETUP` does.**
  claim if succeeds {
    @record.undoes(old @record)
      and @game.order == :set_up(@record.position.value)
      and @respects_all_but(none, old self)
  } else {
    self == old self
  }

  if @game.order is not none { fail Refusal.busy }
  var record = @record
  record.undo()
  @start(:set_up(record.position.value), record)
}

// `record` has this order's entry, if it makes one.
fn Board.start(edit self, take order: Order, take record: Record) {
  proved require @game.order is none
  proved require Game { ..@game, order }.foresees(record.position.value)

  @game.order = order
  plan(edit @game, edit @mechanism, edit @parking)
  @record = record
  @order_number = count_on(@order_number, 1)
  @is_stopped = false
  @steps_done = 0
  @steps_planned = @mechanism.steps_left()
  @last_step = max(@time, @hand_gone)
}

// Ends the order early. A piece that's on its way goes on, and the others stay where they are.
pub fn Board.stop(edit self) {
  claim succeeds == (old @game.order is not none and not @mechanism.now.has_piece_in_hand())
  claim if fails or old @is_stopped { self == old self }
  claim @order_number == old @order_number and @steps_done == old @steps_done
  claim @last_step == old @last_step
  claim if succeeds { @is_stopped and @record.notes_stop(old @record) }

  spec traveler = (old @mechanism).traveler
  claim if succeeds and not old @is_stopped {
    // The piece that's on its way keeps its strokes, and that trip is a move.
    @mechanism.is_cut_from(old @mechanism)
      and if traveler is some(piece) {
        @game.order == :move(Move { piece, to: @game.homes[piece], captured: none })
      } else {
        @game.order is none | some(:put_back)
          and (@game.order is none) == @mechanism.now.is_on_spots()
      }
  }

  // **At most that one piece reaches a new spot.**
  claim if succeeds and not old @is_stopped {
    every piece: Piece { traveler == piece or @is_resting(piece) }
  }

  // **The record says where the pieces will be left.**
  claim if succeeds and not old @is_stopped { @record.position.is_done_at(@game.homes) }

  if @game.order is none { fail Refusal.idle }
  if @mechanism.now.has_piece_in_hand() { fail Refusal.lifted }
  if @is_stopped { return }

  @mechanism.cut_short()
  @game.homes = @mechanism.planned.spots()
  @parking.update(@mechanism.planned, @game.homes)
  @game.order = if @mechanism.traveler is some(piece) {
    :move(Move { piece, to: @game.homes[piece], captured: none })
  } else if @mechanism.strokes.is_empty() {
    none
  } else {
    :put_back
  }

  @is_stopped = true
  @steps_planned = count_on(@steps_done, @mechanism.steps_left())
  @game.note_stop(edit @record)
}

// Plans the order from the sensed position. That has to wait until every piece is on the board.
fn plan(edit game: Game, edit mechanism: Mechanism, edit parking: Parking) {
  proved require game.order is some(order) and bystanders_rest(order, mechanism, game.homes)
  proved require mechanism.strokes.is_empty()

  // **There's always a plan.**
  claim never panics except [route.path_is_broken]
  claim terminates
  claim game.order is some(order) and bystanders_rest(order, mechanism, game.homes)
  claim if game.order is some(order) and not mechanism.now.has_piece_in_hand() {
    order.is_done_at(game.homes) and order.parks_properly(parking, game.homes)
  }

  claim mechanism.now.has_piece_in_hand() or every piece: Piece {
    mechanism.planned.centers[piece] == game.homes[piece].center()
  }

  // **A piece that's resting in its slot counts as parked, and one that's crossing a slot
  // doesn't.**
  claim mechanism.now.has_piece_in_hand() or every piece: Piece {
    spec home = (old game.homes)[piece]
    if home.is_slot() and (old mechanism).keeps(piece, home) {
      parking.slots[piece] == home
    } else {
      parking.slots[piece] is none
        or parking.slots[piece] == home
        or parking.slots[piece] == (old parking).slots[piece]
    }
  }

  claim game.order is some(order) and every piece: Piece {
    spec home = (old game.homes)[piece]
    if (old mechanism).keeps(piece, home) {
      order.allows(piece, home, game.homes[piece])
        and if game.homes[piece] == home { mechanism.keeps(piece, home) }
    }
  }

  // No plan changes the game's position.
  claim game.order == old game.order and game.is_ousted == old game.is_ousted
  claim game.order is some(:set_up(_)) or points_of(game) == points_of(old game)

  order = game.order else panic("there's an order to plan")
  if mechanism.now.has_piece_in_hand() { return }
  planner.settle(edit mechanism)
  parking.update(mechanism.planned, game.homes)
  game.homes = order.homes_after(mechanism.planned, parking, game.homes)
  planner.arrange(edit mechanism, game.homes)
  mechanism.note_arrival()  // The new plan may leave the traveler where the pause found it.
}

// ## Hands

pub fn Board.lift(edit self, piece: Piece) {
  claim @game == old @game
  claim if succeeds { @mechanism.now.centers[piece] is none }
  claim @mechanism.now.differs_only_in(piece, old @mechanism.now)
  claim succeeds == ((old @mechanism).now.centers[piece] is not none)
  claim if fails { self == old self }

  // A piece that had arrived, or was only nudged, is resting now that the plan is gone.
  claim every other: Piece {
    if succeeds
        and other != piece
        and @mechanism.now.centers[other] is some(center)
        and tracks.is_by(center, @game.homes[other]) {
      @is_resting(other)
    }
  }

  // **It's reported once,** with the spot whose sensor the piece was over, if there was one.
  claim if succeeds {
    @sensors.kept.last() is some(:lifted(_, from))
      and @sensors.adds(:lifted(piece, from), old @sensors)
      and layout.is_reading_for((old @mechanism).now.centers[piece], from)
  }

  if @mechanism.now.centers[piece] is none { fail Refusal.lifted }
  @sensors.add(:lifted(piece, @mechanism.now.spot_under(piece)))
  @mechanism.lift(piece)
}

pub fn Board.place(edit self, piece: Piece, spot: Spot) {
  claim @game.order == old @game.order
  claim if succeeds {
    @mechanism.now.centers[piece] == spot.center() and @hand_gone == @time + 1s
  }

  claim @mechanism.now.differs_only_in(piece, old @mechanism.now)
  claim if succeeds { @sensors.adds(:placed(piece, spot), old @sensors) } else { self == old self }

  claim if succeeds and not @mechanism.now.has_piece_in_hand() { @sets_out_at_once() }

  // A lifted piece may be set down wherever there's room for it.
  claim succeeds
    == ((old @mechanism).now.centers[piece] is none
      and (old @mechanism).now.has_room(piece, spot.center()))

  // **The hand's word stands, and a nudged piece keeps its spot,** unless the order is about it.
  claim if succeeds {
    @respects(piece, spot) and @respects_all_but(piece, old self)
  }

  claim every other: Piece {
    spec home = if succeeds and other == piece { spot } else { (old @game.homes)[other] }
    if @game.order is some(order) {
      if order is :move(_) and not home.is_slot() and order.spares(other, home) {
        @game.homes[other] == home
      }
    } else {
      @game.homes[other] == home
    }
  }

  claim if succeeds { @record.notes(:hand, old @record) }

  // No entry comes between an `UNDO` and its `STOP`.
  claim if @game.order is some(:set_up(_)) { @record == old @record }

  if @mechanism.now.centers[piece] is not none { fail Refusal.not_lifted }
  if not @mechanism.place(piece, spot) { fail Refusal.blocked }
  proof none_is_by(old @mechanism.now, piece, spot)

  @sensors.add(:placed(piece, spot))
  @game.place(piece, spot, @mechanism.now, edit @record)
  @hand_gone = @time + withdrawal_time
  @last_step = @hand_gone

  if @game.order is not none and not @mechanism.now.has_piece_in_hand() {
    plan(edit @game, edit @mechanism, edit @parking)
    @steps_planned = count_on(@steps_done, @mechanism.steps_left())
  }
}
