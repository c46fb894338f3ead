// The whole simulated board: its mechanism, the order that it's carrying out, and its clock.
//
// Nothing runs in the background. Each request first calls `advance`, which makes the steps that
// have come due since the last one.
import ./geometry { Spot }
import ./layout { Layout }
import ./mechanism { Mechanism }
import ./orders { Move, Order }
import ./pieces { Piece, piece_count }
import ./planner
import ./position { Placement }
import ./refusal { Refusal }

pub type Speed = Int where 1 <= it <= 10_000  // In steps of a millimeter per second.

pub type Status = idle | moving

pub type Board {
  pub readonly mechanism: Mechanism,

  // Where each piece belongs. A nudge doesn't change that.
  pub readonly homes: [Spot; piece_count],

  pub readonly order: Order? = none,    // It's none once it has been carried out.
  pub readonly order_number: Int = 0,   // Of the latest order. They count from 1.
  pub readonly steps_done: Int = 0,     // For the latest order.
  pub readonly steps_planned: Int = 0,  // For the latest order, including those that are done.

  step_time: Duration,
  time: MonotonicTime = MonotonicTime.distant_past(),       // As of the latest `advance`.
  last_step: MonotonicTime = MonotonicTime.distant_past(),  // The next is due `step_time` later.
}
  // **When the magnet has finished, every piece is where it belongs.**
  claim if @order is none {
    @mechanism.strokes.is_empty()
      and every piece: Piece { @mechanism.now.centers[piece] == @homes[piece].center() }
  }
  claim every piece: Piece { @mechanism.planned.centers[piece] == @homes[piece].center() }

pub fn Board.new(speed: Speed) -> Board {
  Board { mechanism: Mechanism(Layout.opening()), homes: pieces.opening, step_time: 1s / speed }
}

pub fn Board.status(self) -> Status {
  if @order is none { :idle } else { :moving }
}

pub fn Board.advance(edit self, time: MonotonicTime) {
  claim @homes == old @homes

  @time = time
  while not @mechanism.strokes.is_empty() and @last_step + @step_time <= time {
    @mechanism.step()
    @last_step += @step_time
    @steps_done += 1
  }

  if @mechanism.strokes.is_empty() { @order = none }
}

// Begins to move the piece on `from`. If there's one on `to`, it's captured.
pub fn Board.move(edit self, from: Spot, to: Spot) {
  if from == to { fail Refusal.same }
  if @order is not none { fail Refusal.busy }
  piece = @mechanism.now.piece_on(from) else fail Refusal.empty
  var captured = List<Piece>()
  if @mechanism.now.piece_on(to) is some(victim) { captured.push(victim) }

  @start(:move(Move { piece, to, captured }))
}

// Begins to set up a whole position. The pieces that it leaves out are parked.
pub fn Board.set_up(edit self, placements: [Placement]) {
  if @order is not none { fail Refusal.busy }
  @start(:set_up(placements))
}

fn Board.start(edit self, order: Order) {
  @homes = order.homes_after(@mechanism.now, @homes)
  planner.arrange(edit @mechanism, @homes)
  @order = order
  @order_number += 1
  @steps_done = 0
  @steps_planned = @mechanism.steps_left()
  @last_step = @time
}
