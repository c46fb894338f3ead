// The whole simulated board, and the rules that hold between its mechanism, its game and its
// record. What changes it is in the parts.
part board/clock, board/hands, board/ordering, board/planning

import ./counts { count_on }
import ./game { Game, comes_true, points_of }
import ./geometry { Spot }
import ./journal { Journal }
import ./layout { Layout }
import ./mechanism { Mechanism }
import ./orders { Move, Order }
import ./parking { Parking }
import ./pieces { Piece, piece_count }
import ./planner
import ./position { Position }
import ./record { Record }
import ./refusal { Refusal }
import ./route
import ./sensors { Report }
import ./tracks

pub type Speed = Int where 1 <= it <= 10_000  // In steps of a millimeter per second.

pub type Board {
  pub readonly mechanism: Mechanism,
  pub readonly sensors: Journal<Report> = Journal(),
  pub readonly record: Record = Record(),
  pub readonly game: Game = Game {},
  parking: Parking = Parking(),  // As of the latest plan.

  pub readonly order_number: Int = 0,     // Of the latest order. They count from 1.
  pub readonly is_stopped: Bool = false,  // Whether `STOP` has cut the latest order short.
  pub readonly steps_done: Int = 0,       // For the latest order.
  pub readonly steps_planned: Int = 0,    // For the latest order, including those that are done.

  step_time: Duration,
  pub readonly time: MonotonicTime = MonotonicTime.distant_past(),  // As of the latest `advance`.
  last_step: MonotonicTime = MonotonicTime.distant_past(),  // The next is due `step_time` later.
  // When the last hand is out of the way.
  pub readonly hand_gone: MonotonicTime = MonotonicTime.distant_past(),
}
  // **When the magnet has finished, every piece is where it belongs,** unless a hand has it.
  claim if @game.order is none {
    @mechanism.strokes.is_empty() and every piece: Piece {
      @mechanism.now.centers[piece] is none
        or @mechanism.now.centers[piece] == @game.homes[piece].center()
    }
  }

  // Until then, the plan ends with every piece where it belongs, and that's what was ordered.
  claim @mechanism.now.has_piece_in_hand() or every piece: Piece {
    @mechanism.planned.centers[piece] == @game.homes[piece].center()
  }
  claim if @game.order is some(order) {
    @mechanism.now.has_piece_in_hand() or order.is_done_at(@game.homes)
  }

  // **Every plan parks pieces in turn, and brings none back needlessly.**
  claim if @game.order is some(order) {
    @mechanism.now.has_piece_in_hand() or order.parks_properly(@parking, @game.homes)
  }

  // **During a move, the rest of the game is never more than a nudge out of place.**
  claim if @game.order is some(order) { bystanders_rest(order, @mechanism, @game.homes) }

  // A poll's numbers are true. The steps that aren't done are those that the magnet has left.
  claim if @game.order is not none and @mechanism.now.has_piece_in_hand() {
    @mechanism.strokes.is_empty()
  } else {
    @steps_planned - @steps_done == @mechanism.distance_left()
  }

  claim @step_time > 0s
  claim every method { @step_time == old @step_time }
  claim every piece: Piece {
    if @game.is_ousted[piece] { @mechanism.now.centers[piece] is none }
  }

  // A move's two spots can't each mean more than one piece.
  claim if @game.order is none {
    every a: Piece, b: Piece {
      a == b
        or not (@game.counts_as_on(a, @game.homes[a]) and @game.counts_as_on(b, @game.homes[a]))
    }
  }

  // Only time moves the magnet, and only that or a hand moves a piece.
  claim every method except [advance] {
    @mechanism.magnet == old @mechanism.magnet and @time == old @time
  }
  claim every method except [advance, lift, place] { @mechanism.now == old @mechanism.now }

  // **Only a hand is reported.**
  claim every method except [lift, place] { @sensors == old @sensors }

  // **The record never misleads.** An idle board shows its position, unless a hand has a piece.
  claim if @game.order is none and not @mechanism.now.has_piece_in_hand() {
    @record.position.is_done_at(@game.homes)
  }

  // Until then, it has the position that the pieces will be in.
  claim @game.foresees(@record.position.value)

  // **Only an order, a stop or a placing adds an entry,** and never the magnet or a lift.
  claim every method except [move, set_up, undo, start, stop, place] { @record == old @record }

  // Nothing cuts short the wait for a hand to withdraw.
  claim every method except [place] { @hand_gone == old @hand_gone }

pub fn Board.new(speed: Speed) -> Board {
  claim result.step_time == 1s / speed

  Board { mechanism: Mechanism(Layout.opening()), step_time: 1s / speed }
}
