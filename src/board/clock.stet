// The board's clock. Nothing runs in the background: each request first calls `advance`, which
// makes the steps that have come due since the last one.
part of board

pub type Status = idle | moving | paused

pub fn Board.status(self) -> Status {
  if @game.order is none { :idle } else if @is_disturbed() { :paused } else { :moving }
}

fn Board.is_disturbed(self) -> Bool { @mechanism.now.has_piece_in_hand() or @time < @hand_gone }

pub fn Board.advance(edit self, time: MonotonicTime) {
  claim @time == time and @game.homes == old @game.homes
  claim @game.order is none or @game.order == old @game.order

  // **An order only ends by being carried out,** with every piece on the board.
  claim if old @game.order is some(order) and @game.order is none {
    order.is_done_at(@game.homes)
      and every piece: Piece { @mechanism.now.centers[piece] == @game.homes[piece].center() }
  }

  // **Nothing moves while a hand is on the board.**
  claim if old @mechanism.now.has_piece_in_hand() or time < old @hand_gone {
    @mechanism == old @mechanism and @game.order == old @game.order
  }

  claim every piece: Piece {
    if (old self).is_resting(piece) { @is_resting(piece) }
  }

  // The magnet takes no piece off the board, and brings none onto it.
  claim every piece: Piece {
    (@mechanism.now.centers[piece] is none) == ((old @mechanism).now.centers[piece] is none)
  }

  // **The magnet gets there.** An undisturbed order is finished on time, however often it's polled.
  claim never panics
  claim terminates
  claim @steps_planned == old @steps_planned
  claim if time < MonotonicTime.distant_future() {
    @finish_time() == (old self).finish_time()
      and if not @is_disturbed() {
        (@game.order is none)
          == (old @mechanism.strokes.is_empty() or micros(time) >= @finish_time())
      }
  }

  // Until then, it has made every step that's due, and none that isn't.
  claim if @status() is :moving { time < @last_step + @step_time }
  claim @steps_done == old @steps_done or @last_step <= time

  @time = time
  if @is_disturbed() { return }

  while not @mechanism.strokes.is_empty() and @last_step + @step_time <= time {
    decreases @mechanism.distance_left()

    @mechanism.step()
    @last_step += @step_time
    @steps_done += 1
  }

  proof if @mechanism.strokes.is_empty() and @game.order is not none {
    comes_true(@game, @record.position.value)
  }

  if @mechanism.strokes.is_empty() { @game.order = none }
}

// When the magnet will have finished, in microseconds, if no hand disturbs it again.
spec fn Board.finish_time(self) -> Int { @after_steps(@last_step, @mechanism.distance_left()) }

spec fn Board.after_steps(self, start: MonotonicTime, steps: Int) -> Int {
  micros(start) + steps * @step_time.micros()
}

spec fn micros(time: MonotonicTime) -> Int { (time - MonotonicTime.distant_past()).micros() }

// Whether the magnet sets out now, or else as soon as the last hand has withdrawn.
spec fn Board.sets_out_at_once(self) -> Bool {
  @finish_time() == @after_steps(max(@time, @hand_gone), @steps_planned - @steps_done)
}
