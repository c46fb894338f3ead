import sim
import tasks

const chariot: Piece = 7  // On a0.
const horse: Piece = 5    // On b0.

test "the magnet fetches a piece, drags it, and goes on to the next" {
  var mechanism = Mechanism(Layout.opening())
  mechanism.add_stroke(horse, Point { x: 60, y: 20 }, :carry)
  mechanism.add_stroke(chariot, Point { x: 0, y: 40 }, :carry)
  expect mechanism.now == Layout.opening()
  expect mechanism.steps_left() == 40 + 20 + 60 + 40

  for _ in 0..39 { mechanism.step() }
  expect mechanism.now == Layout.opening() and mechanism.current_stroke() is none

  for _ in 0..6 { mechanism.step() }
  expect mechanism.current_stroke()?.piece == horse
  expect mechanism.now.center(horse) == Point { x: 45, y: 5 }

  for left in reverse 0..115 {
    mechanism.step()
    expect mechanism.steps_left() == left
  }

  expect mechanism.strokes.is_empty()
  expect mechanism.now.center(horse) == Point { x: 60, y: 20 }
  expect mechanism.now.center(chariot) == Point { x: 0, y: 40 }
}

test "a stroke through another piece can't be planned, even if it ends in the clear" {
  sim.allow_panics(1)
  expect tasks.isolated(() => {
    var mechanism = Mechanism(Layout.opening())
    mechanism.add_stroke(chariot, Point { x: 0, y: 160 }, :carry)
  }) fails tasks.StopReport { .. }
}
