// Plans the strokes that take the pieces where they belong.
import ./geometry { Point, Spot }
import ./mechanism { Mechanism }
import ./pieces { Piece }
import ./route { Nudge }

// Takes one piece to a free spot.
fn carry(edit mechanism: Mechanism, piece: Piece, goal: Spot) {
  claim mechanism.now == old mechanism.now

  // **Every nudged piece is put back.**
  claim every other: Piece {
    other == piece or mechanism.planned.centers[other] == (old mechanism.planned).centers[other]
  }

  for leg in route.find(mechanism.planned, piece, goal) {
    match leg.nudges {
      none => mechanism.add_stroke(piece, leg.to, :carry)
      some((first, second)) => squeeze(edit mechanism, piece, leg.to, first, second)
    }
  }
}

// The one magnet leaves the piece in a clearing, parts the two in its way, takes it through to the
// next clearing, and closes the gap again.
fn squeeze(edit mechanism: Mechanism, piece: Piece, to: Point, first: Nudge, second: Nudge) {
  first_home = mechanism.planned.center(first.piece)
  second_home = mechanism.planned.center(second.piece)
  mechanism.add_stroke(first.piece, first.to, :nudge)
  mechanism.add_stroke(second.piece, second.to, :nudge)
  mechanism.add_stroke(piece, to, :carry)
  mechanism.add_stroke(first.piece, first_home, :restore)
  mechanism.add_stroke(second.piece, second_home, :restore)
}
