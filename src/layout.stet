// Where each piece is. Other modules can't write that, so every movement is one of these methods.
import ./geometry { Point, touches }
import ./pieces { Piece, piece_count }

// Each piece has one entry: its center, or none while it's in a hand.
pub type Layout { pub readonly centers: [Point?; piece_count] }
  // **No two pieces touch.**
  claim every a: Piece, b: Piece { a == b or are_apart(@centers[a], @centers[b]) }

// The claim has its own wording of the rule, and doesn't rely on `touches`.
spec fn are_apart(first: Point?, second: Point?) -> Bool {
  a = first else return true
  b = second else return true
  (a.x - b.x) * (a.x - b.x) + (a.y - b.y) * (a.y - b.y) > 28 * 28
}

pub fn Layout.opening() -> Layout {
  var layout = Layout { centers: [none; piece_count] }
  for piece in 0..piece_count {
    if not layout.put(piece, pieces.set[piece].start.center()) {
      panic("the pieces begin on different points")
    }
  }

  layout
}

// Puts a piece's center here, unless it would touch another piece.
fn Layout.put(edit self, piece: Piece, center: Point) -> Bool {
  for other in 0..piece_count {
    if other != piece and @centers[other] is some(there) and touches(center, there) { return false }
  }

  @centers[piece] = center
  true
}
