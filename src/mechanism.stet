// The magnet, the pieces above it, and the strokes that it has yet to make.
import ./geometry { Point, Spot }
import ./layout { Layout }
import ./pieces { Piece }

pub type Purpose =
  | carry    // The piece is on its way to another spot.
  | nudge    // It's making way for one that is.
  | restore  // It's going back onto the spot that it partly covers.

// The magnet goes under a piece, drags it in a straight line, and lets go.
pub data Stroke { piece: Piece, from: Point, to: Point, purpose: Purpose }

pub type Mechanism {
  pub readonly magnet: Point,
  pub readonly now: Layout,
  pub readonly strokes: List<Stroke> = [],
  pub readonly planned: Layout,  // Where the strokes will leave the pieces.
}
  claim every piece: Piece { @planned.centers[piece] == end_of(piece, @now, @strokes) }

spec fn end_of(piece: Piece, now: Layout, strokes: [Stroke]) -> Point? {
  last = strokes.last_where(stroke => stroke.piece == piece) else return now.centers[piece]
  last.to
}

pub fn Mechanism.new(layout: Layout) -> Mechanism {
  Mechanism { magnet: Point { x: 0, y: 0 }, now: layout, planned: layout }
}

// Adds a stroke to the plan. It's rehearsed step by step, so a planner's mistake panics here,
// before anything has moved.
pub fn Mechanism.add_stroke(edit self, piece: Piece, to: Point, purpose: Purpose) {
  claim @now == old @now and @magnet == old @magnet
  claim @planned.centers[piece] == to
  claim @planned.differs_only_in(piece, old @planned)

  from = @planned.center(piece)
  if from == to { return }
  while @planned.center(piece) != to { @planned.slide(piece, to) }
  @strokes.push(Stroke { piece, from, to, purpose })
}

// Moves the magnet one step, toward the next stroke's piece or along with it.
pub fn Mechanism.step(edit self) {
  require not @strokes.is_empty()

  claim @planned == old @planned

  // A piece only moves if the magnet is under it, and then goes with it, one step.
  claim (old @magnet).steps_to(@magnet) <= 1
  claim every piece: Piece {
    @now.centers[piece] == (old @now).centers[piece]
      or ((old @now).centers[piece] == old @magnet and @now.centers[piece] == @magnet)
  }

  // **It touches no other piece,** even partway through the step.
  claim @now.is_reached_safely_from(old @now)

  stroke = @strokes[0]
  center = @now.center(stroke.piece)
  if @magnet != center {
    @magnet = @magnet.toward(center)
    proof layout.step_is_safe(@now, @now, stroke.piece)
    return
  }

  @now.slide(stroke.piece, stroke.to)
  proof layout.step_is_safe(old @now, @now, stroke.piece)
  @magnet = @now.center(stroke.piece)
  if @magnet == stroke.to { _ = @strokes.remove(0) }
}

// A hand takes a piece. That ends the plan, which was made for the pieces as they were.
pub fn Mechanism.lift(edit self, piece: Piece) {
  @now.lift(piece)
  @strokes = []
  @planned = @now
}

// A hand sets a piece down. Returns false if there's no room for it.
pub fn Mechanism.place(edit self, piece: Piece, spot: Spot) -> Bool {
  if not @now.put(piece, spot.center()) { return false }
  @strokes = []
  @planned = @now
  true
}

// Returns the stroke that the magnet is making, or none if it isn't under that stroke's piece yet.
pub fn Mechanism.current_stroke(self) -> Stroke? {
  stroke = try @strokes.first()
  if @now.centers[stroke.piece] == @magnet { stroke } else { none }
}

pub fn Mechanism.steps_left(self) -> Int {
  var steps = 0, magnet = @magnet
  for index, stroke in @strokes {
    from = if index == 0 { @now.center(stroke.piece) } else { stroke.from }
    steps += magnet.steps_to(from) + from.steps_to(stroke.to)
    magnet = stroke.to
  }

  steps
}
