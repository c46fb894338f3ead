// The magnet, the pieces above it, and the strokes that it has yet to make.
import ./geometry { Point, Spot }
import ./layout { Layout }
import ./pieces { Piece }
import ./tracks

pub type Purpose =
  | carry    // The piece is on its way to another spot.
  | nudge    // It's making way for one that is.
  | restore  // It's going back onto the spot that it partly covers.

// The magnet goes under a piece, drags it in a straight line, and lets go.
pub data Stroke { piece: Piece, from: Point, to: Point, purpose: Purpose }

pub type Mechanism {
  pub readonly magnet: Point,
  pub readonly now: Layout,
  pub readonly strokes: List<Stroke> = [],
  pub readonly planned: Layout,  // Where the strokes will leave the pieces.

  // The piece that's on its way to another spot. Its center can't tell, since routes cross spots.
  pub readonly traveler: Piece? = none,

  // Where the pieces were after each stroke, when it was rehearsed.
  rehearsed: ProofOnly<List<Layout>> = proof_only([]),
}
  claim every piece: Piece {
    @planned.centers[piece] == center_after(piece, @now, @strokes)
  }

  // **The way is still clear for each stroke when its turn comes.**
  claim @rehearsed.size == @strokes.size and @planned == (@rehearsed.last() else @now)
  claim if @strokes.size > 0 { is_clear_stroke(@now, @strokes[0], @rehearsed[0]) }
  claim every index in 1..@strokes.size {
    spec before = @rehearsed[index - 1]
    spec stroke = @strokes[index]
    before.centers[stroke.piece] == stroke.from
      and is_clear_stroke(before, stroke, @rehearsed[index])
  }

  // **The pieces travel one at a time,** and the others are at most a nudge away from a spot.
  claim every piece: Piece {
    if @now.centers[piece] is some(center) {
      @traveler == piece or tracks.is_by_a_spot(center)
    } else {
      @traveler != piece
    }
  }
  claim if @strokes.first() is some(next) {
    (next.purpose is :carry and @traveler == next.piece) or next.is_timely(@now)
  }
  claim every index in 1..@strokes.size { @strokes[index].is_timely(@rehearsed[index - 1]) }

spec fn Stroke.is_timely(self, before: Layout) -> Bool { suits(@purpose, before, @piece, @to) }

// A piece only sets out while all are on spots, and is only nudged for one that isn't. Neither a
// nudge nor a restoring stroke is long enough to reach another spot.
pub spec fn suits(purpose: Purpose, before: Layout, piece: Piece, to: Point) -> Bool {
  before.centers[piece] is some(from) and match purpose {
    :carry => before.is_on_spots() or not tracks.is_by_a_spot(from)
    :nudge =>
      not before.others_are_on_spots(piece) and tracks.is_by_a_spot(to) and from.steps_to(to) <= 10
    :restore => tracks.is_spot(to) and from.steps_to(to) <= 20
  }
}

// Whether a stroke, or what's left of it, is clear and turns one layout into the other.
spec fn is_clear_stroke(before: Layout, stroke: Stroke, after: Layout) -> Bool {
  before.has_way(stroke.piece, stroke.to)
    and before.centers[stroke.piece] != stroke.to
    and after.centers[stroke.piece] == stroke.to
    and after.differs_only_in(stroke.piece, before)
}

spec fn center_after(piece: Piece, now: Layout, strokes: [Stroke]) -> Point? {
  last = strokes.last_where(stroke => stroke.piece == piece) else return now.centers[piece]
  last.to
}

// Whether a piece is at most a nudge away from this spot, and no stroke will take it farther.
pub spec fn Mechanism.keeps(self, piece: Piece, spot: Spot) -> Bool {
  @now.centers[piece] is some(center)
    and tracks.is_by(center, spot)
    and every stroke in @strokes { stroke.piece != piece or tracks.is_by(stroke.to, spot) }
}

// Whether these strokes find a piece by the spot that they leave it by, and never take it away.
spec fn stays_by(piece: Piece, start: Layout, strokes: [Stroke], end: Layout) -> Bool {
  (some(from), some(to)) = (start.centers[piece], end.centers[piece]) else return false
  tracks.is_by_a_spot(to) and every spot: Spot {
    if tracks.is_by(to, spot) {
      tracks.is_by(from, spot)
        and every stroke in strokes { stroke.piece != piece or tracks.is_by(stroke.to, spot) }
    }
  }
}

// Whether this plan is the beginning of the other, up to where another piece would set out.
pub spec fn Mechanism.is_cut_from(self, whole: Mechanism) -> Bool {
  @strokes == whole.strokes.first_items(@strokes.size)
    and if whole.strokes.get(@strokes.size) is some(next) {
      next.purpose is :carry and whole.traveler != next.piece
    }
}

pub fn Mechanism.new(layout: Layout) -> Mechanism {
  proved require layout.is_on_spots()

  Mechanism { magnet: Point { x: 0, y: 0 }, now: layout, planned: layout }
}

// Adds a stroke to the plan. It's also rehearsed step by step, so that a planner that hasn't been
// proved yet panics here, before anything has moved.
pub fn Mechanism.add_stroke(edit self, piece: Piece, to: Point, purpose: Purpose) {
  // **The planner only asks for strokes that are clear.**
  proved require @planned.has_way(piece, to)
  proved require @planned.centers[piece] == to or suits(purpose, @planned, piece, to)

  claim never panics
  claim terminates
  claim @now == old @now and @magnet == old @magnet
  claim @planned.centers[piece] == to
  claim @planned.differs_only_in(piece, old @planned)
  claim every other: Piece, spot: Spot {
    if (old self).keeps(other, spot) and (other != piece or tracks.is_by(to, spot)) {
      @keeps(other, spot)
    }
  }

  // The magnet goes to the piece, and then along with it.
  spec start = (old @planned).center(piece)
  claim if start != to {
    @planned_magnet() == to
      and @distance_left()
        == (old self).distance_left()
          + (old self).planned_magnet().steps_to(start)
          + start.steps_to(to)
  } else {
    self == old self
  }

  from = @planned.center(piece)
  if from == to { return }
  while @planned.center(piece) != to {
    decreases @planned.center(piece).steps_to(to)

    @planned.slide(piece, to)
  }

  @strokes.push(Stroke { piece, from, to, purpose })
  @rehearsed = proof_only(@rehearsed + [@planned])
  proof if old @strokes.size > 0 {
    one_more_stroke(@strokes[0].to, (old @strokes)[1..], @strokes[@strokes.size - 1])
  }
}

// Moves the magnet one step, toward the next stroke's piece or along with it.
pub fn Mechanism.step(edit self) {
  require not @strokes.is_empty()

  claim never panics
  claim @planned == old @planned
  claim every piece: Piece, spot: Spot {
    if (old self).keeps(piece, spot) { @keeps(piece, spot) }
  }

  // **Each step is one nearer the end.**
  claim @distance_left() == (old self).distance_left() - 1

  // A piece only moves if the magnet is under it, and then goes with it, one step.
  claim (old @magnet).steps_to(@magnet) <= 1
  claim every piece: Piece {
    @now.centers[piece] == (old @now).centers[piece]
      or ((old @now).centers[piece] == old @magnet and @now.centers[piece] == @magnet)
  }

  // **It touches no other piece,** even partway through the step.
  claim @now.is_reached_safely_from(old @now)

  stroke = @strokes[0]
  center = @now.center(stroke.piece)
  if @magnet != center {
    @magnet = @magnet.toward(center)
    proof layout.step_is_safe(@now, @now, stroke.piece)
    return
  }

  @now.slide(stroke.piece, stroke.to)
  proof layout.step_is_safe(old @now, @now, stroke.piece)  // Only this piece has moved.
  @magnet = @now.center(stroke.piece)
  if stroke.purpose is :carry { @traveler = stroke.piece }
  if @magnet == stroke.to {
    _ = @strokes.remove(0)
    @rehearsed = proof_only(@rehearsed[1..])
    @note_arrival()
  }
}

// The traveler has arrived if it's on a spot, and the plan doesn't take it straight on from there.
pub fn Mechanism.note_arrival(edit self) {
  piece = @traveler else return
  if @now.centers[piece]?.spot() is not none and @strokes.first()?.piece != piece {
    @traveler = none
  }
}

// Ends the plan just before another piece would set out. What's left takes the traveler to its
// spot, and puts back the pieces that are nudged.
pub fn Mechanism.cut_short(edit self) {
  proved require @planned.is_on_spots() and not @now.has_piece_in_hand()

  claim never panics
  claim @now == old @now and @magnet == old @magnet and @traveler == old @traveler
  claim @planned.is_on_spots() and @is_cut_from(old self)

  // **Only the traveler reaches a new spot.**
  claim every piece: Piece, spot: Spot {
    if @traveler != piece and @planned.centers[piece] == spot.center() { @keeps(piece, spot) }
  }

  claim if @traveler is none and @now.is_on_spots() { @strokes.is_empty() }

  kept =
    @strokes.find_where(it => it.purpose is :carry and @traveler != it.piece) else @strokes.size
  var planned = @now
  for index, stroke in @strokes[..kept] {
    invariant planned == if index == 0 { @now } else { @rehearsed[index - 1] }
    invariant every piece: Piece {
      planned.centers[piece] == center_after(piece, @now, @strokes[..index])
    }

    invariant every piece: Piece {
      @traveler == piece or stays_by(piece, @now, @strokes[..index], planned)
    }

    prove stroke.to.lies_on(planned.center(stroke.piece), stroke.to)
    if not planned.put(stroke.piece, stroke.to) { panic("each stroke was rehearsed") }
  }

  @strokes.truncate(kept)
  @rehearsed = proof_only(@rehearsed[..kept])
  @planned = planned
}

// A hand takes a piece. That ends the plan, which was made for the pieces as they were.
pub fn Mechanism.lift(edit self, piece: Piece) {
  @now.lift(piece)
  if @traveler == piece { @traveler = none }
  @strokes = []
  @rehearsed = proof_only([])
  @planned = @now
}

// A hand sets a piece down. Returns false if there's no room for it.
pub fn Mechanism.place(edit self, piece: Piece, spot: Spot) -> Bool {
  if not @now.put(piece, spot.center()) { return false }
  @strokes = []
  @rehearsed = proof_only([])
  @planned = @now
  true
}

// Returns the stroke that the magnet is making, or none if it isn't under that stroke's piece yet.
pub fn Mechanism.current_stroke(self) -> Stroke? {
  stroke = try @strokes.first()
  if @now.centers[stroke.piece] == @magnet { stroke } else { none }
}

// Where the strokes will leave the magnet.
pub fn Mechanism.planned_magnet(self) -> Point { @strokes.last()?.to else @magnet }

// How far the magnet has yet to go, in steps.
pub spec fn Mechanism.distance_left(self) -> Int {
  claim result >= 0 and (result == 0) == @strokes.is_empty()

  stroke = @strokes.first() else return 0
  center = @now.centers[stroke.piece] else stroke.from
  @magnet.steps_to(center) + center.steps_to(stroke.to) + distance(stroke.to, @strokes[1..])
}

spec fn distance(magnet: Point, strokes: [Stroke]) -> Int {
  claim result >= 0

  stroke = strokes.first() else return 0
  magnet.steps_to(stroke.from) + stroke.from.steps_to(stroke.to) + distance(stroke.to, strokes[1..])
}

proof fn one_more_stroke(magnet: Point, strokes: [Stroke], next: Stroke) {
  decreases strokes.size

  claim distance(magnet, strokes + [next])
    == distance(magnet, strokes)
      + (strokes.last()?.to else magnet).steps_to(next.from)
      + next.from.steps_to(next.to)

  if strokes.first() is some(first) { one_more_stroke(first.to, strokes[1..], next) }
}

pub fn Mechanism.steps_left(self) -> Int {
  claim never panics
  claim result == @distance_left()

  var steps = 0, magnet = @magnet
  for index, stroke in @strokes {
    invariant if index == 0 {
      steps == 0 and magnet == @magnet
    } else {
      steps + distance(magnet, @strokes[index..]) == @distance_left()
    }

    from = if index == 0 { @now.center(stroke.piece) } else { stroke.from }
    steps += magnet.steps_to(from) + from.steps_to(stroke.to)
    magnet = stroke.to
  }

  steps
}
