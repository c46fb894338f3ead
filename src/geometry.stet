// The board's measurements, in millimeters. Point a0 is at 0,0, and x grows toward file i.
//
// The pieces stand on one grid: the nine files of the game, with two columns of parking slots on
// each side.

pub const pitch = 40     // The distance between neighboring points.
pub const diameter = 28  // Of a piece.

pub const file_count = 9
pub const rank_count = 10

// This is a little more than the magnet's reach, so that code can look just past the edge.
pub type Coordinate = Int where -200 <= it <= 500
pub data Point { x: Coordinate, y: Coordinate }

pub Point is Shown {
  fn text(self) -> Text { "{@x},{@y}" }
}

pub fn Point.distance_squared(self, other: Point) -> Int {
  (@x - other.x) * (@x - other.x) + (@y - other.y) * (@y - other.y)
}

pub fn Point.offset(self, dx: Int, dy: Int) -> Point { Point { x: @x + dx, y: @y + dy } }

// Takes one step. The magnet has a motor for each axis, and each moves up to a millimeter a step.
pub fn Point.toward(self, goal: Point) -> Point {
  Point { x: @x + (goal.x - @x).sign(), y: @y + (goal.y - @y).sign() }
}

pub fn Point.steps_to(self, goal: Point) -> Int { max((goal.x - @x).abs(), (goal.y - @y).abs()) }

// Whether the steps from `from` toward `to` pass this point, counting both ends.
pub spec fn Point.lies_on(self, from: Point, to: Point) -> Bool {
  steps = from.steps_to(self)
  @x - from.x == min(max(to.x - from.x, -steps), steps)
    and @y - from.y == min(max(to.y - from.y, -steps), steps)
}

// What's left of a stroke after a step.
pub proof fn after_a_step(from: Point, to: Point) {
  spec next = from.toward(to)
  claim next.lies_on(from, to)
  claim every point: Point {
    point.lies_on(from, to) == (point == from or point.lies_on(next, to))
  }
}

pub fn Point.direction_to(self, goal: Point) -> (Int, Int) {
  ((goal.x - @x).sign(), (goal.y - @y).sign())
}

// Whether every step from `from` to `to` is in the same direction.
pub spec fn is_straight(from: Point, to: Point) -> Bool {
  from.x == to.x or from.y == to.y or (to.x - from.x).abs() == (to.y - from.y).abs()
}

pub proof fn straight_lines_join(from: Point, via: Point, to: Point) {
  require is_straight(from, via),
    is_straight(via, to),
    from.direction_to(via) == via.direction_to(to)

  claim is_straight(from, to) and from.direction_to(to) == via.direction_to(to)
  claim every point: Point {
    if point.lies_on(from, to) { point.lies_on(from, via) or point.lies_on(via, to) }
  }
}

// Whether two pieces with these centers would touch or overlap.
pub fn touches(a: Point, b: Point) -> Bool { a.distance_squared(b) <= diameter * diameter }

// ## Spots

// Columns 0 to 8 are the files, and the others are parking slots.
pub type Column = Int where -2 <= it < file_count + 2
pub type Rank = Int where 0 <= it < rank_count

// A place where a piece can stand: a point of the game, or a parking slot.
pub data Spot { column: Column, rank: Rank }

const column_letters = "wxabcdefghiyz"

pub Spot is Shown {
  fn text(self) -> Text { "{Char(column_letters[@column + 2])}{@rank}" }
}

pub const spots: List<Spot> = list_spots()

fn list_spots() -> List<Spot> {
  var listed = List<Spot>()
  for column in -2..file_count + 2 {
    for rank in 0..rank_count { listed.push(Spot { column, rank }) }
  }

  listed
}

pub proof fn every_spot_is_listed() {
  claim every spot: Spot { spots.has(spot) }

  prove every spot: Spot { spots[(spot.column + 2) * rank_count + spot.rank] == spot }
}

// There are 40 slots, so a shorter list leaves one out.
pub proof fn some_slot_is_left(used: [Spot?]) {
  require used.size < 40

  claim any spot in spots { spot.is_slot() and not used.has(spot) }

  spec slots = spots[..20] + spots[110..]
  if every slot in slots { used.has(slot) } { pigeonhole(slots, spot => some(spot), used) }
}

// Reads a name such as "e0".
pub fn Spot.parse(name: Str) -> Spot? {
  [letter, digit] = name.bytes else return none
  Spot {
    column: try Column.of(try column_letters.bytes.find(letter) - 2),
    rank: try Rank.of(try digit.to_digit(10)),
  }
}

pub fn Spot.is_slot(self) -> Bool { not (0 <= @column < file_count) }

pub fn Spot.unless_slot(self) -> Spot? {
  if @is_slot() { none } else { self }
}

pub fn Spot.center(self) -> Point { Point { x: @column * pitch, y: @rank * pitch } }

pub fn Spot.neighbor(self, columns: Int, ranks: Int) -> Spot? {
  Spot { column: try Column.of(@column + columns), rank: try Rank.of(@rank + ranks) }
}

// Returns the spot that's exactly here, if there is one.
pub fn Point.spot(self) -> Spot? {
  if @x % pitch != 0 or @y % pitch != 0 { return none }
  Spot { column: try Column.of(@x / pitch), rank: try Rank.of(@y / pitch) }
}

test "a spot's name and its center both lead back to it" (spot: Spot) {
  expect Spot.parse("{spot}") == spot
  expect spot.center().spot() == spot
}

expect Spot.parse("w0")?.center() == Point { x: -80, y: 0 }
expect Spot.parse("i9")?.center() == Point { x: 320, y: 360 }
expect Spot.parse(each("", "a", "j0", "A0", "a10", "aa")) is none
expect touches(Point { x: 0, y: 0 }, Point { x: 28, y: 0 })
expect not touches(Point { x: 0, y: 0 }, Point { x: 20, y: 20 })
