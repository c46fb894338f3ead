// What several modules' tests share.
import random
import ./geometry { Point, Spot }
import ./layout { Layout }
import ./mechanism { Mechanism }
import ./pieces { Piece, piece_count }

pub fn spot(name: Str) -> Spot { Spot.parse(name) else panic("no such spot") }

pub fn piece_named(name: Str) -> Piece { pieces.named(name) else panic("no such piece") }

// The first pieces stand on these spots, and the rest are out of the way on ranks 7 to 9.
pub fn layout_with(names: [Str]) -> Layout {
  spots = names.map(name => spot(name)) + geometry.spots.filter(it => it.rank >= 7)
  Layout.on_spots(pieces.map(piece => spots[piece]))
}

// Shuffles the pieces into a block of 6 by 6 spots, which leaves only four of them free.
pub fn crowd(corner: Str, seed: u64) -> [Spot; piece_count] {
  origin = spot(corner)
  block = geometry.spots.filter(
    it => 0 <= it.column - origin.column < 6 and 0 <= it.rank - origin.rank < 6
  )
  shuffled(block, seed)
}

pub fn shuffled(take spots: List<Spot>, seed: u64) -> [Spot; piece_count] {
  var rng = random.new(seed)
  rng.shuffle(edit spots)
  pieces.map(piece => spots[piece])
}

// The columns from `first` to `last` of the upper six ranks.
pub fn upper_spots(first: Int, last: Int) -> List<Spot> {
  geometry.spots.filter(spot => first <= spot.column <= last and spot.rank >= 4)
}

// Draws a position on the points among `spots`, as the FEN letter on each. One of `shares` is
// drawn too, as each piece's chance of being in play.
pub fn draw_position(edit rng: random.Rng, spots: [Spot], shares: [F64]) -> Map<Spot, u8> {
  var points = spots.filter(spot => not spot.is_slot()), letters = Map<Spot, u8>()
  rng.shuffle(edit points)
  share = rng.choice(shares) else panic("no share was given")
  for piece in pieces.set {
    if rng.chance(share) and points.pop() is some(spot) { letters[spot] = piece.letter }
  }

  letters
}

// Checks one step of the magnet, by the spec's rules and with none of the program's geometry.
pub fn expect_safe_step(before: Layout, after: Layout) {
  var moved = 0
  for piece, center in after.centers {
    if center == before.centers[piece] { continue }
    moved += 1
    (from, to) = (before.center(piece), after.center(piece))
    expect (to.x - from.x).abs() <= 1 and (to.y - from.y).abs() <= 1
    expect -90 <= to.x <= 410 and -10 <= to.y <= 370
    expect after.centers.count(other => other is some(there) and overlaps(to, there)) == 1
  }

  expect moved <= 1
}

pub fn overlaps(a: Point, b: Point) -> Bool { (a.x - b.x).pow(2) + (a.y - b.y).pow(2) <= 784 }

pub fn run_to_end(edit mechanism: Mechanism) {
  for _ in 0..mechanism.steps_left() {
    before = mechanism.now
    mechanism.step()
    expect_safe_step(before, mechanism.now)
  }

  expect mechanism.strokes.is_empty()
}
