import ./helpers { crowd, layout_with, piece_named, run_to_end, shuffled, spot }

// Carries a piece, checks that only it ends up elsewhere, and returns the strokes.
fn strokes_to_carry(layout: Layout, piece: Piece, goal: Spot) -> List<Text> {
  var mechanism = Mechanism(layout)
  carry(edit mechanism, piece, goal)
  strokes = mechanism.strokes.map(it => "{it.purpose.name} {it.from} {it.to}")

  run_to_end(edit mechanism)
  for other in 0..pieces.piece_count {
    expected = if other == piece { goal.center() } else { layout.center(other) }
    expect mechanism.now.center(other) == expected
  }

  strokes
}

test "a clear line is one stroke" {
  expect strokes_to_carry(Layout.opening(), piece_named("red-cannon-2"), spot("e2"))
    == ["carry 280,80 160,80"]
  expect strokes_to_carry(Layout.opening(), piece_named("red-elephant-1"), spot("e2"))
    == ["carry 80,0 160,80"]
}

test "a piece goes around a lone blocker" {
  strokes = strokes_to_carry(Layout.opening(), piece_named("red-cannon-1"), spot("b8"))
  expect strokes.size > 1 and strokes.all(stroke => stroke.starts_with("carry"))
}

test "a wall is parted and closed again" {
  layout = layout_with(["e3", "w4", "x4", "a4", "b4", "c4", "d4", "e4", "f4", "g4", "h4", "i4"])
  expect strokes_to_carry(layout, 0, spot("f5")) == [
    "carry 160,120 180,140",
    "nudge 160,160 150,160",
    "nudge 200,160 210,160",
    "carry 180,140 180,180",
    "restore 150,160 160,160",
    "restore 210,160 200,160",
    "carry 180,180 200,200",
  ]
}

test "every piece gets out of a solid block, in the middle or in a corner" {
  layout = Layout.on_spots(crowd(each("w0", "c2", "f4"), 0))
  _ = strokes_to_carry(layout, each(0..pieces.piece_count), spot("w9"))
}

// Arranges the pieces, checks every step and the result, and returns the pieces that were carried.
fn carried_to_arrange(from: [Spot; piece_count], to: [Spot; piece_count]) -> List<Piece> {
  var mechanism = Mechanism(Layout.on_spots(from))
  arrange(edit mechanism, to)
  var carried = mechanism.strokes.filter(it => it.purpose is :carry).map(it => it.piece)
  carried.dedup()

  run_to_end(edit mechanism)
  expect mechanism.now == Layout.on_spots(to)
  carried
}

test "pieces that are home aren't moved" {
  expect carried_to_arrange(pieces.opening, pieces.opening).is_empty()
}

test "two pieces swap by one of them waiting aside" {
  var swapped = pieces.opening
  swapped.swap(0, 1)
  expect carried_to_arrange(pieces.opening, swapped) == [1, 0, 1]
}

test "a piece leaves before another takes its spot" {
  var homes = pieces.opening
  homes[7] = homes[0]
  homes[0] = spot("e1")
  expect carried_to_arrange(pieces.opening, homes) == [0, 7]
}

test "a solid block can be shuffled in place" {
  (corner, seed) = (each("w0", "c2", "f4"), u64(each(0..4)))
  _ = carried_to_arrange(crowd(corner, seed), crowd(corner, seed + 100))
}

test "any arrangement can follow any other" {
  seed = u64(each(0..20))
  _ = carried_to_arrange(shuffled(geometry.spots, seed), shuffled(geometry.spots, seed + 100))
}
