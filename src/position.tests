import ./helpers

test "a position that's made from the pieces is the one that its FEN is read as" (seed: u64) {
  homes = helpers.shuffled(geometry.spots, seed)
  made = Position.of_pieces(pieces.map(piece => if homes[piece].is_slot() {
    none
  } else {
    homes[piece]
  }))

  expect made.fen() == sensed(Layout.on_spots(homes))
  expect parse(made.fen()) == made
}

test "positions match only if they have the same letters on the same points" {
  fens = [
    "9/9/9/9/9/9/9/9/9/9", "9/9/9/9/9/9/9/9/9/R8", "9/9/9/9/9/9/9/9/9/r8", "9/9/9/9/9/9/9/9/9/RR7",
  ]
  (first, second) = (fens[each(0..4)], fens[each(0..4)])
  expect parse(first).matches(parse(second)) == (first == second)
}
