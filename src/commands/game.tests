// The entries that GAME lists for orders and hands.
import ../park { Park, cannon_centered, horse_removed, horse_taken, opening }

test "the park answers before the magnet has finished" {
  var park = Park()
  park.expect_record([])
  park.send_all(["MOVE h2 e2", "LIFT h9", "PLACE black-horse-2 g7"])
  answered = "rnbakab1r/9/1c4nc1/p1p1p1p1p/9/9/P1P1P1P1P/1C2C4/9/RNBAKABNR"
  listed = "OK 2\n1 order move h2 e2 {cannon_centered}\n2 hand move h9 g7 {answered}"
  expect park.send("GAME 0") == listed
  expect park.send("GAME 2") == "OK 0"
  expect park.send("GAME 3") == "ERR ahead"

  park.finish()
  expect park.send("GAME 0") == listed
  expect park.send("POSITION") == "OK {answered}"
}

test "a hand captures a piece that's still in a hand" {
  var park = Park()
  park.send_all(["LIFT b9", "LIFT b2"])
  park.expect_record([])
  for line in ["PLACE red-cannon-1 b9", "PLACE black-horse-1 z9"] {
    park.send_all([line])
    park.expect_record(["1 hand capture b2 b9 {horse_taken}"])
  }
}

test "a hand puts the victim aside first" {
  var park = Park()
  park.send_all(["LIFT b9", "PLACE black-horse-1 z9", "LIFT b2", "PLACE red-cannon-1 b9"])
  park.expect_record(["1 hand remove b9 {horse_removed}", "2 hand capture b2 b9 {horse_taken}"])
}

test "only a hand's move, just after a hand's removal, completes a capture" {
  var park = Park()
  park.move_by_hand("b9", "z9")
  park.play("MOVE b2 b9")
  park.play("MOVE h9 z8")
  park.move_by_hand("h2", "h9")
  park.move_by_hand("a6", "z6")
  park.move_by_hand("c6", "z5")
  park.move_by_hand("a3", "a6")
  park.move_by_hand("e6", "z4")
  park.move_by_hand("z9", "e6")
  expect park.story() == [
    "hand remove b9", "order move b2 b9", "order remove h9", "hand move h2 h9", "hand remove a6",
    "hand remove c6", "hand move a3 a6", "hand remove e6", "hand add e6",
  ]
}

test "what changes nothing isn't listed" {
  var park = Park()
  park.move_by_hand("a0", "a0")
  for index, line in ["SETUP {opening}", "MOVE a0 w0", "MOVE w0 w5", "MOVE w5 a1"] {
    park.finish()
    expect park.send(line) == "OK {index + 1}"
  }

  park.expect_record([
    "1 order remove a0 rnbakabnr/9/1c5c1/p1p1p1p1p/9/9/P1P1P1P1P/1C5C1/9/1NBAKABNR",
    "2 order add a1 rnbakabnr/9/1c5c1/p1p1p1p1p/9/9/P1P1P1P1P/1C5C1/R8/1NBAKABNR",
  ])
}

test "a piece that takes the place of one like it is only listed if it leaves a point" {
  var park = Park()
  park.play("MOVE a3 c3")
  park.play("MOVE w3 e3")
  park.send_all([
    "LIFT g3",
    "LIFT red-soldier-3",
    "PLACE red-soldier-3 g3",
    "PLACE red-soldier-4 w3",
  ])
  park.play("MOVE w3 e6")
  expect park.story() == ["order capture a3 c3", "order add e6"]
  park.expect_last_entry_on_board()
}

test "a hand meddles with an order" {
  var park = Park()
  park.send_all([
    "LIFT a0",
    "MOVE h2 e2",
    "LIFT h2",
    "PLACE red-cannon-2 h4",
    "PLACE red-chariot-1 e2",
  ])
  park.expect_last_entry_on_board()
  expect park.changes() == ["red-chariot-1 w2", "red-cannon-2 e2"]
  park.expect_record([
    "1 order move h2 e2 {cannon_centered}",
    "2 hand remove a0 rnbakabnr/9/1c5c1/p1p1p1p1p/9/9/P1P1P1P1P/1C2C4/9/1NBAKABNR",
  ])
}

test "a lifted piece leaves play if a hand puts one of the move's own pieces on its point" {
  var park = Park()
  own = each("red-cannon-1", "black-horse-1")
  park.send_all(["MOVE b2 b9", "LIFT a0", "LIFT {own}", "PLACE {own} a0", "PLACE red-chariot-1 a1"])
  expect park.story() == ["order capture b2 b9", "hand remove a0", "hand add a1"]
  park.expect_last_entry_on_board()
}

test "no placing is listed while a whole position is being set up" {
  var park = Park()
  park.send_all(["LIFT a0", "SETUP {horse_taken}", "PLACE red-chariot-1 a1"])
  park.move_by_hand("e0", "w0")
  park.expect_last_entry_on_board()
  park.expect_record(["1 order setup {horse_taken}"])
}

test "the latest 1,000 entries are kept" {
  var park = Park()
  park.shuffle_chariot(1_001)
  expect park.send("GAME").starts_with("OK 1000\n2 hand move a1 a0 {opening}\n")
  expect park.send("GAME 1") == park.send("GAME")
  expect park.send("GAME 0") == "ERR forgotten"
}
