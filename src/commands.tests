import ./helpers
import ./park { Park, cannon_centered, horse_removed, horse_taken, opening, soldiers_advanced }

test "a refused request is told why" {
  var park = Park()
  for (line, refusal) in [
    ("", "unknown"),
    ("move a0 a1", "unknown"),
    ("MOVE a0", "args"),
    ("MOVE a0 j1", "bad"),
    ("MOVE a0 a0", "same"),
    ("MOVE a1 a2", "empty"),
    ("LIFT a1", "empty"),
    ("LIFT red-general-2", "bad"),
    ("PLACE a0 a1", "bad"),
    ("PLACE red-general-1 e1", "not_lifted"),
    ("SENSORS -1", "bad"),
    ("SENSORS 99999999999999999999", "bad"),
    ("SENSORS 1", "ahead"),
    ("GAME 0 0", "args"),
    ("GAME -1", "bad"),
    ("GAME 1", "ahead"),
    ("UNDO 1", "args"),
    ("UNDO", "nothing"),
    ("SETUP", "args"),
    ("SETUP 9/9/9/9/9/9/9/9/9", "bad"),
    ("SETUP 9/9/9/9/9/9/9/9/9/9/9", "bad"),
    ("SETUP 9/9/9/9/9/9/9/9/9/8", "bad"),
    ("SETUP 9/9/9/9/9/9/9/9/9/9K", "bad"),
    ("SETUP 9/9/9/9/9/9/9/9/9/K9", "bad"),
    ("SETUP 9/9/9/9/9/9/9/9/9/09", "bad"),
    ("SETUP 9/9/9/9/9/9/9/9/9/Q8", "bad"),
    ("SETUP K8/9/9/9/9/9/9/9/9/K8", "too_many"),
    ("SETUP pppppp3/9/9/9/9/9/9/9/9/9", "too_many"),
  ] {
    expect park.send(line) == "ERR {refusal}"
  }
}

test "polls follow the magnet" {
  var park = Park()
  expect park.send("POLL") == "OK idle order=0 steps=0/0 magnet=0,0"
  expect park.send("MOVE a3 a4") == "OK 1"
  expect park.send("PLAN") == "OK 1\ncarry red-soldier-1 0,120 0,160"

  park.time += 119ms
  expect park.send("POLL") == "OK moving order=1 steps=119/160 magnet=0,119 seek=red-soldier-1"
  park.time += 40ms
  expect park.send("POLL") == "OK moving order=1 steps=159/160 magnet=0,159 carry=red-soldier-1"
  expect park.send("PIECES").lines().has("red-soldier-1 between 0,159")
  expect park.send("MOVE a6 a5") == "ERR busy"
  expect park.send("SETUP {opening}") == "ERR busy"

  park.time += 1ms
  expect park.send("POLL") == "OK idle order=1 steps=160/160 magnet=0,160"
  expect park.send("PLAN") == "OK 0"
}

test "time that the magnet spent idle isn't credited to the next move" {
  var park = Park()
  park.play("MOVE a3 a4")
  park.time += 1h
  expect park.send("MOVE a4 a5") == "OK 2"
  expect park.send("POLL").starts_with("OK moving order=2 steps=0/40")
}

test "a capture is parked on its own side, and can be brought back" {
  var park = Park()
  park.play("MOVE b2 b9")
  expect park.changes() == ["red-cannon-1 b9", "black-horse-1 z9"]
  park.play("MOVE a9 b9")
  expect park.changes() == ["red-cannon-1 w9", "black-horse-1 z9", "black-chariot-1 b9"]

  for line in ["MOVE b9 a9", "MOVE z9 b9", "MOVE w9 b2"] { park.play(line) }
  expect park.changes().is_empty()
}

test "a piece that's sent to a taken slot moves its occupant to another" {
  var park = Park()
  for line in ["MOVE a0 w0", "MOVE b0 w0"] { park.play(line) }
  expect park.changes() == ["red-horse-1 w0", "red-chariot-1 w1"]
}

test "there's room to park every piece, whatever the rules of the game say" {
  var park = Park()
  for piece in 1..pieces.piece_count {
    park.play("MOVE {pieces.opening[piece - 1]} {pieces.opening[piece]}")
  }

  expect park.board.homes.count(home => home.is_slot()) == 31
}

// ## Whole positions

test "a position that's already there takes no motion" {
  var park = Park()
  expect park.send("POSITION") == "OK {opening}"
  expect park.send("SETUP {opening} w - - 0 1") == "OK 1"
  expect park.send("POLL") == "OK idle order=1 steps=0/0 magnet=0,0"
}

test "a position that's followed by moves is refused" {
  var park = Park()
  for line in [
    "SETUP {opening} w - - 0 1 moves h2e2 h9g7",
    "SETUP {cannon_centered} moves h9g7",
    "SETUP {cannon_centered} b - - 0 1 h9g7",
    "AT 5 SETUP {cannon_centered} w moves",
    "SETUP x moves",
  ] {
    expect (line, park.send(line)) == (line, "ERR args")
  }

  park.expect_record([])
  expect park.send("SETUP {opening} w - - 0 1") == "OK 1"
  expect park.send("SETUP {cannon_centered} b") == "OK 2"
}

test "a position that differs by one capture moves only those two pieces" {
  var park = Park()
  park.play("SETUP rCbakabnr/9/1c5c1/p1p1p1p1p/9/9/P1P1P1P1P/7C1/9/RNBAKABNR")
  expect park.changes() == ["red-cannon-1 b9", "black-horse-1 z9"]
}

test "a piece in play is moved, though a parked one like it is nearer" {
  var park = Park()
  park.play("MOVE a0 x0")
  park.play("SETUP rnbakabnr/9/1c5c1/p1p1p1p1p/9/9/P1P1P1P1P/1C5C1/R8/1NBAKABN1")
  expect park.changes() == ["red-chariot-1 x0", "red-chariot-2 a1"]
}

test "the board can be cleared, crowded, turned around and set up again" {
  var park = Park()
  for fen in [
    "9/9/9/9/9/9/9/9/9/9",
    "9/9/1rnbakab1/1nrccppp1/1ppPPPPP1/1CCRNBAK1/1ABNR4/9/9/9",
    "9/9/1RNBAKAB1/1NRCCPPP1/1PPppppp1/1ccrnbak1/1abnr4/9/9/9",
    "RNBAKABNR/9/1C5C1/P1P1P1P1P/9/9/p1p1p1p1p/1c5c1/9/rnbakabnr",
    "3k5/4P4/9/9/9/9/9/9/9/4K4",
    opening,
  ] {
    park.play("SETUP {fen}")
    expect park.send("POSITION") == "OK {fen}"
  }
}

// ## Going around

// Plays a move. Returns its steps once the magnet has reached the piece, and how often it nudged.
fn Park.measure_move(edit self, from: Str, to: Str) -> (Int, Int) {
  fetching = @board.mechanism.magnet.steps_to(helpers.spot(from).center())
  @send_all(["MOVE {from} {to}"])
  nudges = @send("PLAN").lines().count(line => line.starts_with("nudge "))
  @finish()
  expect @changes().any(change => change.ends_with(" {to}"))
  (@board.steps_done - fetching, nudges)
}

test "a piece goes around blockers when that takes fewer steps" {
  var park = Park()
  park.play("SETUP 9/9/9/9/9/9/5Rcp1/5npRN/5n3/9")
  expect park.measure_move("g2", "g4") == (240, 0)
  park.play("SETUP 9/9/9/P1p2r3/KP1BaC3/k1pCa4/NA1cNn3/ppPAn4/bPRb1p3/rPBRc4")
  expect park.measure_move("e0", "c3").0 <= 480
}

test "a piece nudges blockers when that takes fewer steps" {
  var park = Park()
  park.play("SETUP 9/9/9/9/9/pppppPPPP/4R4/9/9/9")
  expect park.measure_move("e3", "e5") == (320, 2)
  expect park.send("POSITION") == "OK 9/9/9/9/4R4/pppppPPPP/9/9/9/9"
}

// ## Hands

test "a piece in a hand isn't lost, and can't be lifted twice or set on another" {
  var park = Park()
  expect park.send("LIFT b0") == "OK red-horse-1"
  expect park.changes() == ["red-horse-1 hand"]
  expect park.send("LIFT red-horse-1") == "ERR lifted"
  expect park.send("PLACE red-horse-1 b2") == "ERR blocked"
  expect park.send("PLACE red-horse-1 c2") == "OK"
  park.finish()
  expect park.changes() == ["red-horse-1 c2"]
}

test "motion pauses until a second after the last piece is set down" {
  var park = Park()
  expect park.send("MOVE a3 a5") == "OK 1"
  park.time += 130ms
  for line in ["LIFT e0", "LIFT e9", "PLACE red-general-1 e1"] { _ = park.send(line) }

  park.time += 1h
  expect park.send("POLL") == "OK paused order=1 steps=130/200 magnet=0,130"
  expect park.send("PLACE black-general-1 e9") == "OK"
  park.time += 999ms
  expect park.send("POLL") == "OK paused order=1 steps=130/220 magnet=0,130"
  park.time += 21ms
  expect park.send("POLL") == "OK moving order=1 steps=150/220 magnet=0,130 carry=red-soldier-1"

  park.finish()
  expect park.changes() == ["red-general-1 e1", "red-soldier-1 a5"]
}

test "the new plan goes around a piece that a hand has put in the way" {
  var park = Park()
  expect park.send("MOVE b2 g2") == "OK 1"
  park.time += 90ms
  park.move_by_hand("e3", "e2")
  park.finish()
  expect park.changes() == ["red-cannon-1 g2", "red-soldier-3 e2"]
}

test "a move is finished wherever a hand puts its piece or its capture" {
  var park = Park()
  expect park.send("MOVE b2 b9") == "OK 1"
  park.time += each(0..40) * 25ms
  park.move_by_hand(each("red-cannon-1", "black-horse-1"), each("e1", "i5"))
  park.finish()
  expect park.board.homes[helpers.piece_named("black-horse-1")].is_slot()
  expect park.send("POSITION") == "OK rCbakabnr/9/1c5c1/p1p1p1p1p/9/9/P1P1P1P1P/7C1/9/RNBAKABNR"
}

test "a piece that a hand sets on a move's destination is parked" {
  var park = Park()
  expect park.send("MOVE b2 e2") == "OK 1"
  park.time += 100ms
  park.move_by_hand("e3", "e2")
  park.finish()
  expect park.changes() == ["red-cannon-1 e2", "red-soldier-3 w2"]
}

test "a piece that a hand takes off a move's destination again is left alone" {
  var park = Park()
  expect park.send("MOVE b2 e2") == "OK 1"
  park.move_by_hand("e3", "e2")
  park.move_by_hand("e2", "e3")
  park.finish()
  expect park.changes() == ["red-cannon-1 e2"]
}

test "a whole position is set up despite a hand" {
  var park = Park()
  park.play("MOVE b2 b9")
  expect park.send("SETUP {opening}") == "OK 2"
  park.time += 100ms
  park.move_by_hand("e0", "e1")
  park.finish()
  expect park.changes().is_empty()
}

test "a piece that's stopped over a slot on its way to a point isn't swapped for a parked one" {
  var park = Park()
  park.play("MOVE i0 x9")
  expect park.send("SETUP rnbakabnr/R8/1c5c1/p1p1p1p1p/9/9/P1P1P1P1P/1C5C1/9/1NBAKABN1") == "OK 2"
  park.time += 400ms
  expect park.send("PIECES").lines().has("red-chariot-1 x1 -40,40")
  park.move_by_hand("e0", "e0")
  park.finish()
  expect park.changes() == ["red-chariot-1 a8", "red-chariot-2 x9"]
}

test "a capture that's stopped over the inner column goes on to the outer one" {
  var park = Park()
  expect park.send("MOVE b2 b9") == "OK 1"
  park.time += 680ms
  expect park.send("PIECES").lines().has("black-horse-1 y9 360,360")
  park.move_by_hand("e0", "e0")
  park.finish()
  expect park.changes() == ["red-cannon-1 b9", "black-horse-1 z9"]
}

test "a hand can't put a nudged piece back until the piece in the gap is lifted too" {
  var park = Park()
  park.play("SETUP 9/9/9/9/9/pppppPPPP/4K4/9/9/9")
  expect park.send("MOVE e3 f5") == "OK 2"
  for _ in 0..10_000 {
    if park.send("PIECES").lines().has("red-general-1 between 180,160") { break }
    park.time += 1ms
  }

  nudged = park.send("LIFT e4").trim_prefix("OK ")
  expect park.send("PLACE {nudged} e4") == "ERR blocked"
  expect park.send("LIFT red-general-1") == "OK red-general-1"
  for line in ["PLACE {nudged} e4", "PLACE red-general-1 e3"] { expect park.send(line) == "OK" }
  park.finish()
  expect park.send("POSITION") == "OK 9/9/9/9/5K3/pppppPPPP/9/9/9/9"
}

test "a piece that's stopped on a diagonal goes to the nearer spot, unless it's just halfway" {
  var park = Park()
  expect park.send("MOVE a0 b1") == "OK 1"
  (steps, stroke) = each(
    (19, "restore red-chariot-1 19,19 0,0"),
    (20, "carry red-chariot-1 20,20 40,40"),
    (21, "restore red-chariot-1 21,21 40,40"),
  )
  park.time += 1ms * steps
  expect park.send("LIFT e0") == "OK red-general-1"
  expect park.send("PLAN") == "OK 0"
  expect park.send("PLACE red-general-1 e0") == "OK"
  expect park.send("PLAN").lines()[1] == stroke
}

test "a move that arrives while its pieces are in a hand waits for them" {
  var park = Park()
  for line in ["LIFT b2", "LIFT b9"] { _ = park.send(line) }
  expect park.send("MOVE b2 b9") == "OK 1"
  park.time += 1m
  expect park.send("POLL") == "OK paused order=1 steps=0/0 magnet=0,0"

  for line in ["PLACE red-cannon-1 b2", "PLACE black-horse-1 b9"] { expect park.send(line) == "OK" }
  park.finish()
  expect park.changes() == ["red-cannon-1 b9", "black-horse-1 z9"]
}

test "a move isn't about a lifted piece whose spot has been given to another" {
  var park = Park()
  (first, second) = each(("red-soldier-1", "black-soldier-1"), ("black-soldier-1", "red-soldier-1"))
  park.move_by_hand(first, "a4")
  _ = park.send("LIFT a4")
  park.move_by_hand(second, "a4")
  expect park.send("LIFT a4") == "OK {second}"
  expect park.send("MOVE a4 b4") == "OK 1"

  for line in ["PLACE {first} w0", "PLACE {second} a4"] { expect park.send(line) == "OK" }
  park.finish()
  expect park.changes().sorted() == ["{first} w0", "{second} b4"].sorted()
}

// ## Sensors

test "the sensors report what hands do, and not what the magnet does" {
  var park = Park()
  park.move_by_hand("h2", "e2")
  expect park.send("MOVE a3 a4") == "OK 1"
  expect park.send("SENSORS") == "OK 2\n1 lifted red-cannon-2 h2\n2 placed red-cannon-2 e2"

  park.time += 1s + 140ms
  park.move_by_hand("red-soldier-1", "a3")
  park.finish()
  expect park.send("SENSORS 2") == "OK 2\n3 lifted red-soldier-1 between\n4 placed red-soldier-1 a3"
  expect park.send("SENSORS 4") == "OK 0"
}

test "a caller who has fallen too far behind is told so" {
  var park = Park()
  for _ in 0..501 { park.move_by_hand("a0", "a0") }
  expect park.send("SENSORS 1") == "ERR forgotten"
  expect park.send("SENSORS 2").starts_with("OK 1000\n3 lifted red-chariot-1 a0\n")
  expect park.send("SENSORS") == park.send("SENSORS 2")
  expect park.send("SENSORS 1001") == "OK 1\n1002 placed red-chariot-1 a0"
}

// ## The record

test "the park answers before the magnet has finished" {
  var park = Park()
  park.expect_record([])
  park.send_all(["MOVE h2 e2", "LIFT h9", "PLACE black-horse-2 g7"])
  answered = "rnbakab1r/9/1c4nc1/p1p1p1p1p/9/9/P1P1P1P1P/1C2C4/9/RNBAKABNR"
  listed = "OK 2\n1 order move h2 e2 {cannon_centered}\n2 hand move h9 g7 {answered}"
  expect park.send("GAME 0") == listed
  expect park.send("GAME 2") == "OK 0"
  expect park.send("GAME 3") == "ERR ahead"

  park.finish()
  expect park.send("GAME 0") == listed
  expect park.send("POSITION") == "OK {answered}"
}

test "a hand captures a piece that's still in a hand" {
  var park = Park()
  park.send_all(["LIFT b9", "LIFT b2"])
  park.expect_record([])
  for line in ["PLACE red-cannon-1 b9", "PLACE black-horse-1 z9"] {
    park.send_all([line])
    park.expect_record(["1 hand capture b2 b9 {horse_taken}"])
  }
}

test "a hand puts the victim aside first" {
  var park = Park()
  park.send_all(["LIFT b9", "PLACE black-horse-1 z9", "LIFT b2", "PLACE red-cannon-1 b9"])
  park.expect_record(["1 hand remove b9 {horse_removed}", "2 hand capture b2 b9 {horse_taken}"])
}

test "only a hand's move, just after a hand's removal, completes a capture" {
  var park = Park()
  park.move_by_hand("b9", "z9")
  park.play("MOVE b2 b9")
  park.play("MOVE h9 z8")
  park.move_by_hand("h2", "h9")
  park.move_by_hand("a6", "z6")
  park.move_by_hand("c6", "z5")
  park.move_by_hand("a3", "a6")
  park.move_by_hand("e6", "z4")
  park.move_by_hand("z9", "e6")
  expect park.story() == [
    "hand remove b9", "order move b2 b9", "order remove h9", "hand move h2 h9", "hand remove a6",
    "hand remove c6", "hand move a3 a6", "hand remove e6", "hand add e6",
  ]
}

test "what changes nothing isn't listed" {
  var park = Park()
  park.move_by_hand("a0", "a0")
  for index, line in ["SETUP {opening}", "MOVE a0 w0", "MOVE w0 w5", "MOVE w5 a1"] {
    park.finish()
    expect park.send(line) == "OK {index + 1}"
  }

  park.expect_record([
    "1 order remove a0 rnbakabnr/9/1c5c1/p1p1p1p1p/9/9/P1P1P1P1P/1C5C1/9/1NBAKABNR",
    "2 order add a1 rnbakabnr/9/1c5c1/p1p1p1p1p/9/9/P1P1P1P1P/1C5C1/R8/1NBAKABNR",
  ])
}

test "a piece that takes the place of one like it is only listed if it leaves a point" {
  var park = Park()
  park.play("MOVE a3 c3")
  park.play("MOVE w3 e3")
  park.send_all([
    "LIFT g3",
    "LIFT red-soldier-3",
    "PLACE red-soldier-3 g3",
    "PLACE red-soldier-4 w3",
  ])
  park.play("MOVE w3 e6")
  expect park.story() == ["order capture a3 c3", "order add e6"]
  park.expect_last_entry_on_board()
}

test "a hand meddles with an order" {
  var park = Park()
  park.send_all([
    "LIFT a0",
    "MOVE h2 e2",
    "LIFT h2",
    "PLACE red-cannon-2 h4",
    "PLACE red-chariot-1 e2",
  ])
  park.expect_last_entry_on_board()
  expect park.changes() == ["red-chariot-1 w2", "red-cannon-2 e2"]
  park.expect_record([
    "1 order move h2 e2 {cannon_centered}",
    "2 hand remove a0 rnbakabnr/9/1c5c1/p1p1p1p1p/9/9/P1P1P1P1P/1C2C4/9/1NBAKABNR",
  ])
}

test "a lifted piece leaves play if a hand puts one of the move's own pieces on its point" {
  var park = Park()
  own = each("red-cannon-1", "black-horse-1")
  park.send_all(["MOVE b2 b9", "LIFT a0", "LIFT {own}", "PLACE {own} a0", "PLACE red-chariot-1 a1"])
  expect park.story() == ["order capture b2 b9", "hand remove a0", "hand add a1"]
  park.expect_last_entry_on_board()
}

test "no placing is listed while a whole position is being set up" {
  var park = Park()
  park.send_all(["LIFT a0", "SETUP {horse_taken}", "PLACE red-chariot-1 a1"])
  park.move_by_hand("e0", "w0")
  park.expect_last_entry_on_board()
  park.expect_record(["1 order setup {horse_taken}"])
}

test "the latest 1,000 entries are kept" {
  var park = Park()
  park.shuffle_chariot(1_001)
  expect park.send("GAME").starts_with("OK 1000\n2 hand move a1 a0 {opening}\n")
  expect park.send("GAME 1") == park.send("GAME")
  expect park.send("GAME 0") == "ERR forgotten"
}

// ## Taking back

test "a capture by hand is taken back, and the magnet's work isn't reported" {
  var park = Park()
  park.send_all(["LIFT b9", "LIFT b2", "PLACE red-cannon-1 b9", "PLACE black-horse-1 z9"])
  expect park.send("UNDO") == "OK 1"
  expect park.send("GAME 1") == "OK 1\n2 order undo {opening}"
  expect park.send("UNDO") == "ERR busy"

  park.finish()
  expect park.send("POSITION") == "OK {opening}"
  expect park.send("SENSORS").starts_with("OK 4\n")
  expect park.send("UNDO") == "ERR nothing"
}

test "a removal and the capture that completes it are taken back together" {
  var park = Park()
  park.send_all(["LIFT b9", "PLACE black-horse-1 z9", "LIFT b2", "PLACE red-cannon-1 b9", "UNDO"])
  park.expect_record([
    "1 hand remove b9 {horse_removed}",
    "2 hand capture b2 b9 {horse_taken}",
    "3 order undo {opening}",
  ])
  park.finish()
  expect park.send("UNDO") == "ERR nothing"
}

test "a removal isn't completed once an undo has come between" {
  var park = Park()
  park.move_by_hand("b9", "z9")
  park.move_by_hand("a0", "a1")
  park.play("UNDO")
  park.move_by_hand("b2", "b9")
  park.play("UNDO")
  expect park.send("GAME 3")
    == "OK 2\n4 hand move b2 b9 {horse_taken}\n5 order undo {horse_removed}"
}

test "each undo goes further back" {
  var park = Park()
  generals = "4k4/9/9/9/9/9/9/9/9/4K4"
  for line in ["MOVE h2 e2", "MOVE h9 g7", "UNDO", "SETUP {generals}", "UNDO", "UNDO"] {
    park.play(line)
    park.expect_last_entry_on_board()
  }

  expect park.send("UNDO") == "ERR nothing"
  expect park.send("GAME 2").lines() == [
    "OK 4",
    "3 order undo {cannon_centered}",
    "4 order setup {generals}",
    "5 order undo {cannon_centered}",
    "6 order undo {opening}",
  ]
}

test "an undo is planned as a SETUP is, even while a piece is in a hand" {
  var park = Park()
  tied = "9/9/9/9/3P5/9/5P3/9/9/4K4"
  for line in ["SETUP {tied}", "SETUP 9/9/9/9/9/4P4/9/9/9/4K4"] { park.play(line) }
  park.send_all(["LIFT e0"])

  var other = copy park
  expect park.send("UNDO") == other.send("SETUP {tied}")
  for line in ["POLL", "PLACE red-general-1 e1", "POLL", "PLAN"] {
    expect park.send(line) == other.send(line)
  }
}

test "an entry that's no longer kept can't be taken back" {
  var park = Park()
  park.shuffle_chariot(each(1_000, 1_001, 2_500))
  park.undo_times(500)
  listed = park.send("GAME")
  for _ in 0..2 { expect park.send("UNDO") == "ERR forgotten" }
  expect park.send("AT 0 UNDO") == "ERR stale"
  expect park.send("GAME") == listed
}

test "a forgotten entry is still there to take back, after all that followed it has been" {
  var park = Park()
  park.move_by_hand("i0", "i1")
  for _ in 0..500 {
    park.shuffle_chariot(1)
    park.play("UNDO")
  }

  expect park.send("UNDO") == "ERR forgotten"
}

test "there's nothing to take back, if all that's forgotten was taken back" {
  var park = Park()
  for _ in 0..600 {
    park.shuffle_chariot(1)
    park.play("UNDO")
  }

  expect park.send("UNDO") == "ERR nothing"
}

test "the oldest entry that's kept can be taken back, but not a capture without its removal" {
  var park = Park()
  is_paired = each(false, true)
  park.move_by_hand("b9", "z9")
  park.move_by_hand("b2", if is_paired { "b9" } else { "b3" })

  // These 999 entries make the second one the oldest.
  park.move_by_hand("h9", "z8")
  park.move_by_hand("h2", "h9")
  park.shuffle_chariot(498)
  park.undo_times(499)
  expect park.send("GAME").starts_with("OK 1000\n2 hand ")

  if not is_paired {
    park.play("UNDO")
    expect park.send("POSITION") == "OK {horse_removed}"
  }

  expect park.send("UNDO") == "ERR forgotten"
}

// ## Ordering only on the position that you saw

test "an order is only taken after the entry that its caller saw" {
  var park = Park()
  park.send_all(["LIFT e6", "PLACE black-soldier-3 e5"])
  for (line, reply) in [
    ("AT 0 MOVE e3 e4", "ERR stale"),
    ("AT 2 MOVE e3 e4", "ERR stale"),
    ("AT 1 MOVE e3 e4", "OK 1"),
    ("AT 1 UNDO", "ERR stale"),
    ("AT 2 UNDO", "ERR busy"),
    ("AT 2", "ERR args"),
    ("AT 0 MOVE e3", "ERR args"),
    ("AT 2 POLL", "ERR bad"),
    ("AT two UNDO", "ERR bad"),
    ("AT 0 MOVE e3 j4", "ERR bad"),
  ] {
    expect (line, park.send(line)) == (line, reply)
  }

  expect park.story() == ["hand move e6 e5", "order move e3 e4"]
  for line in ["AT 2 UNDO", "AT 3 SETUP {opening} w - - 0 1"] {
    park.finish()
    park.send_all([line])
  }

  expect park.send("GAME 3") == "OK 1\n4 order setup {opening}"
}

test "stale comes after a malformed order, and before the other refusals" {
  var park = Park()
  for (line, refusal) in [
    ("AT", "args"),
    ("AT UNDO", "args"),
    ("AT 1 UNDO now", "args"),
    ("AT 1 SETUP", "args"),
    ("AT -1 UNDO", "bad"),
    ("AT 99999999999999999999 UNDO", "bad"),
    ("AT two MOVE e3", "bad"),
    ("AT MOVE e3 e4", "bad"),
    ("AT 0 HELLO", "bad"),
    ("AT 0 LIFT a0", "bad"),
    ("AT 0 AT 0 UNDO", "bad"),
    ("AT 1 SETUP 9", "bad"),
    ("AT 1 SETUP KK7/9/9/9/9/9/9/9/9/9", "too_many"),
    ("AT 1 SETUP {opening}", "stale"),
    ("AT 1 MOVE a0 a0", "stale"),
    ("AT 0 MOVE a0 a0", "same"),
    ("AT 1 MOVE a1 a2", "stale"),
    ("AT 0 MOVE a1 a2", "empty"),
    ("AT 1 UNDO", "stale"),
    ("AT 0 UNDO", "nothing"),
  ] {
    expect (line, park.send(line)) == (line, "ERR {refusal}")
  }
}

// ## Stopping an order

test "an order that's stopped in time moves nothing, and is still there to take back" {
  var park = Park()
  park.send_all(["MOVE h2 e2"])
  park.time += 100ms
  expect park.send("POLL").ends_with("seek=red-cannon-2")
  expect park.send("STOP") == "OK 1"
  expect park.send("POLL") == "OK idle order=1 steps=100/100 magnet=100,80"
  expect park.send("PLAN") == "OK 0"
  expect park.send("POSITION") == "OK {opening}"
  expect park.send("UNDO") == "OK 2"
  expect park.send("UNDO") == "ERR nothing"
  park.expect_record([
    "1 order move h2 e2 {cannon_centered}",
    "2 order stop {opening}",
    "3 order undo {opening}",
  ])
}

test "a piece that's passing over a point goes on" {
  var park = Park()
  park.send_all(["MOVE h2 e2"])
  park.wait_for("red-cannon-2 g2 240,80")
  expect park.send("STOP") == "OK 1"
  park.time += 79ms
  expect park.send("POLL") == "OK moving order=1 steps=399/400 magnet=161,80 carry=red-cannon-2"
  park.finish()
  expect park.changes() == ["red-cannon-2 e2"]
  park.expect_record(["1 order move h2 e2 {cannon_centered}"])
}

fn Park.stop_half_a_capture(edit self) {
  @send_all(["MOVE b2 b9"])
  @wait_for("black-horse-1 between 100,320")
  expect @send("STOP") == "OK 1"
  expect @send("GAME 1") == "OK 1\n2 order stop {horse_removed}"
}

test "half a capture is finished, and taken back" {
  var park = Park()
  park.stop_half_a_capture()
  plan = park.send("PLAN")
  expect plan != "OK 0" and plan.lines()[1..].all(it => it.starts_with("carry black-horse-1 "))
  park.finish()
  expect park.changes() == ["black-horse-1 z9"]

  expect park.send("UNDO") == "OK 2"
  expect park.send("GAME 2") == "OK 1\n3 order undo {opening}"
  park.finish()
  expect park.changes().is_empty()
}

test "part of a position is left on the board, and a second STOP changes nothing" {
  var park = Park()
  park.send_all(["SETUP {soldiers_advanced}"])
  park.wait_for("red-soldier-3 between 160,140")
  for _ in 0..2 {
    expect park.send("STOP") == "OK 1"
    expect park.send("POLL") == "OK moving order=1 steps=340/360 magnet=160,140 carry=red-soldier-3"
  }

  expect park.send("MOVE a0 a1") == "ERR busy"
  expect park.send("GAME 1")
    == "OK 1\n2 order stop rnbakabnr/9/1c5c1/p1p1p1p1p/9/P3P4/2P3P1P/1C5C1/9/RNBAKABNR"
  park.expect_last_entry_on_board()
}

test "a hand during the last trip is recorded" {
  var park = Park()
  park.stop_half_a_capture()
  park.send_all(["LIFT e6", "PLACE black-soldier-3 e5"])
  expect park.send("GAME 2")
    == "OK 1\n3 hand move e6 e5 r1bakabnr/9/1c5c1/p1p3p1p/4p4/9/P1P1P1P1P/1C5C1/9/RNBAKABNR"
  expect park.send("POLL").starts_with("OK paused order=1")
  park.expect_last_entry_on_board()
  expect park.changes() == ["black-horse-1 z9", "black-soldier-3 e5"]
}

test "STOP is refused with no order, and then while a piece is in a hand" {
  var park = Park()
  for (line, reply) in [
    ("STOP", "ERR idle"),
    ("STOP 1", "ERR args"),
    ("AT 0 STOP", "ERR bad"),
    ("LIFT a0", "OK red-chariot-1"),
    ("STOP", "ERR idle"),
    ("MOVE h2 e2", "OK 1"),
    ("STOP", "ERR lifted"),
    ("GAME", "OK 1\n1 order move h2 e2 {cannon_centered}"),
    ("PLACE red-chariot-1 a0", "OK"),
    ("STOP", "OK 1"),
    ("GAME 1", "OK 1\n2 order stop {opening}"),
    ("POLL", "OK idle order=1 steps=0/0 magnet=0,0"),
    ("STOP", "ERR idle"),
  ] {
    expect (line, park.send(line)) == (line, reply)
  }

  park.finish()
  expect park.changes().is_empty()
}

// ## Stopping an order that a hand disturbs

test "a piece is on its way from its first step, even across a pause" {
  var park = Park()
  park.send_all(["MOVE h2 e2"])
  dragged = each(0, 1, 19, 20, 40, 41, 119)
  park.time += 280ms + 1ms * dragged
  if each(false, true) { park.move_by_hand("a0", "a0") }
  expect park.send("STOP") == "OK 1"
  expect park.send("POLL").starts_with("OK idle") == (dragged == 0)
  park.expect_last_entry_on_board()
  expect park.changes().join("") == if dragged == 0 { "" } else { "red-cannon-2 e2" }
}

test "a piece that a hand has set down is no longer on its way" {
  var park = Park()
  park.send_all(["MOVE h2 e2"])
  park.wait_for("red-cannon-2 g2 240,80")
  park.move_by_hand("g2", "g2")
  expect park.send("STOP") == "OK 1"
  expect park.send("POLL").starts_with("OK idle")
  expect park.story() == ["order move h2 e2", "order stop"]
  park.expect_last_entry_on_board()
  expect park.changes() == ["red-cannon-2 g2"]
}

test "a piece whose destination a hand has taken stays where it was to wait" {
  var park = Park()
  park.send_all(["MOVE h2 e2"])
  (center, plan) =
    each(("g2 240,80", "OK 0"), ("between 230,80", "OK 1\nrestore red-cannon-2 230,80 240,80"))
  park.wait_for("red-cannon-2 {center}")
  park.move_by_hand("e3", "e2")
  expect park.send("STOP") == "OK 1"
  expect park.send("PLAN") == plan
  expect park.send("POLL").starts_with("OK idle") == (plan == "OK 0")
  park.expect_last_entry_on_board()
  expect park.changes() == ["red-cannon-2 g2", "red-soldier-3 e2"]
}

test "the last trip is a MOVE toward hands, and a second STOP doesn't cut it short" {
  var park = Park()
  park.send_all(["SETUP {soldiers_advanced}"])
  park.wait_for("red-soldier-3 between 160,140")
  park.send_all(["STOP", "LIFT red-soldier-3"])
  expect park.send("STOP") == "ERR lifted"
  park.send_all(["PLACE red-soldier-3 e2"])
  park.move_by_hand("e6", "e4")
  park.move_by_hand("a4", "a5")

  plan = park.send("PLAN")
  expect park.send("STOP") == "OK 1"
  expect park.send("PLAN") == plan
  expect park.story() == ["order setup", "order stop", "hand remove e6", "hand move a4 a5"]
  park.expect_last_entry_on_board()
  expect park.changes() == ["red-soldier-1 a5", "red-soldier-3 e4", "black-soldier-3 z4"]
}

test "nudged pieces go back, though a hand has taken away the piece that was on its way" {
  var park = Park()
  park.play("SETUP 9/9/9/9/9/pppppPPPP/4K4/9/9/9")
  park.send_all(["MOVE e3 f5"])
  park.wait_for("red-general-1 between 180,160")
  park.move_by_hand("red-general-1", "e0")
  for _ in 0..2 { expect park.send("STOP") == "OK 2" }
  expect park.send("PLAN").lines().map(it => it.cut(' ').0) == ["OK", "restore", "restore"]
  expect park.send("UNDO") == "ERR busy"

  // The order is no longer about the general.
  park.move_by_hand("e0", "e1")
  expect park.story() == ["order setup", "order move e3 f5", "order stop", "hand move e0 e1"]
  park.expect_last_entry_on_board()
  expect park.send("POSITION") == "OK 9/9/9/9/9/pppppPPPP/9/9/4K4/9"
  expect not park.send("PIECES").contains("between")
}

test "UNDO passes over a stop, and over the hands between that and its order" {
  var park = Park()
  park.send_all(["MOVE h2 e2"])
  park.move_by_hand("e6", "e5")
  park.send_all(["STOP"])
  park.play("UNDO")
  expect park.send("POSITION") == "OK {opening}"
  expect park.send("UNDO") == "ERR nothing"
}

// ## Taking back a stopped order

test "UNDO doesn't play a stopped move, though a hand came before the STOP" {
  var park = Park()
  park.send_all(["LIFT e6", "MOVE b2 b9", "PLACE black-soldier-3 e5", "STOP"])
  expect park.send("UNDO") == "OK 2"
  expect park.send("GAME 3") == "OK 1\n4 order undo {opening}"
  expect park.send("PLAN") == "OK 1\ncarry black-soldier-3 160,200 160,240"
  park.finish()
  expect park.changes().is_empty()
  expect park.send("UNDO") == "ERR nothing"
}

test "a hand after the stop is taken back first, and those before it go with the order" {
  var park = Park()
  park.play("MOVE h2 e2")
  park.send_all(["MOVE b7 b0"])
  park.move_by_hand("a3", "a4")
  park.move_by_hand("i3", "i4")
  park.send_all(["STOP"])
  park.move_by_hand("a6", "a5")
  park.undo_times(3)
  expect park.story()[4..6] == ["order stop", "hand move a6 a5"]
  expect park.send("GAME 6").lines() == [
    "OK 3",
    "7 order undo rnbakabnr/9/1c5c1/p1p1p1p1p/9/P7P/2P1P1P2/1C2C4/9/RNBAKABNR",
    "8 order undo {cannon_centered}",
    "9 order undo {opening}",
  ]
  expect park.send("UNDO") == "ERR nothing"
}

test "a hand is taken back by itself if the STOP came too late to make an entry" {
  var park = Park()
  park.send_all(["MOVE h2 e2"])
  park.wait_for("red-cannon-2 g2 240,80")
  park.move_by_hand("h9", "g7")
  park.play("STOP")
  park.play("UNDO")
  expect park.send("GAME 2") == "OK 1\n3 order undo {cannon_centered}"
}

test "a hand is taken back by itself if the stopped order made no entry" {
  var park = Park()
  park.play("MOVE b2 b9")
  park.move_by_hand("e6", "e5")
  park.send_all([each("MOVE z9 z0", "SETUP {park.board.record.position.fen()}")])
  park.move_by_hand("z9", "i4")
  park.send_all(["STOP"])
  expect park.story() == ["order capture b2 b9", "hand move e6 e5", "order stop"]
  park.play("UNDO")
  expect park.send("GAME 3") == "OK 1\n4 order undo {horse_taken}"
}

test "a stopped order is only taken back while its own entry is kept, and never in part" {
  var park = Park()
  park.send_all(["MOVE h2 e2"])
  hands = each(998, 999, 1_000, 1_001, 2_500)
  park.shuffle_chariot(hands)
  park.send_all(["STOP"])
  if hands == 998 {
    park.play("UNDO")
    expect park.changes().is_empty()
  }

  expect park.send("UNDO") == if hands == 998 { "ERR nothing" } else { "ERR forgotten" }
}

// ## Calling off an UNDO

test "an UNDO that's called off has taken nothing back" {
  var park = Park()
  for line in ["MOVE h2 e2", "MOVE h9 g7"] { park.play(line) }
  for line in ["UNDO", "STOP"] { expect park.send(line) == "OK 3" }
  for number in 4..=5 {
    expect park.send("UNDO") == "OK {number}"
    park.finish()
  }

  expect park.send("GAME 2").lines() == [
    "OK 4",
    "3 order undo {cannon_centered}",
    "4 order stop rnbakab1r/9/1c4nc1/p1p1p1p1p/9/9/P1P1P1P1P/1C2C4/9/RNBAKABNR",
    "5 order undo {cannon_centered}",
    "6 order undo {opening}",
  ]
}

test "an UNDO that's stopped partway can be given again, and one that's stopped too late is done" {
  var park = Park()
  park.play("SETUP {soldiers_advanced}")
  park.send_all(["UNDO"])
  park.wait_for("red-soldier-3 between 160,140")
  expect park.send("STOP") == "OK 2"
  expect park.send("GAME 2")
    == "OK 1\n3 order stop rnbakabnr/9/1c5c1/p1p1p1p1p/9/P8/2P1P1P1P/1C5C1/9/RNBAKABNR"
  park.expect_last_entry_on_board()
  expect park.send("UNDO") == "OK 3"
  expect park.send("GAME 3") == "OK 1\n4 order undo {opening}"
  park.expect_last_entry_on_board()
  expect park.send("UNDO") == "ERR nothing"

  park.play("MOVE h2 e2")
  park.send_all(["UNDO"])
  park.wait_for("red-cannon-2 g2 240,80")
  park.play("STOP")
  expect park.story()[4..] == ["order move h2 e2", "order undo"]
  expect park.send("UNDO") == "ERR nothing"
}

test "entries that are taken back together stay together when their UNDO is called off" {
  var park = Park()
  park.send_all(
    each(
      ["LIFT b9", "PLACE black-horse-1 z9", "LIFT b2", "PLACE red-cannon-1 b9"],
      ["LIFT e6", "MOVE b2 b9", "PLACE black-soldier-3 e5", "STOP"],
    )
  )
  for _ in 0..3 { park.send_all(["UNDO", "STOP"]) }
  park.play("UNDO")
  expect park.changes().is_empty()
  expect park.send("UNDO") == "ERR nothing"
}

test "an UNDO that's called off doesn't keep its entry from being forgotten" {
  var park = Park()
  park.play("MOVE h2 e2")
  times = each(499, 500)
  for _ in 0..times { park.send_all(["UNDO", "STOP"]) }
  expect park.send("UNDO") == if times == 499 { "OK 501" } else { "ERR forgotten" }
}

test "stopping a later order that made no entry doesn't call off a finished UNDO" {
  var park = Park()
  for line in ["MOVE h2 e2", "UNDO"] { park.play(line) }
  park.send_all(["LIFT e6", "SETUP {opening}", "PLACE black-soldier-3 e5", "STOP"])
  expect park.story() == ["order move h2 e2", "order undo", "order stop"]
  expect park.send("UNDO") == "ERR nothing"
}
