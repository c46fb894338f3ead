// MOVE and SETUP, and the routes that they take.
import ../geometry
import ../helpers
import ../park { Park, cannon_centered, opening }
import ../pieces

// ## Moves

test "polls follow the magnet" {
  var park = Park()
  expect park.send("POLL") == "OK idle order=0 steps=0/0 magnet=0,0"
  expect park.send("MOVE a3 a4") == "OK 1"
  expect park.send("PLAN") == "OK 1\ncarry red-soldier-1 0,120 0,160"

  park.time += 119ms
  expect park.send("POLL") == "OK moving order=1 steps=119/160 magnet=0,119 seek=red-soldier-1"
  park.time += 40ms
  expect park.send("POLL") == "OK moving order=1 steps=159/160 magnet=0,159 carry=red-soldier-1"
  expect park.send("PIECES").lines().has("red-soldier-1 between 0,159")
  expect park.send("MOVE a6 a5") == "ERR busy"
  expect park.send("SETUP {opening}") == "ERR busy"

  park.time += 1ms
  expect park.send("POLL") == "OK idle order=1 steps=160/160 magnet=0,160"
  expect park.send("PLAN") == "OK 0"
}

test "time that the magnet spent idle isn't credited to the next move" {
  var park = Park()
  park.play("MOVE a3 a4")
  park.time += 1h
  expect park.send("MOVE a4 a5") == "OK 2"
  expect park.send("POLL").starts_with("OK moving order=2 steps=0/40")
}

test "a capture is parked on its own side, and can be brought back" {
  var park = Park()
  park.play("MOVE b2 b9")
  expect park.changes() == ["red-cannon-1 b9", "black-horse-1 z9"]
  park.play("MOVE a9 b9")
  expect park.changes() == ["red-cannon-1 w9", "black-horse-1 z9", "black-chariot-1 b9"]

  for line in ["MOVE b9 a9", "MOVE z9 b9", "MOVE w9 b2"] { park.play(line) }
  expect park.changes().is_empty()
}

test "a piece that's sent to a taken slot moves its occupant to another" {
  var park = Park()
  for line in ["MOVE a0 w0", "MOVE b0 w0"] { park.play(line) }
  expect park.changes() == ["red-horse-1 w0", "red-chariot-1 w1"]
}

test "a capture is parked on the other side if its own is full" {
  var park = Park()
  slots = geometry.spots.filter(spot => spot.column < 0)
  parked = pieces.set.filter(it => it.side is :black).map(it => it.name)
    + List.filled_by(4, index => "red-soldier-{index + 1}")
  for index, name in parked { park.move_by_hand(name, "{slots[index]}") }

  park.play("MOVE h2 b2")
  expect park.changes().has("red-cannon-1 y2")
}

test "there's room to park every piece, whatever the rules of the game say" {
  var park = Park()
  for piece in 1..pieces.piece_count {
    park.play("MOVE {pieces.opening[piece - 1]} {pieces.opening[piece]}")
  }

  expect park.board.game.homes.count(home => home.is_slot()) == 31
}

// ## Whole positions

test "a position that's already there takes no motion" {
  var park = Park()
  expect park.send("POSITION") == "OK {opening}"
  expect park.send("SETUP {opening} w - - 0 1") == "OK 1"
  expect park.send("POLL") == "OK idle order=1 steps=0/0 magnet=0,0"
}

test "a position that's followed by moves is refused" {
  var park = Park()
  for line in [
    "SETUP {opening} w - - 0 1 moves h2e2 h9g7",
    "SETUP {cannon_centered} moves h9g7",
    "SETUP {cannon_centered} b - - 0 1 h9g7",
    "AT 5 SETUP {cannon_centered} w moves",
    "SETUP x moves",
  ] {
    expect (line, park.send(line)) == (line, "ERR args")
  }

  park.expect_record([])
  expect park.send("SETUP {opening} w - - 0 1") == "OK 1"
  expect park.send("SETUP {cannon_centered} b") == "OK 2"
}

test "a position that differs by one capture moves only those two pieces" {
  var park = Park()
  park.play("SETUP rCbakabnr/9/1c5c1/p1p1p1p1p/9/9/P1P1P1P1P/7C1/9/RNBAKABNR")
  expect park.changes() == ["red-cannon-1 b9", "black-horse-1 z9"]
}

test "a piece in play is moved, though a parked one like it is nearer" {
  var park = Park()
  park.play("MOVE a0 x0")
  park.play("SETUP rnbakabnr/9/1c5c1/p1p1p1p1p/9/9/P1P1P1P1P/1C5C1/R8/1NBAKABN1")
  expect park.changes() == ["red-chariot-1 x0", "red-chariot-2 a1"]
}

test "of two like pieces that are equally near, the first is chosen" {
  var park = Park()
  park.play("SETUP 9/9/9/9/9/9/9/9/9/R7R")
  park.play("SETUP 9/9/9/9/9/4R4/9/9/9/9")
  expect park.changes().filter(it => it.starts_with("red-chariot"))
    == ["red-chariot-1 e4", "red-chariot-2 x0"]
}

test "the board can be cleared, crowded, turned around and set up again" {
  var park = Park()
  for fen in [
    "9/9/9/9/9/9/9/9/9/9",
    "9/9/1rnbakab1/1nrccppp1/1ppPPPPP1/1CCRNBAK1/1ABNR4/9/9/9",
    "9/9/1RNBAKAB1/1NRCCPPP1/1PPppppp1/1ccrnbak1/1abnr4/9/9/9",
    "RNBAKABNR/9/1C5C1/P1P1P1P1P/9/9/p1p1p1p1p/1c5c1/9/rnbakabnr",
    "3k5/4P4/9/9/9/9/9/9/9/4K4",
    opening,
  ] {
    park.play("SETUP {fen}")
    expect park.send("POSITION") == "OK {fen}"
  }
}

// ## Going around

// Plays a move. Returns its steps once the magnet has reached the piece, and how often it nudged.
fn Park.measure_move(edit self, from: Str, to: Str) -> (Int, Int) {
  fetching = @board.mechanism.magnet.steps_to(helpers.spot(from).center())
  @send_all(["MOVE {from} {to}"])
  nudges = @send("PLAN").lines().count(line => line.starts_with("nudge "))
  @finish()
  expect @changes().any(change => change.ends_with(" {to}"))
  (@board.steps_done - fetching, nudges)
}

test "a piece goes around blockers when that takes fewer steps" {
  var park = Park()
  park.play("SETUP 9/9/9/9/9/9/5Rcp1/5npRN/5n3/9")
  expect park.measure_move("g2", "g4") == (240, 0)
  park.play("SETUP 9/9/9/P1p2r3/KP1BaC3/k1pCa4/NA1cNn3/ppPAn4/bPRb1p3/rPBRc4")
  expect park.measure_move("e0", "c3").0 <= 480
}

test "a piece nudges blockers when that takes fewer steps" {
  var park = Park()
  park.play("SETUP 9/9/9/9/9/pppppPPPP/4R4/9/9/9")
  expect park.measure_move("e3", "e5") == (320, 2)
  expect park.send("POSITION") == "OK 9/9/9/9/4R4/pppppPPPP/9/9/9/9"
}

test "a piece may nudge blockers when going around takes just as many steps" {
  var park = Park()
  park.play("SETUP 9/9/9/9/9/pppppPPPP/3R5/9/9/9")
  var other = copy park
  expect other.measure_move("d3", "d5") == (320, 2)

  park.send_all(["MOVE d3 d5"])
  strokes = park.send("PLAN").lines()[1..].map(line => line.words().list())
  expect strokes.map(words => "{words[0]} {words[2]} {words[3]}") == [
    "carry 120,120 100,140",
    "nudge 80,160 70,160",
    "nudge 120,160 130,160",
    "carry 100,140 100,180",
    "restore 70,160 80,160",
    "restore 130,160 120,160",
    "carry 100,180 120,200",
  ]
}
