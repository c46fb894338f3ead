// LIFT, PLACE and SENSORS, and how an order goes on after a hand has disturbed it.
import ../helpers
import ../park { Park, opening }

test "a piece in a hand isn't lost, and can't be lifted twice or set on another" {
  var park = Park()
  expect park.send("LIFT b0") == "OK red-horse-1"
  expect park.changes() == ["red-horse-1 hand"]
  expect park.send("LIFT red-horse-1") == "ERR lifted"
  expect park.send("PLACE red-horse-1 b2") == "ERR blocked"
  expect park.send("PLACE red-horse-1 c2") == "OK"
  park.finish()
  expect park.changes() == ["red-horse-1 c2"]
}

test "motion pauses until a second after the last piece is set down" {
  var park = Park()
  expect park.send("MOVE a3 a5") == "OK 1"
  park.time += 130ms
  for line in ["LIFT e0", "LIFT e9", "PLACE red-general-1 e1"] { _ = park.send(line) }

  park.time += 1h
  expect park.send("POLL") == "OK paused order=1 steps=130/200 magnet=0,130"
  expect park.send("PLACE black-general-1 e9") == "OK"
  park.time += 999ms
  expect park.send("POLL") == "OK paused order=1 steps=130/220 magnet=0,130"
  park.time += 21ms
  expect park.send("POLL") == "OK moving order=1 steps=150/220 magnet=0,130 carry=red-soldier-1"

  park.finish()
  expect park.changes() == ["red-general-1 e1", "red-soldier-1 a5"]
}

test "the new plan goes around a piece that a hand has put in the way" {
  var park = Park()
  expect park.send("MOVE b2 g2") == "OK 1"
  park.time += 90ms
  park.move_by_hand("e3", "e2")
  park.finish()
  expect park.changes() == ["red-cannon-1 g2", "red-soldier-3 e2"]
}

test "a move is finished wherever a hand puts its piece or its capture" {
  var park = Park()
  expect park.send("MOVE b2 b9") == "OK 1"
  park.time += each(0..40) * 25ms
  park.move_by_hand(each("red-cannon-1", "black-horse-1"), each("e1", "i5"))
  park.finish()
  expect park.board.game.homes[helpers.piece_named("black-horse-1")].is_slot()
  expect park.send("POSITION") == "OK rCbakabnr/9/1c5c1/p1p1p1p1p/9/9/P1P1P1P1P/7C1/9/RNBAKABNR"
}

test "a piece that a hand sets on a move's destination is parked" {
  var park = Park()
  expect park.send("MOVE b2 e2") == "OK 1"
  park.time += 100ms
  park.move_by_hand("e3", "e2")
  park.finish()
  expect park.changes() == ["red-cannon-1 e2", "red-soldier-3 w2"]
}

test "a piece that a hand takes off a move's destination again is left alone" {
  var park = Park()
  expect park.send("MOVE b2 e2") == "OK 1"
  park.move_by_hand("e3", "e2")
  park.move_by_hand("e2", "e3")
  park.finish()
  expect park.changes() == ["red-cannon-1 e2"]
}

test "a whole position is set up despite a hand" {
  var park = Park()
  park.play("MOVE b2 b9")
  expect park.send("SETUP {opening}") == "OK 2"
  park.time += 100ms
  park.move_by_hand("e0", "e1")
  park.finish()
  expect park.changes().is_empty()
}

test "a piece that's stopped over a slot on its way to a point isn't swapped for a parked one" {
  var park = Park()
  park.play("MOVE i0 x9")
  expect park.send("SETUP rnbakabnr/R8/1c5c1/p1p1p1p1p/9/9/P1P1P1P1P/1C5C1/9/1NBAKABN1") == "OK 2"
  park.time += 400ms
  expect park.send("PIECES").lines().has("red-chariot-1 x1 -40,40")
  park.move_by_hand("e0", "e0")
  park.finish()
  expect park.changes() == ["red-chariot-1 a8", "red-chariot-2 x9"]
}

test "a capture that's stopped over the inner column goes on to the outer one" {
  var park = Park()
  expect park.send("MOVE b2 b9") == "OK 1"
  park.time += 680ms
  expect park.send("PIECES").lines().has("black-horse-1 y9 360,360")
  park.move_by_hand("e0", "e0")
  park.finish()
  expect park.changes() == ["red-cannon-1 b9", "black-horse-1 z9"]
}

test "a hand can't put a nudged piece back until the piece in the gap is lifted too" {
  var park = Park()
  park.play("SETUP 9/9/9/9/9/pppppPPPP/4K4/9/9/9")
  expect park.send("MOVE e3 f5") == "OK 2"
  for _ in 0..10_000 {
    if park.send("PIECES").lines().has("red-general-1 between 180,160") { break }
    park.time += 1ms
  }

  nudged = park.send("LIFT e4").trim_prefix("OK ")
  expect park.send("PLACE {nudged} e4") == "ERR blocked"
  expect park.send("LIFT red-general-1") == "OK red-general-1"
  for line in ["PLACE {nudged} e4", "PLACE red-general-1 e3"] { expect park.send(line) == "OK" }
  park.finish()
  expect park.send("POSITION") == "OK 9/9/9/9/5K3/pppppPPPP/9/9/9/9"
}

test "a piece that's stopped on a diagonal goes to the nearer spot, unless it's just halfway" {
  var park = Park()
  expect park.send("MOVE a0 b1") == "OK 1"
  (steps, stroke) = each(
    (19, "restore red-chariot-1 19,19 0,0"),
    (20, "carry red-chariot-1 20,20 40,40"),
    (21, "restore red-chariot-1 21,21 40,40"),
  )
  park.time += 1ms * steps
  expect park.send("LIFT e0") == "OK red-general-1"
  expect park.send("PLAN") == "OK 0"
  expect park.send("PLACE red-general-1 e0") == "OK"
  expect park.send("PLAN").lines()[1] == stroke
}

test "a move that arrives while its pieces are in a hand waits for them" {
  var park = Park()
  for line in ["LIFT b2", "LIFT b9"] { _ = park.send(line) }
  expect park.send("MOVE b2 b9") == "OK 1"
  park.time += 1m
  expect park.send("POLL") == "OK paused order=1 steps=0/0 magnet=0,0"

  for line in ["PLACE red-cannon-1 b2", "PLACE black-horse-1 b9"] { expect park.send(line) == "OK" }
  park.finish()
  expect park.changes() == ["red-cannon-1 b9", "black-horse-1 z9"]
}

test "a move isn't about a lifted piece whose spot has been given to another" {
  var park = Park()
  (first, second) = each(("red-soldier-1", "black-soldier-1"), ("black-soldier-1", "red-soldier-1"))
  park.move_by_hand(first, "a4")
  _ = park.send("LIFT a4")
  park.move_by_hand(second, "a4")
  expect park.send("LIFT a4") == "OK {second}"
  expect park.send("MOVE a4 b4") == "OK 1"

  for line in ["PLACE {first} w0", "PLACE {second} a4"] { expect park.send(line) == "OK" }
  park.finish()
  expect park.changes().sorted() == ["{first} w0", "{second} b4"].sorted()
}

// ## Sensors

test "the sensors report what hands do, and not what the magnet does" {
  var park = Park()
  park.move_by_hand("h2", "e2")
  expect park.send("MOVE a3 a4") == "OK 1"
  expect park.send("SENSORS") == "OK 2\n1 lifted red-cannon-2 h2\n2 placed red-cannon-2 e2"

  park.time += 1s + 140ms
  park.move_by_hand("red-soldier-1", "a3")
  park.finish()
  expect park.send("SENSORS 2") == "OK 2\n3 lifted red-soldier-1 between\n4 placed red-soldier-1 a3"
  expect park.send("SENSORS 4") == "OK 0"
}

test "a caller who has fallen too far behind is told so" {
  var park = Park()
  for _ in 0..501 { park.move_by_hand("a0", "a0") }
  expect park.send("SENSORS 1") == "ERR forgotten"
  expect park.send("SENSORS 2").starts_with("OK 1000\n3 lifted red-chariot-1 a0\n")
  expect park.send("SENSORS") == park.send("SENSORS 2")
  expect park.send("SENSORS 1001") == "OK 1\n1002 placed red-chariot-1 a0"
}
