// Where STOP leaves the pieces. What UNDO then takes back is in undo.tests.
import ../park { Park, cannon_centered, horse_removed, opening, soldiers_advanced }

test "an order that's stopped in time moves nothing, and is still there to take back" {
  var park = Park()
  park.send_all(["MOVE h2 e2"])
  park.time += 100ms
  expect park.send("POLL").ends_with("seek=red-cannon-2")
  expect park.send("STOP") == "OK 1"
  expect park.send("POLL") == "OK idle order=1 steps=100/100 magnet=100,80"
  expect park.send("PLAN") == "OK 0"
  expect park.send("POSITION") == "OK {opening}"
  expect park.send("UNDO") == "OK 2"
  expect park.send("UNDO") == "ERR nothing"
  park.expect_record([
    "1 order move h2 e2 {cannon_centered}",
    "2 order stop {opening}",
    "3 order undo {opening}",
  ])
}

test "a piece that's passing over a point goes on" {
  var park = Park()
  park.send_all(["MOVE h2 e2"])
  park.wait_for("red-cannon-2 g2 240,80")
  expect park.send("STOP") == "OK 1"
  park.time += 79ms
  expect park.send("POLL") == "OK moving order=1 steps=399/400 magnet=161,80 carry=red-cannon-2"
  park.finish()
  expect park.changes() == ["red-cannon-2 e2"]
  park.expect_record(["1 order move h2 e2 {cannon_centered}"])
}

fn Park.stop_half_a_capture(edit self) {
  @send_all(["MOVE b2 b9"])
  @wait_for("black-horse-1 between 100,320")
  expect @send("STOP") == "OK 1"
  expect @send("GAME 1") == "OK 1\n2 order stop {horse_removed}"
}

test "half a capture is finished, and taken back" {
  var park = Park()
  park.stop_half_a_capture()
  plan = park.send("PLAN")
  expect plan != "OK 0" and plan.lines()[1..].all(it => it.starts_with("carry black-horse-1 "))
  park.finish()
  expect park.changes() == ["black-horse-1 z9"]

  expect park.send("UNDO") == "OK 2"
  expect park.send("GAME 2") == "OK 1\n3 order undo {opening}"
  park.finish()
  expect park.changes().is_empty()
}

test "part of a position is left on the board, and a second STOP changes nothing" {
  var park = Park()
  park.send_all(["SETUP {soldiers_advanced}"])
  park.wait_for("red-soldier-3 between 160,140")
  for _ in 0..2 {
    expect park.send("STOP") == "OK 1"
    expect park.send("POLL") == "OK moving order=1 steps=340/360 magnet=160,140 carry=red-soldier-3"
  }

  expect park.send("MOVE a0 a1") == "ERR busy"
  expect park.send("GAME 1")
    == "OK 1\n2 order stop rnbakabnr/9/1c5c1/p1p1p1p1p/9/P3P4/2P3P1P/1C5C1/9/RNBAKABNR"
  park.expect_last_entry_on_board()
}

test "a hand during the last trip is recorded" {
  var park = Park()
  park.stop_half_a_capture()
  park.send_all(["LIFT e6", "PLACE black-soldier-3 e5"])
  expect park.send("GAME 2")
    == "OK 1\n3 hand move e6 e5 r1bakabnr/9/1c5c1/p1p3p1p/4p4/9/P1P1P1P1P/1C5C1/9/RNBAKABNR"
  expect park.send("POLL").starts_with("OK paused order=1")
  park.expect_last_entry_on_board()
  expect park.changes() == ["black-horse-1 z9", "black-soldier-3 e5"]
}

test "STOP is refused with no order, and then while a piece is in a hand" {
  var park = Park()
  for (line, reply) in [
    ("STOP", "ERR idle"),
    ("STOP 1", "ERR args"),
    ("AT 0 STOP", "ERR bad"),
    ("LIFT a0", "OK red-chariot-1"),
    ("STOP", "ERR idle"),
    ("MOVE h2 e2", "OK 1"),
    ("STOP", "ERR lifted"),
    ("GAME", "OK 1\n1 order move h2 e2 {cannon_centered}"),
    ("PLACE red-chariot-1 a0", "OK"),
    ("STOP", "OK 1"),
    ("GAME 1", "OK 1\n2 order stop {opening}"),
    ("POLL", "OK idle order=1 steps=0/0 magnet=0,0"),
    ("STOP", "ERR idle"),
  ] {
    expect (line, park.send(line)) == (line, reply)
  }

  park.finish()
  expect park.changes().is_empty()
}

// ## When a hand disturbs the order

test "a piece is on its way from its first step, even across a pause" {
  var park = Park()
  park.send_all(["MOVE h2 e2"])
  dragged = each(0, 1, 19, 20, 40, 41, 119)
  park.time += 280ms + 1ms * dragged
  if each(false, true) { park.move_by_hand("a0", "a0") }
  expect park.send("STOP") == "OK 1"
  expect park.send("POLL").starts_with("OK idle") == (dragged == 0)
  park.expect_last_entry_on_board()
  expect park.changes().join("") == if dragged == 0 { "" } else { "red-cannon-2 e2" }
}

test "a piece that a hand has set down is no longer on its way" {
  var park = Park()
  park.send_all(["MOVE h2 e2"])
  park.wait_for("red-cannon-2 g2 240,80")
  park.move_by_hand("g2", "g2")
  expect park.send("STOP") == "OK 1"
  expect park.send("POLL").starts_with("OK idle")
  expect park.story() == ["order move h2 e2", "order stop"]
  park.expect_last_entry_on_board()
  expect park.changes() == ["red-cannon-2 g2"]
}

test "a piece whose destination a hand has taken stays where it was to wait" {
  var park = Park()
  park.send_all(["MOVE h2 e2"])
  (center, plan) =
    each(("g2 240,80", "OK 0"), ("between 230,80", "OK 1\nrestore red-cannon-2 230,80 240,80"))
  park.wait_for("red-cannon-2 {center}")
  park.move_by_hand("e3", "e2")
  expect park.send("STOP") == "OK 1"
  expect park.send("PLAN") == plan
  expect park.send("POLL").starts_with("OK idle") == (plan == "OK 0")
  park.expect_last_entry_on_board()
  expect park.changes() == ["red-cannon-2 g2", "red-soldier-3 e2"]
}

test "the last trip is a MOVE toward hands, and a second STOP doesn't cut it short" {
  var park = Park()
  park.send_all(["SETUP {soldiers_advanced}"])
  park.wait_for("red-soldier-3 between 160,140")
  park.send_all(["STOP", "LIFT red-soldier-3"])
  expect park.send("STOP") == "ERR lifted"
  park.send_all(["PLACE red-soldier-3 e2"])
  park.move_by_hand("e6", "e4")
  park.move_by_hand("a4", "a5")

  plan = park.send("PLAN")
  expect park.send("STOP") == "OK 1"
  expect park.send("PLAN") == plan
  expect park.story() == ["order setup", "order stop", "hand remove e6", "hand move a4 a5"]
  park.expect_last_entry_on_board()
  expect park.changes() == ["red-soldier-1 a5", "red-soldier-3 e4", "black-soldier-3 z4"]
}

test "nudged pieces go back, though a hand has taken away the piece that was on its way" {
  var park = Park()
  park.play("SETUP 9/9/9/9/9/pppppPPPP/4K4/9/9/9")
  park.send_all(["MOVE e3 f5"])
  park.wait_for("red-general-1 between 180,160")
  park.move_by_hand("red-general-1", "e0")
  for _ in 0..2 { expect park.send("STOP") == "OK 2" }
  expect park.send("PLAN").lines().map(it => it.cut(' ').0) == ["OK", "restore", "restore"]
  expect park.send("UNDO") == "ERR busy"

  // The order is no longer about the general.
  park.move_by_hand("e0", "e1")
  expect park.story() == ["order setup", "order move e3 f5", "order stop", "hand move e0 e1"]
  park.expect_last_entry_on_board()
  expect park.send("POSITION") == "OK 9/9/9/9/9/pppppPPPP/9/9/4K4/9"
  expect not park.send("PIECES").contains("between")
}
