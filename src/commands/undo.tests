// What UNDO takes back.
import ../park { Park, cannon_centered, horse_removed, horse_taken, opening, soldiers_advanced }

test "a capture by hand is taken back, and the magnet's work isn't reported" {
  var park = Park()
  park.send_all(["LIFT b9", "LIFT b2", "PLACE red-cannon-1 b9", "PLACE black-horse-1 z9"])
  expect park.send("UNDO") == "OK 1"
  expect park.send("GAME 1") == "OK 1\n2 order undo {opening}"
  expect park.send("UNDO") == "ERR busy"

  park.finish()
  expect park.send("POSITION") == "OK {opening}"
  expect park.send("SENSORS").starts_with("OK 4\n")
  expect park.send("UNDO") == "ERR nothing"
}

test "a removal and the capture that completes it are taken back together" {
  var park = Park()
  park.send_all(["LIFT b9", "PLACE black-horse-1 z9", "LIFT b2", "PLACE red-cannon-1 b9", "UNDO"])
  park.expect_record([
    "1 hand remove b9 {horse_removed}",
    "2 hand capture b2 b9 {horse_taken}",
    "3 order undo {opening}",
  ])
  park.finish()
  expect park.send("UNDO") == "ERR nothing"
}

test "a removal isn't completed once an undo has come between" {
  var park = Park()
  park.move_by_hand("b9", "z9")
  park.move_by_hand("a0", "a1")
  park.play("UNDO")
  park.move_by_hand("b2", "b9")
  park.play("UNDO")
  expect park.send("GAME 3")
    == "OK 2\n4 hand move b2 b9 {horse_taken}\n5 order undo {horse_removed}"
}

test "each undo goes further back" {
  var park = Park()
  generals = "4k4/9/9/9/9/9/9/9/9/4K4"
  for line in ["MOVE h2 e2", "MOVE h9 g7", "UNDO", "SETUP {generals}", "UNDO", "UNDO"] {
    park.play(line)
    park.expect_last_entry_on_board()
  }

  expect park.send("UNDO") == "ERR nothing"
  expect park.send("GAME 2").lines() == [
    "OK 4",
    "3 order undo {cannon_centered}",
    "4 order setup {generals}",
    "5 order undo {cannon_centered}",
    "6 order undo {opening}",
  ]
}

test "an undo is planned as a SETUP is, even while a piece is in a hand" {
  var park = Park()
  tied = "9/9/9/9/3P5/9/5P3/9/9/4K4"
  for line in ["SETUP {tied}", "SETUP 9/9/9/9/9/4P4/9/9/9/4K4"] { park.play(line) }
  park.send_all(["LIFT e0"])

  var other = copy park
  expect park.send("UNDO") == other.send("SETUP {tied}")
  for line in ["POLL", "PLACE red-general-1 e1", "POLL", "PLAN"] {
    expect park.send(line) == other.send(line)
  }
}

test "an entry that's no longer kept can't be taken back" {
  var park = Park()
  park.shuffle_chariot(each(1_000, 1_001, 2_500))
  park.undo_times(500)
  listed = park.send("GAME")
  for _ in 0..2 { expect park.send("UNDO") == "ERR forgotten" }
  expect park.send("AT 0 UNDO") == "ERR stale"
  expect park.send("GAME") == listed
}

test "a forgotten entry is still there to take back, after all that followed it has been" {
  var park = Park()
  park.move_by_hand("i0", "i1")
  for _ in 0..500 {
    park.shuffle_chariot(1)
    park.play("UNDO")
  }

  expect park.send("UNDO") == "ERR forgotten"
}

test "there's nothing to take back, if all that's forgotten was taken back" {
  var park = Park()
  for _ in 0..600 {
    park.shuffle_chariot(1)
    park.play("UNDO")
  }

  expect park.send("UNDO") == "ERR nothing"
}

test "the oldest entry that's kept can be taken back, but not a capture without its removal" {
  var park = Park()
  is_paired = each(false, true)
  park.move_by_hand("b9", "z9")
  park.move_by_hand("b2", if is_paired { "b9" } else { "b3" })

  // These 999 entries make the second one the oldest.
  park.move_by_hand("h9", "z8")
  park.move_by_hand("h2", "h9")
  park.shuffle_chariot(498)
  park.undo_times(499)
  expect park.send("GAME").starts_with("OK 1000\n2 hand ")

  if not is_paired {
    park.play("UNDO")
    expect park.send("POSITION") == "OK {horse_removed}"
  }

  expect park.send("UNDO") == "ERR forgotten"
}

// ## After a STOP

test "UNDO doesn't play a stopped move, though a hand came before the STOP" {
  var park = Park()
  park.send_all(each(["LIFT e6", "MOVE b2 b9"], ["MOVE h2 e2", "LIFT e6"]))
  park.send_all(["PLACE black-soldier-3 e5", "STOP"])
  expect park.send("UNDO") == "OK 2"
  expect park.send("GAME 3") == "OK 1\n4 order undo {opening}"
  expect park.send("PLAN") == "OK 1\ncarry black-soldier-3 160,200 160,240"
  park.finish()
  expect park.send("POSITION") == "OK {opening}"
  expect park.changes().is_empty()
  expect park.send("UNDO") == "ERR nothing"
}

test "a hand after the stop is taken back first, and those before it go with the order" {
  var park = Park()
  park.play("MOVE h2 e2")
  park.send_all(["MOVE b7 b0"])
  park.move_by_hand("a3", "a4")
  park.move_by_hand("i3", "i4")
  park.send_all(["STOP"])
  park.move_by_hand("a6", "a5")
  park.undo_times(3)
  expect park.story()[4..6] == ["order stop", "hand move a6 a5"]
  expect park.send("GAME 6").lines() == [
    "OK 3",
    "7 order undo rnbakabnr/9/1c5c1/p1p1p1p1p/9/P7P/2P1P1P2/1C2C4/9/RNBAKABNR",
    "8 order undo {cannon_centered}",
    "9 order undo {opening}",
  ]
  expect park.send("UNDO") == "ERR nothing"
}

test "a capture by hand inside a stopped order goes with the order" {
  var park = Park()
  park.send_all(["MOVE h2 e2"])
  park.move_by_hand("b9", "z9")
  park.move_by_hand("b2", "b9")
  park.send_all(["STOP"])
  expect park.story() == ["order move h2 e2", "hand remove b9", "hand capture b2 b9", "order stop"]
  expect park.send("UNDO") == "OK 2"
  expect park.send("GAME 4") == "OK 1\n5 order undo {opening}"
  park.finish()
  expect park.send("UNDO") == "ERR nothing"
}

test "a removal isn't completed once a stop has come between" {
  var park = Park()
  park.send_all(["MOVE h2 e2"])
  park.move_by_hand("b9", "z9")
  park.send_all(["STOP"])
  park.move_by_hand("b2", "b9")
  expect park.story() == ["order move h2 e2", "hand remove b9", "order stop", "hand move b2 b9"]
  park.finish()
  park.undo_times(2)
  expect park.send("GAME 4") == "OK 2\n5 order undo {horse_removed}\n6 order undo {opening}"
  expect park.send("UNDO") == "ERR nothing"
}

test "a hand is taken back by itself if the STOP came too late to make an entry" {
  var park = Park()
  park.send_all(["MOVE h2 e2"])
  park.wait_for("red-cannon-2 g2 240,80")
  park.move_by_hand("h9", "g7")
  park.play("STOP")
  park.play("UNDO")
  expect park.send("GAME 2") == "OK 1\n3 order undo {cannon_centered}"
}

test "a hand is taken back by itself if the stopped order made no entry" {
  var park = Park()
  park.play("MOVE b2 b9")
  park.move_by_hand("e6", "e5")
  park.send_all([each("MOVE z9 z0", "SETUP {park.board.record.position.fen()}")])
  park.move_by_hand("z9", "i4")
  park.send_all(["STOP"])
  expect park.story() == ["order capture b2 b9", "hand move e6 e5", "order stop"]
  park.play("UNDO")
  expect park.send("GAME 3") == "OK 1\n4 order undo {horse_taken}"
}

test "a stopped order is only taken back while its own entry is kept, and never in part" {
  var park = Park()
  park.send_all(["MOVE h2 e2"])
  hands = each(998, 999, 1_000, 1_001, 2_500)
  park.shuffle_chariot(hands)
  park.send_all(["STOP"])
  if hands == 998 {
    park.play("UNDO")
    expect park.changes().is_empty()
  }

  expect park.send("UNDO") == if hands == 998 { "ERR nothing" } else { "ERR forgotten" }
}

test "an UNDO that's called off has taken nothing back" {
  var park = Park()
  for line in ["MOVE h2 e2", "MOVE h9 g7"] { park.play(line) }
  for line in ["UNDO", "STOP"] { expect park.send(line) == "OK 3" }
  for number in 4..=5 {
    expect park.send("UNDO") == "OK {number}"
    park.finish()
  }

  expect park.send("GAME 2").lines() == [
    "OK 4",
    "3 order undo {cannon_centered}",
    "4 order stop rnbakab1r/9/1c4nc1/p1p1p1p1p/9/9/P1P1P1P1P/1C2C4/9/RNBAKABNR",
    "5 order undo {cannon_centered}",
    "6 order undo {opening}",
  ]
}

test "an UNDO that's stopped partway can be given again, and one that's stopped too late is done" {
  var park = Park()
  park.play("SETUP {soldiers_advanced}")
  park.send_all(["UNDO"])
  park.wait_for("red-soldier-3 between 160,140")
  expect park.send("STOP") == "OK 2"
  expect park.send("GAME 2")
    == "OK 1\n3 order stop rnbakabnr/9/1c5c1/p1p1p1p1p/9/P8/2P1P1P1P/1C5C1/9/RNBAKABNR"
  park.expect_last_entry_on_board()
  expect park.send("UNDO") == "OK 3"
  expect park.send("GAME 3") == "OK 1\n4 order undo {opening}"
  park.expect_last_entry_on_board()
  expect park.send("UNDO") == "ERR nothing"

  park.play("MOVE h2 e2")
  park.send_all(["UNDO"])
  park.wait_for("red-cannon-2 g2 240,80")
  park.play("STOP")
  expect park.story()[4..] == ["order move h2 e2", "order undo"]
  expect park.send("UNDO") == "ERR nothing"
}

test "entries that are taken back together stay together when their UNDO is called off" {
  var park = Park()
  park.send_all(
    each(
      ["LIFT b9", "PLACE black-horse-1 z9", "LIFT b2", "PLACE red-cannon-1 b9"],
      ["LIFT e6", "MOVE b2 b9", "PLACE black-soldier-3 e5", "STOP"],
    )
  )
  for _ in 0..3 { park.send_all(["UNDO", "STOP"]) }
  park.play("UNDO")
  expect park.changes().is_empty()
  expect park.send("UNDO") == "ERR nothing"
}

test "an UNDO that's called off doesn't keep its entry from being forgotten" {
  var park = Park()
  park.play("MOVE h2 e2")
  times = each(499, 500)
  for _ in 0..times { park.send_all(["UNDO", "STOP"]) }
  expect park.send("UNDO") == if times == 499 { "OK 501" } else { "ERR forgotten" }
}

test "stopping a later order that made no entry doesn't call off a finished UNDO" {
  var park = Park()
  for line in ["MOVE h2 e2", "UNDO"] { park.play(line) }
  park.send_all(["LIFT e6", "SETUP {opening}", "PLACE black-soldier-3 e5", "STOP"])
  expect park.story() == ["order move h2 e2", "order undo", "order stop"]
  expect park.send("UNDO") == "ERR nothing"
}
