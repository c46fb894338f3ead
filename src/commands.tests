// Which requests are refused, and why. What the others do is tested in commands/, by subject.
import ./park { Park, opening }

test "a refused request is told why" {
  var park = Park()
  for (line, refusal) in [
    ("", "unknown"),
    ("move a0 a1", "unknown"),
    ("MOVE a0", "args"),
    ("MOVE a0 j1", "bad"),
    ("MOVE a0 a0", "same"),
    ("MOVE a1 a2", "empty"),
    ("LIFT a1", "empty"),
    ("LIFT red-general-2", "bad"),
    ("PLACE a0 a1", "bad"),
    ("PLACE red-general-1 e1", "not_lifted"),
    ("SENSORS -1", "bad"),
    ("SENSORS 99999999999999999999", "bad"),
    ("SENSORS 1", "ahead"),
    ("GAME 0 0", "args"),
    ("GAME -1", "bad"),
    ("GAME 1", "ahead"),
    ("UNDO 1", "args"),
    ("UNDO", "nothing"),
    ("SETUP", "args"),
    ("SETUP 9/9/9/9/9/9/9/9/9", "bad"),
    ("SETUP 9/9/9/9/9/9/9/9/9/9/9", "bad"),
    ("SETUP 9/9/9/9/9/9/9/9/9/8", "bad"),
    ("SETUP 9/9/9/9/9/9/9/9/9/9K", "bad"),
    ("SETUP 9/9/9/9/9/9/9/9/9/K9", "bad"),
    ("SETUP 9/9/9/9/9/9/9/9/9/09", "bad"),
    ("SETUP 9/9/9/9/9/9/9/9/9/Q8", "bad"),
    ("SETUP K8/9/9/9/9/9/9/9/9/K8", "too_many"),
    ("SETUP pppppp3/9/9/9/9/9/9/9/9/9", "too_many"),
  ] {
    expect park.send(line) == "ERR {refusal}"
  }
}

// ## Ordering only on the position that you saw

test "an order is only taken after the entry that its caller saw" {
  var park = Park()
  park.send_all(["LIFT e6", "PLACE black-soldier-3 e5"])
  for (line, reply) in [
    ("AT 0 MOVE e3 e4", "ERR stale"),
    ("AT 2 MOVE e3 e4", "ERR stale"),
    ("AT 1 MOVE e3 e4", "OK 1"),
    ("AT 1 UNDO", "ERR stale"),
    ("AT 2 UNDO", "ERR busy"),
    ("AT 2", "ERR args"),
    ("AT 0 MOVE e3", "ERR args"),
    ("AT 2 POLL", "ERR bad"),
    ("AT two UNDO", "ERR bad"),
    ("AT 0 MOVE e3 j4", "ERR bad"),
  ] {
    expect (line, park.send(line)) == (line, reply)
  }

  expect park.story() == ["hand move e6 e5", "order move e3 e4"]
  for line in ["AT 2 UNDO", "AT 3 SETUP {opening} w - - 0 1"] {
    park.finish()
    park.send_all([line])
  }

  expect park.send("GAME 3") == "OK 1\n4 order setup {opening}"
}

test "stale comes after a malformed order, and before the other refusals" {
  var park = Park()
  for (line, refusal) in [
    ("AT", "args"),
    ("AT UNDO", "args"),
    ("AT 1 UNDO now", "args"),
    ("AT 1 SETUP", "args"),
    ("AT -1 UNDO", "bad"),
    ("AT 99999999999999999999 UNDO", "bad"),
    ("AT two MOVE e3", "bad"),
    ("AT MOVE e3 e4", "bad"),
    ("AT 0 HELLO", "bad"),
    ("AT 0 LIFT a0", "bad"),
    ("AT 0 AT 0 UNDO", "bad"),
    ("AT 1 SETUP 9", "bad"),
    ("AT 1 SETUP KK7/9/9/9/9/9/9/9/9/9", "too_many"),
    ("AT 1 SETUP {opening}", "stale"),
    ("AT 1 MOVE a0 a0", "stale"),
    ("AT 0 MOVE a0 a0", "same"),
    ("AT 1 MOVE a1 a2", "stale"),
    ("AT 0 MOVE a1 a2", "empty"),
    ("AT 1 UNDO", "stale"),
    ("AT 0 UNDO", "nothing"),
  ] {
    expect (line, park.send(line)) == (line, "ERR {refusal}")
  }
}
