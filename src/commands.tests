// A board whose magnet makes a step each millisecond, and a clock that the test moves.
type Park { board: Board = Board(1_000), time: MonotonicTime }

fn Park.new() -> Park { Park { time: Clock.monotonic() } }

// Handles a request as talk.stet does. A refused request's draft is discarded.
fn Park.send(edit self, line: Str) -> Text {
  var draft = @board
  reply = run(edit draft, protocol.parse(line), @time) catch e { return "ERR {e.name}" }
  @board = draft
  reply
}

// Sends an order, and waits until it has been carried out.
fn Park.play(edit self, line: Str) {
  expect @send(line).starts_with("OK")
  @finish()
}

fn Park.finish(edit self) {
  @time += 10m
  expect @send("POLL").starts_with("OK idle")
}

// Returns the pieces that aren't where they began, each with its spot.
fn Park.changes(edit self) -> List<Text> {
  var fresh = Park()
  (opening, now) = (fresh.send("PIECES"), @send("PIECES"))
  now.lines().filter(line => not opening.lines().has(line)).map(line => "{line.cut_last(' ').0}")
}

test "a refused request is told why" {
  var park = Park()
  for (line, refusal) in [
    ("", "unknown"),
    ("move a0 a1", "unknown"),
    ("MOVE a0", "args"),
    ("MOVE a0 j1", "bad"),
    ("MOVE a0 a0", "same"),
    ("MOVE a1 a2", "empty"),
  ] {
    expect park.send(line) == "ERR {refusal}"
  }
}

test "polls follow the magnet" {
  var park = Park()
  expect park.send("POLL") == "OK idle order=0 steps=0/0 magnet=0,0"
  expect park.send("MOVE a3 a4") == "OK 1"
  expect park.send("PLAN") == "OK 1\ncarry red-soldier-1 0,120 0,160"

  park.time += 119ms
  expect park.send("POLL") == "OK moving order=1 steps=119/160 magnet=0,119 seek=red-soldier-1"
  park.time += 40ms
  expect park.send("POLL") == "OK moving order=1 steps=159/160 magnet=0,159 carry=red-soldier-1"
  expect park.send("PIECES").lines().has("red-soldier-1 between 0,159")
  expect park.send("MOVE a6 a5") == "ERR busy"

  park.time += 1ms
  expect park.send("POLL") == "OK idle order=1 steps=160/160 magnet=0,160"
  expect park.send("PLAN") == "OK 0"
}

test "time that the magnet spent idle isn't credited to the next move" {
  var park = Park()
  park.play("MOVE a3 a4")
  park.time += 1h
  expect park.send("MOVE a4 a5") == "OK 2"
  expect park.send("POLL").starts_with("OK moving order=2 steps=0/40")
}

test "a capture is parked on its own side, and can be brought back" {
  var park = Park()
  park.play("MOVE b2 b9")
  expect park.changes() == ["red-cannon-1 b9", "black-horse-1 z9"]
  park.play("MOVE a9 b9")
  expect park.changes() == ["red-cannon-1 w9", "black-horse-1 z9", "black-chariot-1 b9"]

  for line in ["MOVE b9 a9", "MOVE z9 b9", "MOVE w9 b2"] { park.play(line) }
  expect park.changes().is_empty()
}

test "a piece that's sent to a taken slot moves its occupant to another" {
  var park = Park()
  for line in ["MOVE a0 w0", "MOVE b0 w0"] { park.play(line) }
  expect park.changes() == ["red-horse-1 w0", "red-chariot-1 w1"]
}

test "there's room to park every piece, whatever the rules of the game say" {
  var park = Park()
  for piece in 1..pieces.piece_count {
    park.play("MOVE {pieces.opening[piece - 1]} {pieces.opening[piece]}")
  }

  expect park.board.homes.count(home => home.is_slot()) == 31
}
