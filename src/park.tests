// A board that tests send requests to, with a clock that they move.
import ./board { Board }
import ./commands
import ./protocol

pub const opening = "rnbakabnr/9/1c5c1/p1p1p1p1p/9/9/P1P1P1P1P/1C5C1/9/RNBAKABNR"

// The opening after h2 goes to e2, after b9 is removed, and after b2 takes b9.
pub const cannon_centered = "rnbakabnr/9/1c5c1/p1p1p1p1p/9/9/P1P1P1P1P/1C2C4/9/RNBAKABNR"
pub const horse_removed = "r1bakabnr/9/1c5c1/p1p1p1p1p/9/9/P1P1P1P1P/1C5C1/9/RNBAKABNR"
pub const horse_taken = "rCbakabnr/9/1c5c1/p1p1p1p1p/9/9/P1P1P1P1P/7C1/9/RNBAKABNR"

// The opening with Red's soldiers on a4, e4 and i4.
pub const soldiers_advanced = "rnbakabnr/9/1c5c1/p1p1p1p1p/9/P3P3P/2P3P2/1C5C1/9/RNBAKABNR"

pub data Park { board: Board, time: MonotonicTime }

// By default, the magnet makes a step each millisecond.
pub fn Park.new(speed: board.Speed = 1_000) -> Park {
  Park { board: Board(speed), time: Clock.monotonic() }
}

// ## Requests

// Handles a request as talk.stet does. A refused request's draft is discarded.
pub fn Park.send(edit self, line: Str) -> Text {
  var draft = @board
  reply = commands.run(edit draft, protocol.parse(line), @time) catch e { return "ERR {e.name}" }
  @board = draft
  reply
}

pub fn Park.send_all(edit self, lines: [Str]) {
  for line in lines { expect (line, @send(line).starts_with("OK")) == (line, true) }
}

// Sends an order, and waits until it has been carried out.
pub fn Park.play(edit self, line: Str) {
  @send_all([line])
  @finish()
}

pub fn Park.undo_times(edit self, times: Int) {
  for _ in 0..times { @play("UNDO") }
}

pub fn Park.move_by_hand(edit self, from: Str, to: Str) {
  reply = @send("LIFT {from}")
  expect @send("PLACE {reply.trim_prefix("OK ")} {to}") == "OK"
}

// A hand takes the a0 chariot to a1, back to a0, and so on.
pub fn Park.shuffle_chariot(edit self, times: Int) {
  for turn in 0..times {
    @move_by_hand("red-chariot-1", if turn % 2 == 0 { "a1" } else { "a0" })
  }
}

// ## Waiting

pub fn Park.finish(edit self) {
  @time += 10m
  expect @send("POLL").starts_with("OK idle")
}

// Waits until PIECES has this line.
pub fn Park.wait_for(edit self, line: Str) {
  while not @send("PIECES").lines().has(line) {
    expect not @send("POLL").starts_with("OK idle")
    @time += 1ms
  }
}

// ## Looking

// Returns the pieces that aren't where they began, each with its spot.
pub fn Park.changes(edit self) -> List<Text> {
  var fresh = Park()
  (before, now) = (fresh.send("PIECES"), @send("PIECES"))
  now.lines().filter(line => not before.lines().has(line)).map(line => "{line.cut_last(' ').0}")
}

// Returns the entries without their numbers and positions.
pub fn Park.story(edit self) -> List<Text> {
  @send("GAME").lines()[1..].map(line => "{line.cut_last(' ').0.cut(' ').1 else ""}")
}

pub fn Park.expect_record(edit self, entries: [Str]) {
  expect @send("GAME") == "OK {entries.size}" + entries.map(entry => "\n{entry}").join("")
}

pub fn Park.expect_last_entry_on_board(edit self) {
  @finish()
  expect @send("POSITION").cut_last(' ').1 == @send("GAME").cut_last(' ').1
}
