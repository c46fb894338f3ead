// These tests run the real main on a simulated network and clock, so a wait takes no time and a
// race can be repeated.
import tasks
import server/scenarios { checkpoint, close, send_sigterm, wait, write_bytes }
import ./park { horse_taken }

with scenarios

// A step takes 250 ms here, so the few milliseconds of network delay don't change what a poll
// shows.
fn with_server(scenario: fn()) {
  scenarios.run(main, settings: ["--listen", "127.0.0.1:8090", "--speed", "4"], scenario)
}

// Sends a request on the named connection, which stays open, and returns the reply. That takes
// a little over 100 ms of simulated time.
fn send(connection: Str, request: Str) -> Text {
  write_bytes(connection, "{request}\n", 1s).bytes().utf8_lossy().trim_end()
}

test "the board starts in the opening position" {
  with_server(() => {
    reply = send("park", "PIECES")
    lines = reply.lines()
    expect lines.size == 33 and lines[0] == "OK 32"
    expect lines.has("red-general-1 e0 160,0")
    expect lines.has("red-soldier-5 i3 320,120")
    expect lines.has("black-cannon-2 h7 280,280")
  })
}

test "README.md's example runs as shown" {
  scenarios.run(main, settings: ["--listen", "127.0.0.1:8090"], () => {
    expect send("you", "MOVE b2 b9") == "OK 1"
    wait(10s)
    expect send("you", "POLL") == "OK idle order=1 steps=1360/1360 magnet=40,360"
    expect send("you", "POSITION") == "OK {horse_taken}"
    expect send("you", "LIFT e6") == "OK black-soldier-3"
    expect send("you", "PLACE black-soldier-3 e5") == "OK"
    expect send("you", "GAME").lines() == [
      "OK 2",
      "1 order capture b2 b9 {horse_taken}",
      "2 hand move e6 e5 rCbakabnr/9/1c5c1/p1p3p1p/4p4/9/P1P1P1P1P/7C1/9/RNBAKABNR",
    ]
    expect send("you", "UNDO") == "OK 2"
  })
}

test "a friend's move appears on the board, and polls show it on its way" {
  with_server(() => {
    expect send("friend", "MOVE h2 e2") == "OK 1"
    wait(5s)
    expect send("park", "POLL") == "OK moving order=1 steps=20/400 magnet=20,20 seek=red-cannon-2"
    wait(95s)
    expect send("park", "POLL") == "OK idle order=1 steps=400/400 magnet=160,80"
    expect send("park", "PIECES").lines().has("red-cannon-2 e2 160,80")
  })
}

test "of several moves that arrive at once, one is carried out" {
  with_server(() => {
    moves = ["MOVE a0 a1", "MOVE a0 a2", "MOVE a3 a1"]
    replies = simulate(only: [], () => tasks.map(moves, move => send(move, move)))
    expect replies.sorted() == ["ERR busy", "ERR busy", "OK 1"]
  })
}

test "of several orders after the same entry, one is taken, and the others are stale" {
  with_server(() => {
    for line in ["LIFT e6", "PLACE black-soldier-3 e5"] { _ = send("park", line) }
    orders = ["MOVE a0 a1", "UNDO", "SETUP 9/9/9/9/9/9/9/9/9/9"]
    replies = simulate(only: [], () => tasks.map(orders, order => send(order, "AT 1 {order}")))
    expect replies.sorted() == ["ERR stale", "ERR stale", "OK 1"]
    expect send("park", "GAME 1").starts_with("OK 1\n2 order ")
  })
}

test "an order that races a hand is either listed first or stale" {
  with_server(() => {
    _ = send("park", "LIFT e6")
    (reply, _) = simulate(
      only: [],
      () => tasks.all(
        () => send("friend", "AT 0 MOVE e3 e4"),
        () => send("park", "PLACE black-soldier-3 e5"),
      ),
    )
    listed = send("friend", "GAME")
    expect (reply == "OK 1" and listed.starts_with("OK 2\n1 order move e3 e4 "))
      or (reply == "ERR stale" and listed.starts_with("OK 1\n1 hand move e6 e5 "))
  })
}

test "several callers stop one order at once, and it's recorded once" {
  with_server(() => {
    expect send("friend", "MOVE b2 b9") == "OK 1"
    wait(100s)
    replies = simulate(only: [], () => tasks.map_index(3, i => send("player-{i}", "STOP")))
    expect replies == ["OK 1", "OK 1", "OK 1"]
    expect send("park", "GAME 1").starts_with("OK 1\n2 order stop r1bakabnr/")
  })
}

test "a STOP that races a hand either comes first or is refused" {
  with_server(() => {
    expect send("friend", "MOVE h2 e2") == "OK 1"
    (reply, _) = simulate(
      only: [],
      () => tasks.all(() => send("friend", "STOP"), () => send("park", "LIFT a0")),
    )
    poll = send("friend", "POLL")
    expect (reply == "OK 1" and poll.starts_with("OK idle"))
      or (reply == "ERR lifted" and poll.starts_with("OK paused"))
  })
}

test "of several hands that reach for one piece, one gets it" {
  with_server(() => {
    replies = simulate(only: [], () => tasks.map_index(3, i => send("hand-{i}", "LIFT a0")))
    expect replies.sorted() == ["ERR empty", "ERR empty", "OK red-chariot-1"]
    expect send("friend", "SENSORS") == "OK 1\n1 lifted red-chariot-1 a0"
  })
}

test "a hand and a move may come in any order, and a piece outlasts its hand's connection" {
  with_server(() => {
    replies = simulate(
      only: [],
      () => tasks.all(() => send("friend", "MOVE a0 a1"), () => send("hand", "LIFT a0")),
    )
    expect replies == ("OK 1", "OK red-chariot-1")

    close("hand")
    wait(1m)
    expect send("friend", "POLL").starts_with("OK paused order=1")
    expect send("other hand", "PLACE red-chariot-1 a2") == "OK"
    wait(1m)
    expect send("friend", "PIECES").lines().has("red-chariot-1 a1 0,40")
  })
}

test "a line that isn't a command closes the connection, and the lines after it aren't run" {
  with_server(() => {
    expect send("stranger", "PIECES please") == "ERR args"
    expect send("stranger", "SETUP x moves") == "ERR args"
    expect send("stranger", "AT 0 HELLO") == "ERR bad"
    reply = write_bytes("stranger", "HELLO\nPIECES\n", 1s)
    expect reply.bytes() == "ERR unknown\n"
    expect reply.is_closed()
    expect send("talker", "x".repeat(2_000)) == "ERR too_long"
  })
}

test "a line may have a carriage return, and spaces around it up to 1,024 bytes" {
  with_server(() => {
    for line in ["POLL\r", "  POLL  ", "POLL".pad_end(1_024)] {
      expect send("park", line) == "OK idle order=0 steps=0/0 magnet=0,0"
    }

    expect send("park", "POLL".pad_end(1_025)) == "ERR too_long"
  })
}

test "a last line with no newline is ignored" {
  with_server(() => {
    expect write_bytes("friend", "MOVE h2 e2", 1s).bytes().is_empty()
    close("friend")
    wait(1s)
    expect send("park", "GAME") == "OK 0"
  })
}

test "a shutdown doesn't wait for an idle client" {
  with_server(() => {
    expect send("park", "PIECES").starts_with("OK")
    since = checkpoint()
    send_sigterm()
    expect since.exit_codes() == [0]
    expect checkpoint().at - since.at < 1000
  })
}
