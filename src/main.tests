// These tests run the real main on a simulated network and clock, so a wait takes no time and a
// race can be repeated.
import server/scenarios { checkpoint, send_sigterm, write_bytes }

with scenarios

fn with_server(scenario: fn()) {
  scenarios.run(main, settings: ["--listen", "127.0.0.1:8090"], scenario)
}

// Sends a request on the named connection, which stays open, and returns the reply. That takes
// 100 ms of simulated time.
fn send(connection: Str, request: Str) -> Text {
  write_bytes(connection, "{request}\n", 1s).bytes().utf8_lossy().trim_end()
}

test "the board starts in the opening position" {
  with_server(() => {
    reply = send("park", "PIECES")
    lines = reply.lines()
    expect lines.size == 33 and lines[0] == "OK 32"
    expect lines.has("red-general-1 e0 160,0")
    expect lines.has("red-soldier-5 i3 320,120")
    expect lines.has("black-cannon-2 h7 280,280")
  })
}

test "a line that isn't a command closes the connection, and the lines after it aren't run" {
  with_server(() => {
    expect send("stranger", "PIECES please") == "ERR args"
    reply = write_bytes("stranger", "HELLO\nPIECES\n", 1s)
    expect reply.bytes() == "ERR unknown\n"
    expect reply.is_closed()
    expect send("talker", "x".repeat(2_000)) == "ERR too_long"
  })
}

test "a shutdown doesn't wait for an idle client" {
  with_server(() => {
    expect send("park", "PIECES").starts_with("OK")
    since = checkpoint()
    send_sigterm()
    expect since.exit_codes() == [0]
    expect checkpoint().at - since.at < 1000
  })
}
