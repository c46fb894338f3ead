// Checks that the server lets in no more callers than it has memory for, even if they all ask for
// long replies and are slow to read them. It runs as run.stet does.
import exec
import net
import settings
import tasks
import /src/pieces

const caller_count = 200

// Each is about 8 MB of replies. That fills the system's buffers, so the server has to hold some.
const floods: List<(Text, Int)> = [
  ("PLAN", 4_000),
  ("PIECES", 8_000),
  ("SENSORS", 300),
  ("GAME", 80),
]

// It has no red general, whose K would be counted as a reply.
const crowded = "9/9/1rnbakab1/1nrccppp1/1ppPPPPP1/1CCRNBA2/1ABNR4/9/9/9"

fn main() {
  program = Env.get("PROGRAM") else panic("PROGRAM isn't set")
  port = settings.port("PORT") else panic("PORT isn't set")
  command = exec.any_program(program, ["--listen", "127.0.0.1:{port}", "--speed", "1"])
  memory = exec.EnvVar { name: "STET_MEMORY", value: "16M" }
  start = exec.Start { output: :pipe, error: :inherit, settings: [memory] }
  :started(server) = exec.start(command, start) else panic("the server didn't start")
  if Exec.stream(server, :output)?.next() is none { panic("the server didn't start") }

  // This makes the listings long.
  hand = net.connect("127.0.0.1", port)
  spread_pieces(hand)
  for turn in 0..1_000 {
    hand.add("LIFT black-elephant-1\nPLACE black-elephant-1 b{9 - turn % 2}\n".bytes)
  }

  hand.add("SETUP {crowded}\n".bytes)
  expect_replies(hand, 2_001)

  var callers = List<net.Conn>()
  for _ in 0..caller_count {
    caller = net.connect("127.0.0.1", port)
    if is_let_in(caller) { callers.push(caller) }
  }

  if callers.size < 20 { panic("only {callers.size} callers were let in") }
  for (request, count) in floods {
    for caller in callers { caller.add("{request}\n".repeat(count).bytes) }
    _ = tasks.sleep(2s)
    for caller in callers { expect_replies(caller, count) }
  }

  _ = exec.stop(server, :term, 10s)
}

// With a gap on each side of every piece, a FEN is as long as it can be.
fn spread_pieces(hand: net.Conn) {
  for piece in pieces.set { hand.add("LIFT {piece.name}\n".bytes) }
  for index, piece in pieces.set {
    // The red general is left out here too.
    spot: Text = if index == 0 { "w0" } else { "{Char("bdfh"[index % 4])}{index / 4}" }
    hand.add("PLACE {piece.name} {spot}\n".bytes)
  }

  expect_replies(hand, 2 * pieces.piece_count)
}

fn is_let_in(caller: net.Conn) -> Bool {
  caller.add("POLL\n".bytes)
  var reply = List<u8>()
  while not reply.ends_with("\n") { reply.extend(caller.next() else panic("no reply")) }
  if reply == "ERR full\n" { return false }
  if not reply.starts_with("OK") { panic("POLL got {reply.utf8_lossy()}") }
  true
}

// The only capital K in these replies is that of each OK.
fn expect_replies(caller: net.Conn, expected: Int) {
  var replies = 0
  while replies < expected {
    bytes = caller.next() else panic("a caller was cut off after {replies} replies")
    replies += bytes.count(byte => byte == 'K')
  }
}
