// Checks that the server lets in no more callers than it has memory for, even if they all ask for
// long replies and are slow to read them.
import exec
import net
import tasks
import /src/pieces
import ./server

const caller_count = 200

// Each is about 8 MB of replies. That fills the system's buffers, so the server has to hold some.
const floods: List<(Text, Int)> = [
  ("PLAN", 4_000),
  ("PIECES", 8_000),
  ("SENSORS", 300),
  ("GAME", 80),
]

// It has no red general, whose K would be counted as a reply.
const crowded = "9/9/1rnbakab1/1nrccppp1/1ppPPPPP1/1CCRNBA2/1ABNR4/9/9/9"

fn main() {
  child = server.start(speed: 1, variables: [exec.EnvVar { name: "STET_MEMORY", value: "16M" }])

  // This makes the listings long.
  hand = server.connect()
  spread_pieces(hand)
  for turn in 0..1_000 {
    hand.add("LIFT black-elephant-1\nPLACE black-elephant-1 b{9 - turn % 2}\n".bytes)
  }

  hand.add("SETUP {crowded}\n".bytes)
  expect_replies(hand, 2_001)

  var callers = List<net.Conn>()
  for _ in 0..caller_count {
    caller = server.connect()
    if is_let_in(caller) { callers.push(caller) }
  }

  if callers.size < 20 { panic("only {callers.size} callers were let in") }
  for (request, count) in floods {
    for caller in callers { caller.add("{request}\n".repeat(count).bytes) }
    _ = tasks.sleep(2s)
    for caller in callers { expect_replies(caller, count) }
  }

  _ = exec.stop(child, :term, 10s)
}

// With a gap on each side of every piece, a FEN is as long as it can be.
fn spread_pieces(hand: net.Conn) {
  for piece in pieces.set { hand.add("LIFT {piece.name}\n".bytes) }
  for index, piece in pieces.set {
    // The red general is left out here too.
    spot: Text = if index == 0 { "w0" } else { "{Char("bdfh"[index % 4])}{index / 4}" }
    hand.add("PLACE {piece.name} {spot}\n".bytes)
  }

  expect_replies(hand, 2 * pieces.piece_count)
}

fn is_let_in(caller: net.Conn) -> Bool {
  reply = server.ask(caller, "POLL")
  if reply == "ERR full" { return false }
  if not reply.starts_with("OK") { panic("POLL got {reply}") }
  true
}

// The only capital K in these replies is that of each OK.
fn expect_replies(caller: net.Conn, expected: Int) {
  var replies = 0
  while replies < expected {
    bytes = caller.next() else panic("a caller was cut off after {replies} replies")
    replies += bytes.count(byte => byte == 'K')
  }
}
