// Checks the built server on real sockets and a real clock, with the largest orders and many
// clients.
import exec
import net
import tasks
import unix
import ./server { ask }

// Every piece is in one solid block, and then every piece trades places with another.
const crowded = "9/9/1rnbakab1/1nrccppp1/1ppPPPPP1/1CCRNBAK1/1ABNR4/9/9/9"
const swapped = "9/9/1RNBAKAB1/1NRCCPPP1/1PPppppp1/1ccrnbak1/1abnr4/9/9/9"

fn main() {
  child = server.start(speed: 10_000)

  friend = server.connect()
  var onlookers = List<net.Conn>()
  for _ in 0..100 { onlookers.push(server.connect()) }

  expect_reply(friend, "SETUP {crowded}", "OK 1")
  watch_until_idle(onlookers)
  expect_reply(friend, "POSITION", "OK {crowded}")

  expect_reply(friend, "LIFT red-general-1", "OK red-general-1")
  expect_reply(friend, "SETUP {swapped}", "OK 2")
  if not ask(friend, "POLL").starts_with("OK paused") { panic("a hand didn't pause the magnet") }
  expect_reply(friend, "PLACE red-general-1 a0", "OK")
  watch_until_idle(onlookers)
  expect_reply(friend, "POSITION", "OK {swapped}")

  expect_reply(friend, "AT 1 UNDO", "ERR stale")
  expect_reply(friend, "AT 2 UNDO", "OK 3")
  watch_until_idle(onlookers)
  expect_reply(friend, "POSITION", "OK {crowded}")

  expect_reply(friend, "SETUP {swapped}", "OK 4")
  expect_reply(friend, "STOP", "OK 4")
  watch_until_idle(onlookers)
  if ask(friend, "POSITION") == "OK {swapped}" { panic("STOP didn't end the order") }
  expect_reply(friend, "UNDO", "OK 5")
  watch_until_idle(onlookers)
  expect_reply(friend, "POSITION", "OK {crowded}")

  // An UNDO that's called off can be given again.
  expect_reply(friend, "SETUP {swapped}", "OK 6")
  watch_until_idle(onlookers)
  expect_reply(friend, "UNDO", "OK 7")
  expect_reply(friend, "STOP", "OK 7")
  watch_until_idle(onlookers)
  expect_reply(friend, "SETUP {crowded}{" -".repeat(450)}", "ERR args")
  expect_reply(friend, "UNDO", "OK 8")
  watch_until_idle(onlookers)
  expect_reply(friend, "POSITION", "OK {crowded}")

  // On Windows, :term is a kill.
  stopped = exec.stop(child, :term, 10s)
  if stopped is not :exited(0) and Process.system() is not :windows {
    panic("the server didn't stop cleanly")
  }
}

fn expect_reply(client: net.Conn, request: Str, expected: Str) {
  reply = ask(client, request)
  if reply != expected { panic("{request} got {reply}") }
}

fn watch_until_idle(onlookers: [net.Conn]) {
  for _ in 0..600 {
    if onlookers.count(client => ask(client, "POLL").starts_with("OK idle")) > 0 { return }
    _ = tasks.sleep(50ms)
  }

  panic("the order wasn't finished")
}
