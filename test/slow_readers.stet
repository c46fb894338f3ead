// Checks that the server lets in no more callers than it has memory for, even if they all ask for
// long replies and are slow to read them. It runs as run.stet does.
import exec
import net
import settings
import tasks

const caller_count = 200

// Enough to fill the system's buffers, so that the server has to hold the rest.
const request_count = 300

fn main() {
  program = Env.get("PROGRAM") else panic("PROGRAM isn't set")
  port = settings.port("PORT") else panic("PORT isn't set")
  command = exec.any_program(program, ["--listen", "127.0.0.1:{port}"])
  memory = exec.EnvVar { name: "STET_MEMORY", value: "16M" }
  start = exec.Start { output: :pipe, error: :inherit, settings: [memory] }
  :started(server) = exec.start(command, start) else panic("the server didn't start")
  if Exec.stream(server, :output)?.next() is none { panic("the server didn't start") }

  hand = net.connect("127.0.0.1", port)
  hand.add("LIFT c9\nPLACE black-elephant-1 c9\n".repeat(500).bytes)
  expect_lines(hand, 1_000)

  var callers = List<net.Conn>()
  for _ in 0..caller_count {
    caller = net.connect("127.0.0.1", port)
    if is_let_in(caller) { callers.push(caller) }
  }

  if callers.size < 20 { panic("only {callers.size} callers were let in") }
  for caller in callers { caller.add("SENSORS\n".repeat(request_count).bytes) }
  _ = tasks.sleep(3s)
  for caller in callers { expect_lines(caller, request_count * 1_001) }
}

fn is_let_in(caller: net.Conn) -> Bool {
  caller.add("POLL\n".bytes)
  var reply = List<u8>()
  while not reply.ends_with("\n") { reply.extend(caller.next() else panic("no reply")) }
  if reply == "ERR full\n" { return false }
  if not reply.starts_with("OK idle") { panic("POLL got {reply.utf8_lossy()}") }
  true
}

fn expect_lines(caller: net.Conn, expected: Int) {
  var lines = 0
  while lines < expected {
    bytes = caller.next() else panic("a caller was cut off after {lines} lines")
    lines += bytes.count(byte => byte == '\n')
  }
}
