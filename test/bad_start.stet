// Checks that a server which can't start says so by its exit code, and never claims to listen.
import exec
import ./server

fn main() {
  for speed in [0, 10_001] { expect_exit(speed, code: 2) }

  first = server.start(speed: 200)
  expect_exit(200, code: 1)  // The address is in use.
  _ = exec.stop(first, :term, 10s)
}

fn expect_exit(speed: Int, code: Int) {
  ended = exec.run(server.command(speed), timeout: 60s)
  if ended.code() != code {
    panic("with speed {speed}, the exit code was {ended.code()}")
  }

  if ended.unchecked_output.contains("listening on") or ended.error.contains("listening on") {
    panic("with speed {speed}, the server said that it was listening")
  }
}
