// board --listen HOST:PORT [--speed N]
//
// Simulates a xiangqi board that slides its own pieces. README.md lists the commands.

import cli
import net
import tasks
import server/listener
import ./board { Speed }
import ./state { Shared }
import ./talk

data Options is cli.Cli {
  listen: net.Address,  // where clients connect
  speed: Speed = 200,   // how fast the magnet moves, in millimeters per second
}

// The exit code is 2 for a bad option, and 1 for any other failure.
fn main() {
  Options { listen: address, speed } = cli.read<Options>("board")
  with Shared = state.new(speed) {
    has_listened = listener.serve(
      address.host,
      address.port,
      talk.options,
      port => Console.line("listening on {address.line_with_port(port)}"),
      connection => talk.handle_connection(edit connection),
      talk.send_goodbye,
    )
    if not has_listened { tasks.quit(1) }
  }
}
