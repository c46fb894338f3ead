// Handles one connection: it reads each line, parses it, and sends the reply.
import net
import shared_state
import tasks
import server/listener
import ./commands
import ./protocol
import ./state { Shared }

const max_line_size = 1_024

pub const options: listener.Options = listener.Options {
  files_per_connection: 0,
  // A slow reader holds over 64 KB of replies, and a full record takes up to 110 KB a copy.
  memory_per_connection: 256 << 10,
  idle_timeout: 30m,  // A player may think for a long time.
  request_read_timeout: 30s,
  shutdown_timeout: 4s,
  limits: tasks.Limits { cpu: :per_slice(10s), memory: 4 << 20 },
}

pub fn handle_connection(edit connection: listener.Connection) {
  loop {
    connection.mark_idle()  // A shutdown doesn't wait for a connection that is between requests.
    line = connection.read_line(max_line_size)
    reply = respond(line) catch refusal {
      // The client may be speaking another protocol, so its later lines mustn't run as commands.
      if refusal is :unknown { return connection.send("ERR unknown\n") }
      "ERR {refusal.name}"
    }

    connection.send("{reply}\n")
  }
}

fn respond(line: [u8]) -> Text {
  request = protocol.parse(line)
  shared_state.change(Shared, (board, _) => commands.run(edit board, request, Clock.monotonic()))
}

// The listener calls this whenever a connection ends, unless handle_connection returned normally.
pub fn send_goodbye(socket: net.Conn, reason: listener.EndReason) {
  match reason {
    :full => _ = Net.write(socket, "ERR full\n")
    :too_long => _ = Net.write(socket, "ERR too_long\n")
    :draining | :idle | :stopped(_) | :closed | :aborted => {}
  }
}
