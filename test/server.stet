// Starts the built server and talks to it, for the scripts in this folder. Each of those runs in an
// empty folder, with the program's path in PROGRAM and a free port in PORT.
import exec
import net
import settings

pub fn port() -> net.Port { settings.port("PORT") else panic("PORT isn't set") }

pub fn command(speed: Int) -> exec.Command {
  program = Env.get("PROGRAM") else panic("PROGRAM isn't set")
  exec.any_program(program, ["--listen", "127.0.0.1:{port()}", "--speed", "{speed}"])
}

// Returns once the server is listening.
pub fn start(speed: Int, variables: [exec.EnvVar] = []) -> exec.Child {
  options = exec.Start { output: :pipe, error: :inherit, settings: variables }
  :started(child) = exec.start(command(speed), options) else panic("the server didn't start")
  if Exec.stream(child, :output)?.next() is none { panic("the server didn't start") }
  child
}

pub fn connect() -> net.Conn { net.connect("127.0.0.1", port()) }

// Sends a request whose reply is one line.
pub fn ask(client: net.Conn, request: Str) -> Text {
  client.add("{request}\n".bytes)
  var reply = List<u8>()
  while not reply.ends_with("\n") { reply.extend(client.next() else panic("no reply")) }
  reply.utf8_lossy().trim_end()
}
