// Tries the built server over real sockets. PROGRAM is its path, and PORT is a free port.
import exec
import net
import settings

// Reads until the text has arrived, and returns all that was read.
fn read_through(client: net.Conn, text: Str) -> Text {
  var heard = ""
  while not heard.contains(text) {
    heard.add((client.next() else panic("closed before {text}")).utf8_lossy())
  }

  heard
}

fn main() {
  program = Env.get("PROGRAM") else panic("PROGRAM isn't set")
  port = settings.port("PORT") else panic("PORT isn't set")
  command = exec.any_program(program, ["--listen", "127.0.0.1:{port}"])
  :started(server) = exec.start(command, exec.Start { output: :pipe, error: :inherit })
    else panic("the server didn't start")
  if Exec.stream(server, :output)?.next() is none { panic("the server didn't start") }

  var clients = List<net.Conn>()
  for _ in 0..120 { clients.push(net.connect("127.0.0.1", port)) }
  for i, client in clients { client.add("join picnic-{i / 6} friend-{i}\n".bytes) }
  for i, client in clients { _ = read_through(client, "Welcome, friend-{i}.") }

  if exec.stop(server, :term, 10s) is not :exited(0) { panic("the server didn't stop cleanly") }
}
