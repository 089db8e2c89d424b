// Checks the built server over real sockets. It's run in an empty folder, with the program's path
// in PROGRAM and a free port in PORT.
import exec
import net
import settings

// Reads until `ending` has arrived, and returns all that came.
fn read_until(client: net.Conn, ending: Str) -> Text {
  var text = ""
  while not text.contains(ending) {
    text.add((client.next() else panic("expected {ending}, but got {text}")).utf8_lossy())
  }

  text
}

fn main() {
  program = Env.get("PROGRAM") else panic("PROGRAM isn't set")
  port = settings.port("PORT") else panic("PORT isn't set")
  command = exec.any_program(program, ["--listen", "127.0.0.1:{port}"])
  :started(server) = exec.start(command, exec.Start { output: :pipe, error: :inherit })
    else panic("the server didn't start")
  if Exec.stream(server, :output)?.next() is none { panic("the server didn't start") }

  var clients = List<net.Conn>()
  for _ in 0..100 { clients.push(net.connect("127.0.0.1", port)) }
  for i, client in clients { client.add("join p{i}\n".bytes) }
  for i, client in clients { _ = read_until(client, "Welcome, p{i}.") }

  if exec.stop(server, :term, 10s) is not :exited(0) { panic("the server didn't stop cleanly") }
}
