// Fills the built server, which takes as many clients as its limit on open files has room for.
import exec
import net
import ./harness

const max_files = 64

// Returns the reply to a job that does nothing.
fn ask(connection: net.Conn) -> Text {
  connection.add("job reset - -\n".bytes)
  var received = List<u8>()
  while not received.ends_with("\n") {
    received.extend(connection.next() else panic("the server closed the connection"))
  }

  received.utf8_lossy()
}

fn main() {
  server =
    harness.start([exec.ResourceLimit { resource: :files, soft: max_files, hard: max_files }])

  var served = List<net.Conn>()
  loop {
    connection = net.connect("127.0.0.1", harness.port())
    reply = ask(connection)
    if reply.starts_with("error busy ") { break }
    if not reply.starts_with("done job={served.size + 1} ") { panic("unexpected reply: {reply}") }
    served.push(connection)
  }

  if served.size < max_files / 2 { panic("the server only took {served.size} clients") }

  // The refused job didn't run, and nobody lost their place to it.
  for at, connection in served {
    reply = ask(connection)
    if not reply.starts_with("done job={served.size + at + 1} ") {
      panic("unexpected reply: {reply}")
    }
  }

  harness.stop(server)
}
