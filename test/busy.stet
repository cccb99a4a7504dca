// Fills the built server, which takes as many clients as its limit on open files has room for.
import exec
import ./harness

const max_files = 64

fn main() {
  server =
    harness.start([exec.ResourceLimit { resource: :files, soft: max_files, hard: max_files }])

  served = harness.fill_server()
  if served.size < max_files / 2 { panic("the server only took {served.size} clients") }

  // The refused job didn't run, and nobody lost their place to it.
  for at, connection in served {
    reply = harness.ask(connection, harness.empty_job)
    if not reply.starts_with("done job={served.size + at + 1} ") {
      panic("unexpected reply: {reply}")
    }
  }

  // Nor do refused clients that stay connected use up the files that newcomers need.
  for connection in served { _ = harness.ask(connection, "nonsense\n") }
  began = Clock.monotonic()
  newcomers = harness.fill_server(first_job: 2 * served.size + 1)
  waited = Clock.monotonic() - began
  if newcomers.size < served.size or waited > 10s {
    panic("{newcomers.size} newcomers got in, in {waited}")
  }

  harness.stop(server)
}
