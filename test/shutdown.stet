// Stops the built server while thirty clients are sending it long jobs back to back, and while one
// has left its reply unread.
import tasks
import ./harness

const clients = 30
const steps = 200_000

fn stop_in_flood() {
  server = harness.start()
  (replies, time_to_stop) = tasks.all(
    () => tasks.map_index(
      clients,
      client => harness.flood(harness.connect(), harness.request(client, steps)),
    ),
    () => {
      _ = tasks.sleep(1s)
      harness.timed_stop(server)
    },
  )

  // A server that these clients kept busy would only stop when its time ran out, after 3.7 s.
  if time_to_stop > 3s { panic("the server took {time_to_stop} to stop") }

  var numbers = List<Int>()
  for client, own in replies { numbers.append(harness.job_numbers(client, steps, own)) }
  if numbers.sorted() != List.filled_by(numbers.size, at => at + 1) {
    panic("a job ran, and its client got no reply")
  }
}

// Ann's system has her reply, so the server doesn't wait for her to read it.
fn stop_with_reply_unread() {
  server = harness.start()
  ann = harness.connect()
  ann.add("job idle - -\n".bytes)
  _ = tasks.sleep(500ms)
  time_to_stop = harness.timed_stop(server)
  if time_to_stop > 1s { panic("the server took {time_to_stop} to stop") }

  received = harness.read_all(ann)
  if received != "done job=1 from=reset path=0 captured=- end=idle\n" {
    panic("Ann got {received}")
  }
}

fn main() {
  stop_in_flood()
  stop_with_reply_unread()
}
