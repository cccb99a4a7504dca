// Tries the built server on real sockets, with many clients and with the largest jobs.
import net
import tasks
import ./harness { max_steps }

// Sends requests ahead on a new connection, and returns the replies, which it reads as it goes.
fn exchange(requests: [Text]) -> List<Text> {
  connection = harness.connect()
  (_, replies) = tasks.all(
    () => connection.add(requests.join("").bytes),
    () => read_replies(connection, requests.size),
  )

  replies
}

fn read_replies(connection: net.Conn, count: Size) -> List<Text> {
  var received = List<u8>(), replies = 0
  while replies < count {
    more = connection.next() else panic("the server closed the connection")
    replies += more.count(byte => byte == '\n')
    received.extend(more)
  }

  received.utf8_lossy().lines().map(line => copy line)
}

// Returns the numbers of the client's jobs.
fn run_client(client: Int, jobs: Size, steps: Size) -> List<Int> {
  replies = exchange(List.filled(jobs, harness.request(client, steps)))
  harness.job_numbers(client, steps, replies)
}

fn expect_too_long(steps: Size) {
  bits = "0".repeat(steps)
  reply = exchange(["job idle {bits} {bits}\n"])[0]
  if not reply.starts_with("error too_long ") { panic("{steps} steps weren't refused") }
}

// Fills the chain with ones in the largest job, and reads them in the largest that continues it.
fn continue_largest_job() {
  (zeros, ones) = ("0".repeat(max_steps), "1".repeat(max_steps))
  replies = exchange(["job shift_a {zeros} {ones}\n", "job continue {zeros} {zeros}\n"])
  expected = [
    "done job=1 from=reset path=0100 captured={zeros[..8]}{ones[8..]} end=shift_a",
    "done job=2 from=shift_a path=- captured={ones[..8]}{zeros[8..]} end=shift_a",
  ]
  if replies != expected { panic("the largest job wasn't continued") }
}

fn main() {
  server = harness.start()

  // The first has too many steps, and the second's line is too long to read.
  expect_too_long(max_steps + 1)
  expect_too_long(max_steps + 1000)

  continue_largest_job()

  // Ten clients send the largest job, while ninety queue a hundred small ones each. Two jobs have
  // already run.
  numbers = tasks.map_index(100, client => {
    if client < 10 { run_client(client, 1, max_steps) } else { run_client(client, 100, 32) }
  })

  if numbers.flat_map(own => own).sorted() != List.filled_by(10 + 90 * 100, at => at + 3) {
    panic("a job was lost or ran twice")
  }

  harness.stop(server)
}
