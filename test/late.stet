// Sends the built server a line some seconds after it has decided to end the connection, while the
// replies are still in its system's buffer.
import exec
import net
import tasks
import ./harness { ask, connect, read_all }

const held = "held state=reset\n"
const expired = "error hold_expired the hold's time is up, so no more of its jobs run\n"

const unknown_state =
  "error unknown_state START isn't one of the sixteen states, or the word continue\n"

fn scan(steps: Size, start: Str = "shift_a") -> Text {
  "job {start} {"0".repeat(steps)} {"1".repeat(steps)}\n"
}

// The reply to a scan that's the server's first job.
fn scanned(steps: Size) -> Text {
  "done job=1 from=reset path=0100 captured=00000000{"1".repeat(steps - 8)} end=shift_a\n"
}

// Sends `late` after a pause, and only then reads.
fn send_late(connection: net.Conn, pause: Duration, late: Str) -> Text {
  _ = tasks.sleep(pause)
  connection.add(late.bytes)
  read_all(connection)
}

fn expect_text(got: Str, expected: Str) {
  if got != expected {
    panic("got {got.size} bytes of {expected.size}: {got.last_bytes(100)}")
  }
}

fn expect_next_job(number: Int) {
  reply = ask(connect(), "job run - -\n")
  expect_text(reply, "done job={number} from=shift_a path=1110 captured=- end=run\n")
}

fn release_late() {
  ann = connect()
  ann.add("hold 1\n{scan(200_000)}".bytes)

  // Bob doesn't wait for Ann to read, and he's closed as soon as he's refused.
  _ = tasks.sleep(500ms)
  began = Clock.monotonic()
  bob = connect()
  expect_text(ask(bob, "job run - -\n"), "done job=2 from=shift_a path=1110 captured=- end=run\n")
  expect_text(send_late(bob, 0s, "job idel - -\n"), unknown_state)
  if Clock.monotonic() - began > 2s { panic("Bob had to wait") }

  expect_text(send_late(ann, 3s, "release\n"), held + scanned(200_000) + expired)
}

fn release_late_after_pieces() {
  ann = connect()
  ann.add("hold 1\n{scan(10_000)}{scan(10_000, "continue").repeat(19)}".bytes)
  received = send_late(ann, 4s, "release\n")

  pieces = received.count("done ")
  var expected = held + scanned(10_000)
  for number in 2..=pieces {
    expected.add(
      "done job={number} from=shift_a path=- captured={"1".repeat(10_000)} end=shift_a\n"
    )
  }

  expect_text(received, expected + expired)
  expect_next_job(pieces + 1)
}

fn send_job_after_refusal() {
  ann = connect()
  ann.add("{scan(300_000)}job idel - -\n".bytes)
  expect_text(send_late(ann, 4s, "job idle - -\n"), scanned(300_000) + unknown_state)
  expect_next_job(2)
}

fn end_long_line_late() {
  ann = connect()
  ann.add("{scan(300_000)}{"x".repeat(2_000_100)}".bytes)
  expect_text(
    send_late(ann, 4s, "\n"),
    scanned(300_000) + "error too_long the job has too many steps\n",
  )
}

fn send_job_after_sigterm() {
  server = harness.start()
  ann = connect()
  ann.add(scan(200_000).bytes)
  _ = tasks.sleep(500ms)
  (time_to_stop, received) =
    tasks.all(() => harness.timed_stop(server), () => send_late(ann, 2.5s, "job idle - -\n"))

  expect_text(received, scanned(200_000))
  if time_to_stop > 4s { panic("the server took {time_to_stop} to stop") }
}

// Far more refused clients than a small server has places for leave their replies unread.
fn send_jobs_in_crowd() {
  server = harness.start(variables: [exec.EnvVar { name: "STET_MEMORY", value: "64M" }])
  received = tasks.map_index(50, client => {
    _ = tasks.sleep(100ms * client)
    connection = connect()
    connection.add("{scan(200_000)}job idel - -\n".bytes)
    _ = tasks.sleep(6s - 100ms * client)

    // One that was turned away may have been reset by now.
    _ = Net.write(connection, "job idle - -\n".bytes)
    read_all(connection)
  })

  served = received.filter(text => not text.starts_with("error busy "))
  if not served.all(text => text.ends_with("{"1".repeat(199_992)} end=shift_a\n{unknown_state}")) {
    panic("a reply was cut off")
  }

  expect_next_job(served.size + 1)
  harness.stop(server)
}

fn on_fresh_server<E>(trial: fn() fails E) {
  server = harness.start()
  trial()
  harness.stop(server)
}

fn main() {
  on_fresh_server(release_late)
  on_fresh_server(release_late_after_pieces)
  on_fresh_server(send_job_after_refusal)
  on_fresh_server(end_long_line_late)
  send_job_after_sigterm()
  send_jobs_in_crowd()
}
