// Tries holds on the built server, with racing tests and with a holder that sends the largest jobs.
import net
import tasks
import ./harness { ask, connect, max_steps }

fn expect_reply(connection: net.Conn, line: Str, part: Str) {
  reply = ask(connection, "{line}\n")
  if not reply.contains(part) { panic("{line} got {reply}") }
}

// Resets the device, stores 5, adds it three times and reads 15. Between tests it spoils the
// device.
fn run_tests(count: Size) {
  connection = connect()
  for _ in 0..count {
    expect_reply(connection, "hold 600", "held state=")
    expect_reply(connection, "job reset - -", " end=reset")
    expect_reply(connection, "job shift_a 0000000011 1010000000", " from=reset ")
    expect_reply(connection, "job run 000 000", " from=store_a ")
    expect_reply(connection, "job shift_b 00000000 00000000", " captured=11110000 ")
    expect_reply(connection, "release", "released jobs=4\n")
    expect_reply(connection, "job reset - -", " end=reset")
  }
}

// Ann holds for 2 s and sends the largest jobs without a pause, while Bob waits for his turn.
fn overstay(reads_after: Duration) {
  ann = connect()
  bob = connect()
  began = Clock.monotonic()
  expect_reply(ann, "hold 2", "held state=")

  (anns_replies, (bobs_reply, waited)) = tasks.all(
    () => harness.flood(ann, harness.request(0, max_steps), reads_after),
    () => (ask(bob, "job idle - -\n"), Clock.monotonic() - began),
  )

  if not (2s <= waited < 4s) { panic("Bob waited for {waited}") }

  // Ann has a whole reply for each job that ran before Bob's, and then she's told.
  var replies = anns_replies
  if not (replies.pop() else "").starts_with("error hold_expired ") { panic("Ann wasn't told") }
  numbers = harness.job_numbers(0, max_steps, replies)
  last = numbers.last() else panic("none of Ann's jobs ran")
  if last - numbers[0] + 1 != numbers.size { panic("one of Ann's replies is missing") }
  if bobs_reply != "done job={last + 1} from=shift_a path=110 captured=- end=idle\n" {
    panic("Bob got {bobs_reply}")
  }

  // None of her later jobs ran.
  expect_reply(bob, "job idle - -", "done job={last + 2} from=idle ")
}

fn main() {
  server = harness.start()
  tasks.each_index(20, _ => run_tests(30))
  overstay(reads_after: 5s)
  overstay(reads_after: 0s)
  harness.stop(server)
}
