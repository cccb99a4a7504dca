// After the server has ended a connection, late lines cost its client no reply, until it's cut off.
import test_peers { Client, Step, send }
import /src/job_queue
import /src/protocol
import /src/talk { jobs_run, no_sigterm, play }
import ./helpers/causes { Cause }
import ./helpers/peers { client, newcomer, read_slowly, resume_reading, stop_reading, stop_sending }
import ./helpers/samples { Digit, add_up, busy, expired, first_reply, held, replies_for, scan }

const late_texts: List<Text> = ["job reset - -\n", "release\n", "hold 5\n", "\n", "job re"]

// Both keep to the one-minute limits, which the simulated network applies to each whole write.
type Reader = pauses(Digit) | steady
type Sizes = List<Digit> where 1 <= it.size <= 3
type LateSends = List<(Digit, Digit)> where 1 <= it.size <= 4

test "nothing that a client sends after its connection is ended is carried out, or costs a reply" (
  cause: Cause,
  sizes: Sizes,
  reader: Reader,
  late: LateSends,
) with talk, Signal = no_sigterm {
  jobs = sizes.map(size => scan(8 + 8000 * Int(size)))
  reading: List<Step> = match reader {
    :pauses(pause) => [stop_reading(), resume_reading(6000 * Int(pause))]
    :steady => [read_slowly(1500, every_ms: 1000)]
  }

  sending = late.map(((gap, text)) => {
    send(1500 + 6000 * Int(gap), late_texts[Int(text) % late_texts.size])
  })

  transcript = play(
    [
      client("ann", reading),
      Client { name: "ann", steps: [send(100, cause.lines_around(jobs.join("")))] + sending },
    ],
    job_queue.drive_controller,
    time: 7m,
  )

  // A hold may expire before all of its jobs have run.
  ran = jobs_run().size
  expect ran == jobs.size or (cause is :overstayed and 1 <= ran < jobs.size)
  reports = replies_for("ann", jobs[..ran].map(job => ("ann", job[..])))
  expect transcript.ends_with_close("ann", cause.replies_around(reports))
}

test "an expired holder may wait for just under a minute, send lines and then read" with talk {
  job = scan(each(8, 40_000, 200_000))
  transcript = play(
    [
      client("ann", [
        stop_reading(),
        send(0, "hold 1\n" + job),
        send(each(4000, 50_000, 59_000), "release\n"),
        send(500, "job reset - -\n"),
        resume_reading(20),
      ]),
    ],
    job_queue.drive_controller,
  )

  expect transcript.ends_with_close("ann", held + first_reply(job) + expired)
}

test "an ended client that's still reading may be silent for over a minute"
    with talk, Signal = no_sigterm {
  cause = each(Cause.all)
  job = scan(60_000)
  transcript = play(
    [
      client("ann", [
        read_slowly(100, every_ms: 1000),
        send(0, cause.lines_around(job)),
        send(each(70_000, 260_000), "job reset - -\n"),
        resume_reading(20),
      ]),
    ],
    job_queue.drive_controller,
    time: 5m,
  )

  expect transcript.ends_with_close("ann", cause.replies_around(first_reply(job)))
}

test "a client that's ended for its silence while it reads loses no reply to a late line"
    with talk, Signal = no_sigterm {
  // The listener allows a client that's still reading 150 s beyond its minute, and no more.
  job = scan(60_000)
  transcript = play(
    [
      client("ann", [
        read_slowly(50, every_ms: 1000),
        send(0, job + each("", "job re")),
        send(each(220_000, 400_000), "set - -\n"),
        resume_reading(20),
      ]),
    ],
    job_queue.drive_controller,
    time: 8m,
  )

  expect transcript.ends_with_close("ann", first_reply(job))
}

test "an ended client is told why, even if its replies have just filled the buffers" with talk {
  job = scan(65_470)
  cause = each(Cause.misspelled, :long_line)
  ending: List<Step> = each([], [stop_sending()])
  transcript = play(
    [
      client(
        "ann",
        [stop_reading(), send(0, cause.lines_around(job))] + ending + [resume_reading(30_000)],
      ),
    ],
    job_queue.drive_controller,
  )

  expect transcript.ends_with_close("ann", cause.replies_around(first_reply(job)))
}

// A client that sends a line this often, and this many times.
fn chatter(every_ms: Int, times: Size) -> List<Step> {
  List.filled(times, send(every_ms, "job reset - -\n"))
}

test "an ended client that reads is closed at once, and then keeps no newcomer out" with talk {
  cause = each(Cause.all)
  job = scan(each(8, 60_000))
  afterward = each([], chatter(500, 10))
  transcript = play(
    [
      client("ann", [send(0, cause.lines_around(job)), send(1500, "\n")] + afterward),
      newcomer("bob", 2000, add_up),
    ],
    job_queue.drive_controller,
    max_connections: 1,
  )

  expect transcript.ends_with_close("ann", cause.replies_around(first_reply(job)))
  expect transcript.endings.get("ann") is some(end)
    and transcript.heard_at_ms.get("ann") is some(heard_at)
    and end.at_ms - heard_at <= 100
  expect transcript.heard.get("bob") == replies_for("bob", [("ann", job), ("bob", add_up)])
  expect transcript.heard_around("bob", 2000)
}

test "an ended client that has stopped reading has its place for a minute, whatever it sends"
    with talk {
  job = scan(60_000)
  transcript = play(
    [
      client(
        "ann",
        [stop_reading(), send(0, each(Cause.all).lines_around(job))] + each([], chatter(5000, 11)),
      ),
      newcomer("bob", 59_000, add_up),
      newcomer("cat", 62_000, add_up),
    ],
    job_queue.drive_controller,
    max_connections: 1,
  )

  expect transcript.heard.get("bob") == busy
  expect transcript.heard.get("cat") == replies_for("cat", [("ann", job), ("cat", add_up)])
}

test "an ended client is cut off after a minute of silence, or four minutes of sending"
    with talk, Signal = no_sigterm {
  (times, cut_off_ms) = each((0, 60_000), (10, 130_000), (34, 240_000))
  transcript = play(
    [client("ann", [send(0, "job idel - -\n")] + chatter(7000, times))],
    job_queue.drive_controller,
    time: 6m,
  )

  expect transcript.dropped_at_ms is [at_ms] and cut_off_ms <= at_ms <= cut_off_ms + 1000
  expect transcript.ends_with_close("ann", protocol.refusal_line(:unknown_state))
  expect jobs_run().is_empty()
}
