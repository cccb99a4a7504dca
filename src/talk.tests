import sim
import test_peers { Client, Step, send }
import unix { FakeProcess }
import server/fakes { FakeSignal }
import server/mailbox
import ./controller { Controller }
import ./job_queue { Jobs }
import ./machine { State }
import ./model { Model, request_for, take_turns }
import ./tests/helpers/causes { Cause }
import ./tests/helpers/peers {
  Transcript, client, hang_up, newcomer, read_slowly, resume_reading, stop_reading, stop_sending,
}
import ./tests/helpers/plans { Plan }
import ./tests/helpers/samples {
  Digit, add_up, busy, expired, first_reply, five_stored, held, read_a, replies_for, replies_to,
  scan, store_five, write_a, write_b,
}

data Arrival { rank: u8, start: State, steps: List<u8> }
type Arrivals = List<Arrival> where 2 <= it.size <= 8

test "jobs that wait together run in the order they were queued" (arrivals: Arrivals) with talk {
  // The clients connect in the order of the list, and send in the order of their ranks.
  names = List.filled_by(arrivals.size, at => "client-{at}")
  requests = arrivals.map(arrival => request_for(arrival.start.name, arrival.steps))
  order = List.filled_by(arrivals.size, at => at).sorted_by(at => arrivals[at].rank)
  clients = List.filled_by(arrivals.size, at => {
    turn = order.find(at) else panic("every client has a turn")
    client(names[at], [send(100 + 50 * turn, requests[at])])
  })

  expect play(clients, start_after_a_second).heard
    == replies_to(order.map(at => (names[at][..], requests[at][..])))
}

test "clients take turns, however far ahead one has sent" with talk {
  clients = [
    client("ann", [send(100, write_a.repeat(50))]),
    client("bob", [send(300, read_a + add_up + read_a)]),
    client("cat", [send(200, write_b), send(200, add_up)]),
  ]

  turns: List<(Str, Str)> = [
    ("ann", write_a),
    ("cat", write_b),
    ("bob", read_a),
    ("ann", write_a),
    ("cat", add_up),
    ("bob", add_up),
    ("ann", write_a),
    ("bob", read_a),
  ]

  // A job takes longer than a slow write, so each client is back in the queue for its next turn.
  expect play(clients, () => run_slowly(500ms)).heard
    == replies_to(turns + List.filled(47, ("ann", write_a)))
}

test "a waiting job keeps its turn when its client leaves" with talk {
  clients = [
    client("ann", [send(100, write_a), hang_up(100, resets: each(false, true))]),
    client("bob", [send(300, read_a)]),
  ]

  heard = play(clients, start_after_a_second).heard
  expect heard.get("bob") == replies_for("bob", [("ann", write_a), ("bob", read_a)])
  expect heard.get("ann") == ""
}

test "a reply doesn't wait for the client's next job to have its turn" with talk {
  transcript = play([client("ann", [send(100, write_a + add_up), hang_up(1000)])], run_only_one_job)
  expect transcript.heard == replies_to([("ann", write_a)])
}

test "a holder that closes its sending side has its jobs answered, and then the others go on"
    with talk {
  transcript = play(
    [
      client("ann", [send(100, "hold 600\n" + write_a + add_up), stop_sending()]),
      client("bob", [send(300, read_a)]),
    ],
    () => run_slowly(500ms),
  )

  expect transcript.heard
    == replies_to([("ann", "hold 600\n"), ("ann", write_a), ("ann", add_up), ("bob", read_a)])
  expect transcript.heard_around("bob", 1600)
}

test "a client that leaves while it waits for a hold keeps nobody waiting" with talk {
  transcript = play(
    [
      client("ann", [send(100, "hold 600\n"), hang_up(100, resets: each(false, true))]),
      client("bob", [send(300, read_a)]),
    ],
    start_after_a_second,
  )

  expect transcript.heard.get("bob") == first_reply(read_a)
  expect transcript.heard_around("bob", 1000)
}

test "a full server says that it's busy, runs nothing of that client's, and serves it later"
    with talk {
  clients = [
    client("ann", [send(10, write_a), send(400, add_up)]),
    client("bob", [send(20, write_b), hang_up(500)]),
    newcomer("cat", 200, write_b),
    newcomer("dan", 1000, read_a),
  ]

  transcript = play(clients, job_queue.drive_controller, max_connections: 2)
  var expected = replies_to([("ann", write_a), ("bob", write_b), ("ann", add_up), ("dan", read_a)])
  expected["cat"] = busy
  expect transcript.heard == expected
  expect transcript.endings.get("cat") is some(end) and end.kind == :ended and end.at_ms < 1000
}

test "a client that has sent nothing gives up its place in a full server" with talk {
  clients = [client("ann", []), newcomer("bob", 6000, write_a)]

  transcript = play(clients, job_queue.drive_controller, max_connections: 1)
  var expected = replies_to([("bob", write_a)])
  expected["ann"] = busy
  expect transcript.heard == expected
  expect transcript.endings.get("ann") is some(end) and end.at_ms < 7000
}

test "a holder and a client that waits for a hold keep their places in a full server" with talk {
  clients = [
    client("ann", [send(100, "hold 30\n"), send(20_000, "release\n")]),
    client("bob", [send(300, "hold 30\n"), send(21_000, "release\n")]),
    newcomer("cat", 10_000, write_a),
  ]

  heard = play(clients, job_queue.drive_controller, max_connections: 2).heard
  expect heard.get("ann") == held + "released jobs=0\n" and heard.get("bob") == heard.get("ann")
  expect heard.get("cat") == busy
}

const late_texts: List<Text> = ["job reset - -\n", "release\n", "hold 5\n", "\n", "job re"]

// Both keep to the one-minute limits, which the simulated network applies to each whole write.
type Reader = pauses(Digit) | steady
type Sizes = List<Digit> where 1 <= it.size <= 3
type LateSends = List<(Digit, Digit)> where 1 <= it.size <= 4

test "nothing that a client sends after its connection is ended is carried out, or costs a reply" (
  cause: Cause,
  sizes: Sizes,
  reader: Reader,
  late: LateSends,
) with talk, Signal = no_sigterm {
  jobs = sizes.map(size => scan(8 + 8000 * Int(size)))
  reading: List<Step> = match reader {
    :pauses(pause) => [stop_reading(), resume_reading(6000 * Int(pause))]
    :steady => [read_slowly(1500, every_ms: 1000)]
  }

  sending = late.map(((gap, text)) => {
    send(1500 + 6000 * Int(gap), late_texts[Int(text) % late_texts.size])
  })

  transcript = play(
    [
      client("ann", reading),
      Client { name: "ann", steps: [send(100, cause.lines_around(jobs.join("")))] + sending },
    ],
    job_queue.drive_controller,
    time: 7m,
  )

  // A hold may expire before all of its jobs have run.
  ran = jobs_run().size
  expect ran == jobs.size or (cause is :overstayed and 1 <= ran < jobs.size)
  reports = replies_for("ann", jobs[..ran].map(job => ("ann", job[..])))
  expect transcript.ends_with_close("ann", cause.replies_around(reports))
}

test "an expired holder may wait for just under a minute, send lines and then read" with talk {
  job = scan(each(8, 40_000, 200_000))
  transcript = play(
    [
      client("ann", [
        stop_reading(),
        send(0, "hold 1\n" + job),
        send(each(4000, 50_000, 59_000), "release\n"),
        send(500, "job reset - -\n"),
        resume_reading(20),
      ]),
    ],
    job_queue.drive_controller,
  )

  expect transcript.ends_with_close("ann", held + first_reply(job) + expired)
}

// A client that sends a line this often, and this many times.
fn chatter(every_ms: Int, times: Size) -> List<Step> {
  List.filled(times, send(every_ms, "job reset - -\n"))
}

test "an ended client that reads is closed at once, and then keeps no newcomer out" with talk {
  cause = each(Cause.all)
  job = scan(each(8, 60_000))
  afterward = each([], chatter(500, 10))
  transcript = play(
    [
      client("ann", [send(0, cause.lines_around(job)), send(1500, "\n")] + afterward),
      newcomer("bob", 2000, add_up),
    ],
    job_queue.drive_controller,
    max_connections: 1,
  )

  expect transcript.ends_with_close("ann", cause.replies_around(first_reply(job)))
  expect transcript.endings.get("ann") is some(end)
    and transcript.heard_at_ms.get("ann") is some(heard_at)
    and end.at_ms - heard_at <= 100
  expect transcript.heard.get("bob") == replies_for("bob", [("ann", job), ("bob", add_up)])
  expect transcript.heard_around("bob", 2000)
}

test "an ended client that's still reading may be silent for over a minute"
    with talk, Signal = no_sigterm {
  cause = each(Cause.all)
  job = scan(60_000)
  transcript = play(
    [
      client("ann", [
        read_slowly(100, every_ms: 1000),
        send(0, cause.lines_around(job)),
        send(each(70_000, 260_000), "job reset - -\n"),
        resume_reading(20),
      ]),
    ],
    job_queue.drive_controller,
    time: 5m,
  )

  expect transcript.ends_with_close("ann", cause.replies_around(first_reply(job)))
}

test "an ended client that has stopped reading has its place for a minute, whatever it sends"
    with talk {
  job = scan(60_000)
  transcript = play(
    [
      client(
        "ann",
        [stop_reading(), send(0, each(Cause.all).lines_around(job))] + each([], chatter(5000, 11)),
      ),
      newcomer("bob", 59_000, add_up),
      newcomer("cat", 62_000, add_up),
    ],
    job_queue.drive_controller,
    max_connections: 1,
  )

  expect transcript.heard.get("bob") == busy
  expect transcript.heard.get("cat") == replies_for("cat", [("ann", job), ("cat", add_up)])
}

test "an ended client is told why, even if its replies have just filled the buffers" with talk {
  job = scan(65_470)
  cause = each(Cause.misspelled, :long_line)
  ending: List<Step> = each([], [stop_sending()])
  transcript = play(
    [
      client(
        "ann",
        [stop_reading(), send(0, cause.lines_around(job))] + ending + [resume_reading(30_000)],
      ),
    ],
    job_queue.drive_controller,
  )

  expect transcript.ends_with_close("ann", cause.replies_around(first_reply(job)))
}

test "a client that's ended for its silence while it reads loses no reply to a late line"
    with talk, Signal = no_sigterm {
  // The listener allows a client that's still reading 150 s beyond its minute, and no more.
  job = scan(60_000)
  transcript = play(
    [
      client("ann", [
        read_slowly(50, every_ms: 1000),
        send(0, job + each("", "job re")),
        send(each(220_000, 400_000), "set - -\n"),
        resume_reading(20),
      ]),
    ],
    job_queue.drive_controller,
    time: 8m,
  )

  expect transcript.ends_with_close("ann", first_reply(job))
}

test "a client that only asks for a hold calls its test off by hanging up" with talk {
  read_back = "job shift_a 00000000 00000000\n"
  transcript = play(
    [
      client("ann", [
        send(100, "hold 10\n" + store_five),
        send(2000, "release\n"),
        send(200, read_back),
      ]),
      client("bob", [send(500, "hold 5\n"), hang_up()]),
    ],
    job_queue.drive_controller,
  )

  expect transcript.heard.get("ann")
    == held
      + five_stored
      + "released jobs=1\n"
      + "done job=2 from=store_a path=0100 captured=10100000 end=shift_a\n"
  expect transcript.heard_around("ann", 2300)
}

test "a client that closes its sending side while its hold waits has its whole test run" with talk {
  transcript = play(
    [
      client("ann", [send(100, "hold 10\n" + store_five), send(2000, "release\n")]),
      client("bob", [send(500, "hold 5\njob reset - -\njob run - -\nrelease\n"), stop_sending()]),
    ],
    job_queue.drive_controller,
  )

  expected = "held state=store_a\n"
    + "done job=2 from=store_a path=11 captured=- end=reset\n"
    + "done job=3 from=reset path=01110 captured=- end=run\n"
    + "released jobs=2\n"
  expect transcript.ends_with_close("bob", expected)
}

test "whenever a client hangs up, the jobs that run are its earliest, whole and in order" (
  plan: Plan,
  unsent_bytes: Digit,
  leaves_after: Digit,
  resets: Bool,
) with talk {
  lines = plan.lines()
  script = lines.join("")
  sent = script.first_bytes(max(script.size - 3 * Int(unsent_bytes), 0))

  // A reset doesn't wait for the send before it, and `play` expects every step to finish.
  leave = hang_up(50 + 400 * Int(leaves_after), resets)

  _ = play([client("bob", [send(100, sent), leave])], () => {
    if tasks.sleep(1s) is :woke { run_slowly(500ms) }
  })

  ran = jobs_run().map(report => protocol.report_line(report))

  // This is what would have run if Bob had stayed. Half a line never does.
  replies = take_turns([lines[..sent.count("\n")]], expired)[0]
  all_jobs = replies.lines().filter(line => line.starts_with("done ")).map(line => "{line}\n")
  expect all_jobs.join("").starts_with(ran.join(""))
}

test "an ended client is cut off after a minute of silence, or four minutes of sending"
    with talk, Signal = no_sigterm {
  (times, cut_off_ms) = each((0, 60_000), (10, 130_000), (34, 240_000))
  transcript = play(
    [client("ann", [send(0, "job idel - -\n")] + chatter(7000, times))],
    job_queue.drive_controller,
    time: 6m,
  )

  expect transcript.dropped_at_ms is [at_ms] and cut_off_ms <= at_ms <= cut_off_ms + 1000
  expect transcript.ends_with_close("ann", protocol.refusal_line(:unknown_state))
  expect jobs_run().is_empty()
}
