import sim
import test_peers { Client, Step, send }
import unix { FakeProcess }
import server/fakes { FakeSignal }
import server/mailbox
import ./controller { Controller }
import ./job_queue { Jobs }
import ./machine { State }
import ./model { Model, request_for, take_turns }
import ./tests/helpers/peers {
  Transcript, client, hang_up, newcomer, read_slowly, resume_reading, stop_reading, stop_sending,
}
import ./tests/helpers/plans { Plan }
import ./tests/helpers/samples {
  Digit, add_up, busy, expired, first_reply, five_stored, held, read_a, replies_for, replies_to,
  scan, store_five, write_a, write_b,
}

data Arrival { rank: u8, start: State, steps: List<u8> }
type Arrivals = List<Arrival> where 2 <= it.size <= 8

test "jobs that wait together run in the order they were queued" (arrivals: Arrivals) with talk {
  // The clients connect in the order of the list, and send in the order of their ranks.
  names = List.filled_by(arrivals.size, at => "client-{at}")
  requests = arrivals.map(arrival => request_for(arrival.start.name, arrival.steps))
  order = List.filled_by(arrivals.size, at => at).sorted_by(at => arrivals[at].rank)
  clients = List.filled_by(arrivals.size, at => {
    turn = order.find(at) else panic("every client has a turn")
    client(names[at], [send(100 + 50 * turn, requests[at])])
  })

  expect play(clients, start_after_a_second).heard
    == replies_to(order.map(at => (names[at][..], requests[at][..])))
}

test "clients take turns, however far ahead one has sent" with talk {
  clients = [
    client("ann", [send(100, write_a.repeat(50))]),
    client("bob", [send(300, read_a + add_up + read_a)]),
    client("cat", [send(200, write_b), send(200, add_up)]),
  ]

  turns: List<(Str, Str)> = [
    ("ann", write_a),
    ("cat", write_b),
    ("bob", read_a),
    ("ann", write_a),
    ("cat", add_up),
    ("bob", add_up),
    ("ann", write_a),
    ("bob", read_a),
  ]

  // A job takes longer than a slow write, so each client is back in the queue for its next turn.
  expect play(clients, () => run_slowly(500ms)).heard
    == replies_to(turns + List.filled(47, ("ann", write_a)))
}

test "a waiting job keeps its turn when its client leaves" with talk {
  clients = [
    client("ann", [send(100, write_a), hang_up(100, resets: each(false, true))]),
    client("bob", [send(300, read_a)]),
  ]

  heard = play(clients, start_after_a_second).heard
  expect heard.get("bob") == replies_for("bob", [("ann", write_a), ("bob", read_a)])
  expect heard.get("ann") == ""
}

test "a reply doesn't wait for the client's next job to have its turn" with talk {
  transcript = play([client("ann", [send(100, write_a + add_up), hang_up(1000)])], run_only_one_job)
  expect transcript.heard == replies_to([("ann", write_a)])
}

test "a holder that closes its sending side has its jobs answered, and then the others go on"
    with talk {
  transcript = play(
    [
      client("ann", [send(100, "hold 600\n" + write_a + add_up), stop_sending()]),
      client("bob", [send(300, read_a)]),
    ],
    () => run_slowly(500ms),
  )

  expect transcript.heard
    == replies_to([("ann", "hold 600\n"), ("ann", write_a), ("ann", add_up), ("bob", read_a)])
  expect transcript.heard_around("bob", 1600)
}

test "a client that leaves while it waits for a hold keeps nobody waiting" with talk {
  transcript = play(
    [
      client("ann", [send(100, "hold 600\n"), hang_up(100, resets: each(false, true))]),
      client("bob", [send(300, read_a)]),
    ],
    start_after_a_second,
  )

  expect transcript.heard.get("bob") == first_reply(read_a)
  expect transcript.heard_around("bob", 1000)
}

test "a full server says that it's busy, runs nothing of that client's, and serves it later"
    with talk {
  clients = [
    client("ann", [send(10, write_a), send(400, add_up)]),
    client("bob", [send(20, write_b), hang_up(500)]),
    newcomer("cat", 200, write_b),
    newcomer("dan", 1000, read_a),
  ]

  transcript = play(clients, job_queue.drive_controller, max_connections: 2)
  var expected = replies_to([("ann", write_a), ("bob", write_b), ("ann", add_up), ("dan", read_a)])
  expected["cat"] = busy
  expect transcript.heard == expected
  expect transcript.endings.get("cat") is some(end) and end.kind == :ended and end.at_ms < 1000
}

test "a client that has sent nothing gives up its place in a full server" with talk {
  clients = [client("ann", []), newcomer("bob", 6000, write_a)]

  transcript = play(clients, job_queue.drive_controller, max_connections: 1)
  var expected = replies_to([("bob", write_a)])
  expected["ann"] = busy
  expect transcript.heard == expected
  expect transcript.endings.get("ann") is some(end) and end.at_ms < 7000
}

test "a holder and a client that waits for a hold keep their places in a full server" with talk {
  clients = [
    client("ann", [send(100, "hold 30\n"), send(20_000, "release\n")]),
    client("bob", [send(300, "hold 30\n"), send(21_000, "release\n")]),
    newcomer("cat", 10_000, write_a),
  ]

  heard = play(clients, job_queue.drive_controller, max_connections: 2).heard
  expect heard.get("ann") == held + "released jobs=0\n" and heard.get("bob") == heard.get("ann")
  expect heard.get("cat") == busy
}

test "a client that only asks for a hold calls its test off by hanging up" with talk {
  read_back = "job shift_a 00000000 00000000\n"
  transcript = play(
    [
      client("ann", [
        send(100, "hold 10\n" + store_five),
        send(2000, "release\n"),
        send(200, read_back),
      ]),
      client("bob", [send(500, "hold 5\n"), hang_up()]),
    ],
    job_queue.drive_controller,
  )

  expect transcript.heard.get("ann")
    == held
      + five_stored
      + "released jobs=1\n"
      + "done job=2 from=store_a path=0100 captured=10100000 end=shift_a\n"
  expect transcript.heard_around("ann", 2300)
}

test "a client that closes its sending side while its hold waits has its whole test run" with talk {
  transcript = play(
    [
      client("ann", [send(100, "hold 10\n" + store_five), send(2000, "release\n")]),
      client("bob", [send(500, "hold 5\njob reset - -\njob run - -\nrelease\n"), stop_sending()]),
    ],
    job_queue.drive_controller,
  )

  expected = "held state=store_a\n"
    + "done job=2 from=store_a path=11 captured=- end=reset\n"
    + "done job=3 from=reset path=01110 captured=- end=run\n"
    + "released jobs=2\n"
  expect transcript.ends_with_close("bob", expected)
}

test "whenever a client hangs up, the jobs that run are its earliest, whole and in order" (
  plan: Plan,
  unsent_bytes: Digit,
  leaves_after: Digit,
  resets: Bool,
) with talk {
  lines = plan.lines()
  script = lines.join("")
  sent = script.first_bytes(max(script.size - 3 * Int(unsent_bytes), 0))

  // A reset doesn't wait for the send before it, and `play` expects every step to finish.
  leave = hang_up(50 + 400 * Int(leaves_after), resets)

  _ = play([client("bob", [send(100, sent), leave])], () => {
    if tasks.sleep(1s) is :woke { run_slowly(500ms) }
  })

  ran = jobs_run().map(report => protocol.report_line(report))

  // This is what would have run if Bob had stayed. Half a line never does.
  replies = take_turns([lines[..sent.count("\n")]], expired)[0]
  all_jobs = replies.lines().filter(line => line.starts_with("done ")).map(line => "{line}\n")
  expect all_jobs.join("").starts_with(ran.join(""))
}
