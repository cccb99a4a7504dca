// What SIGTERM does to waiting jobs, to holds and to replies that are still on their way.
import test_peers { send }
import server/fakes { FakeSignal }
import server/scenarios { checkpoint, send_sigterm, write_bytes }
import /src/job_queue
import /src/main { ask, expect_refusal, with_server }
import /src/talk { jobs_run, play, run_only_one_job, run_slowly, start_after_a_second }
import ./helpers/causes { Cause }
import ./helpers/peers { client, read_slowly, resume_reading, stop_reading }
import ./helpers/samples {
  Digit, add_up, first_reply, held, read_a, replies_to, scan, write_a, write_b,
}

const sigterm = FakeSignal { at_ms: 500 }

test "a shutdown doesn't wait for an idle or a refused client that has read everything"
    with scenarios {
  is_refused = each(false, true)
  with_server(() => {
    if is_refused {
      expect_refusal("ann", "job idel - -\n", "unknown_state")
    } else {
      expect ask("ann", "job reset - -\n").starts_with("done job=1 ")
    }

    since = checkpoint()
    send_sigterm()
    expect since.exit_codes() == [0]
    elapsed_ms = checkpoint().at - since.at
    expect elapsed_ms < 1000
  })
}

test "a shutdown runs and answers the waiting jobs, and queues no more"
    with talk, Signal = sigterm {
  clients = [
    client("ann", [send(100, write_a.repeat(5))]),
    client("bob", [send(200, read_a), send(500, add_up)]),
    client("cat", [send(300, write_b)]),
    client("dan", [send(400, "job run 0"), send(300, " 0\n")]),
  ]

  transcript = play(clients, start_after_a_second)
  var expected = replies_to([("ann", write_a), ("bob", read_a), ("cat", write_b)])
  expected["dan"] = ""
  expect transcript.heard == expected
  expect transcript.all_closed_by(1500)
}

test "a shutdown waits for a client to read a long reply" with talk, Signal = sigterm {
  request = scan(200_000, "10")
  clients = [client("ann", [read_slowly(10_000, every_ms: 100), send(10, request)])]

  transcript = play(clients, job_queue.drive_controller)
  expect transcript.heard == replies_to([("ann", request)])
  expect transcript.endings.get("ann") is some(end) and end.kind == :ended and end.at_ms > 1500
}

test "a shutdown that runs out of time still sends the replies to jobs that ran"
    with talk, Signal = sigterm {
  clients = [client("ann", [send(100, write_a + add_up)]), client("bob", [send(200, read_a)])]

  transcript = play(clients, run_only_one_job)
  var expected = replies_to([("ann", write_a)])
  expected["bob"] = ""
  expect transcript.heard == expected
  expect transcript.all_closed_by(sigterm.at_ms + 4000)
}

test "a shutdown with a long queue starts no job too late to answer it"
    with talk, Signal = sigterm {
  // The queue holds 5 s of work, and each reply takes half a second to read.
  request = scan(50_000, "10")
  steps = [read_slowly(10_000, every_ms: 100), send(10, request)]
  clients = List.filled_by(10, at => client("client-{at}", steps))

  transcript = play(clients, () => run_slowly(500ms))
  answered = transcript.heard.count((_, heard) => heard.ends_with("\n"))
  expect answered == jobs_run().size
  expect answered == 3  // These start within a second of SIGTERM.
  expect transcript.all_closed_by(sigterm.at_ms + 4000)
}

data Load { sent_at: Digit, size: Digit, jobs_ahead: Digit }
type Loads = List<Load> where 8 <= it.size <= 10  // The simulated server has room for ten.

test "a shutdown answers every job that ran, whatever the load" (loads: Loads, slowness: Digit)
    with talk, Signal = sigterm {
  // A job takes up to half a second to run, and its reply as long again to read.
  clients = List.filled_by(loads.size, at => {
    requests = scan(1 + 10_000 * Int(loads[at].size)).repeat(1 + Int(loads[at].jobs_ahead) % 3)
    client("client-{at}", [
      read_slowly(20_000, every_ms: 100),
      send(50 * Int(loads[at].sent_at), requests),
    ])
  })

  transcript = play(clients, () => run_slowly(500ms - 50ms * Int(slowness)))
  var answered = 0
  for _, heard in transcript.heard {
    expect heard.is_empty() or heard.ends_with(" end=shift_a\n")
    answered += heard.lines().size
  }

  expect answered == jobs_run().size
  expect transcript.all_closed_by(sigterm.at_ms + 4000)
}

test "a shutdown ends the hold, runs the waiting jobs and grants no more holds" with scenarios {
  with_server(() => {
    expect ask("ann", "hold 600\n") == "held state=reset\n"
    expect ask("bob", "job idle - -\n") == ""
    expect ask("cat", "hold 10\n") == ""
    expect ask("dan", "job run - -\n") == ""
    since = checkpoint()
    send_sigterm()
    expect since.exit_codes() == [0]

    expect ask("bob", "") == "done job=1 from=reset path=0 captured=- end=idle\n"
    expect ask("dan", "") == "done job=2 from=idle path=1110 captured=- end=run\n"
    for name in ["ann", "cat"] {
      last = write_bytes(name, "", 1s)
      expect last.is_closed() and last.bytes().is_empty()
    }
  })
}

test "a shutdown ends a hold at once, whatever its holder is doing" with talk, Signal = sigterm {
  // The hold's time would be up during the shutdown.
  long_job = "job reset {"1".repeat(200_000)} {"0".repeat(200_000)}"
  unfinished = each("", "job idle", long_job)
  transcript = play(
    [
      client("ann", [send(10, "hold 1\n{unfinished}")]),
      client("bob", [send(250, "job idle - -\n")]),
    ],
    job_queue.drive_controller,
  )

  expect transcript.heard.get("ann") == held
  expect transcript.heard.get("bob") == "done job=1 from=reset path=0 captured=- end=idle\n"
  expect transcript.heard_around("bob", sigterm.at_ms)
  expect transcript.all_closed_by(sigterm.at_ms + 4000)
}

test "a shutdown doesn't wait for a holder to read, and grants no more holds"
    with talk, Signal = sigterm {
  long_job = scan(200_000)
  transcript = play(
    [
      client("ann", [
        stop_reading(),
        send(10, "hold 1\n" + long_job + add_up),
        resume_reading(2000),
      ]),
      client("cat", [send(200, "hold 10\n" + add_up)]),
      client("bob", [send(300, read_a)]),
    ],
    job_queue.drive_controller,
  )

  var expected = replies_to([("ann", "hold 1\n"), ("ann", long_job), ("bob", read_a)])
  expected["cat"] = ""
  expect transcript.heard == expected
  expect transcript.heard_around("bob", sigterm.at_ms)
  expect transcript.all_closed_by(sigterm.at_ms + 4000)
}

test "a shutdown lets a holder's job finish ahead of the others" with talk, Signal = sigterm {
  transcript = play(
    [
      client("ann", [send(100, "hold 600\n" + write_a + add_up)]),
      client("bob", [send(300, read_a)]),
    ],
    () => run_slowly(700ms),
  )

  expect transcript.heard == replies_to([("ann", "hold 600\n"), ("ann", write_a), ("bob", read_a)])
}

test "nothing that a client sends in a shutdown is carried out, or costs a reply"
    with talk, Signal = FakeSignal { at_ms: 5000 } {
  job = scan(each(40_000, 60_000))
  cause: Cause? = each(none, :misspelled, :long_line, :overstayed)
  late_ms = 5000 + each(100, 2500, 3200, 3600)
  transcript = play(
    [
      client("ann", [
        stop_reading(),
        send(0, cause?.lines_around(job) else job),
        send(late_ms, "job idle - -\n"),
        resume_reading(20),
      ]),
    ],
    job_queue.drive_controller,
  )

  report = first_reply(job)
  expect transcript.ends_with_close("ann", cause?.replies_around(report) else report)
  expect jobs_run().size == 1 and transcript.all_closed_by(5000 + 4000)
}
