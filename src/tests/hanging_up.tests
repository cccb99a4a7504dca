// What still runs when a client hangs up, or only closes its sending side.
import fake_net
import tasks
import test_peers { send }
import /src/job_queue
import /src/main { play_main }
import /src/model { take_turns }
import /src/protocol
import /src/talk { jobs_run, play, run_slowly, start_after_a_second }
import ./helpers/peers { client, hang_up, stop_sending }
import ./helpers/plans { Plan }
import ./helpers/samples {
  Digit, add_up, expired, first_reply, five_stored, held, read_a, replies_for, replies_to,
  store_five, write_a,
}

test "a client that hangs up early has its whole job run, and nobody else gets its bits"
    with fake_net {
  heard = play_main([
    client("ann", [send(10, "job shift_a 0000000000 1111111111\n"), hang_up()]),
    client("bob", [send(100, "job shift_a 000 000\n")]),
  ])

  expect heard.get("bob") == "done job=2 from=shift_a path=- captured=111 end=shift_a\n"
}

test "a waiting job keeps its turn when its client leaves" with talk {
  clients = [
    client("ann", [send(100, write_a), hang_up(100, resets: each(false, true))]),
    client("bob", [send(300, read_a)]),
  ]

  heard = play(clients, start_after_a_second).heard
  expect heard.get("bob") == replies_for("bob", [("ann", write_a), ("bob", read_a)])
  expect heard.get("ann") == ""
}

test "a client that leaves while it waits for a hold keeps nobody waiting" with talk {
  transcript = play(
    [
      client("ann", [send(100, "hold 600\n"), hang_up(100, resets: each(false, true))]),
      client("bob", [send(300, read_a)]),
    ],
    start_after_a_second,
  )

  expect transcript.heard.get("bob") == first_reply(read_a)
  expect transcript.heard_around("bob", 1000)
}

test "a client that only asks for a hold calls its test off by hanging up" with talk {
  read_back = "job shift_a 00000000 00000000\n"
  transcript = play(
    [
      client("ann", [
        send(100, "hold 10\n" + store_five),
        send(2000, "release\n"),
        send(200, read_back),
      ]),
      client("bob", [send(500, "hold 5\n"), hang_up()]),
    ],
    job_queue.drive_controller,
  )

  expect transcript.heard.get("ann")
    == held
      + five_stored
      + "released jobs=1\n"
      + "done job=2 from=store_a path=0100 captured=10100000 end=shift_a\n"
  expect transcript.heard_around("ann", 2300)
}

test "whenever a client hangs up, the jobs that run are its earliest, whole and in order" (
  plan: Plan,
  unsent_bytes: Digit,
  leaves_after: Digit,
  resets: Bool,
) with talk {
  lines = plan.lines()
  script = lines.join("")
  sent = script.first_bytes(max(script.size - 3 * Int(unsent_bytes), 0))

  // A reset doesn't wait for the send before it, and `play` expects every step to finish.
  leave = hang_up(50 + 400 * Int(leaves_after), resets)

  _ = play([client("bob", [send(100, sent), leave])], () => {
    if tasks.sleep(1s) is :woke { run_slowly(500ms) }
  })

  ran = jobs_run().map(report => protocol.report_line(report))

  // This is what would have run if Bob had stayed. Half a line never does.
  replies = take_turns([lines[..sent.count("\n")]], expired)[0]
  all_jobs = replies.lines().filter(line => line.starts_with("done ")).map(line => "{line}\n")
  expect all_jobs.join("").starts_with(ran.join(""))
}

test "a client that has finished sending still gets every reply" with fake_net {
  fill_b = "job shift_b 000000001 111111110\n"
  heard = play_main([client("ann", [send(10, write_a + fill_b), stop_sending()])])
  expect heard == replies_to([("ann", write_a), ("ann", fill_b)])
}

test "a holder that closes its sending side has its jobs answered, and then the others go on"
    with talk {
  transcript = play(
    [
      client("ann", [send(100, "hold 600\n" + write_a + add_up), stop_sending()]),
      client("bob", [send(300, read_a)]),
    ],
    () => run_slowly(500ms),
  )

  expect transcript.heard
    == replies_to([("ann", "hold 600\n"), ("ann", write_a), ("ann", add_up), ("bob", read_a)])
  expect transcript.heard_around("bob", 1600)
}

test "a client that closes its sending side while its hold waits has its whole test run" with talk {
  transcript = play(
    [
      client("ann", [send(100, "hold 10\n" + store_five), send(2000, "release\n")]),
      client("bob", [send(500, "hold 5\njob reset - -\njob run - -\nrelease\n"), stop_sending()]),
    ],
    job_queue.drive_controller,
  )

  expected = "held state=store_a\n"
    + "done job=2 from=store_a path=11 captured=- end=reset\n"
    + "done job=3 from=reset path=01110 captured=- end=run\n"
    + "released jobs=2\n"
  expect transcript.ends_with_close("bob", expected)
}

test "a holder that closes its sending side after half a line is closed, and its hold ends"
    with talk {
  transcript = play(
    [
      client("ann", [send(100, "hold 600\njob run - -\njob reset - -"), stop_sending()]),
      client("bob", [send(1000, "job idle - -\n")]),
    ],
    job_queue.drive_controller,
  )

  expected = held + "done job=1 from=reset path=01110 captured=- end=run\n"
  expect transcript.ends_with_close("ann", expected)
  expect transcript.heard.get("bob") == "done job=2 from=run path=1 captured=- end=idle\n"
  expect transcript.heard_around("bob", 1000)
}
