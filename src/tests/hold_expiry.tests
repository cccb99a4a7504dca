// When a hold's time is up, and how its holder is told.
import test_peers { Step, send }
import server/scenarios { wait }
import /src/job_queue
import /src/main { ask, with_server }
import /src/talk { play, run_slowly }
import ./helpers/peers { client, resume_reading, stop_reading, stop_sending }
import ./helpers/samples {
  add_up, expired, first_reply, five_stored, held, replies_for, scan, store_five,
}

test "a hold's time counts from its grant, and one that has ended never expires" with scenarios {
  with_server(() => {
    expect ask("ann", "hold 3\n") == "held state=reset\n"
    expect ask("bob", "hold 2\n") == ""
    wait(1.4s)
    expect ask("ann", "release\n") == "released jobs=0\n"
    expect ask("bob", "") == "held state=reset\n"
    wait(1s)
    expect ask("bob", "job idle - -\n") == "done job=1 from=reset path=0 captured=- end=idle\n"
    expect ask("bob", "release\n") == "released jobs=1\n"
    wait(2s)
    expect ask("ann", "job idle - -\n") == "done job=2 from=idle path=- captured=- end=idle\n"
    expect ask("bob", "job idle - -\n") == "done job=3 from=idle path=- captured=- end=idle\n"
  })
}

test "a second hold isn't ended by the first one's time" with scenarios {
  with_server(() => {
    expect ask("ann", "hold 1\nrelease\nhold 10\n")
      == "held state=reset\nreleased jobs=0\nheld state=reset\n"
    wait(5s)
    expect ask("ann", "release\n") == "released jobs=0\n"
  })
}

test "a hold expires on time though its holder has sent half a line" with talk {
  transcript = play(
    [
      client("ann", [send(100, "hold 1\n{store_five}job reset")]),
      client("bob", [send(400, "job shift_a 00000000 00000000\n")]),
    ],
    job_queue.drive_controller,
  )

  expect transcript.heard.get("ann") == held + five_stored + expired
  expect transcript.heard.get("bob")
    == "done job=2 from=store_a path=0100 captured=10100000 end=shift_a\n"
  expect transcript.heard_around("ann", 1100) and transcript.heard_around("bob", 1100)
  expect transcript.endings.get("ann") is some(end) and end.kind == :ended and end.at_ms < 1500
}

test "a hold expires on time though its holder has stopped reading, and it's told after its replies"
    with talk {
  long_job = scan(200_000)
  later = each("job reset - -\n", "job continue - -\n", "release\n", "hold 5\n", "nonsense\n")
  transcript = play(
    [
      client("ann", [
        send(100, "hold 2\n"),
        stop_reading(300),
        send(0, long_job + later),
        resume_reading(10_000),
      ]),
      client("bob", [send(500, "job idle - -\n")]),
    ],
    job_queue.drive_controller,
  )

  expect transcript.heard.get("bob") == "done job=2 from=shift_a path=110 captured=- end=idle\n"
  expect transcript.heard_around("bob", 2100)
  expect transcript.heard.get("ann") == held + first_reply(long_job) + expired
}

test "a holder that sends without a pause only overstays to finish one job" with talk {
  ending: List<Step> = each([], [stop_sending()])
  transcript = play(
    [
      client("ann", [send(100, "hold 1\n" + add_up.repeat(20))] + ending),
      client("bob", [send(300, "job run - -\n")]),
    ],
    () => run_slowly(700ms),
  )

  turns: List<(Str, Str)> = [("ann", add_up), ("ann", add_up), ("bob", "job run - -\n")]
  expect transcript.heard.get("ann") == held + replies_for("ann", turns) + expired
  expect transcript.heard.get("bob") == replies_for("bob", turns)
}
