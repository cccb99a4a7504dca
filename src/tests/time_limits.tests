// The minute that a client has to send or to read, which doesn't run while it waits for its turn.
import fake_net
import tasks
import test_peers { send }
import server/scenarios { wait, write_bytes }
import /src/job_queue
import /src/main { ask, play_main, with_server }
import /src/talk { play }
import ./helpers/peers { client, newcomer, resume_reading, stop_reading }
import ./helpers/samples { add_up, expired, replies_for, replies_to, scan, write_a }

test "a client is disconnected once it has been silent for a minute" with scenarios {
  unfinished = each("", "job idle 0 0")
  with_server(() => {
    expect ask("ann", "job reset - -\n").starts_with("done job=1 ")
    wait(59s)
    expect ask("ann", "job reset - -\n{unfinished}").starts_with("done job=2 ")
    expect not write_bytes("ann", "", 59s).is_closed()

    last = write_bytes("ann", "", 2s)
    expect last.is_closed() and last.bytes().is_empty()
    expect ask("bob", "job reset - -\n") == "done job=3 from=reset path=- captured=- end=reset\n"
  })
}

test "a silent holder is disconnected after a minute, and only told if its hold expired first"
    with scenarios {
  seconds = each(60, 61, 600)
  unfinished = each("", "job idle")
  with_server(() => {
    expect ask("ann", "hold {seconds}\n{unfinished}") == "held state=reset\n"
    expect write_bytes("bob", "job idle - -\n", 59s).bytes().is_empty()

    last = write_bytes("ann", "", 2s)
    expect last.is_closed()
    expect last.bytes() == if seconds == 60 { expired } else { "" }
    expect ask("bob", "") == "done job=1 from=reset path=0 captured=- end=idle\n"
  })
}

// Plays a client that sends a long job and a short one, and reads nothing for this long. Returns
// what it then receives, and what another client does afterward.
fn pause_reading(pause: Duration) -> (Text, Text) {
  heard = play_main(
    [
      client("ann", [
        stop_reading(),
        send(10, scan(200_000, "0") + "job idle - -\n"),
        resume_reading(pause.ms()),
      ]),
      newcomer("bob", 70_000, "job run - -\n"),
    ],
    time: 80s,
  )

  (heard.get("ann") else "", heard.get("bob") else "")
}

test "a client may leave a reply unread for just under a minute" with fake_net {
  (ann, bob) = pause_reading(59s)
  expect ann
    == "done job=1 from=reset path=0100 captured={"0".repeat(200_000)} end=shift_a\n"
      + "done job=2 from=shift_a path=110 captured=- end=idle\n"
  expect bob.starts_with("done job=3 from=idle ")
}

test "a client that reads nothing for a minute is disconnected, and its next job doesn't run"
    with fake_net {
  (ann, bob) = pause_reading(62s)
  expect not ann.contains("\n")
  expect bob.starts_with("done job=2 from=shift_a ")
}

test "a holder that stops reading for a minute loses a longer hold" with talk {
  long_job = scan(200_000)
  transcript = play(
    [
      client("ann", [stop_reading(), send(100, "hold 600\n" + long_job)]),
      client("bob", [send(500, "job idle - -\n")]),
    ],
    job_queue.drive_controller,
  )

  expect transcript.heard.get("bob") == "done job=2 from=shift_a path=110 captured=- end=idle\n"
  expect transcript.heard_at_ms.get("bob") is some(at_ms) and 60_000 <= at_ms <= 62_000
}

test "a client that neither sends nor reads loses its place after a minute" with talk {
  job = scan(each(8, 60_000, 200_000))
  transcript = play(
    [client("ann", [stop_reading(), send(0, job)]), newcomer("bob", 62_000, add_up)],
    job_queue.drive_controller,
    max_connections: 1,
  )

  expect transcript.heard.get("bob") == replies_for("bob", [("ann", job), ("bob", add_up)])
}

test "a client that waits over a minute for its turn isn't disconnected" with talk {
  transcript = play([client("ann", [send(100, write_a)])], () => {
    if tasks.sleep(90s) is :woke { job_queue.drive_controller() }
  })

  expect transcript.heard == replies_to([("ann", write_a)])
}

test "nobody is disconnected for waiting out the longest hold, and then they have their minute"
    with scenarios {
  with_server(() => {
    expect ask("ann", "hold 600\n") == "held state=reset\n"
    expect ask("bob", "job reset - -\njob res") == ""
    expect ask("cat", "hold 100\n") == ""
    expect ask("dan", "hold 100\njob res") == ""
    for number in 1..=11 {
      wait(50s)
      expect ask("ann", "job reset - -\n").starts_with("done job={number} ")
    }

    expect write_bytes("ann", "", 50s).bytes() == expired
    expect ask("bob", "").starts_with("done job=12 ")
    expect ask("cat", "") == "held state=reset\n"
    wait(55s)
    expect ask("bob", "et - -\n") == ""
    expect ask("cat", "release\n") == "released jobs=0\n"
    expect ask("dan", "") == "held state=reset\n"
    wait(55s)
    expect ask("dan", "et - -\nrelease\n").ends_with("end=reset\nreleased jobs=1\n")
    expect ask("bob", "").starts_with("done job=14 ")
  })
}
