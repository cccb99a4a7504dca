// Who runs during a hold, and who goes next once it's released or its connection ends.
import sim
import tasks
import test_peers { send }
import server/listener
import server/scenarios { close, write_bytes }
import /src/closing
import /src/job_queue
import /src/main { ask, expect_refusal, with_server }
import /src/model { take_turns }
import /src/talk { play, run_slowly }
import ./helpers/peers { client, newcomer }
import ./helpers/plans { Plan }
import ./helpers/samples { expired, five_stored, store_five }

test "nobody else's job runs inside a hold" with scenarios {
  with_server(() => {
    expect ask("ann", "hold 10\n") == "held state=reset\n"
    expect ask("ann", store_five) == five_stored
    expect ask("bob", "job reset - -\n") == ""
    expect ask("ann", "job run 000 000\n") == "done job=2 from=store_a path=10 captured=- end=run\n"
    expect ask("ann", "job shift_b 00000000 00000000\n")
      == "done job=3 from=run path=11100 captured=11110000 end=shift_b\n"
    expect ask("bob", "") == ""
    expect ask("ann", "release\n") == "released jobs=3\n"
    expect ask("bob", "") == "done job=4 from=shift_b path=1111 captured=- end=reset\n"
  })
}

test "jobs and holds go on in their queued order, and a second hold goes to the back"
    with scenarios {
  with_server(() => {
    expect ask("ann", "hold 10\n") == "held state=reset\n"
    expect ask("bob", "job idle - -\n") == ""
    expect ask("cat", "hold 10\n") == ""
    expect ask("dan", "job run - -\n") == ""
    expect ask("ann", "release\nhold 10\n") == "released jobs=0\n"
    expect ask("bob", "") == "done job=1 from=reset path=0 captured=- end=idle\n"
    expect ask("cat", "") == "held state=idle\n"
    expect ask("cat", "job pause_a - -\n")
      == "done job=2 from=idle path=1010 captured=- end=pause_a\n"
    expect ask("cat", "release\n") == "released jobs=1\n"
    expect ask("dan", "") == "done job=3 from=pause_a path=11110 captured=- end=run\n"
    expect ask("ann", "") == "held state=run\n"
  })
}

test "other clients' bad requests are refused at once, and leave the hold alone" with scenarios {
  with_server(() => {
    expect ask("ann", "hold 600\n") == "held state=reset\n"
    for line in [
      "hold", "hold 0", "hold 601", "hold 0005", "hold +5", "hold 1.5", "hold 5 5", "release now",
    ] {
      expect_refusal("bob", "{line}\n", "bad_request")
      close("bob")
    }

    expect_refusal("bob", "release\n", "not_held")
    expect ask("ann", "release\n") == "released jobs=0\n"
    expect_refusal("ann", "release\n", "not_held")
  })
}

test "a hold ends with its connection" with scenarios {
  ending = each("hang up", "unknown_state", "already_held", "bad_request", "too_long")
  with_server(() => {
    expect ask("ann", "hold 600\njob run - -\n")
      == "held state=reset\ndone job=1 from=reset path=01110 captured=- end=run\n"
    expect ask("bob", "job idle - -\n") == ""
    match ending {
      "hang up" => close("ann")
      "unknown_state" => expect_refusal("ann", "job nowhere - -\n", ending)
      "already_held" => expect_refusal("ann", "hold 5\n", ending)
      "bad_request" => expect_refusal("ann", "hold 0\n", ending)
      else => expect_refusal("ann", "0".repeat(2_001_000), ending)
    }

    expect write_bytes("bob", "", 100ms).bytes()
      == "done job=2 from=run path=1 captured=- end=idle\n"
  })
}

test "a connection that crashes gives up its hold, granted or not" with talk {
  sim.allow_panics(1)
  controller_starts = each(0s, 1s)
  clients = [client("ann", [send(100, "hold 600\n")]), newcomer("bob", 300, "job idle - -\n")]

  began = Clock.monotonic()
  transcript = peers.play(clients, 5s, () => {
    _ = listener.serve(
      "127.0.0.1",
      8090,
      talk.options(),
      _ => {},
      connection => {
        is_ann = Clock.monotonic() - began < 300ms
        tasks.cancel_when(
          () => talk.handle_connection(edit connection),
          () => {
            if tasks.sleep(if is_ann { 600ms } else { forever }) is :woke { panic("a crash") }
          },
        )
      },
      closing.send_goodbye,
      background: () => {
        if tasks.sleep(controller_starts) is :woke { job_queue.drive_controller() }
      },
    )
  })

  expect transcript.heard.get("bob") == "done job=1 from=reset path=0 captured=- end=idle\n"
  expect transcript.heard_around("bob", max(600, controller_starts.ms()))
}

test "tests that race each other inside holds all read back their own sum" with scenarios {
  lines = [
    "hold 10\n",
    "job reset - -\n",
    store_five,
    "job run 000 000\n",
    "job shift_b 00000000 00000000\n",
    "release\n",
  ]
  with_server(() => {
    replies = simulate(only: [], () => tasks.map_index(3, number => {
      lines.map(line => {
        reply = write_bytes("client-{number}", line, 30s)
        reply.bytes().utf8_lossy()
      })
    }))

    for own in replies {
      expect own[4].contains(" captured=11110000 ") and own[5] == "released jobs=4\n"
    }
  })
}

type Plans = List<Plan> where 2 <= it.size <= 4

test "any mix of jobs and holds gets the plain model's turns" (plans: Plans) with talk {
  scripts = plans.map(plan => plan.lines())
  clients =
    List.filled_by(plans.size, at => client("{at}", [send(100 + 200 * at, scripts[at].join(""))]))

  // Every turn has a job, which takes long enough for the last client to be back in the queue.
  heard = play(clients, () => {
    if tasks.sleep(1s) is :woke { run_slowly(500ms) }
  }).heard

  for at, expected in take_turns(scripts, expired) { expect heard.get("{at}") == expected }
}
