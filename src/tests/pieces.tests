// Cutting a job into pieces with `continue`.
import tasks
import test_peers { send }
import server/scenarios { close, write_bytes }
import /src/machine { State }
import /src/main { ask, expect_refusal, with_server }
import /src/model { Model, request_for }
import /src/talk { play, run_slowly }
import ./helpers/peers { client }
import ./helpers/samples { store_five, write_a, write_b }

test "a job can continue from where the last one ended" with scenarios {
  with_server(() => {
    expect ask("ann", "job shift_a 0000 1010\n")
      == "done job=1 from=reset path=0100 captured=0000 end=shift_a\n"
    expect ask("ann", "job continue 000011 000000\n")
      == "done job=2 from=shift_a path=- captured=0000 end=store_a\n"
    expect ask("ann", "job shift_a 00000000 00000000\n")
      == "done job=3 from=store_a path=0100 captured=10100000 end=shift_a\n"
  })
}

test "jobs that continue may be sent ahead, and count in a hold" with scenarios {
  with_server(() => {
    expect ask("ann", "hold 10\n") == "held state=reset\n"
    expect ask("bob", "job idle - -\n") == ""
    pieces = "job continue 1000 0000\njob continue 0111000000 0000000000\njob continue 0000 0000\n"
    expect ask("ann", "{store_five}{pieces}release\n").lines() == [
      "done job=1 from=reset path=0100 captured=00000000 end=store_a",
      "done job=2 from=store_a path=- captured=- end=run",
      "done job=3 from=run path=- captured=1111 end=shift_b",
      "done job=4 from=shift_b path=- captured=0000 end=shift_b",
      "released jobs=4",
    ]
    expect ask("bob", "") == "done job=5 from=shift_b path=110 captured=- end=idle\n"
  })
}

test "a hold or a release doesn't change which job was the last" with scenarios {
  with_server(() => {
    expect ask("ann", "job pause_b - -\n")
      == "done job=1 from=reset path=011010 captured=- end=pause_b\n"
    expect ask("ann", "hold 10\n") == "held state=pause_b\n"
    expect ask("ann", "job continue - -\n")
      == "done job=2 from=pause_b path=- captured=- end=pause_b\n"
    expect ask("ann", "release\n") == "released jobs=1\n"
    expect ask("ann", "job continue 10 01\n")
      == "done job=3 from=pause_b path=- captured=0 end=shift_b\n"
  })
}

test "a job continues from its own client's last end, though another has moved the controller"
    with scenarios {
  holds_first = each(false, true)
  with_server(() => {
    expect ask("ann", "job shift_a 00000000 11111111\n").ends_with(" end=shift_a\n")
    expect ask("bob", "job idle - -\n") == "done job=2 from=shift_a path=110 captured=- end=idle\n"
    if holds_first { expect ask("ann", "hold 10\n") == "held state=idle\n" }
    expect ask("ann", "job continue 0000 0000\n")
      == "done job=3 from=idle path=100 captured=1111 end=shift_a\n"
  })
}

test "a new connection has nothing to continue" with scenarios {
  with_server(() => {
    expect ask("ann", "job run - -\n") == "done job=1 from=reset path=01110 captured=- end=run\n"
    close("ann")
    expect_refusal("ann", "job continue 0 0\n", "nothing_to_continue")
    expect ask("bob", "job idle - -\n") == "done job=2 from=run path=1 captured=- end=idle\n"
  })
}

test "nothing_to_continue doesn't wait for a hold, and ends the client's own" with scenarios {
  with_server(() => {
    expect ask("ann", "hold 600\n") == "held state=reset\n"
    expect_refusal("bob", "job continue - -\n", "nothing_to_continue")
    expect ask("cat", "job idle - -\n") == ""
    expect_refusal("ann", "job continue 0 0\n", "nothing_to_continue")
    expect ask("cat", "") == "done job=1 from=reset path=0 captured=- end=idle\n"
  })
}

test "a new client's malformed continue is refused for what's wrong with it" with scenarios {
  with_server(() => {
    too_many = "0".repeat(1_000_001)
    expect_refusal("ann", "job continue 012 000\n", "bad_bits")
    expect_refusal("bob", "job continue 0 00\n", "length_mismatch")
    expect_refusal("cat", "job Continue - -\n", "unknown_state")
    expect_refusal("dan", "job continue\n", "bad_request")
    expect_refusal("eve", "continue 0 0\n", "bad_request")
    expect_refusal("fay", "job continue {too_many} {too_many}\n", "too_long")
  })
}

test "clients that race each other all continue from their own last end" with scenarios {
  starts = ["shift_a", "run", "pause_b"]
  with_server(() => {
    replies = simulate(only: [], () => tasks.map_index(starts.size, number => {
      [starts[number], "continue", "continue"].map(start => {
        reply = write_bytes("client-{number}", "job {start} 00 11\n", 30s)
        (starts[number], reply.bytes().utf8_lossy())
      })
    }))

    // Each client's steps stay in its first start, so every job is answered as if it had named
    // that.
    var plain = Model {}
    for (start, reply) in replies.flat_map(own => own).sorted_by(((_, reply)) => reply[..]) {
      expect reply == plain.answer("job {start} 00 11")
    }
  })
}

type Pieces = List<List<u8>> where 2 <= it.size <= 6

// The bits that these replies captured, joined together.
fn captured_in(replies: [Str]) -> Text {
  fields =
    replies.flat_map(reply => reply.words().filter_map(word => word.strip_prefix("captured=")))
  fields.join("").replace("-", "")
}

test "pieces in a hold do what the uncut job does" (start: State, pieces: Pieces) with talk {
  // The registers are filled first. Afterward, the chain and both registers are read back.
  reading = each("store_a", "store_b")
  setup: List<Text> = [write_a, write_b]
  probes: List<Text> = [
    "job {reading} - -\n",
    "job shift_a 00000000 00000000\n",
    "job shift_b 00000000 00000000\n",
  ]

  cut = List.filled_by(pieces.size, at => {
    request_for(if at == 0 { start.name } else { "continue" }, pieces[at])
  })

  // Bob's job would wipe the device if it ran between two pieces.
  clients = [
    client("ann", [send(100, "hold 60\n{(setup + cut + probes).join("")}release\n")]),
    client("bob", [send(400, "job reset - -\n")]),
  ]
  heard = play(clients, () => run_slowly(500ms)).heard.get("ann") else ""
  replies = heard.lines()[1 + setup.size..]

  var plain = Model {}
  for job in setup { _ = plain.answer(job) }
  uncut = plain.answer(request_for(start.name, pieces.flat_map(piece => piece)))
  expect captured_in(replies[..cut.size]) == captured_in([uncut])
  expect replies[1..cut.size].all(reply => reply.contains(" path=- "))

  // Only the job numbers differ.
  plain.jobs += cut.size - 1
  for at, probe in probes { expect "{replies[cut.size + at]}\n" == plain.answer(probe) }
}
