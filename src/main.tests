// These tests run the real main on a simulated network and clock.
import concurrency_check { Timing }
import fake_net
import system { FakeEnv }
import test_peers { Client, send }
import unix { FakeProcess }
import server/scenarios { checkpoint, close, send_sigterm, wait, write_bytes }
import ./model { Model }
import ./tests/helpers/peers {
  client, hang_up, newcomer, resume_reading, stop_reading, stop_sending,
}
import ./tests/helpers/samples { expired, five_stored, scan, store_five }

pub fn with_server(scenario: fn()) {
  scenarios.run(main, settings: ["--listen", "127.0.0.1:8090"], scenario)
}

// Sends text on the named connection, which stays open, and returns what arrives within a second.
pub fn ask(connection: Str, text: Str) -> Text {
  write_bytes(connection, text, 1s).bytes().utf8_lossy()
}

// Sends a line, and expects that it's refused with this code and the connection is closed.
pub fn expect_refusal(connection: Str, text: Str, code: Str) {
  reply = write_bytes(connection, text, 1s)
  expect reply.bytes().starts_with("error {code} ") and reply.bytes().utf8_lossy().lines().size == 1
  expect reply.is_closed()
}

// Runs the real main beside scripted clients, and returns all that each one received.
pub fn play_main(clients: [Client], time: Duration = 10s) -> Map<Text, Text> {
  peers.play(clients, time, () => {
    env = FakeEnv { arguments: ["--listen", "127.0.0.1:8090"], trusts_arguments: true }
    with Env = take env, Process = FakeProcess {} { _ = main() }
  }).heard
}

test "clients share one controller" with scenarios {
  with_server(() => {
    expect ask("ann", "job reset 01 00\n")
      == "done job=1 from=reset path=- captured=- end=select_a\n"
    expect ask("bob", "job select_a 00 00\r\n")
      == "done job=2 from=select_a path=- captured=- end=shift_a\n"
  })
}

test "a job is told the path from where the last one ended" with scenarios {
  with_server(() => {
    expect ask("ann", "job shift_a 10 00\n")
      == "done job=1 from=reset path=0100 captured=- end=pause_a\n"
    expect ask("bob", "job shift_b - -\n")
      == "done job=2 from=pause_a path=11101100 captured=- end=shift_b\n"
  })
}

test "a client that writes, runs and reads the device gets its sum" with scenarios {
  with_server(() => {
    // It stores 5 in register A, adds it to B three times, and reads 15, all lowest bit first.
    jobs = "{store_five}job run 000 000\njob shift_b 00000000 00000000\n"
    expect ask("ann", jobs).lines() == [
      "done job=1 from=reset path=0100 captured=00000000 end=store_a",
      "done job=2 from=store_a path=10 captured=- end=run",
      "done job=3 from=run path=11100 captured=11110000 end=shift_b",
    ]
  })
}

test "captured bits go only to the client whose job clocked them" with scenarios {
  with_server(() => {
    expect ask("ann", "job shift_a 00000000 11010010\n").contains(" captured=00000000 ")
    expect ask("bob", "job shift_a 000 000\n").contains(" captured=110 ")
    expect ask("ann", "") == ""
    expect ask("ann", "job shift_a 00000 00000\n").contains(" captured=10010 ")
    expect ask("bob", "") == ""
  })
}

test "a refused line closes the connection, and the jobs behind it don't run" with scenarios {
  with_server(() => {
    reply = write_bytes("ann", "job reset 01 0\njob reset 0 0\n", 1s)
    expect reply.bytes()
      == "error length_mismatch MODES and INPUTS need one bit each for every step\n"
    expect reply.is_closed()
    expect ask("bob", "job reset - -\n") == "done job=1 from=reset path=- captured=- end=reset\n"
  })
}

test "no step of a job runs until all of it has arrived" with scenarios {
  with_server(() => {
    expect ask("ann", "job reset 01 00") == ""
    expect ask("bob", "job reset - -\n") == "done job=1 from=reset path=- captured=- end=reset\n"

    close("ann")
    expect ask("bob", "job reset - -\n") == "done job=2 from=reset path=- captured=- end=reset\n"
  })
}

test "a line that's too long is refused after the replies to the jobs before it" with scenarios {
  with_server(() => {
    reply = write_bytes("ann", "job idle - -\njob idle {"0".repeat(2_001_000)}", 1s)
    expect reply.bytes()
      == "done job=1 from=reset path=0 captured=- end=idle\n"
        + "error too_long the job has too many steps\n"
    expect reply.is_closed()
  })
}

// Each client's jobs start and end in different states, and shift in a pattern of their own.
const scripts: List<List<Text>> = [
  ["job shift_a 0000000011 1011000100\n", "job shift_b 000000001 111111110\n"],
  ["job shift_a 00000010 01101011\n", "job run 000 000\n"],
  ["job shift_b 000011 100100\n", "job load_a 000000000 010101010\n"],
]

test "concurrent clients' replies match some sequential order of whole jobs" with scenarios {
  with_server(() => {
    pace = Timing { gaps: [0s, 1ms, 150ms] }
    histories = simulate(only: [], () => tasks.map_index(scripts.size, number => {
      scripts[number].map(
        job => concurrency_check.call(job, pace, line => ask("client-{number}", line))
      )
    }))

    calls = concurrency_check.merge(histories)
    expect calls.size == 6 and calls.all(call => call.result is not none)
    violation = concurrency_check.find_violation(Model {}, calls, (plain, call) => {
      call.result == plain.answer(call.request)
    })

    expect violation is none
  })
}

test "jobs run in the order in which their last bytes arrived" with fake_net {
  heard = play_main([
    client("ann", [send(10, "job shift_a 00"), send(300, "00 1111\n")]),
    client("bob", [send(200, "job pause_b 0 0\n")]),
    client("cat", [send(100, "job run 0 0\n"), send(300, "job idle - -\n")]),
  ])

  expect heard.get("cat")
    == "done job=1 from=reset path=01110 captured=- end=run\n"
      + "done job=4 from=shift_a path=110 captured=- end=idle\n"
  expect heard.get("bob") == "done job=2 from=run path=111010 captured=- end=pause_b\n"
  expect heard.get("ann") == "done job=3 from=pause_b path=1110100 captured=0000 end=shift_a\n"
}

test "a client that stops reading doesn't hold up the others" with fake_net {
  heard = play_main([
    client("ann", [stop_reading(), send(10, scan(200_000, "0"))]),
    client("bob", [send(1000, "job shift_a 0 0\n")]),
  ])

  expect heard.get("bob") == "done job=2 from=shift_a path=- captured=0 end=shift_a\n"
}
