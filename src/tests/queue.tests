// The order in which several clients' jobs run.
import concurrency_check { Timing }
import fake_net
import tasks
import test_peers { send }
import server/scenarios
import /src/machine { State }
import /src/main { ask, play_main, with_server }
import /src/model { Model, request_for }
import /src/talk { play, run_only_one_job, run_slowly, start_after_a_second }
import ./helpers/peers { client, hang_up, stop_reading }
import ./helpers/samples { add_up, read_a, replies_to, scan, write_a, write_b }

test "jobs run in the order in which their last bytes arrived" with fake_net {
  heard = play_main([
    client("ann", [send(10, "job shift_a 00"), send(300, "00 1111\n")]),
    client("bob", [send(200, "job pause_b 0 0\n")]),
    client("cat", [send(100, "job run 0 0\n"), send(300, "job idle - -\n")]),
  ])

  expect heard.get("cat")
    == "done job=1 from=reset path=01110 captured=- end=run\n"
      + "done job=4 from=shift_a path=110 captured=- end=idle\n"
  expect heard.get("bob") == "done job=2 from=run path=111010 captured=- end=pause_b\n"
  expect heard.get("ann") == "done job=3 from=pause_b path=1110100 captured=0000 end=shift_a\n"
}

data Arrival { rank: u8, start: State, steps: List<u8> }
type Arrivals = List<Arrival> where 2 <= it.size <= 8

test "jobs that wait together run in the order they were queued" (arrivals: Arrivals) with talk {
  // The clients connect in the order of the list, and send in the order of their ranks.
  names = List.filled_by(arrivals.size, at => "client-{at}")
  requests = arrivals.map(arrival => request_for(arrival.start.name, arrival.steps))
  order = List.filled_by(arrivals.size, at => at).sorted_by(at => arrivals[at].rank)
  clients = List.filled_by(arrivals.size, at => {
    turn = order.find(at) else panic("every client has a turn")
    client(names[at], [send(100 + 50 * turn, requests[at])])
  })

  expect play(clients, start_after_a_second).heard
    == replies_to(order.map(at => (names[at][..], requests[at][..])))
}

test "clients take turns, however far ahead one has sent" with talk {
  clients = [
    client("ann", [send(100, write_a.repeat(50))]),
    client("bob", [send(300, read_a + add_up + read_a)]),
    client("cat", [send(200, write_b), send(200, add_up)]),
  ]

  turns: List<(Str, Str)> = [
    ("ann", write_a),
    ("cat", write_b),
    ("bob", read_a),
    ("ann", write_a),
    ("cat", add_up),
    ("bob", add_up),
    ("ann", write_a),
    ("bob", read_a),
  ]

  // A job takes longer than a slow write, so each client is back in the queue for its next turn.
  expect play(clients, () => run_slowly(500ms)).heard
    == replies_to(turns + List.filled(47, ("ann", write_a)))
}

test "a reply doesn't wait for the client's next job to have its turn" with talk {
  transcript = play([client("ann", [send(100, write_a + add_up), hang_up(1000)])], run_only_one_job)
  expect transcript.heard == replies_to([("ann", write_a)])
}

test "a client that stops reading doesn't hold up the others" with fake_net {
  heard = play_main([
    client("ann", [stop_reading(), send(10, scan(200_000, "0"))]),
    client("bob", [send(1000, "job shift_a 0 0\n")]),
  ])

  expect heard.get("bob") == "done job=2 from=shift_a path=- captured=0 end=shift_a\n"
}

// Each client's jobs start and end in different states, and shift in a pattern of their own.
const scripts: List<List<Text>> = [
  ["job shift_a 0000000011 1011000100\n", "job shift_b 000000001 111111110\n"],
  ["job shift_a 00000010 01101011\n", "job run 000 000\n"],
  ["job shift_b 000011 100100\n", "job load_a 000000000 010101010\n"],
]

test "concurrent clients' replies match some sequential order of whole jobs" with scenarios {
  with_server(() => {
    pace = Timing { gaps: [0s, 1ms, 150ms] }
    histories = simulate(only: [], () => tasks.map_index(scripts.size, number => {
      scripts[number].map(
        job => concurrency_check.call(job, pace, line => ask("client-{number}", line))
      )
    }))

    calls = concurrency_check.merge(histories)
    expect calls.size == 6 and calls.all(call => call.result is not none)
    violation = concurrency_check.find_violation(Model {}, calls, (plain, call) => {
      call.result == plain.answer(call.request)
    })

    expect violation is none
  })
}
