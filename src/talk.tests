import sim
import test_peers { Client, Step, send }
import unix { FakeProcess }
import server/fakes { FakeSignal }
import server/mailbox
import ./controller { Controller }
import ./job_queue { Jobs }
import ./machine { State }
import ./model { Model, request_for, take_turns }
import ./tests/helpers/peers {
  Transcript, client, hang_up, newcomer, read_slowly, resume_reading, stop_reading, stop_sending,
}
import ./tests/helpers/samples {
  Digit, add_up, busy, expired, first_reply, five_stored, held, read_a, replies_for, replies_to,
  scan, store_five, write_a, write_b,
}

data Arrival { rank: u8, start: State, steps: List<u8> }
type Arrivals = List<Arrival> where 2 <= it.size <= 8

test "jobs that wait together run in the order they were queued" (arrivals: Arrivals) with talk {
  // The clients connect in the order of the list, and send in the order of their ranks.
  names = List.filled_by(arrivals.size, at => "client-{at}")
  requests = arrivals.map(arrival => request_for(arrival.start.name, arrival.steps))
  order = List.filled_by(arrivals.size, at => at).sorted_by(at => arrivals[at].rank)
  clients = List.filled_by(arrivals.size, at => {
    turn = order.find(at) else panic("every client has a turn")
    client(names[at], [send(100 + 50 * turn, requests[at])])
  })

  expect play(clients, start_after_a_second).heard
    == replies_to(order.map(at => (names[at][..], requests[at][..])))
}

test "clients take turns, however far ahead one has sent" with talk {
  clients = [
    client("ann", [send(100, write_a.repeat(50))]),
    client("bob", [send(300, read_a + add_up + read_a)]),
    client("cat", [send(200, write_b), send(200, add_up)]),
  ]

  turns: List<(Str, Str)> = [
    ("ann", write_a),
    ("cat", write_b),
    ("bob", read_a),
    ("ann", write_a),
    ("cat", add_up),
    ("bob", add_up),
    ("ann", write_a),
    ("bob", read_a),
  ]

  // A job takes longer than a slow write, so each client is back in the queue for its next turn.
  expect play(clients, () => run_slowly(500ms)).heard
    == replies_to(turns + List.filled(47, ("ann", write_a)))
}

test "a reply doesn't wait for the client's next job to have its turn" with talk {
  transcript = play([client("ann", [send(100, write_a + add_up), hang_up(1000)])], run_only_one_job)
  expect transcript.heard == replies_to([("ann", write_a)])
}
