// Work takes no simulated time, so under the real main a job seldom waits in the queue. These tests
// serve connections as main does, but start the controller late, so that jobs pile up.
import fake_net
import test_peers { Client, Step, send }
import server/mailbox
import ./job_queue { Jobs }
import ./machine { State }
import ./model { Model, request_for }
import ./peers { client }

fn play(clients: [Client], controller_starts: Duration) -> Map<Text, Text> {
  peers.play(clients, controller_starts + 10s, () => with Jobs = mailbox.new() {
    _ = listener.serve(
      "127.0.0.1",
      8090,
      options,
      _ => {},
      connection => handle_connection(edit connection),
      send_goodbye,
      background: () => if tasks.sleep(controller_starts) is :woke { job_queue.drive_controller() },
    )
  })
}

// What each client receives if these jobs, each with its client's name, run in this order.
fn replies_to(jobs: [(Str, Str)]) -> Map<Text, Text> {
  var plain = Model {}, replies = Map<Text, Text>()
  for (name, request) in jobs { replies.get_or_insert(name, "").add(plain.answer(request)) }
  replies
}

const write_a = "job shift_a 0000000011 1011000100\n"
const write_b = "job shift_b 000011 100100\n"
const read_a = "job load_a 000000000 010101010\n"
const add_up = "job run 000 000\n"

data Arrival { rank: u8, start: State, steps: List<u8> }
type Arrivals = List<Arrival> where 2 <= it.size <= 8

test "jobs that wait together run in the order they were queued" (arrivals: Arrivals)
    with fake_net {
  // The clients connect in the order of the list, and send in the order of their ranks.
  names = List.filled_by(arrivals.size, at => "client-{at}")
  requests = arrivals.map(arrival => request_for(arrival.start.name, arrival.steps))
  order = List.filled_by(arrivals.size, at => at).sorted_by(at => arrivals[at].rank)
  clients = List.filled_by(arrivals.size, at => {
    turn = order.find(at) else panic("every client has a turn")
    client(names[at], [send(100 + 50 * turn, requests[at])])
  })

  expect play(clients, controller_starts: 1s)
    == replies_to(order.map(at => (names[at][..], requests[at][..])))
}

test "clients take turns, however far ahead one has sent" with fake_net {
  clients = [
    client("ann", [send(100, write_a.repeat(50))]),
    client("bob", [send(300, read_a + add_up + read_a)]),
    client("cat", [send(200, write_b), send(200, add_up)]),
  ]

  turns: List<(Str, Str)> = [
    ("ann", write_a),
    ("cat", write_b),
    ("bob", read_a),
    ("ann", write_a),
    ("cat", add_up),
    ("bob", add_up),
    ("ann", write_a),
    ("bob", read_a),
  ]

  expect play(clients, controller_starts: 1s)
    == replies_to(turns + List.filled(47, ("ann", write_a)))
}

test "a waiting job keeps its turn when its client leaves" with fake_net {
  leaving: test_peers.Action = each(:close, :reset)
  clients = [
    client("ann", [send(100, write_a), Step { after_ms: 100, action: leaving }]),
    client("bob", [send(300, read_a)]),
  ]

  heard = play(clients, controller_starts: 1s)
  expect heard.get("bob") == replies_to([("ann", write_a), ("bob", read_a)]).get("bob")
  expect heard.get("ann") == ""
}
