// Who is told `busy`, and who keeps their place. ending.tests has the places of ended clients.
import test_peers { send }
import /src/job_queue
import /src/talk { play }
import ./helpers/peers { client, hang_up, newcomer }
import ./helpers/samples { add_up, busy, held, read_a, replies_to, write_a, write_b }

test "a full server says that it's busy, runs nothing of that client's, and serves it later"
    with talk {
  clients = [
    client("ann", [send(10, write_a), send(400, add_up)]),
    client("bob", [send(20, write_b), hang_up(500)]),
    newcomer("cat", 200, write_b),
    newcomer("dan", 1000, read_a),
  ]

  transcript = play(clients, job_queue.drive_controller, max_connections: 2)
  var expected = replies_to([("ann", write_a), ("bob", write_b), ("ann", add_up), ("dan", read_a)])
  expected["cat"] = busy
  expect transcript.heard == expected
  expect transcript.endings.get("cat") is some(end) and end.kind == :ended and end.at_ms < 1000
}

test "a client that has sent nothing gives up its place in a full server" with talk {
  clients = [client("ann", []), newcomer("bob", 6000, write_a)]

  transcript = play(clients, job_queue.drive_controller, max_connections: 1)
  var expected = replies_to([("bob", write_a)])
  expected["ann"] = busy
  expect transcript.heard == expected
  expect transcript.endings.get("ann") is some(end) and end.at_ms < 7000
}

test "a holder and a client that waits for a hold keep their places in a full server" with talk {
  clients = [
    client("ann", [send(100, "hold 30\n"), send(20_000, "release\n")]),
    client("bob", [send(300, "hold 30\n"), send(21_000, "release\n")]),
    newcomer("cat", 10_000, write_a),
  ]

  heard = play(clients, job_queue.drive_controller, max_connections: 2).heard
  expect heard.get("ann") == held + "released jobs=0\n" and heard.get("bob") == heard.get("ann")
  expect heard.get("cat") == busy
}
