// Plays scripted clients against a server on the simulated network.
import test_peers { Client, Step, with_peers }

// Returns all that each client received in the first `time` of a run of `server`.
pub fn play(clients: [Client], time: Duration, server: concurrent fn()) -> Map<Text, Text> {
  var heard = Map<Text, Text>()
  outcome = with_peers(time, [], clients, (event, received) => {
    heard.get_or_insert(event.peer, "").add(received.utf8_lossy())
    received.clear()
    []
  }, server)

  expect outcome.unfinished_steps.is_empty()
  heard
}

// A client that connects at 10 ms, and then takes these steps.
pub fn client(name: Str, steps: [Step]) -> Client {
  Client { name, steps: [Step { after_ms: 10, action: :dial(8090) }] + steps }
}
