// Plays scripted clients against a server on the simulated network.
import test_peers { Client, EventKind, Step, with_peers }

// How and when the server ended a connection.
pub data Ending { kind: EventKind, at_ms: Int }

// All that each client received, when the last of that came, and the ending of each connection that
// the server ended. The server may keep a socket open after that, and `dropped_at_ms` has the times
// at which it let go of one.
pub data Transcript {
  heard: Map<Text, Text> = Map(),
  heard_at_ms: Map<Text, Int> = Map(),
  endings: Map<Text, Ending> = Map(),
  dropped_at_ms: List<Int> = [],
}

// Runs `server` beside the clients, for at most `time`.
pub fn play(clients: [Client], time: Duration, server: concurrent fn()) -> Transcript {
  var transcript = Transcript {}
  outcome = with_peers(time, [], clients, (event, received) => {
    transcript.heard.get_or_insert(event.peer, "").add(received.utf8_lossy())
    received.clear()
    if event.kind is :bytes { transcript.heard_at_ms[event.peer] = event.at_ms }
    if event.kind is :ended | :reset {
      _ = transcript.endings.get_or_insert(event.peer, Ending {
        kind: event.kind,
        at_ms: event.at_ms,
      })
    }

    []
  }, server)

  expect outcome.unfinished_steps.is_empty()
  for event in outcome.traffic {
    if event.side is :server and event.kind is :closed { transcript.dropped_at_ms.push(event.at) }
  }

  transcript
}

// A client that connects at 10 ms, and then takes these steps.
pub fn client(name: Str, steps: [Step]) -> Client {
  Client { name, steps: [Step { after_ms: 10, action: :dial(8090) }] + steps }
}
