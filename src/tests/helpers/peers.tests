// Plays scripted clients against a server on the simulated network.
import test_peers { Client, EventKind, Step, send, with_peers }

// How and when the server ended a connection.
pub data Ending { kind: EventKind, at_ms: Int }

// All that each client received, when the last of that came, and the ending of each connection that
// the server ended. The server may keep a socket open after that, and `dropped_at_ms` has the times
// at which it let go of one.
pub data Transcript {
  heard: Map<Text, Text> = Map(),
  heard_at_ms: Map<Text, Int> = Map(),
  endings: Map<Text, Ending> = Map(),
  dropped_at_ms: List<Int> = [],
}

// Whether a client's last reply came at this time, allowing for the simulated network's delays.
pub fn Transcript.heard_around(self, name: Str, at_ms: Int) -> Bool {
  @heard_at_ms.get(name) is some(heard_at) and at_ms <= heard_at <= at_ms + 300
}

// Whether the client heard just this, and then an ordinary close.
pub fn Transcript.ends_with_close(self, name: Str, expected: Str) -> Bool {
  @heard.get(name) == expected and @endings.get(name)?.kind == :ended
}

// Whether the server closed every client's connection by this time, and reset none.
pub fn Transcript.all_closed_by(self, at_ms: Int) -> Bool {
  @heard.all(
    (name, _) => @endings.get(name) is some(end) and end.kind == :ended and end.at_ms <= at_ms
  )
}

// Runs `server` beside the clients, for at most `time`.
pub fn play(clients: [Client], time: Duration, server: concurrent fn()) -> Transcript {
  var transcript = Transcript {}
  outcome = with_peers(time, [], clients, (event, received) => {
    transcript.heard.get_or_insert(event.peer, "").add(received.utf8_lossy())
    received.clear()
    if event.kind is :bytes { transcript.heard_at_ms[event.peer] = event.at_ms }
    if event.kind is :ended | :reset {
      _ = transcript.endings.get_or_insert(event.peer, Ending {
        kind: event.kind,
        at_ms: event.at_ms,
      })
    }

    []
  }, server)

  expect outcome.unfinished_steps.is_empty()
  for event in outcome.traffic {
    if event.side is :server and event.kind is :closed { transcript.dropped_at_ms.push(event.at) }
  }

  transcript
}

// A client that connects at 10 ms, and then takes these steps.
pub fn client(name: Str, steps: [Step]) -> Client {
  Client { name, steps: [Step { after_ms: 10, action: :dial(8090) }] + steps }
}

// A client that connects at this time, and sends one line.
pub fn newcomer(name: Str, at_ms: Int, line: Str) -> Client {
  Client { name, steps: [Step { after_ms: at_ms, action: :dial(8090) }, send(0, line)] }
}

pub fn stop_reading(after_ms: Int = 0) -> Step { Step { after_ms, action: :limit_reads(0, 1) } }

pub fn resume_reading(after_ms: Int) -> Step {
  Step { after_ms, action: :limit_reads(1_000_000, 1) }
}

pub fn read_slowly(bytes: Int, every_ms: Int) -> Step {
  Step { action: :limit_reads(bytes, every_ms) }
}

pub fn stop_sending() -> Step { Step { action: :shutdown } }

pub fn hang_up(after_ms: Int = 0, resets: Bool = false) -> Step {
  Step { after_ms, action: if resets { :reset } else { :close } }
}
