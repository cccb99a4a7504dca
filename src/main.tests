// Runs the real main on a simulated network and clock, for the tests in src/tests/.
import system { FakeEnv }
import test_peers { Client }
import unix { FakeProcess }
import server/scenarios { write_bytes }
import ./tests/helpers/peers

// A test that uses this says `with scenarios`, and then talks to the server a line at a time.
pub fn with_server(scenario: fn()) {
  scenarios.run(main, settings: ["--listen", "127.0.0.1:8090"], scenario)
}

// Sends text on the named connection, which stays open, and returns what arrives within a second.
pub fn ask(connection: Str, text: Str) -> Text {
  write_bytes(connection, text, 1s).bytes().utf8_lossy()
}

// Sends a line, and expects that it's refused with this code and the connection is closed.
pub fn expect_refusal(connection: Str, line: [u8], code: Str) {
  reply = write_bytes(connection, line, 1s)
  expect reply.bytes().starts_with("error {code} ") and reply.bytes().utf8_lossy().lines().size == 1
  expect reply.is_closed()
}

// Runs the real main beside scripted clients, and returns all that each one received. A test that
// uses this says `with fake_net`.
pub fn play_main(clients: [Client], time: Duration = 10s) -> Map<Text, Text> {
  peers.play(clients, time, () => {
    env = FakeEnv { arguments: ["--listen", "127.0.0.1:8090"], trusts_arguments: true }
    with Env = take env, Process = FakeProcess {} { _ = main() }
  }).heard
}
