// Starts the built server with no address, and with one that's taken.
import exec
import ./harness

fn expect_exit_code(arguments: List<Text>, code: Int) {
  status = exec.run(harness.command(arguments), timeout: 30s).status
  if status != :exited(code) { panic("{arguments} didn't exit with code {code}") }
}

fn main() {
  server = harness.start()
  expect_exit_code([], 2)
  expect_exit_code(harness.listen_flag(), 1)

  reply = harness.ask(harness.connect(), harness.empty_job)
  if reply != "done job=1 from=reset path=- captured=- end=reset\n" {
    panic("unexpected reply: {reply}")
  }

  harness.stop(server)
}
