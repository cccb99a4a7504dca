// scan-server --listen HOST:PORT
//
// Lets many test clients share one simulated scan controller.

must only panic explicitly

import cli
import net
import tasks
import server/listener
import server/mailbox
import ./closing
import ./controller { Controller }
import ./job_queue { Jobs }
import ./requests
import ./talk

// Only the queue's task runs jobs, and only a client's own connection queues them.
claim never uses Controller.run except [job_queue.drive_controller]
claim never uses requests.submit except [talk.handle_connection]
claim never uses job_queue.serve except [job_queue.drive_controller]
claim never uses requests.pass_on except [requests.submit]
claim never uses job_queue.ask except [requests.pass_on, requests.give_up, job_queue.stop_holds]
claim never uses Jobs except [job_queue.ask, job_queue.serve]

data Options is cli.Cli {
  listen: net.Address,  // where clients connect
}

// The exit code is 2 for a bad option, and 1 for any other failure.
fn main() {
  Options { listen: address } = cli.read<Options>("scan-server")
  with Jobs = mailbox.new() {
    has_listened = listener.serve(
      address.host,
      address.port,
      talk.options(),
      port => Console.line("listening on {address.line_with_port(port)}"),
      connection => talk.handle_connection(edit connection),
      closing.send_goodbye,
      background: job_queue.drive_controller,
    )
    if not has_listened { tasks.quit(1) }
  }
}
