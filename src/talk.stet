// Handles one connection: it reads each job, queues it, and sends back that job's report.
import net
import tasks
import server/listener
import ./job_queue
import ./protocol { max_line_size }

pub const options: listener.Options = listener.Options {
  shutdown_timeout: 4s,
  files_per_connection: 0,
  memory_per_connection: 5 * max_line_size,  // The largest job was measured at about 10 MB.
  limits: tasks.Limits { cpu: :per_slice(10s), memory: (1 << 20) + 16 * max_line_size },
}

pub fn handle_connection(edit connection: listener.Connection) {
  loop {
    connection.mark_idle()  // A shutdown doesn't wait for a connection that is between jobs.
    line = connection.read_line(max_line_size)

    // The time for shutting down is kept for the jobs that are already queued, and their replies.
    // A client that sends back to back is never between jobs, so the listener wouldn't stop it.
    if listener.is_draining() { fail listener.EndReason.draining }

    // A refusal closes the connection. The client may be speaking some other protocol, or its next
    // jobs may rely on the one that didn't run.
    job = protocol.parse_job(line) catch refusal {
      return connection.send(protocol.refusal_line(refusal))
    }

    // This only fails as the server stops. The job may have run, so a refusal could be untrue. And
    // `aborted` would lose any replies that `send` is still holding back.
    report = job_queue.submit(job) catch _ { fail listener.EndReason.draining }
    connection.send(protocol.report_line(report))
  }
}

// The listener calls this whenever a connection ends, unless handle_connection returned normally.
pub fn send_goodbye(socket: net.Conn, reason: listener.EndReason) {
  match reason {
    :full => _ = Net.write(socket, protocol.refusal_line(:busy))
    :too_long => _ = Net.write(socket, protocol.refusal_line(:too_long))
    :draining | :idle | :stopped(_) | :closed | :aborted => {}
  }
}
