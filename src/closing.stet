// Keeps a connection open while its client may still be reading. Input that reaches a closed socket
// resets the connection, and that discards the replies which are still on their way.
import unix
import ./job_queue

// How long a client may be silent, or leave a reply unread. The listener's own limits are the same.
const patience = 1m

pub const shutdown_timeout = job_queue.time_for_last_jobs + 3s  // The rest is for their replies.

// How long the listener goes on discarding input after it has closed its sending side. It gives up
// after this much silence, or four times as long in all.
pub fn close_wait() -> Duration {
  // Closing sockets have no places, and the listener keeps up to 32 more than it has places for.
  // With few open files they could use up the rest, and a newcomer would wait for one to close.
  has_few_files = Process.resource_limit(:files) is :ok(files, _) and files < 128
  if has_few_files { shutdown_timeout } else { patience }
}
