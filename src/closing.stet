// Keeps a connection open while its client may still be reading. Input that reaches a closed socket
// resets the connection, and that discards the replies which are still on their way.
//
// First `Delivery.finish` keeps the connection in its place, until the client's system has the
// replies. Then the listener closes its sending side, frees the place, and waits for `close_wait`.
import net
import tasks
import unix
import server/listener
import ./job_queue

// How long a client may be silent, or leave a reply unread. The listener's own limits are the same.
const patience = 1m

pub const time_to_stop = job_queue.time_for_last_jobs + 3s  // The rest is for their replies.

// How much of what was sent on a socket hasn't reached the client's system, and when that last
// changed. The system doesn't announce a delivery, so it has to be asked now and then.
pub type Delivery { socket: net.ConnId, bytes_left: Int = 0, changed_at: MonotonicTime }

pub fn Delivery.new(socket: net.ConnId) -> Delivery {
  Delivery { socket, changed_at: Clock.monotonic() }
}

fn Delivery.update(edit self) {
  bytes_left = Net.unacked_bytes(@socket)
  if bytes_left != @bytes_left { @changed_at = Clock.monotonic() }
  @bytes_left = bytes_left
}

// Runs until it's canceled. When a client has been silent for a minute, this tells one that's still
// reading from one that has already had its minute to read.
pub fn Delivery.watch(edit self) {
  claim never uses network except [Net.unacked_bytes]

  while tasks.sleep(1s) is :woke { @update() }
}

// Discards the client's input until only `spare_bytes` are left, or it has stopped reading for a
// minute. The listener's own wait won't do for that, since it goes by silence and yields to
// newcomers. It does in a shutdown, which has no newcomers and is over long before the minute.
pub fn Delivery.finish(edit self, spare_bytes: Size = 0) {
  claim never uses Net.write

  @update()
  while @bytes_left > spare_bytes and not listener.is_draining() {
    if Clock.monotonic() - @changed_at >= patience { return Net.close(@socket) }
    if not discard_input(@socket, 50ms) { return }
    @update()
  }
}

// Returns false if no more input can come, or the task was canceled.
fn discard_input(socket: net.ConnId, time: Duration) -> Bool {
  tasks.limit_waits(time, () => {
    var input = List<u8>()
    while Net.read(socket, edit input, 64 << 10) is :ok(_) { input.clear() }
    tasks.cancel_reason() is some(:timed_out)
  })
}

// The listener discards input until the client has been silent for this long, or for four times as
// long in all.
pub fn close_wait() -> Duration {
  // Closing sockets have no places, and the listener keeps up to 32 more than it has places for.
  // With few open files they could use up the rest, and a newcomer would wait for one to close.
  has_few_files = Process.resource_limit(:files) is :ok(files, _) and files < 128
  if has_few_files { time_to_stop } else { patience }
}
