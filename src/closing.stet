// How a connection ends. Input that reaches a closed socket resets the connection, and that
// discards the replies which are still on their way. So when the server ends one, it takes these
// steps:
// 1. `refuse` sends the error, if there is one.
// 2. `Delivery.finish` keeps the connection in its place, until the client's system has the
//    replies.
// 3. The listener closes its sending side, frees the place, and discards input for `close_wait`.
import net
import tasks
import unix
import server/listener { Connection }
import ./protocol { Refusal }

// How long a client may be silent, or leave a reply unread. The listener's own limits are the same.
const patience = 1m

// The stages of a shutdown, each counted from SIGTERM.
pub const time_for_last_jobs = 1s  // A job that started later might have no time for its reply.
const time_to_close = 3.7s  // Any connection that's still open is closed.
const time_to_stop = 4s  // The process is gone. A full server was measured to exit within 0.3 s.

// The listener closes connections 0.6 s before its timeout, to leave time for last messages. We
// have none to send, so it doesn't use that time.
pub const shutdown_timeout = time_to_close + 600ms

// A refusal closes the connection. The client may be speaking some other protocol, or its next jobs
// may rely on the one that didn't run.
pub fn refuse(edit connection: Connection, edit delivery: Delivery, refusal: Refusal) {
  line = protocol.refusal_line(refusal)
  connection.send(line)
  connection.flush()
  connection.mark_idle()  // A shutdown would otherwise reset the connection.

  // The client has a new minute, as it does after any reply. The error itself was only just sent,
  // so waiting for that too would delay every client's close.
  delivery.changed_at = Clock.monotonic()
  delivery.finish(spare_bytes: line.size)
}

// The listener calls this whenever a connection ends, unless handle_connection returned normally.
pub fn send_goodbye(socket: net.Conn, reason: listener.EndReason) {
  match reason {
    :full => _ = Net.write(socket, protocol.refusal_line(:busy))
    :too_long | :draining | :idle | :stopped(_) | :closed | :aborted => {}
  }
}

// How much of what was sent on a socket hasn't reached the client's system, and when that last
// changed. The system doesn't announce a delivery, so it has to be asked now and then.
pub type Delivery { socket: net.ConnId, bytes_left: Int = 0, changed_at: MonotonicTime }

pub fn Delivery.new(socket: net.ConnId) -> Delivery {
  Delivery { socket, changed_at: Clock.monotonic() }
}

fn Delivery.update(edit self) {
  bytes_left = Net.unacked_bytes(@socket)
  if bytes_left != @bytes_left { @changed_at = Clock.monotonic() }
  @bytes_left = bytes_left
}

// Runs until it's canceled. When a client has been silent for a minute, this tells one that's still
// reading from one that has already had its minute to read.
pub fn Delivery.watch(edit self) {
  claim never uses network except [Net.unacked_bytes]

  while tasks.sleep(1s) is :woke { @update() }
}

// Discards the client's input until only `spare_bytes` are left, or it has stopped reading for a
// minute. The listener's wait in step 3 isn't enough, since it ends early if the client is silent
// for a minute or a newcomer needs the room. Neither can happen in the few seconds of a shutdown,
// so then this returns at once and leaves the waiting to the listener.
pub fn Delivery.finish(edit self, spare_bytes: Size = 0) {
  claim never uses Net.write

  @update()
  while @bytes_left > spare_bytes and not listener.is_draining() {
    if Clock.monotonic() - @changed_at >= patience { return Net.close(@socket) }
    if not discard_input(@socket, 50ms) { return }
    @update()
  }
}

// Returns false if no more input can come, or the task was canceled.
fn discard_input(socket: net.ConnId, time: Duration) -> Bool {
  tasks.limit_waits(time, () => {
    var input = List<u8>()
    while Net.read(socket, edit input, 64 << 10) is :ok(_) { input.clear() }
    tasks.cancel_reason() is some(:timed_out)
  })
}

// The listener discards input until the client has been silent for this long, or for four times as
// long in all.
pub fn close_wait() -> Duration {
  // Closing sockets have no places, and the listener keeps up to 32 more than it has places for.
  // With few open files they could use up the rest, and a newcomer would wait for one to close.
  has_few_files = Process.resource_limit(:files) is :ok(files, _) and files < 128
  if has_few_files { time_to_stop } else { patience }
}
