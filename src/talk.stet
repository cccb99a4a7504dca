// Handles one connection: it reads each request, queues it, and sends back its reply.
import tasks
import server/listener { Connection }
import ./closing { Delivery }
import ./job_queue { Hold }
import ./machine { State }
import ./protocol { Refusal, max_line_size }

pub fn options() -> listener.Options {
  listener.Options {
    shutdown_timeout: closing.shutdown_timeout,
    close_wait: closing.close_wait(),
    files_per_connection: 0,  // It opens none besides its socket. The default would cost places.
    memory_per_connection: 5 * max_line_size,  // The largest job was measured at about 10 MB.
    limits: tasks.Limits { cpu: :per_slice(10s), memory: (1 << 20) + 16 * max_line_size },
  }
}

// Whether `end` is the one in the connection's latest report, or is none and there's no report yet.
spec fn is_last_end(end: State?) -> Bool {
  (end is none) == (job_queue.submit never returned :done(_))
    and after job_queue.submit(_, _) returned :done(report) {
      end == report.end or job_queue.submit returned :done(_)
    }
}

pub fn handle_connection(edit connection: Connection) {
  // A request is queued only for the line that was just read, once, and never during a shutdown.
  claim before job_queue.submit(_, request) {
    last next_line(_, _) returned some(line) and any end: State? {
      is_last_end(end) and protocol.parse_request(line, end) returns asked and asked == request
    }
  }

  // A connection that has run no job never queues a `continue`.
  claim before job_queue.submit(_, _) {
    job_queue.submit returned :done(_)
      or (last next_line(_, _) returned some(line) and line.word_list().get(1) != "continue")
  }

  // A line is only queued if every earlier one was carried out, however the client has left.
  claim before job_queue.submit(_, _) { job_queue.submit.calls.size + 1 == next_line.calls.size }

  claim before job_queue.submit(_, _) { job_queue.submit never failed _ }

  claim before job_queue.submit(_, _) { last listener.is_draining() returned false }

  // Each line is answered before the next is read, with its own reply or its own refusal.
  claim before next_line(_, _) { Connection.send.calls.size == next_line.calls.size }

  claim before Connection.send(_, sent) {
    if job_queue.submit.calls.size == next_line.calls.size {
      (last job_queue.submit(_, _) returned reply and sent == protocol.reply_line(reply).bytes)
        or any job_queue.submit(_, _) failed Refusal(refusal) {
          sent == protocol.refusal_line(refusal).bytes
        }
    } else if next_line failed listener.EndReason(:too_long) {
      sent == protocol.refusal_line(:too_long).bytes
    } else {
      last next_line(_, _) returned read and match read {
        some(line) => any end: State? {
          is_last_end(end)
            and protocol.parse_request(line, end) fails refusal
            and sent == protocol.refusal_line(refusal).bytes
        }
        none => sent == protocol.refusal_line(:hold_expired).bytes
      }
    }
  }

  // A reply is never dropped, even if no other line is read.
  claim after job_queue.submit(_, _) returned _ { Connection.send called }

  // Input is only discarded once the last request has been read.
  claim before next_line(_, _) { Delivery.finish never called }

  // Nothing else reads or writes the connection, so no line is skipped and no reply is made up.
  claim never uses network except [
    next_line,
    Connection.send,
    Connection.flush,
    Delivery.watch,
    Delivery.finish,
  ]
  claim never uses Connection.skip

  // No reply is held back while the connection waits in the queue, which may be long.
  claim before job_queue.submit(_, _) {
    after Connection.send(_, _) returned _ { Connection.flush returned _ }
  }

  // Any hold is over once `answer_requests` has failed, so nobody waits for this client to read.
  var delivery = Delivery.new(connection.socket)
  tasks.cancel_when_with(
    edit delivery,
    () => answer_requests(edit connection),
    watched => watched.watch(),
  ) catch failure {
    match failure {
      Refusal(refusal) => closing.refuse(edit connection, edit delivery, refusal)
      listener.EndReason(:idle) => delivery.finish()
      listener.EndReason(reason) => fail reason
    }
  }
}

fn answer_requests(edit connection: Connection) {
  var hold: Hold? = none
  var last_end: State? = none  // where this connection's last job ended
  loop {
    invariant is_last_end(last_end)

    connection.mark_idle()  // A shutdown doesn't wait for a connection that is between jobs.
    line = next_line(edit connection, hold) catch :too_long { fail Refusal.too_long }

    // The time for shutting down is kept for the jobs that are already queued, and their replies.
    // A client that sends back to back is never between jobs, so the listener wouldn't stop it.
    if listener.is_draining() { fail listener.EndReason.draining }

    request = protocol.parse_request(line else fail Refusal.hold_expired, last_end)
    reply = job_queue.submit(edit hold, request)
    if reply is :done(report) { last_end = report.end }
    connection.send(protocol.reply_line(reply))
    connection.flush()
  }
}

// Returns none once the client's hold has expired, even if it has sent more.
fn next_line(edit connection: Connection, hold: Hold?) -> List<u8>? {
  // At most one line is read, and it's returned as it is, unless the hold has expired.
  claim never uses network except [Connection.read_line, Connection.read_line_or]
  claim Connection.read_line_or.calls.size <= 1
  claim before Connection.read_line(_, _) {
    Connection.read_line never called and Connection.read_line_or never called
  }

  claim before Connection.read_line_or(_, _, _, _) { Connection.read_line never called }
  claim if succeeds {
    match result {
      some(line) => (last Connection.read_line(_, _) returned read and read == line)
        or (last Connection.read_line_or(_, _, _, _) returned some(read) and read == line)
      none => hold is not none
    }
  }

  some(own) = hold else return connection.read_line(max_line_size)
  if own.has_expired() { return none }
  line = connection.read_line_or(max_line_size, own.id, () => own.has_expired()) catch reason {
    // A hold of 60 s expires just before its silent holder's minute is over.
    if own.has_expired() and reason is :idle | :too_long { return none }
    fail reason
  }

  if own.has_expired() { none } else { line }
}
