// Handles one connection: it reads each request, queues it, and sends back its reply.
import tasks
import server/listener { Connection }
import ./closing { Delivery }
import ./machine { State }
import ./protocol { Refusal, max_line_size }
import ./requests { Hold, has_expired }

pub fn options() -> listener.Options {
  listener.Options {
    shutdown_timeout: closing.shutdown_timeout,
    close_wait: closing.close_wait(),
    files_per_connection: 0,  // It opens none besides its socket. The default would cost places.
    memory_per_connection: 5 * max_line_size,  // The largest job was measured at about 10 MB.
    limits: tasks.Limits { cpu: :per_slice(10s), memory: (1 << 20) + 16 * max_line_size },
  }
}

// Whether `end` is the one in the connection's latest report, or is none and there's no report yet.
spec fn is_last_end(end: State?) -> Bool {
  (end is none) == (requests.submit never returned :done(_))
    and after requests.submit(_, _) returned :done(report) {
      end == report.end or requests.submit returned :done(_)
    }
}

pub fn handle_connection(edit connection: Connection) {
  // A request is queued only for the line that was just read.
  claim before requests.submit(_, request) {
    last next_input(_, _) returned :line(line) and any end: State? {
      is_last_end(end) and protocol.parse_request(line, end) returns asked and asked == request
    }
  }

  // A connection that has run no job never queues a `continue`.
  claim before requests.submit(_, _) {
    requests.submit returned :done(_)
      or (last next_input(_, _) returned :line(line) and line.word_list().get(1) != "continue")
  }

  // A line is queued once, and only if every earlier one was queued.
  claim before requests.submit(_, _) { requests.submit.calls.size + 1 == next_input.calls.size }

  // Each of those earlier lines was also carried out, however the client has left.
  claim before requests.submit(_, _) { requests.submit never failed _ }

  // Nothing is queued during a shutdown.
  claim before requests.submit(_, _) { last listener.is_draining() returned false }

  // Each line is answered before the next is read.
  claim before next_input(_, _) { Connection.send.calls.size == next_input.calls.size }

  // What's sent is that line's own reply or its own refusal.
  claim before Connection.send(_, sent) {
    if requests.submit.calls.size == next_input.calls.size {
      (last requests.submit(_, _) returned reply and sent == protocol.reply_line(reply).bytes)
        or any requests.submit(_, _) failed Refusal(refusal) {
          sent == protocol.refusal_line(refusal).bytes
        }
    } else {
      last next_input(_, _) returned input and match input {
        :line(line) => any end: State? {
          is_last_end(end)
            and protocol.parse_request(line, end) fails refusal
            and sent == protocol.refusal_line(refusal).bytes
        }
        :too_long => sent == protocol.refusal_line(:too_long).bytes
        :expiry => sent == protocol.refusal_line(:hold_expired).bytes
        :silence => false
      }
    }
  }

  // A reply is never dropped, even if no other line is read.
  claim after requests.submit(_, _) returned _ { Connection.send called }

  // Input is only discarded once the last request has been read.
  claim before next_input(_, _) { Delivery.finish never called }

  // Nothing else reads or writes the connection, so no line is skipped and no reply is made up.
  claim never uses network except [
    next_input,
    Connection.send,
    Connection.flush,
    Delivery.watch,
    Delivery.finish,
  ]
  claim never uses Connection.skip

  // No reply is held back while the connection waits in the queue, which may be long.
  claim before requests.submit(_, _) {
    after Connection.send(_, _) returned _ { Connection.flush returned _ }
  }

  // `delivery` follows the client's reading for as long as its requests are answered. Any hold is
  // over once `answer_requests` has failed, so nobody waits for this client to read.
  var delivery = Delivery.new(connection.socket)
  tasks.cancel_when_with(
    edit delivery,
    () => answer_requests(edit connection),
    watched => watched.watch(),
  ) catch failure {
    match failure {
      Refusal(refusal) => closing.refuse(edit connection, edit delivery, refusal)
      listener.EndReason(:idle) => delivery.finish()
      listener.EndReason(reason) => fail reason
    }
  }
}

fn answer_requests(edit connection: Connection) {
  var hold: Hold? = none
  var last_end: State? = none  // where this connection's last job ended
  loop {
    invariant is_last_end(last_end)

    connection.mark_idle()  // A shutdown doesn't wait for a connection that is between jobs.
    line = match take next_input(edit connection, hold) {
      :too_long => fail Refusal.too_long
      :silence => fail listener.EndReason.idle

      // The time for shutting down is kept for the jobs that are already queued, and their replies.
      // A client that sends back to back is never between jobs, so the listener wouldn't stop it.
      _ if listener.is_draining() => fail listener.EndReason.draining
      :expiry => fail Refusal.hold_expired
      :line(line) => line
    }

    request = protocol.parse_request(line, last_end)
    reply = requests.submit(edit hold, request)
    if reply is :done(report) { last_end = report.end }
    connection.send(protocol.reply_line(reply))
    connection.flush()
  }
}

// What comes of waiting for a client's next line, unless the connection ends first.
type Input = line(List<u8>) | too_long | silence | expiry

// Once the client's hold has expired, that outranks whatever it has sent.
fn next_input(edit connection: Connection, hold: Hold?) -> Input {
  // At most one line is read, and it's returned as it is, unless the hold has expired.
  claim never uses network except [Connection.read_line, Connection.read_line_or]
  claim Connection.read_line_or.calls.size <= 1
  claim before Connection.read_line(_, _) {
    Connection.read_line never called and Connection.read_line_or never called
  }

  claim before Connection.read_line_or(_, _, _, _) { Connection.read_line never called }
  claim if succeeds {
    match result {
      :line(line) => (last Connection.read_line(_, _) returned read and read == line)
        or (last Connection.read_line_or(_, _, _, _) returned some(read) and read == line)
      :too_long => Connection.read_line failed :too_long or Connection.read_line_or failed :too_long
      :silence => Connection.read_line failed :idle or Connection.read_line_or failed :idle
      :expiry => hold is not none
    }
  }

  // If the client has finished sending, a read would end the connection before it was told.
  if has_expired(hold) { return :expiry }
  input = read_input(edit connection, hold)

  // This goes for silence too, since a hold of 60 s expires just before its holder's minute is
  // over.
  if has_expired(hold) { :expiry } else { input }
}

fn read_input(edit connection: Connection, hold: Hold?) -> Input {
  {
    some(own) = hold else return :line(connection.read_line(max_line_size))
    line = connection.read_line_or(max_line_size, own.id, () => has_expired(hold))
    :line(line else return :expiry)
  } catch reason {
    match reason {
      :too_long => :too_long
      :idle => :silence
      else => fail reason
    }
  }
}
