// What the scripts share. PROGRAM has the built server's path, and PORT a free port.
import exec
import net
import settings
import tasks
import unix

pub const max_steps = 1_000_000  // README.md's limit on a job

fn port() -> net.Port { settings.port("PORT") else panic("PORT isn't set") }

pub fn command(arguments: List<Text>) -> exec.Command {
  exec.any_program(Env.get("PROGRAM") else panic("PROGRAM isn't set"), arguments)
}

pub fn listen_flag() -> List<Text> { ["--listen", "127.0.0.1:{port()}"] }

// Starts the server, and waits until it listens.
pub fn start(
  limits: List<exec.ResourceLimit> = [],
  variables: List<exec.EnvVar> = [],
) -> exec.Child {
  options = exec.Start { output: :pipe, error: :inherit, limits, settings: variables }
  :started(server) =
    exec.start(command(listen_flag()), options) else panic("the server didn't start")
  if Exec.stream(server, :output)?.next() is none { panic("the server didn't start") }
  server
}

pub fn stop(server: exec.Child) {
  // On Windows, :term is a kill.
  stopped = exec.stop(server, :term, 10s)
  if stopped is not :exited(0) and Process.system() is not :windows {
    panic("the server didn't stop cleanly")
  }
}

// Stops the server, and returns how long that took.
pub fn timed_stop(server: exec.Child) -> Duration {
  began = Clock.monotonic()
  stop(server)
  Clock.monotonic() - began
}

pub fn connect() -> net.Conn { net.connect("127.0.0.1", port()) }

pub const empty_job = "job reset - -\n"

// Sends one request, and returns its reply.
pub fn ask(connection: net.Conn, line: Str) -> Text {
  connection.add(line.bytes)
  var received = List<u8>()
  while not received.ends_with("\n") {
    received.extend(connection.next() else panic("the server closed the connection"))
  }

  received.utf8_lossy()
}

// Returns all that arrives, and whether it ended with an ordinary close.
fn read_to_end(connection: net.Conn) -> (Text, Bool) {
  var received = List<u8>()
  loop {
    outcome = Net.read(connection, edit received, 1 << 20)
    if outcome is not :ok(_) { return (received.utf8_lossy(), outcome is :closed) }
  }
}

// Reads to the end, which has to be an ordinary close.
pub fn read_all(connection: net.Conn) -> Text {
  (received, is_closed) = read_to_end(connection)
  if not is_closed {
    panic("the connection was reset after {received.size} bytes")
  }

  received
}

// Sends a request again and again, and reads to the end once `reads_after` has passed. That may be
// a reset, since the client never stops sending. Returns the replies, which have to be whole.
pub fn flood(connection: net.Conn, request: Str, reads_after: Duration = 0s) -> List<Text> {
  (received, _) = tasks.cancel_when(
    () => {
      _ = tasks.sleep(reads_after)
      read_to_end(connection)
    },
    () => {
      while Net.write(connection, request.bytes) is :sent {}
      _ = tasks.sleep(forever)  // There may be replies left to read.
    },
  )

  if received.is_empty() { panic("a client never had a turn") }
  if not received.ends_with("\n") { panic("a client's last reply was cut off") }
  received.lines().map(line => copy line)
}

// Connects clients that each run one job, until one is told `busy`. Returns the others.
pub fn fill_server(first_job: Int = 1) -> List<net.Conn> {
  var served = List<net.Conn>()
  loop {
    connection = connect()
    reply = ask(connection, empty_job)
    if reply.starts_with("error busy ") { return served }
    if not reply.starts_with("done job={first_job + served.size} ") {
      panic("unexpected reply: {reply}")
    }

    served.push(connection)
  }
}

fn inputs(client: Int, steps: Size) -> Text { client.to_radix(2, 8).repeat(steps / 8) }

// A job that shifts the client's own number through the 8-bit chain, so after the first eight bits
// it has to capture just what it put in.
pub fn request(client: Int, steps: Size) -> Text {
  "job shift_{if client % 2 == 0 { "a" } else { "b" }} {"0".repeat(steps)} {inputs(client, steps)}\n"
}

fn field(reply: Str, name: Str) -> Text {
  reply.words().filter_map(word => word.strip_prefix("{name}=")).first()
    else panic("no {name} in {reply.first_bytes(100)}")
}

// Checks the replies to a client's `request`s, and returns the numbers of its jobs.
pub fn job_numbers(client: Int, steps: Size, replies: [Text]) -> List<Int> {
  sent = inputs(client, steps)
  var numbers = List<Int>()
  for reply in replies {
    if field(reply, "captured")[8..] != sent[8..] { panic("client {client} got the wrong bits") }
    numbers.push(field(reply, "job").to_int() else panic("no job number"))
  }

  if not numbers.is_sorted() { panic("client {client}'s jobs ran out of order") }
  numbers
}
