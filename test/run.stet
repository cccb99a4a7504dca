// Tries the built server on real sockets, with many clients and with the largest jobs. PROGRAM has
// its path, and PORT a free port.
import exec
import net
import settings
import tasks
import unix

const max_steps = 1_000_000

// Sends requests on a new connection, and returns the replies.
fn exchange(port: net.Port, requests: [Text]) -> List<Text> {
  connection = net.connect("127.0.0.1", port)
  connection.add(requests.join("").bytes)

  var received = List<u8>(), replies = 0
  while replies < requests.size {
    more = connection.next() else panic("the server closed the connection")
    replies += more.count(byte => byte == '\n')
    received.extend(more)
  }

  received.utf8_lossy().lines().map(line => copy line)
}

fn field(reply: Str, name: Str) -> Text {
  reply.words().filter_map(word => word.strip_prefix("{name}=")).first()
    else panic("no {name} in {reply.first_bytes(100)}")
}

// Each client shifts its own number through the 8-bit chain, so after the first eight bits it has
// to capture just what it put in. Returns the numbers of its jobs.
fn run_client(port: net.Port, client: Int, jobs: Size, steps: Size) -> List<Int> {
  inputs = client.to_radix(2, 8).repeat(steps / 8)
  request = "job shift_{if client % 2 == 0 { "a" } else { "b" }} {"0".repeat(steps)} {inputs}\n"

  var numbers = List<Int>()
  for reply in exchange(port, List.filled(jobs, request)) {
    if field(reply, "captured")[8..] != inputs[8..] { panic("client {client} got the wrong bits") }
    numbers.push(field(reply, "job").to_int() else panic("no job number"))
  }

  if not numbers.is_sorted() { panic("client {client}'s jobs ran out of order") }
  numbers
}

fn expect_too_long(port: net.Port, steps: Size) {
  bits = "0".repeat(steps)
  reply = exchange(port, ["job idle {bits} {bits}\n"])[0]
  if not reply.starts_with("error too_long ") { panic("{steps} steps weren't refused") }
}

fn main() {
  program = Env.get("PROGRAM") else panic("PROGRAM isn't set")
  port = settings.port("PORT") else panic("PORT isn't set")
  command = exec.any_program(program, ["--listen", "127.0.0.1:{port}"])
  :started(server) = exec.start(command, exec.Start { output: :pipe, error: :inherit })
    else panic("the server didn't start")
  if Exec.stream(server, :output)?.next() is none { panic("the server didn't start") }

  // The first has too many steps, and the second's line is too long to read.
  expect_too_long(port, max_steps + 1)
  expect_too_long(port, max_steps + 1000)

  // Ten clients send the largest job, while ninety queue a hundred small ones each.
  numbers = tasks.map_index(100, client => {
    if client < 10 {
      run_client(port, client, 1, max_steps)
    } else {
      run_client(port, client, 100, 32)
    }
  })

  if numbers.flat_map(own => own).sorted() != List.filled_by(10 + 90 * 100, at => at + 1) {
    panic("a job was lost or ran twice")
  }

  // On Windows, :term is a kill.
  stopped = exec.stop(server, :term, 10s)
  if stopped is not :exited(0) and Process.system() is not :windows {
    panic("the server didn't stop cleanly")
  }
}
