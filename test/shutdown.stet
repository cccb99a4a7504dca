// Stops the built server while thirty clients are sending it long jobs back to back.
import net
import tasks
import ./harness

const clients = 30
const steps = 200_000

// Sends jobs without a pause, and returns the replies once the server has ended the connection.
fn flood(client: Int) -> List<Text> {
  connection = net.connect("127.0.0.1", harness.port())
  request = harness.request(client, steps)
  received = tasks.cancel_when(
    () => {
      var bytes = List<u8>()
      while Net.read(connection, edit bytes, 1 << 20) is :ok(_) {}
      bytes
    },
    () => {
      while Net.write(connection, request.bytes) is :sent {}
      _ = tasks.sleep(forever)  // There may be replies left to read.
    },
  )

  if received.is_empty() { panic("client {client} never had a turn") }
  if not received.ends_with("\n") { panic("client {client}'s last reply was cut off") }
  received.utf8_lossy().lines().map(line => copy line)
}

fn main() {
  server = harness.start()
  (replies, time_to_stop) = tasks.all(
    () => tasks.map_index(clients, client => flood(client)),
    () => {
      _ = tasks.sleep(1s)
      harness.time_to_stop(server)
    },
  )

  // A server that these clients kept busy would only stop when its time ran out, after 3.7 s.
  if time_to_stop > 3s { panic("the server took {time_to_stop} to stop") }

  var numbers = List<Int>()
  for client, own in replies { numbers.append(harness.job_numbers(client, steps, own)) }
  if numbers.sorted() != List.filled_by(numbers.size, at => at + 1) {
    panic("a job ran, and its client got no reply")
  }
}
