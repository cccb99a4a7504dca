// Fills a built server that has little memory, and has all of its clients run the largest jobs.
import exec
import tasks
import ./harness { max_steps }

const jobs_each = 5

fn main() {
  server = harness.start(variables: [exec.EnvVar { name: "STET_MEMORY", value: "128M" }])
  served = harness.fill_server()
  if served.size < 4 { panic("the server only took {served.size} clients") }

  numbers = tasks.map_index(served.size, client => {
    request = harness.request(client, max_steps)
    replies = List.filled_by(jobs_each, _ => harness.ask(served[client], request))
    harness.job_numbers(client, max_steps, replies)
  })

  expected = List.filled_by(served.size * jobs_each, at => served.size + at + 1)
  if numbers.flat_map(own => own).sorted() != expected { panic("a job was lost or ran twice") }

  harness.stop(server)
}
