// Work takes no simulated time, so under the real main a job seldom waits in the queue. This rig
// serves connections as main does, but can start the controller late or slow it, so that jobs pile
// up, and can limit the server's places. A test that uses it says `with talk`.
import fake_net
import test_peers { Client }
import unix { FakeProcess }
import server/fakes { FakeSignal }
import server/mailbox
import ./controller { Controller, Report }
import ./job_queue { Jobs }
import ./tests/helpers/peers { Transcript }

with fake_net, Jobs = mailbox.new(), Process = FakeProcess {}

pub const no_sigterm = FakeSignal { at_ms: 1h.ms() }  // By default it would come after 100 s.

// Runs the server beside scripted clients, with `controller` as the queue's task.
pub fn play(
  clients: [Client],
  controller: concurrent fn(),
  max_connections: Int? = none,
  time: Duration = 95s,
) -> Transcript {
  peers.play(clients, time, () => {
    _ = listener.serve(
      "127.0.0.1",
      8090,
      listener.Options { ..options(), max_connections },
      _ => {},
      connection => handle_connection(edit connection),
      closing.send_goodbye,
      background: controller,
    )
  })
}

pub fn start_after_a_second() {
  if tasks.sleep(1s) is :woke { job_queue.drive_controller() }
}

// Stands for a controller whose jobs each take this long.
pub fn run_slowly(job_time: Duration) {
  job_queue.serve((scan_controller, job) => {
    _ = tasks.sleep(job_time)
    scan_controller.run(job)
  })
}

// Stands for a controller that has so many waiting jobs that the second one's turn never comes.
pub fn run_only_one_job() {
  (ticket, envelope) = mailbox.receive(Jobs) else return
  :queue(:job(job)) = envelope.message else panic("not a job")
  var scan_controller = Controller.new()
  Jobs.reply(ticket, :reply(:done(scan_controller.run(job)), none))
  _ = tasks.sleep(1h)
}

// The reports of the jobs that ran, whether or not their clients got them.
pub fn jobs_run() -> List<Report> {
  Jobs.reply.calls.filter_map(call => if call.args.reply is :reply(:done(report), _) {
    report
  } else {
    none
  })
}
