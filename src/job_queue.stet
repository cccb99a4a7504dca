// The one queue of jobs, and the task that drives the controller. The controller is a local
// variable of that task, so nothing else can clock it.
import server/mailbox
import ./controller { Controller, Job, Report }

pub shared port Jobs = mailbox.Mailbox<Job, Report>

pub fn drive_controller() {
  var scan_controller = Controller.new()
  serve(job => scan_controller.run(job))
}

// Runs the queued jobs one at a time, oldest first, until it's canceled.
pub fn serve(run: fn(take Job) -> Report) { mailbox.serve(Jobs, run) }

// Queues a job, and waits for its report.
pub fn submit(take job: Job) -> Report { mailbox.call(Jobs, job) }
