// The one queue of jobs, and the task that drives the controller. The controller is a local
// variable of that task, so nothing else can clock it.
import net { Signal }
import tasks
import server/mailbox
import ./controller { Controller, Job, Report }

pub shared port Jobs = mailbox.Mailbox<Job, Report>

// How long after SIGTERM a waiting job may still start. A job that started at the very end of a
// shutdown would have no time left for its reply.
pub const time_for_last_jobs = 1s

pub fn drive_controller() {
  var scan_controller = Controller.new()
  serve(job => {
    // Each job from the queue runs once, as it is, and is answered with its own report.
    claim Controller.run.calls.size == 1
    claim before Controller.run(_, started) { started == job }
    claim last Controller.run(_, _) returned report and result == report

    scan_controller.run(job)
  })
}

// Runs the queued jobs one at a time, oldest first, until it's canceled or the time for the last
// jobs is over. Those that are still waiting then don't run, and their `submit` fails.
pub fn serve(run: fn(take Job) -> Report) {
  tasks.cancel_when(
    () => mailbox.serve(Jobs, run),
    () => {
      if Signal.wait_for_term() is :stop { _ = tasks.sleep(time_for_last_jobs) }
    },
  )
}

// Queues a job, and waits for its report.
pub fn submit(take job: Job) -> Report {
  // The job is queued once, as it is, and the report is the one that the queue returned.
  claim mailbox.call.calls.size == 1
  claim before mailbox.call<Job, Report>(_, queued, _) { queued == job }
  claim if succeeds {
    last mailbox.call<Job, Report>(_, _, _) returned report and result == report
  }

  mailbox.call(Jobs, job)
}
