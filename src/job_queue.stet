// The one queue of jobs and holds, and the task that drives the controller. The controller is a
// local variable of that task, so nothing else can clock it.
import net { Signal }
import tasks
import server/mailbox
import ./closing
import ./controller { Controller, Job, Report }
import ./protocol { Reply }
import ./turns { Decision, Message, Turns }

pub data Envelope { message: Message, queued_at: MonotonicTime }

// What the queue's task tells a connection. It adds two things to the reply for the client: when a
// newly granted hold ends, and why there may be no reply.
pub type Answer = reply(Reply, hold_ends: MonotonicTime?) | expired | stopping

pub shared port Jobs = mailbox.Mailbox<Envelope, Answer>

pub fn drive_controller() {
  serve((scan_controller, job) => {
    // Each job from the queue runs once, as it is, and is answered with its own report.
    claim Controller.run.calls.size == 1
    claim before Controller.run(_, started) { started == job }
    claim last Controller.run(_, _) returned report and result == report

    scan_controller.run(job)
  })
}

// Gives the jobs and holds their turns, until it's canceled or the time for the last jobs is over.
// Those that are still waiting then don't run, and their `submit` fails.
pub fn serve(run: fn(edit Controller, Job) -> Report) {
  var scan_controller = Controller.new(), schedule = Turns<mailbox.Ticket>.new()
  tasks.cancel_when(
    () => {
      while tasks.yield_now() {
        (ticket, decision) = decide(edit schedule) else continue
        Jobs.reply(ticket, carry_out(edit scan_controller, decision, run))
      }
    },
    () => {
      if Signal.wait_for_term() is :stop {
        tasks.limit_waits(closing.time_for_last_jobs, stop_holds)
      }
    },
  )

  Jobs.close()
}

// Ends any hold and allows no more, and then waits until it's interrupted.
fn stop_holds() {
  claim before ask(message) { message is :stop_holds }

  _ = ask(:stop_holds)
  _ = tasks.sleep(forever)
}

// Takes in a message or gives a turn, and waits if there's neither. Returns none if that leaves
// nothing to carry out. Messages come first, so that a hold never ends ahead of its last job.
fn decide(edit schedule: Turns<mailbox.Ticket>) -> (mailbox.Ticket, Decision)? {
  var received = Jobs.try_receive()
  if received is none {
    now = Clock.monotonic()
    if schedule.expire(now) is some(id) { id.wake_all() }
    if schedule.next(now) is some(turn) { return turn }
    time_left = if schedule.deadline() is some(ends) { ends - now } else { forever }
    received = tasks.limit_waits(time_left, () => mailbox.receive(Jobs))
  }

  (ticket, Envelope { message, queued_at }) = try received
  (ticket, try schedule.receive(ticket, message, queued_at))
}

// Every `done`, `held` and `released` is made here, and reaches its client unchanged.
fn carry_out(
  edit scan_controller: Controller,
  decision: Decision,
  run: fn(edit Controller, Job) -> Report,
) -> Answer {
  // A new holder is always told when its hold ends.
  claim if decision is :start_hold(ends) { result is :reply(:held(_), told) and told == ends }

  match decision {
    :run_job(job) => :reply(:done(run(edit scan_controller, job)), none)
    :start_hold(ends) => :reply(:held(scan_controller.state()), ends)
    :end_hold(jobs) => :reply(:released(jobs), none)
    :expired => :expired
    :stopping => :stopping
  }
}

// Sends the queue's task a message, and waits for its answer.
pub fn ask(take message: Message) -> Answer {
  // The message is queued once, as it is and with the time, and the answer is the queue's own.
  claim mailbox.call.calls.size == 1
  claim before mailbox.call<Envelope, Answer>(_, queued, _) {
    queued.message == message and last Clock.monotonic() returned now and queued.queued_at == now
  }

  claim if mailbox.call failed _ {
    result is :stopping
  } else {
    last mailbox.call<Envelope, Answer>(_, _, _) returned answer and result == answer
  }

  // This only fails as the server stops.
  mailbox.call(Jobs, Envelope { message, queued_at: Clock.monotonic() }) catch _ { :stopping }
}
