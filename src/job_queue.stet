// The one queue of jobs and holds, and the task that drives the controller. The controller is a
// local variable of that task, so nothing else can clock it.
import net { Signal }
import tasks
import server/listener
import server/mailbox
import ./closing
import ./controller { Controller, Job, Report }
import ./machine { State }
import ./protocol { Refusal, Reply, Request }
import ./turns { Decision, HoldId, Message, Turns }

pub data Envelope { message: Message, queued_at: MonotonicTime }

pub type Answer =
  | done(Report)
  | held(State, ends: MonotonicTime)
  | released(jobs: Size)
  | expired
  | stopping

pub shared port Jobs = mailbox.Mailbox<Envelope, Answer>

pub fn drive_controller() {
  serve((scan_controller, job) => {
    // Each job from the queue runs once, as it is, and is answered with its own report.
    claim Controller.run.calls.size == 1
    claim before Controller.run(_, started) { started == job }
    claim last Controller.run(_, _) returned report and result == report

    scan_controller.run(job)
  })
}

// Gives the jobs and holds their turns, until it's canceled or the time for the last jobs is over.
// Those that are still waiting then don't run, and their `submit` fails.
pub fn serve(run: fn(edit Controller, Job) -> Report) {
  var scan_controller = Controller.new(), schedule = Turns<mailbox.Ticket>.new()
  tasks.cancel_when(
    () => {
      while tasks.yield_now() {
        (ticket, decision) = decide(edit schedule) else continue
        Jobs.reply(ticket, carry_out(edit scan_controller, decision, run))
      }
    },
    () => {
      if Signal.wait_for_term() is :stop {
        tasks.limit_waits(closing.time_for_last_jobs, stop_holds)
      }
    },
  )

  Jobs.close()
}

// Ends any hold and allows no more, and then waits until it's interrupted.
fn stop_holds() {
  claim before ask(message) { message is :stop_holds }

  _ = ask(:stop_holds)
  _ = tasks.sleep(forever)
}

// Takes in a message or gives a turn, and waits if there's neither. Returns none if that leaves
// nothing to carry out. Messages come first, so that a hold never ends ahead of its last job.
fn decide(edit schedule: Turns<mailbox.Ticket>) -> (mailbox.Ticket, Decision)? {
  var received = Jobs.try_receive()
  if received is none {
    now = Clock.monotonic()
    if schedule.expire(now) is some(id) { id.wake_all() }
    if schedule.next(now) is some(turn) { return turn }
    time_left = if schedule.deadline() is some(ends) { ends - now } else { forever }
    received = tasks.limit_waits(time_left, () => mailbox.receive(Jobs))
  }

  (ticket, Envelope { message, queued_at }) = try received
  (ticket, try schedule.receive(ticket, message, queued_at))
}

fn carry_out(
  edit scan_controller: Controller,
  decision: Decision,
  run: fn(edit Controller, Job) -> Report,
) -> Answer {
  match decision {
    :run(job) => :done(run(edit scan_controller, job))
    :grant(ends) => :held(scan_controller.state(), ends)
    :released(jobs) => :released(jobs)
    :expired => :expired
    :stopping => :stopping
  }
}

fn ask(take message: Message) -> Answer {
  // The message is queued once, as it is and with the time, and the answer is the queue's own.
  claim mailbox.call.calls.size == 1
  claim before mailbox.call<Envelope, Answer>(_, queued, _) {
    queued.message == message and last Clock.monotonic() returned now and queued.queued_at == now
  }

  claim if mailbox.call failed _ {
    result is :stopping
  } else {
    last mailbox.call<Envelope, Answer>(_, _, _) returned answer and result == answer
  }

  // This only fails as the server stops.
  mailbox.call(Jobs, Envelope { message, queued_at: Clock.monotonic() }) catch _ { :stopping }
}

// A client's hold, from when it's asked for. However the connection ends, that gives it up.
pub unique type Hold { pub readonly id: HoldId, ends: MonotonicTime? = none } cleanup give_up(id)

pub fn has_expired(hold: Hold?) -> Bool { hold?.ends is some(ends) and ends <= Clock.monotonic() }

// This doesn't use `ask`, since it may run at any point, and `submit` couldn't count those calls.
fn give_up(id: HoldId) {
  claim mailbox.call.calls.size == 1
  claim before mailbox.call<Envelope, Answer>(_, queued, _) { queued.message == :release(id) }

  _ = mailbox.call(Jobs, Envelope {
    message: :release(id),
    queued_at: Clock.monotonic(),
  }) catch _ {}
}

// Carries out a client's request in its turn, and keeps `hold` up to date.
pub fn submit(edit hold: Hold?, take request: Request) -> Reply {
  spec held = (old hold)?.id

  // A request is queued once, as it is. A holder's job never goes into the queue, where it could
  // run after somebody else's.
  claim ask.calls.size <= 1
  claim before ask(message) {
    match (request, held) {
      (:job(job), none) => message == :queue(:job(job))
      (:job(job), some(id)) => message == :held_job(id, job)
      (:hold(seconds), none) => message is :queue(:hold(_, asked)) and asked == seconds
      (:release, some(id)) => message == :release(id)
      (:hold(_), some(_)) | (:release, none) => false
    }
  }

  claim (fails Refusal.already_held) == (old request is :hold(_) and held is not none)
  claim (fails Refusal.not_held) == (old request is :release and held is none)
  claim ask called or fails Refusal.already_held or fails Refusal.not_held

  // The reply is the queue's answer, and a job's report is never dropped.
  claim if succeeds {
    last ask(_) returned answer and match result {
      :done(report) => answer == :done(report)
      :held(state) => answer is :held(at, _) and at == state
      :released(jobs) => answer == :released(jobs)
    }
  }

  claim succeeds or ask never returned :done(_)

  // The client counts as a holder from its `hold` until its `released`.
  claim if succeeds {
    if result is :released(_) {
      hold is none
    } else if old request is :hold(_) {
      hold is some(own)
        and last ask(message) returned _
        and message is :queue(:hold(id, _))
        and id == own.id
    } else {
      hold?.id == held
    }
  }

  message: Message = match take request {
    :job(job) => if hold is some(own) { :held_job(own.id, job) } else { :queue(:job(job)) }
    :hold(seconds) => {
      if hold is not none { fail Refusal.already_held }
      id = HoldId.new()
      hold = Hold { id }
      :queue(:hold(id, seconds))
    }
    :release => :release(hold?.id else fail Refusal.not_held)
  }

  match ask(message) {
    :done(report) => :done(report)
    :held(state, ends) => {
      // The listener may have ended the last holder's connection before the queue heard of SIGTERM.
      if listener.is_draining() { fail listener.EndReason.draining }
      if edit hold is some(own) { own.ends = ends }
      :held(state)
    }
    :released(jobs) => {
      if hold.take() is some(own) { own.cancel_cleanup() }
      :released(jobs)
    }
    :expired => fail Refusal.hold_expired

    // A job may have run, so a refusal could be untrue. And `aborted` would reset the connection,
    // and lose any replies that are still on their way.
    :stopping => fail listener.EndReason.draining
  }
}
