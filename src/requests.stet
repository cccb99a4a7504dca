// A connection's side of the queue. It passes the client's requests on, and keeps track of its
// hold.
import server/listener
import ./job_queue { Answer }
import ./protocol { Refusal, Reply, Request }
import ./turns { HoldId, Message }

// A client's hold, from when it's asked for. However the connection ends, that gives it up.
pub unique type Hold { pub readonly id: HoldId, ends: MonotonicTime? = none } cleanup give_up(id)

pub fn has_expired(hold: Hold?) -> Bool { hold?.ends is some(ends) and ends <= Clock.monotonic() }

fn give_up(id: HoldId) {
  claim job_queue.ask.calls.size == 1
  claim before job_queue.ask(message) { message == :release(id) }

  _ = job_queue.ask(:release(id))
}

// Carries out a client's request in its turn, and keeps `hold` up to date.
pub fn submit(edit hold: Hold?, take request: Request) -> Reply {
  spec held = (old hold)?.id

  // A request is queued once, as it is. A holder's job never goes to the back of the queue, where
  // it could run after somebody else's.
  claim pass_on.calls.size <= 1
  claim before pass_on(message) {
    match (request, held) {
      (:job(job), none) => message == :queue(:job(job))
      (:job(job), some(id)) => message == :held_job(id, job)
      (:hold(seconds), none) => message is :queue(:hold(_, asked)) and asked == seconds
      (:release, some(id)) => message == :release(id)
      (:hold(_), some(_)) | (:release, none) => false
    }
  }

  claim (fails Refusal.already_held) == (old request is :hold(_) and held is not none)
  claim (fails Refusal.not_held) == (old request is :release and held is none)
  claim pass_on called or fails Refusal.already_held or fails Refusal.not_held

  // The reply is the queue's answer, and a job's report is never dropped.
  claim if succeeds {
    last pass_on(_) returned :reply(reply, _) and result == reply
  }

  claim succeeds or pass_on never returned :reply(:done(_), _)

  // The client counts as a holder from its `hold` until its `released`.
  claim if succeeds {
    if result is :released(_) {
      hold is none
    } else if old request is :hold(_) {
      hold is some(own)
        and last pass_on(message) returned _
        and message is :queue(:hold(id, _))
        and id == own.id
    } else {
      hold?.id == held
    }
  }

  message = message_for(request, hold?.id)
  if message is :queue(:hold(id, _)) { hold = Hold { id } }  // It may be given up while it waits.
  answer = pass_on(message)
  update_hold(edit hold, answer)
  reply_in(answer)
}

// `held` is the id of the client's hold, if it has one.
fn message_for(take request: Request, held: HoldId?) -> Message {
  match take request {
    :job(job) => if held is some(id) { :held_job(id, job) } else { :queue(:job(job)) }
    :hold(_) if held is not none => fail Refusal.already_held
    :hold(seconds) => :queue(:hold(HoldId.new(), seconds))
    :release => :release(held else fail Refusal.not_held)
  }
}

fn update_hold(edit hold: Hold?, answer: Answer) {
  match answer {
    :reply(:held(_), ends) => if edit hold is some(own) { own.ends = ends }
    :reply(:released(_), _) => if hold.take() is some(own) { own.cancel_cleanup() }
    :reply(:done(_), _) | :expired | :stopping => {}
  }
}

// Fails if the answer ends the connection.
fn reply_in(take answer: Answer) -> Reply {
  match take answer {
    // The listener may have ended the last holder's connection before the queue heard of SIGTERM.
    :reply(:held(_), _) if listener.is_draining() => fail listener.EndReason.draining
    :reply(reply, _) => reply
    :expired => fail Refusal.hold_expired

    // A job may have run, so a refusal could be untrue. And `aborted` would reset the connection,
    // and lose any replies that are still on their way.
    :stopping => fail listener.EndReason.draining
  }
}

// This is `job_queue.ask` under a name that `submit`'s claims can count, since `give_up` may call
// that one at any point.
fn pass_on(take message: Message) -> Answer {
  claim job_queue.ask.calls.size == 1
  claim before job_queue.ask(asked) { asked == message }
  claim last job_queue.ask(_) returned answer and result == answer

  job_queue.ask(message)
}
