// Decides whose turn it is at the controller. These rules never wait, and job_queue applies them.
import tasks
import ./controller { Job }
import ./protocol { Seconds }

// No two holds have the same id. It's also the key that wakes the holder when its time is up.
pub type HoldId = tasks.Notify

// What waits in the queue.
pub type Turn = job(Job) | hold(HoldId, Seconds)

pub type Message =
  | queue(Turn)
  | held_job(HoldId, Job)  // runs in that hold's turn, or not at all
  | release(HoldId)
  | stop_holds  // The server is shutting down.

// An order for the queue's task. It isn't a reply yet, since these rules can't see the controller:
// a job has still to be run, and a new holder to be told the controller's state.
pub type Decision =
  | run_job(Job)
  | start_hold(ends: MonotonicTime)
  | end_hold(jobs: Size)
  | expired
  | stopping

// The hold that has the controller.
data GrantedHold { id: HoldId, ends: MonotonicTime, jobs: Size = 0 }

fn GrantedHold.admits(self, id: HoldId, queued_at: MonotonicTime) -> Bool {
  @id == id and queued_at < @ends
}

// `Caller` says whom to answer.
pub type Turns<Caller: Copy> {
  queue: Deque<(Caller, Turn)> = Deque(),
  hold: GrantedHold? = none,
  is_stopping: Bool = false,
  last_turn: ProofOnly<(Turn, MonotonicTime)?> = proof_only(none),  // and when it was given
}
  // A hold only lasts while its turn is the last that was given, and has just the time asked for.
  claim if @hold is some(hold) {
    @last_turn is some((:hold(id, seconds), given_at))
      and hold.id == id
      and hold.ends == given_at + 1s * seconds
  }

  claim if @is_stopping { @hold is none }

spec fn is_hold_of(turn: Turn, id: HoldId) -> Bool { turn is :hold(own, _) and own == id }

pub fn Turns.new() -> Turns<Caller> { Turns {} }

// When the current hold's time is up.
pub fn Turns.deadline(self) -> MonotonicTime? { @hold?.ends }

// Returns what to do about a message, or none if it has joined the queue. A holder's message goes
// by when it was queued, since this task may only get to it later.
pub fn Turns.receive(
  edit self,
  take caller: Caller,
  take message: Message,
  queued_at: MonotonicTime,
) -> Decision? {
  // The only job that skips the queue is a holder's. Nobody has had a turn since its hold, and it
  // was queued within the time that was asked for.
  claim if result is some(:run_job(job)) {
    old message is :held_job(id, sent)
      and sent == job
      and @last_turn is some((:hold(granted, seconds), given_at))
      and granted == id
      and queued_at < given_at + 1s * seconds
  }

  // A message gives nobody a turn, and can't undo a shutdown.
  claim result is not some(:start_hold(_)) and @last_turn == old @last_turn
  claim @is_stopping == (old @is_stopping or old message is :stop_holds)
  claim if result is some(:expired) { not @is_stopping }

  // A newcomer goes to the back, and nobody leaves the queue unless they've given up their hold.
  claim (result is none) == (old message is :queue(_))
  claim match old message {
    :queue(turn) => identical(@queue.items(), (old @queue).items() + [(old caller, turn)])
    :release(id) if result is not some(:end_hold(_)) =>
      identical(@queue.items(), (old @queue).items().filter(entry => not is_hold_of(entry.1, id)))
    else => identical(@queue.items(), (old @queue).items())
  }

  // Within its time, the holder's jobs are run and counted, and its release ends the hold. Nobody
  // else's message touches it.
  claim match (old message, old @hold) {
    (:held_job(id, job), some(hold)) if id == hold.id and queued_at < hold.ends =>
      result == :run_job(job) and @hold is some(after) and after.jobs == hold.jobs + 1
    (:release(id), some(hold)) if id == hold.id and queued_at < hold.ends =>
      result == :end_hold(hold.jobs) and @hold is none
    (:stop_holds, _) => @hold is none
    else => @hold == old @hold and result is none | some(:expired | :stopping)
  }

  match take message {
    :queue(turn) => {
      @queue.push_back((caller, turn))
      none
    }
    :held_job(id, job) => {
      edit hold = @hold else return @why_over()
      if not hold.admits(id, queued_at) { return @why_over() }
      hold.jobs += 1
      :run_job(job)
    }
    :release(id) => @release(id, queued_at)
    :stop_holds => {
      @is_stopping = true
      @hold = none
      :stopping
    }
  }
}

fn Turns.why_over(self) -> Decision {
  if @is_stopping { :stopping } else { :expired }
}

fn Turns.release(edit self, id: HoldId, queued_at: MonotonicTime) -> Decision {
  if @hold is some(hold) and hold.admits(id, queued_at) {
    @hold = none
    return :end_hold(hold.jobs)
  }

  // A connection may be ended while its hold is still in the queue.
  @queue.retain(((_, turn)) => not (turn is :hold(waiting, _) and waiting == id))
  @why_over()
}

// Ends the hold if its time is up, and then returns its id.
pub fn Turns.expire(edit self, now: MonotonicTime) -> HoldId? {
  claim if old @hold is some(hold) and hold.ends <= now {
    @hold is none and result == hold.id
  } else {
    @hold == old @hold and result is none
  }

  claim identical(self, Turns { ..old self, hold: @hold })

  if now < (try @deadline()) { return none }
  @hold.take()?.id
}

// Gives the oldest in the queue its turn, unless the controller is held.
pub fn Turns.next(edit self, now: MonotonicTime) -> (Caller, Decision)? {
  // Nobody gets a turn during a hold, and nobody is kept waiting otherwise.
  claim (result is none) == (old @hold is not none or (old @queue).items().is_empty())
  claim if result is none { identical(self, old self) }
  claim @is_stopping == old @is_stopping

  // The turn goes to the oldest, who gets what they asked for, and the rest keep their order.
  claim if result is some((caller, decision)) {
    (first, turn) = (old @queue).items()[0]
    identical(caller, first)
      and identical(@queue.items(), (old @queue).items()[1..])
      and @last_turn == (turn, now)
      and match turn {
        :job(job) => decision == :run_job(job) and @hold is none
        :hold(_, _) if @is_stopping => decision == :stopping
        :hold(_, _) => @hold is some(hold) and hold.jobs == 0 and decision == :start_hold(hold.ends)
      }
  }

  if @hold is not none { return none }
  (caller, turn) = try @queue.pop_front()
  @last_turn = proof_only((turn, now))
  match take turn {
    :job(job) => (caller, :run_job(job))
    :hold(_, _) if @is_stopping => (caller, :stopping)
    :hold(id, seconds) => {
      ends = now + 1s * seconds
      @hold = GrantedHold { id, ends }
      (caller, :start_hold(ends))
    }
  }
}
