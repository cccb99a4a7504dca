// Decides whose turn it is at the controller. These rules never wait, and job_queue applies them.
import tasks
import ./controller { Job }
import ./protocol { Seconds }

// No two holds have the same id. It's also the key that wakes the holder when its time is up.
pub type HoldId = tasks.Notify

// What waits in line.
pub type Turn = job(Job) | hold(HoldId, Seconds)

pub type Message =
  | queue(Turn)
  | held_job(HoldId, Job)  // runs in that hold's turn, or not at all
  | release(HoldId)
  | stop_holds  // The server is shutting down.

pub type Decision =
  | run(Job)
  | grant(ends: MonotonicTime)
  | released(jobs: Size)
  | expired
  | stopping

data Hold { id: HoldId, ends: MonotonicTime, jobs: Size = 0 }

fn Hold.admits(self, id: HoldId, queued_at: MonotonicTime) -> Bool {
  @id == id and queued_at < @ends
}

// `Caller` says whom to answer.
pub type Turns<Caller> {
  line: Deque<(Caller, Turn)> = Deque(),
  hold: Hold? = none,
  is_stopping: Bool = false,
}

pub fn Turns.new() -> Turns<Caller> { Turns {} }

// When the current hold's time is up.
pub fn Turns.deadline(self) -> MonotonicTime? { @hold?.ends }

// Returns what to do about a message, or none if it has joined the line. A holder's message goes by
// when it was queued, since this task may only get to it later.
pub fn Turns.receive(
  edit self,
  take caller: Caller,
  take message: Message,
  queued_at: MonotonicTime,
) -> Decision? {
  match take message {
    :queue(turn) => {
      @line.push_back((caller, turn))
      none
    }
    :held_job(id, job) => {
      edit hold = @hold else return @why_over()
      if not hold.admits(id, queued_at) { return @why_over() }
      hold.jobs += 1
      :run(job)
    }
    :release(id) => @release(id, queued_at)
    :stop_holds => {
      @is_stopping = true
      @hold = none
      :stopping
    }
  }
}

fn Turns.why_over(self) -> Decision {
  if @is_stopping { :stopping } else { :expired }
}

fn Turns.release(edit self, id: HoldId, queued_at: MonotonicTime) -> Decision {
  if @hold is some(hold) and hold.admits(id, queued_at) {
    @hold = none
    return :released(hold.jobs)
  }

  // A connection may be ended while its hold is still in line.
  @line.retain(((_, turn)) => not (turn is :hold(waiting, _) and waiting == id))
  @why_over()
}

// Ends the hold if its time is up, and then returns its id.
pub fn Turns.expire(edit self, now: MonotonicTime) -> HoldId? {
  if now < (try @deadline()) { return none }
  @hold.take()?.id
}

// Gives the oldest in line its turn, unless the controller is held.
pub fn Turns.next(edit self, now: MonotonicTime) -> (Caller, Decision)? {
  if @hold is not none { return none }
  (caller, turn) = try @line.pop_front()
  match take turn {
    :job(job) => (caller, :run(job))
    :hold(_, _) if @is_stopping => (caller, :stopping)
    :hold(id, seconds) => {
      ends = now + 1s * seconds
      @hold = Hold { id, ends }
      (caller, :grant(ends))
    }
  }
}
