// Decides whose turn it is at the controller. These rules never wait, and job_queue applies them.
import tasks
import ./controller { Job }
import ./protocol { Seconds }

// No two holds have the same id.
pub type HoldId = tasks.Notify

// What waits in line.
pub type Turn = job(Job) | hold(HoldId, Seconds)

pub type Message =
  | queue(Turn)
  | held_job(HoldId, Job)  // runs in that hold's turn, or not at all
  | release(HoldId)

pub type Decision = run(Job) | grant | released(jobs: Size) | expired

data Hold { id: HoldId, jobs: Size = 0 }

// `Caller` says whom to answer.
pub type Turns<Caller> { line: Deque<(Caller, Turn)> = Deque(), hold: Hold? = none }

pub fn Turns.new() -> Turns<Caller> { Turns {} }

// Returns what to do about a message, or none if it has joined the line.
pub fn Turns.receive(edit self, take caller: Caller, take message: Message) -> Decision? {
  match take message {
    :queue(turn) => {
      @line.push_back((caller, turn))
      none
    }
    :held_job(id, job) => {
      edit hold = @hold else return :expired
      if hold.id != id { return :expired }
      hold.jobs += 1
      :run(job)
    }
    :release(id) => @release(id)
  }
}

fn Turns.release(edit self, id: HoldId) -> Decision {
  if @hold is some(hold) and hold.id == id {
    @hold = none
    return :released(hold.jobs)
  }

  // A connection may be ended while its hold is still in line.
  @line.retain(((_, turn)) => not (turn is :hold(waiting, _) and waiting == id))
  :expired
}

// Gives the oldest in line its turn, unless the controller is held.
pub fn Turns.next(edit self) -> (Caller, Decision)? {
  if @hold is not none { return none }
  (caller, turn) = try @line.pop_front()
  match take turn {
    :job(job) => (caller, :run(job))
    :hold(id, _) => {
      @hold = Hold { id }
      (caller, :grant)
    }
  }
}
