// The simulated scan controller, which runs one job at a time.
import ./device { Device, is_shift }
import ./machine { State, walk }
import ./routing { avoids_reset, never_stays, wins_tie }

// What a job drives on one clock: the mode bit, and the bit that it offers to the scan chain.
pub data Step { mode: Bool, input: Bool }

pub data Job { start: State, steps: List<Step> }

// What happened when a job ran.
pub data Report {
  number: Int,           // the job's place among all the jobs that have run, from 1
  from: State,           // where the controller was before the job
  path: List<Bool>,      // the mode bits that were inserted to reach the job's start
  captured: List<Bool>,  // the bits that came out of the scan chain, in order
  end: State,            // where the job left the controller
}

// Everything that a clock can change.
data Hardware { state: State = :reset, device: Device = Device {} }

fn Hardware.after(self, step: Step) -> Hardware {
  to = machine.next(@state, step.mode)
  Hardware { state: to, device: @device.after_clock(@state, to, step.input) }
}

// Returns the bit that `step` would capture, if any.
fn Hardware.capture(self, step: Step) -> Bool? {
  if is_shift(@state, machine.next(@state, step.mode)) { @device.output() } else { none }
}

// The hardware after these steps and no others.
spec fn after_all(before: Hardware, steps: [Step]) -> Hardware {
  claim result.state == walk(before.state, steps.map(step => step.mode))

  last = steps.last() else return before
  after_all(before, steps[..steps.size - 1]).after(last)
}

// Every bit that these steps capture, in order.
spec fn all_captured(before: Hardware, steps: [Step]) -> [Bool] {
  last = steps.last() else return []
  earlier = steps[..steps.size - 1]
  match after_all(before, earlier).capture(last) {
    some(bit) => all_captured(before, earlier) + [bit]
    none => all_captured(before, earlier)
  }
}

// Clocks each step in turn, and returns the bits that were captured.
fn Hardware.clock(edit self, steps: [Step]) -> List<Bool> {
  claim self == after_all(old self, steps)
  claim result == all_captured(old self, steps)

  var captured = List<Bool>()
  for step in steps {
    if @capture(step) is some(bit) { captured.push(bit) }
    self = @after(step)
  }

  captured
}

pub type Controller { hardware: Hardware = Hardware {}, jobs_run: Size = 0 }

pub fn Controller.new() -> Controller { Controller {} }

pub fn Controller.state(self) -> State { @hardware.state }

// Clocks in the shortest path to the job's start, and then the job's steps.
pub fn Controller.run(edit self, job: Job) -> Report {
  spec inserted = result.path.map(mode => Step { mode, input: false })
  spec at_start = after_all(old @hardware, inserted)

  // The reported path leads from where the controller was to the job's start, and none is shorter.
  claim result.from == old @hardware.state and at_start.state == job.start
  claim every other: List<Bool> {
    if walk(result.from, other) == job.start { result.path.size <= other.size }
  }

  // Of equally short paths, it's the one with the mode bit clear at the first difference.
  claim every other: List<Bool> {
    if walk(result.from, other) == job.start and other.size == result.path.size {
      wins_tie(result.path, other)
    }
  }

  claim never_stays(result.from, result.path) and avoids_reset(result.from, result.path)

  // That path is clocked, then the whole job, and nothing else.
  claim @hardware == after_all(at_start, job.steps) and result.end == @hardware.state

  // The report has just the job's bits, and the path captures none that could be lost.
  claim result.captured == all_captured(at_start, job.steps)
  claim all_captured(old @hardware, inserted).is_empty()

  claim result.number == @jobs_run == old @jobs_run + 1

  from = @hardware.state
  path = routing.shortest_path(from, job.start)

  // A shortest path never stays in a state, so it captures nothing.
  _ = @hardware.clock(path.map(mode => Step { mode, input: false }))
  captured = @hardware.clock(job.steps)

  @jobs_run += 1
  Report { number: @jobs_run, from, path, captured, end: @hardware.state }
}

// A job may be cut in two, if the second piece runs next and starts at the first one's `end`.
// Either piece may then be cut again. Only the prover uses this.
pub fn cutting_changes_nothing(before: Controller, job: Job, at: Size) -> Bool {
  require at <= job.steps.size
  claim result

  var uncut = copy before, cut = copy before
  whole = uncut.run(job)
  first = cut.run(Job { start: job.start, steps: job.steps[..at] })
  second = cut.run(Job { start: first.end, steps: job.steps[at..] })

  spec inserted = whole.path.map(mode => Step { mode, input: false })
  proof clock_in_two(after_all(before.hardware, inserted), job.steps, at)
  prove first.path == whole.path
  prove second.path.is_empty()
  second.path.is_empty()
    and first.captured + second.captured == whole.captured
    and cut.hardware == uncut.hardware
}

proof fn clock_in_two(before: Hardware, steps: [Step], at: Int) {
  require 0 <= at <= steps.size

  spec midway = after_all(before, steps[..at])
  claim after_all(before, steps) == after_all(midway, steps[at..])
  claim all_captured(before, steps)
    == all_captured(before, steps[..at]) + all_captured(midway, steps[at..])
}
