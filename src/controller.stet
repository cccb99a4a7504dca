// The simulated scan controller, which runs one job at a time.
import ./device { Device, is_shift }
import ./machine { State }
import ./routing

// What a job drives on one clock: the mode bit, and the bit that it offers to the scan chain.
pub data Step { mode: Bool, input: Bool }

pub data Job { start: State, steps: List<Step> }

// What happened when a job ran.
pub data Report {
  number: Int,           // the job's place among all the jobs that have run, from 1
  from: State,           // where the controller was before the job
  path: List<Bool>,      // the mode bits that were inserted to reach the job's start
  captured: List<Bool>,  // the bits that came out of the scan chain, in order
  end: State,            // where the job left the controller
}

// Everything that a clock can change.
data Hardware { state: State = :reset, device: Device = Device {} }

fn Hardware.after(self, step: Step) -> Hardware {
  to = machine.next(@state, step.mode)
  Hardware { state: to, device: @device.after_clock(@state, to, step.input) }
}

// Returns the bit that `step` would capture, if any.
fn Hardware.capture(self, step: Step) -> Bool? {
  if is_shift(@state, machine.next(@state, step.mode)) { @device.output() } else { none }
}

// Clocks each step in turn, and returns the bits that were captured.
fn Hardware.clock(edit self, steps: [Step]) -> List<Bool> {
  var captured = List<Bool>()
  for step in steps {
    if @capture(step) is some(bit) { captured.push(bit) }
    self = @after(step)
  }

  captured
}

pub type Controller { hardware: Hardware = Hardware {}, jobs_run: Size = 0 }

pub fn Controller.new() -> Controller { Controller {} }

// Clocks in the shortest path to the job's start, and then the job's steps.
pub fn Controller.run(edit self, job: Job) -> Report {
  from = @hardware.state
  path = routing.shortest_path(from, job.start)

  // A shortest path never stays in a state, so it captures nothing.
  _ = @hardware.clock(path.map(mode => Step { mode, input: false }))
  captured = @hardware.clock(job.steps)

  @jobs_run += 1
  Report { number: @jobs_run, from, path, captured, end: @hardware.state }
}
