// The simulated scan controller, which runs one job at a time.
import ./machine { State }
import ./routing

// What a job drives on one clock: the mode bit, and the bit that it offers to the scan chain.
pub data Step { mode: Bool, input: Bool }

pub data Job { start: State, steps: List<Step> }

// What happened when a job ran.
pub data Report {
  number: Int,       // the job's place among all the jobs that have run, from 1
  from: State,       // where the controller was before the job
  path: List<Bool>,  // the mode bits that were inserted to reach the job's start
  end: State,        // where the job left the controller
}

pub type Controller { state: State = :reset, jobs_run: Size = 0 }

pub fn Controller.new() -> Controller { Controller {} }

// Clocks in the shortest path to the job's start, and then the job's steps.
pub fn Controller.run(edit self, job: Job) -> Report {
  from = @state
  path = routing.shortest_path(from, job.start)
  for mode in path { @state = machine.next(@state, mode) }
  for step in job.steps { @state = machine.next(@state, step.mode) }

  @jobs_run += 1
  Report { number: @jobs_run, from, path, end: @state }
}
