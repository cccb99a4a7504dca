// The simulated scan controller, which runs one job at a time.
import ./machine { State }

// What a job drives on one clock: the mode bit, and the bit that it offers to the scan chain.
pub data Step { mode: Bool, input: Bool }

pub data Job { start: State, steps: List<Step> }

// What happened when a job ran.
pub data Report {
  number: Int,  // the job's place among all the jobs that have run, from 1
  end: State,   // where the job left the controller
}

pub type Controller { state: State = :reset, jobs_run: Size = 0 }

pub fn Controller.new() -> Controller { Controller {} }

// Runs a job, or returns none if the controller isn't in the job's start state.
pub fn Controller.run(edit self, job: Job) -> Report? {
  if @state != job.start { return none }
  for step in job.steps { @state = machine.next(@state, step.mode) }

  @jobs_run += 1
  Report { number: @jobs_run, end: @state }
}
