const start = MonotonicTime.distant_past()
const job = Job { start: :idle, steps: [] }

// Ann has just been granted a hold of 2 s, and Bob's job is waiting.
fn held_by(id: HoldId) -> Turns<Text> {
  var schedule = Turns<Text>.new()
  expect schedule.receive("ann", :queue(:hold(id, 2)), start) is none
  expect schedule.receive("bob", :queue(:job(job)), start) is none
  expect schedule.next(start) == ("ann", :start_hold(start + 2s))
  schedule
}

test "a hold lasts up to its deadline, and doesn't include it" {
  id = HoldId.new()
  var schedule = held_by(id)
  expect schedule.expire(start + 2s - 1us) is none and schedule.next(start + 2s - 1us) is none
  expect schedule.receive("ann", :held_job(id, job), start + 2s - 1us) == :run_job(job)
  expect schedule.receive("ann", :held_job(id, job), start + 2s) == :expired
  expect schedule.receive("ann", :release(id), start + 2s) == :expired
  expect schedule.expire(start + 2s) == id
  expect schedule.next(start + 2s) == ("bob", :run_job(job))
}

test "a job that arrives after its hold has ended doesn't run in somebody else's" {
  id = HoldId.new()
  var schedule = held_by(HoldId.new())
  expect schedule.receive("cat", :held_job(id, job), start) == :expired
  expect schedule.receive("cat", :release(id), start) == :expired
  expect schedule.next(start) is none
}

test "a hold that's given up while it's in the queue is never granted" {
  (ann, cat) = (HoldId.new(), HoldId.new())
  var schedule = held_by(ann)
  _ = schedule.receive("cat", :queue(:hold(cat, 600)), start)
  _ = schedule.receive("dan", :queue(:job(job)), start)
  _ = schedule.receive("cat", :release(cat), start)
  expect schedule.receive("ann", :release(ann), start) == :end_hold(0)
  expect schedule.next(start) == ("bob", :run_job(job))
  expect schedule.next(start) == ("dan", :run_job(job))
}

test "a hold that a shutdown ended isn't said to have expired" {
  id = HoldId.new()
  var schedule = held_by(id)
  _ = schedule.receive("signal", :stop_holds, start)
  expect schedule.receive("ann", :held_job(id, job), start + 3s) == :stopping
  expect schedule.expire(start + 3s) is none
}
