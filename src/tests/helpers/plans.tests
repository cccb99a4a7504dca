// A drawn mix of jobs and holds for one client, and the lines that it sends.
import /src/machine { State }
import /src/model { request_for }
import ./samples { write_b }

pub data SmallJob { start: State, continues: Bool, steps: [u8; 6] }
pub type Visit = alone(SmallJob) | holding(SmallJob, SmallJob?)
pub data Plan { visits: List<Visit>, overstays: Bool } where visits.size <= 4

// A client's first job has to name its start.
fn SmallJob.line(self, earlier: [Text]) -> Text {
  has_run = earlier.any(line => line.starts_with("job "))
  request_for(if @continues and has_run { "continue" } else { @start.name }, @steps)
}

pub fn Plan.lines(self) -> List<Text> {
  var lines = List<Text>()
  for visit in @visits {
    match visit {
      :alone(job) => lines.push(job.line(lines))
      :holding(first, second) => {
        lines.append(["hold 3\n", first.line(lines)])
        if second is some(job) { lines.push(job.line(lines)) }
        lines.push("release\n")
      }
    }
  }

  if @overstays { lines.append(["hold 2\n", write_b]) }
  lines
}
