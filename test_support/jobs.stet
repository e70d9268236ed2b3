// How a script runs a job under a time limit, and says what went wrong.
import tasks

pub data Broken { graph: Text, rule: Text }

// Returns what the job does, or fails if it takes too long. The limit is on CPU time, so a busy
// machine doesn't use it up.
pub fn run_within<R: Copy + Owned, E: Copy>(
  limit: Duration,
  graph: Str,
  job: concurrent fn() -> R fails E,
) -> R {
  limits = tasks.Limits { cpu: :total(limit) }
  tasks.isolated(limits: limits, () => job()) catch tasks.StopReport(_) {
    fail Broken { graph, rule: "done within {limit}" }
  }
}
