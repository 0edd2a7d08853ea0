// How a run waits, and how it tells the user of a long wait.
import tasks

// How long a request is assumed to be able to linger in the network, or behind a gateway, after
// we've stopped waiting for it.
pub const longest_lateness = 30s

const longest_silent_wait = 10s

// Why a run has to wait.
pub table Cause       | verb: LogLine | explanation: LogLine {
  full_window         | "waiting"     | "the archive's limit is used up"
  late_request        | "pausing"     | "a failed request may still be on its way"
  overload            | "pausing"     | "the archive is overloaded"
  retry_after         | "pausing"     | "the archive sent a Retry-After"
  earlier_retry_after | "waiting"     | "the archive sent an earlier run a Retry-After"
}

pub fn explain_wait(time: Duration, cause: Cause) {
  claim (time > 10s) == Log.line called

  if time <= longest_silent_wait { return }
  rounded = (time + 500ms).round_down(1s)
  Log.line("contours: {cause.verb} {rounded}, because {cause.explanation}")
}

pub data Interrupted {}

pub fn sleep(time: Duration) {
  if time > 0s and tasks.sleep(time) is not :woke { fail Interrupted {} }
}
