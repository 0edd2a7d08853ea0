// What a run says if it can't use the files in the folder of turns. It then goes on without them.

// What may go wrong as a result.
pub table Risk        | words: LogLine {
  limit_exceeded      | "runs together may exceed the limit"
  needless_wait       | "the next run may wait needlessly"
  retry_after_unsaved | "the next run may ignore a Retry-After"
  retry_after_unread  | "this run may ignore a Retry-After"
}

pub fn turn_warning(risk: Risk, reason: LogLine) -> LogLine {
  "contours: can't keep track of turns, so {risk.words}: {reason}"
}
