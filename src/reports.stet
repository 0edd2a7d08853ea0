// Messages that are kept back until it's safe to print them.
//
// Standard error blocks the whole run while nobody is reading it, and the reader may be waiting for
// another run. Any tile may turn out to be the last, so what's reported of it is only printed once
// there's another to request, or the turn has ended.

pub port Reports {
  add(line: LogLine)
  take_all() -> List<LogLine>
}

default Reports = Unprinted {}

shared type Unprinted { lines: List<LogLine> = [] }

Unprinted is Reports {
  fn add(edit self, line: LogLine) { @lines.push(line) }
  fn take_all(edit self) -> List<LogLine> { replace(edit @lines, []) }
}

pub fn print() {
  for line in Reports.take_all() { Log.line(line) }
}
