// What the user asked for.
import ./levels { Levels }
import ./tiles { Area, Length }

// An edge is long if it's longer than `long_edge` metres.
pub data Job {
  area: Area,
  levels: Levels,
  smallest: Length,
  long_edge: Length,
  max_requests: u64? = none,
}
