// The time for which an archive has asked, by a Retry-After, to be sent nothing.
//
// It's saved as soon as it's known, so that it outlasts the run, however that ends. It's removed
// once a run has waited it out, so that setting the date back can't bring it back.
import bytes { Bytes }
import io
import ./reports { Reports }
import ./turn_warnings { turn_warning }
import ./waits { explain_wait, sleep }

pub const longest_retry_after = 24h

data SavedEmbargo { since: Moment, lasts: Duration } where 0s <= lasts <= longest_retry_after
SavedEmbargo is Bytes { is_saved = true }

fn SavedEmbargo.time_left(self, now: Moment) -> Duration {
  // Whatever the date, it's never longer than the archive asked for.
  claim 0s <= result <= @lasts
  claim if now >= @since { result == max(@lasts - (now - @since), 0s) } else { result == @lasts }

  (@lasts - (now - @since)).clamp(0s, @lasts)
}

// `path` is none if there's nowhere to keep track of turns, and `ends_at` if there's no embargo.
pub type Embargo { path: Path?, ends_at: MonotonicTime? = none }

// This is for a run with nowhere to keep track of turns. It knows of no earlier run's Retry-After,
// and leaves none for the next.
pub fn Embargo.unsaved() -> Embargo { Embargo { path: none } }

// Reads what an earlier run saved at `path`, saves what's left of it as this run's, and tells the
// user if that's a long wait. Only call this during a turn.
pub fn Embargo.take_over(path: Path) -> Embargo {
  var embargo = Embargo { path }
  saved = load(path) else return embargo

  // It's saved afresh so that, if the date was set back, this run's wait counts for the next one.
  left = saved.time_left(Clock.now())
  embargo.begin(left)
  explain_wait(left, :earlier_retry_after)
  embargo
}

pub fn Embargo.begin(edit self, lasts: Duration) {
  claim if @path is not none { io.save called }

  @ends_at = Clock.monotonic() + lasts
  path = @path else return
  io.save(path, bytes.encode(SavedEmbargo { since: Clock.now(), lasts })) catch e {
    Reports.add(turn_warning(:retry_after_unsaved, "{e}"))
  }
}

// Call this before each request.
pub fn Embargo.wait_out(edit self) {
  ends_at = @ends_at else return
  sleep(ends_at - Clock.monotonic())
  @ends_at = none

  // If a power cut brings the file back, its time is already up.
  io.remove(@path else return, durable: false) catch e {
    Reports.add(turn_warning(:needless_wait, "{e}"))
  }
}

fn load(path: Path) -> SavedEmbargo? {
  contents = io.read(path) catch e {
    if e.reason is not :missing { warn_of_unread("{e}") }
    return none
  }

  if bytes.try_decode<SavedEmbargo>(contents) is some(saved) { return saved }
  warn_of_unread("its file is damaged")

  // Waiting out this one clears the file away.
  SavedEmbargo { since: Clock.now(), lasts: 0s }
}

fn warn_of_unread(reason: LogLine) { Log.line(turn_warning(:retry_after_unread, reason)) }
