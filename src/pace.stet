// Keeps requests within the archive's limit.
//
// The archive counts a request when it arrives, which is some time between its start and its end.
// So requests go one at a time, and each is counted from its end. However long the network holds
// one up, it can't then arrive in the same window as one too many others. A rate_limit.Limiter
// counts from the start, and would only allow for delays within its margin.
import json { Json }
import rate_limit { Window, WindowLimit }
import tasks

type Requests = Int where 1 <= it <= 0x7fff_ffff  // The most that a Window can count.
type WindowMs = Int where 1 <= it <= 365 * 24 * 3_600_000

// The archive allows `requests` in any `window_ms`, and has counted `used` in the latest one.
pub data StatedLimit is Json { requests: Requests, window_ms: WindowMs, used: Size }

pub type Pace { limit: WindowLimit, window: Window, resumes_at: MonotonicTime }

pub data Interrupted {}

// The archive doesn't say when the used requests were made, so they count as made just now.
pub fn Pace.new(stated: StatedLimit) -> Pace {
  // The archive's clock may run a little slower than ours, and may round to a millisecond.
  margin_ms = stated.window_ms / 1000 + 2
  per = Duration.from_ms(stated.window_ms + margin_ms)
  limit = WindowLimit { n: stated.requests, per, exact: 4096 }

  now = Clock.monotonic()
  var window = Window.new()
  _ = window.try_take_many(limit, now, min(stated.used, stated.requests)) catch _ {
    panic("a new window has room for its whole limit")
  }

  Pace { limit, window, resumes_at: now }
}

pub fn Pace.wait_for_room(self) {
  sleep(@resumes_at - Clock.monotonic())
  loop {
    now = Clock.monotonic()
    if @window.remaining(@limit, now) > 0 { return }
    sleep(@window.time_until_refill(@limit, now))
  }
}

// Counts a request that has just ended. If it may still be on its way to the archive, `lateness`
// is how much longer it could take.
pub fn Pace.count_request(edit self, lateness: Duration = 0s) {
  arrived_by = Clock.monotonic() + lateness
  :allowed = @window.try_take(@limit, arrived_by) else panic("a request waits for room first")
  @resumes_at = max(@resumes_at, arrived_by)
}

// Call this if the archive is overloaded. It's left alone for a whole window, or longer if it asks.
pub fn Pace.back_off(edit self, asked_for: Duration?) {
  pause = max(@limit.per, asked_for else 0s)
  @resumes_at = max(@resumes_at, Clock.monotonic() + pause)
}

fn sleep(time: Duration) {
  if time > 0s and tasks.sleep(time) is not :woke { fail Interrupted {} }
}
