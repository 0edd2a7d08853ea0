// Keeps requests within the archive's limit.
//
// The archive counts a request when it arrives, which is some time between its start and its end.
// So requests go one at a time, and each is counted from its end. However long the network holds
// one up, it can't then arrive in the same window as one too many others. A rate_limit.Limiter
// counts from the start, and would only allow for delays within its margin.
import json { Json }
import rate_limit { Window, WindowLimit, micros_of }
import tasks
import ./waits { Cause, explain_wait, sleep }

type Requests = Int where 1 <= it <= 0x7fff_ffff  // The most that a Window can count.
type WindowMs = Int where 1 <= it <= 365 * 24 * 3_600_000

// The archive allows `requests` in any `window_ms`, and has counted `used` in the latest one.
pub data StatedLimit is Json { requests: Requests, window_ms: WindowMs, used: Size }

pub type Pace {
  limit: WindowLimit,
  window: Window,
  pub readonly resumes_at: MonotonicTime,
  pause_cause: Cause = :late_request,  // What put off `resumes_at` last.
  all_arrived_by: MonotonicTime,
  pub readonly history: ProofOnly<History>,
  // When room was last found, until it's used.
  pub readonly cleared_at: ProofOnly<Int?> = proof_only(none),
}
  // No window, wherever it starts, can see more requests than the archive allows.
  claim every start: Int { @history.is_within_limit(start) }

  // No request is still on its way after `all_arrived_by`.
  claim every span in @history.requests { span.latest <= micros_of(@all_arrived_by) }

  // The rest is why the limit holds. The Window never counts less than the history does.
  claim @limit.n == @history.stated.requests and @limit.per.micros() > @history.window_length()
  claim @window.is_well_formed(@limit) and @window.last_seen_micros() <= micros_of(@resumes_at)
  claim every t: Int {
    if t >= @window.last_seen_micros() {
      @history.count_since(t - @history.window_length()) <= @window.used_at(@limit, t)
    }
  }
  claim if @cleared_at is some(t) {
    t >= @window.last_seen_micros() and @window.used_at(@limit, t) < @limit.n
  }

// What the archive stated and when, and every request since. Times are in microseconds.
pub spec data History { stated: StatedLimit, stated_at: Int, requests: List<Span> }

// A request may reach the archive at any moment in its span.
pub spec data Span { earliest: Int, latest: Int }

// On our clock, the archive's window may be a thousandth longer than it says, plus a millisecond.
spec fn History.window_length(self) -> Int { @stated.window_ms * 1001 + 1000 }

// Supposes the worst: that every request which could arrive in the window does so.
spec fn History.is_within_limit(self, start: Int) -> Bool {
  end = start + @window_length()
  ours = @requests.count(span => span.latest >= start and span.earliest <= end)
  already_used = if start <= @stated_at { @stated.used } else { 0 }
  ours == 0 or ours + already_used <= @stated.requests
}

spec fn History.count_since(self, start: Int) -> Int {
  already_used = if start <= @stated_at { min(@stated.used, @stated.requests) } else { 0 }
  already_used + @requests.count(span => span.latest >= start)
}

spec fn History.plus(self, earliest: Int, latest: Int) -> History {
  History { ..self, requests: @requests + [Span { earliest, latest }] }
}

// Says that this is the `earlier` history with `added` more requests.
pub spec fn History.follows(self, earlier: History, added: Int) -> Bool {
  (@stated, @stated_at) == (earlier.stated, earlier.stated_at)
    and @requests.size == earlier.requests.size + added
    and every i, span in earlier.requests { @requests[i] == span }
}

// The archive doesn't say when the used requests were made, so they count as made just now.
pub fn Pace.new(stated: StatedLimit) -> Pace {
  claim result.history.stated == stated and result.history.requests.size == 0
  claim last Clock.monotonic returned time and result.history.stated_at == micros_of(time)

  // The archive's clock may run a little slower than ours, and may round to a millisecond.
  margin_ms = stated.window_ms / 1000 + 2
  per = Duration.from_ms(stated.window_ms + margin_ms)
  limit = WindowLimit { n: stated.requests, per, exact: 4096 }

  now = Clock.monotonic()
  used = min(stated.used, stated.requests)
  var window = Window.new()
  _ = window.try_take_many(limit, now, used) catch _ {
    panic("a new window has room for its whole limit")
  }

  spec history = History { stated, stated_at: micros_of(now), requests: [] }
  Pace { limit, window, resumes_at: now, all_arrived_by: now, history: proof_only(history) }
}

pub fn Pace.wait_for_room(edit self) {
  claim @history == old @history and @resumes_at == old @resumes_at
  claim if succeeds {
    last Clock.monotonic returned time
      and @cleared_at == micros_of(time)
      and time >= old @resumes_at
  }

  @explain_wait_for_room()
  loop {
    now = Clock.monotonic()
    if now < @resumes_at {
      sleep(@resumes_at - now)
    } else if @window.remaining(@limit, now) == 0 {
      sleep(@window.time_until_refill(@limit, now))
    } else {
      @cleared_at = proof_only(micros_of(now))
      return
    }
  }
}

// The window may still be full when a pause ends. That's one wait, and gets one message.
fn Pace.explain_wait_for_room(self) {
  now = Clock.monotonic()
  pause_ends = max(now, @resumes_at)
  if @window.remaining(@limit, pause_ends) == 0 {
    explain_wait(pause_ends - now + @window.time_until_refill(@limit, pause_ends), :full_window)
  } else {
    explain_wait(pause_ends - now, @pause_cause)
  }
}

// Counts a request that has just ended. If it may still be on its way to the archive, `lateness`
// is how much longer it could take.
pub fn Pace.count_request(edit self, lateness: Duration = 0s) {
  proved require @cleared_at is not none
  claim @cleared_at is none and @resumes_at >= old @resumes_at
  claim old @cleared_at is some(start)
    and last Clock.monotonic returned time
    and @history == (old @history).plus(start, micros_of(time + lateness))
    and @resumes_at >= time + lateness

  arrived_by = Clock.monotonic() + lateness
  @pause_until(arrived_by, :late_request)

  spec before = @window
  spec earliest = @cleared_at else 0
  spec latest = micros_of(arrived_by)
  decision = @window.try_take(@limit, arrived_by)

  // The room that was found is still there, so the limit doesn't rest on this panic.
  prove if latest >= earliest { decision is :allowed } by {
    rate_limit.used_never_grows(before, @limit, earliest, latest)
  }

  if decision is not :allowed { panic("the clock never goes backward") }
  proof take_is_counted(before, @window, @limit, arrived_by, 1)

  // This is the heart of the proof: a request that found room can't overfill any window.
  proof one_more_fits(@history, earliest, latest)

  @all_arrived_by = max(@all_arrived_by, arrived_by)
  @history = proof_only(@history.plus(earliest, latest))
  @cleared_at = proof_only(none)
}

// Call this if the archive is overloaded. It's left alone for a whole window, or longer if it asks.
pub fn Pace.back_off(edit self, asked_for: Duration?) {
  claim @history == old @history and @resumes_at >= old @resumes_at
  claim last Clock.monotonic returned time
    and @resumes_at >= time + Duration.from_ms(@history.stated.window_ms)
    and @resumes_at >= time + (asked_for else 0s)

  if asked_for is some(time) and time > @limit.per {
    @pause(time, :retry_after)
  } else {
    @pause(@limit.per, :overload)
  }
}

// Holds up the next request for this long, unless it's already held up for longer.
pub fn Pace.pause(edit self, time: Duration, cause: Cause) {
  claim @history == old @history
  claim last Clock.monotonic returned now and @resumes_at == max(old @resumes_at, now + time)

  @pause_until(Clock.monotonic() + time, cause)
}

fn Pace.pause_until(edit self, ends_at: MonotonicTime, cause: Cause) {
  if ends_at > @resumes_at { (@resumes_at, @pause_cause) = (ends_at, cause) }
}

// Returns how much longer a request may be on its way.
pub fn Pace.time_until_arrivals(self) -> Duration { @all_arrived_by - Clock.monotonic() }

pub fn Pace.wait_for_arrivals(self) { sleep(@time_until_arrivals()) }

proof fn take_is_counted(
  before: Window,
  after: Window,
  limit: WindowLimit,
  now: MonotonicTime,
  n: Int,
) {
  require before.is_well_formed(limit) and after.is_after_take(before, limit, now, n)
  require 0 <= n <= before.available_at(limit, micros_of(now))
  claim after.is_well_formed(limit)
  claim after.last_seen_micros() == max(before.last_seen_micros(), micros_of(now))
  claim every t: Int { after.has_counted_take(before, limit, micros_of(now), n, t) } by {
    rate_limit.take_counts_once(before, after, limit, now, n, t)
  }

  rate_limit.take_keeps_well_formed(before, after, limit, now, n)
}

// A window that a request can arrive in starts at most one window's length before the request does.
proof fn one_more_fits(history: History, earliest: Int, latest: Int) {
  require every start: Int { history.is_within_limit(start) }
  require history.count_since(earliest - history.window_length()) < history.stated.requests
  claim every start: Int { history.plus(earliest, latest).is_within_limit(start) }
}
