const two_a_second = StatedLimit { requests: 2, window_ms: 1000, used: 0 }

// Returns how long the next request has to wait, to the nearest tenth of a second.
fn Pace.next_wait(edit self) -> Duration {
  start = Clock.monotonic()
  @wait_for_room()
  100ms * (((Clock.monotonic() - start).ms() + 50) / 100)
}

test "a request waits only when the window is full" {
  var pace = Pace(two_a_second)
  for expected in [0s, 0s, 1s, 0s, 1s] {
    expect pace.next_wait() == expected
    pace.count_request()
  }
}

test "requests that the archive has already counted take up room" {
  expect Pace(StatedLimit { ..two_a_second, used: 1 }).next_wait() == 0s
  expect Pace(StatedLimit { ..two_a_second, used: each(2, 9) }).next_wait() == 1s
}

test "backing off lasts a window, or as long as the archive asks" {
  (asked_for, expected) = each<(Duration?, Duration)>((none, 1s), (0s, 1s), (7s, 7s))
  var pace = Pace(two_a_second)
  pace.back_off(asked_for)
  expect pace.next_wait() == expected
}

test "the wait before exiting is for a late request, and not for a full window or a back-off" {
  lateness = each(0s, 30s)
  var pace = Pace(StatedLimit { requests: 1, window_ms: 60_000, used: 0 })
  pace.wait_for_room()
  pace.count_request(lateness)
  pace.back_off(1h)

  start = Clock.monotonic()
  pace.wait_for_arrivals()
  expect lateness <= Clock.monotonic() - start <= lateness + 1ms
}

test "a long window allows for an archive whose clock is a thousandth slower than ours" {
  var pace = Pace(StatedLimit { requests: 1, window_ms: 3_600_000, used: 0 })
  pace.wait_for_room()
  pace.count_request()
  expect pace.next_wait() == 1h + 3.6s
}

// Past 4,096 requests, a Window counts those that are close in time together.
test "a large limit is used in full, and never exceeded" {
  requests = each(4096, 4097, 10_000)
  (window, reply_time) = each((1s, 0s), (1m, 3ms), (1h, 170ms))
  used = each(0, 1000)
  var pace = Pace(StatedLimit { requests, window_ms: window.ms(), used })
  var arrivals = List.filled(used, Clock.monotonic())
  for i in 0..(2 * requests + 100) {
    ready_at = Clock.monotonic()
    pace.wait_for_room()
    now = Clock.monotonic()
    if arrivals.get(arrivals.size - requests) is some(a_limit_ago) {
      expect now - a_limit_ago > window + window / 1000 + 1ms
      expect now == ready_at or now - a_limit_ago < window + window / 100
    } else {
      expect now == ready_at
    }

    arrivals.push(now)
    sleep(reply_time * (i % 3))
    pace.count_request()
  }
}

test "any limit that the archive can state is usable" (stated: StatedLimit) {
  var pace = Pace(stated)
  pace.wait_for_room()
  pace.count_request()
}

// A request with no reply may arrive after the client has given up on it.
data Trip { there_ms: u8, back_ms: u8, has_reply: Bool }
type Few = Int where 1 <= it <= 4

test "however requests are delayed, no window has too many arrivals" (
  requests: Few,
  window: Few,
  trips: List<Trip>,
) {
  window_ms = window * 150
  var pace = Pace(StatedLimit { requests, window_ms, used: 0 }), arrivals = List<MonotonicTime>()
  for trip in trips {
    pace.wait_for_room()
    arrivals.push(Clock.monotonic() + 1ms * trip.there_ms)
    if trip.has_reply { sleep(1ms * trip.there_ms + 1ms * trip.back_ms) }
    pace.count_request(lateness: if trip.has_reply { 0s } else { 255ms })
  }

  for start in arrivals {
    expect arrivals.count(time => start <= time <= start + 1ms * window_ms) <= requests
  }
}
