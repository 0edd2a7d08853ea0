// Whole runs that have to wait for the archive.
import server/scenarios { HostProcess, Peers, wait }
import ./expected_output { summary }
import ./fake_archives { Answer, Archives, refused }
import ./runs { Few, result_of, short_job, slope_job, start_run, with_archives }

with scenarios, Peers = Archives()

test "on a daily limit, a 503 with a short Retry-After costs 30 s, and the run says so" {
  with_archives(() => {
    Peers.set_limit(1000, 24h)
    Peers.answer_in_order([:served, :served, refused(503, retry_after: 1)])
    run = start_run(slope_job)
    wait(1s)
    said = run.stderr()
    expect run.wait_for_exit(31s) == 3
    expect 30s <= Peers.arrivals[3].at - Peers.arrivals[2].at < 30.1s
    expect run.stdout().count("LineString") == 320 and run.stdout().count("Polygon") == 1
    expect said.ends_with(
      "contours: pausing 30s, because a failed request may still be on its way\n"
    )
  })
}

test "a run says so if earlier requests have filled the window" {
  with_archives(() => {
    Peers.set_limit(6, 1m)
    expect result_of(start_run(short_job)).stderr == summary(6, segments: 4)

    next = start_run(short_job)
    wait(1s)
    expect next.stderr() == "contours: waiting 60s, because the archive's limit is used up\n"
    expect next.wait_for_exit(1m) == 0 and Peers.busiest_window() == 6
  })
}

// These are all multiples of 3 s, so no wait comes close to the 10 s that calls for a message.
table Length | seconds: Int {
  shortest   | 3
  short      | 9
  long       | 12
  longer     | 36
  longest    | 90
}

table Status  | code: Int? {
  unavailable | 503
  too_many    | 429
  broken      | 500
  not_found   | 404
  delivered   | none
}

data Reply { status: Status, retry_after: Length? }

fn Reply.answer(self) -> Answer {
  if @status.code is some(code) { refused(code, @retry_after?.seconds) } else { :served }
}

// In seconds.
fn Reply.pause(self, window: Int) -> Int {
  match (@status, @retry_after?.seconds) {
    (:unavailable, some(asked_for)) => max(asked_for, 30)
    (:unavailable, none) => max(window, 30)
    (:too_many, asked_for) => max(window, asked_for else 0)
    (:broken, _) => 30
    (:not_found | :delivered, _) => 0
  }
}

// Returns when each wait that the run announces begins and how long it's said to be, in seconds.
fn announced_waits(run: HostProcess) -> List<(Int, Int)> {
  var waits = List<(Int, Int)>(), second = 0
  loop {
    has_ended = run.wait_for_exit(if second == 0 { 1s } else { 3s }) is not none
    lines = run.stderr().lines().filter(line => line.contains(", because "))
    for line in lines[waits.size..] {
      seconds = line.words().get(2)?.trim_suffix("s,").to_int() else panic("it says how long")
      waits.push((second, seconds))
    }

    if has_ended { return waits }
    second += 3
  }
}

test "a run waits just as long as the archive's replies call for, and first explains a long wait" (
  requests: Few,
  window: Length,
  is_window_full: Bool,
  replies: [Reply; 4],
) {
  with_archives(() => {
    Peers.set_ground(:flat)  // The job is just its four coarse tiles.
    Peers.set_limit(requests, 1s * window.seconds)
    used = if is_window_full { requests } else { 0 }
    _ = result_of(start_run("{short_job} --max-requests {used}"))

    Peers.answer_in_order(replies.map(reply => reply.answer()))
    started = Clock.monotonic()
    announced = announced_waits(start_run(short_job))

    var counted = List.filled(used, 0), long_waits = List<(Int, Int)>(), now = 0, pause = 0
    for i, reply in replies {
      oldest = counted.get(counted.size - requests)
      due = max(now + pause, oldest.map(time => time + window.seconds) else 0)
      expect 0s <= Peers.arrivals[used + i].at - started - 1s * due < 1s
      if due - now > 10 { long_waits.push((now, due - now)) }

      (now, pause) = (due, reply.pause(window.seconds))
      counted.push(if reply.status is :unavailable | :broken { now + 30 } else { now })
    }

    expect announced == long_waits
  })
}
