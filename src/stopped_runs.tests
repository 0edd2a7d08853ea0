// Whole runs that are stopped, and those that follow them.
import unix
import server/scenarios { Peers, becomes_true, checkpoint, consistently, move_clock, wait }
import ./expected_output { summary }
import ./fake_archives { Archives }
import ./runs {
  Ending, Few, expect_whole_map, result_of, short_job, slope_job, start_run, with_archives,
}

with scenarios, Peers = Archives()

test "a run that follows a stopped one allows for the request that was on its way" {
  signal = each(unix.SignalKind.int, :kill)
  delay = each(1s, 30s)
  with_archives(() => {
    Peers.set_limit(10, 2s)
    Peers.delay_next(delay)
    first = start_run(slope_job)
    expect becomes_true(1s, () => Peers.arrivals.size == 1)
    first.signal(signal)
    expect first.wait_for_exit(10ms) is not none

    second = result_of(start_run(slope_job))
    expect Peers.busiest_window() == 10 and Peers.arrivals.size == 41
    expect_whole_map(second)
    expect second.stderr.contains("an earlier run was stopped")

    since = checkpoint()
    third = start_run(slope_job)
    expect becomes_true(100ms, () => since.outgoing_calls("GET /limit").size == 1)
    expect result_of(third).stderr == summary(40)
  })
}

type Seconds = Int where 0 <= it <= 29

// A run, which may be stopped while it waits for its turn, for the limit to clear or for a reply.
// Its next tile request, or that of a run before it, takes `delay` to arrive.
data Attempt { delay: Seconds, lasts: Seconds, ending: Ending }
type Attempts = List<Attempt> where it.size <= 3

test "however runs are stopped, the limit holds, and a later run prints its map" (
  requests: Few,
  window: Few,
  attempts: Attempts,
) {
  with_archives(() => {
    Peers.set_limit(requests, 3s * window)
    runs = attempts.map(attempt => {
      Peers.delay_next(1s * attempt.delay)
      run = start_run(short_job)
      wait(1s * attempt.lasts + 50ms)
      attempt.ending.apply_to(run)
      expect attempt.ending is :left_running or run.wait_for_exit(10ms) is not none
      run
    })

    last = result_of(start_run(short_job))
    expect last.exit_code == 0 and last.stdout.count("LineString") == 4
    for run in runs { _ = result_of(run) }
    expect Peers.busiest_window() <= requests
  })
}

test "a run that's stopped while it waits for a stopped one leaves that wait to the next" {
  with_archives(() => {
    Peers.set_limit(10, 2s)
    Peers.delay_next(29s)
    for _ in 0..2 {
      run = start_run(slope_job)
      wait(1s)
      run.signal(:int)
      expect run.wait_for_exit(10ms) is not none
    }

    since = checkpoint()
    last = start_run(slope_job)
    move_clock(each(-1h, 0s, 1h))
    expect consistently(29s, () => since.outgoing_calls("GET") == [])
    expect becomes_true(1100ms, () => since.outgoing_calls("GET /limit").size == 1)
    expect_whole_map(result_of(last))
    expect Peers.busiest_window() == 10 and Peers.arrivals.size == 41
  })
}

test "a run that's stopped before its turn causes no wait" {
  with_archives(() => {
    first = start_run(slope_job)
    wait(100ms)
    second = start_run(slope_job)
    wait(100ms)
    second.signal(:int)
    expect second.wait_for_exit(10ms) is not none

    expect_whole_map(result_of(first))
    expect start_run(slope_job).wait_for_exit(3s) == 0
  })
}
