// Whole runs that have to wait for the archive, against the fake archives of runs.tests.
import server/scenarios { Peers, wait }
import ./runs { Archives, Refusal, result_of, short_job, slope_job, start_run, with_archives }

with scenarios, Peers = Archives()

test "on a daily limit, a 503 with a short Retry-After costs 30 s, and the run says so" {
  with_archives(() => {
    Peers.set_limit(1000, 24h)
    Peers.refuse_next([none, none, Refusal { status: 503, retry_after: 1 }])
    run = start_run(slope_job)
    wait(1s)
    said = run.stderr()
    expect run.wait_for_exit(31s) == 3
    expect 30s <= Peers.arrivals[3].at - Peers.arrivals[2].at < 30.1s
    expect run.stdout().count("LineString") == 320 and run.stdout().count("Polygon") == 1
    expect said.ends_with(
      "contours: pausing 30s, because a failed request may still be on its way\n"
    )
  })
}

test "a run says so if earlier requests have filled the window" {
  with_archives(() => {
    Peers.set_limit(6, 1m)
    expect result_of(start_run(short_job)).stderr
      == "contours: requests: 6, segments: 4, notes: 0\n"

    next = start_run(short_job)
    wait(1s)
    expect next.stderr() == "contours: waiting 60s, because the archive's limit is used up\n"
    expect next.wait_for_exit(1m) == 0 and Peers.busiest_window() == 6
  })
}
