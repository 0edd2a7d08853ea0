// Whole runs with --max-requests.
import server/scenarios { Peers, checkpoint, wait }
import ./expected_output { summary }
import ./fake_archives { Archives }
import ./runs { expect_whole_map, result_of, slope_job, start_run, with_archives }

with scenarios, Peers = Archives()

test "a cap that's enough changes nothing, and one less leaves a note" {
  with_archives(() => {
    whole = result_of(start_run(slope_job))
    for cap in ["40", "9".repeat(30)] {
      expect result_of(start_run("{slope_job} --max-requests {cap}")) == whole
    }

    short = result_of(start_run("{slope_job} --max-requests 39"))
    expect short.exit_code == 3 and Peers.arrivals.size == 3 * 40 + 39
    expect short.stdout.count("Polygon") == 1 and short.stdout.count("over_budget") == 1
    expect short.stderr == summary(39, segments: 310, notes: 1)
  })
}

test "a run with a cap of 0 doesn't contact the archive or wait for its turn" {
  with_archives(() => {
    other = start_run(slope_job)
    wait(100ms)
    since = checkpoint()
    run = start_run("{slope_job} --max-requests 0")
    expect run.wait_for_exit(10ms) == 3 and since.outgoing_calls("GET") == []
    expect run.stderr() == summary(0, segments: 0, notes: 16)
    expect_whole_map(result_of(other))
  })
}
