// Whole runs in which the archive refuses tiles or connections.
import server/scenarios { CommandResult, HostProcess, Peers, set_peer, wait }
import ./expected_output { summary }
import ./fake_archives { Answer, Archives, refused }
import ./runs { expect_whole_map, result_of, short_job, slope_job, start_run, with_archives }
import ./tiles { Tile }

with scenarios, Peers = Archives()

fn expect_failures(run: CommandResult, failed: Int, not_requested: Int) {
  expect run.exit_code == 3 and run.stdout.count("Polygon") == failed + not_requested
  expect run.stdout.count("request_failed") == failed
  expect run.stdout.count("not_requested") == not_requested
}

// Refuses the eight coarse tiles in the southern half of the slope job.
fn flood_south(status: Int) {
  for y in [0, 80] {
    for x in 0..320 by 80 { Peers.answer_tile(Tile { x, y, size: 80 }, refused(status)) }
  }
}

test "the land is drawn though the archive answers 404 for the sea, which is asked for each time" {
  with_archives(() => {
    flood_south(404)
    for (requests, reused) in [(28, 0), (8, 20)] {
      run = result_of(start_run("{slope_job} --store tiles"))
      expect_failures(run, failed: 8, not_requested: 0)
      expect run.stdout.count("LineString") == 160
      expect run.stderr.ends_with(summary(requests, reused, segments: 160, notes: 8))
    }

    expect Peers.arrivals.size == 28 + 8
  })
}

test "five 403s in a row stop a run" {
  with_archives(() => {
    flood_south(403)
    expect_failures(result_of(start_run(slope_job)), failed: 5, not_requested: 11)
    expect Peers.arrivals.size == 5
  })
}

test "a 404 doesn't end a row of failures" {
  with_archives(() => {
    Peers.answer_in_order([403, 403, 404, 403, 403, 403].map(status => refused(status)))
    expect_failures(result_of(start_run(slope_job)), failed: 6, not_requested: 10)
    expect Peers.arrivals.size == 6
  })
}

table Outcome | status: Int? {
  not_found   | 404
  forbidden   | 403
  gone        | 410
  too_many    | 429
  broken      | 500
  delivered   | none
}

fn Outcome.answer(self) -> Answer {
  if @status is some(code) { refused(code) } else { :served }
}

test "a run only gives up once five tiles in a row have failed, leaving aside every 404" (
  outcomes: [Outcome; 16],
) {
  with_archives(() => {
    Peers.set_ground(:flat)  // The job is just its 16 coarse tiles.
    Peers.answer_in_order(outcomes.map(outcome => outcome.answer()))
    run = result_of(start_run(slope_job))

    var requested = List<Outcome>()
    for outcome in outcomes {
      latest = requested.filter(each => each is not :not_found).last_items(5)
      if latest.count(each => each is not :delivered) == 5 { break }
      requested.push(outcome)
    }

    expect Peers.arrivals.size == requested.size
    failed = requested.count(each => each is not :delivered)
    if failed > 0 {
      expect_failures(run, failed, not_requested: 16 - requested.size)
    }
  })
}

test "a failed tile is reported before the next one is requested" {
  with_archives(() => {
    Peers.set_limit(1, 5s)
    Peers.answer_in_order([refused(403)])
    run = start_run(short_job)
    wait(1s)
    expect run.stderr().starts_with("contours: can't get the 80 m tile at 0, 0: ")
    expect Peers.arrivals.size == 1 and result_of(run).stderr.lines().size == 2
  })
}

test "while its last request may be late, a run prints its map, unless that needs a warning" {
  disagrees = each(false, true)
  with_archives(() => {
    if disagrees { Peers.answer_in_order([:altered(:raised(1))]) }
    Peers.answer_tile(Tile { x: 100, y: 0, size: 20 }, refused(500))  // This is the last.
    run = start_run(short_job)
    expect run.wait_for_exit(29s) is none and run.stderr() == ""
    early_map = run.stdout()

    expect run.wait_for_exit(2s) == 3 and run.stdout().count("LineString") == 2
    expect early_map == if disagrees { "" } else { run.stdout() }
    lines = run.stderr().lines()
    expect lines.size == if disagrees { 3 } else { 2 }
    expect lines[0].contains("can't get the 20 m tile")
      and lines[1].contains("disagree") == disagrees
  })
}

// The archive starts to refuse connections while the run waits for room after its 15th tile.
fn start_into_outage() -> HostProcess {
  Peers.set_limit(15, 500ms)
  run = start_run(slope_job)
  wait(400ms)
  expect Peers.arrivals.size == 15
  set_peer("archive", :down)
  run
}

test "a short outage costs no tiles" {
  with_archives(() => {
    run = start_into_outage()
    wait(2s)
    set_peer("archive", :ok)

    result = result_of(run)
    expect_whole_map(result)
    expect result.stderr == summary(40)
    expect Peers.arrivals.size == 40 and Set.of(Peers.tiles_at("archive")).size == 40
  })
}

test "if the archive never comes back, five tiles fail and the rest aren't requested" {
  with_archives(() => {
    run = start_into_outage()
    expect run.wait_for_exit(31s * 5) is none

    result = result_of(run)
    expect result.exit_code == 3 and result.stdout.count("LineString") == 80
    expect result.stdout.count("request_failed") == 5 and result.stdout.count("not_requested") == 4
    expect result.stderr.ends_with(summary(15, segments: 80, notes: 9))
  })
}
