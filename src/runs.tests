// Whole runs of the slope job, against fake archives that note when each request arrives. Alone,
// the job takes 40 tiles, and prints 320 segments and no notes.
import unix
import server/scenarios {
  CommandResult, HostProcess, Peers, becomes_true, checkpoint, consistently, move_clock,
  peer_address, power_loss, run_command, set_peer, start_command, wait, write_file,
}
import ./fake_archives { Archives, Ground }
import ./main

with scenarios

pub const slope_job = "--area 0 0 320 320 --smallest-tile 20 --long-edge 3 101"

with Peers = Archives()

pub fn with_archives(scene: fn()) {
  scenarios.run(main.main, autostart: false, settings: ["HOME=/home/ann"], scene)
}

// `path` follows the archive's port in its address.
pub fn start_run(job: Str, archive: Str = "archive", path: Str = "") -> HostProcess {
  start_command("--archive {peer_address(archive)}{path} {job}")
}

pub fn result_of(run: HostProcess) -> CommandResult {
  exit_code = run.wait_for_exit(10m) else panic("the run never ended")
  CommandResult { exit_code, stdout: run.stdout(), stderr: run.stderr() }
}

pub fn expect_whole_map(run: CommandResult) {
  expect run.exit_code == 0
  expect run.stdout.count("LineString") == 320 and run.stdout.count("Polygon") == 0
}

test "three runs at once take turns, and a run on another archive doesn't wait for them" {
  with_archives(() => {
    runs = ["", "/", ""].map(path => start_run(slope_job, path: path))
    expect becomes_true(1s, () => Peers.arrivals.size > 0)

    other = result_of(start_run(slope_job, archive: "other"))
    tiles_meanwhile = Peers.tiles_at("archive").size
    results = runs.map(run => result_of(run))

    expect Peers.busiest_window() == 10 and Peers.tiles_at("archive").size == 120
    expect_whole_map(other)
    for run in results { expect run.exit_code == 0 and run.stdout == other.stdout }
    expect results.count(run => run.stderr.contains("waiting for another run")) == 2
    expect other.stderr == "contours: requests: 40, segments: 320, notes: 0\n"
    expect tiles_meanwhile <= 50
  })
}

// Four coarse tiles in a row, and two more where the contour crosses them.
pub const short_job = "--area 0 0 320 4 --smallest-tile 20 --long-edge 3 101"

table Spelling | path: Str {
  plain        | ""
  with_slash   | "/"
  with_folders | "/surveys/2026/"
  with_query   | "?survey=7"
}

type Few = Int where 1 <= it <= 4

// A run, and how long after the one before it starts.
data Start { after_tenths: Digit, spelling: Spelling, is_elsewhere: Bool }
pub type Digit = Int where 0 <= it <= 9
type Starts = List<Start> where it.size <= 4

test "however runs overlap, no archive's limit is exceeded, and each run prints its map" (
  requests: Few,
  window: Few,
  starts: Starts,
) {
  with_archives(() => {
    Peers.set_limit(requests, 300ms * window)
    runs = starts.map(start => {
      wait(100ms * start.after_tenths)
      start_run(
        short_job,
        if start.is_elsewhere { "other" } else { "archive" },
        start.spelling.path,
      )
    })

    for run in runs.map(run => result_of(run)) {
      expect run.exit_code == 0 and run.stdout.count("LineString") == 4
    }

    expect Peers.busiest_window() <= requests and Peers.arrivals.size == 6 * starts.size
  })
}

test "a run that has to wait sends nothing until its turn, not even for the limit" {
  with_archives(() => {
    first = start_run(slope_job)
    expect becomes_true(1s, () => Peers.arrivals.size > 0)
    since = checkpoint()
    second = start_run(slope_job)

    wait(1s)
    expect first.exit_code() is none and since.outgoing_calls("GET /limit") == []
    expect second.stderr() == "contours: waiting for another run to finish with this archive\n"
    expect_whole_map(result_of(second))
    expect since.outgoing_calls("GET /limit").size == 1
  })
}

test "a run waits for its turn however long that takes, and says so just once" {
  with_archives(() => {
    Peers.set_limit(10, 50s)
    runs = List.filled_by(2, _ => start_run(slope_job))
    for_room = "contours: waiting 50s, because the archive's limit is used up\n"
    for_turn = "contours: waiting for another run to finish with this archive\n"
    summary = "contours: requests: 40, segments: 320, notes: 0\n"
    expect runs.map(run => result_of(run).stderr).sorted()
      == [for_room.repeat(3) + summary, for_turn + for_room.repeat(4) + summary]
  })
}

test "runs with the same home take turns, whatever other folders their settings name" {
  with_archives(() => {
    runs = ["", "XDG_STATE_HOME=/state"].map(
      setting => start_command("{setting} --archive {peer_address("archive")} {slope_job}")
    )
    for run in runs { expect_whole_map(result_of(run)) }
    expect Peers.busiest_window() == 10
  })
}

test "a run with nowhere to keep track of turns warns, and goes on" {
  home = each("", "/a_file")
  with_archives(() => {
    write_file("/a_file", "")
    run = run_command("HOME={home} --archive {peer_address("archive")} {slope_job}")
    expect_whole_map(run)
    expect run.stderr.starts_with("contours: can't keep track of turns")
    expect run.stderr.lines().size == 2 and Peers.busiest_window() == 10
  })
}

test "a run that can't get the limit exits with 1 at once, and doesn't hold up the next" {
  with_archives(() => {
    _ = peer_address("archive")
    set_peer("archive", :down)
    for (path, job) in [
      ("", slope_job),
      ("", slope_job),
      ("/surveys/2026/", "--area 0 0 320 320 --smallest-tile 20 104"),
    ] {
      run = start_run(job, path: path)
      expect run.wait_for_exit(100ms) == 1 and run.stdout() == ""
      expect run.stderr().starts_with("contours: can't get the archive's limit: ")
    }
  })
}

test "the reply for the limit may be compressed" {
  with_archives(() => {
    Peers.compress_limit()
    expect_whole_map(result_of(start_run(slope_job)))
    expect Peers.arrivals.size == 40
  })
}

test "a run that follows a stopped one allows for the request that was on its way" {
  signal = each(unix.SignalKind.int, :kill)
  delay = each(1s, 30s)
  with_archives(() => {
    Peers.set_limit(10, 2s)
    Peers.delay_next(delay)
    first = start_run(slope_job)
    expect becomes_true(1s, () => Peers.arrivals.size == 1)
    first.signal(signal)
    expect first.wait_for_exit(10ms) is not none

    second = result_of(start_run(slope_job))
    expect Peers.busiest_window() == 10 and Peers.arrivals.size == 41
    expect_whole_map(second)
    expect second.stderr.contains("an earlier run was stopped")

    since = checkpoint()
    third = start_run(slope_job)
    expect becomes_true(100ms, () => since.outgoing_calls("GET /limit").size == 1)
    expect result_of(third).stderr == "contours: requests: 40, segments: 320, notes: 0\n"
  })
}

pub type Ending = interrupted | killed | power_cut | left_running
type Seconds = Int where 0 <= it <= 29

// A run, which may be stopped while it waits for its turn, for the limit to clear or for a reply.
// Its next tile request, or that of a run before it, takes `delay` to arrive.
data Attempt { delay: Seconds, lasts: Seconds, ending: Ending }
type Attempts = List<Attempt> where it.size <= 3

test "however runs are stopped, the limit holds, and a later run prints its map" (
  requests: Few,
  window: Few,
  attempts: Attempts,
) {
  with_archives(() => {
    Peers.set_limit(requests, 3s * window)
    runs = attempts.map(attempt => {
      Peers.delay_next(1s * attempt.delay)
      run = start_run(short_job)
      wait(1s * attempt.lasts + 50ms)
      match attempt.ending {
        :interrupted => run.signal(:int)
        :killed => run.signal(:kill)
        :power_cut => power_loss()
        :left_running => return run
      }

      expect run.wait_for_exit(10ms) is not none
      run
    })

    last = result_of(start_run(short_job))
    expect last.exit_code == 0 and last.stdout.count("LineString") == 4
    for run in runs { _ = result_of(run) }
    expect Peers.busiest_window() <= requests
  })
}

test "a run that's stopped while it waits for a stopped one leaves that wait to the next" {
  with_archives(() => {
    Peers.set_limit(10, 2s)
    Peers.delay_next(29s)
    for _ in 0..2 {
      run = start_run(slope_job)
      wait(1s)
      run.signal(:int)
      expect run.wait_for_exit(10ms) is not none
    }

    since = checkpoint()
    last = start_run(slope_job)
    move_clock(each(-1h, 0s, 1h))
    expect consistently(29s, () => since.outgoing_calls("GET") == [])
    expect becomes_true(1100ms, () => since.outgoing_calls("GET /limit").size == 1)
    expect_whole_map(result_of(last))
    expect Peers.busiest_window() == 10 and Peers.arrivals.size == 41
  })
}

test "a run that's stopped before its turn causes no wait" {
  with_archives(() => {
    first = start_run(slope_job)
    wait(100ms)
    second = start_run(slope_job)
    wait(100ms)
    second.signal(:int)
    expect second.wait_for_exit(10ms) is not none

    expect_whole_map(result_of(first))
    expect start_run(slope_job).wait_for_exit(3s) == 0
  })
}

// The archive starts to refuse connections while the run waits for room after its 15th tile.
fn start_into_outage() -> HostProcess {
  Peers.set_limit(15, 500ms)
  run = start_run(slope_job)
  wait(400ms)
  expect Peers.arrivals.size == 15
  set_peer("archive", :down)
  run
}

test "a short outage costs no tiles" {
  with_archives(() => {
    run = start_into_outage()
    wait(2s)
    set_peer("archive", :ok)

    result = result_of(run)
    expect_whole_map(result)
    expect result.stderr == "contours: requests: 40, segments: 320, notes: 0\n"
    expect Peers.arrivals.size == 40 and Set.of(Peers.tiles_at("archive")).size == 40
  })
}

test "if the archive never comes back, five tiles fail and the rest aren't requested" {
  with_archives(() => {
    run = start_into_outage()
    expect run.wait_for_exit(31s * 5) is none

    result = result_of(run)
    expect result.exit_code == 3 and result.stdout.count("LineString") == 80
    expect result.stdout.count("request_failed") == 5 and result.stdout.count("not_requested") == 4
    expect result.stderr.ends_with("contours: requests: 15, segments: 80, notes: 9\n")
  })
}

test "a level that's exactly on coarse points gets notes there, and no more tiles" {
  (ground, long_edge, level, segment_count, has_notes) = each(
    (Ground.slope, 3, 104, 40, true),
    (Ground.slope, 12, 104, 40, false),
    (Ground.flat, 3, 104, 0, false),
    (Ground.shore, 3, 0, 0, true),
  )
  with_archives(() => {
    Peers.set_ground(ground)
    run = result_of(
      start_run("--area 0 0 320 320 --smallest-tile 20 --long-edge {long_edge} {level}")
    )
    expect run.exit_code == 0 and Peers.arrivals.size == 16
    expect run.stdout.count("LineString") == segment_count

    notes = run.stdout.lines().filter(line => line.contains("Polygon"))
    expect notes.size == if has_notes { 4 } else { 0 }
    for i, note in notes {
      expect note.contains(`"reason":"on_level"`)
      expect note.contains("coarse or missing") and note.contains("1 cm")
      expect note.contains("[[[80.00,{i * 80}.00],[160.00,{i * 80}.00],")
    }
  })
}

test "a cap that's enough changes nothing, and one less leaves a note" {
  with_archives(() => {
    whole = result_of(start_run(slope_job))
    for cap in ["40", "9".repeat(30)] {
      expect result_of(start_run("{slope_job} --max-requests {cap}")) == whole
    }

    short = result_of(start_run("{slope_job} --max-requests 39"))
    expect short.exit_code == 3 and Peers.arrivals.size == 3 * 40 + 39
    expect short.stdout.count("Polygon") == 1 and short.stdout.count("over_budget") == 1
    expect short.stderr == "contours: requests: 39, segments: 310, notes: 1\n"
  })
}

test "a run with a cap of 0 doesn't contact the archive or wait for its turn" {
  with_archives(() => {
    other = start_run(slope_job)
    wait(100ms)
    since = checkpoint()
    run = start_run("{slope_job} --max-requests 0")
    expect run.wait_for_exit(10ms) == 3 and since.outgoing_calls("GET") == []
    expect run.stderr() == "contours: requests: 0, segments: 0, notes: 16\n"
    expect_whole_map(result_of(other))
  })
}
