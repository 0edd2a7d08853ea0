// Whole runs that share a store.
import file_details
import server/scenarios {
  CommandResult, HostProcess, Peers, becomes_true, checkpoint, consistently,
  count_writes_containing, main_host, power_loss, read_file, run_command, wait, write_file,
}
import ./expected_output { map_of, note, summary }
import ./fake_archives { Archives, refused }
import ./runs {
  Digit, Ending, expect_whole_map, result_of, short_job, slope_job, start_run, with_archives,
}
import ./tiles { Tile }

with scenarios, Peers = Archives()

fn start_stored(more: Str = "", job: Str = slope_job, path: Str = "") -> HostProcess {
  start_run("--store maps/tiles {job} {more}", path: path)
}

// The slope job's map, as it's drawn with no store.
fn slope_map() -> Text {
  run = result_of(start_run(slope_job, archive: "other"))
  expect_whole_map(run)
  run.stdout
}

fn saved_files() -> List<Text> {
  main_host().edit_disk(disk => disk.files.keys().filter(path => path.contains("maps/tiles/")))
}

test "a job that's run again doesn't contact the archive, and other levels reuse its tiles" {
  with_archives(() => {
    stdout = slope_map()
    expect saved_files() == []
    expect result_of(start_stored()) == CommandResult { stdout, stderr: summary(40, 0) }

    since = checkpoint()
    expect result_of(start_stored()) == CommandResult { stdout, stderr: summary(0, 40) }
    on_points = result_of(start_stored(job: slope_job.replace("101", "104")))
    expect on_points.stderr == summary(0, 16, 40, 4) and on_points.stdout.count("on_level") == 4
    expect since.outgoing_calls("GET") == []

    both = result_of(start_stored("201"))
    expect both.stderr == summary(24, 40, 640)
    expect both.stdout == result_of(start_run("{slope_job} 201")).stdout
  })
}

test "repeating a capped command finishes the job, and requests each tile once" {
  with_archives(() => {
    first = result_of(start_stored("--max-requests 15"))
    expect first.exit_code == 3 and first.stderr == summary(15, 0, 80, 9)
    notes = first.stdout.lines().filter(line => line.contains("over_budget"))
    expect notes.size == 9 and notes[0].contains("[[[240.00,240.00],[320.00,240.00],")
    for y in 0..320 by 40 {
      expect notes.any(note => note.contains("[[[80.00,{y}.00],[120.00,{y}.00],"))
    }

    second = result_of(start_stored("--max-requests 15"))
    expect second.exit_code == 3 and second.stdout.count("over_budget") == 10
    expect second.stderr.starts_with("contours: requests: 15, reused: 15, ")

    third = result_of(start_stored("--max-requests 15"))
    expect Peers.arrivals.size == 40 and Set.of(Peers.tiles_at("archive")).size == 40
    expect third == CommandResult { stdout: slope_map(), stderr: summary(10, 30) }
  })
}

test "a later run requests just what a failed tile left out, or a tile that's been altered" {
  with_archives(() => {
    stdout = slope_map()
    unlucky = Tile { x: 80, y: 80, size: 80 }
    Peers.answer_tile(unlucky, refused(404))
    holed = result_of(start_stored())
    expect holed.exit_code == 3 and holed.stderr.contains("requests: 34, reused: 0,")

    Peers.answer_tile(unlucky, :served)
    expect result_of(start_stored()) == CommandResult { stdout, stderr: summary(7, 33) }

    [path] = saved_files().filter(file => file.ends_with("_80_40_40")) else panic("it's saved")
    write_file(path, (read_file(path) else panic("it's saved")).replace("[80,", "[81,"))
    warning = "contours: the saved 40 m tile at 80, 40 is damaged, so it counts as not saved\n"
    expect result_of(start_stored()) == CommandResult { stdout, stderr: warning + summary(1, 39) }
    expect Peers.tiles_at("archive").last() == Tile { x: 80, y: 40, size: 40 }
    expect result_of(start_stored()) == CommandResult { stdout, stderr: summary(0, 40) }
  })
}

test "a killed run loses one tile, and only a run with a tile to request waits for it" {
  with_archives(() => {
    Peers.set_limit(19, 2s)
    killed = start_stored()
    wait(1s)
    Peers.delay_next(20s)
    expect becomes_true(2s, () => Peers.arrivals.size == 20)
    killed.signal(:kill)

    offline = start_stored("--max-requests 0")
    expect offline.wait_for_exit(1s) == 3
    expect offline.stderr().starts_with("contours: requests: 0, reused: 19, ")

    since = checkpoint()
    next = start_stored()
    expect consistently(29s, () => since.outgoing_calls("GET") == [])
    run = result_of(next)
    expect run.stdout == slope_map() and run.stderr.contains("an earlier run was stopped")
    expect run.exit_code == 0 and run.stderr.ends_with(summary(21, 19))
  })
}

test "runs at once share their tiles, and an archive at another path has its own" {
  with_archives(() => {
    stdout = slope_map()
    since = checkpoint()
    runs = ["", "/"].map(path => start_stored(path: path)).map(run => result_of(run))
    for run in runs { expect run.exit_code == 0 and run.stdout == stdout }
    expect Peers.tiles_at("archive").size == 40 and Peers.busiest_window() == 10

    // The one that waited found nothing left to request.
    expect since.outgoing_calls("GET /limit").size == 1

    Peers.serve_under("north")
    north = result_of(start_stored(path: "/north?key=s3cret"))
    expect north.stderr == summary(40, 0) and north.stdout.contains("[0.00,101.00]")
    expect count_writes_containing("s3cret") == 0 and saved_files().size == 80
    expect not saved_files().any(path => path.contains("s3cret") or path.contains("north"))
    expect result_of(start_stored()) == CommandResult { stdout, stderr: summary(0, 40) }
  })
}

test "a run whose tiles are all saved doesn't wait for another's turn" {
  with_archives(() => {
    expect_whole_map(result_of(start_stored()))
    Peers.set_limit(10, 50s)
    longer = start_stored("201")
    wait(1s)
    run = start_stored()
    expect run.wait_for_exit(1s) == 0 and run.stderr() == summary(0, 40)
    expect longer.exit_code() is none and result_of(longer).exit_code == 0
  })
}

test "a run whose tiles were saved by one that's then stopped leaves the wait to the next" {
  with_archives(() => {
    Peers.set_limit(19, 5s)
    Peers.delay_next(500ms)
    killed = start_stored()
    expect becomes_true(1s, () => Peers.arrivals.size > 0)
    coarse = start_stored(job: slope_job.replace("101", "104"))
    wait(2s)
    expect coarse.exit_code() is none and coarse.stderr().contains("waiting for another run")

    since = checkpoint()
    killed.signal(:kill)
    expect coarse.wait_for_exit(1s) == 0 and coarse.stderr().ends_with(summary(0, 16, 40, 4))

    next = start_stored()
    expect consistently(29s, () => since.outgoing_calls("GET") == [])
    expect result_of(next).stderr.ends_with(summary(21, 19))
  })
}

// A run, which may be capped, and is stopped or left to overlap the next.
data Attempt { cap: Digit?, lasts_ms: u8, ending: Ending }
type Attempts = List<Attempt> where it.size <= 4

test "however runs are capped, overlap or stop, only a stop can cost a tile, and the map is the same" (
  attempts: Attempts,
) {
  with_archives(() => {
    runs = attempts.map(attempt => {
      run = start_stored(
        if attempt.cap is some(cap) { "--max-requests {cap}" } else { "" },
        short_job,
      )
      wait(1ms * Int(attempt.lasts_ms))
      attempt.ending.apply_to(run)
      run
    })

    last = result_of(start_stored(job: short_job))
    for run in runs { expect not result_of(run).stderr.contains("damaged") }
    expect last.exit_code == 0 and not last.stderr.contains("damaged")
    expect last.stdout == result_of(start_run(short_job, archive: "other")).stdout

    stops = attempts.count(attempt => attempt.ending is not :left_running)
    expect Peers.tiles_at("archive").size <= 6 + stops and Peers.busiest_window() <= 10
  })
}

test "a power cut loses no tile but the one that was on its way" {
  after = each(0..200)
  with_archives(() => {
    run = start_stored(job: short_job)
    wait(2ms * after)
    power_loss()
    exit_code = result_of(run).exit_code
    expect after < 200 or exit_code == 0  // The cuts cover the whole of the run.

    requested = Peers.arrivals.size
    offline = result_of(start_stored("--max-requests 0", short_job))
    expect [requested - 1, requested].any(kept => offline.stderr.contains("reused: {kept},"))
  })
}

test "whatever fails, a run keeps to its cap, and leaves a store that gives the same map" {
  with_archives(() => {
    stdout = result_of(start_run(short_job, archive: "other")).stdout
    expect result_of(start_stored("--max-requests 2", short_job)).exit_code == 3
    _ = simulate(() => result_of(start_stored("--max-requests 3", short_job)))
    expect Peers.tiles_at("archive").size <= 2 + 3

    last = result_of(start_stored(job: short_job))
    expect last.exit_code == 0 and last.stdout == stdout and not last.stderr.contains("damaged")
  })
}

test "a store that can't be written is still read, and the run warns once" {
  with_archives(() => {
    stdout = slope_map()
    expect result_of(start_stored("--max-requests 15")).exit_code == 3
    main_host().run_function(() => file_details.chmod("maps/tiles", 0o555))

    run = result_of(start_stored())
    expect run.exit_code == 0 and run.stdout == stdout and saved_files().size == 15
    expect run.stderr.starts_with("contours: can't save a tile")
    expect run.stderr.lines().size == 2 and run.stderr.ends_with(summary(25, 15))
  })
}

const two_tiles = "--archive http://127.0.0.1:1 --area 0 0 40 20 --smallest-tile 20"

test "with an empty store, a cap of 0 prints only notes, and a cap of 1 needs the archive" {
  with_archives(() => {
    run = run_command("{two_tiles} --store maps/tiles --max-requests 0 101")
    expect run.exit_code == 3
    expect run.stderr == summary(0, reused: 0, segments: 0, notes: 2)
    expect run.stdout
      == map_of([note(:over_budget, (0, 0, 20, 20)), note(:over_budget, (20, 0, 40, 20))])

    next = run_command("{two_tiles} --store maps/tiles --max-requests 1 101")
    expect next.exit_code == 1 and next.stdout == "" and next.stderr.contains("archive's limit")
  })
}

test "a store that isn't a folder, or can't be made, is named before the archive is contacted" {
  folder = each("sheet.txt", "sheet.txt/maps/tiles")
  cap = each(0, 1)
  with_archives(() => {
    write_file("sheet.txt", "not a folder\n")
    run = run_command("{two_tiles} --store {folder} --max-requests {cap} 101")
    expect run.exit_code == 1 and run.stdout == ""
    expect run.stderr.starts_with("contours: can't keep tiles in ") and run.stderr.contains(folder)
  })
}
