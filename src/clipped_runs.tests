// Whole runs with --clip.
import server/scenarios { CommandResult, Peers, run_command }
import ./expected_output { Sides, map_of, note, segment, summary }
import ./fake_archives { Archives, refused }
import ./runs { expect_whole_map, result_of, slope_job, start_run, with_archives }
import ./saved_tiles { rising, run_offline, save_tile }
import ./tiles { Tile }

with scenarios, Peers = Archives()

// Runs a job without --clip and then with it, and checks what has to be the same in both.
fn whole_and_clipped(job: Str, tile_count: Int) -> (CommandResult, CommandResult) {
  whole = result_of(start_run(job, archive: "other"))
  clipped = result_of(start_run("--clip {job}"))
  expect Peers.tiles_at("archive") == Peers.tiles_at("other")
  expect Peers.tiles_at("archive").size == tile_count and clipped.exit_code == whole.exit_code
  (whole, clipped)
}

fn features(run: CommandResult) -> List<Text> {
  run.stdout.lines().filter(line => line.contains(`"Feature"`)).map(line => line.trim_suffix(","))
}

fn expect_notes(job: Str, notes: [(Int, Int, Int, Int)]) {
  with_archives(() => {
    expect run_command("--archive http://127.0.0.1:1 --max-requests 0 {job}") == CommandResult {
      exit_code: 3,
      stdout: map_of(notes.map(sides => note(:over_budget, sides))),
      stderr: summary(0, segments: 0, notes: notes.size),
    }
  })
}

test "with --clip, a note is the part of its tile that's in the area" {
  expect_notes("--area 0 0 30 15 --smallest-tile 20 --clip 101", [(0, 0, 20, 15), (20, 0, 30, 15)])
}

test "without --clip, a note is its whole tile" {
  expect_notes("--area 0 0 30 15 --smallest-tile 20 101", [(0, 0, 20, 20), (20, 0, 40, 20)])
}

test "notes are clipped below zero too, and a negative level isn't a value for --clip" {
  expect_notes("--area -50 -30 -25 -5 --smallest-tile 20 --clip -101", [
    (-50, -30, -30, -10),
    (-30, -30, -25, -10),
    (-50, -10, -30, -5),
    (-30, -10, -25, -5),
  ])
}

test "a note on a tile that's larger than the area is the whole area" {
  expect_notes("--area 512000 4987000 512010 4987003 --smallest-tile 25 --clip 40000", [
    (512_000, 4_987_000, 512_010, 4_987_003),
  ])
}

test "a map that's wholly in its area is the same with --clip" {
  with_archives(() => {
    (whole, clipped) = whole_and_clipped(slope_job, 40)
    expect_whole_map(clipped)
    expect clipped == whole
  })
}

test "segments along a side are kept, and those beyond it are left out" {
  with_archives(() => {
    Peers.set_ground(:steep)
    job = "--area 0 0 101 320 --smallest-tile 20 --long-edge 3 10050 10100 10150"
    (whole, clipped) = whole_and_clipped(job, 32)
    expect features(whole).size == 960
    expect features(clipped) == features(whole).filter(line => not line.contains("[101.50,"))
    expect clipped.stdout.count("[[100.50,") == 320 and clipped.stdout.count("[[101.00,") == 320
    expect clipped.exit_code == 0
    expect clipped.stderr == summary(32, segments: 640)
  })
}

test "a segment that crosses a side is left out, so that every end stays on a triangle's edge" {
  with_archives(() => {
    // The cells are 2 m across, and the contour meets an edge at y = 4, 5.5 and 6.
    Peers.set_ground(:steep)
    (whole, clipped) = whole_and_clipped("--area 0 0 20 5 --smallest-tile 20 1050", 1)
    expect features(whole).size == 6 and features(whole)[4].contains("[[10.50,5.50],[10.50,4.00]]")
    expect features(clipped) == features(whole)[..4]
    expect clipped.stderr == summary(1, segments: 4)
  })
}

test "a saved tile's segments that cross a side are left out too, with no warning" {
  with_archives(() => {
    save_tile(
      "0_0_20",
      rising(0, 20),
      "500770ab0b714114eea9b2a3a13e4042cb28fb2edaeb1ac86ff2406e362af654",
    )
    expect run_offline("--area 0 0 20 3 --clip 45") == CommandResult {
      stdout: map_of([
        segment(45, "[[4.50,1.50],[4.50,0.00]]"),
        segment(45, "[[4.50,2.00],[4.50,1.50]]"),
      ]),
      stderr: summary(0, reused: 1, segments: 2),
    }
  })
}

test "notes on the smallest tiles are trimmed, and the segments in them stay" {
  with_archives(() => {
    job = "--area 0 0 110 320 --smallest-tile 20 --long-edge 1 101"
    (whole, clipped) = whole_and_clipped(job, 32)
    expect whole.stdout.count("smallest_size") == 16 and whole.stdout.count("[[[100.00,") == 16
    expect whole.stdout.count("[120.00,") == 2 * 16
    expect clipped.stdout == whole.stdout.replace("[120.00,", "[110.00,")
    for run in [whole, clipped] { expect run.stderr == summary(32, notes: 16) }
  })
}

test "a failed tile's note is trimmed, and its message names the whole tile" {
  with_archives(() => {
    Peers.answer_tile(Tile { x: 20, y: 0, size: 20 }, refused(404))
    (whole, clipped) = whole_and_clipped("--area 0 0 30 15 --smallest-tile 20 101", 2)
    expect clipped.exit_code == 3 and clipped.stderr.contains("20 m tile at 20, 0")
    expect clipped.stderr.lines().last() == whole.stderr.lines().last()
    expect clipped.stdout.contains("[[[20.00,0.00],[30.00,0.00],[30.00,15.00],[20.00,15.00],")
  })
}

test "a map that's printed while the last request may be late is clipped too" {
  with_archives(() => {
    Peers.answer_tile(Tile { x: 20, y: 0, size: 20 }, refused(500))
    run = start_run("--area 0 0 30 15 --smallest-tile 20 --store tiles --clip 11")
    expect run.wait_for_exit(1s) is none
    map = run.stdout()
    expect map.count("LineString") == 15 and map.count("request_failed") == 1
    expect map.contains("[[[20.00,0.00],[30.00,0.00],[30.00,15.00],[20.00,15.00],")

    expect run.wait_for_exit(29s) is none and run.stderr() == ""
    expect run.wait_for_exit(1s) == 3 and run.stdout() == map
    lines = run.stderr().lines()
    expect lines[0].starts_with("contours: can't get the 20 m tile at 20, 0: ")
    expect lines[1..] == summary(2, reused: 0, segments: 15, notes: 1).lines()
  })
}

test "a clipped run's tiles are reused without --clip, and the next sheet has its own" {
  with_archives(() => {
    clipped = result_of(start_run("--store tiles --clip {slope_job}"))
    expect result_of(start_run("--store tiles {slope_job}"))
      == CommandResult { stdout: clipped.stdout, stderr: summary(0, reused: 40) }

    west = result_of(
      start_run("--store tiles --area -320 0 0 320 --smallest-tile 20 --long-edge 3 --clip -101")
    )
    expect west.stderr == summary(40, reused: 0)
    expect west.exit_code == 0 and west.stdout.count("[-101.00,") == 2 * 320
  })
}

test "tiles that pass the border are saved whole, whichever kind of run comes first" {
  job = "--area 0 0 110 315 --smallest-tile 20 --long-edge 1 101"
  (first, second) = each(("--clip", ""), ("", "--clip"))
  with_archives(() => {
    expect result_of(start_run("--store tiles {first} {job}")).exit_code == 0
    run = result_of(start_run("--store tiles {second} {job}"))
    expect run.stderr.starts_with("contours: requests: 0, reused: 32, ")
    expect run.stdout == result_of(start_run("{second} {job}", archive: "other")).stdout
  })
}

test "a run that waits for its turn, and then finds its tiles saved, still clips" {
  job = "--store tiles --clip --area 0 0 110 315 --smallest-tile 20 --long-edge 1 101"
  with_archives(() => {
    runs = [start_run(job), start_run(job)].map(run => result_of(run))
    expect runs.any(run => run.stderr.contains("waiting") and run.stderr.contains("requests: 0,"))
    expect runs[0].stdout == runs[1].stdout and runs[0].stdout.contains("[110.00,315.00]")
  })
}
