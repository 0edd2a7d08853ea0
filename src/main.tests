// Whole runs, one at a time, that try the command line, the map, the limit and simulated faults.
import json
import server/scenarios { CommandResult, Peers, peer_address, run_command, set_peer, wait }
import ./expected_output { summary }
import ./fake_archives { Answer, Archives, Ground }
import ./runs { expect_whole_map, result_of, slope_job, start_run, with_archives }

// The ground rises 10 cm for each metre to the east. A wait for this limit isn't announced.
with scenarios, Peers = Archives(ground: :ramp, requests: 2, window: 9s)

fn contours(arguments: Str) -> CommandResult {
  run_command("--archive {peer_address("archive")} {arguments}")
}

const strip = "--area 0 0 320 4 --smallest-tile 20 --long-edge 1 1010"

fn requested() -> List<Text> {
  Peers.arrivals.map(arrival => "{arrival.tile.x} {arrival.tile.y} {arrival.tile.size}")
}

// The strip's sixth and last request gets a 504, and arrives later.
fn hold_up_last_request() {
  Peers.answer_in_order(List.filled(5, Answer.served) + [:held_up(25s)])
}

test "a slope's contour is drawn from the tiles that it crosses" {
  with_archives(() => {
    run = contours(strip)
    expect requested() == ["0 0 80", "80 0 80", "160 0 80", "240 0 80", "80 0 40", "100 0 20"]
    expect run.exit_code == 0 and run.stderr == summary(6, segments: 4, notes: 1)

    features = json.parse(run.stdout)
      .at("features")
      .items()
      .map(feature => "{feature.at("properties").json()} {feature.at("geometry").json()}")
    for i, ends in [(1, 0), (2, 1), (3, 2), (4, 3)] {
      expect features[i].starts_with(`{"level_cm":1010}`)
      expect features[i].contains("[[101.00,{ends.0}.00],[101.00,{ends.1}.00]]")
    }

    expect features[4].contains("smallest_size") and features[4].contains("[[[100.00,0.00],")
  })
}

test "levels may be negative, repeated or out of order, and a long edge is 10 m by default" {
  with_archives(() => {
    run = contours("--area -160 -4 160 0 --smallest-tile 1 1010 -1010 1010")
    expect run.exit_code == 0 and run.stderr == summary(5, segments: 4)
    expect run == contours("--area -160 -4 160 0 --smallest-tile 1 --long-edge 10 -1010 1010")
  })
}

test "a larger long edge stops refinement sooner" {
  with_archives(() => {
    run = contours("--area 0 0 320 4 --smallest-tile 20 --long-edge 12 1010")
    expect run.exit_code == 0 and requested() == ["0 0 80", "80 0 80", "160 0 80", "240 0 80"]
  })
}

test "ground that wasn't surveyed gets a note and no contours, and isn't a failure" {
  with_archives(() => {
    run = contours("--area 0 -2000 20 -1980 --smallest-tile 20 0 110")
    expect run.exit_code == 0 and run.stderr == summary(1, segments: 0, notes: 1)
    expect run.stdout.contains(`"reason":"no_data"`)
  })
}

test "a surveyed tile is drawn right up to its border with one that wasn't surveyed" {
  with_archives(() => {
    run = contours("--area 0 -1020 20 -980 --smallest-tile 20 110")
    expect requested() == ["0 -1020 20", "0 -1000 20"]
    expect run.exit_code == 0 and run.stderr == summary(2, segments: 20, notes: 1)
    expect run.stdout.contains("[11.00,-1000.00]")
  })
}

test "a level that's exactly on coarse points gets notes there, and no more tiles" {
  (ground, long_edge, level, segment_count, has_notes) = each(
    (Ground.slope, 3, 104, 40, true),
    (Ground.slope, 12, 104, 40, false),
    (Ground.flat, 3, 104, 0, false),
    (Ground.shore, 3, 0, 0, true),
  )
  with_archives(() => {
    Peers.set_ground(ground)
    run = result_of(
      start_run("--area 0 0 320 320 --smallest-tile 20 --long-edge {long_edge} {level}")
    )
    expect run.exit_code == 0 and Peers.arrivals.size == 16
    expect run.stdout.count("LineString") == segment_count

    notes = run.stdout.lines().filter(line => line.contains("Polygon"))
    expect notes.size == if has_notes { 4 } else { 0 }
    for i, note in notes {
      expect note.contains(`"reason":"on_level"`)
      expect note.contains("coarse or missing") and note.contains("1 cm")
      expect note.contains("[[[80.00,{i * 80}.00],[160.00,{i * 80}.00],")
    }
  })
}

test "the reply for the limit may be compressed" with Peers = Archives() {
  with_archives(() => {
    Peers.compress_limit()
    expect_whole_map(result_of(start_run(slope_job)))
    expect Peers.arrivals.size == 40
  })
}

test "a run that follows another stays within the limit" {
  with_archives(() => {
    expect contours(strip) == contours(strip)
    expect Peers.arrivals.size == 12
  })
}

test "a run stays within the limit even if the last request of the one before arrives late" {
  with_archives(() => {
    hold_up_last_request()
    first = contours(strip)
    expect first.exit_code == 3 and first.stdout.contains("request_failed")
    expect contours(strip).exit_code == 0 and Peers.arrivals.size == 12
    expect Peers.busiest_window() <= 2
  })
}

test "a run whose reader has gone exits with 1, and still waits for its last request to arrive" {
  with_archives(() => {
    hold_up_last_request()
    first = start_run(strip)
    first.close_output()
    exit_code = first.wait_for_exit(5m)

    expect contours(strip).exit_code == 0 and Peers.arrivals.size == 12
    expect Peers.busiest_window() <= 2
    expect exit_code == 1 and first.stderr().contains("the output is incomplete")
  })
}

// A kill can come after a note or an error is printed, and before the program gets to choose its
// exit code.
const killed_by_simulation = 137

test "whatever fails, the limit holds, no tile is requested twice, and gaps are reported" {
  with_archives(() => {
    run = simulate(() => contours(strip))
    if run.exit_code == 0 {
      // A fault in the disk leaves the run nowhere to keep track of turns.
      expect run.stderr.lines().filter(line => not line.contains("can't keep track of turns"))
        == summary(6, segments: 4, notes: 1).lines()
    }

    if run.exit_code == killed_by_simulation { return }
    if run.stderr.contains("the output is incomplete") {
      expect run.exit_code == 1
    } else {
      expect (run.exit_code == 3) == run.stdout.contains("request_failed")
    }
  })
}

test "a run that's killed as it ends its turn doesn't shut out the next" {
  with_archives(() => {
    run = simulate(replay: "crash(Disk.resize, 2)", () => contours(strip))
    expect run == CommandResult { exit_code: killed_by_simulation }
    expect contours(strip).exit_code == 0 and Peers.arrivals.size == 12
  })
}

test "a map that can't be written exits with 1, even if it also lacks a tile" {
  faults = each(
    "rate_limit(peer_call, 6), error(Stdout.write_unbuffered, 1, failed(full))",
    "closed_early(archive_request, 2), error(Stdout.write_unbuffered, 1, failed(other))",
  )
  with_archives(() => {
    run = simulate(replay: faults, () => contours(strip))
    expect run.stderr.contains("m tile at")
    expect run.exit_code == 1 and run.stderr.contains("the output is incomplete")
  })
}

test "an archive that doesn't state its limit isn't asked for tiles" {
  with_archives(() => {
    _ = peer_address("archive")
    set_peer("archive", :status(404))
    run = contours(strip)
    expect run.exit_code == 1 and run.stdout == "" and requested() == []
    expect run.stderr.starts_with("contours: can't get the archive's limit: ")
  })
}

test "a wrong command line is refused before any request" {
  (arguments, complaint) = each(
    ("--area 0 0 0 4 --smallest-tile 20 100", "west less than east"),
    ("--area 320 0 0 320 --smallest-tile 20 101", "--area"),
    ("--area 0 4 4 0 --smallest-tile 20 100", "south less than north"),
    ("--area 0 0 4 100000001 --smallest-tile 20 100", "--area"),
    ("--area 0 0 4 4 --smallest-tile 0 100", "--smallest-tile"),
    ("--area 0 0 4 4 --smallest-tile 20", "LEVEL_CM"),
    ("--area 0 0 4 4 --smallest-tile 20 10000001", "LEVEL_CM"),
    ("--area 0 0 40 20 --smallest-tile 20 --max-requests 1.5 101", "--max-requests"),
    ("--area 0 0 40 20 --smallest-tile 20 --max-requests -1 101", "--max-requests"),
    ("--area 0 0 40 20 --smallest-tile 20 --max-requests 1e3 101", "--max-requests"),
    ("--area 0 0 40 20 --smallest-tile 20 --max-requests= 101", "--max-requests"),
    ("--area 0 0 40 20 --smallest-tile 20 --clip=yes 101", "--clip"),
  )
  with_archives(() => {
    run = contours(arguments)
    expect run.exit_code == 2 and run.stderr.contains(complaint) and Peers.arrivals == []
  })
}

test "the archive's address has to be a URL" {
  with_archives(() => {
    run = run_command("--archive nowhere {strip}")
    expect run.exit_code == 2 and run.stderr.contains("http or https URL")
  })
}

test "saved tiles take no room in the limit" {
  with_archives(() => {
    expect contours("{strip} --store tiles --max-requests 4").exit_code == 3
    wait(11s)

    // There's just room for the other two.
    run = start_run("{strip} --store tiles")
    expect run.wait_for_exit(1s) == 0
    expect run.stderr() == summary(2, reused: 4, segments: 4, notes: 1)
  })
}
