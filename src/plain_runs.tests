// Whole runs that have the archive to themselves, and get every tile that they ask for.
import server/scenarios { Peers }
import ./fake_archives { Archives, Ground }
import ./runs { expect_whole_map, result_of, slope_job, start_run, with_archives }

with scenarios, Peers = Archives()

test "a level that's exactly on coarse points gets notes there, and no more tiles" {
  (ground, long_edge, level, segment_count, has_notes) = each(
    (Ground.slope, 3, 104, 40, true),
    (Ground.slope, 12, 104, 40, false),
    (Ground.flat, 3, 104, 0, false),
    (Ground.shore, 3, 0, 0, true),
  )
  with_archives(() => {
    Peers.set_ground(ground)
    run = result_of(
      start_run("--area 0 0 320 320 --smallest-tile 20 --long-edge {long_edge} {level}")
    )
    expect run.exit_code == 0 and Peers.arrivals.size == 16
    expect run.stdout.count("LineString") == segment_count

    notes = run.stdout.lines().filter(line => line.contains("Polygon"))
    expect notes.size == if has_notes { 4 } else { 0 }
    for i, note in notes {
      expect note.contains(`"reason":"on_level"`)
      expect note.contains("coarse or missing") and note.contains("1 cm")
      expect note.contains("[[[80.00,{i * 80}.00],[160.00,{i * 80}.00],")
    }
  })
}

test "the reply for the limit may be compressed" {
  with_archives(() => {
    Peers.compress_limit()
    expect_whole_map(result_of(start_run(slope_job)))
    expect Peers.arrivals.size == 40
  })
}
