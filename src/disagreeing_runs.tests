// Whole runs whose tiles give different elevations for a point.
import server/scenarios { CommandResult, Peers }
import ./expected_output { map_of, segment, summary }
import ./fake_archives { Alteration, Answer, Archives }
import ./runs { Digit, expect_whole_map, result_of, short_job, slope_job, start_run, with_archives }
import ./saved_tiles { rising, run_offline, save_tile }
import ./tiles { Tile }

with scenarios, Peers = Archives()

fn warning(centimetres: Int, has_store: Bool) -> Text {
  advice = if has_store { "; the store may hold an older survey" } else { "" }
  "contours: tiles disagree by up to {centimetres} cm, so contours may be false{advice}\n"
}

test "a job that's finished after a new survey warns, and so does each later run from that store" {
  with_archives(() => {
    expect result_of(start_run("{slope_job} --store old --max-requests 16")).exit_code == 3
    Peers.answer_in_order(List.filled(24 + 40, Answer.altered(:raised(10))))

    second = result_of(start_run("{slope_job} --store old"))
    expect second.exit_code == 0 and second.stdout.count("LineString") == 560
    expect second.stderr == warning(10, true) + summary(24, reused: 16, segments: 560)

    expect result_of(start_run("{slope_job} --store old")) == CommandResult {
      stdout: second.stdout,
      stderr: warning(10, true) + summary(0, reused: 40, segments: 560),
    }

    fresh = result_of(start_run("{slope_job} --store new"))
    expect_whole_map(fresh)
    expect fresh.stderr == summary(40, reused: 0)
  })
}

test "an archive whose coarse tiles are higher than the rest gets a warning that names no store" {
  with_archives(() => {
    Peers.answer_in_order(List.filled(16, Answer.altered(:raised(10))))
    run = result_of(start_run(slope_job))
    expect run.exit_code == 0 and run.stderr.lines().size == 2
    expect run.stderr.starts_with(warning(10, false))
  })
}

// The pasted checksums from here on pin the store's format, as saved_tiles.tests explains.
test "saved neighbours that disagree along their border get a warning" {
  with_archives(() => {
    save_tile(
      "0_0_20",
      rising(0, 2),
      "b4285800b2bec78666fff5979c5bb0553ee7712a3083b2fd8eb9ef1be105ce74",
    )
    save_tile(
      "20_0_20",
      rising(30, 2),
      "7dcd42016589024cb92bdacaef5810a058234311ea2fde0da4cc40c1e293e75b",
    )
    expect run_offline("--area 0 0 40 2 25") == CommandResult {
      stdout: map_of([
        segment(25, "[[20.83,1.17],[20.83,0.00]]"),
        segment(25, "[[20.83,2.00],[20.83,1.17]]"),
      ]),
      stderr: warning(10, true) + summary(0, reused: 2, segments: 2),
    }
  })
}

test "a null disagrees with nothing" {
  with_archives(() => {
    var holed = rising(0, 2)
    for row in 0..11 { holed[row * 11 + 10] = none }  // This is the east side.
    save_tile("0_0_20", holed, "7059f34896172251e7af4d2c2833abb3a3997c239e6d95fbbd4a7a6806d2632f")
    save_tile(
      "20_0_20",
      rising(20, 2),
      "cfb92fdc977df5b732b4fb055b07fbb13a09c9c9c817d4146aec8f6d1bf67458",
    )
    expect run_offline("--area 0 0 40 2 19") == CommandResult {
      stdout: map_of([
        segment(19, "[[19.00,1.00],[19.00,0.00]]"),
        segment(19, "[[19.00,2.00],[19.00,1.00]]"),
      ]),
      stderr: summary(0, reused: 2, segments: 2),
    }
  })
}

test "a saved tile that the run doesn't use disagrees with nothing" {
  with_archives(() => {
    save_tile(
      "0_-20_20",
      rising(0, 2),
      "d140c3bf3cab51c925122220b2a9416fe38e994d76619d0a885563b7e0eaca8b",
    )
    save_tile(
      "0_20_20",
      rising(2, 2),
      "63bb1e90f3ba239070abcf474ac5fb04e104e4ce894782ee529a1ddc0ec27a83",
    )
    expect run_offline("--area 0 -20 20 -18 5") == CommandResult {
      stdout: map_of([
        segment(5, "[[5.00,-19.00],[5.00,-20.00]]"),
        segment(5, "[[5.00,-18.00],[5.00,-19.00]]"),
      ]),
      stderr: summary(0, reused: 1, segments: 2),
    }
  })
}

// Takes the tiles in the order that they're used. The first elevation for a place is the one drawn.
fn greatest_difference(tiles: [(Tile, List<Int?>)]) -> Int {
  var given = Map<(Int, Int), List<Int>>()
  for (tile, elevations) in tiles {
    for i, reading in elevations {
      place = (tile.x * 10 + i % 11 * tile.size, tile.y * 10 + i / 11 * tile.size)
      if reading is some(elevation) { given.get_or_insert(place, []).push(elevation) }
    }
  }

  given.values().flat_map(all => all.map(each => (each - all[0]).abs())).max() else 0
}

type Alterations = List<Alteration> where it.size <= 10

test "whatever tiles a run uses, it warns exactly if they disagree, and says by how much" (
  alterations: Alterations,
  saved: Digit?,
  is_reader_gone: Bool,
) {
  with_archives(() => {
    Peers.answer_in_order(alterations.map(alteration => Answer.altered(alteration)))
    job = if saved is none { "{short_job}" } else { "{short_job} --store tiles" }
    if saved is some(count) { _ = result_of(start_run("{job} --max-requests {count}")) }

    run = start_run(job)
    if is_reader_gone { run.close_output() }
    result = result_of(run)
    expect result.exit_code == if is_reader_gone { 1 } else { 0 }

    // The last line is the summary, or says that the output is incomplete.
    lines = result.stderr.lines().map(line => "{line}\n")
    difference = greatest_difference(Peers.delivered)
    expect lines[..lines.size - 1].join("")
      == if difference > 0 { warning(difference, saved is not none) } else { "" }
  })
}
