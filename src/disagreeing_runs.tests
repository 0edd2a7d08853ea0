// Whole runs whose tiles give different elevations for a point.
import json
import server/scenarios { CommandResult, Peers, run_command, write_file }
import ./expected_output { summary }
import ./fake_archives { Alteration, Answer, Archives }
import ./runs { Digit, expect_whole_map, result_of, short_job, slope_job, start_run, with_archives }
import ./tiles { Tile }

with scenarios, Peers = Archives()

fn warning(centimetres: Int, has_store: Bool) -> Text {
  advice = if has_store { "; the store may hold an older survey" } else { "" }
  "contours: tiles disagree by up to {centimetres} cm, so contours may be false{advice}\n"
}

test "a job that's finished after a new survey warns, and so does each later run from that store" {
  with_archives(() => {
    expect result_of(start_run("{slope_job} --store old --max-requests 16")).exit_code == 3
    Peers.answer_in_order(List.filled(24 + 40, Answer.altered(:raised(10))))

    second = result_of(start_run("{slope_job} --store old"))
    expect second.exit_code == 0 and second.stdout.count("LineString") == 560
    expect second.stderr == warning(10, true) + summary(24, reused: 16, segments: 560)

    expect result_of(start_run("{slope_job} --store old")) == CommandResult {
      stdout: second.stdout,
      stderr: warning(10, true) + summary(0, reused: 40, segments: 560),
    }

    fresh = result_of(start_run("{slope_job} --store new"))
    expect_whole_map(fresh)
    expect fresh.stderr == summary(40, reused: 0)
  })
}

test "an archive whose coarse tiles are higher than the rest gets a warning that names no store" {
  with_archives(() => {
    Peers.answer_in_order(List.filled(16, Answer.altered(:raised(10))))
    run = result_of(start_run(slope_job))
    expect run.exit_code == 0 and run.stderr.lines().size == 2
    expect run.stderr.starts_with(warning(10, false))
  })
}

// Saves a 20 m tile of the archive at 127.0.0.1:8000, whose rows are all the same.
fn save_tile(corner: Str, checksum: Str, row: [Int?]) {
  write_file(
    "tiles/41ec22d17b75be3371b40134aba2489203cedbcd6f52ce30c996104af6cb2538_{corner}_20",
    "{checksum}\n{json.object().put("elevations", List.filled_by(121, i => row[i % 11])).finish()}\n",
  )
}

fn rising(from: Int, step: Int) -> List<Int?> { List.filled_by(11, i => from + i * step) }

// Draws from the saved tiles, and expects two segments.
fn expect_drawn(job: Str, level: Int, ends: [Str; 2], stderr: Str) {
  lines = ends.map(
    coordinates => `{"type":"Feature","properties":{"level_cm":`
      + "{level}"
      + `},"geometry":{"type":"LineString","coordinates":`
      + "{coordinates}\}\}"
  )

  offline = "--archive http://127.0.0.1:8000 --smallest-tile 20 --store tiles --max-requests 0"
  expect run_command("{offline} {job} {level}") == CommandResult {
    stdout: `{"type":"FeatureCollection","features":[` + "\n{lines.join(",\n")}\n]\}\n",
    stderr,
  }
}

test "saved neighbours that disagree along their border get a warning" {
  with_archives(() => {
    save_tile(
      "0_0",
      "b4285800b2bec78666fff5979c5bb0553ee7712a3083b2fd8eb9ef1be105ce74",
      rising(0, 2),
    )
    save_tile(
      "20_0",
      "7dcd42016589024cb92bdacaef5810a058234311ea2fde0da4cc40c1e293e75b",
      rising(30, 2),
    )
    expect_drawn(
      "--area 0 0 40 2",
      25,
      ["[[20.83,1.17],[20.83,0.00]]", "[[20.83,2.00],[20.83,1.17]]"],
      warning(10, true) + summary(0, reused: 2, segments: 2),
    )
  })
}

test "a null disagrees with nothing" {
  with_archives(() => {
    var row = rising(0, 2)
    row[10] = none
    save_tile("0_0", "7059f34896172251e7af4d2c2833abb3a3997c239e6d95fbbd4a7a6806d2632f", row)
    save_tile(
      "20_0",
      "cfb92fdc977df5b732b4fb055b07fbb13a09c9c9c817d4146aec8f6d1bf67458",
      rising(20, 2),
    )
    expect_drawn(
      "--area 0 0 40 2",
      19,
      ["[[19.00,1.00],[19.00,0.00]]", "[[19.00,2.00],[19.00,1.00]]"],
      summary(0, reused: 2, segments: 2),
    )
  })
}

test "a saved tile that the run doesn't use disagrees with nothing" {
  with_archives(() => {
    save_tile(
      "0_-20",
      "d140c3bf3cab51c925122220b2a9416fe38e994d76619d0a885563b7e0eaca8b",
      rising(0, 2),
    )
    save_tile(
      "0_20",
      "63bb1e90f3ba239070abcf474ac5fb04e104e4ce894782ee529a1ddc0ec27a83",
      rising(2, 2),
    )
    expect_drawn(
      "--area 0 -20 20 -18",
      5,
      ["[[5.00,-19.00],[5.00,-20.00]]", "[[5.00,-18.00],[5.00,-19.00]]"],
      summary(0, reused: 1, segments: 2),
    )
  })
}

test "one tile gets no warning, and --clip leaves out its segments that cross the border" {
  with_archives(() => {
    save_tile(
      "0_0",
      "500770ab0b714114eea9b2a3a13e4042cb28fb2edaeb1ac86ff2406e362af654",
      rising(0, 20),
    )
    expect_drawn(
      "--area 0 0 20 3 --clip",
      45,
      ["[[4.50,1.50],[4.50,0.00]]", "[[4.50,2.00],[4.50,1.50]]"],
      summary(0, reused: 1, segments: 2),
    )
  })
}

// Takes the tiles in the order that they're used. The first elevation for a place is the one drawn.
fn greatest_difference(tiles: [(Tile, List<Int?>)]) -> Int {
  var given = Map<(Int, Int), List<Int>>()
  for (tile, elevations) in tiles {
    for i, reading in elevations {
      place = (tile.x * 10 + i % 11 * tile.size, tile.y * 10 + i / 11 * tile.size)
      if reading is some(elevation) { given.get_or_insert(place, []).push(elevation) }
    }
  }

  given.values().flat_map(all => all.map(each => (each - all[0]).abs())).max() else 0
}

type Alterations = List<Alteration> where it.size <= 10

test "whatever tiles a run uses, it warns exactly if they disagree, and says by how much" (
  alterations: Alterations,
  saved: Digit?,
  is_reader_gone: Bool,
) {
  with_archives(() => {
    Peers.answer_in_order(alterations.map(alteration => Answer.altered(alteration)))
    job = if saved is none { "{short_job}" } else { "{short_job} --store tiles" }
    if saved is some(count) { _ = result_of(start_run("{job} --max-requests {count}")) }

    run = start_run(job)
    if is_reader_gone { run.close_output() }
    result = result_of(run)
    expect result.exit_code == if is_reader_gone { 1 } else { 0 }

    // The last line is the summary, or says that the output is incomplete.
    lines = result.stderr.lines().map(line => "{line}\n")
    difference = greatest_difference(Peers.delivered)
    expect lines[..lines.size - 1].join("")
      == if difference > 0 { warning(difference, saved is not none) } else { "" }
  })
}
