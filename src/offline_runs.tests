// Whole runs that draw from tiles which an earlier version saved, with every byte that they print.
import server/scenarios { CommandResult, Peers }
import ./expected_output { map_of, note, segment, summary }
import ./fake_archives { Archives }
import ./runs { with_archives }
import ./saved_tiles { rising, run_offline, save_tile }

with scenarios, Peers = Archives()

test "one tile may have three notes, and a repeated level is drawn once" {
  with_archives(() => {
    var holed = rising(0, 20)
    holed[4] = none
    save_tile("0_0_20", holed, "e8a9d09c7afad6e69448bf28ac7770d55b712f9f95c68fa1465b58b1cdf0d944")
    expect run_offline("--area 0 0 8 2 --long-edge 1 50 20 50") == CommandResult {
      stdout: map_of([
        segment(20, "[[2.00,2.00],[2.00,0.00]]"),
        segment(50, "[[5.00,1.00],[5.00,0.00]]"),
        segment(50, "[[5.00,2.00],[5.00,1.00]]"),
        note(:on_level, (0, 0, 20, 20)),
        note(:smallest_size, (0, 0, 20, 20)),
        note(:no_data, (0, 0, 20, 20)),
      ]),
      stderr: summary(0, reused: 1, segments: 3, notes: 3),
    }
  })
}

test "a ridge that's exactly on a level is drawn in each direction, and a valley floor isn't" {
  with_archives(() => {
    row: List<Int?> = [10, 30, 10, -10, 10, 10, 10, 10, 10, 10, 10]
    folded = List.filled_by(121, i => row[i % 11])
    save_tile("0_0_20", folded, "e87ec0f32af210d2dc90623154753fa52d3ea0816283842359e26e12fb99fafa")
    expect run_offline("--area 0 0 8 2 30 -10") == CommandResult {
      stdout: map_of([
        segment(30, "[[2.00,2.00],[2.00,0.00]]"),
        segment(30, "[[2.00,0.00],[2.00,2.00]]"),
      ]),
      stderr: summary(0, reused: 1, segments: 2),
    }
  })
}

// This has three coarse tiles of 40 m.
const strip = "--area 0 0 81 2 --long-edge 3"

// Saves the strip's first and last coarse tiles, and the south-east quarter of the first.
fn save_part_of_strip() {
  save_tile(
    "0_0_40",
    rising(0, 40),
    "a9ba88722e3427167f5fff1c98a1bf2f7e20d590a29ec0e5662dfd7cc9e8fa8a",
  )
  save_tile(
    "80_0_40",
    rising(800, 40),
    "280fe554d3dfb92d09d6106a8725d6dcb9d28a3aacb1b6026c8e46a68a6567d9",
  )
  save_tile(
    "20_0_20",
    rising(200, 20),
    "2dcd99fdfc96eb63e77cbbe2a1002c2e6a5873597886702640059c2288c231ed",
  )
}

test "a saved quarter refines its tile, though a coarse tile is missing" {
  with_archives(() => {
    save_part_of_strip()
    expect run_offline("{strip} 255") == CommandResult {
      exit_code: 3,
      stdout: map_of([
        segment(255, "[[25.50,0.50],[25.50,0.00]]"),
        segment(255, "[[25.50,2.00],[25.50,0.50]]"),
        note(:over_budget, (40, 0, 80, 40)),
      ]),
      stderr: summary(0, reused: 3, segments: 2, notes: 1),
    }
  })
}

test "a saved quarter that the job doesn't need is left out, and a trailing slash is ignored" {
  with_archives(() => {
    save_part_of_strip()
    expect run_offline("{strip} 55", path: "/") == CommandResult {
      exit_code: 3,
      stdout: map_of([
        segment(55, "[[5.50,2.50],[5.50,0.00]]"),
        segment(55, "[[5.50,4.00],[5.50,2.50]]"),
        note(:over_budget, (40, 0, 80, 40)),
        note(:over_budget, (0, 0, 20, 20)),
      ]),
      stderr: summary(0, reused: 2, segments: 2, notes: 2),
    }
  })
}

test "an address with another query reuses nothing" {
  with_archives(() => {
    save_part_of_strip()
    expect run_offline("{strip} 255", path: "?key=1") == CommandResult {
      exit_code: 3,
      stdout: map_of([0, 40, 80].map(x => note(:over_budget, (x, 0, x + 40, 40)))),
      stderr: summary(0, reused: 0, segments: 0, notes: 3),
    }
  })
}

test "an altered tile gets a warning, even from a run that can't request it" {
  with_archives(() => {
    var altered = rising(200, 20)
    altered[0] = 201
    save_tile(
      "0_0_20",
      rising(0, 20),
      "500770ab0b714114eea9b2a3a13e4042cb28fb2edaeb1ac86ff2406e362af654",
    )
    save_tile(
      "20_0_20",
      altered,
      "2dcd99fdfc96eb63e77cbbe2a1002c2e6a5873597886702640059c2288c231ed",
    )
    expect run_offline("--area 0 0 40 2 55 255") == CommandResult {
      exit_code: 3,
      stdout: map_of([
        segment(55, "[[5.50,0.50],[5.50,0.00]]"),
        segment(55, "[[5.50,2.00],[5.50,0.50]]"),
        note(:over_budget, (20, 0, 40, 20)),
      ]),
      stderr: "contours: the saved 20 m tile at 20, 0 is damaged, so it counts as not saved\n"
        + summary(0, reused: 1, segments: 2, notes: 1),
    }
  })
}
