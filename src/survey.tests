import ./levels { Elevation }
import ./tiles { Area, Length }
import ./triangles { Point, Triangle }

// Shapes of ground. They take and give centimetres.
type Ground = flat | slope | gully | lake | spike | rough(u8)

fn Ground.elevation(self, x: Int, y: Int) -> Elevation? {
  match self {
    :flat => 0
    :slope => x / 10
    :gully => min((y - 4000 - x / 8).abs(), 200)
    :lake => if x < 1000 and y < 1000 { none } else { 0 }
    :spike => if x == 0 and y == 0 { 2000 } else { 0 }
    :rough(seed) => (x / 700 * (Int(seed) + 3) + y / 900 * 41 + x / 300 * (y / 500)).floor_mod(130)
  }
}

type FakeArchive {
  ground: Ground,
  broken: List<Tile> = [],
  unreachable: List<Tile> = [],
  requests: List<Tile> = [],
}

FakeArchive is Archive {
  fn fetch(edit self, tile: Tile) -> Archive.fetch {
    if @unreachable.has(tile) { return :unsent }
    expect not @requests.has(tile)
    @requests.push(tile)
    if @broken.has(tile) { return :failed }

    :delivered(List.filled_by(121, i => {
      x = tile.x * 100 + i % 11 * tile.size * 10
      y = tile.y * 100 + i / 11 * tile.size * 10
      @ground.elevation(x, y)
    }))
  }
}

// It has flat ground in these tiles, and keeps no others.
type FakeStore { tiles: List<Tile> }

FakeStore is Store {
  fn load(self, tile: Tile) -> Store.load {
    if @tiles.has(tile) { :saved(List.filled_by(121, _ => 0)) } else { :missing }
  }

  fn save(self, _tile: Tile, _readings: Readings) -> Store.save { :done }
}

with Store = FakeStore { tiles: [] }

// Returns the survey, and the requests that it made.
fn survey_of(job: Job, take archive: FakeArchive, saved: [Tile] = []) -> (Survey, List<Tile>) {
  var progress = Progress(job)
  with Archive = edit archive, Store = FakeStore { tiles: copy saved } { progress.fetch_rest() }
  survey = progress.finish()
  expect survey.request_count == archive.requests.size
  (survey, archive.requests)
}

fn tile_at(x: Int, y: Int, size: Length) -> Tile { Tile { x, y, size } }

// Four coarse tiles of 80 m in a row. On the slope, the level is reached at x = 101 m.
const strip = Job {
  area: Area { west: 0, south: 0, east: 320, north: 20 },
  levels: [1010],
  smallest: 20,
  long_edge: 1,
}

const coarse: List<Tile> = [0, 80, 160, 240].map(x => tile_at(x, 0, 80))

test "ground that no level crosses takes only the coarse grid" {
  (survey, requests) = survey_of(strip, FakeArchive { ground: :flat })
  expect requests == coarse and survey.notes == []
}

test "looking for the next tile to request doesn't pass over it" {
  var progress = Progress(strip)
  expect progress.advance() == coarse[0] and progress.advance() == coarse[0]
  with Archive = FakeArchive { ground: :slope } { progress.fetch_rest() }
  expect progress.advance() is none and progress.finish().request_count == 6
}

test "only the tiles on the contour are refined, and the smallest gets a note" {
  (survey, requests) = survey_of(strip, FakeArchive { ground: :slope })
  expect requests == coarse + [tile_at(80, 0, 40), tile_at(100, 0, 20)]
  expect survey.notes == [Note { tile: tile_at(100, 0, 20), reason: :smallest_size }]
}

test "refinement ends with no note once the straddling edges are short" {
  // The diagonals are 11.3 m in a coarse tile, and 5.7 m in its quarters.
  (survey, requests) = survey_of(Job { ..strip, long_edge: 6 }, FakeArchive { ground: :slope })
  expect requests == coarse + [tile_at(80, 0, 40)] and survey.notes == []
  expect survey_of(Job { ..strip, long_edge: 12 }, FakeArchive { ground: :slope }).1 == coarse
}

test "an edge of exactly the long edge's length isn't long" {
  // Only the two 8 m sides that meet at the spike straddle the level. No diagonal ends there.
  expect survey_of(Job { ..strip, long_edge: 8 }, FakeArchive { ground: :spike }).1 == coarse
  expect survey_of(Job { ..strip, long_edge: 7 }, FakeArchive { ground: :spike }).1
    == coarse + [tile_at(0, 0, 40)]
}

test "a level that's exactly on the points isn't straddled" {
  expect survey_of(Job { ..strip, levels: [960] }, FakeArchive { ground: :slope }).1 == coarse
}

test "a tile gets an on_level note beside any other" {
  job = Job { ..strip, levels: [960, 1010], smallest: 80 }
  (survey, _) = survey_of(job, FakeArchive { ground: :slope })
  tile = tile_at(80, 0, 80)
  expect survey.notes == [Note { tile, reason: :on_level }, Note { tile, reason: :smallest_size }]
}

test "a tile that fails gets a note, and nothing inside it is requested" {
  broken = each(tile_at(80, 0, 80), tile_at(80, 0, 40))
  (survey, requests) = survey_of(strip, FakeArchive { ground: :slope, broken: [broken] })
  expect requests == if coarse.has(broken) { coarse } else { coarse + [broken] }
  expect survey.notes == [Note { tile: broken, reason: :request_failed }]
}

test "after five failures in a row, the tiles that are still needed only get notes" {
  job = Job { ..strip, area: Area { west: 0, south: 0, east: 320, north: 160 } }
  all = job.area.coarse_tiles(20)
  (survey, requests) = survey_of(job, FakeArchive { ground: :slope, broken: copy all[2..7] })
  expect requests == all[..7]
  expect survey.notes.filter(note => note.reason is :not_requested).map(note => note.tile)
    == [all[7], tile_at(80, 0, 40), tile_at(80, 40, 40)]
}

test "a tile that arrives starts the count of failures again" {
  job = Job { ..strip, area: Area { west: 0, south: 0, east: 320, north: 160 } }
  all = job.area.coarse_tiles(20)
  broken = all[..4] + all[5..]
  expect survey_of(job, FakeArchive { ground: :flat, broken }).1 == all
}

test "a saved tile starts the count of failures again" {
  job = Job { ..strip, area: Area { west: 0, south: 0, east: 320, north: 160 } }
  all = job.area.coarse_tiles(20)
  (_, requests) = survey_of(job, FakeArchive { ground: :flat, broken: all }, saved: [all[4]])
  expect requests == all[..4] + all[5..]
}

test "after five failures in a row, a saved tile is used, and doesn't restart the requests" {
  job = Job { ..strip, area: Area { west: 0, south: 0, east: 320, north: 160 } }
  all = job.area.coarse_tiles(20)
  (survey, requests) = survey_of(job, FakeArchive { ground: :flat, broken: all }, saved: [all[5]])
  expect requests == all[..5] and survey.reused_count == 1
  expect survey.notes[5..] == all[6..].map(tile => Note { tile, reason: :not_requested })
}

test "a failed request counts toward the cap, and a tile that was never sent doesn't" {
  archive = FakeArchive { ground: :flat, unreachable: [coarse[0]], broken: [coarse[1]] }
  (survey, requests) = survey_of(Job { ..strip, max_requests: 2 }, archive)
  expect requests == coarse[1..3]
  expect survey.notes.map(note => note.reason) == [:request_failed, :request_failed, :over_budget]
}

test "the reason is not_requested after five failures, even if the fifth used up the cap" {
  (cap, reason) = each((u64(4), Reason.over_budget), (5, :not_requested), (6, :not_requested))
  job = Job { ..strip, area: Area { west: 0, south: 0, east: 320, north: 160 }, max_requests: cap }
  all = job.area.coarse_tiles(20)
  (survey, requests) = survey_of(job, FakeArchive { ground: :flat, broken: all })
  expect requests == all[..min(Int(cap), 5)]
  expect survey.notes[requests.size..] == all[requests.size..].map(tile => Note { tile, reason })
}

test "a cap only cuts the list of requests short" (seed: u8, cap: Side) {
  job = Job { ..strip, levels: [3, 125], smallest: 10 }
  (_, all) = survey_of(job, FakeArchive { ground: :rough(seed) })
  (survey, requests) =
    survey_of(Job { ..job, max_requests: u64(cap) }, FakeArchive { ground: :rough(seed) })
  expect requests == all.first_items(cap)
  expect survey.notes.any(note => note.reason is :over_budget) == (all.size > cap)
}

test "a tile with points that weren't surveyed gets a note" {
  // With 80 m, the tile is one of the smallest.
  (survey, _) = survey_of(Job { ..strip, smallest: each(20, 80) }, FakeArchive { ground: :lake })
  expect survey.notes == [Note { tile: tile_at(0, 0, 80), reason: :no_data }]
}

test "a gully that the coarse grid only glimpses is followed across the area" {
  area = Area { west: 0, south: 0, east: 160, north: 160 }
  job = Job { area, levels: [51], smallest: 5, long_edge: 1 }
  (survey, requests) = survey_of(job, FakeArchive { ground: :gully })
  for x in 0..160 by 5 { expect requests.any(tile => tile.x == x and tile.size == 5) }
  expect requests.all(tile => tile.size == 40 or 20 <= tile.y <= 60) and survey.notes == []
}

type Side = Int where 1 <= it <= 60
type Small = Int where 1 <= it <= 4

fn Tile.holds(self, point: Point) -> Bool {
  @x * 100 <= point.place.x <= (@x + @size) * 100
    and @y * 100 <= point.place.y <= (@y + @size) * 100
}

test "any long edge that still straddles a level is in a tile with a note" (
  seed: u8,
  width: Side,
  height: Side,
  smallest: Small,
  long_edge: Small,
  is_broken: Bool,
) {
  area = Area { west: -7, south: 3, east: width - 7, north: height + 3 }
  job = Job { area, levels: [3, 125], smallest: smallest * 3, long_edge }
  broken: List<Tile> = if is_broken { [tile_at(-7, 3, job.smallest)] } else { [] }
  (survey, requests) = survey_of(job, FakeArchive { ground: :rough(seed), broken })
  expect requests.all(tile => tile.size >= job.smallest)

  survey.terrain.each_cell(cell => {
    for Triangle { a, b, c } in cell.triangles else [] {
      for (from, to) in [(a, b), (b, c), (c, a)] {
        length = F64(to.place.x - from.place.x).hypot(F64(to.place.y - from.place.y))
        if length > F64(long_edge * 100)
            and job.levels.any(level => (from.elevation - level) * (to.elevation - level) < 0) {
          expect survey.notes.any(note => note.tile.holds(from) and note.tile.holds(to))
        }
      }
    }
  })
}
