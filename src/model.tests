// Runs surveys of drawn ground, with gaps and failures, and compares the requests and the printed
// map with a slow, plain model of the rules. The model works from what the archive served. It
// shares only the coarse grid and the cutting of one outline into triangles with the real code.
import json
import ./geojson
import ./job { Job }
import ./levels { Elevation, sorted_levels }
import ./survey { Archive, Progress, Store }
import ./terrain { Readings }
import ./tiles { Area, Place, Tile }
import ./triangles { Point, Triangle, triangulate }

type Smallest = Int where 1 <= it <= 12
type LongEdge = Int where 1 <= it <= 2
type Side = Int where 1 <= it <= 20

table Often  | per_thousand: Int {
  not_at_all | 0
  rarely     | 3
  sometimes  | 60
  mostly     | 600
}

// `width` and `height` are in smallest tiles, and `spare` shortens the last of each by some metres.
data World {
  seed: u16,
  smallest: Smallest,
  long_edge: LongEdge,
  width: Side,
  height: Side,
  gaps: Often,
  failures: Often,
  tiles_disagree: Bool,
  cap: u8? = none,
  saved: Often = :not_at_all,
  spare: (u8, u8) = (0, 0),
  sea: Often = :not_at_all,
}

fn World.job(self) -> Job {
  east = @width * @smallest - Int(@spare.0) % @smallest - 7
  north = @height * @smallest - Int(@spare.1) % @smallest + 3
  area = Area { west: -7, south: 3, east, north }
  Job {
    area,
    levels: sorted_levels([905, 970]),
    smallest: @smallest,
    long_edge: @long_edge,
    max_requests: @cap.map(cap => u64(cap)),
  }
}

// Returns a number from 0 to 999 that depends on its arguments in no simple way.
fn World.noise(self, a: Int, b: Int, c: Int) -> Int {
  mixed = (a * 7919 + b * 104_729 + c * 31 + @seed).floor_mod(1_000_003)
  mixed * mixed % 1_000_003 % 1000
}

// A rough hill, far above 0, whose gentle sides put many points exactly on a level.
fn World.reading(self, place: Place, tile: Tile) -> Elevation? {
  source = if @tiles_disagree { tile.size } else { 0 }
  if @noise(place.x, place.y, source) < @gaps.per_thousand { return none }

  east = (place.x + 700) / (@smallest * 10) - Int(@seed) % (@width * 10)
  north = (place.y - 300) / (@smallest * 10) - Int(@seed) / 7 % (@height * 10)
  1000 - 2 * (east * east + north * north).isqrt() + @noise(place.y, place.x, source) % 3
}

fn World.readings(self, tile: Tile) -> Readings {
  List.filled_by(121, i => @reading(place_in(tile, i % 11, i / 11), tile))
}

// The store may have any tile, whether or not the job needs it or the archive would deliver it.
fn World.is_saved(self, tile: Tile) -> Bool {
  @noise(tile.size, tile.x, tile.y) < @saved.per_thousand
}

// The archive answers 404 for these tiles.
fn World.is_sea(self, tile: Tile) -> Bool { @noise(tile.y, tile.size, tile.x) < @sea.per_thousand }

fn place_in(tile: Tile, column: Int, row: Int) -> Place {
  Place { x: tile.x * 100 + column * tile.size * 10, y: tile.y * 100 + row * tile.size * 10 }
}

data Served { tile: Tile, readings: Readings?, is_from_store: Bool = false, is_sea: Bool = false }

// This is the store too, so that `served` has the tiles from both in order.
type WorldArchive { world: World, served: List<Served> = [], newly_saved: List<Served> = [] }

WorldArchive is Archive {
  fn fetch(edit self, tile: Tile) -> Archive.fetch {
    if @world.is_sea(tile) {
      @served.push(Served { tile, readings: none, is_sea: true })
      return :not_found
    }

    if @world.noise(tile.x, tile.y, tile.size) < @world.failures.per_thousand {
      @served.push(Served { tile, readings: none })
      return :failed
    }

    readings = @world.readings(tile)
    @served.push(Served { tile, readings })
    :delivered(readings)
  }
}

WorldArchive is Store {
  fn load(edit self, tile: Tile) -> Store.load {
    if not @world.is_saved(tile) { return :missing }
    readings = @world.readings(tile)
    @served.push(Served { tile, readings, is_from_store: true })
    :saved(readings)
  }

  fn save(edit self, tile: Tile, readings: Readings) -> Store.save {
    @newly_saved.push(Served { tile, readings })
    :done
  }
}

// A map, as it's read back from the GeoJSON. A note is its reason and its tile's corners.
data Line { level: Int, from: Place, to: Place }
data Drawing { lines: List<Line> = [], notes: List<(Text, Place, Place)> = [] }

fn Drawing.note(edit self, reason: Str, tile: Tile) {
  @notes.push_unique((reason, place_in(tile, 0, 0), place_in(tile, 10, 10)))
}

fn read_place(position: json.Node) -> Place {
  [x, y] = position.items()
      .map(metres => metres.json().replace(".", "").to_int() else panic("a number"))
    else panic("a position has two numbers")
  Place { x, y }
}

fn read_drawing(text: Str) -> Drawing {
  var drawing = Drawing {}
  document = json.parse(text)
  for feature in document.at("features").items() {
    coordinates = feature.at("geometry").at("coordinates").items().list()
    if feature.at("properties").at("level_cm").json().to_int() is some(level) {
      drawing.lines.push(Line {
        level,
        from: read_place(coordinates[0]),
        to: read_place(coordinates[1]),
      })
    } else {
      ring = coordinates[0].items().map(corner => read_place(corner))
      drawing.notes.push(
        (feature.at("properties").at("reason").json().trim_chars(`"`), ring[0], ring[2])
      )
    }
  }

  drawing
}

type Model {
  job: Job,
  delivered: Set<Tile> = Set(),
  elevations: Map<Place, Elevation> = Map(),
  drawing: Drawing = Drawing {},
  holes: List<(Place, Place)> = [],  // Rectangles that can have no contours.
}

data ModelCell { tile: Tile, quarter: Tile?, low: Place, high: Place, triangles: List<Triangle>? }

fn Model.cells(self) -> List<ModelCell> {
  Area { west, south, east, north } = @job.area
  var cells = List<ModelCell>()
  for tile in @delivered {
    half = tile.size / 2
    for i in 0..100 {
      (column, row) = (i % 10, i / 10)
      quarter: Tile? = if tile.size == @job.smallest {
        none
      } else {
        Tile { x: tile.x + column / 5 * half, y: tile.y + row / 5 * half, size: half }
      }

      if quarter is some(finer) and @delivered.has(finer) { continue }
      (low, high) = (place_in(tile, column, row), place_in(tile, column + 1, row + 1))
      if max(low.x, west * 100) >= min(high.x, east * 100) { continue }
      if max(low.y, south * 100) >= min(high.y, north * 100) { continue }
      cells.push(ModelCell { tile, quarter, low, high, triangles: @triangles(low, high) })
    }
  }

  cells
}

// Walks around the cell, and looks at every place where even the smallest tile could have a point.
fn Model.triangles(self, low: Place, high: Place) -> List<Triangle>? {
  step = @job.smallest * 10
  var outline = List<Point>(), place = low
  for (east, north) in [(step, 0), (0, step), (-step, 0), (0, -step)] {
    for i in 0..((high.x - low.x) / step) {
      if @elevations.get(place) is some(elevation) {
        outline.push(Point { place, elevation })
      } else if i == 0 {
        return none
      }

      place = Place { x: place.x + east, y: place.y + north }
    }
  }

  triangulate(outline)
}

fn sides(triangle: Triangle) -> [(Point, Point); 3] {
  [(triangle.a, triangle.b), (triangle.b, triangle.c), (triangle.c, triangle.a)]
}

fn Model.is_long(self, from: Point, to: Point) -> Bool {
  length_squared = (to.place.x - from.place.x).pow(2) + (to.place.y - from.place.y).pow(2)
  length_squared > 10_000 * @job.long_edge * @job.long_edge
}

fn Model.has_long_straddling_edge(self, cell: ModelCell) -> Bool {
  for triangle in cell.triangles else [] {
    for (from, to) in sides(triangle) {
      if @is_long(from, to)
          and @job.levels.any(level => (from.elevation - level) * (to.elevation - level) < 0) {
        return true
      }
    }
  }

  false
}

fn Model.has_long_edge_on_level(self, cell: ModelCell) -> Bool {
  for triangle in cell.triangles else [] {
    for (from, to) in sides(triangle) {
      if @is_long(from, to)
          and from.elevation != to.elevation
          and @job.levels.any(level => (from.elevation - level) * (to.elevation - level) == 0) {
        return true
      }
    }
  }

  false
}

// Checks that each round asked for exactly the tiles that the mesh then called for, in any order.
fn Model.replay(edit self, world: World, served: [Served]) {
  var wanted = Set.of(@job.area.coarse_tiles(@job.smallest)), handled = Set<Tile>(), next = 0
  while not wanted.is_empty() {
    handled.add_all(wanted)
    while wanted.any(tile => world.is_saved(tile) or @may_request(served[..next])) {
      expect next < served.size and wanted.has(served[next].tile)
      expect served[next].is_from_store == world.is_saved(served[next].tile)
      expect served[next].is_from_store or @may_request(served[..next])
      _ = wanted.swap_remove(served[next].tile)
      @receive(served[next])
      next += 1
    }

    reason = if has_given_up(served[..next]) { "not_requested" } else { "over_budget" }
    for tile in wanted { @drawing.note(reason, tile) }
    wanted.clear()
    for cell in @cells() {
      quarter = cell.quarter else continue
      if not handled.has(quarter) and @has_long_straddling_edge(cell) { wanted.add(quarter) }
    }
  }

  expect next == served.size
}

fn has_given_up(served: [Served]) -> Bool {
  served
    .filter(each => not each.is_sea)
    .split_where(each => each.readings is not none)
    .any(failures => failures.size >= 5)
}

fn Model.may_request(self, served: [Served]) -> Bool {
  not has_given_up(served)
    and @job.max_requests != u64(served.count(each => not each.is_from_store))
}

fn Model.receive(edit self, served: Served) {
  readings = served.readings else return @drawing.note("request_failed", served.tile)
  @delivered.add(served.tile)
  for i, reading in readings {
    elevation = reading else continue
    _ = @elevations.get_or_insert(place_in(served.tile, i % 11, i / 11), elevation)
  }
}

fn Model.draw(edit self) {
  for tile in @job.area.coarse_tiles(@job.smallest) {
    if not @delivered.has(tile) { @holes.push((place_in(tile, 0, 0), place_in(tile, 10, 10))) }
  }

  for cell in @cells() {
    if cell.triangles is none {
      @drawing.note("no_data", cell.tile)
      @holes.push((cell.low, cell.high))
    } else if cell.quarter is none and @has_long_straddling_edge(cell) {
      @drawing.note("smallest_size", cell.tile)
    }

    if @has_long_edge_on_level(cell) { @drawing.note("on_level", cell.tile) }

    for triangle in cell.triangles else [] {
      for level in @job.levels {
        if line_in(triangle, level) is some(line) { @drawing.lines.push(line) }
      }
    }
  }
}

fn line_in(triangle: Triangle, level: Int) -> Line? {
  var from: Place? = none, to: Place? = none
  for (start, end) in sides(triangle) {
    if end.elevation < level <= start.elevation { from = place_of_level(start, end, level) }
    if start.elevation < level <= end.elevation { to = place_of_level(start, end, level) }
  }

  if from == to { none } else { Line { level, from: try from, to: try to } }
}

// Averages the two ends, each weighted by how far the other is from the level.
fn place_of_level(a: Point, b: Point, level: Int) -> Place {
  (weight_a, weight_b) = ((b.elevation - level).abs(), (a.elevation - level).abs())
  Place {
    x: nearest(a.place.x * weight_a + b.place.x * weight_b, weight_a + weight_b),
    y: nearest(a.place.y * weight_a + b.place.y * weight_b, weight_a + weight_b),
  }
}

fn nearest(sum: Int, weight: Int) -> Int {
  (F64(sum) / F64(weight) + 0.5).floor().to_int() else panic("a place is a small number")
}

// A contour may only end at the area's edge, or where there's no data.
fn Model.may_end_at(self, place: Place) -> Bool {
  Area { west, south, east, north } = @job.area
  not (west * 100 < place.x < east * 100 and south * 100 < place.y < north * 100)
    or @holes.any(((low, high)) => low.x <= place.x <= high.x and low.y <= place.y <= high.y)
}

// This asks nothing about straddling, so it doesn't share a mistake in the rule for refining.
fn Model.expect_notes_on_coarse_segments(self, printed: Drawing) {
  var ends = Set<(Int, Place)>()
  for line in printed.lines {
    ends.extend([(line.level, line.from), (line.level, line.to)])
  }

  for cell in @cells() {
    is_coarse = (cell.triangles else []).any(
      triangle => sides(triangle).any(
        ((from, to)) => @is_long(from, to)
          and @job.levels.any(
            level => from.elevation < level <= to.elevation
              and ends.has((level, place_of_level(from, to, level)))
          )
      )
    )

    // A `no_data` note is about another cell, so it doesn't say why.
    expect not is_coarse
      or printed.notes.any(
        ((reason, low, high)) => reason != "no_data"
          and low.x <= cell.low.x
          and cell.high.x <= high.x
          and low.y <= cell.low.y
          and cell.high.y <= high.y
      )
  }
}

// Returns the GeoJSON, and the tiles that it was drawn from.
fn map_of(world: World, clip: Area? = none) -> (Text, List<Served>) {
  job = world.job()
  var archive = WorldArchive { world }, progress = Progress(job), text = ""
  with Archive, Store = edit archive { progress.fetch_rest() }
  finished = progress.finish()
  _ = geojson.write(finished, job.levels, clip, bytes => text.add(bytes.utf8_lossy()))

  requested = archive.served.filter(each => not each.is_from_store)
  expect archive.newly_saved == requested.filter(each => each.readings is not none)
  expect finished.request_count == requested.size
  expect finished.reused_count == archive.served.size - requested.size
  (text, archive.served)
}

fn check(world: World) -> Drawing {
  (text, served) = map_of(world)
  printed = read_drawing(text)

  var model = Model { job: world.job() }
  model.replay(world, served)
  model.draw()
  model.expect_notes_on_coarse_segments(printed)
  expect Set.of(printed.notes) == Set.of(model.drawing.notes)
  expect printed.notes.size == model.drawing.notes.size
  expect Set.of(printed.lines) == Set.of(model.drawing.lines)
  expect printed.lines.size == model.drawing.lines.size

  var balance = Map<(Int, Place), Int>()
  for line in printed.lines {
    balance.get_or_insert((line.level, line.from), 0) += 1
    balance.get_or_insert((line.level, line.to), 0) -= 1
  }

  for (_, place), loose_ends in balance { expect loose_ends == 0 or model.may_end_at(place) }

  printed
}

// Returns what --clip should leave of a map, in the same order.
fn Drawing.within(self, area: Area) -> Drawing {
  (west, south, east, north) =
    (area.west * 100, area.south * 100, area.east * 100, area.north * 100)
  Drawing {
    lines: @lines.filter(
      line => [line.from, line.to].all(end => west <= end.x <= east and south <= end.y <= north)
    ),
    notes: @notes.map(
      ((reason, low, high)) => (
        reason,
        Place { x: max(low.x, west), y: max(low.y, south) },
        Place { x: min(high.x, east), y: min(high.y, north) },
      )
    ),
  }
}

// Returns the whole map and the clipped one.
fn check_clipped(world: World) -> (Drawing, Drawing) {
  area = world.job().area
  whole = read_drawing(map_of(world).0)
  clipped = read_drawing(map_of(world, area).0)
  expect clipped == whole.within(area)

  // Clipping never flattens a note, which would hide it.
  for (_, low, high) in clipped.notes { expect low.x < high.x and low.y < high.y }

  (whole, clipped)
}

test "the requests, segments and notes are the model's, and contours join up" (world: World) {
  set_time_limit(120s)
  _ = check(world)
}

test "whichever tiles are saved, a run that gets all that it needs prints the same map" (
  drawn: World,
) {
  set_time_limit(120s)
  world = World { ..drawn, failures: :not_at_all, sea: :not_at_all, cap: none }
  expect map_of(world).0 == map_of(World { ..world, saved: :not_at_all }).0
}

// Drawn worlds lean toward small ones, so these make sure of deep refinement and every kind of
// note.
test "the same holds in large worlds" {
  set_time_limit(120s)
  var reasons = Set<Text>()
  for i, (gaps, failures) in [
    (Often.not_at_all, Often.not_at_all),
    (:rarely, :sometimes),
    (:sometimes, :not_at_all),
    (:rarely, :mostly),
  ] {
    for smallest in [5, 9] {
      world = World {
        seed: u16(4321 * i + smallest),
        smallest,
        long_edge: 1,
        width: 19,
        height: 17,
        gaps,
        failures,
        tiles_disagree: smallest == 5,
      }

      for (reason, _, _) in check(world).notes { reasons.add(reason) }
      capped = World { ..world, cap: 20, saved: if smallest == 5 { :mostly } else { :sometimes } }
      for (reason, _, _) in check(capped).notes { reasons.add(reason) }
      _ = check(World { ..world, sea: :mostly })
    }
  }

  expect reasons == Set.of([
    "smallest_size", "on_level", "no_data", "request_failed", "not_requested", "over_budget",
  ])
}

test "a clipped map is the part of the whole one that's in the area" (world: World) {
  set_time_limit(120s)
  _ = check_clipped(world)
}

test "the same holds where contours cross the north and east sides" {
  world = World {
    seed: 184,
    smallest: 12,
    long_edge: 1,
    width: 5,
    height: 4,
    gaps: :rarely,
    failures: :not_at_all,
    tiles_disagree: false,
    spare: (5, 7),
  }

  Area { east, north, .. } = world.job().area
  (whole, clipped) = check_clipped(world)
  expect whole.lines.any(line => line.from.x < east * 100 < line.to.x)
  expect whole.lines.any(line => line.to.y < north * 100 < line.from.y)
  expect not clipped.lines.is_empty() and clipped.notes != whole.notes
}
