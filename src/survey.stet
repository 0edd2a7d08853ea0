// Decides which tiles to ask for, and keeps track of where refinement had to stop.
import ./levels { Levels, is_on_level, straddles }
import ./terrain { Cell, Readings, Terrain }
import ./tiles { Area, Length, Tile }
import ./triangles { Point, Triangle, distance_squared }

pub port Archive {
  // Waits until the archive's limit allows a request, and then makes one. The tile is `unsent` if
  // no connection could be made, even after a while, and `not_found` if the archive says that it
  // has no such tile, as it may for the sea.
  fetch(tile: Tile) within forever -> delivered(Readings) | not_found | failed | unsent
}

// The tiles that this archive has delivered to any run. The store reports its own problems, and a
// tile that's damaged or couldn't be saved is `missing`.
pub port Store {
  load(tile: Tile) within forever -> saved(Readings) | missing
  save(tile: Tile, readings: Readings) within forever -> done
}

// After this many, the archive is taken to be down or to have shut us out, and is left alone. A
// tile that isn't found says nothing either way, so it neither adds to a row nor ends one.
const max_failures_in_a_row = 5

// What the user asked for. An edge is long if it's longer than `long_edge` metres.
pub data Job {
  area: Area,
  levels: Levels,
  smallest: Length,
  long_edge: Length,
  max_requests: u64? = none,
}

// `lacks_tile` says that the archive didn't deliver a tile that was needed.
pub table Reason | lacks_tile: Bool | explanation: Str {
  smallest_size  | false            | "Long edges still straddle a level at the smallest tile size."
  on_level       | false            | "Points lie exactly on a level, so contours may be coarse or missing. Try a level 1 cm off."
  no_data        | false            | "The archive has no elevation for some points, so contours may have gaps."
  request_failed | true             | "The request for this tile failed, so contours are coarse or missing."
  not_requested  | true             | "The archive kept failing, so this tile wasn't requested."
  over_budget    | true             | "The run's requests were used up, so this tile wasn't requested."
}

pub data Note { tile: Tile, reason: Reason }

pub data Survey { terrain: Terrain, notes: List<Note>, request_count: Int, reused_count: Int }

pub fn Survey.tiles_disagree(self) -> Bool { @terrain.disagreement > 0 }

// A survey that's under way. It starts with the coarse grid, and refines that a round at a time.
pub type Progress {
  pub readonly job: Job,
  terrain: Terrain,
  round: List<Tile>,
  next_in_round: Size = 0,
  handled: Set<Tile> = Set(),
  notes: List<Note> = [],
  request_count: Size = 0,
  reused_count: Size = 0,
  failures_in_a_row: Int = 0,
}
  claim @terrain.smallest == @job.smallest
  claim every tile in @round { tile.size >= @job.smallest }

pub fn Progress.new(job: Job) -> Progress {
  Progress {
    job,
    terrain: Terrain(job.area, job.smallest),
    round: job.area.coarse_tiles(job.smallest),
  }
}

// Goes as far as it can without the archive, and returns the tile that has to be requested next.
//
// Saved tiles are taken in the order that they'd be requested in, since that order shapes the map.
pub fn Progress.advance(edit self) -> Tile? {
  // The mesh gets each tile that's found in the store, as it was found, and no other.
  claim after Store.load(tile) returned :saved(_) { Terrain.add(tile: tile) called }
  claim before Terrain.add(_, tile, readings) {
    last Store.load(tile) returned :saved(kept) and kept == readings
  }

  // A saved tile never costs a run any of its cap, or makes it ask again once it has given up.
  claim @request_count == old @request_count
  claim if (old self).has_given_up() { @has_given_up() and result is none }

  // A tile that has been handled is never offered again.
  claim every tile in old @handled { @handled.has(tile) }
  claim if result is some(tile) { not @handled.has(tile) }

  while @next_tile() is some(tile) {
    if Store.load(tile) is :saved(readings) {
      @terrain.add(tile, readings)
      @reused_count += 1
      if not @has_given_up() { @failures_in_a_row = 0 }
    } else {
      reason = @reason_not_to_request() else return tile
      @notes.push(Note { tile, reason })
    }

    @handled.add(tile)
  }

  none
}

// Goes on until nothing more can be done.
pub fn Progress.fetch_rest(edit self) {
  // No tile is requested twice.
  claim before Archive.fetch(tile) { Archive.fetch(tile) never called }

  // No tile is below the smallest size.
  claim before Archive.fetch(tile) { tile.size >= (old @job).smallest }

  // A tile is only requested if the latest look in the store didn't find it.
  claim before Archive.fetch(tile) {
    last Store.load(tile) returned found and found is not :saved(_)
  }

  // Each tile that's delivered goes to the store before the next request, and nothing else does.
  claim before Archive.fetch(_) {
    after Archive.fetch(tile) returned :delivered(_) { Store.save(tile) returned _ }
  }

  claim after Archive.fetch(tile) returned :delivered(_) { Store.save(tile) returned _ }
  claim before Store.save(tile, readings) {
    last Archive.fetch(tile) returned :delivered(served) and served == readings
  }

  // No more requests are sent than the cap allows, whether they succeed or fail.
  claim before Archive.fetch(_) {
    if (old @job).max_requests is some(cap) {
      Archive.fetch.calls.count(call => call.result is not :unsent) < cap
    }
  }

  // Each tile that the archive fails to deliver gets a note.
  claim every Archive.fetch(tile) returned reply {
    reply is :delivered(_) or @notes.has(Note { tile, reason: :request_failed })
  }

  // The mesh only gets what the archive delivered or the store held, as the tile that it came for.
  claim before Terrain.add(_, tile, readings) {
    (last Archive.fetch(tile) returned :delivered(served) and served == readings)
      or (last Store.load(tile) returned :saved(kept) and kept == readings)
  }

  // Each tile that's delivered is added.
  claim after Archive.fetch(tile) returned reply {
    if reply is :delivered(_) { Terrain.add(tile: tile) called }
  }

  while @advance() is some(tile) {
    invariant every Archive.fetch(earlier) returned _ { @handled.has(earlier) }

    @handled.add(tile)
    fetched = Archive.fetch(tile)
    if fetched is not :unsent { @request_count += 1 }
    if fetched is :delivered(readings) {
      _ = Store.save(tile, readings)
      @terrain.add(tile, readings)
      @failures_in_a_row = 0
    } else {
      @notes.push(Note { tile, reason: :request_failed })
      if fetched is not :not_found { @failures_in_a_row += 1 }
    }
  }
}

// Call this once there's no tile left to request.
pub fn Progress.finish(take self) -> Survey {
  claim every note in (old self).notes { result.notes.has(note) }

  notes = @notes + notes_on(@terrain, @job)
  Survey { terrain: @terrain, notes, request_count: @request_count, reused_count: @reused_count }
}

fn Progress.has_given_up(self) -> Bool { @failures_in_a_row == max_failures_in_a_row }

fn Progress.reason_not_to_request(self) -> Reason? {
  if @has_given_up() { return :not_requested }
  if @job.max_requests is some(cap) and @request_count >= cap { return :over_budget }
  none
}

// Returns the first tile that's wanted and hasn't been handled.
fn Progress.next_tile(edit self) -> Tile? {
  while @round.get(@next_in_round) is some(tile) {
    if not @handled.has(tile) { return tile }
    @next_in_round += 1
    if @next_in_round == @round.size {
      wanted = tiles_to_refine(@terrain, @round, @job)
      if wanted.any(each => not @handled.has(each)) { (@round, @next_in_round) = (wanted, 0) }
    }
  }

  none
}

// An edge between two tiles belongs to a cell in each, so both are refined.
//
// This looks only near the last round's tiles. A narrow ridge or gully is found one tile at a time,
// so there can be as many rounds as tiles, and a pass over the whole mesh for each is too slow.
fn tiles_to_refine(terrain: Terrain, last_round: [Tile], job: Job) -> List<Tile> {
  claim every tile in result { tile.size >= terrain.smallest }
  claim every tile in result {
    any needs_detail(cell, _) returned _ {
      cell.denser == tile and has_long_straddling_edge(cell, job)
    }
  }

  var wanted = Set<Tile>()
  terrain.each_cell_near(last_round, cell => {
    if cell.denser is some(tile) and needs_detail(cell, job) { wanted.add(tile) }
  })

  wanted.keys()
}

fn notes_on(terrain: Terrain, job: Job) -> List<Note> {
  claim every reasons_for_notes(cell, _) returned reasons {
    every reason in reasons { result.has(Note { tile: cell.tile, reason }) }
  }

  var notes = Set<Note>()
  terrain.each_cell(cell => {
    for reason in reasons_for_notes(cell, job) { notes.add(Note { tile: cell.tile, reason }) }
  })

  notes.keys()
}

fn reasons_for_notes(cell: Cell, job: Job) -> List<Reason> {
  claim result.has(:no_data) == (cell.triangles is none)
  claim result.has(:smallest_size) == (cell.denser is none and has_long_straddling_edge(cell, job))
  claim result.has(:on_level)
    == has_edge(cell, (from, to) => is_long_and_leaves_level(from, to, job))

  // A cell in which a segment ends on a long edge is either refined or given a note.
  claim if has_edge(cell, (from, to) => is_long_and_brackets(from, to, job)) {
    not result.is_empty() or (cell.denser is not none and has_long_straddling_edge(cell, job))
  }

  if cell.triangles is none { return [:no_data] }

  var reasons = List<Reason>()
  if cell.denser is none and needs_detail(cell, job) { reasons.push(:smallest_size) }
  if has_coarse_edge_from_level(cell, job) { reasons.push(:on_level) }
  reasons
}

spec fn has_edge(cell: Cell, is_wanted: fn(Point, Point) -> Bool) -> Bool {
  triangles = cell.triangles else return false
  any triangle in triangles {
    Triangle { a, b, c } = triangle
    is_wanted(a, b) or is_wanted(b, c) or is_wanted(c, a)
  }
}

spec fn is_long(from: Point, to: Point, job: Job) -> Bool {
  (east, north) = (to.place.x - from.place.x, to.place.y - from.place.y)
  east * east + north * north > 10_000 * job.long_edge * job.long_edge
}

// This is the test that drawing uses: a segment only ends on an edge that brackets its level.
spec fn is_long_and_brackets(from: Point, to: Point, job: Job) -> Bool {
  (low, high) = (min(from.elevation, to.elevation), max(from.elevation, to.elevation))
  is_long(from, to, job) and any level in job.levels { low < level <= high }
}

spec fn is_long_and_straddles(from: Point, to: Point, job: Job) -> Bool {
  (low, high) = (min(from.elevation, to.elevation), max(from.elevation, to.elevation))
  is_long(from, to, job) and any level in job.levels { low < level < high }
}

spec fn is_long_and_leaves_level(from: Point, to: Point, job: Job) -> Bool {
  is_long(from, to, job)
    and from.elevation != to.elevation
    and (job.levels.has(from.elevation) or job.levels.has(to.elevation))
}

spec fn has_long_straddling_edge(cell: Cell, job: Job) -> Bool {
  has_edge(cell, (from, to) => is_long_and_straddles(from, to, job))
}

fn needs_detail(cell: Cell, job: Job) -> Bool {
  claim result == has_long_straddling_edge(cell, job)

  triangles = cell.triangles else return false
  triangles.any(triangle => {
    Triangle { a, b, c } = triangle
    is_too_coarse(a, b, job) or is_too_coarse(b, c, job) or is_too_coarse(c, a, job)
  })
}

fn is_too_coarse(from: Point, to: Point, job: Job) -> Bool {
  claim result == is_long_and_straddles(from, to, job)

  are_far_apart(from, to, job) and straddles(from.elevation, to.elevation, job.levels)
}

// An edge doesn't straddle a level that one of its ends is on, so that level never gets it refined.
fn has_coarse_edge_from_level(cell: Cell, job: Job) -> Bool {
  triangles = cell.triangles else return false
  triangles.any(triangle => {
    Triangle { a, b, c } = triangle
    is_coarse_from_level(a, b, job)
      or is_coarse_from_level(b, c, job)
      or is_coarse_from_level(c, a, job)
  })
}

fn is_coarse_from_level(from: Point, to: Point, job: Job) -> Bool {
  claim result == is_long_and_leaves_level(from, to, job)

  from.elevation != to.elevation
    and are_far_apart(from, to, job)
    and (is_on_level(from.elevation, job.levels) or is_on_level(to.elevation, job.levels))
}

fn are_far_apart(from: Point, to: Point, job: Job) -> Bool {
  longest = i128(job.long_edge * 100)
  distance_squared(from.place, to.place) > longest * longest
}
