// What each cell of the mesh calls for: a finer tile, some notes or nothing.
import ./job { Job }
import ./levels { Elevation, is_on_level, straddles }
import ./notes { Note, Reason }
import ./terrain { Cell, Terrain }
import ./tiles { Tile }
import ./triangles { Point, Triangle, distance_squared }

// An edge between two tiles belongs to a cell in each, so both are refined.
//
// This looks only near the last round's tiles. A narrow ridge or gully is found one tile at a time,
// so there can be as many rounds as tiles, and a pass over the whole mesh for each is too slow.
pub fn tiles_to_refine(terrain: Terrain, last_round: [Tile], job: Job) -> List<Tile> {
  claim every tile in result { tile.size >= terrain.smallest }
  claim every tile in result {
    any needs_detail(cell, _) returned _ {
      cell.denser == tile and has_long_straddling_edge(cell, job)
    }
  }

  var wanted = Set<Tile>()
  terrain.each_cell_near(last_round, cell => {
    if cell.denser is some(tile) and needs_detail(cell, job) { wanted.add(tile) }
  })

  wanted.keys()
}

pub fn notes_on(terrain: Terrain, job: Job) -> List<Note> {
  claim every reasons_for_notes(cell, _) returned reasons {
    every reason in reasons { result.has(Note { tile: cell.tile, reason }) }
  }

  var notes = Set<Note>()
  terrain.each_cell(cell => {
    for reason in reasons_for_notes(cell, job) { notes.add(Note { tile: cell.tile, reason }) }
  })

  notes.keys()
}

fn reasons_for_notes(cell: Cell, job: Job) -> List<Reason> {
  claim result.has(:no_data) == (cell.triangles is none)
  claim result.has(:smallest_size) == (cell.denser is none and has_long_straddling_edge(cell, job))
  claim result.has(:on_level)
    == has_edge(cell, (from, to) => is_long_and_leaves_level(from, to, job))

  // A cell in which a segment ends on a long edge is either refined or given a note.
  claim if has_edge(cell, (from, to) => is_long_and_brackets(from, to, job)) {
    not result.is_empty() or (cell.denser is not none and has_long_straddling_edge(cell, job))
  }

  if cell.triangles is none { return [:no_data] }

  var reasons = List<Reason>()
  if cell.denser is none and needs_detail(cell, job) { reasons.push(:smallest_size) }
  if needs_on_level_note(cell, job) { reasons.push(:on_level) }
  reasons
}

fn needs_detail(cell: Cell, job: Job) -> Bool {
  claim result == has_long_straddling_edge(cell, job)

  any_long_sloping_edge(cell, job, (from, to) => straddles(from, to, job.levels))
}

// An edge doesn't straddle a level that one of its ends is on, so that level never gets it refined.
fn needs_on_level_note(cell: Cell, job: Job) -> Bool {
  claim result == has_edge(cell, (from, to) => is_long_and_leaves_level(from, to, job))

  any_long_sloping_edge(
    cell,
    job,
    (from, to) => is_on_level(from, job.levels) or is_on_level(to, job.levels),
  )
}

// Says whether the cell has a long edge whose two elevations differ, and pass the test.
fn any_long_sloping_edge(cell: Cell, job: Job, passes: fn(Elevation, Elevation) -> Bool) -> Bool {
  triangles = cell.triangles else return false
  triangles.any(triangle => {
    Triangle { a, b, c } = triangle
    (is_long_sloping_edge(a, b, job) and passes(a.elevation, b.elevation))
      or (is_long_sloping_edge(b, c, job) and passes(b.elevation, c.elevation))
      or (is_long_sloping_edge(c, a, job) and passes(c.elevation, a.elevation))
  })
}

fn is_long_sloping_edge(from: Point, to: Point, job: Job) -> Bool {
  claim result == (is_long(from, to, job) and from.elevation != to.elevation)

  if from.elevation == to.elevation { return false }
  longest = i128(job.long_edge * 100)
  distance_squared(from.place, to.place) > longest * longest
}

// The rest of this file is the terms that the claims use. They share no code with what they check.

spec fn has_edge(cell: Cell, is_wanted: fn(Point, Point) -> Bool) -> Bool {
  triangles = cell.triangles else return false
  any triangle in triangles {
    Triangle { a, b, c } = triangle
    is_wanted(a, b) or is_wanted(b, c) or is_wanted(c, a)
  }
}

spec fn is_long(from: Point, to: Point, job: Job) -> Bool {
  (east, north) = (to.place.x - from.place.x, to.place.y - from.place.y)
  east * east + north * north > 10_000 * job.long_edge * job.long_edge
}

// This is the test that drawing uses: a segment only ends on an edge that brackets its level.
spec fn is_long_and_brackets(from: Point, to: Point, job: Job) -> Bool {
  (low, high) = (min(from.elevation, to.elevation), max(from.elevation, to.elevation))
  is_long(from, to, job) and any level in job.levels { low < level <= high }
}

spec fn is_long_and_straddles(from: Point, to: Point, job: Job) -> Bool {
  (low, high) = (min(from.elevation, to.elevation), max(from.elevation, to.elevation))
  is_long(from, to, job) and any level in job.levels { low < level < high }
}

spec fn is_long_and_leaves_level(from: Point, to: Point, job: Job) -> Bool {
  is_long(from, to, job)
    and from.elevation != to.elevation
    and (job.levels.has(from.elevation) or job.levels.has(to.elevation))
}

spec fn has_long_straddling_edge(cell: Cell, job: Job) -> Bool {
  has_edge(cell, (from, to) => is_long_and_straddles(from, to, job))
}
