// A survey's progress: which tile comes next, where it comes from, and when to stop asking.
import ./cells { notes_on, tiles_to_refine }
import ./job { Job }
import ./notes { Note, Reason }
import ./terrain { Readings, Terrain }
import ./tiles { Tile }

pub port Archive {
  // Waits until the archive's limit allows a request, and then makes one. The tile is `unsent` if
  // no connection could be made, even after a while, and `not_found` if the archive says that it
  // has no such tile, as it may for the sea.
  fetch(tile: Tile) within forever -> delivered(Readings) | not_found | failed | unsent
}

// The tiles that this archive has delivered to any run. The store reports its own problems, and a
// tile that's damaged or couldn't be saved is `missing`.
pub port Store {
  load(tile: Tile) within forever -> saved(Readings) | missing
  save(tile: Tile, readings: Readings) within forever -> done
}

// After this many, the archive is taken to be down or to have shut us out, and is left alone. A
// tile that isn't found says nothing either way, so it neither adds to a row nor ends one.
const max_failures_in_a_row = 5

pub data Survey { terrain: Terrain, notes: List<Note>, request_count: Int, reused_count: Int }

pub fn Survey.tiles_disagree(self) -> Bool { @terrain.disagreement > 0 }

// A survey that's under way. It starts with the coarse grid, and refines that a round at a time.
pub type Progress {
  pub readonly job: Job,
  terrain: Terrain,
  round: List<Tile>,
  next_in_round: Size = 0,
  handled: Set<Tile> = Set(),
  notes: List<Note> = [],
  request_count: Size = 0,
  reused_count: Size = 0,
  failures_in_a_row: Int = 0,
}
  claim @terrain.smallest == @job.smallest
  claim every tile in @round { tile.size >= @job.smallest }

pub fn Progress.new(job: Job) -> Progress {
  Progress {
    job,
    terrain: Terrain(job.area, job.smallest),
    round: job.area.coarse_tiles(job.smallest),
  }
}

// Goes as far as it can without the archive, and returns the tile that has to be requested next.
//
// Saved tiles are taken in the order that they'd be requested in, since that order shapes the map.
pub fn Progress.advance(edit self) -> Tile? {
  // The mesh gets each tile that's found in the store, as it was found, and no other.
  claim after Store.load(tile) returned :saved(_) { Terrain.add(tile: tile) called }
  claim before Terrain.add(_, tile, readings) {
    last Store.load(tile) returned :saved(kept) and kept == readings
  }

  // A saved tile never costs a run any of its cap, or makes it ask again once it has given up.
  claim @request_count == old @request_count
  claim if (old self).has_given_up() { @has_given_up() and result is none }

  // A tile that has been handled is never offered again.
  claim every tile in old @handled { @handled.has(tile) }
  claim if result is some(tile) { not @handled.has(tile) }

  while @next_tile() is some(tile) {
    if Store.load(tile) is :saved(readings) {
      @terrain.add(tile, readings)
      @reused_count += 1
      if not @has_given_up() { @failures_in_a_row = 0 }
    } else {
      reason = @reason_not_to_request() else return tile
      @notes.push(Note { tile, reason })
    }

    @handled.add(tile)
  }

  none
}

// Goes on until nothing more can be done.
pub fn Progress.fetch_rest(edit self) {
  // No tile is requested twice.
  claim before Archive.fetch(tile) { Archive.fetch(tile) never called }

  // No tile is below the smallest size.
  claim before Archive.fetch(tile) { tile.size >= (old @job).smallest }

  // A tile is only requested if the latest look in the store didn't find it.
  claim before Archive.fetch(tile) {
    last Store.load(tile) returned found and found is not :saved(_)
  }

  // Each tile that's delivered goes to the store before the next request, and nothing else does.
  claim before Archive.fetch(_) {
    after Archive.fetch(tile) returned :delivered(_) { Store.save(tile) returned _ }
  }

  claim after Archive.fetch(tile) returned :delivered(_) { Store.save(tile) returned _ }
  claim before Store.save(tile, readings) {
    last Archive.fetch(tile) returned :delivered(served) and served == readings
  }

  // No more requests are sent than the cap allows, whether they succeed or fail.
  claim before Archive.fetch(_) {
    if (old @job).max_requests is some(cap) {
      Archive.fetch.calls.count(call => call.result is not :unsent) < cap
    }
  }

  // Each tile that the archive fails to deliver gets a note.
  claim every Archive.fetch(tile) returned reply {
    reply is :delivered(_) or @notes.has(Note { tile, reason: :request_failed })
  }

  // The mesh only gets what the archive delivered or the store held, as the tile that it came for.
  claim before Terrain.add(_, tile, readings) {
    (last Archive.fetch(tile) returned :delivered(served) and served == readings)
      or (last Store.load(tile) returned :saved(kept) and kept == readings)
  }

  // Each tile that's delivered is added.
  claim after Archive.fetch(tile) returned reply {
    if reply is :delivered(_) { Terrain.add(tile: tile) called }
  }

  while @advance() is some(tile) {
    invariant every Archive.fetch(earlier) returned _ { @handled.has(earlier) }

    @handled.add(tile)
    fetched = Archive.fetch(tile)
    if fetched is not :unsent { @request_count += 1 }
    if fetched is :delivered(readings) {
      _ = Store.save(tile, readings)
      @terrain.add(tile, readings)
      @failures_in_a_row = 0
    } else {
      @notes.push(Note { tile, reason: :request_failed })
      if fetched is not :not_found { @failures_in_a_row += 1 }
    }
  }
}

// Call this once there's no tile left to request.
pub fn Progress.finish(take self) -> Survey {
  claim every note in (old self).notes { result.notes.has(note) }

  notes = @notes + notes_on(@terrain, @job)
  Survey { terrain: @terrain, notes, request_count: @request_count, reused_count: @reused_count }
}

fn Progress.has_given_up(self) -> Bool { @failures_in_a_row == max_failures_in_a_row }

fn Progress.reason_not_to_request(self) -> Reason? {
  if @has_given_up() { return :not_requested }
  if @job.max_requests is some(cap) and @request_count >= cap { return :over_budget }
  none
}

// Returns the first tile that's wanted and hasn't been handled.
fn Progress.next_tile(edit self) -> Tile? {
  while @round.get(@next_in_round) is some(tile) {
    if not @handled.has(tile) { return tile }
    @next_in_round += 1
    if @next_in_round == @round.size {
      wanted = tiles_to_refine(@terrain, @round, @job)
      if wanted.any(each => not @handled.has(each)) { (@round, @next_in_round) = (wanted, 0) }
    }
  }

  none
}
