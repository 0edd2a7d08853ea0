// A run's dealings with the archive, from taking its turn to ending it.
import io
import web
import ./archive { HttpArchive }
import ./job { Job }
import ./reports
import ./survey { Archive, Progress, Survey }
import ./turns { Turn }

// `turn` isn't held until the run comes to a tile to request, and `source` is none until it has the
// archive's limit.
pub type Visit { turn: Turn, source: HttpArchive? = none }

pub type Outcome = surveyed(Survey) | no_limit(reason: LogLine)

pub fn Visit.new() -> Visit { Visit { turn: Turn.not_held() } }

// Gets the job's tiles from the store, and else from the archive. Whatever the outcome, the run
// keeps any turn that it took until `end` is called.
pub fn Visit.gather_tiles(edit self, job: Job, site: web.Site) -> Outcome {
  // Each step is taken at most once.
  claim turns.wait_for_turn.calls.size <= 1
  claim archive.connect.calls.size <= 1 and Progress.fetch_rest.calls.size <= 1

  // The turn is only taken and used if there's a tile to request, and it lasts through every step.
  claim before turns.wait_for_turn(_) { has_tile_to_request() }
  claim before Turn.take_over_embargo(_) {
    has_tile_to_request() and turns.wait_for_turn returned _
  }

  claim before Turn.begin_requests(_) { has_tile_to_request() and turns.wait_for_turn returned _ }
  claim never uses Turn.end

  // A stopped run's mark is only read under the lock, since it's also there during another's turn.
  claim before turns.wait_out_stopped_run(_) { io.File.lock returned _ }

  // This is all that has to come before the first request, which is the one for the limit.
  claim before archive.connect(address, _) {
    has_tile_to_request()
      and turns.wait_for_turn(address) returned _
      and Turn.take_over_embargo returned _
      and Turn.begin_requests returned _
  }

  // Saved tiles come first, since a run with none to request leaves the archive alone.
  var progress = Progress(job)
  if progress.advance() is none { return :surveyed(progress.finish()) }

  // Any problem with the store is told now, since the wait may be long.
  reports.print()
  @turn = turns.wait_for_turn(site)

  // Another run may have saved the tiles while this one waited.
  if progress.advance() is none { return :surveyed(progress.finish()) }

  // The embargo is read first, so that it runs down during any wait for a stopped run.
  embargo = @turn.take_over_embargo()
  @turn.begin_requests()
  var source = archive.connect(site, embargo) catch e { return :no_limit("{e}") }

  with Archive = edit source { progress.fetch_rest() }
  @source = source
  :surveyed(progress.finish())
}

spec fn has_tile_to_request() -> Bool { last Progress.advance returned some(_) }

// Says whether `end` has to wait for a request that may still be on its way.
pub fn Visit.has_late_request(self) -> Bool {
  @source is some(source) and source.has_late_request()
}

// Waits until every request has had time to arrive, and then ends the turn.
pub fn Visit.end(edit self) {
  if @source is some(source) { source.finish() }
  @turn.end()
}
