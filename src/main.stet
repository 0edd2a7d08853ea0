// contours --archive URL --area WEST SOUTH EAST NORTH --smallest-tile METRES LEVEL_CM...
//
// Fetches elevations from a survey archive, and prints contour segments as GeoJSON.
import big
import cli
import client
import io
import settings
import tasks
import web
import ./archive
import ./geojson
import ./levels { Elevation, sorted_levels }
import ./output { Output, Written }
import ./reports
import ./store
import ./survey { Archive, Job, Progress, Store, Survey }
import ./tiles { Area, Length, Metres }
import ./turns { Turn }

// Prints contours as GeoJSON, fetching dense points from a survey archive only where they're
// needed.
data Options {
  archive: cli.Setting,    // the archive's address
  area: Bounds,            // west, south, east and north, in the archive's metres
  smallest_tile: Length,   // never ask for a tile with a shorter side than this
  long_edge: Length = 10,  // refine where an edge longer than this straddles a level
  store: cli.File?,        // keep tiles in this folder, and don't request those that it has
  max_requests: big.Nat?,  // send at most this many requests for tiles
  clip: Bool,              // trim notes to the area, and leave out segments that pass its sides
  levels: WantedLevels,    // the contour levels, in centimetres
}

Options is cli.Cli {
  archive as "--archive URL"
  area as "--area W S E N"
  smallest_tile as "--smallest-tile METRES"
  long_edge as "--long-edge METRES"
  store as "--store FOLDER"
  max_requests as "--max-requests N"
  levels as "LEVEL_CM"
}

type Bounds = (Metres, Metres, Metres, Metres)
  where it.0 < it.2 and it.1 < it.3, "needs west less than east, and south less than north"

type WantedLevels = List<Elevation> where it.size > 0

fn Options.job(self) -> Job {
  (west, south, east, north) = @area
  Job {
    area: Area { west, south, east, north },
    levels: sorted_levels(@levels),
    smallest: @smallest_tile,
    long_edge: @long_edge,
    max_requests: @max_requests?.to_u64(),  // A larger cap could never be reached.
  }
}

fn Options.output(self, job: Job) -> Output {
  clip: Area? = if @clip { job.area } else { none }
  Output { levels: job.levels, clip, has_store: @store is not none }
}

const exit_no_map = 1
const exit_tiles_missing = 3

// The limit is asked for once, and every other request is a fetch by the one survey. So what's
// proved of a survey and of its pace holds for the whole run.
claim never uses web.Http except [archive.connect, archive.HttpArchive.fetch]
claim never uses Archive except [Progress.fetch_rest]
claim never uses Store.save except [Progress.fetch_rest]

// If the reader has gone, other ways of printing end the program, and skip the wait before exiting.
claim never uses Stdout except [io.write_stdout, cli.read, cli.report]

fn main() -> u8 {
  claim archive.connect.calls.size <= 1 and Progress.fetch_rest.calls.size <= 1

  // However the survey and the printing go, the run waits for its last request before it exits.
  claim after Progress.fetch_rest(_) returned _ { archive.HttpArchive.finish called }

  // A run with no tile to request doesn't wait for a turn or a stopped run, or ask for the limit.
  claim before turns.wait_for_turn(_) { last Progress.advance returned some(_) }
  claim before Turn.begin_requests(_) { last Progress.advance returned some(_) }
  claim before Turn.embargo(_) { last Progress.advance returned some(_) }
  claim before archive.connect(_, _) { last Progress.advance returned some(_) }

  // Nothing is sent before the run's turn or after it. The turn lasts until every request has
  // arrived, and it's ended however the run goes.
  claim turns.wait_for_turn.calls.size <= 1
  claim before archive.connect(address, _) { turns.wait_for_turn(address) returned _ }
  claim before Turn.begin_requests(_) { turns.wait_for_turn returned _ }
  claim before archive.connect(_, _) { Turn.begin_requests returned _ and Turn.end never called }
  claim before Progress.fetch_rest(_) { Turn.end never called }
  claim before Turn.end(_) {
    Progress.fetch_rest never called or archive.HttpArchive.finish returned _
  }

  claim after turns.wait_for_turn(_) returned _ { Turn.end called }

  // Standard error blocks the whole run while nobody is reading it. So once every tile has been
  // dealt with, nothing is written there until the turn has ended.
  claim before Log.line(_) {
    if Progress.fetch_rest returned _
        or (turns.wait_for_turn returned _ and last Progress.advance returned none) {
      Turn.end returned _
    }
  }

  claim never uses Stderr except [cli.read, cli.report]

  // An earlier run's Retry-After is looked for in each turn that has requests.
  claim before Turn.embargo(_) { turns.wait_for_turn returned _ and Turn.end never called }
  claim before archive.connect(_, _) { Turn.embargo returned _ }

  // A stopped run's mark is only read under the lock, since it's also there during another's turn.
  claim before turns.wait_out_stopped_run(_) { io.File.lock returned _ }

  // The survey gets the job that it would get without --clip.
  claim before Progress.new(job) {
    last cli.read<Options> returned given and job == Options { ..given, clip: false }.job()
  }

  // The map is clipped exactly when that's asked for, and to the area on the command line.
  claim before geojson.write(_, _, clip, _) {
    last cli.read<Options> returned given and match clip {
      some(area) => given.clip and given.area == (area.west, area.south, area.east, area.north)
      none => not given.clip
    }
  }

  // No part of a map whose tiles disagree is printed until there's been a warning.
  claim before geojson.write(drawn, _, _, _) {
    drawn.terrain.disagreement == 0
      or Output.warn_of_disagreement(centimetres: drawn.terrain.disagreement) returned _
  }

  options = cli.read<Options>("contours") catch e { return cli.report(e) }
  url = settings.parse_url(options.archive.setting())
    else return cli.report(cli.invalid("contours", "--archive has to be an http or https URL"))
  site = web.site(url) catch e { return cli.report(cli.invalid("contours", "--archive: {e}")) }

  job = options.job()
  var folder = store.open(options.store?.path(), site) catch e {
    return io.report(
      exit_no_map,
      "contours: can't keep tiles in {options.store?.text() else ""}: {e}",
    )
  }

  output = options.output(job)

  // The pool is quiet because each failure is reported where it's known which tile it was.
  with Http = client.new_pool(quiet: true), Store = edit folder {
    var progress = Progress(job)
    if progress.advance() is none { return print_map(progress.finish(), output) }

    reports.print()
    var turn = turns.wait_for_turn(site)

    // Another run may have saved the tiles while this one waited.
    if progress.advance() is none {
      turn.end()
      return print_map(progress.finish(), output)
    }

    // The embargo is read first, so that it runs down during any wait for a stopped run.
    embargo = turn.embargo()
    turn.begin_requests()
    var source = archive.connect(site, embargo) catch e {
      turn.end()
      reports.print()
      return io.report(exit_no_map, "contours: can't get the archive's limit: {e}")
    }

    with Archive = edit source { progress.fetch_rest() }
    finished = progress.finish()

    // Standard output doesn't block other tasks, so the map can go out while the turn waits for a
    // late request. One that needs a warning can't.
    if source.has_late_request() and finished.terrain.disagreement == 0 {
      (_, written) = tasks.all(
        () => {
          source.finish()
          turn.end()
        },
        () => output.write_map(finished),
      )

      return conclude(finished, written, output)
    }

    source.finish()
    turn.end()
    print_map(finished, output)
  }
}

fn print_map(finished: Survey, output: Output) -> u8 {
  reports.print()
  disagreement = finished.terrain.disagreement
  if disagreement > 0 { output.warn_of_disagreement(disagreement) }
  conclude(finished, output.write_map(finished), output)
}

// Prints the run's last line, and returns its exit code.
fn conclude(finished: Survey, written: Written, output: Output) -> u8 {
  reports.print()
  match written {
    :incomplete(e) => io.report(exit_no_map, "contours: the output is incomplete: {e}")
    :whole(segment_count) => {
      output.summarize(finished, segment_count)
      if finished.notes.any(note => note.reason.lacks_tile) { exit_tiles_missing } else { 0 }
    }
  }
}
