// contours --archive URL --area WEST SOUTH EAST NORTH --smallest-tile METRES LEVEL_CM...
//
// Fetches elevations from a survey archive, and prints contour segments as GeoJSON.
import big
import cli
import client
import io
import settings
import tasks
import web
import ./archive
import ./geojson
import ./job { Job }
import ./levels { Elevation, sorted_levels }
import ./output { Output, Written }
import ./reports
import ./store
import ./survey { Archive, Progress, Store, Survey }
import ./tiles { Area, Length, Metres }
import ./turns { Turn }
import ./visit { Visit }

// Prints contours as GeoJSON, fetching dense points from a survey archive only where they're
// needed.
data Options {
  archive: cli.Setting,    // the archive's address
  area: Bounds,            // west, south, east and north, in the archive's metres
  smallest_tile: Length,   // never ask for a tile with a shorter side than this
  long_edge: Length = 10,  // refine where an edge longer than this straddles a level
  store: cli.File?,        // keep tiles in this folder, and don't request those that it has
  max_requests: big.Nat?,  // send at most this many requests for tiles
  clip: Bool,              // trim notes to the area, and leave out segments that pass its sides
  levels: WantedLevels,    // the contour levels, in centimetres
}

Options is cli.Cli {
  archive as "--archive URL"
  area as "--area W S E N"
  smallest_tile as "--smallest-tile METRES"
  long_edge as "--long-edge METRES"
  store as "--store FOLDER"
  max_requests as "--max-requests N"
  levels as "LEVEL_CM"
}

type Bounds = (Metres, Metres, Metres, Metres)
  where it.0 < it.2 and it.1 < it.3, "needs west less than east, and south less than north"

type WantedLevels = List<Elevation> where it.size > 0

fn Options.job(self) -> Job {
  (west, south, east, north) = @area
  Job {
    area: Area { west, south, east, north },
    levels: sorted_levels(@levels),
    smallest: @smallest_tile,
    long_edge: @long_edge,
    max_requests: @max_requests?.to_u64(),  // A larger cap could never be reached.
  }
}

fn Options.output(self, job: Job) -> Output {
  clip: Area? = if @clip { job.area } else { none }
  Output { levels: job.levels, clip, has_store: @store is not none }
}

const exit_no_map = 1
const exit_tiles_missing = 3

fn main() -> u8 {
  // However a run goes, it waits for its last request and ends its turn before it exits.
  claim after Progress.fetch_rest(_) returned _ { archive.HttpArchive.finish called }
  claim after turns.wait_for_turn(_) returned _ { Turn.end called }

  options = cli.read<Options>("contours") catch e { return cli.report(e) }
  url = settings.parse_url(options.archive.setting())
    else return cli.report(cli.invalid("contours", "--archive has to be an http or https URL"))
  site = web.site(url) catch e { return cli.report(cli.invalid("contours", "--archive: {e}")) }

  job = options.job()
  var folder = store.open(options.store?.path(), site) catch e {
    return io.report(
      exit_no_map,
      "contours: can't keep tiles in {options.store?.text() else ""}: {e}",
    )
  }

  // The pool is quiet because each failure is reported where it's known which tile it was.
  with Http = client.new_pool(quiet: true), Store = edit folder {
    run_job(job, site, options.output(job))
  }
}

// Gathers the tiles, ends the turn and then prints, so that a slow reader can't hold up other runs.
// Returns the exit code.
fn run_job(job: Job, site: web.Site, output: Output) -> u8 {
  var visit = Visit()
  outcome = visit.gather_tiles(job, site)

  // The end of the turn may have to wait for a late request. Standard output doesn't block other
  // tasks, so the map can go out meanwhile, unless a warning has to come first.
  has_to_wait = visit.has_late_request()
  (_, written_early) = tasks.all(
    () => visit.end(),
    () => match outcome {
      :surveyed(finished) if has_to_wait and not finished.tiles_disagree() =>
        some(output.write_map(finished))
      else => none
    },
  )

  // The turn is over, so it's safe to use standard error, starting with what was kept back.
  reports.print()
  finished = match outcome {
    :surveyed(survey) => survey
    :no_limit(why) =>
      return io.report(exit_no_map, "contours: can't get the archive's limit: {why}")
  }

  if finished.tiles_disagree() { output.warn_of_disagreement(finished.terrain.disagreement) }
  written = written_early else output.write_map(finished)
  conclude(finished, written, output)
}

// Prints the run's last line, and returns its exit code.
fn conclude(finished: Survey, written: Written, output: Output) -> u8 {
  match written {
    :incomplete(e) => io.report(exit_no_map, "contours: the output is incomplete: {e}")
    :whole(segment_count) => {
      output.summarize(finished, segment_count)
      if finished.notes.any(note => note.reason.lacks_tile) { exit_tiles_missing } else { 0 }
    }
  }
}

// The rest of this file is what's proved of a whole run.

// Tiles are gathered once, and nothing else takes those steps. So what's proved of that call, of
// its one survey and of that survey's pace holds for the whole run.
claim before Visit.gather_tiles(_, _, _) { Visit.gather_tiles never called }
claim never uses turns.wait_for_turn except [Visit.gather_tiles]
claim never uses turns.wait_out_stopped_run except [Visit.gather_tiles]
claim never uses Turn.take_over_embargo except [Visit.gather_tiles]
claim never uses Turn.begin_requests except [Visit.gather_tiles]
claim never uses archive.connect except [Visit.gather_tiles]
claim never uses Progress.fetch_rest except [Visit.gather_tiles]
claim never uses web.Http except [archive.connect, archive.HttpArchive.fetch]
claim never uses Archive except [Progress.fetch_rest]
claim never uses Store.save except [Progress.fetch_rest]

// The turn lasts until the tiles have been gathered and every request has arrived.
claim before Turn.end(_) {
  Visit.gather_tiles returned _
    and (Progress.fetch_rest never called or archive.HttpArchive.finish returned _)
}

// Standard error blocks the whole run while nobody is reading it. So once every tile has been dealt
// with, nothing is written there until the turn has ended.
claim never uses Stderr except [cli.read, cli.report]

claim before Log.line(_) {
  if Progress.fetch_rest returned _
      or (turns.wait_for_turn returned _ and last Progress.advance returned none) {
    Turn.end returned _
  }
}

// If the reader has gone, other ways of printing end the program, and skip the wait before exiting.
claim never uses Stdout except [io.write_stdout, cli.read, cli.report]

// The survey gets the job that it would get without --clip.
claim before Progress.new(job) {
  last cli.read<Options> returned given and job == Options { ..given, clip: false }.job()
}

// The map is clipped exactly when that's asked for, and to the area on the command line.
claim before geojson.write(_, _, clip, _) {
  last cli.read<Options> returned given and match clip {
    some(area) => given.clip and given.area == (area.west, area.south, area.east, area.north)
    none => not given.clip
  }
}

// No part of a map whose tiles disagree is printed until there's been a warning.
claim before geojson.write(drawn, _, _, _) {
  drawn.terrain.disagreement == 0
    or Output.warn_of_disagreement(centimetres: drawn.terrain.disagreement) returned _
}
