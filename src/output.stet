// What a run prints of its survey: the map, any warning that tiles disagree, and the summary.
import io
import ./geojson
import ./levels { Levels }
import ./survey { Survey }
import ./tiles { Area }

const bytes_per_write = 64 * 1024

// The options that shape what's printed. `clip` is the area to trim the map to, if any.
pub data Output { levels: Levels, clip: Area?, has_store: Bool }

pub type Written = whole(segment_count: Int) | incomplete(io.Error)

pub fn Output.write_map(self, finished: Survey) -> Written {
  var unwritten = List<u8>()
  segment_count = geojson.write(finished, @levels, @clip, piece => {
    unwritten.extend(piece)
    if unwritten.size >= bytes_per_write {
      io.write_stdout(unwritten)
      unwritten.clear()
    }
  }) catch e {
    return :incomplete(e)
  }

  io.write_stdout(unwritten) catch e { return :incomplete(e) }
  :whole(segment_count)
}

pub fn Output.warn_of_disagreement(self, centimetres: Int) {
  claim Log.line called

  advice: LogLine = if @has_store { "; the store may hold an older survey" } else { "" }
  Log.line("contours: tiles disagree by up to {centimetres} cm, so contours may be false{advice}")
}

pub fn Output.summarize(self, finished: Survey, segment_count: Int) {
  reused: LogLine = if @has_store { ", reused: {finished.reused_count}" } else { "" }
  Log.line(
    "contours: requests: {finished.request_count}{reused}, segments: {segment_count}, notes: {finished.notes.size}"
  )
}
