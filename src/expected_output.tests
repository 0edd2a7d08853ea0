// Helpers that spell out what a run should print. They share nothing with the code that prints it.

// `reused` is none for a run with no store. The other defaults are the slope job's.
pub fn summary(requests: Int, reused: Int? = none, segments: Int = 320, notes: Int = 0) -> Text {
  reuse = if reused is some(count) { ", reused: {count}" } else { "" }
  "contours: requests: {requests}{reuse}, segments: {segments}, notes: {notes}\n"
}

pub fn map_of(features: [Text]) -> Text {
  `{"type":"FeatureCollection","features":[` + "\n{features.join(",\n")}\n]\}\n"
}

pub fn segment(level: Int, ends: Str) -> Text {
  `{"type":"Feature","properties":{"level_cm":`
    + "{level}"
    + `},"geometry":{"type":"LineString","coordinates":`
    + "{ends}\}\}"
}

pub table NoteReason | words: Str {
  smallest_size      | "Long edges still straddle a level at the smallest tile size."
  on_level           | "Points lie exactly on a level, so contours may be coarse or missing. Try a level 1 cm off."
  no_data            | "The archive has no elevation for some points, so contours may have gaps."
  over_budget        | "The run's requests were used up, so this tile wasn't requested."
}

// West, south, east and north, in metres.
pub type Sides = (Int, Int, Int, Int)

pub fn note(reason: NoteReason, sides: Sides) -> Text {
  (west, south, east, north) = sides
  ring = [(west, south), (east, south), (east, north), (west, north), (west, south)]
  `{"type":"Feature","properties":{"reason":"`
    + reason.name
    + `","note":"`
    + reason.words
    + `"},"geometry":{"type":"Polygon","coordinates":[[`
    + ring.map(((x, y)) => "[{x}.00,{y}.00]").join(",")
    + "]]\}\}"
}
