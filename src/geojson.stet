// Writes a survey as a GeoJSON FeatureCollection, with one feature on each line.
import json { Json }
import ./contours { Segment, ends_on_bracketing_edges, segments_in }
import ./levels { Levels }
import ./survey { Note, Survey }
import ./tiles { Place, cells_per_side }
import ./triangles { Triangle }

// Adds the contour segments and then the notes, and returns the number of segments.
pub fn write<E>(survey: Survey, levels: Levels, add: fn([u8]) fails E) -> Int {
  // Each segment that's written is for a wanted level, and ends between points that were surveyed.
  claim before segment_feature(segment) {
    levels.has(segment.level) and any triangle: Triangle {
      survey.terrain.has_corners_of(triangle) and ends_on_bracketing_edges(segment, triangle)
    }
  }

  add(`{"type":"FeatureCollection","features":[`)

  var separator = "\n", segment_count = 0
  survey.terrain.each_cell(cell => {
    for triangle in cell.triangles else [] {
      for segment in segments_in(triangle, levels) {
        if segment.from == segment.to { continue }
        add(separator + segment_feature(segment))
        separator = ",\n"
        segment_count += 1
      }
    }
  })

  for note in survey.notes {
    add(separator + note_feature(note))
    separator = ",\n"
  }

  add("\n]\}\n")
  segment_count
}

type Metres = Decimal(2)
type Position = (Metres, Metres)

data Line { coordinates: List<Position> }
data Rings { coordinates: List<List<Position>> }
type Geometry = line(Line) | polygon(Rings)

Geometry is Json {
  tag = :member("type")
  line as "LineString"
  polygon as "Polygon"
}

fn position(place: Place) -> Position { (Metres.units(place.x), Metres.units(place.y)) }

fn segment_feature(segment: Segment) -> Text {
  line = Line { coordinates: [position(segment.from), position(segment.to)] }
  feature(json.object().put("level_cm", segment.level).finish(), :line(line))
}

fn note_feature(note: Note) -> Text {
  far = cells_per_side
  ring = [(0, 0), (far, 0), (far, far), (0, far), (0, 0)].map(
    ((column, row)) => position(note.tile.place(column, row))
  )
  properties = json.object().put("reason", note.reason.name).put("note", note.reason.explanation)
  feature(properties.finish(), :polygon(Rings { coordinates: [ring] }))
}

fn feature(properties: Str, geometry: Geometry) -> Text {
  `{"type":"Feature","properties":` + properties + `,"geometry":` + json.encode(geometry) + "\}"
}
