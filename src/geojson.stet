// Writes a survey as a GeoJSON FeatureCollection, with one feature on each line.
import json { Json }
import ./contours { Segment, ends_on_bracketing_edges, segments_in }
import ./levels { Levels }
import ./notes { Note }
import ./survey { Survey }
import ./tiles { Area, Place, is_in_area }
import ./triangles { Triangle }

// Adds the contour segments and then the notes, and returns the number of segments. If there's an
// area to clip to, the map shows only that.
pub fn write<E>(survey: Survey, levels: Levels, clip: Area?, add: fn([u8]) fails E) -> Int {
  // Each segment that's written is for a wanted level, and ends between points that were surveyed.
  claim before segment_feature(segment) {
    levels.has(segment.level) and any triangle: Triangle {
      survey.terrain.has_corners_of(triangle) and ends_on_bracketing_edges(segment, triangle)
    }
  }

  // In a clipped map, no position of a segment or a note is outside the area.
  claim before position(place) {
    if clip is some(area) { is_in_area(place, area) }
  }

  add(`{"type":"FeatureCollection","features":[`)

  var separator = "\n", segment_count = 0
  survey.terrain.each_cell(cell => {
    for triangle in cell.triangles else [] {
      for segment in segments_in(triangle, levels) {
        if segment.from == segment.to { continue }

        // One that crosses the border can't be cut there, since it has to end on triangle edges.
        if clip is some(area) and not (area.has(segment.from) and area.has(segment.to)) { continue }

        add(separator + segment_feature(segment))
        separator = ",\n"
        segment_count += 1
      }
    }
  })

  for note in survey.notes {
    add(separator + note_feature(note, clip))
    separator = ",\n"
  }

  add("\n]\}\n")
  segment_count
}

type Metres = Decimal(2)
type Position = (Metres, Metres)

data Line { coordinates: List<Position> }
data Rings { coordinates: List<List<Position>> }
type Geometry = line(Line) | polygon(Rings)

Geometry is Json {
  tag = :member("type")
  line as "LineString"
  polygon as "Polygon"
}

fn position(place: Place) -> Position { (Metres.units(place.x), Metres.units(place.y)) }

fn segment_feature(segment: Segment) -> Text {
  line = Line { coordinates: [position(segment.from), position(segment.to)] }
  feature(json.object().put("level_cm", segment.level).finish(), :line(line))
}

fn note_feature(note: Note, clip: Area?) -> Text {
  (south_west, north_east) = clip?.part_of(note.tile) else note.tile.corners()
  south_east = Place { x: north_east.x, y: south_west.y }
  north_west = Place { x: south_west.x, y: north_east.y }
  ring = [south_west, south_east, north_east, north_west, south_west].map(place => position(place))
  properties = json.object().put("reason", note.reason.name).put("note", note.reason.explanation)
  feature(properties.finish(), :polygon(Rings { coordinates: [ring] }))
}

fn feature(properties: Str, geometry: Geometry) -> Text {
  `{"type":"Feature","properties":` + properties + `,"geometry":` + json.encode(geometry) + "\}"
}
