// The pieces of contour line that cross a triangle.
//
// A point that's exactly on a level counts as above it. So every point is on one side or the other,
// and a contour that enters a triangle always leaves it by exactly one other edge.
import ./levels { Elevation, Levels, first_above }
import ./tiles { Coordinate, Place }
import ./triangles { Point, Triangle }

// The higher ground is on the left.
pub data Segment { level: Elevation, from: Place, to: Place }

// Says that `at` is within half a centimetre of `part / whole` of the way from `start` to `end`.
spec fn is_part_way(at: Int, start: Int, end: Int, part: Int, whole: Int) -> Bool {
  -whole <= 2 * ((at - start) * whole - (end - start) * part) <= whole
}

// Says that the edge's elevations bracket the level, and that the edge reaches it at `place`.
spec fn rises_through(low: Point, high: Point, level: Int, place: Place) -> Bool {
  part = level - low.elevation
  whole = high.elevation - low.elevation
  low.elevation < level <= high.elevation
    and is_part_way(place.x, low.place.x, high.place.x, part, whole)
    and is_part_way(place.y, low.place.y, high.place.y, part, whole)
}

// Going counterclockwise, a segment starts on an edge that falls, and ends on one that rises.
pub spec fn ends_on_bracketing_edges(segment: Segment, triangle: Triangle) -> Bool {
  Segment { level, from, to } = segment
  Triangle { a, b, c } = triangle
  starts = rises_through(b, a, level, from)
    or rises_through(c, b, level, from)
    or rises_through(a, c, level, from)
  ends = rises_through(a, b, level, to)
    or rises_through(b, c, level, to)
    or rises_through(c, a, level, to)
  starts and ends
}

spec fn passes_through(level: Int, triangle: Triangle) -> Bool {
  Triangle { a, b, c } = triangle
  (a.elevation < level or b.elevation < level or c.elevation < level)
    and (a.elevation >= level or b.elevation >= level or c.elevation >= level)
}

// A segment has no length if its contour only touches the triangle.
pub fn segments_in(triangle: Triangle, levels: Levels) -> List<Segment> {
  claim every segment in result { ends_on_bracketing_edges(segment, triangle) }
  claim every segment in result { levels.has(segment.level) }
  claim every level in levels {
    if passes_through(level, triangle) {
      any segment in result { segment.level == level }
    }
  }

  Triangle { a, b, c } = triangle
  lowest = min(a.elevation, min(b.elevation, c.elevation))
  highest = max(a.elevation, max(b.elevation, c.elevation))
  crossing = levels[first_above(levels, lowest)..first_above(levels, highest)]
  crossing.map(level => segment_at(triangle, level))
}

fn segment_at(triangle: Triangle, level: Elevation) -> Segment {
  proved require passes_through(level, triangle)
  claim result.level == level and ends_on_bracketing_edges(result, triangle)

  Triangle { a, b, c } = triangle
  Segment { level, from: first_rise(c, b, a, level), to: first_rise(a, b, c, level) }
}

// Returns where a walk around the corners, in this order, rises through the level.
fn first_rise(a: Point, b: Point, c: Point, level: Elevation) -> Place {
  if a.elevation < level <= b.elevation { return crossing_place(a, b, level) }
  if b.elevation < level <= c.elevation { return crossing_place(b, c, level) }
  crossing_place(c, a, level)
}

// Both triangles beside an edge work from its lower end, so they round to the same place.
fn crossing_place(low: Point, high: Point, level: Elevation) -> Place {
  require low.elevation < level <= high.elevation
  claim rises_through(low, high, level, result)

  part = level - low.elevation
  whole = high.elevation - low.elevation
  Place {
    x: part_way(low.place.x, high.place.x, part, whole),
    y: part_way(low.place.y, high.place.y, part, whole),
  }
}

fn part_way(start: Coordinate, end: Coordinate, part: Int, whole: Int) -> Coordinate {
  require 0 < part <= whole
  claim is_part_way(result, start, end, part, whole)

  // Rounding never takes a contour past either end of its edge.
  claim min(start, end) <= result <= max(start, end)

  start + (2 * (end - start) * part + whole).floor_div(2 * whole)
}
