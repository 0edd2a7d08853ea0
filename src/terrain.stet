// The points that have been fetched, as one mesh of triangles.
import ./levels { Elevation }
import ./tiles { Area, Length, Place, Tile, cells_per_side, points_per_side, points_per_tile }
import ./triangles { Point, Triangle, triangulate }

// A tile's points, row by row from its south-west corner. One that wasn't surveyed is none.
pub type Readings = List<Elevation?> where it.size == points_per_tile, "must have 121 items"

pub type Terrain {
  area: Area,
  pub readonly smallest: Length,
  fetched: Set<Tile> = Set(),
  readings: Map<Place, Elevation?> = Map(),
  // The most that a tile's elevation for a place differs from the one that's used, in centimetres.
  pub readonly disagreement: Size = 0,
}

// A square between four neighbouring points of a tile.
pub data Cell {
  tile: Tile,
  denser: Tile?,               // The tile that would refine it, unless that's below the smallest.
  triangles: List<Triangle>?,  // This is none if a corner wasn't surveyed.
}

pub fn Terrain.new(area: Area, smallest: Length) -> Terrain { Terrain { area, smallest } }

// Says that the archive gave this elevation for this place.
pub spec fn Terrain.has_point(self, point: Point) -> Bool {
  @readings.get(point.place) is some(some(elevation)) and elevation == point.elevation
}

pub spec fn Terrain.has_corners_of(self, triangle: Triangle) -> Bool {
  @has_point(triangle.a) and @has_point(triangle.b) and @has_point(triangle.c)
}

// The archive serves 11 rows of 11 points, from south to north and each from west to east.
spec fn is_place_of(place: Place, tile: Tile, i: Int) -> Bool {
  place.x == tile.x * 100 + i % 11 * tile.size * 10
    and place.y == tile.y * 100 + i / 11 * tile.size * 10
}

spec fn is_reading_of(point: Point, tile: Tile, readings: Readings) -> Bool {
  any i, reading in readings {
    reading == point.elevation and is_place_of(point.place, tile, i)
  }
}

// A place that has no elevation differs from nothing.
spec fn Terrain.difference_from(self, point: Point) -> Int {
  if @readings.get(point.place) is some(some(used)) { (point.elevation - used).abs() } else { 0 }
}

// Where tiles disagree about a point, the first elevation stays, so the mesh has no steps in it.
// A gap gives way to an elevation, whichever came first.
pub fn Terrain.add(edit self, tile: Tile, readings: Readings) {
  claim every point: Point {
    if (old self).has_point(point) { @has_point(point) }
  }

  // No point is made up or moved.
  claim every point: Point {
    if @has_point(point) {
      (old self).has_point(point) or is_reading_of(point, tile, readings)
    }
  }

  // No place that the archive gave an elevation for is left without one.
  claim every point: Point {
    if is_reading_of(point, tile, readings) { @readings.get(point.place) is some(some(_)) }
  }

  // No difference from an elevation that's used goes unnoticed, or is forgotten.
  claim @disagreement >= old @disagreement
  claim every point: Point {
    if is_reading_of(point, tile, readings) { @difference_from(point) <= @disagreement }
  }

  // Nor is one made up.
  claim @disagreement == old @disagreement or any point: Point {
    is_reading_of(point, tile, readings) and @difference_from(point) == @disagreement
  }

  @fetched.add(tile)
  for i, reading in readings {
    invariant @disagreement == old @disagreement or any point: Point {
      is_reading_of(point, tile, readings) and @difference_from(point) == @disagreement
    }

    place = tile.place(i % points_per_side, i / points_per_side)
    if @readings.get(place) is some(some(used)) {
      elevation = reading else continue
      @disagreement = max(@disagreement, (elevation - used).abs())
      prove is_reading_of(Point { place, elevation }, tile, readings)
    } else {
      @readings[place] = reading
    }
  }
}

// Visits the cells that make up the mesh: those that overlap the area and haven't been refined.
pub fn Terrain.each_cell<E>(self, visit: fn(Cell) fails E) {
  for tile in @fetched { @each_cell_of(tile, (_, _) => true, visit) }
}

// Visits the cells that touch these tiles, which are all that adding them could have changed.
pub fn Terrain.each_cell_near<E>(self, added: [Tile], visit: fn(Cell) fails E) {
  var near = Map<Tile, List<Tile>>()
  for coarse in @area.coarse_tiles(@smallest) {
    for tile in added { @find_tiles_touching(tile, coarse, edit near) }
  }

  for tile, targets in near {
    @each_cell_of(tile, (low, high) => targets.any(target => target.touches(low, high)), visit)
  }
}

// Searches `within` and the fetched tiles inside it, and lists `target` under each that it touches.
fn Terrain.find_tiles_touching(
  self,
  target: Tile,
  within: Tile,
  edit found: Map<Tile, List<Tile>>,
) {
  far = cells_per_side
  if not target.touches(within.place(0, 0), within.place(far, far)) { return }
  if not @fetched.has(within) { return }
  found.get_or_insert(within, []).push(target)

  last = cells_per_side - 1
  for (column, row) in [(0, 0), (last, 0), (0, last), (last, last)] {
    quarter = within.quarter_with(column, row, @smallest) else return
    @find_tiles_touching(target, quarter, edit found)
  }
}

// `is_wanted` gets a cell's south-west and north-east corners.
fn Terrain.each_cell_of<E>(
  self,
  tile: Tile,
  is_wanted: fn(Place, Place) -> Bool,
  visit: fn(Cell) fails E,
) {
  for row in 0..cells_per_side {
    for column in 0..cells_per_side {
      denser = tile.quarter_with(column, row, @smallest)
      if denser is some(quarter) and @fetched.has(quarter) { continue }

      south_west = tile.place(column, row)
      north_east = tile.place(column + 1, row + 1)
      if not @area.overlaps(south_west, north_east) { continue }
      if not is_wanted(south_west, north_east) { continue }
      visit(Cell { tile, denser, triangles: @triangles_within(south_west, north_east) })
    }
  }
}

fn Terrain.triangles_within(self, south_west: Place, north_east: Place) -> List<Triangle>? {
  claim if result is some(triangles) {
    every triangle in triangles { @has_corners_of(triangle) }
  }

  south_east = Place { x: north_east.x, y: south_west.y }
  north_west = Place { x: south_west.x, y: north_east.y }
  corners = [south_west, south_east, north_east, north_west]

  var outline = List<Point>()
  for i, place in corners {
    reading = @readings.get(place) else panic("a fetched tile has a reading at each place")
    outline.push(Point { place, elevation: try reading })
    @add_points_between(place, corners[(i + 1) % 4], edit outline)
  }

  triangulate(outline)
}

// Adds, in order, the points that finer tiles have put on a cell's side. Each refinement halves the
// spacing, so there are none unless there's a reading in the middle.
fn Terrain.add_points_between(self, from: Place, to: Place, edit outline: List<Point>) {
  claim every point in outline { (old outline).has(point) or @has_point(point) }

  middle = Place { x: (from.x + to.x) / 2, y: (from.y + to.y) / 2 }
  reading = @readings.get(middle) else return

  @add_points_between(from, middle, edit outline)
  if reading is some(elevation) { outline.push(Point { place: middle, elevation }) }
  @add_points_between(middle, to, edit outline)
}
