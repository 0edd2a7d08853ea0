// The area to map, and the square tiles in which the archive serves it.
//
// Areas and tiles are in whole metres. A tile's points are a tenth of its size apart, so they fall
// on whole centimetres, and every point of a tile is also a point of one of its quarters.

pub const cells_per_side = 10
pub const points_per_side = cells_per_side + 1
pub const points_per_tile = points_per_side * points_per_side

// The coarse grid has at most this many tiles along each side of the area.
const coarse_tiles_per_side = 4

// 100,000 km is beyond any map projection, and keeps interpolation within an Int.
pub type Metres = Int where -100_000_000 <= it <= 100_000_000
pub type Length = Int where 1 <= it <= 100_000_000

// In centimetres. It's wider than Metres, because a tile may reach past the area.
pub type Coordinate = Int where -40_000_000_000 <= it <= 40_000_000_000

// x runs east and y runs north.
pub data Place { x: Coordinate, y: Coordinate }

pub data Area { west: Metres, south: Metres, east: Metres, north: Metres }
  where west < east and south < north

// x and y are the south-west corner.
pub data Tile { x: Int, y: Int, size: Length }

// Returns the tiles of the coarse grid. Their size is `smallest` times a power of two, so that
// halving them leads to exactly `smallest`.
pub fn Area.coarse_tiles(self, smallest: Length) -> List<Tile> {
  claim every tile in result { tile.size >= smallest }

  longer_side = max(@east - @west, @north - @south)
  var size = smallest
  while size * coarse_tiles_per_side < longer_side { size *= 2 }

  var coarse = List<Tile>()
  for y in @south..@north by size {
    for x in @west..@east by size { coarse.push(Tile { x, y, size }) }
  }

  coarse
}

// Says whether some of the area is inside the rectangle with these corners. Touching isn't enough.
pub fn Area.overlaps(self, south_west: Place, north_east: Place) -> Bool {
  south_west.x < @east * 100
    and north_east.x > @west * 100
    and south_west.y < @north * 100
    and north_east.y > @south * 100
}

// Takes the sides in metres.
spec fn is_between(place: Place, west: Int, south: Int, east: Int, north: Int) -> Bool {
  100 * west <= place.x <= 100 * east and 100 * south <= place.y <= 100 * north
}

pub spec fn is_in_area(place: Place, area: Area) -> Bool {
  is_between(place, area.west, area.south, area.east, area.north)
}

spec fn is_in_tile(place: Place, tile: Tile) -> Bool {
  is_between(place, tile.x, tile.y, tile.x + tile.size, tile.y + tile.size)
}

// The area includes its four sides.
pub fn Area.has(self, place: Place) -> Bool {
  claim result == is_in_area(place, self)

  @west * 100 <= place.x <= @east * 100 and @south * 100 <= place.y <= @north * 100
}

// Returns the south-west and north-east corners of the part of a tile that's in the area.
pub fn Area.part_of(self, tile: Tile) -> (Place, Place) {
  claim is_in_area(result.0, self) and is_in_area(result.1, self)

  // If the two meet, the part has every place that's in both, and no other.
  claim if any common: Place { is_in_area(common, self) and is_in_tile(common, tile) } {
    every place: Place {
      (result.0.x <= place.x <= result.1.x and result.0.y <= place.y <= result.1.y)
        == (is_in_area(place, self) and is_in_tile(place, tile))
    }
  }

  (south_west, north_east) = tile.corners()
  (@nearest_to(south_west), @nearest_to(north_east))
}

fn Area.nearest_to(self, place: Place) -> Place {
  Place { x: place.x.clamp(@west * 100, @east * 100), y: place.y.clamp(@south * 100, @north * 100) }
}

// Columns and rows count from the south-west corner, from 0 to `cells_per_side`.
pub fn Tile.place(self, column: Int, row: Int) -> Place {
  spacing = @size * 100 / cells_per_side
  Place { x: @x * 100 + column * spacing, y: @y * 100 + row * spacing }
}

// Returns the south-west and north-east corners.
pub fn Tile.corners(self) -> (Place, Place) {
  (@place(0, 0), @place(cells_per_side, cells_per_side))
}

// Says whether the tile overlaps the rectangle with these corners, or meets it at a side or a
// corner.
pub fn Tile.touches(self, south_west: Place, north_east: Place) -> Bool {
  @x * 100 <= north_east.x
    and south_west.x <= (@x + @size) * 100
    and @y * 100 <= north_east.y
    and south_west.y <= (@y + @size) * 100
}

// Returns the quarter that has denser points for a cell, or none if the tile can't be halved.
pub fn Tile.quarter_with(self, column: Int, row: Int, smallest: Length) -> Tile? {
  claim (result is none) == (@size < 2 * smallest)
  claim if result is some(quarter) { quarter.size >= smallest }

  half = @size / 2
  if half < smallest { return none }
  Tile {
    x: if column < cells_per_side / 2 { @x } else { @x + half },
    y: if row < cells_per_side / 2 { @y } else { @y + half },
    size: half,
  }
}
