test "the coarse grid starts at the south-west corner, and may reach past the area" {
  area = Area { west: -50, south: 20, east: 200, north: 100 }
  expect area.coarse_tiles(10) == [-50, 30, 110, 190].map(x => Tile { x, y: 20, size: 80 })
}

test "an area within the smallest size takes one tile" {
  area = Area { west: 0, south: 0, east: 3, north: 5 }
  expect area.coarse_tiles(10) == [Tile { x: 0, y: 0, size: 10 }]
}

test "at most 16 coarse tiles cover any area" (area: Area, smallest: Length) {
  coarse = area.coarse_tiles(smallest)
  first = coarse[0]
  last = coarse[coarse.size - 1]
  expect coarse.size <= 16 and first.size % smallest == 0
  expect first.x == area.west and last.x < area.east <= last.x + last.size
  expect first.y == area.south and last.y < area.north <= last.y + last.size
  expect coarse.all(tile => area.overlaps(tile.place(0, 0), tile.place(10, 10)))
}

test "a cell's corners are points of the quarter that refines it" {
  tile = Tile { x: -6, y: 3, size: 6 }
  column = each(0..10)
  row = each(0..10)
  quarter = tile.quarter_with(column, row, 3) else panic("3 m is half of the tile")
  expect quarter.place(column % 5 * 2, row % 5 * 2) == tile.place(column, row)
  expect quarter.place(column % 5 * 2 + 2, row % 5 * 2 + 2) == tile.place(column + 1, row + 1)
  expect quarter.quarter_with(column, row, 3) is none
}
