const square = Area { west: 0, south: 0, east: 8, north: 8 }
const whole = Tile { x: 0, y: 0, size: 8 }

fn flat(elevation: Elevation?) -> Readings { List.filled(121, elevation) }

fn Terrain.cells(self) -> List<Cell> {
  var cells = List<Cell>()
  @each_cell(cell => cells.push(cell))
  cells
}

fn Terrain.edges(self) -> List<(Point, Point)> {
  var edges = List<(Point, Point)>()
  for cell in @cells() {
    for Triangle { a, b, c } in cell.triangles else [] { edges.extend([(a, b), (b, c), (c, a)]) }
  }

  edges
}

fn Cell.touches(self, tile: Tile) -> Bool {
  (low, high) = (tile.place(0, 0), tile.place(10, 10))
  places = (@triangles else []).flat_map(each => [each.a.place, each.b.place, each.c.place])
  places.any(place => place.x >= low.x)
    and places.any(place => place.x <= high.x)
    and places.any(place => place.y >= low.y)
    and places.any(place => place.y <= high.y)
}

test "a quarter's 100 cells replace 25 coarse ones" {
  var terrain = Terrain(square, 1)
  terrain.add(whole, flat(0))
  expect terrain.cells().size == 100
  terrain.add(Tile { x: 4, y: 0, size: 4 }, flat(0))
  expect terrain.cells().size == 175
}

test "cells outside the area are left out" {
  var terrain = Terrain(Area { west: 0, south: 0, east: 4, north: 1 }, 1)
  terrain.add(whole, flat(0))
  expect terrain.cells().size == 5 * 2
}

test "the cells around a point that wasn't surveyed have no triangles" {
  var terrain = Terrain(square, 1), readings = flat(0)
  readings[12] = none
  terrain.add(whole, readings)
  expect terrain.cells().count(cell => cell.triangles is none) == 4
}

test "a point that wasn't surveyed is left out of a coarser neighbour's side" {
  var terrain = Terrain(square, 1)
  terrain.add(whole, flat(5))
  terrain.add(Tile { x: 0, y: 0, size: 4 }, flat(none))
  expect terrain.edges().size == 75 * 2 * 3
  expect terrain.edges().all(((from, _)) => from.elevation == 5)
}

test "a gap in the middle of a side doesn't hide the finer points around it" {
  var terrain = Terrain(square, 1), readings = flat(5)
  terrain.add(whole, flat(5))
  readings[21] = none  // This is at 400, 40, halfway up the west side of a coarse cell.
  terrain.add(Tile { x: 0, y: 0, size: 4 }, readings)
  terrain.add(Tile { x: 2, y: 0, size: 2 }, flat(5))

  edges = terrain.edges().map(((from, to)) => (from.place, to.place))
  for (south, north) in [(0, 20), (60, 80)] {
    (from, to) = (Place { x: 400, y: south }, Place { x: 400, y: north })
    expect edges.has((from, to)) and edges.has((to, from))
  }
}

test "the first reading of a point stays" {
  var terrain = Terrain(square, 1)
  terrain.add(whole, flat(5))
  terrain.add(Tile { x: 0, y: 0, size: 4 }, flat(7))
  expect terrain.readings.get(Place { x: 80, y: 0 }) is some(some(5))
  expect terrain.readings.get(Place { x: 40, y: 0 }) is some(some(7))
}

type Picks = List<u16> where it.size <= 12

test "however it's refined, and though tiles disagree, the mesh has no cracks" (picks: Picks) {
  var terrain = Terrain(square, 1)
  terrain.add(whole, flat(-1))
  for i, pick in picks {
    cells = terrain.cells()

    // Counting from the end favours the newest tile, which makes for large jumps in spacing.
    cell = cells[cells.size - 1 - Int(pick) % cells.size]
    if cell.denser is some(quarter) { terrain.add(quarter, flat(i)) }
  }

  edges = terrain.edges()
  distinct_edges = Set.of(edges)
  expect distinct_edges.size == edges.size
  for (from, to) in edges {
    is_on_border = (from.place.x == to.place.x and from.place.x is 0 | 800)
      or (from.place.y == to.place.y and from.place.y is 0 | 800)
    expect distinct_edges.has((to, from)) != is_on_border
  }
}

test "the cells near a new tile are all that it changes, and only those that touch it" (
  picks: Picks,
) {
  var terrain = Terrain(Area { west: 0, south: 0, east: 32, north: 8 }, 1)
  for x in [0, 8] { terrain.add(Tile { ..whole, x }, flat(0)) }
  for pick in picks {
    earlier = terrain.cells()
    quarter = earlier[earlier.size - 1 - Int(pick) % earlier.size].denser else continue
    terrain.add(quarter, flat(0))

    var accounted_for = Set.of(earlier)
    terrain.each_cell_near([quarter], cell => {
      expect cell.touches(quarter)
      accounted_for.add(cell)
    })

    expect terrain.cells().all(cell => accounted_for.has(cell))
  }
}
