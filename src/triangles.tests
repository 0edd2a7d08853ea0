fn point(x: Int, y: Int) -> Point { Point { place: Place { x, y }, elevation: 0 } }

fn twice_the_area(triangle: Triangle) -> Int {
  (a, b, c) = (triangle.a.place, triangle.b.place, triangle.c.place)
  a.x * (b.y - c.y) + b.x * (c.y - a.y) + c.x * (a.y - b.y)
}

test "a plain cell makes two triangles" {
  (a, b, c, d) = (point(0, 0), point(8, 0), point(8, 8), point(0, 8))
  expect triangulate([a, b, c, d]) == [Triangle { a: d, b: a, c: b }, Triangle { a: b, b: c, c: d }]
}

// Each side of a 4 by 4 cell has three places for a point, and this tries every choice of them.
test "the triangles fill the cell, and keep each piece of its outline as an edge" {
  for chosen in 0..(1 << 12) {
    var outline = List<Point>()
    for side in 0..4 {
      for step in 0..4 {
        if step > 0 and ((chosen >> (side * 3 + step - 1)) & 1) == 0 { continue }
        outline.push([point(step, 0), point(4, step), point(4 - step, 4), point(0, 4 - step)][side])
      }
    }

    triangles = triangulate(outline)
    expect triangles.all(triangle => twice_the_area(triangle) > 0)
    expect triangles.sum(triangle => twice_the_area(triangle)) == 32

    var edges = List<(Point, Point)>()
    for Triangle { a, b, c } in triangles { edges.extend([(a, b), (b, c), (c, a)]) }
    for i, start in outline { expect edges.has((start, outline[(i + 1) % outline.size])) }
    expect edges.count(((from, to)) => not edges.has((to, from))) == outline.size
  }
}

// In time that's quadratic in the points, this would pass the test's time limit.
test "a cell whose neighbours are far finer is cut quickly" {
  side = 32_768
  fine_sides = each<List<Int>>([0], [1, 2], [0, 1, 2, 3])
  var outline = List<Point>()
  for i in 0..4 {
    for step in 0..(if fine_sides.has(i) { side } else { 1 }) {
      outline.push(
        [point(step, 0), point(side, step), point(side - step, side), point(0, side - step)][i]
      )
    }
  }

  triangles = triangulate(outline)
  expect triangles.all(triangle => twice_the_area(triangle) > 0)
  expect triangles.sum(triangle => twice_the_area(triangle)) == 2 * side * side
}
