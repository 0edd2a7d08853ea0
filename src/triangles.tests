fn point(x: Int, y: Int) -> Point { Point { place: Place { x, y }, elevation: 0 } }

fn twice_the_area(triangle: Triangle) -> Int {
  (a, b, c) = (triangle.a.place, triangle.b.place, triangle.c.place)
  a.x * (b.y - c.y) + b.x * (c.y - a.y) + c.x * (a.y - b.y)
}

// The plain way to do what `triangulate` does, which looks at every corner before each cut.
fn triangulate_slowly(take outline: List<Point>) -> List<Triangle> {
  var triangles = List<Triangle>()
  while outline.size > 3 {
    tip = best_corner_to_cut(outline)
    triangles.push(corner_at(outline, tip))
    outline.remove(tip)
  }

  triangles + [corner_at(outline, 1)]
}

fn corner_at(outline: [Point], tip: Int) -> Triangle {
  Triangle {
    a: outline[(tip - 1).floor_mod(outline.size)],
    b: outline[tip],
    c: outline[(tip + 1) % outline.size],
  }
}

fn best_corner_to_cut(outline: [Point]) -> Int {
  var best: (Int, i128)? = none
  for tip in 0..outline.size {
    Triangle { a, b, c } = corner_at(outline, tip)
    beyond = outline[(tip + 2) % outline.size]

    // Neither the triangle nor what's left of the outline may be flat.
    if not turns_left(a.place, b.place, c.place) { continue }
    if not turns_left(a.place, c.place, beyond.place) { continue }

    cut = distance_squared(a.place, c.place)
    if best is some((_, shortest)) and shortest <= cut { continue }
    best = (tip, cut)
  }

  (tip, _) = best else panic("a convex outline always has a corner to cut")
  tip
}

// Returns the point that's `step` along a side of a square, going counterclockwise.
fn point_on(side: Int, step: Int, length: Int) -> Point {
  back = length - step
  [point(step, 0), point(length, step), point(back, length), point(0, back)][side]
}

test "a plain cell makes two triangles" {
  (a, b, c, d) = (point(0, 0), point(8, 0), point(8, 8), point(0, 8))
  expect triangulate([a, b, c, d]) == [Triangle { a: d, b: a, c: b }, Triangle { a: b, b: c, c: d }]
}

// Each side of a 4 by 4 cell has three places for a point, and this tries every choice of them.
test "the triangles fill the cell, and keep each piece of its outline as an edge" {
  for chosen in 0..(1 << 12) {
    var outline = List<Point>()
    for side in 0..4 {
      for step in 0..4 {
        if step > 0 and ((chosen >> (side * 3 + step - 1)) & 1) == 0 { continue }
        outline.push(point_on(side, step, 4))
      }
    }

    triangles = triangulate(outline)
    expect triangles == triangulate_slowly(outline)
    expect triangles.all(triangle => twice_the_area(triangle) > 0)
    expect triangles.sum(triangle => twice_the_area(triangle)) == 32

    var edges = List<(Point, Point)>()
    for Triangle { a, b, c } in triangles { edges.extend([(a, b), (b, c), (c, a)]) }
    for i, start in outline { expect edges.has((start, outline[(i + 1) % outline.size])) }
    expect edges.count(((from, to)) => not edges.has((to, from))) == outline.size
  }
}

test "the cuts are the plain way's, wherever the points are on the sides" (places: List<u8>) {
  outline =
    Set.of(places + [0, 64, 128, 192]).keys().sorted().map(at => point_on(at / 64, at % 64, 64))
  expect triangulate(outline) == triangulate_slowly(outline)
}

// In time that's quadratic in the points, this would pass the test's time limit.
test "a cell whose neighbours are far finer is cut quickly" {
  length = 32_768
  fine_sides = each<List<Int>>([0], [1, 2], [0, 1, 2, 3])
  var outline = List<Point>()
  for side in 0..4 {
    steps = if fine_sides.has(side) { length } else { 1 }
    for step in 0..steps { outline.push(point_on(side, step, length)) }
  }

  triangles = triangulate(outline)
  expect triangles.all(triangle => twice_the_area(triangle) > 0)
  expect triangles.sum(triangle => twice_the_area(triangle)) == 2 * length * length
}
