// Triangles of surveyed points, and how one cell of the grid is cut into them.
import ./levels { Elevation }
import ./tiles { Place }

pub data Point { place: Place, elevation: Elevation }

// The corners go counterclockwise.
pub data Triangle { a: Point, b: Point, c: Point }

// Returns the square of the distance, in square centimetres.
pub fn distance_squared(from: Place, to: Place) -> i128 {
  east = i128(to.x - from.x)
  north = i128(to.y - from.y)
  east * east + north * north
}

fn turns_left(a: Place, b: Place, c: Place) -> Bool {
  i128(b.x - a.x) * (c.y - a.y) > i128(b.y - a.y) * (c.x - a.x)
}

pub spec fn Triangle.has_corners_among(self, points: [Point]) -> Bool {
  points.has(@a) and points.has(@b) and points.has(@c)
}

// Cuts a cell into triangles. `outline` goes counterclockwise, and has the cell's corners and any
// points that finer neighbours have put on its sides. Each of those becomes a triangle's corner, so
// neighbouring cells share whole edges, and a contour can't break between them.
pub fn triangulate(take outline: List<Point>) -> List<Triangle> {
  require outline.size >= 3
  claim every triangle in result { triangle.has_corners_among(old outline) }

  var triangles = List<Triangle>()
  while outline.size > 3 {
    invariant every point in outline { (old outline).has(point) }

    tip = best_corner_to_cut(outline)
    triangles.push(corner_at(outline, tip))
    outline.remove(tip)
  }

  triangles.push(corner_at(outline, 1))
  triangles
}

fn corner_at(outline: [Point], tip: Int) -> Triangle {
  Triangle {
    a: outline[(tip - 1).floor_mod(outline.size)],
    b: outline[tip],
    c: outline[(tip + 1) % outline.size],
  }
}

// Taking the shortest cut each time avoids long, thin triangles.
fn best_corner_to_cut(outline: [Point]) -> Int {
  var best: (Int, i128)? = none
  for tip in 0..outline.size {
    Triangle { a, b, c } = corner_at(outline, tip)
    beyond = outline[(tip + 2) % outline.size]

    // Neither the triangle nor what's left of the outline may be flat.
    if not turns_left(a.place, b.place, c.place) { continue }
    if not turns_left(a.place, c.place, beyond.place) { continue }

    cut = distance_squared(a.place, c.place)
    if best is some((_, shortest)) and shortest <= cut { continue }
    best = (tip, cut)
  }

  (tip, _) = best else panic("a convex outline always has a corner to cut")
  tip
}
