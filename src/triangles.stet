// Triangles of surveyed points, and how one cell of the grid is cut into them.
import ./levels { Elevation }
import ./tiles { Place }

pub data Point { place: Place, elevation: Elevation }

// The corners go counterclockwise.
pub data Triangle { a: Point, b: Point, c: Point }

// Returns the square of the distance, in square centimetres.
pub fn distance_squared(from: Place, to: Place) -> i128 {
  east = i128(to.x - from.x)
  north = i128(to.y - from.y)
  east * east + north * north
}

fn turns_left(a: Place, b: Place, c: Place) -> Bool {
  i128(b.x - a.x) * (c.y - a.y) > i128(b.y - a.y) * (c.x - a.x)
}

pub spec fn Triangle.has_corners_among(self, points: [Point]) -> Bool {
  points.has(@a) and points.has(@b) and points.has(@c)
}

// Cuts a cell into triangles. `outline` goes counterclockwise, and has the cell's corners and any
// points that finer neighbours have put on its sides. Each of those becomes a triangle's corner, so
// neighbouring cells share whole edges, and a contour can't break between them.
//
// Taking the shortest cut each time avoids long, thin triangles. A cell beside much finer ones has
// thousands of points, so the possible cuts wait in a heap.
pub fn triangulate(outline: [Point]) -> List<Triangle> {
  require outline.size >= 3
  claim every triangle in result { triangle.has_corners_among(outline) }

  var ring = Ring(outline.size), cuts = Heap<Cut>(), triangles = List<Triangle>()
  for tip in 0..outline.size {
    if ring.cut_at(tip, outline) is some(cut) { cuts.push(cut, (a, b) => a < b) }
  }

  while triangles.size < outline.size - 3 {
    cut = cuts.pop((a, b) => a < b) else panic("a convex outline always has a corner to cut")
    if ring.cut_at(cut.tip, outline) != cut { continue }  // An earlier cut has changed this corner.

    triangles.push(ring.corner_at(cut.tip, outline))
    for tip in ring.remove(cut.tip) {
      if ring.cut_at(tip, outline) is some(next) { cuts.push(next, (a, b) => a < b) }
    }
  }

  first = ring.links.find_where(link => not link.is_removed) else panic("three points are left")
  triangles.push(ring.corner_at(ring.links[first].after, outline))
  triangles
}

// A line between the two neighbours of the point at position `tip` in the outline.
data Cut { length_squared: i128, tip: Int }
Cut is Ordered

// What's left of an outline. It links each position to its neighbours'.
type Ring { links: List<Link> }
data Link { before: Int, after: Int, is_removed: Bool = false }

fn Ring.new(size: Size) -> Ring {
  Ring {
    links: List.filled_by(size, i => Link { before: (i + size - 1) % size, after: (i + 1) % size }),
  }
}

fn Ring.corner_at(self, tip: Int, outline: [Point]) -> Triangle {
  Triangle { a: outline[@links[tip].before], b: outline[tip], c: outline[@links[tip].after] }
}

// Returns none if the corner can't be cut off.
fn Ring.cut_at(self, tip: Int, outline: [Point]) -> Cut? {
  if @links[tip].is_removed { return none }
  Triangle { a, b, c } = @corner_at(tip, outline)
  beyond = outline[@links[@links[tip].after].after]

  // Neither the triangle nor what's left of the outline may be flat.
  if not turns_left(a.place, b.place, c.place) { return none }
  if not turns_left(a.place, c.place, beyond.place) { return none }

  Cut { length_squared: distance_squared(a.place, c.place), tip }
}

// Returns the positions whose `cut_at` may have changed.
fn Ring.remove(edit self, tip: Int) -> [Int; 3] {
  Link { before, after, .. } = @links[tip]
  @links[tip].is_removed = true
  @links[before].after = after
  @links[after].before = before
  [@links[before].before, before, after]
}
