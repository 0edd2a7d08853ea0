fn triangle_of(a: Elevation, b: Elevation, c: Elevation) -> Triangle {
  Triangle {
    a: Point { place: Place { x: 0, y: 0 }, elevation: a },
    b: Point { place: Place { x: 100, y: 0 }, elevation: b },
    c: Point { place: Place { x: 0, y: 100 }, elevation: c },
  }
}

fn segment(level: Elevation, from: (Int, Int), to: (Int, Int)) -> Segment {
  Segment { level, from: Place { x: from.0, y: from.1 }, to: Place { x: to.0, y: to.1 } }
}

test "each level between the corners gets a segment, with the higher ground on its left" {
  expect segments_in(triangle_of(30, 0, 0), [-5, 10, 20, 35])
    == [segment(10, (67, 0), (0, 67)), segment(20, (33, 0), (0, 33))]
  expect segments_in(triangle_of(-30, 0, 0), [-15]) == [segment(-15, (0, 50), (50, 0))]
}

test "a corner that's on a level counts as above it" {
  expect segments_in(triangle_of(10, 0, 20), [10]) == [segment(10, (0, 0), (50, 50))]
  expect segments_in(triangle_of(10, 10, 0), [10]) == [segment(10, (100, 0), (0, 0))]
  expect segments_in(triangle_of(10, 0, 0), [10]) == [segment(10, (0, 0), (0, 0))]
  expect segments_in(triangle_of(10, 10, 20), [10]) == []
  expect segments_in(triangle_of(10, 10, 10), [10]) == []
}

test "the longest and steepest edge doesn't overflow" {
  far = 40_000_000_000
  triangle = Triangle {
    a: Point { place: Place { x: -far, y: -far }, elevation: -10_000_000 },
    b: Point { place: Place { x: far, y: -far }, elevation: 10_000_000 },
    c: Point { place: Place { x: far, y: far }, elevation: 10_000_000 },
  }

  expect segments_in(triangle, [10_000_000]) == [segment(10_000_000, (far, far), (far, -far))]
}
