// Elevations, contour levels and the straddle test.

// In centimetres. 100 km either way is beyond any terrain, and keeps interpolation within an Int.
pub type Elevation = Int where -10_000_000 <= it <= 10_000_000

pub type Levels = List<Elevation> where it.is_sorted()

// Puts the user's levels in order, and drops repeats.
pub fn sorted_levels(wanted: [Elevation]) -> Levels {
  claim every level in wanted { result.has(level) }
  claim every level in result { wanted.has(level) }

  var levels = wanted.sorted()
  levels.dedup()
  levels
}

// Returns the position of the first level that's above `elevation`, or the size if none is.
pub fn first_above(levels: Levels, elevation: Elevation) -> Size {
  claim result <= levels.size
  claim every i in 0..levels.size { (levels[i] > elevation) == (i >= result) }

  levels.partition_point(level => level <= elevation)
}

pub fn straddles(a: Elevation, b: Elevation, levels: Levels) -> Bool {
  claim result == any level in levels { a < level < b or b < level < a }

  next = first_above(levels, min(a, b))
  next < levels.size and levels[next] < max(a, b)
}

pub fn is_on_level(elevation: Elevation, levels: Levels) -> Bool {
  claim result == levels.has(elevation)

  next = first_above(levels, elevation)
  next > 0 and levels[next - 1] == elevation
}
