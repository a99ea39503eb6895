// Where a histogram's buckets are. Nothing here knows what they hold.

// This leaves room in an Int for the distance between any two levels, and for doubling it.
pub const max_level = 1_000_000_000_000_000_000

pub type Level = Int where -max_level <= it <= max_level
pub type Width = Int where 1 <= it <= 2 * max_level

// Bucket i holds the levels from `start + i * width` up to, but not including, the next bucket's.
pub data Grid { start: Level, width: Width, end: Level, size: Size }
  where end - start == size * width

// Returns none if an edge would be out of range.
pub fn Grid.checked(start: i128, width: Int, size: Size) -> Grid? {
  require width >= 1, size >= 1, -(1 << 126) <= start <= 1 << 126
  claim (result is not none) == (-max_level <= start and start + size * width <= max_level)
  claim if result is some(grid) {
    grid.start == start and grid.width == width and grid.size == size
  }

  end = start + i128(size) * width
  if start < -max_level or end > max_level { return none }
  Grid { start: Int(start), width, end: Int(end), size }
}

// The buckets from `surely` on are wholly at or above a threshold, and those from `possibly` on are
// at least partly so.
pub data Cut { possibly: Size, surely: Size }

pub fn Grid.cut_at(self, threshold: Int) -> Cut {
  claim result.possibly <= result.surely <= @size
  claim every i in 0..@size { (i >= result.surely) == (@start + i * @width >= threshold) }
  claim every i in 0..@size {
    (i >= result.possibly) == (@start + (i + 1) * @width > threshold)
  }

  // A quieter second is never counted as sure, and a loud enough one is never ruled out.
  claim every level in @start..@end {
    bucket = (level - @start) / @width
    if level < threshold { bucket < result.surely } else { bucket >= result.possibly }
  }

  if threshold <= @start { return Cut { possibly: 0, surely: 0 } }
  if threshold >= @end { return Cut { possibly: @size, surely: @size } }

  distance = threshold - @start
  Cut { possibly: distance / @width, surely: distance.ceil_div(@width) }
}
