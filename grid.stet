// Where a histogram's buckets are. Nothing here knows what they hold.

// This leaves room in an Int for the distance between any two levels, and for doubling it.
pub const max_level = 1_000_000_000_000_000_000

pub type Level = Int where -max_level <= it <= max_level
pub type Width = Int where 1 <= it <= 2 * max_level

// Bucket i holds the levels from `start + i * width` up to, but not including, the next bucket's.
pub data Grid { start: Level, width: Width, end: Level, size: Int }
  where size >= 0 and end - start == size * width

// Returns none if an edge would be out of range.
pub fn Grid.checked(start: i128, width: Int, size: Int) -> Grid? {
  require width >= 1, size >= 1, -(1 << 126) <= start <= 1 << 126
  claim (result is not none) == (-max_level <= start and start + size * width <= max_level)
  claim if result is some(grid) {
    grid.start == start and grid.width == width and grid.size == size
  }

  end = start + i128(size) * width
  if start < -max_level or end > max_level { return none }
  Grid { start: Int(start), width, end: Int(end), size }
}
