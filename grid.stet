// Where a histogram's buckets are. Nothing here knows what they hold.

part widths
part proofs/widths

// This leaves room in an Int for the distance between any two levels, and for doubling it.
pub const max_level = 1_000_000_000_000_000_000

pub type Level = Int where -max_level <= it <= max_level
pub type Width = Int where 1 <= it <= 2 * max_level

// Bucket i holds the levels from `start + i * width` up to, but not including, the next bucket's.
pub data Grid { start: Level, width: Width, end: Level, size: Int }
  where size >= 0 and end - start == size * width

pub spec fn Grid.edge(self, bucket: Int) -> Int { @start + bucket * @width }

// Whether this level would be an edge, if the grid went on forever.
pub spec fn Grid.lines_up_with(self, level: Int) -> Bool { (@start - level) % @width == 0 }

// Whether it covers the other grid's levels, with buckets that are as wide or have been folded.
pub spec fn Grid.holds(self, other: Grid) -> Bool {
  @start <= other.start and other.end <= @end and is_doubling(@width, other.width)
}

// Returns none if an edge would be out of range.
pub fn Grid.checked(start: i128, width: Int, size: Size) -> Grid? {
  require width >= 1, size >= 1, -(1 << 126) <= start <= 1 << 126
  claim (result is not none) == (-max_level <= start and start + size * width <= max_level)
  claim if result is some(grid) {
    grid.start == start and grid.width == width and grid.size == size
  }

  end = start + i128(size) * width
  if start < -max_level or end > max_level { return none }
  Grid { start: Int(start), width, end: Int(end), size }
}

// The buckets from `surely` on are wholly at or above a threshold, and those from `possibly` on are
// at least partly so.
pub data Cut { possibly: Int, surely: Int }

pub fn Grid.cut_at(self, threshold: Int) -> Cut {
  claim 0 <= result.possibly <= result.surely <= @size
  claim every i in 0..@size { (i >= result.surely) == (@start + i * @width >= threshold) }
  claim every i in 0..@size {
    (i >= result.possibly) == (@start + (i + 1) * @width > threshold)
  }

  // A quieter second is never counted as sure, and a loud enough one is never ruled out.
  claim every level in @start..@end {
    bucket = (level - @start) / @width
    if level < threshold { bucket < result.surely } else { bucket >= result.possibly }
  }

  if threshold <= @start { return Cut { possibly: 0, surely: 0 } }
  if threshold >= @end { return Cut { possibly: @size, surely: @size } }

  distance = threshold - @start
  Cut { possibly: distance / @width, surely: distance.ceil_div(@width) }
}

// The bands of this width that line up with `origin`, from the one in which the first bucket starts
// to the one in which the last does. Returns none if an edge would be out of range.
pub fn Grid.bands(self, width: Int, origin: Level) -> Grid? {
  spec last = @end - @width

  proved require 1 <= @size <= 1 << 56, width >= @width
  claim never panics
  claim (result is none)
    == (@start - (@start - origin).floor_mod(width) < -max_level
      or last - (last - origin).floor_mod(width) + width > max_level)

  claim if result is some(bands) {
    bands.width == width and bands.lines_up_with(origin) and 1 <= bands.size <= @size
  }

  claim if result is some(bands) {
    bands.start <= @start < bands.start + width and bands.end - width <= last < bands.end
  }

  start = i128(@start) - (@start - origin).floor_mod(width)

  // `start` lines up with the origin, so the last bucket is as far into its band from either.
  prove (last - origin).floor_mod(width) == (last - start) % width
  Grid.checked(start, width, Int((@end - @width - start) / width) + 1)
}

// A number of buckets.
pub type Limit = Int where it >= 1

// What a merged histogram's grid has to do: hold the levels `low..high` in at most `limit` buckets,
// whose edges line up with `origin`.
pub data Needs { low: Level, high: Level, origin: Level, limit: Limit } where low < high

spec fn Grid.covers(self, needs: Needs) -> Bool {
  @start <= needs.low and needs.high <= @end and (@start - needs.origin) % @width == 0
}

pub spec fn Grid.meets(self, needs: Needs) -> Bool { @covers(needs) and @size <= needs.limit }

// Whether every grid that meets the needs at a doubling of `width` holds this one, which meets them
// too. If it's none, there's no such grid.
pub spec fn is_finest(found: Grid?, needs: Needs, width: Int) -> Bool {
  (found is none or (found is some(span) and span.meets(needs) and is_doubling(span.width, width)))
    and every other: Grid {
      if other.meets(needs) and is_doubling(other.width, width) {
        found is some(span) and other.holds(span)
      }
    }
}

// Finds the finest grid that meets the needs, among those whose width is `width` doubled any number
// of times. Returns none if there's no such grid within the range of levels.
pub fn finest_grid(needs: Needs, width: Width) -> Grid? {
  claim is_finest(result, needs, width)
  claim if result is some(found) {
    needs.low < found.start + found.width and found.end - found.width < needs.high
  }

  spec var done = 0
  var next: Int = width
  loop {
    // `next` can be doubled once past the widest Width, and then it has no grid.
    invariant 0 <= done <= max_folds + 1 and next == width << done and 1 <= next <= 4 * max_level
    invariant every other: Grid {
      every folds in 0..done { not (other.meets(needs) and other.width == width << folds) }
    }

    decreases 4 * max_level - next

    prove every other: Grid {
      if other.meets(needs) and is_doubling(other.width, width) {
        is_doubling(other.width, next) and other.width % next == 0
      }
    } by {
      is_at_least_as_coarse(other.width, width, done)
    }

    found = try tightest_grid(needs, next)
    if found.size <= needs.limit { return found }
    next *= 2
    spec done += 1
  }
}

// The grid of this width that covers the levels with no bucket to spare, whatever the limit.
fn tightest_grid(needs: Needs, width: Int) -> Grid? {
  require 1 <= width <= 4 * max_level
  claim if result is some(found) { found.covers(needs) and found.width == width }
  claim if result is some(found) {
    needs.low < found.start + width and found.end - width < needs.high
  }

  claim every other: Grid {
    if other.covers(needs) and other.width % width == 0 {
      result is some(found) and other.start <= found.start and found.end <= other.end
    }
  }

  start = needs.low - (needs.low - needs.origin).floor_mod(width)
  end = needs.high + (needs.origin - needs.high).floor_mod(width)

  // A coarser grid's ends are edges of this one too, and these are the nearest edges to the levels.
  prove every other: Grid {
    if other.covers(needs) and other.width % width == 0 {
      other.start <= start and end <= other.end
    }
  }

  if start < -max_level or end > max_level { return none }
  Grid { start, width, end, size: (end - start) / width }
}
