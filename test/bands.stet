// Regroups millions of buckets, into bands from their own width to the whole range of levels.

import levels { Histogram }
import /tests/range { max_level }

const size = 6_000_000

fn main() {
  count = u64(1) << 40
  long = Histogram(-size, 2, List.filled(size, count))
  for each in [1, 3, 1000, size / 2] {
    expected = Histogram(-size, 2 * each, List.filled(size / each, u64(each) * count))
    if long.in_bands(2 * each) != expected { panic("bands of {each} buckets differ") }
  }

  whole = Histogram(-max_level, 2 * max_level, [long.total_seconds()])
  if long.in_bands(2 * max_level, origin: max_level) != whole { panic("the widest band differs") }

  // Every third bucket is cut by an edge, and is empty.
  gappy = Histogram(0, 2, List.filled_by(size, i => u8(if i % 3 == 1 { 0 } else { 200 })))
  if gappy.in_bands(3) != Histogram(0, 3, List.filled(size / 3 * 2, u8(200))) {
    panic("bands that cut empty buckets differ")
  }
}
