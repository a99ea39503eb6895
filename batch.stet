// Adds up many short reports of several widths, and folds their sum once.

import ./blocks { Block, block_size }
import ./counters { Counters }

// A batch can hold this many seconds, so no sum of its counts can overflow.
pub const max_seconds = 0xffff

// 16 KB of counters at the finest width, so that a batch stays in a processor's first cache.
pub const max_size = 1 << 13

// The counters that are `n` folds away from the result's `size` start at `size << n`. As in a
// binary heap, counters `2 * i` and `2 * i + 1` then fold into counter `i`, whatever their width.
pub type Batch { sums: List<u16>, size: Size, end: Size }

// Counters are added and folded in groups of this many.
const group = block_size / 2

// A batch for a result of `size` buckets, and reports that are up to `folds` folds away from it.
pub fn Batch.new(size: Size, folds: Size) -> Batch {
  end = size << (folds + 1)

  // A report's blocks can end in up to five blocks of zeros.
  sums = List.filled(end.round_up(block_size) + 5 * block_size, u16(0))
  Batch { sums, size, end }
}

// Adds block `index` of a report that starts at counter `at`, and has been shifted to line up with
// the counters' blocks. The next report's load can then come straight from the store buffer.
pub inline fn Batch.add(edit self, at: Int, index: Int, block: Block) {
  start = (at & -block_size) + index * block_size
  edit target = @sums[start..start + block_size]
  var sums = [u16(0); block_size]
  for k in 0..block_size { sums[k] = target[k] +% u16(block[k]) }
  for k in 0..block_size { target[k] = sums[k] }
}

// Returns the result's counters. It folds in place, so the batch has to be cleared afterward.
pub simd fn Batch.folded(edit self) -> Counters {
  edit sums = @sums[..]
  for at in reverse max(@size / group, 1)..(@end / 2).ceil_div(group) {
    var fine = [u16(0); 2 * group]
    for k in 0..2 * group { fine[k] = sums[2 * at * group + k] }
    for k in 0..group {
      sums[at * group + k] = sums[at * group + k] +% fine[2 * k] +% fine[2 * k + 1]
    }
  }

  // The first group folds into itself, so it goes one counter at a time.
  for i in reverse @size..group { sums[i] += sums[2 * i] + sums[2 * i + 1] }
  counters.narrowest(sums[@size..2 * @size])
}

pub fn Batch.clear(edit self) { @sums.fill(0) }
