// Adds up many short reports of several widths, and folds their sum once.

part proofs/heap

import ./blocks { Block, block_size, shifted_blocks }
import ./counters { Counters }
import ./grid { max_folds }
import ./rows { values }
import ./seconds { count_at, sum_before, total_of }

// A batch can hold this many seconds, so no sum of its counts can overflow.
pub const max_seconds = 0xffff

// 16 KB of counters at the finest width, so that a batch stays in a processor's first cache.
pub const max_size = 1 << 13

// The counters that are `n` folds away from the result's `size` start at `size << n`. As in a
// binary heap, counters `2 * i` and `2 * i + 1` then fold into counter `i`, whatever their width.
pub type Batch { sums: List<u16>, size: Size, end: Size }

pub spec fn Batch.list(self) -> [u64] { values(@sums) }

pub spec fn Batch.result_size(self) -> Int { @size }

// Whether it has counters for reports that are this many folds away from the result.
pub spec fn Batch.reaches(self, folds: Int) -> Bool { folds >= 0 and @size << (folds + 1) <= @end }

pub spec fn Batch.has_shape_of(self, other: Batch) -> Bool {
  @size == other.size and @end == other.end and @sums.size == other.sums.size
}

// Whether all of its seconds are in the heap, and would fit in one counter.
pub spec fn Batch.is_foldable(self) -> Bool {
  1 <= @size
    and 2 * @size <= @end
    and @end % 2 == 0
    and @end + shifted_blocks * block_size <= @sums.size
    and seconds.ends_by(@list(), @end)
    and total_of(@list()) <= u16.max_value()
}

pub spec fn Batch.is_empty(self) -> Bool { seconds.ends_by(@list(), 0) }

// The seconds that will be folded into the result's buckets before this one.
pub spec fn Batch.seconds_before(self, bucket: Int) -> Int {
  beyond(@list(), @size) - beyond(@list(), @size + bucket)
}

// Counters are added and folded in groups of this many.
const group = block_size / 2

// A batch for a result of `size` buckets, and reports that are up to `folds` folds away from it.
pub fn Batch.new(size: Size, folds: Size) -> Batch {
  proved require size >= 1, folds <= max_folds, size << folds <= max_size
  claim never panics
  claim result.is_foldable() and result.is_empty() and result.result_size() == size
  claim every fewer in 0..folds + 1 { result.reaches(fewer) }

  end = size << (folds + 1)

  // All of a report's blocks are added, so its zeros can reach this far past the last counter.
  sums = List.filled(end.round_up(block_size) + shifted_blocks * block_size, u16(0))
  Batch { sums, size, end }
}

// Adds block `index` of a report that starts at counter `at`, and has been shifted to line up with
// the counters' blocks. The next report's load can then come straight from the store buffer.
pub inline fn Batch.add(edit self, at: Int, index: Int, block: Block) {
  spec before = (old self).list()
  spec first = (at & -block_size) + index * block_size

  claim if not seconds.has_sum_above(before, values(block), first, u16.max_value()) {
    seconds.is_sum(@list(), before, values(block), first)
  }

  claim @has_shape_of(old self)

  start = (at & -block_size) + index * block_size
  edit target = @sums[start..start + block_size]
  var sums = [u16(0); block_size]
  for k in 0..block_size { sums[k] = target[k] +% u16(block[k]) }
  for k in 0..block_size { target[k] = sums[k] }
}

// Returns the result's counters. It folds in place, so the batch has to be cleared afterward.
pub simd fn Batch.folded(edit self) -> Counters {
  spec before = (old self).list()

  proved require @is_foldable()
  claim never panics
  claim @has_shape_of(old self) and result.has_size(@size)
  claim every i in 0..@size + 1 { sum_before(result.list(), i) == (old self).seconds_before(i) }

  prove every i in 1..before.size { 2 * i < @end or subtree(before, i) == before[i] } by {
    if 2 * i >= @end { leaf_is_its_subtree(before, @end, i) }
  }

  edit sums = @sums[..]
  for at in reverse max(@size / group, 1)..(@end / 2).ceil_div(group) {
    invariant is_folded_from(sums, before, at * group)

    var fine = [u16(0); 2 * group]
    for k in 0..2 * group { fine[k] = sums[2 * at * group + k] }
    for k in 0..group {
      invariant sums.size == before.size and every i in 0..sums.size {
        sums[i]
          == if i < at * group or at * group + k <= i < (at + 1) * group {
            Int(before[i])
          } else {
            subtree(before, i)
          }
      }

      proof subtree_splits(before, at * group + k)
      sums[at * group + k] = sums[at * group + k] +% fine[2 * k] +% fine[2 * k + 1]
    }
  }

  // The first group folds into itself, so it goes one counter at a time.
  prove is_folded_from(sums, before, max(@size / group, 1) * group)
  for i in reverse @size..group {
    invariant is_folded_from(sums, before, if @size < group { i } else { @size / group * group })

    proof subtree_splits(before, i)
    sums[i] += sums[2 * i] + sums[2 * i + 1]
  }

  folded = counters.narrowest(sums[@size..2 * @size])
  prove every i in 0..@size + 1 {
    sum_before(folded.list(), i) == beyond(before, @size) - beyond(before, @size + i)
  } by {
    subtrees_add_up(before, folded.list(), @size, i)
  }

  folded
}

pub fn Batch.clear(edit self) {
  claim @has_shape_of(old self) and @is_empty() and total_of(@list()) == 0

  @sums.fill(0)
}
