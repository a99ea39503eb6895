// Adds up many short reports of several widths, and folds their sum once.

part proofs/heap

import ./blocks { Block, block_size }
import ./counters { Counters }
import ./rows { values }
import ./seconds { count_at, sum_before, total_of }

// A batch can hold this many seconds, so no sum of its counts can overflow.
pub const max_seconds = 0xffff

// 16 KB of counters at the finest width, so that a batch stays in a processor's first cache.
pub const max_size = 1 << 13

// The counters that are `n` folds away from the result's `size` start at `size << n`. As in a
// binary heap, counters `2 * i` and `2 * i + 1` then fold into counter `i`, whatever their width.
pub type Batch { sums: List<u16>, size: Size, end: Size }

pub spec fn Batch.list(self) -> [u64] { values(@sums) }

// Whether it's for a result of this size and reports that are up to `folds` folds away, and holds
// this many seconds, which is no more than a counter can.
pub spec fn Batch.holds(self, size: Int, folds: Int, total: Int) -> Bool {
  @has_shape(size, folds) and @is_foldable() and total_of(@list()) == total
}

pub spec fn Batch.has_shape(self, size: Int, folds: Int) -> Bool {
  1 <= size
    and 0 <= folds
    and @size == size
    and @end == size << (folds + 1)
    and 2 * size <= @end
    and @end % 2 == 0
    and @end + 5 * block_size <= @sums.size
}

pub spec fn Batch.has_shape_of(self, other: Batch) -> Bool {
  @size == other.size and @end == other.end and @sums.size == other.sums.size
}

pub spec fn Batch.result_size(self) -> Int { @size }

pub spec fn Batch.is_foldable(self) -> Bool {
  1 <= @size
    and 2 * @size <= @end
    and @end % 2 == 0
    and @end + 5 * block_size <= @sums.size
    and seconds.ends_by(@list(), @end)
    and total_of(@list()) <= u16.max_value()
}

// The seconds that will be folded into the result's buckets before this one.
pub spec fn Batch.seconds_before(self, bucket: Int) -> Int {
  beyond(@list(), @size) - beyond(@list(), @size + bucket)
}

// The sum of the counters from `node` on, and from its first child on, and so on down.
spec fn beyond(sums: [u64], node: Int) -> Int {
  claim result >= 0
  decreases max(sums.size - node, 0)

  if node < 1 or node >= sums.size { return 0 }
  seconds.sums_grow(sums, node, node)
  total_of(sums) - sum_before(sums, node) + beyond(sums, 2 * node)
}

// The sum of a counter and of all those that fold into it.
spec fn subtree(sums: [u64], node: Int) -> Int {
  opaque

  beyond(sums, node) - beyond(sums, node + 1)
}

// Whether the counters from `from` on have been folded, and the others are as they were.
spec fn is_folded_from(sums: [u16], before: [u64], from: Int) -> Bool {
  sums.size == before.size and every i in 0..sums.size {
    sums[i] == if i < from { Int(before[i]) } else { subtree(before, i) }
  }
}

pub spec fn Batch.is_empty(self) -> Bool { seconds.ends_by(@list(), 0) }

pub proof fn empty_has_no_seconds(batch: Batch, size: Int, folds: Int) {
  require batch.has_shape(size, folds), batch.is_empty()
  claim batch.holds(size, folds, 0) and every i in 0..size + 1 { batch.seconds_before(i) == 0 }

  seconds.sums_stop(batch.list(), 0, 0)
  prove every i in 0..size + 1 { beyond(batch.list(), size + i) == 0 } by {
    nothing_beyond(batch.list(), 0, size + i)
  }

  nothing_beyond(batch.list(), 0, size)
}

// Adding a report that's `folds` folds away from the result, and starts `at` of its own buckets in.
pub proof fn report_is_counted(
  batch: Batch,
  before: Batch,
  size: Int,
  deepest: Int,
  more: [u64],
  at: Int,
  folds: Int,
) {
  require before.holds(size, deepest, total_of(before.list())), batch.has_shape(size, deepest)
  require 0 <= folds <= deepest, 0 <= at, seconds.ends_by(more, (size << folds) - at)
  require seconds.is_sum(batch.list(), before.list(), more, (size << folds) + at)
  require total_of(before.list()) + total_of(more) <= u16.max_value()
  claim batch.holds(size, deepest, total_of(before.list()) + total_of(more))
  claim every i in 0..size + 1 {
    batch.seconds_before(i) == before.seconds_before(i) + sum_before(more, (i << folds) - at)
  }

  seconds.shift_once(size, folds)
  seconds.shift_grows(size, folds + 1, deepest + 1)
  seconds.sums_add(batch.list(), before.list(), more, (size << folds) + at, 0)
  prove every i in 0..size + 1 {
    batch.seconds_before(i) == before.seconds_before(i) + sum_before(more, (i << folds) - at)
  } by {
    prove (size + i) << folds == (size << folds) + (i << folds)
    report_counts_once(
      batch.list(),
      before.list(),
      more,
      (size << folds) + at,
      size,
      size + i,
      folds,
    )
  }
}

// Counters are added and folded in groups of this many.
const group = block_size / 2

// A batch for a result of `size` buckets, and reports that are up to `folds` folds away from it.
pub fn Batch.new(size: Size, folds: Size) -> Batch {
  proved require size >= 1
  claim result.has_shape(size, folds) and result.is_empty()

  proof seconds.shift_grows(size, 1, folds + 1)
  proof seconds.shift_once(size, folds)
  end = size << (folds + 1)

  // A report's blocks can end in up to five blocks of zeros.
  sums = List.filled(end.round_up(block_size) + 5 * block_size, u16(0))
  Batch { sums, size, end }
}

// Adds block `index` of a report that starts at counter `at`, and has been shifted to line up with
// the counters' blocks. The next report's load can then come straight from the store buffer.
pub inline fn Batch.add(edit self, at: Int, index: Int, block: Block) {
  spec before = (old self).list()
  spec first = (at & -block_size) + index * block_size

  proved require not seconds.has_sum_above(before, values(block), first, u16.max_value())
  claim seconds.is_sum(@list(), before, values(block), first)
  claim @has_shape_of(old self)

  start = (at & -block_size) + index * block_size
  edit target = @sums[start..start + block_size]
  var sums = [u16(0); block_size]
  for k in 0..block_size { sums[k] = target[k] +% u16(block[k]) }
  for k in 0..block_size { target[k] = sums[k] }
}

// Returns the result's counters. It folds in place, so the batch has to be cleared afterward.
pub simd fn Batch.folded(edit self) -> Counters {
  spec before = (old self).list()

  proved require @is_foldable()
  claim @has_shape_of(old self) and result.has_size(@size)
  claim every i in 0..@size + 1 { sum_before(result.list(), i) == (old self).seconds_before(i) }

  prove every i in 1..before.size { 2 * i < @end or subtree(before, i) == before[i] } by {
    if 2 * i >= @end { leaf_is_its_subtree(before, @end, i) }
  }

  edit sums = @sums[..]
  for at in reverse max(@size / group, 1)..(@end / 2).ceil_div(group) {
    invariant is_folded_from(sums, before, at * group)

    var fine = [u16(0); 2 * group]
    for k in 0..2 * group { fine[k] = sums[2 * at * group + k] }
    for k in 0..group {
      invariant sums.size == before.size and every i in 0..sums.size {
        sums[i]
          == if i < at * group or at * group + k <= i < (at + 1) * group {
            Int(before[i])
          } else {
            subtree(before, i)
          }
      }

      proof subtree_splits(before, at * group + k)
      sums[at * group + k] = sums[at * group + k] +% fine[2 * k] +% fine[2 * k + 1]
    }
  }

  // The first group folds into itself, so it goes one counter at a time.
  prove is_folded_from(sums, before, max(@size / group, 1) * group)
  for i in reverse @size..group {
    invariant is_folded_from(sums, before, if @size < group { i } else { @size / group * group })

    proof subtree_splits(before, i)
    sums[i] += sums[2 * i] + sums[2 * i + 1]
  }

  folded = counters.narrowest(sums[@size..2 * @size])
  prove every i in 0..@size { count_at(folded.list(), i) == subtree(before, @size + i) }
  prove every i in 0..@size + 1 {
    sum_before(folded.list(), i) == beyond(before, @size) - beyond(before, @size + i)
  } by {
    subtrees_add_up(before, folded.list(), @size, i)
  }

  folded
}

pub fn Batch.clear(edit self) {
  claim @has_shape_of(old self) and @is_empty()

  @sums.fill(0)
}
