part of batch

// Lemmas about counters that are laid out as a binary heap.

// The sum of the counters from `node` on, and from its first child on, and so on down.
spec fn beyond(sums: [u64], node: Int) -> Int {
  claim result >= 0
  decreases max(sums.size - node, 0)

  if node < 1 or node >= sums.size { return 0 }
  seconds.sums_grow(sums, node, node)
  total_of(sums) - sum_before(sums, node) + beyond(sums, 2 * node)
}

// The sum of a counter and of all those that fold into it.
spec fn subtree(sums: [u64], node: Int) -> Int {
  opaque

  beyond(sums, node) - beyond(sums, node + 1)
}

// Whether the counters from `from` on have been folded, and the others are as they were.
spec fn is_folded_from(sums: [u16], before: [u64], from: Int) -> Bool {
  sums.size == before.size and every i in 0..sums.size {
    sums[i] == if i < from { Int(before[i]) } else { subtree(before, i) }
  }
}

proof fn beyond_shrinks(sums: [u64], from: Int, to: Int) {
  require 1 <= from <= to
  claim beyond(sums, to) <= beyond(sums, from)
  decreases max(sums.size - from, 0)

  if from < sums.size { beyond_shrinks(sums, 2 * from, 2 * to) }
}

proof fn nothing_beyond(sums: [u64], end: Int, node: Int) {
  require seconds.ends_by(sums, end), 1 <= node, end <= node
  claim beyond(sums, node) == 0
  decreases max(sums.size - node, 0)

  if node < sums.size { nothing_beyond(sums, end, 2 * node) }
}

// A counter's subtree is itself and its two children's, and can't have more than the whole batch.
proof fn subtree_splits(sums: [u64], node: Int) {
  require 1 <= node
  claim subtree(sums, node)
    == count_at(sums, node) + subtree(sums, 2 * node) + subtree(sums, 2 * node + 1)
  claim 0 <= subtree(sums, node) <= total_of(sums)

  beyond_shrinks(sums, node, node + 1)
  beyond_shrinks(sums, node + 1, 2 * node)
}

proof fn leaf_is_its_subtree(sums: [u64], end: Int, node: Int) {
  require seconds.ends_by(sums, end), 1 <= node, end <= 2 * node
  claim subtree(sums, node) == count_at(sums, node)

  nothing_beyond(sums, end, 2 * node)
}

proof fn subtrees_add_up(sums: [u64], folded: [u64], size: Int, bucket: Int) {
  require 1 <= size, 0 <= bucket <= size
  require every i in 0..size { count_at(folded, i) == subtree(sums, size + i) }
  claim sum_before(folded, bucket) == beyond(sums, size) - beyond(sums, size + bucket)
  decreases bucket

  if bucket > 0 { subtrees_add_up(sums, folded, size, bucket - 1) }
}

proof fn beyond_a_report(sums: [u64], before: [u64], more: [u64], at: Int, end: Int, node: Int) {
  require seconds.is_sum(sums, before, more, at), seconds.ends_by(more, end - at)
  require 0 <= at, 1 <= node, end <= node, end <= sums.size
  claim beyond(sums, node) == beyond(before, node)
  decreases max(sums.size - node, 0)

  if node < sums.size { beyond_a_report(sums, before, more, at, end, 2 * node) }
}

// A report that's `folds` levels below the nodes `from..2 * from` only counts at its own level.
proof fn report_counts_once(
  sums: [u64],
  before: [u64],
  more: [u64],
  at: Int,
  from: Int,
  to: Int,
  folds: Int,
) {
  require 0 <= folds,
    1 <= from <= to <= 2 * from,
    from << folds <= at,
    (2 * from) << folds <= sums.size
  require seconds.is_sum(sums, before, more, at), seconds.ends_by(more, ((2 * from) << folds) - at)
  claim beyond(sums, from) - beyond(sums, to)
    == beyond(before, from) - beyond(before, to) + sum_before(more, (to << folds) - at)
  decreases folds

  seconds.sums_add(sums, before, more, at, from)
  seconds.sums_add(sums, before, more, at, to)
  if folds == 0 {
    beyond_a_report(sums, before, more, at, 2 * from, 2 * from)
    beyond_a_report(sums, before, more, at, 2 * from, 2 * to)
  } else {
    report_counts_once(sums, before, more, at, 2 * from, 2 * to, folds - 1)
  }
}

pub proof fn empty_has_no_seconds(batch: Batch) {
  require batch.is_foldable(), batch.is_empty()
  claim total_of(batch.list()) == 0
  claim every i in 0..batch.result_size() + 1 { batch.seconds_before(i) == 0 }

  nothing_beyond(batch.list(), 0, batch.size)
}

// Adding a report that's `folds` folds away from the result, and starts `at` of its own buckets in.
pub proof fn report_is_counted(batch: Batch, before: Batch, more: [u64], at: Int, folds: Int) {
  spec size = before.result_size()

  require before.is_foldable(), before.reaches(folds), batch.has_shape_of(before)
  require 0 <= at, seconds.ends_by(more, (size << folds) - at)
  require seconds.is_sum(batch.list(), before.list(), more, (size << folds) + at)
  require total_of(before.list()) + total_of(more) <= u16.max_value()

  claim batch.is_foldable() and total_of(batch.list()) == total_of(before.list()) + total_of(more)
  claim every i in 0..size + 1 {
    batch.seconds_before(i) == before.seconds_before(i) + sum_before(more, (i << folds) - at)
  }

  seconds.sums_add(batch.list(), before.list(), more, (size << folds) + at, 0)
  prove every i in 0..size + 1 {
    batch.seconds_before(i) == before.seconds_before(i) + sum_before(more, (i << folds) - at)
  } by {
    report_counts_once(
      batch.list(),
      before.list(),
      more,
      (size << folds) + at,
      size,
      size + i,
      folds,
    )
  }
}
