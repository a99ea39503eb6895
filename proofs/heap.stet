part of batch

// Lemmas about counters that are laid out as a binary heap.

proof fn beyond_shrinks(sums: [u64], from: Int, to: Int) {
  require 1 <= from <= to
  claim beyond(sums, to) <= beyond(sums, from)
  decreases max(sums.size - from, 0)

  seconds.sums_grow(sums, from, to)
  if from < sums.size { beyond_shrinks(sums, 2 * from, 2 * to) }
}

proof fn nothing_beyond(sums: [u64], end: Int, node: Int) {
  require seconds.ends_by(sums, end), 1 <= node, end <= node
  claim beyond(sums, node) == 0
  decreases max(sums.size - node, 0)

  seconds.sums_stop(sums, end, node)
  if node < sums.size { nothing_beyond(sums, end, 2 * node) }
}

proof fn beyond_steps(sums: [u64], node: Int) {
  require 1 <= node
  claim beyond(sums, node) == total_of(sums) - sum_before(sums, node) + beyond(sums, 2 * node)

  if node >= sums.size { seconds.sums_stop(sums, sums.size, node) }
}

// A counter's subtree is itself and its two children's, and can't have more than the whole batch.
proof fn subtree_splits(sums: [u64], node: Int) {
  require 1 <= node
  claim subtree(sums, node)
    == count_at(sums, node) + subtree(sums, 2 * node) + subtree(sums, 2 * node + 1)
  claim 0 <= subtree(sums, node) <= total_of(sums)

  beyond_steps(sums, node)
  beyond_steps(sums, node + 1)
  beyond_shrinks(sums, node, node + 1)
  beyond_shrinks(sums, node + 1, 2 * node)
  unfold subtree(sums, node)
  unfold subtree(sums, 2 * node)
  unfold subtree(sums, 2 * node + 1)
}

proof fn leaf_is_its_subtree(sums: [u64], end: Int, node: Int) {
  require seconds.ends_by(sums, end), 1 <= node, end <= 2 * node
  claim subtree(sums, node) == count_at(sums, node)

  beyond_steps(sums, node)
  beyond_steps(sums, node + 1)
  nothing_beyond(sums, end, 2 * node)
  nothing_beyond(sums, end, 2 * node + 2)
  unfold subtree(sums, node)
}

proof fn subtrees_add_up(sums: [u64], folded: [u64], size: Int, bucket: Int) {
  require 1 <= size, 0 <= bucket <= size
  require every i in 0..size { count_at(folded, i) == subtree(sums, size + i) }
  claim sum_before(folded, bucket) == beyond(sums, size) - beyond(sums, size + bucket)
  decreases bucket

  if bucket > 0 {
    subtrees_add_up(sums, folded, size, bucket - 1)
    unfold subtree(sums, size + bucket - 1)
  }
}

proof fn beyond_a_report(sums: [u64], before: [u64], more: [u64], at: Int, end: Int, node: Int) {
  require seconds.is_sum(sums, before, more, at), seconds.ends_by(more, end - at)
  require 0 <= at, 1 <= node, end <= node, end <= sums.size
  claim beyond(sums, node) == beyond(before, node)
  decreases max(sums.size - node, 0)

  seconds.sums_add(sums, before, more, at, node)
  seconds.sums_stop(more, end - at, node - at)
  if node < sums.size { beyond_a_report(sums, before, more, at, end, 2 * node) }
}

// A report that's `folds` levels below the nodes `from..2 * from` only counts at its own level.
proof fn report_counts_once(
  sums: [u64],
  before: [u64],
  more: [u64],
  at: Int,
  from: Int,
  to: Int,
  folds: Int,
) {
  require 0 <= folds,
    1 <= from <= to <= 2 * from,
    from << folds <= at,
    (2 * from) << folds <= sums.size
  require seconds.is_sum(sums, before, more, at), seconds.ends_by(more, ((2 * from) << folds) - at)
  claim beyond(sums, from) - beyond(sums, to)
    == beyond(before, from) - beyond(before, to) + sum_before(more, (to << folds) - at)
  decreases folds

  prove from <= from << folds

  beyond_steps(sums, from)
  beyond_steps(sums, to)
  beyond_steps(before, from)
  beyond_steps(before, to)
  seconds.sums_add(sums, before, more, at, from)
  seconds.sums_add(sums, before, more, at, to)
  if folds == 0 {
    beyond_a_report(sums, before, more, at, 2 * from, 2 * from)
    beyond_a_report(sums, before, more, at, 2 * from, 2 * to)
  } else {
    seconds.shift_once(from, folds - 1)
    seconds.shift_once(2 * from, folds - 1)
    seconds.shift_once(to, folds - 1)
    prove 2 * from <= (2 * from) << (folds - 1)
    report_counts_once(sums, before, more, at, 2 * from, 2 * to, folds - 1)
  }
}
