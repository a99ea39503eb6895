part of seconds

// Lemmas about the sums of a list of counts, as it's cut, added to and folded.

pub proof fn sums_grow(counts: [u64], from: Int, to: Int) {
  require from <= to
  claim sum_before(counts, from) <= sum_before(counts, to) <= total_of(counts)
}

pub proof fn total_is_the_sum(counts: [u64]) { claim total_of(counts) == counts.sum() }

pub proof fn sums_of_part(counts: [u64], part: [u64], from: Int, size: Int) {
  require 0 <= size, every i in 0..size { count_at(part, i) == count_at(counts, from + i) }
  claim sum_before(part, size) == sum_before(counts, from + size) - sum_before(counts, from)
}

pub proof fn sum_is_bounded(counts: [u64], size: Int, most: Int) {
  require 0 <= size, 0 <= most, every i in 0..counts.size { counts[i] <= most }
  claim sum_before(counts, size) <= size * most
}

pub proof fn sums_stop(counts: [u64], end: Int, index: Int) {
  require ends_by(counts, end), end <= index
  claim sum_before(counts, index) == total_of(counts)
}

pub proof fn count_is_within_total(counts: [u64]) {
  claim every i in 0..counts.size { counts[i] <= total_of(counts) }
}

// Dropping zeros from either end of a list, or padding it, keeps its total.
pub proof fn total_of_part(counts: [u64], part: [u64], from: Int) {
  require 0 <= from, every i in 0..part.size { part[i] == count_at(counts, from + i) }
  require every i in 0..counts.size { from <= i < from + part.size or counts[i] == 0 }
  claim total_of(part) == total_of(counts)

  sums_of_part(counts, part, from, part.size)
}

pub proof fn shift_once(n: Int, folds: Int) {
  require folds >= 0
  claim n << (folds + 1) == (2 * n) << folds and n << (folds + 1) == 2 * (n << folds)
}

pub proof fn sums_add(sums: [u64], counts: [u64], more: [u64], at: Int, index: Int) {
  require 0 <= at, is_sum(sums, counts, more, at), ends_by(more, counts.size - at)
  claim sum_before(sums, index) == sum_before(counts, index) + sum_before(more, index - at)
  claim total_of(sums) == total_of(counts) + total_of(more)

  sums_add_up_to(sums, counts, more, at, sums.size)
}

proof fn sums_add_up_to(sums: [u64], counts: [u64], more: [u64], at: Int, index: Int) {
  require 0 <= at, is_sum(sums, counts, more, at), ends_by(more, counts.size - at)
  claim sum_before(sums, index) == sum_before(counts, index) + sum_before(more, index - at)
  decreases max(index, 0)

  if index > 0 { sums_add_up_to(sums, counts, more, at, index - 1) }
}

// No one sum is more than the two totals.
pub proof fn sums_are_within_totals(counts: [u64], more: [u64], at: Int, ceiling: Int) {
  require total_of(counts) + total_of(more) <= ceiling
  claim not has_sum_above(counts, more, at, ceiling)
}

pub proof fn shift_grows(n: Int, fewer: Int, more: Int) {
  require 0 <= n, 0 <= fewer <= more
  claim n <= n << fewer <= n << more
}

pub proof fn all_sums_add(sums: [u64], counts: [u64], more: [u64], at: Int) {
  require 0 <= at, is_sum(sums, counts, more, at), ends_by(more, counts.size - at)
  claim every i in 0..counts.size + 1 {
    sum_before(sums, i) == sum_before(counts, i) + sum_before(more, i - at)
  }
}

pub proof fn pairs_are_within_total(counts: [u64]) {
  claim every i in 0..counts.size { pair_at(counts, i) <= total_of(counts) }
}

pub proof fn sums_fold(sums: [u64], counts: [u64], index: Int) {
  require is_fold(sums, counts)
  claim sum_before(sums, index) == sum_before(counts, 2 * index)
  decreases max(index, 0)

  if index > 0 { sums_fold(sums, counts, index - 1) }
}

// A list has only zeros after the index at which it reaches its total.
pub proof fn ends_at_its_total(counts: [u64], end: Int) {
  require sum_before(counts, end) == total_of(counts)
  claim ends_by(counts, end)
}

pub proof fn folded_at(coarse: [u64], fine: [u64], skipped: Int, folds: Int, index: Int) {
  require 0 <= folds, is_folded(coarse, fine, skipped, folds)
  claim sum_before(coarse, index) == sum_before(fine, index * (1 << folds) - skipped)
  claim total_of(coarse) == total_of(fine) and 0 <= skipped

  if index > coarse.size {
    sums_grow(fine, (coarse.size << folds) - skipped, index * (1 << folds) - skipped)
  }
}

pub proof fn shifted_is_unfolded(shifted: [u64], fine: [u64], skipped: Int) {
  require 0 <= skipped, ends_by(fine, shifted.size - skipped)
  require every i in 0..shifted.size { shifted[i] == count_at(fine, i - skipped) }
  claim is_folded(shifted, fine, skipped, 0)

  prove every i in 0..shifted.size + 1 { sum_before(shifted, i) == sum_before(fine, i - skipped) }

  sums_stop(fine, shifted.size - skipped, shifted.size - skipped)
}

pub proof fn folded_again(next: [u64], coarse: [u64], fine: [u64], skipped: Int, folds: Int) {
  require 0 <= folds, is_folded(coarse, fine, skipped, folds), is_fold(next, coarse)
  claim is_folded(next, fine, skipped, folds + 1)

  prove every i in 0..next.size + 1 {
    sum_before(next, i) == sum_before(fine, (i << (folds + 1)) - skipped)
  } by {
    sums_fold(next, coarse, i)
    folded_at(coarse, fine, skipped, folds, 2 * i)
  }

  sums_stop(coarse, coarse.size, 2 * next.size)
}

// A position is a whole number of runs, and some counts that are left over.
pub proof fn position_splits(at: Int, folds: Int) {
  require 0 <= at <= 1 << 62, 0 <= folds <= max_folds
  claim at == ((at >> folds) << folds) + (at & ((1 << folds) - 1))
  claim 0 <= at & ((1 << folds) - 1) < 1 << folds and 0 <= at >> folds <= at
}

// Counts that were folded by themselves, and then moved by whole runs, are in the right buckets.
pub proof fn folded_in_place(
  coarse: [u64],
  fine: [u64],
  runs: Int,
  skipped: Int,
  folds: Int,
  size: Int,
) {
  require 0 <= folds, 0 <= runs, 0 <= size, is_folded(coarse, fine, skipped, folds)

  spec at = (runs << folds) + skipped

  require ends_by(fine, (size << folds) - at)

  claim ends_by(coarse, size - runs) and total_of(coarse) == total_of(fine)
  claim every i in 0..size + 1 {
    sum_before(coarse, i - runs) == sum_before(fine, (i << folds) - at)
  }

  prove every i in 0..size + 1 {
    sum_before(coarse, i - runs) == sum_before(fine, (i << folds) - at)
  } by {
    folded_at(coarse, fine, skipped, folds, i - runs)
  }
}
