// The terms in which claims describe a list of counts, however it's stored. None of this is built.

// A count, or zero outside the list.
pub spec fn count_at(counts: [u64], index: Int) -> Int {
  if 0 <= index < counts.size { counts[index] } else { 0 }
}

// The sum of the counts before an index, which may be outside the list.
pub spec fn sum_before(counts: [u64], index: Int) -> Int {
  claim result >= 0
  decreases index

  if index <= 0 { 0 } else { sum_before(counts, index - 1) + count_at(counts, index - 1) }
}

pub spec fn total_of(counts: [u64]) -> Int { sum_before(counts, counts.size) }

// Whether there are only zeros from this index on.
pub spec fn ends_by(counts: [u64], end: Int) -> Bool {
  every i in 0..counts.size { i < end or counts[i] == 0 }
}

// Whether the list has a histogram's `size` counts and then zeros. The first and last of those
// aren't zero, and they add up to the total.
pub spec fn is_trimmed(counts: [u64], size: Int, total: Int) -> Bool {
  0 <= size <= counts.size
    and ends_by(counts, size)
    and (size == 0 or (counts[0] != 0 and counts[size - 1] != 0))
    and total_of(counts) == total
}

// Whether the second with this rank, counting from 1, is at this index, or none has that rank.
pub spec fn is_rank_at(counts: [u64], rank: Int, found: Size?) -> Bool {
  index = found else return total_of(counts) < rank
  index < counts.size and sum_before(counts, index) < rank <= sum_before(counts, index + 1)
}

// Whether `sums` is `counts` with `more` added from index `at` on, as far as there's room.
pub spec fn is_sum(sums: [u64], counts: [u64], more: [u64], at: Int) -> Bool {
  sums.size == counts.size
    and every i in 0..sums.size { sums[i] == counts[i] + count_at(more, i - at) }
}

pub spec fn has_sum_above(counts: [u64], more: [u64], at: Int, most: Int) -> Bool {
  any i in 0..counts.size { counts[i] + count_at(more, i - at) > most }
}

// Whether `more` can be added from index `at` on, with only zeros past the end, and no sum above
// the ceiling.
pub spec fn has_room(counts: [u64], more: [u64], at: Int, ceiling: Int) -> Bool {
  not has_sum_above(counts, more, at, ceiling) and ends_by(more, counts.size - at)
}

pub spec fn pair_at(counts: [u64], index: Int) -> Int {
  count_at(counts, 2 * index) + count_at(counts, 2 * index + 1)
}

// Whether each of `sums` is the sum of two neighbors in `counts`, and none of those is left out.
pub spec fn is_fold(sums: [u64], counts: [u64]) -> Bool {
  2 * sums.size >= counts.size and every i in 0..sums.size { sums[i] == pair_at(counts, i) }
}

pub proof fn sums_grow(counts: [u64], from: Int, to: Int) {
  require from <= to
  claim sum_before(counts, from) <= sum_before(counts, to) <= total_of(counts)
}

pub proof fn total_is_the_sum(counts: [u64]) { claim total_of(counts) == counts.sum() }

pub proof fn sums_of_part(counts: [u64], part: [u64], from: Int, size: Int) {
  require 0 <= size, every i in 0..size { count_at(part, i) == count_at(counts, from + i) }
  claim sum_before(part, size) == sum_before(counts, from + size) - sum_before(counts, from)
}

pub proof fn sum_is_bounded(counts: [u64], size: Int, most: Int) {
  require 0 <= size, 0 <= most, every i in 0..counts.size { counts[i] <= most }
  claim sum_before(counts, size) <= size * most
}

pub proof fn sums_stop(counts: [u64], end: Int, index: Int) {
  require ends_by(counts, end), end <= index
  claim sum_before(counts, index) == total_of(counts)
}

pub proof fn sums_start(counts: [u64], index: Int) {
  require every i in 0..counts.size { i >= index or counts[i] == 0 }
  claim sum_before(counts, index) == 0
}

pub proof fn count_is_within_total(counts: [u64]) {
  claim every i in 0..counts.size { counts[i] <= total_of(counts) }

  prove every i in 0..counts.size { counts[i] <= total_of(counts) } by {
    sums_grow(counts, i, i + 1)
  }
}

// Dropping zeros from either end of a list, or padding it, keeps its total.
pub proof fn total_of_part(counts: [u64], part: [u64], from: Int) {
  require 0 <= from, every i in 0..part.size { part[i] == count_at(counts, from + i) }
  require every i in 0..counts.size { from <= i < from + part.size or counts[i] == 0 }
  claim total_of(part) == total_of(counts)

  sums_of_part(counts, part, from, part.size)
  sums_start(counts, from)
  sums_stop(counts, from + part.size, from + part.size)
}

pub proof fn shift_once(n: Int, folds: Int) {
  require folds >= 0
  claim n << (folds + 1) == (2 * n) << folds and n << (folds + 1) == 2 * (n << folds)
}

pub proof fn sums_add(sums: [u64], counts: [u64], more: [u64], at: Int, index: Int) {
  require 0 <= at, is_sum(sums, counts, more, at), ends_by(more, counts.size - at)
  claim sum_before(sums, index) == sum_before(counts, index) + sum_before(more, index - at)
  claim total_of(sums) == total_of(counts) + total_of(more)

  sums_add_up_to(sums, counts, more, at, index)
  sums_add_up_to(sums, counts, more, at, sums.size)
  sums_stop(more, counts.size - at, counts.size - at)
}

proof fn sums_add_up_to(sums: [u64], counts: [u64], more: [u64], at: Int, index: Int) {
  require 0 <= at, is_sum(sums, counts, more, at), ends_by(more, counts.size - at)
  claim sum_before(sums, index) == sum_before(counts, index) + sum_before(more, index - at)
  decreases max(index, 0)

  if index > 0 { sums_add_up_to(sums, counts, more, at, index - 1) }
}

// No one sum is more than the two totals.
pub proof fn sums_are_within_totals(counts: [u64], more: [u64], at: Int, ceiling: Int) {
  require total_of(counts) + total_of(more) <= ceiling
  claim not has_sum_above(counts, more, at, ceiling)

  count_is_within_total(counts)
  count_is_within_total(more)
}

pub proof fn shift_grows(n: Int, fewer: Int, more: Int) {
  require 0 <= n, 0 <= fewer <= more
  claim n <= n << fewer <= n << more
}
