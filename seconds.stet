// The terms in which claims describe a list of counts, however it's stored. None of this is built.

part proofs/sums

import ./grid { max_folds }

// A count, or zero outside the list.
pub spec fn count_at(counts: [u64], index: Int) -> Int {
  if 0 <= index < counts.size { counts[index] } else { 0 }
}

// The sum of the counts before an index, which may be outside the list.
pub spec fn sum_before(counts: [u64], index: Int) -> Int {
  claim result >= 0
  decreases index

  if index <= 0 { 0 } else { sum_before(counts, index - 1) + count_at(counts, index - 1) }
}

pub spec fn total_of(counts: [u64]) -> Int { sum_before(counts, counts.size) }

// Whether there are only zeros from this index on.
pub spec fn ends_by(counts: [u64], end: Int) -> Bool {
  every i in 0..counts.size { i < end or counts[i] == 0 }
}

// Whether the list has a histogram's `size` counts and then zeros. The first and last of those
// aren't zero, and they add up to the total.
pub spec fn is_trimmed(counts: [u64], size: Int, total: Int) -> Bool {
  0 <= size <= counts.size
    and ends_by(counts, size)
    and (size == 0 or (counts[0] != 0 and counts[size - 1] != 0))
    and total_of(counts) == total
}

// Whether the second with this rank, counting from 1, is at this index, or none has that rank.
pub spec fn is_rank_at(counts: [u64], rank: Int, found: Size?) -> Bool {
  index = found else return total_of(counts) < rank
  index < counts.size and sum_before(counts, index) < rank <= sum_before(counts, index + 1)
}

// Whether `sums` is `counts` with `more` added from index `at` on, as far as there's room.
pub spec fn is_sum(sums: [u64], counts: [u64], more: [u64], at: Int) -> Bool {
  sums.size == counts.size
    and every i in 0..sums.size { sums[i] == counts[i] + count_at(more, i - at) }
}

pub spec fn has_sum_above(counts: [u64], more: [u64], at: Int, most: Int) -> Bool {
  any i in 0..counts.size { counts[i] + count_at(more, i - at) > most }
}

// Whether `more` can be added from index `at` on, with only zeros past the end, and no sum above
// the ceiling.
pub spec fn has_room(counts: [u64], more: [u64], at: Int, ceiling: Int) -> Bool {
  not has_sum_above(counts, more, at, ceiling) and ends_by(more, counts.size - at)
}

pub spec fn pair_at(counts: [u64], index: Int) -> Int {
  count_at(counts, 2 * index) + count_at(counts, 2 * index + 1)
}

// Whether each of `sums` is the sum of two neighbors in `counts`, and none of those is left out.
pub spec fn is_fold(sums: [u64], counts: [u64]) -> Bool {
  2 * sums.size >= counts.size and every i in 0..sums.size { sums[i] == pair_at(counts, i) }
}

// Whether `coarse` is what `fine` comes to with `skipped` zeros in front, after so many folds.
pub spec fn is_folded(coarse: [u64], fine: [u64], skipped: Int, folds: Int) -> Bool {
  opaque

  0 <= folds
    and 0 <= skipped
    and total_of(coarse) == total_of(fine)
    and every i in 0..coarse.size + 1 {
      sum_before(coarse, i) == sum_before(fine, (i << folds) - skipped)
    }
}
