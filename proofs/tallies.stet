part of levels

// Lemmas about the tallies in which long reports are added up.

spec fn tally_before(tally: Counters?, index: Int) -> Int {
  if tally is some(sums) { sum_before(sums.list(), index) } else { 0 }
}

spec fn is_tally(tally: Counters?, size: Int) -> Bool {
  if tally is some(sums) { sums.has_size(size) } else { true }
}

spec fn are_tallies(tallies: [Counters?], size: Int) -> Bool {
  every folds in 0..tallies.size { is_tally(tallies[folds], size << folds) }
}

// Whether there's a tally for the target's width, and the finest one isn't too large to allocate.
spec fn are_small_enough(count: Int, size: Int) -> Bool {
  size >= 1 and 0 <= count - 1 <= max_folds and size << (count - 1) <= max_sparseness * max_buckets
}

// The seconds that the first `count` tallies have before one of the target's buckets.
spec fn tallied(tallies: [Counters?], count: Int, bucket: Int) -> Int {
  claim result >= 0
  decreases max(count, 0)

  if count <= 0 or count > tallies.size { return 0 }
  tallied(tallies, count - 1, bucket) + tally_before(tallies[count - 1], bucket << (count - 1))
}

proof fn tally_is_within(tallies: [Counters?], count: Int, folds: Int, bucket: Int) {
  require 0 <= folds < count <= tallies.size
  claim tally_before(tallies[folds], bucket << folds) <= tallied(tallies, count, bucket)
  decreases count

  if folds < count - 1 { tally_is_within(tallies, count - 1, folds, bucket) }
}

proof fn one_tally_changes(
  tallies: [Counters?],
  before: [Counters?],
  count: Int,
  folds: Int,
  bucket: Int,
) {
  require 0 <= count <= tallies.size, tallies.size == before.size, 0 <= folds < tallies.size
  require every other in 0..count { other == folds or tallies[other] == before[other] }
  claim tallied(tallies, count, bucket)
    == tallied(before, count, bucket)
      + if folds >= count {
        0
      } else {
        tally_before(tallies[folds], bucket << folds) - tally_before(before[folds], bucket << folds)
      }

  decreases count

  if count > 0 { one_tally_changes(tallies, before, count - 1, folds, bucket) }
}

proof fn tally_folds(coarse: Counters, finer: Counters, size: Int, folds: Int) {
  require 0 <= size, 0 <= folds, finer.has_size(size << (folds + 1)), coarse.is_tidy()
  require coarse.list().size == (finer.list().size / 2).round_up(rows.lanes),
    seconds.is_fold(coarse.list(), finer.list())
  claim coarse.has_size(size << folds)
  claim every i in 0..size + 1 {
    sum_before(coarse.list(), i << folds) == sum_before(finer.list(), i << (folds + 1))
  } by {
    seconds.sums_fold(coarse.list(), finer.list(), i << folds)
  }
}
