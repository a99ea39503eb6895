part of levels

// Adds up the long reports, which are those that have seconds and aren't short.
//
// Reports of one width are added up before they're folded. `tallies[n]` covers the whole target at
// the width that's n folds away from it, and in the end each tally is folded into the one before.

// The sum of the long reports, of which there has to be one.
fn add_up_long(reports: [Histogram], target: Grid, found: Survey) -> Counters {
  proved require can_add_up(reports, target, found.total), found.suits(reports, target)
  proved require share_total(reports, false) > 0
  claim never panics
  claim is_share(result, reports, false, target)

  deepest =
    deepest_tally(folds_between(found.narrowest(), target.width), target.size, found.buckets)
  var tallies = List<Counters?>.filled(deepest + 1, none)
  fill_tallies(edit tallies, reports, target, found.total)
  proof share_is_within_total(reports, reports.size, false, target)
  fold_tallies(edit tallies, proof_only(target.size), found.total)
  proof share_ends_with_its_total(reports, false, target)
  tallies[0].take() else panic("some report is long")
}

// The most folds that get a tally, when the narrowest report takes `needed`.
inline fn deepest_tally(needed: Size, target_size: Int, report_buckets: Int) -> Size {
  proved require 1 <= target_size <= max_buckets, 0 <= report_buckets <= max_buckets
  proved require needed <= max_folds, target_size << needed <= 2 * grid.max_level
  claim never panics
  claim result <= needed and target_size << result <= max_sparseness * max_buckets

  var deepest = needed
  while deepest > 0 and not is_worth_a_tally(deepest, target_size, report_buckets) { deepest -= 1 }

  deepest
}

// About what stays in a processor's second cache.
const cached_counters = 1 << 16

// Beyond this many folds, a wide bucket's run of narrow ones fills two rows or more.
const max_uncached_folds = 4

// Summing such runs straight from the report beats a trip through main memory, so their tally has
// to stay in the cache. README.md's estimate of working memory follows from these limits.
fn is_worth_a_tally(folds: Int, target_size: Int, report_buckets: Int) -> Bool {
  size = target_size << folds
  size <= max_sparseness * report_buckets
    and (folds <= max_uncached_folds or size <= cached_counters)
}

// Each report's counters are in an allocation of their own, so the processor can't guess where the
// next are. Asking for them this many reports early gives them time to arrive.
const prefetch_distance = 4

// Adds each long report to tallies that start out empty.
inline fn fill_tallies(edit tallies: [Counters?], reports: [Histogram], target: Grid, total: u64) {
  proved require can_add_up(reports, target, total), are_small_enough(tallies.size, target.size)
  proved require every folds in 0..tallies.size { tallies[folds] is none }
  claim never panics
  claim are_tallies(tallies, target.size)
  claim every i in 0..target.size + 1 {
    tallied(tallies, tallies.size, i) == share(reports, false, target, i)
  }

  for index, report in reports {
    invariant every i in 0..target.size + 1 {
      tallied(tallies, tallies.size, i) == share(reports[..index], false, target, i)
    }

    proof share_grows(reports, index, false, target)
    proof is_well_formed(report)
    proof below_the_edges(report, target)
    if reports.get(index + prefetch_distance) is some(upcoming) { upcoming.prefetch() }
    listed = report.if_long() else continue
    proof share_is_within_total(reports, index + 1, false, target)
    report.add_to_tallies(edit tallies, listed, target, total)
  }
}

// Adds a long report, which is stored in `listed`, to the tally of its width. One that's too narrow
// to have a tally is folded by itself, and goes to the target's.
inline fn Histogram.add_to_tallies(
  self,
  edit tallies: [Counters?],
  listed: Listed,
  target: Grid,
  ceiling: u64,
) {
  spec before = old tallies

  proved require @size() > 0, @nests_in(target)
  proved require @list() == listed.counters.list(), @grid() == listed.grid()
  proved require are_tallies(tallies, target.size), are_small_enough(tallies.size, target.size)
  proved require tallied(tallies, tallies.size, target.size) + @total_seconds() <= ceiling
  claim never panics
  claim are_tallies(tallies, target.size)
  claim every i in 0..target.size + 1 {
    tallied(tallies, tallies.size, i)
      == tallied(before, before.size, i) + @seconds_below(target.edge(i))
  }

  folds = folds_between(listed.width, target.width)
  at = buckets_in(listed.start - target.start, listed.width)
  proof is_well_formed(self)
  proof is_placed(self, target, at, folds)
  if folds < tallies.size {
    proof seconds.shift_grows(target.size, folds, tallies.size - 1)
    add_to_tally(edit tallies, target.size, folds, listed.counters, at, ceiling)
  } else {
    runs = @sums_of_runs(at, folds)
    proof runs_are_in_place(self, runs.list(), at, folds, target.size)
    add_to_tally(edit tallies, target.size, 0, runs, at >> folds, ceiling)
  }
}

// Adds counts to the tally that's `folds` folds away from a target of `size` buckets.
inline fn add_to_tally(
  edit tallies: [Counters?],
  size: Size,
  folds: Size,
  more: Counters,
  at: Size,
  ceiling: u64,
) {
  spec before = old tallies

  require folds < tallies.size
  proved require folds <= max_folds, size << folds <= max_sparseness * max_buckets
  proved require are_tallies(tallies, size),
    more.is_tidy(),
    more.fits((size << folds).round_up(rows.lanes), at)
  proved require seconds.ends_by(more.list(), (size << folds) - at)
  proved require tallied(tallies, tallies.size, size) + total_of(more.list()) <= ceiling
  claim never panics
  claim are_tallies(tallies, size)
  claim every i in 0..size + 1 {
    tallied(tallies, tallies.size, i)
      == tallied(before, before.size, i) + sum_before(more.list(), (i << folds) - at)
  }

  proof tally_is_within(tallies, tallies.size, folds, size)
  edit tally = tallies[folds]
  if tally is none { tally = counters.zeros(size << folds) }

  if edit tally is some(sums) {
    proof total_is_at_the_end(sums, size << folds)
    sums.add(more, at, ceiling)
  }

  prove every i in 0..size + 1 {
    tallied(tallies, tallies.size, i)
      == tallied(before, before.size, i) + sum_before(more.list(), (i << folds) - at)
  } by {
    one_tally_changes(tallies, before, tallies.size, folds, i)
  }
}

// Folds each tally into the one before, until the first has all of their seconds.
inline fn fold_tallies(edit tallies: [Counters?], size: ProofOnly<Int>, ceiling: u64) {
  spec before = old tallies

  proved require size >= 1, tallies.size >= 1, are_tallies(tallies, size)
  proved require tallied(tallies, tallies.size, size) <= ceiling
  claim never panics
  claim are_tallies(tallies, size)
  claim every i in 0..size + 1 { tallied(tallies, 1, i) == tallied(before, before.size, i) }

  for folds in reverse 0..tallies.size - 1 {
    // The tallies that are left have all the seconds, each in its bucket.
    invariant every i in 0..size + 1 {
      tallied(tallies, folds + 1, i) == tallied(before, before.size, i)
    }

    fold_tally(edit tallies, size, folds, ceiling)
  }
}

// Folds the next finer tally into this one.
inline fn fold_tally(edit tallies: [Counters?], size: ProofOnly<Int>, folds: Size, ceiling: u64) {
  spec before = old tallies

  proved require size >= 1,
    folds + 1 < tallies.size,
    are_tallies(tallies, size),
    tallied(tallies, folds + 2, size) <= ceiling
  claim never panics
  claim are_tallies(tallies, size)
  claim every i in 0..size + 1 {
    tallied(tallies, folds + 1, i) == tallied(before, folds + 2, i)
  }

  prove tallied(before, folds + 2, size)
    >= tally_before(before[folds], size << folds)
      + tally_before(before[folds + 1], size << (folds + 1))
  if tallies[folds + 1].take() is some(finer) {
    proof total_is_at_the_end(finer, size << (folds + 1))
    folded = finer.folded()
    proof tally_folds(folded, finer, size, folds)
    if edit tallies[folds] is some(tally) {
      proof total_is_at_the_end(tally, size << folds)
      tally.add(folded, 0, ceiling)
    } else {
      tallies[folds] = folded
    }
  }

  prove every i in 0..size + 1 {
    tallied(tallies, folds + 1, i) == tallied(before, folds + 2, i)
  } by {
    one_tally_changes(tallies, before, folds + 1, folds, i)
  }
}
