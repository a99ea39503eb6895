part of levels

// Adds up the long reports, which are those that have seconds and aren't short.

// Each report's counters are in an allocation of their own, so the processor can't guess where the
// next are. Asking for them this many reports early gives them time to arrive.
const prefetch_distance = 4

// The sum of the reports that aren't short, of which there has to be one.
//
// Reports of one width are added up before they're folded. `tallies[n]` covers the whole target at
// the width that's n folds away from it, and in the end each tally is folded into the one before.
fn add_up_long(reports: [Histogram], target: Grid, found: Survey) -> Counters {
  proved require can_add_up(reports, target, found.total), found.suits(reports, target)
  proved require share_total(reports, false) > 0
  claim never panics
  claim is_share(result, reports, false, target)

  var deepest = folds_between(found.narrowest(), target.width)
  while deepest > 0 and not is_worth_a_tally(deepest, target.size, found.buckets) { deepest -= 1 }

  prove target.size << deepest <= max_sparseness * max_buckets

  var tallies = List<Counters?>.filled(deepest + 1, none)
  prove every i in 0..target.size + 1 { tallied(tallies, deepest + 1, i) == 0 } by {
    nothing_tallied(tallies, deepest + 1, i)
  }

  for index, report in reports {
    invariant tallies.size == deepest + 1 and are_tallies(tallies, target.size)
    invariant every i in 0..target.size + 1 {
      tallied(tallies, deepest + 1, i) == share(reports[..index], false, target, i)
    }

    proof share_grows(reports, index, false, target)
    proof is_well_formed(report)
    prove report.size() > 0
        or every i in 0..target.size + 1 { report.seconds_below(target.edge(i)) == 0 } by {
      prove every i in 0..target.size + 1 {
        report.seconds_below(target.edge(i)) <= report.total_seconds()
          and report.seconds_below(target.edge(i)) >= 0
      } by {
        below_is_within_total(report, target.edge(i))
      }
    }

    if reports.get(index + prefetch_distance)?.form is some(:listed(upcoming)) {
      upcoming.counters.prefetch()
    }

    :listed(long) = report.form else continue
    if long.total == 0 or long.is_short() { continue }

    folds = folds_between(long.width, target.width)
    at = buckets_in(long.start - target.start, long.width)
    proof is_next(reports, index, target, at, folds)
    if folds <= deepest {
      proof seconds.shift_grows(target.size, folds, deepest)
      add_to(edit tallies, target.size, folds, long.counters, at, found.total)
    } else {
      runs = report.sums_of_runs(at, folds)
      proof runs_are_in_place(report, runs.list(), at, folds, target.size)
      add_to(edit tallies, target.size, 0, runs, at >> folds, found.total)
    }
  }

  proof share_is_within_total(reports, reports.size, false, target)
  for folds in reverse 0..deepest {
    invariant tallies.size == deepest + 1 and are_tallies(tallies, target.size)
    invariant every i in 0..target.size + 1 {
      tallied(tallies, folds + 1, i) == share(reports, false, target, i)
    }

    fold_tally(edit tallies, proof_only(target.size), folds, found.total)
  }

  proof share_ends_with_its_total(reports, false, target)
  tallies[0].take() else panic("some report is long")
}

// About what stays in a processor's second cache.
const cached_counters = 1 << 16

// Beyond this many folds, a wide bucket's run of narrow ones fills two rows or more.
const max_uncached_folds = 4

// Summing such runs straight from the report beats a trip through main memory, so their tally has
// to stay in the cache. README.md's estimate of working memory follows from these limits.
fn is_worth_a_tally(folds: Int, target_size: Int, report_buckets: Int) -> Bool {
  size = target_size << folds
  size <= max_sparseness * report_buckets
    and (folds <= max_uncached_folds or size <= cached_counters)
}

// Adds counts to the tally that's `folds` folds away from a target of `size` buckets.
inline fn add_to(
  edit tallies: [Counters?],
  size: Size,
  folds: Size,
  more: Counters,
  at: Size,
  ceiling: u64,
) {
  spec before = old tallies

  require folds < tallies.size
  proved require folds <= 60, size << folds <= max_sparseness * max_buckets
  proved require are_tallies(tallies, size),
    more.is_tidy(),
    more.fits((size << folds).round_up(rows.lanes), at)
  proved require seconds.ends_by(more.list(), (size << folds) - at)
  proved require tallied(tallies, tallies.size, size) + total_of(more.list()) <= ceiling
  claim never panics
  claim are_tallies(tallies, size)
  claim every i in 0..size + 1 {
    tallied(tallies, tallies.size, i)
      == tallied(before, before.size, i) + sum_before(more.list(), (i << folds) - at)
  }

  proof tally_is_within(tallies, tallies.size, folds, size)
  edit tally = tallies[folds]
  if tally is none { tally = counters.zeros(size << folds) }

  if edit tally is some(sums) {
    proof total_is_at_the_end(sums, size << folds)
    sums.add(more, at, ceiling)
  }

  prove every i in 0..size + 1 {
    tallied(tallies, tallies.size, i)
      == tallied(before, before.size, i) + sum_before(more.list(), (i << folds) - at)
  } by {
    one_tally_changes(tallies, before, tallies.size, folds, i)
  }
}

// Folds the next finer tally into this one.
inline fn fold_tally(edit tallies: [Counters?], size: ProofOnly<Int>, folds: Size, ceiling: u64) {
  spec before = old tallies

  proved require size >= 1,
    folds + 1 < tallies.size,
    are_tallies(tallies, size),
    tallied(tallies, folds + 2, size) <= ceiling
  claim never panics
  claim are_tallies(tallies, size)
  claim every i in 0..size + 1 {
    tallied(tallies, folds + 1, i) == tallied(before, folds + 2, i)
  }

  prove tallied(before, folds + 2, size)
    >= tally_before(before[folds], size << folds)
      + tally_before(before[folds + 1], size << (folds + 1))
  if tallies[folds + 1].take() is some(finer) {
    proof total_is_at_the_end(finer, size << (folds + 1))
    folded = finer.folded()
    proof tally_folds(folded, finer, size, folds)
    if edit tallies[folds] is some(tally) {
      proof total_is_at_the_end(tally, size << folds)
      tally.add(folded, 0, ceiling)
    } else {
      tallies[folds] = folded
    }
  }

  prove every i in 0..size + 1 {
    tallied(tallies, folds + 1, i) == tallied(before, folds + 2, i)
  } by {
    one_tally_changes(tallies, before, folds + 1, folds, i)
  }
}
