part of levels

// Adds up reports that are known to fit a grid. Short ones are handled in blocks of bytes, either
// one by one or by batching.stet. Long ones go to tallying.stet, in rows of counters of any size.

// A batch or a tally is mostly zeros if the reports are far apart. So it's only used if it has no
// more than about this many counters for each of their buckets.
const max_sparseness = 4

// The seconds in each of the target's buckets. A counter is only widened for a count that's part of
// one of those, so they end up as small as they can be.
fn add_up(reports: [Histogram], target: Grid, found: Survey) -> Counters {
  proved require can_add_up(reports, target, found.total), found.total == all_seconds(reports)
  proved require found.long_total == share_total(reports, false),
    found.suits(reports, target),
    found.total > 0
  claim never panics
  claim result.has_size(target.size)
  claim every i in 0..target.size + 1 {
    sum_before(result.list(), i) == all_seconds_below(reports, target.edge(i))
  }

  prove every i in 0..target.size + 1 {
    share(reports, true, target, i) + share(reports, false, target, i)
        == all_seconds_below(reports, target.edge(i))
      and 0 <= share(reports, true, target, i) <= found.total - found.long_total
      and 0 <= share(reports, false, target, i) <= found.long_total
  } by {
    shares_make_the_whole(reports, target, i)
  }

  if found.long_total == found.total { return add_up_long(reports, target, found) }

  folds = folds_between(found.narrowest(), target.width)
  var sums = if is_worth_a_batch(reports.size, folds, target.size, found.buckets) {
    add_up_in_batches(reports, target, folds, found.total)
  } else {
    add_up_one_by_one(reports, target, found.total)
  }

  if found.long_total > 0 {
    long = add_up_long(reports, target, found)
    proof total_is_at_the_end(sums, target.size)
    sums.add(long, 0, found.total)
  }

  sums
}

// The sum of the short reports, which are each folded straight into it.
simd fn add_up_one_by_one(reports: [Histogram], target: Grid, total: u64) -> Counters {
  proved require can_add_up(reports, target, total)
  claim never panics
  claim is_share(result, reports, true, target)

  proof no_share(reports, true, target)
  var sums = counters.zeros(target.size)
  for done, report in reports {
    invariant is_share(sums, reports[..done], true, target)

    proof share_grows(reports, done, true, target)
    if not report.is_short() { continue }

    span = report.grid()
    folds = folds_between(span.width, target.width)
    at = buckets_in(span.start - target.start, span.width)
    proof is_next(reports, done, target, at, folds)
    proof total_is_at_the_end(sums, target.size)
    if folds <= max_block_folds {
      prove target.size << folds <= sums.list().size << folds
      report.add_short_to(edit sums, at, folds)
      proof seconds.ends_at_its_total(sums.list(), target.size)
    } else {
      runs = report.sums_of_runs(at, folds)
      proof runs_are_in_place(report, runs.list(), at, folds, target.size)
      sums.add(runs, at >> folds, total)
    }
  }

  sums
}
