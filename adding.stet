part of levels

// Adds up reports that are known to fit a grid. Short ones are handled in blocks of bytes, and long
// ones in rows of counters of any size.

// The seconds in each of the target's buckets. A counter is only widened for a count that's part of
// one of those, so they end up as small as they can be.
fn add_up(reports: [Histogram], target: Grid, found: Survey) -> Counters {
  if found.long_total == found.total { return add_up_long(reports, target, found) }

  folds = folds_between(found.narrowest(), target.width)
  var sums = if is_worth_a_batch(reports.size, folds, target.size, found.buckets) {
    add_up_in_batches(reports, target, folds, found.total)
  } else {
    add_up_one_by_one(reports, target, found.total)
  }

  if found.long_total > 0 {
    sums.add(add_up_long(reports, target, found), 0, found.total)
  }

  sums
}

// A batch has to be cleared and folded, which only pays for several reports that aren't far apart.
fn is_worth_a_batch(reports: Size, folds: Int, target_size: Int, report_buckets: Int) -> Bool {
  reports > 4 and target_size <= min(batch.max_size, 2048 + 4 * report_buckets) >> folds
}

// The sum of the short reports, which are each folded straight into it.
simd fn add_up_one_by_one(reports: [Histogram], target: Grid, total: u64) -> Counters {
  var sums = counters.zeros(target.size)
  for report in reports {
    if not report.is_short() { continue }

    span = report.grid()
    folds = folds_between(span.width, target.width)
    at = buckets_in(span.start - target.start, span.width)
    if folds <= max_block_folds {
      report.add_short_to(edit sums, at, folds)
    } else {
      sums.add(report.sums_of_runs(at, folds), at >> folds, total)
    }
  }

  sums
}

// The sum of the short reports, in batches.
fn add_up_in_batches(reports: [Histogram], target: Grid, folds: Size, total: u64) -> Counters {
  var pending = Batch(target.size, folds)
  var done = fill_batch(edit pending, reports, target)
  var sums = pending.folded()
  while done < reports.size {
    decreases reports.size - done

    pending.clear()
    done += fill_batch(edit pending, reports[done..], target)
    sums.add(pending.folded(), 0, total)
  }

  sums
}

// Adds short reports to an empty batch until it's full, and returns how far it got.
simd fn fill_batch(edit pending: Batch, reports: [Histogram], target: Grid) -> Size {
  claim min(1, reports.size) <= result <= reports.size

  // A report's place in the batch is its distance from here, in its own buckets.
  base = target.start - (target.end - target.start)
  var room: u64 = batch.max_seconds
  for done, report in reports {
    match report.form {
      :packed(short) => {
        if short.total() > room { return done }
        room -= short.total()
        at = buckets_in(short.grid().start - base, short.grid().width)
        short.each_shifted_block(
          at & (block_size - 1),
          (index, block) => pending.add(at, index, block),
        )
      }
      :listed(listed) => if listed.is_short() {
        if listed.total > room { return done }
        room -= listed.total
        at = buckets_in(listed.start - base, listed.width)
        listed.each_shifted_block(
          at & (block_size - 1),
          (index, block) => pending.add(at, index, block),
        )
      }
    }
  }

  reports.size
}

// The sum of the reports that aren't short, of which there has to be one.
//
// Reports of one width are added up before they're folded. `tallies[n]` covers the whole target at
// the width that's n folds away from it, and in the end each tally is folded into the one before.
fn add_up_long(reports: [Histogram], target: Grid, found: Survey) -> Counters {
  var deepest = folds_between(found.narrowest(), target.width)
  while deepest > 0 and not is_worth_a_tally(deepest, target.size, found.buckets) { deepest -= 1 }

  var tallies = List<Counters?>.filled(deepest + 1, none)
  for index, report in reports {
    if reports.get(index + 4)?.form is some(:listed(upcoming)) { upcoming.counters.prefetch() }
    :listed(long) = report.form else continue
    if long.total == 0 or long.is_short() { continue }

    folds = folds_between(long.width, target.width)
    at = buckets_in(long.start - target.start, long.width)
    if folds <= deepest {
      add_to(edit tallies[folds], target.size << folds, long.counters, at, found.total)
    } else {
      add_to(edit tallies[0], target.size, report.sums_of_runs(at, folds), at >> folds, found.total)
    }
  }

  for folds in reverse 0..deepest {
    finer = tallies[folds + 1].take() else continue
    if edit tallies[folds] is some(tally) {
      tally.add(finer.folded(), 0, found.total)
    } else {
      tallies[folds] = finer.folded()
    }
  }

  tallies[0].take() else panic("some report is long")
}

inline fn add_to(edit tally: Counters?, size: Size, more: Counters, at: Size, ceiling: u64) {
  if tally is none { tally = counters.zeros(size) }
  if edit tally is some(sums) { sums.add(more, at, ceiling) }
}

// About what stays in a processor's second cache.
const cached_counters = 1 << 16

// A tally is mostly zeros if the reports are far apart, so it's never allowed to be much larger
// than they are. And once a run fills a couple of rows, summing it beats a trip through main
// memory.
fn is_worth_a_tally(folds: Int, target_size: Int, report_buckets: Int) -> Bool {
  size = target_size << folds
  size <= 4 * report_buckets and (folds <= 4 or size <= cached_counters)
}

// Does all of a report's folds at once, by adding up the run of its buckets that goes in each wide
// one. Its first bucket is `at` of its own widths past the edge of some wide bucket.
fn Histogram.sums_of_runs(self, at: Int, folds: Int) -> Counters {
  run = 1 << folds
  skipped = at & (run - 1)
  sums = List.filled_by(((skipped + @size() - 1) >> folds) + 1, i => {
    @seconds_in(max(i * run - skipped, 0), min((i + 1) * run - skipped, @size()))
  })

  counters.narrowest(sums)
}

// A run of 64 buckets is the longest that one shuffle can line up.
const max_block_folds = 6

// Folds a short report, and adds it to `sums`. Its first bucket is `at` of its own widths past the
// start of theirs.
inline fn Histogram.add_short_to(self, edit sums: Counters, at: Size, folds: Size) {
  require folds <= max_block_folds

  shift = at & ((1 << folds) - 1)
  var parts = [blocks.zeros; 5]
  match @form {
    :packed(short) => short.each_shifted_block(shift, (index, block) => { parts[index] = block })
    :listed(listed) => listed.each_shifted_block(shift, (index, block) => { parts[index] = block })
  }

  for _ in 0..folds {
    parts[0] = blocks.folded(parts[0], parts[1])
    parts[1] = blocks.folded(parts[2], parts[3])
    parts[2] = blocks.folded(parts[4], blocks.zeros)
    parts[3] = blocks.zeros
    parts[4] = blocks.zeros
  }

  var added = blocks.zeros
  for next in (at >> folds)..((at + @size() - 1) >> folds) + 1 by block_size {
    sums.add_block(parts[0], next)
    for k in 0..block_size { added[k] = added[k] +% parts[0][k] }
    for index in 0..3 { parts[index] = parts[index + 1] }
  }

  if rows.sum(added) != @total_seconds() { panic("a merge keeps every second") }
}
