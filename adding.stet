part of levels

// Adds up reports that are known to fit a grid. Short ones are handled in blocks of bytes, and long
// ones in rows of counters of any size.

// The seconds in each of the target's buckets. A counter is only widened for a count that's part of
// one of those, so they end up as small as they can be.
fn add_up(reports: [Histogram], target: Grid, found: Survey) -> Counters {
  proved require can_add_up(reports, target, found.total), found.total == all_seconds(reports)
  proved require found.long_total == share_total(reports, false),
    found.suits(reports, target),
    found.total > 0
  claim never panics
  claim result.has_size(target.size)
  claim every i in 0..target.size + 1 {
    sum_before(result.list(), i) == all_seconds_below(reports, target.edge(i))
  }

  prove every i in 0..target.size + 1 {
    share(reports, true, target, i) + share(reports, false, target, i)
        == all_seconds_below(reports, target.edge(i))
      and 0 <= share(reports, true, target, i) <= found.total - found.long_total
      and 0 <= share(reports, false, target, i) <= found.long_total
  } by {
    shares_make_the_whole(reports, target, i)
  }

  if found.long_total == found.total { return add_up_long(reports, target, found) }

  folds = folds_between(found.narrowest(), target.width)
  var sums = if is_worth_a_batch(reports.size, folds, target.size, found.buckets) {
    add_up_in_batches(reports, target, folds, found.total)
  } else {
    add_up_one_by_one(reports, target, found.total)
  }

  if found.long_total > 0 {
    long = add_up_long(reports, target, found)
    proof total_is_at_the_end(sums, target.size)
    sums.add(long, 0, found.total)
  }

  sums
}

// A batch has to be cleared and folded, which only pays for several reports that aren't far apart.
fn is_worth_a_batch(reports: Size, folds: Int, target_size: Int, report_buckets: Int) -> Bool {
  proved require 0 <= folds <= 60
  claim if result { target_size << folds <= batch.max_size } by { cases folds }

  reports > 4 and target_size <= min(batch.max_size, 2048 + 4 * report_buckets) >> folds
}

// The sum of the short reports, which are each folded straight into it.
simd fn add_up_one_by_one(reports: [Histogram], target: Grid, total: u64) -> Counters {
  proved require can_add_up(reports, target, total)
  claim never panics
  claim is_share(result, reports, true, target)

  proof no_share(reports, true, target)
  var sums = counters.zeros(target.size)
  for done, report in reports {
    invariant is_share(sums, reports[..done], true, target)

    proof share_grows(reports, done, true, target)
    if not report.is_short() { continue }

    span = report.grid()
    folds = folds_between(span.width, target.width)
    at = buckets_in(span.start - target.start, span.width)
    proof is_next(reports, done, target, at, folds)
    proof total_is_at_the_end(sums, target.size)
    if folds <= max_block_folds {
      prove target.size << folds <= sums.list().size << folds
      report.add_short_to(edit sums, at, folds)
      proof seconds.ends_at_its_total(sums.list(), target.size)
    } else {
      runs = report.sums_of_runs(at, folds)
      proof runs_are_in_place(report, runs.list(), at, folds, target.size)
      sums.add(runs, at >> folds, total)
    }
  }

  sums
}

// The sum of the short reports, in batches.
fn add_up_in_batches(reports: [Histogram], target: Grid, folds: Size, total: u64) -> Counters {
  proved require can_add_up(reports, target, total), is_within_folds(reports, target, folds)
  proved require folds <= 60, target.size << folds <= batch.max_size
  claim never panics
  claim is_share(result, reports, true, target)

  var pending = Batch(target.size, folds)
  var done = fill_batch(edit pending, reports, target)
  var sums = pending.folded()
  while done < reports.size {
    invariant done <= reports.size and is_share(sums, reports[..done], true, target)
    decreases reports.size - done

    pending.clear()
    count = fill_batch(edit pending, reports[done..], target)
    more = pending.folded()
    proof shares_join(reports, done, count, target)
    proof share_is_within_total(reports, done + count, true, target)
    proof total_is_at_the_end(more, target.size)
    sums.add(more, 0, total)
    done += count
  }

  sums
}

// Adds short reports to an empty batch until it's full, and returns how far it got.
simd fn fill_batch(edit pending: Batch, reports: [Histogram], target: Grid) -> Size {
  proved require pending.is_foldable(), pending.is_empty(), pending.result_size() == target.size
  proved require every report in reports {
    report.nests_in(target) and report.can_join(pending, target)
  }

  claim never panics
  claim min(1, reports.size) <= result <= reports.size
  claim pending.has_shape_of(old pending) and pending.is_foldable()
  claim every i in 0..target.size + 1 {
    pending.seconds_before(i) == share(reports[..result], true, target, i)
  }

  proof batch.empty_has_no_seconds(pending)

  // A report's place in the batch is its distance from here, in its own buckets.
  base = target.start - (target.end - target.start)
  var room: u64 = batch.max_seconds
  for done, report in reports {
    // The batch has few enough seconds that no counter can wrap.
    invariant pending.has_shape_of(old pending) and pending.is_foldable()
    invariant total_of(pending.list()) + room == batch.max_seconds

    // It has the short reports so far.
    invariant every i in 0..target.size + 1 {
      pending.seconds_before(i) == share(reports[..done], true, target, i)
    }

    proof share_grows(reports, done, true, target)

    // Each form has its own arm for speed, as in `survey`. With one arm in both, a merge of short
    // reports runs about an eighth more instructions.
    match report.form {
      :packed(packed) => {
        if packed.total() > room { return done }
        room -= packed.total()
        report.add_to_batch(edit pending, packed.grid(), base, proof_only(target))
      }
      :listed(listed) => if listed.is_short() {
        if listed.total > room { return done }
        room -= listed.total
        report.add_to_batch(edit pending, listed.grid(), base, proof_only(target))
      }
    }
  }

  reports.size
}

// Adds a short report, whose grid is `span`, to a batch that has room for its seconds.
inline fn Histogram.add_to_batch(
  self,
  edit pending: Batch,
  span: Grid,
  base: Int,
  target: ProofOnly<Grid>,
) {
  spec before = old pending

  proved require @is_short(), span == @grid(), @nests_in(target), @can_join(pending, target)
  proved require base == target.start - (target.end - target.start)
  proved require pending.is_foldable(), pending.result_size() == target.size
  proved require total_of(pending.list()) + @total_seconds() <= u16.max_value()
  claim never panics
  claim pending.has_shape_of(before) and pending.is_foldable()
  claim total_of(pending.list()) == total_of(before.list()) + @total_seconds()
  claim every i in 0..target.size + 1 {
    pending.seconds_before(i) == before.seconds_before(i) + @seconds_below(target.edge(i))
  }

  spec folds = target.width.trailing_zeros() - span.width.trailing_zeros()
  spec within = (span.start - target.start) / span.width
  proof is_well_formed(self)
  proof is_placed(self, target, within, folds)
  proof grid.is_a_multiple(span.start - base, (target.size << folds) + within, span.width)
  at = buckets_in(span.start - base, span.width)
  prove at == (target.size << folds) + within
  proof seconds.shift_once(target.size, folds)
  @add_blocks_to(edit pending, at)
  proof batch.report_is_counted(pending, before, @list(), within, folds)
}

// Adds a short report's counts to the batch's counters from `at` on.
inline fn Histogram.add_blocks_to(self, edit pending: Batch, at: Int) {
  spec before = (old pending).list()

  proved require at + 5 * block_size <= before.size
  proved require @is_short(), 0 <= at, total_of(before) + @total_seconds() <= u16.max_value()
  claim never panics
  claim pending.has_shape_of(old pending) and seconds.is_sum(pending.list(), before, @list(), at)

  proof is_well_formed(self)
  proof seconds.sums_are_within_totals(before, @list(), at, u16.max_value())
  shift = at & (block_size - 1)
  prove at & -block_size == at - shift
  @each_shifted_block(shift, (index, block) => {
    invariant pending.has_shape_of(old pending) and every i in 0..before.size {
      pending.list()[i]
        == before[i] + if i < at - shift + index * block_size { @count(i - at) } else { 0 }
    }

    prove every k in 0..block_size { block[k] == @count(index * block_size + k - shift) }
    pending.add(at, index, block)
  })
}

// The sum of the reports that aren't short, of which there has to be one.
//
// Reports of one width are added up before they're folded. `tallies[n]` covers the whole target at
// the width that's n folds away from it, and in the end each tally is folded into the one before.
fn add_up_long(reports: [Histogram], target: Grid, found: Survey) -> Counters {
  proved require can_add_up(reports, target, found.total), found.suits(reports, target)
  proved require share_total(reports, false) > 0
  claim never panics
  claim is_share(result, reports, false, target)

  var deepest = folds_between(found.narrowest(), target.width)
  while deepest > 0 and not is_worth_a_tally(deepest, target.size, found.buckets) { deepest -= 1 }

  prove target.size << deepest <= 4 * max_buckets

  var tallies = List<Counters?>.filled(deepest + 1, none)
  prove every i in 0..target.size + 1 { tallied(tallies, deepest + 1, i) == 0 } by {
    nothing_tallied(tallies, deepest + 1, i)
  }

  for index, report in reports {
    invariant tallies.size == deepest + 1 and are_tallies(tallies, target.size)
    invariant every i in 0..target.size + 1 {
      tallied(tallies, deepest + 1, i) == share(reports[..index], false, target, i)
    }

    proof share_grows(reports, index, false, target)
    proof is_well_formed(report)
    prove report.size() > 0
        or every i in 0..target.size + 1 { report.seconds_below(target.edge(i)) == 0 } by {
      prove every i in 0..target.size + 1 {
        report.seconds_below(target.edge(i)) <= report.total_seconds()
          and report.seconds_below(target.edge(i)) >= 0
      } by {
        below_is_within_total(report, target.edge(i))
      }
    }

    if reports.get(index + 4)?.form is some(:listed(upcoming)) { upcoming.counters.prefetch() }
    :listed(long) = report.form else continue
    if long.total == 0 or long.is_short() { continue }

    folds = folds_between(long.width, target.width)
    at = buckets_in(long.start - target.start, long.width)
    proof is_next(reports, index, target, at, folds)
    if folds <= deepest {
      proof seconds.shift_grows(target.size, folds, deepest)
      add_to(edit tallies, target.size, folds, long.counters, at, found.total)
    } else {
      runs = report.sums_of_runs(at, folds)
      proof runs_are_in_place(report, runs.list(), at, folds, target.size)
      add_to(edit tallies, target.size, 0, runs, at >> folds, found.total)
    }
  }

  proof share_is_within_total(reports, reports.size, false, target)
  for folds in reverse 0..deepest {
    invariant tallies.size == deepest + 1 and are_tallies(tallies, target.size)
    invariant every i in 0..target.size + 1 {
      tallied(tallies, folds + 1, i) == share(reports, false, target, i)
    }

    fold_tally(edit tallies, proof_only(target.size), folds, found.total)
  }

  proof share_ends_with_its_total(reports, false, target)
  tallies[0].take() else panic("some report is long")
}

// Adds counts to the tally that's `folds` folds away from a target of `size` buckets.
inline fn add_to(
  edit tallies: [Counters?],
  size: Size,
  folds: Size,
  more: Counters,
  at: Size,
  ceiling: u64,
) {
  spec before = old tallies

  require folds < tallies.size
  proved require folds <= 60, size << folds <= 4 * max_buckets
  proved require are_tallies(tallies, size),
    more.is_tidy(),
    more.fits((size << folds).round_up(rows.lanes), at)
  proved require seconds.ends_by(more.list(), (size << folds) - at)
  proved require tallied(tallies, tallies.size, size) + total_of(more.list()) <= ceiling
  claim never panics
  claim are_tallies(tallies, size)
  claim every i in 0..size + 1 {
    tallied(tallies, tallies.size, i)
      == tallied(before, before.size, i) + sum_before(more.list(), (i << folds) - at)
  }

  proof tally_is_within(tallies, tallies.size, folds, size)
  edit tally = tallies[folds]
  if tally is none { tally = counters.zeros(size << folds) }

  if edit tally is some(sums) {
    proof total_is_at_the_end(sums, size << folds)
    sums.add(more, at, ceiling)
  }

  prove every i in 0..size + 1 {
    tallied(tallies, tallies.size, i)
      == tallied(before, before.size, i) + sum_before(more.list(), (i << folds) - at)
  } by {
    one_tally_changes(tallies, before, tallies.size, folds, i)
  }
}

// Folds the next finer tally into this one.
inline fn fold_tally(edit tallies: [Counters?], size: ProofOnly<Int>, folds: Size, ceiling: u64) {
  spec before = old tallies

  proved require size >= 1,
    folds + 1 < tallies.size,
    are_tallies(tallies, size),
    tallied(tallies, folds + 2, size) <= ceiling
  claim never panics
  claim are_tallies(tallies, size)
  claim every i in 0..size + 1 {
    tallied(tallies, folds + 1, i) == tallied(before, folds + 2, i)
  }

  prove tallied(before, folds + 2, size)
    >= tally_before(before[folds], size << folds)
      + tally_before(before[folds + 1], size << (folds + 1))
  if tallies[folds + 1].take() is some(finer) {
    proof total_is_at_the_end(finer, size << (folds + 1))
    folded = finer.folded()
    proof tally_folds(folded, finer, size, folds)
    if edit tallies[folds] is some(tally) {
      proof total_is_at_the_end(tally, size << folds)
      tally.add(folded, 0, ceiling)
    } else {
      tallies[folds] = folded
    }
  }

  prove every i in 0..size + 1 {
    tallied(tallies, folds + 1, i) == tallied(before, folds + 2, i)
  } by {
    one_tally_changes(tallies, before, folds + 1, folds, i)
  }
}

// About what stays in a processor's second cache.
const cached_counters = 1 << 16

// A tally is mostly zeros if the reports are far apart, so it's never allowed to be much larger
// than they are. And once a run fills a couple of rows, summing it beats a trip through main
// memory.
fn is_worth_a_tally(folds: Int, target_size: Int, report_buckets: Int) -> Bool {
  size = target_size << folds
  size <= 4 * report_buckets and (folds <= 4 or size <= cached_counters)
}

// Does all of a report's folds at once, by adding up the run of its buckets that goes in each wide
// one. Its first bucket is `at` of its own widths past the edge of some wide bucket.
fn Histogram.sums_of_runs(self, at: Int, folds: Int) -> Counters {
  proved require 0 <= at <= 2 * grid.max_level, 0 <= folds <= 60, @size() >= 1
  claim never panics
  claim result.has_size(((at + @size() - 1) >> folds) - (at >> folds) + 1)
    and seconds.is_folded(result.list(), @list(), at & ((1 << folds) - 1), folds)

  proof seconds.position_splits(at, folds)
  proof is_well_formed(self)
  run = 1 << folds
  skipped = at & (run - 1)
  proof seconds.position_splits(skipped + @size() - 1, folds)
  sums = List.filled_by(((skipped + @size() - 1) >> folds) + 1, i => {
    @seconds_in(max(i * run - skipped, 0), min((i + 1) * run - skipped, @size()))
  })

  prove sums.size == ((at + @size() - 1) >> folds) - (at >> folds) + 1 by { cases folds }
  folded = counters.narrowest(sums)
  proof runs_are_folded(self, sums, folded.list(), skipped, folds)
  folded
}

// A run of 64 buckets is the longest that one shuffle can line up.
const max_block_folds = 6

// Folds a short report, and adds it to `sums`. Its first bucket is `at` of its own widths past the
// start of theirs.
inline fn Histogram.add_short_to(self, edit sums: Counters, at: Size, folds: Size) {
  require folds <= max_block_folds

  spec before = (old sums).list()

  proved require @is_short(), sums.is_tidy(), at + @size() <= before.size << folds
  proved require total_of(before) + @total_seconds() <= u64.max_value()
  claim never panics
  claim sums.is_tidy() and sums.list().size == before.size
  claim total_of(sums.list()) == total_of(before) + @total_seconds()
  claim every i in 0..before.size + 1 {
    sum_before(sums.list(), i) == sum_before(before, i) + sum_before(@list(), (i << folds) - at)
  }

  proof is_well_formed(self)
  shift = at & ((1 << folds) - 1)
  var parts = @shifted_parts(shift)
  proof seconds.shifted_is_unfolded(blocks.joined(parts), @list(), shift)
  for done in 0..folds {
    // Folding keeps the report's total, which fits in a byte, so no sum can wrap.
    invariant seconds.is_folded(blocks.joined(parts), @list(), shift, done)

    spec finer = blocks.joined(parts)
    blocks.fold_parts(edit parts)
    proof seconds.folded_again(blocks.joined(parts), finer, @list(), shift, done)
  }

  first = at >> folds
  end = ((at + @size() - 1) >> folds) + 1
  spec folded = blocks.joined(parts)

  proof seconds.folded_in_place(folded, @list(), first, shift, folds, end)
  if add_parts(edit sums, parts, first, end) != @total_seconds() {
    panic("a merge keeps every second")
  }

  proof seconds.all_sums_add(sums.list(), before, folded, first)
}

// A short report's counts with `shift` zeros in front.
inline fn Histogram.shifted_parts(self, shift: blocks.Shift) -> Parts {
  proved require @is_short()
  claim never panics
  claim every i in 0..5 * block_size { blocks.joined(result)[i] == @count(i - shift) }

  var parts = [blocks.zeros; 5]
  @each_shifted_block(shift, (index, block) => {
    invariant every part in 0..5 {
      every k in 0..block_size {
        parts[part][k] == if part < index { @count(part * block_size + k - shift) } else { 0 }
      }
    }

    prove every k in 0..block_size { block[k] == @count(index * block_size + k - shift) }
    parts[index] = block
  })

  parts
}

// Adds up to four blocks to the counters in `first..end`, and returns the seconds that it added.
inline fn add_parts(edit sums: Counters, parts: Parts, first: Size, end: Size) -> u64 {
  spec before = (old sums).list()
  spec more = blocks.joined(parts)

  proved require sums.is_tidy(), first < end <= min(before.size, first + 4 * block_size)
  proved require seconds.ends_by(more, end - first),
    total_of(before) + total_of(more) <= u64.max_value(),
    total_of(more) <= u8.max_value()
  claim never panics
  claim sums.is_tidy() and seconds.is_sum(sums.list(), before, more, first)
  claim result == total_of(more)

  proof seconds.sums_are_within_totals(before, more, first, u64.max_value())
  var added = blocks.zeros, left = parts
  spec var done = 0
  proof seconds.sums_stop(values(added), 0, 0)
  for next in first..end by block_size {
    invariant done >= 0 and next == first + done * block_size
    invariant sums.is_tidy() and sums.list().size == before.size
    invariant every i in 0..before.size {
      sums.list()[i] == before[i] + if i < next { count_at(more, i - first) } else { 0 }
    }

    invariant total_of(values(added)) == sum_before(more, done * block_size)
    invariant every part in 0..4 - done { left[part] == parts[part + done] }

    prove done < 4 and left[0] == parts[done]
    prove every k in 0..block_size { left[0][k] == more[next - first + k] }
    sums.add_block(left[0], next)
    proof seconds.sums_of_part(more, values(left[0]), done * block_size, block_size)
    proof seconds.sums_grow(more, 0, (done + 1) * block_size)
    blocks.add_to(edit added, left[0])
    for index in 0..3 { left[index] = left[index + 1] }
    spec done += 1
  }

  proof seconds.sums_stop(more, end - first, done * block_size)
  rows.sum(added)
}
