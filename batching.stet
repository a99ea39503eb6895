part of levels

// Adds up many short reports in a Batch, so that their sum is only folded once.

// A batch has to be allocated and folded, which this many reports are too few to pay for.
const few_reports = 4

// Each of a batch's counters is cleared and folded, even if no report reaches it. This many at its
// finest width cost little, and any more have to be in proportion to the reports' own buckets.
const cheap_batch_size = 2048

// A batch only pays for several reports that aren't far apart. The answer is the same either way.
fn is_worth_a_batch(reports: Size, folds: Int, target_size: Int, report_buckets: Int) -> Bool {
  proved require 0 <= folds <= max_folds
  claim if result { target_size << folds <= batch.max_size } by { cases folds }

  reports > few_reports
    and target_size
      <= min(batch.max_size, cheap_batch_size + max_sparseness * report_buckets) >> folds
}

// The sum of the short reports, in batches.
fn add_up_in_batches(reports: [Histogram], target: Grid, folds: Size, total: u64) -> Counters {
  proved require can_add_up(reports, target, total), is_within_folds(reports, target, folds)
  proved require folds <= max_folds, target.size << folds <= batch.max_size
  claim never panics
  claim is_share(result, reports, true, target)

  var pending = Batch(target.size, folds)
  var done = fill_batch(edit pending, reports, target)
  var sums = pending.folded()
  while done < reports.size {
    invariant done <= reports.size and is_share(sums, reports[..done], true, target)
    decreases reports.size - done

    pending.clear()
    count = fill_batch(edit pending, reports[done..], target)
    more = pending.folded()
    proof shares_join(reports, done, count, target)
    proof share_is_within_total(reports, done + count, true, target)
    proof total_is_at_the_end(more, target.size)
    sums.add(more, 0, total)
    done += count
  }

  sums
}

// Adds short reports to an empty batch until it's full, and returns how far it got.
simd fn fill_batch(edit pending: Batch, reports: [Histogram], target: Grid) -> Size {
  proved require pending.is_foldable(), pending.is_empty(), pending.result_size() == target.size
  proved require every report in reports {
    report.nests_in(target) and report.can_join(pending, target)
  }

  claim never panics
  claim min(1, reports.size) <= result <= reports.size
  claim pending.has_shape_of(old pending) and pending.is_foldable()
  claim every i in 0..target.size + 1 {
    pending.seconds_before(i) == share(reports[..result], true, target, i)
  }

  proof batch.empty_has_no_seconds(pending)

  // The counters for a report that's `n` folds away start at `target.size << n`, which is the
  // target's range in that report's buckets. So a report's distance from a whole range below the
  // target is its place in the batch, whatever its width, and `n` needn't be worked out.
  base = target.start - (target.end - target.start)
  var room: u64 = batch.max_seconds
  for done, report in reports {
    // The batch has few enough seconds that no counter can wrap.
    invariant pending.has_shape_of(old pending) and pending.is_foldable()
    invariant total_of(pending.list()) + room == batch.max_seconds

    // It has the short reports so far.
    invariant every i in 0..target.size + 1 {
      pending.seconds_before(i) == share(reports[..done], true, target, i)
    }

    proof share_grows(reports, done, true, target)

    // Each form has its own arm for speed, as in `survey`. With one arm in both, a merge of short
    // reports runs about an eighth more instructions.
    match report.form {
      :packed(packed) => {
        if packed.total() > room { return done }
        room -= packed.total()
        report.add_to_batch(edit pending, packed.grid(), base, proof_only(target))
      }
      :listed(listed) => if listed.is_short() {
        if listed.total > room { return done }
        room -= listed.total
        report.add_to_batch(edit pending, listed.grid(), base, proof_only(target))
      }
    }
  }

  reports.size
}

// Adds a short report, whose grid is `span`, to a batch that has room for its seconds.
inline fn Histogram.add_to_batch(
  self,
  edit pending: Batch,
  span: Grid,
  base: Int,
  target: ProofOnly<Grid>,
) {
  spec before = old pending

  proved require @is_short(), span == @grid(), @nests_in(target), @can_join(pending, target)
  proved require base == target.start - (target.end - target.start)
  proved require pending.is_foldable(), pending.result_size() == target.size
  proved require total_of(pending.list()) + @total_seconds() <= u16.max_value()
  claim never panics
  claim pending.has_shape_of(before) and pending.is_foldable()
  claim total_of(pending.list()) == total_of(before.list()) + @total_seconds()
  claim every i in 0..target.size + 1 {
    pending.seconds_before(i) == before.seconds_before(i) + @seconds_below(target.edge(i))
  }

  spec folds = target.width.trailing_zeros() - span.width.trailing_zeros()
  spec within = (span.start - target.start) / span.width
  proof is_well_formed(self)
  proof is_placed(self, target, within, folds)
  proof grid.is_a_multiple(span.start - base, (target.size << folds) + within, span.width)
  at = buckets_in(span.start - base, span.width)
  prove at == (target.size << folds) + within
  proof seconds.shift_once(target.size, folds)
  @add_blocks_to(edit pending, at)
  proof batch.report_is_counted(pending, before, @list(), within, folds)
}

// Adds a short report's counts to the batch's counters from `at` on.
inline fn Histogram.add_blocks_to(self, edit pending: Batch, at: Int) {
  spec before = (old pending).list()

  proved require at + shifted_blocks * block_size <= before.size
  proved require @is_short(), 0 <= at, total_of(before) + @total_seconds() <= u16.max_value()
  claim never panics
  claim pending.has_shape_of(old pending) and seconds.is_sum(pending.list(), before, @list(), at)

  proof is_well_formed(self)
  proof seconds.sums_are_within_totals(before, @list(), at, u16.max_value())
  shift = at & (block_size - 1)
  prove at & -block_size == at - shift
  @each_shifted_block(shift, (index, block) => {
    invariant pending.has_shape_of(old pending) and every i in 0..before.size {
      pending.list()[i]
        == before[i] + if i < at - shift + index * block_size { @count(i - at) } else { 0 }
    }

    prove every k in 0..block_size { block[k] == @count(index * block_size + k - shift) }
    pending.add(at, index, block)
  })
}
