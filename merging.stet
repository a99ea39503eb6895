part of levels

import hint
import parallel

// Why reports can't be merged exactly. A number is a position in the list of reports.
pub type MergeError =
  // The two reports' widths don't differ by a power of two.
  | incompatible_widths(Int, Int)
  // The origin isn't a whole number of this report's buckets away from its start.
  | off_grid(Int)
  | too_many_seconds
  // The limit is 1 and there are seconds on both sides of the origin, or else buckets that are wide
  // enough would reach past the range of levels.
  | no_grid_fits

MergeError is Shown {
  fn text(self) -> LogLine {
    match self {
      :incompatible_widths(first, second) =>
        "the bucket widths of reports {first} and {second} don't differ by a power of two"
      :off_grid(index) => "the bucket edges of report {index} don't line up with the origin"
      :too_many_seconds => "the reports' total doesn't fit in 64 bits"
      :no_grid_fits => "no bucket width that lines up with the origin fits the limit"
    }
  }
}

// Combines reports into one histogram of at most `limit` buckets. Its width is the widest report's,
// doubled as few times as it takes to fit. The order of the reports doesn't matter, and nor does
// merging some of them first, with the same limit and origin.
//
// Bucket edges are a whole number of buckets away from `origin`, in the result and in each report.
// Reports with no seconds are ignored.
pub fn merge(reports: [Histogram], limit: Limit, origin: Level = 0) -> Histogram fails MergeError {
  tested claim if succeeds { result.size() <= limit }

  // Two calls are faster than one with chosen arguments, since the processor can guess the branch
  // and start copying the total while the report is still being made.
  if reports.size > 2 * chunk_size and limit <= chunk_size {
    return merge_in_chunks(reports, limit, origin)
  }

  [first, second] = reports else return merge_any(reports, limit, origin)
  if first.total_seconds() >= second.total_seconds() {
    merge_pair(reports, first, second, limit, origin)
  } else {
    merge_pair(reports, second, first, limit, origin)
  }
}

// This many reports stay in a processor's second cache between the survey and the sum. The limit
// can't be larger, or the chunks' results could take more time and memory than the reports do.
const chunk_size = 4096

// Merges chunks of the reports on several cores, and then merges the results. If anything is
// refused it starts again, so that the failure names the right reports.
fn merge_in_chunks(reports: [Histogram], limit: Limit, origin: Level) -> Histogram
    fails MergeError {
  tested claim if succeeds { result.size() <= limit }

  chunks = parallel.filled_by(reports.size.ceil_div(chunk_size), index => {
    merge_any(reports.chunk_up_to(index, chunk_size), limit, origin)
  }) catch _ {
    return merge_any(reports, limit, origin)
  }

  merge_any(chunks, limit, origin) catch _ { merge_any(reports, limit, origin) }
}

fn merge_any(reports: [Histogram], limit: Limit, origin: Level) -> Histogram fails MergeError {
  tested claim if succeeds { result.size() <= limit }

  found = survey(reports, origin) else return Histogram.empty()
  needs = Needs { low: found.low, high: found.high, origin, limit }
  target = grid.finest_grid(needs, found.widest()) else fail :no_grid_fits
  sums = add_up(reports, target, found)
  if sums.sum(0, target.size) != found.total { panic("a merge keeps every second") }
  Histogram.of_sums(target, sums, found.total)
}

simd fn Histogram.of_sums(span: Grid, take sums: Counters, total: u64) -> Histogram {
  tested claim result.size() == span.size

  if total <= packed.max_total
      and sums is :bits8(counts)
      and packed.pack(span.start, span.width, counts, 0, span.size) is some(short) {
    return Histogram { form: :packed(short) }
  }

  Histogram.listed(span, sums, total)
}

// What the reports that have any seconds come to, between them. Each of their widths is `odd` times
// a power of two, and `powers` has a bit for each of those.
data Survey {
  low: Level,
  high: Level,
  odd: Width,
  powers: Int = 0,
  buckets: Int = 0,
  total: u64 = 0,
  long_total: u64 = 0,
}

fn Survey.narrowest(self) -> Width { @odd << @powers.trailing_zeros() }

fn Survey.widest(self) -> Width { @odd << (@powers.bit_width() - 1) }

// Checks that the reports can be merged, without reading their counters. Returns none if none of
// them has any seconds.
simd fn survey(reports: [Histogram], origin: Level) -> Survey? fails MergeError {
  first = try reports.find_where(report => report.total_seconds() != 0)
  model = reports[first].grid()
  var found = Survey { low: model.start, high: model.end, odd: odd_part(model.width) }
  for index, report in reports {
    match report.form {
      :packed(short) => found.include(short.grid(), short.total(), origin, first, index)
      :listed(listed) => if listed.total != 0 {
        hint.cold_path()
        found.include(listed.grid(), listed.total, origin, first, index)
        if not listed.is_short() { found.long_total += listed.total }
      }
    }
  }

  found
}

// `first` and `index` are the positions of the first report that has seconds, and of this one.
inline fn Survey.include(edit self, span: Grid, total: u64, origin: Level, first: Int, index: Int)
    fails MergeError {
  if odd_part(span.width) != @odd { fail :incompatible_widths(first, index) }

  power = span.width & -span.width
  distance = span.start - origin
  if distance & (power - 1) != 0 or (@odd != 1 and distance % @odd != 0) { fail :off_grid(index) }
  @low = min(@low, span.start)
  @high = max(@high, span.end)
  @powers |= power
  @buckets += span.size
  @total = @total.checked_add(total) else fail :too_many_seconds
}

// Two widths differ by a power of two exactly when these are equal.
fn odd_part(width: Width) -> Int { width >> width.trailing_zeros() }

// How many times buckets of one width have to be folded to reach a compatible, wider one.
fn folds_between(narrow: Width, wide: Width) -> Int {
  wide.trailing_zeros() - narrow.trailing_zeros()
}

// The seconds in each of the target's buckets. A counter is only widened for a count that's part of
// one of those, so they end up as small as they can be.
fn add_up(reports: [Histogram], target: Grid, found: Survey) -> Counters {
  if found.long_total == found.total { return add_up_long(reports, target, found) }

  folds = folds_between(found.narrowest(), target.width)
  var sums = if is_worth_a_batch(reports.size, folds, target.size, found.buckets) {
    add_up_in_batches(reports, target, folds, found.total)
  } else {
    add_up_one_by_one(reports, target, found.total)
  }

  if found.long_total > 0 {
    sums.add(add_up_long(reports, target, found), 0, found.total)
  }

  sums
}

// A batch has to be cleared and folded, which only pays for several reports that aren't far apart.
fn is_worth_a_batch(reports: Size, folds: Int, target_size: Int, report_buckets: Int) -> Bool {
  reports > 4 and target_size <= min(batch.max_size, 2048 + 4 * report_buckets) >> folds
}

// The sum of the short reports, which are each folded straight into it.
simd fn add_up_one_by_one(reports: [Histogram], target: Grid, total: u64) -> Counters {
  var sums = counters.zeros(target.size)
  for report in reports {
    if not report.is_short() { continue }

    span = report.grid()
    folds = folds_between(span.width, target.width)
    at = buckets_in(span.start - target.start, span.width)
    if folds <= max_block_folds {
      report.add_short_to(edit sums, at, folds)
    } else {
      sums.add(report.sums_of_runs(at, folds), at >> folds, total)
    }
  }

  sums
}

// The sum of the short reports, in batches.
fn add_up_in_batches(reports: [Histogram], target: Grid, folds: Size, total: u64) -> Counters {
  var pending = Batch(target.size, folds)
  var done = fill_batch(edit pending, reports, target)
  var sums = pending.folded()
  while done < reports.size {
    decreases reports.size - done

    pending.clear()
    done += fill_batch(edit pending, reports[done..], target)
    sums.add(pending.folded(), 0, total)
  }

  sums
}

// Adds short reports to an empty batch until it's full, and returns how far it got.
simd fn fill_batch(edit pending: Batch, reports: [Histogram], target: Grid) -> Size {
  tested claim min(1, reports.size) <= result <= reports.size

  // A report's place in the batch is its distance from here, in its own buckets.
  base = target.start - (target.end - target.start)
  var room: u64 = batch.max_seconds
  for done, report in reports {
    match report.form {
      :packed(short) => {
        if short.total() > room { return done }
        room -= short.total()
        at = buckets_in(short.grid().start - base, short.grid().width)
        short.each_shifted_block(
          at & (block_size - 1),
          (index, block) => pending.add(at, index, block),
        )
      }
      :listed(listed) => if listed.is_short() {
        hint.cold_path()
        if listed.total > room { return done }
        room -= listed.total
        at = buckets_in(listed.start - base, listed.width)
        listed.each_shifted_block(
          at & (block_size - 1),
          (index, block) => pending.add(at, index, block),
        )
      }
    }
  }

  reports.size
}

// The sum of the reports that aren't short, of which there has to be one.
//
// Reports of one width are added up before they're folded. `tallies[n]` covers the whole target at
// the width that's n folds away from it, and in the end each tally is folded into the one before.
fn add_up_long(reports: [Histogram], target: Grid, found: Survey) -> Counters {
  var deepest = folds_between(found.narrowest(), target.width)
  while deepest > 0 and not is_worth_a_tally(deepest, target.size, found.buckets) { deepest -= 1 }

  var tallies = List<Counters?>.filled(deepest + 1, none)
  for index, report in reports {
    if reports.get(index + 4)?.form is some(:listed(upcoming)) { upcoming.counters.prefetch() }
    :listed(long) = report.form else continue
    if long.total == 0 or long.is_short() { continue }

    folds = folds_between(long.width, target.width)
    at = buckets_in(long.start - target.start, long.width)
    if folds <= deepest {
      add_to(edit tallies[folds], target.size << folds, long.counters, at, found.total)
    } else {
      add_to(edit tallies[0], target.size, report.sums_of_runs(at, folds), at >> folds, found.total)
    }
  }

  for folds in reverse 0..deepest {
    finer = tallies[folds + 1].take() else continue
    if edit tallies[folds] is some(tally) {
      tally.add(finer.folded(), 0, found.total)
    } else {
      tallies[folds] = finer.folded()
    }
  }

  tallies[0].take() else panic("some report is long")
}

inline fn add_to(edit tally: Counters?, size: Size, more: Counters, at: Size, ceiling: u64) {
  if tally is none { tally = counters.zeros(size) }
  if edit tally is some(sums) { sums.add(more, at, ceiling) }
}

// About what stays in a processor's second cache.
const cached_counters = 1 << 16

// A tally is mostly zeros if the reports are far apart, so it's never allowed to be much larger
// than they are. And once a run fills a couple of rows, summing it beats a trip through main
// memory.
fn is_worth_a_tally(folds: Int, target_size: Int, report_buckets: Int) -> Bool {
  size = target_size << folds
  size <= 4 * report_buckets and (folds <= 4 or size <= cached_counters)
}

// Does all of a report's folds at once, by adding up the run of its buckets that goes in each wide
// one. Its first bucket is `at` of its own widths past the edge of some wide bucket.
fn Histogram.sums_of_runs(self, at: Int, folds: Int) -> Counters {
  run = 1 << folds
  skipped = at & (run - 1)
  sums = List.filled_by(((skipped + @size() - 1) >> folds) + 1, i => {
    @seconds_in(max(i * run - skipped, 0), min((i + 1) * run - skipped, @size()))
  })

  counters.narrowest(sums)
}

// Divides a distance that's a whole number of buckets, by a shift if it can.
inline fn buckets_in(distance: Int, width: Width) -> Int {
  if width.is_power_of_two() { distance >> width.trailing_zeros() } else { distance / width }
}

// Returns none if the distance isn't a whole number of buckets.
inline fn whole_buckets(distance: Int, width: Width) -> Int? {
  count = buckets_in(distance, width)
  if count * width == distance { count } else { none }
}

// A run of 64 buckets is the longest that one shuffle can line up.
const max_block_folds = 6

// Folds a short report, and adds it to `sums`. Its first bucket is `at` of its own widths past the
// start of theirs.
inline fn Histogram.add_short_to(self, edit sums: Counters, at: Size, folds: Size) {
  require folds <= max_block_folds

  shift = at & ((1 << folds) - 1)
  var parts = [blocks.zeros; 5]
  match @form {
    :packed(short) => short.each_shifted_block(shift, (index, block) => { parts[index] = block })
    :listed(listed) => listed.each_shifted_block(shift, (index, block) => { parts[index] = block })
  }

  for _ in 0..folds {
    parts[0] = blocks.folded(parts[0], parts[1])
    parts[1] = blocks.folded(parts[2], parts[3])
    parts[2] = blocks.folded(parts[4], blocks.zeros)
    parts[3] = blocks.zeros
    parts[4] = blocks.zeros
  }

  var added = blocks.zeros
  for next in (at >> folds)..((at + @size() - 1) >> folds) + 1 by block_size {
    sums.add_block(parts[0], next)
    for k in 0..block_size { added[k] = added[k] +% parts[0][k] }
    for index in 0..3 { parts[index] = parts[index + 1] }
  }

  if rows.sum(added) != @total_seconds() { panic("a merge keeps every second") }
}
