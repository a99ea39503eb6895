// Histograms of the seconds spent at each sound level, which merge exactly even when their ranges
// and bucket widths differ.
//
// Levels are whole numbers in a unit that you choose, such as tenths of a decibel.

pub module

part merging
part survey
part chunks
part adding
part batching
part tallying
part folding
part running
part leq
part bands
part rules
part laws
part proofs/buckets
part proofs/shares
part proofs/tallies
part proofs/runs
part proofs/survey
part proofs/merges
part proofs/stages
part proofs/running
part proofs/readings
part proofs/orders
part proofs/regrouping

import ./batch { Batch }
import ./blocks { Block, Parts, block_size, shifted_blocks, short_blocks }
import ./counters { Counters }
import ./energy { Side, rounded_energy }
import ./exposure { Exposure, Reach }
import ./grid { Grid, Needs, Width, buckets_in, folds_between, max_folds, whole_buckets }
import ./packed as packing { Packed }
import ./rows { Counter, values }
import ./seconds { count_at, sum_before, total_of }

// A level from -10^18 to 10^18.
pub type Level = grid.Level

// The most buckets that a merged histogram may have, which is at least 1.
pub type Limit = grid.Limit

// Why counts can't be made into a histogram.
pub type ReportError = width_not_positive | level_out_of_range | too_many_seconds

ReportError is Shown {
  fn text(self) -> LogLine {
    match self {
      :width_not_positive => "the report's bucket width is less than 1"
      :level_out_of_range => "the report has seconds in a bucket that reaches past level ±10^18"
      :too_many_seconds => "the report's total doesn't fit in 64 bits"
    }
  }
}

// Buckets of equal width, each with a count of seconds. The first and last buckets are never empty,
// it's packed if it can be, and otherwise its counters are as small as they can be. So histograms
// with the same buckets are equal.
pub type Histogram { form: Form }

type Form = packed(Packed) | listed(Listed)

// It leaves out the grid's end, so as to be no larger than a Packed.
type Listed { start: Level, width: Width, size: Size, total: u64, counters: Counters }
  where start + size * width <= grid.max_level
  claim @counters.has_size(@size) and seconds.is_trimmed(@counters.list(), @size, @total)
  claim @size > 0 or (@start == 0 and @width == 1)

Listed is Equal
pub Histogram is Equal

// Makes a histogram in which `counts[i]` is the seconds spent from level `start + i * width` up to,
// but not including, the next bucket's. The counts can be u8s, u16s, u32s or u64s. Empty buckets at
// either end are dropped.
pub simd fn Histogram.new<C: Counter>(start: Int, width: Int, counts: [C]) -> Histogram
    fails ReportError {
  spec given = values(counts)

  claim never panics

  // Each count is kept at its level, and only empty buckets are dropped.
  claim if succeeds {
    result.total_seconds() == given.sum()
      and if given.sum() == 0 {
        result.size() == 0
      } else {
        result.width() == width and any first in 0..given.size {
          result.start() == start + first * width and result.is_part_of(given, first)
        }
      }
  }

  claim (fails :width_not_positive) == (width < 1)
  claim if fails :level_out_of_range { reaches_out_of_range(start, width, given) }
  claim if fails :too_many_seconds { given.sum() > u64.max_value() }

  proof seconds.total_is_the_sum(given)
  if width < 1 { fail ReportError.width_not_positive }

  (first, end) = rows.used_range(counts) else return Histogram.empty()

  proof seconds.count_is_within_total(given)
  prove given[first] != 0 and given[end - 1] != 0
  low = i128(start) + i128(first) * width
  if packing.pack(low, width, counts, first, end) is some(packed) {
    return Histogram { form: :packed(packed) }
  }

  used = counts[first..end]
  proof seconds.total_of_part(given, values(used), first)
  span = Grid.checked(low, width, used.size) else fail ReportError.level_out_of_range
  total = counters.checked_total(used) else fail ReportError.too_many_seconds
  kept = counters.narrowest(used)

  // The padding adds nothing to the total.
  proof seconds.total_of_part(values(used), kept.list(), 0)
  report = Histogram.listed(span, kept, total)
  prove report.is_part_of(given, first)
  report
}

fn Histogram.listed(span: Grid, take counts: Counters, total: u64) -> Histogram {
  proved require counts.has_size(span.size), seconds.is_trimmed(counts.list(), span.size, total)
  proved require span.size > 0 or (span.start == 0 and span.width == 1)
  claim result.size() == span.size and result.grid() == span
  claim result.list() == counts.list() and result.total_seconds() == total

  listed = Listed { start: span.start, width: span.width, size: span.size, total, counters: counts }
  Histogram { form: :listed(listed) }
}

// Stores sums whose first and last aren't zero, packed if they can be.
simd fn Histogram.of_sums(span: Grid, take sums: Counters, total: u64) -> Histogram {
  proved require span.size >= 1,
    sums.has_size(span.size),
    seconds.is_trimmed(sums.list(), span.size, total)
  claim never panics
  claim result.size() == span.size and result.grid() == span and result.total_seconds() == total
  claim every i in 0..span.size { result.count(i) == sums.list()[i] }

  if total <= packing.max_total
      and sums is :bits8(counts)
      and packing.pack(span.start, span.width, counts, 0, span.size) is some(packed) {
    return Histogram { form: :packed(packed) }
  }

  Histogram.listed(span, sums, total)
}

// The histogram with no seconds. It has no buckets, a start of 0 and a width of 1.
pub fn Histogram.empty() -> Histogram {
  claim result.size() == 0
    and result.total_seconds() == 0
    and result.start() == 0
    and result.width() == 1

  Histogram.listed(Grid { start: 0, width: 1, end: 0, size: 0 }, :bits8([]), 0)
}

// The same as `copy`, and quicker for a listed histogram.
inline fn Histogram.copied(self) -> Histogram {
  claim result == self

  :listed(listed) = @form else return self
  Histogram.listed(listed.grid(), listed.counters.copied(), listed.total)
}

inline fn Histogram.grid(self) -> Grid {
  claim never panics

  match @form {
    :packed(packed) => packed.grid()
    :listed(listed) => listed.grid()
  }
}

inline fn Listed.grid(self) -> Grid {
  Grid { start: @start, width: @width, end: @start + @size * @width, size: @size }
}

// A short histogram has some seconds, but few enough seconds and buckets to be handled in blocks of
// bytes. One that's listed has a count, a start or a width that's too large to pack.
inline fn Histogram.is_short(self) -> Bool {
  match @form {
    :packed(_) => true
    :listed(listed) => listed.is_short()
  }
}

inline fn Listed.is_short(self) -> Bool {
  1 <= @total <= packing.max_total and @size <= packing.max_size
}

// Returns what's stored if the histogram is long, which is when it has seconds and isn't short.
inline fn Histogram.if_long(self) -> read Listed? {
  claim (result is not none) == (@total_seconds() > 0 and not @is_short())
  claim if result is some(listed) {
    @list() == listed.counters.list() and @grid() == listed.grid()
  }

  :listed(listed) = @form else return none
  if listed.total == 0 or listed.is_short() { none } else { listed }
}

// Starts loading the counts, if they aren't stored in place.
inline fn Histogram.prefetch(self) {
  if @form is :listed(listed) { listed.counters.prefetch() }
}

// Visits a short histogram's counts with `shift` zeros in front, a block at a time.
inline fn Listed.each_shifted_block(self, shift: blocks.Shift, visit: fn(Int, Block)) {
  :bits8(counts) = @counters else panic("a short histogram's counts fit in bytes")
  blocks.each_shifted<short_blocks>(
    shift,
    index => blocks.rotated(blocks.load(counts, index * block_size), shift),
    visit,
  )
}

inline fn Histogram.each_shifted_block(self, shift: blocks.Shift, visit: fn(Int, Block)) {
  match @form {
    :packed(packed) => packed.each_shifted_block(shift, visit)
    :listed(listed) => listed.each_shifted_block(shift, visit)
  }
}

// The lower edge of the first bucket.
pub fn Histogram.start(self) -> Level { @grid().start }

pub fn Histogram.width(self) -> Int { @grid().width }

// The number of buckets.
pub fn Histogram.size(self) -> Int {
  match @form {
    :packed(packed) => packed.size()
    :listed(listed) => listed.size
  }
}

pub fn Histogram.total_seconds(self) -> u64 {
  match @form {
    :packed(packed) => packed.total()
    :listed(listed) => listed.total
  }
}

// The seconds in each bucket, from the quietest up.
pub fn Histogram.counts(self) -> List<u64> {
  claim never panics
  claim result.size == @size() and every i in 0..@size() { result[i] == @count(i) }
  claim result.sum() == @total_seconds()
  claim result.size == 0 or (result[0] != 0 and result[result.size - 1] != 0)

  proof counts_add_up(self)
  match @form {
    :packed(packed) => packed.unpacked()[..packed.size()].map(count => u64(count))
    :listed(listed) => List.filled_by(listed.size, i => listed.counters.get(i))
  }
}

// The smallest size of counter that holds every count: 8, 16, 32 or 64. None is stored in more.
pub fn Histogram.counter_bits(self) -> Int {
  claim result is 8 | 16 | 32 | 64
  claim every i in 0..@size() { @count(i) < 1 << result }
  claim result == 8 or any i in 0..@size() { @count(i) >= 1 << (result / 2) }

  match @form {
    :packed(_) => 8
    :listed(listed) => listed.counters.bits()
  }
}

// The seconds in one bucket.
inline fn Histogram.seconds_at(self, bucket: Size) -> u64 {
  proved require bucket < @size()
  claim result == @count(bucket)

  match @form {
    :packed(packed) => packed.get(bucket)
    :listed(listed) => listed.counters.get(bucket)
  }
}

// The seconds in the buckets `from..to`.
fn Histogram.seconds_in(self, from: Size, to: Size) -> u64 {
  proved require from <= to <= @size()
  claim result == sum_before(@list(), to) - sum_before(@list(), from)

  if from == to { return 0 }
  if to - from == @size() { return @total_seconds() }

  match @form {
    :packed(packed) => packed.sum(from, to)
    :listed(listed) => listed.counters.sum(from, to)
  }
}

// The bucket that holds the second with this rank, counting from 1.
fn Histogram.find_rank(self, rank: u64) -> Size? {
  proved require rank >= 1
  claim seconds.is_rank_at(@list(), rank, result)

  match @form {
    :packed(packed) => packed.find_rank(rank)
    :listed(listed) => listed.counters.find_rank(rank)
  }
}

// The true number of seconds is from `at_least` to `at_most`, and could be either.
pub data TimeBounds { at_least: u64, at_most: u64 }

// Bounds the time spent at or above a level. The two bounds differ by the seconds of the bucket
// that the threshold falls inside, so they're equal if it's on an edge.
pub fn Histogram.seconds_at_or_above(self, threshold: Int) -> TimeBounds {
  claim never panics

  // The lower bound leaves out each bucket that starts below the threshold, and the upper one only
  // those whose highest level is below it.
  claim result.at_least == @total_seconds() - @seconds_below(threshold)
  claim result.at_most == @total_seconds() - @seconds_below(threshold - (@width() - 1))

  cut = @grid().cut_at(threshold)
  proof seconds.sums_stop(@list(), @size(), @size())
  proof split_at(self, threshold, cut.surely)
  proof split_at(self, threshold - (@width() - 1), cut.possibly)
  at_least = @seconds_in(cut.surely, @size())
  TimeBounds { at_least, at_most: at_least + @seconds_in(cut.possibly, cut.surely) }
}

// From 0 to 100, with up to six decimal places.
pub type Percent = Decimal(6) where 0 <= it <= 100

// The true level is at least `at_least`, and is less than `below`.
pub data LevelBounds { at_least: Level, below: Level }

// Bounds the lowest level that at least this share of the seconds didn't exceed. Percentile 0 is
// the quietest second, and 100 is the loudest. Returns none if there are no seconds.
pub fn Histogram.percentile(self, percent: Percent) -> LevelBounds? {
  claim never panics

  // The bounds are a bucket's edges. There are enough seconds below its top, and not below its
  // bottom.
  claim (result is none) == (@total_seconds() == 0)
  claim if result is some(bounds) {
    (any i in 0..@size() { bounds.at_least == @edge(i) and bounds.below == @edge(i + 1) })
      and is_enough(@seconds_below(bounds.below), percent, @total_seconds())
      and not is_enough(@seconds_below(bounds.at_least), percent, @total_seconds())
  }

  if @total_seconds() == 0 { return none }

  bucket = @find_rank(nearest_rank(percent, @total_seconds()))
    else panic("the counters add up to the total")

  prove bucket < @size()
  proof below_an_edge(self, bucket)
  proof below_an_edge(self, bucket + 1)
  at_least = @start() + bucket * @width()
  LevelBounds { at_least, below: at_least + @width() }
}

const units_in_100_percent = 100_000_000

// The fewest seconds, and at least one, that make up this share of the total.
fn nearest_rank(percent: Percent, total: u64) -> u64 {
  require total >= 1
  claim never panics
  claim 1 <= result <= total
  claim result * 100_000_000 >= total * percent.units
  claim result == 1 or (result - 1) * 100_000_000 < total * percent.units

  share = i128(total) * percent.units
  max(1, u64((share + units_in_100_percent - 1) / units_in_100_percent))
}
