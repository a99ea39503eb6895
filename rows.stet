// Vector loops over lists of counters. Each is generic, and is inlined into a `simd` function once
// for each size of counter.

import masks
import ./seconds { count_at, sum_before, total_of }

// A row is the counters that a loop handles at once. Lists are padded with zeros to whole rows, so
// that no loop needs a scalar tail.
pub const lanes = 16

// An unsigned integer that counts seconds.
pub trait Counter: Number {
  const max_count: u64
  to_u64(self) -> u64

  // Returns 255 for any count that's larger.
  to_byte(self) -> u8
  from_low_bits(count: u64) -> Self
  wrapping_add(self, other: Self) -> Self
}

u8 is Counter {
  max_count = 0xff
  fn to_u64(self) -> u64 { self }
  fn to_byte(self) -> u8 { self }
  fn from_low_bits(count: u64) -> u8 { u8.wrap(count) }
  fn wrapping_add(self, other: u8) -> u8 { self +% other }
}

u16 is Counter {
  max_count = 0xffff
  fn to_u64(self) -> u64 { self }
  fn to_byte(self) -> u8 { u8(min(self, 0xff)) }
  fn from_low_bits(count: u64) -> u16 { u16.wrap(count) }
  fn wrapping_add(self, other: u16) -> u16 { self +% other }
}

u32 is Counter {
  max_count = 0xffff_ffff
  fn to_u64(self) -> u64 { self }
  fn to_byte(self) -> u8 { u8(min(self, 0xff)) }
  fn from_low_bits(count: u64) -> u32 { u32.wrap(count) }
  fn wrapping_add(self, other: u32) -> u32 { self +% other }
}

u64 is Counter {
  max_count = 0xffff_ffff_ffff_ffff
  fn to_u64(self) -> u64 { self }
  fn to_byte(self) -> u8 { u8(min(self, 0xff)) }
  fn from_low_bits(count: u64) -> u64 { count }
  fn wrapping_add(self, other: u64) -> u64 { self +% other }
}

// The counts as claims see them, whatever their type.
pub spec fn values<C: Counter>(counts: [C]) -> [u64] {
  claim result.size == counts.size
  claim every i in 0..counts.size { result[i] == counts[i].to_u64() }

  counts.map(count => count.to_u64())
}

pub spec fn is_used_range<C: Counter>(counts: [C], range: (Size, Size)?) -> Bool {
  (first, end) = range else return every count in counts { count == 0 }
  first < end <= counts.size
    and counts[first] != 0
    and counts[end - 1] != 0
    and every i in 0..counts.size { first <= i < end or counts[i] == 0 }
}

// Returns where the counts that aren't zero begin and end, or none if they're all zero.
//
// It reads every count, and has no branch that depends on one. Stopping at the first from each end
// would read fewer, but the processor can't predict where that is.
pub inline fn used_range<C: Counter>(counts: [C]) -> (Size, Size)? {
  claim is_used_range(counts, result)

  if counts.size >= 64 { return used_range_by<C, 64>(counts) }
  if counts.size >= 32 { return used_range_by<C, 32>(counts) }

  first = try counts.find_where(count => count != 0)
  last = counts.find_last_where(count => count != 0) else first
  (first, last + 1)
}

inline fn used_range_by<C: Counter, n>(counts: [C]) -> (Size, Size)? {
  require counts.size >= n
  claim is_used_range(counts, result)

  var first_used: u64 = 0, first_at = 0, last_used: u64 = 0, last_at = 0
  for next in 0..counts.size by n {
    invariant (first_used == 0) == (last_used == 0)
    invariant if first_used == 0 {
      every i in 0..min(next, counts.size) { counts[i] == 0 }
    } else {
      is_first_used(counts, first_at + first_used.trailing_zeros())
        and is_last_used(counts, last_at + last_used.bit_width() - 1, min(next, counts.size))
    }

    at = min(next, counts.size - n)
    block = counts[at..at + n]
    used = if n == 64 {
      masks.bitmask_x64(k => block[k] != 0)
    } else {
      u64(masks.bitmask_x32(k => block[k] != 0))
    }

    proof ends_of_mask(used)
    prove if used == 0 {
      every i in at..at + n { counts[i] == 0 }
    } else {
      used.bit_width() <= n
        and counts[at + used.trailing_zeros()] != 0
        and counts[at + used.bit_width() - 1] != 0
        and every i in at..at + n {
          used.trailing_zeros() <= i - at < used.bit_width() or counts[i] == 0
        }
    }

    first_at = if first_used == 0 { at } else { first_at }
    first_used = if first_used == 0 { used } else { first_used }
    last_at = if used == 0 { last_at } else { at }
    last_used = if used == 0 { last_used } else { used }
  }

  if first_used == 0 { return none }
  (first_at + first_used.trailing_zeros(), last_at + last_used.bit_width())
}

spec fn is_first_used<C: Counter>(counts: [C], first: Int) -> Bool {
  0 <= first < counts.size and counts[first] != 0 and every i in 0..first { counts[i] == 0 }
}

spec fn is_last_used<C: Counter>(counts: [C], last: Int, end: Int) -> Bool {
  0 <= last < end <= counts.size
    and counts[last] != 0
    and every i in last + 1..end { counts[i] == 0 }
}

proof fn ends_of_mask(mask: u64) {
  claim if mask != 0 {
    0 <= mask.trailing_zeros() < mask.bit_width() <= 64
      and (mask >> mask.trailing_zeros()) & 1 == 1
      and (mask >> (mask.bit_width() - 1)) & 1 == 1
  }

  claim if mask < 1 << 32 { mask.bit_width() <= 32 }
  claim every k in 0..64 {
    if (mask >> k) & 1 == 1 { mask != 0 and mask.trailing_zeros() <= k < mask.bit_width() }
  }
}

// Copies counts into whole rows of another type, which has to be able to hold each of them.
pub inline fn converted<From: Counter, To: Counter>(counts: [From]) -> List<To> {
  proved require every count in counts { count.to_u64() <= To.max_count }
  claim result.size == counts.size.round_up(lanes)
  claim every i in 0..result.size { result[i].to_u64() == count_at(values(counts), i) }

  zero: To = 0
  var out = List.filled(counts.size.round_up(lanes), zero)
  for i, count in counts { out[i] = To.from_low_bits(count.to_u64()) }
  out
}

pub inline fn largest<C: Counter>(counts: [C]) -> u64 {
  claim every count in counts { count.to_u64() <= result }
  claim result == 0 or any count in counts { count.to_u64() == result }

  var peak: C = 0
  for count in counts {
    peak = if count > peak { count } else { peak }
  }

  peak.to_u64()
}

// The caller has to know that the sum fits, since a guard here would slow down every lane.
pub inline fn sum<C: Counter>(counts: [C]) -> u64 {
  proved require total_of(values(counts)) <= u64.max_value()
  claim result == total_of(values(counts))

  var total: u64 = 0
  for count in counts { total = total +% count.to_u64() }

  total
}

pub inline fn sum_between<C: Counter>(counts: [C], from: Size, to: Size) -> u64 {
  require from <= to <= counts.size
  proved require total_of(values(counts)) <= u64.max_value()
  claim result == sum_before(values(counts), to) - sum_before(values(counts), from)

  proof seconds.sums_of_part(values(counts), values(counts[from..to]), from, to - from)
  sum(counts[from..to])
}

// Returns the index at which the running total first reaches `rank`, or none if it never does. The
// total of the counts has to fit in 64 bits.
pub inline fn find_rank<C: Counter>(counts: [C], rank: u64) -> Size? {
  proved require rank >= 1, total_of(values(counts)) <= u64.max_value()
  claim seconds.is_rank_at(values(counts), rank, result)

  block = 4 * lanes
  var left = rank, at: Size = 0
  while at + block <= counts.size {
    invariant at <= counts.size and left >= 1 and left == rank - sum_before(values(counts), at)

    in_block = sum_between(counts, at, at + block)
    if in_block >= left { break }
    left -= in_block
    at += block
  }

  for i in at..counts.size {
    invariant left >= 1 and left == rank - sum_before(values(counts), i)

    count = counts[i].to_u64()
    if count >= left { return i }
    left -= count
  }

  none
}

// Adds `from[i]` to `to[at + i]`, or returns false and changes nothing if `to`'s counters are too
// small. No sum can be above `ceiling`, so the sums are only tried out first if that doesn't fit.
// Only zeros may fall past the end of `to`.
pub inline fn try_add<From: Counter, To: Counter>(
  edit to: [To],
  from: [From],
  at: Size,
  ceiling: u64,
) -> Bool {
  spec before = values(old to)
  spec more = values(from)

  proved require before.size % lanes == 0, from.size % lanes == 0
  proved require from.size >= lanes, at - at % lanes + from.size <= before.size
  proved require not seconds.has_sum_above(before, more, at, ceiling)
  claim never panics
  claim if result { seconds.is_sum(values(to), before, more, at) } else { to == old to }
  claim result
    or From.max_count > To.max_count
    or seconds.has_sum_above(before, more, at, To.max_count)

  if From.max_count > To.max_count { return false }

  edit target = to[at - at % lanes..]
  shift = u8(at % lanes)
  spec was = values(target)
  if ceiling > To.max_count {
    zero: To = 0
    var lost = [zero; lanes]
    each_shifted_row(from, shift, target.size, (start, row) => {
      invariant if is_clear(lost) {
        every i in 0..min(start, was.size) { was[i] + count_at(more, i - shift) <= To.max_count }
      } else {
        any i in 0..was.size { was[i] + count_at(more, i - shift) > To.max_count }
      }

      note_overflows(target, start, row, edit lost)
    })

    if largest(lost) != 0 { return false }
  }

  each_shifted_row(from, shift, target.size, (start, row) => {
    invariant every i in 0..was.size {
      target[i].to_u64() == was[i] + if i < start { count_at(more, i - shift) } else { 0 }
    }

    prove every k in 0..lanes { row[k].to_u64() == count_at(more, start + k - shift) }
    add_row(edit target, start, row)
  })

  true
}

// Sets a lane of `lost` to something other than zero if adding the row there would overflow.
inline fn note_overflows<From: Counter, To: Counter>(
  target: [To],
  start: Int,
  row: [From; lanes],
  edit lost: [To; lanes],
) {
  proved require From.max_count <= To.max_count, 0 <= start <= target.size - lanes
  claim is_clear(lost)
    == (is_clear(old lost) and every i in start..start + lanes {
      target[i].to_u64() + row[i - start].to_u64() <= To.max_count
    })

  for k in 0..lanes {
    count = To.from_low_bits(row[k].to_u64())
    lost[k] = if target[start + k].wrapping_add(count) < count { count } else { lost[k] }
  }
}

inline fn add_row<From: Counter, To: Counter>(edit target: [To], start: Int, row: [From; lanes]) {
  proved require 0 <= start <= target.size - lanes
  proved require every i in start..start + lanes {
    target[i].to_u64() + row[i - start].to_u64() <= To.max_count
  }

  claim every i in 0..target.size {
    target[i].to_u64() == (old target)[i].to_u64() + count_at(values(row), i - start)
  }

  for k in 0..lanes {
    invariant every i in 0..target.size {
      target[i].to_u64()
        == (old target)[i].to_u64()
          + if i < start + k { count_at(values(row), i - start) } else { 0 }
    }

    target[start + k] = target[start + k].wrapping_add(To.from_low_bits(row[k].to_u64()))
  }
}

// Visits the rows that `counts` would have with `shift` zeros in front, up to the index `end`.
//
// Shifting the source keeps every store on a row of the target, where the next report's load can
// take it straight from the store buffer. The first and last rows are made by a shuffle. Those
// between are just loaded from further back, which is faster than shuffling each one.
inline fn each_shifted_row<C: Counter>(
  counts: [C],
  shift: u8,
  end: Size,
  visit: fn(Int, [C; lanes]),
) {
  require shift < lanes, lanes <= counts.size <= end
  proved require counts.size % lanes == 0

  zero: C = 0
  var row = rotated(counts[..lanes], shift)
  for k in 0..lanes {
    row[k] = if u8(k) < shift { zero } else { row[k] }
  }

  visit(0, row)

  var start: Size = lanes
  while start + lanes <= counts.size {
    invariant start % lanes == 0 and lanes <= start <= counts.size

    for k in 0..lanes { row[k] = counts[start - shift + k] }
    visit(start, row)
    start += lanes
  }

  if counts.size + lanes <= end {
    row = rotated(counts[counts.size - lanes..], shift)
    for k in 0..lanes {
      row[k] = if u8(k) < shift { row[k] } else { zero }
    }

    visit(counts.size, row)
  }
}

// Moves each lane of a row up by `shift`, and those at the top around to the bottom.
inline fn rotated<C: Counter>(counts: [C], shift: u8) -> [C; lanes] {
  require counts.size == lanes
  proved require shift < lanes
  claim every k in 0..lanes {
    result[k] == counts[if k < shift { k - shift + lanes } else { k - shift }]
  }

  zero: C = 0
  var row = [zero; lanes], picks = [u8(0); lanes], out = [zero; lanes]
  for k in 0..lanes { row[k] = counts[k] }
  for k in 0..lanes { picks[k] = u8(k) -% shift }
  for k in 0..lanes { out[k] = row[Int(picks[k] & (lanes - 1))] }
  out
}

// Adds up each pair of neighbors, or returns none if a sum doesn't fit in a `To`, which has to be
// at least as wide as a `From`.
pub inline fn try_fold<From: Counter, To: Counter>(counts: [From]) -> List<To>? {
  proved require counts.size % lanes == 0, From.max_count <= To.max_count
  claim never panics
  claim if result is some(sums) {
    sums.size == (counts.size / 2).round_up(lanes) and seconds.is_fold(values(sums), values(counts))
  } else {
    any i in 0..counts.size / 2 { seconds.pair_at(values(counts), i) > To.max_count }
  }

  zero: To = 0
  var out = List.filled((counts.size / 2).round_up(lanes), zero), lost = [zero; lanes]
  pairs_of_rows = counts.size / (2 * lanes)
  for i in 0..pairs_of_rows {
    invariant if is_clear(lost) {
      every j in 0..lanes * i { out[j].to_u64() == seconds.pair_at(values(counts), j) }
    } else {
      any j in 0..lanes * i { seconds.pair_at(values(counts), j) > To.max_count }
    }

    fold_two_rows(counts[2 * lanes * i..][..2 * lanes], edit out[lanes * i..][..lanes], edit lost)
  }

  if counts.size % (2 * lanes) != 0 {
    padding: From = 0
    var last = [padding; 2 * lanes]
    last[..lanes].copy_from(counts[counts.size - lanes..])
    fold_two_rows(last, edit out[lanes * pairs_of_rows..], edit lost)
  }

  if largest(lost) != 0 { none } else { out }
}

// Shuffles the even lanes apart from the odd ones, and adds the two. A lane of `lost` is set to
// something other than zero if its sum overflows.
inline fn fold_two_rows<From: Counter, To: Counter>(
  counts: [From],
  edit out: [To],
  edit lost: [To; lanes],
) {
  require counts.size == 2 * lanes, out.size == lanes
  proved require From.max_count <= To.max_count
  claim every k in 0..lanes {
    pair = counts[2 * k].to_u64() + counts[2 * k + 1].to_u64()
    if pair <= To.max_count {
      out[k].to_u64() == pair and lost[k] == (old lost)[k]
    } else {
      lost[k] != 0
    }
  }

  padding: From = 0
  zero: To = 0
  var both = [padding; 2 * lanes], even = [zero; lanes], odd = [zero; lanes]
  for k in 0..2 * lanes { both[k] = counts[k] }
  for k in 0..lanes { even[k] = To.from_low_bits(both[2 * k].to_u64()) }
  for k in 0..lanes { odd[k] = To.from_low_bits(both[2 * k + 1].to_u64()) }
  for k in 0..lanes {
    lost[k] = if even[k].wrapping_add(odd[k]) < odd[k] { odd[k] } else { lost[k] }
  }

  for k in 0..lanes { out[k] = even[k].wrapping_add(odd[k]) }
}

spec fn is_clear<C: Counter>(lost: [C]) -> Bool {
  every k in 0..lost.size { lost[k] == 0 }
}
