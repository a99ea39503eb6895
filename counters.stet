// A list of counts, stored in counters of 8, 16, 32 or 64 bits.

import ./blocks { Block }
import ./rows { Counter, lanes, values }
import ./seconds { count_at, sum_before, total_of }

// The list is padded with zeros to whole rows.
pub type Counters = bits8(List<u8>) | bits16(List<u16>) | bits32(List<u32>) | bits64(List<u64>)

// The counts and their padding, as claims see them.
pub spec fn Counters.list(self) -> [u64] {
  match self {
    :bits8(counts) => values(counts)
    :bits16(counts) => values(counts)
    :bits32(counts) => values(counts)
    :bits64(counts) => values(counts)
  }
}

// The largest count that these counters could hold.
spec fn Counters.capacity(self) -> Int {
  match self {
    :bits8(_) => 0xff
    :bits16(_) => 0xffff
    :bits32(_) => 0xffff_ffff
    :bits64(_) => 0xffff_ffff_ffff_ffff
  }
}

// The largest count that the next smaller size could hold.
spec fn Counters.smaller_capacity(self) -> Int {
  match self {
    :bits8(_) => -1
    :bits16(_) => 0xff
    :bits32(_) => 0xffff
    :bits64(_) => 0xffff_ffff
  }
}

// They're in whole rows, and no smaller size of counter would hold them.
pub spec fn Counters.is_tidy(self) -> Bool {
  @list().size % lanes == 0
    and (self is :bits8(_) or any i in 0..@list().size { @list()[i] > @smaller_capacity() })
}

// They're tidy, and have `size` counts and then just their padding.
pub spec fn Counters.has_size(self, size: Int) -> Bool {
  size >= 0
    and @is_tidy()
    and size <= @list().size < size + lanes
    and seconds.ends_by(@list(), size)
}

// Whether they have a row, and all of their rows fit in a list of this size from `at`'s row on.
pub spec fn Counters.fits(self, size: Int, at: Int) -> Bool {
  @list().size >= lanes and at - at % lanes + @list().size <= size
}

// Stores counts in the smallest counters that hold them all.
pub simd fn narrowest<C: Counter>(counts: [C]) -> Counters {
  claim result.is_tidy() and result.list().size == counts.size.round_up(lanes)
  claim every i in 0..result.list().size { result.list()[i] == count_at(values(counts), i) }

  match rows.largest(counts) {
    0..=0xff => :bits8(rows.converted<C, u8>(counts))
    0x100..=0xffff => :bits16(rows.converted<C, u16>(counts))
    0x1_0000..=0xffff_ffff => :bits32(rows.converted<C, u32>(counts))
    else => :bits64(rows.converted<C, u64>(counts))
  }
}

// Returns none if the total doesn't fit in 64 bits.
pub simd fn checked_total<C: Counter>(counts: [C]) -> u64? {
  claim if result is some(total) {
    total == total_of(values(counts))
  } else {
    total_of(values(counts)) > u64.max_value()
  }

  proof seconds.sum_is_bounded(values(counts), counts.size, rows.largest(counts))
  if rows.largest(counts).checked_mul(u64(counts.size)) is not none { return rows.sum(counts) }

  var total: u64 = 0
  for count in counts { total = try total.checked_add(count.to_u64()) }

  total
}

pub fn Counters.bits(self) -> Int {
  claim result is 8 | 16 | 32 | 64
  claim every i in 0..@list().size { @list()[i] < 1 << result }
  claim if @is_tidy() and result > 8 {
    any i in 0..@list().size { @list()[i] >= 1 << (result / 2) }
  }

  match self {
    :bits8(_) => 8
    :bits16(_) => 16
    :bits32(_) => 32
    :bits64(_) => 64
  }
}

pub fn Counters.get(self, index: Size) -> u64 {
  claim result == count_at(@list(), index)

  match self {
    :bits8(counts) => counts[index]
    :bits16(counts) => counts[index]
    :bits32(counts) => counts[index]
    :bits64(counts) => counts[index]
  }
}

// Adds up the counters in `from..to`, whose total has to fit in 64 bits.
pub simd fn Counters.sum(self, from: Size, to: Size) -> u64 {
  proved require total_of(@list()) <= u64.max_value()
  claim result == sum_before(@list(), to) - sum_before(@list(), from)

  match self {
    :bits8(counts) => rows.sum_between(counts, from, to)
    :bits16(counts) => rows.sum_between(counts, from, to)
    :bits32(counts) => rows.sum_between(counts, from, to)
    :bits64(counts) => rows.sum_between(counts, from, to)
  }
}

// Returns the index of the counter that holds the second with this rank, counting from 1.
pub simd fn Counters.find_rank(self, rank: u64) -> Size? {
  proved require rank >= 1, total_of(@list()) <= u64.max_value()
  claim seconds.is_rank_at(@list(), rank, result)

  match self {
    :bits8(counts) => rows.find_rank(counts, rank)
    :bits16(counts) => rows.find_rank(counts, rank)
    :bits32(counts) => rows.find_rank(counts, rank)
    :bits64(counts) => rows.find_rank(counts, rank)
  }
}

// The same as `copy`, which takes two more calls that aren't inlined.
pub inline fn Counters.copied(self) -> Counters {
  claim result == self

  match self {
    :bits8(counts) => :bits8(copy counts[..])
    :bits16(counts) => :bits16(copy counts[..])
    :bits32(counts) => :bits32(copy counts[..])
    :bits64(counts) => :bits64(copy counts[..])
  }
}

pub fn zeros(size: Size) -> Counters {
  claim result.is_tidy() and result.list().size == size.round_up(lanes)
  claim every i in 0..result.list().size { result.list()[i] == 0 }
  claim every i in 0..size + 1 { sum_before(result.list(), i) == 0 }

  :bits8(List.filled(size.round_up(lanes), u8(0)))
}

// Adds `more`'s counts to those from `at` on, where there has to be room for all but its padding.
// The counters are widened first if a sum wouldn't fit, or if `more`'s are wider. `ceiling` is any
// number that no sum is above, and a low one saves looking for an overflow.
pub inline fn Counters.add(edit self, more: Counters, at: Size, ceiling: u64) {
  spec before = (old self).list()

  proved require @is_tidy(), more.is_tidy(), seconds.ends_by(more.list(), before.size - at)
  proved require total_of(before) + total_of(more.list()) <= ceiling, more.fits(before.size, at)
  claim never panics
  claim @is_tidy() and seconds.is_sum(@list(), before, more.list(), at)
  claim every i in 0..before.size + 1 {
    sum_before(@list(), i) == sum_before(before, i) + sum_before(more.list(), i - at)
  }

  while not @try_add(more, at, ceiling) {
    invariant @list() == before and @is_needed_for(more.list(), at)
    decreases 64 - @bits()

    self = @widened()
  }
}

// Adds a block of counts to those from `at` on, where there has to be room for all but its zeros.
// The counters are widened first if a sum wouldn't fit.
pub inline fn Counters.add_block(edit self, block: Block, at: Size) {
  spec before = (old self).list()

  proved require at < before.size
  proved require @is_tidy(), seconds.has_room(@list(), values(block), at, u64.max_value())
  claim never panics
  claim @is_tidy() and seconds.is_sum(@list(), before, values(block), at)

  while not @try_add_block(block, at) {
    invariant @list() == before and @is_needed_for(values(block), at)
    decreases 64 - @bits()

    self = @widened()
  }
}

// Whether no smaller size of counter would hold the sums.
spec fn Counters.is_needed_for(self, more: [u64], at: Int) -> Bool {
  self is :bits8(_) or seconds.has_sum_above(@list(), more, at, @smaller_capacity())
}

inline fn Counters.try_add_block(edit self, block: Block, at: Size) -> Bool {
  proved require at < @list().size
  proved require @list().size % lanes == 0, seconds.ends_by(values(block), @list().size - at)
  claim never panics
  claim @bits() == (old self).bits()
  claim if result {
    seconds.is_sum(@list(), (old self).list(), values(block), at)
  } else {
    @list() == (old self).list() and seconds.has_sum_above(@list(), values(block), at, @capacity())
  }

  match edit self {
    :bits8(counts) => blocks.try_add(edit counts, at, block)
    :bits16(counts) => blocks.try_add(edit counts, at, block)
    :bits32(counts) => blocks.try_add(edit counts, at, block)
    :bits64(counts) => blocks.try_add(edit counts, at, block)
  }
}

simd fn Counters.try_add(edit self, more: Counters, at: Size, ceiling: u64) -> Bool {
  proved require @list().size % lanes == 0, more.is_tidy(), more.fits(@list().size, at)
  proved require seconds.has_room(@list(), more.list(), at, ceiling)
  claim never panics
  claim @bits() == (old self).bits()
  claim if result {
    seconds.is_sum(@list(), (old self).list(), more.list(), at)
  } else {
    @list() == (old self).list() and seconds.has_sum_above(@list(), more.list(), at, @capacity())
  }

  match edit self {
    :bits8(counts) => more.try_add_to(edit counts, at, ceiling)
    :bits16(counts) => more.try_add_to(edit counts, at, ceiling)
    :bits32(counts) => more.try_add_to(edit counts, at, ceiling)
    :bits64(counts) => more.try_add_to(edit counts, at, ceiling)
  }
}

inline fn Counters.try_add_to<C: Counter>(self, edit to: [C], at: Size, ceiling: u64) -> Bool {
  proved require @fits(to.size, at)
  proved require to.size % lanes == 0,
    @is_tidy(),
    seconds.has_room(values(to), @list(), at, ceiling)
  claim never panics
  claim if result {
    seconds.is_sum(values(to), values(old to), @list(), at)
  } else {
    to == old to and seconds.has_sum_above(values(to), @list(), at, C.max_count)
  }

  match self {
    :bits8(counts) => rows.try_add(edit to, counts, at, ceiling)
    :bits16(counts) => rows.try_add(edit to, counts, at, ceiling)
    :bits32(counts) => rows.try_add(edit to, counts, at, ceiling)
    :bits64(counts) => rows.try_add(edit to, counts, at, ceiling)
  }
}

simd fn Counters.widened(self) -> Counters {
  proved require @list().size % lanes == 0, self is not :bits64(_)
  claim never panics
  claim result.bits() == 2 * @bits() and result.list() == @list()

  match self {
    :bits8(counts) => :bits16(rows.converted<u8, u16>(counts))
    :bits16(counts) => :bits32(rows.converted<u16, u32>(counts))
    :bits32(counts) => :bits64(rows.converted<u32, u64>(counts))
    :bits64(_) => panic("a sum that's no more than a u64 ceiling fits in 64 bits")
  }
}

// Adds up counters 0 and 1, 2 and 3, and so on, into wider ones if a sum wouldn't fit. Every sum
// has to fit in 64 bits.
pub simd fn Counters.folded(self) -> Counters {
  proved require @is_tidy(), total_of(@list()) <= u64.max_value()
  claim never panics
  claim result.is_tidy() and result.list().size == (@list().size / 2).round_up(lanes)
  claim seconds.is_fold(result.list(), @list())

  match self {
    :bits8(counts) => {
      if rows.try_fold<u8, u8>(counts) is some(sums) { return :bits8(sums) }
      :bits16(fold_with_room<u8, u16>(counts))
    }
    :bits16(counts) => {
      if rows.try_fold<u16, u16>(counts) is some(sums) { return :bits16(sums) }
      :bits32(fold_with_room<u16, u32>(counts))
    }
    :bits32(counts) => {
      if rows.try_fold<u32, u32>(counts) is some(sums) { return :bits32(sums) }
      :bits64(fold_with_room<u32, u64>(counts))
    }
    :bits64(counts) => :bits64(fold_with_room<u64, u64>(counts))
  }
}

inline fn fold_with_room<From: Counter, To: Counter>(counts: [From]) -> List<To> {
  rows.try_fold<From, To>(counts) else panic("these counters have room for any pair's sum")
}

// Starts loading the first few cache lines. After those, the processor reads ahead by itself.
pub inline fn Counters.prefetch(self) {
  match self {
    :bits8(counts) => prefetch_start(counts, 1)
    :bits16(counts) => prefetch_start(counts, 2)
    :bits32(counts) => prefetch_start(counts, 4)
    :bits64(counts) => prefetch_start(counts, 8)
  }
}

inline fn prefetch_start<C: Counter>(counts: [C], bytes_each: Int) {
  for line in 0..8 { counts.prefetch(line * 64 / bytes_each) }
}
