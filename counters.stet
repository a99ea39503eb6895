// A list of counts, stored in counters of 8, 16, 32 or 64 bits.

import ./blocks { Block }
import ./rows { Counter, lanes }

// The list is padded with zeros to whole rows.
pub type Counters = bits8(List<u8>) | bits16(List<u16>) | bits32(List<u32>) | bits64(List<u64>)

// Stores counts in the smallest counters that hold them all.
pub simd fn narrowest<C: Counter>(counts: [C]) -> Counters {
  match rows.largest(counts) {
    0..=0xff => :bits8(rows.converted<C, u8>(counts))
    0x100..=0xffff => :bits16(rows.converted<C, u16>(counts))
    0x1_0000..=0xffff_ffff => :bits32(rows.converted<C, u32>(counts))
    else => :bits64(rows.converted<C, u64>(counts))
  }
}

// Returns none if the total doesn't fit in 64 bits.
pub simd fn checked_total<C: Counter>(counts: [C]) -> u64? {
  if rows.largest(counts).checked_mul(u64(counts.size)) is not none { return rows.sum(counts) }

  var total: u64 = 0
  for count in counts { total = try total.checked_add(count.to_u64()) }
  total
}

pub fn Counters.bits(self) -> Int {
  match self {
    :bits8(_) => 8
    :bits16(_) => 16
    :bits32(_) => 32
    :bits64(_) => 64
  }
}

pub fn Counters.get(self, index: Size) -> u64 {
  match self {
    :bits8(counts) => counts[index]
    :bits16(counts) => counts[index]
    :bits32(counts) => counts[index]
    :bits64(counts) => counts[index]
  }
}

// Adds up the counters in `from..to`, whose total has to fit in 64 bits.
pub simd fn Counters.sum(self, from: Size, to: Size) -> u64 {
  match self {
    :bits8(counts) => rows.sum(counts[from..to])
    :bits16(counts) => rows.sum(counts[from..to])
    :bits32(counts) => rows.sum(counts[from..to])
    :bits64(counts) => rows.sum(counts[from..to])
  }
}

// Returns the index of the counter that holds the second with this rank, counting from 1.
pub simd fn Counters.find_rank(self, rank: u64) -> Size? {
  match self {
    :bits8(counts) => rows.find_rank(counts, rank)
    :bits16(counts) => rows.find_rank(counts, rank)
    :bits32(counts) => rows.find_rank(counts, rank)
    :bits64(counts) => rows.find_rank(counts, rank)
  }
}

// The same as `copy`, which takes two more calls that aren't inlined.
pub inline fn Counters.copied(self) -> Counters {
  match self {
    :bits8(counts) => :bits8(copy counts[..])
    :bits16(counts) => :bits16(copy counts[..])
    :bits32(counts) => :bits32(copy counts[..])
    :bits64(counts) => :bits64(copy counts[..])
  }
}

pub fn zeros(size: Size) -> Counters { :bits8(List.filled(size.round_up(lanes), u8(0))) }

// Adds `more`'s counts to those from `at` on, where there has to be room for all but its padding.
// The counters are widened first if a sum wouldn't fit, or if `more`'s are wider. `ceiling` is any
// number that no sum is above, and a low one saves looking for an overflow.
pub inline fn Counters.add(edit self, more: Counters, at: Size, ceiling: u64) {
  while not @try_add(more, at, ceiling) {
    decreases 64 - @bits()

    self = @widened()
  }
}

// Adds a block of counts to those from `at` on, where there has to be room for all but its zeros.
// The counters are widened first if a sum wouldn't fit.
pub inline fn Counters.add_block(edit self, block: Block, at: Size) {
  while not @try_add_block(block, at) {
    decreases 64 - @bits()

    self = @widened()
  }
}

inline fn Counters.try_add_block(edit self, block: Block, at: Size) -> Bool {
  claim @bits() == (old self).bits()

  match edit self {
    :bits8(counts) => blocks.try_add(edit counts, at, block)
    :bits16(counts) => blocks.try_add(edit counts, at, block)
    :bits32(counts) => blocks.try_add(edit counts, at, block)
    :bits64(counts) => blocks.try_add(edit counts, at, block)
  }
}

simd fn Counters.try_add(edit self, more: Counters, at: Size, ceiling: u64) -> Bool {
  claim @bits() == (old self).bits()

  match edit self {
    :bits8(counts) => more.try_add_to(edit counts, at, ceiling)
    :bits16(counts) => more.try_add_to(edit counts, at, ceiling)
    :bits32(counts) => more.try_add_to(edit counts, at, ceiling)
    :bits64(counts) => more.try_add_to(edit counts, at, ceiling)
  }
}

inline fn Counters.try_add_to<C: Counter>(self, edit to: [C], at: Size, ceiling: u64) -> Bool {
  match self {
    :bits8(counts) => rows.try_add(edit to, counts, at, ceiling)
    :bits16(counts) => rows.try_add(edit to, counts, at, ceiling)
    :bits32(counts) => rows.try_add(edit to, counts, at, ceiling)
    :bits64(counts) => rows.try_add(edit to, counts, at, ceiling)
  }
}

simd fn Counters.widened(self) -> Counters {
  claim result.bits() == 2 * @bits()

  match self {
    :bits8(counts) => :bits16(rows.converted<u8, u16>(counts))
    :bits16(counts) => :bits32(rows.converted<u16, u32>(counts))
    :bits32(counts) => :bits64(rows.converted<u32, u64>(counts))
    :bits64(_) => panic("a sum that's no more than a u64 ceiling fits in 64 bits")
  }
}

// Adds up counters 0 and 1, 2 and 3, and so on, into wider ones if a sum wouldn't fit. Every sum
// has to fit in 64 bits.
pub simd fn Counters.folded(self) -> Counters {
  match self {
    :bits8(counts) => {
      if rows.try_fold<u8, u8>(counts) is some(sums) { return :bits8(sums) }
      :bits16(fold_with_room<u8, u16>(counts))
    }
    :bits16(counts) => {
      if rows.try_fold<u16, u16>(counts) is some(sums) { return :bits16(sums) }
      :bits32(fold_with_room<u16, u32>(counts))
    }
    :bits32(counts) => {
      if rows.try_fold<u32, u32>(counts) is some(sums) { return :bits32(sums) }
      :bits64(fold_with_room<u32, u64>(counts))
    }
    :bits64(counts) => :bits64(fold_with_room<u64, u64>(counts))
  }
}

inline fn fold_with_room<From: Counter, To: Counter>(counts: [From]) -> List<To> {
  rows.try_fold<From, To>(counts) else panic("these counters have room for any pair's sum")
}

// Starts loading the first few cache lines. After those, the processor reads ahead by itself.
pub inline fn Counters.prefetch(self) {
  match self {
    :bits8(counts) => prefetch_start(counts, 1)
    :bits16(counts) => prefetch_start(counts, 2)
    :bits32(counts) => prefetch_start(counts, 4)
    :bits64(counts) => prefetch_start(counts, 8)
  }
}

inline fn prefetch_start<C: Counter>(counts: [C], bytes_each: Int) {
  for line in 0..8 { counts.prefetch(line * 64 / bytes_each) }
}
