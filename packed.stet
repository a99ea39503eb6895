// A short histogram that's stored in place, with no memory of its own to allocate, follow or free.
//
// A minute's report has few seconds, so the more buckets they're scattered over, the smaller its
// counts are. One block of 64 bytes holds up to 64 counts of 8 bits, 128 of 4 or 256 of 2.

part proofs/lanes

import ./blocks { Block, block_size }
import ./grid { Grid }
import ./rows { Counter, values }
import ./seconds { count_at, sum_before, total_of }

pub const max_size = blocks.short_blocks * block_size

// Any sum of the counts fits in a byte. 255 is left to stand for a count that doesn't.
pub const max_total = 254

const max_start = (1 << 23) - 1
const max_width = 0xffff

// Count `i` is in byte `i % 64`, and those that share a byte go from its low bits up, so that each
// 64 neighbors come out with one shift and one mask.
//
// The other fields take 7 bytes and need no alignment, which leaves a variant's tag room in 72.
pub type Packed {
  width: [u8; 2],
  start_low: [u8; 2],
  start_high: i8,
  last: u8,
  total: u8,
  block: Block,
} where width.load_le16(0) >= 1
  claim seconds.is_trimmed(counts_in(@block, layers_for(@last + 1)), @last + 1, @total)
  claim 1 <= @total <= max_total

// How many counts share a byte.
table Layers | bits_each: Int {
  one        | 8
  two        | 4
  four       | 2
}

inline fn Layers.for_size(size: Size) -> Layers {
  if size <= block_size { :one } else if size <= 2 * block_size { :two } else { :four }
}

// The same number for claims. It's worked out again, so that they don't share a slip with the code.
spec fn layers_for(size: Int) -> Int {
  if size <= block_size { 1 } else if size <= 2 * block_size { 2 } else { 4 }
}

// One of the counts that share a byte.
spec fn count_in(byte: u8, layers: Int, layer: Int) -> u8 {
  match (layers, layer) {
    (1, 0) => byte
    (2, 0) => byte % 16
    (2, 1) => byte / 16
    (4, 0) => byte % 4
    (4, 1) => byte / 4 % 4
    (4, 2) => byte / 16 % 4
    (4, 3) => byte / 64
    else => 0
  }
}

spec fn counts_in(block: Block, layers: Int) -> [u64] {
  opaque

  claim result.size == max_size
  claim every i in 0..max_size {
    result[i] == count_in(block[i % block_size], layers, i / block_size)
  }

  range_list(0, max_size).map(i => u64(count_in(block[i % block_size], layers, i / block_size)))
}

// The counts and then zeros, as claims see them.
pub spec fn Packed.list(self) -> [u64] { counts_in(@block, layers_for(@last + 1)) }

pub Packed is Equal

// Packs the counts in `first..end`, or returns none if they don't fit. The others have to be zeros.
// `start` is the lower edge of bucket `first`.
pub inline fn pack<C: Counter>(
  start: i128,
  width: Int,
  counts: [C],
  first: Size,
  end: Size,
) -> Packed? {
  require width >= 1, first < end <= counts.size
  proved require rows.is_used_range(counts, (first, end))
  claim if result is some(packed) {
    packed.size() == end - first and packed.grid().start == start and packed.grid().width == width
  }

  claim if result is some(packed) {
    packed.total() == total_of(values(counts))
      and every i in 0..max_size { packed.list()[i] == count_at(values(counts), first + i) }
  }

  size = end - first
  if size > max_size or width > max_width or not (-max_start <= start <= max_start) { return none }

  (block, total) = try match Layers.for_size(size) {
    :one => interleave<C, 1>(counts, first)
    :two => interleave<C, 2>(counts, first)
    :four => interleave<C, 4>(counts, first)
  }

  spec unpacked = counts_in(block, layers_for(size))
  proof seconds.total_of_part(values(counts), unpacked, first)
  proof seconds.count_is_within_total(unpacked)
  Packed {
    width: u16(width).le_bytes(),
    start_low: u16(Int(start) & 0xffff).le_bytes(),
    start_high: i8(Int(start) >> 16),
    last: u8(size - 1),
    total,
    block,
  }
}

// Puts `n` blocks of counts into one. Returns it and their total, or none if either doesn't fit.
inline fn interleave<C: Counter, n>(counts: [C], first: Size) -> (Block, u8)? {
  proved require seconds.ends_by(values(counts), first + n * block_size)
  claim if result is some((block, total)) {
    total <= max_total and total == total_of(counts_in(block, n)) and every i in 0..max_size {
      counts_in(block, n)[i] == count_at(values(counts), first + i)
    }
  }

  bits = 8 / n
  var block = blocks.zeros, peaks = blocks.zeros, sums = blocks.zeros
  for layer in 0..n {
    next = blocks.load(counts, first + layer * block_size)

    // These only wrap if a count has too many bits, which `peaks` then shows.
    for k in 0..block_size {
      invariant every j in 0..block_size {
        is_lane(
          values(counts),
          first + j,
          n,
          if j < k { layer + 1 } else { layer },
          block[j],
          peaks[j],
          sums[j],
        )
      }

      proof lane_grows(values(counts), first + k, n, layer, block[k], peaks[k], sums[k], next[k])
      peaks[k] |= next[k]
      sums[k] = sums[k] +% next[k]
      block[k] |= next[k] <<% (layer * bits)
    }
  }

  proof seconds.sum_is_bounded(values(sums), block_size, 0xff)
  total = rows.sum(sums)
  if total > max_total or blocks.has_count_above(peaks, u8((1 << bits) - 1)) { return none }
  proof lanes_hold_the_counts(values(counts), first, n, block, peaks, sums)
  (block, u8(total))
}

pub fn Packed.size(self) -> Size { Int(@last) + 1 }

pub fn Packed.total(self) -> u64 { @total }

pub inline fn Packed.grid(self) -> Grid {
  start = Int(@start_high) * 0x1_0000 + @start_low.load_le16(0)
  width = Int(@width.load_le16(0))
  Grid { start, width, end: start + @size() * width, size: @size() }
}

pub inline fn Packed.get(self, index: Size) -> u64 {
  require index < @size()
  claim result == @list()[index]

  bits = Layers.for_size(@size()).bits_each
  (@block[index % block_size] >> (index / block_size * bits)) & u8((1 << bits) - 1)
}

pub simd fn Packed.sum(self, from: Size, to: Size) -> u64 {
  claim result == sum_before(@list(), to) - sum_before(@list(), from)

  rows.sum_between(@unpacked(), from, to)
}

// Returns the index of the count that holds the second with this rank, counting from 1.
pub simd fn Packed.find_rank(self, rank: u64) -> Size? {
  proved require rank >= 1
  claim seconds.is_rank_at(@list(), rank, result)

  rows.find_rank(@unpacked(), rank)
}

// The counts, and then zeros.
pub simd fn Packed.unpacked(self) -> [u8; max_size] {
  claim values(result) == @list()

  var counts = [u8(0); max_size]
  match Layers.for_size(@size()) {
    :one => unpack<1>(@block, edit counts)
    :two => unpack<2>(@block, edit counts)
    :four => unpack<4>(@block, edit counts)
  }

  counts
}

// Visits the counts with `shift` zeros in front, in two, three or five blocks. One shuffle lines up
// all the counts that share a byte.
pub inline fn Packed.each_shifted_block(self, shift: blocks.Shift, visit: fn(Int, Block)) {
  rotated = blocks.rotated(@block, shift)
  match Layers.for_size(@size()) {
    :one => blocks.each_shifted<1>(shift, _ => rotated, visit)
    :two => blocks.each_shifted<2>(shift, layer => layer_of<2>(rotated, layer), visit)
    :four => blocks.each_shifted<4>(shift, layer => layer_of<4>(rotated, layer), visit)
  }
}

inline fn unpack<n>(block: Block, edit counts: [u8; max_size]) {
  proved require every i in 0..max_size { counts[i] == 0 }
  claim every i in 0..max_size { counts[i] == counts_in(block, n)[i] }

  for layer in 0..n {
    next = layer_of<n>(block, layer)
    for k in 0..block_size { counts[layer * block_size + k] = next[k] }
  }
}

inline fn layer_of<n>(block: Block, layer: Int) -> Block {
  require 0 <= layer < n
  claim every k in 0..block_size { result[k] == count_in(block[k], n, layer) }

  bits = 8 / n
  var counts = blocks.zeros
  for k in 0..block_size {
    counts[k] = (block[k] >> (layer * bits)) & u8((1 << bits) - 1)
  }

  counts
}
