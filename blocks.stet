// Vector code for 64 one-byte counts at a time. It's inlined into the `simd` functions that use it.

import masks
import ./rows { Counter, values }
import ./seconds { count_at, pair_at, total_of }

pub const block_size = 64

const half = block_size / 2

pub type Block = [u8; block_size]

pub const zeros: Block = [u8(0); block_size]

// Returns the counts from `at` on, with zeros past the end, and 255 for any count that's larger.
//
// Near the end it loads the last whole block and shuffles it down, which takes no branch.
pub inline fn load<C: Counter>(counts: [C], at: Size) -> Block {
  claim every k in 0..block_size { result[k] == min(count_at(values(counts), at + k), 0xff) }

  var loaded = zeros, picks = zeros, block = zeros
  if counts.size >= block_size {
    from = min(at, counts.size - block_size)
    skipped = u8(min(at - from, block_size))
    source = counts[from..from + block_size]
    for k in 0..block_size { loaded[k] = source[k].to_byte() }
    for k in 0..block_size { picks[k] = u8(k) + skipped }
  } else if counts.size >= half {
    // The two halves overlap, so the picks jump over what the second one repeats.
    skipped = u8(min(at, block_size))
    repeated = u8(block_size - counts.size)
    tail = counts[counts.size - half..]
    var low = [u8(0); half], high = [u8(0); half]
    for k in 0..half { low[k] = counts[k].to_byte() }
    for k in 0..half { high[k] = tail[k].to_byte() }
    for k in 0..block_size {
      loaded[k] = if k < half { low[k] } else { high[k - half] }
    }

    for k in 0..block_size {
      picks[k] = u8(k) + skipped + (if u8(k) + skipped >= u8(half) { repeated } else { 0 })
    }
  } else {
    return load_few(counts[min(at, counts.size)..])
  }

  for k in 0..block_size { block[k] = loaded[Int(picks[k] & (block_size - 1))] }
  for k in 0..block_size {
    block[k] = if picks[k] < block_size { block[k] } else { 0 }
  }

  block
}

inline fn load_few<C: Counter>(counts: [C]) -> Block {
  require counts.size <= block_size
  claim every k in 0..block_size { result[k] == min(count_at(values(counts), k), 0xff) }

  var block = zeros
  for k, count in counts { block[k] = count.to_byte() }
  block
}

pub inline fn has_count_above(block: Block, most: u8) -> Bool {
  claim result == any k in 0..block_size { block[k] > most }

  masks.bitmask_x64(k => block[k] > most) != 0
}

// How far counts are moved up, to line them up with something.
pub type Shift = Int where 0 <= it < block_size

// Moves each lane up by `shift`, and those at the top around to the bottom.
pub inline fn rotated(block: Block, shift: Shift) -> Block {
  claim every k in 0..block_size {
    result[k] == block[if k < shift { k - shift + block_size } else { k - shift }]
  }

  var source = zeros, picks = zeros, out = zeros
  for k in 0..block_size { source[k] = block[k] }
  for k in 0..block_size { picks[k] = u8(k) -% u8(shift) }
  for k in 0..block_size { out[k] = source[Int(picks[k] & (block_size - 1))] }
  out
}

// Visits the `n + 1` blocks that `n` blocks make with `shift` zeros in front. `rotated_block`
// returns each of the `n`, already rotated by `shift`.
pub inline fn each_shifted<n>(
  shift: Shift,
  rotated_block: fn(Int) -> Block,
  visit: fn(Int, Block),
) {
  var previous = zeros
  for index in 0..n {
    invariant previous == if index == 0 { zeros } else { rotated_block(index - 1) }

    next = rotated_block(index)
    visit(index, spliced(previous, next, shift))
    previous = next
  }

  visit(n, spliced(previous, zeros, shift))
}

inline fn spliced(low: Block, high: Block, at: Shift) -> Block {
  claim every k in 0..block_size {
    result[k] == if k < at { low[k] } else { high[k] }
  }

  var block = zeros
  for k in 0..block_size {
    block[k] = if u8(k) < u8(at) { low[k] } else { high[k] }
  }

  block
}

// Shuffles two blocks' even lanes apart from their odd ones, and adds the two. The caller has to
// know that the sums fit, since a guard here would slow down every lane.
pub inline fn folded(low: Block, high: Block) -> Block {
  proved require every k in 0..half {
    pair_at(values(low), k) <= u8.max_value() and pair_at(values(high), k) <= u8.max_value()
  }

  claim every k in 0..block_size {
    result[k] == if k < half { pair_at(values(low), k) } else { pair_at(values(high), k - half) }
  }

  var both = [u8(0); 2 * block_size], sums = zeros
  for k in 0..block_size { both[k] = low[k] }
  for k in 0..block_size { both[block_size + k] = high[k] }
  for k in 0..block_size { sums[k] = both[2 * k] +% both[2 * k + 1] }
  sums
}

// Adds one block to another, lane by lane.
pub inline fn add_to(edit sums: Block, more: Block) {
  spec before = values(old sums)

  proved require total_of(before) + total_of(values(more)) <= u8.max_value()
  claim total_of(values(sums)) == total_of(before) + total_of(values(more))

  for k in 0..block_size { sums[k] = sums[k] +% more[k] }
  proof seconds.sums_add(values(sums), before, values(more), 0, 0)
}

// A short report's counts take at most this many blocks. Shifting them into line puts up to a block
// of zeros in front, so they can reach into one more.
pub const short_blocks = 4
pub const shifted_blocks = short_blocks + 1

// A short report's shifted counts.
pub type Parts = [Block; shifted_blocks]

pub spec fn joined(parts: Parts) -> [u64] {
  opaque

  claim result.size == shifted_blocks * block_size
  claim every i in 0..shifted_blocks * block_size {
    result[i] == parts[i / block_size][i % block_size]
  }

  range_list(0, shifted_blocks * block_size).map(i => u64(parts[i / block_size][i % block_size]))
}

pub inline fn fold_parts(edit parts: Parts) {
  spec before = joined(old parts)

  proved require total_of(before) <= u8.max_value()
  claim seconds.is_fold(joined(parts), before)

  proof seconds.pairs_are_within_total(before)
  prove every part in 0..shifted_blocks {
    every k in 0..half {
      pair_at(values(parts[part]), k) == pair_at(before, part * half + k)
    }
  }

  parts[0] = folded(parts[0], parts[1])
  parts[1] = folded(parts[2], parts[3])
  parts[2] = folded(parts[4], zeros)
  parts[3] = zeros
  parts[4] = zeros
}

// Adds a block to the counters from `at` on, or returns false and changes nothing if a sum wouldn't
// fit. The counters are in whole rows, and only zeros may fall past their end.
pub inline fn try_add<C: Counter>(edit counts: [C], at: Size, block: Block) -> Bool {
  require at < counts.size
  proved require counts.size % rows.lanes == 0, seconds.ends_by(values(block), counts.size - at)
  claim never panics
  claim if result {
    seconds.is_sum(values(counts), values(old counts), values(block), at)
  } else {
    counts == old counts and seconds.has_sum_above(values(counts), values(block), at, C.max_count)
  }

  start = max(0, min(at, counts.size - block_size))
  edit target = counts[start..]
  shifted = rotated(block, at - start)
  if target.size >= block_size { return try_add_lanes<C, 64>(edit target, shifted) }
  if target.size >= 48 { return try_add_lanes<C, 48>(edit target, shifted) }
  if target.size >= 32 { return try_add_lanes<C, 32>(edit target, shifted) }
  try_add_lanes<C, 16>(edit target, shifted)
}

inline fn try_add_lanes<C: Counter, n>(edit counts: [C], block: Block) -> Bool {
  require n <= counts.size, n <= block_size
  claim result == every k in 0..n { (old counts)[k].to_u64() + block[k] <= C.max_count }
  claim every k in 0..counts.size {
    counts[k].to_u64() == (old counts)[k].to_u64() + if result and k < n { block[k] } else { 0 }
  }

  zero: C = 0
  var sums = [zero; n]
  for k in 0..n { sums[k] = counts[k].wrapping_add(C.from_low_bits(block[k])) }
  if has_any<n>(k => sums[k] < counts[k]) { return false }
  for k in 0..n { counts[k] = sums[k] }
  true
}

inline fn has_any<n>(is_set: fn(Int) -> Bool) -> Bool {
  claim result == any k in 0..n { is_set(k) }

  if n == 64 { return masks.bitmask_x64(k => is_set(k)) != 0 }
  if n == 32 { return masks.bitmask_x32(k => is_set(k)) != 0 }
  var found: u16 = 0
  for row in 0..n / 16 { found |= masks.bitmask_x16(k => is_set(16 * row + k)) }
  found != 0
}
