// Vector code for 64 one-byte counts at a time. It's inlined into the `simd` functions that use it.

import masks
import ./rows { Counter }

pub const block_size = 64

pub type Block = [u8; block_size]

pub const zeros: Block = [u8(0); block_size]

// Returns the counts from `at` on, with zeros past the end, and 255 for any count that's larger.
//
// Near the end it loads the last whole block and shuffles it down, which takes no branch.
pub inline fn load<C: Counter>(counts: [C], at: Size) -> Block {
  var loaded = zeros, picks = zeros, block = zeros
  half = block_size / 2
  if counts.size >= block_size {
    from = min(at, counts.size - block_size)
    skipped = u8(min(at - from, block_size))
    source = counts[from..from + block_size]
    for k in 0..block_size { loaded[k] = source[k].to_byte() }
    for k in 0..block_size { picks[k] = u8(k) + skipped }
  } else if counts.size >= half {
    // The two halves overlap, so the picks jump over what the second one repeats.
    skipped = u8(min(at, block_size))
    repeated = u8(block_size - counts.size)
    tail = counts[counts.size - half..]
    for k in 0..half { loaded[k] = counts[k].to_byte() }
    for k in 0..half { loaded[half + k] = tail[k].to_byte() }
    for k in 0..block_size {
      picks[k] = u8(k) + skipped + (if u8(k) + skipped >= u8(half) { repeated } else { 0 })
    }
  } else {
    return load_few(counts[min(at, counts.size)..])
  }

  for k in 0..block_size { block[k] = loaded[Int(picks[k] & (block_size - 1))] }
  for k in 0..block_size {
    block[k] = if picks[k] < block_size { block[k] } else { 0 }
  }

  block
}

inline fn load_few<C: Counter>(counts: [C]) -> Block {
  require counts.size <= block_size

  var block = zeros
  for k, count in counts { block[k] = count.to_byte() }
  block
}

pub inline fn has_count_above(block: Block, most: u8) -> Bool {
  masks.bitmask_x64(k => block[k] > most) != 0
}
