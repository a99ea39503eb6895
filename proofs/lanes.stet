part of packed

// Lemmas about the counts that share a byte.

spec fn most_for(layers: Int) -> Int {
  if layers == 1 { 0xff } else if layers == 2 { 15 } else { 3 }
}

spec fn byte_sum(byte: u8, n: Int) -> Int {
  count_in(byte, n, 0) + count_in(byte, n, 1) + count_in(byte, n, 2) + count_in(byte, n, 3)
}

// What one lane of `interleave` holds after some of its `n` layers, if no count had too many bits.
spec fn is_lane(counts: [u64], at: Int, n: Int, done: Int, byte: u8, peak: u8, sum: u8) -> Bool {
  opaque

  peak > most_for(n)
    or (sum == byte_sum(byte, n)
      and count_in(byte, n, 0) == loaded(counts, at, 0, done)
      and count_in(byte, n, 1) == loaded(counts, at, 1, done)
      and count_in(byte, n, 2) == loaded(counts, at, 2, done)
      and count_in(byte, n, 3) == loaded(counts, at, 3, done))
}

spec fn loaded(counts: [u64], at: Int, layer: Int, done: Int) -> Int {
  if layer < done { min(count_at(counts, at + layer * block_size), 0xff) } else { 0 }
}

proof fn lane_grows(
  counts: [u64],
  at: Int,
  n: Int,
  layer: Int,
  byte: u8,
  peak: u8,
  sum: u8,
  next: u8,
) {
  require n is 1 | 2 | 4, 0 <= layer < n, is_lane(counts, at, n, layer, byte, peak, sum)
  require next == min(count_at(counts, at + layer * block_size), 0xff)
  claim is_lane(
    counts,
    at,
    n,
    layer + 1,
    byte | (next <<% (layer * (8 / n))),
    peak | next,
    sum +% next,
  )

  byte_grows(n, layer, byte, next)
}

proof fn byte_grows(n: Int, layer: Int, byte: u8, next: u8) {
  require n is 1 | 2 | 4, 0 <= layer < n
  claim if next <= most_for(n) and count_in(byte, n, layer) == 0 {
    every other in 0..4 {
      count_in(byte | (next <<% (layer * (8 / n))), n, other)
        == if other == layer { next } else { count_in(byte, n, other) }
    }
  }
}

proof fn lanes_hold_the_counts(
  counts: [u64],
  first: Int,
  n: Int,
  block: Block,
  peaks: Block,
  sums: Block,
) {
  require n is 1 | 2 | 4, seconds.ends_by(counts, first + n * block_size)
  require every k in 0..block_size {
    is_lane(counts, first + k, n, n, block[k], peaks[k], sums[k])
  }

  require every k in 0..block_size { peaks[k] <= most_for(n) }
  require total_of(values(sums)) <= max_total
  claim total_of(values(sums)) == total_of(counts_in(block, n))
  claim every i in 0..max_size { counts_in(block, n)[i] == count_at(counts, first + i) }

  all = counts_in(block, n)
  seconds.count_is_within_total(values(sums))

  sums_of_layers(all, values(sums), block_size)
}

proof fn sums_of_layers(all: [u64], sums: [u64], lanes: Int) {
  require all.size == max_size, sums.size == block_size, 0 <= lanes <= block_size
  require every k in 0..block_size {
    sums[k] == all[k] + all[k + 64] + all[k + 128] + all[k + 192]
  }

  claim sum_before(sums, lanes)
    == sum_before(all, lanes)
      + (sum_before(all, 64 + lanes) - sum_before(all, 64))
      + (sum_before(all, 128 + lanes) - sum_before(all, 128))
      + (sum_before(all, 192 + lanes) - sum_before(all, 192))

  if lanes > 0 { sums_of_layers(all, sums, lanes - 1) }
}
