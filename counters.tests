// The largest count of each size of counter, except that the last leaves room for a total.
const tops: [u64; 4] = [0xff, 0xffff, 0xffff_ffff, 1 << 50]

// Counts that differ from their neighbors, so that one in the wrong lane is noticed.
fn ramp(size: Size, top: u64) -> List<u64> { List.filled_by(size, i => top - u64(i)) }

fn check_add(counts: [u64], more: [u64], at: Size) {
  var expected = copy counts
  for i, count in more { expected[at + i] += count }
  for ceiling in [expected.max() else 0, u64.max_value()] {
    var actual = narrowest(counts)
    actual.add(narrowest(more), at, ceiling)
    expect actual == narrowest(expected)
  }
}

test "counts are added at every shift, between counters of every size" {
  top = each(tops) / 2
  more_top = each(tops) / 2
  for size in [1, 15, 16, 17, 32, 49] {
    for at in 0..34 {
      for spare in [0, 20] {
        check_add(ramp(at + size + spare, top), ramp(size, more_top), at)
      }
    }
  }
}

test "counters are widened if any one lane would overflow, and not if it's just full" {
  top = each(tops)
  for at in [0, 5, 31] {
    for lane in 0..40 {
      var counts = List.filled(at + 40, top - 1), more = List.filled(40, u64(1))
      check_add(counts, more, at)
      more[lane] = 2
      check_add(counts, more, at)
    }
  }
}

test "a block is added at every place, and only widens the counters if a sum needs it" {
  top = each(tops)
  size = each(1, 16, 17, 33, 49, 64, 65, 130)
  for at in 0..size {
    for last in [0, 1, 2] {
      var expected = ramp(size, top - 1), block = blocks.zeros
      expected.reverse()
      var actual = narrowest(expected)
      used = min(size - at, block.size)
      for k in 0..used {
        block[k] = u8(size - 1 - at - k + (if k == used - 1 { last } else { 0 }))
        expected[at + k] += block[k]
      }

      actual.add_block(block, at)
      expect actual == narrowest(expected)
    }
  }
}

test "large counts in different places don't widen the counters" {
  var counts = zeros(2)
  counts.add(narrowest([u8(255)]), 0, 255)
  counts.add(narrowest([u8(255)]), 1, 510)
  expect counts == narrowest([u8(255), 255])
}

fn check_fold(counts: [u64]) {
  expect narrowest(counts).folded() == narrowest(counts.chunks(2).map(pair => pair.sum()))
}

test "neighbors are folded for every length and size of counter" {
  top = each(tops)
  for size in 0..100 {
    check_fold(ramp(size, top))
    check_fold(ramp(size, top / 2))
  }
}

test "folding widens the counters if any one pair would overflow, and not if it's just full" {
  top = each(tops)
  for lane in 0..80 {
    var counts = List.filled_by(80, i => if i % 2 == 0 { top - 1 } else { 1 })
    check_fold(counts)
    counts[lane] += 1
    check_fold(counts)
  }
}
