// `size` counts with `before` zeros in front and `after` behind, which differ from their neighbors.
fn scattered(before: Size, size: Size, after: Size) -> List<u16> {
  List.filled_by(before + size + after, i => {
    if before <= i < before + size { u16([1, 0, 2, 0, 0, 0, 3][(i - before) % 7]) } else { 0 }
  })
}

fn packs(counts: [u16]) -> Bool { pack(0, 1, counts, 0, counts.size) is not none }

test "counts come back from wherever they were in the report" {
  size = each(1, 5, 31, 32, 63, 64, 65, 128, 129, 192, 193, 256)
  for before in [0, 1, 20, 33, 70] {
    for after in [0, 1, 20, 33, 70] {
      counts = scattered(before, size, after)
      packed = pack(-7, 3, counts, before, before + size) else panic("these counts fit")
      expect packed.unpacked().map(count => u16(count)) == scattered(0, size, max_size - size)
      expect List.filled_by(size, i => u16(packed.get(i))) == scattered(0, size, 0)
      expect packed.total() == counts.sum(count => u64(count))
      expect packed.grid() == Grid { start: -7, width: 3, end: -7 + 3 * size, size }
    }
  }
}

test "a count is packed if it fills its bits, and not if it needs more" {
  (size, most) = each((64, 254), (65, 15), (128, 15), (129, 3), (256, 3))
  for bucket in 0..size {
    var counts = List.filled(size, u16(0))
    counts[bucket] = u16(most)
    expect pack(0, 1, counts, 0, size)?.unpacked()[bucket] == u8(most)
    expect pack(0, 1, counts, 0, size)?.get(bucket) == u64(most)
    for count in [most + 1, 256, 257] {
      counts[bucket] = u16(count)
      expect not packs(counts)
    }
  }
}

test "too many seconds or buckets aren't packed" {
  expect packs([127, 127]) and not packs([127, 128]) and not packs([128, 128])
  expect packs(scattered(0, 256, 0)) and not packs(scattered(0, 257, 0))
}

fn packed_place(start: Int, width: Int) -> (Int, Int)? {
  span = (try pack(start, width, [u8(1)], 0, 1)).grid()
  (span.start, span.width)
}

test packed_place {
  8_388_607, 65_535  => (8_388_607, 65_535)
  -8_388_607, 65_535 => (-8_388_607, 65_535)
  8_388_608, 1       => none
  -8_388_608, 1      => none
  0, 65_536          => none
}
