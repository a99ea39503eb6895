import levels { Histogram, merge }
import ./helpers { Buckets, buckets }
import ./range { max_level }

test "reports of one width are shifted into line" {
  merged = merge([Histogram(30, 5, [u8(1), 2, 3]), Histogram(40, 5, [u8(10), 0, 0, 20])], 100)
  expect buckets(merged) == Buckets(30, 5, [1, 2, 13, 0, 0, 20])
}

test "a finer report is folded to the widest one's buckets" {
  merged = merge([Histogram(35, 5, [u8(1), 2, 3, 4, 5, 6]), Histogram(40, 20, [u8(100)])], 100)
  expect buckets(merged) == Buckets(20, 20, [1, 114, 6])
}

test "buckets are only folded as far as the limit needs" {
  reports = [Histogram(-3, 1, [u8(1), 2, 3, 4, 5, 6])]
  expect merge(reports, 6) == reports[0]
  expect buckets(merge(reports, 5)) == Buckets(-4, 2, [1, 5, 9, 6])
  expect buckets(merge(reports, 3)) == Buckets(-4, 4, [6, 15])
}

test "reports with no seconds have no effect" {
  report = Histogram(10, 10, [u8(1), 2])
  expect merge([Histogram(1, 7000, [u8(0)]), report, Histogram.empty()], 2) == report
  expect merge([Histogram.empty()], 1) == Histogram.empty()
  expect merge([], 1) == Histogram.empty()
}

test "counters grow only when a bucket needs it" {
  report = Histogram(0, 1, [u8(200), 55, 200, 56])
  expect merge([report, Histogram(4, 1, [u8(255)])], 5).counter_bits() == 8
  expect merge([report, report], 4).counter_bits() == 16
  expect merge([Histogram(0, 1, [u8(200), 55])], 1).counter_bits() == 8
  expect merge([report], 2).counter_bits() == 16
  expect merge(List.filled(328, report), 4).counter_bits() == 32
}

test "short reports are all counted, however many batches they fill" {
  seconds = each(u8(1), 254)
  report = Histogram(3, 1, [seconds])
  for count in [65_535 / Int(seconds), 65_535 / Int(seconds) + 1, 140_000 / Int(seconds)] {
    merged = merge(List.filled(count, report) + [Histogram(0, 4, [u8(1)])], 1)
    expect merged == Histogram(0, 4, [u64(count) * seconds + 1])
  }
}

// A start of 2^24 is too large to pack, so those reports are short but listed.
test "a bucket's seconds are all counted on either side of a byte's and a batch's limit" {
  start = each(0, 1 << 24)
  seconds = each(128, 200, 254, 255, 256)
  report = Histogram(start, 1, [u16(seconds / 2), u16(seconds - seconds / 2)])
  single = Histogram(start, 1, [u16(seconds)])
  for count in [1, 2, 5, 65_535 / seconds, 65_535 / seconds + 1, 400, 512] {
    total = u64(count * seconds)
    expect buckets(merge(List.filled(count, report), 1)) == Buckets(start, 2, [total])
    expect buckets(merge(List.filled(count, single), 1)) == Buckets(start, 1, [total])
  }

  var running = Histogram(start, 2, [u16(1000)])
  running.add(report, 1)
  expect buckets(running) == Buckets(start, 2, [u64(1000 + seconds)])
}

test "thousands of reports are only folded as far as the limit needs" {
  limit = each(2000, 4096, 4097)
  ends = [Histogram(0, 1, [u8(1)]), Histogram(limit - 1, 1, [u8(1)])]
  reports = List.filled_by(9000, i => ends[i % 2])
  counts = List.filled_by(limit, i => u64(if i == 0 or i == limit - 1 { 4500 } else { 0 }))
  expect buckets(merge(reports, limit)) == Buckets(0, 1, counts)
  expect merge(reports, limit - 1).width() == 2
}

// Equality compares what's stored, so each way of making a histogram has to store it alike.
test "a merge equals the report with its buckets, on either side of each limit of packing" {
  start = each(-8_388_608, -8_388_607, 0, 8_388_607, 8_388_608)
  width = each(1, 65_535, 65_536)
  for size in [2, 64, 65, 128, 129, 256, 257] {
    for first in [2, 3, 4, 15, 16, 252, 253, 254, 255] {
      var counts = List.filled(size, u8(0))
      (counts[0], counts[size - 1]) = (u8(first), 1)
      whole = Histogram(start, width, counts)
      counts[0] -= 1
      var total = Histogram(start, width, counts)
      one_more = Histogram(start, width, [u8(1)])
      expect merge([total, one_more], size, start) == whole
      total.add(one_more, size, start)
      expect total == whole
    }
  }
}

test "widths that don't differ by a power of two are refused" {
  reports = [Histogram.empty(), Histogram(0, 10, [u8(1)]), Histogram(0, each(15, 30, 2), [u8(1)])]
  expect merge(reports, 100) fails :incompatible_widths(1, 2)
}

test "a report that doesn't line up with the origin is refused" {
  reports = [Histogram(31, 1, [u8(1), 2, 3, 4]), Histogram(30, 4, [u8(10)])]
  expect merge(reports, 100) fails :off_grid(1)
  expect buckets(merge(reports, 100, origin: 30)) == Buckets(30, 4, [16, 4])
}

test "a total can fill 64 bits, and no more" {
  large = Histogram(0, 1, [u64(1) << 63, (1 << 63) - 2])
  one = Histogram(1, 1, [u8(1)])
  expect merge([large, one], 1).counts() == [u64.max_value()]
  expect merge([large, one, one], 2) fails :too_many_seconds
}

test "one bucket can't reach across the origin" {
  expect merge([Histogram(-1, 1, [u8(1), 1])], 1) fails :no_grid_fits
}

test "reports that are far apart take no more room than the limit" {
  reports = [Histogram(-(1 << 59), 1, [u8(1), 2]), Histogram((1 << 59) - 1, 1, [u8(4)])]
  expect buckets(merge(reports, 4)) == Buckets(-(1 << 59), 1 << 58, [3, 0, 0, 4])
  expect merge([Histogram(max_level - 1, 1, [u8(1)]), reports[0]], 2) fails :no_grid_fits
}

test "a short report that's within a total's range is refused for the same reasons" {
  total = Histogram(0, 12, [u16(1000), 1000, 1000])
  expect merge([total, Histogram(12, each(4, 1, 8), [u8(1)])], 9) fails :incompatible_widths(0, 1)
  expect merge([Histogram(4, 3, [u8(1)]), total], 9) fails :off_grid(0)
  expect merge([total, Histogram(3, 3, [u8(1)])], 9, origin: 3) fails :off_grid(0)
  expect merge(
    [Histogram(0, 1, [u64.max_value() - 1, 1]), Histogram(1, 1, [u8(1)])],
    9,
  ) fails :too_many_seconds
}

test "a total has to line up with the origin by its whole width" {
  var total = Histogram(0, 12, [u16(1000), 1000, 1000])
  report = Histogram(12, 12, [u8(1)])
  origin = each(3, 4, 6, 8)
  expect total.add(report, 9, origin) fails :off_grid(0)
  expect merge([total, report], 9, origin) fails :off_grid(0)
}

test "a report that's refused leaves a running total as it was" {
  before = Histogram(0, 4, [u64.max_value() - 3, 1, 1])
  var total = copy before
  expect total.add(Histogram(0, 3, [u8(1)]), 9) fails :incompatible_widths(0, 1)
  expect total.add(Histogram(1, 2, [u8(1)]), 9) fails :off_grid(1)
  expect total.add(Histogram(0, 2, [u8(1), 1]), 9) fails :too_many_seconds
  expect total.add(Histogram(-2, 2, [u8(1)]), 1) fails :no_grid_fits
  expect total == before
}

test "a short report can still make a total longer or coarser" {
  total = Histogram(0, 2, [u16(1000), 2000, 3000])
  expect buckets(merge([total, Histogram(5, 1, [u8(1)])], 9)) == Buckets(0, 2, [1000, 2000, 3001])
  expect buckets(merge([total, Histogram(5, 1, [u8(1), 1])], 9))
    == Buckets(0, 2, [1000, 2000, 3001, 1])
  expect buckets(merge([total, Histogram(-1, 1, [u8(1)])], 9))
    == Buckets(-2, 2, [1, 1000, 2000, 3000])
  expect buckets(merge([total, Histogram(0, 4, [u8(1)])], 9)) == Buckets(0, 4, [3001, 3000])
  expect buckets(merge([total, Histogram(5, 1, [u8(1)])], 2)) == Buckets(0, 4, [3000, 3001])
}

test "a report with no seconds still holds a total to the limit and the origin" {
  var total = Histogram(0, 2, [u16(1000), 2000, 3000])
  expect total.add(Histogram.empty(), 3, origin: 1) fails :off_grid(0)
  total.add(Histogram.empty(), 3)
  expect buckets(total) == Buckets(0, 2, [1000, 2000, 3000])
  total.add(Histogram.empty(), 2)
  expect buckets(total) == Buckets(0, 4, [3000, 3000])
}

test "a running total can be added to itself" {
  var total = Histogram(900, 5, [u8(100), 0, 130])
  expect total.counter_bits() == 8
  total.add(copy total, 8)
  expect buckets(total) == Buckets(900, 5, [200, 0, 260]) and total.counter_bits() == 16
  total.add(copy total, 8)
  expect buckets(total) == Buckets(900, 5, [400, 0, 520])
  total.add(copy total, 2)
  expect buckets(total) == Buckets(900, 10, [800, 1040])
}

test "a running total follows a limit and an origin that change" {
  var total = Histogram(900, 10, [u16(300), 400, 500, 600])
  report = Histogram(915, 5, [u8(10), 20])
  total.add(report, 4)
  expect buckets(total) == Buckets(900, 10, [300, 410, 520, 600])
  total.add(report, 1, origin: 900)
  expect buckets(total) == Buckets(900, 40, [1860])
  expect total.add(report, 8, origin: 0) fails :off_grid(0)
  expect buckets(total) == Buckets(900, 40, [1860])
}

test "a refusal names the right reports, however many there are" {
  var reports = List.filled(9000, Histogram(0, 2, [u8(1)]))
  reports[0] = Histogram.empty()
  reports[8999] = Histogram(1, 2, [u8(1)])
  expect merge(reports, 9) fails :off_grid(8999)
  for index in 8192..9000 { reports[index] = Histogram(0, 3, [u8(1)]) }
  expect merge(reports, 9) fails :incompatible_widths(1, 8192)
  reports[5000] = Histogram(0, 2, [u64.max_value() - 4500])
  expect merge(reports, 9) fails :too_many_seconds
}
