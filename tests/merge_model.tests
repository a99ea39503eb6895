// Compares `merge` and `add` with a slow version that's written from the spec, and shares no code
// with the package.

import levels { Histogram, Level, MergeError, merge }
import random
import ./helpers { Buckets, buckets, pick }

// Tries each width in turn, and drops every count into the bucket that holds its level.
fn plain_merge(reports: [Buckets], limit: Int, origin: Int) -> Buckets {
  used = reports.filter(report => report.counts.any(count => count > 0))
  var width = used.map(report => report.width).max()
    else return Buckets { start: 0, width: 1, counts: [] }

  loop {
    var seconds = Map<Int, u64>()
    for report in used {
      for i, count in report.counts {
        level = report.start + i * report.width
        if count > 0 {
          seconds.get_or_insert((level - origin).floor_div(width), 0) += count
        }
      }
    }

    first = seconds.keys().min() else panic("some report has seconds")
    last = seconds.keys().max() else panic("some report has seconds")
    if last - first < limit {
      counts = List.filled_by(last - first + 1, i => seconds.get(first + i) else 0)
      return Buckets { start: origin + first * width, width, counts }
    }

    width *= 2
  }
}

// Why the reports can't be merged, if their total is small and their levels are far from the ends.
fn plain_refusal(reports: [Buckets], limit: Int, origin: Int) -> MergeError? {
  first = try reports.find_where(report => report.counts.any(count => count > 0))
  var levels_heard = List<Int>()
  for index, report in reports {
    if report.counts.all(count => count == 0) { continue }

    narrow = min(report.width, reports[first].width)
    wide = max(report.width, reports[first].width)
    if wide % narrow != 0 or not (wide / narrow).is_power_of_two() {
      return :incompatible_widths(first, index)
    }

    if (report.start - origin) % report.width != 0 { return :off_grid(index) }
    for i, count in report.counts {
      if count > 0 { levels_heard.push(report.start + i * report.width) }
    }
  }

  is_on_both_sides =
    levels_heard.any(level => level < origin) and levels_heard.any(level => level >= origin)
  if limit == 1 and is_on_both_sides { :no_grid_fits } else { none }
}

fn bits_needed(counts: [u64]) -> Int {
  [8, 16, 32].first_where(bits => counts.all(count => count < 1 << bits)) else 64
}

data Festival { reports: List<Buckets>, limit: Int, origin: Int }

// Reports that can be merged. They may overlap or be far apart, and their counts are often near
// the most that a counter holds. A limit of 1 can fail, so merge.tests has that case.
fn any_festival(seed: Int) -> Festival {
  var rng = random.new(seed)
  origin = pick(edit rng, [0, 0, 7, -1000])
  unit = pick(edit rng, [1, 3, 5])
  spread = pick(edit rng, [1, 40, 300, 1 << 30])
  doublings = pick(edit rng, [1, 3, 8])
  top_bits = pick(edit rng, [2, 8, 16, 32, 48])
  reports = List.filled_by(rng.below(9), _ => {
    width = unit << rng.below(doublings)
    top = 1 << pick(edit rng, [1, top_bits / 2, top_bits - 1, top_bits])
    size = rng.below(pick(edit rng, [4, 40, 200]))
    Buckets {
      start: origin + (rng.below(2 * spread) - spread) * width,
      width,
      counts: List.filled_by(size, _ => u64(pick(edit rng, [0, top - 1, rng.below(top)]))),
    }
  })

  Festival { reports, limit: 2 + rng.below(pick(edit rng, [3, 40, 1000])), origin }
}

// Reports like a minute's: a few seconds among many empty buckets. Some have just too many seconds
// or buckets to be short, and a first one may cover the range with counters that are nearly full.
fn any_short_reports(seed: Int) -> Festival {
  var rng = random.new(seed), reports = List<Buckets>()
  origin = pick(edit rng, [0, 0, 7, -1000, 1 << 23, 1 << 40])
  unit = pick(edit rng, [1, 1, 5, 4096])
  doublings = pick(edit rng, [1, 3, 5, 9])
  range = pick(edit rng, [12, 50, 300, 1000, 20_000])
  if rng.below(2) == 0 {
    full = (1 << pick(edit rng, [2, 8, 16, 32])) - 1 - rng.below(3)
    folds = rng.below(doublings) + range / 5000
    counts = List.filled(range.ceil_div(1 << folds), u64(full))
    reports.push(Buckets { start: origin, width: unit << folds, counts })
  }

  for _ in 0..rng.below(pick(edit rng, [4, 12, 30])) {
    folds = rng.below(doublings)
    room = range.ceil_div(1 << folds)
    size = min(room, 1 + rng.below(pick(edit rng, [3, 70, 140, 270])))
    var counts = List.filled(size, u64(0))
    for _ in 0..pick(edit rng, [0, 2, 60, 60, 60, 253]) + rng.below(3) {
      counts[rng.below(size)] += 1
    }

    width = unit << folds
    reports.push(Buckets { start: origin + rng.below(room - size + 1) * width, width, counts })
  }

  Festival { reports, limit: 2 + rng.below(pick(edit rng, [3, 70, 2000])), origin }
}

fn any_kind_of_festival(seed: Int) -> Festival {
  if seed % 2 == 0 { any_festival(seed) } else { any_short_reports(seed) }
}

fn Festival.histograms(self) -> List<Histogram> { @reports.map(report => report.histogram()) }

test "a merge gives the plain version's buckets, in the smallest counters" (seed: Int) {
  festival = any_kind_of_festival(seed)
  merged = merge(festival.histograms(), festival.limit, festival.origin)
  expected = plain_merge(festival.reports, festival.limit, festival.origin)
  expect buckets(merged) == expected
  expect merged.total_seconds() == festival.reports.sum(report => report.counts.sum())
  expect merged.counter_bits() == bits_needed(expected.counts)
}

test "thousands of reports give the plain version's buckets" {
  festival = any_kind_of_festival(each(1..=8))
  repeats = 9000 / max(festival.reports.size, 1) + 1
  reports = festival.histograms().flat_map(report => List.filled(repeats, report))
  once = plain_merge(festival.reports, festival.limit, festival.origin)
  expect merge(reports, festival.limit, festival.origin)
    == Histogram(once.start, once.width, once.counts.map(count => count * u64(repeats)))
}

test "any order and any grouping give the same histogram" (seed: Int, shuffle_seed: Int) {
  festival = any_kind_of_festival(seed)
  var pile = festival.histograms(), rng = random.new(shuffle_seed)
  all_at_once = merge(pile, festival.limit, festival.origin)
  while pile.size > 1 {
    rng.shuffle(edit pile)
    group = pile.split_off(rng.below(pile.size - 1))
    pile.push(merge(group, festival.limit, festival.origin))
  }

  expect merge(pile, festival.limit, festival.origin) == all_at_once
}

test "a running total has the plain version's buckets after every report" (seed: Int) {
  festival = any_short_reports(seed)
  Festival { limit, origin, .. } = festival
  var total = Histogram.empty(), expected = Buckets { start: 0, width: 1, counts: [] }
  for index, report in festival.histograms() {
    expected = plain_merge([expected, festival.reports[index]], limit, origin)
    merged = merge([total, report], limit, origin)
    swapped = merge([report, total], limit, origin)
    total.add(report, limit, origin)
    expect buckets(total) == expected
    expect total.counter_bits() == bits_needed(expected.counts)
    expect total == expected.histogram()
    expect total == merged and total == swapped
  }
}

test "a merge never makes a threshold's bounds tighter than its reports allow" (seed: Int) {
  festival = any_kind_of_festival(seed)
  reports = festival.histograms()
  merged = merge(reports, festival.limit, festival.origin)
  for report in festival.reports {
    threshold = report.start + report.width * report.counts.size / 2
    bounds = merged.seconds_at_or_above(threshold)
    parts = reports.map(each_one => each_one.seconds_at_or_above(threshold))
    expect bounds.at_least <= parts.sum(piece => piece.at_least)
    expect bounds.at_most >= parts.sum(piece => piece.at_most)
  }
}

fn Festival.expect_plain_outcome(self) {
  histograms = @histograms()
  var total = copy histograms[0]
  if plain_refusal(@reports, @limit, @origin) is some(expected) {
    expect merge(histograms, @limit, @origin) fails reason and reason == expected
    expect total.add(histograms[1], @limit, @origin) fails why and why == expected
    expect total == histograms[0]
  } else {
    plain = plain_merge(@reports, @limit, @origin)
    total.add(histograms[1], @limit, @origin)
    expect total == plain.histogram()
    expect merge(histograms, @limit, @origin) == total
  }
}

test "each small report is added to each small total, or refused, as in the plain version" {
  total = Buckets { start: 0, width: each(1, 2, 3, 4, 6, 12), counts: [1000, 0, 1000] }
  limit = each(1, 2, 3, 9)
  for origin in -12..=12 {
    for width in [1, 2, 3, 4, 6, 12, 24] {
      for start in [-12, -1, 0, 2, 3, 4, 6, 12, 33] {
        report = Buckets { start, width, counts: [1, 2] }
        Festival { reports: [total, report], limit, origin }.expect_plain_outcome()
      }
    }
  }
}

test "the longest short report is folded into a total from every shift" {
  folds = each(1..=7)
  counts = List.filled_by(256, i => u64(if i % 2 == 1 or i == 0 { 1 } else { 0 }))
  total = Buckets { start: 0, width: 1 << folds, counts: List.filled(200, u64(1000)) }
  for start in 0..1 << folds {
    report = Buckets { start, width: 1, counts }
    Festival { reports: [total, report], limit: 200, origin: 0 }.expect_plain_outcome()
  }
}

type Doublings = Int where 0 <= it < 60
data FarReport { near: Level, doublings: Doublings, counts: [u8; 3] }
type FewBuckets = Int where 2 <= it <= 40

test "extreme levels and widths are merged, or refused only if the result is out of range" (
  far: List<FarReport>,
  limit: FewBuckets,
  origin: Level,
) {
  var reports = List<Buckets>()
  for one in far {
    width = 1 << one.doublings
    start = one.near - (one.near - origin).floor_mod(width)
    report = Buckets { start, width, counts: one.counts.map(count => u64(count)) }
    if is_in_range(report) { reports.push(report) }
  }

  histograms = Festival { reports, limit, origin }.histograms()
  expected = plain_merge(reports, limit, origin)
  if is_in_range(expected) {
    expect merge(histograms, limit, origin) == expected.histogram()
  } else {
    expect merge(histograms, limit, origin) fails :no_grid_fits
  }
}

fn is_in_range(report: Buckets) -> Bool {
  Level.of(report.start) is not none
    and Level.of(report.start + report.width * report.counts.size) is not none
}
