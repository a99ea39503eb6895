part of levels

// Lemmas about one merge: that its sums make a histogram, and that no other answer is right.

// All that adding up the reports needs. The quietest and the loudest reach the target's end
// buckets.
spec fn Plan.is_for(self, reports: [Histogram]) -> Bool {
  @target.size >= 1
    and 0 < @found.total
    and @found.total == all_seconds(reports)
    and @found.long_total == share_total(reports, false)
    and @found.suits(reports, @target)
    and (every report in reports { report.nests_in(@target) })
    and (any report in reports {
      report.size() > 0 and report.start() < @target.start + @target.width
    })
    and (any report in reports {
      report.size() > 0 and report.grid().end > @target.end - @target.width
    })
}

proof fn has_no_seconds(reports: [Histogram]) {
  claim (all_seconds(reports) == 0) == every report in reports { report.size() == 0 }
  claim all_seconds(reports) >= 0
}

proof fn all_nest(target: Grid, reports: [Histogram], limit: Int, origin: Int) {
  require has_room_for(target, reports, limit, origin), all_line_up(reports, origin)
  claim every report in reports { report.nests_in(target) }
}

proof fn below_the_ends(reports: [Histogram], span: Grid, level: Int) {
  require every report in reports { report.size() == 0 or span.holds(report.grid()) }
  claim if level <= span.start { all_seconds_below(reports, level) == 0 }
  claim if level >= span.end { all_seconds_below(reports, level) == all_seconds(reports) }

  prove every report in reports {
    (level > span.start or report.seconds_below(level) == 0)
      and (level < span.end or report.seconds_below(level) == report.total_seconds())
  } by {
    below_is_within_total(report, level)
  }
}

proof fn one_report_counts(reports: [Histogram], index: Int, level: Int) {
  require 0 <= index < reports.size

  spec report = reports[index]
  claim all_seconds_below(reports, level) >= report.seconds_below(level)
  claim all_seconds(reports) - all_seconds_below(reports, level)
    >= report.total_seconds() - report.seconds_below(level)

  prove every one in reports { 0 <= one.seconds_below(level) <= one.total_seconds() } by {
    below_is_within_total(one, level)
  }
}

// The quietest report has seconds in a tight grid's first bucket, and the loudest in its last.
proof fn sums_are_trimmed(sums: [u64], reports: [Histogram], target: Grid) {
  require target.size >= 1, target.size <= sums.size, seconds.ends_by(sums, target.size)
  require every report in reports { report.nests_in(target) }
  require every i in 0..target.size + 1 {
    sum_before(sums, i) == all_seconds_below(reports, target.edge(i))
  }

  require any report in reports {
    report.size() > 0 and report.start() < target.start + target.width
  }

  require any report in reports {
    report.size() > 0 and report.grid().end > target.end - target.width
  }

  claim seconds.is_trimmed(sums, target.size, all_seconds(reports))
  claim sum_before(sums, target.size) == all_seconds(reports)

  below_the_ends(reports, target, target.edge(target.size))
  seconds.sums_stop(sums, target.size, target.size)
  if reports.find_where(
    report => report.size() > 0 and report.start() < target.start + target.width
  ) is some(first) {
    one_report_counts(reports, first, target.edge(1))
    below_is_within_total(reports[first], target.edge(1))
    prove sum_before(sums, 1) > 0
  }

  if reports.find_where(
    report => report.size() > 0 and report.grid().end > target.end - target.width
  ) is some(last) {
    one_report_counts(reports, last, target.edge(target.size - 1))
    reaches_the_last_bucket(reports[last], target)
  }
}

proof fn reaches_the_last_bucket(report: Histogram, target: Grid) {
  require report.size() > 0,
    report.nests_in(target),
    target.size >= 1,
    report.grid().end > target.end - target.width
  claim report.seconds_below(target.edge(target.size - 1)) < report.total_seconds()

  folds = target.width.trailing_zeros() - report.grid().width.trailing_zeros()
  at = (report.start() - target.start) / report.width()
  is_well_formed(report)
  is_placed(report, target, at, folds)
  last = ((target.size - 1) << folds) - at
  seconds.sums_grow(report.list(), last, report.size() - 1)
}

proof fn has_the_sums(merged: Histogram, sums: [u64], reports: [Histogram]) {
  require every i in 0..merged.size() { merged.count(i) == count_at(sums, i) }
  require every i in 0..merged.size() + 1 {
    sum_before(sums, i) == all_seconds_below(reports, merged.grid().edge(i))
  }

  claim merged.has_the_seconds_of(reports)

  prove every i in 0..merged.size() + 1 {
    merged.seconds_below(merged.edge(i)) == all_seconds_below(reports, merged.edge(i))
  } by {
    below_an_edge(merged, i)
    seconds.sums_of_part(sums, merged.list(), 0, i)
  }
}

// Whether merging some parts can't be told from merging the reports.
spec fn stands_for(parts: [Histogram], reports: [Histogram], limit: Int, origin: Int) -> Bool {
  opaque

  all_seconds(parts) == all_seconds(reports)
    and all_line_up(parts, origin) == all_line_up(reports, origin)
    and every span: Grid { agree_on(span, parts, reports, limit, origin) }
}

spec fn agree_on(
  span: Grid,
  parts: [Histogram],
  reports: [Histogram],
  limit: Int,
  origin: Int,
) -> Bool {
  has_room_for(span, parts, limit, origin) == has_room_for(span, reports, limit, origin)
    and (not has_room_for(span, reports, limit, origin) or every i in 0..span.size + 1 {
      all_seconds_below(parts, span.edge(i)) == all_seconds_below(reports, span.edge(i))
    })
}

proof fn agrees_at_any_edge(
  merged: Histogram,
  reports: [Histogram],
  limit: Int,
  origin: Int,
  bucket: Int,
) {
  require merged.is_merge_of(reports, limit, origin)
  claim merged.seconds_below(merged.edge(bucket)) == all_seconds_below(reports, merged.edge(bucket))

  unfold merged.is_merge_of(reports, limit, origin)
  is_well_formed(merged)
  below_is_within_total(merged, merged.edge(bucket))
  below_the_ends(reports, merged.grid(), merged.edge(bucket))
}

proof fn agrees_on_a_coarser_grid(
  merged: Histogram,
  reports: [Histogram],
  limit: Int,
  origin: Int,
  span: Grid,
) {
  require merged.is_merge_of(reports, limit, origin)
  claim agree_on(span, [merged], reports, limit, origin)

  has_no_seconds(reports)
  if merged.size() > 0 {
    if span.holds(merged.grid()) {
      prove every report in reports { report.size() == 0 or span.holds(report.grid()) } by {
        if report.size() > 0 {
          grid.doublings_chain(span.width, merged.grid().width, report.grid().width)
        }
      }
    }

    if has_room_for(span, reports, limit, origin) {
      grid.edges_are_shared(span, merged.grid(), origin)
      folds = span.width.trailing_zeros() - merged.grid().width.trailing_zeros()
      at = (merged.start() - span.start) / merged.width()
      is_placed(merged, span, at, folds)
      prove every i in 0..span.size + 1 {
        all_seconds_below([merged], span.edge(i)) == all_seconds_below(reports, span.edge(i))
      } by {
        prove span.edge(i) == merged.edge((i << folds) - at)
        agrees_at_any_edge(merged, reports, limit, origin, (i << folds) - at)
      }
    }
  }
}

proof fn merge_stands_for_its_reports(
  merged: Histogram,
  reports: [Histogram],
  limit: Int,
  origin: Int,
) {
  require merged.is_merge_of(reports, limit, origin)
  claim stands_for([merged], reports, limit, origin)

  prove every span: Grid { agree_on(span, [merged], reports, limit, origin) } by {
    agrees_on_a_coarser_grid(merged, reports, limit, origin, span)
  }
}

proof fn stand_ins_join(
  a: [Histogram],
  for_a: [Histogram],
  b: [Histogram],
  for_b: [Histogram],
  limit: Int,
  origin: Int,
) {
  require stands_for(a, for_a, limit, origin), stands_for(b, for_b, limit, origin)
  claim stands_for(a + b, for_a + for_b, limit, origin)

  unfold stands_for(b, for_b, limit, origin)
}

proof fn stand_ins_merge_alike(
  merged: Histogram,
  parts: [Histogram],
  reports: [Histogram],
  limit: Int,
  origin: Int,
) {
  require stands_for(parts, reports, limit, origin)
  claim merged.is_merge_of(parts, limit, origin) == merged.is_merge_of(reports, limit, origin)

  if has_room_for(merged.grid(), reports, limit, origin) {
    prove every i in 0..merged.size() + 1 {
      all_seconds_below(parts, merged.edge(i)) == all_seconds_below(reports, merged.edge(i))
    }
  }
}

proof fn chunks_stand_for_all(
  chunks: [Histogram],
  reports: [Histogram],
  count: Int,
  limit: Int,
  origin: Int,
) {
  require 0 <= count <= chunks.size, chunks.size * chunk_size < reports.size + chunk_size
  require every k in 0..chunks.size { chunks[k].is_merge_of(chunk_of(reports, k), limit, origin) }
  claim stands_for(chunks[..count], reports[..min(count * chunk_size, reports.size)], limit, origin)
  decreases count

  if count > 0 {
    last = count - 1
    chunks_stand_for_all(chunks, reports, last, limit, origin)
    merge_stands_for_its_reports(chunks[last], chunk_of(reports, last), limit, origin)
    stand_ins_join(
      chunks[..last],
      reports[..last * chunk_size],
      [chunks[last]],
      chunk_of(reports, last),
      limit,
      origin,
    )
  }
}

spec fn chunk_of(reports: [Histogram], index: Int) -> [Histogram] {
  require 0 <= index, index * chunk_size <= reports.size

  reports[index * chunk_size..min((index + 1) * chunk_size, reports.size)]
}

proof fn a_merge_was_possible(merged: Histogram, reports: [Histogram], limit: Int, origin: Int) {
  require merged.is_merge_of(reports, limit, origin)

  about merged.is_merge_of(reports, limit, origin), can_merge(reports, limit, origin)
  claim can_merge(reports, limit, origin)
}

proof fn a_refusal_was_needed(reason: MergeError, reports: [Histogram], limit: Int, origin: Int) {
  require reason.is_true_of(reports, limit, origin)

  about reason.is_true_of(reports, limit, origin), can_merge(reports, limit, origin)
  claim not can_merge(reports, limit, origin)

  has_no_seconds(reports)
  if reason is :incompatible_widths(first, second) {
    a = reports[first].grid()
    b = reports[second].grid()
    grid.doubling_by_parts(a.width, b.width)
    grid.doubling_by_parts(b.width, a.width)
    prove every span: Grid { not has_room_for(span, reports, limit, origin) } by {
      grid.doubling_by_parts(span.width, a.width)
      grid.doubling_by_parts(span.width, b.width)
    }
  }
}

proof fn merges_are_alike(
  a: Histogram,
  b: Histogram,
  reports: [Histogram],
  limit: Int,
  origin: Int,
) {
  require a.is_merge_of(reports, limit, origin), b.is_merge_of(reports, limit, origin)
  claim a.has_the_buckets_of(b)

  is_well_formed(a)
  is_well_formed(b)
  if a.size() > 0 {
    prove a.grid().holds(b.grid()) and b.grid().holds(a.grid())
    grid.doubling_by_parts(a.grid().width, b.grid().width)
    grid.doubling_by_parts(b.grid().width, a.grid().width)
    prove a.grid() == b.grid()
    prove every i in 0..a.size() + 1 { sum_before(a.list(), i) == sum_before(b.list(), i) } by {
      below_an_edge(a, i)
      below_an_edge(b, i)
    }

    prove every i in 0..a.size() { a.count(i) == b.count(i) } by {
      prove sum_before(a.list(), i + 1) == sum_before(b.list(), i + 1)
    }
  }
}

proof fn stand_ins_give_the_same(
  parts: [Histogram],
  reports: [Histogram],
  limit: Limit,
  origin: Level,
) {
  require stands_for(parts, reports, limit, origin)
  claim can_merge(parts, limit, origin) == can_merge(reports, limit, origin)
  claim if merge(reports, limit, origin) returns merged
      and merge(parts, limit, origin) returns other {
    other.has_the_buckets_of(merged)
  }

  if merge(reports, limit, origin) returns merged and merge(parts, limit, origin) returns other {
    stand_ins_merge_alike(merged, parts, reports, limit, origin)
    merges_are_alike(other, merged, parts, limit, origin)
  }
}

proof fn a_group_stands_in(
  group: Histogram,
  reports: [Histogram],
  from: Int,
  to: Int,
  limit: Int,
  origin: Int,
) {
  require 0 <= from <= to <= reports.size, group.is_merge_of(reports[from..to], limit, origin)
  claim stands_for(reports[..from] + [group] + reports[to..], reports, limit, origin)

  front = reports[..from]
  back = reports[to..]
  merge_stands_for_its_reports(group, reports[from..to], limit, origin)
  stand_ins_join(front, front, [group], reports[from..to], limit, origin)
  stand_ins_join(front + [group], front + reports[from..to], back, back, limit, origin)
}

proof fn heard_below_an_edge(report: Histogram, readings: [Int], target: Grid, bucket: Int) {
  require report.describes(readings), report.nests_in(target), 0 <= bucket <= target.size
  claim quieter(readings, target.edge(bucket)) == report.seconds_below(target.edge(bucket))

  level = target.edge(bucket)
  readings_below_a_level(report, readings, level)
  if report.size() > 0 {
    folds = target.width.trailing_zeros() - report.grid().width.trailing_zeros()
    at = (report.start() - target.start) / report.width()
    is_placed(report, target, at, folds)
    prove level == report.edge((bucket << folds) - at)
    split_at(report, level - (report.width() - 1), (bucket << folds) - at)
  }
}

proof fn all_heard_below_an_edge(
  reports: [Histogram],
  heard: [List<Int>],
  target: Grid,
  bucket: Int,
) {
  require heard.size == reports.size, 0 <= bucket <= target.size
  require every i, report in reports { report.describes(heard[i]) and report.nests_in(target) }

  spec all = heard.flat_map(readings => readings)
  claim quieter(all, target.edge(bucket)) == all_seconds_below(reports, target.edge(bucket))
  claim all.size == all_seconds(reports)

  decreases reports.size

  if reports.size > 0 {
    last = reports.size - 1
    all_heard_below_an_edge(reports[..last], heard[..last], target, bucket)
    heard_below_an_edge(reports[last], heard[last], target, bucket)
    readings_are_the_total(reports[last], heard[last])
  }
}

proof fn describes_all(
  merged: Histogram,
  reports: [Histogram],
  heard: [List<Int>],
  limit: Int,
  origin: Int,
) {
  require merged.is_merge_of(reports, limit, origin)
  require heard.size == reports.size, every i, report in reports { report.describes(heard[i]) }

  spec all = heard.flat_map(readings => readings)
  claim merged.describes(all)

  span = merged.grid()
  unfold merged.is_merge_of(reports, limit, origin)
  has_no_seconds(reports)
  all_heard_below_an_edge(reports, heard, span, 0)
  prove every i in 0..merged.size() + 1 {
    quieter(all, merged.edge(i)) == sum_before(merged.list(), i)
  } by {
    all_heard_below_an_edge(reports, heard, span, i)
    below_an_edge(merged, i)
  }

  describes_by_edges(merged, all)
}

proof fn describes_by_edges(report: Histogram, readings: [Int]) {
  require readings.size == report.total_seconds()
  require every i in 0..report.size() + 1 {
    quieter(readings, report.edge(i)) == sum_before(report.list(), i)
  }

  claim report.describes(readings)

  is_well_formed(report)
  prove quieter(readings, report.edge(0)) == 0
    and quieter(readings, report.edge(report.size())) == readings.size
  prove every i in 0..report.size() {
    report.count(i) == readings.count(level => report.edge(i) <= level < report.edge(i + 1))
  } by {
    quieter_grows(readings, report.edge(i), report.edge(i + 1))
  }
}
