part of levels

// Lemmas about merging in stages, where a merge stands in for a chunk or a group of the reports.

// Whether merging some parts can't be told from merging the reports.
spec fn stands_for(parts: [Histogram], reports: [Histogram], limit: Int, origin: Int) -> Bool {
  opaque

  all_seconds(parts) == all_seconds(reports)
    and all_line_up(parts, origin) == all_line_up(reports, origin)
    and every span: Grid { agree_on(span, parts, reports, limit, origin) }
}

spec fn agree_on(
  span: Grid,
  parts: [Histogram],
  reports: [Histogram],
  limit: Int,
  origin: Int,
) -> Bool {
  has_room_for(span, parts, limit, origin) == has_room_for(span, reports, limit, origin)
    and (not has_room_for(span, reports, limit, origin) or every i in 0..span.size + 1 {
      all_seconds_below(parts, span.edge(i)) == all_seconds_below(reports, span.edge(i))
    })
}

proof fn agrees_at_any_edge(
  merged: Histogram,
  reports: [Histogram],
  limit: Int,
  origin: Int,
  bucket: Int,
) {
  require merged.is_merge_of(reports, limit, origin)
  claim merged.seconds_below(merged.edge(bucket)) == all_seconds_below(reports, merged.edge(bucket))

  unfold merged.is_merge_of(reports, limit, origin)
  is_well_formed(merged)
  below_is_within_total(merged, merged.edge(bucket))
  below_the_ends(reports, merged.grid(), merged.edge(bucket))
}

proof fn agrees_on_a_coarser_grid(
  merged: Histogram,
  reports: [Histogram],
  limit: Int,
  origin: Int,
  span: Grid,
) {
  require merged.is_merge_of(reports, limit, origin)
  claim agree_on(span, [merged], reports, limit, origin)

  has_no_seconds(reports)
  if merged.size() > 0 {
    if span.holds(merged.grid()) {
      prove every report in reports { report.size() == 0 or span.holds(report.grid()) } by {
        if report.size() > 0 {
          grid.doublings_chain(span.width, merged.grid().width, report.grid().width)
        }
      }
    }

    if has_room_for(span, reports, limit, origin) {
      grid.edges_are_shared(span, merged.grid(), origin)
      folds = span.width.trailing_zeros() - merged.grid().width.trailing_zeros()
      at = (merged.start() - span.start) / merged.width()
      is_placed(merged, span, at, folds)
      prove every i in 0..span.size + 1 {
        all_seconds_below([merged], span.edge(i)) == all_seconds_below(reports, span.edge(i))
      } by {
        prove span.edge(i) == merged.edge((i << folds) - at)
        agrees_at_any_edge(merged, reports, limit, origin, (i << folds) - at)
      }
    }
  }
}

proof fn merge_stands_for_its_reports(
  merged: Histogram,
  reports: [Histogram],
  limit: Int,
  origin: Int,
) {
  require merged.is_merge_of(reports, limit, origin)
  claim stands_for([merged], reports, limit, origin)

  prove every span: Grid { agree_on(span, [merged], reports, limit, origin) } by {
    agrees_on_a_coarser_grid(merged, reports, limit, origin, span)
  }
}

proof fn stand_ins_join(
  a: [Histogram],
  for_a: [Histogram],
  b: [Histogram],
  for_b: [Histogram],
  limit: Int,
  origin: Int,
) {
  require stands_for(a, for_a, limit, origin), stands_for(b, for_b, limit, origin)
  claim stands_for(a + b, for_a + for_b, limit, origin)

  unfold stands_for(b, for_b, limit, origin)
}

proof fn stand_ins_merge_alike(
  merged: Histogram,
  parts: [Histogram],
  reports: [Histogram],
  limit: Int,
  origin: Int,
) {
  require stands_for(parts, reports, limit, origin)
  claim merged.is_merge_of(parts, limit, origin) == merged.is_merge_of(reports, limit, origin)

  if has_room_for(merged.grid(), reports, limit, origin) {
    prove every i in 0..merged.size() + 1 {
      all_seconds_below(parts, merged.edge(i)) == all_seconds_below(reports, merged.edge(i))
    }
  }
}

proof fn stand_ins_give_the_same(
  parts: [Histogram],
  reports: [Histogram],
  limit: Limit,
  origin: Level,
) {
  require stands_for(parts, reports, limit, origin)
  claim can_merge(parts, limit, origin) == can_merge(reports, limit, origin)
  claim if merge(reports, limit, origin) returns merged
      and merge(parts, limit, origin) returns other {
    other.has_the_buckets_of(merged)
  }

  if merge(reports, limit, origin) returns merged and merge(parts, limit, origin) returns other {
    stand_ins_merge_alike(merged, parts, reports, limit, origin)
    merges_are_alike(other, merged, parts, limit, origin)
  }
}

spec fn chunk_of(reports: [Histogram], index: Int) -> [Histogram] {
  require 0 <= index, index * chunk_size <= reports.size

  reports[index * chunk_size..min((index + 1) * chunk_size, reports.size)]
}

proof fn chunks_stand_for_all(
  chunks: [Histogram],
  reports: [Histogram],
  count: Int,
  limit: Int,
  origin: Int,
) {
  require 0 <= count <= chunks.size, chunks.size * chunk_size < reports.size + chunk_size
  require every k in 0..chunks.size { chunks[k].is_merge_of(chunk_of(reports, k), limit, origin) }
  claim stands_for(chunks[..count], reports[..min(count * chunk_size, reports.size)], limit, origin)
  decreases count

  if count > 0 {
    last = count - 1
    chunks_stand_for_all(chunks, reports, last, limit, origin)
    merge_stands_for_its_reports(chunks[last], chunk_of(reports, last), limit, origin)
    stand_ins_join(
      chunks[..last],
      reports[..last * chunk_size],
      [chunks[last]],
      chunk_of(reports, last),
      limit,
      origin,
    )
  }
}

proof fn a_group_stands_in(
  group: Histogram,
  reports: [Histogram],
  from: Int,
  to: Int,
  limit: Int,
  origin: Int,
) {
  require 0 <= from <= to <= reports.size, group.is_merge_of(reports[from..to], limit, origin)
  claim stands_for(reports[..from] + [group] + reports[to..], reports, limit, origin)

  front = reports[..from]
  back = reports[to..]
  merge_stands_for_its_reports(group, reports[from..to], limit, origin)
  stand_ins_join(front, front, [group], reports[from..to], limit, origin)
  stand_ins_join(front + [group], front + reports[from..to], back, back, limit, origin)
}
