part of levels

// One pass over the reports, which checks them and finds their range, their widths and their total.

// What the reports that have any seconds come to, between them. Each of their widths is `odd` times
// a power of two, and `powers` has a bit for each of those. `buckets` only decides which way of
// adding them up is fastest, so it stops at `max_buckets`.
data Survey {
  low: Level,
  high: Level,
  odd: Width,
  powers: Int = 0,
  buckets: Int = 0,
  total: u64 = 0,
  long_total: u64 = 0,
}

fn Survey.narrowest(self) -> Width {
  proved require @has_widths()
  claim never panics
  claim result.trailing_zeros() == @powers.trailing_zeros()

  width: Width = @odd << @powers.trailing_zeros()
  proof grid.doubling_adds_zeros(width, @odd, @powers.trailing_zeros())
  width
}

fn Survey.widest(self) -> Width {
  proved require @has_widths()
  claim never panics
  claim @is_widest(result)

  width: Width = @odd << (@powers.bit_width() - 1)
  proof grid.doubling_adds_zeros(width, @odd, @powers.bit_width() - 1)
  width
}

// Checks that the reports can be merged, without reading their counters. Returns none if none of
// them has any seconds.
simd fn survey(reports: [Histogram], origin: Level) -> Survey? fails MergeError {
  claim never panics
  claim if succeeds {
    if result is some(found) {
      found.describes(reports, reports.size, origin)
    } else {
      all_seconds(reports) == 0
    }
  }

  claim if fails reason {
    reason is not :no_grid_fits and reason.is_true_of(reports, 1, origin)
  }

  first = try reports.find_where(report => report.total_seconds() != 0)
  model = reports[first].grid()
  var found = Survey { low: model.start, high: model.end, odd: grid.odd_part(model.width) }
  proof is_well_formed(reports[first])
  for index, report in reports {
    invariant found.describes(reports, index, origin) and found.odd == grid.odd_factor(model.width)

    proof is_well_formed(report)
    proof totals_grow(reports, index)
    proof grid.doubling_by_parts(model.width, report.grid().width)
    proof grid.doubling_by_parts(report.grid().width, model.width)

    // Each form has its own arm for speed. Asking the report for its grid, total and shortness
    // would test its form three times, and a packed one needs neither of the other arm's tests.
    match report.form {
      :packed(packed) => found.include(packed.grid(), packed.total(), origin, first, index)
      :listed(listed) => if listed.total != 0 {
        found.include(listed.grid(), listed.total, origin, first, index)
        if not listed.is_short() { found.long_total += listed.total }
      }
    }
  }

  found
}

// `first` and `index` are the positions of the first report that has seconds, and of this one.
inline fn Survey.include(edit self, span: Grid, total: u64, origin: Level, first: Int, index: Int)
    fails MergeError {
  spec was = old self
  spec twos = span.width.trailing_zeros()

  proved require @powers >= 0, 0 <= @buckets <= max_buckets
  claim never panics
  claim if succeeds {
    @includes(span, origin)
      and @odd == was.odd
      and 0 <= @buckets <= max_buckets
      and @long_total == was.long_total
      and @total == was.total + total
      and @low == min(was.low, span.start)
      and @high == max(was.high, span.end)
      and @powers.bit_width() == max(was.powers.bit_width(), twos + 1)
      and (was.powers == 0 or @powers.trailing_zeros() <= was.powers.trailing_zeros())
  }

  claim if fails reason {
    match reason {
      :incompatible_widths(a, b) =>
        a == first and b == index and grid.odd_factor(span.width) != was.odd
      :off_grid(at) => at == index and not span.lines_up_with(origin)
      :too_many_seconds => was.total + total > u64.max_value()
      :no_grid_fits => false
    }
  }

  proof grid.width_splits(span.width)
  proof grid.multiple_by_parts(span.start - origin, span.width)
  proof one_more_power(@powers, twos)
  if grid.odd_part(span.width) != @odd { fail :incompatible_widths(first, index) }

  power = span.width & -span.width
  distance = span.start - origin
  if distance & (power - 1) != 0 or (@odd != 1 and distance % @odd != 0) { fail :off_grid(index) }
  @low = min(@low, span.start)
  @high = max(@high, span.end)
  @powers |= power
  @buckets = min(@buckets + span.size, max_buckets)
  @total = @total.checked_add(total) else fail :too_many_seconds
}
