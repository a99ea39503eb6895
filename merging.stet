part of levels

// Why reports can't be merged exactly. A number is a position in the list of reports.
pub type MergeError =
  // The two reports' widths don't differ by a power of two.
  | incompatible_widths(Int, Int)
  // The origin isn't a whole number of this report's buckets away from its start.
  | off_grid(Int)
  | too_many_seconds
  // The limit is 1 and there are seconds on both sides of the origin, or else buckets that are wide
  // enough would reach past the range of levels.
  | no_grid_fits

MergeError is Shown {
  fn text(self) -> LogLine {
    match self {
      :incompatible_widths(first, second) =>
        "the bucket widths of reports {first} and {second} don't differ by a power of two"
      :off_grid(index) => "the bucket edges of report {index} don't line up with the origin"
      :too_many_seconds => "the reports' total doesn't fit in 64 bits"
      :no_grid_fits => "no bucket width that lines up with the origin fits the limit"
    }
  }
}

// Combines reports into one histogram of at most `limit` buckets. Its width is the widest report's,
// doubled as few times as it takes to fit. The order of the reports doesn't matter, and nor does
// merging some of them first, with the same limit and origin.
//
// Bucket edges are a whole number of buckets away from `origin`, in the result and in each report.
// Reports with no seconds are ignored. rules.stet defines the terms in the claims.
pub fn merge(reports: [Histogram], limit: Limit, origin: Level = 0) -> Histogram fails MergeError {
  claim never panics except [too_large_for_memory]
  claim before too_large_for_memory(target) { is_too_large(target, reports, limit, origin) }
  claim succeeds == can_merge(reports, limit, origin)
  claim terminates
  claim if succeeds { result.size() <= limit }
  claim if succeeds { result.is_merge_of(reports, limit, origin) }
  claim if fails reason { reason.is_true_of(reports, limit, origin) }

  if is_worth_chunks(reports.size, limit)
      and merge_in_chunks(reports, limit, origin) is some(merged) {
    return merged
  }

  // Two calls are faster than one with chosen arguments, since the processor can guess the branch
  // and start copying the total while the report is still being made.
  if reports is [first, second] {
    if first.total_seconds() >= second.total_seconds() {
      if first.plus(second, limit, origin) is some(sum) { return sum }
    } else {
      if second.plus(first, limit, origin) is some(sum) { return sum }
    }
  }

  merge_any(reports, limit, origin)
}

// The full merge, which takes no shortcut.
fn merge_any(reports: [Histogram], limit: Limit, origin: Level) -> Histogram fails MergeError {
  claim never panics except [too_large_for_memory]
  claim before too_large_for_memory(target) { is_too_large(target, reports, limit, origin) }
  claim if succeeds { result.size() <= limit }
  claim if succeeds { result.is_merge_of(reports, limit, origin) }
  claim if fails reason { reason.is_true_of(reports, limit, origin) }

  plan = plan_merge(reports, limit, origin) else return Histogram.empty()
  if plan.target.size > max_buckets { too_large_for_memory(plan.target) }
  plan.carry_out(reports)
}

data Plan { found: Survey, target: Grid }

// Checks the reports and picks their grid. Returns none if none of them has any seconds.
inline fn plan_merge(reports: [Histogram], limit: Limit, origin: Level) -> Plan? fails MergeError {
  claim never panics
  claim if succeeds {
    all_line_up(reports, origin)
      and if result is some(plan) {
        is_finest_for(plan.target, reports, limit, origin) and plan.is_for(reports)
      } else {
        all_seconds(reports) == 0
      }
  }

  claim if fails reason { reason.is_true_of(reports, limit, origin) }

  proof has_no_seconds(reports)
  found = try survey(reports, origin)
  needs = Needs { low: found.low, high: found.high, origin, limit }
  proof has_a_widest(found, reports, origin)
  widest = found.widest()
  finest = grid.finest_grid(needs, widest)
  proof finest_by_survey(finest, reports, found, widest, needs)
  target = finest else fail :no_grid_fits
  proof all_nest(target, reports, limit, origin)
  proof survey_suits(found, reports, target, widest, origin)
  Plan { found, target }
}

fn Plan.carry_out(self, reports: [Histogram]) -> Histogram {
  proved require @is_for(reports), @target.size <= max_buckets
  claim never panics
  claim result.size() == @target.size and result.grid() == @target
  claim result.total_seconds() == all_seconds(reports) and result.has_the_seconds_of(reports)

  sums = add_up(reports, @target, @found)
  spec list = sums.list()
  proof sums_are_trimmed(list, reports, @target)
  if sums.sum(0, @target.size) != @found.total { panic("a merge keeps every second") }
  merged = Histogram.of_sums(@target, sums, @found.total)
  proof has_the_sums(merged, list, reports)
  merged
}

// No list is longer than this.
const max_buckets = 1 << 48

// This is the one panic that the claims allow, so it can't be used for a smaller result.
fn too_large_for_memory(target: Grid) -> never {
  proved require target.size > 1 << 48

  panic("a merge into {target.size} buckets is more than memory could hold")
}
