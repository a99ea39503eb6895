part of levels

// Folds one report by itself, to a wider grid's buckets.

// A run of 64 buckets is the longest that one shuffle can line up.
const max_block_folds = 6

// Folds a short report, and adds it to `sums`. Its first bucket is `at` of its own widths past the
// start of theirs.
inline fn Histogram.add_short_to(self, edit sums: Counters, at: Size, folds: Size) {
  require folds <= max_block_folds

  spec before = (old sums).list()

  proved require @is_short(), sums.is_tidy(), at + @size() <= before.size << folds
  proved require total_of(before) + @total_seconds() <= u64.max_value()
  claim never panics
  claim sums.is_tidy() and sums.list().size == before.size
  claim total_of(sums.list()) == total_of(before) + @total_seconds()
  claim every i in 0..before.size + 1 {
    sum_before(sums.list(), i) == sum_before(before, i) + sum_before(@list(), (i << folds) - at)
  }

  proof is_well_formed(self)
  shift = at & ((1 << folds) - 1)
  var parts = @shifted_parts(shift)
  proof seconds.shifted_is_unfolded(blocks.joined(parts), @list(), shift)
  for done in 0..folds {
    // Folding keeps the report's total, which fits in a byte, so no sum can wrap.
    invariant seconds.is_folded(blocks.joined(parts), @list(), shift, done)

    spec finer = blocks.joined(parts)
    blocks.fold_parts(edit parts)
    proof seconds.folded_again(blocks.joined(parts), finer, @list(), shift, done)
  }

  first = at >> folds
  end = ((at + @size() - 1) >> folds) + 1
  spec folded = blocks.joined(parts)

  proof seconds.folded_in_place(folded, @list(), first, shift, folds, end)
  if add_parts(edit sums, parts, first, end) != @total_seconds() {
    panic("a merge keeps every second")
  }

  proof seconds.all_sums_add(sums.list(), before, folded, first)
}

// A short report's counts with `shift` zeros in front.
inline fn Histogram.shifted_parts(self, shift: blocks.Shift) -> Parts {
  proved require @is_short()
  claim never panics
  claim every i in 0..shifted_blocks * block_size { blocks.joined(result)[i] == @count(i - shift) }

  var parts = [blocks.zeros; shifted_blocks]
  @each_shifted_block(shift, (index, block) => {
    invariant every part in 0..shifted_blocks {
      every k in 0..block_size {
        parts[part][k] == if part < index { @count(part * block_size + k - shift) } else { 0 }
      }
    }

    prove every k in 0..block_size { block[k] == @count(index * block_size + k - shift) }
    parts[index] = block
  })

  parts
}

// Adds folded blocks to the counters in `first..end`, and returns the seconds that it added.
inline fn add_parts(edit sums: Counters, parts: Parts, first: Size, end: Size) -> u64 {
  spec before = (old sums).list()
  spec more = blocks.joined(parts)

  proved require sums.is_tidy(), first < end <= min(before.size, first + short_blocks * block_size)
  proved require seconds.ends_by(more, end - first),
    total_of(before) + total_of(more) <= u64.max_value(),
    total_of(more) <= u8.max_value()
  claim never panics
  claim sums.is_tidy() and seconds.is_sum(sums.list(), before, more, first)
  claim result == total_of(more)

  proof seconds.sums_are_within_totals(before, more, first, u64.max_value())
  var added = blocks.zeros, left = parts
  spec var done = 0
  proof seconds.sums_stop(values(added), 0, 0)
  for next in first..end by block_size {
    invariant done >= 0 and next == first + done * block_size
    invariant sums.is_tidy() and sums.list().size == before.size
    invariant every i in 0..before.size {
      sums.list()[i] == before[i] + if i < next { count_at(more, i - first) } else { 0 }
    }

    invariant total_of(values(added)) == sum_before(more, done * block_size)
    invariant every part in 0..short_blocks - done { left[part] == parts[part + done] }

    prove done < short_blocks and left[0] == parts[done]
    prove every k in 0..block_size { left[0][k] == more[next - first + k] }
    sums.add_block(left[0], next)
    proof seconds.sums_of_part(more, values(left[0]), done * block_size, block_size)
    proof seconds.sums_grow(more, 0, (done + 1) * block_size)
    blocks.add_to(edit added, left[0])

    // The next block moves down to the front. Picking it by a variable index would put all the
    // blocks in memory, and this way they can stay in registers.
    for index in 0..short_blocks - 1 { left[index] = left[index + 1] }
    spec done += 1
  }

  proof seconds.sums_stop(more, end - first, done * block_size)
  rows.sum(added)
}

// Does all of a report's folds at once, by adding up the run of its buckets that goes in each wide
// one. Its first bucket is `at` of its own widths past the edge of some wide bucket.
fn Histogram.sums_of_runs(self, at: Int, folds: Int) -> Counters {
  proved require 0 <= at <= 2 * grid.max_level, 0 <= folds <= max_folds, @size() >= 1
  claim never panics
  claim result.has_size(((at + @size() - 1) >> folds) - (at >> folds) + 1)
    and seconds.is_folded(result.list(), @list(), at & ((1 << folds) - 1), folds)

  proof seconds.position_splits(at, folds)
  proof is_well_formed(self)
  run = 1 << folds
  skipped = at & (run - 1)
  proof seconds.position_splits(skipped + @size() - 1, folds)
  sums = List.filled_by(((skipped + @size() - 1) >> folds) + 1, i => {
    @seconds_in(max(i * run - skipped, 0), min((i + 1) * run - skipped, @size()))
  })

  prove sums.size == ((at + @size() - 1) >> folds) - (at >> folds) + 1 by { cases folds }
  folded = counters.narrowest(sums)
  proof runs_are_folded(self, sums, folded.list(), skipped, folds)
  folded
}
