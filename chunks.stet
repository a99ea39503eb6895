part of levels

// A merge's shortcut for many reports, which merges chunks of them on several cores.

import parallel

// This many reports stay in a processor's second cache between the survey and the sum. The limit
// can't be larger, or the chunks' results could take more time and memory than the reports do.
const chunk_size = 4096

fn is_worth_chunks(reports: Size, limit: Limit) -> Bool {
  reports > 2 * chunk_size and limit <= chunk_size
}

// Merges each chunk, and then merges the results. Returns none if anything is refused, since that
// failure wouldn't name the caller's reports.
fn merge_in_chunks(reports: [Histogram], limit: Limit, origin: Level) -> Histogram? {
  proved require limit <= chunk_size
  claim never panics
  claim if result is some(merged) {
    merged.size() <= limit and merged.is_merge_of(reports, limit, origin)
  }

  chunks = merge_each_chunk(reports, limit, origin) catch _ { return none }
  proof chunks_stand_for_all(chunks, reports, chunks.size, limit, origin)
  merged = merge_any(chunks, limit, origin) catch _ { return none }
  proof stand_ins_merge_alike(merged, chunks, reports, limit, origin)
  merged
}

fn merge_each_chunk(reports: [Histogram], limit: Limit, origin: Level) -> List<Histogram>
    fails MergeError {
  proved require limit <= chunk_size
  claim never panics
  claim if succeeds {
    result.size == reports.size.ceil_div(chunk_size) and every index, chunk in result {
      chunk.is_merge_of(chunk_of(reports, index), limit, origin)
    }
  }

  parallel.filled_by(reports.size.ceil_div(chunk_size), index => {
    // This can't call `merge_any`, though the limit is too small for its panic. The prover doesn't
    // follow calls in a parallel loop, so `merge` could no longer claim when that panic happens.
    chunk = reports.chunk_up_to(index, chunk_size)
    plan = plan_merge(chunk, limit, origin) else return Histogram.empty()
    plan.carry_out(chunk)
  })
}
