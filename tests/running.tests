// What a running total costs. The other tests check its answers.

import levels { Histogram }
import tasks

const buckets = 1 << 20

// Adds the report to a total of a megabyte, with too little memory for a copy of it, and returns
// the seconds that the total gained.
fn gained_in_place(report: Histogram) -> u64 {
  counts = List.filled(buckets, u8(1))
  tasks.isolated(limits: tasks.Limits { memory: buckets * 3 / 2 }, () => {
    var total = Histogram(0, 1, counts)
    total.add(report, buckets)
    total.total_seconds() - buckets
  })
}

test "a minute's report is added without copying the total" {
  expect gained_in_place(Histogram(5, 1, [u8(30), 30])) == 60
}

test "a report with no seconds is added without copying the total" {
  expect gained_in_place(Histogram(5, 1, [u8(0), 0])) == 0
}
