// Times a three-day festival at each limit from 32 to 1,024, as an ordinary caller would run it.
// The answers go to standard output, so that two builds can be compared, and the times to the log.
// Levels are in tenths of a decibel.
//
// The first argument is the number of rounds. With `merge` after it, running totals are kept by
// `merge` and not by `add`.

import levels { Histogram, Percent, merge }
import random

const monitors = 200
const days = 3
const limits = [32, 64, 128, 256, 512, 1024]

// Each monitor repeats its reports after this many minutes, so that making up the input takes
// little of the time and memory.
const recorded_minutes = 61

type Counts = bytes(List<u8>) | words(List<u16>)
data Report { start: Int, width: Int, counts: Counts }

// A minute's 60 seconds, over 10 to 25 dB of the range. Half of the monitors hear a level that's
// steady, so their seconds gather in the middle, and the others' are spread evenly.
fn record_minute(edit rng: random.Rng, range: Int, width: Int, is_steady: Bool) -> List<u8> {
  spread = 100 + rng.below(151)
  quietest = rng.below(range - spread)
  var counts = List.filled(range.ceil_div(width), u8(0))
  for _ in 0..60 {
    first = rng.below(spread)
    above = if is_steady { (first + rng.below(spread)) / 2 } else { first }
    counts[(quietest + above) / width] += 1
  }

  counts
}

// Every monitor's report, for each recorded minute.
fn record() -> List<List<Report>> {
  var rng = random.new(1), minutes = List.filled(recorded_minutes, List<Report>())
  for _ in 0..monitors {
    width = 1 << rng.below(5)
    start = (200 + rng.below(200)) / width * width
    range = 600 + rng.below(401)
    sends_bytes = rng.below(2) == 0
    is_steady = rng.below(2) == 0
    for edit minute in minutes {
      seconds = record_minute(edit rng, range, width, is_steady)
      counts: Counts = if sends_bytes { :bytes(seconds) } else { :words(seconds.map(n => u16(n))) }
      minute.push(Report { start, width, counts })
    }
  }

  minutes
}

// Puts a minute's reports in the cache, as reading them from the network would. This isn't timed.
fn receive(edit inbox: [Report], sent: [Report]) {
  for monitor, report in sent {
    match edit inbox[monitor].counts {
      :bytes(counts) => if report.counts is :bytes(latest) { counts.copy_from(latest) }
      :words(counts) => if report.counts is :words(latest) { counts.copy_from(latest) }
    }
  }
}

fn Report.histogram(self) -> Histogram {
  match @counts {
    :bytes(counts) => Histogram(@start, @width, counts)
    :words(counts) => Histogram(@start, @width, counts)
  }
}

data Tally { answers: u64 = 0, reports: Duration = 0s, site: Duration = 0s, all: Duration = 0s }

fn Tally.note(edit self, answer: u64) { @answers = @answers *% 1_000_003 +% answer }

fn Tally.ask(edit self, site: Histogram) {
  for percent in [Percent(10), Percent(50), Percent(90)] {
    level = site.percentile(percent) else panic("every report has seconds")
    @note(u64(level.at_least + level.below))
  }

  for threshold in [850, 1000] {
    time = site.seconds_at_or_above(threshold)
    @note(time.at_least)
    @note(time.at_most)
  }
}

// Merges and asks about each group of `size` results.
fn Tally.roll_up(edit self, results: [Histogram], size: Int, limit: Int) -> List<Histogram> {
  var merged = List<Histogram>()
  for at in 0..results.size by size {
    merged.push(merge(results[at..at + size], limit))
    @ask(merged[merged.size - 1])
  }

  merged
}

fn run_festival(recorded: [List<Report>], limit: Int, copies_totals: Bool, edit tally: Tally) {
  var kept = List<Histogram>(), minutes = List<Histogram>()
  var totals = List.filled(monitors, Histogram.empty()), inbox = copy recorded[0]
  for minute in 0..days * 24 * 60 {
    receive(edit inbox, recorded[minute % recorded_minutes])
    began = Clock.monotonic()
    for monitor, report in inbox {
      histogram = report.histogram()
      if copies_totals {
        totals[monitor] = merge([copy totals[monitor], histogram], limit)
      } else {
        totals[monitor].add(histogram, limit)
      }

      kept.push(histogram)
    }

    received = Clock.monotonic()
    site = merge(kept[kept.size - monitors..], limit)
    tally.ask(site)
    minutes.push(site)
    tally.reports += received - began
    tally.site += Clock.monotonic() - received
  }

  ended = Clock.monotonic()
  hours = tally.roll_up(minutes, 60, limit)
  whole_days = tally.roll_up(hours, 24, limit)
  rolled_up = Clock.monotonic()
  festival = merge(kept, limit)
  tally.ask(festival)
  tally.site += rolled_up - ended
  tally.all += Clock.monotonic() - rolled_up

  if merge(whole_days, limit) != festival or merge(totals, limit) != festival {
    panic("the days, the monitors and the reports come to different totals")
  }

  for total in totals {
    for count in total.counts() { tally.note(count) }
  }
}

fn main() {
  rounds = Env.args().first()?.to_int() else 5
  copies_totals = Env.args().any(arg => arg == "merge")
  recorded = record()
  var tally = Tally {}
  for _ in 0..rounds {
    for limit in limits { run_festival(recorded, limit, copies_totals, edit tally) }
  }

  festivals = rounds * limits.size
  Console.print("{festivals} festivals, whose answers come to {tally.answers}")
  Log.line("each took {(tally.reports + tally.site + tally.all) / festivals}")
  Log.line("  making, keeping and adding to running totals: {tally.reports / festivals}")
  Log.line("  minutes, hours and days: {tally.site / festivals}")
  Log.line("  all the reports in one call: {tally.all / festivals}")
}
