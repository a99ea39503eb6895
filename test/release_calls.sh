#!/bin/sh
# Releases programs that regroup, and then one that makes every call. slow/ has more.
. test/user/project.sh

released_prints only_bands '900 50 [30]' <<'END'
import festival/levels { Histogram }

fn main() {
  bands = Histogram(900, 5, [u8(10), 20]).in_bands(50)
  Console.print("{bands.start()} {bands.width()} {bands.counts()}")
}
END

released_prints with_an_origin '830 50 [18]' <<'END'
import festival/levels { Histogram }

fn main() {
  bands = Histogram(830, 10, [u32(5), 6, 7]).in_bands(50, origin: 30)
  Console.print("{bands.start()} {bands.width()} {bands.counts()}")
}
END

released_prints with_a_refusal 'refused at 950
900 50 [60]' <<'END'
import festival/levels { Histogram }

fn main() {
  for report in [Histogram(940, 20, [u8(60)]), Histogram(903, 5, [u8(60)])] {
    bands = report.in_bands(50) catch :splits_a_bucket(edge) {
      Console.print("refused at {edge}")
      continue
    }

    Console.print("{bands.start()} {bands.width()} {bands.counts()}")
  }
}
END

released_prints with_other_calls '850 50 [20, 315, 230]
230 to 230 s
median 900 to 950
Leq 926 to 977
safe at 1022' <<'END'
import festival/levels { Histogram, allowance, merge }

fn main() {
  bands = Histogram(935, 5, [u8(80), 90, 100, 110, 120]).in_bands(50)
  var site = merge([bands, Histogram(850, 50, [u8(20), 40])], limit: 8)
  site.add(Histogram(900, 50, [u8(5)]), limit: 8)
  Console.print("{site.start()} {site.width()} {site.counts()}")

  loud = site.seconds_at_or_above(950)
  Console.print("{loud.at_least} to {loud.at_most} s")
  if site.percentile(50) is some(median) {
    Console.print("median {median.at_least} to {median.below}")
  }

  if site.leq(units_per_decibel: 10) is some(average) {
    Console.print("Leq {average.at_least} to {average.below}")
  }

  if allowance([site], units_per_decibel: 10, limit: 1000, period: 900) is :safe(level) {
    Console.print("safe at {level}")
  }
}
END

cat > "$folder/every_call.stet" <<'END'
import festival/levels { Histogram, allowance, leq, merge }

fn main() {
  reports = [Histogram.new(945, 5, [u8(16), 20])]
  var total = Histogram.empty()
  total.add(merge(reports, limit: 8), limit: 8)
  bands = total.in_bands(50)
  Console.print("{bands.start()} {bands.width()} {bands.size()} {bands.counts()}")
  Console.print("{bands.total_seconds()} {bands.counter_bits()}")
  Console.print("{bands.seconds_at_or_above(950).at_least} {bands.percentile(50)?.below else 0}")
  Console.print("{bands.leq(10)?.below else 0} {leq(reports, 10)?.below else 0}")
  Console.print("{allowance(reports, 10, limit: 800, period: 900) is :broken}")
}
END

# A new call has to be added to that program.
calls=$(sed -nE 's/^pub (simd |inline )?fn (Histogram\.)?([a-z0-9_]+).*/\3/p' \
  levels.stet $(grep -l '^part of levels' ./*.stet))

for call in $calls; do
  grep -q "[^a-z_]$call(" "$folder/every_call.stet" || { echo "$call isn't tried"; exit 1; }
done

released_prints every_call '900 50 2 [16, 20]
36 8
20 1000
985 953
true' < "$folder/every_call.stet"
