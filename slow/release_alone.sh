#!/bin/sh
# Releases a program for each call, with no proofs left over from the others. Run it from the
# package's folder. It takes a few minutes.
. test/user/project.sh

# alone NAME OUTPUT CODE, where CODE ends with the value to print.
alone() {
  export STET_CACHE="$folder/cache_$1"
  released_prints "$1" "$2" <<END
import festival/levels { Histogram }

fn main() {
  answer = {
    $3
  }

  Console.print("{answer}")
}
END
}

for counter in u8 u16 u32 u64; do
  alone "new_$counter" 30 "Histogram(900, 5, [$counter(10), 20]).total_seconds()"
done

# These use the empty histogram, so as not to make any other call.
alone only_start 0 'Histogram.empty().start()'
alone only_width 1 'Histogram.empty().width()'
alone only_size 0 'Histogram.empty().size()'
alone only_total_seconds 0 'Histogram.empty().total_seconds()'
alone only_counts '[]' 'Histogram.empty().counts()'
alone only_counter_bits 8 'Histogram.empty().counter_bits()'
alone only_merge true 'levels.merge([Histogram.empty()], 8) == Histogram.empty()'
alone only_add 0 'var total = Histogram.empty(); total.add(Histogram.empty(), 8); total.size()'
alone only_in_bands true 'Histogram.empty().in_bands(50) == Histogram.empty()'
alone only_threshold 0 'Histogram.empty().seconds_at_or_above(950).at_most'
alone only_percentile true 'Histogram.empty().percentile(50) is none'
alone only_leq true 'Histogram.empty().leq(10) is none'
alone only_leq_of_a_list true 'levels.leq([Histogram.empty()], 10) is none'
alone only_allowance true 'levels.allowance([Histogram.empty()], 10, 1000, 900) == :safe(1000)'
