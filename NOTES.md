# Notes

## Open questions
None.

## Rules that must always hold
1. No second is lost, made up or moved: each one ends up in the bucket that holds its level.
2. The same reports give the same buckets, in any order and any grouping.
3. A result never has more buckets than the limit, and is never coarser than the limit and the widest report make it.
4. A counter never overflows, and a histogram's counters are never wider than the smallest of 8, 16, 32 and 64 bits that holds its largest count.
5. The true time above a threshold, and the true percentile, are always within the bounds that are given.
6. Reports that can't be merged exactly are refused.
7. The origin is a fixed edge of every merged grid. A report that doesn't line up with it is refused, even if all the reports line up with each other, and even though a freely placed grid could be finer.
8. The size limit is the caller's memory budget. There's no largest limit, and a result isn't refused for being too large for memory.
9. A second at exactly the threshold counts as above it.
10. Empty buckets at either end of a report don't count toward the size limit, and a report with no seconds has no effect, whatever its width.
11. The true Leq is never outside its bounds, wherever in its bucket each second's level is.
12. An Leq bound is the figure for the buckets' edges, rounded outward to a whole unit. It's only one unit wider if that figure is within a thousandth of a unit of a whole number, and it's never outside the edges of the buckets that have seconds.
13. Keeping to a safe level never breaks the limit, and "broken" is only said when it's so. Rounding may give a lower level or "no promise", but only as far as an error of a thousandth of a unit in the period's Leq would.
14. The same reports in any order give exactly the same Leq bounds and allowance.
15. The Leq and the allowance work for every level and count that a histogram can hold, in a time that goes by the number of buckets given, however far apart the reports are.

## Other rules
- A total that passes 64 bits also leaves no seconds in any period. The allowance is then refused for its total.
