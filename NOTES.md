# Notes

There are no open questions about the spec.

## Rules that must always hold
1. No second is lost, made up or moved. A merge or a regrouping puts each one in the bucket or band that holds its level, and is refused if it would have to guess, as when a band's edge is inside a bucket that has seconds.
2. The same reports give the same buckets in any order and any grouping, and exactly the same Leq bounds and allowance in any order. A report with no seconds has no effect, whatever its width.
3. A merge never has more buckets than the limit, not counting empty ones at the ends, and is never coarser than the limit and the widest report make it. The limit bounds the result, and working memory stays within README.md's estimate.
4. The origin is an edge of every merged grid, even where a freely placed grid could be finer. Reports that can't be merged exactly on such a grid are refused, even if they line up with each other.
5. A counter never overflows, and a histogram's counters are never wider than the smallest of 8, 16, 32 and 64 bits that holds its largest count.
6. Histograms with the same buckets are equal, however they were made, and each can be merged and asked every question.
7. The true time at or above a threshold, and the true percentile, are always within the bounds that are given.
8. The true Leq is never outside its bounds, wherever in its bucket each second's level is. Each bound is the figure for the buckets' edges, rounded outward to a whole unit. It's only one unit wider if that figure is within a thousandth of a unit of a whole number, and it's never outside the edges of the buckets that have seconds.
9. If an allowance's reports cover each second so far exactly once, keeping to a safe level never breaks the limit, and "broken" is only said when it's so. Rounding may give a lower level or "no promise", but only as far as an error of a thousandth of a unit in the period's Leq would.
10. The Leq, the allowance and regrouping work for every level and count that a histogram can hold, in a time that goes by the number of buckets given, however far apart the reports or wide the bands are.
11. A separate program that uses any of the documented calls, alone or together, can be proved and released, even with no proofs cached. So can each example in README.md, which then prints what's shown.

## Other rules
- The empty histogram's width is 1, so bands of 0 or less are too narrow even for it.
- If there are several reasons to refuse a regrouping, bands that are too narrow come first, then a band that's out of range, and then the lowest edge that cuts a bucket.
