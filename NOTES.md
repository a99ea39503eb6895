# Notes

## Open questions
- **Where do the edges go when buckets are folded?** SPEC.md doesn't say which neighbors pair up. If that depended on the reports, merging in stages could give different buckets. So every grid has an edge at one level, the `origin`, which is 0 unless the caller says otherwise. A report whose buckets don't line up with it is refused, since its seconds could only be split by guessing. That goes even for reports that all line up with each other. It can also make a result coarser than a freely placed grid: levels 3 to 6 at a limit of 2 get a width of 4, and levels 63 and 64 at a limit of 1 get 128. The alternative is to place the edges by the reports, and give up merging in stages.
- **Should a result that's too large for memory be refused?** The caller's limit is taken as what they can afford, so it isn't. Two reports 10^13 buckets apart, at a limit of `Int.max_value()`, stop the program. The alternative is a largest limit, which SPEC.md doesn't give.
- **Is a second at exactly the threshold above it?** It's counted. A bucket includes its lower edge, so this is the only reading that gives an exact answer for a threshold on an edge.
- **Do empty buckets count toward the size limit?** Those at either end of a report don't, and a report with no seconds has no effect on a merge, whatever its width.

## Rules that must always hold
1. No second is lost, made up or moved: each one ends up in the bucket that holds its level.
2. The same reports give the same buckets, in any order and any grouping.
3. A result never has more buckets than the limit, and is never coarser than the limit and the widest report make it.
4. A counter never overflows, and a histogram's counters are never wider than the smallest of 8, 16, 32 and 64 bits that holds its largest count.
5. The true time above a threshold, and the true percentile, are always within the bounds that are given.
6. Reports that can't be merged exactly are refused.
