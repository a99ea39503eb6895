# Notes

## Open questions
- **Should a user's own proofs be able to cite the laws in laws.stet?** They're `pub`, but aren't documented calls, so rule 19 is taken to leave them out. Most pass a proof's unlimited list or number to ordinary code, which an importer can't prove. Changing that would add a `require` to each, so they're left as they are.

## Rules that must always hold
1. No second is lost, made up or moved: each one ends up in the bucket that holds its level.
2. The same reports give the same buckets, in any order and any grouping.
3. A result never has more buckets than the limit, and is never coarser than the limit and the widest report make it.
4. A counter never overflows, and a histogram's counters are never wider than the smallest of 8, 16, 32 and 64 bits that holds its largest count.
5. The true time above a threshold, and the true percentile, are always within the bounds that are given.
6. Reports that can't be merged exactly are refused.
7. The origin is a fixed edge of every merged grid. A report that doesn't line up with it is refused, even if all the reports line up with each other, and even though a freely placed grid could be finer.
8. The size limit bounds the result, and a merge's working memory stays within README.md's estimate. There's no largest limit, and a result isn't refused for being too large for memory, so a stray report at a huge limit may stop the program.
9. A second at exactly the threshold counts as above it.
10. Empty buckets at either end of a report don't count toward the size limit, and a report with no seconds has no effect, whatever its width.
11. The true Leq is never outside its bounds, wherever in its bucket each second's level is.
12. An Leq bound is the figure for the buckets' edges, rounded outward to a whole unit. It's only one unit wider if that figure is within a thousandth of a unit of a whole number, and it's never outside the edges of the buckets that have seconds.
13. An allowance takes the reports' total as the time that has passed, and they must cover each second so far exactly once. A gap is filled with one bucket that spans every level that its seconds could have had. Keeping to a safe level then never breaks the limit, and "broken" is only said when it's so. Rounding may give a lower level or "no promise", but only as far as an error of a thousandth of a unit in the period's Leq would.
14. The same reports in any order give exactly the same Leq bounds and allowance.
15. The Leq and the allowance work for every level and count that a histogram can hold, in a time that goes by the number of buckets given, however far apart the reports are.
16. Regrouping puts each bucket's seconds in the band in which the bucket starts. The bands' edges are the origin and every whole number of band widths from it. It never guesses, so it's refused if an edge is inside a bucket that has seconds. An empty bucket may be cut, and the histogram needn't line up with the origin.
17. A regrouped histogram is like any other. It equals the one made from its own start, width and counts, and it can be merged and asked every question.
18. Regrouping has no size limit, and its time goes by the histogram's number of buckets, however wide the bands are.
19. A separate program that uses any of the documented calls, alone or together, can be proved and released. So can each example in README.md, which then prints what's shown.

## Other rules
- A total that passes 64 bits also leaves no seconds in any period. The allowance is then refused for its total.
- The empty histogram's width is 1, so bands of 0 or less are too narrow even for it.
- If there are several reasons to refuse a regrouping, bands that are too narrow come first, then a band that's out of range, and then the lowest edge that cuts a bucket.
