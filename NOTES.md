# Notes

## Open questions about the spec
- **Should the side list take values that aren't far off?** The spec lets the bins widen only when the side list can't help, so a short stream is mostly strays. With the defaults, -9000, 10, 11, 12 and 13 give one bin, which holds -9000, and the other four are the strays. The alternative is to limit the strays to a share of the values, but the bins would then have to narrow again as values arrive, or break rule 3.
- **Should repeats of a stray share one place in the side list?** Each takes its own. With the defaults, 0 to 99 and eight readings of 1,000,000 give 50 bins, and a ninth such reading puts all of 0 to 99 in one bin. A list of values with counts would survive a sensor that keeps sending one error code, but could hide any number of values from the bins.
- **May a bin be narrower than the gap between two F64s?** It may, so `width()` isn't always `high - low`. With the defaults, a stream of nothing but 20.0 has a width of 5e-324, and a mix of 0.3 and 0.1 + 0.2 has 33 bins, of which 31 have `low == high`. A density that's worked out from those can be infinite or NaN. A `start_width` that suits the data avoids it. The alternative is to widen to that gap, which breaks rule 3.
- **Should `bins` list the empty bins under any budget?** It does, and `max_bins` may be up to 2^56, so two values can make it run out of memory, which ends the caller's program. The alternatives are a lower limit on `max_bins`, or a `bins` that can fail.
- **May histograms with different settings be merged?** The spec speaks only of different widths. One with a smaller budget or side list, or a wider `start_width`, may have forgotten detail that the other would need to keep rules 3 and 4. For now any difference is refused, even where the one that's taken in has all the detail needed.
- **Are "the fullest bins" the top few, or all that tie for first?** They're taken to be the top few, and the caller says how many. Strays aren't ranked, even if one of them repeats more often than the fullest bin's count.

## Rules that must always hold
1. No value is lost or counted twice: the bins' counts and the strays add up to the number of values accepted.
2. Each bin's count is exact, and the strays are exactly the values that are in no bin.
3. My bins are never wider than they have to be: they widen only when the values can't fit the bin budget and the side list together.
4. I never get more bins or more strays than I allowed.
5. Merging two histograms gives what one histogram would show if it had been given all the values.
6. A value or a merge that's refused changes nothing.
7. Memory doesn't grow with the number of values.
8. A large budget costs me nothing until my values fill it, unless I ask `bins` to list the empty bins.

## Other rules
- The budget counts the empty bins between the first and the last, and not only those that hold a value.
- A value is a stray only if the bins can't reach it. Of the places for the bins that leave out equally few values, the lowest is used.
- Which values are strays can change with each add or merge, in both directions. With no more than `max_strays` + 1 values the bins don't widen at all, so all but one may be strays.
- Each repeat of a stray takes its own place in the side list.
- `fullest_bins` never returns an empty bin, and puts the lower of two equally full bins first.
- -0.0 counts as 0.0, and is reported so if it's a stray.
- An edge that no F64 can hold is rounded up to the next one, so `low <= value < high` still says exactly which values are in a bin. A bin that no F64 can fall in has `low == high`.
- An edge beyond the range of F64 is an infinity. So is the width, if 2 or 3 bins have to span nearly all of that range.
