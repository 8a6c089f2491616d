# Notes

## Open questions about the spec
- **May histograms with different settings be merged?** The spec speaks only of different widths. One with a smaller budget or side list has already forgotten detail that the other would need to keep rules 3 and 4, so for now such a merge is refused.
- **Are "the fullest bins" the top few, or all that tie for first?** They're taken to be the top few, and the caller says how many.

## Rules that must always hold
1. No value is lost or counted twice: the bins' counts and the strays add up to the number of values accepted.
2. Each bin's count is exact, and the strays are exactly the values that are in no bin.
3. My bins are never wider than they have to be: they widen only when the values can't fit the bin budget and the side list together.
4. I never get more bins or more strays than I allowed.
5. Merging two histograms gives what one histogram would show if it had been given all the values.
6. A value or a merge that's refused changes nothing.
7. Memory doesn't grow with the number of values.
8. A large budget costs me nothing until my values fill it, unless I ask `bins` to list the empty bins.

## Other rules
- The budget counts the empty bins between the first and the last, and not only those that hold a value.
- A value is a stray only if the bins can't reach it. Of the places for the bins that leave out equally few values, the lowest is used.
- Which values are strays can change with each add or merge, in both directions. With no more than `max_strays` + 1 values the bins don't widen at all, so all but one may be strays.
- Each repeat of a stray takes its own place in the side list.
- `fullest_bins` never returns an empty bin, and puts the lower of two equally full bins first.
- -0.0 counts as 0.0, and is reported so if it's a stray.
- An edge that no F64 can hold is rounded up to the next one, so `low <= value < high` still says exactly which values are in a bin. A bin that no F64 can fall in has `low == high`.
- An edge beyond the range of F64 is an infinity. So is the width, if 2 or 3 bins have to span nearly all of that range.
