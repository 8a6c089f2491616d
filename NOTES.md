# Notes

## Open questions about the spec
None.

## Rules that must always hold
1. No value is lost or counted twice: the bins' counts and the strays add up to the number of values accepted.
2. Each bin's count is exact, and the strays are exactly the values that are in no bin.
3. My bins are never wider than they have to be: they widen only when the values can't fit the bin budget and the side list together.
4. I never get more bins or more strays than I allowed.
5. Merging two histograms gives what one histogram would show if it had been given all the values.
6. A value, a merge or a change of budget that's refused changes nothing.
7. Memory doesn't grow with the number of values.
8. A large budget costs me nothing until my values fill it, unless I ask `bins` to list the empty bins.
9. With a step, every bin covers the same number of readings, so evenly spread readings that are multiples of the step never show false peaks.
10. A value is in a bin exactly when it's at least the low edge shown and less than the high edge shown.
11. The order of the values never changes what I see.
12. Changing the bin budget loses no value: each count is still exact, and the counts and the strays still add up to the values accepted.
13. After a change, I never get more bins than the new budget allows.
14. A large side list doesn't turn seconds of adding into minutes.

All but rule 9 hold with a step or without.

## Other rules
- The side list is used up before the bins widen, even in a short stream.
- The budget counts the empty bins between the first and the last, and not only those that hold a value.
- A value is a stray only if the bins can't reach it. Of the places for the bins that leave out equally few values, the lowest is used.
- Which values are strays can change with each add, merge or change of budget, in both directions. With no more than `max_strays` + 1 values the bins don't widen at all, so all but one may be strays.
- Each repeat of a stray takes its own place in the side list.
- With any side list of up to 100,000, adding a million values and reading the result takes a few seconds at most, whatever their order or repeats.
- Listing the bins includes the empty ones, under any budget.
- Any difference in settings refuses a merge. That includes different steps, or a step and none.
- The fullest bins are the top few, and strays aren't ranked.
- `fullest_bins` never returns an empty bin, and puts the lower of two equally full bins first.
- -0.0 counts as 0.0, and is reported so if it's a stray.

### Changing the bin budget
- It can be changed at any time, to any budget that a new histogram may have. The count, the side list's budget and the step or start width stay as they were.
- From then on the histogram is as if it had always had the new budget, for what it shows, for adding and for which histograms it merges with.
- A smaller budget is never refused, and widens the bins only if the values no longer fit. The present one changes nothing.
- A larger budget never changes the width. It's refused exactly when the bins have widened and the values would fit narrower ones under it, even if the values are few.

### Without a step
- A bin may be narrower than the gap between neighboring F64s.
- An edge that no F64 can hold is rounded up to the next one, so `low <= value < high` still says exactly which values are in a bin. A bin that no F64 can fall in has `low == high`.
- An edge beyond the range of F64 is an infinity. So is the width, if 2 or 3 bins have to span nearly all of that range.

### With a step
- A step is a decimal of at most six places, from 0.000001 to 1,000,000, and takes the place of the start width. It has to be the very F64 that typing it gives, so 0.3 is a step and 0.1 + 0.2 isn't.
- The readings are the step's whole multiples. Each bin covers 1, 2, 4 or more of them, its lowest is a multiple of the width, and its edges are halfway to the readings outside it.
- Each edge, width and reading is the F64 that typing its exact decimal gives, so `high - low` may differ slightly from the width.
- Values needn't be readings, and strays aren't rounded.
- A bin's label is the lowest and highest reading that it covers, whether or not any value was there, and even if that reading is beyond the range that's accepted. Without a step there are no labels.
- The number that typing exactly 10^15 steps gives is in range, on either side of zero, even if that F64 is a little further out than the decimal. The next one is refused as out of range, as are all beyond it. A value that isn't finite is refused before that, and a full count after it.
