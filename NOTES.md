# Notes

## Open questions about the spec
None.

## Rules that must always hold
These hold after any adds, merges and changes of budget. All but rule 9 hold with a step or without.

1. No value is lost or counted twice: the bins' counts and the strays add up to the number of values accepted.
2. Each bin's count is exact. A value is in a bin exactly when it's at least the low edge shown and less than the high edge shown, and the strays are exactly the values that are in no bin.
3. My bins are never wider than they have to be: they widen only when the values can't fit the bin budget and the side list together.
4. I never get more bins or more strays than my present budgets allow.
5. Neither the order of the values nor merging changes what I see: a merge gives what one histogram would show if it had been given all the values.
6. A value, a merge or a change of budget that's refused changes nothing.
7. Memory doesn't grow with the number of values.
8. A large budget costs me nothing until my values fill it, unless I ask `bins` to list the empty bins.
9. With a step, every bin covers the same number of readings, so evenly spread readings that are multiples of the step never show false peaks.
10. With any side list of up to 100,000, adding a million values and reading the result takes a few seconds at most, whatever their order or repeats.

## Other rules
- Each add, merge or change of budget can turn a binned value into a stray, or a stray into a binned value.
- With no more than `max_strays` + 1 values the bins don't widen at all, so all but one may be strays.
- -0.0 counts as 0.0, and is reported so if it's a stray.
- Without a step, a bin that no F64 can fall in has `low == high`.
- Without a step, the width is an infinity if 2 or 3 bins have to span nearly all of the range of F64.
- With a step, `high - low` may differ slightly from the width, since each of the three is rounded by itself.
- A bin's label is the lowest and highest reading that it covers, even if that reading is beyond the range that's accepted.
