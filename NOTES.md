# Notes

## Open questions about the spec
- **May histograms with different settings be merged?** The spec speaks only of different widths. One with a smaller budget or side list has already forgotten detail that the other would need to keep rules 3 and 4, so for now such a merge is refused.
- **Are "the fullest bins" the top few, or all that tie for first?** They're taken to be the top few, and the caller says how many.

## Rules that must always hold
1. No value is lost or counted twice: the bins' counts and the strays add up to the number of values accepted.
2. Each bin's count is exact, and the strays are exactly the values that are in no bin.
3. My bins are never wider than they have to be: they widen only when the values can't fit the bin budget and the side list together.
4. I never get more bins or more strays than I allowed.
5. Merging two histograms gives what one histogram would show if it had been given all the values.
6. A value or a merge that's refused changes nothing.
