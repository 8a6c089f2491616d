# Reviews

## 2027-01-07, at 961d415: no bug found

### What I tried
- A program that adds the package with `stet add`, compared bit for bit with a separate model in exact fractions. It ran 21,400 random sequences of adds, merges, self-merges, copies and changes of budget, with a step and without. All 155,000 readouts and every failure agreed.
- Those included ties, values on an edge and one F64 to either side, subnormals, the largest F64s, -0.0, NaN, both ends of a step's range, budgets from 2 to 2^56, a full count, and `Step.of` and `Width.of`.
- Streams of a million values: random, sorted both ways, spreading outward, all equal, a large stride apart, and ever wider. With 8 strays each took under 3 s, whatever the bin budget.
- The README's three examples, the demo, a budget of 1, and labels for stale and made-up bins.

### For the owner to decide
README.md or NOTES.md names each of these, so none counts as a bug, but each could hurt a user.
1. **A larger bin budget is usually refused.** With a step of 0.1 and each tenth from 18.0 to 25.9, 64 can be raised to 71, but 72 fails with `:already_widened`. So does going from 64 to 12 and back. Doubling is refused whenever the bins have widened, and a default histogram has widened by the time it holds 1 to 10. The ticket lets the call fail, but it also says that any budget is allowed, and that a larger one gives the bins more room. This is the open question in NOTES.md.
2. **A short stream is nearly all strays, and its one bin may be the wild value.** A default histogram of 1 to 9 shows one bin, a width of 5e-324 and the strays 2 to 9. With a step of 0.1, the values -9999 and 20 put the bin at -9999, and call 20 the stray.
3. **One repeated error code flattens the picture.** Add -9999 eight times to the tenths above, and they still have 40 bins of 0.2. A ninth puts all 80 in one bin of 204.8, and that can't be undone.
4. **A large side list is slow, even in random order.** A million normally distributed values took 0.06 s with 1,000 strays, 1.6 s with 10,000, and 71 s with 100,000.
5. **`bins()` can fill memory for two values.** With a budget of 10 million and no strays, 1.0 and 2.0 give 8,388,609 bins and take 200 MB. With a budget of 2^56, I stopped the call after 10 s.
