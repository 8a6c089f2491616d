# Reviews

## 2027-01-07, at 961d415: no bug found

### What I tried
- A program that adds the package with `stet add`, compared bit for bit with a separate model in exact fractions. It ran 21,400 random sequences of adds, merges, self-merges, copies and changes of budget, with a step and without. All 155,000 readouts and every failure agreed.
- Those included ties, values on an edge and one F64 to either side, subnormals, the largest F64s, -0.0, NaN, both ends of a step's range, budgets from 2 to 2^56, a full count, and `Step.of` and `Width.of`.
- Streams of a million values: random, sorted both ways, spreading outward, all equal, a large stride apart, and ever wider. With 8 strays each took under 3 s, whatever the bin budget.
- The README's three examples, the demo, a budget of 1, and labels for stale and made-up bins.

### For the owner to decide
README.md or NOTES.md names each of these, so none counts as a bug, but each could hurt a user.
1. **A larger bin budget is usually refused.** With a step of 0.1 and each tenth from 18.0 to 25.9, 64 can be raised to 71, but 72 fails with `:already_widened`. So does going from 64 to 12 and back. Doubling is refused whenever the bins have widened, and a default histogram has widened by the time it holds 1 to 10. The ticket lets the call fail, but it also says that any budget is allowed, and that a larger one gives the bins more room. This is the open question in NOTES.md.
2. **A short stream is nearly all strays, and its one bin may be the wild value.** A default histogram of 1 to 9 shows one bin, a width of 5e-324 and the strays 2 to 9. With a step of 0.1, the values -9999 and 20 put the bin at -9999, and call 20 the stray.
3. **One repeated error code flattens the picture.** Add -9999 eight times to the tenths above, and they still have 40 bins of 0.2. A ninth puts all 80 in one bin of 204.8, and that can't be undone.
4. **A large side list is slow, even in random order.** A million normally distributed values took 0.06 s with 1,000 strays, 1.6 s with 10,000, and 71 s with 100,000.
5. **`bins()` can fill memory for two values.** With a budget of 10 million and no strays, 1.0 and 2.0 give 8,388,609 bins and take 200 MB. With a budget of 2^56, I stopped the call after 10 s.

## 2027-01-07, at 6c67140: no bug found

### What I tried
The review above checked the answers against a model, so this one looked at what it's like to ship a program that uses the package.
- One importing program, built five ways: development, plain, release, JavaScript and WebAssembly. All five printed the same bits for 5,000 random sequences, with subnormals, the largest F64s, both ends of a step's range, up to 57 self-merges, and budgets of 2^31, 2^32, 2^53 + 1 and 2^56. In each sequence, merging the parts matched adding the values.
- `stet release` of the package, of the README's three examples, and of callers that have claims of their own or say `must only panic explicitly`. All passed.
- Histograms in a list, a map and a constant, built by separate tasks, and shared by 16 tasks that added 1.6 million values. Editing a copy left the original alone, and a caller can't set `count`.
- The times of the other calls: merging one value at a time, either way round, redrawing or resizing a copy after every add, and halving a budget of 10 million down to 2. With the default budgets, 200,000 rounds of each took under 2 s. Timestamps, heavy tails, subnormals and values that close in from both sides were also quick to add.

### For the owner to decide
None of these gives a wrong count, so none counts as a bug, but each could hurt a user.
1. **A program can fail to release if a constant holds a filled histogram with a step.** The program below runs and prints 1. But `stet release` fails, and says that the package's claims at readings.stet:53 and smallest.stet:18 aren't proved, though `stet prove deps` passes there. It releases if `main` calls `base()` itself, or with `Histogram.new()`, and so does a constant that's empty or holds just the bins. This may be a limit of the prover, and README.md doesn't mention it.
   ```stet
   import local/histogram { Histogram }

   fn base() -> Histogram {
     var h = Histogram.with_step(0.1)
     h.add(18.0) catch _ { panic("in range") }
     h
   }

   const baked = base()

   fn main() { Console.print("{baked.count}") }
   ```
2. **A caller that says `must not panic` can't release.** Just `Histogram.new()` and `add(1.0)` is refused, because `add` "may panic" at tally.stet:91. So are `with_step`, `merge`, `set_max_bins` and `width`. I saw no panic, but README.md's "none panics" would lead a user to expect that this works.
3. **A histogram can't be saved or sent.** Its bins and strays can, but no call rebuilds a histogram from them, and a record that holds one can't be `Json`. So it's lost at a restart, and two owners can only merge inside one process. The spec doesn't ask for more.
4. **Some instruments still get false peaks.** A step of 1/128 or 1/1024 is refused, since it has more than six places, though `start_width` serves for those. Readings that are half a step off the multiples fall on the edges. With a step of 0.1 and no strays, 0.05, 0.15 and so on to 1.95, each rounded to 32 bits and added once, give counts of 1, 1, 2, 1, 0, 2, 0 and so on.
5. **Under a large budget, two calls take time for every bin that holds a value,** which README.md doesn't say. With a million bins and 20,000 random values, calling `fullest_bins()` after each add took 9 s in all, or 17 s with a step. Merging the total into each new one-value histogram took 5 s, where the other way round took 5 ms.
