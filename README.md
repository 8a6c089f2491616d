# histogram
This package counts a stream of F64 measurements in bins of equal width, when you don't know their range in advance. It starts with narrow bins, and combines neighbors when the values outgrow your budget of bins. A few far-off values, called strays, go in a side list, so that they don't flatten the picture. You get exact counts, and can merge histograms that were filled separately.

Read [Limits](#limits) before you rely on it. [What's proved](#whats-proved) and [What's only tested](#whats-only-tested) say how far it has been checked.

## Getting started
Add it to your project with `stet add PATH/TO/THIS/FOLDER local/histogram`. Put this in src/main.stet, and run it with `stet run src/main.stet`.

```stet
import local/histogram { Histogram }

fn main() {
  var times = Histogram.new(max_bins: 4, max_strays: 1)
  for time in [9000.0, 10.5, 11.0, 11.5, 13.5] { times.add(time) }

  for bin in times.bins() { Console.print("{bin.low} to {bin.high}: {bin.count}") }
  Console.print("strays: {times.strays()}")
}
```
```text
10 to 11: 1
11 to 12: 2
12 to 13: 0
13 to 14: 1
strays: [9000]
```

Two histograms that have the same settings can merge, even if their bins have reached different widths. The result is what one histogram of all the values would show.

```stet
import local/histogram { Histogram }

fn main() {
  var monday = Histogram.new(max_bins: 4, max_strays: 1, start_width: 1.0)
  var tuesday = Histogram.new(max_bins: 4, max_strays: 1, start_width: 1.0)
  for size in [0.0, 1.0, 2.0, 3.0, 700.0] { monday.add(size) }
  for size in [0.0, 5.0, 9.0, 14.0, 15.0] { tuesday.add(size) }
  Console.print("widths: {monday.width()} and {tuesday.width()}")

  monday.merge(tuesday)
  for bin in monday.bins() { Console.print("{bin.low} to {bin.high}: {bin.count}") }
  Console.print("strays: {monday.strays()}")
}
```
```text
widths: 1 and 4
0 to 4: 5
4 to 8: 1
8 to 12: 1
12 to 16: 2
strays: [700]
```

For a larger example, run `stet run demo/main.stet` in this folder. It plots two histograms, and then merges them.

## The calls
| Call | What it does |
|-|-|
| `Histogram.new(max_bins, max_strays, start_width)` | It makes an empty histogram. By default that has up to 64 bins and 8 strays, and starts at the narrowest width there is. For whole numbers, pass `start_width: 1.0`. |
| `Histogram.with_step(step, max_bins, max_strays)` | It makes an empty one that has a step in place of a start width, with the same default budgets. |
| `add(value)` | It accepts a value, or fails with `:not_finite`, `:out_of_range` or `:too_many_values`. |
| `merge(other)` | It takes in another histogram's values, or fails with `:different_settings` or `:too_many_values`. |
| `set_max_bins(max_bins)` | It changes the bin budget, or fails with `:already_widened`. |
| `bins()` | It lists each bin's `low`, `high` and `count`, from the first that holds a value to the last. A bin includes `low` and not `high`. |
| `strays()` | It lists the values that are in no bin, in ascending order. |
| `fullest_bins(limit)` | It lists the `limit` fullest bins, or by default just one. It leaves out empty bins, and doesn't rank strays. |
| `readings_in(bin)` | It gives the `lowest` and `highest` reading that a bin from `bins` or `fullest_bins` covers, or none without a step. |
| `count` | This is how many values have been accepted. |
| `width()` | This is how wide each bin is now. |
| `max_bins()` | This is the bin budget now. |
| `step()` | This is the step, or none. |

A call that fails changes nothing. [Limits](#limits) says when each failure happens.

## How the bins are chosen
The width is the narrowest at which some run of `max_bins` bins, empty ones included, leaves out at most `max_strays` values. The bins go where they leave out the fewest. Without a step, the width is a power of two, and the bins start at multiples of it.

What you see depends only on the values, and not on their order or on how they were merged, so a wild value does no more harm for coming first.

### Readings that come in steps
If your instrument reads in steps, such as tenths of a degree or cents, give the step. Every bin then covers the same number of readings, so the picture has no false peaks, as long as the readings are multiples of the step.

```stet
import local/histogram { Histogram }

fn main() {
  var degrees = Histogram.with_step(0.1, max_bins: 4, max_strays: 1)
  for value in [18.0, 18.1, 18.299999, 18.3, 18.4, 18.7, 99.99] { degrees.add(value) }

  for bin in degrees.bins() {
    label = degrees.readings_in(bin) else panic("with a step, every bin has a label")
    Console.print("{label.lowest} to {label.highest} ({bin.low} to {bin.high}): {bin.count}")
  }

  Console.print("strays: {degrees.strays()}")
}
```
```text
18 to 18.1 (17.95 to 18.15): 2
18.2 to 18.3 (18.15 to 18.35): 2
18.4 to 18.5 (18.35 to 18.55): 1
18.6 to 18.7 (18.55 to 18.75): 1
strays: [99.99]
```

The readings are the step's whole multiples, and a bin covers 1, 2, 4 or more of them. Its lowest reading is a multiple of the width, and its edges are halfway to the readings outside it, so a value that's slightly off counts with its reading. Each edge, width and reading is the F64 that typing its decimal gives, and strays aren't rounded.

### Changing the bin budget
If the chart turns out to have less room, change the bin budget. Neighbors combine if they have to. From then on, the histogram shows, adds and merges as if it had always had the new budget.

```stet
import local/histogram { Histogram }

fn main() {
  var sizes = Histogram.new(max_bins: 8, max_strays: 0, start_width: 1.0)
  for size in [0.0, 1.0, 1.0, 2.0, 5.0, 7.0] { sizes.add(size) }

  sizes.set_max_bins(2)
  for bin in sizes.bins() { Console.print("{bin.low} to {bin.high}: {bin.count}") }

  // Bins that have combined can't split again.
  sizes.set_max_bins(8) catch :already_widened { Console.print("still {sizes.max_bins()} bins") }
}
```
```text
0 to 4: 4
4 to 8: 2
still 2 bins
```

## Limits
### Settings
- `max_bins` is from 2 to 2^56, `max_strays` is from 0 to 2^56, and `start_width` is a power of two.
- A step is a decimal of at most six places, from 0.000001 to 1,000,000. It has to be the very F64 that typing it gives, so 0.3 is a step and 0.1 + 0.2 isn't.
- Passing `new`, `with_step`, `set_max_bins` or `fullest_bins` an argument that's out of range panics before the call starts. So check one that comes from outside with `Width.of`, `Step.of`, `BinCount.of` or `Size.of`, which give none for a bad one.
- Those checks allow budgets far larger than memory, so put a limit of your own on a budget that comes from outside.

### Values
- `add` fails with `:not_finite` for a NaN or an infinity.
- With a step, it fails with `:out_of_range` for any other value that's further from zero than the number that typing 10^15 steps gives.
- The count stops at 2^63 - 1. Past that, `add` and `merge` fail with `:too_many_values`, if they have no other reason to.

### Strays and widths
- The side list is used up before the bins widen, so a stray needn't be far off, and a short stream may be nearly all strays.
- Each repeat of a stray takes its own place in the side list, so for an error code that repeats, make room for all of its repeats.
- If the values are all the same, or nearly so, `width()` can be far less than the gap between two F64s, so give a `start_width` or a step if you divide by it.

### Steps
- Readings that are offset from the multiples can still give false peaks. With a step of 0.1, the readings 0.05, 0.15 and so on fall on the bins' edges, where the slightest rounding decides their side. Take the offset off each value before you add it, and add it back to the edges, labels and strays.
- A fraction that needs more than six places, such as 1/128 or 1/3, can't be a step. Multiply each value by 128 or 3, use a step of 1, and divide what's shown.
- The first and last bins may cover readings beyond your data, and so be less full.

### Raising the bin budget
- `set_max_bins` fails with `:already_widened` if the new budget is larger and would have kept the bins narrower than they are. Bins never split, so once they've widened, the budget can only grow while the values still need bins that wide. A smaller budget is never refused.
- Until the bins first widen, any budget is allowed, but without a step or a `start_width` they widen almost at once. So if you're unsure, start large and lower it later, and lower a copy if you may want the detail back.

### Merging and saving
- `merge` fails with `:different_settings` unless both histograms have the same budgets, and the same start width or the same step. If only their bin budgets differ, lower the larger to the smaller first.
- A histogram can't be saved, or rebuilt from its bins, so merging only works within one process. You can save or send its bins and strays, but not add to them later.

### Time and memory
Memory grows with the two budgets, and not with the number of values.
- **`add`** took about 10 ns with the defaults for values in random order, and 30 ns for sorted ones. With a step it takes up to about three times as long. With room for 100,000 strays, a million values took about a second at most, in each order that was tried. The odd add takes longer, when the bins widen or the side list is tidied.
- **`bins`, `strays`, `fullest_bins`, a merge and a change of budget** each go through the side list. With room for 100,000 strays, reading took about 10 ms. The other calls that read a histogram take no longer for its budgets.
- **`fullest_bins`** also takes time for every bin that holds a value. With a million bins and 20,000 values, asking after each add took 14 s in all, so ask when you redraw.
- **A merge** takes time for every such bin of the histogram that's taken in, so merge the smaller into the larger. With those 20,000 values, merging the total into each new one-value histogram took 6 s, and the other way round took 0.01 s. An add, a merge or a change of budget that widens the bins goes through the histogram's own too.
- **`bins`** lists the empty bins between the first and the last, so it may need memory for all `max_bins` of them, even with only two values. No other call pays for empty bins, so with a huge budget, use `fullest_bins(max_bins)` to get all that hold a value.

### Releasing a program that uses it
A program may say `must not panic`, or have a constant that holds a filled histogram.

One mix is still refused: a constant that holds a filled histogram with a step, in a program that says `must not panic` or has claims of its own that rely on this package's. The release then has to prove the package's claims again, and Stet's prover won't try one of them beside such a constant. Make that histogram at run time, or keep only its `bins()` in the constant, or say `must only panic explicitly` in place of `must not panic`.

## What's proved
These hold for any settings, with a step or without, after any sequence of adds, merges and changes of budget. `max_bins` means the bin budget now. The claims are in histogram.stet and laws.stet, the terms that they use are in terms.stet and ranking.stet, and the claims about a step itself are in readings.stet.
- **Nothing is lost.** The bins' counts and the strays add up to the number of values accepted.
- **Counts are exact.** A bin's count is the number of accepted values with `low <= value < high`. The strays are exactly the other values, repeats included, in ascending order.
- **Without a step, bins are of equal width.** `width()` is a power of two, and starts as `start_width`. The bins' edges are consecutive multiples of it, each rounded up if no F64 can hold it. A width or an edge of 2^1024 or more, of either sign, is shown as an infinity.
- **With a step, every bin covers the same number of readings.** `width()` is the step times a power of two, and starts as the step. Exactly that many readings are between the edges of each bin that `bins` lists, from a multiple of that number on, and `readings_in` gives the lowest and highest of them.
- **With a step, the numbers shown are those you'd type.** The step, the width, each edge and each label is the F64 nearest to its exact decimal, with a tie going to the even one. `Step.of` accepts exactly the F64s that typing a step gives.
- **The budgets are kept.** There are never more than `max_bins` bins or `max_strays` strays.
- **Bins only widen when they must.** At half the width, or any further halving down to the starting width, the values wouldn't fit in `max_bins` bins and the side list together. This rule and the next only compare bins on the fixed grid, and other widths or edges might fit more closely.
- **Bins are in the best place.** The first and the last hold a value. No other run of `max_bins` bins of that width would leave out fewer values. Of equally good runs whose first bin holds a value, the lowest is used.
- **`fullest_bins` returns the top bins.** It returns `limit` of them, or all that hold a value if those are fewer. They're fullest first, the lower first in a tie, and no bin that's left out ranks above one of them.
- **Order and merging don't matter.** Two histograms that have the same settings and the same values show the same count, width, bins, strays and fullest bins. So a merge shows what one histogram of all the values would.
- **Changing the budget loses nothing.** The count, the values accepted, `max_strays` and the step or start width stay as they were. A smaller budget never narrows the bins, a larger one never changes their width, and the present one changes nothing at all.
- **A change of budget is like starting over with it.** If the call succeeds, `max_bins()` is the new budget. The histogram then shows what it would if it had always had that budget, and merges with the same histograms.
- **Valid calls succeed.** `add` fails exactly when the value isn't finite, is out of range or the count is full, and `merge` exactly when a setting differs or the count would overflow. `set_max_bins` fails exactly when the same values would have narrower bins under the new budget, so never for a smaller one. Each gives the failure that [Limits](#limits) names, and a call that fails changes nothing.
- **What's stored is bounded.** A histogram holds at most `max_bins + max_strays` counts, or `2 * max_strays` if that's more, and `2 * (max_strays + 1)` of its lowest and highest values. With a step, each of those values is held twice: as it was given, and as its reading.
- **Every call ends, and none panics.** That's for arguments that are in range (see [Settings](#settings)). The package says `must not panic`, and the five `panic` calls in its code can't be reached.

### Where the proofs stop
- They assume that memory doesn't run out. Under a huge budget, `bins` can use it all up, even with only two values.
- They assume that Stet's standard library does what it says, and some of its claims aren't proved. Three rules rely on those: the ones about `fullest_bins`, about order and merging, and about starting over with a new budget.
- The rules about widths, edges and labels rest on two definitions that are only tested. `units` in grid.stet says what number an F64's bits stand for, and is tested against big integers and `ldexp`. `rounds_to` in decimals.stet says which F64 typing a decimal gives, and is tested against Stet's own reader of numbers. That counts agree with `low` and `high` is claimed with F64's own comparisons.
- The bound on what's stored counts entries, and not bytes. It doesn't cover spare room, or what a call uses while it runs.

## What's only tested
- Tests check the default arguments of `new`, `with_step` and `fullest_bins`, the failures' messages and the demo.
- They check what `readings_in` gives for a bin that isn't one of the present ones, such as one that was listed before the bins widened.
- The bytes held don't grow with the number of values. tests/memory.tests keeps a default histogram, with a step or without, under 8 KB through long streams and many merges, and one whose large budget is cut to the default. It keeps one with room for 200 strays under 32 KB.
- The number of values limits what every call but `bins` allocates, however large the budgets are.
- A large side list is quick. test/timing.sh gives streams of a million values 10 s each, in several shapes and orders, and checks their counts and strays. slow/timing.sh tries more mixes of those.
- A program with `must not panic` or a filled constant releases, which slow/release.sh tries from a new project.

tests/model.tests also checks the results against a plain list of the values, using big integers, with budgets of up to 130 bins and 50 strays. tests/step_model.tests does so with a step, using decimals that it writes out and reads back. Both mix in changes of budget, and work out which should be refused. The exact times above were measured by hand.

## Working on the package
Run `stet prove --thorough` for the proofs, and `stet test --thorough --scripts` for the tests. The two scripts in slow/ take minutes, so run them by hand, from this folder. AGENTS.md has a map of the files and advice on keeping callers' releases working, and NOTES.md has the rules that must always hold.
