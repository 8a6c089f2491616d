# histogram
An equal-width histogram for a stream of F64 measurements whose range you don't know. It starts with narrow bins, and combines neighbors when the values outgrow its budget. A few far-off values go in a side list, so that they don't flatten the picture.

Add it to your project with `stet add PATH/TO/THIS/FOLDER local/histogram`, and then:

```stet
import local/histogram { Histogram }

fn main() {
  var times = Histogram.new(max_bins: 4, max_strays: 1)
  for time in [9000.0, 10.5, 11.0, 11.5, 13.5] { times.add(time) }

  for bin in times.bins() { Console.print("{bin.low} to {bin.high}: {bin.count}") }
  Console.print("strays: {times.strays()}")
}
```
```text
10 to 11: 1
11 to 12: 2
12 to 13: 0
13 to 14: 1
strays: [9000]
```

demo/main.stet plots two histograms, and then merges them.

| Call | What it does |
|-|-|
| `Histogram.new(max_bins, max_strays, start_width)` | Makes an empty one. By default it has up to 64 bins and 8 strays, and starts at the narrowest width there is. `max_bins` is at least 2, and `start_width` is a power of two. For whole numbers, pass `start_width: 1.0`. |
| `add(value)` | Accepts any finite value. It fails with `:not_finite` for a NaN or an infinity. |
| `merge(other)` | Takes in another histogram's values, whatever widths the two have reached. It fails with `:different_settings` unless both were made with the same arguments. |
| `count` | How many values have been accepted. Past 2^63 - 1, `add` and `merge` fail with `:too_many_values`. |
| `width()` | How wide each bin is now. |
| `bins()` | Each bin's `low`, `high` and `count`, from the first that holds a value to the last. A bin includes `low` and not `high`. |
| `fullest_bins(limit)` | The `limit` fullest bins, or by default just one. |
| `strays()` | The values that are in no bin, in ascending order. |

The width is always a power of two, and the bins start at multiples of it. It's the narrowest at which some run of `max_bins` bins leaves out at most `max_strays` values. What you see depends only on the values, and not on their order or on how they were merged, so a wild first value does no harm.

Memory grows with the two budgets, and not with the number of values. With the defaults, `add` took about 10 ns for values in random order, and 30 ns for sorted ones. A new lowest or highest value takes time in proportion to `max_strays`, so keep that small.

## What's proved
These hold after any sequence of adds and merges:
- The bins' counts and the strays add up to the number of values accepted.
- The bins are consecutive ones of the grid, and each one's count is exactly the number of accepted values in it. The strays are exactly the other values, repeats included.
- There are never more than `max_bins` bins or `max_strays` strays.
- At any narrower width, down to the starting one, no run of `max_bins` bins would leave out few enough values for the side list.
- `add` refuses a value only if it isn't finite or the count is full. A merge that succeeds takes in all of the other histogram's values. A call that fails changes nothing.

The proofs work on exact integers that stand for the F64s. Converting to and from those is only tested, which covers the values that go in, the strays that come out, `start_width`, `width()` and each bin's `low` and `high`.

## What's only tested
- The conversions above, over the whole range of F64.
- That the bins are placed to leave out as few values as they can, and that neither order nor merging changes where that is.
- `fullest_bins`, the order of the strays, and which settings `merge` takes to be the same.

tests/model.tests checks the results after each step against a plain list of the values, using big integers. Three assumptions are checked at run time, and each would panic: that a `Width` is on the grid, that the bins being listed are within the budget, and that no bin's count overflows. Passing `new` an argument that's out of range panics too, so check one that comes from outside with `Width.of`, `BinCount.of` or `Size.of`.
