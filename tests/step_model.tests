// Checks a histogram that has a step against the rules in README.md. The model keeps a plain list
// of the values, and gets each number that's shown by writing out its decimal and reading that.

import histogram { Bin, BinCount, Histogram, Readings }
import random
import ./helpers { counts, holding }
import ./mixing { Model, expect_merges, expect_merges_and_changes }

const most_steps = 1_000_000_000_000_000

type Millionths = Int where 1 <= it <= 1_000_000_000_000
type FewBins = Int where 2 <= it <= 9
type FewStrays = Int where 0 <= it <= 4

data Settings { millionths: Millionths, max_bins: BinCount, max_strays: Size }

// What typing this many half steps gives.
fn Settings.typed(self, halves: Int) -> F64 {
  "{i128(halves) * @millionths * 5}e-7".to_float() else panic("not a number")
}

fn Settings.reading(self, steps: Int) -> F64 { @typed(2 * steps) }

fn Settings.edge_below(self, steps: Int) -> F64 { @typed(2 * steps - 1) }

// The last reading whose low edge isn't above the value.
fn Settings.steps_to(self, value: F64) -> Int {
  var steps = Int(value / @reading(1)) + 2
  while @edge_below(steps) > value { steps -= 1 }
  steps
}

// The numbers of the bins that hold each value that isn't a stray, if a bin covers `size` readings.
fn Settings.best_run(self, steps: [Int], size: Int) -> List<Int> {
  numbers = steps.map(count => count.floor_div(size)).sorted()
  var best = List<Int>()
  for first in numbers {
    held = numbers.filter(number => first <= number < first + @max_bins)
    if held.size > best.size { best = held }
  }

  best
}

// The fewest readings that a bin can cover if the values are to fit both budgets.
fn Settings.size_needed(self, steps: [Int]) -> Int {
  var size = 1
  while steps.size - @best_run(steps, size).size > @max_strays { size *= 2 }
  size
}

Settings is Model {
  fn empty(self) -> Histogram { Histogram.with_step(@reading(1), @max_bins, @max_strays) }

  fn bin_budget(self) -> BinCount { @max_bins }

  fn with_bin_budget(self, max_bins: BinCount) -> Settings { Settings { ..self, max_bins } }

  fn would_be_narrower(self, _shown: Histogram, values: [F64], max_bins: BinCount) -> Bool {
    steps = values.map(value => @steps_to(value))
    @with_bin_budget(max_bins).size_needed(steps) < @size_needed(steps)
  }

  fn expect_right(self, shown: Histogram, values: [F64]) { expect_to_show(shown, values, self) }
}

fn expect_to_show(shown: Histogram, values: [F64], settings: Settings) {
  steps = values.map(value => settings.steps_to(value))
  size = settings.size_needed(steps)
  expect shown.count == values.size and shown.width() == settings.reading(size)
  expect shown.max_bins() == settings.max_bins

  run = settings.best_run(steps, size)
  var bins = List<Bin>()
  for number in (run.first() else 0)..=(run.last() else -1) {
    (lowest, highest) = (number * size, (number + 1) * size - 1)
    (low, high) = (settings.edge_below(lowest), settings.edge_below(highest + 1))
    bin = Bin { low, high, count: values.count(value => low <= value < high) }
    expect shown.readings_in(bin)
      == Readings { lowest: settings.reading(lowest), highest: settings.reading(highest) }
    bins.push(bin)
  }

  strays = values.filter(value => not bins.any(bin => bin.low <= value < bin.high)).sorted()
  ranked = bins.filter(bin => bin.count > 0).sorted_by(bin => (-bin.count, bin.low))
  expect shown.bins() == bins and shown.strays() == strays
  expect shown.fullest_bins(3) == ranked.first_items(3)
}

// Readings, edges, the F64s beside those and values in between. They crowd around zero, an end of
// the range or some place of any size, and a few are far off.
fn drawn_values(settings: Settings, count: Int, edit rng: random.Rng) -> List<F64> {
  anywhere = rng.between(-most_steps, most_steps) >> rng.below(50)
  center = [0, most_steps, -most_steps, anywhere, anywhere][rng.below(5)]
  spread = 1 << rng.below(8)
  var values = List<F64>()
  while values.size < count {
    near = center + rng.between(-spread, spread)
    steps = if rng.chance(0.1) {
      rng.between(-most_steps, most_steps) >> rng.below(50)
    } else {
      near
    }

    exact = settings.typed(2 * steps - rng.below(2))
    value = match rng.below(5) {
      0 => exact.nextafter(F64.infinity())
      1 => exact.nextafter(-F64.infinity())
      2 => exact + rng.float() * settings.reading(1)
      else => exact
    }

    if value.abs() <= settings.reading(most_steps) { values.push(value) }
  }

  values
}

test "it's right after any mix of adds and merges" (
  seed: Int,
  drawn: Millionths,
  max_bins: FewBins,
  max_strays: FewStrays,
) {
  settings = Settings { millionths: each(drawn, 1, 100_000, 999_999_999_999), max_bins, max_strays }
  var rng = random.new(seed)
  expect_merges(drawn_values(settings, 20, edit rng), settings, edit rng)
}

test "it's right after any mix of adds, merges and changes of budget" (
  seed: Int,
  millionths: Millionths,
  first_max_bins: FewBins,
  max_strays: FewStrays,
) {
  start = Settings { millionths, max_bins: first_max_bins, max_strays }
  var rng = random.new(seed)
  expect_merges_and_changes(drawn_values(start, 20, edit rng), start, edit rng)
}

test "it's right with the default budgets" (seed: Int, millionths: Millionths) {
  settings = Settings { millionths, max_bins: 64, max_strays: 8 }
  var rng = random.new(seed)
  values = drawn_values(settings, 80, edit rng)
  expect_to_show(holding(values, settings.empty()), values, settings)
}

test "the range ends at the number that typing 10^15 steps gives" (millionths: Millionths) {
  settings = Settings { millionths, max_bins: 2, max_strays: 0 }
  last = settings.reading(each(most_steps, -most_steps))
  var shown = settings.empty()
  shown.add(last)
  expect shown.add(last.nextafter(2.0 * last)) fails :out_of_range
  expect_to_show(shown, [last], settings)
}

// Only the first and last bins can be partly filled.
test "consecutive readings fill the bins evenly" (
  seed: Int,
  millionths: Millionths,
  max_bins: FewBins,
) {
  settings = Settings { millionths, max_bins, max_strays: 0 }
  var rng = random.new(seed), shown = settings.empty()
  first = rng.between(-most_steps, most_steps - 200) >> rng.below(50)
  for steps in first..=first + rng.below(200) { shown.add(settings.reading(steps)) }
  filled = counts(shown)
  size = Int((shown.width() / settings.reading(1)).round())
  for at, count in filled {
    expect if 0 < at < filled.size - 1 { count == size } else { 0 < count <= size }
  }
}
