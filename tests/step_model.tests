// Checks a histogram that has a step against the ticket's words. The model keeps a plain list of
// the values, and gets each number that's shown by writing out its decimal and reading that.

import histogram { Bin, BinCount, Histogram, Readings }
import random

const most_steps = 1_000_000_000_000_000

type Millionths = Int where 1 <= it <= 1_000_000_000_000
type FewBins = Int where 2 <= it <= 9
type FewStrays = Int where 0 <= it <= 4

data Settings { millionths: Millionths, max_bins: BinCount, max_strays: Size }

// What typing this many half steps gives.
fn Settings.typed(self, halves: Int) -> F64 {
  "{i128(halves) * @millionths * 5}e-7".to_float() else panic("not a number")
}

fn Settings.reading(self, steps: Int) -> F64 { @typed(2 * steps) }

fn Settings.edge_below(self, steps: Int) -> F64 { @typed(2 * steps - 1) }

// The last reading whose low edge isn't above the value.
fn Settings.steps_to(self, value: F64) -> Int {
  var steps = Int(value / @reading(1)) + 2
  while @edge_below(steps) > value { steps -= 1 }
  steps
}

fn Settings.empty(self) -> Histogram { Histogram.with_step(@reading(1), @max_bins, @max_strays) }

// The numbers of the bins that hold each value that isn't a stray, if a bin covers `size` readings.
fn Settings.best_run(self, steps: [Int], size: Int) -> List<Int> {
  numbers = steps.map(count => count.floor_div(size)).sorted()
  var best = List<Int>()
  for first in numbers {
    held = numbers.filter(number => first <= number < first + @max_bins)
    if held.size > best.size { best = held }
  }

  best
}

// The fewest readings that a bin can cover if the values are to fit both budgets.
fn Settings.size_needed(self, steps: [Int]) -> Int {
  var size = 1
  while steps.size - @best_run(steps, size).size > @max_strays { size *= 2 }
  size
}

fn expect_to_show(shown: Histogram, values: [F64], settings: Settings) {
  steps = values.map(value => settings.steps_to(value))
  size = settings.size_needed(steps)
  expect shown.count == values.size and shown.width() == settings.reading(size)
  expect shown.max_bins() == settings.max_bins

  run = settings.best_run(steps, size)
  var bins = List<Bin>()
  for number in (run.first() else 0)..=(run.last() else -1) {
    (lowest, highest) = (number * size, (number + 1) * size - 1)
    (low, high) = (settings.edge_below(lowest), settings.edge_below(highest + 1))
    bin = Bin { low, high, count: values.count(value => low <= value < high) }
    expect shown.readings_in(bin)
      == Readings { lowest: settings.reading(lowest), highest: settings.reading(highest) }
    bins.push(bin)
  }

  strays = values.filter(value => not bins.any(bin => bin.low <= value < bin.high)).sorted()
  ranked = bins.filter(bin => bin.count > 0).sorted_by(bin => (-bin.count, bin.low))
  expect shown.bins() == bins and shown.strays() == strays
  expect shown.fullest_bins(3) == ranked.first_items(3)
}

// Readings, edges, the F64s beside those and values in between. They crowd around zero, an end of
// the range or some place of any size, and a few are far off.
fn drawn_values(settings: Settings, count: Int, edit rng: random.Rng) -> List<F64> {
  anywhere = rng.between(-most_steps, most_steps) >> rng.below(50)
  center = [0, most_steps, -most_steps, anywhere, anywhere][rng.below(5)]
  spread = 1 << rng.below(8)
  var values = List<F64>()
  while values.size < count {
    near = center + rng.between(-spread, spread)
    steps = if rng.chance(0.1) {
      rng.between(-most_steps, most_steps) >> rng.below(50)
    } else {
      near
    }

    exact = settings.typed(2 * steps - rng.below(2))
    value = match rng.below(5) {
      0 => exact.nextafter(F64.infinity())
      1 => exact.nextafter(-F64.infinity())
      2 => exact + rng.float() * settings.reading(1)
      else => exact
    }

    if value.abs() <= settings.reading(most_steps) { values.push(value) }
  }

  values
}

test "it's right after any mix of adds and merges" (
  seed: Int,
  drawn: Millionths,
  max_bins: FewBins,
  max_strays: FewStrays,
) {
  settings = Settings { millionths: each(drawn, 1, 100_000, 999_999_999_999), max_bins, max_strays }
  var rng = random.new(seed)
  var shown = List.filled(3, settings.empty()), held = List.filled(3, List<F64>())
  for value in drawn_values(settings, 20, edit rng) {
    (to, from) = (rng.below(3), rng.below(3))
    shown[to].add(value)
    held[to].push(value)
    if rng.chance(0.3) and held[to].size + held[from].size <= 30 {
      shown[to].merge(copy shown[from])
      held[to] = held[to] + held[from]
    }

    expect_to_show(shown[to], held[to], settings)
  }
}

// A budget is refused exactly when the values would need narrower bins under it.
fn expect_change(
  edit shown: Histogram,
  values: [F64],
  edit settings: Settings,
  max_bins: BinCount,
) {
  steps = values.map(value => settings.steps_to(value))
  wanted = Settings { ..settings, max_bins }
  if wanted.size_needed(steps) < settings.size_needed(steps) {
    expect shown.set_max_bins(max_bins) fails :already_widened
  } else {
    shown.set_max_bins(max_bins)
    settings = wanted
  }

  expect_to_show(shown, values, settings)
}

test "it's right after any mix of adds, merges and changes of budget" (
  seed: Int,
  millionths: Millionths,
  first_max_bins: FewBins,
  max_strays: FewStrays,
) {
  start = Settings { millionths, max_bins: first_max_bins, max_strays }
  var rng = random.new(seed), settings = List.filled(2, start)
  var shown = List.filled(2, start.empty()), held = List.filled(2, List<F64>())
  for value in drawn_values(start, 20, edit rng) {
    (to, from) = (rng.below(2), rng.below(2))
    max_bins = if rng.chance(0.3) { settings[from].max_bins } else { rng.between(2, 12) }
    expect_change(edit shown[to], held[to], edit settings[to], max_bins)
    shown[to].add(value)
    held[to].push(value)
    if settings[to] != settings[from] {
      expect shown[to].merge(copy shown[from]) fails :different_settings
    } else if rng.chance(0.5) and held[to].size + held[from].size <= 30 {
      shown[to].merge(copy shown[from])
      held[to] = held[to] + held[from]
    }

    expect_to_show(shown[to], held[to], settings[to])
  }
}

test "it's right with the default budgets" (seed: Int, millionths: Millionths) {
  settings = Settings { millionths, max_bins: 64, max_strays: 8 }
  var rng = random.new(seed), shown = settings.empty()
  values = drawn_values(settings, 80, edit rng)
  for value in values { shown.add(value) }
  expect_to_show(shown, values, settings)
}

test "the range ends at the number that typing 10^15 steps gives" (millionths: Millionths) {
  settings = Settings { millionths, max_bins: 2, max_strays: 0 }
  last = settings.reading(each(most_steps, -most_steps))
  var shown = settings.empty()
  shown.add(last)
  expect shown.add(last.nextafter(2.0 * last)) fails :out_of_range
  expect_to_show(shown, [last], settings)
}

// Only the first and last bins can be partly filled.
test "consecutive readings fill the bins evenly" (
  seed: Int,
  millionths: Millionths,
  max_bins: FewBins,
) {
  settings = Settings { millionths, max_bins, max_strays: 0 }
  var rng = random.new(seed), shown = settings.empty()
  first = rng.between(-most_steps, most_steps - 200) >> rng.below(50)
  for steps in first..=first + rng.below(200) { shown.add(settings.reading(steps)) }
  counts = shown.bins().map(bin => bin.count)
  size = Int((shown.width() / settings.reading(1)).round())
  for at, count in counts {
    expect if 0 < at < counts.size - 1 { count == size } else { 0 < count <= size }
  }
}
