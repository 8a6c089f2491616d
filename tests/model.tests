// Checks a histogram against the spec's words, using a plain list of its values and big integers.

import big { Integer }
import histogram { Bin, BinCount, Histogram }
import random
import ./helpers { holding }
import ./mixing { Model, expect_change, expect_merges, expect_merges_and_changes }

type FewBins = Int where 2 <= it <= 9
type FewStrays = Int where 0 <= it <= 4
type Exponent = Int where -1074 <= it <= 1023

data Settings { max_bins: BinCount, max_strays: Size, start_exponent: Exponent }

// Budgets that a short stream can outgrow.
data SmallBudget { max_bins: FewBins, max_strays: FewStrays }

fn SmallBudget.starting_at(self, start_exponent: Exponent) -> Settings {
  Settings { max_bins: @max_bins, max_strays: @max_strays, start_exponent }
}

Settings is Model {
  fn empty(self) -> Histogram {
    Histogram.new(@max_bins, @max_strays, F64(1).ldexp(@start_exponent))
  }

  fn bin_budget(self) -> BinCount { @max_bins }

  fn with_bin_budget(self, max_bins: BinCount) -> Settings { Settings { ..self, max_bins } }

  fn would_be_narrower(self, shown: Histogram, values: [F64], max_bins: BinCount) -> Bool {
    narrower = exponent_of(shown) - 1
    narrower >= @start_exponent and fewest_left_out(values, narrower, max_bins) <= @max_strays
  }

  fn expect_right(self, shown: Histogram, values: [F64]) { expect_to_show(shown, values, self) }
}

// floor(value / 2^exponent), without any rounding.
fn bin_number(value: F64, exponent: Int) -> Integer {
  (fraction, value_exponent) = value.frexp()
  digits = Integer.from_float(fraction.ldexp(53)) else panic("not finite")
  shift = value_exponent - 53 - exponent
  if shift >= 0 { digits.shl(shift) } else { digits.shr(-shift) }
}

// For each value, how many are left out if the bins are 2^exponent wide and start with its bin.
fn left_out_from_each(values: [F64], exponent: Int, max_bins: Int) -> List<Int> {
  numbers = values.map(value => bin_number(value, exponent))
  numbers.map(first => {
    end = first.add_int(max_bins)
    numbers.count(number => number.compare(first) < 0 or number.compare(end) >= 0)
  })
}

fn fewest_left_out(values: [F64], exponent: Int, max_bins: Int) -> Int {
  left_out_from_each(values, exponent, max_bins).min() else 0
}

fn exponent_of(shown: Histogram) -> Int {
  if shown.width().is_finite() { shown.width().frexp().1 - 1 } else { 1024 }
}

fn expect_to_show(shown: Histogram, values: [F64], settings: Settings) {
  bins = shown.bins()
  strays = shown.strays()
  exponent = exponent_of(shown)

  // Nothing is lost, and the budgets are kept.
  expect shown.count == values.size and shown.max_bins() == settings.max_bins
  expect bins.sum(bin => bin.count) + strays.size == values.size
  expect bins.size <= settings.max_bins and strays.size <= settings.max_strays

  // The bins couldn't be narrower, and couldn't hold more.
  expect exponent >= settings.start_exponent
  if exponent > settings.start_exponent {
    expect fewest_left_out(values, exponent - 1, settings.max_bins) > settings.max_strays
  }

  left_out = left_out_from_each(values, exponent, settings.max_bins)
  expect strays.size == (left_out.min() else 0)
  for limit in [3, bins.size / 2, bins.size + 1] { expect_fullest(shown, limit) }
  if values.is_empty() { return }

  // The counts and the strays are exact, by the edges that are shown.
  (first, last) = (bins[0], bins[bins.size - 1])
  expect first.count > 0 and last.count > 0
  expect every_edge_is_shared(shown)
  expect strays == values.filter(value => not first.low <= value < last.high).sorted()
  for bin in bins {
    expect bin.count == values.count(value => bin.low <= value < bin.high)
  }

  // No lower place for the bins would hold as many.
  for at, value in values {
    if value < first.low { expect left_out[at] > strays.size }
  }

  // The counts are also exact by the grid, so the bins are of equal width.
  least = values.filter(value => value >= first.low).min() else panic("the first bin is empty")
  numbers = values.map(value => bin_number(value, exponent))
  for at, bin in bins {
    wanted = bin_number(least, exponent).add_int(at)
    expect bin.count == numbers.count(number => number == wanted)
  }
}

// Takes out the first of the fullest bins, again and again.
fn expect_fullest(shown: Histogram, limit: Size) {
  var left = shown.bins(), wanted = List<Bin>()
  while wanted.size < limit and left.any(bin => bin.count > 0) {
    at = left.find_where(bin => left.all(other => other.count <= bin.count)) else panic("no bins")
    wanted.push(left.remove(at))
  }

  expect shown.fullest_bins(limit) == wanted
}

fn every_edge_is_shared(shown: Histogram) -> Bool {
  bins = shown.bins()
  (bins.size - 1).all_below(at => bins[at].high == bins[at + 1].low)
}

fn expect_each_step(values: [F64], settings: Settings) {
  var shown = settings.empty()
  for at, value in values {
    shown.add(value)
    expect_to_show(shown, values[..at + 1], settings)
  }
}

fn any_finite(edit rng: random.Rng) -> F64 {
  loop {
    value = F64.from_bits(rng.next())
    if value.is_finite() { return value }
  }
}

// Generated floats seldom land near each other. These crowd around a few centers, some of them only
// a few F64s apart, and the centers include the places where F64's spacing changes.
fn crowded_values(edit rng: random.Rng) -> List<F64> {
  power = F64(1).ldexp(rng.between(-1074, 1023))
  centers =
    rng.sample([0.0, power, -power, F64.max_value(), F64.min_value(), any_finite(edit rng)], 2)
  spread = 1 << rng.below(53)
  var values = List<F64>()
  for _ in 0..rng.below(20) {
    center = centers[Int(rng.chance(0.15))].ordered_bits()
    near = F64.from_ordered_bits(u64(i128(center) + rng.below(2 * spread + 1) - spread))
    value = if rng.chance(0.1) { any_finite(edit rng) } else { near }
    if value.is_finite() { values.push(value) }
  }

  values
}

type Few<T: Owned> = List<T> where it.size <= 20

test "it's right after each of any floats" (
  values: Few<F64>,
  budget: SmallBudget,
  start: Exponent,
) {
  expect_each_step(values.filter(value => value.is_finite()), budget.starting_at(start))
}

test "it's right after each of some everyday values" (quarters: Few<i8>, budget: SmallBudget) {
  values = quarters.map(count => F64(count) / 4.0)
  expect_each_step(values, budget.starting_at(each(-1074, -2, 1)))
}

test "it's right after each of some crowded values" (
  seed: Int,
  budget: SmallBudget,
  start: Exponent,
) {
  var rng = random.new(seed)
  values = crowded_values(edit rng)
  expect_each_step(values, budget.starting_at(each(-1074, start)))
}

test "it's right for every short stream of a few values" {
  choices = [-9.0, -1.0, 0.0, 1.0, 2.0, 30.0]
  for max_bins in 2..=3 {
    for max_strays in 0..=2 {
      settings = Settings { max_bins, max_strays, start_exponent: 0 }
      for stream in 0..choices.size.pow(4) {
        values = List.filled_by(4, at => choices[stream / choices.size.pow(at) % choices.size])
        expect_each_step(values, settings)
      }
    }
  }
}

test "it's right after any mix of adds and merges" (
  seed: Int,
  quarters: Few<i8>,
  budget: SmallBudget,
) {
  var rng = random.new(seed)
  values = each(crowded_values(edit rng), quarters.map(count => F64(count) / 4.0))
  expect_merges(values, budget.starting_at(each(-1074, 0)), edit rng)
}

test "it's right after any mix of adds, merges and changes of budget" (
  seed: Int,
  quarters: Few<i8>,
  budget: SmallBudget,
) {
  var rng = random.new(seed)
  values = each(crowded_values(edit rng), quarters.map(count => F64(count) / 4.0))
  expect_merges_and_changes(values, budget.starting_at(each(-1074, 0)), edit rng)
}

test "every change between small budgets is right, for every short stream of a few values" {
  choices = [-9.0, -1.0, 0.0, 2.0, 3.0]
  (from, to, max_strays) = (each(2..=5), each(2..=5), each(0..=1))
  for stream in 0..choices.size.pow(3) {
    values = List.filled_by(3, at => choices[stream / choices.size.pow(at) % choices.size])
    var settings = Settings { max_bins: from, max_strays, start_exponent: 0 }
    var shown = holding(values, settings.empty())
    expect_change(edit shown, values, edit settings, to)
  }
}

test "neither order nor merging changes what's shown" (
  seed: Int,
  budget: SmallBudget,
  start: Exponent,
) {
  settings = budget.starting_at(start)
  var rng = random.new(seed)
  var values = crowded_values(edit rng)
  whole = holding(values, settings.empty())
  var halves = List.filled(2, settings.empty())
  rng.shuffle(edit values)
  for value in values { halves[rng.below(2)].add(value) }
  var merged = copy halves[0]
  merged.merge(halves[1])
  expect merged.width() == whole.width()
  expect merged.bins() == whole.bins() and merged.strays() == whole.strays()
}

// A few heaps of one size, so that several places for the bins often tie. In half of the streams,
// there are also enough scattered values to fill most of the bins.
fn heaped_values(settings: Settings, edit rng: random.Rng) -> List<F64> {
  heap_size = rng.between(1, settings.max_strays + 1)
  var values = List<F64>()
  for _ in 0..rng.between(2, 4) {
    start = rng.between(-3, 3) * settings.max_bins
    spread = rng.between(1, settings.max_bins)
    for _ in 0..heap_size { values.push(F64(start + rng.below(spread))) }
  }

  if rng.chance(0.5) {
    for _ in 0..settings.max_bins { values.push(F64(rng.below(settings.max_bins))) }
  }

  rng.shuffle(edit values)
  values
}

test "it's right with the default budgets and larger ones, whole or merged" (seed: Int) {
  var rng = random.new(seed)
  (max_bins, max_strays) = each((64, 8), (rng.between(2, 130), rng.between(5, 24)))
  settings = Settings { max_bins, max_strays, start_exponent: 0 }
  values = heaped_values(settings, edit rng)
  whole = holding(values, settings.empty())
  var halves = List.filled(2, settings.empty())
  for value in values { halves[rng.below(2)].add(value) }
  var merged = copy halves[0]
  merged.merge(halves[1])
  expect_to_show(whole, values, settings)
  expect merged.width() == whole.width()
  expect merged.bins() == whole.bins() and merged.strays() == whole.strays()
}

// Values of many scales keep the bins widening while the side list is full.
test "it's right with a long side list, whole, merged or resized" (seed: Int) {
  var rng = random.new(seed)
  var settings = Settings {
    max_bins: rng.between(2, 20),
    max_strays: rng.between(17, 50),
    start_exponent: -40,
  }

  scales = rng.between(1, 40)
  var values = List.filled_by(rng.between(60, 110), _ => rng.normal().ldexp(rng.below(scales)))
  if rng.chance(0.5) { values.sort_by(value => value.abs()) }
  split = rng.below(values.size + 1)
  var first = holding(values[..split], settings.empty())
  expect_to_show(first, values[..split], settings)

  if rng.chance(0.5) {
    first.merge(holding(values[split..], settings.empty()))
  } else {
    for value in values[split..] { first.add(value) }
  }

  expect_to_show(first, values, settings)
  expect_change(edit first, values, edit settings, rng.between(2, 20))
}

test "a long stream with early and late outliers keeps exact, narrow bins" {
  var rng = random.new(7)
  var values = List.filled_by(200_000, at => F64(at) / 1000.0 - 50.0 + rng.float())
  values[0] = 1e300
  values[90_000] = -4e9
  values[199_999] = 7e5
  var shown = Histogram.new(), wanted = Map<u64, Int>()
  for value in values {
    shown.add(value)
    wanted.increment(((value / 4.0).floor() * 4.0).bits())
  }

  expect shown.width() == 4.0 and shown.strays() == [-4e9, 7e5, 1e300]
  expect shown.bins().sum(bin => bin.count) == values.size - 3
  for bin in shown.bins() { expect wanted.get(bin.low.bits()) == bin.count }
}
