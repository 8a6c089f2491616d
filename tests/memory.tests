// Checks the bytes that a histogram takes. The proofs only count the entries in its tally and its
// ends, so they'd miss a new field that grew.

import histogram { BinCount, Histogram, Step }
import random
import sim

type Stream = scattered | rising | falling | ever_wider

fn Stream.value(self, at: Int, edit rng: random.Rng) -> F64 {
  match self {
    :scattered => rng.normal()
    :rising => F64(at)
    :falling => -F64(at)
    :ever_wider => rng.normal().ldexp(at / 50 - 1000)
  }
}

// The default budgets allow 72 counts and 18 values, which is 1,296 bytes before any spare room.
const most_bytes = 8192

// A copy has to allocate all that the histogram holds.
fn bytes_held(histogram: Histogram) -> Int {
  var copies = List<Histogram>()
  copies.reserve(1)
  sim.bytes_allocated(() => copies.push(copy histogram))
}

test "a histogram stays small through a long stream" {
  stream = each(Stream.all)
  var rng = random.new(1), histogram = Histogram.new()
  for at in 0..100_000 {
    histogram.add(stream.value(at, edit rng))
    if at % 1000 == 0 { expect 0 < bytes_held(histogram) <= most_bytes }
  }
}

// A step adds the numbers of the 18 values' readings.
test "a histogram with a step stays small through a long stream and many merges" {
  stream = each(Stream.scattered, :rising, :falling)
  var rng = random.new(3), total = Histogram.with_step(0.001)
  for batch in 0..1000 {
    var part = Histogram.with_step(0.001)
    for at in batch * 100..(batch + 1) * 100 {
      value = stream.value(at, edit rng)
      if at % 2 == 0 { part.add(value) } else { total.add(value) }
    }

    total.merge(part)
    expect 0 < bytes_held(total) <= most_bytes
  }

  expect total.count == 100_000
}

test "a histogram stays small through many merges" {
  stream = each(Stream.all)
  var rng = random.new(2), total = Histogram.new()
  for batch in 0..1000 {
    var part = Histogram.new()
    for at in batch * 20..(batch + 1) * 20 { part.add(stream.value(at, edit rng)) }
    total.merge(part)
    expect 0 < bytes_held(total) <= most_bytes
  }
}

test "a long side list takes memory by its budget, and not by the number of values" {
  stream = each(Stream.all)
  var rng = random.new(4), histogram = Histogram.new(max_strays: 200)
  for at in 0..50_000 {
    histogram.add(stream.value(at, edit rng))

    // That allows 464 counts and 402 values, which is 10,640 bytes before any spare room.
    if at % 500 == 0 { expect 0 < bytes_held(histogram) <= 4 * most_bytes }
  }
}

test "a histogram whose large budget is cut to the default becomes as small as a default one" {
  var histogram = each(Histogram.new(100_000, 8, 1.0), Histogram.with_step(1.0, 100_000))
  for at in 0..100_000 { histogram.add(F64(at)) }
  expect bytes_held(histogram) > most_bytes
  histogram.set_max_bins(64)
  expect 0 < bytes_held(histogram) <= most_bytes
}

test "adding values that the bins already hold allocates nothing" {
  var histogram = each(Histogram.new(), Histogram.with_step(0.1))
  for at in 0..1000 { histogram.add(F64(at)) }
  expect sim.bytes_allocated(() => for at in 0..100_000 { histogram.add(F64(at % 1000)) }) == 0
}

test "the fullest of two far-apart bins is found without listing the empty ones between them" {
  var histogram = Histogram.new(max_bins: 1_000_000, max_strays: 0)
  for value in [1.0, 2.0, 2.0] { histogram.add(value) }
  expect histogram.fullest_bins().map(bin => (bin.low, bin.count)) == [(2.0, 2)]
  expect sim.bytes_allocated(() => { _ = histogram.fullest_bins() }) <= most_bytes
}

// Room for a few copies of each value and its bin, as the lists that hold them grow.
fn bytes_allowed(items: Int) -> Int { 1024 * (items + 1) }

// Makes every call but `bins`, whose answer may itself be as large as the budget.
fn use_histogram(values: [F64], step: Step?, max_bins: BinCount, max_strays: Size) {
  var histogram = if step is some(given) {
    Histogram.with_step(given, max_bins, max_strays)
  } else {
    Histogram.new(max_bins, max_strays)
  }

  for value in values { histogram.add(value) }
  histogram.merge(histogram)
  _ = histogram.width()
  _ = histogram.strays()
  for bin in histogram.fullest_bins(1 << 56) { _ = histogram.readings_in(bin) }
  histogram.set_max_bins(max(histogram.max_bins() / 2, 2))
  histogram.set_max_bins(max_bins) catch :already_widened {}
}

// The budgets go up in small steps, so that a call that grows with them fails this test long before
// it can fill the machine. One that only walked the empty bins would run out of time.
test "the values decide what the calls cost, however large the budgets are" (drawn: List<F64>) {
  (step, limit) = each<(Step?, F64)>((none, F64.max_value()), (Step.of(0.001), 1e12))
  values = drawn.filter(value => value.abs() <= limit)
  for doublings in 1..=56 {
    budget = 1 << doublings
    for max_strays in [0, 2, budget] {
      used = sim.bytes_allocated(() => use_histogram(values, step, budget, max_strays))
      expect used <= bytes_allowed(values.size)
    }
  }
}
