// A histogram that has a reading step, as its user sees it.

import histogram { Bin, Histogram, Problem, Readings, Step }
import ./helpers { at_full_count, counts, edges, holding, shown }

fn labels(histogram: Histogram) -> List<(F64, F64)> {
  histogram.bins().map(bin => {
    readings = histogram.readings_in(bin) else panic("a bin has no label")
    (readings.lowest, readings.highest)
  })
}

test "evenly spread tenths show no false peaks, even if they were rounded to 32 bits" {
  tenths = List.filled_by(80, at => F64(180 + at) / 10.0)
  histogram = holding(each(tenths, tenths.map(value => F64(F32(value)))), Histogram.with_step(0.1))
  bins = histogram.bins()
  expect histogram.width() == 0.2 and counts(histogram) == List.filled(40, 2)
  expect histogram.strays().is_empty()
  expect bins[0] == Bin { low: 17.95, high: 18.15, count: 2 }
  expect bins[39] == Bin { low: 25.75, high: 25.95, count: 2 }
  expect histogram.fullest_bins() == [bins[0]]
  expect labels(histogram)[0] == (18.0, 18.1) and labels(histogram)[39] == (25.8, 25.9)
  expect histogram.readings_in(histogram.fullest_bins()[0])
    == Readings { lowest: 18.0, highest: 18.1 }
}

test "readings that are half a step off show false peaks, unless the offset is taken off" {
  readings = List.filled_by(20, at => F64(F32(F64(2 * at + 1) / 20.0)))
  expect counts(holding(readings, Histogram.with_step(0.1, 64, 0)))
    .starts_with([1, 1, 2, 1, 0, 2, 0])
  centered = readings.map(reading => reading - 0.05)
  expect counts(holding(centered, Histogram.with_step(0.1, 64, 0))) == List.filled(20, 1)
}

test "a fraction that can't be a step shows no false peaks once it's scaled to 1" {
  parts = each(128.0, 3.0)
  expect Step.of(1.0 / parts) is none
  readings = List.filled_by(200, at => F64(F32(F64(at) / parts)))
  scaled = readings.map(reading => reading * parts)
  expect counts(holding(scaled, Histogram.with_step(1.0, 64, 0))) == List.filled(50, 4)
}

test "a value that's slightly off counts with its reading, and one on an edge with the next" {
  histogram = holding([0.7, 0.7999999999999999, 0.8, 0.84, 0.85], Histogram.with_step(0.1, 4, 0))
  expect histogram.width() == 0.1
  expect edges(histogram) == [0.65, 0.75, 0.85, 0.95] and counts(histogram) == [1, 3, 1]
  expect labels(histogram) == [(0.7, 0.7), (0.8, 0.8), (0.9, 0.9)]
}

test "bins start at multiples of the width below zero too, and a stray isn't rounded" {
  histogram = holding([-0.03, -0.01, 0.0, 0.01, 0.02, 99.999], Histogram.with_step(0.01, 4, 1))
  expect histogram.width() == 0.02 and histogram.strays() == [99.999]
  expect edges(histogram) == [-0.045, -0.025, -0.005, 0.015, 0.035]
  expect counts(histogram) == [1, 1, 2, 1]
  expect labels(histogram)[0] == (-0.04, -0.03)
}

test "the width starts as the step, and repeats of one reading leave it so" {
  var histogram = Histogram.with_step(0.5)
  expect histogram.width() == 0.5 and histogram.bins().is_empty()
  for _ in 0..100 { histogram.add(21.5) }
  expect histogram.width() == 0.5
  expect histogram.bins() == [Bin { low: 21.25, high: 21.75, count: 100 }]
}

test "a step can be a whole number" {
  histogram = holding([0.0, 15.0, 30.0, 45.0, 60.0], Histogram.with_step(15.0, 4, 0))
  expect histogram.width() == 30.0 and histogram.step() == 15.0
  expect edges(histogram) == [-7.5, 22.5, 52.5, 82.5] and counts(histogram) == [2, 2, 1]
}

test "with a step too, there are up to 64 bins and 8 strays by default" {
  var histogram = Histogram.with_step(1.0)
  for value in 0..72 { histogram.add(F64(value)) }
  expect histogram.width() == 1.0 and histogram.bins().size == 64 and histogram.strays().size == 8
  histogram.add(72.0)
  expect histogram.width() == 2.0
}

test "strays that count with one reading are each reported as they were given" {
  histogram = holding([9.04, 1.0, 8.96, 1.0, 1.0, 9.0, 1.0], Histogram.with_step(0.1, 4, 3))
  expect histogram.strays() == [8.96, 9.0, 9.04]
}

test "an error code widens the bins once its repeats overflow the side list" {
  tenths = List.filled_by(80, at => F64(180 + at) / 10.0)
  error_codes = List.filled(8, -9999.0)
  var histogram = holding(tenths + error_codes, Histogram.with_step(0.1))
  expect counts(histogram) == List.filled(40, 2) and histogram.strays() == error_codes

  histogram.add(-9999.0)
  expect histogram.width() == 204.8 and histogram.bins().size == 50
  expect histogram.strays().is_empty()
  expect histogram.fullest_bins(2) == [
    Bin { low: -0.05, high: 204.75, count: 80 },
    Bin { low: -10035.25, high: -9830.45, count: 9 },
  ]
}

test "histograms with one step merge, whatever widths they've reached" {
  narrow = holding([1.0, 1.1, 1.2, 2.04], Histogram.with_step(0.1, 4, 1))
  wide = holding([1.0, 1.5, 2.0, 2.3, 50.0], Histogram.with_step(0.1, 4, 1))
  expect narrow.width() == 0.1 and narrow.strays() == [2.04] and wide.width() == 0.4
  (first, second) = each((narrow, wide), (wide, narrow))
  var merged = copy first
  merged.merge(second)
  expect merged.count == 9 and merged.width() == 0.4 and merged.strays() == [50.0]
  expect edges(merged) == [0.75, 1.15, 1.55, 1.95, 2.35] and counts(merged) == [3, 2, 0, 3]
  expect labels(merged)[2] == (1.6, 1.9)
}

test "a merge with another step or budget, or with no step, is refused and changes nothing" {
  tenths = holding([1.0], Histogram.with_step(0.1))
  (a, b) = each(
    (tenths, holding([2.0], Histogram.with_step(0.2))),
    (tenths, holding([2.0], Histogram.with_step(0.1, max_bins: 63))),
    (tenths, holding([2.0], Histogram.with_step(0.1, max_strays: 7))),
    (Histogram.with_step(1.0), Histogram.new(start_width: 1.0)),
    (Histogram.with_step(1.0), Histogram.new()),
  )
  (first, second) = each((a, b), (b, a))
  var merged = copy first
  expect merged.merge(second) fails :different_settings
  expect shown(merged) == shown(first)
}

test "a value more than 10^15 steps from zero is refused, and changes nothing" {
  var histogram = holding([20.0, 20.0, 100_000_000_000_000.0], Histogram.with_step(0.1))
  expect histogram.add(each(100_000_000_000_001.0, -9.9e37)) fails :out_of_range
  expect histogram.add(each(F64.infinity(), F64.nan())) fails :not_finite
  expect histogram.count == 3 and histogram.strays() == [100_000_000_000_000.0]
  expect histogram.bins() == [Bin { low: 19.95, high: 20.05, count: 2 }]
}

// No F64 holds this reading, and typing it gives 999,999,999,999,000,051,712.
test "the number that typing 10^15 steps gives is in range, and the next one isn't" {
  last: F64 = each(999_999.999999e15, -999_999.999999e15)
  var histogram = holding([last], Histogram.with_step(999_999.999999))
  expect histogram.add(last.nextafter(2.0 * last)) fails :out_of_range
  expect histogram.count == 1
}

test "a full count is the last of the reasons to refuse a value" {
  var histogram = at_full_count(1.0, 1.0, Histogram.with_step(0.1))
  before = shown(histogram)
  expect histogram.add(F64.infinity()) fails :not_finite
  expect histogram.add(1e15) fails :out_of_range
  expect histogram.add(90.0) fails :too_many_values
  expect histogram.merge(holding([90.0], Histogram.with_step(0.1))) fails :too_many_values
  expect shown(histogram) == before
}

test "two bins can hold the whole range of the largest step" {
  histogram = holding([1e21, -1e21], Histogram.with_step(1_000_000.0, 2, 0))
  expect histogram.width() == 1_125_899_906_842_624e6
  expect edges(histogram) == [-1_125_899_906_842_624.5e6, -500_000.0, 1_125_899_906_842_623.5e6]
  expect labels(histogram) == [(-1_125_899_906_842_624e6, -1e6), (0.0, 1_125_899_906_842_623e6)]
}

test "a bin that was listed earlier keeps its label after the bins widen" {
  var histogram = holding([1.0, 1.1], Histogram.with_step(0.1, 2, 0))
  bin = histogram.bins()[1]
  histogram.add(7.0)
  expect histogram.readings_in(bin) == Readings { lowest: 1.1, highest: 1.1 }
}

test "there's no label without a step" {
  var histogram = Histogram.new(start_width: 1.0)
  histogram.add(3.0)
  expect histogram.readings_in(histogram.bins()[0]) is none
}

test "a made-up bin has no label if it covers no reading, or goes further than a bin can" {
  (low, high) = each(
    (1.01, 1.1),
    (2.0, 1.0),
    (0.0, 1e15),
    (-1e300, 0.0),
    (F64.nan(), 1.0),
    (1.0, F64.infinity()),
  )
  expect Histogram.with_step(0.1).readings_in(Bin { low, high, count: 0 }) is none
}

test "a step from outside can be checked, and a histogram says which it has" {
  given = each(0.000001, 0.0625, 0.254, 0.3, 15.0, 1_000_000.0)
  step = Step.of(given) else panic("not a step")
  expect Histogram.with_step(step).step() == given
}

expect Step.of(each(0.0, -0.1, 0.0000015, 1.0 / 3.0, 1_000_001.0, F64.nan(), F64.infinity()))
  is none

expect Histogram.new(start_width: 1.0).step() is none

expect "{Problem.out_of_range}".contains("10^15 steps")
expect "{Problem.different_settings}".contains("step")
