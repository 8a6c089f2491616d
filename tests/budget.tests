// Changing the bin budget, as a user sees it.

import histogram { Bin, BinCount, Histogram, Problem, Readings }
import ./helpers { at_full_count, counts, edges, holding, shown }

test "64 bins of tenths can be cut down for a narrow panel" {
  var histogram = holding(List.filled_by(80, at => F64(180 + at) / 10.0), Histogram.with_step(0.1))
  expect histogram.max_bins() == 64
  histogram.set_max_bins(12)
  expect histogram.max_bins() == 12 and histogram.count == 80 and histogram.width() == 0.8
  expect histogram.step() == 0.1 and histogram.strays().is_empty()
  expect counts(histogram) == [4, 8, 8, 8, 8, 8, 8, 8, 8, 8, 4]
  expect histogram.bins()[0] == Bin { low: 17.55, high: 18.35, count: 4 }
  expect histogram.bins()[10] == Bin { low: 25.55, high: 26.35, count: 4 }
  fullest = Bin { low: 18.35, high: 19.15, count: 8 }
  expect histogram.fullest_bins() == [fullest]
  expect histogram.readings_in(fullest) == Readings { lowest: 18.4, highest: 19.1 }
}

test "neighbors combine each time that the budget gets too small for them" {
  var histogram = holding([0.0, 1.0, 1.0, 2.0, 5.0, 7.0], Histogram.new(8, 0, 1.0))
  histogram.set_max_bins(4)
  expect histogram.width() == 2.0
  expect edges(histogram) == [0.0, 2.0, 4.0, 6.0, 8.0] and counts(histogram) == [3, 1, 1, 1]
  histogram.set_max_bins(2)
  expect histogram.width() == 4.0
  expect edges(histogram) == [0.0, 4.0, 8.0] and counts(histogram) == [4, 2]
}

test "a smaller budget uses the side list before the bins widen" {
  var histogram = holding([10.0, 11.0, 11.0, 12.0, 17.0], Histogram.new(8, 1, 1.0))
  expect histogram.bins().size == 8 and histogram.strays().is_empty()
  histogram.set_max_bins(4)
  expect histogram.width() == 1.0 and histogram.strays() == [17.0]
  expect edges(histogram) == [10.0, 11.0, 12.0, 13.0] and counts(histogram) == [1, 2, 1]
}

test "a larger budget takes a stray back into the bins, and leaves room for more" {
  var histogram = holding([20.0, 20.5, 21.0, 23.0], Histogram.with_step(0.5, 4, 1))
  expect histogram.strays() == [23.0]
  histogram.set_max_bins(8)
  expect histogram.width() == 0.5 and histogram.strays().is_empty()
  expect edges(histogram) == [19.75, 20.25, 20.75, 21.25, 21.75, 22.25, 22.75, 23.25]
  expect counts(histogram) == [1, 1, 1, 0, 0, 0, 1]
  for value in [23.5, 99.0] { histogram.add(value) }
  expect histogram.width() == 0.5 and histogram.strays() == [99.0]
  expect histogram.bins()[7..] == [Bin { low: 23.25, high: 23.75, count: 1 }]
}

test "bins that have widened spread further under a larger budget" {
  var histogram = holding([0.0, 7.0], Histogram.with_step(1.0, 4, 0))
  expect histogram.width() == 2.0
  histogram.set_max_bins(5)
  histogram.add(9.0)
  expect histogram.width() == 2.0
  expect edges(histogram) == [-0.5, 1.5, 3.5, 5.5, 7.5, 9.5]
    and counts(histogram) == [1, 0, 0, 1, 1]
}

test "histograms that had different budgets merge once they have the same one" {
  var changed = holding([0.0, 1.0, 6.0], Histogram.with_step(1.0, 8, 0))
  other = holding([2.0, 3.0], Histogram.with_step(1.0, 4, 0))
  expect changed.merge(other) fails :different_settings
  changed.set_max_bins(4)
  (first, second) = each((changed, other), (other, changed))
  var merged = copy first
  merged.merge(second)
  expect merged.count == 5 and merged.width() == 2.0
  expect edges(merged) == [-0.5, 1.5, 3.5, 5.5, 7.5] and counts(merged) == [2, 2, 0, 1]
  expect merged.merge(Histogram.with_step(1.0, 8, 0)) fails :different_settings
}

test "an empty histogram's budget can change, and giving the present one changes nothing" {
  var histogram = Histogram.new(64, 0, 1.0)
  histogram.set_max_bins(2)
  expect histogram.width() == 1.0 and histogram.bins().is_empty()
  for value in [0.0, 1.0, 2.0] { histogram.add(value) }
  expect edges(histogram) == [0.0, 2.0, 4.0] and counts(histogram) == [2, 1]
  before = shown(histogram)
  histogram.set_max_bins(2)
  expect shown(histogram) == before
}

test "a value that a smaller budget makes a stray is reported as it was given" {
  var histogram = holding([1.0, 1.1, 1.1, 1.73], Histogram.with_step(0.1, 8, 1))
  histogram.set_max_bins(2)
  expect histogram.width() == 0.1 and histogram.strays() == [1.73]
}

test "a long list of strays joins the bins and leaves again, as the budget changes" {
  values = List.filled_by(100, at => F64(at) + 0.125)
  var histogram = holding(values, Histogram.with_step(0.5, 4, 40))
  expect histogram.width() == 16.0 and counts(histogram) == [16, 16, 16, 16]
  expect edges(histogram) == [-0.25, 15.75, 31.75, 47.75, 63.75]
  expect histogram.strays() == values[64..]

  histogram.set_max_bins(7)
  expect histogram.width() == 16.0 and counts(histogram) == [16, 16, 16, 16, 16, 16, 4]
  expect histogram.strays().is_empty()
  expect histogram.set_max_bins(8) fails :already_widened

  histogram.set_max_bins(2)
  expect histogram.width() == 32.0 and counts(histogram) == [32, 32]
  expect histogram.strays() == values[64..]
}

test "a budget that would have kept the bins narrower is refused, and changes nothing" {
  var histogram =
    holding([0.0, 7.0], each(Histogram.with_step(1.0, 4, 0), Histogram.new(4, 0, 1.0)))
  before = shown(histogram)
  expect histogram.set_max_bins(each(8, 1 << 56)) fails :already_widened
  expect shown(histogram) == before
  histogram.set_max_bins(7)
  expect histogram.max_bins() == 7 and histogram.width() == 2.0
}

test "the side list counts toward whether the bins would have stayed narrower" {
  var histogram = holding([0.0, 0.0, 4.0, 4.0, 90.0], Histogram.new(4, 1, 1.0))
  expect histogram.width() == 2.0
  expect histogram.set_max_bins(5) fails :already_widened
}

test "a smaller budget can be undone only if it didn't widen the bins" {
  var histogram = holding([10.0, 11.0, 11.0, 12.0, 17.0], Histogram.new(8, 1, 1.0))
  before = shown(histogram)
  histogram.set_max_bins(3)
  histogram.set_max_bins(8)
  expect shown(histogram) == before
  histogram.set_max_bins(2)
  expect histogram.set_max_bins(8) fails :already_widened
}

test "the largest budget can become the smallest, with values across the whole range" {
  (empty, last) = each(
    (Histogram.new(1 << 56, 0), F64.max_value()),
    (Histogram.with_step(1_000_000.0, 1 << 56, 0), 1e21),
  )
  var histogram = holding([last, -last, 0.0], empty)
  histogram.set_max_bins(2)
  expect counts(histogram) == [1, 2]
}

test "the budget can change when the count is full" {
  var histogram = at_full_count(0.0, 3.0, Histogram.new(4, 0, 1.0))
  histogram.set_max_bins(2)
  expect histogram.count == Int.max_value() and counts(histogram) == [1 << 62, (1 << 62) - 1]
}

test "a budget from outside can be checked" {
  var histogram = Histogram.new()
  given = each(2, 1 << 56)
  histogram.set_max_bins(BinCount.of(given) else panic("not a budget"))
  expect histogram.max_bins() == given
}

expect BinCount.of(each(-1, 0, 1, (1 << 56) + 1)) is none

expect "{Problem.already_widened}".contains("raise max_bins")
