import ./tests/helpers { at_full_count, counts, edges, holding, shown }

const largest = F64.max_value()

test "a new histogram shows nothing" {
  histogram = Histogram.new(start_width: 0.5)
  expect histogram.count == 0 and histogram.width() == 0.5
  expect histogram.bins().is_empty() and histogram.strays().is_empty()
}

test "by default there are up to 64 bins" {
  var histogram = Histogram.new(max_strays: 0, start_width: 1.0)
  for value in 0..64 { histogram.add(F64(value)) }
  expect histogram.width() == 1.0 and histogram.bins().size == 64
  histogram.add(64.0)
  expect histogram.width() == 2.0
}

test "by default there are up to 8 strays" {
  var histogram = Histogram.new(max_bins: 2, start_width: 1.0)
  for _ in 0..20 { histogram.add(0.0) }
  for _ in 0..8 { histogram.add(100.0) }
  expect histogram.width() == 1.0 and histogram.strays().size == 8
  histogram.add(100.0)
  expect histogram.width() == 64.0 and histogram.strays().is_empty()
}

test "by default the bins start at the narrowest width there is" {
  expect Histogram.new().width() == 5e-324
  expect narrowest_width > 0.0 and narrowest_width / 2.0 == 0.0
}

test "a bin includes its low edge and not its high one" {
  expect holding([-1.0, -0.5, 1.0], Histogram.new(4, 0, 1.0)).bins() == [
    Bin { low: -1.0, high: 0.0, count: 2 },
    Bin { low: 0.0, high: 1.0, count: 0 },
    Bin { low: 1.0, high: 2.0, count: 1 },
  ]
}

test "neighbors combine when the values outgrow the budget" {
  var histogram = holding([0.0, 1.0, 1.5, 3.9], Histogram.new(4, 0, 1.0))
  expect histogram.width() == 1.0 and counts(histogram) == [1, 2, 0, 1]
  histogram.add(4.0)
  expect histogram.width() == 2.0 and counts(histogram) == [3, 1, 1]
}

test "a wild value is a stray whenever it arrives" {
  var values: List<F64> = [10.5, 11.0, 11.5, 13.5]
  wild = each(9000.0, -9000.0, largest, -largest)
  values.insert(each(0..=4), wild)
  histogram = holding(values, Histogram.new(4, 1, narrowest_width))
  expect histogram.width() == 1.0 and counts(histogram) == [1, 2, 0, 1]
  expect histogram.strays() == [wild]
}

test "the bins move, and don't widen, when the crowd turns out to be elsewhere" {
  histogram = holding([1.0, 2.0, 500.0, 501.0, 501.0], Histogram.new(4, 2, 1.0))
  expect histogram.width() == 1.0 and counts(histogram) == [1, 2]
  expect histogram.strays() == [1.0, 2.0]
}

test "of two equal heaps, the bins go to the lower, however large the heaps are" {
  size = each(1..=12)
  (low, high) = (List.filled(size, 0.0), List.filled(size, 500.0))
  expect holding(each(low + high, high + low), Histogram.new(64, size, 1.0)).strays() == high
}

test "strays join the bins that widen to reach them" {
  var histogram = holding([0.0, 1.0, 2.0, 6.0, 900.0], Histogram.new(4, 2, 1.0))
  expect histogram.width() == 1.0 and histogram.strays() == [6.0, 900.0]
  histogram.add(7.0)
  expect histogram.width() == 2.0 and counts(histogram) == [2, 1, 0, 2]
  expect histogram.strays() == [900.0]
}

test "each repeat of a stray takes a place in the side list" {
  var histogram = holding([0.0, 0.0, 0.0, 9.0, 9.0], Histogram.new(2, 2, 1.0))
  expect histogram.strays() == [9.0, 9.0]
  histogram.add(9.0)
  expect histogram.width() == 8.0 and counts(histogram) == [3, 3]
}

test "a stray that was given as -0.0 is reported as 0.0" {
  empty = each(Histogram.new(2, 1, 1.0), Histogram.with_step(1.0, 2, 1))
  histogram = holding([100.0, 100.0, 101.0, -0.0], empty)
  expect counts(histogram) == [2, 1]
  expect histogram.strays().map(stray => stray.bits()) == [0]
}

test "a short stream uses up the side list before the bins widen at all" {
  var histogram = holding(List.filled_by(9, at => F64(1 + at)), Histogram.new())
  expect histogram.width() == 5e-324
  expect histogram.bins().map(bin => (bin.low, bin.count)) == [(1.0, 1)]
  expect histogram.strays() == [2.0, 3.0, 4.0, 5.0, 6.0, 7.0, 8.0, 9.0]

  histogram.add(10.0)
  expect histogram.width() == 0.03125 and counts(histogram) == [1] + List.filled(31, 0) + [1]
  expect edges(histogram).first() == 1.0 and edges(histogram).last() == 2.03125
  expect histogram.strays() == [3.0, 4.0, 5.0, 6.0, 7.0, 8.0, 9.0, 10.0]
}

test "a tally that lags behind the bins shows the same as one that doesn't" {
  empty = each(Histogram.new(4, 40, 1.0), Histogram.with_step(1.0, 4, 40))
  var histogram = copy empty, times_behind = 0, times_caught_up = 0
  for value in 0..300 {
    histogram.add(F64(value))
    if histogram.tally.is_behind() {
      times_behind += 1
    } else if histogram.tally.level > empty.tally.level {
      times_caught_up += 1
    }

    // A merge always widens the tally.
    var merged = copy empty
    merged.merge(histogram)
    expect not merged.tally.is_behind()
    expect shown(histogram) == shown(merged)
  }

  expect times_behind > 0 and times_caught_up > 0
}

test "the fullest bins come first, and ties go to the lower" {
  histogram = holding([5.0, 5.0, 3.0, 3.0, 3.0, 1.0, 1.0, 0.0], Histogram.new(8, 0, 1.0))
  expect histogram.fullest_bins() == [Bin { low: 3.0, high: 4.0, count: 3 }]
  expect histogram.fullest_bins(3).map(bin => bin.low) == [3.0, 1.0, 5.0]
  expect histogram.fullest_bins(0).is_empty()
}

test "as many of the fullest bins are returned as were asked for" {
  histogram = holding(List.filled_by(150, at => F64(at % 100)), Histogram.new(100, 0, 1.0))
  limit = each(4, 64, 100, 101)
  expect histogram.fullest_bins(limit) == histogram.bins().first_items(limit)
}

test "neither an empty bin nor a heap of strays is among the fullest" {
  histogram = holding([0.0, 1.0, 3.0, 70.0, 70.0], Histogram.new(4, 2, 1.0))
  expect histogram.fullest_bins(9).map(bin => bin.low) == [0.0, 1.0, 3.0]
  expect Histogram.new().fullest_bins().is_empty()
}

// The values are neighboring F64s, so code that did list the 2^55 empty bins would ask for them all
// at once and be refused, and wouldn't slowly fill the machine.
test "the fullest bins are found even if there are too many empty ones to list" {
  next = 1.0 + F64.epsilon()
  histogram = holding([next, 1.0, -1e300, next], Histogram.new(1 << 56, 1, narrowest_width))
  expect histogram.width() == F64.epsilon().ldexp(-55)
  expect histogram.fullest_bins(9).map(bin => (bin.low, bin.count)) == [(next, 2), (1.0, 1)]
}

test "histograms of different widths merge, either way round" {
  narrow = holding([0.0, 1.0, 2.0, 3.0, -700.0], Histogram.new(4, 1, 1.0))
  wide = holding([0.0, 5.0, 9.0, 14.0, 15.0], Histogram.new(4, 1, 1.0))
  expect narrow.width() == 1.0 and wide.width() == 4.0
  (first, second) = each((narrow, wide), (wide, narrow))
  var merged = copy first
  merged.merge(second)
  expect merged.count == 10 and merged.width() == 4.0 and counts(merged) == [5, 1, 1, 2]
  expect merged.strays() == [-700.0]
}

test "a merge widens past both histograms if their values need it" {
  var merged = holding([0.0, 1.0], Histogram.new(4, 1, 1.0))
  merged.merge(holding([30.0, 31.0], Histogram.new(4, 1, 1.0)))
  expect merged.width() == 8.0 and counts(merged) == [2, 0, 0, 2]
}

test "a small histogram's binned values can become strays in a merge" {
  var merged = holding([500.0, 501.5], Histogram.new(4, 2, 1.0))
  merged.merge(holding([1.0, 2.0, 2.0], Histogram.new(4, 2, 1.0)))
  expect merged.width() == 1.0 and merged.strays() == [500.0, 501.5]
}

test "a merge with an empty histogram changes nothing, either way round" {
  empty = Histogram.new(4, 1, 1.0)
  histogram = holding([0.0, 1.0, 2.0, 100.0], empty)
  expect counts(histogram) == [1, 1, 1] and histogram.strays() == [100.0]
  (first, second) = each((histogram, empty), (empty, histogram))
  var merged = copy first
  merged.merge(second)
  expect shown(merged) == shown(histogram)
}

test "a merge with itself repeats each stray, which can widen the bins" {
  var histogram = holding([0.0, 1.0, 2.0, 100.0], Histogram.new(4, 1, 1.0))
  histogram.merge(histogram)
  expect histogram.count == 8 and histogram.width() == 32.0
  expect counts(histogram) == [6, 0, 0, 2] and histogram.strays().is_empty()
}

test "a merge with different settings is refused, and changes nothing" {
  var histogram = holding([1.0], Histogram.new(4, 1, 1.0))
  before = shown(histogram)
  other = each(Histogram.new(5, 1, 1.0), Histogram.new(4, 2, 1.0), Histogram.new(4, 1, 2.0))
  expect histogram.merge(holding([2.0], other)) fails :different_settings
  expect shown(histogram) == before
}

test "a count that would overflow is refused, and changes nothing" {
  var histogram = at_full_count(1.0, 1.0, Histogram.new(4, 1, 1.0))
  expect counts(histogram) == [Int.max_value()]
  before = shown(histogram)
  expect histogram.add(90.0) fails :too_many_values
  expect histogram.merge(holding([90.0], Histogram.new(4, 1, 1.0))) fails :too_many_values
  expect shown(histogram) == before
}

test "two bins can hold the whole range of F64" {
  histogram = holding([largest, -largest], Histogram.new(2, 0, 1.0))
  expect histogram.width() == F64.infinity()
  expect histogram.bins() == [
    Bin { low: -F64.infinity(), high: 0.0, count: 1 },
    Bin { low: 0.0, high: F64.infinity(), count: 1 },
  ]
}

test "a bin that no F64 can fall in is listed with equal edges" {
  start = F64(1 << 53)
  expect holding([start, start + 2.0], Histogram.new(4, 0, 1.0)).bins() == [
    Bin { low: start, high: start + 2.0, count: 1 },
    Bin { low: start + 2.0, high: start + 2.0, count: 0 },
    Bin { low: start + 2.0, high: start + 4.0, count: 1 },
  ]
}

test "a value that isn't finite is refused, and changes nothing" {
  var histogram = holding([1.0, 50.0], Histogram.new(4, 1, 1.0))
  before = shown(histogram)
  expect histogram.add(each(F64.nan(), F64.infinity(), -F64.infinity())) fails :not_finite
  expect shown(histogram) == before
}

test "the largest budgets cost nothing until they're used" {
  expect counts(holding([1.0, 3.0], Histogram.new(1 << 56, 1 << 56, 1.0))) == [1, 0, 1]
}

expect Width.of(each(0.1, 3.0, 0.0, -2.0, F64.infinity(), F64.nan())) is none

expect "{Problem.not_finite}".contains("NaN")
expect "{Problem.too_many_values}".contains("2^63 - 1")
expect "{Problem.different_settings}".contains("max_bins, max_strays and start_width")
