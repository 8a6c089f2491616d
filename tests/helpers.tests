// What the tests share, for filling a histogram and reading it as its user would.

import histogram { Bin, Histogram }

pub fn holding(values: [F64], take histogram: Histogram) -> Histogram {
  for value in values { histogram.add(value) }
  histogram
}

// Fills an empty histogram to the largest count, 2^63 - 1, which would take centuries by adding.
// Merging it with itself and adding one more takes a count of 2^n - 1 to 2^(n + 1) - 1, so 62
// rounds get there from 1. It then holds `first` 2^62 times, and the rest are `later`.
pub fn at_full_count(first: F64, later: F64, take histogram: Histogram) -> Histogram {
  histogram.add(first)
  for _ in 0..62 {
    histogram.merge(histogram)
    histogram.add(later)
  }

  histogram
}

pub fn counts(histogram: Histogram) -> List<Int> { histogram.bins().map(bin => bin.count) }

pub fn edges(histogram: Histogram) -> List<F64> {
  bins = histogram.bins()
  bins.map(bin => bin.low) + bins.last_items(1).map(bin => bin.high)
}

// All that a user can read. A call "changes nothing" if this is the same after it.
pub data View {
  max_bins: Int,
  step: F64?,
  count: Int,
  width: F64,
  bins: List<Bin>,
  fullest_bins: List<Bin>,
  strays: List<F64>,
}

pub fn shown(histogram: Histogram) -> View {
  View {
    max_bins: histogram.max_bins(),
    step: histogram.step(),
    count: histogram.count,
    width: histogram.width(),
    bins: histogram.bins(),
    fullest_bins: histogram.fullest_bins(histogram.max_bins()),
    strays: histogram.strays(),
  }
}
