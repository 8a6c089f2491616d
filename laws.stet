// Rules that hold however a histogram was built. This part is only here for its proofs.

part of histogram

// A histogram's values fit at no narrower width that it could have had.
internal proof fn no_narrower_width_fits(shown: Histogram, level: Level) {
  require shown.start_level <= level < shown.tally.level
  claim not fits(shown.values(), level, shown.ends.budget)

  ends.wider_bins_fit(shown.values(), level, shown.tally.level - 1, shown.ends.budget)
}

// The budgets limit what a histogram stores, however many values it has accepted.
internal proof fn storage_is_bounded(shown: Histogram) {
  spec budget = shown.ends.budget

  claim shown.tally.stored() <= budget.max_bins + budget.max_strays
  claim shown.ends.stored() <= 2 * (budget.max_strays + 1)

  if shown.ends.window_at(shown.tally.level) is some(window) {
    grid.same_order(window.first, window.last)
    tally.entries_are_few(shown.tally, number(window.first), number(window.last) + 1)
  } else {
    tally.entries_are_few(shown.tally, 0, 0)
  }
}

// Whether two histograms show the same thing, down to the bits of each F64.
spec fn show_alike(a: Histogram, b: Histogram) -> Bool {
  a.count == b.count
    and identical(a.width(), b.width())
    and identical(a.strays(), b.strays())
    and if a.bins() returns ours and b.bins() returns theirs { identical(ours, theirs) }
    and every limit: Size {
      if a.fullest_bins(limit) returns ours and b.fullest_bins(limit) returns theirs {
        identical(ours, theirs)
      }
    }
}

// What a histogram shows depends only on its settings and on which values it has accepted, and not
// on their order or on how they were merged.
internal proof fn same_values_show_alike(a: Histogram, b: Histogram) {
  require a.has_settings_of(b), is_permutation(a.values(), b.values())
  claim show_alike(a, b)

  same_window(a, b)
  same_strays(a, b)
  same_bins(a, b)
  same_occupied(a, b)
}

// The same rule, by the calls that a user makes. Two histograms that were made with the same
// arguments do merge, and then show what a third would if it were given all of their values.
internal fn merging_is_adding(
  max_bins: BinCount,
  max_strays: Size,
  start_width: Width,
  first: [F64],
  second: [F64],
  all: [F64],
) -> (Histogram, Histogram) fails Problem {
  proved require is_permutation(all, first + second)
  claim if (first + second + all).all(value => value.is_finite()) {
    succeeds and show_alike(result.0, result.1)
  }

  var merged = filled(max_bins, max_strays, start_width, first)
  merged.merge(filled(max_bins, max_strays, start_width, second))
  whole = filled(max_bins, max_strays, start_width, all)
  proof same_values_show_alike(merged, whole)
  (merged, whole)
}

fn filled(max_bins: BinCount, max_strays: Size, start_width: Width, values: [F64]) -> Histogram
    fails Problem {
  claim succeeds == values.all(value => value.is_finite())
  claim if succeeds {
    result.values() == values.map(cell_or_zero)
      and result.ends.budget == Budget { max_bins, max_strays }
      and result.start_level == grid.level_of(start_width)
  }

  var histogram = Histogram.new(max_bins, max_strays, start_width)
  for at, value in values {
    invariant histogram.values() == values[..at].map(cell_or_zero)

    histogram.add(value)
  }

  histogram
}

spec fn cell_or_zero(value: F64) -> Cell { grid.cell_of(value) else 0 }
