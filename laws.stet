// Rules that hold however a histogram was built. This part is only here for its proofs.

part of histogram

// A histogram's values fit at no narrower width that it could have had.
internal proof fn no_narrower_width_fits(shown: Histogram, level: Level) {
  require shown.axis.start_level <= level < shown.tally.level
  claim not fits(shown.positions(), level, shown.ends.budget)

  ends.wider_bins_fit(shown.positions(), level, shown.tally.level - 1, shown.ends.budget)
}

// The budgets limit what a histogram stores, however many values it has accepted.
internal proof fn storage_is_bounded(shown: Histogram) {
  spec budget = shown.ends.budget

  claim shown.tally.stored() <= max(budget.max_bins, budget.max_strays) + budget.max_strays
  claim shown.ends.extremes.stored() <= 2 * (budget.max_strays + 1)
  claim shown.axis.stored() <= 2 * (budget.max_strays + 1)

  if shown.ends.window_at(shown.tally.level) is some(window) {
    grid.same_order(window.first, window.last)
    lagging.counts_are_few(shown.tally, number(window.first), number(window.last) + 1)
  }
}

// Whether a bin is labeled with the `size` readings from `lowest` on, and those are the only
// readings between its edges, all as they're shown.
spec fn Histogram.covers(self, bin: Bin, lowest: Int, size: Int) -> Bool {
  @scale() is some(scale)
    and @readings_in(bin) is some(label)
    and is_typed(label.lowest, 2 * lowest * scale.millionths)
    and is_typed(label.highest, 2 * (lowest + size - 1) * scale.millionths)
    and every reading: readings.Steps {
      (bin.low <= scale.multiple(reading) < bin.high) == (lowest <= reading < lowest + size)
    }
}

// With a step there are no false peaks. Every bin covers as many readings as the width has steps,
// starting from a multiple of that number.
internal proof fn bins_cover_equally_many(shown: Histogram) {
  spec size = 1 << shown.tally.level

  require shown.step() is not none

  claim if shown.ends.window_at(shown.tally.level) is some(window) and shown.bins() returns bins {
    every at, bin in bins { shown.covers(bin, (number(window.first) + at) * size, size) }
  }

  if shown.ends.window_at(shown.tally.level) is some(window) and shown.bins() returns bins {
    window_can_show(shown, window)
    grid.small_number(window.first)
    prove every at, bin in bins { shown.covers(bin, (number(window.first) + at) * size, size) } by {
      shown_bin_covers(shown, bin, number(window.first) + at)
    }
  }
}

// Whether two histograms show the same thing, down to the bits of each F64.
spec fn show_alike(a: Histogram, b: Histogram) -> Bool {
  a.count == b.count
    and identical(a.width(), b.width())
    and identical(a.strays(), b.strays())
    and if a.bins() returns ours and b.bins() returns theirs { identical(ours, theirs) }
    and every limit: Size {
      if a.fullest_bins(limit) returns ours and b.fullest_bins(limit) returns theirs {
        identical(ours, theirs)
      }
    }
}

// What a histogram shows depends only on its settings and on which values it has accepted, and not
// on their order or on how they were merged.
internal proof fn same_values_show_alike(a: Histogram, b: Histogram) {
  require a.has_settings_of(b), is_permutation(a.values(), b.values())
  claim show_alike(a, b)

  same_window(a, b)
  same_strays(a, b)
  same_bins(a, b)
  same_occupied(a, b)
}

// The same rule, by the calls that a user makes. Two histograms that were made with the same
// arguments do merge, and then show what a third would if it were given all of their values. If
// there's a step, it takes the place of the start width.
internal fn merging_is_adding(
  max_bins: BinCount,
  max_strays: Size,
  start_width: Width,
  step: Step?,
  first: [F64],
  second: [F64],
  all: [F64],
) -> (Histogram, Histogram) fails Problem {
  proved require is_permutation(all, first + second)
  claim if (first + second + all).all(value => is_accepted(scale_for(step), value)) {
    succeeds and show_alike(result.0, result.1)
  }

  var merged = filled(max_bins, max_strays, start_width, step, first)
  merged.merge(filled(max_bins, max_strays, start_width, step, second))
  whole = filled(max_bins, max_strays, start_width, step, all)
  proof same_values_show_alike(merged, whole)
  (merged, whole)
}

// A change of budget gives what a histogram would show if it had always had that budget, as `other`
// may have. It's only refused if that one's bins are narrower.
internal fn changing_is_starting_over(shown: Histogram, other: Histogram) -> Histogram
    fails Problem {
  proved require is_permutation(shown.values(), other.values())
  proved require shown.ends.budget.max_strays == other.ends.budget.max_strays
  proved require shown.axis.start_level == other.axis.start_level and shown.scale() == other.scale()
  claim fails == (other.tally.level < shown.tally.level)
  claim if succeeds { result.has_settings_of(other) and show_alike(result, other) }

  proof ends.reordered_fit(
    shown.positions(),
    other.positions(),
    other.tally.level - 1,
    other.ends.budget,
  )
  proof levels_compare(shown, other.ends.budget, other.tally.level)
  var changed = copy shown
  changed.set_max_bins(other.max_bins())
  proof same_values_show_alike(changed, other)
  changed
}

// After a change, the chart fits the room that was asked for, and accounts for every value that was
// accepted before it.
internal fn changing_loses_nothing(shown: Histogram, max_bins: BinCount) -> (List<Bin>, List<F64>)
    fails Problem {
  claim if succeeds {
    result.0.size <= max_bins
      and result.0.sum(bin => bin.count) + result.1.size == shown.count
      and every bin in result.0 {
        bin.count == shown.values().count(value => bin.low <= value_of(value) < bin.high)
      }
  }

  var changed = copy shown
  changed.set_max_bins(max_bins)
  (changed.bins(), changed.strays())
}

fn filled(
  max_bins: BinCount,
  max_strays: Size,
  start_width: Width,
  step: Step?,
  values: [F64],
) -> Histogram fails Problem {
  claim succeeds == values.all(value => is_accepted(scale_for(step), value))
  claim if succeeds {
    result.values() == values.map(cell_or_zero)
      and result.ends.budget == Budget { max_bins, max_strays }
      and result.scale() == scale_for(step)
      and (step is not none or result.axis.start_level == grid.level_of(start_width))
  }

  var histogram = if step is some(given) {
    Histogram.with_step(given, max_bins, max_strays)
  } else {
    Histogram.new(max_bins, max_strays, start_width)
  }

  spec empty = histogram
  for value in values {
    invariant histogram.has_settings_of(empty) and histogram.scale() == scale_for(step)

    histogram.add(value)
  }

  histogram
}

spec fn scale_for(step: Step?) -> Scale? { Scale.new(try readings.millionths_of(try step)) }

spec fn cell_or_zero(value: F64) -> Cell { grid.cell_of(value) else 0 }
