part of ends

spec fn Ends.low_number(self, below: Int, level: Int) -> Int {
  bin_number(@extremes.lowest.cells().get(below) else 0, level)
}

spec fn Ends.high_number(self, above: Int, level: Int) -> Int {
  bin_number(-(@extremes.highest.cells().get(above) else 0), level)
}

// Whether the bin budget covers what's left once this many values are left out at each end.
spec fn Ends.spans(self, below: Int, above: Int, level: Int) -> Bool {
  @high_number(above, level) - @low_number(below, level) < @budget.max_bins
}

spec fn Ends.some_split_spans(self, level: Int) -> Bool {
  kept = @extremes.lowest.kept()
  kept == 0 or any below in 0..kept { @spans(below, kept - 1 - below, level) }
}

spec fn count_below(values: [Cell], level: Int, bin: Int) -> Int {
  values.count(value => bin_number(value, level) < bin)
}

spec fn count_above(values: [Cell], level: Int, bin: Int) -> Int {
  values.count(value => bin_number(value, level) > bin)
}

proof fn left_out_at_each_end(values: [Cell], level: Int, from: Int, to: Int) {
  claim left_out(values, level, from, to)
    == min(count_below(values, level, from) + count_above(values, level, to - 1), values.size)
  claim from <= to
    or count_below(values, level, from) + count_above(values, level, to - 1) >= values.size
  claim from != to
    or count_below(values, level, from) + count_above(values, level, to - 1) == values.size
  claim from > to
    or count_below(values, level, from) + count_above(values, level, to - 1) <= values.size
}

// At most `below` values are under a bin exactly when the next kept value isn't.
proof fn counted_below(ends: Ends, below: Int, level: Int, bin: Int) {
  require 0 <= below < ends.extremes.lowest.kept()
  claim (count_below(ends.values(), level, bin) <= below) == (ends.low_number(below, level) >= bin)

  kept = ends.extremes.lowest.cells()[below]
  smallest.has_rank(ends.extremes.lowest, below)
  if ends.low_number(below, level) >= bin {
    prove every value in ends.values() { bin_number(value, level) >= bin or value <= kept - 1 } by {
      grid.bins_keep_order(kept, value, level)
    }
  } else {
    prove every value in ends.values() { value > kept or bin_number(value, level) < bin } by {
      grid.bins_keep_order(value, kept, level)
    }
  }
}

// The same, from the top.
proof fn counted_above(ends: Ends, above: Int, level: Int, bin: Int) {
  require 0 <= above < ends.extremes.highest.kept()
  claim (count_above(ends.values(), level, bin) <= above) == (ends.high_number(above, level) <= bin)

  kept = ends.extremes.highest.cells()[above]
  smallest.has_rank(ends.extremes.highest, above)
  if ends.high_number(above, level) <= bin {
    prove every value in ends.values() {
      bin_number(value, level) <= bin or -value <= kept - 1
    } by {
      grid.bins_keep_order(value, -kept, level)
    }

    // Without this step and the next, the search is too long for some callers' builds.
    prove count_above(ends.values(), level, bin) <= ends.values().count(value => -value <= kept - 1)
  } else {
    prove every value in ends.values() { -value > kept or bin_number(value, level) > bin } by {
      grid.bins_keep_order(-kept, value, level)
    }

    // These are the values that the highest end has counted.
    prove above
      < ends.values().count(value => -value <= kept)
      <= count_above(ends.values(), level, bin)
  }
}

// If the bins can't reach from the low value of one split to the high value of an earlier one, no
// split between the two works.
proof fn skipped_splits_fail(ends: Ends, from: Int, to: Int, level: Int) {
  spec kept = ends.extremes.lowest.kept()

  require 0 <= from <= to < kept, not ends.spans(to, kept - 1 - from, level)

  claim every below in from..to + 1 { not ends.spans(below, kept - 1 - below, level) }

  (lowest, highest) = (ends.extremes.lowest.cells(), ends.extremes.highest.cells())
  prove every below in from..to + 1 { not ends.spans(below, kept - 1 - below, level) } by {
    grid.bins_keep_order(lowest[below], lowest[to], level)
    grid.bins_keep_order(-highest[kept - 1 - from], -highest[kept - 1 - below], level)
  }
}

// The bins from one kept value to another leave out only the values that rank outside those two.
proof fn trimming(ends: Ends, below: Int, above: Int, level: Int) {
  require below >= 0, above >= 0, below + above < ends.extremes.lowest.kept()
  claim ends.low_number(below, level) <= ends.high_number(above, level)
  claim left_out(
    ends.values(),
    level,
    ends.low_number(below, level),
    ends.high_number(above, level) + 1,
  ) <= below + above

  (first, last) = (ends.low_number(below, level), ends.high_number(above, level))
  counted_below(ends, below, level, first)
  counted_above(ends, above, level, last)
  left_out_at_each_end(ends.values(), level, first, last + 1)
}

// How many values `window_at` reckons to leave out in all, if the bins start past the lowest
// `below`.
spec fn Ends.cost(self, below: Int, level: Int) -> Int {
  last = @low_number(below, level) + @budget.max_bins - 1
  below + min(count_above(@values(), level, last), @extremes.highest.kept())
}

// Moving the bins up to the next low value leaves no more values beyond them.
proof fn fewer_beyond(ends: Ends, below: Int, level: Int) {
  require 1 <= below < ends.extremes.lowest.kept()
  claim ends.cost(below, level) <= ends.cost(below - 1, level) + 1

  grid.bins_keep_order(
    ends.extremes.lowest.cells()[below - 1],
    ends.extremes.lowest.cells()[below],
    level,
  )
}

proof fn some_split_is_cheap(ends: Ends, level: Int) {
  spec kept = ends.extremes.lowest.kept()

  require kept > 0, fits(ends.values(), level, ends.budget)

  claim any below in 0..kept { ends.cost(below, level) < kept }

  ends_decide(ends, level)
  prove every below in 0..kept {
    if ends.spans(below, kept - 1 - below, level) { ends.cost(below, level) < kept }
  } by {
    counted_above(
      ends,
      kept - 1 - below,
      level,
      ends.low_number(below, level) + ends.budget.max_bins - 1,
    )
  }
}

proof fn count_in_between(values: [Cell], level: Int, bin: Int) {
  claim count_in(values, level, bin)
    == count_below(values, level, bin + 1) - count_below(values, level, bin)
  claim count_in(values, level, bin)
    == count_above(values, level, bin - 1) - count_above(values, level, bin)
}

// A run of bins loses nothing by moving up to its lowest value, which `window_at` has tried.
proof fn run_was_tried(ends: Ends, start: Int, level: Int) {
  spec below = count_below(ends.values(), level, start)
  spec strays = left_out(ends.values(), level, start, start + ends.budget.max_bins)

  claim 0 <= below <= strays
  claim if below < ends.extremes.lowest.kept() { ends.cost(below, level) <= strays }

  if below < ends.extremes.lowest.kept() { counted_below(ends, below, level, start) }
}

// The least of the cheapest `below`s is where the best window starts.
proof fn cheapest_is_best(ends: Ends, below: Int, above: Int, level: Int, window: Window) {
  require below >= 0, above >= 0, below + above < ends.extremes.lowest.kept()
  require number(window.first) == ends.low_number(below, level)
  require number(window.last) == ends.high_number(above, level)
  require every tried in 0..ends.extremes.lowest.kept() { ends.cost(tried, level) >= below + above }
  require every tried in 0..below { ends.cost(tried, level) > below + above }
  claim window.is_best(ends.values(), level, ends.budget)

  (values, first, last) = (ends.values(), number(window.first), number(window.last))
  trimming(ends, below, above, level)
  counted_below(ends, below, level, first)
  prove count_in(values, level, first) > 0 by {
    counted_below(ends, below, level, first + 1)
    count_in_between(values, level, first)
  }

  prove count_in(values, level, last) > 0 by {
    counted_above(ends, above, level, last)
    counted_above(ends, above, level, last - 1)
    count_in_between(values, level, last)
  }

  prove every start: BinNumber {
    left_out(values, level, start.bin, start.bin + ends.budget.max_bins) >= below + above
  } by {
    run_was_tried(ends, start.bin, level)
  }

  prove every start: BinNumber {
    if start.bin < first and count_in(values, level, start.bin) > 0 {
      left_out(values, level, start.bin, start.bin + ends.budget.max_bins) > below + above
    }
  } by {
    count_in_between(values, level, start.bin)
    prove count_below(values, level, start.bin + 1) <= count_below(values, level, first)
  }
}

proof fn fits_from(values: [Cell], level: Int, budget: Budget, start: BinNumber) {
  require left_out(values, level, start.bin, start.bin + budget.max_bins) <= budget.max_strays
  claim fits(values, level, budget)
}

// If the ends say that the values fit, they do.
proof fn span_fits(ends: Ends, below: Int, level: Int) {
  require 0 <= below < ends.extremes.lowest.kept(),
    ends.spans(below, ends.extremes.lowest.kept() - 1 - below, level)
  claim fits(ends.values(), level, ends.budget)

  above = ends.extremes.lowest.kept() - 1 - below
  trimming(ends, below, above, level)
}

// If some run of bins suits the values, the ends say so.
proof fn fit_spans(ends: Ends, first: Int, level: Int) {
  require left_out(ends.values(), level, first, first + ends.budget.max_bins)
    <= ends.budget.max_strays
  claim ends.some_split_spans(level)

  kept = ends.extremes.lowest.kept()
  if kept == ends.values().size and kept > 0 {
    // With so few values, all but the lowest can be strays.
    lowest = ends.low_number(0, level)
    counted_below(ends, 0, level, lowest + 1)
    counted_above(ends, kept - 1, level, lowest)
  } else if kept > 0 {
    below = count_below(ends.values(), level, first)
    left_out_at_each_end(ends.values(), level, first, first + ends.budget.max_bins)
    counted_below(ends, below, level, first)
    counted_above(ends, kept - 1 - below, level, first + ends.budget.max_bins - 1)
  }
}

// The two ends are enough to tell whether all of the values fit.
proof fn ends_decide(ends: Ends, level: Int) {
  claim fits(ends.values(), level, ends.budget) == ends.some_split_spans(level)

  kept = ends.extremes.lowest.kept()

  prove every below in 0..kept {
    if ends.spans(below, kept - 1 - below, level) { fits(ends.values(), level, ends.budget) }
  } by {
    span_fits(ends, below, level)
  }

  prove every start: BinNumber {
    if left_out(ends.values(), level, start.bin, start.bin + ends.budget.max_bins)
        <= ends.budget.max_strays {
      ends.some_split_spans(level)
    }
  } by {
    fit_spans(ends, start.bin, level)
  }
}

proof fn same_ends_fit_alike(a: Ends, b: Ends, level: Int) {
  require a.budget == b.budget,
    a.extremes.lowest.cells() == b.extremes.lowest.cells(),
    a.extremes.highest.cells() == b.extremes.highest.cells()
  claim fits(a.values(), level, a.budget) == fits(b.values(), level, b.budget)

  // Both answers come from the ends alone.
  ends_decide(a, level)
  ends_decide(b, level)
}

proof fn all_fit_at_last(values: [Cell], budget: Budget) {
  claim fits(values, grid.last_level, budget)

  prove every value in values { -1 <= bin_number(value, grid.last_level) <= 0 } by {
    grid.two_bins_at_last(value)
  }

  two_bins_fit(values, grid.last_level, budget)
}

pub proof fn two_bins_fit(values: [Cell], level: Int, budget: Budget) {
  require every value in values { -1 <= bin_number(value, level) <= 0 }
  claim fits(values, level, budget)

  fits_from(values, level, budget, BinNumber { bin: -1 })
}

// If some values don't fit, then they don't with more values beside them.
pub proof fn parts_fit(a: [Cell], b: [Cell], level: Int, budget: Budget) {
  claim if fits(a + b, level, budget) { fits(a, level, budget) and fits(b, level, budget) }
}

pub proof fn empty_list_fits(level: Int, budget: Budget) { claim fits([], level, budget) }

// Whatever fits at one level fits at every later one.
pub proof fn wider_bins_fit(values: [Cell], narrow: Int, wide: Int, budget: Budget) {
  require 0 <= narrow <= wide
  claim if fits(values, narrow, budget) { fits(values, wide, budget) }

  prove every start: BinNumber {
    if left_out(values, narrow, start.bin, start.bin + budget.max_bins) <= budget.max_strays {
      fits(values, wide, budget)
    }
  } by {
    first = grid.halved(start.bin, wide - narrow)
    prove every value in values {
      if start.bin <= bin_number(value, narrow) < start.bin + budget.max_bins {
        first <= bin_number(value, wide) < first + budget.max_bins
      }
    } by {
      grid.halving_twice(number(value), narrow, wide - narrow)
      grid.halving_keeps_order(start.bin, bin_number(value, narrow), wide - narrow)
    }

    prove left_out(values, wide, first, first + budget.max_bins)
      <= left_out(values, narrow, start.bin, start.bin + budget.max_bins)
    fits_from(values, wide, budget, BinNumber { bin: first })
  }
}

// Whatever fits one bin budget fits every larger one.
pub proof fn more_bins_fit(values: [Cell], level: Int, small: Budget, large: Budget) {
  require small.max_bins <= large.max_bins, small.max_strays == large.max_strays
  claim if fits(values, level, small) { fits(values, level, large) }
}

proof fn reordered_left_out(a: [Cell], b: [Cell], level: Int, from: Int, to: Int) {
  require is_permutation(a, b)
  claim left_out(a, level, from, to) == left_out(b, level, from, to)
}

pub proof fn reordered_fit(a: [Cell], b: [Cell], level: Int, budget: Budget) {
  require is_permutation(a, b)
  claim if fits(a, level, budget) { fits(b, level, budget) }
}

// What `is_best` says about the run of bins that has this start.
proof fn best_beats(values: [Cell], level: Int, budget: Budget, best: Window, start: BinNumber) {
  spec strays = left_out(values, level, number(best.first), number(best.last) + 1)
  spec others = left_out(values, level, start.bin, start.bin + budget.max_bins)

  require best.is_best(values, level, budget)

  claim count_in(values, level, number(best.first)) > 0
  claim count_in(values, level, number(best.last)) > 0
  claim others >= strays
  claim if start.bin < number(best.first) and count_in(values, level, start.bin) > 0 {
    others > strays
  }
}

proof fn longer_run(values: [Cell], level: Int, from: Int, to: Int, bin: Int, further: Int) {
  require from <= to <= further
  claim left_out(values, level, from, further) <= left_out(values, level, from, to)
  claim if to <= bin < further {
    left_out(values, level, from, further) + count_in(values, level, bin)
      <= left_out(values, level, from, to)
  }
}

// A best window can't start or end after another best one does.
proof fn best_is_no_later(
  a: [Cell],
  b: [Cell],
  level: Int,
  budget: Budget,
  ours: Window,
  theirs: Window,
) {
  require is_permutation(a, b)
  require ours.suits(a, level, budget), ours.is_best(a, level, budget)
  require theirs.suits(b, level, budget), theirs.is_best(b, level, budget)
  claim number(ours.first) <= number(theirs.first)
  claim if ours.first == theirs.first { number(ours.last) <= number(theirs.last) }

  (our_first, our_last) = (number(ours.first), number(ours.last))
  (their_first, their_last) = (number(theirs.first), number(theirs.last))
  grid.same_order(ours.first, ours.last)
  grid.same_order(theirs.first, theirs.last)
  best_beats(a, level, budget, ours, BinNumber { bin: their_first })
  best_beats(b, level, budget, theirs, BinNumber { bin: our_first })
  reordered_left_out(a, b, level, our_first, our_first + budget.max_bins)
  reordered_left_out(a, b, level, their_first, their_last + 1)
  longer_run(a, level, our_first, our_last + 1, our_last, our_first + budget.max_bins)
  longer_run(a, level, their_first, their_last + 1, our_last, their_first + budget.max_bins)
}

pub proof fn best_is_unique(
  a: [Cell],
  b: [Cell],
  level: Int,
  budget: Budget,
  ours: Window,
  theirs: Window,
) {
  require is_permutation(a, b)
  require ours.suits(a, level, budget), ours.is_best(a, level, budget)
  require theirs.suits(b, level, budget), theirs.is_best(b, level, budget)
  claim ours == theirs

  best_is_no_later(a, b, level, budget, ours, theirs)
  best_is_no_later(b, a, level, budget, theirs, ours)
  grid.same_order(ours.first, theirs.first)
  grid.same_order(ours.last, theirs.last)
}
