// Decides where the bins can go, from the lowest and highest values alone.
//
// A place for the bins is given by two numbers. `below` is how many of the lowest values they leave
// out, and `above` is how many of the highest. A split is such a pair that uses up the side list,
// so its `below` is enough to name it. It works if the bins reach all of the values in between.

import ./extremes { Extremes }
import ./grid { Cell, Level, bin_number, number }
import ./smallest

part proofs/ends

pub type BinCount = Int where 2 <= it <= 1 << 56

pub data Budget { max_bins: BinCount, max_strays: Size }

// A run of bins, from the first to the last that holds a value.
pub data Window { first: Cell, last: Cell }

pub type Ends {
  pub readonly budget: Budget,
  pub readonly extremes: Extremes,
  // The split that `refit` tries first. It only saves time, so any number gives the same answers.
  last_below: Size,
}
  claim @extremes.max_strays() == @budget.max_strays

// Every value that has been offered.
pub spec fn Ends.values(self) -> [Cell] { @extremes.values() }

// Any bin number, even one that no Int can hold.
pub spec data BinNumber { bin: Int }

// Whether some run of `max_bins` bins leaves out no more values than the side list can hold.
pub spec fn fits(values: [Cell], level: Int, budget: Budget) -> Bool {
  opaque

  any start: BinNumber {
    left_out(values, level, start.bin, start.bin + budget.max_bins) <= budget.max_strays
  }
}

// How many of the values aren't in the bins that are numbered `from..to`.
pub spec fn left_out(values: [Cell], level: Int, from: Int, to: Int) -> Int {
  values.count(value => not from <= bin_number(value, level) < to)
}

// Whether a window's bins, and the values that it leaves out, are both within the budget.
pub spec fn Window.suits(self, values: [Cell], level: Int, budget: Budget) -> Bool {
  @first <= @last
    and number(@last) - number(@first) < budget.max_bins
    and left_out(values, level, number(@first), number(@last) + 1) <= budget.max_strays
}

// Whether a window is the one place where the bins belong. Its first and last bins hold a value, no
// run of `max_bins` bins leaves out fewer values, and any run that starts at a lower value's bin
// leaves out more.
pub spec fn Window.is_best(self, values: [Cell], level: Int, budget: Budget) -> Bool {
  opaque

  strays = left_out(values, level, number(@first), number(@last) + 1)
  count_in(values, level, number(@first)) > 0
    and count_in(values, level, number(@last)) > 0
    and every start: BinNumber {
      left_out(values, level, start.bin, start.bin + budget.max_bins) >= strays
    }
    and every start: BinNumber {
      if start.bin < number(@first) and count_in(values, level, start.bin) > 0 {
        left_out(values, level, start.bin, start.bin + budget.max_bins) > strays
      }
    }
}

// How many of the values are in the bin that has this number.
pub spec fn count_in(values: [Cell], level: Int, bin: Int) -> Int {
  values.count(value => bin_number(value, level) == bin)
}

pub spec fn Window.has(self, value: Cell, level: Int) -> Bool {
  number(@first) <= bin_number(value, level) <= number(@last)
}

pub fn Ends.new(budget: Budget) -> Ends {
  claim result.budget == budget and result.values().size == 0

  Ends { budget, extremes: Extremes.new(budget.max_strays), last_below: 0 }
}

// Returns whether either end changed. If not, the values fit wherever they did before.
pub inline fn Ends.offer(edit self, value: Cell) -> Bool {
  claim @values() == old @values() + [value] and @budget == old @budget
  claim every level: Level {
    if not result {
      fits(@values(), level, @budget) == fits(old @values(), level, @budget)
    }
  } by {
    same_ends_fit_alike(old self, self, level)
  }

  @extremes.offer(value)
}

pub fn Ends.merge(edit self, other: Ends) {
  require other.budget == @budget

  claim @values() == old @values() + other.values() and @budget == old @budget

  @extremes.merge(other.extremes)
}

// Which values are kept doesn't depend on the bin budget, so the same ones serve for any other.
pub fn Ends.set_max_bins(edit self, max_bins: BinCount) {
  claim identical(self, Ends { ..old self, budget: Budget { ..old @budget, max_bins } })

  @budget.max_bins = max_bins
}

// Returns the first level, from `start` on, at which the values fit the budget, and remembers where
// to carry on from next time.
pub fn Ends.refit(edit self, start: Level) -> Level {
  claim identical(self, Ends { ..old self, last_below: @last_below })
  claim result >= start and fits(@values(), result, @budget)
  claim result == start or not fits(@values(), result - 1, @budget)

  // More values never make a split work that didn't, so until the bins widen, each is tried once.
  if @fewest_below(@last_below, start) is some(below) {
    @last_below = below
    return start
  }

  @last_below = 0
  proof all_fit_at_last(@values(), @budget)

  // Whatever fits at one level fits at the next, and everything fits at the last.
  start + (grid.last_level - start).partition_point(more => not @fit_at(start + more))
}

fn Ends.fit_at(self, level: Level) -> Bool {
  claim result == fits(@values(), level, @budget)

  @fewest_below(0, level) is not none
}

// The least `below`, from `from` on, whose split works.
//
// A long side list has too many splits to try one by one at each level, so after a split fails, one
// more comparison tries to rule out the next `skip` as well. Splits that miss by far come in long
// runs, and doubling `skip` crosses one in a few leaps. Near a split that works, only short leaps
// succeed, so it's halved again. Any `skip` gives the same answer.
fn Ends.fewest_below(self, from: Size, level: Level) -> Size? {
  claim if result is not none { fits(@values(), level, @budget) }
  claim if result is none and from == 0 { not fits(@values(), level, @budget) }

  proof ends_decide(self, level)
  kept = @extremes.lowest.kept()
  if kept == 0 { return 0 }

  var below: Int = from, skip = 1
  while below < kept {
    invariant every tried in from..min(below, kept) { not @spans(tried, kept - 1 - tried, level) }
    decreases kept - below

    above = kept - 1 - below
    last = @high_bin(above, level)
    if @reaches(@low_bin(below, level), last) { return below }

    // Every later split has to reach `last` too. If the bins fall short of it even when they start
    // `skip` values higher, they do from each start in between.
    if skip <= above and not @reaches(@low_bin(below + skip, level), last) {
      proof skipped_splits_fail(self, below, below + skip, level)
      below += skip + 1
      skip *= 2
    } else {
      below += 1
      skip -= skip / 2
    }
  }

  none
}

// The window that leaves out the fewest values, or the lowest such. It's none if there are no
// values.
internal fn Ends.window_at(self, level: Level) -> Window? {
  proved require fits(@values(), level, @budget)
  claim if result is some(window) {
    window.suits(@values(), level, @budget) and window.is_best(@values(), level, @budget)
  } else {
    @values().size == 0
  }

  if @extremes.lowest.kept() == 0 { return none }

  var above = @count_beyond(@low_bin(0, level), level, @extremes.highest.kept())
  var best_below = 0, best_above = above
  for below in 1..@extremes.lowest.kept() {
    invariant 0 <= above <= @extremes.highest.kept()
      and below - 1 + above == @cost(below - 1, level)

    // The best so far is the first of the cheapest.
    invariant 0 <= best_below < below and best_below + best_above == @cost(best_below, level)
    invariant every tried in 0..below { @cost(tried, level) >= best_below + best_above }

    // A tie goes to the lower window.
    invariant every tried in 0..best_below { @cost(tried, level) > best_below + best_above }

    proof fewer_beyond(self, below, level)
    above = @count_beyond(@low_bin(below, level), level, above)
    if below + above < best_below + best_above {
      best_below = below
      best_above = above
    }
  }

  proof some_split_is_cheap(self, level)

  // Some split works, and the best is no worse than that one.
  prove best_below + best_above < @extremes.lowest.kept()
  proof counted_above(
    self,
    best_above,
    level,
    @low_number(best_below, level) + @budget.max_bins - 1,
  )
  proof trimming(self, best_below, best_above, level)
  proof grid.same_order(@low_bin(best_below, level), @high_bin(best_above, level))
  window = Window { first: @low_bin(best_below, level), last: @high_bin(best_above, level) }
  proof cheapest_is_best(self, best_below, best_above, level, window)
  window
}

// How many of the highest values are past the end of a full run of bins that starts at `first`.
// It counts down from `most`, so moving the run up one value at a time goes through them only once.
fn Ends.count_beyond(self, first: Cell, level: Level, most: Int) -> Int {
  require 0 <= most <= @extremes.highest.kept()

  claim 0 <= result <= most
  claim result == min(count_above(@values(), level, number(first) + @budget.max_bins - 1), most)

  spec last = number(first) + @budget.max_bins - 1
  var beyond = most
  while beyond > 0 and @reaches(first, @high_bin(beyond - 1, level)) {
    // It never counts down past the true number.
    invariant beyond == most or count_above(@values(), level, last) <= beyond

    proof counted_above(self, beyond - 1, level, last)
    beyond -= 1
  }

  proof if beyond > 0 { counted_above(self, beyond - 1, level, last) }
  beyond
}

// Whether a full run of bins that starts at `first` goes at least as far as `bin`.
fn Ends.reaches(self, first: Cell, bin: Cell) -> Bool {
  claim result == (number(bin) - number(first) < @budget.max_bins)

  proof grid.same_order(first, bin)
  bin <= first or grid.distance(first, bin) is some(distance) and distance < @budget.max_bins
}

// The bin of the lowest value, once `below` values have been left out.
fn Ends.low_bin(self, below: Int, level: Level) -> Cell {
  require 0 <= below < @extremes.lowest.kept()

  grid.widen(@extremes.lowest.at(below), level)
}

// The bin of the highest value, once `above` values have been left out.
fn Ends.high_bin(self, above: Int, level: Level) -> Cell {
  require 0 <= above < @extremes.highest.kept()

  grid.widen(-@extremes.highest.at(above), level)
}
