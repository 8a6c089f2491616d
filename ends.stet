// Keeps the lowest and highest values, and decides from them where the bins can go.
//
// The bins are one unbroken run, so with a side list of n, a stray is always among the n lowest
// values or the n highest. Keeping those exactly lets a value that was counted in a bin become a
// stray later, as a wild first value has to. One more at each end marks where the bins then stop.

import ./grid { Cell, Level }
import ./smallest { Smallest }

pub type BinCount = Int where 2 <= it <= 1 << 56

pub data Budget { max_bins: BinCount, max_strays: Size }

// A run of bins, from the first to the last that holds a value.
pub data Window { first: Cell, last: Cell }

// The highest values are kept negated. While there are few values, some are in both lists.
pub type Ends { pub readonly budget: Budget, lowest: Smallest, highest: Smallest }

pub fn Ends.new(budget: Budget) -> Ends {
  capacity = budget.max_strays + 1
  Ends { budget, lowest: Smallest.new(capacity), highest: Smallest.new(capacity) }
}

// Returns whether either end changed. If not, the values fit wherever they did before.
pub fn Ends.offer(edit self, value: Cell) -> Bool {
  is_low = @lowest.offer(value)
  is_high = @highest.offer(-value)
  is_low or is_high
}

pub fn Ends.merge(edit self, other: Ends) {
  require other.budget == @budget

  @lowest.merge(other.lowest)
  @highest.merge(other.highest)
}

// The first level, from `start` on, at which the values fit the budget.
pub fn Ends.level_needed(self, start: Level) -> Level {
  if @fit_at(start) { return start }

  // Whatever fits at one level fits at the next, and everything fits at the last.
  start + (grid.last_level - start).partition_point(step => not @fit_at(start + step))
}

// Tries each way of sharing the side list between the two ends.
fn Ends.fit_at(self, level: Level) -> Bool {
  strays = @budget.max_strays
  if @lowest.cells.size <= strays { return true }
  (strays + 1).any_below(below => {
    @reaches(@low_bin(below, level), @high_bin(strays - below, level))
  })
}

// The window that leaves out the fewest values, or the lowest such. It's none if there are no
// values.
pub fn Ends.window_at(self, level: Level) -> Window? {
  if @lowest.cells.is_empty() { return none }

  var best_below = 0, best_above = @count_beyond(@low_bin(0, level), level)
  for below in 1..@lowest.cells.size {
    above = @count_beyond(@low_bin(below, level), level)
    if below + above < best_below + best_above {
      best_below = below
      best_above = above
    }
  }

  Window { first: @low_bin(best_below, level), last: @high_bin(best_above, level) }
}

// The values that the window leaves out, in ascending order.
pub fn Ends.outside(self, window: Window, level: Level) -> List<Cell> {
  below = @lowest.cells.filter(value => grid.widen(value, level) < window.first)
  highest: List<Cell> = @highest.cells.reversed().map(negated => -negated)
  below + highest.filter(value => grid.widen(value, level) > window.last)
}

// How many of the highest values are past the end of a full run of bins that starts at `first`.
fn Ends.count_beyond(self, first: Cell, level: Level) -> Int {
  @highest.cells.size.partition_point(rank => not @reaches(first, @high_bin(rank, level)))
}

// Whether a full run of bins that starts at `first` goes at least as far as `bin`.
fn Ends.reaches(self, first: Cell, bin: Cell) -> Bool {
  bin <= first or grid.distance(first, bin) is some(distance) and distance < @budget.max_bins
}

// The bin of the lowest value once `rank` values have been left out.
fn Ends.low_bin(self, rank: Int, level: Level) -> Cell { grid.widen(@lowest.cells[rank], level) }

// The bin of the highest value once `rank` values have been left out.
fn Ends.high_bin(self, rank: Int, level: Level) -> Cell { grid.widen(-@highest.cells[rank], level) }
