// Keeps the lowest and highest values, which is all that's needed to list the strays.
//
// The bins are one unbroken run, so with a side list of n, a stray is always among the n lowest
// values or the n highest. Keeping those exactly lets a value that was counted in a bin become a
// stray later, as a wild first value has to. One more at each end marks where the bins then stop.

import ./grid { Cell, value_of }
import ./smallest { Smallest, up_to }

part proofs/extremes

// The highest values are kept negated. While there are few values, some are in both lists.
pub type Extremes { pub readonly lowest: Smallest, pub readonly highest: Smallest }
  claim @highest.capacity == @lowest.capacity and @highest.offered.size == @lowest.offered.size
  claim every limit: Int {
    up_to(@highest.offered, limit) == @lowest.offered.count(value => -value <= limit)
  }

// Every value that has been offered.
pub spec fn Extremes.values(self) -> [Cell] { @lowest.offered }

// How many of them it holds in memory.
pub spec fn Extremes.stored(self) -> Int { @lowest.kept() + @highest.kept() }

// The size of the side list that it has room for.
pub spec fn Extremes.max_strays(self) -> Int { @lowest.capacity - 1 }

pub spec fn is_outside(value: Cell, low: F64, high: F64) -> Bool {
  value_of(value) < low or value_of(value) >= high
}

pub fn Extremes.new(max_strays: Size) -> Extremes {
  claim result.max_strays() == max_strays and result.values().size == 0

  Extremes { lowest: Smallest.new(max_strays + 1), highest: Smallest.new(max_strays + 1) }
}

// Returns whether either end changed.
pub inline fn Extremes.offer(edit self, value: Cell) -> Bool {
  claim @values() == old @values() + [value] and @max_strays() == old @max_strays()
  claim result
    or @lowest.cells() == old @lowest.cells() and @highest.cells() == old @highest.cells()

  is_low = @lowest.offer(value)
  is_high = @highest.offer(-value)
  is_low or is_high
}

pub fn Extremes.merge(edit self, other: Extremes) {
  require other.lowest.capacity == @lowest.capacity

  claim @values() == old @values() + other.values() and @max_strays() == old @max_strays()

  @lowest.merge(other.lowest)
  @highest.merge(other.highest)
}

// The values that are below `low`, or are `high` or more, in ascending order. It only has all of
// them if they fit the side list.
pub fn Extremes.outside(self, low: F64, high: F64) -> List<Cell> {
  spec wanted = @values().filter(value => is_outside(value, low, high))

  claim if low < high and wanted.size <= @max_strays() {
    is_permutation(result, wanted) and result.size == wanted.size and grid.ascends(result)
  }

  var below = @lowest.list_cells()
  below.retain(value => value_of(value) < low)
  var above: List<Cell> = @highest.list_cells().map(negated => -negated)
  above.reverse()
  spec highest = above
  above.retain(value => value_of(value) >= high)
  proof if low < high and wanted.size <= @max_strays() {
    strays_are_kept(self, low, high, below, highest, above)
    strays_ascend(self, low, high, below, highest, above)
  }

  below + above
}
