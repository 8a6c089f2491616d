// Counts values by their bins at one level of the grid.

import ./grid { Cell, Level }

part proofs/tally

// Only bins that hold a value have an entry, so a far-off value costs no more than a near one.
pub type Tally {
  pub readonly level: Level,
  // How many values it has counted, so that a plain `require` can rule out overflow. AGENTS.md says
  // why.
  pub readonly total: Int,
  counts: Map<Cell, Int>,
  // Every value that has been counted. Only proofs use it, and it takes no memory.
  pub readonly values: ProofOnly<List<Cell>>,
}
  claim @total == @values.size
  claim every bin: Cell {
    (@counts.get(bin) else 0) == @values.count(value => grid.widen(value, @level) == bin)
  }
  claim every _, count in @counts { count > 0 }

// How many counts it holds in memory.
pub fn Tally.stored(self) -> Int { @counts.size }

pub fn Tally.new(level: Level) -> Tally {
  claim result.level == level and result.values.size == 0

  Tally { level, total: 0, counts: Map(), values: proof_only([]) }
}

pub fn Tally.count_in(self, bin: Cell) -> Int {
  claim result == @values.count(value => grid.bin_number(value, @level) == grid.number(bin))

  prove every value in @values {
    (grid.widen(value, @level) == bin) == (grid.bin_number(value, @level) == grid.number(bin))
  } by {
    grid.same_order(grid.widen(value, @level), bin)
  }

  @counts.get(bin) else 0
}

// The bins that hold a value, in ascending order.
pub fn Tally.occupied(self) -> List<Cell> {
  claim every j in 0..result.size {
    every i in 0..j { result[i] < result[j] }
  }

  claim every bin: Cell { result.has(bin) == (@count_in(bin) > 0) }

  @counts.keys().sorted()
}

pub fn Tally.add(edit self, value: Cell) {
  require @total < Int.max_value()

  claim @values == old @values + [value] and @level == old @level

  @counts.get_or_insert(grid.widen(value, @level), 0) += 1
  @total += 1
  @values = proof_only(@values + [value])
}

// Adds the counts of a tally whose bins are no wider than this one's.
pub fn Tally.absorb(edit self, other: Tally) {
  require other.level <= @level, @total + other.total <= Int.max_value()

  claim @values == old @values + other.values and @level == old @level

  levels = @level - other.level
  prove every value in other.values {
    grid.widen(grid.widen(value, other.level), levels) == grid.widen(value, @level)
  } by {
    grid.widening_twice(value, other.level, @level)
  }

  prove every value in other.values { other.counts.has(grid.widen(value, other.level)) }
  for bin, count in other.counts {
    invariant every wide: Cell {
      (@counts.get(wide) else 0)
        == (old @counts.get(wide) else 0) + other.values.count(value => {
          grid.widen(value, @level) == wide and not _rest.has(grid.widen(value, other.level))
        })
    }

    invariant every _, total in @counts { total > 0 }

    spec wider = grid.widen(bin, levels)
    prove (old @counts.get(wider) else 0) <= old @values.size
    prove count == other.values.count(value => grid.widen(value, other.level) == bin)
    prove (@counts.get(wider) else 0) + count <= old @values.size + other.values.size
    edit total = @counts.get_or_insert(grid.widen(bin, levels), 0)
    total = total.checked_add(count) else panic("the count of all values fits in an Int")
  }

  @total += other.total
  @values = proof_only(@values + other.values)
}

pub fn Tally.widen_to(edit self, level: Level) {
  require level >= @level

  claim @values == old @values and @level == level

  if level > @level { self = @widened_to(level) }
}

pub fn Tally.widened_to(self, level: Level) -> Tally {
  require level >= @level

  claim result.values == @values and result.level == level

  var wider = Tally.new(level)
  wider.absorb(self)
  wider
}
