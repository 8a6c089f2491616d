// Counts values by their bins at one level of the grid.

import ./grid { Cell, Level }

// Only bins that hold a value have an entry, so a far-off value costs no more than a near one.
pub type Tally { pub readonly level: Level, counts: Map<Cell, Int> }

pub fn Tally.new(level: Level) -> Tally { Tally { level, counts: Map() } }

pub fn Tally.count_in(self, bin: Cell) -> Int { @counts.get(bin) else 0 }

pub fn Tally.add(edit self, value: Cell) {
  @counts.get_or_insert(grid.widen(value, @level), 0) += 1
}

// Adds the counts of a tally whose bins are no wider than this one's.
pub fn Tally.absorb(edit self, other: Tally) {
  require other.level <= @level

  levels = @level - other.level
  for bin, count in other.counts { @counts.get_or_insert(grid.widen(bin, levels), 0) += count }
}

pub fn Tally.widen_to(edit self, level: Level) {
  require level >= @level

  if level == @level { return }
  var wider = Tally.new(level)
  wider.absorb(self)
  self = wider
}
