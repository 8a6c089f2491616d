// A tally that may put off widening. The only way to its counts is `caught_up`, so no caller can
// read them at the wrong level.
//
// Far-off strays each have a count that widening doesn't combine, and the bins can widen two
// thousand times, so going through a long side list's counts each time would make adding slow. So
// the counts stay in narrower bins until there are twice as many as there's room for strays, which
// spreads the work over as many adds.
//
// Only an add puts it off. A merge or a change of budget goes through the whole side list anyway,
// so waiting would save it little, and would leave every later read a copy to widen.

import ./grid { Cell, Level }
import ./tally { Tally }

// A tally of no more counts than this is quick to widen.
const few_counts = 32

pub type LaggingTally {
  // The level that it's read at.
  pub readonly level: Level,
  pub readonly max_strays: Size,
  tally: Tally,
}
  claim @tally.level == @level or (@tally.level < @level and may_lag(@tally, @max_strays))

// A tally that isn't behind is borrowed, so that reading it doesn't cost a copy.
pub type CaughtUp = as_is(read Tally) | widened(Tally)

fn may_lag(tally: Tally, max_strays: Size) -> Bool { few_counts < tally.stored() <= 2 * max_strays }

// Every value that has been counted.
pub spec fn LaggingTally.values(self) -> [Cell] { @tally.values }

// How many counts it holds in memory.
pub spec fn LaggingTally.stored(self) -> Int { @tally.stored() }

pub fn LaggingTally.new(level: Level, max_strays: Size) -> LaggingTally {
  claim result.level == level and result.max_strays == max_strays and result.values().size == 0

  LaggingTally { level, max_strays, tally: Tally.new(level) }
}

// How many values it has counted.
pub fn LaggingTally.total(self) -> Int { @tally.total }

pub fn LaggingTally.is_behind(self) -> Bool { @tally.level < @level }

pub inline fn LaggingTally.add(edit self, value: Cell) {
  require @total() < Int.max_value()

  claim @values() == old @values() + [value]
  claim @level == old @level and @max_strays == old @max_strays

  @tally.add(value)
  if @tally.level < @level and not may_lag(@tally, @max_strays) { @tally.widen_to(@level) }
}

// It's read at `level` from now on, but the counts only combine now if it may not lag.
pub inline fn LaggingTally.widen_soon(edit self, level: Level) {
  require level >= @level

  claim @values() == old @values()
  claim @level == level and @max_strays == old @max_strays

  if level == @level { return }
  @level = level
  if not may_lag(@tally, @max_strays) { @tally.widen_to(level) }
}

pub fn LaggingTally.widen_now(edit self, level: Level) {
  require level >= @level

  claim @values() == old @values()
  claim @level == level and @max_strays == old @max_strays

  @level = level
  @tally.widen_to(level)
}

// Widens now, and adds the other one's counts.
pub fn LaggingTally.merge(edit self, other: LaggingTally, level: Level) {
  require level >= max(@level, other.level), @total() + other.total() <= Int.max_value()

  claim @values() == old @values() + other.values()
  claim @level == level and @max_strays == old @max_strays

  @level = level
  @tally.widen_to(level)
  @tally.absorb(other.tally)
}

pub fn LaggingTally.caught_up(self) -> CaughtUp {
  claim result.tally().level == @level and result.tally().values == @values()

  if @is_behind() { :widened(@tally.widened_to(@level)) } else { :as_is(@tally) }
}

pub fn CaughtUp.tally(self) -> read Tally {
  match self {
    :as_is(tally) => tally
    :widened(tally) => tally
  }
}

// Unless it lags, each count is for one of the bins numbered `from..to`, or for a value outside
// them.
pub proof fn counts_are_few(lagging: LaggingTally, from: Int, to: Int) {
  spec outside =
    lagging.values().count(value => not from <= grid.bin_number(value, lagging.level) < to)

  require from <= to

  claim lagging.stored() <= max(to - from + outside, 2 * lagging.max_strays)

  tally.entries_are_few(lagging.tally, from, to)
}
