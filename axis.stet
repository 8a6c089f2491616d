// Turns values into positions on the grid, and bins back into F64s. All of the code that depends on
// whether there's a step is here.
//
// Without a step, a value's position is the value itself. With one, it's the number of the value's
// reading, so that a bin at level n covers 2^n readings.

import ./extremes { Extremes }
import ./grid { Cell, Level, value_of }
import ./readings { Scale }

// How wide the bins are at first.
pub type Start = at_level(Level) | one_step(Scale)

// A position doesn't say which value had it, and strays aren't rounded. So with a step, the lowest
// and highest values are also kept as they were given.
type Stepped { scale: Scale, unrounded: Extremes }

pub type Axis { pub readonly start_level: Level, stepped: Stepped? }
  claim @stepped is none or @start_level == 0

pub spec fn Axis.scale(self) -> Scale? { @stepped?.scale }

pub spec fn position_on(scale: Scale?, value: Cell) -> Cell {
  if scale is some(known) { known.reading_of(value) else 0 } else { value }
}

// The values that have these positions.
pub spec fn Axis.values_at(self, positions: [Cell]) -> [Cell] {
  if @stepped is some(stepped) { stepped.unrounded.values() } else { positions }
}

// Whether it has been given just the values that have these positions, and has as much room.
pub spec fn Axis.agrees_with(self, positions: Extremes) -> Bool {
  if @stepped is some(stepped) {
    stepped.unrounded.max_strays() == positions.max_strays()
      and every value in stepped.unrounded.values() { stepped.scale.reading_of(value) is not none }
      and positions.values()
        == stepped.unrounded.values().map(value => position_on(stepped.scale, value))
  } else {
    true
  }
}

// How many values it holds in memory.
pub spec fn Axis.stored(self) -> Int {
  if @stepped is some(stepped) { stepped.unrounded.stored() } else { 0 }
}

pub fn Axis.new(start: Start, max_strays: Size) -> Axis {
  match start {
    :at_level(start_level) => Axis { start_level, stepped: none }
    :one_step(scale) => Axis {
      start_level: 0,
      stepped: Stepped { scale, unrounded: Extremes.new(max_strays) },
    }
  }
}

pub fn Axis.step(self) -> F64? { (try @stepped).scale.multiple(1) }

pub fn Axis.starts_like(self, other: Axis) -> Bool {
  @start_level == other.start_level and @stepped?.scale == other.stepped?.scale
}

// It's none if the value is out of range.
pub inline fn Axis.position_of(self, value: Cell) -> Cell? {
  stepped = @stepped else return value
  try stepped.scale.reading_of(value)
}

// Keeps what `values_outside` will need to know about a value.
pub inline fn Axis.remember(edit self, value: Cell) {
  if edit @stepped is some(stepped) { _ = stepped.unrounded.offer(value) }
}

pub fn Axis.merge(edit self, other: Axis) {
  require @room() == other.room()

  if edit @stepped is some(ours) and other.stepped is some(theirs) {
    ours.unrounded.merge(theirs.unrounded)
  }
}

// How many values it keeps at each end.
pub fn Axis.room(self) -> Int? { @stepped?.unrounded.lowest.capacity }

// The values that aren't between two edges, as they were given.
pub fn Axis.values_outside(self, positions: Extremes, low: F64, high: F64) -> List<Cell> {
  given = if @stepped is some(stepped) { stepped.unrounded } else { positions }
  given.outside(low, high)
}

internal fn Axis.width_at(self, level: Level) -> F64 {
  require @stepped is none or level <= readings.last_step_level

  if @stepped is some(stepped) { stepped.scale.multiple(1 << level) } else { grid.width_at(level) }
}

internal inline fn Axis.low_edge(self, bin: Cell, level: Level) -> F64 {
  proved require @scale() is none or readings.has_bin(bin, level)

  stepped = @stepped else return grid.lower_edge(bin, level)
  value_of(stepped.scale.edge_below(bin, level))
}

internal inline fn Axis.high_edge(self, bin: Cell, level: Level) -> F64 {
  proved require @scale() is none or readings.has_bin(bin, level)

  stepped = @stepped else return grid.upper_edge(bin, level)
  value_of(stepped.scale.edge_below(bin + 1, level))
}

// The lowest and highest reading between two edges. It's none if there's no step.
pub fn Axis.readings_between(self, low: F64, high: F64) -> (F64, F64)? {
  scale = (try @stepped).scale
  (lowest, highest) = try scale.between(low, high)
  (scale.multiple(lowest), scale.multiple(highest))
}
