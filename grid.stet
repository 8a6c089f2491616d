// The grid that all bins lie on.
//
// Every finite F64 is a whole number of units, where a unit is 2^-1074. At level n the bins are 2^n
// units wide and start from zero, so a value's bin has the number floor(units / 2^n). Bins 2k and
// 2k + 1 of one level are bin k of the next, which is why they only ever combine whole.

part proofs/grid

// At the last level, one bin holds every negative value and another holds the rest.
pub const last_level = 2098

pub type Level = Int where 0 <= it <= last_level

const fraction_bits = 52
const largest_cell = 0x7fef_ffff_ffff_ffff

// A cell, or one step past the last of them at either end, which stands for an infinity.
type Packed = Int where -largest_cell - 1 <= it <= largest_cell + 1

// The number of a bin that some F64 falls in. It may be over 2,000 bits long, but only its first 53
// can be set, so it's packed as an F64's bits are, and negated if it's negative. Cells compare as
// their numbers do, and a value is the same thing as its cell at level 0.
pub type Cell = Int where -largest_cell <= it <= largest_cell

// The number that a cell stands for.
pub spec fn number(cell: Int) -> Int {
  opaque

  digits(cell) * (1 << zeros(cell))
}

// The number of the bin that a value falls in.
pub spec fn bin_number(value: Int, level: Int) -> Int { halved(number(value), level) }

// floor(n / 2^times).
pub spec fn halved(n: Int, times: Int) -> Int {
  if times <= 0 { n } else { halved(n, times - 1) >> 1 }
}

pub spec fn ascends(cells: [Cell]) -> Bool {
  every j in 0..cells.size {
    every i in 0..j { cells[i] <= cells[j] }
  }
}

// How many units an F64 is, read from its bits. The infinities count as 2^2098 and its negative.
pub spec fn units(value: F64) -> Int { number(pack(value)) }

// Whether `edge` is an exact number of units, rounded up to an F64 that isn't -0.0. A number that's
// as far out as an infinity becomes that infinity.
pub spec fn is_edge(edge: F64, exact: Int) -> Bool {
  opaque

  infinity = number(largest_cell + 1)
  not edge.is_nan()
    and edge.bits() != 1 << 63
    and number(pack(edge) - 1) < max(-infinity, min(exact, infinity)) <= units(edge)
}

spec fn pack(value: F64) -> Int {
  if value.bits() >= 1 << 63 { -Int(value.bits() - (1 << 63)) } else { Int(value.bits()) }
}

spec fn zeros(cell: Int) -> Int { max(max(cell, -cell) / (1 << 52) - 1, 0) }

spec fn digits(cell: Int) -> Int {
  if cell < 0 { cell + zeros(cell) * (1 << 52) } else { cell - zeros(cell) * (1 << 52) }
}

// Returns none for a NaN or an infinity. Both zeros have the same cell.
pub fn cell_of(value: F64) -> Cell? {
  claim (result is not none) == value.is_finite()
  claim if result is some(cell) { value_of(cell) == value }

  magnitude = try Cell.of(Int(value.bits() & 0x7fff_ffff_ffff_ffff))
  if value < 0.0 { -magnitude } else { magnitude }
}

// The value that has this cell at level 0.
pub fn value_of(cell: Cell) -> F64 {
  claim result.is_finite() and units(result) == number(cell)

  unpack_float(cell)
}

// Twice the number that's halfway from this cell to the next, as `result.0 * 2^result.1`.
pub fn sum_with_next(cell: Cell) -> (Int, Int) {
  claim number(cell) + number(cell + 1) == result.0 * (1 << result.1)
  claim -(1 << 54) < result.0 < 1 << 54
  claim result.1 == max((if cell < 0 { -cell - 1 } else { cell }) / (1 << 52) - 1, 0)

  nearer_zero = if cell < 0 { -cell - 1 } else { cell }
  proof next_number(nearer_zero)
  spare = zeros_of(nearer_zero)
  sum = 2 * without_zeros(nearer_zero, spare) + 1
  (if cell < 0 { -sum } else { sum }, spare)
}

// The bin that contains this one, some levels further up.
pub fn widen(cell: Cell, levels: Level) -> Cell {
  claim number(result) == bin_number(cell, levels)

  proof widening(cell, levels)
  spare = zeros_of(cell)
  if levels <= spare { return without_zeros(cell, levels) }

  // Shifting any further would leave the same 0 or -1.
  without_zeros(cell, spare) >> min(levels - spare, 63)
}

// How many bins further along `to` is than `from`, or none if that's too many for a Size.
pub fn distance(from: Cell, to: Cell) -> Size? {
  require from <= to

  claim if result is some(steps) {
    steps == number(to) - number(from)
  } else {
    number(to) - number(from) > 1 << 56
  }

  proof far_apart(from, to)
  if from == to { return 0 }

  // Most bins' numbers are small enough to be their own cells, and this is in the path of `add`.
  if -(1 << 53) < from and to < 1 << 53 { return to - from }

  // A number that ends in this many zeros is further than any Size from its nearest neighbor.
  if max(zeros_of(from), zeros_of(to)) > 60 { return none }
  Size.of(unpack_small(to) - unpack_small(from))
}

// The least F64 that isn't below the bin. It's minus infinity if the bin starts below all of them.
// Any bins just below this one that have no cell start there too.
pub fn lower_edge(cell: Cell, level: Level) -> F64 {
  claim every bin in number(cell - 1) + 1..=number(cell) { is_edge(result, bin * (1 << level)) }

  proof start_is_edge(cell, level)
  unpack_float(start_of(cell, level))
}

// The least F64 that's above the bin, which may be infinity.
pub fn upper_edge(cell: Cell, level: Level) -> F64 {
  claim is_edge(result, (number(cell) + 1) * (1 << level))

  proof start_is_edge(cell + 1, level)
  unpack_float(start_of(cell + 1, level))
}

pub fn width_at(level: Level) -> F64 {
  claim result > 0.0 and units(result) == 1 << level

  unpack_float(start_of(1, level))
}

// Returns none unless the width is a finite power of two.
pub fn level_of(width: F64) -> Level? {
  claim if result is some(level) {
    level < last_level and width == width_at(level)
  } else {
    every level in 0..last_level { width != width_at(level) }
  }

  cell = try cell_of(width)
  if cell <= 0 { return none }
  spare = zeros_of(cell)
  digits_left = without_zeros(cell, spare)
  if digits_left.is_power_of_two() { spare + digits_left.trailing_zeros() } else { none }
}

// Where a bin starts, in units. It's an infinity if no cell is that far out.
fn start_of(bin: Packed, level: Level) -> Packed {
  spec infinity = number(largest_cell + 1)

  claim number(result) == max(-infinity, min(number(bin) * (1 << level), infinity))

  if bin == 0 { return 0 }

  // Doubling fills up the 53 digits first, and after that it adds to the zeros that are left off.
  shift = min(level, max(fraction_bits + 1 - bin.abs().bit_width(), 0))
  (shifted, more_zeros) = (bin.abs() << shift, level - shift)
  is_too_far = more_zeros > (largest_cell - shifted) >> fraction_bits
  magnitude = if is_too_far { largest_cell + 1 } else { shifted + (more_zeros << fraction_bits) }
  proof digits_have_room(bin.abs(), shift)
  proof doubling(bin.abs(), shift, more_zeros)
  proof same_order(shifted + more_zeros * (1 << 52), largest_cell + 1)
  proof next_number(magnitude)
  proof next_number(bin.abs())
  if bin < 0 { -magnitude } else { magnitude }
}

// How many zeros the packing leaves off the end of a cell's number.
fn zeros_of(cell: Cell) -> Int { max((cell.abs() >> fraction_bits) - 1, 0) }

// Divides a cell's number by 2^count, by dropping that many of the zeros that it leaves off.
fn without_zeros(cell: Cell, count: Int) -> Cell {
  require 0 <= count <= zeros_of(cell)

  if cell < 0 { cell + (count << fraction_bits) } else { cell - (count << fraction_bits) }
}

fn unpack_small(cell: Cell) -> i128 {
  require zeros_of(cell) <= 60

  claim result == number(cell)
  claim -(1 << 113) <= result <= 1 << 113

  spare = zeros_of(cell)
  i128(without_zeros(cell, spare)) * (1 << spare)
}

// Reads a packed number as that many units.
fn unpack_float(packed: Packed) -> F64 {
  claim pack(result) == packed and not result.is_nan() and result.bits() != 1 << 63

  magnitude = F64.from_bits(u64(packed.abs()))
  if packed < 0 { -magnitude } else { magnitude }
}
