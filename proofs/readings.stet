part of readings

// A value counts with this reading or a higher one exactly when it reaches the reading's low edge.
pub proof fn edge_divides(scale: Scale, edge: Cell, reading: Int, value: Cell) {
  require rounds_to((2 * reading - 1) * scale.millionths, edge)
  claim if scale.reading_of(value) is some(own) { (edge <= value) == (reading <= own) }

  decimals.rounding_divides((2 * reading - 1) * scale.millionths, edge, value)
  if scale.reading_of(value) is some(own) {
    prove if reading <= own {
      (2 * reading - 1) * scale.millionths <= (2 * own - 1) * scale.millionths
    }
  }
}

// A value that's in range is between the edges of the first and last readings that are.
proof fn range_is_inside_edges(scale: Scale, value: Cell) {
  claim scale.has_in_range(value) == (value.abs() <= scale.limit)
  claim if value.abs() <= scale.limit {
    rounds_to_at_most((-2 * most_steps - 1) * scale.millionths, value)
      and not rounds_to_at_most((2 * most_steps + 1) * scale.millionths, value)
  }

  last = 2 * most_steps * scale.millionths
  decimals.rounding_divides(last, scale.limit, value.abs() - 1)
  decimals.rounding_is_symmetric(last, scale.limit)
  decimals.rounding_is_close(last, scale.limit, scale.millionths)
  decimals.rounding_is_close(-last, -scale.limit, scale.millionths)
  grid.same_order(value, scale.limit)
  grid.same_order(value + 1, scale.limit + 1)
  grid.same_order(-scale.limit - 1, value)
  grid.same_order(-scale.limit, value + 1)
}

pub proof fn typed_is_unique(a: F64, b: F64, amount: Int) {
  require is_typed(a, amount), is_typed(b, amount)
  claim identical(a, b)

  if grid.cell_of(a) is some(ours) and grid.cell_of(b) is some(theirs) {
    decimals.rounding_divides(amount, ours, theirs)
    decimals.rounding_divides(amount, theirs, ours)
  }
}

// No two steps are typed as the same F64, and a step is above zero.
proof fn step_is_found(step: F64, millionths: Millionths) {
  claim if is_typed(step, 2 * millionths) and grid.cell_of(step) is some(cell) {
    0 < cell
      and Near.of(cell) is not none
      and rounds_to_at_most(2 * millionths, cell)
      and not rounds_to_at_most(2 * millionths + 1, cell)
  }

  if grid.cell_of(step) is some(cell) and rounds_to(2 * millionths, cell) {
    decimals.rounding_is_close(2 * millionths, cell, 1)
    decimals.rounding_divides(2 * millionths, cell, 0)
    decimals.rounding_divides(2 * millionths, cell, nearest(2 * millionths))
    decimals.rounding_divides(2 * millionths, nearest(2 * millionths), cell)
  }
}

// Whether `millionths_of` works its way from this F64 to these millionths.
spec fn leads_to(step: F64, millionths: Millionths) -> Bool {
  grid.cell_of(step) is some(cell)
    and Near.of(cell) is some(near)
    and last_amount_up_to(near) == 2 * millionths
    and nearest(2 * millionths) == cell
}

proof fn every_step_is_found(step: F64) {
  claim every millionths: Millionths {
    not is_typed(step, 2 * millionths) or leads_to(step, millionths)
  }

  prove every millionths: Millionths {
    not is_typed(step, 2 * millionths) or leads_to(step, millionths)
  } by {
    step_is_found(step, millionths)
    if is_typed(step, 2 * millionths) and grid.cell_of(step) is some(cell) {
      decimals.rounding_divides(2 * millionths, cell, nearest(2 * millionths))
    }
  }
}

pub proof fn step_decides(a: Scale, b: Scale) {
  claim (a == b) == (a.multiple(1) == b.multiple(1))

  step_is_found(a.multiple(1), a.millionths)
  step_is_found(b.multiple(1), b.millionths)
  decimals.rounding_divides(2 * most_steps * a.millionths, a.limit, b.limit)
  decimals.rounding_divides(2 * most_steps * b.millionths, b.limit, a.limit)
}

pub proof fn bin_starts_near(bin: Int, level: Level) {
  require level <= last_step_level,
    -(1 << (last_step_level - level)) <= bin <= 1 << (last_step_level - level)
  claim -(1 << last_step_level) <= bin * (1 << level) <= 1 << last_step_level
}

pub proof fn reading_has_bin(reading: Reading, level: Level) {
  require level <= last_step_level
  claim has_bin(grid.bin_number(reading, level), level)
}

// Even once they're rounded, a reading is above the edge below it, and below the next edge.
pub proof fn reading_is_inside(scale: Scale, edge: F64, start: Steps, reading: Steps) {
  require is_typed(edge, (2 * start - 1) * scale.millionths)
  claim (edge <= scale.multiple(reading)) == (start <= reading)
  claim (scale.multiple(reading) < edge) == (reading < start)
  claim scale.first_from(edge) == start

  amount = (2 * start - 1) * scale.millionths
  if grid.cell_of(edge) is some(cell) {
    decimals.rounding_is_close(amount, cell, scale.millionths)
    decimals.rounding_divides(amount, cell, nearest(i128(2 * start - 1) * scale.millionths))
    decimals.rounding_divides(amount, nearest(i128(2 * start - 1) * scale.millionths), cell)
    shown = nearest(i128(2 * reading) * scale.millionths)
    decimals.rounding_divides(2 * reading * scale.millionths, shown, cell - 1)
    prove if start <= reading { amount + scale.millionths <= 2 * reading * scale.millionths }
    prove if reading < start { 2 * reading * scale.millionths <= amount - scale.millionths }
    decimals.furthest_is_beyond(i128(2 * start - 1) * scale.millionths)
    last = last_amount_up_to(cell - 1)
    prove amount - scale.millionths <= last < amount
  }
}

pub proof fn edges_enclose(scale: Scale, low: F64, high: F64, start: Steps, end: Steps) {
  require start < end
  require is_typed(low, (2 * start - 1) * scale.millionths)
  require is_typed(high, (2 * end - 1) * scale.millionths)
  claim scale.between(low, high) is some((lowest, highest))
    and lowest == start
    and highest == end - 1
  claim every reading: Steps {
    (low <= scale.multiple(reading) < high) == (start <= reading < end)
  }

  prove every reading: Steps {
    (low <= scale.multiple(reading) < high) == (start <= reading < end)
  } by {
    reading_is_inside(scale, low, start, reading)
    reading_is_inside(scale, high, end, reading)
  }
}
