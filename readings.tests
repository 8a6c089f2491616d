test millionths_of {
  0.000001       => 1
  0.0625         => 62_500
  0.254          => 254_000
  0.3            => 300_000
  15.0           => 15_000_000
  1_000_000.0    => 1_000_000_000_000
  0.0            => none
  -0.1           => none
  0.0000005      => none
  0.0000015      => none
  1.0 / 3.0      => none
  0.1 + 0.2      => none
  1000000.000001 => none
  1_000_001.0    => none
  1e300          => none
  F64.nan()      => none
  F64.infinity() => none
}

test "every decimal in range is a step, and the F64s beside it aren't" (millionths: Millionths) {
  step = F64.from_decimal(millionths, -6)
  expect millionths_of(step) == millionths
  expect millionths_of(step.nextafter(each(0.0, F64.infinity()))) is none
}

fn reading_at(millionths: Millionths, value: F64) -> Reading? {
  Scale.new(millionths).reading_of(grid.cell_of(value) else panic("not finite"))
}

test reading_at {
  100_000, 18.299999237060547           => 183
  100_000, 0.85                         => 9
  100_000, 0.8499999999999999           => 8
  100_000, -0.05                        => 0
  100_000, -0.05000000000000001         => -1
  100_000, -5e-324                      => 0
  100_000, 1e14                         => 1_000_000_000_000_000
  100_000, -1e14                        => -1_000_000_000_000_000
  100_000, 100_000_000_000_000.02       => none
  100_000, -9.9e37                      => none
  999_999_999_999, 999_999_999_999e9    => 1_000_000_000_000_000
  999_999_999_999, 9.999999999990002e20 => none
}

test "a reading and its low edge count with it, and the F64 below that edge doesn't" (
  millionths: Millionths,
  drawn: Reading,
) {
  scale = Scale.new(millionths)
  for shift in 0..=last_step_level {
    reading = drawn >> shift
    expect reading_at(millionths, scale.multiple(reading)) == reading
    if reading > -most_steps {
      expect scale.reading_of(scale.edge_below(reading, 0)) == reading
      expect scale.reading_of(scale.edge_below(reading, 0) - 1) == reading - 1
    }
  }
}
