import ./grid { value_of }

fn shown(amount: Amount) -> F64 { value_of(nearest(amount)) }

// Writes the decimal out, and has Stet's own reader of numbers round it.
fn typed(amount: i128) -> F64 { "{amount * 5}e-7".to_float() else panic("not a number") }

expect shown(36_300_000) == 18.15 and shown(-90_000) == -0.045 and shown(1) == 0.0000005
expect shown(0).bits() == 0

test "a decimal that's halfway between two F64s goes to the even one" {
  sign = each(1, -1)
  expect shown(sign * i128((1 << 53) + 1) * per_one) == F64(sign * (1 << 53))
  expect shown(sign * i128((1 << 53) + 3) * per_one) == F64(sign * ((1 << 53) + 4))
  expect shown(sign * (i128((1 << 53) + 1) * per_one + 1)) == F64(sign * ((1 << 53) + 2))
}

test "an amount of any size is shown as typing it would give" (drawn: Amount) {
  for shift in 0..=91 {
    expect shown(drawn >> shift).bits() == typed(drawn >> shift).bits()
  }
}

test "so is one beside a power of two, where the gap between F64s changes" {
  sign = each(1, -1)
  for exponent in 0..=90 {
    power = (i128(per_one) << exponent) >> 20
    for gap in [0, power >> 54, power >> 53, power >> 52] {
      for amount in [power - gap - 1, power - gap, power + gap, power + gap + 1] {
        expect shown(sign * amount) == typed(sign * amount)
      }
    }
  }
}

test "the last amount up to a value is typed as no more, and the next as more" (drawn: Near) {
  // Most cells are of tiny values, so this also moves one to each scale from 2^-30 up.
  scaled = List.filled_by(100, at => drawn.sign() * ((993 + at) << 52) + drawn % (1 << 52))
  for cell in scaled + [drawn] {
    last = last_amount_up_to(cell)
    expect typed(last) <= value_of(cell) < typed(last + 1)
  }
}
