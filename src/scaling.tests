test "values that share a step need few bits, however far apart they are" {
  spread = Spread.of_values([-2000, 4000, 0])
  expect spread.exact_bits() == 2
  expect spread.scale(2) == Scale { base: -1000, step: 1000, bits: 2 }
  expect spread.scale(1) == Scale { base: -1000, step: 3000, bits: 1 }
  expect Spread.of_values([14, 14]).scale(1) == Scale { base: 7, step: 1, bits: 1 }
}

fn expect_every_scale_covers(values: [Halves]) {
  spread = Spread.of_values(values)
  for bits in 1..=spread.exact_bits() {
    scale = spread.scale(bits)
    for value in values {
      code = Int(code_for(scale, value))
      expect code < 1 << bits
      expect (2 * (scale.base + code * scale.step) - value).abs() <= spread.worst_rounding(bits)
    }
  }
}

test "at every width, each value has a code that's as near as promised" (
  first: Halves,
  rest: List<Halves>,
) {
  expect_every_scale_covers([first] + rest)
}

test "the widest spreads fit in 32 bits" {
  top = i32(2 * number.max_units)
  low: Halves = each(-top, -top + 3, top - i32((1 << 31) - 2) - 4, 0)
  expect_every_scale_covers([low, low + 2, top])
}

test "a wide spread with a common step leaves room for its spare codes" {
  expect_every_scale_covers([1871612354, -1999437417, 14])
  expect_every_scale_covers([-2_000_000_000, each(0, 1_000_000_000, -1_999_999_996), 2_000_000_000])
}
