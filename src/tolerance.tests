import big

fn allowance_of(text: Str, value: Str, places: Places) -> u32 {
  tolerance = Tolerance.read(text) else panic("a tolerance")
  tolerance.allowance(Number.read(value) else panic("a number"), places)
}

test "a tolerance is an amount, a percentage or both" {
  expect allowance_of(each("2.5", "1%", "0.4%+1.5", "0%+2.5", "1e+0%", "+1.%+0"), "-250", 2) == 250
  expect allowance_of("100%", "7", 0) == 7 and allowance_of("1%", "0", 9) == 0
}

test "any other form is refused" {
  expect Tolerance.read(
    each("", "%", "%+1", "1%+", "1%%", "1%2", "1%-2", "1%+2%", "1+2", "2+1%", "1 %", "1% + 2")
  ) is none
  expect Tolerance.read(each("-1", "-1%", "1%+-2", "100.0000000000000000001%", "1e300%")) is none
}

test "the two parts are added before they're rounded down" {
  expect allowance_of("1%+0.6", "40", 0) == 1 and allowance_of("1%+0.6", "39.9999999999", 0) == 0
  expect allowance_of("50%+1e-18", "1.99999999999999999", 0) == 0
  expect allowance_of("50%+5e-18", "1.99999999999999999", 0) == 1
  expect allowance_of("1e-999%+1", "1e-999", 0) == 1 and allowance_of("1%+1e-999", "100", 0) == 1
}

test "an allowance that no answer could be past isn't counted further" {
  expect allowance_of("4294967294", "0", 0) == 4_294_967_294
  expect allowance_of(each("4294967296", "1e999", "100%+4e9"), "9e8", 0) == u32.max_value()
}

test "an allowance is what exact arithmetic gives" (digits: [u32; 5], shifts: [u8; 3]) {
  // The value and the percentage have up to 18 digits, and each part is near or far below a unit.
  value = Int(digits[0]) % 1_000_000_000 * 1_000_000_000 + Int(digits[1]) % 1_000_000_000
  percent = Int(digits[2]) % 1_000_000_000 * 1_000_000_000 + Int(digits[3]) % 1_000_000_000
  (value_places, amount_places) = (Int(shifts[0]) % 30, Int(shifts[1]) % 30)
  percent_places = "{percent}".size - 2 + Int(shifts[2]) % 5
  places = each(0, 5, 12)

  fine = 60
  exact = power(fine - value_places - percent_places - 2)
    .mul_int(value)
    .mul_int(percent)
    .add(power(fine - amount_places).mul_int(digits[4]))
  expected = exact.div_rounded(power(fine - places), :floor)?.to_int() else Int.max_value()

  text = "{percent}e{-percent_places}%+{digits[4]}e-{amount_places}"
  expect allowance_of(text, "{each("", "-")}{value}e-{value_places}", places)
    == min(expected, Int(u32.max_value()))
}

fn power(n: Int) -> big.Integer { big.Integer.from_int(10).pow(n) }
