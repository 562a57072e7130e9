fn number(text: Str) -> Number { Number.read(text) else panic("not a number") }

test "each way to write a number gives the same one" {
  expect number(
    each("1500", "+1500.", "1500.000", "001500", "1.5e3", ".15E+4", "1.5D+03", "15000d-1")
  ) == Number { digits: 15, exponent: 2 }
  expect number(each("0", "-0.0", "0e5000")) == Number { digits: 0, exponent: 0 }
  expect number("-0.025") == Number { digits: -25, exponent: -3 }
}

test "what isn't a number is refused" {
  expect Number.read(
    each("", "-", ".", "e3", "1e", "1e+", "1.2.3", "1 2", "nan", "inf", "0x10", "--1")
  ) is none
  expect Number.read(each("1e1000", "1e-1000", "1e9223372036854775807")) is none
}

test "no bytes make the parser panic" (text: List<u8>) { _ = Number.read(text) }

test "a number is counted in units" {
  expect number("12.34").units(3, :floor) == 12340
  expect number("-12.34").units(1, :floor) == -124
  expect number("12.36").units(1, :half_even) == 124
  expect number("1200").units(-2, :floor) == 12
  expect number("1e9").units(0, :floor) == max_units
  expect number(each("1000000001", "-1e10", "1e300")).units(0, :floor) is none
}

test "a number is whole in a unit that holds all of its digits" {
  expect number(each("0", "1200", "-1e300")).is_whole(-2) and number("-2.5").is_whole(1)
  expect not number(each("1250", "-2.5", "1e-300")).is_whole(-2)
}

test "a value between two units is odd, however slightly it's off" {
  expect number("2.5").halves(1) == 50
  expect number(each("2.55", "2.5000000000000000000000001", "2.5999999999999999999999")).halves(1)
    == 51
  expect number("1e-300").halves(1) == 1
  expect number("-1e-300").halves(1) == -1
}

test "halves agree with plain division" (digits: i32, written: u8, wanted: u8) {
  places = Int(written) % 10
  kept = Int(wanted) % 10
  scaled = Int(digits) * Int(10).pow(kept)
  divisor = Int(10).pow(places)
  expected = 2 * scaled.floor_div(divisor) + Int(scaled % divisor != 0)
  actual = number("{digits}e-{places}").halves(kept)
  expect if expected.abs() <= 2 * max_units { actual == i32(expected) } else { actual is none }
}

test "the places that a number needs, and the most that it allows" {
  expect number("12.50").places_needed() == 1
  expect number("12.50").places_allowed() == 7
  expect number("-999999999").places_allowed() == 0
  expect number("1e9").places_allowed() == -1
  expect number("0").places_allowed() is none
}

expect units_text(-5, 2) == "-0.05" and units_text(1250, 2) == "12.50"
expect units_text(12, -2) == "1200" and units_text(0, -2) == "0" and units_text(-7, 0) == "-7"

test "units read back as they were written" (units: Units, places: i8) {
  expect number(units_text(units, places)).units(places, :floor) == units
}

test "the distance to a whole unit is in thousandths, rounded up" {
  expect number(each("0", "1200", "-2.5")).thousandths_off(1) == 0
  expect number(each("2.53", "-2.57", "2.529901")).thousandths_off(1) == 300
  expect number("0.0123456789012345678").thousandths_off(0) == 13
  expect number(each("1e-300", "0.99999999999999999")).thousandths_off(0) == 1
}

test "keys sort as their numbers do" (a: i32, b: i32, shift: u8, exponent: i8) {
  zeros = Int(shift) % 9
  (left, right) = (number("{a}e{Int(exponent) + zeros}"), number("{b}e{exponent}"))
  expect (left.sort_key() < right.sort_key()) == (Int(a) * Int(10).pow(zeros) < b)
}
