// Why reading and rounding a number lose nothing that the reader's units could show.
part of number

proof fn one_zero_can_go(number: Number, places: Int, kept: Int) {
  require number.rounded(places + 1) == 10 * kept
  claim number.rounded(places) == kept

  fine = number.denominator(places + 1)
  coarse = number.denominator(places)
  prove 2 * (10 * kept * fine - number.numerator(places + 1)).abs() <= fine
  prove 20 * (kept * coarse - number.numerator(places)).abs() <= coarse
}

// Whether the digits are the exact ones without the last few. If those weren't all 0, the digits
// are many, and both lie strictly between the same two multiples of ten.
spec fn is_cut_from(digits: Int, exact: Int, dropped: Int) -> Bool {
  tens = digits.floor_div(10)
  digits * pow10(dropped) == exact
    or (digits.abs() >= pow10(max_digits - 1)
      and digits % 10 != 0
      and 10 * tens * pow10(dropped) < exact < 10 * (tens + 1) * pow10(dropped))
}

proof fn dropping_a_digit(digits: Int, exact: Int, dropped: Int, digit: Int) {
  require digits >= pow10(max_digits - 1),
    dropped >= 0,
    0 <= digit <= 9,
    is_cut_from(digits, exact, dropped)
  claim is_cut_from(digits + Int(digit != 0 and digits % 10 == 0), 10 * exact + digit, dropped + 1)
}

// What a text says, given the longest mantissa that it starts with.
proof fn mantissa_ends(text: [u8], start: Int, at: Int) {
  require start == Int(text.get(0) is some('-' | '+')), start <= at <= text.size

  spec mantissa = text[start..at]

  require is_mantissa(mantissa)
  require at == text.size
    or not (text[at].is_digit() or (text[at] == '.' and not mantissa.has('.')))

  claim (written(text) is not none)
    == (mantissa.any(byte => byte.is_digit())
      and (at == text.size
        or (text[at] is 'e' | 'E' | 'd' | 'D' and parsed_int(text[at + 1..]) is not none)))
  claim if written(text) is some(exact) {
    exact.digits == (if text[0] == '-' { -figures(mantissa) } else { figures(mantissa) })
      and exact.exponent + decimals(mantissa)
        == if at == text.size { 0 } else { parsed_int(text[at + 1..]) else 0 }
  }
}

proof fn cut_numbers_agree(number: Number, exact: Written, places: Int) {
  require number.exponent >= exact.exponent, number.floor(places).abs() < 10_000_000_000_000_000
  require is_cut_from(number.digits, exact.digits, number.exponent - exact.exponent)
  claim number.agrees_with(exact, places)

  dropped = number.exponent - exact.exponent
  shift = number.exponent + places
  numerator = exact.digits * pow10(shift - dropped)
  denominator = pow10(dropped - shift)
  if shift >= 0 {
    prove number.floor(places) == number.digits * pow10(shift)
      and number.ceiling(places) == number.floor(places)
    prove number.digits.abs() <= number.floor(places).abs()
    if shift >= dropped {
      pow10_of_sum(dropped, shift - dropped)
    } else {
      pow10_of_sum(shift, dropped - shift)
    }

    prove numerator == number.floor(places) * denominator
  } else {
    pow10_of_sum(dropped, -shift)
    prove number.denominator(places) == 10 * pow10(-shift - 1)
    cut_quotients_agree(number.digits, exact.digits, dropped, pow10(-shift - 1))
  }
}

proof fn cut_quotients_agree(digits: Int, exact: Int, dropped: Int, tenth: Int) {
  require tenth > 0, is_cut_from(digits, exact, dropped)

  spec divisor = 10 * tenth
  claim digits.floor_div(divisor) == exact.floor_div(divisor * pow10(dropped))
  claim digits.ceil_div(divisor) == exact.ceil_div(divisor * pow10(dropped))

  scale = pow10(dropped)
  low = digits.floor_div(divisor)
  if digits == low * divisor {
    prove exact == low * (divisor * scale)
  } else {
    tens = digits.floor_div(10)
    prove low * tenth <= tens and tens + 1 <= (low + 1) * tenth
    prove low * (divisor * scale) < exact < (low + 1) * (divisor * scale)
  }
}
