// Chooses the scale that turns values into narrow codes.
import ./number { Halves, Units, divides }
import ./packed { Bits, Scale }

// The lowest and highest of some values, in whole units, and the largest step that lands on them
// all.
pub type Spread { low: Units, high: Units, divisor: Int } where low <= high, divisor >= 1
  claim (@high - @low) % @divisor == 0 and @divisor <= 2 * number.max_units

pub spec fn Spread.has(self, value: Halves) -> Bool { 2 * @low <= value <= 2 * @high + 1 }

// Whether the value's whole units are between those of the scale's lowest and highest codes.
pub spec fn covers(scale: Scale, value: Halves) -> Bool {
  2 * scale.base <= value <= 2 * (scale.base + scale.span()) + 1
}

pub fn Spread.of_values(values: [Halves]) -> Spread {
  require values.size > 0
  claim every value in values { result.has(value) }

  first = units_below(values[0])
  var low = first, high = first, divisor = 0
  for value in values {
    invariant -number.max_units <= low <= first <= high <= number.max_units
    invariant 0 <= divisor <= 2 * number.max_units

    // Steps of the divisor from the first value land on both ends.
    invariant divides(divisor, first - low) and divides(divisor, high - first)

    spec (earlier, below, above) = (divisor, first - low, high - first)
    units = units_below(value)
    low = min(low, units)
    high = max(high, units)
    if divisor != 1 { divisor = divisor.gcd((units - first).abs()) }

    // The new divisor is a factor of the earlier one, so it still lands on both ends.
    proof {
      number.factors_divide(divisor, earlier, below)
      number.factors_divide(divisor, earlier, above)
    }
  }

  prove divisor == 0 or high - low == divisor * ((first - low) / divisor + (high - first) / divisor)

  Spread { low, high, divisor: max(divisor, 1) }
}

// Rounds a value down to whole units.
inline fn units_below(value: Halves) -> Units {
  claim 2 * result <= value <= 2 * result + 1

  Int(value) >> 1
}

// Returns the width that holds every value to the unit. More bits than this gain nothing.
pub fn Spread.exact_bits(self) -> Bits {
  spec steps = (@high - @low) / @divisor
  claim steps < 1 << result and (result == 1 or 1 << result <= 2 * steps)

  max(((@high - @low) / @divisor).bit_width(), 1)
}

// Returns the finest scale of this width that covers the values.
pub fn Spread.scale(self, bits: Bits) -> Scale {
  require bits <= @exact_bits()
  claim result.bits == bits
  claim result.base <= @low and @high <= result.base + result.span()

  step = if bits == @exact_bits() { @divisor } else { (@high - @low).ceil_div((1 << bits) - 1) }

  // Spare codes go above the highest value, except for any that wouldn't fit in 32 bits there.
  excess = max(@low + ((1 << bits) - 1) * step - Int(i32.max_value()), 0)
  Scale { base: i32(@low - excess.round_up(step)), step: i32(step), bits }
}

// Returns the most that a value can be from its code's, in halves.
pub fn Spread.worst_rounding(self, bits: Bits) -> Int {
  require bits <= @exact_bits()
  claim 1 <= result <= 1 << 31

  if bits == @exact_bits() { 1 } else { Int(@scale(bits).step) + 1 }
}

// Returns the nearest code to a value that the scale covers.
pub inline fn code_for(scale: Scale, value: Halves) -> u32 {
  proved require covers(scale, value)
  claim result < 1 << scale.bits and result * scale.step <= scale.span()
  claim 2 * (scale.base + Int(result) * scale.step - units_below(value)).abs() <= scale.step

  step = u32(scale.step)
  (u32(units_below(value) - scale.base) + step / 2) / step
}
