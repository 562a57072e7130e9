// Chooses the scale that turns values into narrow codes.
import ./number { Halves, Units }
import ./packed { Bits, Scale }

// The lowest and highest of some values, in whole units, and the largest step that lands on them
// all.
pub type Spread { low: Units, high: Units, divisor: Int } where low <= high, divisor >= 1

pub fn Spread.of_values(values: [Halves]) -> Spread {
  require values.size > 0

  first = whole_units(values[0])
  var low = first, high = first, divisor = 0
  for value in values {
    units = whole_units(value)
    low = min(low, units)
    high = max(high, units)
    if divisor != 1 { divisor = divisor.gcd((units - first).abs()) }
  }

  Spread { low, high, divisor: max(divisor, 1) }
}

inline fn whole_units(value: Halves) -> Units { Int(value) >> 1 }

// Returns the width that holds every value to the unit. More bits than this gain nothing.
pub fn Spread.exact_bits(self) -> Bits { max(((@high - @low) / @divisor).bit_width(), 1) }

// Returns the finest scale of this width that covers the values.
pub fn Spread.scale(self, bits: Bits) -> Scale {
  require bits <= @exact_bits()

  step = if bits == @exact_bits() { @divisor } else { (@high - @low).ceil_div((1 << bits) - 1) }

  // Spare codes go above the highest value, except for any that wouldn't fit in 32 bits there.
  excess = max(@low + ((1 << bits) - 1) * step - Int(i32.max_value()), 0)
  Scale { base: i32(@low - excess.round_up(step)), step: i32(step), bits }
}

// Returns the most that a value can be from its code's, in halves.
pub fn Spread.worst_rounding(self, bits: Bits) -> Int {
  if bits == @exact_bits() { 1 } else { Int(@scale(bits).step) + 1 }
}

// Returns the nearest code to a value that the scale covers.
pub inline fn code_for(scale: Scale, value: Halves) -> u32 {
  step = u32(scale.step)
  (u32(whole_units(value) - scale.base) + step / 2) / step
}
