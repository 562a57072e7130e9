// An axis of a table, and the arithmetic for interpolating along it.
import ./number { Places, Units }

// What a column of the table measures, and the unit that its integers count.
pub data Column { name: Text, places: Places }

pub fn Column.text(self, units: Int) -> Text { number.units_text(units, @places) }

pub data Axis { column: Column, breakpoints: Breakpoints }

pub type Breakpoints = List<Units> where it.size > 0, every i in 1..it.size { it[i - 1] < it[i] }

pub fn Axis.first(self) -> Units { @breakpoints[0] }
pub fn Axis.last(self) -> Units { @breakpoints[@breakpoints.size - 1] }

// How far a coordinate is from one breakpoint to the next, in 31 bits.
const fraction_bits = 31
const whole = 1 << fraction_bits
pub type Fraction = u32 where it < whole

pub fn fraction_between(low: Units, high: Units, coordinate: Units) -> Fraction {
  require low <= coordinate < high
  claim (result == 0) == (coordinate == low)

  u32((coordinate - low) * whole / (high - low))
}

// Returns the number that's this fraction of the way from low to high, to the nearest integer.
pub inline fn mix(low: u32, high: u32, fraction: Fraction) -> u32 {
  claim min(low, high) <= result <= max(low, high)
  claim if fraction == 0 { result == low }

  u32((u64(low) * (whole - fraction) + u64(high) * fraction + whole / 2) >> fraction_bits)
}

// A place on an axis: a breakpoint's index, and the fraction of the way from it to the next.
pub data Position { index: Size, fraction: Fraction }

pub fn Axis.locate(self, coordinate: Units) -> Position {
  require @first() <= coordinate <= @last()

  // The coordinate is on the breakpoint, or else before the next one.
  claim result.index < @breakpoints.size
  claim if result.fraction == 0 {
    @breakpoints[result.index] == coordinate
  } else {
    result.index + 1 < @breakpoints.size
      and @breakpoints[result.index] < coordinate < @breakpoints[result.index + 1]
  }

  var low = 0, high = @breakpoints.size
  while high - low > 1 {
    invariant 0 <= low < high <= @breakpoints.size and @breakpoints[low] <= coordinate
    invariant high == @breakpoints.size or coordinate < @breakpoints[high]

    middle = low + (high - low) / 2
    if @breakpoints[middle] <= coordinate { low = middle } else { high = middle }
  }

  if @breakpoints[low] == coordinate { return Position { index: low, fraction: 0 } }
  Position {
    index: low,
    fraction: fraction_between(@breakpoints[low], @breakpoints[high], coordinate),
  }
}

// The reader counts cells and their bytes in 32 bits.
pub const max_points = 1 << 30

// Returns the number of grid points, or none if that's more than a reader can count.
pub fn point_count(axes: [Axis]) -> Size? {
  var count = 1
  for axis in axes {
    count = try count.checked_mul(axis.breakpoints.size)
    if count > max_points { return none }
  }

  count
}
