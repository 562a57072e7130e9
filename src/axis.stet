// An axis of a table, and the arithmetic for interpolating along it.
part proofs/axis

import ./number { Number, Places, Units }

// What a column of the table measures, and the unit that its integers count. If an axis's
// coordinates had more digits than the reader holds, `rounded_from` has its ends as they were
// written.
pub data Column { name: Text, places: Places, rounded_from: Ends? = none }

pub data Ends { first: Number, last: Number }

pub fn Ends.has(self, coordinate: Number) -> Bool {
  @first.sort_key() <= coordinate.sort_key() and coordinate.sort_key() <= @last.sort_key()
}

pub fn Ends.text(self) -> Text { "{@first.text()} to {@last.text()}" }

pub fn Column.text(self, units: Int) -> Text {
  require units > Int.min_value()

  number.units_text(units, @places)
}

pub data Axis { column: Column, breakpoints: Breakpoints }

pub type Breakpoints = List<Units> where it.size > 0, every i in 1..it.size { it[i - 1] < it[i] }

pub fn Axis.first(self) -> Units {
  claim @breakpoints.first() == result

  @breakpoints[0]
}

pub fn Axis.last(self) -> Units {
  claim @breakpoints.last() == result

  @breakpoints[@breakpoints.size - 1]
}

pub spec fn Axis.covers(self, coordinate: Int) -> Bool {
  @breakpoints[0] <= coordinate <= @breakpoints[@breakpoints.size - 1]
}

// The index of the last breakpoint that isn't past the coordinate.
pub spec fn Axis.index_at(self, coordinate: Int) -> Int {
  opaque

  claim 0 <= result < @breakpoints.size
  claim result == 0 or @breakpoints[result] <= coordinate
  claim result + 1 == @breakpoints.size or coordinate < @breakpoints[result + 1]

  @breakpoints.find_last_where(breakpoint => breakpoint <= coordinate) else 0
}

// The breakpoints on either side of a coordinate. If it's on one, they're both that one.
pub spec fn Axis.below(self, coordinate: Int) -> Int {
  require @covers(coordinate)
  claim @covers(result) and @index_at(result) == @index_at(coordinate) by {
    only_one_index(self, @index_at(coordinate), @breakpoints[@index_at(coordinate)])
    breakpoints_rise(self, 0, @index_at(coordinate))
  }

  @breakpoints[@index_at(coordinate)]
}

pub spec fn Axis.above(self, coordinate: Int) -> Int {
  require @covers(coordinate)
  claim @covers(result) by {
    if @below(coordinate) != coordinate {
      breakpoints_rise(self, @index_at(coordinate) + 1, @breakpoints.size - 1)
    }
  }

  if @below(coordinate) == coordinate {
    coordinate
  } else {
    @breakpoints[@index_at(coordinate) + 1]
  }
}

// How far a coordinate is from one breakpoint to the next, in 31 bits.
const fraction_bits = 31
pub const whole = 1 << fraction_bits
pub type Fraction = u32 where it < whole

pub fn fraction_between(low: Units, high: Units, coordinate: Units) -> Fraction {
  require low <= coordinate < high
  claim (result == 0) == (coordinate == low)
  claim result == (coordinate - low) * whole / (high - low)

  u32((coordinate - low) * whole / (high - low))
}

// Returns the number that's this fraction of the way from low to high, to the nearest integer.
pub inline fn mix(low: u32, high: u32, fraction: Fraction) -> u32 {
  claim min(low, high) <= result <= max(low, high)
  claim if fraction == 0 { result == low }
  claim 2 * (Int(result) * whole - Int(low) * (whole - fraction) - Int(high) * fraction).abs()
    <= whole

  u32((u64(low) * (whole - fraction) + u64(high) * fraction + whole / 2) >> fraction_bits)
}

// A place on an axis: a breakpoint's index, and the fraction of the way from it to the next.
pub data Position { index: Size, fraction: Fraction }

pub spec fn Axis.is_at(self, position: Position, coordinate: Int) -> Bool {
  index = @index_at(coordinate)
  low = @breakpoints[index]
  @covers(coordinate)
    and position.index == index
    and if coordinate == low {
      position.fraction == 0
    } else {
      position.fraction > 0
        and position.fraction == (coordinate - low) * whole / (@breakpoints[index + 1] - low)
    }
}

pub fn Axis.locate(self, coordinate: Units) -> Position {
  require @first() <= coordinate <= @last()

  claim @is_at(result, coordinate)

  // The coordinate is on the breakpoint, or else before the next one.
  claim result.index < @breakpoints.size
  claim if result.fraction == 0 {
    @breakpoints[result.index] == coordinate
  } else {
    result.index + 1 < @breakpoints.size
      and @breakpoints[result.index] < coordinate < @breakpoints[result.index + 1]
  }

  var low = 0, high = @breakpoints.size
  while high - low > 1 {
    // The coordinate is at or past `low`, and before `high`.
    invariant 0 <= low < high <= @breakpoints.size and @breakpoints[low] <= coordinate
    invariant high == @breakpoints.size or coordinate < @breakpoints[high]

    middle = low + (high - low) / 2
    if @breakpoints[middle] <= coordinate { low = middle } else { high = middle }
  }

  proof only_one_index(self, low, coordinate)
  if @breakpoints[low] == coordinate { return Position { index: low, fraction: 0 } }
  Position {
    index: low,
    fraction: fraction_between(@breakpoints[low], @breakpoints[high], coordinate),
  }
}

// The reader counts cells and their bytes in 32 bits.
pub const max_points = 1 << 30

// Returns the number of grid points, or none if that's more than a reader can count.
pub fn point_count(axes: [Axis]) -> Size? {
  claim (result is not none) == (points(axes, axes.size) <= max_points)
  claim if result is some(count) { count == points(axes, axes.size) }

  var count = 1
  for i, axis in axes {
    invariant count == points(axes, i) and count <= max_points

    proof points_grow(axes, i + 1, axes.size)
    count = try count.checked_mul(axis.breakpoints.size)
    if count > max_points { return none }
  }

  count
}

// The number of grid points on the first `count` axes.
pub spec fn points(axes: [Axis], count: Int) -> Int {
  require 0 <= count <= axes.size
  claim result >= 1

  if count == 0 { 1 } else { points(axes, count - 1) * axes[count - 1].breakpoints.size }
}

pub spec fn is_grid_point(axes: [Axis], point: [Int]) -> Bool {
  point.size == axes.size
    and every i, axis in axes { axis.breakpoints[axis.index_at(point[i])] == point[i] }
}

// Numbers the grid points on the first `count` axes, with the last of those changing fastest. A
// point between breakpoints gets the number of the grid point below it.
pub spec fn entry_at(axes: [Axis], point: [Int], count: Int) -> Int {
  require 0 <= count <= axes.size, point.size == axes.size
  claim 0 <= result < points(axes, count)

  if count == 0 { return 0 }
  axis = axes[count - 1]
  entry_at(axes, point, count - 1) * axis.breakpoints.size + axis.index_at(point[count - 1])
}

// Returns an entry's coordinates.
pub fn point_of(axes: [Axis], entry: Size) -> List<Int> {
  // It's the grid point that has this number, so each entry has its own.
  claim result.size == axes.size
    and every coordinate in result { coordinate.abs() <= number.max_units }
  claim if entry < points(axes, axes.size) {
    is_grid_point(axes, result) and entry_at(axes, result, axes.size) == entry
  }

  var point = List.filled(axes.size, 0), rest = entry
  for i, axis in reverse axes {
    invariant point.size == axes.size and rest == leading_entry(axes, entry, i)

    // Each index is a digit of the entry's number, in a base that's its axis's size.
    invariant every j in i..axes.size {
      point[j] == axes[j].breakpoints[leading_entry(axes, entry, j + 1) % axes[j].breakpoints.size]
    }

    point[i] = axis.breakpoints[rest % axis.breakpoints.size]
    rest /= axis.breakpoints.size
  }

  proof if entry < points(axes, axes.size) { digits_add_up(axes, entry, point, axes.size) }
  point
}

pub fn point_text(axes: [Axis], entry: Size) -> Text {
  point = point_of(axes, entry)
  List.filled_by(axes.size, i => "{axes[i].column.name}={axes[i].column.text(point[i])}").join(" ")
}
