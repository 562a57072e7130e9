// The original table, with its entries in order and its numbers in the reader's integer units.
import ./axis { Axis, Breakpoints, Column, entry_at, is_grid_point, points }
import ./number { Halves, Number, Places, Units }
import ./sheet { Problem, Sheet }

// Entries are in order with the last axis changing fastest.
pub data Grid {
  axes: List<Axis>,
  value: Column,
  values: List<Halves>,
  lines: List<Size>,  // Where each entry was in the input.
  tolerance: Units,
  rounded_axes: List<Text> = [],  // These had coordinates with more digits than the reader holds.
}
  where axes.size > 0,
    axis.point_count(axes) == values.size,
    lines.size == values.size,
    tolerance >= 0

// `places` has the units that the user chose for some columns.
pub fn Grid.of_sheet(sheet: Sheet, tolerance: Number, places: Map<Text, Places>) -> Grid
    fails Problem {
  require tolerance.sign() >= 0

  if sheet.values.is_empty() { fail Problem { message: "the table has no entries" } }
  for name, _ in places {
    if not sheet.names.has(name) {
      fail Problem { message: "--places: no column is called {name}" }
    }
  }

  var axes = List<Axis>(), ranks = List<List<Size>>(), rounded_axes = List<Text>()
  for i, coordinates in sheet.coordinates {
    column = axis_column(sheet.names[i], coordinates, places.get(sheet.names[i]))
    if coordinates.any(
      each_one => each_one.places_needed() > column.places and each_one.sign() != 0
    ) {
      rounded_axes.push(column.name)
    }

    units =
      coordinates.map(each_one => each_one.units(column.places, :half_even) else panic("it fits"))
    var sorted = units.sorted()
    sorted.dedup()
    ranks.push(units.map(each_one => sorted.partition_point(other => other < each_one)))
    axes.push(Axis { column, breakpoints: Breakpoints.of(sorted) else panic("they rise") })
  }

  name = sheet.names[axes.size]
  value = value_column(name, sheet.values, tolerance, places.get(name))
  rows = rows_in_order(sheet, axes, ranks, rounded_axes)
  grid = Grid {
    axes,
    value,
    values: rows.map(row => sheet.values[row].halves(value.places) else panic("it fits")),
    lines: rows.map(row => sheet.lines[row]),
    tolerance: tolerance.units(value.places, :floor) else panic("it fits"),
    rounded_axes,
  }

  if grid.tolerance == 0 and grid.values.find_where(halves => halves % 2 != 0) is some(entry) {
    fail Problem {
      message: "line {grid.lines[entry]}: {name} has digits beyond the reader's unit of {value.text(1)}, so the tolerance has to be at least that",
    }
  }

  grid
}

// Whether these places lose nothing but digits beyond the ninth of the largest coordinate.
pub spec fn keeps_nine_digits(coordinates: [Number], places: Int) -> Bool {
  coordinates.all(coordinate => coordinate.sign() == 0) or any most: Places {
    places <= most
      and coordinates.any(coordinate => coordinate.rounded(most).abs() >= 100_000_000)
      and every coordinate in coordinates {
        coordinate.rounded(places) * pow10(most - places) == coordinate.rounded(most)
      }
  }
}

// By default an axis has the fewest places that its coordinates need, once they're cut to nine
// digits. So 0.30000000000000004 needs one.
fn axis_column(name: Str, coordinates: [Number], chosen: Places?) -> Column fails Problem {
  claim if succeeds {
    result.name == name and (chosen is none or result.places == chosen)
  }

  claim if succeeds {
    every coordinate in coordinates { coordinate.fits(result.places) }
  }

  claim if succeeds { keeps_nine_digits(coordinates, result.places) }
  claim if chosen is none { succeeds }

  most = most_places(coordinates) else return Column { name, places: chosen else 0 }
  var common = 0
  for i, coordinate in coordinates {
    invariant 0 <= common <= number.max_units
    invariant every j in 0..i { divides(common, coordinates[j].rounded(most)) }

    spec before = common
    common = common.gcd((coordinate.units(most, :half_even) else never).abs())
    prove divides(common, before) and divides(common, coordinate.rounded(most))
    prove every j in 0..i { divides(common, coordinates[j].rounded(most)) } by {
      factors_divide(common, before, coordinates[j].rounded(most))
    }
  }

  spec divisor = common
  var fewest = most
  while common % 10 == 0 {
    invariant fewest <= most and common >= 1 and common * pow10(most - fewest) == divisor
    invariant most - fewest + common <= divisor

    common /= 10
    fewest -= 1
  }

  places = chosen else min(max(fewest, 0), most)
  if places < fewest or places > most {
    fail Problem {
      message: "--places: {name} needs at least {fewest}, and can have at most {most}",
    }
  }

  proof pow10_of_sum(most - places, places - fewest)
  prove divisor == pow10(most - places) * (common * pow10(places - fewest))
  prove divides(pow10(most - places), divisor)
  prove every coordinate in coordinates {
    coordinate.rounded(places) * pow10(most - places) == coordinate.rounded(most)
  } by {
    factors_divide(pow10(most - places), divisor, coordinate.rounded(most))
    number.zeros_can_go(coordinate, most, most - places)
  }

  Column { name, places }
}

spec fn divides(factor: Int, n: Int) -> Bool {
  if factor == 0 { n == 0 } else { n % factor == 0 }
}

proof fn factors_divide(small: Int, large: Int, n: Int) {
  require divides(small, large), divides(large, n)
  claim divides(small, n)

  if large != 0 { prove n == small * ((large / small) * (n / large)) }
}

// By default the tolerance is a whole number of units, and at least 100, so that the reader's
// rounding uses little of it.
fn value_column(name: Str, values: [Number], tolerance: Number, chosen: Places?) -> Column
    fails Problem {
  claim if succeeds {
    result.name == name and (chosen is none or result.places == chosen)
  }

  claim if succeeds {
    tolerance.fits(result.places) and every value in values { value.fits(result.places) }
  }

  claim if chosen is none { succeeds }

  wanted = if tolerance.places_allowed() is some(nine_digits) {
    max(nine_digits - 6, tolerance.places_needed())
  } else {
    values.map(value => value.places_needed()).max() else 0
  }

  most = fewer(most_places(values), tolerance.places_allowed())
    else return Column { name, places: chosen else 0 }
  places = chosen else min(max(wanted, 0), most)
  if places > most {
    fail Problem { message: "--places: {name} can have at most {most}" }
  }

  Column { name, places }
}

// Returns the most places that all the numbers allow, or none if they're all zero.
fn most_places(numbers: [Number]) -> Places? {
  claim if result is none { numbers.all(each_one => each_one.sign() == 0) }
  claim if result is some(most) {
    numbers.any(each_one => each_one.rounded(most).abs() >= 100_000_000)
  }

  claim every places: Places {
    if places <= (result else places) {
      every each_one in numbers { each_one.fits(places) }
    }
  }

  var most: Places? = none
  for i, each_one in numbers {
    invariant most is none or numbers[..i].any(earlier => earlier.places_allowed() == most)
    invariant every earlier in numbers[..i] {
      if earlier.places_allowed() is some(allowed) { most is some(limit) and limit <= allowed }
    }

    most = fewer(most, each_one.places_allowed())
  }

  most
}

// Returns the lower of two limits, where none is no limit.
fn fewer(a: Places?, b: Places?) -> Places? {
  limit = b else return a
  min(a else limit, limit)
}

// Returns the sheet's row for each grid point, and fails unless each has exactly one.
fn rows_in_order(sheet: Sheet, axes: [Axis], ranks: [List<Size>], rounded_axes: [Text]) -> List<u32>
    fails Problem {
  // Scattered points can span a grid that's too large to hold. But if it has more points than the
  // sheet has rows, one of the first rows + 1 is missing, so only those are looked for.
  count = sheet.values.size
  wanted = if axis.point_count(axes) is some(points) { min(points, count + 1) } else { count + 1 }
  var rows: List<u32?> = List.filled(wanted, none)
  for row in 0..count {
    var entry = 0
    for i, axis in axes {
      entry = entry * axis.breakpoints.size + ranks[i][sheet.indexes[row * axes.size + i]]
      if entry >= wanted { break }
    }

    if entry >= wanted { continue }
    if rows[entry] is some(earlier) {
      hint = if rounded_axes.is_empty() {
        ""
      } else {
        ", once {rounded_axes.join(" and ")} is rounded"
      }

      fail Problem {
        message: "line {sheet.lines[row]}: line {sheet.lines[earlier]} already has {point_text(axes, entry)}{hint}",
      }
    }

    rows[entry] = u32(row)
  }

  List.filled_by(wanted, entry => rows[entry] else fail Problem {
    message: "no line has {point_text(axes, entry)}. Every column but the last is an axis, and each combination needs a line",
  })
}

// Returns an entry's coordinates.
pub fn point_of(axes: [Axis], entry: Size) -> List<Int> {
  // It's the grid point that has this number, so each entry has its own.
  claim result.size == axes.size
  claim if entry < points(axes, axes.size) {
    is_grid_point(axes, result) and entry_at(axes, result, axes.size) == entry
  }

  var point = List.filled(axes.size, 0), rest = entry
  for i, axis in reverse axes {
    invariant point.size == axes.size and rest == leading_entry(axes, entry, i)
    invariant every j in i..axes.size {
      point[j] == axes[j].breakpoints[leading_entry(axes, entry, j + 1) % axes[j].breakpoints.size]
    }

    point[i] = axis.breakpoints[rest % axis.breakpoints.size]
    rest /= axis.breakpoints.size
  }

  proof if entry < points(axes, axes.size) { digits_add_up(axes, entry, point, axes.size) }
  point
}

// An entry's number on the first `count` axes alone.
spec fn leading_entry(axes: [Axis], entry: Int, count: Int) -> Int {
  require 0 <= count <= axes.size, entry >= 0
  decreases axes.size - count
  claim result >= 0
  claim if entry < points(axes, axes.size) { result < points(axes, count) }

  if count == axes.size { return entry }
  leading_entry(axes, entry, count + 1) / axes[count].breakpoints.size
}

proof fn digits_add_up(axes: [Axis], entry: Int, point: [Int], count: Int) {
  require 0 <= count <= axes.size, 0 <= entry < points(axes, axes.size), point.size == axes.size
  require every j, axis in axes {
    point[j] == axis.breakpoints[leading_entry(axes, entry, j + 1) % axis.breakpoints.size]
  }

  claim entry_at(axes, point, count) == leading_entry(axes, entry, count)
  claim every j in 0..count { axes[j].breakpoints[axes[j].index_at(point[j])] == point[j] }

  if count > 0 {
    digits_add_up(axes, entry, point, count - 1)
    last = axes[count - 1]
    axis.only_one_index(
      last,
      leading_entry(axes, entry, count) % last.breakpoints.size,
      point[count - 1],
    )
  }
}

pub fn point_text(axes: [Axis], entry: Size) -> Text {
  point = point_of(axes, entry)
  List.filled_by(axes.size, i => "{axes[i].column.name}={axes[i].column.text(point[i])}").join(" ")
}
