// The original table, with its entries in order and its numbers in the reader's integer units.
import ./allowance { Allowances, CountedZone, Tolerances }
import ./axis { Axis, Column, is_grid_point }
import ./number { Halves, Number, Places, Units, divides }
import ./order { are_ranks, entry_of, has_no_gap, has_no_repeat, point_in }
import ./problem { Problem }
import ./rounding
import ./sheet { Sheet, slot }
import ./zone { Area }

// Entries are in order with the last axis changing fastest.
pub data Grid {
  axes: List<Axis>,
  value: Column,
  values: List<Halves>,
  lines: List<Size>,  // Where each entry was in the input.
  allowances: Allowances,
}
  where 0 < axes.size <= axis.max_points,
    axis.point_count(axes) == values.size,
    lines.size == values.size,
    if allowances is :each(own, _, _) { own.size == values.size } else { true }

pub inline fn Grid.allowance(self, entry: Size) -> u32 {
  proved require entry < @values.size

  match @allowances {
    :same(allowance) => allowance
    :each(own, _, _) => own[entry]
  }
}

pub fn Grid.tightest_allowance(self) -> u32 {
  match @allowances {
    :same(allowance) => allowance
    :each(own, _, _) => own.min() else never
  }
}

// Whether the columns are the sheet's, in units that are fine enough for its coordinates.
pub spec fn has_columns_of(sheet: Sheet, axes: [Axis], value: Column) -> Bool {
  axes.size + 1 == sheet.names.size
    and value.name == sheet.names[axes.size]
    and every i, axis in axes {
      axis.column.name == sheet.names[i]
        and keeps_nine_digits(sheet.coordinates[i], axis.column.places)
    }
}

// Whether the grid is the user's own table and tolerances.
pub spec fn Grid.stands_for(self, sheet: Sheet, tolerances: Tolerances) -> Bool {
  places = @value.places
  has_columns_of(sheet, @axes, @value)
    and tolerances.are_stated_in(@allowances, places)
    and every row, value in sheet.values {
      entry = entry_of(sheet, row, @axes)
      is_grid_point(@axes, point_in(sheet, row, @axes))
        and @values[entry] == value.floor(places) + value.ceiling(places)
        and @lines[entry] == sheet.lines[row]
        and tolerances.gives(@allowance(entry), sheet, row, places)
    }
    and has_no_gap(sheet, @axes)
    and has_no_repeat(sheet, @axes)
}

// `places` has the units that the user chose for some columns.
pub fn Grid.of_sheet(sheet: Sheet, tolerances: Tolerances, places: Map<Text, Places>) -> Grid
    fails Problem {
  claim if succeeds { result.stands_for(sheet, tolerances) }

  if sheet.values.is_empty() { fail Problem { message: "the table has no entries" } }
  for name, _ in places {
    if not sheet.names.has(name) {
      fail Problem { message: "--places: no column is called {name}" }
    }
  }

  var axes = List<Axis>(), ranks = List<List<Size>>()
  for i, coordinates in sheet.coordinates {
    invariant axes.size == i and ranks.size == i
    invariant every j, axis in axes {
      axis.column.name == sheet.names[j]
        and keeps_nine_digits(sheet.coordinates[j], axis.column.places)
        and are_ranks(ranks[j], sheet.coordinates[j], axis)
    }

    column = axis_column(sheet.names[i], coordinates, places.get(sheet.names[i]))
    prove sheet.indexes[slot(0, i, sheet.coordinates.size)] < coordinates.size
    (axis, own_ranks) = order.axis_through(column, coordinates)
    ranks.push(own_ranks)
    axes.push(axis)
  }

  name = sheet.names[axes.size]
  areas = tolerances.zones.map(zone => Area(zone, sheet))
  value = value_column(name, sheet, tolerances, areas, places.get(name))
  rows = order.rows_in_order(sheet, axes, ranks)
  prove every row in 0..sheet.values.size { is_grid_point(axes, point_in(sheet, row, axes)) } by {
    order.rows_are_on_the_grid(sheet, row, axes, ranks)
  }

  for i, axis in axes { rounding.refuse_moved_ends(axis, sheet.coordinates[i]) }

  allowances = allowances_for(sheet, rows, tolerances, areas, value.places)
  grid = Grid {
    axes,
    value,
    values: rows.map(row => sheet.values[row].halves(value.places) else never),
    lines: rows.map(row => sheet.lines[row]),
    allowances,
  }

  prove every row in 0..sheet.values.size {
    tolerances.gives(grid.allowance(entry_of(sheet, row, grid.axes)), sheet, row, grid.value.places)
  }

  refuse_unreachable_entries(grid)
  grid
}

// Returns the allowances of these rows.
fn allowances_for(
  sheet: Sheet,
  rows: [u32],
  tolerances: Tolerances,
  areas: [Area],
  places: Places,
) -> Allowances {
  proved require tolerances.has_areas(areas, sheet), every row in rows { row < sheet.values.size }
  proved require if tolerances.plain_amount() is some(amount) { amount.fits(places) }
  claim tolerances.are_stated_in(result, places)
  claim match result {
    :same(allowance) => every row in 0..sheet.values.size {
      tolerances.gives(allowance, sheet, row, places)
    }
    :each(own, _, _) => own.size == rows.size
      and every entry, row in rows { tolerances.gives(own[entry], sheet, row, places) }
  }

  if tolerances.plain_amount() is some(amount) {
    units = amount.units(places, :floor) else never
    prove every row in 0..sheet.values.size {
      tolerances.gives(u32(units), sheet, row, places)
    } by {
      number.margin_of_an_amount(sheet.values[row], amount, places)
    }

    return :same(u32(units))
  }

  :each(
    rows.map(row => tolerances.allowance(areas, sheet, row, places)),
    tolerances.overall,
    areas.map(area => CountedZone { zone: area.zone, entries: area.entry_count(sheet) }),
  )
}

// No answer is exactly a value that lies between two units.
fn refuse_unreachable_entries(grid: Grid) fails Problem {
  for entry, halves in grid.values {
    if grid.allowance(entry) == 0 and halves % 2 != 0 {
      advice = match grid.allowances {
        :same(_) => "so the tolerance has to be at least that"
        :each(_, _, _) => "and its allowance comes to 0. Add an amount of at least that unit to each tolerance that covers it"
      }

      fail Problem {
        message: "line {grid.lines[entry]}: {grid.value.name} has digits beyond the reader's unit of {grid.value.text(1)}, {advice}",
      }
    }
  }
}

// Whether these places lose nothing but digits beyond the ninth of the largest coordinate.
pub spec fn keeps_nine_digits(coordinates: [Number], places: Int) -> Bool {
  coordinates.all(coordinate => coordinate.sign() == 0) or any most: Places {
    places <= most
      and coordinates.any(coordinate => coordinate.rounded(most).abs() >= 100_000_000)
      and every coordinate in coordinates {
        coordinate.rounded(places) * pow10(most - places) == coordinate.rounded(most)
      }
  }
}

// By default an axis has the fewest places that its coordinates need, once they're cut to nine
// digits. So 0.30000000000000004 needs one.
fn axis_column(name: Str, coordinates: [Number], chosen: Places?) -> Column fails Problem {
  claim if succeeds {
    result.name == name and (chosen is none or result.places == chosen)
  }

  claim if succeeds {
    every coordinate in coordinates { coordinate.fits(result.places) }
  }

  claim if succeeds { keeps_nine_digits(coordinates, result.places) }
  claim if chosen is none { succeeds }

  most = number.most_places(coordinates) else return Column { name, places: chosen else 0 }
  var common = 0
  for i, coordinate in coordinates {
    invariant every j in 0..i { divides(common, coordinates[j].rounded(most)) }

    common = common.gcd((coordinate.units(most, :half_even) else never).abs())
  }

  spec divisor = common
  var fewest = most
  while common % 10 == 0 {
    invariant fewest <= most and common >= 1 and common * pow10(most - fewest) == divisor

    common /= 10
    fewest -= 1
  }

  places = chosen else min(max(fewest, 0), most)
  if places < fewest or places > most {
    fail Problem {
      message: "--places: {name} needs at least {fewest}, and can have at most {most}",
    }
  }

  proof pow10_of_sum(most - places, places - fewest)
  prove every coordinate in coordinates {
    coordinate.rounded(places) * pow10(most - places) == coordinate.rounded(most)
  } by {
    number.zeros_can_go(coordinate, most, most - places)
  }

  Column { name, places, rounded_from: rounding.original_ends(coordinates, most) }
}

// By default an allowance is at least 100 units, so that the reader's rounding uses little of it.
fn value_column(
  name: Str,
  sheet: Sheet,
  tolerances: Tolerances,
  areas: [Area],
  chosen: Places?,
) -> Column fails Problem {
  proved require tolerances.has_areas(areas, sheet)
  claim if succeeds {
    result.name == name and (chosen is none or result.places == chosen)
  }

  claim if succeeds {
    every value in sheet.values { value.fits(result.places) }
  }

  claim if succeeds and tolerances.plain_amount() is some(amount) { amount.fits(result.places) }

  claim if chosen is none { succeeds }

  // A plain amount is stated in the answer's units, so they have to hold it too.
  plain = tolerances.plain_amount()
  wanted = if plain is some(amount) and amount.places_allowed() is some(nine_digits) {
    max(nine_digits - 6, amount.places_needed())
  } else {
    tolerances.places_wanted(areas, sheet)
  }

  most =
    number.fewer(number.most_places(sheet.values), plain?.places_allowed()) else number.max_places
  places = chosen else min(max(wanted, 0), most)
  if places > most {
    fail Problem { message: "--places: {name} can have at most {most}" }
  }

  Column { name, places }
}
