// The original table, with its entries in order and its numbers in the reader's integer units.
import ./allowance { Allowances, Tolerances }
import ./axis { Axis, Column, is_grid_point }
import ./number { Halves, Places }
import ./order { are_ranks, entry_of, has_no_gap, has_no_repeat, point_in }
import ./problem { Problem }
import ./rounding
import ./sheet { Sheet, slot }
import ./units { keeps_nine_digits }

// Entries are in order with the last axis changing fastest.
pub data Grid {
  axes: List<Axis>,
  value: Column,
  values: List<Halves>,
  lines: List<Size>,  // Where each entry was in the input.
  allowances: Allowances,
}
  where 0 < axes.size <= axis.max_points,
    axis.point_count(axes) == values.size,
    lines.size == values.size,
    if allowances is :each(own, _, _) { own.size == values.size } else { true }

pub inline fn Grid.allowance(self, entry: Size) -> u32 {
  proved require entry < @values.size

  match @allowances {
    :same(allowance) => allowance
    :each(own, _, _) => own[entry]
  }
}

pub fn Grid.tightest_allowance(self) -> u32 {
  match @allowances {
    :same(allowance) => allowance
    :each(own, _, _) => own.min() else never
  }
}

// Whether the columns are the sheet's, in units that are fine enough for its coordinates.
pub spec fn has_columns_of(sheet: Sheet, axes: [Axis], value: Column) -> Bool {
  axes.size + 1 == sheet.names.size
    and value.name == sheet.names[axes.size]
    and every i, axis in axes {
      axis.column.name == sheet.names[i]
        and keeps_nine_digits(sheet.coordinates[i], axis.column.places)
    }
}

// Whether the grid is the user's own table and tolerances.
pub spec fn Grid.stands_for(self, sheet: Sheet, tolerances: Tolerances) -> Bool {
  places = @value.places
  has_columns_of(sheet, @axes, @value)
    and tolerances.are_stated_in(@allowances, places)
    and every row, value in sheet.values {
      entry = entry_of(sheet, row, @axes)
      is_grid_point(@axes, point_in(sheet, row, @axes))
        and @values[entry] == value.floor(places) + value.ceiling(places)
        and @lines[entry] == sheet.lines[row]
        and tolerances.gives(@allowance(entry), sheet, row, places)
    }
    and has_no_gap(sheet, @axes)
    and has_no_repeat(sheet, @axes)
}

// `places` has the units that the user chose for some columns.
pub fn Grid.of_sheet(sheet: Sheet, tolerances: Tolerances, places: Map<Text, Places>) -> Grid
    fails Problem {
  claim if succeeds { result.stands_for(sheet, tolerances) }

  if sheet.values.is_empty() { fail Problem { message: "the table has no entries" } }
  for name, _ in places {
    if not sheet.names.has(name) {
      fail Problem { message: "--places: no column is called {name}" }
    }
  }

  var axes = List<Axis>(), ranks = List<List<Size>>()
  for i, coordinates in sheet.coordinates {
    invariant axes.size == i and ranks.size == i
    invariant every j, axis in axes {
      axis.column.name == sheet.names[j]
        and keeps_nine_digits(sheet.coordinates[j], axis.column.places)
        and are_ranks(ranks[j], sheet.coordinates[j], axis)
    }

    column = units.axis_column(sheet.names[i], coordinates, places.get(sheet.names[i]))
    prove sheet.indexes[slot(0, i, sheet.coordinates.size)] < coordinates.size
    (axis, own_ranks) = order.axis_through(column, coordinates)
    ranks.push(own_ranks)
    axes.push(axis)
  }

  name = sheet.names[axes.size]
  rule = tolerances.rule_for(sheet)
  value = units.value_column(name, sheet, rule, places.get(name))
  rows = order.rows_in_order(sheet, axes, ranks)
  prove every row in 0..sheet.values.size { is_grid_point(axes, point_in(sheet, row, axes)) } by {
    order.rows_are_on_the_grid(sheet, row, axes, ranks)
  }

  for i, axis in axes { rounding.refuse_moved_ends(axis, sheet.coordinates[i]) }

  allowances = rule.allowances(sheet, rows, value.places)
  grid = Grid {
    axes,
    value,
    values: rows.map(row => sheet.values[row].halves(value.places) else never),
    lines: rows.map(row => sheet.lines[row]),
    allowances,
  }

  prove every row in 0..sheet.values.size {
    tolerances.gives(grid.allowance(entry_of(sheet, row, grid.axes)), sheet, row, grid.value.places)
  }

  refuse_unreachable_entries(grid)
  grid
}

// No answer is exactly a value that lies between two units.
fn refuse_unreachable_entries(grid: Grid) fails Problem {
  for entry, halves in grid.values {
    if grid.allowance(entry) == 0 and halves % 2 != 0 {
      advice = match grid.allowances {
        :same(_) => "so the tolerance has to be at least that"
        :each(_, _, _) => "and its allowance comes to 0. Add an amount of at least that unit to each tolerance that covers it"
      }

      fail Problem {
        message: "line {grid.lines[entry]}: {grid.value.name} has digits beyond the reader's unit of {grid.value.text(1)}, {advice}",
      }
    }
  }
}
