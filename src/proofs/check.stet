// Why a table that's faithful to the grid keeps the promise about the user's own numbers.
part of check

proof fn promise_follows(grid: Grid, table: Table, sheet: Sheet, tolerances: Tolerances) {
  require grid.stands_for(sheet, tolerances), is_faithful(grid, table)
  claim keeps_promise(table, sheet, tolerances)

  // The promise has three parts: the columns, the rows' answers and the ends.
  prove has_columns_of(sheet, table.axes, table.value)
  prove every row in 0..sheet.values.size {
    answers_within(table, sheet, row, tolerances.overall) and every zone in tolerances.zones {
      if zone.covers(sheet, row) { answers_within(table, sheet, row, zone.tolerance) }
    }
  } by {
    row_is_answered(grid, table, sheet, tolerances, row)
  }

  prove every i, axis in table.axes {
    has_coordinate(sheet, i, axis.column.places, axis.first())
      and has_coordinate(sheet, i, axis.column.places, axis.last())
  } by {
    ends_are_coordinates(grid, sheet, tolerances, i)
  }
}

proof fn row_is_answered(grid: Grid, table: Table, sheet: Sheet, tolerances: Tolerances, row: Int) {
  require grid.stands_for(sheet, tolerances), is_faithful(grid, table), 0 <= row < sheet.values.size
  claim answers_within(table, sheet, row, tolerances.overall)
  claim every zone in tolerances.zones {
    if zone.covers(sheet, row) { answers_within(table, sheet, row, zone.tolerance) }
  }

  (value, places) = (sheet.values[row], grid.value.places)
  point = point_in(sheet, row, grid.axes)
  entry = entry_of(sheet, row, grid.axes)
  axis.entries_differ(grid.axes, point, point_of(grid.axes, entry), grid.axes.size)
  prove point_in(sheet, row, table.axes) == point
  if answer_at(grid, table, entry) is some(answer) {
    prove every tolerance: Tolerance {
      if grid.allowance(entry) <= tolerance.allowance(value, places) {
        answers_within(table, sheet, row, tolerance)
      }
    } by {
      number.passing_in_halves_is_enough(value, tolerance.margin(value, places), answer, places)
    }
  }
}

// The grid's first and last entries have rows, and are at the ends of every axis.
proof fn ends_are_coordinates(grid: Grid, sheet: Sheet, tolerances: Tolerances, i: Int) {
  require grid.stands_for(sheet, tolerances), 0 <= i < grid.axes.size
  claim has_coordinate(sheet, i, grid.axes[i].column.places, grid.axes[i].first())
  claim has_coordinate(sheet, i, grid.axes[i].column.places, grid.axes[i].last())

  axes = grid.axes
  for_first = range_list(0, sheet.values.size).first_where(row => entry_of(sheet, row, axes) == 0)
  for_last = range_list(0, sheet.values.size)
    .first_where(row => entry_of(sheet, row, axes) == points(axes, axes.size) - 1)
  prove has_row_for(sheet, axes, 0) and has_row_for(sheet, axes, points(axes, axes.size) - 1)
  if for_first is some(row) {
    ends_of_the_grid(axes, point_in(sheet, row, axes), axes.size, i)
  }

  if for_last is some(row) {
    ends_of_the_grid(axes, point_in(sheet, row, axes), axes.size, i)
  }
}

proof fn ends_of_the_grid(axes: [Axis], point: [Int], count: Int, i: Int) {
  require 0 <= i < count <= axes.size, point.size == axes.size
  claim if entry_at(axes, point, count) == 0 { axes[i].index_at(point[i]) == 0 }
  claim if entry_at(axes, point, count) == points(axes, count) - 1 {
    axes[i].index_at(point[i]) == axes[i].breakpoints.size - 1
  }

  if i + 1 < count { ends_of_the_grid(axes, point, count - 1, i) }
}
