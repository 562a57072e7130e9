// The last word on whether a file may be written. It reads the finished text back and asks its
// reader about every original grid point, so nothing that chose the breakpoints or the scale is
// trusted.
part proofs/check

import parallel
import ./allowance { Tolerances }
import ./axis { Axis, entry_at, point_of, points }
import ./c_file { Header }
import ./grid { Grid, has_columns_of }
import ./number
import ./order { entry_of, has_row_for, point_in }
import ./packed { Table }
import ./sheet { Sheet }
import ./tolerance { Tolerance }

// What the user is promised, in terms of the numbers that they gave and with no grid in between.
pub spec fn keeps_promise(table: Table, sheet: Sheet, tolerances: Tolerances) -> Bool {
  has_columns_of(sheet, table.axes, table.value)
    // Asked about any row's coordinates, the reader gives that row's value, within -t whatever
    // the zones say, and within the tolerance of each zone that covers it.
    and every row in 0..sheet.values.size {
      answers_within(table, sheet, row, tolerances.overall) and every zone in tolerances.zones {
        if zone.covers(sheet, row) { answers_within(table, sheet, row, zone.tolerance) }
      }
    }
    // So each axis covers every row. It also starts and ends on one, and so goes no further.
    and every i, axis in table.axes {
      has_coordinate(sheet, i, axis.column.places, axis.first())
        and has_coordinate(sheet, i, axis.column.places, axis.last())
    }
}

spec fn answers_within(table: Table, sheet: Sheet, row: Int, tolerance: Tolerance) -> Bool {
  require 0 <= row < sheet.values.size, table.axes.size < sheet.names.size

  (value, places) = (sheet.values[row], table.value.places)
  question = point_in(sheet, row, table.axes)
  table.covers(question)
    and answer_to(table, question) is some(answer)
    and value.is_within(tolerance.margin(value, places), answer, places)
}

spec fn has_coordinate(sheet: Sheet, column: Int, places: Int, units: Int) -> Bool {
  require 0 <= column < sheet.names.size

  any row in 0..sheet.values.size { sheet.number(row, column).rounded(places) == units }
}

pub fn passes(grid: Grid, text: Str) -> Bool {
  claim result == (Header.read(text) is some(header) and is_faithful(grid, header.table))

  // A text that passes keeps the promise for whatever input the grid stands for.
  claim every sheet: Sheet {
    every tolerances: Tolerances {
      if result and grid.stands_for(sheet, tolerances) {
        Header.read(text) is some(header) and keeps_promise(header.table, sheet, tolerances)
      }
    }
  }

  header = Header.read(text) else return false
  if not is_faithful(grid, header.table) { return false }
  prove every sheet: Sheet {
    every tolerances: Tolerances {
      if grid.stands_for(sheet, tolerances) { keeps_promise(header.table, sheet, tolerances) }
    }
  } by {
    promise_follows(grid, header.table, sheet, tolerances)
  }

  true
}

fn is_faithful(grid: Grid, table: Table) -> Bool {
  // The axes have the same ends and units as the original's.
  claim if result {
    table.axes.size == grid.axes.size and table.value == grid.value
  }

  claim if result {
    every i, axis in grid.axes { has_same_ends(axis, table.axes[i]) }
  }

  // Every entry is answered, and within its allowance.
  claim if result {
    every entry, value in grid.values {
      answer_at(grid, table, entry) is some(answer)
        and 2 * (Int(answer) - grid.allowance(entry)) <= value
        and value <= 2 * (Int(answer) + grid.allowance(entry))
    }
  }

  if table.axes.size != grid.axes.size or table.value != grid.value { return false }
  for i, axis in grid.axes {
    if not has_same_ends(axis, table.axes[i]) { return false }
  }

  verdicts = parallel.filled_by(grid.values.size, entry => {
    answer_at(grid, table, entry) is some(answer)
      and number.distance(answer, grid.values[entry]) <= 2 * Int(grid.allowance(entry))
  })

  verdicts.all(is_within => is_within)
}

fn has_same_ends(original: Axis, thinned: Axis) -> Bool {
  claim result
    == (original.column == thinned.column
      and original.breakpoints.first() == thinned.breakpoints.first()
      and original.breakpoints.last() == thinned.breakpoints.last())

  original.column == thinned.column
    and original.first() == thinned.first()
    and original.last() == thinned.last()
}

fn answer_at(grid: Grid, table: Table, entry: Size) -> i32? {
  require grid.axes.size == table.axes.size

  answer_to(table, point_of(grid.axes, entry))
}

fn answer_to(table: Table, question: [Int]) -> i32? {
  require question.size == table.axes.size
  claim (result is not none) == table.covers(question)
  claim if result is some(answer) { answer == table.lookup(question) }

  table.lookup(question) catch _ { return none }
}
