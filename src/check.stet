// The last word on whether a file may be written. It reads the finished text back and asks its
// reader about every original grid point, so nothing that chose the breakpoints or the scale is
// trusted.
import parallel
import ./axis { Axis }
import ./c_file { Header }
import ./grid { Grid, point_of }
import ./number
import ./packed { Table }

pub fn passes(grid: Grid, text: Str) -> Bool {
  claim result == (Header.read(text) is some(header) and is_faithful(grid, header.table))

  Header.read(text) is some(header) and is_faithful(grid, header.table)
}

fn is_faithful(grid: Grid, table: Table) -> Bool {
  // The axes have the same ends and units as the original's.
  claim if result {
    table.axes.size == grid.axes.size and table.value == grid.value
  }

  claim if result {
    every i, axis in grid.axes { has_same_ends(axis, table.axes[i]) }
  }

  // Every entry is answered, and within the tolerance.
  claim if result {
    every entry, value in grid.values {
      answer_at(grid, table, entry) is some(answer)
        and 2 * (answer - grid.tolerance) <= value <= 2 * (answer + grid.tolerance)
    }
  }

  if table.axes.size != grid.axes.size or table.value != grid.value { return false }
  for i, axis in grid.axes {
    if not has_same_ends(axis, table.axes[i]) { return false }
  }

  verdicts = parallel.filled_by(grid.values.size, entry => {
    answer_at(grid, table, entry) is some(answer)
      and number.distance(answer, grid.values[entry]) <= 2 * grid.tolerance
  })

  verdicts.all(is_within => is_within)
}

fn has_same_ends(original: Axis, thinned: Axis) -> Bool {
  claim result
    == (original.column == thinned.column
      and original.breakpoints.first() == thinned.breakpoints.first()
      and original.breakpoints.last() == thinned.breakpoints.last())

  original.column == thinned.column
    and original.first() == thinned.first()
    and original.last() == thinned.last()
}

fn answer_at(grid: Grid, table: Table, entry: Size) -> i32? {
  table.lookup(point_of(grid.axes, entry)) catch _ { return none }
}
