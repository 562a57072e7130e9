// Finds each row's grid point, and refuses a table with a gap or a repeat.
part proofs/order

import ./axis {
  Axis, Breakpoints, Column, entries_grow, entry_at, is_grid_point, point_text, points,
}
import ./number { Number }
import ./problem { Problem }
import ./sheet { Sheet, slot }

// A row's coordinates, counted in the axes' units.
pub spec fn point_in(sheet: Sheet, row: Int, axes: [Axis]) -> [Int] {
  opaque

  require 0 <= row < sheet.values.size, axes.size < sheet.names.size
  claim result.size == axes.size
  claim every i, axis in axes {
    result[i] == sheet.number(row, i).rounded(axis.column.places)
  }

  range_list(0, axes.size).map(i => sheet.number(row, i).rounded(axes[i].column.places))
}

pub spec fn entry_of(sheet: Sheet, row: Int, axes: [Axis]) -> Int {
  require 0 <= row < sheet.values.size, axes.size < sheet.names.size

  entry_at(axes, point_in(sheet, row, axes), axes.size)
}

pub spec fn has_no_gap(sheet: Sheet, axes: [Axis]) -> Bool {
  require axes.size < sheet.names.size

  every entry in 0..points(axes, axes.size) { has_row_for(sheet, axes, entry) }
}

pub spec fn has_row_for(sheet: Sheet, axes: [Axis], entry: Int) -> Bool {
  require axes.size < sheet.names.size

  any row in 0..sheet.values.size { entry_of(sheet, row, axes) == entry }
}

pub spec fn has_no_repeat(sheet: Sheet, axes: [Axis]) -> Bool {
  require axes.size < sheet.names.size

  every row in 0..sheet.values.size {
    every earlier in 0..row { entry_of(sheet, earlier, axes) != entry_of(sheet, row, axes) }
  }
}

// Whether each coordinate rounds to the breakpoint that its rank says.
pub spec fn are_ranks(ranks: [Size], coordinates: [Number], axis: Axis) -> Bool {
  ranks.size == coordinates.size
    and axis.breakpoints.size <= coordinates.size
    and every k, rank in ranks {
      axis.breakpoints.get(rank) == coordinates[k].rounded(axis.column.places)
    }
}

spec fn are_all_ranks(ranks: [List<Size>], sheet: Sheet, axes: [Axis]) -> Bool {
  axes.size + 1 == sheet.names.size
    and ranks.size == axes.size
    and every i, axis in axes { are_ranks(ranks[i], sheet.coordinates[i], axis) }
}

// Returns the axis that has these coordinates, and each one's index among its breakpoints.
pub fn axis_through(column: Column, coordinates: [Number]) -> (Axis, List<Size>) {
  proved require coordinates.size > 0,
    every each_one in coordinates { each_one.fits(column.places) }
  claim result.0.column == column and are_ranks(result.1, coordinates, result.0)

  units = coordinates.map(each_one => each_one.units(column.places, :half_even) else never)
  var sorted = units.sorted()
  sorted.dedup()
  ranks: List<Size> = units.map(each_one => sorted.partition_point(other => other < each_one))
  (Axis { column, breakpoints: Breakpoints.of(sorted) else never }, ranks)
}

// Returns the sheet's row for each grid point, and fails unless each has exactly one.
pub fn rows_in_order(sheet: Sheet, axes: [Axis], ranks: [List<Size>]) -> List<u32> fails Problem {
  proved require are_all_ranks(ranks, sheet, axes)
  claim succeeds == (has_no_gap(sheet, axes) and has_no_repeat(sheet, axes))
  claim if succeeds {
    result.size == points(axes, axes.size) and result.size <= axis.max_points
  }

  claim if succeeds {
    every row in result { row < sheet.values.size }
  }

  claim if succeeds {
    every row in 0..sheet.values.size { result[entry_of(sheet, row, axes)] == row }
  }

  // Scattered points can span a grid that's too large to hold. But if it has more points than the
  // sheet has rows, one of the first rows + 1 is missing, so only those are looked for.
  count = sheet.values.size
  wanted = if axis.point_count(axes) is some(total) { min(total, count + 1) } else { count + 1 }
  var rows: List<u32?> = List.filled(wanted, none)
  for row in 0..count {
    invariant rows.size == wanted and rows.count(found => found is not none) <= row
    invariant every entry, found in rows {
      if found is some(earlier) { earlier < row and entry_of(sheet, earlier, axes) == entry }
    }

    invariant every earlier in 0..row {
      entry = entry_of(sheet, earlier, axes)
      entry >= wanted or (rows[entry] is some(found) and found == earlier)
    }

    entry = entry_below(wanted, sheet, row, axes, ranks) else continue
    if rows[entry] is some(earlier) {
      rounded_axes =
        axes.filter(axis => axis.column.rounded_from is not none).map(axis => "{axis.column.name}")
      hint = if rounded_axes.is_empty() {
        ""
      } else {
        ", once {rounded_axes.join(" and ")} is rounded"
      }

      fail Problem {
        message: "line {sheet.lines[row]}: line {sheet.lines[earlier]} already has {point_text(axes, entry)}{hint}",
      }
    }

    rows[entry] = u32(row)
  }

  if rows.find(none) is some(entry) {
    prove not has_row_for(sheet, axes, entry)
    fail Problem {
      message: "no line has {point_text(axes, entry)}. Every column but the last is an axis, and each combination needs a line",
    }
  }

  // Each row filled at most one place, so `wanted` wasn't count + 1, and is the whole grid.
  prove rows.count(found => found is not none) == wanted
  rows.map(row => row else never)
}

// Returns the number of a row's grid point, if that's below the limit.
inline fn entry_below(
  limit: Size,
  sheet: Sheet,
  row: Size,
  axes: [Axis],
  ranks: [List<Size>],
) -> Size? {
  proved require are_all_ranks(ranks, sheet, axes),
    row < sheet.values.size,
    0 < limit <= axis.max_points + 1
  claim (result is not none) == (entry_of(sheet, row, axes) < limit)
  claim if result is some(entry) { entry == entry_of(sheet, row, axes) }

  spec point = point_in(sheet, row, axes)
  var entry = 0
  for i, axis in axes {
    invariant entry == entry_at(axes, point, i) and entry < limit

    proof rank_is_index(sheet, row, axes, ranks, i)
    proof entries_grow(axes, point, i + 1, axes.size)
    entry = entry * axis.breakpoints.size + ranks[i][sheet.indexes[row * axes.size + i]]
    if entry >= limit { return none }
  }

  entry
}
