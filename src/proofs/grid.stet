// Why the units hold every number, and why each row lands on its own grid point.
part of grid

proof fn rank_is_index(sheet: Sheet, row: Int, axes: [Axis], ranks: [List<Size>], i: Int) {
  require are_all_ranks(ranks, sheet, axes), 0 <= row < sheet.values.size, 0 <= i < axes.size

  spec coordinate = point_in(sheet, row, axes)[i]
  claim sheet.indexes.get(row * axes.size + i) is some(k)
    and ranks[i].get(k) is some(rank)
    and rank == axes[i].index_at(coordinate)
    and axes[i].breakpoints[rank] == coordinate

  // The row's index is that of a known coordinate, and each of those has a rank.
  prove sheet.indexes[slot(row, i, sheet.coordinates.size)] < sheet.coordinates[i].size
  prove are_ranks(ranks[i], sheet.coordinates[i], axes[i])
}

proof fn rows_are_on_the_grid(sheet: Sheet, row: Int, axes: [Axis], ranks: [List<Size>]) {
  require are_all_ranks(ranks, sheet, axes), 0 <= row < sheet.values.size
  claim is_grid_point(axes, point_in(sheet, row, axes))
}

proof fn entries_grow(axes: [Axis], point: [Int], fewer_axes: Int, more: Int) {
  require 0 <= fewer_axes <= more <= axes.size, point.size == axes.size
  claim entry_at(axes, point, fewer_axes) <= entry_at(axes, point, more)
}

// An entry's number on the first `count` axes alone.
spec fn leading_entry(axes: [Axis], entry: Int, count: Int) -> Int {
  require 0 <= count <= axes.size, entry >= 0
  decreases axes.size - count
  claim result >= 0
  claim if entry < points(axes, axes.size) { result < points(axes, count) }

  if count == axes.size { return entry }
  leading_entry(axes, entry, count + 1) / axes[count].breakpoints.size
}

proof fn digits_add_up(axes: [Axis], entry: Int, point: [Int], count: Int) {
  require 0 <= count <= axes.size, 0 <= entry < points(axes, axes.size), point.size == axes.size
  require every j, axis in axes {
    point[j] == axis.breakpoints[leading_entry(axes, entry, j + 1) % axis.breakpoints.size]
  }

  claim entry_at(axes, point, count) == leading_entry(axes, entry, count)
  claim every j in 0..count { axes[j].breakpoints[axes[j].index_at(point[j])] == point[j] }

  if count > 0 { digits_add_up(axes, entry, point, count - 1) }
}
