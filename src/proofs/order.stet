// Why each row lands on its own grid point.
part of order

proof fn rank_is_index(sheet: Sheet, row: Int, axes: [Axis], ranks: [List<Size>], i: Int) {
  require are_all_ranks(ranks, sheet, axes), 0 <= row < sheet.values.size, 0 <= i < axes.size

  spec coordinate = point_in(sheet, row, axes)[i]
  claim sheet.indexes.get(row * axes.size + i) is some(k)
    and ranks[i].get(k) is some(rank)
    and rank == axes[i].index_at(coordinate)
    and axes[i].breakpoints[rank] == coordinate

  // The row's index is that of a known coordinate.
  prove sheet.indexes[slot(row, i, sheet.coordinates.size)] < sheet.coordinates[i].size

  // Each of those has a rank.
  prove are_ranks(ranks[i], sheet.coordinates[i], axes[i])
}

pub proof fn rows_are_on_the_grid(sheet: Sheet, row: Int, axes: [Axis], ranks: [List<Size>]) {
  require are_all_ranks(ranks, sheet, axes), 0 <= row < sheet.values.size
  claim is_grid_point(axes, point_in(sheet, row, axes))
}
