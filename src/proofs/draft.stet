// Why a draft's indexes stay inside the grid, and why its scale has a code for each value.
part of draft

spec fn lie_on(rulers: [Ruler], grid: Grid) -> Bool {
  rulers.size == grid.axes.size and every i, ruler in rulers {
    ruler.kept.size <= grid.axes[i].breakpoints.size
      and every index in ruler.kept { index < grid.axes[i].breakpoints.size }
  }
}

spec fn covers_list(scale: Scale, values: [Halves]) -> Bool {
  every value in values { covers(scale, value) }
}

// Whether the scale covers each value that remains in one layer, which `outer` numbers.
spec fn is_covered(rulers: [Ruler], grid: Grid, scale: Scale, axis: Int, outer: Int) -> Bool {
  require rulers.size == grid.axes.size, 0 <= axis <= rulers.size
  decreases rulers.size - axis

  if axis == rulers.size {
    return grid.values.get(outer) is some(value) and covers(scale, value)
  }

  every index in rulers[axis].kept {
    is_covered(rulers, grid, scale, axis + 1, outer * grid.axes[axis].breakpoints.size + index)
  }
}

// The number of points that remain on this axis and the later ones.
spec fn cells_from(rulers: [Ruler], axis: Int) -> Int {
  require 0 <= axis <= rulers.size
  decreases rulers.size - axis
  claim result >= 1

  if axis == rulers.size { 1 } else { rulers[axis].kept.size * cells_from(rulers, axis + 1) }
}

// The room that `walk` needs, which is one layer for each axis from this one on.
spec fn scratch_from(rulers: [Ruler], axis: Int) -> Int {
  require 0 <= axis <= rulers.size
  decreases rulers.size - axis
  claim 0 <= result <= cells_from(rulers, axis) * (rulers.size - axis)

  if axis == rulers.size {
    0
  } else {
    cells_from(rulers, axis + 1) + scratch_from(rulers, axis + 1)
  }
}

proof fn cells_are_few(rulers: [Ruler], grid: Grid, i: Int) {
  require lie_on(rulers, grid), 0 <= i <= rulers.size
  decreases rulers.size - i
  claim points(grid.axes, i) * cells_from(rulers, i) <= grid.values.size

  if i < rulers.size { cells_are_few(rulers, grid, i + 1) }
}

proof fn scratch_is_small(rulers: [Ruler], grid: Grid) {
  require lie_on(rulers, grid)
  claim scratch_from(rulers, 0) <= max_points * max_points

  cells_are_few(rulers, grid, 0)
}

proof fn layers_are_few(grid: Grid, i: Int) {
  require 0 <= i < grid.axes.size
  claim grid.axes[i].breakpoints.size <= points(grid.axes, i + 1) <= grid.values.size <= max_points
}

proof fn layer_is_inside(grid: Grid, i: Int, outer: Int) {
  require 0 <= i < grid.axes.size, 0 <= outer < points(grid.axes, i)

  spec size = grid.axes[i].breakpoints.size
  claim 0 <= outer * size
    and outer * size + size <= points(grid.axes, i + 1) <= grid.values.size <= max_points

  layers_are_few(grid, i)
}

proof fn all_are_covered(rulers: [Ruler], grid: Grid, scale: Scale, i: Int, outer: Int) {
  require lie_on(rulers, grid),
    covers_all(scale, grid),
    0 <= i <= rulers.size,
    0 <= outer < points(grid.axes, i)
  decreases rulers.size - i
  claim is_covered(rulers, grid, scale, i, outer)

  if i < rulers.size {
    first = outer * grid.axes[i].breakpoints.size
    prove every index in rulers[i].kept {
      is_covered(rulers, grid, scale, i + 1, first + index)
    } by {
      all_are_covered(rulers, grid, scale, i + 1, first + index)
    }
  }
}

spec fn keeps_no_more(fewer: [Ruler], more: [Ruler]) -> Bool {
  fewer.size == more.size and every i, ruler in fewer {
    every index in ruler.kept { more[i].kept.has(index) }
  }
}

proof fn fewer_are_covered(
  before: [Ruler],
  after: [Ruler],
  grid: Grid,
  scale: Scale,
  i: Int,
  outer: Int,
) {
  require before.size == grid.axes.size, keeps_no_more(after, before), 0 <= i <= before.size
  require is_covered(before, grid, scale, i, outer)
  decreases before.size - i
  claim is_covered(after, grid, scale, i, outer)

  if i < before.size {
    first = outer * grid.axes[i].breakpoints.size
    prove every index in after[i].kept { is_covered(after, grid, scale, i + 1, first + index) } by {
      fewer_are_covered(before, after, grid, scale, i + 1, first + index)
    }
  }
}

proof fn still_covered(before: [Ruler], after: [Ruler], grid: Grid, scale: Scale) {
  require lie_on(before, grid), lie_on(after, grid), is_covered(before, grid, scale, 0, 0)
  require covers_all(scale, grid) or keeps_no_more(after, before)
  claim is_covered(after, grid, scale, 0, 0)

  if covers_all(scale, grid) {
    all_are_covered(after, grid, scale, 0, 0)
  } else {
    fewer_are_covered(before, after, grid, scale, 0, 0)
  }
}

proof fn cells_are_points(rulers: [Ruler], grid: Grid, axes: [Axis], count: Int) {
  require lie_on(rulers, grid), axes.size == rulers.size, 0 <= count <= axes.size
  require every i, ruler in rulers { axes[i].breakpoints.size == ruler.kept.size }
  claim points(axes, count) * cells_from(rulers, count) == cells_from(rulers, 0)
  claim points(axes, count) <= points(grid.axes, count)

  if count > 0 { cells_are_points(rulers, grid, axes, count - 1) }
}
