// Why the reader finds the right cells, and why its rounding stays small.
part of packed

proof fn points_are_few(table: Table, count: Int) {
  require 0 <= count <= table.axes.size
  claim points(table.axes, count) <= axis.max_points
  claim points(table.axes, table.axes.size) * table.scale.bits <= 8 * table.cells.size

  axis.points_grow(table.axes, count, table.axes.size)
}

// The number of grid points on the axes from `first` up to `end`.
spec fn stride_of(axes: [Axis], first: Int, end: Int) -> Int {
  require 0 <= first <= end <= axes.size
  claim result >= 1 and points(axes, first) * result == points(axes, end)

  if end == first {
    1
  } else {
    stride_of(axes, first, end - 1) * axes[end - 1].breakpoints.size
  }
}

proof fn stride_widens(axes: [Axis], i: Int, end: Int) {
  require 0 <= i < end <= axes.size
  claim stride_of(axes, i, end) == stride_of(axes, i + 1, end) * axes[i].breakpoints.size

  if i + 1 < end { stride_widens(axes, i, end - 1) }
}

proof fn strides_are_short(table: Table, i: Int) {
  require 0 <= i < table.axes.size

  spec axes = table.axes
  claim stride_of(axes, i, axes.size)
    == stride_of(axes, i + 1, axes.size) * axes[i].breakpoints.size
  claim stride_of(axes, i, axes.size) <= axis.max_points

  stride_widens(axes, i, axes.size)
}

proof fn moving_a_coordinate(axes: [Axis], point: [Int], i: Int, to: Int, count: Int) {
  require 0 <= i < axes.size, 0 <= count <= axes.size, point.size == axes.size
  claim entry_at(axes, point.with_item_at(i, to), count) - entry_at(axes, point, count)
    == if i < count {
      (axes[i].index_at(to) - axes[i].index_at(point[i])) * stride_of(axes, i + 1, count)
    } else {
      0
    }

  if count > 0 { moving_a_coordinate(axes, point, i, to, count - 1) }
}

proof fn neighbors_are_a_stride_apart(table: Table, point: [Int], i: Int) {
  require 0 <= i < table.axes.size, table.covers(point)

  spec axes = table.axes
  spec low = axes[i].below(point[i])
  spec high = axes[i].above(point[i])
  spec cell = entry_at(axes, point, axes.size)
  claim table.covers(point.with_item_at(i, low)) and table.covers(point.with_item_at(i, high))
  claim entry_at(axes, point.with_item_at(i, low), axes.size) == cell
  claim low == high
    or entry_at(axes, point.with_item_at(i, high), axes.size)
      == cell + stride_of(axes, i + 1, axes.size)

  // The lower neighbor has the same index as the point, and the higher one has the next.
  moving_a_coordinate(axes, point, i, low, axes.size)
  moving_a_coordinate(axes, point, i, high, axes.size)
  if low != high {
    axis.only_one_index(axes[i], axes[i].index_at(point[i]) + 1, high)
  }
}

proof fn weight_ignores_later_axes(table: Table, a: [Int], b: [Int], count: Int) {
  require 0 <= count <= table.axes.size, table.covers(a), table.covers(b)
  require every i in 0..count { a[i] == b[i] }
  claim table.total_weight(a, count) == table.total_weight(b, count)

  if count > 0 { weight_ignores_later_axes(table, a, b, count - 1) }
}

// One mix is off from the straight line by its rounding, and by what its fraction left out.
proof fn one_mix(
  low: Int,
  high: Int,
  mixed: Int,
  span: Int,
  along: Int,
  width: Int,
  fraction: Int,
) {
  require 0 <= low <= span, 0 <= high <= span, 0 < along < width, fraction == along * whole / width
  require 2 * (mixed * whole - low * (whole - fraction) - high * fraction).abs() <= whole
  claim (mixed * width - (width - along) * low - along * high).abs() * whole
    <= (whole / 2 + span) * width

  left_out = along * whole - fraction * width
  rounding = mixed * whole - low * (whole - fraction) - high * fraction
  prove 0 <= left_out < width

  // The error has two parts. One is the mix's rounding.
  prove (rounding * width).abs() <= whole / 2 * width

  // The other is what the fraction left out.
  prove (left_out * (high - low)).abs() <= span * width
}

// A mix's own error adds to that of the two numbers that it mixes, which doesn't grow.
proof fn errors_add(
  own: Int,
  low: Int,
  high: Int,
  along: Int,
  width: Int,
  weight: Int,
  each: Int,
  count: Int,
) {
  require 0 < along < width, weight >= 1, own.abs() * whole <= each * width
  require low.abs() * whole <= count * each * weight, high.abs() * whole <= count * each * weight
  claim (own * weight + (width - along) * low + along * high).abs() * whole
    <= (count + 1) * each * (width * weight)
}

proof fn mixing_stays_near(
  table: Table,
  point: [Int],
  i: Int,
  position: Position,
  low: Int,
  high: Int,
  mixed: Int,
) {
  require 0 <= i < table.axes.size, table.covers(point)
  require table.axes[i].is_at(position, point[i]), position.fraction > 0

  spec base = table.scale.base
  spec span = table.scale.span()
  spec start = table.axes[i].below(point[i])
  spec end = table.axes[i].above(point[i])
  spec below = point.with_item_at(i, start)
  spec above = point.with_item_at(i, end)

  require 0 <= low <= span, 0 <= high <= span
  require table.is_near_exact(below, i, base + low), table.is_near_exact(above, i, base + high)
  require 2 * (mixed * whole - low * (whole - position.fraction) - high * position.fraction).abs()
    <= whole

  claim table.is_near_exact(point, i + 1, base + mixed)

  // Both sides have the same total weight, so their errors can be added.
  weight_ignores_later_axes(table, point, below, i)
  weight_ignores_later_axes(table, point, above, i)
  along = point[i] - start
  width = end - start
  weight = table.total_weight(point, i)
  one_mix(low, high, mixed, span, along, width, position.fraction)
  own = mixed * width - (width - along) * low - along * high
  low_error = (base + low) * weight - table.weighted_sum(below, i)
  high_error = (base + high) * weight - table.weighted_sum(above, i)
  errors_add(own, low_error, high_error, along, width, weight, whole / 2 + span, i)
  prove table.total_weight(point, i + 1) == width * weight
  prove (base + mixed) * (width * weight) - table.weighted_sum(point, i + 1)
    == own * weight + (width - along) * low_error + along * high_error
}

proof fn one_cell_on_a_grid_point(table: Table, point: [Int], count: Int) {
  require 0 <= count <= table.axes.size, table.covers(point), axis.is_grid_point(table.axes, point)
  claim table.values_around(point, count) == [table.value_at(point)]

  if count > 0 { one_cell_on_a_grid_point(table, point, count - 1) }
}
