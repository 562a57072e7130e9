// Why each coordinate has one place on its axis, and each grid point one number.
part of axis

pub proof fn breakpoints_rise(axis: Axis, low: Int, high: Int) {
  require 0 <= low <= high < axis.breakpoints.size
  claim low == high or axis.breakpoints[low] < axis.breakpoints[high]
}

pub proof fn only_one_index(axis: Axis, index: Int, coordinate: Int) {
  require 0 <= index < axis.breakpoints.size, axis.breakpoints[index] <= coordinate
  require index + 1 == axis.breakpoints.size or coordinate < axis.breakpoints[index + 1]
  claim axis.index_at(coordinate) == index
}

pub proof fn points_grow(axes: [Axis], fewer: Int, more: Int) {
  require 0 <= fewer <= more <= axes.size
  claim points(axes, fewer) <= points(axes, more)
}

// No two grid points have the same number.
pub proof fn entries_differ(axes: [Axis], a: [Int], b: [Int], count: Int) {
  require 0 <= count <= axes.size, is_grid_point(axes, a), is_grid_point(axes, b)
  require entry_at(axes, a, count) == entry_at(axes, b, count)
  claim every i in 0..count { a[i] == b[i] }

  if count > 0 { entries_differ(axes, a, b, count - 1) }
}

pub proof fn entries_grow(axes: [Axis], point: [Int], fewer_axes: Int, more: Int) {
  require 0 <= fewer_axes <= more <= axes.size, point.size == axes.size
  claim entry_at(axes, point, fewer_axes) <= entry_at(axes, point, more)
}

// An entry's number on the first `count` axes alone.
spec fn leading_entry(axes: [Axis], entry: Int, count: Int) -> Int {
  require 0 <= count <= axes.size, entry >= 0
  decreases axes.size - count
  claim result >= 0
  claim if entry < points(axes, axes.size) { result < points(axes, count) }

  if count == axes.size { return entry }
  leading_entry(axes, entry, count + 1) / axes[count].breakpoints.size
}

proof fn digits_add_up(axes: [Axis], entry: Int, point: [Int], count: Int) {
  require 0 <= count <= axes.size, 0 <= entry < points(axes, axes.size), point.size == axes.size
  require every j, axis in axes {
    point[j] == axis.breakpoints[leading_entry(axes, entry, j + 1) % axis.breakpoints.size]
  }

  claim entry_at(axes, point, count) == leading_entry(axes, entry, count)
  claim every j in 0..count { axes[j].breakpoints[axes[j].index_at(point[j])] == point[j] }

  if count > 0 { digits_add_up(axes, entry, point, count - 1) }
}
