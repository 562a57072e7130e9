// An axis whose coordinates have more digits than the reader holds. It's rounded at the ninth digit
// of its largest coordinate.
import ./axis { Axis, Ends }
import ./number { Number, Places, most_places }
import ./problem { Problem }

// `most` is the places of that ninth digit, which every caller has already worked out.
pub fn is_rounded(coordinates: [Number], most: Places) -> Bool {
  proved require most == (most_places(coordinates) else 0)
  claim result == coordinates.any(each_one => each_one.floor(most) != each_one.ceiling(most))

  coordinates.any(each_one => not each_one.is_whole(most))
}

// Returns the axis's ends as they were written, or none if it isn't rounded.
pub fn original_ends(coordinates: [Number], most: Places) -> Ends? {
  proved require most == most_places(coordinates)

  if not is_rounded(coordinates, most) { return none }
  Ends {
    first: try coordinates.min_by(each_one => each_one.sort_key()),
    last: try coordinates.max_by(each_one => each_one.sort_key()),
  }
}

// Rounding an end changes which questions are refused. That can't be helped for one such as a
// third, so it may move by a thousandth of the step to its neighbor.
pub fn refuse_moved_ends(axis: Axis, coordinates: [Number]) fails Problem {
  (column, count) = (axis.column, axis.breakpoints.size)
  if count == 1 { return }
  for (end, neighbor) in [
    (axis.first(), axis.breakpoints[1]),
    (axis.last(), axis.breakpoints[count - 2]),
  ] {
    for coordinate in coordinates {
      if coordinate.thousandths_off(column.places) > (neighbor - end).abs()
          and coordinate.units(column.places, :half_even) == end {
        fail Problem {
          message: "{column.name}={coordinate.text()} is an end of the range, but beside the largest {column.name}, the reader's nine digits would move it to {column.text(end)}",
        }
      }
    }
  }
}
