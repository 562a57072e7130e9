import ./helpers { grid_of, problem_in, rounded_axes }

test "a float's stray digits are rounded off a coordinate" {
  grid = grid_of("x v; 2.7e-17 0; 0.1 0; 0.30000000000000004 0", "1")
  expect grid.axes[0].breakpoints == [0, 1, 3] and rounded_axes(grid) == ["x"]
  expect grid_of("x v; 0.9999999999999999 0", "1").axes[0].breakpoints == [1]
  expect problem_in("x v; 1 0; 1.0000000001 0")
    == "line 3: line 2 already has x=1, once x is rounded"
}

test "an end that nine digits can't hold is refused" {
  expect problem_in("x v; 1e-6 0; 1e-5 5; 1 7; 1000 0")
    == "x=0.000001 is an end of the range, but beside the largest x, the reader's nine digits would move it to 0.00000"
  expect problem_in("x v; 1000000000 0; 1000000010 5; 1000000026 0").starts_with("x=1000000026 is ")
  expect problem_in("x v; 0.3333333333333333 0; 6.283185307179586 5") == "none"
}

test "an end stays within a thousandth of a step, and a table is refused only if it wouldn't" (
  start: i32,
  length: u16,
  stretch: u8,
) {
  // These count billionths. Beside 1000, nine digits leave units of 10,000 of them.
  sign = each(1, -1)
  end = Int(start)
  step = 20_000 + Int(length) * Int(stretch)
  text = "x v; {sign * end}e-9 0; {sign * (end + step)}e-9 0; {sign * 1000} 0"
  grid = grid_of(text, "1") catch _ {
    expect 1000 * min(end.floor_mod(10_000), (-end).floor_mod(10_000)) > step - 10_000
    return
  }

  unit = Int(10).pow(9 - grid.axes[0].column.places)
  kept = grid.axes[0].breakpoints.map(units => sign * units * unit).sorted()
  expect 1000 * (kept[0] - end).abs() <= kept[1] - kept[0]
}

test "the limit on an end is the same on any axis, of any length, in any order" {
  // The unit is 10, and the step at each end is 100 of them. So an end may move by 1, but not 2.
  (count, moved) = (each(2..=4), each(-2, -1, 1, 2))
  var xs = List.filled_by(count, i => 2_000_000_000 + 1000 * i)
  end = each(0, count - 1)
  xs[end] += moved
  moved_end = xs[end]
  if each(false, true) { xs.reverse() }

  (before, after) = (each(0..3), each(0..2))
  names = ["a ", "b "][..before].join("") + "x " + "c ".repeat(after)
  lines = xs.map(x => "{"0 ".repeat(before)}{x} {"0 ".repeat(after)}5")
  problem = problem_in("{names}v;{lines.join(";")}")
  if moved.abs() == 1 {
    expect problem == "none"
  } else {
    expect problem.starts_with("x={moved_end} is an end of the range, ")
  }
}
