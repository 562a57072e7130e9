import ./axis { point_text }
import ./helpers { grid_of, problem_in, rounded_axes }

test "entries are put in order, whatever order they came in" {
  grid = grid_of("x y v; 2 0.5 4; -1 0.25 1; 2 0.25 3.00001; -1 0.5 2", "0.5")
  expect grid.axes[0] == Axis { column: Column { name: "x", places: 0 }, breakpoints: [-1, 2] }
  expect grid.axes[1] == Axis { column: Column { name: "y", places: 2 }, breakpoints: [25, 50] }
  expect grid.value.places == 3 and grid.allowances == :same(500)
  expect grid.values == [2000, 4000, 6001, 8000] and grid.lines == [3, 5, 4, 2]
  expect point_text(grid.axes, 2) == "x=2 y=0.25" and rounded_axes(grid).is_empty()
}

test "no numbers make it panic" (rows: List<(Int, i8, Int, i8)>, tolerance: u32, exponent: i8) {
  var text = "x v"
  for (x, x_exponent, v, v_exponent) in rows { text.add(";{x}e{x_exponent} {v}e{v_exponent}") }
  _ = problem_in(text, "{each("", "1e-40%+", "100%+")}{tolerance}e{exponent}")
}
