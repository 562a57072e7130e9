import ./axis { Column }
import ./c_file { Accuracy }
import ./helpers { grid_of, with_allowances }
import ./number { Places, Units }
import ./packed { Scale }
import ./thinning

fn header_text(grid: Grid, table: Table) -> Text {
  Header { prefix: "t", accuracy: Accuracy.of_allowances(grid.allowances), table }.text()
}

// The table is in hundredths, like the answers for a tolerance of 1.
fn passes_with(original: Str, breakpoints: List<Units>, codes: [u32]) -> Bool {
  grid = grid_of(original, "1")
  table = Table {
    axes: [Axis { ..grid.axes[0], breakpoints }],
    value: grid.value,
    scale: Scale { base: 0, step: 1, bits: 10 },
    cells: packed.pack_codes(codes, 10),
  }

  passes(grid, header_text(grid, table))
}

test "an entry may be off by exactly the tolerance, and no more" {
  expect passes_with("x v; 0 0; 1 {each("1", "2", "3")}; 2 4", [0, 2], [0, 400])
  expect not passes_with(
    "x v; 0 0; 1 {each("0.999999999999999999999", "3.00000001")}; 2 4",
    [0, 2],
    [0, 400],
  )
}

test "the entries that remain are checked too" {
  expect not passes_with("x v; 0 0; 1 2; 2 4", [0, 2], each([101, 400], [0, 501]))
}

test "a range that shrank or grew fails" {
  expect not passes_with("x v; 0 0; 1 0; 2 0", each([0, 1], [1, 2], [0, 3], [-1, 2]), [0, 0])
}

expect not passes(grid_of("x v; 0 0", "1"), "")

fn expect_refused_or_passes(text: Str, tolerance: Str, places: [(Text, Places)] = []) {
  grid = grid_of(text, tolerance, places) catch _ { return }
  table = thinning.thin(grid).table(grid)
  expect passes(grid, header_text(grid, table))
}

test "any table that's accepted is packed into one that passes" (
  rows: List<(i32, Int)>,
  exponents: (i8, i8),
  tolerance: u32,
) {
  var text = "x v"
  for (x, v) in rows { text.add(";{x}e{exponents.0} {v}e{exponents.1}") }
  expect_refused_or_passes(text, "{each("", "0.3%+", "100%+")}{tolerance}e{exponents.1}")
}

test "so is one with the most extreme units" {
  expect_refused_or_passes("x v; 0 0; 1e-999 1e-999", "1e-999")
  expect_refused_or_passes("x v; 0 0; 123456789012345678e999 123456789012345678e999", "1e999")
  expect_refused_or_passes("x v; 0 0", "0", [("x", each(-1100, 1100))])
}

test "a table in other units fails, even if its integers are right" {
  grid = grid_of("x v; 0 0; 1 2; 2 4", "1")
  table = thinning.thin(grid).table(grid)
  x = table.axes[0]
  other = each(
    Table { ..table, value: Column { ..table.value, places: 1 } },
    Table { ..table, axes: [Axis { ..x, column: Column { ..x.column, places: 1 } }] },
    Table { ..table, axes: [x, Axis { ..x, breakpoints: [0] }] },
  )

  expect is_faithful(grid, table) and not is_faithful(grid, other)
}

test "each entry is checked against its own allowance" {
  plain = grid_of("x v; 0 0; 1 1; 2 0", "1")
  table = thinning.thin(plain).table(plain)
  expect is_faithful(with_allowances(plain, [0, 100, 0]), table)
  expect not is_faithful(with_allowances(plain, [100, 99, 100]), table)
}
