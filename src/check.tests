import ./helpers { grid_of }
import ./number { Units }
import ./packed { Scale }

// The table is in hundredths, like the answers for a tolerance of 1.
fn passes_with(original: Str, breakpoints: List<Units>, codes: [u32]) -> Bool {
  grid = grid_of(original, "1")
  table = Table {
    axes: [Axis { ..grid.axes[0], breakpoints }],
    value: grid.value,
    scale: Scale { base: 0, step: 1, bits: 10 },
    cells: packed.pack_codes(codes, 10),
  }

  passes(grid, Header { prefix: "t", tolerance: grid.tolerance, table }.text())
}

test "an entry may be off by exactly the tolerance, and no more" {
  expect passes_with("x v; 0 0; 1 {each("1", "2", "3")}; 2 4", [0, 2], [0, 400])
  expect not passes_with(
    "x v; 0 0; 1 {each("0.999999999999999999999", "3.00000001")}; 2 4",
    [0, 2],
    [0, 400],
  )
}

test "the entries that remain are checked too" {
  expect not passes_with("x v; 0 0; 1 2; 2 4", [0, 2], each([101, 400], [0, 501]))
}

test "a range that shrank or grew fails" {
  expect not passes_with("x v; 0 0; 1 0; 2 0", each([0, 1], [1, 2], [0, 3], [-1, 2]), [0, 0])
}

expect not passes(grid_of("x v; 0 0", "1"), "")
