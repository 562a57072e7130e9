import ./axis { point_of }
import ./helpers { Sample, grid_of, with_allowances }
import ./packed { Table }

fn breakpoints_left(text: Str, tolerance: Str) -> List<List<Int>> {
  grid = grid_of(text, tolerance)
  thin(grid).table(grid).axes.map(axis => axis.breakpoints.map(units => Int(units)))
}

fn square_table(side: Int, value: fn(Int, Int) -> Int) -> Text {
  var text = "x y v"
  for x in 0..=side {
    for y in 0..=side { text.add(";{x} {y} {value(x, y)}") }
  }

  text
}

// Asks the table's own reader about each entry, one at a time.
fn is_within_tolerance(grid: Grid, table: Table) -> Bool {
  for entry, value in grid.values {
    answer = Int(table.lookup(point_of(grid.axes, entry)))
    allowance = grid.allowance(entry)
    if value < 2 * (answer - allowance) or value > 2 * (answer + allowance) { return false }
  }

  true
}

test "only the ends and the corners of straight lines remain" {
  expect breakpoints_left(square_table(20, (x, y) => 3 * x - 7 * y + x * y), "0")
    == [[0, 20], [0, 20]]
  expect breakpoints_left(square_table(20, (x, y) => (x - 3).abs() + (y - 12).abs()), "0.1")
    == [[0, 3, 20], [0, 12, 20]]
}

test "one stray entry keeps its row and column, and their neighbors" {
  expect breakpoints_left(square_table(20, (x, y) => if x == 5 and y == 9 { 10 } else { 0 }), "1")
    == [[0, 4, 5, 6, 20], [0, 8, 9, 10, 20]]
}

test "a breakpoint goes if it's off by exactly the tolerance, and stays if by more" {
  expect breakpoints_left("x v; 0 0; 1 1; 2 0", "1") == [[0, 2]]
  expect breakpoints_left("x v; 0 0; 1 1.0000000000000000000001; 2 0", "1") == [[0, 1, 2]]
}

test "the axes share the tolerance, and a straight one gives up its share" {
  // A stride of n on a parabola is off by n² / 4, so half of 50 allows strides of 10.
  expect breakpoints_left(square_table(60, (x, y) => x * x + y * y), "51").map(axis => axis.size)
    == [7, 7]
  expect breakpoints_left(square_table(60, (x, y) => x * x + y), "26").map(axis => axis.size)
    == [7, 2]
}

test "every entry is within tolerance, the ends remain, and no other breakpoint could go" (
  sample: Sample,
) {
  grid = sample.grid()
  draft = thin(grid)
  table = draft.table(grid)
  expect is_within_tolerance(grid, table)
  for i, axis in grid.axes {
    expect table.axes[i].first() == axis.first() and table.axes[i].last() == axis.last()
    kept = draft.kept(i)
    for k in 1..kept.size - 1 {
      var thinner = copy draft
      thinner.keep(grid, i, kept.filter(index => index != kept[k]))
      expect not is_within_tolerance(grid, thinner.table(grid))
    }
  }
}

test "a stride fits and the next doesn't, from any guess" (
  fitting: List<Bool>,
  first: Bool,
  guess: u8,
) {
  fits = [true, first] + fitting + [false]
  stride = longest_stride(Int(guess) + 1, fits.size - 2, length => fits[length])
  expect fits[stride] and not fits[stride + 1]
}

test "codes are as narrow as the values that remain allow" {
  ramp = grid_of(square_table(20, (x, _) => 1000 * x), "0.1")
  expect thin(ramp).scale.bits == 1

  // A step of 100 / 7 is too coarse for a tolerance of 4, and one of 100 / 15 will do.
  jagged = grid_of(square_table(20, (x, y) => (x * x * 31 + y * y * 57 + x * y * 17) % 101), "4")
  expect thin(jagged).scale.bits == 4
}

fn expect_narrowest_scale(sample: Sample) {
  grid = sample.grid()
  var draft = thin(grid)
  spread = Spread.of_values(draft.survivors(grid))
  for bits in 1..draft.scale.bits {
    draft.scale = spread.scale(min(bits, spread.exact_bits()))
    expect not is_within_tolerance(grid, draft.table(grid))
  }
}

test "no narrower scale would do for the values that remain" (sample: Sample) {
  expect_narrowest_scale(sample)
}

test "a wide scale stays if its rounding passes where the survivors' exact values don't" {
  expect_narrowest_scale(Sample {
    first: 1,
    others: [1, 1, 7],
    texture: :noisy,
    tolerance: 154,
    seed: 12,
  })
}

test "each entry is held to its own allowance" {
  plain = grid_of("x v; 0 0; 1 1; 2 0; 3 1; 4 0", "1", [("v", 0)])
  expect thin(plain).kept(0) == [0, 4]
  expect thin(with_allowances(plain, [1, 1, 1, 0, 1])).kept(0) == [0, 3, 4]
  expect thin(with_allowances(plain, [1, 0, 1, 1, 1])).kept(0) == [0, 1, 4]
}

test "an entry that's held exactly doesn't make every code exact" {
  // Exact codes would need 15 bits. With 8, a step is under 1% of 100.
  lines = List.filled_by(60, x => "{x + 1} {10_000 + x * x * 3 + x % 2}e-2")
  grid = grid_of("x v; 0 0;{lines.join(";")}", "1%")
  draft = thin(grid)
  expect draft.scale.bits <= 8 and is_within_tolerance(grid, draft.table(grid))
}

test "an allowance of more than nine digits can all be spent" {
  text = "x v; 0 -9e8; 1 9e8; 2 -9e8"
  expect breakpoints_left(text, "100%+9e8") == [[0, 2]]
  expect breakpoints_left(text, "100%+899999999") == [[0, 1, 2]]
}
