import ./axis { point_of }
import ./helpers { Sample, grid_of }
import ./number { Halves }
import ./thinning

fn report_on(grid: Grid, listed: Listed) -> Text {
  var bytes = List<u8>()
  write(grid, thinning.thin(grid), listed, piece => bytes.extend(piece))
  bytes.utf8_lossy()
}

test "a report worked by hand" {
  grid = grid_of("x v; 0 0; 1 -2; 2.0000000000001 -4.000001; 3 -2; 4 0", "1")
  expect report_on(grid, 2) == """
    Packed 5 entries into 5 bytes: 3 cells of 1 bit.
    A cell's v is -4.01 plus its code times 4.01.
    The reader was asked about every entry, and answered within 1.00.
    Note: x had too many digits, and was rounded to units of 1.

    x keeps 3 of 5 breakpoints
      0 is an end of the range
      2 is kept by 3 entries, and most of all by:
        line 4, x=2: -4.00... would read 0.00, off by 4.00...
        line 3, x=1: -2.00 would read 0.00, off by 2.00
      4 is an end of the range

    """
}

test "a reason is just what the reader gets wrong without the breakpoint" (
  sample: Sample,
  few: u8,
) {
  grid = sample.grid()
  listed = Int(few) + 1
  var draft = thinning.thin(grid)
  for axis in 0..grid.axes.size {
    kept = copy draft.kept(axis)
    for k in 1..kept.size - 1 {
      var thinner = copy draft, misses = List<Reading>()
      thinner.keep(grid, axis, kept.filter(index => index != kept[k]))
      table = thinner.table(grid)
      for entry, value in grid.values {
        answer = table.lookup(point_of(grid.axes, entry))
        error = (2 * Int(answer) - value).abs()
        allowance = grid.allowance(entry)
        if error > 2 * Int(allowance) {
          misses.push(Reading { entry, line: grid.lines[entry], value, allowance, answer })
        }
      }

      worst = misses.sorted_by(miss => {
        error = F64((2 * Int(miss.answer) - miss.value).abs())
        (-error / F64(miss.allowance), -error)
      })

      expect reason_to_keep(grid, edit draft, axis, k, listed)
        == Reason { count: misses.size, worst: worst.first_items(listed) }
    }
  }
}

test "the worst miss is the largest multiple of its allowance, then the largest, then the first" {
  // Each is an entry, its error in halves, and its allowance.
  worst_first: List<(Size, Halves, u32)> = [
    (8, 2, 0),
    (7, 1, 0),
    (6, 41, 10),
    (4, 2_000_000_000, 500_000_000),
    (2, 40, 10),
    (3, 40, 10),
    (1, 4, 1),
    (0, 2_000_000_000, 500_000_001),
  ]

  misses = worst_first.map(((entry, value, allowance)) => Reading {
    entry,
    line: 0,
    value,
    allowance,
    answer: 0,
  })

  for i, a in misses {
    for j, b in misses { expect is_milder(a, b) == (i > j) }
  }
}

expect halves_text(Column { name: "v", places: 2 }, -1) == "-0.00..."
expect halves_text(Column { name: "v", places: -2 }, -1) == "-100 to 0"
expect halves_text(Column { name: "v", places: -2 }, -25) == "-1300 to -1200"

test "an entry between two hundreds is given as both" {
  grid = grid_of("x,v;0,0;1,1234;2,0", "500", [("v", -2)])
  expect report_on(grid, 3) == """
    Packed 3 entries into 5 bytes: 3 cells of 1 bit.
    A cell's v is 0 plus its code times 1200.
    The reader was asked about every entry, and answered within 500.

    x keeps 3 of 3 breakpoints
      0 is an end of the range
      1 is kept by 1 entry:
        line 3, x=1: 1200 to 1300 would read 0, off by 1200 to 1300
      2 is an end of the range

    """
}

// What the report should say of a number of thousandths, where a unit is `unit` of them.
fn quoted(thousandths: Int, unit: Int) -> Text {
  if unit >= 10_000 {
    low = (thousandths - thousandths.floor_mod(unit)) / 1000
    return if thousandths % unit == 0 { "{low}" } else { "{low} to {low + unit / 1000}" }
  }

  sign = if thousandths < 0 { "-" } else { "" }
  digits = "{sign}{thousandths.abs() / 1000}.{(thousandths.abs() % 1000).zero_pad(3)}"
  kept = digits[..digits.size - ("{unit}".size - 1)].trim_suffix(".")
  if thousandths % unit == 0 { "{kept}" } else { "{kept}..." }
}

test "an entry and its error are quoted truly, in any unit" (digits: i16, is_round: Bool) {
  places = each(-3..=3)
  unit = Int(10).pow(3 - places)
  value = if is_round { Int(digits) * unit } else { Int(digits) * unit / 7 }

  // The ends are too far from the value for any tolerance of one unit to cover.
  end = value / unit * unit + each(-5, 5) * unit
  grid = grid_of("x v; 0 {end}e-3; 1 {value}e-3; 2 {end}e-3", "{unit}e-3", [("v", places)])
  error = (end - value).abs()
  expect report_on(grid, 1).contains(
    "x=1: {quoted(value, unit)} would read {quoted(end, unit)}, off by {quoted(error, unit)}\n"
  )
}

test "one cell is 1 cell" {
  expect report_on(grid_of("x,v;0,3", "1"), 3) == """
    Packed 1 entry into 3 bytes: 1 cell of 1 bit.
    A cell's v is 3.00 plus its code times 0.01.
    The reader was asked about every entry, and answered within 1.00.

    x keeps 1 of 1 breakpoint
      0 is an end of the range

    """
}

const punctuation = ascii_set(".,:")

test "each count in the report agrees with its noun" (sample: Sample) {
  words = report_on(sample.grid(), 1).words().map(word => "{word.trim_chars(punctuation)}")
  for i in 2..words.size {
    if not words[i - 1].bytes.any(byte => byte.is_digit()) { continue }

    // Sizes such as 1 x 1 are always cells.
    is_one = words[i - 1] == "1" and words[i - 2] != "x"
    if words[i] is "entry" | "byte" | "cell" | "bit" | "breakpoint" { expect is_one }
    if words[i] is "entries" | "bytes" | "cells" | "bits" | "breakpoints" { expect not is_one }
  }
}

expect report_on(grid_of("x y v; 0 0 3", "1"), 1).contains(": 1 x 1 cells of ")

test "a count of cells has no commas" {
  lines = List.filled_by(1000, x => "{x} {x % 2}")
  expect report_on(grid_of("x v;{lines.join(";")}", "0"), 1).contains(": 1000 cells of ")
}
