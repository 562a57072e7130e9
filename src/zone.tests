import ./helpers { sheet_of }

fn problem_with(text: Str) -> Text {
  _ = rows_in(text, "x y v; 0 0 1; 0 1 1; 2 0 1; 2 1 1") catch problem { return problem.message }
  "none"
}

fn rows_in(zone: Str, text: Str) -> List<Int> {
  sheet = sheet_of(text)
  area = Area(Zone.read(zone), sheet)
  rows = List.filled_by(sheet.values.size, row => row).filter(row => area.covers(sheet, row))
  expect area.entry_count(sheet) == rows.size
  rows
}

test "a zone covers the entries within all of its ranges, ends included" {
  text = "x y v; 3 0 1; 3 0.5 1; 1 0 1; 1 0.5 1; -2 0 1; -2 0.5 1"
  expect rows_in("x=1:3,1%", text) == [0, 1, 2, 3]
  expect rows_in(each("y=0.5:0.5,x=-2:1,0", "x=-1e300:2.9,y=1e-300:1e300,1%+2"), text) == [3, 5]
  expect rows_in("x=0:0,1", "x v; 0 1") == [0]
}

test "an end is exact on an axis that wasn't rounded" {
  expect rows_in("x=1.00000000000000000001:2.99999999999999999999,1", "x v; 1 0; 2 0; 3 0") == [1]
  expect rows_in("x=1:1e12,1", "x v; 0 0; 1e12 0; 2e12 0") == [1]
}

test "on a rounded axis, it's rounded to nine digits and not to the reader's unit" {
  text = "x v; 0.1 0; 0.2 0; 0.30000000000000004 0; 0.4000000000000001 0"
  expect rows_in(each("x=0.25:0.3,0", "x=0.200000001:0.399999999,0"), text) == [2]
  expect rows_in("x=0.30000000000000004:0.30000000000000004,0", text) == [2]
  expect rows_in("x=0.2000000005:0.3999999995,0", text) == [1, 2, 3]
  expect rows_in("x=0.2000000006:0.3999999994,0", text) == [2]
  expect rows_in("x=-5:5,0", text) == [0, 1, 2, 3]
}

test "a zone never leaves out an entry that's in it as written" (
  strays: [i16; 4],
  ends: (i16, i16),
  is_rounded: Bool,
) {
  // These count in 1e-12, and nine digits in 10,000 of those.
  xs = List.filled_by(4, i => (i - 1) * 1_000_000_000_000 + Int(strays[i]) * Int(is_rounded))
  (low, high) = (Int(ends.0), 1_000_000_000_000 + Int(ends.1))
  lines = xs.map(x => "{x}e-12 0").join(";")
  rows = rows_in("x={low}e-12:{high}e-12,1", "x v;{lines};5e-1 0")
  for row, x in xs {
    if low <= x <= high { expect rows.has(row) }
    if x < low - 10_000 or x > high + 10_000 { expect not rows.has(row) }
    if not is_rounded { expect rows.has(row) == (low <= x <= high) }
  }
}

test "an axis can be named whatever its punctuation" {
  text = "\"speed, rpm\",a=b:c,v; 0,0,1; 0,1,1; 1,0,1; 1,1,1"
  expect rows_in("a=b:c=0:0,speed, rpm=1:1,1%", text) == [2]
}

test "a bad form is refused" {
  text = each(
    "",
    "1%",
    "x=0:1",
    "x=0:1,y=0:1",
    ",1",
    "x,1",
    "x=0,1",
    "x=0:,1",
    "x=:1,1",
    "x=0:1:2,1",
    "x=a:b,1",
    "x=0:1,,1",
    "x=0:1,1,1",
  )
  expect problem_with(text).starts_with("--zone: expected NAME=LOW:HIGH ")
}

test "so is a zone that can't be meant" {
  (text, problem) = each(
    ("x=0:1,-1", "expected a number that's 0 or more, but found -1"),
    ("x=0:1,y=0:1,x=0:2,1", "x comes twice"),
    ("x=0:2,y=1e-30:0,1", "the range of y is backward"),
    ("x=-1:-2,1", "the range of x is backward"),
    ("z=0:1,1", "no axis is called z"),
    ("v=0:1,1", "no axis is called v"),
    ("y=0:1,x=0.1:1.9,1", "no entry is within its range of x"),
    ("x=1e300:1e301,1", "no entry is within its range of x"),
  )

  expect problem_with(text) == "--zone {text}: {problem}"
}
