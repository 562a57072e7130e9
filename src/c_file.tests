fn sample(name: Str = "speed", places: number.Places = 1) -> Header {
  axes: List<Axis> = [
    Axis { column: Column { name, places }, breakpoints: [0, 300] },
    Axis { column: Column { name: "heat", places: 0 }, breakpoints: [-4, 0, 100] },
  ]

  scale = Scale { base: -100, step: 10, bits: 3 }
  cells = packed.pack_codes([0, 1, 7, 2, 5, 6], 3)
  Header {
    prefix: "pump",
    accuracy: :units(5),
    table: Table { axes, value: Column { name, places: 2 }, scale, cells },
  }
}

test "the header says how to ask, and holds the table in narrow arrays" {
  expect sample()
    .text()
    .contains(
      each(
        "//   at[0] is \"speed\" in units of 0.1 (from 0 to 300)\n",
        "in units of 0.01 (within 5 at each original grid point)\n",
        "#define PUMP_BITS 3\n#define PUMP_BASE (-100)\n#define PUMP_STEP 10\n",
        "static const uint8_t pump_sizes[] = \{\n  2, 3,\n};\n",
        "static const int16_t pump_breakpoints[] = \{\n  0, 300, -4, 0, 100,\n};\n",
        "static const uint8_t pump_cells[] = \{\n  200, 85, 3,\n};\n",
        "static inline int pump_lookup(const int32_t at[PUMP_AXES], int32_t *answer) \{\n",
      )
    )

  expect data_size(sample().table) == 2 + 10 + 3
}

test "a header reads back, whatever its columns are called" {
  name = each("speed", "Größe \"a\" */ \\", "x\" in units of 5 (within 9 ", "#ifndef $name")
  header = sample(name, each(-3, 0, 12))
  expect Header.read(header.text()) == header
}

test "a header gives a percentage and each zone as they were typed, and reads back" {
  typed = Tolerances.read("1.0%+5e-2", ["heat=-4:0.0,speed=1:2,0.2%", "\"a\" \\=0:1,3"])
  header = Header { ..sample(), accuracy: :typed(typed) }
  expect header.text()
    .contains("0.01 (within the following at each original grid point)\n//     -t 1.0%+5e-2\n")
  expect header.text()
    .contains("5e-2\n//     --zone heat=-4:0.0,speed=1:2,0.2%\n//     --zone \"a\" \\=0:1,3\n//\n")
  expect Header.read(header.text()) == header
}

test "an edited reader is refused" {
  expect Header.read(sample().text().replace("return axis + 1", "return 0")) is none
}

test "a damaged header is refused, or is still a table that answers" (position: u16, byte: u8?) {
  var bytes = sample().text().into_bytes()
  at = Int(position) % 900  // The reader's fixed text comes after this.
  if byte is some(other) { bytes[at] = other } else { bytes.remove_range(at, at + 1) }
  if Header.read(bytes.utf8_lossy()) is some(header) {
    _ = header.table.lookup(header.table.axes.map(axis => Int(axis.last())))
  }
}

expect prefix_for("out/Pump 7.table.h") == "pump_7_table" and prefix_for("flow") == "flow"
expect prefix_for("7.h") == "table_7" and prefix_for("a.b/.h") == "table_"

table Piece | in_file: Str | in_c: Str {
  letter    | "k"          | "k"
  capital   | "W"          | "w"
  digit     | "5"          | "5"
  dot       | "."          | "_"
  dash      | "-"          | "_"
  blank     | " "          | "_"
  line      | "_"          | "_"
  accent    | "é"          | "__"
}

test "all of a file's name is in its C names, but for its folder and extension" (
  pieces: List<Piece>,
) {
  stem = pieces.map(piece => piece.in_file).join("")
  start = if pieces.first() is some(:letter | :capital) { "" } else { "table_" }
  expected = start + pieces.map(piece => piece.in_c).join("")
  folder = each("", "out/", "../v1.2/")
  expect prefix_for("{folder}{stem}.{each("h", "inc", "")}") == expected
  if not pieces.has(:dot) { expect prefix_for("{folder}{stem}") == expected }
}

test "a header whose parts disagree is refused" {
  (part, edited) = each(
    ("200, 85, 3,", "200, 85,"),
    ("200, 85, 3,", "200, 85, 3, 0,"),
    ("  2, 3,\n", "  2, 4,\n"),
    ("0, 300, -4, 0, 100,", "0, 300, 0, 0, 100,"),
    ("PUMP_STEP 10", "PUMP_STEP 0"),
    ("PUMP_STEP 10", "PUMP_STEP 2000000000"),
    ("PUMP_AXES 2", "PUMP_AXES 3"),
    ("int16_t pump_breakpoints", "int8_t pump_breakpoints"),
  )

  expect sample().text().contains(part)
  expect Header.read(sample().text().replace(part, edited)) is none
}
