// The file that goes to the controller: a C header with the packed table and its reader.
//
// The reader in reader.c.in does what `packed.Table.lookup` does, step for step, so a change to
// one needs the same change to the other.
import ./allowance { Allowances, Tolerances }
import ./axis { Axis, Breakpoints, Column, Ends }
import ./number { Number, Places, Units }
import ./packed { Bits, Scale, Table }

// How every header starts, including those of earlier versions. `pack` goes by it to replace one.
pub const signature = "// A lookup table and its reader, written by thin."

const reader_template: [u8] = embed "reader.c.in"
const line_width = 96
const rounding_note = ", rounded from the table's "
const tolerance_line = "//     -t "
const zone_line = "//     --zone "

// Each name in the file starts with the prefix.
pub data Header { prefix: Text, accuracy: Accuracy, table: Table }

// How close the header's comment says that the answers are. It gives a plain amount in the answer's
// units, and anything else as it was typed.
pub type Accuracy = units(Units) | typed(Tolerances)

pub fn Accuracy.of_allowances(allowances: Allowances) -> Accuracy {
  match allowances {
    :same(units) => :units(units)
    :each(_, overall, zones) =>
      :typed(Tolerances { overall, zones: zones.map(counted => counted.zone) })
  }
}

// Makes a C name from the file's name up to its last dot, as "Pump 7.5.h" gives pump_7_5.
pub fn prefix_for(path: Str) -> Text {
  (folder, file) = path.cut_last('/')
  (stem, _) = (file else folder).cut_last('.')
  var prefix = if stem.get(0) is some(first) and first.is_letter() { "" } else { "table_" }
  for byte in stem.bytes {
    prefix.push_char(
      if byte.is_letter() or byte.is_digit() { Char(byte.lower_ascii()) } else { '_' }
    )
  }

  prefix
}

table IntegerType | bytes: Int | low: Int     | high: Int {
  uint8_t         | 1          | 0            | 0xff
  int8_t          | 1          | -0x80        | 0x7f
  uint16_t        | 2          | 0            | 0xffff
  int16_t         | 2          | -0x8000      | 0x7fff
  int32_t         | 4          | -0x8000_0000 | 0x7fff_ffff
}

fn narrowest_type(numbers: [i32]) -> IntegerType {
  claim every n in numbers { result.low <= n <= result.high }

  IntegerType.all.first_where(each_type => numbers.all(n => each_type.low <= n <= each_type.high))
    else never
}

fn sizes_of(table: Table) -> List<i32> {
  prove every i, each_axis in table.axes { each_axis.breakpoints.size <= axis.max_points } by {
    axis.points_grow(table.axes, i + 1, table.axes.size)
  }

  table.axes.map(axis => i32(axis.breakpoints.size))
}

fn breakpoints_of(table: Table) -> List<i32> {
  table.axes.flat_map(axis => axis.breakpoints.map(units => i32(units)))
}

// Returns how many bytes the table's arrays take on the controller.
pub fn data_size(table: Table) -> Int {
  table.cells.size + [sizes_of(table), breakpoints_of(table)].sum(
    numbers => numbers.size * narrowest_type(numbers).bytes
  )
}

pub fn Header.text(self) -> Text {
  name = @prefix
  upper = name.upper_ascii()
  var text = @introduction()
  text.add("""
    #ifndef {upper}_THIN_TABLE
    #define {upper}_THIN_TABLE

    #include <stdint.h>

    #define {upper}_AXES {@table.axes.size}
    #define {upper}_BITS {@table.scale.bits}
    #define {upper}_BASE ({@table.scale.base})
    #define {upper}_STEP {@table.scale.step}


    """)

  for (part, numbers) in [("sizes", sizes_of(@table)), ("breakpoints", breakpoints_of(@table))] {
    add_array(edit text, narrowest_type(numbers), "{name}_{part}", numbers.size, i => numbers[i])
  }

  add_array(edit text, :uint8_t, "{name}_cells", @table.cells.size, i => @table.cells[i])
  text.add(reader_template.utf8_lossy().replace("$name", name).replace("$NAME", upper))
  text.add("\n#endif\n")
  text
}

// A column's name never ends its line, where a backslash would continue the comment.
fn Header.introduction(self) -> Text {
  var text = """
    {signature} Don't edit it: run thin again.
    //
    //   int {@prefix}_lookup(const int32_t at[{@table.axes.size}], int32_t *answer);
    //

    """

  for i, axis in @table.axes {
    text.add("//   at[{i}] is {describe(axis.column)} (from {axis.first()} to {axis.last()})")
    if axis.column.rounded_from is some(ends) { text.add("{rounding_note}{ends.text()}") }

    text.add("\n")
  }

  text.add("//   *answer is {describe(@table.value)} ")
  match @accuracy {
    :units(units) => text.add("(within {units} at each original grid point)\n")
    :typed(typed) => {
      text.add("(within the following at each original grid point)\n")
      text.add("{tolerance_line}{typed.overall.text}\n")
      for zone in typed.zones { text.add("{zone_line}{zone.text()}\n") }
    }
  }

  text.add("""
    //
    // It returns 0 and sets *answer. If at[i] is out of range, it returns i + 1, and leaves *answer
    // as it was.

    """)

  text
}

fn describe(column: Column) -> Text { "\"{column.name}\" in units of {column.text(1)}" }

fn add_array(edit text: Text, item_type: IntegerType, name: Str, size: Size, item: fn(Int) -> Int) {
  text.add("static const {item_type.name} {name}[] = \{\n ")
  var line_start = text.size
  for i in 0..size {
    if text.size - line_start > line_width - 12 {
      text.add("\n ")
      line_start = text.size
    }

    text.add(" {item(i)},")
  }

  text.add("\n};\n\n")
}

// Returns none unless the text is just what `Header.text` writes, since an edited reader might give
// other answers than ours.
pub fn Header.read(text: Str) -> Header? {
  claim if result is some(header) { header.text() == text }

  (comments, some(code)) = text.cut_text("\n#ifndef ") else return none
  (upper, _) = code.cut_text("_THIN_TABLE\n")
  prefix = upper.lower_ascii()
  lines = comments.lines()
  columns = lines.filter(line => line.starts_with("//   at[")).filter_map(read_column)
  answer_line = try lines.first_where(line => line.starts_with("//   *answer"))
  (_, some(after_name)) = answer_line.cut_last('"') else return none

  axes = try read_axes(code, prefix, columns)
  scale = try read_scale(code, upper)
  cells = try read_array(code, "{prefix}_cells", n => u8.of(n))
  if not packed.fills(axes, cells, scale.bits) { return none }
  table = Table { axes, value: try read_column(answer_line), scale, cells }

  header = Header { prefix, accuracy: try read_accuracy(after_name, lines), table }
  if header.text() == text { header } else { none }
}

fn read_accuracy(after_name: Str, lines: [Str]) -> Accuracy? {
  if integer_between(after_name, "(within ", " ") is some(units) {
    return :units(try Units.of(units))
  }

  overall = try lines.filter_map(line => line.strip_prefix(tolerance_line)).first()
  zones = lines.filter_map(line => line.strip_prefix(zone_line)).map(text => "{text}")
  :typed(Tolerances.read(overall, zones) catch _ { return none })
}

fn read_column(line: Str) -> Column? {
  (_, some(quoted)) = line.cut('"') else return none
  (name, some(rest)) = quoted.cut_last('"') else return none
  unit = try between(rest, "units of ", " ")
  places = if unit.starts_with("0.") { unit.size - 2 } else { 1 - unit.size }
  Column { name, places: try Places.of(places), rounded_from: read_ends(rest) }
}

fn read_ends(text: Str) -> Ends? {
  (_, some(ends)) = text.cut_text(rounding_note) else return none
  (first, some(last)) = ends.cut_text(" to ") else return none
  Ends { first: try Number.read(first), last: try Number.read(last) }
}

fn read_axes(code: Str, prefix: Str, columns: [Column]) -> List<Axis>? {
  sizes = try read_array(code, "{prefix}_sizes", n => Size.of(n))
  breakpoints = try read_array(code, "{prefix}_breakpoints", n => Units.of(n))
  if sizes.size != columns.size { return none }
  var axes = List<Axis>(), first = 0
  for i, size in sizes {
    if size > breakpoints.size - first { return none }
    own = try Breakpoints.of(copy breakpoints[first..first + size])
    axes.push(Axis { column: columns[i], breakpoints: own })
    first += size
  }

  axes
}

fn read_scale(code: Str, upper: Str) -> Scale? {
  base = try i32.of(try integer_between(code, "#define {upper}_BASE (", ")"))
  step = try i32.of(try integer_between(code, "#define {upper}_STEP ", "\n"))
  bits = try Bits.of(try integer_between(code, "#define {upper}_BITS ", "\n"))
  if packed.is_scale(base, step, bits) { Scale { base, step, bits } } else { none }
}

fn read_array<T: Plain>(code: Str, name: Str, narrow: fn(Int) -> T?) -> List<T>? {
  var items = List<T>()
  for item in (try between(code, " {name}[] = \{", ",\n};")).split(',') {
    items.push(try narrow(try item.trim().to_int()))
  }

  items
}

fn integer_between(text: Str, before: Str, after: Str) -> Int? {
  (try between(text, before, after)).to_int()
}

fn between(text: Str, before: Str, after: Str) -> Str? {
  (_, some(rest)) = text.cut_text(before) else return none
  (inside, some(_)) = rest.cut_text(after) else return none
  inside
}
