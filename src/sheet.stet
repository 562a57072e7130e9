// The input as it's written: a line of column names, and then a line for each entry, with its
// coordinates first and its value last. Columns that the user ignores may stand anywhere among
// those.
import ./axis
import ./layout { BadNames, Layout }
import ./number { Number }
import ./problem { Problem }
import ./row { Row, leaves_quote_open }

pub type Sheet {
  pub readonly ignored: List<Text>,
  pub readonly names: List<Text> = [],  // The columns that remain.

  // Each axis's coordinates, in the order that they first appear, and each entry's indexes in them.
  pub readonly coordinates: List<List<Number>> = [],
  pub readonly indexes: List<u32> = [],
  pub readonly values: List<Number> = [],
  pub readonly lines: List<Size> = [],
  index_of: List<Map<Number, u32>> = [],
  layout: Layout? = none,
  line: Size = 0,
  row: Row = Row(),
}
  claim @names.size != 1
    and @names.size <= axis.max_points
    and @coordinates.size == max(@names.size - 1, 0)
  claim @values.size <= axis.max_points and @lines.size == @values.size
  claim if @names.is_empty() { @values.is_empty() }
  claim @indexes.size == @values.size * @coordinates.size and @index_of.size == @coordinates.size
  claim every i, known in @coordinates {
    known.size <= @values.size and is_index_of(@index_of[i], known)
  }
  claim every row in 0..@values.size {
    every i, known in @coordinates { @indexes[slot(row, i, @coordinates.size)] < known.size }
  }

  // Just the ignored columns are left out, and the others keep their order.
  claim if @layout is some(layout) {
    layout.leaves_out(@ignored) and @names == layout.names
  } else {
    @names.is_empty()
  }

// Where an entry's index on axis i is kept.
pub spec fn slot(row: Int, i: Int, axes: Int) -> Int {
  opaque
  row * axes + i
}

spec fn is_index_of(index_of: Map<Number, u32>, known: [Number]) -> Bool {
  every number, index in index_of { known.get(index) == number }
}

// The number that an entry has in a column.
pub spec fn Sheet.number(self, row: Int, column: Int) -> Number {
  require 0 <= row < @values.size, 0 <= column < @names.size

  if column == @coordinates.size { return @values[row] }
  @coordinates[column][@indexes[slot(row, column, @coordinates.size)]]
}

pub fn Sheet.new(ignored: [Text] = []) -> Sheet { Sheet { ignored } }

spec fn Sheet.is_entry(self, line: [u8]) -> Bool {
  @layout is not none and line.trim().first() is some(first) and first != '#'
}

// Whether the line has all that an entry needs, however it starts.
spec fn Sheet.fits(self, line: [u8]) -> Bool {
  @layout is some(layout) and layout.fits(layout.cells_in(line.trim()))
}

pub fn Sheet.add_line(edit self, line: [u8]) fails Problem {
  // Each line after the names is one more entry, unless it's blank or a comment, or is refused.
  spec before = old self
  claim @values.size == before.values.size + Int(succeeds and before.is_entry(line))
  claim if succeeds { @line == before.line + 1 }

  // The entry has the line's own numbers, one for each column that remains.
  claim if succeeds and before.is_entry(line) and before.layout is some(layout) {
    cells = layout.cells_in(line.trim())
    cells.size == layout.all_names.size
      and @lines[before.values.size] == @line
      and every column, at in layout.positions {
        layout.number_in(cells[at]) == @number(before.values.size, column)
      }
  }

  // But for an open quote, what an ignored column holds is never a reason to refuse the line.
  claim if before.is_entry(line)
      and before.layout is some(layout)
      and before.values.size < axis.max_points
      and before.line < 1 << 56 {
    succeeds == (before.fits(line) and not layout.cells_in(line.trim()).any(leaves_quote_open))
  }

  // A line that has all that an entry needs is never skipped, however it starts.
  claim if succeeds and before.fits(line) { @values.size == before.values.size + 1 }

  // Every other comment is skipped, as a blank line is.
  claim if line.trim().first() is none | some('#') and before.line < 1 << 56 {
    succeeds or before.fits(line)
  }

  // The entries before it stay as they were.
  claim @ignored == before.ignored
  claim before.layout is none or (@layout == before.layout and @names == before.names)
  claim before.lines.is_prefix_of(@lines)
  claim every row in 0..before.values.size {
    every column in 0..before.names.size { @number(row, column) == before.number(row, column) }
  }

  @line = Size.of(@line + 1) else fail @problem("there are too many lines to count")
  text = line.trim()
  if text.is_empty() { return }
  if text[0] == '#' {
    if @layout is some(layout) and @row.could_be_entry(layout, text) {
      fail @problem(
        "this could be a comment or an entry. Delete it, or start it with something else"
      )
    }

    return
  }

  layout = @layout else return @add_names(text)
  if @values.size == axis.max_points {
    fail @problem("a 32-bit reader can't count so many entries")
  }

  if @row.read(layout, text) is some(flaw) { fail @problem(flaw.message(layout)) }
  @add_row()
}

fn Sheet.add_names(edit self, text: [u8]) fails Problem {
  proved require @layout is none

  layout = Layout.read(text, @ignored) catch BadNames(bad) { fail @problem(bad.message) }
  @coordinates = List.filled(layout.names.size - 1, [])
  @index_of = List.filled(layout.names.size - 1, Map())
  @names = layout.names
  @layout = layout
}

fn Sheet.add_row(edit self) {
  proved require @row.numbers.size == @names.size, @names.size > 0, @values.size < axis.max_points
  spec before = old self
  claim @values.size == before.values.size + 1 and @lines[before.values.size] == @line
  claim every column, number in @row.numbers { @number(before.values.size, column) == number }
  claim every row in 0..before.values.size {
    every column in 0..@names.size { @number(row, column) == before.number(row, column) }
  }

  spec axes = @coordinates.size
  for i in 0..@coordinates.size {
    invariant @coordinates.size == axes and @index_of.size == axes
    invariant @indexes.size == before.indexes.size + i and before.indexes.is_prefix_of(@indexes)
    invariant every j, known in @coordinates {
      known.size <= @values.size + Int(j < i)
        and is_index_of(@index_of[j], known)
        and before.coordinates[j].is_prefix_of(known)
    }

    invariant every j in 0..i {
      @coordinates[j].get(@indexes[before.indexes.size + j]) == @row.numbers[j]
    }

    edit known = @coordinates[i]
    index = @index_of[i].get_or_insert(@row.numbers[i], u32(known.size))
    if index == known.size { known.push(@row.numbers[i]) }
    @indexes.push(index)
  }

  @values.push(@row.numbers[@coordinates.size])
  @lines.push(@line)
}

fn Sheet.problem(self, message: Str) -> Problem { Problem { message: "line {@line}: {message}" } }
