// The input as it's written: a line of column names, and then a line for each entry, with its
// coordinates first and its value last. Columns that the user ignores may stand anywhere among
// those.
part proofs/sheet

import csv
import ./axis
import ./number { Number }
import ./problem { Problem }

// What stands between an entry's cells. With `tabs`, it's a run of blanks that includes a tab.
type Separator = commas | tabs | blanks

pub type Sheet {
  pub readonly ignored: List<Text>,
  pub readonly names: List<Text> = [],  // The columns that remain.

  // Each axis's coordinates, in the order that they first appear, and each entry's indexes in them.
  pub readonly coordinates: List<List<Number>> = [],
  pub readonly indexes: List<u32> = [],
  pub readonly values: List<Number> = [],
  pub readonly lines: List<Size> = [],
  index_of: List<Map<Number, u32>> = [],
  all_names: List<Text> = [],
  positions: List<Size> = [],  // Where each column that remains is in a line.
  separator: Separator = :blanks,
  line: Size = 0,
  row: List<Number> = [],        // The numbers of the line that's being read.
  has_open_quote: Bool = false,  // Whether a cell of that line leaves a quote open.
}
  claim @names.size != 1
    and @names.size <= axis.max_points
    and @coordinates.size == max(@names.size - 1, 0)
  claim @values.size <= axis.max_points and @lines.size == @values.size
  claim if @names.is_empty() { @values.is_empty() }
  claim @indexes.size == @values.size * @coordinates.size and @index_of.size == @coordinates.size
  claim every i, known in @coordinates {
    known.size <= @values.size and is_index_of(@index_of[i], known)
  }
  claim every row in 0..@values.size {
    every i, known in @coordinates { @indexes[slot(row, i, @coordinates.size)] < known.size }
  }

  // Just the ignored columns are left out, and the others keep their order.
  claim @names == @all_names.filter(name => not @ignored.has(name))
  claim @names.is_empty() == @all_names.is_empty()
  claim @positions.size == @names.size and are_positions(@positions, @all_names.size)
  claim every column, at in @positions { @all_names.get(at) == @names.get(column) }

spec fn are_positions(positions: [Size], width: Int) -> Bool {
  every i, at in positions {
    at < width and every j in 0..i { positions[j] < at }
  }
}

// Where an entry's index on axis i is kept.
pub spec fn slot(row: Int, i: Int, axes: Int) -> Int {
  opaque
  row * axes + i
}

spec fn is_index_of(index_of: Map<Number, u32>, known: [Number]) -> Bool {
  every number, index in index_of { known.get(index) == number }
}

// The number that an entry has in a column.
pub spec fn Sheet.number(self, row: Int, column: Int) -> Number {
  require 0 <= row < @values.size, 0 <= column < @names.size

  if column == @coordinates.size { return @values[row] }
  @coordinates[column][@indexes[slot(row, column, @coordinates.size)]]
}

pub fn Sheet.new(ignored: [Text] = []) -> Sheet { Sheet { ignored } }

spec fn Sheet.is_entry(self, line: [u8]) -> Bool {
  not @names.is_empty() and line.trim().first() is some(first) and first != '#'
}

spec fn Sheet.cells_in(self, text: [u8]) -> [[u8]] {
  match @separator {
    :commas => text.parts(',').map(cell => cell.trim())
    :tabs => filled(text.parts('\t'))
    :blanks => text.word_list()
  }
}

spec fn filled(parts: [[u8]]) -> [[u8]] {
  parts.map(part => part.trim()).filter(cell => not cell.is_empty())
}

// Only between commas may a number be in quotes.
spec fn Sheet.number_in(self, cell: [u8]) -> Number? {
  Number.read(if @separator is :commas { cell.trim_chars("\"") } else { cell })
}

// Whether there's one cell for each name, and a number in each column that remains.
spec fn Sheet.fits(self, cells: [[u8]]) -> Bool {
  cells.size == @all_names.size
    and every at in @positions { cells.get(at) is some(cell) and @number_in(cell) is not none }
}

// Whether `row` and `has_open_quote` are those of a line's first `count` cells.
spec fn Sheet.has_read(self, cells: [[u8]], count: Int) -> Bool {
  0 <= count <= min(cells.size, @all_names.size)
    and @has_open_quote == cells[..count].any(leaves_quote_open)
    and @row.size <= @positions.size
    and every column, at in @positions {
      if column < @row.size {
        at < count and @number_in(cells[at]) == @row[column]
      } else {
        at >= count
      }
    }
}

pub fn Sheet.add_line(edit self, line: [u8]) fails Problem {
  // Each line after the names is one more entry, unless it's blank or a comment, or is refused.
  spec before = old self
  claim @values.size == before.values.size + Int(succeeds and before.is_entry(line))
  claim if succeeds { @line == before.line + 1 }

  // The entry has the line's own numbers, one for each column that remains.
  spec cells = before.cells_in(line.trim())
  claim if succeeds and before.is_entry(line) {
    cells.size == @all_names.size
      and @lines[before.values.size] == @line
      and every column, at in @positions {
        @number_in(cells[at]) == @number(before.values.size, column)
      }
  }

  // But for an open quote, what an ignored column holds is never a reason to refuse the line.
  claim if before.is_entry(line)
      and before.values.size < axis.max_points
      and before.line < 1 << 56 {
    succeeds == (before.fits(cells) and not cells.any(leaves_quote_open))
  }

  // A line that has all that an entry needs is never skipped, however it starts.
  claim if succeeds and not before.names.is_empty() and before.fits(cells) {
    @values.size == before.values.size + 1
  }

  // Every other comment is skipped, as a blank line is.
  claim if line.trim().first() is none | some('#') and before.line < 1 << 56 {
    succeeds or before.fits(cells)
  }

  // The entries before it stay as they were.
  claim @ignored == before.ignored
  claim before.names.is_empty() or (@names == before.names and @all_names == before.all_names)
  claim before.lines.is_prefix_of(@lines)
  claim every row in 0..before.values.size {
    every column in 0..before.names.size { @number(row, column) == before.number(row, column) }
  }

  @line = Size.of(@line + 1) else fail @problem("there are too many lines to count")
  text = line.trim()
  if text.is_empty() { return }
  if text[0] == '#' { return @skip_comment(text) }
  if @names.is_empty() { return @add_names(text) }
  if @values.size == axis.max_points {
    fail @problem("a 32-bit reader can't count so many entries")
  }

  @read_row(text)
  if @has_open_quote {
    fail @problem("a cell opens a quote that it doesn't close. Quotes don't hide a separator")
  }

  @add_row()
}

// An ignored first cell may start with # too, as a spreadsheet's #N/A does.
fn Sheet.skip_comment(edit self, text: [u8]) fails Problem {
  proved require text.first() == '#'
  claim succeeds == (@names.is_empty() or not (old self).fits((old self).cells_in(text)))

  proof first_cell_is_no_number(self, text)
  if @positions.first() is none | some(0) { return }
  @read_row(text) catch _ { return }
  fail @problem("this could be a comment or an entry. Delete it, or start it with something else")
}

fn Sheet.read_row(edit self, text: [u8]) fails Problem {
  spec cells = (old self).cells_in(text)
  claim succeeds == (old self).fits(cells)
  claim if succeeds { @has_read(cells, cells.size) }

  @row.clear()
  @has_open_quote = false
  var found = 0
  match @separator {
    :commas => {
      spec parts = text.parts(',')
      for cell in text.split(',') {
        invariant 0 <= found <= parts.size and _rest.remaining() == parts[found..]
        invariant @has_read(cells, found)

        @add_cell(found, cell.trim())
        found += 1
      }
    }
    :tabs => for part in text.split('\t') {
      invariant 0 <= found <= cells.size and filled(_rest.remaining()) == cells[found..]
      invariant @has_read(cells, found)

      cell = part.trim()
      if cell.is_empty() { continue }
      @add_cell(found, cell)
      found += 1
    }
    :blanks => for cell in text.words() {
      invariant 0 <= found <= cells.size and _rest.remaining() == cells[found..]
      invariant @has_read(cells, found)

      @add_cell(found, cell)
      found += 1
    }
  }

  if found < @all_names.size { fail @wrong_count("{found}") }
}

fn Sheet.add_names(edit self, line: [u8]) fails Problem {
  proved require @names.is_empty()

  text = line.utf8() else fail @problem("the column names aren't UTF-8")
  has_commas = text.has(',')
  names = if has_commas {
    rows = csv.rows(text.replace(", \"", ",\""), ',') catch e {
      fail @problem("{e.kind.message()}")
    }

    rows.flat_map(row => row.map(name => "{name.trim()}"))
  } else {
    text.words().map(name => "{name}")
  }

  if names.size < 2 {
    fail @problem("expected the names of at least one axis and then the value")
  }

  if names.size > axis.max_points { fail @problem("a 32-bit reader can't count so many columns") }

  for i, name in names {
    if Number.read(name) is not none {
      fail @problem("expected the columns' names, but found {name}")
    }

    if name.is_empty() or name.chars.any(c => c.is_unsafe_to_print() or c == '\t') {
      fail @problem("column {i + 1} needs a name that can be printed")
    }

    if names[..i].has(name) { fail @problem("two columns are called {name}") }
  }

  positions = positions_without(@ignored, names)
  @coordinates = List.filled(positions.size - 1, [])
  @index_of = List.filled(positions.size - 1, Map())
  @names = positions.map(at => names[at])
  @separator = if has_commas {
    :commas
  } else if not @ignored.is_empty() and has_tabs_between_words(text) {
    :tabs
  } else {
    :blanks
  }

  @all_names = names
  @positions = positions
}

fn has_tabs_between_words(text: Str) -> Bool {
  text.split('\t').all(part => part.words().get(1) is none)
}

fn positions_without(ignored: [Text], names: [Text]) -> List<Size> fails Problem {
  spec remaining = names.filter(name => not ignored.has(name))
  claim succeeds == (remaining.size >= 2 and every name in ignored { names.has(name) })
  claim if succeeds {
    are_positions(result, names.size)
      and result.size == remaining.size
      and every column, at in result { names[at] == remaining[column] }
  }

  for name in ignored {
    if not names.has(name) {
      fail Problem { message: "--ignore: no column is called {name}" }
    }
  }

  var positions = List<Size>()
  for at, name in names {
    spec so_far = names[..at].filter(each_one => not ignored.has(each_one))

    invariant are_positions(positions, at) and positions.size == so_far.size

    if not ignored.has(name) { positions.push(at) }
  }

  if positions.size < 2 {
    fail Problem { message: "--ignore: at least one axis and the value have to remain" }
  }

  positions
}

fn Sheet.add_cell(edit self, at: Size, cell: [u8]) fails Problem {
  if at >= @all_names.size { fail @wrong_count("more") }
  if leaves_quote_open(cell) { @has_open_quote = true }
  if @positions.get(@row.size) != at { return }

  text = if @separator is :commas { cell.trim_chars("\"") } else { cell }
  number = Number.read(text) else fail @problem(
    "{@names[@row.size]} isn't a number: \"{text.utf8_lossy().first_bytes(40)}\""
  )

  @row.push(number)
}

// Such a cell is likely the start of a quoted remark that has a separator in it.
fn leaves_quote_open(cell: [u8]) -> Bool {
  cell.first() == '"' and cell.count(byte => byte == '"') % 2 == 1
}

fn Sheet.add_row(edit self) {
  proved require @row.size == @names.size, @names.size > 0, @values.size < axis.max_points
  spec before = old self
  claim @values.size == before.values.size + 1 and @lines[before.values.size] == @line
  claim every column, number in @row { @number(before.values.size, column) == number }
  claim every row in 0..before.values.size {
    every column in 0..@names.size { @number(row, column) == before.number(row, column) }
  }

  spec axes = @coordinates.size
  for i in 0..@coordinates.size {
    invariant @coordinates.size == axes and @index_of.size == axes
    invariant @indexes.size == before.indexes.size + i and before.indexes.is_prefix_of(@indexes)
    invariant every j, known in @coordinates {
      known.size <= @values.size + Int(j < i)
        and is_index_of(@index_of[j], known)
        and before.coordinates[j].is_prefix_of(known)
    }

    invariant every j in 0..i {
      @coordinates[j].get(@indexes[before.indexes.size + j]) == @row[j]
    }

    edit known = @coordinates[i]
    index = @index_of[i].get_or_insert(@row[i], u32(known.size))
    if index == known.size { known.push(@row[i]) }
    @indexes.push(index)
  }

  @values.push(@row[@coordinates.size])
  @lines.push(@line)
}

fn Sheet.wrong_count(self, found: Str) -> Problem {
  noun = if @ignored.is_empty() { "numbers" } else { "cells" }
  @problem("expected {@all_names.size} {noun}, but found {found}")
}

fn Sheet.problem(self, message: Str) -> Problem { Problem { message: "line {@line}: {message}" } }
