// The input as it's written: a line of column names, and then a line for each entry, with its
// coordinates first and its value last.
import csv
import ./axis
import ./number { Number }

// Something that the user has to mend in the input or the options.
pub data Problem { message: Text }

pub type Sheet {
  pub readonly names: List<Text> = [],

  // Each axis's coordinates, in the order that they first appear, and each entry's indexes in them.
  pub readonly coordinates: List<List<Number>> = [],
  pub readonly indexes: List<u32> = [],
  pub readonly values: List<Number> = [],
  pub readonly lines: List<Size> = [],
  index_of: List<Map<Number, u32>> = [],
  has_commas: Bool = false,
  line: Size = 0,
}

pub fn Sheet.new() -> Sheet { Sheet {} }

pub fn Sheet.add_line(edit self, line: [u8]) fails Problem {
  @line += 1
  text = line.trim()
  if text.is_empty() or text[0] == '#' { return }
  if @names.is_empty() { return @add_names(text) }
  if @values.size == axis.max_points {
    fail @problem("a 32-bit reader can't count so many entries")
  }

  var column = 0
  if @has_commas {
    for cell in text.split(',') { @add_cell(edit column, cell.trim().trim_chars("\"")) }
  } else {
    for cell in text.words() { @add_cell(edit column, cell) }
  }

  if column < @names.size {
    fail @problem("expected {@names.size} numbers, but found {column}")
  }

  @lines.push(@line)
}

fn Sheet.add_names(edit self, line: [u8]) fails Problem {
  text = line.utf8() else fail @problem("the column names aren't UTF-8")
  @has_commas = text.has(',')
  names = if @has_commas {
    rows = csv.rows(text.replace(", \"", ",\""), ',') catch e {
      fail @problem("{e.kind.message()}")
    }

    rows.flat_map(row => row.map(name => "{name.trim()}"))
  } else {
    text.words().map(name => "{name}")
  }

  if names.size < 2 {
    fail @problem("expected the names of at least one axis and then the value")
  }

  for i, name in names {
    if Number.read(name) is not none {
      fail @problem("expected the columns' names, but found {name}")
    }

    if name.is_empty() or name.chars.any(c => c.is_unsafe_to_print() or c == '\t') {
      fail @problem("column {i + 1} needs a name that can be printed")
    }

    if names[..i].has(name) { fail @problem("two columns are called {name}") }
  }

  @coordinates = List.filled(names.size - 1, [])
  @index_of = List.filled(names.size - 1, Map())
  @names = names
}

fn Sheet.add_cell(edit self, edit column: Int, cell: [u8]) fails Problem {
  if column == @names.size {
    fail @problem("expected {@names.size} numbers, but found more")
  }

  number = Number.read(cell)
    else fail @problem("{@names[column]} isn't a number: \"{cell.utf8_lossy().first_bytes(40)}\"")

  if column == @coordinates.size {
    @values.push(number)
  } else {
    edit known = @coordinates[column]
    index = @index_of[column].get_or_insert(number, u32(known.size))
    if index == known.size { known.push(number) }
    @indexes.push(index)
  }

  column += 1
}

fn Sheet.problem(self, message: Str) -> Problem { Problem { message: "line {@line}: {message}" } }
