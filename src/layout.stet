// What the line of names says about the lines after it: how they're split into cells, and which of
// those cells are packed. Columns that the user ignores may stand anywhere among the others.
import csv
import ./axis
import ./number { Number }
import ./problem { Problem }

pub type Layout {
  pub readonly all_names: List<Text>,
  pub readonly names: List<Text>,      // The columns that remain.
  pub readonly positions: List<Size>,  // Where each of those is in a line.
  pub readonly separator: Separator,
}
  claim 2 <= @names.size <= axis.max_points
  claim @positions.size == @names.size and are_positions(@positions, @all_names.size)
  claim every column, at in @positions { @all_names.get(at) == @names.get(column) }

spec fn are_positions(positions: [Size], width: Int) -> Bool {
  every i, at in positions {
    at < width and every j in 0..i { positions[j] < at }
  }
}

// Whether just the ignored columns are left out, and the others keep their order.
pub spec fn Layout.leaves_out(self, ignored: [Text]) -> Bool {
  @names == @all_names.filter(name => not ignored.has(name))
}

pub fn Layout.ignores_a_column(self) -> Bool { @names.size < @all_names.size }
pub fn Layout.ignores_first_column(self) -> Bool { @positions[0] > 0 }

// What's wrong with the line of names. The caller knows which line that is.
pub data BadNames { message: Text }

pub fn Layout.read(line: [u8], ignored: [Text]) -> Layout fails BadNames | Problem {
  claim if succeeds { result.leaves_out(ignored) }

  text = line.utf8() else fail BadNames { message: "the column names aren't UTF-8" }
  separator = separator_of(text, ignored)
  all_names = split_names(text, separator)
  check_names(all_names)
  positions = positions_without(ignored, all_names)
  Layout { names: positions.map(at => all_names[at]), all_names, positions, separator }
}

// What stands between an entry's cells. With `tabs`, it's a run of blanks that includes a tab.
pub type Separator = commas | tabs | blanks

// Only an ignored column can hold a remark with spaces, so only then do tabs differ from blanks.
fn separator_of(names: Str, ignored: [Text]) -> Separator {
  if names.has(',') { return :commas }
  if not ignored.is_empty() and has_tabs_between_words(names) { :tabs } else { :blanks }
}

fn has_tabs_between_words(text: Str) -> Bool {
  text.split('\t').all(part => part.words().get(1) is none)
}

fn split_names(text: Str, separator: Separator) -> List<Text> fails BadNames {
  if separator is not :commas { return text.words().map(name => "{name}") }
  rows = csv.rows(text.replace(", \"", ",\""), ',') catch e {
    fail BadNames { message: "{e.kind.message()}" }
  }

  rows.flat_map(row => row.map(name => "{name.trim()}"))
}

fn check_names(names: [Text]) fails BadNames {
  if names.size < 2 {
    fail BadNames { message: "expected the names of at least one axis and then the value" }
  }

  if names.size > axis.max_points {
    fail BadNames { message: "a 32-bit reader can't count so many columns" }
  }

  for i, name in names {
    if Number.read(name) is not none {
      fail BadNames { message: "expected the columns' names, but found {name}" }
    }

    if name.is_empty() or name.chars.any(c => c.is_unsafe_to_print() or c == '\t') {
      fail BadNames { message: "column {i + 1} needs a name that can be printed" }
    }

    if names[..i].has(name) { fail BadNames { message: "two columns are called {name}" } }
  }
}

fn positions_without(ignored: [Text], names: [Text]) -> List<Size> fails Problem {
  spec remaining = names.filter(name => not ignored.has(name))
  claim succeeds == (remaining.size >= 2 and every name in ignored { names.has(name) })
  claim if succeeds {
    are_positions(result, names.size)
      and result.size == remaining.size
      and every column, at in result { names[at] == remaining[column] }
  }

  for name in ignored {
    if not names.has(name) {
      fail Problem { message: "--ignore: no column is called {name}" }
    }
  }

  var positions = List<Size>()
  for at, name in names {
    spec so_far = names[..at].filter(each_one => not ignored.has(each_one))

    invariant are_positions(positions, at) and positions.size == so_far.size

    if not ignored.has(name) { positions.push(at) }
  }

  if positions.size < 2 {
    fail Problem { message: "--ignore: at least one axis and the value have to remain" }
  }

  positions
}

pub spec fn Layout.cells_in(self, text: [u8]) -> [[u8]] {
  match @separator {
    :commas => text.parts(',').map(cell => cell.trim())
    :tabs => filled(text.parts('\t'))
    :blanks => text.word_list()
  }
}

pub spec fn filled(parts: [[u8]]) -> [[u8]] {
  parts.map(part => part.trim()).filter(cell => not cell.is_empty())
}

// Only between commas may a number be in quotes.
pub spec fn Layout.number_in(self, cell: [u8]) -> Number? {
  Number.read(if @separator is :commas { cell.trim_chars("\"") } else { cell })
}

// Whether there's one cell for each name, and a number in each column that remains.
pub spec fn Layout.fits(self, cells: [[u8]]) -> Bool {
  cells.size == @all_names.size
    and every at in @positions { cells.get(at) is some(cell) and @number_in(cell) is not none }
}
