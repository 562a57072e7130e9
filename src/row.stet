// Reads the numbers from one line of the input.
part proofs/row

import ./layout { Layout, filled }
import ./number { Number }

// What has been read of a line. One Row serves for every line, so that none needs an allocation.
pub type Row {
  pub readonly numbers: List<Number> = [],  // One for each column that remains.
  has_open_quote: Bool = false,
}

pub fn Row.new() -> Row { Row {} }

// Why a line isn't an entry. With `open_quote`, nothing else is wrong with it.
pub type Flaw =
  | too_few_cells(Size)
  | too_many_cells
  | not_a_number(name: Text, cell: Text)
  | open_quote

pub fn Flaw.message(self, layout: Layout) -> Text {
  expected = "{layout.all_names.size} {if layout.ignores_a_column() { "cells" } else { "numbers" }}"
  match self {
    :too_few_cells(found) => "expected {expected}, but found {found}"
    :too_many_cells => "expected {expected}, but found more"
    :not_a_number(name, cell) => "{name} isn't a number: \"{cell}\""
    :open_quote => "a cell opens a quote that it doesn't close. Quotes don't hide a separator"
  }
}

// Whether the row is that of a line's first `count` cells.
pub spec fn Row.has_read(self, layout: Layout, cells: [[u8]], count: Int) -> Bool {
  0 <= count <= min(cells.size, layout.all_names.size)
    and @has_open_quote == cells[..count].any(leaves_quote_open)
    and @numbers.size <= layout.positions.size
    and every column, at in layout.positions {
      if column < @numbers.size {
        at < count and layout.number_in(cells[at]) == @numbers[column]
      } else {
        at >= count
      }
    }
}

// Returns none if the line is an entry, whose numbers the row then has.
pub fn Row.read(edit self, layout: Layout, text: [u8]) -> Flaw? {
  spec cells = layout.cells_in(text)
  claim (result is none | some(:open_quote)) == layout.fits(cells)
  claim (result is none) == (layout.fits(cells) and not cells.any(leaves_quote_open))
  claim if result is none { @has_read(layout, cells, cells.size) }

  @numbers.clear()
  @has_open_quote = false

  // Each separator has its own loop, since choosing among them for every cell is slower.
  var found = 0
  match layout.separator {
    :commas => {
      spec parts = text.parts(',')
      for cell in text.split(',') {
        invariant 0 <= found <= parts.size and _rest.remaining() == parts[found..]
        invariant @has_read(layout, cells, found)

        @add_cell(layout, found, cell.trim()) catch flaw { return flaw }
        found += 1
      }
    }
    :tabs => for part in text.split('\t') {
      invariant 0 <= found <= cells.size and filled(_rest.remaining()) == cells[found..]
      invariant @has_read(layout, cells, found)

      cell = part.trim()
      if cell.is_empty() { continue }
      @add_cell(layout, found, cell) catch flaw { return flaw }
      found += 1
    }
    :blanks => for cell in text.words() {
      invariant 0 <= found <= cells.size and _rest.remaining() == cells[found..]
      invariant @has_read(layout, cells, found)

      @add_cell(layout, found, cell) catch flaw { return flaw }
      found += 1
    }
  }

  if found < layout.all_names.size { return :too_few_cells(found) }

  // An open quote waits until here, because any other flaw is the one to report, and because
  // `could_be_entry` has to know that there's no other.
  if @has_open_quote { :open_quote } else { none }
}

fn Row.add_cell(edit self, layout: Layout, at: Size, cell: [u8]) fails Flaw {
  if at >= layout.all_names.size { fail Flaw.too_many_cells }
  if leaves_quote_open(cell) { @has_open_quote = true }
  if layout.positions.get(@numbers.size) != at { return }

  text = if layout.separator is :commas { cell.trim_chars("\"") } else { cell }
  number = Number.read(text)
    else fail Flaw.not_a_number(layout.names[@numbers.size], text.utf8_lossy().first_bytes(40))
  @numbers.push(number)
}

// Such a cell is likely the start of a quoted remark that has a separator in it.
pub fn leaves_quote_open(cell: [u8]) -> Bool {
  cell.first() == '"' and cell.count(byte => byte == '"') % 2 == 1
}

// Whether a line that starts with # has all that an entry needs. It can only if the first column is
// ignored, whose cell may be something like a spreadsheet's #N/A.
pub fn Row.could_be_entry(edit self, layout: Layout, comment: [u8]) -> Bool {
  proved require comment.first() == '#'
  claim result == layout.fits(layout.cells_in(comment))

  proof first_cell_is_no_number(layout, comment)
  layout.ignores_first_column() and @read(layout, comment) is none | some(:open_quote)
}
