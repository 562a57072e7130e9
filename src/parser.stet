// Turns the input into a Sheet, a line at a time. The first line has the columns' names, and each
// later one is an entry, apart from comments and blank lines.
import ./axis
import ./layout { BadNames, Layout }
import ./problem { Problem }
import ./row { Row, leaves_quote_open }
import ./sheet { Sheet }

pub type Parser {
  pub readonly ignored: List<Text>,
  pub readonly sheet: Sheet,
  layout: Layout? = none,  // It's none until the line of names has come.
  line: Size = 0,  // A line past `Size.largest()` is refused, so the claims leave that one out.
  row: Row = Row(),
}
  claim if @layout is some(layout) {
    layout.leaves_out(@ignored) and @sheet.names == layout.names
  } else {
    @sheet.names.is_empty()
  }

pub fn Parser.new(ignored: [Text] = []) -> Parser { Parser { ignored, sheet: Sheet([]) } }

spec fn Parser.is_entry(self, line: [u8]) -> Bool {
  @layout is not none and line.trim().first() is some(first) and first != '#'
}

// Whether the line has all that an entry needs, however it starts.
spec fn Parser.fits(self, line: [u8]) -> Bool {
  @layout is some(layout) and layout.fits(layout.cells_in(line.trim()))
}

pub fn Parser.add_line(edit self, line: [u8]) fails Problem {
  // Each line after the names is one more entry, unless it's blank or a comment, or is refused.
  spec before = old self
  claim @sheet.values.size == before.sheet.values.size + Int(succeeds and before.is_entry(line))
  claim if succeeds { @line == before.line + 1 }

  // The entry has the line's own numbers, one for each column that remains.
  claim if succeeds and before.is_entry(line) and before.layout is some(layout) {
    cells = layout.cells_in(line.trim())
    cells.size == layout.all_names.size
      and @sheet.lines[before.sheet.values.size] == @line
      and every column, at in layout.positions {
        layout.number_in(cells[at]) == @sheet.number(before.sheet.values.size, column)
      }
  }

  // But for an open quote, what an ignored column holds is never a reason to refuse the line.
  claim if before.is_entry(line)
      and before.layout is some(layout)
      and before.sheet.values.size < axis.max_points
      and before.line < Size.largest() {
    succeeds == (before.fits(line) and not layout.cells_in(line.trim()).any(leaves_quote_open))
  }

  // A line that has all that an entry needs is never skipped, however it starts.
  claim if succeeds and before.fits(line) { @sheet.values.size == before.sheet.values.size + 1 }

  // Every other comment is skipped, as a blank line is.
  claim if line.trim().first() is none | some('#') and before.line < Size.largest() {
    succeeds or before.fits(line)
  }

  // The entries before it stay as they were.
  claim @ignored == before.ignored
  claim before.layout is none or (@layout == before.layout and @sheet.names == before.sheet.names)
  claim before.sheet.lines.is_prefix_of(@sheet.lines)
  claim every row in 0..before.sheet.values.size {
    every column in 0..before.sheet.names.size {
      @sheet.number(row, column) == before.sheet.number(row, column)
    }
  }

  @line = Size.of(@line + 1) else fail @problem("there are too many lines to count")
  text = line.trim()
  if text.is_empty() { return }
  if text[0] == '#' {
    if @layout is some(layout) and @row.could_be_entry(layout, text) {
      fail @problem(
        "this could be a comment or an entry. Delete it, or start it with something else"
      )
    }

    return
  }

  layout = @layout else return @add_names(text)
  if @sheet.values.size == axis.max_points {
    fail @problem("a 32-bit reader can't count so many entries")
  }

  if @row.read(layout, text) is some(flaw) { fail @problem(flaw.message(layout)) }
  @sheet.add_row(@row.numbers, @line)
}

fn Parser.add_names(edit self, text: [u8]) fails Problem {
  proved require @layout is none

  layout = Layout.read(text, @ignored) catch BadNames(bad) { fail @problem(bad.message) }
  @sheet = Sheet(layout.names)
  @layout = layout
}

fn Parser.problem(self, message: Str) -> Problem { Problem { message: "line {@line}: {message}" } }
