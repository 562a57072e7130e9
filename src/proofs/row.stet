// Why a comment can't be taken for an entry unless the first column is ignored.
part of row

proof fn first_cell_is_no_number(layout: Layout, text: [u8]) {
  require text.first() == '#', text.size <= Size.max_items()
  claim layout.cells_in(text).first() is some(cell) and layout.number_in(cell) is none

  cells = layout.cells_in(text)
  prove cells.size > 0 and cells[0].first() == '#' by { cases layout.separator }
  prove cells[0].trim_chars("\"").first() == '#'
}
