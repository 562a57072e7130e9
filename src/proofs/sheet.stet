// Why a comment can't be taken for an entry unless the first column is ignored.
part of sheet

proof fn first_cell_is_no_number(sheet: Sheet, text: [u8]) {
  require text.first() == '#', text.size <= Size.max_items()
  claim sheet.cells_in(text).first() is some(cell) and sheet.number_in(cell) is none

  cells = sheet.cells_in(text)
  prove cells.size > 0 and cells[0].first() == '#' by { cases sheet.separator }
  prove cells[0].trim_chars("\"").first() == '#'
}
