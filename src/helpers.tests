// Ways for the tests to make a Grid.
import ./grid { Grid }
import ./number { Number, Places }
import ./sheet { Sheet }

// The lines may be separated by semicolons.
pub fn grid_of(text: Str, tolerance: Str, places: [(Text, Places)] = []) -> Grid {
  var sheet = Sheet()
  for line in text.replace(";", "\n").lines() { sheet.add_line(line) }
  Grid.of_sheet(sheet, Number.read(tolerance) else panic("a number"), Map.of_pairs(copy places))
}
