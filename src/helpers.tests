// Ways for the tests to make a Sheet or a Grid.
import random
import ./allowance { Tolerances }
import ./grid { Grid }
import ./number { Places }
import ./parser { Parser }
import ./sheet { Sheet }
import ./tolerance { Tolerance }

// The lines may be separated by semicolons.
pub fn parser_after(text: Str, ignored: [Text] = []) -> Parser {
  var parser = Parser(ignored)
  for line in text.replace(";", "\n").lines() { parser.add_line(line) }
  parser
}

pub fn sheet_of(text: Str, ignored: [Text] = []) -> Sheet { parser_after(text, ignored).sheet }

pub fn grid_of(
  text: Str,
  tolerance: Str,
  places: [(Text, Places)] = [],
  zones: [Text] = [],
) -> Grid {
  Grid.of_sheet(sheet_of(text), Tolerances.read(tolerance, zones), Map.of_pairs(copy places))
}

// Gives each entry an allowance of its own, which no tolerance need account for.
pub fn with_allowances(grid: Grid, own: [u32]) -> Grid {
  overall = Tolerance.read("0%") else panic("a tolerance")
  Grid { ..grid, allowances: :each(own, overall, []) }
}

pub fn own_allowances(grid: Grid) -> [u32] {
  :each(own, _, _) = grid.allowances else panic("it has a percentage or a zone")
  own
}

// Returns why the table is refused.
pub fn problem_in(text: Str, tolerance: Str = "1", places: [(Text, Places)] = []) -> Text {
  _ = grid_of(text, tolerance, places) catch problem { return problem.message }
  "none"
}

pub fn rounded_axes(grid: Grid) -> List<Text> {
  grid.axes.filter(axis => axis.column.rounded_from is not none).map(axis => "{axis.column.name}")
}

type Length = Int where 1 <= it <= 7
pub type Texture = flat | straight | curved | noisy | spiked

// A recipe for a table with up to four uneven axes. The tolerance is in hundredths, and the
// percentage in tenths.
pub data Sample {
  first: Length,
  others: [Length?; 3],
  texture: Texture,
  tolerance: u8,
  percent: u8? = none,
  zones: [SampleZone?; 2] = [none, none],
  seed: u32,
}

// Its ranges are drawn from the sample's seed.
pub data SampleZone { tolerance: u8, percent: u8? }

fn tolerance_text(hundredths: u8, percent: u8?) -> Text {
  if percent is some(tenths) { "{tenths}e-1%+{hundredths}e-2" } else { "{hundredths}e-2" }
}

pub fn Sample.grid(self) -> Grid {
  var rng = random.new(@seed), rows: List<List<Int>> = [[]]
  lengths = [3 * @first - 2] + @others.filter_map(length => length).map(length => Int(length))
  for length in lengths {
    coordinates = List.filled_by(length, i => 3 * i - 7 + rng.below(3))
    rows = rows.flat_map(row => coordinates.map(x => row + [x]))
  }

  var text = "{List.filled_by(lengths.size, i => "x{i}").join(" ")} v"
  for row in rows {
    hundredths = match @texture {
      :flat => 42
      :straight => 37 * row.sum()
      :curved => row.sum(x => x * x) + row[0] * row[row.size - 1]
      :noisy => 20 * row.sum() + rng.below(200)
      :spiked => if rng.below(30) == 0 { 900 } else { row[0] }
    }

    text.add(";{row.map(x => "{x}").join(" ")} {hundredths}e-2")
  }

  zones = @zones.filter_map(zone => zone).map(zone => {
    var ranges = ""
    for i, x in rows[rng.below(rows.size)] {
      if i == lengths.size - 1 or rng.below(2) == 0 {
        ranges.add("x{i}={x - rng.below(9)}:{x + rng.below(9)},")
      }
    }

    ranges + tolerance_text(zone.tolerance, zone.percent)
  })

  grid_of(text, tolerance_text(@tolerance, @percent), zones: zones)
}
