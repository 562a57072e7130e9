// Chooses the breakpoints and the scale.
import ./grid { Grid }
import ./packed { Table }
import ./scaling { Spread, code_for }

// For now this keeps every breakpoint, and every value to the unit.
pub fn thin(grid: Grid) -> Table {
  spread = Spread.of_values(grid.values)
  scale = spread.scale(spread.exact_bits())
  codes = grid.values.map(value => code_for(scale, value))
  Table { axes: grid.axes, value: grid.value, scale, cells: packed.pack_codes(codes, scale.bits) }
}
