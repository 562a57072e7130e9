// A table that's being thinned: the breakpoints that it keeps so far, and its scale.
//
// Thinning needs the reader's answer at every original grid point, many times over. Asking the
// reader costs a search and 2^axes cells for each. A draft interpolates a whole layer at a time,
// and then a whole row, which comes to about one mix for each point and gives the same answers.
import ./axis { Axis, Breakpoints, Fraction, fraction_between, mix }
import ./grid { Grid }
import ./number { Halves }
import ./packed { Scale, Table }
import ./scaling { code_for }

// An original breakpoint's place between two kept ones, which are given by their indexes in `kept`.
data Spot { low: u32, high: u32, fraction: Fraction }

// An axis's kept breakpoints, by their original indexes, and a Spot for each original breakpoint
// from the first of them to the last.
data Ruler { kept: List<Size>, spots: List<Spot> }

fn Ruler.new(axis: Axis, kept: [Size]) -> Ruler {
  var spots = List<Spot>()
  for k, start in kept {
    spots.push(Spot { low: u32(k), high: u32(k), fraction: 0 })
    end = kept.get(k + 1) else break
    for coordinate in axis.breakpoints[start + 1..end] {
      fraction = fraction_between(axis.breakpoints[start], axis.breakpoints[end], coordinate)
      spots.push(Spot { low: u32(k), high: u32(k + 1), fraction })
    }
  }

  Ruler { kept, spots }
}

pub type Draft { rulers: List<Ruler>, pub scale: Scale }

// The draft starts with every breakpoint.
pub fn Draft.new(grid: Grid, scale: Scale) -> Draft {
  Draft { rulers: grid.axes.map(axis => Ruler(axis, all_breakpoints(axis))), scale }
}

pub fn all_breakpoints(axis: Axis) -> List<Size> { List.filled_by(axis.breakpoints.size, i => i) }

pub fn Draft.kept(self, axis: Size) -> [Size] { @rulers[axis].kept }

pub fn Draft.keep(edit self, grid: Grid, axis: Size, kept: [Size]) {
  require kept.first() == 0, kept.last() == grid.axes[axis].breakpoints.size - 1

  @rulers[axis] = Ruler(grid.axes[axis], kept)
}

// Returns the original values at the grid points that remain.
pub fn Draft.survivors(self, grid: Grid) -> List<Halves> {
  var values = List<Halves>()
  values.reserve(@cell_count())
  @gather(grid, 0, 0, edit values)
  values
}

fn Draft.cell_count(self) -> Int {
  var count = 1
  for ruler in @rulers { count *= ruler.kept.size }
  count
}

// `outer` numbers the original layer or row that the earlier axes have chosen.
fn Draft.gather(self, grid: Grid, axis: Size, outer: Int, edit values: List<Halves>) {
  first = outer * grid.axes[axis].breakpoints.size
  if axis + 1 == @rulers.size {
    for index in @rulers[axis].kept { values.push(grid.values[first + index]) }
  } else {
    for index in @rulers[axis].kept { @gather(grid, axis + 1, first + index, edit values) }
  }
}

pub fn Draft.table(self, grid: Grid) -> Table {
  axes = List.filled_by(grid.axes.size, i => {
    original = grid.axes[i]
    kept = @kept(i).map(index => original.breakpoints[index])
    Axis { column: original.column, breakpoints: Breakpoints.of(kept) else panic("they rise") }
  })

  codes = @survivors(grid).map(value => code_for(@scale, value))
  Table { axes, value: grid.value, scale: @scale, cells: packed.pack_codes(codes, @scale.bits) }
}

// Whether `test` is true of each entry and the reader's answer there. It goes through the entries
// in order, and stops at the first that fails.
pub fn Draft.all_answers(self, grid: Grid, test: fn(Int, i32) -> Bool) -> Bool {
  heights = @survivors(grid).map(value => code_for(@scale, value) * u32(@scale.step))
  var scratch_size = 0, layer_size = heights.size
  for ruler in @rulers {
    layer_size /= ruler.kept.size
    scratch_size += layer_size
  }

  var scratch = List.filled(scratch_size, u32(0))
  @walk(grid, 0, 0, heights, edit scratch, test)
}

// Does the same for the entries from one breakpoint to another, as if the axis kept those two and
// none between them. It leaves the draft as it was.
pub fn Draft.all_answers_between(
  edit self,
  grid: Grid,
  axis: Size,
  low: Size,
  high: Size,
  test: fn(Int, i32) -> Bool,
) -> Bool {
  require low < high

  ruler = replace(edit @rulers[axis], Ruler(grid.axes[axis], [low, high]))
  all_pass = @all_answers(grid, test)
  @rulers[axis] = ruler
  all_pass
}

// `heights` is already interpolated along the earlier axes, and has a height for each kept point of
// this axis and the later ones.
fn Draft.walk(
  self,
  grid: Grid,
  axis: Size,
  outer: Int,
  heights: [u32],
  edit scratch: [u32],
  test: fn(Int, i32) -> Bool,
) -> Bool {
  ruler = @rulers[axis]
  first = outer * grid.axes[axis].breakpoints.size + ruler.kept[0]
  if axis + 1 == @rulers.size {
    base = Int(@scale.base)
    for i, spot in ruler.spots {
      height = mix(heights[spot.low], heights[spot.high], spot.fraction)
      if not test(first + i, i32(base + height)) { return false }
    }

    return true
  }

  size = heights.size / ruler.kept.size
  for i, spot in ruler.spots {
    low = heights[spot.low * size..][..size]
    high = heights[spot.high * size..][..size]
    mix_layers(low, high, spot.fraction, edit scratch[..size])
    if not @walk(grid, axis + 1, first + i, scratch[..size], edit scratch[size..], test) {
      return false
    }
  }

  true
}

inline fn mix_layers(low: [u32], high: [u32], fraction: Fraction, edit mixed: [u32]) {
  require low.size == mixed.size, high.size == mixed.size

  for i in 0..mixed.size { mixed[i] = mix(low[i], high[i], fraction) }
}
