// A table that's being thinned: the breakpoints that it keeps so far, and its scale.
//
// Thinning needs the reader's answer at every original grid point, many times over. Asking the
// reader costs a search and 2^axes cells for each. A draft interpolates a whole layer at a time,
// and then a whole row, which comes to about one mix for each point and gives the same answers.
part proofs/draft

import ./axis {
  Axis, Breakpoints, Fraction, breakpoints_rise, fraction_between, max_points, mix, points,
}
import ./grid { Grid }
import ./number { Halves }
import ./packed { Scale, Table }
import ./scaling { code_for, covers }

// An original breakpoint's place between two kept ones, which are given by their indexes in `kept`.
data Spot { low: u32, high: u32, fraction: Fraction }

// An axis's kept breakpoints, by their original indexes, and a Spot for each original breakpoint
// from the first of them to the last.
type Ruler { kept: List<Size>, spots: List<Spot> }
  claim is_rising(@kept) and @spots.size == @kept[@kept.size - 1] - @kept[0] + 1
  claim @kept.size <= @spots.size
  claim every spot in @spots { spot.low < @kept.size and spot.high < @kept.size }

pub spec fn is_rising(indexes: [Size]) -> Bool {
  indexes.size > 0 and every j in 0..indexes.size {
    every i in 0..j { indexes[i] < indexes[j] }
  }
}

// Whether the indexes rise from an axis's first breakpoint to its last.
pub spec fn spans(indexes: [Size], axis: Axis) -> Bool {
  is_rising(indexes) and indexes[0] == 0 and indexes[indexes.size - 1] == axis.breakpoints.size - 1
}

fn Ruler.new(axis: Axis, kept: [Size]) -> Ruler {
  proved require is_rising(kept), kept[kept.size - 1] < axis.breakpoints.size <= max_points
  claim result.kept == kept

  var spots = List<Spot>()
  for k, start in kept {
    invariant spots.size
      == if k < kept.size { kept[k] - kept[0] } else { kept[k - 1] - kept[0] + 1 }

    spots.push(Spot { low: u32(k), high: u32(k), fraction: 0 })
    end = kept.get(k + 1) else break
    for coordinate in axis.breakpoints[start + 1..end] {
      fraction = fraction_between(axis.breakpoints[start], axis.breakpoints[end], coordinate)
      spots.push(Spot { low: u32(k), high: u32(k + 1), fraction })
    }
  }

  Ruler { kept, spots }
}

pub type Draft { rulers: List<Ruler>, pub scale: Scale }

// Whether each axis keeps its ends, and the scale has a code for each value that remains.
pub spec fn Draft.fits(self, grid: Grid) -> Bool {
  @has_ends(grid) and is_covered(@rulers, grid, @scale, 0, 0)
}

pub spec fn Draft.has_ends(self, grid: Grid) -> Bool {
  lie_on(@rulers, grid) and every i, ruler in @rulers { spans(ruler.kept, grid.axes[i]) }
}

pub spec fn covers_all(scale: Scale, grid: Grid) -> Bool {
  every value in grid.values { covers(scale, value) }
}

// Whether the scale would still do if the axis kept these breakpoints. Once it has been narrowed to
// the values that remain, no breakpoint can come back.
pub spec fn Draft.can_keep(self, grid: Grid, axis: Size, indexes: [Size]) -> Bool {
  axis < @rulers.size
    and (covers_all(@scale, grid) or every index in indexes { @kept(axis).has(index) })
}

pub spec fn Draft.kept_count(self) -> Int {
  claim result >= 0

  @rulers.sum(ruler => ruler.kept.size)
}

// The draft starts with every breakpoint.
pub fn Draft.new(grid: Grid, scale: Scale) -> Draft {
  proved require covers_all(scale, grid)
  claim result.fits(grid) and result.scale == scale

  prove every i, axis in grid.axes { axis.breakpoints.size <= max_points } by {
    layers_are_few(grid, i)
  }

  draft = Draft { rulers: grid.axes.map(axis => Ruler(axis, all_breakpoints(axis))), scale }
  proof all_are_covered(draft.rulers, grid, scale, 0, 0)
  draft
}

pub fn all_breakpoints(axis: Axis) -> List<Size> {
  claim spans(result, axis)

  List.filled_by(axis.breakpoints.size, i => i)
}

pub fn Draft.kept(self, axis: Size) -> [Size] {
  require axis < @rulers.size

  @rulers[axis].kept
}

pub fn Draft.keep(edit self, grid: Grid, axis: Size, kept: [Size]) {
  require kept.first() == 0, kept.last() == grid.axes[axis].breakpoints.size - 1
  proved require @fits(grid), @can_keep(grid, axis, kept), is_rising(kept)
  claim @fits(grid) and @scale == old @scale and @kept(axis) == kept
  claim @kept_count() == (old self).kept_count() - (old self).kept(axis).size + kept.size

  spec before = @rulers
  proof layers_are_few(grid, axis)
  @rulers[axis] = Ruler(grid.axes[axis], kept)
  proof still_covered(before, @rulers, grid, @scale)
}

// Returns the original values at the grid points that remain.
pub fn Draft.survivors(self, grid: Grid) -> List<Halves> {
  proved require lie_on(@rulers, grid)
  claim result.size == cells_from(@rulers, 0)
  claim every scale: Scale {
    is_covered(@rulers, grid, scale, 0, 0) == every value in result { covers(scale, value) }
  }

  var values = List<Halves>()
  values.reserve(@cell_count(grid))
  @gather(grid, 0, 0, edit values)
  values
}

fn Draft.cell_count(self, grid: Grid) -> Size {
  proved require lie_on(@rulers, grid)

  var count = 1
  for i, ruler in @rulers {
    invariant 1 <= count <= points(grid.axes, i)

    proof layers_are_few(grid, i)
    count *= ruler.kept.size
  }

  count
}

// `outer` numbers the original layer or row that the earlier axes have chosen.
fn Draft.gather(self, grid: Grid, axis: Size, outer: Int, edit values: List<Halves>) {
  proved require lie_on(@rulers, grid), axis < @rulers.size, 0 <= outer < points(grid.axes, axis)
  decreases @rulers.size - axis
  claim values.size == old values.size + cells_from(@rulers, axis)
  claim every scale: Scale {
    covers_list(scale, values)
      == (covers_list(scale, old values) and is_covered(@rulers, grid, scale, axis, outer))
  }

  proof layer_is_inside(grid, axis, outer)
  spec before = values
  first = outer * grid.axes[axis].breakpoints.size
  for k, index in @rulers[axis].kept {
    invariant values.size == before.size + k * cells_from(@rulers, axis + 1)
    invariant every scale: Scale {
      covers_list(scale, values)
        == (covers_list(scale, before) and every j in 0..k {
          is_covered(@rulers, grid, scale, axis + 1, first + @rulers[axis].kept[j])
        })
    }

    if axis + 1 == @rulers.size {
      values.push(grid.values[first + index])
    } else {
      @gather(grid, axis + 1, first + index, edit values)
    }
  }
}

pub fn Draft.table(self, grid: Grid) -> Table {
  proved require @fits(grid)

  axes = List.filled_by(grid.axes.size, i => thinned(grid.axes[i], @kept(i)))
  codes = @survivors(grid).map(value => code_for(@scale, value))
  proof cells_are_points(@rulers, grid, axes, axes.size)
  Table { axes, value: grid.value, scale: @scale, cells: packed.pack_codes(codes, @scale.bits) }
}

fn thinned(original: Axis, kept: [Size]) -> Axis {
  proved require spans(kept, original)
  claim result.breakpoints.size == kept.size

  breakpoints = kept.map(index => original.breakpoints[index])
  prove every i in 1..kept.size { breakpoints[i - 1] < breakpoints[i] }

  Axis { column: original.column, breakpoints: Breakpoints.of(breakpoints) else never }
}

// An entry, with its line in the input, and the reader's answer there.
pub data Reading { entry: Size, line: Size, value: Halves, allowance: u32, answer: i32 }

// The error is in halves.
pub inline fn Reading.error(self) -> Int { number.distance(@answer, @value) }
pub inline fn Reading.is_allowed(self) -> Bool { @error() <= 2 * Int(@allowance) }

// Whether `test` is true of each entry's reading. It goes through the entries in order, and stops
// at the first that fails.
pub fn Draft.all_answers(self, grid: Grid, test: fn(Reading) -> Bool) -> Bool {
  proved require lie_on(@rulers, grid), is_covered(@rulers, grid, @scale, 0, 0)

  heights = @survivors(grid).map(value => code_for(@scale, value) * u32(@scale.step))
  var scratch_size = 0, layer_size = heights.size
  proof scratch_is_small(@rulers, grid)
  for i, ruler in @rulers {
    invariant layer_size == cells_from(@rulers, i)
    invariant scratch_size >= 0
      and scratch_size + scratch_from(@rulers, i) == scratch_from(@rulers, 0)

    layer_size /= ruler.kept.size
    scratch_size += layer_size
  }

  var scratch = List.filled(scratch_size, u32(0))
  @walk(grid, 0, 0, heights, edit scratch, test)
}

// Does the same for the entries from one breakpoint to another, as if the axis kept those two and
// none between them.
pub fn Draft.all_answers_between(
  edit self,
  grid: Grid,
  axis: Size,
  low: Size,
  high: Size,
  test: fn(Reading) -> Bool,
) -> Bool {
  proved require low < high
  proved require @fits(grid),
    @can_keep(grid, axis, [low, high]),
    high < grid.axes[axis].breakpoints.size

  // It leaves the draft as it was.
  claim identical(self, old self)

  spec before = @rulers
  proof layers_are_few(grid, axis)
  ruler = replace(edit @rulers[axis], Ruler(grid.axes[axis], [low, high]))
  proof still_covered(before, @rulers, grid, @scale)
  all_pass = @all_answers(grid, test)
  @rulers[axis] = ruler
  all_pass
}

// `heights` is already interpolated along the earlier axes, and has a height for each kept point of
// this axis and the later ones.
fn Draft.walk(
  self,
  grid: Grid,
  axis: Size,
  outer: Int,
  heights: [u32],
  edit scratch: [u32],
  test: fn(Reading) -> Bool,
) -> Bool {
  proved require lie_on(@rulers, grid), axis < @rulers.size, 0 <= outer < points(grid.axes, axis)
  proved require heights.size == cells_from(@rulers, axis),
    scratch.size >= scratch_from(@rulers, axis)
  proved require every height in heights { height <= @scale.span() }
  decreases @rulers.size - axis

  proof layer_is_inside(grid, axis, outer)
  ruler = @rulers[axis]
  first = outer * grid.axes[axis].breakpoints.size + ruler.kept[0]
  if axis + 1 == @rulers.size {
    // Matching once for the whole row keeps that out of the hottest loop.
    return match grid.allowances {
      :same(allowance) => @walk_row(grid, ruler, first, heights, _ => allowance, test)
      :each(own, _, _) => @walk_row(grid, ruler, first, heights, entry => own[entry], test)
    }
  }

  size = heights.size / ruler.kept.size
  prove size == cells_from(@rulers, axis + 1)
  for i, spot in ruler.spots {
    prove (spot.low + 1) * size <= heights.size and (spot.high + 1) * size <= heights.size
    low = heights[spot.low * size..][..size]
    high = heights[spot.high * size..][..size]
    mix_layers(low, high, spot.fraction, edit scratch[..size])
    if not @walk(grid, axis + 1, first + i, scratch[..size], edit scratch[size..], test) {
      return false
    }
  }

  true
}

inline fn Draft.walk_row(
  self,
  grid: Grid,
  ruler: Ruler,
  first: Size,
  heights: [u32],
  allowance_at: fn(Size) -> u32,
  test: fn(Reading) -> Bool,
) -> Bool {
  base = Int(@scale.base)
  lines = grid.lines[first..][..ruler.spots.size]
  values = grid.values[first..][..ruler.spots.size]
  for i, spot in ruler.spots {
    height = mix(heights[spot.low], heights[spot.high], spot.fraction)
    answer = i32(base + height)
    (line, value, allowance) = (lines[i], values[i], allowance_at(first + i))
    if not test(Reading { entry: first + i, line, value, allowance, answer }) { return false }
  }

  true
}

inline fn mix_layers(low: [u32], high: [u32], fraction: Fraction, edit mixed: [u32]) {
  require low.size == mixed.size, high.size == mixed.size
  claim every i, height in mixed { height <= max(low[i], high[i]) }

  for i in 0..mixed.size { mixed[i] = mix(low[i], high[i], fraction) }
}
