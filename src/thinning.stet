// Chooses the breakpoints and the scale.
//
// Every removal is judged by the reader's own integer answers at the original grid points, so the
// errors of the axes and of the scale can't add up unseen. Limits on error are in halves.
import parallel
import ./axis { max_points }
import ./c_file
import ./draft { Draft, Reading, all_breakpoints, covers_all, is_rising, spans }
import ./grid { Grid }
import ./packed { Bits }
import ./scaling { Spread }

// Each bit halves the scale's rounding. After this many, another seldom frees as much as it costs.
const widths_to_try = 6

// How much of each allowance a sweep may spend: the scale's rounding, and a part of what that
// leaves for each of the axes that has had its turn.
data Share { rounding: Size, turns: Int, axes: Int } where 1 <= turns <= axes <= max_points

const whole_allowance = Share { rounding: 0, turns: 1, axes: 1 }

fn Share.limit(self, allowance: u32) -> Int {
  whole = 2 * Int(allowance)
  if whole <= @rounding { whole } else { @rounding + (whole - @rounding) * @turns / @axes }
}

// Returns a draft that keeps each entry within its allowance, and wouldn't with any one breakpoint
// fewer, or with narrower codes.
//
// Narrow codes use up tolerance that could have removed breakpoints, so it thins the table at
// several widths, and takes the smallest result.
pub fn thin(grid: Grid) -> Draft {
  claim result.fits(grid)
  claim terminates

  spread = Spread.of_values(grid.values)
  tightest = whole_allowance.limit(grid.tightest_allowance())
  var widths = List<Bits>()
  for bits in 1..=spread.exact_bits() {
    invariant every width in widths { width <= spread.exact_bits() }

    if bits == spread.exact_bits() or spread.worst_rounding(bits) <= tightest { widths.push(bits) }
  }

  drafts =
    parallel.map(widths.first_items(widths_to_try), bits => thin_at_width(grid, spread, bits))
  drafts.min_by(draft => c_file.data_size(draft.table(grid))) else never
}

fn thin_at_width(grid: Grid, spread: Spread, bits: Bits) -> Draft {
  proved require bits <= spread.exact_bits(), every value in grid.values { spread.has(value) }
  claim result.fits(grid)

  var draft = Draft(grid, spread.scale(bits))
  axes = List.filled_by(grid.axes.size, i => i).filter(i => grid.axes[i].breakpoints.size > 2)

  // An axis that used up a whole allowance would leave the others dense, so at first each gets an
  // equal share of what the scale's rounding leaves.
  for turn, axis in axes {
    share = Share { rounding: spread.worst_rounding(bits), turns: turn + 1, axes: axes.size }
    _ = sweep(grid, edit draft, axis, all_breakpoints(grid.axes[axis]), share)
  }

  // Some won't have needed their share, so the earlier axes choose again with all that's left.
  for axis in axes.first_items(max(axes.size - 1, 0)) {
    _ = sweep(grid, edit draft, axis, all_breakpoints(grid.axes[axis]), whole_allowance)
  }

  prune(grid, edit draft)
  while narrow(grid, edit draft) {
    decreases draft.scale.bits

    prune(grid, edit draft)
  }

  draft
}

// Gives the values that remain the narrowest scale that keeps every entry within its allowance.
// Returns false if none is narrower than the draft's.
fn narrow(grid: Grid, edit draft: Draft) -> Bool {
  proved require draft.fits(grid)
  claim draft.fits(grid)
  claim if result { draft.scale.bits < old draft.scale.bits }

  spread = Spread.of_values(draft.survivors(grid))
  wide = draft.scale
  for bits in 1..=min(wide.bits - 1, spread.exact_bits()) {
    draft.scale = spread.scale(bits)
    if draft.all_answers(grid, Reading.is_allowed) { return true }
  }

  draft.scale = wide
  false
}

// Removes breakpoints until each one that's left is needed. A removal on one axis changes the
// errors on the others, so it ends only when every axis has been swept since the last one.
fn prune(grid: Grid, edit draft: Draft) {
  proved require draft.fits(grid)
  claim draft.fits(grid) and draft.scale == old draft.scale

  var axis = 0, settled = 0
  while settled < grid.axes.size {
    decreases (draft.kept_count(), grid.axes.size - settled)

    has_shrunk = sweep(grid, edit draft, axis, copy draft.kept(axis), whole_allowance)
    settled = if has_shrunk { 0 } else { settled + 1 }
    axis = (axis + 1) % grid.axes.size
  }
}

// Chooses an axis's breakpoints from the candidates, by taking long strides from the first to the
// last. If that needs fewer than the draft has, it keeps them and returns true.
fn sweep(grid: Grid, edit draft: Draft, axis: Size, candidates: [Size], share: Share) -> Bool {
  proved require draft.fits(grid),
    draft.can_keep(grid, axis, candidates),
    spans(candidates, grid.axes[axis])
  claim draft.fits(grid) and draft.scale == old draft.scale
  claim if result {
    draft.kept_count() < (old draft).kept_count()
  } else {
    identical(draft, old draft)
  }

  if draft.kept(axis).size <= 2 { return false }

  // An error that's within the tightest limit is passed without working out its own.
  tightest = share.limit(grid.tightest_allowance())
  var chosen: List<Size> = [candidates[0]], at = 0, stride = 1
  while at < candidates.size - 1 {
    invariant is_rising(chosen) and chosen[0] == 0 and chosen[chosen.size - 1] == candidates[at]

    stride = longest_stride(stride, candidates.size - 1 - at, length => {
      (low, high) = (candidates[at], candidates[at + length])
      draft.all_answers_between(grid, axis, low, high, reading => {
        reading.error() <= tightest or reading.error() <= share.limit(reading.allowance)
      })
    })

    // A layer that was removed may not be good enough to bring back.
    if stride == 0 { return false }
    at += stride
    chosen.push(candidates[at])
  }

  if chosen.size >= draft.kept(axis).size { return false }
  draft.keep(grid, axis, chosen)
  true
}

// Returns a length that fits, or else 0, such that one more doesn't fit or is over `most`. A try
// costs as much as its length, and neighboring strides are alike, so it searches out from a guess.
inline fn longest_stride(guess: Int, most: Size, fits: fn(Int) -> Bool) -> Int {
  require guess >= 1, most >= 1

  var good: Size = 0, bad = most + 1, length = min(guess, most), jump = 1
  while bad - good > 1 {
    if length <= good or length >= bad { length = good + (bad - good) / 2 }
    if fits(length) {
      good = length
      length += jump
    } else {
      bad = length
      length -= jump
    }

    if good < length < bad { jump *= 2 }
  }

  good
}
