// Says what was packed, and which entries kept each remaining breakpoint.
import ./axis { Column, point_text }
import ./c_file
import ./draft { Draft, Reading }
import ./grid { Grid }

pub type Listed = Int where it >= 1

// How many entries would be past their allowances without a breakpoint, and the worst of them,
// worst first.
data Reason { count: Int, worst: List<Reading> }

// Errors are compared as multiples of their allowances. Multiplying across puts a miss that's
// allowed 0 above all others, and has two of those tie.
fn is_milder(a: Reading, b: Reading) -> Bool {
  // This gives the same order, and only saves time: with a plain amount, nothing is multiplied.
  if a.allowance == b.allowance { return (a.error(), -a.entry) < (b.error(), -b.entry) }

  (i128(a.error()) * b.allowance, a.error(), -a.entry)
    < (i128(b.error()) * a.allowance, b.error(), -b.entry)
}

// Finds what would go wrong if an axis lost its kept breakpoint k, and nothing else changed.
fn reason_to_keep(grid: Grid, edit draft: Draft, axis: Size, k: Size, listed: Listed) -> Reason {
  proved require draft.fits(grid), axis < grid.axes.size, 0 < k < draft.kept(axis).size - 1
  claim identical(draft, old draft)

  (low, high) = (draft.kept(axis)[k - 1], draft.kept(axis)[k + 1])
  var count = 0, worst = Heap<Reading>()
  _ = draft.all_answers_between(grid, axis, low, high, miss => {
    if not miss.is_allowed() {
      count += 1
      if worst.size < listed {
        worst.push(miss, is_milder)
      } else if worst.peek() is some(mildest) and is_milder(mildest, miss) {
        worst.replace_first(miss, is_milder)
      }
    }

    true
  })

  if count == 0 { panic("thinning left a breakpoint that nothing needs") }
  var in_order = worst.into_list()
  in_order.sort_with((a, b) => is_milder(b, a))
  Reason { count, worst: in_order }
}

// Passes the report to `add`, a piece at a time. It names up to `listed` entries for a breakpoint.
pub fn write<E>(grid: Grid, take draft: Draft, listed: Listed, add: fn([u8]) fails E) {
  proved require draft.fits(grid)

  add(summary(grid, draft))
  for i, axis in grid.axes {
    invariant draft.fits(grid)

    kept = copy draft.kept(i)
    add(
      "\n{axis.column.name} keeps {kept.size} of {axis.breakpoints.size.with_noun("breakpoint", "breakpoints")}\n"
    )
    for k, index in kept {
      invariant draft.fits(grid) and draft.kept(i) == kept

      add("  {axis.column.text(axis.breakpoints[index])} ")
      if k == 0 or k == kept.size - 1 {
        add("is an end of the range\n")
      } else {
        add(reason_text(grid, reason_to_keep(grid, edit draft, i, k, listed)))
      }
    }
  }
}

fn summary(grid: Grid, draft: Draft) -> Text {
  proved require draft.fits(grid)

  table = draft.table(grid)
  value = grid.value
  sizes = table.axes.map(axis => "{axis.breakpoints.size}").join(" x ")
  cells = if sizes == "1" { "1 cell" } else { "{sizes} cells" }
  within = match grid.allowances {
    :same(units) => value.text(units)
    :each(_, overall, _) => overall.text
  }

  var text = """
    Packed {grid.values.size.with_noun("entry", "entries")} into {c_file.data_size(table).with_commas()} bytes: {cells} of {table.scale.bits.with_noun("bit", "bits")}.
    A cell's {value.name} is {value.text(table.scale.base)} plus its code times {value.text(table.scale.step)}.
    The reader was asked about every entry, and answered within {within}.

    """

  if grid.allowances is :each(_, _, zones) {
    for counted in zones {
      (zone, entries) = (counted.zone, counted.entries.with_noun("entry", "entries"))
      text.add("In the zone {zone.place}, it answered {entries} within {zone.tolerance.text}.\n")
    }
  }

  for axis in grid.axes {
    if axis.column.rounded_from is not none {
      text.add(
        "Note: {axis.column.name} had too many digits, and was rounded to units of {axis.column.text(1)}.\n"
      )
    }
  }

  text
}

fn reason_text(grid: Grid, reason: Reason) -> Text {
  var text = "is kept by {reason.count.with_noun("entry", "entries")}"
  text.add(if reason.worst.size < reason.count { ", and most of all by:\n" } else { ":\n" })
  for miss in reason.worst {
    text.add("    line {miss.line}, {point_text(grid.axes, miss.entry)}: ")
    text.add("{halves_text(grid.value, miss.value)} would read {grid.value.text(miss.answer)}, ")
    text.add("off by {halves_text(grid.value, miss.error())}")
    if grid.allowances is not :same(_) { text.add(", allowed {grid.value.text(miss.allowance)}") }
    text.add("\n")
  }

  text
}

// Three dots stand for digits beyond the reader's unit. A unit of 10 or more ends in zeros that
// aren't the number's own, so there it gives the units on both sides.
fn halves_text(column: Column, halves: Int) -> Text {
  require halves > Int.min_value()

  if column.places < 0 and halves % 2 != 0 {
    return "{column.text(halves.floor_div(2))} to {column.text(halves.ceil_div(2))}"
  }

  "{if halves < 0 { "-" } else { "" }}{column.text(halves.abs() / 2)}{if halves % 2 != 0 { "..." } else { "" }}"
}
