import random
import ./axis { point_of }
import ./helpers { Sample, grid_of }
import ./scaling { Spread }

fn random_draft(grid: Grid, seed: u32) -> Draft {
  var rng = random.new(seed)
  spread = Spread.of_values(grid.values)
  var draft = Draft(grid, spread.scale(1 + rng.below(spread.exact_bits())))
  for i, axis in grid.axes {
    last = axis.breakpoints.size - 1
    draft.keep(grid, i, all_breakpoints(axis).filter(k => k == 0 or k == last or rng.below(2) == 0))
  }

  draft
}

test "a draft gives just the answers that its table's reader does" (sample: Sample, seed: u32) {
  grid = sample.grid()
  draft = random_draft(grid, seed)
  table = draft.table(grid)
  var readings = List<Reading>()
  expect draft.all_answers(grid, reading => {
    readings.push(reading)
    true
  })

  expect readings == List.filled_by(grid.values.size, entry => Reading {
    entry,
    line: grid.lines[entry],
    value: grid.values[entry],
    allowance: grid.allowance(entry),
    answer: table.lookup(point_of(grid.axes, entry)),
  })
}

test "a stretch of one axis can be tried without its inner breakpoints" {
  grid = grid_of("x y v; 0 0 0; 0 1 1; 0 2 9; 0 3 3; 1 0 0; 1 1 5; 1 2 0; 1 3 7", "0")
  var draft = Draft(grid, Spread.of_values(grid.values).scale(4)), answers = List<(Int, i32)>()
  before = draft.table(grid)
  expect not draft.all_answers_between(grid, 1, 1, 3, reading => {
    answers.push((reading.entry, reading.answer))
    reading.entry < 6
  })

  expect answers == [(1, 1), (2, 2), (3, 3), (5, 5), (6, 6)]
  expect draft.table(grid) == before
}
