import ./helpers { grid_of, own_allowances, problem_in, rounded_axes }

test "very large and very small numbers get units to match" {
  grid = grid_of("x v; 1e12 1e-30; 2e12 3e-30", "1e-32")
  expect grid.axes[0].column.places == -4 and grid.value.places == 34
  expect grid.values == [20_000, 60_000] and grid.allowances == :same(100)
  expect grid_of("x v; 0 0", "0").values == [0]
    and rounded_axes(grid_of("x v; 0 0", "1")).is_empty()
}

test "the answer's unit holds the tolerance, as far as nine digits allow" {
  expect grid_of("x v; 0 1.5", "0.12345").allowances == :same(12345)
  expect grid_of("x v; 0 1.5", "5000").value.places == 0
  expect grid_of("x v; 0 1.5; 1 2.125", "0").value.places == 3
  expect grid_of("x v; 0 1234567.5", "0.019").allowances == :same(1)
  expect problem_in("x v; 0 1; 1 1234567.891", each("0", "0.009"))
    == "line 3: v has digits beyond the reader's unit of 0.01, so the tolerance has to be at least that"
}

test "the user can choose units, but not ones that lose a coordinate or overflow" {
  text = "x v; 0.5 1; 20 2"
  grid = grid_of(text, "0.25", [("x", 3), ("v", 1)])
  expect grid.axes[0].breakpoints == [500, 20_000] and grid.allowances == :same(2)
  expect problem_in(text, "1", [("x", each(0, 8))])
    == "--places: x needs at least 1, and can have at most 7"
  expect problem_in(text, "1", [("v", 9)]) == "--places: v can have at most 8"
  expect problem_in(text, "1", [("y", 1)]) == "--places: no column is called y"
}

fn places_for(text: Str, tolerance: Str) -> Int { grid_of(text, tolerance).value.places }

test "with a percentage, the unit makes the smallest allowance at least 100" {
  expect places_for("x v; 0 -100; 1 5000", "1%") == 2
  expect places_for("x v; 0 -99.9999; 1 5000", "1%") == 3
  expect places_for("x v; 0 60; 1 5000", "1%+0.4") == 2
  expect places_for("x v; 0 1e7", "1%") == 0

  // Unlike a plain amount, this one needn't be a whole number of units, or have nine digits.
  expect places_for("x v; 0 1.5", "0%+0.12345") == 3
  expect places_for("x v; 0 1.5", "1%+1e20") == 0
  expect places_for("x v; 0 0", "1%+1e-999") == 1001
}

test "it holds exactly each entry that's allowed 0, and is coarser only for the values' digits" {
  expect places_for("x v; 0 0; 1 100", "1%") == 2 and places_for("x v; 0 0", "1%") == 0
  expect places_for("x v; 0 1.5; 1 2.125", "0%") == 3
  expect places_for("x v; 0 0.001; 1 123456", "1%") == 3
  expect places_for("x v; 0 1e12; 1 3e12", "1%") == -4
}

test "--places still sets the unit, and each allowance is rounded down to it" {
  expect own_allowances(grid_of("x v; 0 19; 1 20; 2 5", "10%", [("v", 0)])) == [1, 2, 0]
  expect problem_in("x v; 0 19; 1 5.5", "10%", [("v", 0)])
    == "line 3: v has digits beyond the reader's unit of 1, and its allowance comes to 0. Add an amount of at least that unit to each tolerance that covers it"
  expect problem_in("x v; 0 19.5; 1 5", "10%", [("v", 0)]) == "none"
  expect problem_in("x v; 0 19", "1%", [("v", 8)]) == "--places: v can have at most 7"
}

test "a zone sets the unit by just the entries that it covers" {
  text = "x v; 0 1.23456; 1 1000.5"
  expect grid_of(text, "500", zones: ["x=1:1,1%"]).value.places == 1
  expect grid_of(text, "500", zones: ["x=0:0,1%"]).value.places == 4
  expect grid_of(text, "500", zones: ["x=1:1,0"]).value.places == 1
  expect grid_of(text, "500", zones: ["x=0:0,0"]).value.places == 5

  // An entry that one tolerance holds exactly needs no finer unit for another.
  expect grid_of(text, "500", zones: ["x=1:1,0", "x=1:1,1e-3"]).value.places == 1

  // A plain -t no longer has to fit in nine digits.
  expect own_allowances(grid_of(text, "1e20", zones: ["x=0:0,0.01"])) == [100, u32.max_value()]
}
