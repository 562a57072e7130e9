import ./axis { point_text }
import ./helpers { grid_of, problem_in, rounded_axes }

test "entries are put in order, whatever order they came in" {
  grid = grid_of("x y v; 2 0.5 4; -1 0.25 1; 2 0.25 3.00001; -1 0.5 2", "0.5")
  expect grid.axes[0] == Axis { column: Column { name: "x", places: 0 }, breakpoints: [-1, 2] }
  expect grid.axes[1] == Axis { column: Column { name: "y", places: 2 }, breakpoints: [25, 50] }
  expect grid.value.places == 3 and grid.allowances == :same(500)
  expect grid.values == [2000, 4000, 6001, 8000] and grid.lines == [3, 5, 4, 2]
  expect point_text(grid.axes, 2) == "x=2 y=0.25" and rounded_axes(grid).is_empty()
}

test "very large and very small numbers get units to match" {
  grid = grid_of("x v; 1e12 1e-30; 2e12 3e-30", "1e-32")
  expect grid.axes[0].column.places == -4 and grid.value.places == 34
  expect grid.values == [20_000, 60_000] and grid.allowances == :same(100)
  expect grid_of("x v; 0 0", "0").values == [0]
    and rounded_axes(grid_of("x v; 0 0", "1")).is_empty()
}

test "the answer's unit holds the tolerance, as far as nine digits allow" {
  expect grid_of("x v; 0 1.5", "0.12345").allowances == :same(12345)
  expect grid_of("x v; 0 1.5", "5000").value.places == 0
  expect grid_of("x v; 0 1.5; 1 2.125", "0").value.places == 3
  expect grid_of("x v; 0 1234567.5", "0.019").allowances == :same(1)
  expect problem_in("x v; 0 1; 1 1234567.891", each("0", "0.009"))
    == "line 3: v has digits beyond the reader's unit of 0.01, so the tolerance has to be at least that"
}

test "the user can choose units, but not ones that lose a coordinate or overflow" {
  text = "x v; 0.5 1; 20 2"
  grid = grid_of(text, "0.25", [("x", 3), ("v", 1)])
  expect grid.axes[0].breakpoints == [500, 20_000] and grid.allowances == :same(2)
  expect problem_in(text, "1", [("x", each(0, 8))])
    == "--places: x needs at least 1, and can have at most 7"
  expect problem_in(text, "1", [("v", 9)]) == "--places: v can have at most 8"
  expect problem_in(text, "1", [("y", 1)]) == "--places: no column is called y"
}

test "no numbers make it panic" (rows: List<(Int, i8, Int, i8)>, tolerance: u32, exponent: i8) {
  var text = "x v"
  for (x, x_exponent, v, v_exponent) in rows { text.add(";{x}e{x_exponent} {v}e{v_exponent}") }
  _ = problem_in(text, "{each("", "1e-40%+", "100%+")}{tolerance}e{exponent}")
}

fn Grid.own_allowances(self) -> [u32] {
  :each(own, _, _) = @allowances else panic("it has a percentage or a zone")
  own
}

test "a percentage is of each entry's own size" {
  grid = grid_of("x v; 3 0; 2 -19.99; 1 250; 0 1", "10%+0.5")
  expect grid.value.places == 3 and grid.own_allowances() == [600, 25_500, 2499, 500]
}

fn places_for(text: Str, tolerance: Str) -> Int { grid_of(text, tolerance).value.places }

test "with a percentage, the unit makes the smallest allowance at least 100" {
  expect places_for("x v; 0 -100; 1 5000", "1%") == 2
  expect places_for("x v; 0 -99.9999; 1 5000", "1%") == 3
  expect places_for("x v; 0 60; 1 5000", "1%+0.4") == 2
  expect places_for("x v; 0 1e7", "1%") == 0

  // Unlike a plain amount, this one needn't be a whole number of units, or have nine digits.
  expect places_for("x v; 0 1.5", "0%+0.12345") == 3
  expect places_for("x v; 0 1.5", "1%+1e20") == 0
  expect places_for("x v; 0 0", "1%+1e-999") == 1001
}

test "it holds exactly each entry that's allowed 0, and is coarser only for the values' digits" {
  expect places_for("x v; 0 0; 1 100", "1%") == 2 and places_for("x v; 0 0", "1%") == 0
  expect places_for("x v; 0 1.5; 1 2.125", "0%") == 3
  expect places_for("x v; 0 0.001; 1 123456", "1%") == 3
  expect places_for("x v; 0 1e12; 1 3e12", "1%") == -4
}

test "--places still sets the unit, and each allowance is rounded down to it" {
  expect grid_of("x v; 0 19; 1 20; 2 5", "10%", [("v", 0)]).own_allowances() == [1, 2, 0]
  expect problem_in("x v; 0 19; 1 5.5", "10%", [("v", 0)])
    == "line 3: v has digits beyond the reader's unit of 1, and its allowance comes to 0. Add an amount of at least that unit to each tolerance that covers it"
  expect problem_in("x v; 0 19.5; 1 5", "10%", [("v", 0)]) == "none"
  expect problem_in("x v; 0 19", "1%", [("v", 8)]) == "--places: v can have at most 7"
}

test "an entry's allowance is the smallest that -t and its zones give, in any order" {
  var zones: List<Text> = ["x=1:2,y=0:0,1%", "x=2:9,5", "y=0:1,1e30"]
  if each(false, true) { zones.reverse() }
  grid = grid_of("x y v; 2 1 900; 2 0 900; 1 0 -200; 1 1 200; 0 0 10; 0 1 900", "10%", zones: zones)
  expect grid.value.places == 2 and grid.own_allowances() == [100, 9000, 200, 2000, 500, 500]
  :each(_, _, counted) = grid.allowances else panic("it has zones")
  expect counted[1].entries == 2 and counted.sum(zone => zone.entries) == 10
}

test "a zone sets the unit by just the entries that it covers" {
  text = "x v; 0 1.23456; 1 1000.5"
  expect grid_of(text, "500", zones: ["x=1:1,1%"]).value.places == 1
  expect grid_of(text, "500", zones: ["x=0:0,1%"]).value.places == 4
  expect grid_of(text, "500", zones: ["x=1:1,0"]).value.places == 1
  expect grid_of(text, "500", zones: ["x=0:0,0"]).value.places == 5

  // An entry that one tolerance holds exactly needs no finer unit for another.
  expect grid_of(text, "500", zones: ["x=1:1,0", "x=1:1,1e-3"]).value.places == 1

  // A plain -t no longer has to fit in nine digits.
  expect grid_of(text, "1e20", zones: ["x=0:0,0.01"]).own_allowances() == [100, u32.max_value()]
}
