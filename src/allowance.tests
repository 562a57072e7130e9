import ./helpers { grid_of, own_allowances }

test "a percentage is of each entry's own size" {
  grid = grid_of("x v; 3 0; 2 -19.99; 1 250; 0 1", "10%+0.5")
  expect grid.value.places == 3 and own_allowances(grid) == [600, 25_500, 2499, 500]
}

test "an entry's allowance is the smallest that -t and its zones give, in any order" {
  var zones: List<Text> = ["x=1:2,y=0:0,1%", "x=2:9,5", "y=0:1,1e30"]
  if each(false, true) { zones.reverse() }
  grid = grid_of("x y v; 2 1 900; 2 0 900; 1 0 -200; 1 1 200; 0 0 10; 0 1 900", "10%", zones: zones)
  expect grid.value.places == 2 and own_allowances(grid) == [100, 9000, 200, 2000, 500, 500]
  :each(_, _, counted) = grid.allowances else panic("it has zones")
  expect counted[1].entries == 2 and counted.sum(zone => zone.entries) == 10
}
