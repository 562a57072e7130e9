import ./helpers { problem_in }

test "a gap or a repeat is refused" {
  expect problem_in("x y v; 1 1 0; 1 2 0; 2 2 0").starts_with("no line has x=2 y=1. ")
  expect problem_in("x y v; 1 1 0; 1 2 0; 2 2 0; 1 2.0 0") == "line 5: line 3 already has x=1 y=2"
  expect problem_in(each("", "x v")) == "the table has no entries"
}

test "scattered points are refused without making their grid" {
  lines = List.filled_by(500, i => "{i} ".repeat(9))
  expect problem_in("a b c d e f g h v;{lines.join(";")}")
    .starts_with("no line has a=0 b=0 c=0 d=0 e=0 f=0 g=0 h=1. ")
}
