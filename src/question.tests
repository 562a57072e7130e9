import ./helpers { grid_of }
import ./thinning

fn ask(question: Str) -> Text {
  grid = grid_of("x y v; -2 0.5 0; -2 1.5 10; 2 0.5 40; 2 1.5 50", "0")
  answer(thinning.thin(grid).table(grid), question.words().map(word => "{word}"))
}

test "coordinates come by name, in any order" {
  expect ask("x=-2 y=0.5") == "0" and ask("y=1.50 x=2e0") == "50" and ask("x=-1 y=0.7") == "12"
}

test "a question outside the table is refused, however near or far" {
  x = each("3", "-3", "2.0000000000000000000001", "-2.4", "1e300", "-1e300")
  expect ask("x={x} y=1") fails Refusal { .. }
  expect ask("x=0 y=0.49") fails Refusal { .. }
}

test "a question that the reader can't take isn't rounded" {
  expect ask(
    each("x=0.5 y=1", "x=0 y=1.01", "x=0 y=warm", "x=0", "x=0 x=0", "x=0 y=1 z=1", "0 1")
  ) fails Problem { .. }
}

test "a question outside on one axis is refused, even if it's too fine on another" {
  expect ask(each("x=3 y=1.01", "x=0.5 y=9", "x=0.5 y=1.51")) fails Refusal { .. }
}

test "the refusal names the first axis that's out of range" {
  expect ask("y=1.51 x=3") fails Refusal {
    message: "x=3 is outside the table, which goes from -2 to 2",
  }
}

test "past an original end, only the rounded end is answered" (strays: [i16; 2], offset: i16) {
  // These count in 1e-12, and the reader in 10,000 of those. The 1e-12 makes it a rounded axis.
  ends = [-2_000_000_000_000 + Int(strays[0]), 3_000_000_000_000 + Int(strays[1])]
  rounded = ends.map(end => 10_000 * (end.mul_div(1, 10_000, :half_even) else panic("it fits")))
  grid = grid_of("y x v; 0 {ends[0]}e-12 7; 0 1e-12 7; 0 {ends[1]}e-12 7", "0", [("x", 8)])

  table = thinning.thin(grid).table(grid)
  x = each(ends[0], ends[1], rounded[0], rounded[1]) + each(0, -1, 1, Int(offset))
  words: List<Text> = ["x={x}e-12", "y=0"]
  if ends[0] <= x <= ends[1] or rounded.has(x) {
    expect answer(table, words) == "7"
  } else {
    range = ends.map(end => "{number.units_text(end, 12).without_trailing_zeros()}").join(" to ")
    expect answer(table, words) fails Refusal {
      message: "x={x}e-12 is outside the table, which goes from {range}",
    }
  }
}

test "a coordinate that nine digits can't hold is said first, with no advice" {
  expect ask("x={each("0", "0.5")} y=1.000000001") fails Problem {
    message: "the reader's nine digits can't hold y=1.000000001, on an axis that goes from 0.5 to 1.5",
  }

  expect ask("x=3 y=1.000000001") fails Refusal { .. }
}

// Returns none if the table can't be packed with these places.
fn reply_with(text: Str, places: [(Text, number.Places)], question: Text) -> Text? {
  grid = grid_of(text, "0", places) catch _ { return none }
  answer(thinning.thin(grid).table(grid), [question]) catch e {
    match e {
      Problem(problem) => problem.message
      Refusal(refused) => refused.message
    }
  }
}

test "--places is suggested just when some choice of it gets an answer" {
  ends = each(("0", "1000"), ("-999", "1"), ("0", "2e12"), ("0", "0.7000000000000001"))
  text = "x v; {ends.0} 7; {ends.1} 7"
  question = "x={each("1", "25", "1234567891")}e{each(-12..=4)}"
  reply = reply_with(text, [], question) else panic("it packs")
  if reply == "7" or reply.contains("outside") { return }
  can_be_answered =
    List.filled_by(20, i => i - 8).any(places => reply_with(text, [("x", places)], question) == "7")
  expect reply.contains("--places") == can_be_answered
  expect reply.contains("nine digits") != can_be_answered
}
