// Packing and asking a table whose coordinates have more than the reader's nine digits.
import server/scenarios { CommandResult, read_file, run_command }
import ../main { refusal, with_tool }

test "a point with a float's stray digits can be asked about as it's written" with scenarios {
  with_tool(() => {
    input = "x v\n0.1 1\n0.30000000000000004 5\n0.7000000000000001 2\n"
    expect run_command("pack - -t 0 -o a.h", input: input).exit_code == 0
    expect run_command("ask a.h x=0.7000000000000001") == CommandResult { stdout: "2\n" }
    expect run_command("ask a.h x=0.30000000000000004") == CommandResult { stdout: "5\n" }
    expect run_command("ask a.h x=0.7") == CommandResult { stdout: "2\n" }
    expect run_command("ask a.h x=0.7000000000000002").exit_code == 1
    expect run_command("ask a.h x=0.300000001").exit_code == 2
  })
}

test "every line of a table is answered as it's written, in any order, and nothing past its ends" (
  first: i8,
  strays: [i16; 4],
  exponent: i8,
  is_in_thirds: Bool,
  order: [u8; 4],
) with scenarios {
  step = if is_in_thirds { 333_333_333_333_333 } else { 100_000_000_000_000 }
  points = List.filled_by(4, i => (Int(first) + i) * step + strays[i])
  rows = List.filled_by(4, i => i).sorted_by(i => order[i])
  input = "x v\n" + rows.map(i => "{points[i]}e{exponent} {i * i}").join("\n")
  with_tool(() => {
    expect run_command("pack - -t 0 -o a.h", input: input).exit_code == 0
    for i, x in points {
      expect run_command("ask a.h x={x}e{exponent}") == CommandResult { stdout: "{i * i}\n" }
    }

    for x in [10 * points[0] - 1, 10 * points[3] + 1] {
      outcome = run_command("ask a.h x={x}e{Int(exponent) - 1}")
      expect outcome.stdout == "" and outcome.exit_code == 1
    }
  })
}

const thirds = "x,v\n0.33333333333333,0\n1.66666666666667,1\n"

test "a question between my end and the rounded one is outside the table" with scenarios {
  with_tool(() => {
    report = """
      Packed 2 entries into 10 bytes: 2 cells of 1 bit.
      A cell's v is 0.000 plus its code times 1.000.
      The reader was asked about every entry, and answered within 0.100.
      Note: x had too many digits, and was rounded to units of 0.00000001.

      x keeps 2 of 2 breakpoints
        0.33333333 is an end of the range
        1.66666667 is an end of the range

      """

    expect run_command("pack - -t 0.1 -o e.h", input: thirds) == CommandResult { stdout: report }
    range = "0.33333333333333 to 1.66666666666667"
    for x in ["1.666666668", "0.333333332", "1.66666668", "0"] {
      expect run_command("ask e.h x={x}")
        == refusal(1, "x={x} is outside the table, which goes from {range}")
    }

    expect run_command("ask e.h x=1.66666667") == CommandResult { stdout: "1.000\n" }
    expect run_command("ask e.h x=0.33333333") == CommandResult { stdout: "0.000\n" }
  })
}

test "a rounded table whose lines run backward answers at its last point" with scenarios {
  with_tool(() => {
    report = """
      Packed 2 entries into 4 bytes: 2 cells of 1 bit.
      A cell's v is 1 plus its code times 1.
      The reader was asked about every entry, and answered within 0.
      Note: x had too many digits, and was rounded to units of 0.1.

      x keeps 2 of 2 breakpoints
        0.1 is an end of the range
        0.7 is an end of the range

      """

    expect run_command("pack - -t 0 -o s.h", input: "x,v\n0.7000000000000001,2\n0.1,1\n")
      == CommandResult { stdout: report }
    expect run_command("ask s.h x=0.7000000000000001") == CommandResult { stdout: "2\n" }
  })
}

test "a table is refused if a later axis of two breakpoints would lose an end" with scenarios {
  with_tool(() => {
    expect run_command("pack - -t 1 -o m.h", input: "y,x,v\n0,1000000000,0\n0,1000000026,5\n")
      == refusal(
        2,
        "x=1000000026 is an end of the range, but beside the largest x, the reader's nine digits would move it to 1000000030",
      )
    expect read_file("m.h") is none
  })
}

test "two coordinates that round alike are a repeat" with scenarios {
  with_tool(() => {
    expect run_command("pack - -t 0.5 -o t.h", input: "x,v\n0,1\n1,2\n1.0000000001,3\n")
      == refusal(2, "line 4: line 3 already has x=1, once x is rounded")
    expect read_file("t.h") is none
  })
}
