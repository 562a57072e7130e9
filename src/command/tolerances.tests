// Packing to a percentage, and with zones.
import server/scenarios { CommandResult, read_file, run_command }
import ../main { refusal, with_tool }

const step_up = "x,v\n0,100\n1,100\n2,200\n3,200\n"

test "a table is packed to a percentage, and its header can be asked" with scenarios {
  with_tool(() => {
    report = """
      Packed 4 entries into 5 bytes: 3 cells of 1 bit.
      A cell's v is 100.0 plus its code times 100.0.
      The reader was asked about every entry, and answered within 25%.

      x keeps 3 of 4 breakpoints
        0 is an end of the range
        1 is kept by 1 entry:
          line 3, x=1: 100.0 would read 133.3, off by 33.3, allowed 25.0
        3 is an end of the range

      """

    expect run_command("pack - -t 25% -o a.h", input: step_up) == CommandResult { stdout: report }
    expect run_command("ask a.h x=2") == CommandResult { stdout: "150.0\n" }
    expect run_command("ask a.h x=0.0000000001") == refusal(
      2,
      "the reader's nine digits can't hold x=0.0000000001, on an axis that goes from 0 to 3",
    )
  })
}

test "the worst entry is the furthest past its own allowance" with scenarios {
  with_tool(() => {
    report = """
      Packed 6 entries into 8 bytes: 2 x 3 cells of 1 bit.
      A cell's v is -100.00 plus its code times 100.00.
      The reader was asked about every entry, and answered within 10%+2.

      y keeps 2 of 2 breakpoints
        0 is an end of the range
        1 is an end of the range

      x keeps 3 of 3 breakpoints
        0 is an end of the range
        1 is kept by 2 entries:
          line 6, y=1 x=1: 0.00 would read -25.00, off by 25.00, allowed 2.00
          line 3, y=0 x=1: -100.00 would read 0.00, off by 100.00, allowed 12.00
        4 is an end of the range

      """

    input = "y,x,v\n0,0,0\n0,1,-100\n0,4,0\n1,0,0\n1,1,0\n1,4,-100\n"
    expect run_command("pack - -t 10%+2 -o n.h", input: input) == CommandResult { stdout: report }
  })
}

test "a bad percentage, or one that leaves an entry out of reach, writes no file" with scenarios {
  with_tool(() => {
    expect run_command("pack - -t 101% -o t.h", input: step_up) == refusal(
      2,
      "--tolerance: expected 1% or 1%+0.05, with a percentage from 0 to 100 and an amount that's 0 or more, but found 101%",
    )
    expect run_command("pack - -t 1% -o t.h", input: "x,v\n0,100\n1,1.2e-16\n") == refusal(
      2,
      "line 3: v has digits beyond the reader's unit of 0.000001, and its allowance comes to 0. Add an amount of at least that unit to each tolerance that covers it",
    )
    expect read_file("t.h") is none
  })
}

test "a zone tightens the entries that it covers, and loosens none" with scenarios {
  with_tool(() => {
    report = """
      Packed 4 entries into 5 bytes: 3 cells of 1 bit.
      A cell's v is 100.0 plus its code times 100.0.
      The reader was asked about every entry, and answered within 60.
      In the zone x=2:2, it answered 1 entry within 10.
      In the zone x=-5:9, it answered 4 entries within 90%.

      x keeps 3 of 4 breakpoints
        0 is an end of the range
        2 is kept by 1 entry:
          line 4, x=2: 200.0 would read 166.7, off by 33.3, allowed 10.0
        3 is an end of the range

      """

    expect run_command("pack - -t 60 --zone x=2:2,10 --zone x=-5:9,90% -o z.h", input: step_up)
      == CommandResult { stdout: report }
    expect run_command("ask z.h x=1") == CommandResult { stdout: "150.0\n" }
    expect (read_file("z.h") else "").contains(
      " -t 60\n//     --zone x=2:2,10\n//     --zone x=-5:9,90%\n"
    )
  })
}

test "a zone that ends at 0.3 covers 0.30000000000000004" with scenarios {
  with_tool(() => {
    report = """
      Packed 4 entries into 5 bytes: 3 cells of 1 bit.
      A cell's v is 100.0 plus its code times 100.0.
      The reader was asked about every entry, and answered within 60.
      In the zone x=0.25:0.3, it answered 1 entry within 0.
      Note: x had too many digits, and was rounded to units of 0.1.

      x keeps 3 of 4 breakpoints
        0.1 is an end of the range
        0.3 is kept by 1 entry:
          line 4, x=0.3: 200.0 would read 166.7, off by 33.3, allowed 0.0
        0.4 is an end of the range

      """

    input = "x,v\n0.1,100\n0.2,100\n0.30000000000000004,200\n0.4000000000000001,200\n"
    expect run_command("pack - -t 60 --zone x=0.25:0.3,0 -o r.h", input: input)
      == CommandResult { stdout: report }
  })
}

test "a zone with no entry writes no file" with scenarios {
  with_tool(() => {
    expect run_command("pack - -t 1% --zone x=1.2:1.8,0.1% -o g.h", input: step_up)
      == refusal(2, "--zone x=1.2:1.8,0.1%: no entry is within its range of x")
    expect read_file("g.h") is none
  })
}
