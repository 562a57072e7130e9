// These tests run the real main on a simulated machine. This file has the basics of `pack`, and the
// helpers for command/, where each other subject has a file.
import server/scenarios { CommandResult, read_file, run_command, write_file }

// The flow is straight but for a corner at a speed of 300.
pub const pump = """
  speed,pressure,flow
  100,1.0,10
  100,1.5,9
  100,2.0,8
  200,1.0,20
  200,1.5,19
  200,2.0,18
  300,1.0,30
  300,1.5,29
  300,2.0,28
  400,1.0,31
  400,1.5,30
  400,2.0,28.5

  """

pub const signature = "// A lookup table and its reader, written by thin."
pub const old_header = "{signature} Old."

pub fn with_tool(scene: fn()) {
  scenarios.run(main, autostart: false, files: [("pump.csv", pump), ("old.h", old_header)], scene)
}

pub fn refusal(exit_code: u8, message: Str) -> CommandResult {
  CommandResult { exit_code, stderr: "thin: {message}\n" }
}

// The report for flows of 10, 30 and 30 at speeds of 1000, 2000 and 3000, with -t 0.5.
pub fn corner_report(corner_line: Int) -> Text {
  """
    Packed 3 entries into 8 bytes: 3 cells of 1 bit.
    A cell's flow is 10.000 plus its code times 20.000.
    The reader was asked about every entry, and answered within 0.500.

    speed keeps 3 of 3 breakpoints
      1000 is an end of the range
      2000 is kept by 1 entry:
        line {corner_line}, speed=2000: 30.000 would read 20.000, off by 10.000
      3000 is an end of the range

    """
}

// An earlier version wrote this as pump-1.5kW.h, and gave the answers below. Never pack it again.
pub const packed_earlier: [u8] = embed "packed_earlier.h"

test "a table is packed from a file or from standard input" with scenarios {
  with_tool(() => {
    expect run_command("pack pump.csv -t 0.3 -o a.h").exit_code == 0
    from_file = read_file("a.h") else ""
    expect from_file.contains("int a_lookup(")
    expect run_command("pack - -t 0.3 -o a.h", input: pump).exit_code == 0
    expect read_file("a.h") == from_file
  })
}

test "every line of the input counts, whatever its ending" with scenarios {
  with_tool(() => {
    input = each("x v\n0 0\n1 5\n2 7", "\u{feff}x v\r\n0 0\r\n1 5\r\n2 7\r\n")
    expect run_command("pack - -t 0 -o a.h", input: input).exit_code == 0
    for (x, value) in [(0, 0), (1, 5), (2, 7)] {
      expect run_command("ask a.h x={x}") == CommandResult { stdout: "{value}\n" }
    }
  })
}

test "the report names the entries that kept each breakpoint" with scenarios {
  with_tool(() => {
    report = """
      Packed 12 entries into 16 bytes: 3 x 2 cells of 5 bits.
      A cell's flow is 8.000 plus its code times 0.742.
      The reader was asked about every entry, and answered within 0.300.

      speed keeps 3 of 4 breakpoints
        100 is an end of the range
        300 is kept by 6 entries, and most of all by:
          line 10, speed=300 pressure=2.0: 28.000 would read 21.851, off by 6.149
        400 is an end of the range

      pressure keeps 2 of 3 breakpoints
        1.0 is an end of the range
        2.0 is an end of the range

      """

    expect run_command("pack pump.csv -t 0.3 -o a.h --entries 1")
      == CommandResult { stdout: report }
  })
}

test "a table in Fortran's notation and in no order is packed, and then asked" with scenarios {
  with_tool(() => {
    report = """
      Packed 5 entries into 8 bytes: 3 cells of 1 bit.
      A cell's flow is 10.000 plus its code times 30.000.
      The reader was asked about every entry, and answered within 0.500.

      heat keeps 3 of 5 breakpoints
        0.00 is an end of the range
        1.50 is kept by 3 entries, and most of all by:
          line 2, heat=1.50: 40.000 would read 10.000, off by 30.000
        3.00 is an end of the range

      """

    write_file("t.txt", "heat  flow\n1.5D+00  4.0D+01\n0  1.0D+01\n3  10\n.5  2d1\n1  3.0E+01\n")
    expect run_command("pack t.txt -t 0.5 -o t.h --places heat=2 --entries 1")
      == CommandResult { stdout: report }
    expect run_command("ask t.h heat=0.75") == CommandResult { stdout: "25.000\n" }
    expect run_command("ask t.h heat=0.755") == refusal(
      2,
      "the reader takes heat in units of 0.01, so it can't be asked about 0.755. For finer units, pack with --places",
    )
  })
}

test "two pumps whose names differ after a dot have their own readers" with scenarios {
  with_tool(() => {
    for (file, reader, guard) in [
      ("pump-1.1kW.h", "pump_1_1kw_lookup", "PUMP_1_1KW_THIN_TABLE"),
      ("pump-1.5kW.h", "pump_1_5kw_lookup", "PUMP_1_5KW_THIN_TABLE"),
      ("pump.flow.h", "pump_flow_lookup", "PUMP_FLOW_THIN_TABLE"),
    ] {
      expect run_command("pack - -t 1 -o {file}", input: "x,v\n0,3\n").exit_code == 0
      header = read_file(file) else ""
      expect header.contains("static inline int {reader}(")
      expect header.contains("#ifndef {guard}\n#define {guard}\n")
      expect run_command("ask {file} x=0") == CommandResult { stdout: "3.00\n" }
    }
  })
}

test "a mistake is refused, and the files stay as they were" with scenarios {
  with_tool(() => {
    expect run_command("pack pump.csv -t 1 -o ./pump.csv")
      == refusal(2, "--out is the input, which would be lost")
    expect run_command("pack x -t 1 -o old.h") == refusal(2, "\"x\": no such file or folder")
    expect run_command("pack pump.csv --tolerance=-1 -o old.h")
      == refusal(2, "--tolerance: expected a number that's 0 or more, but found -1")
    expect run_command("pack pump.csv -t 1 -o old.h --places speed")
      == refusal(2, "--places: expected NAME=N, once for a column, but found speed")
    expect run_command("pack pump.csv -t 1 -o old.h --places speed=1 --places speed=2")
      == refusal(2, "--places: expected NAME=N, once for a column, but found speed=2")
    expect run_command("pack - -t 1 -o old.h", input: "x,v\n1,2\n1.0,3\n")
      == refusal(2, "line 3: line 2 already has x=1")
    expect run_command("pack - -t 1 -o old.h", input: "x,v\n1,2\n3,oops\n")
      == refusal(2, "line 3: v isn't a number: \"oops\"")
    write_file("eff.csv", "speed,efficiency\n0,NaN\n1000,61\n2000,74\n")
    expect run_command("pack eff.csv -t 0.5 -o eff.h")
      == refusal(2, "line 2: efficiency isn't a number: \"NaN\"")
    expect read_file("eff.h") is none
    expect run_command("pack pump.csv -t 1 -o missing/a.h").exit_code == 3
    expect read_file("old.h") == old_header and read_file("pump.csv") == pump
  })
}

test "a second -t, -o or --entries is refused" with scenarios {
  with_tool(() => {
    (options, name) = each(
      ("-t 0.05 --tolerance 1% -o t.h", "--tolerance"),
      ("-t 0.05 -t 1% -o t.h", "--tolerance"),
      ("--tolerance=1 -o t.h -t1", "--tolerance"),
      ("-t 1 -o t.h --out old.h", "--out"),
      ("--out t.h -t 1 -o t.h", "--out"),
      ("-t 1 -o t.h --entries 3 --entries=3", "--entries"),
    )

    outcome = run_command("pack pump.csv {options}")
    expect outcome.exit_code == 2 and outcome.stdout == ""
    expect outcome.stderr.contains("{name} was given twice")
    expect read_file("t.h") is none and read_file("old.h") == old_header
  })
}
