// These tests run the real main on a simulated machine.
import random
import server/scenarios { CommandResult, read_file, run_command, write_file }

// The flow is straight but for a corner at a speed of 300.
pub const pump = """
  speed,pressure,flow
  100,1.0,10
  100,1.5,9
  100,2.0,8
  200,1.0,20
  200,1.5,19
  200,2.0,18
  300,1.0,30
  300,1.5,29
  300,2.0,28
  400,1.0,31
  400,1.5,30
  400,2.0,28.5

  """

pub const signature = "// A lookup table and its reader, written by thin."
pub const old_header = "{signature} Old."

pub fn with_tool(scene: fn()) {
  scenarios.run(main, autostart: false, files: [("pump.csv", pump), ("old.h", old_header)], scene)
}

pub fn refusal(exit_code: u8, message: Str) -> CommandResult {
  CommandResult { exit_code, stderr: "thin: {message}\n" }
}

test "a table is packed from a file or from standard input" with scenarios {
  with_tool(() => {
    expect run_command("pack pump.csv -t 0.3 -o a.h").exit_code == 0
    from_file = read_file("a.h") else ""
    expect from_file.contains("int a_lookup(")
    expect run_command("pack - -t 0.3 -o a.h", input: pump).exit_code == 0
    expect read_file("a.h") == from_file
  })
}

test "a mistake is refused, and the files stay as they were" with scenarios {
  with_tool(() => {
    expect run_command("pack pump.csv -t 1 -o ./pump.csv")
      == refusal(2, "--out is the input, which would be lost")
    expect run_command("pack x -t 1 -o old.h") == refusal(2, "\"x\": no such file or folder")
    expect run_command("pack pump.csv --tolerance=-1 -o old.h")
      == refusal(2, "--tolerance: expected a number that's 0 or more, but found -1")
    expect run_command("pack pump.csv -t 1 -o old.h --places speed")
      == refusal(2, "--places: expected NAME=N, once for a column, but found speed")
    expect run_command("pack pump.csv -t 1 -o old.h --places speed=1 --places speed=2")
      == refusal(2, "--places: expected NAME=N, once for a column, but found speed=2")
    expect run_command("pack - -t 1 -o old.h", input: "x,v\n1,2\n1.0,3\n")
      == refusal(2, "line 3: line 2 already has x=1")
    expect run_command("pack - -t 1 -o old.h", input: "x,v\n1,2\n3,oops\n")
      == refusal(2, "line 3: v isn't a number: \"oops\"")
    write_file("eff.csv", "speed,efficiency\n0,NaN\n1000,61\n2000,74\n")
    expect run_command("pack eff.csv -t 0.5 -o eff.h")
      == refusal(2, "line 2: efficiency isn't a number: \"NaN\"")
    expect read_file("eff.h") is none
    expect run_command("pack pump.csv -t 1 -o missing/a.h").exit_code == 3
    expect read_file("old.h") == old_header and read_file("pump.csv") == pump
  })
}

test "the report names the entries that kept each breakpoint" with scenarios {
  with_tool(() => {
    report = """
      Packed 12 entries into 16 bytes: 3 x 2 cells of 5 bits.
      A cell's flow is 8.000 plus its code times 0.742.
      The reader was asked about every entry, and answered within 0.300.

      speed keeps 3 of 4 breakpoints
        100 is an end of the range
        300 is kept by 6 entries, and most of all by:
          line 10, speed=300 pressure=2.0: 28.000 would read 21.851, off by 6.149
        400 is an end of the range

      pressure keeps 2 of 3 breakpoints
        1.0 is an end of the range
        2.0 is an end of the range

      """

    expect run_command("pack pump.csv -t 0.3 -o a.h --entries 1")
      == CommandResult { stdout: report }
  })
}

test "every line of the input counts, whatever its ending" with scenarios {
  with_tool(() => {
    input = each("x v\n0 0\n1 5\n2 7", "\u{feff}x v\r\n0 0\r\n1 5\r\n2 7\r\n")
    expect run_command("pack - -t 0 -o a.h", input: input).exit_code == 0
    for (x, value) in [(0, 0), (1, 5), (2, 7)] {
      expect run_command("ask a.h x={x}") == CommandResult { stdout: "{value}\n" }
    }
  })
}

// The report for flows of 10, 30 and 30 at speeds of 1000, 2000 and 3000, with -t 0.5.
pub fn corner_report(corner_line: Int) -> Text {
  """
    Packed 3 entries into 8 bytes: 3 cells of 1 bit.
    A cell's flow is 10.000 plus its code times 20.000.
    The reader was asked about every entry, and answered within 0.500.

    speed keeps 3 of 3 breakpoints
      1000 is an end of the range
      2000 is kept by 1 entry:
        line {corner_line}, speed=2000: 30.000 would read 20.000, off by 10.000
      3000 is an end of the range

    """
}

test "two pumps whose names differ after a dot have their own readers" with scenarios {
  with_tool(() => {
    for (file, reader, guard) in [
      ("pump-1.1kW.h", "pump_1_1kw_lookup", "PUMP_1_1KW_THIN_TABLE"),
      ("pump-1.5kW.h", "pump_1_5kw_lookup", "PUMP_1_5KW_THIN_TABLE"),
      ("pump.flow.h", "pump_flow_lookup", "PUMP_FLOW_THIN_TABLE"),
    ] {
      expect run_command("pack - -t 1 -o {file}", input: "x,v\n0,3\n").exit_code == 0
      header = read_file(file) else ""
      expect header.contains("static inline int {reader}(")
      expect header.contains("#ifndef {guard}\n#define {guard}\n")
      expect run_command("ask {file} x=0") == CommandResult { stdout: "3.00\n" }
    }
  })
}

// An earlier version wrote this as pump-1.5kW.h, and gave the answers below. Never pack it again.
pub const packed_earlier: [u8] = embed "packed_earlier.h"

const labeled = """
  run,speed,pressure,flow,head,remark
  R-1,1000,1,10,4.5,
  R-1,1000,2,10,4.1,new seal
  R-2,2000,1,30,NaN,ok
  R-2,2000,2,30,17.2,
  ,3000,1,30,*****,noisy
  R-3,3000,2,30,39.9,ok

  """

test "labels, remarks and other outputs are left out" with scenarios {
  with_tool(() => {
    report = """
      Packed 6 entries into 13 bytes: 3 x 2 cells of 1 bit.
      A cell's flow is 10.000 plus its code times 20.000.
      The reader was asked about every entry, and answered within 0.500.

      speed keeps 3 of 3 breakpoints
        1000 is an end of the range
        2000 is kept by 2 entries:
          line 4, speed=2000 pressure=1: 30.000 would read 20.000, off by 10.000
          line 5, speed=2000 pressure=2: 30.000 would read 20.000, off by 10.000
        3000 is an end of the range

      pressure keeps 2 of 2 breakpoints
        1 is an end of the range
        2 is an end of the range

      """

    write_file("all.csv", labeled)
    expect run_command("pack all.csv --ignore run --ignore head --ignore remark -t 0.5 -o flow.h")
      == CommandResult { stdout: report }
    expect run_command("ask flow.h speed=1500 pressure=1") == CommandResult { stdout: "20.000\n" }
    expect run_command("ask flow.h speed=1500 pressure=1 head=4.5")
      == refusal(2, "expected speed=NUMBER pressure=NUMBER")
  })
}

test "columns are left out of standard input, and the line numbers are the file's" with scenarios {
  with_tool(() => {
    input = """
      # second rig
      label  heat  flow  power

      a  0   NaN    5
      b  10  2.5    5
      # cooled here
      c  20  *****  9
      d  30  2.7    9

      """

    report = """
      Packed 4 entries into 6 bytes: 4 cells of 1 bit.
      A cell's power is 5 plus its code times 4.
      The reader was asked about every entry, and answered within 0.

      heat keeps 4 of 4 breakpoints
        0 is an end of the range
        10 is kept by 1 entry:
          line 5, heat=10: 5 would read 7, off by 2
        20 is kept by 1 entry:
          line 7, heat=20: 9 would read 7, off by 2
        30 is an end of the range

      """

    expect run_command(
      "pack - --ignore flow --ignore label --ignore flow -t 0 -o power.h",
      input: input,
    ) == CommandResult { stdout: report }
  })
}

test "a zone holds beside ignored columns, one of which starts with the value's name"
    with scenarios {
  with_tool(() => {
    report = """
      Packed 3 entries into 8 bytes: 3 cells of 1 bit.
      A cell's flow is 10.000 plus its code times 10.000.
      The reader was asked about every entry, and answered within 10%.
      In the zone speed=150:250, it answered 1 entry within 1%.

      speed keeps 3 of 3 breakpoints
        100 is an end of the range
        200 is kept by 1 entry:
          line 3, speed=200: 20.000 would read 10.000, off by 10.000, allowed 0.200
        300 is an end of the range

      """

    write_file("all.csv", "speed,flow,flow rate,power\n100,10,1,7\n200,20,n/a,8\n300,10,3,9\n")
    expect run_command(
      "pack all.csv --ignore power --ignore 'flow rate' -t 10% --zone speed=150:250,1% -o flow.h"
    ) == CommandResult { stdout: report }
  })
}

test "a mistake with --ignore writes no file" with scenarios {
  with_tool(() => {
    write_file("all.csv", "speed,flow,power\n100,10,7\n200,20,8\n")
    for (options, message) in [
      ("--ignore Power", "--ignore: no column is called Power"),
      ("--ignore flow --ignore power", "--ignore: at least one axis and the value have to remain"),
      ("--ignore flow --zone flow=10:20,0.1", "--zone flow=10:20,0.1: no axis is called flow"),
      ("--ignore flow --places flow=1", "--places: no column is called flow"),
    ] {
      expect run_command("pack all.csv {options} -t 0.5 -o t.h") == refusal(2, message)
    }

    write_file("all.csv", "speed,flow,remark\n100,10,ok\n200,20\n300,30,ok\n")
    expect run_command("pack all.csv --ignore remark -t 0.5 -o t.h")
      == refusal(2, "line 3: expected 3 cells, but found 2")
    expect read_file("t.h") is none
  })
}

// Anything that an ignored column might hold, but a separator, an open quote or a leading #.
fn stray_cell(edit rng: random.Rng, has_commas: Bool) -> List<u8> {
  pieces: List<List<u8>> = ["NaN", "*****", "R-17", "2.5", "1e9999", "\"", "a#", "größe"].map(
    piece => copy piece.bytes
  ) + [[0xff], [0], [if has_commas { ' ' } else { ',' }]]

  var cell = List<u8>()
  for _ in 0..rng.below(3) + Int(not has_commas) { cell.extend(pieces[rng.below(pieces.size)]) }
  if cell.trim().starts_with("\"") and cell.count(byte => byte == '"') % 2 == 1 { cell.push('"') }
  cell
}

// Returns `pump` with a comment, and with a column called extra0, extra1... put in at each place.
pub fn pump_with_extras(places: [u8], has_commas: Bool, seed: u32) -> List<u8> {
  var rng = random.new(seed), text = List<u8>()
  for row, line in pump.lines() {
    var cells = line.split(',').map(cell => copy cell.bytes)
    for i, place in places {
      extra = if row == 0 { concat(["extra{i}"]) } else { stray_cell(edit rng, has_commas) }
      cells.insert(Int(place) % (cells.size + 1), extra)
    }

    text.extend(cells.join(if has_commas { "," } else { " " }))
    text.extend(if row == 4 { "\n\n# warmer, now\n" } else { "\n" })
  }

  text
}

pub fn ignore_extras(places: [u8]) -> Text {
  List.filled_by(places.size, i => "--ignore extra{i}").join(" ")
}

pub type ExtraPlaces = List<u8> where 1 <= it.size <= 5

test "the header and the report are those of the table with the columns deleted" (
  places: ExtraPlaces,
  has_commas: Bool,
  is_piped: Bool,
  has_zone: Bool,
  seed: u32,
) with scenarios {
  whole = pump_with_extras(places, has_commas, seed)
  ignores = ignore_extras(places)
  options = if has_zone { "-t 5% --zone pressure=2:2,0.1 --places speed=1" } else { "-t 0.3" }
  with_tool(() => {
    expected = run_command("pack - {options} -o a.h", input: pump_with_extras([], has_commas, seed))
    header = read_file("a.h") else panic("it packs")
    write_file("a.h", old_header)
    write_file("all", whole)
    source = if is_piped { "-" } else { "all" }
    expect run_command("pack {source} {ignores} {options} -o a.h", input: whole) == expected
    expect read_file("a.h") == header
  })
}

test "a missing cell isn't made up for by a remark that splits in two" with scenarios {
  with_tool(() => {
    (table, message) = each(
      (
        "speed\tflow\thead\tremark\n1000\t10\t4\tok\n2000\t\t17\tno flow\n3000\t30\t40\tok\n",
        "line 3: expected 4 cells, but found 3",
      ),
      (
        "speed,remark,flow,head\n1000,\"ok\",10,4\n2000,\"seal 2,3\",20\n3000,ok,30,5\n",
        "line 3: a cell opens a quote that it doesn't close. Quotes don't hide a separator",
      ),
    )

    write_file("all", table)
    expect run_command("pack all --ignore head --ignore remark -t 0.5 -o t.h")
      == refusal(2, message)
    expect read_file("t.h") is none
  })
}

test "remarks between tabs may have spaces, commas and quotes" with scenarios {
  with_tool(() => {
    write_file(
      "all.txt",
      "speed\tflow\tremark\n1000\t\t10\tnew 6\" seal\t\n2000 \t30\t\"worn, noisy\"\n#2500\t99\tbad run\n\t3000\t 30\tok\n",
    )

    expect run_command("pack all.txt --ignore remark -t 0.5 -o t.h")
      == CommandResult { stdout: corner_report(3) }
  })
}

test "an entry whose ignored first cell is #N/A doesn't vanish" with scenarios {
  with_tool(() => {
    write_file("all.csv", "head,speed,flow\n# m,rpm,l/s\n4,1000,10\n#N/A,2000,50\n3,3000,30\n")
    expect run_command("pack all.csv --ignore head -t 0.5 -o t.h") == refusal(
      2,
      "line 4: this could be a comment or an entry. Delete it, or start it with something else",
    )
    expect read_file("t.h") is none
  })
}

test "a second -t, -o or --entries is refused" with scenarios {
  with_tool(() => {
    (options, name) = each(
      ("-t 0.05 --tolerance 1% -o t.h", "--tolerance"),
      ("-t 0.05 -t 1% -o t.h", "--tolerance"),
      ("--tolerance=1 -o t.h -t1", "--tolerance"),
      ("-t 1 -o t.h --out old.h", "--out"),
      ("--out t.h -t 1 -o t.h", "--out"),
      ("-t 1 -o t.h --entries 3 --entries=3", "--entries"),
    )

    outcome = run_command("pack pump.csv {options}")
    expect outcome.exit_code == 2 and outcome.stdout == ""
    expect outcome.stderr.contains("{name} was given twice")
    expect read_file("t.h") is none and read_file("old.h") == old_header
  })
}
