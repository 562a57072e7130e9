// Leaving out columns with --ignore.
import random
import server/scenarios { CommandResult, read_file, run_command, write_file }
import ../main { corner_report, old_header, pump, refusal, with_tool }

const labeled = """
  run,speed,pressure,flow,head,remark
  R-1,1000,1,10,4.5,
  R-1,1000,2,10,4.1,new seal
  R-2,2000,1,30,NaN,ok
  R-2,2000,2,30,17.2,
  ,3000,1,30,*****,noisy
  R-3,3000,2,30,39.9,ok

  """

test "labels, remarks and other outputs are left out" with scenarios {
  with_tool(() => {
    report = """
      Packed 6 entries into 13 bytes: 3 x 2 cells of 1 bit.
      A cell's flow is 10.000 plus its code times 20.000.
      The reader was asked about every entry, and answered within 0.500.

      speed keeps 3 of 3 breakpoints
        1000 is an end of the range
        2000 is kept by 2 entries:
          line 4, speed=2000 pressure=1: 30.000 would read 20.000, off by 10.000
          line 5, speed=2000 pressure=2: 30.000 would read 20.000, off by 10.000
        3000 is an end of the range

      pressure keeps 2 of 2 breakpoints
        1 is an end of the range
        2 is an end of the range

      """

    write_file("all.csv", labeled)
    expect run_command("pack all.csv --ignore run --ignore head --ignore remark -t 0.5 -o flow.h")
      == CommandResult { stdout: report }
    expect run_command("ask flow.h speed=1500 pressure=1") == CommandResult { stdout: "20.000\n" }
    expect run_command("ask flow.h speed=1500 pressure=1 head=4.5")
      == refusal(2, "expected speed=NUMBER pressure=NUMBER")
  })
}

test "columns are left out of standard input, and the line numbers are the file's" with scenarios {
  with_tool(() => {
    input = """
      # second rig
      label  heat  flow  power

      a  0   NaN    5
      b  10  2.5    5
      # cooled here
      c  20  *****  9
      d  30  2.7    9

      """

    report = """
      Packed 4 entries into 6 bytes: 4 cells of 1 bit.
      A cell's power is 5 plus its code times 4.
      The reader was asked about every entry, and answered within 0.

      heat keeps 4 of 4 breakpoints
        0 is an end of the range
        10 is kept by 1 entry:
          line 5, heat=10: 5 would read 7, off by 2
        20 is kept by 1 entry:
          line 7, heat=20: 9 would read 7, off by 2
        30 is an end of the range

      """

    expect run_command(
      "pack - --ignore flow --ignore label --ignore flow -t 0 -o power.h",
      input: input,
    ) == CommandResult { stdout: report }
  })
}

test "a zone holds beside ignored columns, one of which starts with the value's name"
    with scenarios {
  with_tool(() => {
    report = """
      Packed 3 entries into 8 bytes: 3 cells of 1 bit.
      A cell's flow is 10.000 plus its code times 10.000.
      The reader was asked about every entry, and answered within 10%.
      In the zone speed=150:250, it answered 1 entry within 1%.

      speed keeps 3 of 3 breakpoints
        100 is an end of the range
        200 is kept by 1 entry:
          line 3, speed=200: 20.000 would read 10.000, off by 10.000, allowed 0.200
        300 is an end of the range

      """

    write_file("all.csv", "speed,flow,flow rate,power\n100,10,1,7\n200,20,n/a,8\n300,10,3,9\n")
    expect run_command(
      "pack all.csv --ignore power --ignore 'flow rate' -t 10% --zone speed=150:250,1% -o flow.h"
    ) == CommandResult { stdout: report }
  })
}

test "remarks between tabs may have spaces, commas and quotes" with scenarios {
  with_tool(() => {
    write_file(
      "all.txt",
      "speed\tflow\tremark\n1000\t\t10\tnew 6\" seal\t\n2000 \t30\t\"worn, noisy\"\n#2500\t99\tbad run\n\t3000\t 30\tok\n",
    )

    expect run_command("pack all.txt --ignore remark -t 0.5 -o t.h")
      == CommandResult { stdout: corner_report(3) }
  })
}

test "a comment is skipped under an ignored first column, if it couldn't be an entry"
    with scenarios {
  with_tool(() => {
    table = """
      run,speed,pressure,flow
      # id,rpm,bar,l/s
      #bad,1000,1,NaN
      a,1000,1,10
      b,1000,2,"10"
      c,2000,1,30
      d,2000,2,30

      """

    report = """
      Packed 4 entries into 11 bytes: 2 x 2 cells of 1 bit.
      A cell's flow is 10 plus its code times 20.
      The reader was asked about every entry, and answered within 0.

      speed keeps 2 of 2 breakpoints
        1000 is an end of the range
        2000 is an end of the range

      pressure keeps 2 of 2 breakpoints
        1 is an end of the range
        2 is an end of the range

      """

    write_file("all.csv", table)
    expect run_command("pack all.csv --ignore run -t 0 -o flow.h")
      == CommandResult { stdout: report }
    expect run_command("ask flow.h speed=1500.5 pressure=3")
      == refusal(1, "pressure=3 is outside the table, which goes from 1 to 2")
  })
}

fn expect_refused(table: Str, options: Str, message: Str) {
  with_tool(() => {
    write_file("all.csv", table)
    expect run_command("pack all.csv {options} -t 0.5 -o t.h") == refusal(2, message)
    expect read_file("t.h") is none
  })
}

test "a mistake with --ignore writes no file" with scenarios {
  (options, message) = each(
    ("--ignore Power", "--ignore: no column is called Power"),
    ("--ignore flow --ignore power", "--ignore: at least one axis and the value have to remain"),
    ("--ignore flow --zone flow=10:20,0.1", "--zone flow=10:20,0.1: no axis is called flow"),
    ("--ignore flow --places flow=1", "--places: no column is called flow"),
  )

  expect_refused("speed,flow,power\n100,10,7\n200,20,8\n", options, message)
}

test "a missing cell is refused, even beside a remark that splits in two" with scenarios {
  (table, options, message) = each(
    (
      "speed,flow,remark\n100,10,ok\n200,20\n300,30,ok\n",
      "--ignore remark",
      "line 3: expected 3 cells, but found 2",
    ),
    (
      "speed\tflow\thead\tremark\n1000\t10\t4\tok\n2000\t\t17\tno flow\n3000\t30\t40\tok\n",
      "--ignore head --ignore remark",
      "line 3: expected 4 cells, but found 3",
    ),
    (
      "speed,remark,flow,head\n1000,\"ok\",10,4\n2000,\"seal 2,3\",20\n3000,ok,30,5\n",
      "--ignore head --ignore remark",
      "line 3: a cell opens a quote that it doesn't close. Quotes don't hide a separator",
    ),
  )

  expect_refused(table, options, message)
}

test "a line with an open quote and a bad number is refused for the number" with scenarios {
  expect_refused(
    "remark,speed,flow\nok,1000,10\n\"worn,2000,NaN\n",
    "--ignore remark",
    "line 3: flow isn't a number: \"NaN\"",
  )
}

test "an entry whose ignored first cell is #N/A doesn't vanish" with scenarios {
  expect_refused(
    "head,speed,flow\n# m,rpm,l/s\n4,1000,10\n#N/A,2000,50\n3,3000,30\n",
    "--ignore head",
    "line 4: this could be a comment or an entry. Delete it, or start it with something else",
  )
}

// Anything that an ignored column might hold, but a separator, an open quote or a leading #.
fn stray_cell(edit rng: random.Rng, has_commas: Bool) -> List<u8> {
  pieces: List<List<u8>> = ["NaN", "*****", "R-17", "2.5", "1e9999", "\"", "a#", "größe"].map(
    piece => copy piece.bytes
  ) + [[0xff], [0], [if has_commas { ' ' } else { ',' }]]

  var cell = List<u8>()
  for _ in 0..rng.below(3) + Int(not has_commas) { cell.extend(pieces[rng.below(pieces.size)]) }
  if cell.trim().starts_with("\"") and cell.count(byte => byte == '"') % 2 == 1 { cell.push('"') }
  cell
}

// Returns `pump` with a comment, and with a column called extra0, extra1... put in at each place.
pub fn pump_with_extras(places: [u8], has_commas: Bool, seed: u32) -> List<u8> {
  var rng = random.new(seed), text = List<u8>()
  for row, line in pump.lines() {
    var cells = line.split(',').map(cell => copy cell.bytes)
    for i, place in places {
      extra = if row == 0 { concat(["extra{i}"]) } else { stray_cell(edit rng, has_commas) }
      cells.insert(Int(place) % (cells.size + 1), extra)
    }

    text.extend(cells.join(if has_commas { "," } else { " " }))
    text.extend(if row == 4 { "\n\n# warmer, now\n" } else { "\n" })
  }

  text
}

pub fn ignore_extras(places: [u8]) -> Text {
  List.filled_by(places.size, i => "--ignore extra{i}").join(" ")
}

pub type ExtraPlaces = List<u8> where 1 <= it.size <= 5

test "the header and the report are those of the table with the columns deleted" (
  places: ExtraPlaces,
  has_commas: Bool,
  is_piped: Bool,
  has_zone: Bool,
  seed: u32,
) with scenarios {
  whole = pump_with_extras(places, has_commas, seed)
  ignores = ignore_extras(places)
  options = if has_zone { "-t 5% --zone pressure=2:2,0.1 --places speed=1" } else { "-t 0.3" }
  with_tool(() => {
    expected = run_command("pack - {options} -o a.h", input: pump_with_extras([], has_commas, seed))
    header = read_file("a.h") else panic("it packs")
    write_file("a.h", old_header)
    write_file("all", whole)
    source = if is_piped { "-" } else { "all" }
    expect run_command("pack {source} {ignores} {options} -o a.h", input: whole) == expected
    expect read_file("a.h") == header
  })
}
