// What `pack` may replace at --out: nothing but an empty file, or one that starts as a header does.
import file_details
import server/scenarios {
  CommandResult, check_all_or_nothing, check_concurrent, read_file, read_file_bytes, run_command,
  start_command, write_file,
}
import ../main { corner_report, old_header, packed_earlier, pump, refusal, signature, with_tool }
import ./ignore { ExtraPlaces, ignore_extras, pump_with_extras }

const not_a_header = "--out is neither empty nor a header that thin wrote, and would be lost"

test "an empty file, an edited header or an earlier version's is replaced" with scenarios {
  with_tool(() => {
    write_file("t.csv", "speed,flow\n#1500,99\n1000,10\n2000,30\n3000,30\n")
    write_file("t.h", each("", "{signature} Edited since.\r\n1,2\r\n", packed_earlier.utf8_lossy()))

    expect run_command("pack t.csv -t 0.5 -o t.h") == CommandResult { stdout: corner_report(4) }
    expect (read_file("t.h") else "").contains("int t_lookup(")
  })
}

type SignatureBytes = Int where 0 <= it <= 50

test "a file is replaced just if it's empty or starts as a header does" (
  before: List<u8>,
  kept: SignatureBytes,
  after: List<u8>,
) with scenarios {
  stored = each(
    concat([signature[..kept]]),
    concat([signature[..kept], after]),
    concat([signature, after]),
    concat([before, signature, after]),
  )

  with_tool(() => {
    if stored.is_empty() or stored.starts_with(signature) {
      write_file("mine", stored)
      expect run_command("pack pump.csv -t 1 -o mine").exit_code == 0
      expect (read_file("mine") else "").contains("int mine_lookup(")
    } else {
      expect_kept(stored, "pump.csv -t 1", "")
    }
  })
}

// Expects a file with these contents to be kept, when `source` is packed into it.
fn expect_kept(stored: [u8], source: Str, input: [u8]) {
  write_file("mine", stored)
  outcome = run_command("pack {source} -o mine", input: input)
  expect read_file_bytes("mine") == stored
  expect outcome == refusal(2, not_a_header)
}

test "any other file is kept, whatever is packed" with scenarios {
  stored = each(
    pump,
    "run,speed,flow,remark\nR-1,100,10,\n",
    "speed,head,flow\r\n \"100\" ,*****, 10\r\n",
    "# second rig\nlabel heat flow power\n\n# cold\na,b 0 NaN 5\n",
    "speed,efficiency\n0,NaN\n1000,61\n2000,74\n",
    "speed,efficiency\nrpm,%\n1000,61\n2000,74\n",
    "x,v\n",
    "1 2\n3 4\n",
    "run,x,v\nR-1,1,NaN\n",
    "x v\n1 2 3\n",
    "#include \"pump.h\"\n\nint main(void) \{ return 0; }\n",
    "\n",
    "\u{feff}{signature}",
  )

  with_tool(() => {
    expect_kept(stored, "pump.csv -t 1", "")
    expect_kept(stored, "- -t 1", pump)
    expect_kept(stored, "- -t 0.5", "speed,efficiency\n1000,61\n2000,74\n")
  })
}

test "the input is kept, whether it's named or comes through a pipe" (
  values: List<i16>,
  comments: List<Bool>,
  has_commas: Bool,
  has_bad_line: Bool,
  is_from_windows: Bool,
) with scenarios {
  lines = comments.map(is_comment => "# Pump 7".repeat(Int(is_comment)))
    + ["x v", "-1 0.5"].map(line => "{line}")
    + List.filled_by(values.size, x => "{x} {values[x]}")
  clean = lines.join("\n").replace(" ", if has_commas { "," } else { " " })
  var stored = if has_bad_line { "{clean}\nnan" } else { copy clean }
  if is_from_windows { stored = "\u{feff}{stored.replace("\n", "\r\n")}" }
  with_tool(() => {
    write_file("mine", stored)
    outcome = run_command("pack {each("-", "mine", "pump.csv")} -t 1 -o ./mine", input: clean)
    expect read_file("mine") == stored and outcome.exit_code == 2
  })
}

test "a named input is kept even if it starts as a header does" with scenarios {
  with_tool(() => {
    write_file("t.h", "{signature}\n")
    expect run_command("pack t.h -t 0.5 -o ./t.h")
      == refusal(2, "--out is the input, which would be lost")
    expect read_file("t.h") == "{signature}\n"
  })
}

test "--ignore makes no difference to what's kept" (
  places: ExtraPlaces,
  has_commas: Bool,
  seed: u32,
) with scenarios {
  whole = pump_with_extras(places, has_commas, seed)
  with_tool(() => {
    for source in ["- {ignore_extras(places)}", "pump.csv", "pump.csv --ignore pressure"] {
      expect_kept(whole, "{source} -t 1", whole)
    }
  })
}

test "a file of mine is refused before any input has come" with scenarios {
  with_tool(() => {
    thin = start_command("pack - -t 0.5 -o pump.csv")
    expect thin.wait_for_exit(1s) == 2 and thin.stderr().contains(not_a_header)
  })
}

test "a file that's written while the input arrives is kept" with scenarios {
  with_tool(() => {
    if each(true, false) { write_file("all.csv", "") }
    thin = start_command("pack - -t 0.5 -o all.csv")
    expect thin.wait_for_exit(1s) is none

    // As `tee all.csv` does.
    thin.type_text(pump)
    write_file("all.csv", pump)
    thin.close_input()

    expect thin.wait_for_exit(1s) == 2
    expect thin.stdout() == "" and thin.stderr().contains(not_a_header)
    expect read_file("all.csv") == pump
  })
}

test "a file that can't be read is kept, though its folder can be written" with scenarios {
  with_tool(() => {
    file_details.chmod("pump.csv", each(0o000, 0o200))
    outcome = run_command("pack - -t 1 -o pump.csv", input: pump)
    file_details.chmod("pump.csv", 0o600)
    expect read_file("pump.csv") == pump
    expect outcome == refusal(3, "\"pump.csv\": access is denied")
    expect run_command("pack - -t 1 -o new.h", input: pump).exit_code == 0
  })
}

test "so is one that can no longer be read once the input has come" with scenarios {
  with_tool(() => {
    thin = start_command("pack - -t 0.5 -o old.h")
    expect thin.wait_for_exit(1s) is none
    file_details.chmod("old.h", 0o200)
    thin.type_text(pump)
    thin.close_input()

    expect thin.wait_for_exit(1s) == 3 and thin.stdout() == ""
    file_details.chmod("old.h", 0o600)
    expect read_file("old.h") == old_header
  })
}

test "whatever fails, the header is the old one or the new one" with scenarios {
  with_tool(() => check_all_or_nothing("pack pump.csv -t 0.3 -o old.h"))
}

table Concurrent | arguments: Str {
  fine           | "pack pump.csv -t 0.1 -o old.h"
  coarse         | "pack pump.csv -t 5 -o old.h"
  ask            | "ask old.h speed=200 pressure=1.5"
}

test "two commands at once act as if one ran after the other" (
  first: Concurrent,
  second: Concurrent,
) with scenarios {
  with_tool(() => check_concurrent(first.arguments, second.arguments))
}
