// What `ask` answers and refuses, from a header that's new or was packed earlier.
import server/scenarios { CommandResult, read_file, run_command, write_file }
import ../main { packed_earlier, refusal, with_tool }

test "a packed table answers inside its range, and refuses outside it" with scenarios {
  with_tool(() => {
    expect run_command("pack pump.csv -t 0.3 -o a.h --places pressure=2").exit_code == 0
    expect run_command("ask a.h speed=100 pressure=1.75") == CommandResult { stdout: "8.557\n" }
    expect run_command("ask a.h speed=401 pressure=1")
      == refusal(1, "speed=401 is outside the table, which goes from 100 to 400")
    expect run_command("ask a.h speed=100") == refusal(2, "expected speed=NUMBER pressure=NUMBER")
    expect run_command("ask old.h speed=100")
      == refusal(2, "that isn't a header that thin wrote, or it has been edited")
  })
}

test "a header still answers once its line endings have been changed" with scenarios {
  with_tool(() => {
    expect run_command("pack pump.csv -t 0 -o a.h").exit_code == 0
    write_file("b.h", (read_file("a.h") else "").replace("\n", "\r\n"))
    expect run_command("ask b.h speed=400 pressure=2") == CommandResult { stdout: "28.5\n" }
  })
}

test "a header that's already packed gives the values that it did" with scenarios {
  with_tool(() => {
    write_file("pump-1.5kW.h", packed_earlier)
    for (x, value) in [
      ("0.33333333", "0.0000"),
      ("0.33333333333333", "0.0000"),
      ("0.5", "0.1875"),
      ("1.66666666666667", "1.0000"),
      ("1.66666667", "1.0000"),
    ] {
      expect run_command("ask pump-1.5kW.h x={x}") == CommandResult { stdout: "{value}\n" }
    }
  })
}

test "a header that doesn't record its original ends goes by the rounded ones" with scenarios {
  with_tool(() => {
    note = ", rounded from the table's 0.33333333333333 to 1.66666666666667"
    write_file("a.h", packed_earlier.utf8_lossy().replace(note, ""))
    expect run_command("ask a.h x=1.66666667") == CommandResult { stdout: "1.0000\n" }
    expect run_command("ask a.h x=1.666666668").exit_code == 2
    expect run_command("ask a.h x=2")
      == refusal(1, "x=2 is outside the table, which goes from 0.33333333 to 1.66666667")
  })
}
