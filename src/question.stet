// Questions from the terminal, such as `speed=1500 pressure=2.5`.
import ./axis { Axis }
import ./number { Number }
import ./packed { Table }
import ./sheet { Problem }

// The question is outside the table's range.
pub data Refusal { message: Text }

pub fn answer(table: Table, words: [Text]) -> Text fails Problem | Refusal {
  if words.size != table.axes.size { fail wrong_form(table) }
  written = table.axes.map(axis => coordinate_on(axis, words) else fail wrong_form(table))
  question = List.filled_by(written.size, i => whole_units(table.axes[i], written[i]))
  units = table.lookup(question) catch e { fail refusal(table.axes[e.axis], written[e.axis]) }
  table.value.text(units)
}

fn coordinate_on(axis: Axis, words: [Text]) -> Str? {
  for word in words {
    (name, coordinate) = word.cut_last('=')
    if name == axis.column.name { return coordinate }
  }

  none
}

// A coordinate is never rounded, since that could bring it into the range, or answer another
// question.
fn whole_units(axis: Axis, text: Str) -> Int fails Problem | Refusal {
  column = axis.column
  coordinate = Number.read(text)
    else fail Problem { message: "{column.name} isn't a number: \"{text}\"" }
  low = coordinate.units(column.places, :floor) else fail refusal(axis, text)
  high = coordinate.units(column.places, :ceiling) else fail refusal(axis, text)
  if low == high { return low }
  if low < axis.first() or high > axis.last() { fail refusal(axis, text) }
  fail Problem {
    message: "the reader takes {column.name} in units of {column.text(1)}, so it can't be asked about {text}. For finer units, pack with --places",
  }
}

fn refusal(axis: Axis, text: Str) -> Refusal {
  column = axis.column
  Refusal {
    message: "{column.name}={text} is outside the table, which goes from {column.text(axis.first())} to {column.text(axis.last())}",
  }
}

fn wrong_form(table: Table) -> Problem {
  Problem { message: "expected {table.axes.map(axis => "{axis.column.name}=NUMBER").join(" ")}" }
}
