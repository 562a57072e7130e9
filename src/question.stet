// Questions from the terminal, such as `speed=1500 pressure=2.5`.
import ./axis { Axis }
import ./number { Number }
import ./packed { Table }
import ./problem { Problem }

// The question is outside the table's range.
pub data Refusal { message: Text }

spec fn number_on(axis: Axis, words: [Text]) -> Number? {
  Number.read(try coordinate_on(axis, words))
}

// Whether the words give a number for each axis, and nothing else.
spec fn is_well_formed(table: Table, words: [Text]) -> Bool {
  words.size == table.axes.size and every axis in table.axes { number_on(axis, words) is not none }
}

spec fn is_outside(axis: Axis, words: [Text]) -> Bool {
  number_on(axis, words) is some(number) and is_out_of_range(axis, number)
}

spec fn is_out_of_range(axis: Axis, number: Number) -> Bool {
  is_past_original_end(axis, number)
    or (is_beyond(axis, number) and rounded_as_packed(axis, number) is none)
}

// A rounded end stands for the original one, so it doesn't count as past it.
spec fn is_past_original_end(axis: Axis, number: Number) -> Bool {
  opaque
  places = axis.column.places
  axis.column.rounded_from is some(ends)
    and not ends.has(number)
    and number.numerator(places) != axis.first() * number.denominator(places)
    and number.numerator(places) != axis.last() * number.denominator(places)
}

// Whether a number is beyond either end of the axis, as exact fractions.
spec fn is_beyond(axis: Axis, number: Number) -> Bool {
  opaque
  places = axis.column.places
  number.numerator(places) < axis.first() * number.denominator(places)
    or number.numerator(places) > axis.last() * number.denominator(places)
}

// The number for this axis in the reader's units, if it's a whole number of them, or was packed as
// one.
spec fn units_on(axis: Axis, words: [Text]) -> Int? { units_of(axis, try number_on(axis, words)) }

spec fn units_of(axis: Axis, number: Number) -> Int? {
  opaque
  if rounded_as_packed(axis, number) is some(units) { return units }
  places = axis.column.places
  if number.floor(places) == number.ceiling(places) { number.floor(places) } else { none }
}

pub fn answer(table: Table, words: [Text]) -> Text fails Problem | Refusal {
  // A question is refused as out of range just when it is, by however little.
  claim (fails Refusal)
    == (is_well_formed(table, words) and any axis in table.axes { is_outside(axis, words) })

  // Every other one is answered, unless it's finer than the reader's units.
  claim succeeds
    == (is_well_formed(table, words) and every axis in table.axes {
      not is_outside(axis, words) and units_on(axis, words) is not none
    })

  // The answer is the reader's, for just the point that was asked about.
  claim if succeeds {
    any Table.lookup(asked, question) returned units {
      asked == table
        and result == table.value.text(units)
        and every i, axis in table.axes { question.get(i) == units_on(axis, words) }
    }
  }

  if words.size != table.axes.size { fail wrong_form(table) }
  written = table.axes.map(axis => coordinate_on(axis, words) else fail wrong_form(table))
  numbers = List.filled_by(written.size, i => Number.read(written[i])
    else fail Problem { message: "{table.axes[i].column.name} isn't a number: \"{written[i]}\"" })

  prove every i, axis in table.axes { number_on(axis, words) == numbers[i] }

  places = List.filled_by(numbers.size, i => place_on(table.axes[i], numbers[i]))

  // Finer units wouldn't help a question that's out of range on another axis, so this comes first.
  if places.find(:outside) is some(i) { fail refusal(table.axes[i], written[i]) }

  prove every axis in table.axes { not is_outside(axis, words) }

  // Nor would they help one that's too fine for any units on another axis.
  for i, axis in table.axes {
    if places[i] is :between_units and not could_hold(axis, numbers[i]) {
      fail too_many_digits(axis, written[i])
    }
  }

  question = List.filled_by(places.size, i => {
    :at(units) = places[i] else fail too_fine(table.axes[i], written[i])
    units
  })

  prove every i, axis in table.axes { question.get(i) == units_on(axis, words) }

  prove every i, axis in table.axes { axis.covers(question[i]) }
  units = table.lookup(question) catch _ { never }
  table.value.text(units)
}

fn coordinate_on(axis: Axis, words: [Text]) -> Str? {
  claim if result is some(text) { words.any(word => word == axis.column.name + "=" + text) }

  for word in words {
    (name, coordinate) = word.cut_last('=')
    if name == axis.column.name { return coordinate }
  }

  none
}

// Where a coordinate falls, as the reader counts its axis.
type Place = outside | between_units | at(Int)

fn place_on(axis: Axis, coordinate: Number) -> Place {
  claim (result is :outside) == is_out_of_range(axis, coordinate)
  claim if result is :between_units { units_of(axis, coordinate) is none }
  claim if result is :at(units) { units_of(axis, coordinate) == units and axis.covers(units) }

  // A coordinate is only rounded as packing did, since any more would answer another question.
  if rounded_as_packed(axis, coordinate) is some(units) { return :at(units) }
  low = coordinate.units(axis.column.places, :floor) else return :outside
  high = coordinate.units(axis.column.places, :ceiling) else return :outside
  if axis.column.rounded_from is some(ends) and not ends.has(coordinate) {
    // Firmware asks about an original end by its rounded one, which may lie outside it.
    is_rounded_end = low == high and (low == axis.first() or low == axis.last())
    return if is_rounded_end { :at(low) } else { :outside }
  }

  if low < axis.first() or high > axis.last() { return :outside }
  if low == high { :at(low) } else { :between_units }
}

// Returns the whole number of units that packing would have rounded a coordinate to. It's none if
// nothing on this axis was rounded, or the coordinate is outside the original table.
fn rounded_as_packed(axis: Axis, coordinate: Number) -> Int? {
  claim if result is some(units) {
    units == coordinate.rounded(axis.column.places)
      and axis.covers(units)
      and axis.column.rounded_from is some(ends)
      and ends.has(coordinate)
  }

  ends = try axis.column.rounded_from
  if not ends.has(coordinate) { return none }
  most = try number.most_places([ends.first, ends.last])
  units = try coordinate.units_once_rounded(axis.column.places, most)

  // The ends come from a header's comment, which may have been edited.
  if axis.first() <= units <= axis.last() { units } else { none }
}

// Whether some --places would let the reader be asked about a coordinate that's in range. On a
// rounded axis the finest always does, since the coordinate is then rounded to nine digits too.
fn could_hold(axis: Axis, coordinate: Number) -> Bool {
  if axis.column.rounded_from is not none { return true }
  digits_in_use = "{max(axis.first().abs(), axis.last().abs())}".size
  digits_in_use + coordinate.places_needed() - axis.column.places <= 9
}

fn too_many_digits(axis: Axis, text: Str) -> Problem {
  Problem {
    message: "the reader's nine digits can't hold {axis.column.name}={text}, on an axis that goes from {range_text(axis)}",
  }
}

fn too_fine(axis: Axis, text: Str) -> Problem {
  column = axis.column
  Problem {
    message: "the reader takes {column.name} in units of {column.text(1)}, so it can't be asked about {text}. For finer units, pack with --places",
  }
}

fn refusal(axis: Axis, text: Str) -> Refusal {
  Refusal {
    message: "{axis.column.name}={text} is outside the table, which goes from {range_text(axis)}",
  }
}

fn range_text(axis: Axis) -> Text {
  column = axis.column
  column.rounded_from?.text() else "{column.text(axis.first())} to {column.text(axis.last())}"
}

fn wrong_form(table: Table) -> Problem {
  Problem { message: "expected {table.axes.map(axis => "{axis.column.name}=NUMBER").join(" ")}" }
}
