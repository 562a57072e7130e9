// A part of the table with a tolerance of its own, such as speed=1400:1600,pressure=2:4,0.2%.
import ./number { Number, most_places }
import ./problem { Problem }
import ./rounding
import ./sheet { Sheet, slot }
import ./tolerance { Tolerance }

pub data Range { name: Text, low: Number, high: Number }

// `place` is the ranges as the user typed them.
pub data Zone { place: Text, ranges: List<Range>, tolerance: Tolerance }

pub fn Zone.text(self) -> Text { "{@place},{@tolerance.text}" }

pub fn Zone.read(text: Str) -> Zone fails Problem {
  (place, some(last)) = text.cut_last(',') else fail wrong_form(text)
  if last.has('=') { fail wrong_form(text) }
  own = Tolerance.read(last)
    else fail Problem { message: "--zone {text}: {tolerance.complaint(last)}" }

  var ranges = List<Range>(), pending = ""
  for piece in place.split(',') {
    // An axis's name may have commas of its own.
    pending.add(piece)
    if not piece.has('=') {
      pending.add(",")
      continue
    }

    range = read_range(pending) else fail wrong_form(text)
    if ranges.any(earlier => earlier.name == range.name) {
      fail Problem { message: "--zone {text}: {range.name} comes twice" }
    }

    if range.low.sort_key() > range.high.sort_key() {
      fail Problem { message: "--zone {text}: the range of {range.name} is backward" }
    }

    ranges.push(range)
    pending.clear()
  }

  if not pending.is_empty() { fail wrong_form(text) }
  Zone { place, ranges, tolerance: own }
}

fn read_range(text: Str) -> Range? {
  (name, some(ends)) = text.cut_last('=') else return none
  (low, some(high)) = ends.cut(':') else return none
  Range { name, low: try Number.read(low), high: try Number.read(high) }
}

fn wrong_form(text: Str) -> Problem {
  Problem {
    message: "--zone: expected NAME=LOW:HIGH for one or more axes and then a tolerance, separated by commas, but found {text}",
  }
}

// Whether a row's coordinates are within all of the zone's ranges.
pub spec fn Zone.covers(self, sheet: Sheet, row: Int) -> Bool {
  require 0 <= row < sheet.values.size

  every range in @ranges {
    sheet.names.find(range.name) is some(i)
      and i < sheet.coordinates.size
      and range.has(sheet.coordinates[i], sheet.number(row, i))
  }
}

// Whether the range has one of an axis's coordinates. If those have more than nine digits, its ends
// are rounded as they are.
spec fn Range.has(self, coordinates: [Number], coordinate: Number) -> Bool {
  // Rounding never takes a coordinate out of a range that it's in as written.
  spec unit = most_places(coordinates) else 0
  claim if coordinates.has(coordinate)
      and @low.is_at_most(coordinate, unit)
      and coordinate.is_at_most(@high, unit) {
    result
  } by {
    number.rounding_keeps_order(@low, coordinate, unit)
    number.rounding_keeps_order(coordinate, @high, unit)
  }

  places = most_places(coordinates) else 0
  if coordinates.any(each_one => each_one.floor(places) != each_one.ceiling(places)) {
    @low.rounded(places) <= coordinate.rounded(places) <= @high.rounded(places)
  } else {
    @low.ceiling(places) <= coordinate.rounded(places) <= @high.floor(places)
  }
}

// Returns whether the range has each of an axis's coordinates.
fn Range.marks(self, coordinates: [Number]) -> List<Bool> {
  claim result.size == coordinates.size
  claim every k, coordinate in coordinates { result[k] == @has(coordinates, coordinate) }

  places = most_places(coordinates) else 0
  is_rounded = rounding.is_rounded(coordinates, places)
  low = @low.units_or_beyond(places, if is_rounded { :half_even } else { :ceiling })
  high = @high.units_or_beyond(places, if is_rounded { :half_even } else { :floor })
  coordinates.map(each_one => low <= (each_one.units(places, :half_even) else never) <= high)
}

// A range on one of a sheet's axes, with a mark for each of the sheet's coordinates there.
data Side { axis: Size, marks: List<Bool> }

// A zone that has been laid over a sheet.
pub type Area { pub readonly zone: Zone, sides: List<Side> }

pub spec fn Area.lies_on(self, sheet: Sheet) -> Bool {
  @sides.size == @zone.ranges.size and every j, side in @sides {
    sheet.names.find(@zone.ranges[j].name) == side.axis
      and side.axis < sheet.coordinates.size
      and side.marks.size == sheet.coordinates[side.axis].size
      and every k, coordinate in sheet.coordinates[side.axis] {
        side.marks[k] == @zone.ranges[j].has(sheet.coordinates[side.axis], coordinate)
      }
  }
}

pub fn Area.new(zone: Zone, sheet: Sheet) -> Area fails Problem {
  claim if succeeds { result.zone == zone and result.lies_on(sheet) }

  sides = zone.ranges.map(range => {
    if sheet.names.find(range.name) is some(axis) and axis < sheet.coordinates.size {
      Side { axis, marks: range.marks(sheet.coordinates[axis]) }
    } else {
      fail Problem { message: "--zone {zone.text()}: no axis is called {range.name}" }
    }
  })

  if sides.find_where(side => not side.marks.has(true)) is some(j) {
    fail Problem {
      message: "--zone {zone.text()}: no entry is within its range of {zone.ranges[j].name}",
    }
  }

  Area { zone, sides }
}

pub fn Area.covers(self, sheet: Sheet, row: Size) -> Bool {
  proved require @lies_on(sheet), row < sheet.values.size
  claim result == @zone.covers(sheet, row)

  prove every side in @sides {
    sheet.indexes[row * sheet.coordinates.size + side.axis]
      == sheet.indexes[slot(row, side.axis, sheet.coordinates.size)]
  }

  @sides.all(side => side.marks[sheet.indexes[row * sheet.coordinates.size + side.axis]])
}

pub fn Area.entry_count(self, sheet: Sheet) -> Size {
  proved require @lies_on(sheet)
  claim result == range_list(0, sheet.values.size).count(row => @zone.covers(sheet, row))

  var count = 0
  for row in 0..sheet.values.size {
    if @covers(sheet, row) { count += 1 }
  }

  count
}
