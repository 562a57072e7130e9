// Chooses the unit that the reader counts each column in. `chosen` is the user's --places, if any.
import ./allowance { Rule, Tolerances }
import ./axis { Column }
import ./number { Number, Places, divides }
import ./problem { Problem }
import ./rounding
import ./sheet { Sheet }
import ./zone { Area }

// An allowance should be this many units, so that the reader's rounding uses little of it.
const enough_units = 100

// Whether these places lose nothing but digits beyond the ninth of the largest coordinate.
pub spec fn keeps_nine_digits(coordinates: [Number], places: Int) -> Bool {
  coordinates.all(coordinate => coordinate.sign() == 0) or any most: Places {
    places <= most
      and coordinates.any(coordinate => coordinate.rounded(most).abs() >= 100_000_000)
      and every coordinate in coordinates {
        coordinate.rounded(places) * pow10(most - places) == coordinate.rounded(most)
      }
  }
}

// By default an axis has the fewest places that its coordinates need, once they're cut to nine
// digits. So 0.30000000000000004 needs one.
pub fn axis_column(name: Str, coordinates: [Number], chosen: Places?) -> Column fails Problem {
  claim if succeeds {
    result.name == name and (chosen is none or result.places == chosen)
  }

  claim if succeeds {
    every coordinate in coordinates { coordinate.fits(result.places) }
  }

  claim if succeeds { keeps_nine_digits(coordinates, result.places) }
  claim if chosen is none { succeeds }

  most = number.most_places(coordinates) else return Column { name, places: chosen else 0 }
  var common = 0
  for i, coordinate in coordinates {
    invariant every j in 0..i { divides(common, coordinates[j].rounded(most)) }

    common = common.gcd((coordinate.units(most, :half_even) else never).abs())
  }

  spec divisor = common
  var fewest = most
  while common % 10 == 0 {
    invariant fewest <= most and common >= 1 and common * pow10(most - fewest) == divisor

    common /= 10
    fewest -= 1
  }

  places = chosen else min(max(fewest, 0), most)
  if places < fewest or places > most {
    fail Problem {
      message: "--places: {name} needs at least {fewest}, and can have at most {most}",
    }
  }

  proof pow10_of_sum(most - places, places - fewest)
  prove every coordinate in coordinates {
    coordinate.rounded(places) * pow10(most - places) == coordinate.rounded(most)
  } by {
    number.zeros_can_go(coordinate, most, most - places)
  }

  Column { name, places, rounded_from: rounding.original_ends(coordinates, most) }
}

// By default the answer has the places that its allowances want, as far as nine digits allow.
pub fn value_column(name: Str, sheet: Sheet, rule: Rule, chosen: Places?) -> Column fails Problem {
  proved require rule.lies_on(sheet)
  claim if succeeds {
    result.name == name and (chosen is none or result.places == chosen)
  }

  claim if succeeds {
    every value in sheet.values { value.fits(result.places) }
  }

  claim if succeeds and rule is :plain(amount) { amount.fits(result.places) }

  claim if chosen is none { succeeds }

  var most = number.most_places(sheet.values) else number.max_places
  wanted = match rule {
    :plain(amount) => {
      // The amount is stated in the answer's units, so their nine digits have to hold it too.
      most = min(most, amount.places_allowed() else most)
      places_for_amount(amount, sheet.values)
    }
    :by_entry(tolerances, areas) => places_for_entries(tolerances, areas, sheet)
  }

  places = chosen else min(wanted, most)
  if places > most {
    fail Problem { message: "--places: {name} can have at most {most}" }
  }

  Column { name, places }
}

// Returns the fewest places, from 0 up, that make a plain amount a whole number of enough units. An
// amount of 0 needs every value to be held exactly.
fn places_for_amount(amount: Number, values: [Number]) -> Places {
  if amount.sign() > 0 {
    whole = max(amount.places_needed(), 0)
    return fine_enough(whole, places => amount.units_or_beyond(places, :floor))
  }

  var places: Places = 0
  for value in values { places = max(places, value.places_needed()) }

  places
}

// Returns the fewest places, from 0 up, that make each allowance above 0 enough units, and hold
// exactly each value whose allowance is 0.
fn places_for_entries(tolerances: Tolerances, areas: [Area], sheet: Sheet) -> Places {
  proved require tolerances.has_areas(areas, sheet)

  var places: Places = 0
  for row, value in sheet.values {
    if tolerances.overall.holds_exactly(value)
        or areas.any(area => area.zone.tolerance.holds_exactly(value) and area.covers(sheet, row)) {
      places = max(places, value.places_needed())
    } else {
      places = fine_enough(places, finer => tolerances.allowance(areas, sheet, row, finer))
    }
  }

  places
}

// Returns the fewest places, from `fewest` up, at which an allowance is enough units.
inline fn fine_enough(fewest: Places, allowance_at: fn(Places) -> Int) -> Places {
  var places = fewest
  while places < number.max_places and allowance_at(places) < enough_units { places += 1 }

  places
}
