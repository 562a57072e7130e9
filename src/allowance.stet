// What each entry is allowed, once -t and the zones that cover it are taken together.
import ./number { Number, Places }
import ./problem { Problem }
import ./sheet { Sheet }
import ./tolerance { Tolerance }
import ./zone { Area, Zone }

pub data Tolerances { overall: Tolerance, zones: List<Zone> }

pub fn Tolerances.read(overall: Str, zones: [Text]) -> Tolerances fails Problem {
  claim if succeeds {
    Tolerance.read(overall) == result.overall and result.zones.size == zones.size
  }

  claim if succeeds {
    every i, text in zones { Zone.read(text) == result.zones[i] }
  }

  Tolerances {
    overall: Tolerance.read(overall)
      else fail Problem { message: "--tolerance: {tolerance.complaint(overall)}" },
    zones: zones.map(text => Zone.read(text)),
  }
}

// Returns the amount if there's no percentage and no zone.
fn Tolerances.plain_amount(self) -> Number? {
  if @zones.is_empty() { @overall.plain_amount() } else { none }
}

// Whether the allowance is the smallest that -t and the row's zones give.
pub spec fn Tolerances.gives(self, allowance: u32, sheet: Sheet, row: Int, places: Places) -> Bool {
  opaque

  require 0 <= row < sheet.values.size

  value = sheet.values[row]
  allowance <= @overall.allowance(value, places)
    and every zone in @zones {
      if zone.covers(sheet, row) { allowance <= zone.tolerance.allowance(value, places) }
    }
    and (allowance == @overall.allowance(value, places) or any zone in @zones {
      zone.covers(sheet, row) and allowance == zone.tolerance.allowance(value, places)
    })
}

pub spec fn Tolerances.has_areas(self, areas: [Area], sheet: Sheet) -> Bool {
  areas.size == @zones.size
    and every i, area in areas { area.zone == @zones[i] and area.lies_on(sheet) }
}

pub fn Tolerances.allowance(self, areas: [Area], sheet: Sheet, row: Size, places: Places) -> u32 {
  proved require @has_areas(areas, sheet), row < sheet.values.size
  claim @gives(result, sheet, row, places)

  value = sheet.values[row]
  var smallest = @overall.allowance(value, places)
  for area in areas {
    if area.covers(sheet, row) {
      smallest = min(smallest, area.zone.tolerance.allowance(value, places))
    }
  }

  smallest
}

// How the entries of one sheet get their allowances.
pub type Rule = plain(Number) | by_entry(tolerances: Tolerances, areas: List<Area>)

pub spec fn Rule.lies_on(self, sheet: Sheet) -> Bool {
  match self {
    :plain(amount) => amount.sign() >= 0
    :by_entry(tolerances, areas) => tolerances.has_areas(areas, sheet)
  }
}

pub spec fn Rule.follows(self, tolerances: Tolerances) -> Bool {
  match self {
    :plain(amount) => tolerances.plain_amount() == amount
    :by_entry(typed, _) => tolerances.plain_amount() is none and typed == tolerances
  }
}

// Fails for a zone that doesn't suit the sheet.
pub fn Tolerances.rule_for(self, sheet: Sheet) -> Rule fails Problem {
  claim if succeeds { result.follows(self) and result.lies_on(sheet) }

  if @plain_amount() is some(amount) { return :plain(amount) }
  :by_entry(self, @zones.map(zone => Area(zone, sheet)))
}

// How many units an answer may be off by. Thinning reads this at each entry many times over, so a
// plain amount, which has no percentage and no zone, is stored once.
pub type Allowances =
  | same(Amount)
  | each(own: List<u32>, overall: Tolerance, zones: List<CountedZone>)

// A plain amount in the answer's units, which hold it to nine digits.
pub type Amount = u32 where it <= number.max_units

// A zone, and how many entries it covers.
pub data CountedZone { zone: Zone, entries: Size }

// Whether the allowances record these tolerances, for the header and the report to quote.
pub spec fn Tolerances.are_stated_in(self, allowances: Allowances, places: Places) -> Bool {
  match allowances {
    :same(units) => @plain_amount() is some(amount) and units == amount.floor(places)
    :each(_, overall, zones) => @plain_amount() is none
      and overall == @overall
      and zones.size == @zones.size
      and every i, counted in zones { counted.zone == @zones[i] }
  }
}

// Returns the allowances of these rows.
pub fn Rule.allowances(self, sheet: Sheet, rows: [u32], places: Places) -> Allowances {
  proved require @lies_on(sheet), every row in rows { row < sheet.values.size }
  proved require if self is :plain(amount) { amount.fits(places) }
  claim if result is :each(own, _, _) { own.size == rows.size }
  claim every tolerances: Tolerances {
    if @follows(tolerances) {
      tolerances.are_stated_in(result, places) and match result {
        :same(allowance) => every row in 0..sheet.values.size {
          tolerances.gives(allowance, sheet, row, places)
        }
        :each(own, _, _) => every entry, row in rows {
          tolerances.gives(own[entry], sheet, row, places)
        }
      }
    }
  }

  match self {
    :plain(amount) => {
      prove every value in sheet.values {
        value.margin(number.zero, amount, places).floor() == amount.floor(places)
      } by {
        number.margin_of_an_amount(value, amount, places)
      }

      :same(u32(amount.units(places, :floor) else never))
    }
    :by_entry(tolerances, areas) => :each(
      rows.map(row => tolerances.allowance(areas, sheet, row, places)),
      tolerances.overall,
      areas.map(area => CountedZone { zone: area.zone, entries: area.entry_count(sheet) }),
    )
  }
}
