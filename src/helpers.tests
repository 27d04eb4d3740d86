// The dates, measurements and changes that tests of every kind share.
import time { Date }
import ./calendar { Calendar, FieldDate, YearEnd }
import ./water { Change, Density, Depth, Height, Measurement }

pub fn day(text: Str) -> FieldDate { Date.read(text) else panic("that's a date") }

pub fn days_after(start: Str, count: Int) -> FieldDate {
  day(start).plus_days(count) else panic("that's a date")
}

// A surface with no snow on it. With no height, it's a pit alone.
pub fn bare(height: Height?) -> Measurement {
  Measurement { stake_height_mm: height, snow_depth_mm: 0, snow_density_kg_m3: none }
}

// With no height, it's a pit alone.
pub fn snow(depth: Depth, density: Density, height: Height? = none) -> Measurement {
  Measurement { stake_height_mm: height, snow_depth_mm: depth, snow_density_kg_m3: density }
}

// Years that end on 30 September, with an early visit in 2020 and a late one in 2021.
pub fn alpine() -> Calendar {
  var made = Calendar(YearEnd { month: 9, day: 30 })
  expect made.set_visit(2020, day("2020-09-15")) and made.set_visit(2021, day("2021-10-08"))
  made
}

// The changes of a stake that was set on `start`, each with the date of its later reading.
pub fn changes_from(start: Str, steps: [(Text, Int)]) -> List<Change> {
  var changes = List<Change>()
  for (date, mm) in steps {
    changes.push(Change { from: changes.last()?.to else day(start), to: day(date), mm })
  }

  changes
}
