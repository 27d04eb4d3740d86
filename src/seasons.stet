// Estimates each fixed-date year from the running totals at its ends.
import json { Json }
import time { Date }
import ./calendar { Calendar, FieldDate, Year }
import ./ledger { Years }
import ./sharing
import ./water { Change }

pub data EstimatedYear {
  year: Year,
  first_day: Date,
  last_day: Date,
  estimate_mm: Int?,
  cumulative_mm: Int,
  missing_days: Int,
}

pub EstimatedYear is Json { writes_null = true }

// The fixed years from the first that has a covered day to the last.
fn covered_years(calendar: Calendar, changes: [Change]) -> Years {
  var years = Years {}
  if changes.first() is some(first) and changes.last() is some(last) {
    first_day = first.from.plus_days(1) else panic("a later reading follows it")
    years.first = min(years.first, calendar.year_of(:fixed, first_day))
    years.last = max(years.last, calendar.year_of(:fixed, last.to))
  }

  years
}

fn total_by(changes: [Change], day: Date) -> Int {
  changes.sum(change => sharing.given(change, day))
}

pub fn estimate(calendar: Calendar, changes: [Change]) -> List<EstimatedYear> {
  years = covered_years(calendar, changes)
  var rows = List<EstimatedYear>(), opening_mm = 0
  for i in 0..years.size() {
    year = years.first + i
    (eve, last_day) = (calendar.last_day(:fixed, year - 1), calendar.last_day(:fixed, year))
    cumulative_mm = total_by(changes, last_day)
    is_covered = not sharing.covering(changes, eve, last_day).is_empty()
    rows.push(EstimatedYear {
      year,
      first_day: calendar.first_day(:fixed, year),
      last_day,
      estimate_mm: if is_covered { cumulative_mm - opening_mm } else { none },
      cumulative_mm,
      missing_days: sharing.missing_days(changes, eve, last_day),
    })

    opening_mm = cumulative_mm
  }

  rows
}
