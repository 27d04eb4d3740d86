// Estimates each fixed-date year, and its winter and summer, from the running totals at their ends.
import json { Json }
import time { Date }
import ./calendar { Calendar, Year, YearEnd }
import ./ledger { Years }
import ./sharing
import ./water { Change }

pub data EstimatedYear {
  year: Year,
  first_day: Date,
  winter_last_day: Date?,
  last_day: Date,
  winter_mm: Int?,
  summer_mm: Int?,
  estimate_mm: Int?,
  cumulative_mm: Int,
  missing_days: Int,
}

pub EstimatedYear is Json { writes_null = true }

// The fixed years from the first that has a covered day to the last.
fn covered_years(calendar: Calendar, changes: [Change]) -> Years {
  var years = Years {}
  if changes.first() is some(first) and changes.last() is some(last) {
    first_day = first.from.plus_days(1) else panic("a later reading follows it")
    years.first = min(years.first, calendar.year_of(:fixed, first_day))
    years.last = max(years.last, calendar.year_of(:fixed, last.to))
  }

  years
}

fn total_by(changes: [Change], day: Date) -> Int {
  changes.sum(change => sharing.given(change, day))
}

const max_days_to_spring_reading = 45

// Whether a change runs through the winter's end with neither of its readings near it.
fn lacks_spring_reading(changes: [Change], day: Date) -> Bool {
  sharing.under_way(changes, day) is some(change)
    and time.days_between(change.from, day) > max_days_to_spring_reading
    and time.days_between(day, change.to) > max_days_to_spring_reading
}

// The running total at the end of a day.
data Total { day: Date, mm: Int }

// The amount for the days between two running totals, or none if no change covers any of them.
fn amount(changes: [Change], opening: Total, closing: Total) -> Int? {
  is_covered = not sharing.covering(changes, opening.day, closing.day).is_empty()
  if is_covered { closing.mm - opening.mm } else { none }
}

fn estimate_year(
  calendar: Calendar,
  winter_end: YearEnd?,
  changes: [Change],
  year: Year,
  opening_mm: Int,
) -> EstimatedYear {
  opening = Total { day: calendar.last_day(:fixed, year - 1), mm: opening_mm }
  last_day = calendar.last_day(:fixed, year)
  closing = Total { day: last_day, mm: total_by(changes, last_day) }
  winter_last_day = winter_end.map(end => calendar.day_in(year, end))
  var winter_mm: Int? = none, summer_mm: Int? = none
  if winter_last_day is some(day) and not lacks_spring_reading(changes, day) {
    spring = Total { day, mm: total_by(changes, day) }
    winter_mm = amount(changes, opening, spring)
    summer_mm = amount(changes, spring, closing)
  }

  EstimatedYear {
    year,
    first_day: calendar.first_day(:fixed, year),
    winter_last_day,
    last_day,
    winter_mm,
    summer_mm,
    estimate_mm: amount(changes, opening, closing),
    cumulative_mm: closing.mm,
    missing_days: sharing.missing_days(changes, opening.day, last_day),
  }
}

pub fn estimate(
  calendar: Calendar,
  winter_end: YearEnd?,
  changes: [Change],
) -> List<EstimatedYear> {
  years = covered_years(calendar, changes)
  var rows = List<EstimatedYear>()
  for i in 0..years.size() {
    opening_mm = rows.last()?.cumulative_mm else 0
    rows.push(estimate_year(calendar, winter_end, changes, years.first + i, opening_mm))
  }

  rows
}
