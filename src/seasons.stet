// Estimates each fixed-date year, and its winter and summer, from the running totals at their ends.
import json { Json }
import time { Date }
import ./calendar { Calendar, Year, YearEnd }
import ./ledger { Years }
import ./sharing
import ./water { Change }
import ./weighting { Network }

pub data EstimatedYear {
  year: Year,
  first_day: Date,
  winter_last_day: Date?,
  last_day: Date,
  winter_mm: Int?,
  summer_mm: Int?,
  estimate_mm: Int?,
  cumulative_mm: Int,
  missing_days: Int,
}

pub EstimatedYear is Json { writes_null = true }

// What an estimate is of.
pub type Site = stake(List<Change>) | glacier(Network)

// The changes that count, stake by stake.
fn Site.counted(self) -> List<[Change]> {
  match self {
    :stake(changes) => [changes[..]]
    :glacier(network) => network.counted.map(changes => changes[..])
  }
}

// The running total at the end of a day.
data Total { day: Date, mm: Int }

fn Site.total_by(self, day: Date) -> Total {
  mm = match self {
    :stake(changes) => changes.sum(change => sharing.given(change, day))
    :glacier(network) => network.total_by(day)
  }

  Total { day, mm }
}

// The amount for the days between two running totals, or none if no change covers any of them.
fn Site.amount(self, opening: Total, closing: Total) -> Int? {
  is_covered =
    @counted().any(changes => not sharing.covering(changes, opening.day, closing.day).is_empty())
  if is_covered { closing.mm - opening.mm } else { none }
}

const max_days_to_spring_reading = 45

// Whether a change runs through the winter's end with neither of its readings near it.
fn Site.lacks_spring_reading(self, day: Date) -> Bool {
  @counted().any(changes => {
    sharing.under_way(changes, day) is some(change)
      and time.days_between(change.from, day) > max_days_to_spring_reading
      and time.days_between(day, change.to) > max_days_to_spring_reading
  })
}

// The fixed years from the first that has a covered day to the last.
fn Site.covered_years(self, calendar: Calendar) -> Years {
  var years = Years {}
  for changes in @counted() {
    if changes.first() is some(first) and changes.last() is some(last) {
      first_day = first.from.plus_days(1) else panic("a later reading follows it")
      years.first = min(years.first, calendar.year_of(:fixed, first_day))
      years.last = max(years.last, calendar.year_of(:fixed, last.to))
    }
  }

  years
}

fn estimate_year(
  calendar: Calendar,
  winter_end: YearEnd?,
  site: Site,
  year: Year,
  opening_mm: Int,
) -> EstimatedYear {
  opening = Total { day: calendar.last_day(:fixed, year - 1), mm: opening_mm }
  closing = site.total_by(calendar.last_day(:fixed, year))
  winter_last_day = winter_end.map(end => calendar.day_in(year, end))
  var winter_mm: Int? = none, summer_mm: Int? = none
  if winter_last_day is some(day) and not site.lacks_spring_reading(day) {
    spring = site.total_by(day)
    winter_mm = site.amount(opening, spring)
    summer_mm = site.amount(spring, closing)
  }

  EstimatedYear {
    year,
    first_day: calendar.first_day(:fixed, year),
    winter_last_day,
    last_day: closing.day,
    winter_mm,
    summer_mm,
    estimate_mm: site.amount(opening, closing),
    cumulative_mm: closing.mm,
    missing_days: match site {
      :stake(changes) => sharing.missing_days(changes, opening.day, closing.day)
      :glacier(network) => network.missing_days(year)
    },
  }
}

pub fn estimate(calendar: Calendar, winter_end: YearEnd?, site: Site) -> List<EstimatedYear> {
  years = site.covered_years(calendar)
  var rows = List<EstimatedYear>()
  for i in 0..years.size() {
    opening_mm = rows.last()?.cumulative_mm else 0
    rows.push(estimate_year(calendar, winter_end, site, years.first + i, opening_mm))
  }

  rows
}
