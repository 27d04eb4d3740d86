// Estimates each fixed-date year, and its winter and summer, from the running totals at their ends.
import json { Json }
import time { Date }
import ./calendar { Calendar, last_field_date, Year, YearEnd }
import ./ledger { Years }
import ./series
import ./sharing
import ./water { Change }
import ./weighting { Network }

part proofs/seasons

pub data EstimatedYear {
  year: Year,
  first_day: Date,
  winter_last_day: Date?,
  last_day: Date,
  winter_mm: Int?,
  summer_mm: Int?,
  estimate_mm: Int?,
  cumulative_mm: Int,
  missing_days: Int,
}

pub EstimatedYear is Json { writes_null = true }

// What an estimate is of.
pub type Subject = stake(List<Change>) | glacier(Network)

// The changes that count.
pub spec fn Subject.changes(self) -> [Change] {
  match self {
    :stake(changes) => changes
    :glacier(network) => series.all_changes(network.calendar, network.stakes)
  }
}

// A network's type says this of each of its stakes.
pub spec fn Subject.is_in_order(self) -> Bool {
  if self is :stake(changes) { sharing.are_in_order(changes) }
}

// The running total at the end of a day.
pub spec fn Subject.given_by(self, day: Date) -> Int {
  opaque

  match self {
    :stake(changes) => changes.sum(change => sharing.share(change, day))
    :glacier(network) => weighting.given_by(network.calendar, day, network.stakes)
  }
}

// The amount for the days after `eve`, up to and including `last_day`.
spec fn Subject.given_between(self, eve: Date, last_day: Date) -> Int? {
  is_covered = any change in @changes() { sharing.covers_any(change, eve, last_day) }
  if is_covered { @given_by(last_day) - @given_by(eve) } else { none }
}

spec fn Subject.is_read_far_from(self, day: Date) -> Bool {
  any change in @changes() {
    time.epoch_day(change.from) < time.epoch_day(day) - 45
      and time.epoch_day(change.to) > time.epoch_day(day) + 45
  }
}

// Whether every field of a year is right, apart from `missing_days`.
spec fn EstimatedYear.is_of(
  self,
  calendar: Calendar,
  winter_end: YearEnd?,
  subject: Subject,
) -> Bool {
  eve = calendar.last_day(:fixed, @year - 1)
  @last_day == calendar.last_day(:fixed, @year)
    and (every date: Date { (@first_day <= date) == (eve < date) })
    and @cumulative_mm == subject.given_by(@last_day)
    and @estimate_mm == subject.given_between(eve, @last_day)
    and @winter_last_day?.month == winter_end?.month
    and @winter_last_day?.day == winter_end?.day
    and (if @winter_last_day is some(day) { eve < day <= @last_day })
    and if @winter_last_day is some(day) and not subject.is_read_far_from(day) {
      @winter_mm == subject.given_between(eve, day)
        and @summer_mm == subject.given_between(day, @last_day)
    } else {
      @winter_mm is none and @summer_mm is none
    }
}

// Whether these years follow one another, take in every covered day, and are each right.
pub spec fn are_years_of(
  rows: [EstimatedYear],
  calendar: Calendar,
  winter_end: YearEnd?,
  subject: Subject,
) -> Bool {
  (every i, row in rows {
    row.year == rows[0].year + i and row.is_of(calendar, winter_end, subject)
  })
    and every change in subject.changes() {
      not rows.is_empty()
        and calendar.last_day(:fixed, rows[0].year - 1) <= change.from
        and change.to <= rows[rows.size - 1].last_day
    }
}

// Whether the years add up to this total, and each year's seasons to the year. A null counts as 0.
pub spec fn add_up(rows: [EstimatedYear], total_mm: Int) -> Bool {
  rows.sum(row => row.estimate_mm else 0) == total_mm and every row in rows { row.seasons_add_up() }
}

spec fn EstimatedYear.seasons_add_up(self) -> Bool {
  if @winter_mm is not none or @summer_mm is not none {
    @estimate_mm == (@winter_mm else 0) + (@summer_mm else 0)
  }
}

// The changes that count, stake by stake.
fn Subject.counted(self) -> List<[Change]> {
  claim if @is_in_order() {
    every changes in result { sharing.are_in_order(changes) }
  }

  claim every changes in result {
    every change in changes { @changes().has(change) }
  }

  claim every change in @changes() {
    any changes in result { changes.has(change) }
  }

  match self {
    :stake(changes) => [changes[..]]
    :glacier(network) => network.counted.map(changes => changes[..])
  }
}

// A running total, at the end of a day.
data Total { day: Date, mm: Int }

fn Subject.total_by(self, day: Date) -> Total {
  claim result.day == day and result.mm == @given_by(day)

  mm = match self {
    :stake(changes) => changes.sum(change => sharing.given(change, day))
    :glacier(network) => network.total_by(day)
  }

  Total { day, mm }
}

// The amount for the days between two running totals, or none if no change covers any of them.
fn Subject.amount(self, opening: Total, closing: Total) -> Int? {
  proved require @is_in_order()
  proved require opening.mm == @given_by(opening.day) and closing.mm == @given_by(closing.day)
  claim result == @given_between(opening.day, closing.day)

  is_covered =
    @counted().any(changes => not sharing.covering(changes, opening.day, closing.day).is_empty())
  if is_covered { closing.mm - opening.mm } else { none }
}

const max_days_to_spring_reading = 45

// Whether a change runs through the winter's end with neither of its readings near it.
fn Subject.lacks_spring_reading(self, day: Date) -> Bool {
  proved require @is_in_order()
  claim result == @is_read_far_from(day)

  @counted().any(changes => {
    sharing.under_way(changes, day) is some(change)
      and time.days_between(change.from, day) > max_days_to_spring_reading
      and time.days_between(day, change.to) > max_days_to_spring_reading
  })
}

spec fn has_days_of(years: Years, calendar: Calendar, change: Change) -> Bool {
  calendar.last_day(:fixed, years.first - 1) <= change.from
    and change.to <= calendar.last_day(:fixed, years.last)
}

// The fixed years from the first that has a covered day to the last.
fn Subject.covered_years(self, calendar: Calendar) -> Years {
  proved require @is_in_order()
  claim every change in @changes() { has_days_of(result, calendar, change) }

  var years = Years {}
  counted = @counted()
  for done, changes in counted {
    invariant every earlier in counted[..done] {
      every change in earlier { has_days_of(years, calendar, change) }
    }

    if changes.first() is some(first) and changes.last() is some(last) {
      first_day = first.from.plus_days(1) else panic("a later reading follows it")
      proof time.epoch_day_is_monotonic(first.from, first_day)
      years.first = min(years.first, calendar.year_of(:fixed, first_day))
      years.last = max(years.last, calendar.year_of(:fixed, last.to))
    }
  }

  years
}

fn estimate_year(
  calendar: Calendar,
  winter_end: YearEnd?,
  subject: Subject,
  year: Year,
  opening_mm: Int,
) -> EstimatedYear {
  proved require subject.is_in_order()
  proved require opening_mm == subject.given_by(calendar.last_day(:fixed, year - 1))
  claim result.year == year and result.is_of(calendar, winter_end, subject)

  opening = Total { day: calendar.last_day(:fixed, year - 1), mm: opening_mm }
  closing = subject.total_by(calendar.last_day(:fixed, year))
  winter_last_day = winter_end.map(end => calendar.day_in(year, end))
  var winter_mm: Int? = none, summer_mm: Int? = none
  if winter_last_day is some(day) and not subject.lacks_spring_reading(day) {
    spring = subject.total_by(day)
    winter_mm = subject.amount(opening, spring)
    summer_mm = subject.amount(spring, closing)
  }

  EstimatedYear {
    year,
    first_day: calendar.first_day(:fixed, year),
    winter_last_day,
    last_day: closing.day,
    winter_mm,
    summer_mm,
    estimate_mm: subject.amount(opening, closing),
    cumulative_mm: closing.mm,
    missing_days: match subject {
      :stake(changes) => sharing.missing_days(changes, opening.day, closing.day)
      :glacier(network) => network.missing_days(year)
    },
  }
}

pub fn estimate(calendar: Calendar, winter_end: YearEnd?, subject: Subject) -> List<EstimatedYear> {
  proved require subject.is_in_order()
  claim are_years_of(result, calendar, winter_end, subject)
  claim add_up(result, result.last()?.cumulative_mm else 0)
  claim subject.is_total(result.last()?.cumulative_mm else 0)

  years = subject.covered_years(calendar)
  proof nothing_is_given_yet(subject, calendar.last_day(:fixed, years.first - 1))
  var rows = List<EstimatedYear>()
  for i in 0..years.size() {
    invariant rows.size == i
    invariant every at, row in rows {
      row.year == years.first + at and row.is_of(calendar, winter_end, subject)
    }

    invariant add_up(rows, rows.last()?.cumulative_mm else 0)
    invariant (rows.last()?.cumulative_mm else 0)
      == subject.given_by(calendar.last_day(:fixed, years.first + i - 1))

    opening_mm = rows.last()?.cumulative_mm else 0
    row = estimate_year(calendar, winter_end, subject, years.first + i, opening_mm)
    proof year_adds_up(row, calendar, winter_end, subject)
    rows.push(row)
  }

  proof all_is_given(subject, calendar.last_day(:fixed, years.first + years.size() - 1))

  rows
}
