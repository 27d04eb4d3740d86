// Assigns changes to balance years, and sets the two systems side by side.
//
// A change is never split. All of it goes to the year that holds its later reading.
import json { Json }
import time { Date }
import ./calendar { Calendar, earliest_year, latest_year, System, Year }
import ./water { Change }

part proofs/ledger

// A run of years, which is empty if `last` is before `first`. The defaults make an empty one that
// `min` and `max` can widen to any year.
pub data Years { first: Year = latest_year, last: Year = earliest_year }

pub fn Years.size(self) -> Size { max(@last - @first + 1, 0) }

pub spec fn Years.covers(self, calendar: Calendar, system: System, changes: [Change]) -> Bool {
  every change in changes { @first <= calendar.year_of(system, change.to) <= @last }
}

// Widens the run to take in these changes, in both systems.
pub fn Years.include(edit self, calendar: Calendar, changes: [Change]) {
  claim @covers(calendar, :fixed, changes) and @covers(calendar, :floating, changes)
  claim @first <= old @first and @last >= old @last

  for change in changes {
    (fixed, floating) =
      (calendar.year_of(:fixed, change.to), calendar.year_of(:floating, change.to))
    @first = min(@first, min(fixed, floating))
    @last = max(@last, max(fixed, floating))
  }
}

// All of a year's changes as one, or none if nothing was measured in it.
pub type YearTotal = Change?

pub fn amount(total: YearTotal) -> Int {
  if total is some(change) { change.mm } else { 0 }
}

// What a year is owed: the changes whose later readings are within its bounds.
pub spec fn owed(calendar: Calendar, system: System, year: Year, changes: [Change]) -> Int {
  changes.sum(change => if calendar.holds(system, year, change.to) { change.mm } else { 0 })
}

// All that had been measured by the end of a day.
pub spec fn measured_by(day: Date, changes: [Change]) -> Int {
  changes.sum(change => if change.to <= day { change.mm } else { 0 })
}

// Whether these are the first and last dates of the changes that a year holds, or none if it holds
// no change.
pub spec fn is_span(
  from: Date?,
  to: Date?,
  calendar: Calendar,
  system: System,
  year: Year,
  changes: [Change],
) -> Bool {
  if from is some(first) and to is some(last) {
    (every change in changes {
      if calendar.holds(system, year, change.to) { first <= change.from and change.to <= last }
    })
      and (any change in changes {
        calendar.holds(system, year, change.to) and change.from == first
      })
      and (any change in changes {
        calendar.holds(system, year, change.to) and change.to == last
      })
  } else {
    from is none
      and to is none
      and every change in changes { not calendar.holds(system, year, change.to) }
  }
}

// Returns a total for each of `years`.
pub fn by_year(
  calendar: Calendar,
  system: System,
  years: Years,
  changes: [Change],
) -> List<YearTotal> {
  proved require years.covers(calendar, system, changes)
  claim result.size == years.size()
  claim every i, total in result {
    amount(total) == owed(calendar, system, years.first + i, changes)
  }

  claim every i, total in result {
    is_span(total?.from, total?.to, calendar, system, years.first + i, changes)
  }

  claim every i in 0..result.size {
    result[..i + 1].sum(total => amount(total))
      == measured_by(calendar.last_day(system, years.first + i), changes)
  }

  claim result.sum(total => amount(total)) == changes.sum(change => change.mm)

  var totals = List<YearTotal>.filled(years.size(), none)
  for done, change in changes {
    invariant every i, total in totals {
      is_span(total?.from, total?.to, calendar, system, years.first + i, changes[..done])
    }

    at = calendar.year_of(system, change.to) - years.first
    totals[at] = match totals[at] {
      none => change
      some(total) => Change {
        from: min(total.from, change.from),
        to: max(total.to, change.to),
        mm: total.mm + change.mm,
      }
    }
  }

  prove every i in 0..totals.size {
    totals[..i + 1].sum(total => amount(total))
      == measured_by(calendar.last_day(system, years.first + i), changes)
  } by {
    years_run_up(totals, i + 1, calendar, system, years, changes)
  }

  totals
}

// One year in one system. `measured_from` and `measured_to` are the dates of the readings that its
// balance lies between, which seldom match its bounds.
pub data Balance {
  first_day: Date,
  last_day: Date,
  measured_from: Date?,
  measured_to: Date?,
  balance_mm: Int?,
  cumulative_mm: Int,
}

pub Balance is Json { writes_null = true }

// `carried_forward_mm` is what the fixed years have counted so far and the floating years haven't,
// such as snow that fell between this year's visit and its fixed end.
pub data BalanceYear {
  year: Year,
  end_of_summer_visit: Date?,
  fixed: Balance,
  floating: Balance,
  carried_forward_mm: Int,
}

pub BalanceYear is Json { writes_null = true }

// Whether the days shown are just those by which changes are assigned to the year.
spec fn Balance.has_bounds(self, calendar: Calendar, system: System, year: Year) -> Bool {
  @last_day == calendar.last_day(system, year)
    and are_bounds(@first_day, @last_day, calendar, system, year)
}

// Whether just the dates from `first_day` to `last_day` are in the year. This is split off and
// opaque because its `every` would otherwise slow each proof that handles a list of years, and few
// of them need it. Most do need the last day, so `has_bounds` keeps that in view. Moving it in here
// makes the proofs of a glacier's years and of the estimates take a long search.
spec fn are_bounds(
  first_day: Date,
  last_day: Date,
  calendar: Calendar,
  system: System,
  year: Year,
) -> Bool {
  opaque
  every date: Date {
    (first_day <= date <= last_day) == calendar.holds(system, year, date)
  }
}

// What's true of every history's years, whether they're a stake's or a glacier's.
pub spec fn follow_calendar(rows: [BalanceYear], calendar: Calendar) -> Bool {
  every i, row in rows {
    row.year == rows[0].year + i
      and row.end_of_summer_visit == calendar.visit(row.year)
      and row.fixed.has_bounds(calendar, :fixed, row.year)
      and row.floating.has_bounds(calendar, :floating, row.year)
      and row.carried_forward_mm == row.fixed.cumulative_mm - row.floating.cumulative_mm
  }
}

spec fn Balance.shows(self, total: YearTotal) -> Bool {
  @balance_mm == total?.mm and @measured_from == total?.from and @measured_to == total?.to
}

fn balance(
  calendar: Calendar,
  system: System,
  year: Year,
  total: YearTotal,
  cumulative_mm: Int,
) -> Balance {
  claim result.has_bounds(calendar, system, year)

  Balance {
    first_day: calendar.first_day(system, year),
    last_day: calendar.last_day(system, year),
    measured_from: total?.from,
    measured_to: total?.to,
    balance_mm: total?.mm,
    cumulative_mm,
  }
}

pub fn reconcile(
  calendar: Calendar,
  years: Years,
  fixed: [YearTotal],
  floating: [YearTotal],
) -> List<BalanceYear> {
  proved require fixed.size == years.size() and floating.size == years.size()
  claim result.size == years.size()
  claim follow_calendar(result, calendar)
  claim every i, row in result {
    row.year == years.first + i and row.fixed.shows(fixed[i]) and row.floating.shows(floating[i])
  }

  claim every i, row in result {
    row.fixed.cumulative_mm == fixed[..i + 1].sum(total => amount(total))
      and row.floating.cumulative_mm == floating[..i + 1].sum(total => amount(total))
  }

  claim result.sum(row => row.fixed.balance_mm else 0) == fixed.sum(total => amount(total))
  claim result.sum(row => row.floating.balance_mm else 0) == floating.sum(total => amount(total))

  var rows = List<BalanceYear>(), fixed_mm = 0, floating_mm = 0
  for i in 0..years.size() {
    invariant rows.size == i and every at, row in rows { row.year == years.first + at }
    invariant follow_calendar(rows, calendar)

    year = years.first + i
    fixed_mm += amount(fixed[i])
    floating_mm += amount(floating[i])
    rows.push(BalanceYear {
      year,
      end_of_summer_visit: calendar.visit(year),
      fixed: balance(calendar, :fixed, year, fixed[i], fixed_mm),
      floating: balance(calendar, :floating, year, floating[i], floating_mm),
      carried_forward_mm: fixed_mm - floating_mm,
    })
  }

  rows
}

// Whether a balance is that of the changes which were measured within the year, and no others.
spec fn Balance.is_of(
  self,
  calendar: Calendar,
  system: System,
  year: Year,
  changes: [Change],
) -> Bool {
  (@balance_mm else 0) == owed(calendar, system, year, changes)
    and (@balance_mm is none) == (@measured_to is none)
    and is_span(@measured_from, @measured_to, calendar, system, year, changes)
    and @cumulative_mm == measured_by(@last_day, changes)
}

// Whether each change's year is among these, in both systems.
pub spec fn reach(rows: [BalanceYear], calendar: Calendar, changes: [Change]) -> Bool {
  every change in changes {
    not rows.is_empty()
      and rows[0].year <= calendar.year_of(:fixed, change.to) < rows[0].year + rows.size
      and rows[0].year <= calendar.year_of(:floating, change.to) < rows[0].year + rows.size
  }
}

// Whether every field of these years is right for a stake with these changes.
pub spec fn are_years_of(rows: [BalanceYear], calendar: Calendar, changes: [Change]) -> Bool {
  follow_calendar(rows, calendar) and reach(rows, calendar, changes) and every row in rows {
    row.fixed.is_of(calendar, :fixed, row.year, changes)
      and row.floating.is_of(calendar, :floating, row.year, changes)
  }
}

// Returns a stake's balance years, from the first that has a change to the last.
pub fn stake_years(calendar: Calendar, changes: [Change]) -> List<BalanceYear> {
  // Each year gets the changes that were measured within its bounds, and no others.
  claim are_years_of(result, calendar, changes)

  // Nothing is lost or counted twice, in either system.
  claim result.sum(row => row.fixed.balance_mm else 0) == changes.sum(change => change.mm)
  claim result.sum(row => row.floating.balance_mm else 0) == changes.sum(change => change.mm)

  var years = Years {}
  years.include(calendar, changes)
  fixed = by_year(calendar, :fixed, years, changes)
  floating = by_year(calendar, :floating, years, changes)
  reconcile(calendar, years, fixed, floating)
}
