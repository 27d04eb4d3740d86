// Assigns changes to balance years, and sets the two systems side by side.
//
// A change is never split. All of it goes to the year that holds its later reading.
import json { Json }
import time { Date }
import ./calendar { Calendar, System, Year }
import ./water { Change }

// A run of years, which is empty if `last` is before `first`.
pub data Years { first: Year = 3001, last: Year = 1799 }

pub fn Years.size(self) -> Size { max(@last - @first + 1, 0) }

pub spec fn Years.covers(self, calendar: Calendar, system: System, changes: [Change]) -> Bool {
  every change in changes { @first <= calendar.year_of(system, change.to) <= @last }
}

// Widens the run to take in these changes, in both systems.
pub fn Years.include(edit self, calendar: Calendar, changes: [Change]) {
  claim @covers(calendar, :fixed, changes) and @covers(calendar, :floating, changes)
  claim @first <= old @first and @last >= old @last

  for change in changes {
    (fixed, floating) =
      (calendar.year_of(:fixed, change.to), calendar.year_of(:floating, change.to))
    @first = min(@first, min(fixed, floating))
    @last = max(@last, max(fixed, floating))
  }
}

// All of a year's changes as one, or none if nothing was measured in it.
pub type YearTotal = Change?

pub fn amount(total: YearTotal) -> Int {
  if total is some(change) { change.mm } else { 0 }
}

// What a year is owed: the changes whose later readings are within its bounds.
pub spec fn owed(calendar: Calendar, system: System, year: Year, changes: [Change]) -> Int {
  changes.sum(change => if calendar.holds(system, year, change.to) { change.mm } else { 0 })
}

// Returns a total for each of `years`.
pub fn by_year(
  calendar: Calendar,
  system: System,
  years: Years,
  changes: [Change],
) -> List<YearTotal> {
  proved require years.covers(calendar, system, changes)
  claim result.size == years.size()
  claim every i, total in result {
    amount(total) == owed(calendar, system, years.first + i, changes)
  }

  claim result.sum(total => amount(total)) == changes.sum(change => change.mm)

  var totals = List<YearTotal>.filled(years.size(), none)
  for change in changes {
    at = calendar.year_of(system, change.to) - years.first
    totals[at] = match totals[at] {
      none => change
      some(total) => Change {
        from: min(total.from, change.from),
        to: max(total.to, change.to),
        mm: total.mm + change.mm,
      }
    }
  }

  totals
}

// One year in one system. `measured_from` and `measured_to` are the dates of the readings that its
// balance lies between, which seldom match its bounds.
pub data Balance {
  first_day: Date,
  last_day: Date,
  measured_from: Date?,
  measured_to: Date?,
  balance_mm: Int?,
  cumulative_mm: Int,
}

pub Balance is Json { writes_null = true }

// `carried_forward_mm` is what the fixed years have counted so far and the floating years haven't,
// such as snow that fell between this year's visit and its fixed end.
pub data BalanceYear {
  year: Year,
  end_of_summer_visit: Date?,
  fixed: Balance,
  floating: Balance,
  carried_forward_mm: Int,
}

pub BalanceYear is Json { writes_null = true }

fn balance(
  calendar: Calendar,
  system: System,
  year: Year,
  total: YearTotal,
  cumulative_mm: Int,
) -> Balance {
  Balance {
    first_day: calendar.first_day(system, year),
    last_day: calendar.last_day(system, year),
    measured_from: total?.from,
    measured_to: total?.to,
    balance_mm: total?.mm,
    cumulative_mm,
  }
}

pub fn reconcile(
  calendar: Calendar,
  years: Years,
  fixed: [YearTotal],
  floating: [YearTotal],
) -> List<BalanceYear> {
  proved require fixed.size == years.size() and floating.size == years.size()
  claim result.size == years.size()
  claim every i, row in result {
    row.year == years.first + i
      and row.fixed.balance_mm == fixed[i]?.mm
      and row.floating.balance_mm == floating[i]?.mm
  }

  claim result.sum(row => row.fixed.balance_mm else 0) == fixed.sum(total => amount(total))
  claim result.sum(row => row.floating.balance_mm else 0) == floating.sum(total => amount(total))

  var rows = List<BalanceYear>(), fixed_mm = 0, floating_mm = 0
  for i in 0..years.size() {
    year = years.first + i
    fixed_mm += amount(fixed[i])
    floating_mm += amount(floating[i])
    rows.push(BalanceYear {
      year,
      end_of_summer_visit: calendar.visit(year),
      fixed: balance(calendar, :fixed, year, fixed[i], fixed_mm),
      floating: balance(calendar, :floating, year, floating[i], floating_mm),
      carried_forward_mm: fixed_mm - floating_mm,
    })
  }

  rows
}

// Returns a stake's balance years, from the first that has a change to the last.
pub fn stake_years(calendar: Calendar, changes: [Change]) -> List<BalanceYear> {
  // Each year gets the changes that were measured within its bounds, and no others.
  claim every row in result {
    (row.fixed.balance_mm else 0) == owed(calendar, :fixed, row.year, changes)
      and (row.floating.balance_mm else 0) == owed(calendar, :floating, row.year, changes)
  }

  // Nothing is lost or counted twice, in either system.
  claim result.sum(row => row.fixed.balance_mm else 0) == changes.sum(change => change.mm)
  claim result.sum(row => row.floating.balance_mm else 0) == changes.sum(change => change.mm)

  var years = Years {}
  years.include(calendar, changes)
  fixed = by_year(calendar, :fixed, years, changes)
  floating = by_year(calendar, :floating, years, changes)
  reconcile(calendar, years, fixed, floating)
}
