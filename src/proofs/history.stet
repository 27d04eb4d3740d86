// The lemmas behind the claims in history.stet.
part of history

proof fn later_readings_add_nothing(
  day: Date,
  changes: [Change],
  readings: [Reading],
  ice_density: Density,
) {
  require water.are_changes_of(changes, readings, ice_density)
  require every i in 1..readings.size { readings[i - 1].date < readings[i].date }
  claim ledger.measured_by(day, changes) == gained_by(day, readings, ice_density)
  claim if readings.last() is some(last) and last.date <= day {
    readings.filter(reading => reading.date <= day) == readings
  }

  if readings.size > 1 {
    later_readings_add_nothing(
      day,
      changes[..changes.size - 1],
      readings[..readings.size - 1],
      ice_density,
    )
  }
}

proof fn change_suits_years(
  shown: AssignedChange,
  change: Change,
  rows: [BalanceYear],
  calendar: Calendar,
) {
  require shown.is_of(change, calendar), ledger.follow_calendar(rows, calendar)
  claim every row in rows { shown.suits(row) }

  prove shown.fixed_year == calendar.year_of(:fixed, change.to)
  prove shown.floating_year == calendar.year_of(:floating, change.to)
}

proof fn ice_measured_is_right(
  balance: Balance,
  unmeasured: UnmeasuredYears,
  calendar: Calendar,
  system: System,
  year: Year,
  changes: [Change],
  readings: [Reading],
) {
  require ice.are_unmeasured_years(unmeasured, calendar, readings),
    water.lie_between(changes, readings)
  require every i in 1..readings.size { readings[i - 1].date < readings[i].date }
  require ledger.is_span(
    balance.measured_from, balance.measured_to, calendar, system, year, changes,
  )
  require (balance.balance_mm is none) == (balance.measured_to is none)
  claim stake_balance(balance, system, year, unmeasured).says_if_ice_measured(readings)

  if balance.measured_from is some(from) and balance.measured_to is some(to) {
    ice.year_is_listed_if_unmeasured(
      unmeasured, calendar, system, year, from, to, changes, readings,
    )
  }
}
