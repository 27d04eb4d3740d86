// The lemmas behind the claims in ledger.stet.
part of ledger

pub proof fn year_adds_what_it_is_owed(
  calendar: Calendar,
  system: System,
  year: Year,
  changes: [Change],
) {
  claim measured_by(calendar.last_day(system, year), changes)
    == measured_by(calendar.last_day(system, year - 1), changes)
      + owed(calendar, system, year, changes)
}

pub proof fn nothing_is_before(
  calendar: Calendar,
  system: System,
  years: Years,
  changes: [Change],
) {
  require years.covers(calendar, system, changes)
  claim measured_by(calendar.last_day(system, years.first - 1), changes) == 0

  prove every change in changes { calendar.last_day(system, years.first - 1) < change.to }
}

proof fn years_run_up(
  totals: [YearTotal],
  count: Int,
  calendar: Calendar,
  system: System,
  years: Years,
  changes: [Change],
) {
  require years.covers(calendar, system, changes),
    0 <= count <= totals.size,
    totals.size == years.size()
  require every i, total in totals {
    amount(total) == owed(calendar, system, years.first + i, changes)
  }

  claim totals[..count].sum(total => amount(total))
    == measured_by(calendar.last_day(system, years.first + count - 1), changes)

  if count == 0 {
    nothing_is_before(calendar, system, years, changes)
  } else {
    years_run_up(totals, count - 1, calendar, system, years, changes)
    year_adds_what_it_is_owed(calendar, system, years.first + count - 1, changes)
  }
}
