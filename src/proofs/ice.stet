// The lemmas behind the claims on `ice_measured`.
part of ice

// A year that has changes is listed just when its ice wasn't measured between their first and last
// dates.
pub proof fn year_is_listed_if_unmeasured(
  found: UnmeasuredYears,
  calendar: Calendar,
  system: System,
  year: Year,
  from: Date,
  to: Date,
  changes: [Change],
  readings: [Reading],
) {
  require are_unmeasured_years(found, calendar, readings), water.lie_between(changes, readings)
  require every i in 1..readings.size { readings[i - 1].date < readings[i].date }
  require ledger.is_span(from, to, calendar, system, year, changes)
  claim found.has((system, year)) == not is_measured_between(readings, from, to)

  first = changes.find_where(
    change => calendar.holds(system, year, change.to) and change.from == from
  ) else 0
  last =
    changes.find_where(change => calendar.holds(system, year, change.to) and change.to == to) else 0
  prove every i in 1..readings.size {
    changes[i - 1].to == readings[i].date and changes[i - 1].from == readings[i - 1].date
  }

  prove readings[first].date == from and readings[last + 1].date == to
  prove calendar.holds(system, year, readings[first + 1].date) and calendar.holds(system, year, to)
  dates_are_in_order(readings, first)
  dates_are_in_order(readings, first + 1)
  dates_are_in_order(readings, last + 1)
  prove every i in 1..readings.size {
    calendar.holds(system, year, readings[i].date) == (first < i <= last + 1)
  } by {
    prove changes[i - 1].to == readings[i].date and changes[i - 1].from == readings[i - 1].date
    prove if calendar.holds(system, year, readings[i].date) {
      from <= readings[i - 1].date and readings[i].date <= to
    }
  }

  run_is_listed_if_unmeasured(calendar, system, year, readings, first, last + 1)
}

// The same for a year whose changes run from `readings[first]` to `readings[last]`.
proof fn run_is_listed_if_unmeasured(
  calendar: Calendar,
  system: System,
  year: Year,
  readings: [Reading],
  first: Int,
  last: Int,
) {
  require 0 <= first < last < readings.size
  require every i in 1..readings.size { readings[i - 1].date < readings[i].date }
  require every i in 1..readings.size {
    calendar.holds(system, year, readings[i].date) == (first < i <= last)
  }

  claim is_left_unmeasured(calendar, system, year, readings, readings.size)
    == not is_measured_between(readings, readings[first].date, readings[last].date)

  dates_are_in_order(readings, first)
  dates_are_in_order(readings, last)
  prove every at in first + 1..last + 1 {
    leaves_unmeasured(
      calendar,
      system,
      readings[at - 1],
      readings[at],
      at == 1,
      readings.get(at + 1),
    )
      == ((at == first + 1 and not has_height(readings[first]) and not sets_stake(readings[first]))
        or (not has_height(readings[at]) and (at == last or sets_stake(readings[at]))))
  }
}

proof fn dates_are_in_order(readings: [Reading], at: Int) {
  require 0 <= at < readings.size
  require every i in 1..readings.size { readings[i - 1].date < readings[i].date }
  claim every i, reading in readings {
    (reading.date < readings[at].date) == (i < at)
      and (reading.date > readings[at].date) == (i > at)
  }
}
