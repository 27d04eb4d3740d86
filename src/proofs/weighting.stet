// The lemmas behind the claims in weighting.stet.
part of weighting

// Years that have no litres add nothing.
proof fn skip_years(calendar: Calendar, from: Int, end: Int, day: Date, stakes: [Series]) {
  require earliest_year <= from <= end <= end_of_years
  require every year: Year {
    if from <= year < end { litres_in(calendar, year, day, stakes) == 0 }
  }

  claim sum_of_years(calendar, end, day, stakes) == sum_of_years(calendar, from, day, stakes)
  decreases end

  if from < end { skip_years(calendar, from, end - 1, day, stakes) }
}

proof fn same_years(
  calendar: Calendar,
  end: Int,
  a_day: Date,
  a: [Series],
  b_day: Date,
  b: [Series],
) {
  require earliest_year <= end <= end_of_years
  require every year: Year {
    if year < end {
      litres_in(calendar, year, a_day, a) == litres_in(calendar, year, b_day, b)
        and whole_area(calendar, year, a) == whole_area(calendar, year, b)
    }
  }

  claim sum_of_years(calendar, end, a_day, a) == sum_of_years(calendar, end, b_day, b)
  decreases end

  if end > earliest_year { same_years(calendar, end - 1, a_day, a, b_day, b) }
}

// Whether one of a floating year's counted changes was measured between two days.
spec fn differs_between(stake: Series, calendar: Calendar, year: Year, a: Date, b: Date) -> Bool {
  stake.stands_for(calendar, year) > 0 and any change in stake.changes {
    calendar.holds(:floating, year, change.to) and (change.to <= a) != (change.to <= b)
  }
}

proof fn same_litres(calendar: Calendar, year: Year, a: Date, b: Date, stakes: [Series]) {
  require every stake in stakes { not differs_between(stake, calendar, year, a, b) }
  claim litres_in(calendar, year, a, stakes) == litres_in(calendar, year, b, stakes)

  prove every stake in stakes {
    stake_litres_in(stake, calendar, year, a) == stake_litres_in(stake, calendar, year, b)
  }
}

proof fn no_litres_yet(calendar: Calendar, year: Year, day: Date, stakes: [Series]) {
  require day <= calendar.last_day(:floating, year - 1)
  claim litres_in(calendar, year, day, stakes) == 0

  prove every stake in stakes { stake_litres_in(stake, calendar, year, day) == 0 }
}

// The floating years that haven't begun add nothing.
proof fn stop_at(calendar: Calendar, end: Int, day: Date, stakes: [Series]) {
  require earliest_year <= end <= end_of_years, day <= calendar.last_day(:floating, end - 1)
  claim exact_by(calendar, day, stakes) == sum_of_years(calendar, end, day, stakes)

  prove every year: Year {
    if end <= year { litres_in(calendar, year, day, stakes) == 0 }
  } by {
    no_litres_yet(calendar, year, day, stakes)
  }

  skip_years(calendar, end, end_of_years, day, stakes)
}

spec fn FloatingYear.is_of(self, calendar: Calendar, year: Year, stakes: [Series]) -> Bool {
  @area_m2 == whole_area(calendar, year, stakes) and every day: Date {
    if calendar.holds(:floating, year, day) { @exact_by(day) == exact_by(calendar, day, stakes) }
  }
}

proof fn year_adds_its_litres(calendar: Calendar, year: Year, day: Date, stakes: [Series]) {
  require calendar.holds(:floating, year, day)
  claim exact_by(calendar, day, stakes)
    == exact_by(calendar, calendar.last_day(:floating, year - 1), stakes)
      .plus(litres_in(calendar, year, day, stakes), whole_area(calendar, year, stakes))

  eve = calendar.last_day(:floating, year - 1)
  stop_at(calendar, year + 1, day, stakes)
  stop_at(calendar, year, eve, stakes)
  prove every earlier: Year {
    if earlier < year {
      litres_in(calendar, earlier, day, stakes) == litres_in(calendar, earlier, eve, stakes)
    }
  } by {
    prove calendar.last_day(:floating, earlier) <= eve
    same_litres(calendar, earlier, day, eve, stakes)
  }

  same_years(calendar, year, day, stakes, eve, stakes)
}

proof fn year_is_right(weighed: FloatingYear, calendar: Calendar, year: Year, stakes: [Series]) {
  require weighed.area_m2 == whole_area(calendar, year, stakes)
  require weighed.opening_mm.value()
    == exact_by(calendar, calendar.last_day(:floating, year - 1), stakes)
  require every day: Date {
    litres_by(day, weighed.gains) == litres_in(calendar, year, day, stakes)
  }

  claim weighed.is_of(calendar, year, stakes)
  claim calendar.holds(:floating, year, calendar.last_day(:floating, year))

  prove every day: Date {
    if calendar.holds(:floating, year, day) {
      weighed.exact_by(day) == exact_by(calendar, day, stakes)
    }
  } by {
    year_adds_its_litres(calendar, year, day, stakes)
  }
}

// Where the two systems have counted the same changes, their running totals are equal.
pub proof fn same_changes_give_same_total(calendar: Calendar, a: Date, b: Date, stakes: [Series]) {
  require every stake in stakes {
    every change in stake.counted(calendar) { (change.to <= a) == (change.to <= b) }
  }

  claim exact_by(calendar, a, stakes) == exact_by(calendar, b, stakes)

  prove every year: Year {
    litres_in(calendar, year, a, stakes) == litres_in(calendar, year, b, stakes)
  } by {
    same_litres(calendar, year, a, b, stakes)
  }

  // The same litres over the same areas make the very same fraction.
  same_years(calendar, end_of_years, a, stakes, b, stakes)
}

proof fn nothing_is_before(calendar: Calendar, system: System, years: Years, stakes: [Series]) {
  require every stake in stakes { years.covers(calendar, system, stake.counted(calendar)) }
  claim exact_by(calendar, calendar.last_day(system, years.first - 1), stakes)
    == fraction.no_ratio()

  eve = calendar.last_day(system, years.first - 1)
  dawn = calendar.eve_of_all_years()
  prove every stake in stakes {
    every change in stake.counted(calendar) { eve < change.to and dawn < change.to }
  }

  same_changes_give_same_total(calendar, eve, dawn, stakes)
  stop_at(calendar, earliest_year, dawn, stakes)
}

// Whether the totals add up, at each tally, to the running total on the day of its last change.
spec fn follow_running_total(
  totals: [YearTotal],
  calendar: Calendar,
  years: Years,
  weighed: [FloatingYear],
  tallies: [Tally?],
) -> Bool {
  totals.size == tallies.size and every i, total in totals {
    total?.from == tallies[i]?.from
      and total?.to == tallies[i]?.to
      and if total is some(change) {
        weighed.get(calendar.year_of(:floating, change.to) - years.first) is some(year)
          and year.exact_by(change.to).rounds_to(totals[..i + 1].sum(earlier => amount(earlier)))
      }
  }
}

// What a year does to the running total, going by the dates of its changes.
proof fn total_at_end(
  from: Date?,
  to: Date?,
  calendar: Calendar,
  system: System,
  year: Year,
  stakes: [Series],
) {
  require ledger.is_span(from, to, calendar, system, year, all_changes(calendar, stakes))
  claim exact_by(calendar, calendar.last_day(system, year), stakes)
    == exact_by(calendar, to else calendar.last_day(system, year - 1), stakes)

  end = calendar.last_day(system, year)
  last = to else calendar.last_day(system, year - 1)
  prove every change in all_changes(calendar, stakes) { (change.to <= end) == (change.to <= last) }
  same_changes_give_same_total(calendar, end, last, stakes)
}

// Whether these are one system's balances, for each of `years`.
spec fn are_totals_of(
  totals: [YearTotal],
  calendar: Calendar,
  system: System,
  years: Years,
  stakes: [Series],
) -> Bool {
  totals.size == years.size()
    and (every i, total in totals {
      ledger.is_span(
        total?.from,
        total?.to,
        calendar,
        system,
        years.first + i,
        all_changes(calendar, stakes),
      )
    })
    and every count in 0..=totals.size {
      exact_by(calendar, calendar.last_day(system, years.first + count - 1), stakes)
        .rounds_to(totals[..count].sum(total => amount(total)))
    }
}

proof fn totals_run_up(
  totals: [YearTotal],
  count: Int,
  calendar: Calendar,
  system: System,
  years: Years,
  stakes: [Series],
) {
  require every stake in stakes { years.covers(calendar, system, stake.counted(calendar)) }
  require 0 <= count <= totals.size, totals.size == years.size()
  require every i, total in totals {
    ledger.is_span(
      total?.from,
      total?.to,
      calendar,
      system,
      years.first + i,
      all_changes(calendar, stakes),
    )
  }

  require every i, total in totals {
    if total is some(change) {
      exact_by(calendar, change.to, stakes)
        .rounds_to(totals[..i + 1].sum(earlier => amount(earlier)))
    }
  }

  claim exact_by(calendar, calendar.last_day(system, years.first + count - 1), stakes)
    .rounds_to(totals[..count].sum(total => amount(total)))

  if count == 0 {
    nothing_is_before(calendar, system, years, stakes)
  } else {
    totals_run_up(totals, count - 1, calendar, system, years, stakes)
    total_at_end(
      totals[count - 1]?.from,
      totals[count - 1]?.to,
      calendar,
      system,
      years.first + count - 1,
      stakes,
    )
  }
}

proof fn totals_are_right(
  totals: [YearTotal],
  calendar: Calendar,
  system: System,
  years: Years,
  weighed: [FloatingYear],
  tallies: [Tally?],
  stakes: [Series],
) {
  require every stake in stakes { years.covers(calendar, system, stake.counted(calendar)) }
  require tallies.size == years.size(), weighed.size == years.size()
  require every i, tally in tallies {
    coverage.is_tally(tally, calendar, system, years.first + i, stakes)
  }

  require every i, year in weighed { year.is_of(calendar, years.first + i, stakes) }
  require follow_running_total(totals, calendar, years, weighed, tallies)
  claim are_totals_of(totals, calendar, system, years, stakes)
  claim is_total(totals.sum(total => amount(total)), calendar, stakes)

  prove every i, total in totals {
    ledger.is_span(
      total?.from,
      total?.to,
      calendar,
      system,
      years.first + i,
      all_changes(calendar, stakes),
    )
  }

  prove every count in 0..=totals.size {
    exact_by(calendar, calendar.last_day(system, years.first + count - 1), stakes)
      .rounds_to(totals[..count].sum(total => amount(total)))
  } by {
    totals_run_up(totals, count, calendar, system, years, stakes)
  }

  end = calendar.last_day(system, years.first + totals.size - 1)
  prove every stake in stakes {
    every change in stake.counted(calendar) { change.to <= end }
  }

  same_changes_give_same_total(calendar, end, last_field_date, stakes)
}

proof fn row_is_mean(
  balance: Balance,
  totals: [YearTotal],
  at: Int,
  calendar: Calendar,
  system: System,
  years: Years,
  stakes: [Series],
) {
  require are_totals_of(totals, calendar, system, years, stakes), 0 <= at < totals.size
  require balance.last_day == calendar.last_day(system, years.first + at)
  require balance.balance_mm == totals[at]?.mm,
    balance.measured_from == totals[at]?.from,
    balance.measured_to == totals[at]?.to
  require balance.cumulative_mm == totals[..at + 1].sum(total => amount(total))
  claim is_mean(balance, calendar, system, years.first + at, stakes)
}
