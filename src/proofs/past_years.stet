// The public lemmas here say that published years stay as they were when the stakes change. That
// compares two histories, so it can't be a claim on `glacier_years`.
part of weighting

spec fn is_kept(was: Balance, now: Balance, eve: Date) -> Bool {
  if was.last_day <= eve {
    (was.balance_mm else 0) == (now.balance_mm else 0) and was.cumulative_mm == now.cumulative_mm
  }
}

// Whether two histories have the same amounts in each year that ended before a floating year began.
spec fn agree_before(
  year: Year,
  calendar: Calendar,
  was: [BalanceYear],
  now: [BalanceYear],
) -> Bool {
  eve = calendar.last_day(:floating, year - 1)
  every a in was {
    every b in now {
      if a.year == b.year {
        is_kept(a.fixed, b.fixed, eve) and is_kept(a.floating, b.floating, eve)
      }
    }
  }
}

// `stakes[at]` is new, and has no change before `year`.
pub proof fn a_new_stake_keeps_the_past(
  year: Year,
  calendar: Calendar,
  stakes: [Series],
  at: Int,
  was: [BalanceYear],
  now: [BalanceYear],
) {
  require 0 <= at < stakes.size
  require every change in stakes[at].changes { year <= calendar.year_of(:floating, change.to) }
  require are_years_of(was, calendar, stakes.without(at)), are_years_of(now, calendar, stakes)
  claim agree_before(year, calendar, was, now)

  prove every earlier: Year {
    if earlier < year { weigh_alike(earlier, calendar, stakes.without(at), stakes) }
  } by {
    prove every day: Date { stake_litres_in(stakes[at], calendar, earlier, day) == 0 }
  }

  past_is_kept(year, calendar, stakes.without(at), stakes, was, now)
}

// `edited` takes the place of `stakes[at]`, and only their entries for `year` differ. That's what
// `Areas.set` and `Areas.remove` claim.
pub proof fn an_entry_keeps_the_past(
  year: Year,
  calendar: Calendar,
  stakes: [Series],
  at: Int,
  edited: Series,
  was: [BalanceYear],
  now: [BalanceYear],
) {
  require 0 <= at < stakes.size
  require edited.area_m2 == stakes[at].area_m2, edited.changes == stakes[at].changes
  require every entry: areas.Entry {
    entry.year == year or edited.areas.entries.has(entry) == stakes[at].areas.entries.has(entry)
  }

  require are_years_of(was, calendar, stakes)
  require are_years_of(now, calendar, stakes.with_item_at(at, edited))
  claim agree_before(year, calendar, was, now)

  prove every earlier: Year {
    if earlier < year {
      weigh_alike(earlier, calendar, stakes, stakes.with_item_at(at, edited))
    }
  } by {
    areas.later_entries_are_ignored(edited.areas, stakes[at].areas, earlier)
    prove every day: Date {
      stake_litres_in(edited, calendar, earlier, day)
        == stake_litres_in(stakes[at], calendar, earlier, day)
    }
  }

  past_is_kept(year, calendar, stakes, stakes.with_item_at(at, edited), was, now)
}

spec fn weigh_alike(year: Year, calendar: Calendar, a: [Series], b: [Series]) -> Bool {
  whole_area(calendar, year, a) == whole_area(calendar, year, b) and every day: Date {
    litres_in(calendar, year, day, a) == litres_in(calendar, year, day, b)
  }
}

proof fn total_is_kept(year: Year, calendar: Calendar, day: Date, a: [Series], b: [Series]) {
  require every earlier: Year {
    if earlier < year { weigh_alike(earlier, calendar, a, b) }
  }

  require day <= calendar.last_day(:floating, year - 1)
  claim exact_by(calendar, day, a) == exact_by(calendar, day, b)

  // Neither total has anything from `year` on.
  stop_at(calendar, year, day, a)
  stop_at(calendar, year, day, b)
  same_years(calendar, year, day, a, day, b)
}

proof fn balance_is_kept(
  year: Year,
  calendar: Calendar,
  a: [Series],
  b: [Series],
  system: System,
  past: Year,
  was: Balance,
  now: Balance,
) {
  require every earlier: Year {
    if earlier < year { weigh_alike(earlier, calendar, a, b) }
  }

  require is_mean(was, calendar, system, past, a), is_mean(now, calendar, system, past, b)
  require was.last_day == calendar.last_day(system, past), now.last_day == was.last_day
  claim is_kept(was, now, calendar.last_day(:floating, year - 1))

  if was.last_day <= calendar.last_day(:floating, year - 1) {
    eve = calendar.last_day(system, past - 1)
    total_is_kept(year, calendar, was.last_day, a, b)
    total_is_kept(year, calendar, eve, a, b)
    fraction.rounds_one_way(
      exact_by(calendar, was.last_day, a),
      was.cumulative_mm,
      now.cumulative_mm,
    )
    fraction.rounds_one_way(
      exact_by(calendar, eve, a),
      was.cumulative_mm - (was.balance_mm else 0),
      now.cumulative_mm - (now.balance_mm else 0),
    )
  }
}

proof fn past_is_kept(
  year: Year,
  calendar: Calendar,
  a: [Series],
  b: [Series],
  was: [BalanceYear],
  now: [BalanceYear],
) {
  require every earlier: Year {
    if earlier < year { weigh_alike(earlier, calendar, a, b) }
  }

  require are_years_of(was, calendar, a), are_years_of(now, calendar, b)
  claim agree_before(year, calendar, was, now)

  eve = calendar.last_day(:floating, year - 1)
  prove every row in was {
    every other in now {
      if row.year == other.year {
        is_kept(row.fixed, other.fixed, eve) and is_kept(row.floating, other.floating, eve)
      }
    }
  } by {
    if row.year == other.year {
      balance_is_kept(year, calendar, a, b, :fixed, row.year, row.fixed, other.fixed)
      balance_is_kept(year, calendar, a, b, :floating, row.year, row.floating, other.floating)
    }
  }
}

// Where the whole area never changes, a running total is all the litres so far over that area.
pub proof fn one_area_is_a_plain_mean(
  calendar: Calendar,
  area_m2: Int,
  day: Date,
  stakes: [Series],
  mm: Int,
) {
  require area_m2 > 0, exact_by(calendar, day, stakes).rounds_to(mm)
  require every year: Year {
    litres_in(calendar, year, day, stakes) == 0 or whole_area(calendar, year, stakes) == area_m2
  }

  claim coverage.is_nearest(mm, litres_before(calendar, end_of_years, day, stakes), area_m2)

  sums_over_one_area(calendar, area_m2, end_of_years, day, stakes)
  fraction.equal_ratios_round_alike(
    exact_by(calendar, day, stakes),
    litres_before(calendar, end_of_years, day, stakes),
    area_m2,
    mm,
  )
}

spec fn litres_before(calendar: Calendar, end: Int, day: Date, stakes: [Series]) -> Int {
  opaque

  decreases end

  year = Year.of(end - 1) else return 0
  litres_before(calendar, year, day, stakes) + litres_in(calendar, year, day, stakes)
}

proof fn sums_over_one_area(
  calendar: Calendar,
  area_m2: Int,
  end: Int,
  day: Date,
  stakes: [Series],
) {
  require earliest_year <= end <= end_of_years
  require every year: Year {
    litres_in(calendar, year, day, stakes) == 0 or whole_area(calendar, year, stakes) == area_m2
  }

  claim sum_of_years(calendar, end, day, stakes).numerator * area_m2
    == litres_before(calendar, end, day, stakes)
      * sum_of_years(calendar, end, day, stakes).denominator
  decreases end

  if end > earliest_year { sums_over_one_area(calendar, area_m2, end - 1, day, stakes) }
}
