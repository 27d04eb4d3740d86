// Combines a glacier's stakes into its glacier-wide balance. In both systems, a change weighs its
// stake's share of the whole area in the change's floating year. So the systems agree on what each
// change is worth, and what happens to the stakes later can't alter it.
//
// A stake that wasn't read in some year isn't filled in from the others, because its next reading
// measures that year's change, which would count it twice.
import time { Date }
import ./areas
import ./calendar {
  Calendar, earliest_year, end_of_years, FieldDate, last_field_date, latest_year, System, Year,
}
import ./coverage { Coverages, Tally }
import ./fraction { Fraction, Ratio }
import ./ledger { amount, Balance, BalanceYear, YearTotal, Years }
import ./series { all_changes, Series, whole_area }
import ./sharing
import ./water { Change }

part network, proofs/network, proofs/past_years, proofs/weighting

// What a change adds to a floating year by the end of a day. A millimetre of water over a square
// metre is a litre, so nothing here is rounded.
spec fn litres_of(stake: Series, change: Change, calendar: Calendar, year: Year, day: Date) -> Int {
  is_in = calendar.holds(:floating, year, change.to) and change.to <= day
  if is_in { stake.stands_for(calendar, year) * change.mm } else { 0 }
}

spec fn stake_litres_in(stake: Series, calendar: Calendar, year: Year, day: Date) -> Int {
  stake.changes.sum(change => litres_of(stake, change, calendar, year, day))
}

spec fn litres_in(calendar: Calendar, year: Year, day: Date, stakes: [Series]) -> Int {
  stakes.sum(stake => stake_litres_in(stake, calendar, year, day))
}

// Adds up each floating year's litres over its whole area, for the years before `end`.
spec fn sum_of_years(calendar: Calendar, end: Int, day: Date, stakes: [Series]) -> Ratio {
  opaque

  decreases end

  year = Year.of(end - 1) else return fraction.no_ratio()
  sum_of_years(calendar, year, day, stakes)
    .plus(litres_in(calendar, year, day, stakes), whole_area(calendar, year, stakes))
}

// The glacier's exact running total at the end of a day, in millimetres.
pub spec fn exact_by(calendar: Calendar, day: Date, stakes: [Series]) -> Ratio {
  sum_of_years(calendar, end_of_years, day, stakes)
}

// A change, over the area that its stake stood for.
data Gain { date: FieldDate, litres: i128 }

spec fn litres_by(day: Date, gains: [Gain]) -> Int {
  gains.sum(gain => if gain.date <= day { gain.litres } else { 0 })
}

// Returns the gains in each of these floating years.
fn gains_by_year(calendar: Calendar, years: Years, stakes: [Series]) -> List<List<Gain>> {
  claim result.size == years.size()
  claim every i, gains in result {
    every day: Date {
      litres_by(day, gains) == litres_in(calendar, years.first + i, day, stakes)
    }
  }

  var gains = List<List<Gain>>.filled(years.size(), [])
  for done, stake in stakes {
    invariant every i, listed in gains {
      every day: Date {
        litres_by(day, listed) == litres_in(calendar, years.first + i, day, stakes[..done])
      }
    }

    add_gains(edit gains, calendar, years, stake)
  }

  gains
}

fn add_gains(edit gains: List<List<Gain>>, calendar: Calendar, years: Years, stake: Series) {
  proved require gains.size == years.size()
  claim gains.size == years.size()
  claim every i, listed in gains {
    every day: Date {
      litres_by(day, listed)
        == litres_by(day, (old gains)[i]) + stake_litres_in(stake, calendar, years.first + i, day)
    }
  }

  for done, change in stake.changes {
    invariant gains.size == years.size()
    invariant every i, listed in gains {
      every day: Date {
        litres_by(day, listed)
          == litres_by(day, (old gains)[i]) + stake.changes[..done].sum(
            earlier => litres_of(stake, earlier, calendar, years.first + i, day)
          )
      }
    }

    year = calendar.year_of(:floating, change.to)
    area_m2 = stake.area_in(calendar, year)
    if area_m2 > 0 {
      gains[year - years.first].push(Gain { date: change.to, litres: i128(area_m2) * change.mm })
    }
  }
}

// A floating year's whole area, its gains, and the glacier's running total as it begins.
data FloatingYear { area_m2: Int, gains: List<Gain>, opening_mm: Fraction }

spec fn FloatingYear.exact_by(self, day: Date) -> Ratio {
  @opening_mm.value().plus(litres_by(day, @gains), @area_m2)
}

// The running total at the end of one of this year's days.
fn FloatingYear.total_by(self, day: Date) -> Fraction {
  claim result.value() == @exact_by(day)

  @opening_mm.plus(@gains.sum(gain => if gain.date <= day { gain.litres } else { 0 }), @area_m2)
}

fn floating_years(calendar: Calendar, years: Years, stakes: [Series]) -> List<FloatingYear> {
  proved require every stake in stakes {
    years.covers(calendar, :floating, stake.counted(calendar))
  }

  claim result.size == years.size()
  claim every i, year in result { year.is_of(calendar, years.first + i, stakes) }

  proof nothing_is_before(calendar, :floating, years, stakes)
  var weighed = List<FloatingYear>(), total_mm = Fraction.zero()
  for i, gains in take gains_by_year(calendar, years, stakes) {
    invariant weighed.size == i
    invariant every at, year in weighed { year.is_of(calendar, years.first + at, stakes) }
    invariant total_mm.value()
      == exact_by(calendar, calendar.last_day(:floating, years.first + i - 1), stakes)

    area_m2 = stakes.sum(stake => stake.area_in(calendar, years.first + i))
    prove area_m2 == whole_area(calendar, years.first + i, stakes)
    year = FloatingYear { area_m2, gains, opening_mm: total_mm }
    proof year_is_right(year, calendar, years.first + i, stakes)
    total_mm = year.total_by(calendar.last_day(:floating, years.first + i))
    weighed.push(year)
  }

  weighed
}

// Returns the glacier's balance in each of one system's years. Rounding the running total, and not
// each year, keeps the errors from adding up.
fn yearly_balances(
  calendar: Calendar,
  years: Years,
  weighed: [FloatingYear],
  tallies: [Tally?],
) -> List<YearTotal> {
  claim follow_running_total(result, calendar, years, weighed, tallies)

  var totals = List<YearTotal>(), total_mm = 0
  for done, year in tallies {
    invariant total_mm == totals.sum(total => amount(total))
    invariant follow_running_total(totals, calendar, years, weighed, tallies[..done])

    if year is some(tally) {
      at = calendar.year_of(:floating, tally.to) - years.first
      rounded = weighed[at].total_by(tally.to).rounded()
      totals.push(Change { from: tally.from, to: tally.to, mm: rounded - total_mm })
      total_mm = rounded
    } else {
      totals.push(none)
    }
  }

  totals
}

// Each of these has an item for every year. A year's area is the whole area in that floating year.
pub data GlacierYears {
  areas_m2: List<Int>,
  balances: List<BalanceYear>,
  measured: List<Coverages>,
}

// Whether the running total is the exact one to the nearest millimetre, both as the year ends and
// without its balance, as the year before ends.
spec fn is_mean(
  balance: Balance,
  calendar: Calendar,
  system: System,
  year: Year,
  stakes: [Series],
) -> Bool {
  exact_by(calendar, balance.last_day, stakes).rounds_to(balance.cumulative_mm)
    and exact_by(calendar, calendar.last_day(system, year - 1), stakes)
      .rounds_to(balance.cumulative_mm - (balance.balance_mm else 0))
    and (balance.balance_mm is none) == (balance.measured_to is none)
    and ledger.is_span(
      balance.measured_from,
      balance.measured_to,
      calendar,
      system,
      year,
      all_changes(calendar, stakes),
    )
}

// Whether every field of these years is right for a glacier with these stakes.
pub spec fn are_years_of(rows: [BalanceYear], calendar: Calendar, stakes: [Series]) -> Bool {
  ledger.follow_calendar(rows, calendar)
    and (every stake in stakes { ledger.reach(rows, calendar, stake.counted(calendar)) })
    and every row in rows {
      is_mean(row.fixed, calendar, :fixed, row.year, stakes)
        and is_mean(row.floating, calendar, :floating, row.year, stakes)
    }
}

// Whether this is the glacier's exact total to the nearest millimetre, once every change is in.
pub spec fn is_total(mm: Int, calendar: Calendar, stakes: [Series]) -> Bool {
  exact_by(calendar, last_field_date, stakes).rounds_to(mm)
}

// Returns the glacier's balance years, from the first that has a counted change to the last.
pub fn glacier_years(calendar: Calendar, stakes: [Series]) -> GlacierYears {
  claim if stakes.is_empty() { result.balances.is_empty() }
  claim result.areas_m2.size == result.balances.size
  claim every i, row in result.balances {
    result.areas_m2[i] == whole_area(calendar, row.year, stakes)
  }

  // Each year is the mean of the changes that were measured within its bounds.
  claim are_years_of(result.balances, calendar, stakes)
  claim result.measured.size == result.balances.size
  claim every i, row in result.balances { result.measured[i].are_of(calendar, row.year, stakes) }

  // Nothing is lost or counted twice, in either system.
  claim is_total(result.balances.sum(row => row.fixed.balance_mm else 0), calendar, stakes)
  claim result.balances.sum(row => row.floating.balance_mm else 0)
    == result.balances.sum(row => row.fixed.balance_mm else 0)

  counted = stakes.map(stake => stake.changes_to_count(calendar))
  var years = Years {}
  for done, changes in counted {
    invariant if done == 0 { years.size() == 0 }

    years.include(calendar, changes)
  }

  fixed = coverage.tallies(calendar, :fixed, years, stakes, counted)
  floating = coverage.tallies(calendar, :floating, years, stakes, counted)
  weighed = floating_years(calendar, years, stakes)
  fixed_mm = yearly_balances(calendar, years, weighed, fixed)
  floating_mm = yearly_balances(calendar, years, weighed, floating)
  balances = ledger.reconcile(calendar, years, fixed_mm, floating_mm)
  proof totals_are_right(fixed_mm, calendar, :fixed, years, weighed, fixed, stakes)
  proof totals_are_right(floating_mm, calendar, :floating, years, weighed, floating, stakes)
  proof fraction.rounds_one_way(
    exact_by(calendar, last_field_date, stakes),
    fixed_mm.sum(total => amount(total)),
    floating_mm.sum(total => amount(total)),
  )
  prove every i, row in balances { is_mean(row.fixed, calendar, :fixed, row.year, stakes) } by {
    row_is_mean(row.fixed, fixed_mm, i, calendar, :fixed, years, stakes)
  }

  prove every i, row in balances {
    is_mean(row.floating, calendar, :floating, row.year, stakes)
  } by {
    row_is_mean(row.floating, floating_mm, i, calendar, :floating, years, stakes)
  }

  GlacierYears {
    areas_m2: weighed.map(year => year.area_m2),
    balances,
    measured: List.filled_by(years.size(), i => Coverages {
      fixed: coverage.of_year(fixed[i]),
      floating: coverage.of_year(floating[i]),
    }),
  }
}
