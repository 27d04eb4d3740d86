// Combines a glacier's stakes into its glacier-wide balance. In both systems, a change weighs its
// stake's share of the whole area in the change's floating year. So the systems agree on what each
// change is worth, and what happens to the stakes later can't alter it.
//
// A stake that wasn't read in some year isn't filled in from the others, because its next reading
// measures that year's change, which would count it twice.
import json { Json }
import time { Date }
import ./areas
import ./calendar {
  Calendar, earliest_year, end_of_years, FieldDate, last_field_date, latest_year, System, Year,
}
import ./fraction { Fraction, Ratio }
import ./ledger { amount, Balance, BalanceYear, YearTotal, Years }
import ./series { all_changes, Series, whole_area }
import ./sharing
import ./water { Change }

part network, proofs/network, proofs/past_years, proofs/weighting

// What a change adds to a floating year by the end of a day. A millimetre of water over a square
// metre is a litre, so nothing here is rounded.
spec fn litres_of(stake: Series, change: Change, calendar: Calendar, year: Year, day: Date) -> Int {
  is_in = calendar.holds(:floating, year, change.to) and change.to <= day
  if is_in { stake.stands_for(calendar, year) * change.mm } else { 0 }
}

spec fn stake_litres_in(stake: Series, calendar: Calendar, year: Year, day: Date) -> Int {
  stake.changes.sum(change => litres_of(stake, change, calendar, year, day))
}

spec fn litres_in(calendar: Calendar, year: Year, day: Date, stakes: [Series]) -> Int {
  stakes.sum(stake => stake_litres_in(stake, calendar, year, day))
}

// Adds up each floating year's litres over its whole area, for the years before `end`.
spec fn sum_of_years(calendar: Calendar, end: Int, day: Date, stakes: [Series]) -> Ratio {
  opaque

  decreases end

  year = Year.of(end - 1) else return fraction.no_ratio()
  sum_of_years(calendar, year, day, stakes)
    .plus(litres_in(calendar, year, day, stakes), whole_area(calendar, year, stakes))
}

// The glacier's exact running total at the end of a day, in millimetres.
pub spec fn exact_by(calendar: Calendar, day: Date, stakes: [Series]) -> Ratio {
  sum_of_years(calendar, end_of_years, day, stakes)
}

// A change, over the area that its stake stood for.
data Gain { date: FieldDate, litres: i128 }

spec fn litres_by(day: Date, gains: [Gain]) -> Int {
  gains.sum(gain => if gain.date <= day { gain.litres } else { 0 })
}

// Returns the gains in each of these floating years.
fn gains_by_year(calendar: Calendar, years: Years, stakes: [Series]) -> List<List<Gain>> {
  claim result.size == years.size()
  claim every i, gains in result {
    every day: Date {
      litres_by(day, gains) == litres_in(calendar, years.first + i, day, stakes)
    }
  }

  var gains = List<List<Gain>>.filled(years.size(), [])
  for done, stake in stakes {
    invariant every i, listed in gains {
      every day: Date {
        litres_by(day, listed) == litres_in(calendar, years.first + i, day, stakes[..done])
      }
    }

    add_gains(edit gains, calendar, years, stake)
  }

  gains
}

fn add_gains(edit gains: List<List<Gain>>, calendar: Calendar, years: Years, stake: Series) {
  proved require gains.size == years.size()
  claim gains.size == years.size()
  claim every i, listed in gains {
    every day: Date {
      litres_by(day, listed)
        == litres_by(day, (old gains)[i]) + stake_litres_in(stake, calendar, years.first + i, day)
    }
  }

  for done, change in stake.changes {
    invariant gains.size == years.size()
    invariant every i, listed in gains {
      every day: Date {
        litres_by(day, listed)
          == litres_by(day, (old gains)[i]) + stake.changes[..done].sum(
            earlier => litres_of(stake, earlier, calendar, years.first + i, day)
          )
      }
    }

    year = calendar.year_of(:floating, change.to)
    area_m2 = stake.area_in(calendar, year)
    if area_m2 > 0 {
      gains[year - years.first].push(Gain { date: change.to, litres: i128(area_m2) * change.mm })
    }
  }
}

// A floating year's whole area, its gains, and the glacier's running total as it begins.
data FloatingYear { area_m2: Int, gains: List<Gain>, opening_mm: Fraction }

spec fn FloatingYear.exact_by(self, day: Date) -> Ratio {
  @opening_mm.value().plus(litres_by(day, @gains), @area_m2)
}

// The running total at the end of one of this year's days.
fn FloatingYear.total_by(self, day: Date) -> Fraction {
  claim result.value() == @exact_by(day)

  @opening_mm.plus(@gains.sum(gain => if gain.date <= day { gain.litres } else { 0 }), @area_m2)
}

fn floating_years(calendar: Calendar, years: Years, stakes: [Series]) -> List<FloatingYear> {
  proved require every stake in stakes {
    years.covers(calendar, :floating, stake.counted(calendar))
  }

  claim result.size == years.size()
  claim every i, year in result { year.is_of(calendar, years.first + i, stakes) }

  proof nothing_is_before(calendar, :floating, years, stakes)
  var weighed = List<FloatingYear>(), total_mm = Fraction.zero()
  for i, gains in take gains_by_year(calendar, years, stakes) {
    invariant weighed.size == i
    invariant every at, year in weighed { year.is_of(calendar, years.first + at, stakes) }
    invariant total_mm.value()
      == exact_by(calendar, calendar.last_day(:floating, years.first + i - 1), stakes)

    area_m2 = stakes.sum(stake => stake.area_in(calendar, years.first + i))
    prove area_m2 == whole_area(calendar, years.first + i, stakes)
    year = FloatingYear { area_m2, gains, opening_mm: total_mm }
    proof year_is_right(year, calendar, years.first + i, stakes)
    total_mm = year.total_by(calendar.last_day(:floating, years.first + i))
    weighed.push(year)
  }

  weighed
}

// What the stakes measured in one year, each over the area that weighed its last change in it.
data Tally {
  from: FieldDate,
  to: FieldDate,
  litres: i128,
  area_m2: Int,
  ice_area_m2: Int,
  stakes: Map<Text, Int>,
}

fn add(edit year: Tally?, stake_id: Str, area_m2: Int, total: Change, ice_measured: Bool) {
  claim is_added(year, old year, stake_id, area_m2, total, ice_measured)

  var tally = year.take() else Tally {
    from: total.from,
    to: total.to,
    litres: 0,
    area_m2: 0,
    ice_area_m2: 0,
    stakes: Map(),
  }

  tally.from = min(tally.from, total.from)
  tally.to = max(tally.to, total.to)
  tally.litres += i128(area_m2) * total.mm
  tally.area_m2 += area_m2
  if ice_measured { tally.ice_area_m2 += area_m2 }
  tally.stakes[stake_id] = total.mm
  year = tally
}

spec fn has_change_in(stake: Series, calendar: Calendar, system: System, year: Year) -> Bool {
  any change in stake.counted(calendar) { calendar.holds(system, year, change.to) }
}

// The date of the last of these changes that a year holds.
spec fn last_date(calendar: Calendar, system: System, year: Year, changes: [Change]) -> FieldDate? {
  claim every change in changes {
    if calendar.holds(system, year, change.to) { result is some(date) and change.to <= date }
  }

  claim if result is some(date) {
    any change in changes {
      calendar.holds(system, year, change.to) and change.to == date
    }
  }

  last = changes.last() else return none
  earlier = last_date(calendar, system, year, changes[..changes.size - 1])
  if calendar.holds(system, year, last.to) { max(earlier else last.to, last.to) } else { earlier }
}

// The area that weighed a stake's last change in a year, or 0 if it has none there.
spec fn stake_measured_area(stake: Series, calendar: Calendar, system: System, year: Year) -> Int {
  last = last_date(calendar, system, year, stake.counted(calendar)) else return 0
  stake.stands_for(calendar, calendar.year_of(:floating, last))
}

spec fn measured_area(calendar: Calendar, system: System, year: Year, stakes: [Series]) -> Int {
  stakes.sum(stake => stake_measured_area(stake, calendar, system, year))
}

// The part of that whose stakes have their ice measured in the year.
spec fn ice_area(calendar: Calendar, system: System, year: Year, stakes: [Series]) -> Int {
  stakes.sum(stake => {
    if stake.unmeasured_ice.has((system, year)) {
      0
    } else {
      stake_measured_area(stake, calendar, system, year)
    }
  })
}

// The stakes' balances in a year, each over that area.
spec fn measured_litres(calendar: Calendar, system: System, year: Year, stakes: [Series]) -> Int {
  stakes.sum(stake => {
    stake_measured_area(stake, calendar, system, year)
      * ledger.owed(calendar, system, year, stake.counted(calendar))
  })
}

// Whether `listed` has just the stakes that were measured in the year, each with its balance.
spec fn lists_stakes(
  listed: Map<Text, Int>,
  calendar: Calendar,
  system: System,
  year: Year,
  stakes: [Series],
) -> Bool {
  (every stake in stakes {
    if has_change_in(stake, calendar, system, year) { listed.has(stake.stake_id) }
  })
    and every id: Text {
      if listed.get(id) is some(mm) {
        any stake in stakes {
          stake.stake_id == id
            and has_change_in(stake, calendar, system, year)
            and mm == ledger.owed(calendar, system, year, stake.counted(calendar))
        }
      }
    }
}

fn tallies(
  calendar: Calendar,
  system: System,
  years: Years,
  stakes: [Series],
  counted: [List<Change>],
) -> List<Tally?> {
  proved require counted == stakes.map(stake => stake.counted(calendar))
  proved require every stake in stakes { years.covers(calendar, system, stake.counted(calendar)) }
  claim result.size == years.size()
  claim every i, tally in result { is_tally(tally, calendar, system, years.first + i, stakes) }

  var tallies = List<Tally?>.filled(years.size(), none)
  for done, stake in stakes {
    invariant every i, tally in tallies {
      is_tally(tally, calendar, system, years.first + i, stakes[..done])
    }

    totals = ledger.by_year(calendar, system, years, counted[done])
    for i, total in totals {
      invariant every at in 0..i {
        is_tally(tallies[at], calendar, system, years.first + at, stakes[..done + 1])
      }

      invariant every at in i..tallies.size {
        is_tally(tallies[at], calendar, system, years.first + at, stakes[..done])
      }

      spec was = tallies[i]
      if total is some(change) {
        area_m2 = stake.area_in(calendar, calendar.year_of(:floating, change.to))
        ice_measured = not stake.unmeasured_ice.has((system, years.first + i))
        add(edit tallies[i], stake.stake_id, area_m2, change, ice_measured)
      }

      proof one_more_stake(tallies[i], was, total, calendar, system, years.first + i, stakes, done)
    }
  }

  tallies
}

// Whether `mm` is this many litres over this area, to the nearest millimetre.
spec fn is_nearest(mm: Int, volume: Int, area_m2: Int) -> Bool {
  -area_m2 < 2 * (mm * area_m2 - volume) <= area_m2
}

fn mean_mm(volume: i128, area_m2: Int) -> Int {
  require area_m2 > 0
  claim is_nearest(result, volume, area_m2)

  Int((2 * volume + area_m2).floor_div(2 * i128(area_m2)))
}

// Returns the glacier's balance in each of one system's years. Rounding the running total, and not
// each year, keeps the errors from adding up.
fn spread(
  calendar: Calendar,
  years: Years,
  weighed: [FloatingYear],
  tallies: [Tally?],
) -> List<YearTotal> {
  claim are_spread(result, calendar, years, weighed, tallies)

  var totals = List<YearTotal>(), total_mm = 0
  for done, year in tallies {
    invariant total_mm == totals.sum(total => amount(total))
    invariant are_spread(totals, calendar, years, weighed, tallies[..done])

    if year is some(tally) {
      at = calendar.year_of(:floating, tally.to) - years.first
      rounded = weighed[at].total_by(tally.to).rounded()
      totals.push(Change { from: tally.from, to: tally.to, mm: rounded - total_mm })
      total_mm = rounded
    } else {
      totals.push(none)
    }
  }

  totals
}

// The stakes that were measured in a year, each with its balance, and the mean over just their
// area. `ice_area_m2` is the part of that area where the ice was measured too.
pub data Coverage { area_m2: Int, ice_area_m2: Int, mean_mm: Int?, stakes: Map<Text, Int> }
pub Coverage is Json { writes_null = true }

spec fn Coverage.is_of(
  self,
  calendar: Calendar,
  system: System,
  year: Year,
  stakes: [Series],
) -> Bool {
  @area_m2 == measured_area(calendar, system, year, stakes)
    and @ice_area_m2 == ice_area(calendar, system, year, stakes)
    and lists_stakes(@stakes, calendar, system, year, stakes)
    and if @mean_mm is some(mm) {
      is_nearest(mm, measured_litres(calendar, system, year, stakes), @area_m2)
    } else {
      @area_m2 == 0
    }
}

fn coverage(year: Tally?) -> Coverage {
  tally = year else return Coverage { area_m2: 0, ice_area_m2: 0, mean_mm: none, stakes: Map() }
  Coverage {
    area_m2: tally.area_m2,
    ice_area_m2: tally.ice_area_m2,
    mean_mm: mean_mm(tally.litres, tally.area_m2),
    stakes: tally.stakes,
  }
}

pub data Coverages { fixed: Coverage, floating: Coverage }

// Each of these has an item for every year. A year's area is the whole area in that floating year.
pub data GlacierYears {
  areas_m2: List<Int>,
  balances: List<BalanceYear>,
  measured: List<Coverages>,
}

// Whether the running total is the exact one to the nearest millimetre, both as the year ends and
// without its balance, as the year before ends.
spec fn is_mean(
  balance: Balance,
  calendar: Calendar,
  system: System,
  year: Year,
  stakes: [Series],
) -> Bool {
  exact_by(calendar, balance.last_day, stakes).rounds_to(balance.cumulative_mm)
    and exact_by(calendar, calendar.last_day(system, year - 1), stakes)
      .rounds_to(balance.cumulative_mm - (balance.balance_mm else 0))
    and (balance.balance_mm is none) == (balance.measured_to is none)
    and ledger.is_span(
      balance.measured_from,
      balance.measured_to,
      calendar,
      system,
      year,
      all_changes(calendar, stakes),
    )
}

// Whether every field of these years is right for a glacier with these stakes.
pub spec fn are_years_of(rows: [BalanceYear], calendar: Calendar, stakes: [Series]) -> Bool {
  ledger.follow_calendar(rows, calendar)
    and (every stake in stakes { ledger.reach(rows, calendar, stake.counted(calendar)) })
    and every row in rows {
      is_mean(row.fixed, calendar, :fixed, row.year, stakes)
        and is_mean(row.floating, calendar, :floating, row.year, stakes)
    }
}

pub spec fn Coverages.are_of(self, calendar: Calendar, year: Year, stakes: [Series]) -> Bool {
  @fixed.is_of(calendar, :fixed, year, stakes)
    and @floating.is_of(calendar, :floating, year, stakes)
}

// Whether this is the glacier's exact total to the nearest millimetre, once every change is in.
pub spec fn is_total(mm: Int, calendar: Calendar, stakes: [Series]) -> Bool {
  exact_by(calendar, last_field_date, stakes).rounds_to(mm)
}

// Returns the glacier's balance years, from the first that has a counted change to the last.
pub fn glacier_years(calendar: Calendar, stakes: [Series]) -> GlacierYears {
  claim if stakes.is_empty() { result.balances.is_empty() }
  claim result.areas_m2.size == result.balances.size
  claim every i, row in result.balances {
    result.areas_m2[i] == whole_area(calendar, row.year, stakes)
  }

  // Each year is the mean of the changes that were measured within its bounds.
  claim are_years_of(result.balances, calendar, stakes)
  claim result.measured.size == result.balances.size
  claim every i, row in result.balances { result.measured[i].are_of(calendar, row.year, stakes) }

  // Nothing is lost or counted twice, in either system.
  claim is_total(result.balances.sum(row => row.fixed.balance_mm else 0), calendar, stakes)
  claim result.balances.sum(row => row.floating.balance_mm else 0)
    == result.balances.sum(row => row.fixed.balance_mm else 0)

  counted = stakes.map(stake => stake.changes_to_count(calendar))
  var years = Years {}
  for done, changes in counted {
    invariant if done == 0 { years.size() == 0 }

    years.include(calendar, changes)
  }

  fixed = tallies(calendar, :fixed, years, stakes, counted)
  floating = tallies(calendar, :floating, years, stakes, counted)
  weighed = floating_years(calendar, years, stakes)
  fixed_mm = spread(calendar, years, weighed, fixed)
  floating_mm = spread(calendar, years, weighed, floating)
  balances = ledger.reconcile(calendar, years, fixed_mm, floating_mm)
  proof totals_are_right(fixed_mm, calendar, :fixed, years, weighed, fixed, stakes)
  proof totals_are_right(floating_mm, calendar, :floating, years, weighed, floating, stakes)
  proof fraction.rounds_one_way(
    exact_by(calendar, last_field_date, stakes),
    fixed_mm.sum(total => amount(total)),
    floating_mm.sum(total => amount(total)),
  )
  prove every i, row in balances { is_mean(row.fixed, calendar, :fixed, row.year, stakes) } by {
    row_is_mean(row.fixed, fixed_mm, i, calendar, :fixed, years, stakes)
  }

  prove every i, row in balances {
    is_mean(row.floating, calendar, :floating, row.year, stakes)
  } by {
    row_is_mean(row.floating, floating_mm, i, calendar, :floating, years, stakes)
  }

  GlacierYears {
    areas_m2: weighed.map(year => year.area_m2),
    balances,
    measured: List.filled_by(years.size(), i => Coverages {
      fixed: coverage(fixed[i]),
      floating: coverage(floating[i]),
    }),
  }
}
