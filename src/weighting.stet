// Combines a glacier's stakes into its glacier-wide balance, which is their mean weighted by area.
//
// The mean is always over the whole glacier. A stake that wasn't read in some year isn't filled in
// from the others, because its next reading measures that year's change, which would count it
// twice.
import json { Json }
import time { Date }
import ./calendar { Calendar, FieldDate, System, Year }
import ./ledger { amount, Balance, BalanceYear, YearTotal, Years }
import ./water { Change }

part proofs/weighting

pub type Area = Int where 1 <= it <= 1_000_000_000_000

// A stake's changes, and the part of the glacier that it stands for.
pub data Series { stake_id: Text, area_m2: Area, changes: List<Change> }

// What the stakes measured in one year. A millimetre of water over a square metre is a litre, so
// nothing here is rounded.
data Tally { from: FieldDate, to: FieldDate, litres: i128, area_m2: Int, stakes: Map<Text, Int> }

fn litres(tally: Tally?) -> i128 { tally?.litres else 0 }

fn add(edit year: Tally?, stake: Series, total: Change) {
  claim litres(year) == litres(old year) + stake.area_m2 * total.mm
  claim is_added(year, old year, stake, total)

  var tally = year.take()
    else Tally { from: total.from, to: total.to, litres: 0, area_m2: 0, stakes: Map() }
  tally.from = min(tally.from, total.from)
  tally.to = max(tally.to, total.to)
  tally.litres += i128(stake.area_m2) * total.mm
  tally.area_m2 += stake.area_m2
  tally.stakes[stake.stake_id] = total.mm
  year = tally
}

// The litres that the whole glacier gained, from each stake's first reading to its last.
pub spec fn total_litres(stakes: [Series]) -> Int {
  stakes.sum(stake => stake.area_m2 * stake.changes.sum(change => change.mm))
}

// The litres that were measured within a year's bounds.
pub spec fn owed_litres(calendar: Calendar, system: System, year: Year, stakes: [Series]) -> Int {
  stakes.sum(stake => stake.area_m2 * ledger.owed(calendar, system, year, stake.changes))
}

// The litres that had been measured by the end of a day.
pub spec fn litres_by(day: Date, stakes: [Series]) -> Int {
  stakes.sum(stake => stake.area_m2 * ledger.measured_by(day, stake.changes))
}

spec fn all_changes(stakes: [Series]) -> [Change] { stakes.flat_map(stake => stake.changes) }

spec fn Series.is_measured(self, calendar: Calendar, system: System, year: Year) -> Bool {
  any change in @changes { calendar.holds(system, year, change.to) }
}

spec fn measured_area(calendar: Calendar, system: System, year: Year, stakes: [Series]) -> Int {
  stakes.sum(stake => if stake.is_measured(calendar, system, year) { stake.area_m2 } else { 0 })
}

// Whether `listed` has just the stakes that were measured in the year, each with its balance.
spec fn lists_stakes(
  listed: Map<Text, Int>,
  calendar: Calendar,
  system: System,
  year: Year,
  stakes: [Series],
) -> Bool {
  (every stake in stakes {
    if stake.is_measured(calendar, system, year) { listed.has(stake.stake_id) }
  })
    and every id: Text {
      if listed.get(id) is some(mm) {
        any stake in stakes {
          stake.stake_id == id
            and stake.is_measured(calendar, system, year)
            and mm == ledger.owed(calendar, system, year, stake.changes)
        }
      }
    }
}

fn tallies(calendar: Calendar, system: System, years: Years, stakes: [Series]) -> List<Tally?> {
  proved require every stake in stakes { years.covers(calendar, system, stake.changes) }
  claim result.size == years.size()
  claim every i, tally in result {
    litres(tally) == owed_litres(calendar, system, years.first + i, stakes)
  }

  claim every i, tally in result { is_tally(tally, calendar, system, years.first + i, stakes) }
  claim every i in 0..result.size {
    result[..i + 1].sum(tally => litres(tally))
      == litres_by(calendar.last_day(system, years.first + i), stakes)
  }

  claim result.sum(tally => litres(tally)) == total_litres(stakes)

  var tallies = List<Tally?>.filled(years.size(), none)
  for done, stake in stakes {
    invariant tallies.sum(tally => litres(tally)) == total_litres(stakes[..done])
    invariant every i, tally in tallies {
      is_tally(tally, calendar, system, years.first + i, stakes[..done])
    }

    totals = ledger.by_year(calendar, system, years, stake.changes)
    for i, total in totals {
      invariant tallies.sum(tally => litres(tally))
        == total_litres(stakes[..done])
          + stake.area_m2 * totals[..i].sum(earlier => amount(earlier))
      invariant every at in 0..i {
        is_tally(tallies[at], calendar, system, years.first + at, stakes[..done + 1])
      }

      invariant every at in i..tallies.size {
        is_tally(tallies[at], calendar, system, years.first + at, stakes[..done])
      }

      spec was = tallies[i]
      if total is some(change) { add(edit tallies[i], stake, change) }
      proof one_more_stake(tallies[i], was, total, calendar, system, years.first + i, stakes, done)
    }
  }

  prove every i, tally in tallies {
    litres(tally) == owed_litres(calendar, system, years.first + i, stakes)
  }

  prove every i in 0..tallies.size {
    tallies[..i + 1].sum(tally => litres(tally))
      == litres_by(calendar.last_day(system, years.first + i), stakes)
  } by {
    litres_run_up(tallies, i + 1, calendar, system, years, stakes)
  }

  tallies
}

// Whether `mm` is this many litres over this area, to the nearest millimetre.
pub spec fn is_nearest(mm: Int, volume: Int, area_m2: Int) -> Bool {
  -area_m2 < 2 * (mm * area_m2 - volume) <= area_m2
}

// Whether it's off by less than a millimetre.
pub spec fn is_near(mm: Int, volume: Int, area_m2: Int) -> Bool {
  -area_m2 < mm * area_m2 - volume < area_m2
}

fn mean_mm(volume: i128, area_m2: Int) -> Int {
  require area_m2 > 0
  claim is_nearest(result, volume, area_m2)

  Int((2 * volume + area_m2).floor_div(2 * i128(area_m2)))
}

// Spreads each year's litres over the glacier. Rounding the running total, and not each year, keeps
// the errors from adding up.
fn spread(years: [Tally?], area_m2: Int) -> List<YearTotal> {
  require area_m2 > 0
  claim result.size == years.size
  claim every i, total in result { is_near(amount(total), litres(years[i]), area_m2) }
  claim is_nearest(result.sum(total => amount(total)), years.sum(year => litres(year)), area_m2)
  claim every i, total in result { total?.from == years[i]?.from and total?.to == years[i]?.to }
  claim every i in 0..result.size {
    is_nearest(
      result[..i + 1].sum(total => amount(total)),
      years[..i + 1].sum(year => litres(year)),
      area_m2,
    )
  }

  var totals = List<YearTotal>(), total_volume = i128(0), total_mm = 0
  for done, year in years {
    invariant total_volume == years[..done].sum(earlier => litres(earlier))
    invariant total_mm == totals.sum(total => amount(total))
    invariant is_nearest(total_mm, total_volume, area_m2)

    if year is some(tally) {
      total_volume += tally.litres
      rounded = mean_mm(total_volume, area_m2)
      totals.push(Change { from: tally.from, to: tally.to, mm: rounded - total_mm })
      total_mm = rounded
    } else {
      totals.push(none)
    }
  }

  totals
}

// The stakes that were measured in a year, each with its balance, and the mean over just their
// area.
pub data Coverage { area_m2: Int, mean_mm: Int?, stakes: Map<Text, Int> }
pub Coverage is Json { writes_null = true }

spec fn Coverage.is_of(
  self,
  calendar: Calendar,
  system: System,
  year: Year,
  stakes: [Series],
) -> Bool {
  @area_m2 == measured_area(calendar, system, year, stakes)
    and lists_stakes(@stakes, calendar, system, year, stakes)
    and if @mean_mm is some(mm) {
      is_nearest(mm, owed_litres(calendar, system, year, stakes), @area_m2)
    } else {
      @area_m2 == 0
    }
}

fn coverage(year: Tally?) -> Coverage {
  tally = year else return Coverage { area_m2: 0, mean_mm: none, stakes: Map() }
  Coverage {
    area_m2: tally.area_m2,
    mean_mm: mean_mm(tally.litres, tally.area_m2),
    stakes: tally.stakes,
  }
}

pub data Coverages { fixed: Coverage, floating: Coverage }

// `balances` and `measured` each have an item for every year.
pub data GlacierYears { area_m2: Int, balances: List<BalanceYear>, measured: List<Coverages> }

// Whether a balance is the stakes' mean over the changes that were measured within the year.
spec fn is_mean(
  balance: Balance,
  calendar: Calendar,
  system: System,
  year: Year,
  stakes: [Series],
) -> Bool {
  area_m2 = stakes.sum(stake => stake.area_m2)
  is_near(balance.balance_mm else 0, owed_litres(calendar, system, year, stakes), area_m2)
    and (balance.balance_mm is none) == (balance.measured_to is none)
    and ledger.is_span(
      balance.measured_from,
      balance.measured_to,
      calendar,
      system,
      year,
      all_changes(stakes),
    )
    and is_nearest(balance.cumulative_mm, litres_by(balance.last_day, stakes), area_m2)
}

// Whether every field of these years is right for a glacier with these stakes.
pub spec fn are_years_of(rows: [BalanceYear], calendar: Calendar, stakes: [Series]) -> Bool {
  ledger.follow_calendar(rows, calendar)
    and (every stake in stakes { ledger.reach(rows, calendar, stake.changes) })
    and every row in rows {
      is_mean(row.fixed, calendar, :fixed, row.year, stakes)
        and is_mean(row.floating, calendar, :floating, row.year, stakes)
    }
}

pub spec fn Coverages.are_of(self, calendar: Calendar, year: Year, stakes: [Series]) -> Bool {
  @fixed.is_of(calendar, :fixed, year, stakes)
    and @floating.is_of(calendar, :floating, year, stakes)
}

// Returns the glacier's balance years, from the first that has a change to the last.
pub fn glacier_years(calendar: Calendar, stakes: [Series]) -> GlacierYears {
  claim result.area_m2 == stakes.sum(stake => stake.area_m2)

  // Each year is the mean of the changes that were measured within its bounds.
  claim are_years_of(result.balances, calendar, stakes)
  claim result.measured.size == result.balances.size
  claim every i, row in result.balances { result.measured[i].are_of(calendar, row.year, stakes) }

  // Nothing is lost or counted twice, in either system.
  claim stakes.is_empty()
    or is_nearest(
      result.balances.sum(row => row.fixed.balance_mm else 0),
      total_litres(stakes),
      result.area_m2,
    )
  claim stakes.is_empty()
    or is_nearest(
      result.balances.sum(row => row.floating.balance_mm else 0),
      total_litres(stakes),
      result.area_m2,
    )

  if stakes.is_empty() {
    return GlacierYears { area_m2: 0, balances: [], measured: [] }
  }

  var years = Years {}
  for stake in stakes { years.include(calendar, stake.changes) }
  fixed = tallies(calendar, :fixed, years, stakes)
  floating = tallies(calendar, :floating, years, stakes)
  area_m2 = stakes.sum(stake => stake.area_m2)
  GlacierYears {
    area_m2,
    balances: ledger.reconcile(calendar, years, spread(fixed, area_m2), spread(floating, area_m2)),
    measured: List.filled_by(years.size(), i => Coverages {
      fixed: coverage(fixed[i]),
      floating: coverage(floating[i]),
    }),
  }
}
