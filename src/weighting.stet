// Combines a glacier's stakes into its glacier-wide balance, which is their mean weighted by area.
//
// The mean is always over the whole glacier. A stake that wasn't read in some year isn't filled in
// from the others, because its next reading measures that year's change, which would count it
// twice.
import json { Json }
import ./calendar { Calendar, FieldDate, System, Year }
import ./ledger { amount, BalanceYear, YearTotal, Years }
import ./water { Change }

pub type Area = Int where 1 <= it <= 1_000_000_000_000

// A stake's changes, and the part of the glacier that it stands for.
pub data Series { stake_id: Text, area_m2: Area, changes: List<Change> }

// What the stakes measured in one year. A millimetre of water over a square metre is a litre, so
// nothing here is rounded.
data Tally { from: FieldDate, to: FieldDate, litres: i128, area_m2: Int, stakes: Map<Text, Int> }

fn litres(tally: Tally?) -> i128 { tally?.litres else 0 }

fn add(edit year: Tally?, stake: Series, total: Change) {
  claim litres(year) == litres(old year) + stake.area_m2 * total.mm

  var tally = year.take()
    else Tally { from: total.from, to: total.to, litres: 0, area_m2: 0, stakes: Map() }
  tally.from = min(tally.from, total.from)
  tally.to = max(tally.to, total.to)
  tally.litres += i128(stake.area_m2) * total.mm
  tally.area_m2 += stake.area_m2
  tally.stakes[stake.stake_id] = total.mm
  year = tally
}

// The litres that the whole glacier gained, from each stake's first reading to its last.
pub spec fn total_litres(stakes: [Series]) -> Int {
  stakes.sum(stake => stake.area_m2 * stake.changes.sum(change => change.mm))
}

// The litres that were measured within a year's bounds.
pub spec fn owed_litres(calendar: Calendar, system: System, year: Year, stakes: [Series]) -> Int {
  stakes.sum(stake => stake.area_m2 * ledger.owed(calendar, system, year, stake.changes))
}

fn tallies(calendar: Calendar, system: System, years: Years, stakes: [Series]) -> List<Tally?> {
  proved require every stake in stakes { years.covers(calendar, system, stake.changes) }
  claim result.size == years.size()
  claim every i, tally in result {
    litres(tally) == owed_litres(calendar, system, years.first + i, stakes)
  }

  claim result.sum(tally => litres(tally)) == total_litres(stakes)

  var tallies = List<Tally?>.filled(years.size(), none)
  for done, stake in stakes {
    invariant tallies.sum(tally => litres(tally)) == total_litres(stakes[..done])

    totals = ledger.by_year(calendar, system, years, stake.changes)
    for i, total in totals {
      invariant tallies.sum(tally => litres(tally))
        == total_litres(stakes[..done])
          + stake.area_m2 * totals[..i].sum(earlier => amount(earlier))

      if total is some(change) { add(edit tallies[i], stake, change) }
    }
  }

  tallies
}

// Whether `mm` is this many litres over this area, to the nearest millimetre.
pub spec fn is_nearest(mm: Int, volume: Int, area_m2: Int) -> Bool {
  -area_m2 < 2 * (mm * area_m2 - volume) <= area_m2
}

// Whether it's off by less than a millimetre.
pub spec fn is_near(mm: Int, volume: Int, area_m2: Int) -> Bool {
  -area_m2 < mm * area_m2 - volume < area_m2
}

fn mean_mm(volume: i128, area_m2: Int) -> Int {
  require area_m2 > 0
  claim is_nearest(result, volume, area_m2)

  Int((2 * volume + area_m2).floor_div(2 * i128(area_m2)))
}

// Spreads each year's litres over the glacier. Rounding the running total, and not each year, keeps
// the errors from adding up.
fn spread(years: [Tally?], area_m2: Int) -> List<YearTotal> {
  require area_m2 > 0
  claim result.size == years.size
  claim every i, total in result { is_near(amount(total), litres(years[i]), area_m2) }
  claim is_nearest(result.sum(total => amount(total)), years.sum(year => litres(year)), area_m2)

  var totals = List<YearTotal>(), total_volume = i128(0), total_mm = 0
  for done, year in years {
    invariant total_volume == years[..done].sum(earlier => litres(earlier))
    invariant total_mm == totals.sum(total => amount(total))
    invariant is_nearest(total_mm, total_volume, area_m2)

    if year is some(tally) {
      total_volume += tally.litres
      rounded = mean_mm(total_volume, area_m2)
      totals.push(Change { from: tally.from, to: tally.to, mm: rounded - total_mm })
      total_mm = rounded
    } else {
      totals.push(none)
    }
  }

  totals
}

// The stakes that were measured in a year, each with its balance, and the mean over just their
// area.
pub data Coverage { area_m2: Int, mean_mm: Int?, stakes: Map<Text, Int> }
pub Coverage is Json { writes_null = true }

fn coverage(year: Tally?) -> Coverage {
  tally = year else return Coverage { area_m2: 0, mean_mm: none, stakes: Map() }
  Coverage {
    area_m2: tally.area_m2,
    mean_mm: mean_mm(tally.litres, tally.area_m2),
    stakes: tally.stakes,
  }
}

pub data Coverages { fixed: Coverage, floating: Coverage }

// `balances` and `measured` each have an item for every year.
pub data GlacierYears { area_m2: Int, balances: List<BalanceYear>, measured: List<Coverages> }

// Returns the glacier's balance years, from the first that has a change to the last.
pub fn glacier_years(calendar: Calendar, stakes: [Series]) -> GlacierYears {
  claim result.area_m2 == stakes.sum(stake => stake.area_m2)

  // Each year is the mean of the changes that were measured within its bounds.
  claim every row in result.balances {
    is_near(
      row.fixed.balance_mm else 0,
      owed_litres(calendar, :fixed, row.year, stakes),
      result.area_m2,
    )
      and is_near(
        row.floating.balance_mm else 0,
        owed_litres(calendar, :floating, row.year, stakes),
        result.area_m2,
      )
  }

  // Nothing is lost or counted twice, in either system.
  claim stakes.is_empty()
    or is_nearest(
      result.balances.sum(row => row.fixed.balance_mm else 0),
      total_litres(stakes),
      result.area_m2,
    )
  claim stakes.is_empty()
    or is_nearest(
      result.balances.sum(row => row.floating.balance_mm else 0),
      total_litres(stakes),
      result.area_m2,
    )

  if stakes.is_empty() {
    return GlacierYears { area_m2: 0, balances: [], measured: [] }
  }

  var years = Years {}
  for stake in stakes { years.include(calendar, stake.changes) }
  fixed = tallies(calendar, :fixed, years, stakes)
  floating = tallies(calendar, :floating, years, stakes)
  area_m2 = stakes.sum(stake => stake.area_m2)
  GlacierYears {
    area_m2,
    balances: ledger.reconcile(calendar, years, spread(fixed, area_m2), spread(floating, area_m2)),
    measured: List.filled_by(years.size(), i => Coverages {
      fixed: coverage(fixed[i]),
      floating: coverage(floating[i]),
    }),
  }
}
