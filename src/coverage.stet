// Works out the `measured` part of a glacier's year: which stakes have a change in it, over what
// area, and their mean. weighting.stet takes the year's dates from the same tally.
import json { Json }
import ./calendar { Calendar, FieldDate, System, Year }
import ./ledger { amount, YearTotal, Years }
import ./series { all_changes, Series }
import ./water { Change }

part proofs/coverage

// What the stakes measured in one year, each over the area that weighed its last change in it.
pub type Tally {
  pub readonly from: FieldDate,
  pub readonly to: FieldDate,
  litres: i128,
  area_m2: Int,
  ice_area_m2: Int,
  stakes: Map<Text, Int>,
}

// Counts one more stake in a year, given all of its changes in that year as one.
fn add_stake(edit year: Tally?, stake_id: Str, area_m2: Int, total: Change, ice_measured: Bool) {
  claim is_added(year, old year, stake_id, area_m2, total, ice_measured)

  var tally = year.take() else Tally {
    from: total.from,
    to: total.to,
    litres: 0,
    area_m2: 0,
    ice_area_m2: 0,
    stakes: Map(),
  }

  tally.from = min(tally.from, total.from)
  tally.to = max(tally.to, total.to)
  tally.litres += i128(area_m2) * total.mm
  tally.area_m2 += area_m2
  if ice_measured { tally.ice_area_m2 += area_m2 }
  tally.stakes[stake_id] = total.mm
  year = tally
}

spec fn has_change_in(stake: Series, calendar: Calendar, system: System, year: Year) -> Bool {
  any change in stake.counted(calendar) { calendar.holds(system, year, change.to) }
}

// The date of the last of these changes that a year holds.
spec fn last_date(calendar: Calendar, system: System, year: Year, changes: [Change]) -> FieldDate? {
  claim every change in changes {
    if calendar.holds(system, year, change.to) { result is some(date) and change.to <= date }
  }

  claim if result is some(date) {
    any change in changes {
      calendar.holds(system, year, change.to) and change.to == date
    }
  }

  last = changes.last() else return none
  earlier = last_date(calendar, system, year, changes[..changes.size - 1])
  if calendar.holds(system, year, last.to) { max(earlier else last.to, last.to) } else { earlier }
}

// The area that weighed a stake's last change in a year, or 0 if it has none there.
spec fn stake_measured_area(stake: Series, calendar: Calendar, system: System, year: Year) -> Int {
  last = last_date(calendar, system, year, stake.counted(calendar)) else return 0
  stake.stands_for(calendar, calendar.year_of(:floating, last))
}

spec fn measured_area(calendar: Calendar, system: System, year: Year, stakes: [Series]) -> Int {
  stakes.sum(stake => stake_measured_area(stake, calendar, system, year))
}

// The part of that whose stakes have their ice measured in the year.
spec fn ice_area(calendar: Calendar, system: System, year: Year, stakes: [Series]) -> Int {
  stakes.sum(stake => {
    if stake.unmeasured_ice.has((system, year)) {
      0
    } else {
      stake_measured_area(stake, calendar, system, year)
    }
  })
}

// The stakes' balances in a year, each over that area.
spec fn measured_litres(calendar: Calendar, system: System, year: Year, stakes: [Series]) -> Int {
  stakes.sum(stake => {
    stake_measured_area(stake, calendar, system, year)
      * ledger.owed(calendar, system, year, stake.counted(calendar))
  })
}

// Whether `listed` has just the stakes that were measured in the year, each with its balance.
spec fn lists_stakes(
  listed: Map<Text, Int>,
  calendar: Calendar,
  system: System,
  year: Year,
  stakes: [Series],
) -> Bool {
  (every stake in stakes {
    if has_change_in(stake, calendar, system, year) { listed.has(stake.stake_id) }
  })
    and every id: Text {
      if listed.get(id) is some(mm) {
        any stake in stakes {
          stake.stake_id == id
            and has_change_in(stake, calendar, system, year)
            and mm == ledger.owed(calendar, system, year, stake.counted(calendar))
        }
      }
    }
}

// Whether this is the year's tally of just these stakes.
pub spec fn is_tally(
  tally: Tally?,
  calendar: Calendar,
  system: System,
  year: Year,
  stakes: [Series],
) -> Bool {
  opaque
  (tally?.litres else 0) == measured_litres(calendar, system, year, stakes)
    and ledger.is_span(
      tally?.from,
      tally?.to,
      calendar,
      system,
      year,
      all_changes(calendar, stakes),
    )
    and (tally?.area_m2 else 0) == measured_area(calendar, system, year, stakes)
    and (tally?.ice_area_m2 else 0) == ice_area(calendar, system, year, stakes)
    and if tally is some(found) {
      found.area_m2 > 0 and lists_stakes(found.stakes, calendar, system, year, stakes)
    } else {
      every stake in stakes { not has_change_in(stake, calendar, system, year) }
    }
}

// Returns a tally for each of `years`, or none if it has no change. `counted` has each stake's
// changes that count.
pub fn tallies(
  calendar: Calendar,
  system: System,
  years: Years,
  stakes: [Series],
  counted: [List<Change>],
) -> List<Tally?> {
  proved require counted == stakes.map(stake => stake.counted(calendar))
  proved require every stake in stakes { years.covers(calendar, system, stake.counted(calendar)) }
  claim result.size == years.size()
  claim every i, tally in result { is_tally(tally, calendar, system, years.first + i, stakes) }

  var tallies = List<Tally?>.filled(years.size(), none)
  for done, stake in stakes {
    invariant every i, tally in tallies {
      is_tally(tally, calendar, system, years.first + i, stakes[..done])
    }

    totals = ledger.by_year(calendar, system, years, counted[done])
    for i, total in totals {
      invariant every at in 0..i {
        is_tally(tallies[at], calendar, system, years.first + at, stakes[..done + 1])
      }

      invariant every at in i..tallies.size {
        is_tally(tallies[at], calendar, system, years.first + at, stakes[..done])
      }

      spec was = tallies[i]
      if total is some(change) {
        area_m2 = stake.area_in(calendar, calendar.year_of(:floating, change.to))
        ice_measured = not stake.unmeasured_ice.has((system, years.first + i))
        add_stake(edit tallies[i], stake.stake_id, area_m2, change, ice_measured)
      }

      proof one_more_stake(tallies[i], was, total, calendar, system, years.first + i, stakes, done)
    }
  }

  tallies
}

// Whether `mm` is this many litres over this area, to the nearest millimetre.
pub spec fn is_nearest(mm: Int, volume: Int, area_m2: Int) -> Bool {
  -area_m2 < 2 * (mm * area_m2 - volume) <= area_m2
}

fn mean_mm(volume: i128, area_m2: Int) -> Int {
  require area_m2 > 0
  claim is_nearest(result, volume, area_m2)

  Int((2 * volume + area_m2).floor_div(2 * i128(area_m2)))
}

// The stakes that were measured in a year, each with its balance, and the mean over just their
// area. `ice_area_m2` is the part of that area where the ice was measured too.
pub data Coverage { area_m2: Int, ice_area_m2: Int, mean_mm: Int?, stakes: Map<Text, Int> }
pub Coverage is Json { writes_null = true }

spec fn Coverage.is_of(
  self,
  calendar: Calendar,
  system: System,
  year: Year,
  stakes: [Series],
) -> Bool {
  @area_m2 == measured_area(calendar, system, year, stakes)
    and @ice_area_m2 == ice_area(calendar, system, year, stakes)
    and lists_stakes(@stakes, calendar, system, year, stakes)
    and if @mean_mm is some(mm) {
      is_nearest(mm, measured_litres(calendar, system, year, stakes), @area_m2)
    } else {
      @area_m2 == 0
    }
}

pub fn of_year(year: Tally?) -> Coverage {
  tally = year else return Coverage { area_m2: 0, ice_area_m2: 0, mean_mm: none, stakes: Map() }
  Coverage {
    area_m2: tally.area_m2,
    ice_area_m2: tally.ice_area_m2,
    mean_mm: mean_mm(tally.litres, tally.area_m2),
    stakes: tally.stakes,
  }
}

pub data Coverages { fixed: Coverage, floating: Coverage }

pub spec fn Coverages.are_of(self, calendar: Calendar, year: Year, stakes: [Series]) -> Bool {
  @fixed.is_of(calendar, :fixed, year, stakes)
    and @floating.is_of(calendar, :floating, year, stakes)
}
