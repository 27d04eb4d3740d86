// Works out the histories that researchers are sent, from the saved readings.
import format { Flat }
import json { Json }
import time { Date }
import ./calendar { Calendar, System, Year }
import ./ice { UnmeasuredYears }
import ./ledger { Balance, BalanceYear }
import ./state { Stake, State }
import ./water { Change, Density, Reading }
import ./weighting { Coverages, Series }

part proofs/history

pub fn changes_at(state: State, glacier_id: Str, stake_id: Str, stake: Stake) -> List<Change> {
  claim water.are_changes_of(
    result,
    state.readings_of(glacier_id, stake_id),
    stake.ice_density_kg_m3,
  )

  water.changes(state.readings_of(glacier_id, stake_id), stake.ice_density_kg_m3)
}

// A change, with the year that it counts toward in each system.
pub data AssignedChange {
  from: Date,
  to: Date,
  change_mm: Int,
  fixed_year: Year,
  floating_year: Year,
}

spec fn AssignedChange.is_of(self, change: Change, calendar: Calendar) -> Bool {
  @from == change.from
    and @to == change.to
    and @change_mm == change.mm
    and calendar.holds(:fixed, @fixed_year, change.to)
    and calendar.holds(:floating, @floating_year, change.to)
}

// What a researcher can check from a history alone. A change names just the year whose days hold
// its later reading, and if that came after a visit, a later floating year than the visit's.
spec fn AssignedChange.suits(self, row: BalanceYear) -> Bool {
  (row.year == @fixed_year) == (row.fixed.first_day <= @to <= row.fixed.last_day)
    and (row.year == @floating_year) == (row.floating.first_day <= @to <= row.floating.last_day)
    and if row.end_of_summer_visit is some(visit) { (@to > visit) == (@floating_year > row.year) }
}

// What a stake had gained by the end of a day, going by its readings up to then alone.
spec fn gained_by(day: Date, readings: [Reading], ice_density: Density) -> Int {
  water.gained_mm(readings.filter(reading => reading.date <= day), ice_density)
}

// Whether a year says if its ice was measured, or is null because it has no change.
spec fn says_if_ice_measured(balance: Balance, readings: [Reading]) -> Bool {
  balance.ice_measured is some(shown)
    and if balance.measured_from is some(from) and balance.measured_to is some(to) {
      shown == ice.is_measured_between(readings, from, to)
    } else {
      shown is none
    }
}

fn with_ice_measured(balance: Balance, is_measured: Bool) -> Balance {
  Balance { ..balance, ice_measured: some(balance.balance_mm.map(_ => is_measured)) }
}

// A stake's years, each of which says whether its ice was measured.
fn years_with_ice_measured(
  calendar: Calendar,
  changes: [Change],
  readings: [Reading],
) -> List<BalanceYear> {
  proved require water.lie_between(changes, readings)
  proved require every i in 1..readings.size { readings[i - 1].date < readings[i].date }
  claim ledger.are_years_of(result, calendar, changes)
  claim result.sum(row => row.fixed.balance_mm else 0) == changes.sum(change => change.mm)
  claim result.sum(row => row.floating.balance_mm else 0) == changes.sum(change => change.mm)
  claim every row in result {
    says_if_ice_measured(row.fixed, readings) and says_if_ice_measured(row.floating, readings)
  }

  unmeasured_ice = ice.unmeasured_years(calendar, readings)
  rows = ledger.stake_years(calendar, changes)
  prove every row in rows {
    says_if_ice_measured(
      with_ice_measured(row.fixed, not unmeasured_ice.has((:fixed, row.year))),
      readings,
    )
  } by {
    ice_measured_is_right(row.fixed, unmeasured_ice, calendar, :fixed, row.year, changes, readings)
  }

  prove every row in rows {
    says_if_ice_measured(
      with_ice_measured(row.floating, not unmeasured_ice.has((:floating, row.year))),
      readings,
    )
  } by {
    ice_measured_is_right(
      row.floating, unmeasured_ice, calendar, :floating, row.year, changes, readings,
    )
  }

  rows.map(row => BalanceYear {
    ..row,
    fixed: with_ice_measured(row.fixed, not unmeasured_ice.has((:fixed, row.year))),
    floating: with_ice_measured(row.floating, not unmeasured_ice.has((:floating, row.year))),
  })
}

pub data StakeHistory {
  glacier: Text,
  stake: Text,
  total_mm: Int,
  years: List<BalanceYear>,
  changes: List<AssignedChange>,
}

pub StakeHistory is Json

pub fn of_stake(state: State, glacier_id: Str, stake_id: Str) -> StakeHistory {
  claim succeeds
    == (state.glaciers.row(glacier_id) is not none
      and state.stakes.row((glacier_id, stake_id)) is not none)
  claim if succeeds { result.glacier == glacier_id and result.stake == stake_id }

  // It's the history of the saved readings, by the saved visits and density.
  claim if succeeds
      and state.glaciers.row(glacier_id) is some(glacier)
      and state.stakes.row((glacier_id, stake_id)) is some(stake) {
    measured = changes_at(state, glacier_id, stake_id, stake)
    ledger.are_years_of(result.years, glacier.calendar, measured)
      and result.changes.size == measured.size
      and every i, shown in result.changes { shown.is_of(measured[i], glacier.calendar) }
  }

  // The running totals at a year's end are what the readings up to its last day give by themselves.
  // So nothing that's read later is in them, and nothing that's read by then is left out.
  claim if succeeds and state.stakes.row((glacier_id, stake_id)) is some(stake) {
    readings = state.readings_of(glacier_id, stake_id)
    density = stake.ice_density_kg_m3
    result.total_mm == water.gained_mm(readings, density) and every row in result.years {
      row.fixed.cumulative_mm == gained_by(row.fixed.last_day, readings, density)
        and row.floating.cumulative_mm == gained_by(row.floating.last_day, readings, density)
    }
  }

  claim if succeeds {
    readings = state.readings_of(glacier_id, stake_id)
    every row in result.years {
      says_if_ice_measured(row.fixed, readings) and says_if_ice_measured(row.floating, readings)
    }
  }

  claim if succeeds {
    every change in result.changes {
      every row in result.years { change.suits(row) }
    }
  }

  claim if succeeds {
    result.changes.sum(change => change.change_mm) == result.total_mm
      and result.years.sum(row => row.fixed.balance_mm else 0) == result.total_mm
      and result.years.sum(row => row.floating.balance_mm else 0) == result.total_mm
  }

  calendar = state.glacier(glacier_id).calendar
  stake = state.stake(glacier_id, stake_id)
  readings = state.readings_of(glacier_id, stake_id)
  changes = water.changes(readings, stake.ice_density_kg_m3)
  prove every day: Date {
    ledger.measured_by(day, changes) == gained_by(day, readings, stake.ice_density_kg_m3)
  } by {
    later_readings_add_nothing(day, changes, readings, stake.ice_density_kg_m3)
  }

  history = StakeHistory {
    glacier: glacier_id,
    stake: stake_id,
    total_mm: changes.sum(change => change.mm),
    years: years_with_ice_measured(calendar, changes, readings),
    changes: changes.map(change => AssignedChange {
      from: change.from,
      to: change.to,
      change_mm: change.mm,
      fixed_year: calendar.year_of(:fixed, change.to),
      floating_year: calendar.year_of(:floating, change.to),
    }),
  }

  prove every i, shown in history.changes {
    every row in history.years { shown.suits(row) }
  } by {
    change_suits_years(shown, changes[i], history.years, calendar)
  }

  history
}

pub data GlacierYear { balances: Flat<BalanceYear>, area_m2: Int, measured: Coverages }
pub data GlacierHistory { glacier: Text, area_m2: Int, total_mm: Int, years: List<GlacierYear> }
pub GlacierHistory is Json

// Each of a glacier's stakes once, with its saved areas and the changes between its saved readings.
pub fn series_of(state: State, glacier_id: Str) -> List<Series> {
  claim succeeds == (state.glaciers.row(glacier_id) is not none)
  claim if succeeds {
    every i in 1..result.size { result[i - 1].stake_id < result[i].stake_id }
  }

  claim if succeeds {
    every id: Text {
      if state.stakes.row((glacier_id, id)) is not none {
        any series in result { series.stake_id == id }
      }
    }
  }

  claim if succeeds {
    every series in result {
      state.stakes.row((glacier_id, series.stake_id)) is some(stake)
        and series.area_m2 == stake.area_m2
        and series.areas == stake.areas
        and series.changes == changes_at(state, glacier_id, series.stake_id, stake)
    }
  }

  claim if succeeds and state.glaciers.row(glacier_id) is some(glacier) {
    every series in result {
      ice.are_unmeasured_years(
        series.unmeasured_ice,
        glacier.calendar,
        state.readings_of(glacier_id, series.stake_id),
      )
    }
  }

  calendar = state.glacier(glacier_id).calendar
  state.stakes_of(glacier_id).map(((stake_id, stake)) => {
    readings = state.readings_of(glacier_id, stake_id)
    Series {
      stake_id,
      area_m2: stake.area_m2,
      areas: stake.areas,
      changes: water.changes(readings, stake.ice_density_kg_m3),
      unmeasured_ice: ice.unmeasured_years(calendar, readings),
    }
  })
}

pub fn of_glacier(state: State, glacier_id: Str) -> GlacierHistory {
  claim succeeds == (state.glaciers.row(glacier_id) is not none)

  // It's the history of all the saved stakes, by the saved visits.
  claim if succeeds and state.glaciers.row(glacier_id) is some(glacier) {
    all = series_of(state, glacier_id)
    result.glacier == glacier_id
      and result.area_m2 == (result.years.last()?.area_m2 else 0)
      and (if all.is_empty() { result.total_mm == 0 and result.years.is_empty() })
      and weighting.is_total(result.total_mm, glacier.calendar, all)
      and weighting.are_years_of(
        result.years.map(year => year.balances.value),
        glacier.calendar,
        all,
      )
      and every year in result.years {
        year.area_m2 == weighting.whole_area(glacier.calendar, year.balances.value.year, all)
          and year.measured.are_of(glacier.calendar, year.balances.value.year, all)
      }
  }

  claim if succeeds {
    result.years.sum(year => year.balances.value.fixed.balance_mm else 0) == result.total_mm
      and result.years.sum(year => year.balances.value.floating.balance_mm else 0)
        == result.total_mm
  }

  stakes = series_of(state, glacier_id)
  combined = weighting.glacier_years(state.glacier(glacier_id).calendar, stakes)
  var years = List<GlacierYear>()
  for i, balances in combined.balances {
    years.push(GlacierYear {
      balances: Flat(balances),
      area_m2: combined.areas_m2[i],
      measured: combined.measured[i],
    })
  }

  prove identical(years.map(year => year.balances.value), combined.balances)
  GlacierHistory {
    glacier: glacier_id,
    area_m2: combined.areas_m2.last() else 0,
    total_mm: combined.balances.sum(row => row.fixed.balance_mm else 0),
    years,
  }
}
