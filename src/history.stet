// Works out the histories that researchers are sent, from the saved readings.
import format { Flat }
import json { Json }
import time { Date }
import ./calendar { Calendar, System, Year }
import ./coverage { Coverages }
import ./ice { UnmeasuredYears }
import ./ledger { Balance, BalanceYear }
import ./series { Series, whole_area }
import ./state { Stake, State }
import ./water { Change, Density, Reading }
import ./weighting

part proofs/history

pub fn changes_at(state: State, glacier_id: Str, stake_id: Str, stake: Stake) -> List<Change> {
  claim water.are_changes_of(
    result,
    state.readings_of(glacier_id, stake_id),
    stake.ice_density_kg_m3,
  )

  water.changes(state.readings_of(glacier_id, stake_id), stake.ice_density_kg_m3)
}

// A change, with the year that it counts toward in each system.
pub data AssignedChange {
  from: Date,
  to: Date,
  change_mm: Int,
  fixed_year: Year,
  floating_year: Year,
}

spec fn AssignedChange.is_of(self, change: Change, calendar: Calendar) -> Bool {
  @from == change.from
    and @to == change.to
    and @change_mm == change.mm
    and calendar.holds(:fixed, @fixed_year, change.to)
    and calendar.holds(:floating, @floating_year, change.to)
}

// What a researcher can check from a history alone. A change names just the year whose days hold
// its later reading, and if that came after a visit, a later floating year than the visit's.
spec fn AssignedChange.suits(self, row: BalanceYear) -> Bool {
  (row.year == @fixed_year) == (row.fixed.first_day <= @to <= row.fixed.last_day)
    and (row.year == @floating_year) == (row.floating.first_day <= @to <= row.floating.last_day)
    and if row.end_of_summer_visit is some(visit) { (@to > visit) == (@floating_year > row.year) }
}

// What a stake had gained by the end of a day, going by its readings up to then alone.
spec fn gained_by(day: Date, readings: [Reading], ice_density: Density) -> Int {
  water.gained_mm(readings.filter(reading => reading.date <= day), ice_density)
}

// One of a stake's years in one system. `ice_measured` is none if the year has no change.
pub data StakeBalance { balance: Flat<Balance>, ice_measured: Bool? }
pub StakeBalance is Json { writes_null = true }

spec fn StakeBalance.says_if_ice_measured(self, readings: [Reading]) -> Bool {
  if @balance.value.measured_from is some(from) and @balance.value.measured_to is some(to) {
    @ice_measured == ice.is_measured_between(readings, from, to)
  } else {
    @ice_measured is none
  }
}

fn stake_balance(
  balance: Balance,
  system: System,
  year: Year,
  unmeasured: UnmeasuredYears,
) -> StakeBalance {
  ice_measured = balance.balance_mm.map(_ => not unmeasured.has((system, year)))
  StakeBalance { balance: Flat(balance), ice_measured }
}

// A `BalanceYear` whose two parts each say whether the ice was measured.
pub data StakeYear {
  year: Year,
  end_of_summer_visit: Date?,
  fixed: StakeBalance,
  floating: StakeBalance,
  carried_forward_mm: Int,
}

pub StakeYear is Json { writes_null = true }

// The part that a glacier's years have too.
pub fn StakeYear.balances(self) -> BalanceYear {
  BalanceYear {
    year: @year,
    end_of_summer_visit: @end_of_summer_visit,
    fixed: @fixed.balance.value,
    floating: @floating.balance.value,
    carried_forward_mm: @carried_forward_mm,
  }
}

fn stake_years(calendar: Calendar, changes: [Change], readings: [Reading]) -> List<StakeYear> {
  proved require water.lie_between(changes, readings)
  proved require every i in 1..readings.size { readings[i - 1].date < readings[i].date }
  claim ledger.are_years_of(result.map(year => year.balances()), calendar, changes)
  claim result.sum(year => year.fixed.balance.value.balance_mm else 0)
    == changes.sum(change => change.mm)
  claim result.sum(year => year.floating.balance.value.balance_mm else 0)
    == changes.sum(change => change.mm)
  claim every year in result {
    year.fixed.says_if_ice_measured(readings) and year.floating.says_if_ice_measured(readings)
  }

  unmeasured = ice.unmeasured_years(calendar, readings)
  rows = ledger.stake_years(calendar, changes)
  prove every row in rows {
    stake_balance(row.fixed, :fixed, row.year, unmeasured).says_if_ice_measured(readings)
  } by {
    ice_measured_is_right(row.fixed, unmeasured, calendar, :fixed, row.year, changes, readings)
  }

  prove every row in rows {
    stake_balance(row.floating, :floating, row.year, unmeasured).says_if_ice_measured(readings)
  } by {
    ice_measured_is_right(
      row.floating, unmeasured, calendar, :floating, row.year, changes, readings,
    )
  }

  years = rows.map(row => StakeYear {
    year: row.year,
    end_of_summer_visit: row.end_of_summer_visit,
    fixed: stake_balance(row.fixed, :fixed, row.year, unmeasured),
    floating: stake_balance(row.floating, :floating, row.year, unmeasured),
    carried_forward_mm: row.carried_forward_mm,
  })

  prove identical(years.map(year => year.balances()), rows)
  years
}

pub data StakeHistory {
  glacier: Text,
  stake: Text,
  total_mm: Int,
  years: List<StakeYear>,
  changes: List<AssignedChange>,
}

pub StakeHistory is Json

pub fn of_stake(state: State, glacier_id: Str, stake_id: Str) -> StakeHistory {
  claim succeeds
    == (state.glaciers.row(glacier_id) is not none
      and state.stakes.row((glacier_id, stake_id)) is not none)
  claim if succeeds { result.glacier == glacier_id and result.stake == stake_id }

  // It's the history of the saved readings, by the saved visits and density.
  claim if succeeds
      and state.glaciers.row(glacier_id) is some(glacier)
      and state.stakes.row((glacier_id, stake_id)) is some(stake) {
    measured = changes_at(state, glacier_id, stake_id, stake)
    ledger.are_years_of(result.years.map(year => year.balances()), glacier.calendar, measured)
      and result.changes.size == measured.size
      and every i, shown in result.changes { shown.is_of(measured[i], glacier.calendar) }
  }

  // The running totals at a year's end are what the readings up to its last day give by themselves.
  // So nothing that's read later is in them, and nothing that's read by then is left out.
  claim if succeeds and state.stakes.row((glacier_id, stake_id)) is some(stake) {
    readings = state.readings_of(glacier_id, stake_id)
    density = stake.ice_density_kg_m3
    result.total_mm == water.gained_mm(readings, density) and every year in result.years {
      BalanceYear { fixed, floating, .. } = year.balances()
      fixed.cumulative_mm == gained_by(fixed.last_day, readings, density)
        and floating.cumulative_mm == gained_by(floating.last_day, readings, density)
    }
  }

  claim if succeeds {
    readings = state.readings_of(glacier_id, stake_id)
    every year in result.years {
      year.fixed.says_if_ice_measured(readings) and year.floating.says_if_ice_measured(readings)
    }
  }

  claim if succeeds {
    every change in result.changes {
      every year in result.years { change.suits(year.balances()) }
    }
  }

  claim if succeeds {
    result.changes.sum(change => change.change_mm) == result.total_mm
      and result.years.sum(year => year.fixed.balance.value.balance_mm else 0) == result.total_mm
      and result.years.sum(year => year.floating.balance.value.balance_mm else 0) == result.total_mm
  }

  calendar = state.glacier(glacier_id).calendar
  stake = state.stake(glacier_id, stake_id)
  readings = state.readings_of(glacier_id, stake_id)
  changes = water.changes(readings, stake.ice_density_kg_m3)
  prove every day: Date {
    ledger.measured_by(day, changes) == gained_by(day, readings, stake.ice_density_kg_m3)
  } by {
    later_readings_add_nothing(day, changes, readings, stake.ice_density_kg_m3)
  }

  history = StakeHistory {
    glacier: glacier_id,
    stake: stake_id,
    total_mm: changes.sum(change => change.mm),
    years: stake_years(calendar, changes, readings),
    changes: changes.map(change => AssignedChange {
      from: change.from,
      to: change.to,
      change_mm: change.mm,
      fixed_year: calendar.year_of(:fixed, change.to),
      floating_year: calendar.year_of(:floating, change.to),
    }),
  }

  prove every i, shown in history.changes {
    every year in history.years { shown.suits(year.balances()) }
  } by {
    change_suits_years(shown, changes[i], history.years.map(it => it.balances()), calendar)
  }

  history
}

pub data GlacierYear { balances: Flat<BalanceYear>, area_m2: Int, measured: Coverages }
pub data GlacierHistory { glacier: Text, area_m2: Int, total_mm: Int, years: List<GlacierYear> }
pub GlacierHistory is Json

// Each of a glacier's stakes once, with its saved areas and the changes between its saved readings.
pub fn series_of(state: State, glacier_id: Str) -> List<Series> {
  claim succeeds == (state.glaciers.row(glacier_id) is not none)
  claim if succeeds {
    every i in 1..result.size { result[i - 1].stake_id < result[i].stake_id }
  }

  claim if succeeds {
    every id: Text {
      if state.stakes.row((glacier_id, id)) is not none {
        any series in result { series.stake_id == id }
      }
    }
  }

  claim if succeeds {
    every series in result {
      state.stakes.row((glacier_id, series.stake_id)) is some(stake)
        and series.area_m2 == stake.area_m2
        and series.areas == stake.areas
        and series.changes == changes_at(state, glacier_id, series.stake_id, stake)
    }
  }

  claim if succeeds and state.glaciers.row(glacier_id) is some(glacier) {
    every series in result {
      ice.are_unmeasured_years(
        series.unmeasured_ice,
        glacier.calendar,
        state.readings_of(glacier_id, series.stake_id),
      )
    }
  }

  calendar = state.glacier(glacier_id).calendar
  state.stakes_of(glacier_id).map(((stake_id, stake)) => {
    readings = state.readings_of(glacier_id, stake_id)
    Series {
      stake_id,
      area_m2: stake.area_m2,
      areas: stake.areas,
      changes: water.changes(readings, stake.ice_density_kg_m3),
      unmeasured_ice: ice.unmeasured_years(calendar, readings),
    }
  })
}

pub fn of_glacier(state: State, glacier_id: Str) -> GlacierHistory {
  claim succeeds == (state.glaciers.row(glacier_id) is not none)

  // It's the history of all the saved stakes, by the saved visits.
  claim if succeeds and state.glaciers.row(glacier_id) is some(glacier) {
    all = series_of(state, glacier_id)
    result.glacier == glacier_id
      and result.area_m2 == (result.years.last()?.area_m2 else 0)
      and (if all.is_empty() { result.total_mm == 0 and result.years.is_empty() })
      and weighting.is_total(result.total_mm, glacier.calendar, all)
      and weighting.are_years_of(
        result.years.map(year => year.balances.value),
        glacier.calendar,
        all,
      )
      and every year in result.years {
        year.area_m2 == whole_area(glacier.calendar, year.balances.value.year, all)
          and year.measured.are_of(glacier.calendar, year.balances.value.year, all)
      }
  }

  claim if succeeds {
    result.years.sum(year => year.balances.value.fixed.balance_mm else 0) == result.total_mm
      and result.years.sum(year => year.balances.value.floating.balance_mm else 0)
        == result.total_mm
  }

  stakes = series_of(state, glacier_id)
  combined = weighting.glacier_years(state.glacier(glacier_id).calendar, stakes)
  var years = List<GlacierYear>()
  for i, balances in combined.balances {
    years.push(GlacierYear {
      balances: Flat(balances),
      area_m2: combined.areas_m2[i],
      measured: combined.measured[i],
    })
  }

  prove identical(years.map(year => year.balances.value), combined.balances)
  GlacierHistory {
    glacier: glacier_id,
    area_m2: combined.areas_m2.last() else 0,
    total_mm: combined.balances.sum(row => row.fixed.balance_mm else 0),
    years,
  }
}
