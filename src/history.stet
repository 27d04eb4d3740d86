// Works out the histories that researchers are sent, from the saved readings.
import format { Flat }
import json { Json }
import time { Date }
import ./calendar { Year }
import ./ledger { BalanceYear }
import ./state { Stake, State }
import ./water { Change, Reading }
import ./weighting { Coverages, Series }

fn changes_at(state: State, glacier_id: Str, stake_id: Str, stake: Stake) -> List<Change> {
  var readings = List<Reading>()
  for row in state.readings.all().under((glacier_id, stake_id)) {
    measured = row.value()
    readings.push(Reading { date: row.key().2, found: measured.found, reset: measured.reset })
  }

  water.changes(readings, stake.ice_density_kg_m3)
}

// A change, with the year that it counts toward in each system.
pub data AssignedChange {
  from: Date,
  to: Date,
  change_mm: Int,
  fixed_year: Year,
  floating_year: Year,
}

pub data StakeHistory {
  glacier: Text,
  stake: Text,
  total_mm: Int,
  years: List<BalanceYear>,
  changes: List<AssignedChange>,
}

pub StakeHistory is Json

pub fn of_stake(state: State, glacier_id: Str, stake_id: Str) -> StakeHistory {
  claim if succeeds {
    result.changes.sum(change => change.change_mm) == result.total_mm
      and result.years.sum(row => row.fixed.balance_mm else 0) == result.total_mm
      and result.years.sum(row => row.floating.balance_mm else 0) == result.total_mm
  }

  calendar = state.glacier(glacier_id).calendar
  changes = changes_at(state, glacier_id, stake_id, state.stake(glacier_id, stake_id))
  StakeHistory {
    glacier: glacier_id,
    stake: stake_id,
    total_mm: changes.sum(change => change.mm),
    years: ledger.stake_years(calendar, changes),
    changes: changes.map(change => AssignedChange {
      from: change.from,
      to: change.to,
      change_mm: change.mm,
      fixed_year: calendar.year_of(:fixed, change.to),
      floating_year: calendar.year_of(:floating, change.to),
    }),
  }
}

pub data GlacierYear { balances: Flat<BalanceYear>, measured: Coverages }
pub data GlacierHistory { glacier: Text, area_m2: Int, total_mm: Int, years: List<GlacierYear> }
pub GlacierHistory is Json

pub fn of_glacier(state: State, glacier_id: Str) -> GlacierHistory {
  claim if succeeds {
    result.years.sum(year => year.balances.value.fixed.balance_mm else 0) == result.total_mm
      and result.years.sum(year => year.balances.value.floating.balance_mm else 0)
        == result.total_mm
  }

  stakes = state.stakes_of(glacier_id).map(((stake_id, stake)) => Series {
    stake_id,
    area_m2: stake.area_m2,
    changes: changes_at(state, glacier_id, stake_id, stake),
  })

  combined = weighting.glacier_years(state.glacier(glacier_id).calendar, stakes)
  var years = List<GlacierYear>()
  for i, balances in combined.balances {
    years.push(GlacierYear { balances: Flat(balances), measured: combined.measured[i] })
  }

  GlacierHistory {
    glacier: glacier_id,
    area_m2: combined.area_m2,
    total_mm: combined.balances.sum(row => row.fixed.balance_mm else 0),
    years,
  }
}
