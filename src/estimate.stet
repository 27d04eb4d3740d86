// Works out the estimates that researchers are sent, from the same changes as the histories.
import json { Json }
import ./calendar { Calendar, YearEnd }
import ./history
import ./ledger { BalanceYear }
import ./seasons { EstimatedYear }
import ./series
import ./sharing
import ./state { State }
import ./water { Change }
import ./weighting { Network }

part proofs/estimate

// Whether each estimated year has the same running total as the history's fixed one, unless a
// change covers both its last day and the next.
spec fn meet(estimated: [EstimatedYear], recorded: [BalanceYear], changes: [Change]) -> Bool {
  every row in estimated {
    if every change in changes { not sharing.is_under_way(change, row.last_day) } {
      every shown in recorded {
        if shown.year == row.year { shown.fixed.cumulative_mm == row.cumulative_mm }
      }
    }
  }
}

pub data StakeEstimate { glacier: Text, stake: Text, total_mm: Int, years: List<EstimatedYear> }
pub StakeEstimate is Json

pub fn of_stake(state: State, glacier_id: Str, stake_id: Str) -> StakeEstimate {
  claim succeeds
    == (state.glaciers.row(glacier_id) is not none
      and state.stakes.row((glacier_id, stake_id)) is not none)

  // It's the estimate of the saved readings, by the saved dates and density.
  claim if succeeds
      and state.glaciers.row(glacier_id) is some(glacier)
      and state.stakes.row((glacier_id, stake_id)) is some(stake) {
    measured = history.changes_at(state, glacier_id, stake_id, stake)
    seasons.are_years_of(result.years, glacier.calendar, glacier.winter_end, :stake(measured))
  }

  // It neither makes nor loses water.
  claim if succeeds { seasons.add_up(result.years, result.total_mm) }
  claim if history.of_stake(state, glacier_id, stake_id) returns recorded {
    succeeds and result.total_mm == recorded.total_mm
  }

  claim if history.of_stake(state, glacier_id, stake_id) returns recorded {
    if succeeds and state.stakes.row((glacier_id, stake_id)) is some(stake) {
      measured = history.changes_at(state, glacier_id, stake_id, stake)
      meet(result.years, recorded.years.map(year => year.balances()), measured)
    }
  }

  glacier = state.glacier(glacier_id)
  changes = history.changes_at(state, glacier_id, stake_id, state.stake(glacier_id, stake_id))
  spec kept = changes
  years = seasons.estimate(glacier.calendar, glacier.winter_end, :stake(changes))
  prove every recorded: List<BalanceYear> {
    if ledger.are_years_of(recorded, glacier.calendar, kept) { meet(years, recorded, kept) }
  } by {
    stake_meets_history(years, recorded, glacier.calendar, glacier.winter_end, kept)
  }

  prove (years.last()?.cumulative_mm else 0) == kept.sum(change => change.mm)
  StakeEstimate {
    glacier: glacier_id,
    stake: stake_id,
    total_mm: years.last()?.cumulative_mm else 0,
    years,
  }
}

pub data GlacierEstimate { glacier: Text, total_mm: Int, years: List<EstimatedYear> }
pub GlacierEstimate is Json

pub fn of_glacier(state: State, glacier_id: Str) -> GlacierEstimate {
  claim succeeds == (state.glaciers.row(glacier_id) is not none)

  // It's the estimate of all the saved stakes, by the saved dates.
  claim if succeeds and state.glaciers.row(glacier_id) is some(glacier) {
    all = Network(glacier.calendar, history.series_of(state, glacier_id))
    seasons.are_years_of(result.years, glacier.calendar, glacier.winter_end, :glacier(all))
  }

  // It neither makes nor loses water.
  claim if succeeds { seasons.add_up(result.years, result.total_mm) }
  claim if history.of_glacier(state, glacier_id) returns recorded {
    succeeds and result.total_mm == recorded.total_mm
  }

  claim if history.of_glacier(state, glacier_id) returns recorded {
    if succeeds and state.glaciers.row(glacier_id) is some(glacier) {
      counted = series.all_changes(glacier.calendar, history.series_of(state, glacier_id))
      meet(result.years, recorded.years.map(year => year.balances.value), counted)
    }
  }

  glacier = state.glacier(glacier_id)
  network = Network(glacier.calendar, history.series_of(state, glacier_id))
  spec kept = network
  years = seasons.estimate(glacier.calendar, glacier.winter_end, :glacier(network))
  prove every recorded: List<BalanceYear> {
    if weighting.are_years_of(recorded, kept.calendar, kept.stakes) {
      meet(years, recorded, series.all_changes(kept.calendar, kept.stakes))
    }
  } by {
    glacier_meets_history(years, recorded, glacier.winter_end, kept)
  }

  GlacierEstimate { glacier: glacier_id, total_mm: years.last()?.cumulative_mm else 0, years }
}
