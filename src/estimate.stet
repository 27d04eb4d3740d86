// Works out the estimates that researchers are sent, from the same changes as the histories.
import json { Json }
import ./history
import ./seasons { EstimatedYear }
import ./state { State }
import ./weighting { Network }

pub data StakeEstimate { glacier: Text, stake: Text, total_mm: Int, years: List<EstimatedYear> }
pub StakeEstimate is Json

pub fn of_stake(state: State, glacier_id: Str, stake_id: Str) -> StakeEstimate {
  glacier = state.glacier(glacier_id)
  changes = history.changes_at(state, glacier_id, stake_id, state.stake(glacier_id, stake_id))
  years = seasons.estimate(glacier.calendar, glacier.winter_end, :stake(changes))
  StakeEstimate {
    glacier: glacier_id,
    stake: stake_id,
    total_mm: years.last()?.cumulative_mm else 0,
    years,
  }
}

pub data GlacierEstimate { glacier: Text, total_mm: Int, years: List<EstimatedYear> }
pub GlacierEstimate is Json

pub fn of_glacier(state: State, glacier_id: Str) -> GlacierEstimate {
  glacier = state.glacier(glacier_id)
  network = Network(glacier.calendar, history.series_of(state, glacier_id))
  years = seasons.estimate(glacier.calendar, glacier.winter_end, :glacier(network))
  GlacierEstimate { glacier: glacier_id, total_mm: years.last()?.cumulative_mm else 0, years }
}
