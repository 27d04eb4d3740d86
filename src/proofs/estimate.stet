// The lemmas behind the claims in estimate.stet.
part of estimate

proof fn stake_meets_history(
  estimated: [EstimatedYear],
  recorded: [BalanceYear],
  calendar: Calendar,
  winter_end: YearEnd?,
  changes: List<Change>,
) {
  require seasons.are_years_of(estimated, calendar, winter_end, :stake(changes))
  require ledger.are_years_of(recorded, calendar, changes)
  claim meet(estimated, recorded, changes)

  prove every row in estimated {
    if every change in changes { not sharing.is_under_way(change, row.last_day) } {
      row.cumulative_mm == ledger.measured_by(row.last_day, changes)
    }
  } by {
    seasons.given_is_measured(:stake(changes), row.last_day)
  }
}

proof fn glacier_meets_history(
  estimated: [EstimatedYear],
  recorded: [BalanceYear],
  winter_end: YearEnd?,
  network: Network,
) {
  require seasons.are_years_of(estimated, network.calendar, winter_end, :glacier(network))
  require weighting.are_years_of(recorded, network.calendar, network.stakes)
  claim meet(estimated, recorded, series.all_changes(network.calendar, network.stakes))

  prove every row in estimated {
    if every change in series.all_changes(network.calendar, network.stakes) {
      not sharing.is_under_way(change, row.last_day)
    } {
      row.cumulative_mm
        == weighting.exact_by(network.calendar, row.last_day, network.stakes).nearest()
    }
  } by {
    seasons.given_is_measured(:glacier(network), row.last_day)
  }
}
