// The lemmas behind the claims in network.stet.
part of weighting

proof fn one_change_is_under_way(stake: Series, calendar: Calendar, day: Date, found: Change?) {
  require sharing.are_in_order(stake.counted(calendar))
  require if found is some(change) {
    stake.counted(calendar).has(change) and sharing.is_under_way(change, day)
  }

  require every change in stake.counted(calendar) {
    if sharing.is_under_way(change, day) { found == change }
  }

  claim every year: Year {
    stake_litres_under_way(stake, calendar, year, day)
      == if found is some(change) { litres_given(stake, change, calendar, year, day) } else { 0 }
  }
}

proof fn no_shares_are_added(calendar: Calendar, end: Int, day: Date, stakes: [Series]) {
  require earliest_year <= end <= end_of_years
  require every year: Year { litres_under_way(calendar, year, day, stakes) == 0 }
  claim sum_of_shares(calendar, end, day, stakes) == exact_by(calendar, day, stakes)
  decreases end

  if end > earliest_year { no_shares_are_added(calendar, end - 1, day, stakes) }
}

// With no change under way, what has been given is what the history has counted.
pub proof fn given_is_measured(calendar: Calendar, day: Date, stakes: [Series]) {
  require every change in all_changes(calendar, stakes) { not sharing.is_under_way(change, day) }
  claim given_by(calendar, day, stakes) == exact_by(calendar, day, stakes).nearest()

  prove every year: Year { litres_under_way(calendar, year, day, stakes) == 0 } by {
    prove every stake in stakes { stake_litres_under_way(stake, calendar, year, day) == 0 } by {
      prove every change in stake.counted(calendar) { not sharing.is_under_way(change, day) }
    }
  }

  no_shares_are_added(calendar, end_of_years, day, stakes)
}

pub proof fn nothing_is_measured_yet(calendar: Calendar, day: Date, stakes: [Series]) {
  require every change in all_changes(calendar, stakes) { day < change.to }
  claim exact_by(calendar, day, stakes).nearest() == 0

  dawn = calendar.eve_of_all_years()
  same_changes_give_same_total(calendar, day, dawn, stakes)
  stop_at(calendar, earliest_year, dawn, stakes)
}
