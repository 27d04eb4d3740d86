// A glacier's running total on any day, for its estimate. That's the history's exact total on that
// day, plus what the changes under way have given, each at the weight that the history gives it.
part of weighting

// A change weighs by a floating year that may be long after its first day, so every one is weighed.
const all_years = Years { first: earliest_year, last: latest_year }

// What a change that's under way has given by the end of a day, if this floating year weighs it.
spec fn litres_given(
  stake: Series,
  change: Change,
  calendar: Calendar,
  year: Year,
  day: Date,
) -> Int {
  is_in = calendar.holds(:floating, year, change.to) and sharing.is_under_way(change, day)
  if is_in {
    stake.stands_for(calendar, year) * sharing.share(change, day)
  } else {
    0
  }
}

spec fn stake_litres_under_way(stake: Series, calendar: Calendar, year: Year, day: Date) -> Int {
  stake.counted(calendar).sum(change => litres_given(stake, change, calendar, year, day))
}

spec fn litres_under_way(calendar: Calendar, year: Year, day: Date, stakes: [Series]) -> Int {
  stakes.sum(stake => stake_litres_under_way(stake, calendar, year, day))
}

// Adds those litres over each floating year's whole area to the history's exact total, for the
// years before `end`.
spec fn sum_of_shares(calendar: Calendar, end: Int, day: Date, stakes: [Series]) -> Ratio {
  opaque

  decreases end

  year = Year.of(end - 1) else return exact_by(calendar, day, stakes)
  sum_of_shares(calendar, year, day, stakes)
    .plus(litres_under_way(calendar, year, day, stakes), whole_area(calendar, year, stakes))
}

// All that has been given by the end of a day, to the nearest millimetre.
pub spec fn given_by(calendar: Calendar, day: Date, stakes: [Series]) -> Int {
  sum_of_shares(calendar, end_of_years, day, stakes).nearest()
}

// `counted` has each stake's changes, less those that are left out as retired.
pub type Network {
  pub readonly calendar: Calendar,
  pub readonly stakes: List<Series>,
  pub readonly counted: List<List<Change>>,
  weighed: List<FloatingYear>,
}
  claim @counted == @stakes.map(stake => stake.counted(@calendar))
  claim every changes in @counted { sharing.are_in_order(changes) }
  claim @weighed.size == all_years.size()
  claim every i, year in @weighed { year.is_of(@calendar, all_years.first + i, @stakes) }

pub fn Network.new(take calendar: Calendar, take stakes: List<Series>) -> Network {
  proved require every stake in stakes { sharing.are_in_order(stake.changes) }
  claim identical(result.calendar, old calendar) and identical(result.stakes, old stakes)

  counted = stakes.map(stake => stake.changes_to_count(calendar))
  weighed = floating_years(calendar, all_years, stakes)
  Network { calendar, stakes, counted, weighed }
}

// The exact total of the changes that have ended by the end of a day.
fn Network.measured_by(self, day: Date) -> Fraction {
  require @calendar.last_day(:floating, all_years.first - 1) < day
  claim result.value() == exact_by(@calendar, day, @stakes)

  at = all_years.size()
    .partition_point(i => @calendar.last_day(:floating, all_years.first + i) < day)
  @weighed[at].total_by(day)
}

// What the changes under way have given by the end of a day, by the floating year that weighs them.
fn Network.litres_by_year(self, day: Date) -> List<i128> {
  claim result.size == all_years.size()
  claim every at, sum in result {
    sum == litres_under_way(@calendar, all_years.first + at, day, @stakes)
  }

  var litres = List<i128>.filled(all_years.size(), 0)
  for i, stake in @stakes {
    invariant every at, sum in litres {
      sum == litres_under_way(@calendar, all_years.first + at, day, @stakes[..i])
    }

    proof one_change_is_under_way(stake, @calendar, day, sharing.under_way(@counted[i], day))
    if sharing.under_way(@counted[i], day) is some(change) {
      year = @calendar.year_of(:floating, change.to)
      litres[year - all_years.first] += i128(stake.area_in(@calendar, year))
        * sharing.given(change, day)
    }
  }

  litres
}

pub fn Network.total_by(self, day: Date) -> Int {
  claim result == given_by(@calendar, day, @stakes)

  var total = @measured_by(day)
  for i, litres in @litres_by_year(day) {
    invariant total.value() == sum_of_shares(@calendar, all_years.first + i, day, @stakes)

    if litres != 0 { total = total.plus(litres, @weighed[i].area_m2) }
  }

  total.rounded()
}

// The most days of a fixed year that are missing at any stake with an area in that floating year,
// or all of them if no stake has one.
pub fn Network.missing_days(self, year: Year) -> Int {
  (eve, last_day) = (@calendar.last_day(:fixed, year - 1), @calendar.last_day(:fixed, year))
  var missing = List<Int>()
  for i, stake in @stakes {
    if stake.area_in(@calendar, year) > 0 {
      missing.push(sharing.missing_days(@counted[i], eve, last_day))
    }
  }

  missing.max() else time.days_between(eve, last_day)
}
