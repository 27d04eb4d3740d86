// A glacier's running total on any day, for its estimate. That's the history's exact total on that
// day, plus what the changes under way have given, each at the weight that the history gives it.
part of weighting

// A change weighs by a floating year that may be long after its first day, so every one is weighed.
const all_years = Years { first: 1799, last: 3001 }

// `counted` has each stake's changes, less those that are left out as retired.
pub type Network {
  calendar: Calendar,
  stakes: List<Series>,
  pub readonly counted: List<List<Change>>,
  weighed: List<FloatingYear>,
}

pub fn Network.new(take calendar: Calendar, take stakes: List<Series>) -> Network {
  counted = stakes.map(stake => stake.changes_to_count(calendar))
  weighed = floating_years(calendar, all_years, stakes)
  Network { calendar, stakes, counted, weighed }
}

// The exact total of the changes that have ended by the end of a day.
fn Network.measured_by(self, day: Date) -> Fraction {
  at = all_years.size()
    .partition_point(i => @calendar.last_day(:floating, all_years.first + i) < day)
  @weighed[at].total_by(day)
}

// What the changes under way have given by the end of a day, by the floating year that weighs them.
fn Network.litres_under_way(self, day: Date) -> List<i128> {
  var litres = List<i128>.filled(all_years.size(), 0)
  for i, stake in @stakes {
    if sharing.under_way(@counted[i], day) is some(change) {
      year = @calendar.year_of(:floating, change.to)
      litres[year - all_years.first] += i128(stake.area_in(@calendar, year))
        * sharing.given(change, day)
    }
  }

  litres
}

// All that has been given by the end of a day, to the nearest millimetre.
pub fn Network.total_by(self, day: Date) -> Int {
  var total = @measured_by(day)
  for i, litres in @litres_under_way(day) {
    if litres != 0 { total = total.plus(litres, @weighed[i].area_m2) }
  }

  total.rounded()
}

// The most days of a fixed year that are missing at any stake with an area in that floating year,
// or all of them if no stake has one.
pub fn Network.missing_days(self, year: Year) -> Int {
  (eve, last_day) = (@calendar.last_day(:fixed, year - 1), @calendar.last_day(:fixed, year))
  var missing = List<Int>()
  for i, stake in @stakes {
    if stake.area_in(@calendar, year) > 0 {
      missing.push(sharing.missing_days(@counted[i], eve, last_day))
    }
  }

  missing.max() else time.days_between(eve, last_day)
}
