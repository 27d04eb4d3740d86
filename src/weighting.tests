import ./areas { Area, Areas, Entry }
import ./coverage { Coverage }
import ./drawn_stakes { all_series, DrawnStake, DrawnStakes, NearYear, weighed_sum }
import ./helpers { alpine, day, changes_from }

fn stake(id: Str, area_m2: Area, steps: [(Text, Int)]) -> Series {
  Series {
    stake_id: id,
    area_m2,
    areas: Areas(),
    changes: changes_from("2016-09-30", steps),
    unmeasured_ice: Set(),
  }
}

fn fixed_balances(stakes: [Series]) -> List<Int?> {
  glacier_years(alpine(), stakes).balances.map(row => row.fixed.balance_mm)
}

test "a glacier with no changes has no years" {
  expect fixed_balances([]).is_empty() and fixed_balances([stake("A", 1, [])]).is_empty()
}

test "each stake counts by its area" {
  low = stake("low", 1, [("2017-09-20", -3_000)])
  high = stake("high", 3, [("2017-09-21", 600)])
  year = glacier_years(alpine(), [high, low]).balances[0].fixed
  expect year.balance_mm == -300 and year.measured_to == day("2017-09-21")
}

test "late snow at one stake moves to the next floating year, at that stake's weight" {
  low = stake("low", 1, [("2020-09-15", -2_000)])
  high = stake("high", 1, [("2020-09-15", 400), ("2020-09-28", 100)])
  rows = glacier_years(alpine(), [low, high]).balances
  expect rows.map(row => row.fixed.balance_mm) == [-750, none]
  expect rows.map(row => row.floating.balance_mm) == [-800, 50]
  expect rows.map(row => row.carried_forward_mm) == [50, 0]
}

test "a stake that's missed for a year has its change counted once, when it's next read" {
  read = stake("read", 1, [("2017-09-20", 0), ("2018-09-20", -1_000), ("2019-09-20", -1_000)])
  missed = stake("missed", 1, [("2017-09-20", 0), ("2019-09-20", -2_000)])
  expect fixed_balances([read, missed]) == [0, -500, -1_500]
  expect glacier_years(alpine(), [read, missed]).measured[1].fixed == Coverage {
    area_m2: 1,
    ice_area_m2: 1,
    mean_mm: -1_000,
    stakes: Map.of_pairs([("read", -1_000)]),
  }
}

test "rounding doesn't build up" {
  gaining = stake("A", 1, [("2017-09-20", 1), ("2018-09-20", 1), ("2019-09-20", 1)])
  expect fixed_balances([gaining, stake("B", 2, [("2017-09-20", 0)])]) == [0, 1, 0]
}

test "a running total is exact across a change of area, and its halves go up" {
  // That's a third of a millimetre, and then a sixth.
  gaining = stake("A", 1, [("2017-09-20", 1), ("2018-09-20", 1)])
  losing = stake("A", 1, [("2017-09-20", -1), ("2018-09-20", -1)])
  others = [stake("B", 2, [("2017-09-20", 0)]), stake("C", 3, [("2018-09-20", 0)])]
  expect fixed_balances([gaining] + others) == [0, 1]
  expect fixed_balances([losing] + others) == [0, 0]
}

test "the largest areas and changes don't overflow" {
  huge = stake("A", 1_000_000_000_000, [("2017-09-20", -20_000_000_000)])
  expect fixed_balances(List.filled(500, huge)) == [-20_000_000_000]
}

fn Series.with_entry(self, year: Int, area_m2: Int) -> Series {
  var changed = self
  changed.areas.set(Entry { year, area_m2 })
  changed
}

test "an entry holds until the next, but not before the stake's first change" {
  steps: List<(Text, Int)> = [("2018-09-20", 0), ("2022-09-20", 0)]
  late = stake("late", 1, steps).with_entry(1900, 20).with_entry(2019, 0).with_entry(2021, 30)
  expect glacier_years(alpine(), [stake("early", 100, [("2017-09-20", 0)]), late]).areas_m2
    == [100, 120, 100, 100, 130, 130]
}

test "a retired stake's changes add no years, and a year may have no area" {
  steps: List<(Text, Int)> = List.filled_by(5, i => ("{2017 + i}-09-01", i))
  only = stake("A", 1, steps)
    .with_entry(2017, 0)
    .with_entry(2018, 5)
    .with_entry(2019, 0)
    .with_entry(2020, 7)
    .with_entry(2021, 0)
  expect fixed_balances([only]) == [1, none, 3]
  expect glacier_years(alpine(), [only]).areas_m2 == [5, 0, 7]
  expect fixed_balances([stake("A", 1, steps).with_entry(1800, 0)]).is_empty()
}

test "a fixed year that spans two areas is measured by that of the last change counted in it" {
  low = stake("low", 1, [("2020-09-15", -900), ("2020-09-28", 100)])
  high = stake("high", 1, [("2020-09-15", 400), ("2020-09-28", 200)])
  years = glacier_years(alpine(), [low.with_entry(2021, 0), high.with_entry(2021, 4)])
  expect years.balances[0].fixed.balance_mm == -250 + 200
  expect years.measured[0].fixed == Coverage {
    area_m2: 5,
    ice_area_m2: 5,
    mean_mm: 300,
    stakes: Map.of_pairs([("low", -900), ("high", 600)]),
  }
}

// What was published for the years that ended before this floating year began.
fn published_before(year: Year, stakes: [Series]) -> List<Balance> {
  glacier_years(alpine(), stakes).balances
    .flat_map(row => [row.fixed, row.floating])
    .filter(it => it.balance_mm is not none and it.last_day < alpine().first_day(:floating, year))
}

test "a new stake alters no year that ended before it began" (
  drawn: DrawnStakes,
  one_more: DrawnStake,
) {
  (stakes, added) = (all_series(drawn), one_more.series("new"))
  began =
    added.changes.first().map(change => alpine().year_of(:floating, change.to)) else latest_year
  expect published_before(began, stakes + [added]) == published_before(began, stakes)
}

// Read from right to left, this also removes an entry.
test "an entry alters no year that ended before its own" (
  drawn: DrawnStakes,
  one_more: DrawnStake,
  year: NearYear,
  area_m2: Area?,
) {
  (others, was) = (all_series(drawn), one_more.series("edited"))
  expect published_before(year, others + [was.with_entry(year, area_m2 else 0)])
    == published_before(year, others + [was])
}

fn model_total_by(last_day: Date, stakes: [DrawnStake]) -> Int {
  all = stakes.flat_map(stake => stake.weighed(stakes))
  weighed_sum(all, change => if change.to <= last_day { change.mm } else { 0 })
}

test "however the areas change, the running totals are a plain model's" (drawn: DrawnStakes) {
  years = glacier_years(alpine(), all_series(drawn))
  for i, row in years.balances {
    expect years.areas_m2[i] == drawn.sum(it => it.model_area(row.year))
    for balance in [row.fixed, row.floating] {
      expect balance.cumulative_mm == model_total_by(balance.last_day, drawn)
    }
  }

  total_mm = model_total_by(last_field_date, drawn)
  expect years.balances.sum(row => row.fixed.balance_mm else 0) == total_mm
  expect years.balances.sum(row => row.floating.balance_mm else 0) == total_mm
}
