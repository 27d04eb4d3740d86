import ./helpers { alpine, day, series }

fn stake(id: Str, area_m2: Area, steps: [(Text, Int)]) -> Series {
  Series { stake_id: id, area_m2, changes: series("2016-09-30", steps) }
}

fn fixed_balances(stakes: [Series]) -> List<Int?> {
  glacier_years(alpine(), stakes).balances.map(row => row.fixed.balance_mm)
}

test "a glacier with no changes has no years" {
  expect fixed_balances([]).is_empty() and fixed_balances([stake("A", 1, [])]).is_empty()
}

test "each stake counts by its area" {
  low = stake("low", 1, [("2017-09-20", -3_000)])
  high = stake("high", 3, [("2017-09-21", 600)])
  year = glacier_years(alpine(), [high, low]).balances[0].fixed
  expect year.balance_mm == -300 and year.measured_to == day("2017-09-21")
}

test "late snow at one stake moves to the next floating year, at that stake's weight" {
  low = stake("low", 1, [("2020-09-15", -2_000)])
  high = stake("high", 1, [("2020-09-15", 400), ("2020-09-28", 100)])
  rows = glacier_years(alpine(), [low, high]).balances
  expect rows.map(row => row.fixed.balance_mm) == [-750, none]
  expect rows.map(row => row.floating.balance_mm) == [-800, 50]
  expect rows.map(row => row.carried_forward_mm) == [50, 0]
}

test "a stake that's missed for a year has its change counted once, when it's next read" {
  read = stake("read", 1, [("2017-09-20", 0), ("2018-09-20", -1_000), ("2019-09-20", -1_000)])
  missed = stake("missed", 1, [("2017-09-20", 0), ("2019-09-20", -2_000)])
  expect fixed_balances([read, missed]) == [0, -500, -1_500]
  expect glacier_years(alpine(), [read, missed]).measured[1].fixed
    == Coverage { area_m2: 1, mean_mm: -1_000, stakes: Map.of_pairs([("read", -1_000)]) }
}

test "rounding doesn't build up" {
  gaining = stake("A", 1, [("2017-09-20", 1), ("2018-09-20", 1), ("2019-09-20", 1)])
  expect fixed_balances([gaining, stake("B", 2, [("2017-09-20", 0)])]) == [0, 1, 0]
}

test "a running total is exact across a change of area, and its halves go up" {
  // That's a third of a millimetre, and then a sixth.
  gaining = stake("A", 1, [("2017-09-20", 1), ("2018-09-20", 1)])
  losing = stake("A", 1, [("2017-09-20", -1), ("2018-09-20", -1)])
  others = [stake("B", 2, [("2017-09-20", 0)]), stake("C", 3, [("2018-09-20", 0)])]
  expect fixed_balances([gaining] + others) == [0, 1]
  expect fixed_balances([losing] + others) == [0, 0]
}

test "the largest areas and changes don't overflow" {
  huge = stake("A", 1_000_000_000_000, [("2017-09-20", -20_000_000_000)])
  expect fixed_balances(List.filled(500, huge)) == [-20_000_000_000]
}

// Days on each side of the ends of alpine()'s years, in order.
const field_days: List<Text> = [
  "2018-09-30", "2019-04-20", "2019-09-30", "2020-09-15", "2020-09-16", "2020-09-30", "2020-10-01",
  "2021-09-30", "2021-10-08", "2021-10-09", "2023-04-20",
]

type Millimetres = Int where -5_000 <= it <= 5_000
type FieldDay = Int where 0 <= it < field_days.size

// A generated stake, whose changes are listed by day.
data Site { area_m2: Area, changes: Map<FieldDay, Millimetres> }

type Sites = List<Site> where it.size <= 5

fn Site.series(self, id: Str) -> Series {
  stake(id, @area_m2, @changes.map((at, mm) => (field_days[at], Int(mm))).sorted())
}

fn network(sites: [Site]) -> List<Series> {
  List.filled_by(sites.size, i => sites[i].series("{i}"))
}

// What was published for the years that ended before this floating year began.
fn published_before(year: Year, stakes: [Series]) -> List<Balance> {
  glacier_years(alpine(), stakes).balances
    .flat_map(row => [row.fixed, row.floating])
    .filter(it => it.balance_mm is not none and it.last_day < alpine().first_day(:floating, year))
}

test "a new stake alters no year that ended before it began" (sites: Sites, site: Site) {
  (stakes, added) = (network(sites), site.series("new"))
  began = added.changes.first().map(change => alpine().year_of(:floating, change.to)) else 3001
  expect published_before(began, stakes + [added]) == published_before(began, stakes)
}
