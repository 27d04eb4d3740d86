// These tests compare estimates with the histories, and with a plain model that goes day by day.
import big { Integer }
import ./areas { Areas }
import ./drawn_stakes { all_series, DrawnStake, DrawnStakes, nearest, Weighed, weighed_sum }
import ./helpers { alpine, day, changes_from }
import ./ledger { BalanceYear }
import ./series { Series }

table Winter | end: YearEnd? {
  unset      | none
  usual      | YearEnd { month: 4, day: 30 }
  shortest   | YearEnd { month: 10, day: 1 }
  longest    | YearEnd { month: 9, day: 29 }
}

fn is_covered(date: Date, all: [Weighed]) -> Bool {
  all.any(it => it.change.from < date <= it.change.to)
}

fn model_total(last_day: Date, all: [Weighed]) -> Int {
  weighed_sum(all, change => {
    length = time.days_between(change.from, change.to)
    passed = time.days_between(change.from, last_day).clamp(0, length)
    nearest(Integer.from_int(change.mm * passed), Integer.from_int(length))
  })
}

fn model_amount(days: [Date], all: [Weighed]) -> Int? {
  if not days.any(date => is_covered(date, all)) { return none }
  model_total(days[days.size - 1], all) - model_total(try days[0].plus_days(-1), all)
}

fn model_year(
  year: Year,
  winter: Winter,
  all: [Weighed],
  missing_days: fn([Date]) -> Int,
) -> EstimatedYear {
  days = day("{year - 1}-10-01").through(day("{year}-09-30"))
  at = days.find_where(date => date.month == winter.end?.month and date.day == winter.end?.day)
  var winter_mm: Int? = none, summer_mm: Int? = none
  if at is some(last) and not all.any(it => {
    time.days_between(it.change.from, days[last]) > 45
      and time.days_between(days[last], it.change.to) > 45
  }) {
    winter_mm = model_amount(days[..last + 1], all)
    summer_mm = model_amount(days[last + 1..], all)
  }

  EstimatedYear {
    year,
    first_day: days[0],
    winter_last_day: at.map(last => days[last]),
    last_day: days[days.size - 1],
    winter_mm,
    summer_mm,
    estimate_mm: model_amount(days, all),
    cumulative_mm: model_total(days[days.size - 1], all),
    missing_days: missing_days(days),
  }
}

fn model_years(
  winter: Winter,
  all: [Weighed],
  missing_days: fn(Int, [Date]) -> Int,
) -> List<EstimatedYear> {
  rows =
    List.filled_by(7, i => model_year(2017 + i, winter, all, days => missing_days(2017 + i, days)))
  first = rows.find_where(row => row.estimate_mm is not none) else return []
  last = rows.find_last_where(row => row.estimate_mm is not none) else return []
  copy rows[first..last + 1]
}

fn uncovered(days: [Date], all: [Weighed]) -> Int { days.count(date => not is_covered(date, all)) }

// The rules that NOTES.md lists, which don't depend on the model.
fn expect_agreement(rows: [EstimatedYear], history: [BalanceYear], all: [Weighed]) {
  expect rows.sum(row => row.estimate_mm else 0) == history.sum(row => row.fixed.balance_mm else 0)
  for row in rows {
    if row.winter_mm is some(winter) and row.summer_mm is some(summer) {
      expect row.estimate_mm == winter + summer
    }

    if not all.any(it => it.change.from < row.last_day < it.change.to) {
      expect history.first_where(it => it.year == row.year)?.fixed.cumulative_mm
        == row.cumulative_mm
    }
  }
}

test "a stake's estimate is the model's, and agrees with its history" (
  stake: DrawnStake,
  winter: Winter,
) {
  all = stake.changes().map(change => Weighed { change, part: 1, whole: 1 })
  rows = estimate(alpine(), winter.end, :stake(stake.changes()))
  expect rows == model_years(winter, all, (_, days) => uncovered(days, all))
  expect_agreement(rows, ledger.stake_years(alpine(), stake.changes()), all)
}

test "a glacier's estimate is the model's, and agrees with its history" (
  stakes: DrawnStakes,
  winter: Winter,
) {
  all = stakes.flat_map(stake => stake.weighed(stakes))
  network = all_series(stakes)
  rows = estimate(alpine(), winter.end, :glacier(Network(alpine(), network)))
  expect rows == model_years(winter, all, (year, days) => {
    with_area = stakes.filter(stake => stake.model_area(year) > 0)
    with_area.map(stake => uncovered(days, stake.weighed(stakes))).max() else days.size
  })

  expect_agreement(rows, weighting.glacier_years(alpine(), network).balances, all)
}

test "a large change from the first date to the last is shared out, whenever the years end" {
  month = each(1, 6, 12)
  ends = Calendar(YearEnd { month, day: 28 })
  changes = changes_from("1800-01-01", [("2999-12-31", -20_000_000_000)])
  stake = Series {
    stake_id: "A",
    area_m2: 1_000_000_000_000,
    areas: Areas(),
    changes,
    unmeasured_ice: Set(),
  }

  winter_end = YearEnd { month, day: each(27, 29) }
  for subject in [Subject.stake(changes), Subject.glacier(Network(ends, [stake]))] {
    rows = estimate(ends, winter_end, subject)
    expect rows.map(row => Int(row.year)) == List.filled_by(1_201, i => 1800 + i)
    expect rows.sum(row => row.estimate_mm else 0) == -20_000_000_000
  }
}
