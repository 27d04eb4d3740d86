import ./calendar { YearEnd }
import ./helpers { alpine, day, days_after, changes_from }

// Each year, with its fixed balance, its floating balance and what's carried forward.
fn summary(changes: [Change]) -> List<(Int, Int?, Int?, Int)> {
  stake_years(alpine(), changes).map(row => {
    (Int(row.year), row.fixed.balance_mm, row.floating.balance_mm, row.carried_forward_mm)
  })
}

test "no changes make no years" { expect summary([]).is_empty() }

test "snow after an early visit is in this fixed year and the next floating one" {
  changes =
    changes_from("2019-09-30", [("2020-09-15", -1_000), ("2020-09-28", 60), ("2021-04-20", 900)])
  expect summary(changes) == [(2020, -940, -1_000, 60), (2021, 900, 960, 0)]
}

test "the floating year that gets the last snow is listed, though its fixed year is empty" {
  expect summary(changes_from("2020-09-15", [("2020-09-28", 60)]))
    == [(2020, 60, none, 60), (2021, none, 60, 0)]
}

test "melt before a late visit is in this floating year and the next fixed one" {
  changes = changes_from("2020-10-01", [("2021-09-30", -700), ("2021-10-08", -50)])
  expect summary(changes) == [(2021, -700, -750, 50), (2022, -50, none, 0)]
}

test "a change over several years goes whole to the last, which says where it began" {
  changes = changes_from("2015-09-30", [("2016-09-30", -500), ("2018-09-01", -1_200)])
  expect summary(changes)
    == [(2016, -500, -500, 0), (2017, none, none, 0), (2018, -1_200, -1_200, 0)]
  expect stake_years(alpine(), changes)[2].fixed == Balance {
    first_day: day("2017-10-01"),
    last_day: day("2018-09-30"),
    measured_from: day("2016-09-30"),
    measured_to: day("2018-09-01"),
    balance_mm: -1_200,
    cumulative_mm: -1_700,
  }
}

type DayOfStudy = Int where 0 <= it <= 1_500

fn study_day(n: DayOfStudy) -> Date { days_after("2019-01-01", n) }

// This goes by the bounds that each row reports, as a researcher would. The changes aren't sorted.
test "years follow one another, and each has just the changes within its bounds" (
  year_end: YearEnd,
  visits: List<DayOfStudy>,
  steps: List<(DayOfStudy, i16)>,
) {
  var calendar = Calendar(year_end)
  for visit in visits {
    for year in 2018..=2024 { _ = calendar.set_visit(year, study_day(visit)) }  // One of them fits.
  }

  changes = steps.map(((n, mm)) => Change { from: day("2018-12-31"), to: study_day(n), mm })
  rows = stake_years(calendar, changes)
  for balances in [rows.map(row => row.fixed), rows.map(row => row.floating)] {
    var counted = 0, total = 0
    for i, year in balances {
      inside = changes.filter(change => year.first_day <= change.to <= year.last_day)
      counted += inside.size
      total += inside.sum(change => change.mm)
      expect year.balance_mm == if inside.is_empty() { none } else { some(inside.sum(c => c.mm)) }
      expect year.cumulative_mm == total
      if i > 0 {
        expect balances[i - 1].last_day.plus_days(1) == year.first_day
      }
    }

    expect counted == changes.size
  }
}
