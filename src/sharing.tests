import ./helpers { day, changes_from }

fn given_daily(mm: Int) -> List<Int> {
  change = Change { from: day("2020-02-27"), to: day("2020-03-02"), mm }
  day("2020-02-26").through(day("2020-03-03")).map(date => given(change, date))
}

test "a change is given evenly over its days, and halves go up" {
  expect given_daily(10) == [0, 0, 3, 5, 8, 10, 10]
  expect given_daily(-10) == [0, 0, -2, -5, -7, -10, -10]
}

test "a change covers the day of its later reading, and not that of its earlier one" {
  changes = changes_from("2020-01-10", [("2020-01-20", 1), ("2020-01-30", 2)])
  for (eve, last_day, amounts, missing) in [
    ("2020-01-01", "2020-01-10", List<Int>(), 9),
    ("2020-01-01", "2020-01-11", [1], 9),
    ("2020-01-10", "2020-01-20", [1], 0),
    ("2020-01-19", "2020-01-21", [1, 2], 0),
    ("2020-01-20", "2020-01-31", [2], 1),
    ("2020-01-30", "2020-02-01", [], 2),
  ] {
    expect covering(changes, day(eve), day(last_day)).map(change => change.mm) == amounts
    expect missing_days(changes, day(eve), day(last_day)) == missing
  }
}
