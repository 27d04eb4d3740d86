import ./helpers { alpine, day }

fn years_of(calendar: Calendar, date: Str) -> (Int, Int) {
  (calendar.year_of(:fixed, day(date)), calendar.year_of(:floating, day(date)))
}

test "the days between an early visit and the fixed year's end are in the next floating year" {
  expect years_of(alpine(), "2020-09-15") == (2020, 2020)
  expect years_of(alpine(), "2020-09-16") == (2020, 2021)
  expect years_of(alpine(), "2020-09-30") == (2020, 2021)
  expect years_of(alpine(), "2020-10-01") == (2021, 2021)
}

test "a late visit keeps the floating year open" {
  expect years_of(alpine(), "2021-10-08") == (2022, 2021)
  expect years_of(alpine(), "2021-10-09") == (2022, 2022)
}

test "a floating year with no visit ends on the fixed date" {
  var calendar = alpine()
  expect calendar.remove_visit(2020) and not calendar.remove_visit(2020)
  expect years_of(calendar, "2020-09-30") == (2020, 2020)
  expect years_of(calendar, "2020-10-01") == (2021, 2021)
}

test "a visit is within six months of the fixed year's end" {
  var calendar = alpine()
  for date in ["2022-04-01", "2023-03-31"] { expect calendar.set_visit(2022, day(date)) }
  for date in ["2022-03-31", "2023-04-01"] { expect not calendar.set_visit(2022, day(date)) }
}

test "a year that ends in December may have its visit in January" {
  var calendar = Calendar(YearEnd { month: 12, day: 31 })
  expect calendar.set_visit(2020, day("2021-01-04"))
  expect years_of(calendar, "2021-01-04") == (2021, 2020)
  expect calendar.first_day(:floating, 2021) == day("2021-01-05")
}

test "a leap day follows a year that ends on 28 February" {
  calendar = Calendar(YearEnd { month: 2, day: 28 })
  expect calendar.first_day(:fixed, 2021) == day("2020-02-29")
  expect years_of(calendar, "2020-02-29") == (2021, 2021)
}

test "the first and the last dates have years" {
  calendar = Calendar(YearEnd { month: each(1..=12), day: each(1, 28) })
  date = day(each("1800-01-01", "2999-12-31"))
  year = calendar.year_of(:fixed, date)
  expect calendar.first_day(:fixed, year) <= date <= calendar.last_day(:fixed, year)
}

test "a winter ends within its fixed year" {
  for (month, of_month, date) in [
    (4, 30, "2020-04-30"),
    (9, 29, "2020-09-29"),
    (10, 1, "2019-10-01"),
    (12, 31, "2019-12-31"),
  ] {
    expect alpine().day_in(2020, YearEnd { month, day: of_month }) == day(date)
  }
}

test "a day has come once it has begun anywhere" {
  midnight = day("2027-01-07").start_of_day()
  expect is_in_future(day("2027-01-08"), midnight + 9h)
  expect not is_in_future(day("2027-01-08"), midnight + 10h)
}
