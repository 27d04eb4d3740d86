// The estimates of fixed-date years, and their seasons.
import server/scenarios { kill, Reply, start }
import ../helpers { bare, snow }
import ../main { with_server }
import ./client {
  add_readings, add_stake, column, correct_glacier, estimate_of, expect_balances, glacier_estimate,
  glacier_history, history_of, reading, set_area, set_winter_end, sheet_rows, team,
}
import ./samples { add_a_and_b, add_aletsch, add_late_visit, add_p3, southern }

with scenarios

test "an estimate shares the summer before a late visit between two fixed years" {
  with_server(() => {
    add_late_visit()
    expect column(history_of("P3"), "fixed.balance_mm") == ["1000", "-2800"]
    years = `"total_mm":-1800,"years":[`
      + `{"year":2020,"first_day":"2019-10-01","winter_last_day":null,"last_day":"2020-09-30",`
      + `"winter_mm":null,"summer_mm":null,`
      + `"estimate_mm":-1677,"cumulative_mm":-1677,"missing_days":0},`
      + `{"year":2021,"first_day":"2020-10-01","winter_last_day":null,"last_day":"2021-09-30",`
      + `"winter_mm":null,"summer_mm":null,`
      + `"estimate_mm":-123,"cumulative_mm":-1800,"missing_days":358}]}`
    expect estimate_of("P3").body == `{"glacier":"aletsch","stake":"P3",` + years
    expect glacier_estimate().body == `{"glacier":"aletsch",` + years
  })
}

test "an estimate begins with the first covered day, even if the history has no such year" {
  with_server(() => {
    add_p3()
    add_readings([reading("P3", "2019-09-29", bare(0)), reading("P3", "2020-09-30", bare(3_670))])
    expect column(history_of("P3"), "year") == ["2020"]
    expect column(estimate_of("P3"), "year") == ["2019", "2020"]
    expect column(estimate_of("P3"), "estimate_mm") == ["-9", "-3294"]
    expect column(estimate_of("P3"), "missing_days") == ["364", "0"]
  })
}

test "with no changes an estimate has no years, and with no glacier or stake there's none" {
  with_server(() => {
    expect estimate_of("P3").status() == 404 and glacier_estimate().status() == 404
    add_aletsch()
    expect glacier_estimate().body == `{"glacier":"aletsch","total_mm":0,"years":[]}`
    expect add_stake("P3").status() == 201
    add_readings([reading("P3", "2020-09-15", bare(500))])
    expect estimate_of("P3").body == `{"glacier":"aletsch","stake":"P3","total_mm":0,"years":[]}`
    expect estimate_of("P4").status() == 404
  })
}

// The winter, the summer and the whole of one of an estimate's years.
fn amounts(reply: Reply, at: Int = 0) -> Text {
  ["winter_mm", "summer_mm", "estimate_mm"].map(field => column(reply, field)[at]).join(" ")
}

fn history_bodies() -> List<Text> {
  [history_of("P3").body, glacier_history().body] + sheet_rows("history.csv")
}

test "the seasons meet at the winter's end, which alters no history" {
  with_server(() => {
    add_late_visit()
    (before, without_seasons) = (history_bodies(), estimate_of("P3").body)
    expect set_winter_end(4, 30).status() == 200
    kill()
    start([])
    expect column(estimate_of("P3"), "winter_last_day") == [`"2020-04-30"`, `"2021-04-30"`]
    expect amounts(estimate_of("P3"), 1) == "-123 null -123"
    for (month, day_of_month, expected) in [
      (4, 30, "1000 -2677 -1677"),
      (5, 10, "825 -2502 -1677"),
      (6, 14, "213 -1890 -1677"),
      (6, 15, "null null -1677"),
      (3, 16, "789 -2466 -1677"),
      (3, 15, "null null -1677"),
    ] {
      expect set_winter_end(month, day_of_month).status() == 200
      expect amounts(estimate_of("P3")) == expected and amounts(glacier_estimate()) == expected
      expect history_bodies() == before
    }

    expect correct_glacier(`{"winter_end":null}`).status() == 200
    expect estimate_of("P3").body == without_seasons
  })
}

// A gains 400 mm by the end of September 2020, and loses 1,300 mm by the end of March.
fn add_southern_year() {
  expect team().post("/glaciers", southern).status() == 201 and add_stake("A").status() == 201
  add_readings([
    reading("A", "2020-03-31", bare(0)),
    reading("A", "2020-09-30", snow(1_000, 400, height: -1_000)),
    reading("A", "2021-03-31", bare(1_000)),
  ])
}

test "a winter may end in the calendar year before its year's" {
  with_server(() => {
    add_southern_year()
    expect column(estimate_of("A"), "year") == ["2021"]
    expect column(estimate_of("A"), "winter_last_day") == [`"2020-09-30"`]
    expect amounts(estimate_of("A")) == "400 -1300 -900"
  })
}

test "a stake with no spring reading takes away the glacier's seasons, unless it's retired" {
  with_server(() => {
    add_southern_year()
    own = estimate_of("A").body
    expect amounts(glacier_estimate()) == "400 -1300 -900"
    expect add_stake("B").status() == 201
    add_readings([reading("B", "2020-03-31", bare(0)), reading("B", "2021-03-31", bare(2_000))])
    expect amounts(glacier_estimate()) == "null null -1350"
    expect estimate_of("A").body == own
    expect set_area("B", 2021, 0).status() == 200
    expect amounts(glacier_estimate()) == "400 -1300 -900"
  })
}

test "a missed year gets its share of a change, at that change's weight in the history" {
  with_server(() => {
    add_aletsch()
    expect add_stake("A").status() == 201 and add_stake("B", 3_000_000).status() == 201
    add_readings(List.filled_by(4, i => reading("A", "{2019 + i}-09-30", bare(1_000 * i))))
    add_readings([
      reading("B", "2019-09-30", bare(0)),
      reading("B", "2020-09-30", bare(1_000)),
      reading("B", "2022-09-30", bare(5_000)),
    ])

    expect_balances([glacier_history()], "-900 -225 -2925")
    for (entry, years, missing, total_mm) in [
      (none, "-900 -1575 -1575", "0 0 0", -4_050),
      (some(1_000_000), "-900 -1125 -1350", "0 0 0", -3_375),
      (some(0), "-900 -225 -900", "0 365 0", -2_025),
    ] {
      if entry is some(area_m2) { expect set_area("B", 2022, area_m2).status() == 200 }
      expect column(glacier_estimate(), "estimate_mm").join(" ") == years
      expect column(glacier_estimate(), "missing_days").join(" ") == missing
      expect glacier_estimate().int_at("total_mm") == total_mm
      expect glacier_history().int_at("total_mm") == total_mm
      expect column(estimate_of("B"), "estimate_mm") == ["-900", "-1800", "-1800"]
    }
  })
}

test "a new stake's first change gives to the years before it has an area" {
  with_server(() => {
    add_a_and_b()
    add_readings([reading("B", "2019-09-30", bare(0)), reading("B", "2021-09-30", bare(2_000))])
    expect_balances([glacier_history()], "-900 -900 -1350")
    expect column(glacier_estimate(), "estimate_mm") == ["-900", "-1350", "-900"]
    expect column(glacier_estimate(), "missing_days") == ["0", "0", "0"]
  })
}

test "all of a year's days are missing if no stake has an area, and it's null if none is covered" {
  with_server(() => {
    add_p3()
    add_readings(List.filled_by(3, i => reading("P3", "{[2018, 2020, 2021][i]}-09-30", bare(0))))
    add_readings([reading("P3", "2022-09-30", bare(1_000))])
    expect set_area("P3", 2021, 0).status() == 200 and set_area("P3", 2022, 5).status() == 200
    expect column(glacier_estimate(), "estimate_mm") == ["0", "0", "null", "-900"]
    expect column(glacier_estimate(), "missing_days") == ["365", "0", "365", "0"]
    expect column(estimate_of("P3"), "missing_days") == ["0", "0", "0", "0"]
  })
}
