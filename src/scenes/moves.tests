// Correcting a reading's date.
import tasks
import server/scenarios { anonymous, move_clock, wait }
import ../helpers { bare, days_after, snow }
import ../main { with_server }
import ./client {
  add_readings, add_stake, both_estimates, both_histories, column, expect_balances, history_of,
  lose_power, reading, reading_path, redate, saved_column, saved_readings, set_visit, shown_glacier,
  submit, team,
}
import ./samples { add_mistyped_redrilling, add_p3 }

with scenarios

// The snow that was measured on 28 September 2020 is typed in as October's, and then corrected.
fn correct_mistyped_month() {
  add_p3()
  expect set_visit(2020, "2020-09-15").status() == 200
  add_readings([
    reading("P3", "2019-09-30", bare(500)),
    reading("P3", "2020-09-15", bare(2_500)),
    reading("P3", "2020-10-28", snow(200, 400, height: 2_300)),
  ])

  expect_balances(both_histories(), "-1800 80")
  reply = redate("2020-10-28", "2020-09-28")
  expect reply.status() == 200
  expect reply.body
    == `{"date":"2020-09-28","stake_height_mm":2300,"snow_depth_mm":200,"snow_density_kg_m3":400}`
}

test "a history follows a corrected date at once and after a restart, and the old date is empty" {
  with_server(() => {
    correct_mistyped_month()
    expect_balances(both_histories(), "-1720 null", floating: "-1800 80")
    lose_power()
    expect saved_column("date") == ["2019-09-30", "2020-09-15", "2020-09-28"]
    expect_balances(both_histories(), "-1720 null", floating: "-1800 80")
    expect redate("2020-10-28", "2020-09-28").status() == 404
    expect team().patch(reading_path("2020-10-28"), `{"stake_height_mm":0}`).status() == 404
    expect team().delete(reading_path("2020-10-28")).status() == 404
  })
}

test "a correction with a bad date, another bad field or no token changes nothing" {
  with_server(() => {
    correct_mistyped_month()
    expect add_stake("P7").status() == 201
    (path, before) = (reading_path("2020-09-28"), saved_readings().body)
    for (patch, field) in [
      (`{"date":"2999-01-01"}`, "date"),
      (`{"date":"3000-01-01"}`, "date"),
      (`{"date":"1799-12-31"}`, "date"),
      (`{"date":"2020-02-30"}`, "date"),
      (`{"date":null}`, "date"),
      (`{"date":""}`, "date"),
      (`{"date":20200927}`, "date"),
      (`{"date":{}}`, "date"),
      (`{"date":"2020-09-27T00:00:00Z"}`, "date"),
      (`{"date":"2999-01-01","stake_height_mm":0}`, "date"),
      (`{"date":"2020-09-27","snow_depth_mm":-1}`, "snow_depth_mm"),
      (`{"date":"2020-09-27","stake":"P7"}`, "stake"),
    ] {
      refusal = team().patch(path, patch)
      expect (refusal.status(), refusal.text_at("field")) == (400, field)
    }

    expect anonymous().patch(path, `{"date":"2020-09-27"}`).status() == 401
    expect saved_readings().body == before
  })
}

// The scene begins at 09:00 UTC on 1 March 2027, and the next day begins somewhere at 10:00.
test "a corrected date may be from 1800 to the latest that has begun anywhere" {
  with_server(() => {
    correct_mistyped_month()
    expect redate("2020-09-28", "1800-01-01").status() == 200
    expect redate("1800-01-01", "2027-03-02").text_at("error") == "future_date"
    wait(1h)
    expect redate("1800-01-01", "2027-03-02").status() == 200
  })
}

test "a reading keeps its date through a correction, even if the clock is set back before it" {
  with_server(() => {
    add_p3()
    add_readings([reading("P3", "2027-03-01", bare(500))])
    move_clock(-48h)
    expect submit([reading("P3", "2027-03-01", bare(500))]).text_at("error") == "future_date"
    expect team().patch(reading_path("2027-03-01"), `{"stake_height_mm":550}`).status() == 200
    expect redate("2027-03-01", "2027-03-01").status() == 200
  })
}

test "a reading's own date is an ordinary correction, and a visit doesn't move with a reading" {
  with_server(() => {
    correct_mistyped_month()
    expect team()
        .patch(reading_path("2020-09-15"), `{"date":"2020-09-15","stake_height_mm":2400}`)
        .status()
      == 200
    expect_balances(both_histories(), "-1720 null", floating: "-1710 -10")
    expect redate("2020-09-15", "2020-09-16").status() == 200
    expect shown_glacier().json_at("end_of_summer_visits") == `[{"year":2020,"date":"2020-09-15"}]`
    expect_balances(both_histories(), "-1720 null", floating: "null -1720")
  })
}

test "a corrected date may pass other readings, and the estimates follow it" {
  with_server(() => {
    add_p3()
    add_readings([
      reading("P3", "2019-09-30", bare(0)),
      reading("P3", "2021-09-30", bare(2_000)),
      reading("P3", "2022-09-20", bare(1_000)),
    ])

    expect_balances(both_histories(), "-1800 900")
    expect redate("2022-09-20", "2020-09-20").status() == 200
    if each(false, true) { lose_power() }

    expect saved_column("date") == ["2019-09-30", "2020-09-20", "2021-09-30"]
    expect column(history_of("P3"), "year") == ["2020", "2021"]
    expect_balances(both_histories(), "-900 -900")
    expect history_of("P3").int_at("total_mm") == -1_800
    for estimated in both_estimates() {
      expect column(estimated, "estimate_mm") == ["-924", "-876"]
    }
  })
}

test "a reading takes its reset to its corrected date" {
  with_server(() => {
    add_mistyped_redrilling()
    expect column(history_of("P3"), "year") == ["2021"]
    expect_balances(both_histories(), "-3600")
    expect team()
        .patch(reading_path("2020-10-20"), `{"date":"2020-09-20","stake_height_mm":2900}`).body
      == `{"date":"2020-09-20","stake_height_mm":2900,"snow_depth_mm":0,`
        + `"reset":{"stake_height_mm":500,"snow_depth_mm":0}}`
    expect column(history_of("P3"), "year") == ["2020", "2021"]
    expect_balances(both_histories(), "-2610 -900")
    expect team().delete(reading_path("2020-09-20")).status() == 409
  })
}

test "one correction can change a date and clear a reset" {
  with_server(() => {
    add_mistyped_redrilling()
    expect team().patch(reading_path("2020-10-20"), `{"date":"2020-09-20","reset":null}`).status()
      == 200
    expect saved_readings().json_at("readings.1")
      == `{"date":"2020-09-20","stake_height_mm":3000,"snow_depth_mm":0}`
  })
}

test "a date that another of the stake's readings has is refused, even if the two are alike" {
  with_server(() => {
    add_p3()
    expect add_stake("P30").status() == 201
    add_readings([
      reading("P3", "2020-09-15", snow(0, 400, height: each(500, 600))),
      reading("P3", "2020-10-15", snow(0, 400, height: 500)),
      reading("P30", "2020-09-16", bare(700)),
    ])

    before = saved_readings().body
    for patch in [`{"date":"2020-09-15"}`, `{"date":"2020-09-15","snow_depth_mm":5}`] {
      refusal = team().patch(reading_path("2020-10-15"), patch)
      expect (refusal.status(), refusal.text_at("error"), refusal.text_at("field"))
        == (409, "date_taken", "date")
    }

    expect saved_readings().body == before
    expect redate("2020-10-15", "2020-09-16").status() == 200
  })
}

test "a date can be corrected on a stake that's at its quota" {
  set_time_limit(120s)
  with_server(() => {
    add_p3()
    readings = List.filled_by(40_001, i => {
      date = days_after("1900-01-01", i)
      reading("P3", "{date}", bare(0))
    })

    for batch in readings[..40_000].chunks(10_000) { add_readings(batch) }
    expect redate("1900-01-01", "1899-12-31").status() == 200
    listed = saved_readings()
    expect listed.int_at("readings.size") == 40_000
    expect listed.text_at("readings.0.date") == "1899-12-31"
    expect submit(readings[40_000..]).status() == 409
  })
}

test "whatever fails, a reading is at its old date as it was, or at its new one as corrected" {
  with_server(() => {
    add_mistyped_redrilling()
    before = saved_readings().body
    corrected = before.replace("2020-10-20", "2020-09-20").replace("3000", "2900")
    patch = `{"date":"2020-09-20","stake_height_mm":2900}`
    reply = simulate(() => team().patch(reading_path("2020-10-20"), patch))
    after = saved_readings().body
    expect after == corrected or (after == before and reply.end is not :status(200))
    expect team().patch(reading_path("2020-10-20"), patch).status()
      == if after == before { 200 } else { 404 }
    expect saved_readings().body == corrected
  })
}

test "when two corrections and a new reading want one date at once, just one gets it" {
  with_server(() => {
    add_p3()
    dates = ["2020-10-15", "2020-11-15"]
    add_readings(List.filled_by(2, i => reading("P3", dates[i], bare(i))))
    statuses = simulate(only: [], () => tasks.map_index(3, i => {
      if i == 2 {
        return submit([reading("P3", "2020-09-15", bare(2))]).status()
      }

      redate(dates[i], "2020-09-15", ["alpine", "polar"][i]).status()
    }))

    expect statuses.sorted() == [200, 409, 409]
    (expected_dates, expected_heights) = match statuses.find(200) {
      some(0) => ("2020-09-15 2020-11-15", "0 1")
      some(1) => ("2020-09-15 2020-10-15", "1 0")
      else => ("2020-09-15 2020-10-15 2020-11-15", "2 0 1")
    }

    expect saved_column("date").join(" ") == expected_dates
    expect saved_column("stake_height_mm").join(" ") == expected_heights
  })
}

test "a reading that's given two dates and a height at once moves once, with any accepted height" {
  with_server(() => {
    add_p3()
    add_readings([reading("P3", "2020-09-15", bare(500))])
    dates = ["2020-10-15", "2020-11-15"]
    statuses = simulate(only: [], () => tasks.map_index(3, i => {
      if i == 2 {
        return team().patch(reading_path("2020-09-15"), `{"stake_height_mm":550}`).status()
      }

      redate("2020-09-15", dates[i], ["alpine", "polar"][i]).status()
    }))

    expect statuses[..2].sorted() == [200, 404] and statuses[2] is 200 | 404
    date = if statuses[0] == 200 { dates[0] } else { dates[1] }
    expect saved_column("date") == [date]
    expect saved_column("stake_height_mm") == [if statuses[2] == 200 { "550" } else { "500" }]
  })
}
