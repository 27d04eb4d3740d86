// The layers of snow that resets bury, as the reports show them.
import csv
import server/scenarios { anonymous }
import ../helpers { bare, days_after, snow }
import ../main { with_server }
import ./client {
  add_readings, both_estimates, both_histories, column, expect_balances, reading, team,
}
import ./samples { add_p3 }

with scenarios

// The team leaves the stake alone in 2020, and only starts to measure snow from that summer's
// surface. A year later the stake stands 2 m taller.
test "the melt after a new summer surface is counted, whether or not the stake was read that day" {
  with_server(() => {
    add_p3()
    new_surface = `{"stake":"P3","date":"2020-09-15",`
      + each(`"stake_height_mm":500,`, "")
      + `"snow_depth_mm":1000,"snow_density_kg_m3":500,"reset":{"snow_depth_mm":0}}`
    add_readings([
      reading("P3", "2019-09-30", bare(1_500)),
      new_surface,
      reading("P3", "2021-09-15", bare(2_500)),
    ])

    expect_balances(both_histories(), "500 -1400")
  })
}

test "snow that melts after a new summer surface takes away just the water that it brought" {
  with_server(() => {
    add_p3()
    (height, years, total_mm) =
      each((2_000, "500 -500", 0), (1_500, "500 -250", 250), (3_000, "500 -1400", -900))
    add_readings([
      reading("P3", "2019-09-30", bare(2_000)),
      reading(
        "P3",
        "2020-09-30",
        snow(1_000, 500, height: 1_000),
        reset: each(bare(1_000), bare(none)),
      ),
      reading("P3", "2021-09-30", bare(height)),
    ])

    expect_balances(both_histories(), years)
    for estimated in both_estimates() { expect column(estimated, "estimate_mm").join(" ") == years }
    for report in both_histories() + both_estimates() {
      expect report.int_at("total_mm") == total_mm
    }
  })
}

test "a layer that a reset digs up melts at that reset's density" {
  with_server(() => {
    add_p3()
    add_readings([
      reading("P3", "2019-09-30", bare(2_000)),
      reading("P3", "2020-09-30", snow(1_000, 500, height: 1_000), reset: bare(none)),
      reading("P3", "2021-09-30", bare(1_000), reset: snow(1_000, 600)),
      reading("P3", "2022-09-30", bare(2_000)),
    ])

    expect_balances(both_histories(), "500 0 -600")
    for history in both_histories() { expect history.int_at("total_mm") == -100 }
  })
}

test "a layer may hold less than no water, and still takes away just what it brought" {
  with_server(() => {
    add_p3()
    add_readings([
      reading("P3", "2019-09-30", bare(2_000)),
      reading("P3", "2020-09-30", snow(1_000, 300, height: 1_000), reset: snow(800, 500)),
      reading("P3", "2021-09-30", snow(800, 500, height: 1_100)),
      reading("P3", "2022-09-30", bare(2_000)),
    ])

    expect_balances(both_histories(), "300 50 -350")
    for history in both_histories() { expect history.int_at("total_mm") == 0 }
  })
}

test "a melted layer gives its density to a rise, and correcting the ice's leaves it alone" {
  with_server(() => {
    add_p3()
    add_readings([
      reading("P3", "2019-09-30", bare(2_000)),
      reading("P3", "2020-09-30", snow(1_000, 500, height: 1_000), reset: bare(none)),
      reading("P3", "2021-09-30", bare(3_000)),
      reading("P3", "2022-09-30", bare(500)),
    ])

    expect_balances(both_histories(), "500 -1400 1850")
    expect team().patch("/glaciers/aletsch/stakes/P3", `{"ice_density_kg_m3":800}`).status() == 200
    expect_balances(both_histories(), "500 -1300 1700")
  })
}

test "a stake whose surface goes up and down through 20,000 layers has all its reports" {
  set_time_limit(120s)
  with_server(() => {
    add_p3()
    readings = List.filled_by(40_000, i => {
      date = days_after("1900-01-01", i)
      if 1 <= i <= 20_000 {
        reading("P3", "{date}", snow(1, 500, height: 20_000 - i), reset: bare(none))
      } else {
        reading("P3", "{date}", bare(if i == 0 or i % 2 == 1 { 20_000 } else { 0 }))
      }
    })

    for batch in readings.chunks(10_000) { add_readings(batch) }
    for report in both_histories() + both_estimates() { expect report.int_at("total_mm") == 0 }

    rows = csv.rows(anonymous().get("/glaciers/aletsch/stakes/P3/changes.csv").body, ',')
    expect rows[20_001..].map(cells => cells[2])
      == List<Text>.filled_by(19_999, i => if i % 2 == 0 { "-10000" } else { "10000" })
  })
}
