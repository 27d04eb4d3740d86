// What a glacier's history does as its stakes are added, reweighed and retired.
import server/scenarios { anonymous, kill, start }
import ../helpers { bare, snow }
import ../main { with_server }
import ./client {
  add_readings, add_stake, area_path, column, expect_balances, expect_same_cells,
  first_stakes_entries, glacier_history, history_of, reading, set_area, set_visit, team,
}
import ./samples { add_a_and_b, add_aletsch }

with scenarios

// Expects these whole areas, in the JSON and the spreadsheet.
fn expect_areas(expected: [Int]) {
  history = glacier_history()
  expect column(history, "area_m2") == expected.map(area_m2 => "{area_m2}")
  expect history.int_at("area_m2") == (expected.last() else 0)
  expect_same_cells("/glaciers/aletsch/history.csv", history, "years")
}

test "a new stake with no readings leaves the past years as they were" {
  with_server(() => {
    add_a_and_b()
    expect_balances([glacier_history()], "-900 -900 -900")
    expect_areas([1_000_000, 1_000_000, 1_000_000])
    expect anonymous().get("/glaciers/aletsch/stakes").json_at("stakes.1.areas") == "[]"
  })
}

// B then loses 1,800 mm in 2021.
fn add_a_and_read_b() {
  add_a_and_b()
  add_readings([reading("B", "2020-09-30", bare(0)), reading("B", "2021-09-30", bare(2_000))])
}

test "a new stake counts from the year of its first change" {
  with_server(() => {
    add_a_and_read_b()
    expect_balances([glacier_history()], "-900 -900 -1350")
    expect_areas([1_000_000, 1_000_000, 2_000_000])
    expect glacier_history().int_at("total_mm") == -3_150
  })
}

test "an entry reweighs the years from its own on, until it's removed" {
  with_server(() => {
    add_a_and_read_b()
    (before, own) = (glacier_history().body, history_of("A").body)
    entries = `[{"year":2021,"area_m2":500000}]`
    expect set_area("A", 2021, 500_000).json_at("areas") == entries
    expect_balances([glacier_history()], "-900 -900 -1500")
    expect_areas([1_000_000, 1_000_000, 1_500_000])
    expect history_of("A").body == own

    expect team().patch("/glaciers/aletsch/stakes/A", `{"area_m2":700000}`).status() == 200
    kill()
    start([])
    expect first_stakes_entries() == entries
    expect_balances([glacier_history()], "-900 -900 -1500")
    expect_areas([700_000, 700_000, 1_500_000])

    expect team().patch("/glaciers/aletsch/stakes/A", `{"area_m2":1000000}`).status() == 200
    expect team().delete(area_path("A", 2021)).status() == 204
    expect glacier_history().body == before
    expect team().delete(area_path("A", 2021)).status() == 404
  })
}

test "a missed stake counts until it's retired, and its changes are then its own alone" {
  with_server(() => {
    add_a_and_read_b()
    add_readings([reading("A", "2022-09-30", bare(4_000))])
    expect_balances([glacier_history()], "-900 -900 -1350 -450")
    expect_areas([1_000_000, 1_000_000, 2_000_000, 2_000_000])

    expect set_area("B", 2022, 0).status() == 200
    expect_balances([glacier_history()], "-900 -900 -1350 -900")
    expect_areas([1_000_000, 1_000_000, 2_000_000, 1_000_000])

    before = glacier_history().body
    add_readings([reading("B", "2022-09-30", bare(5_000))])
    expect_balances([history_of("B")], "-1800 -2700")
    expect glacier_history().body == before
  })
}

test "snow after the visit weighs by the next floating year's areas, in both systems" {
  with_server(() => {
    add_aletsch()
    expect set_visit(2020, "2020-09-15").status() == 200
    expect add_stake("A").status() == 201 and add_stake("B", 3_000_000).status() == 201
    add_readings([
      reading("A", "2019-09-30", bare(0)),
      reading("A", "2020-09-15", bare(2_000)),
      reading("A", "2020-09-28", snow(200, 400, height: 1_800)),
      reading("B", "2020-09-14", bare(0)),
      reading("B", "2020-09-28", snow(400, 400, height: -400)),
    ])

    history = glacier_history()
    expect_balances([history], "-1660 null", floating: "-1800 140")
    expect history.int_at("total_mm") == -1_660
    expect_areas([1_000_000, 4_000_000])
    expect history.json_at("years.0.measured.fixed")
      == `{"area_m2":4000000,"ice_area_m2":4000000,"mean_mm":-310,"stakes":{"A":-1720,"B":160}}`
  })
}
