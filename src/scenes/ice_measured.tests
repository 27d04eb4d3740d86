// Whether a year's ice was measured, at a stake and over a glacier.
import server/scenarios
import ../helpers { bare, snow }
import ../main { with_server }
import ./client {
  add_readings, add_stake, both_histories, column, expect_balances, expect_same_cells,
  glacier_history, history_of, reading, reading_path, set_area, set_visit, team,
}
import ./samples { add_p3 }

with scenarios

// P3's year ends with a pit in 2020. It's lost in 2023, and isn't read in 2024.
fn add_pits_and_lost_stake() {
  add_p3()
  add_readings([
    reading("P3", "2019-09-30", bare(0)),
    reading("P3", "2020-09-30", bare(none)),
    reading("P3", "2021-09-30", bare(4_000)),
    reading("P3", "2022-04-30", snow(2_000, 400)),
    reading("P3", "2022-09-30", bare(5_000)),
    reading("P3", "2023-06-30", bare(none), reset: bare(500)),
    reading("P3", "2023-09-30", bare(1_500)),
    reading("P3", "2025-09-30", bare(2_500)),
  ])
}

fn ice_measured(stake: Str, system: Str) -> Text {
  column(history_of(stake), "{system}.ice_measured").join(" ")
}

test "a year's ice isn't measured if it begins or ends with a pit, or its stake was lost" {
  with_server(() => {
    add_pits_and_lost_stake()
    expect_balances(both_histories(), "0 -3600 -900 -900 null -900")
    for system in ["fixed", "floating"] {
      expect ice_measured("P3", system) == "false false true false null true"
    }

    expect_same_cells("/glaciers/aletsch/stakes/P3/history.csv", history_of("P3"), "years")
    expect not glacier_history().contains("ice_measured")
  })
}

test "each system says for itself whether the ice was measured" {
  with_server(() => {
    add_pits_and_lost_stake()
    expect set_visit(2020, "2020-09-15").status() == 200
    expect_balances(
      both_histories(),
      "0 -3600 -900 -900 null -900",
      floating: "null -3600 -900 -900 null -900",
    )
    expect ice_measured("P3", "fixed") == "false false true false null true"
    expect ice_measured("P3", "floating") == "null true true false null true"
    expect_same_cells("/glaciers/aletsch/stakes/P3/history.csv", history_of("P3"), "years")
  })
}

test "a site with only pits never has its ice measured, until a reset sets a stake there" {
  with_server(() => {
    add_p3()
    add_readings([
      reading("P3", "2019-09-30", bare(none)),
      reading("P3", "2020-09-30", snow(1_000, 500), reset: bare(none)),
      reading("P3", "2021-09-30", bare(none)),
    ])

    expect_balances(both_histories(), "500 0")
    expect ice_measured("P3", "fixed") == "false false"
    add_readings([
      reading("P3", "2022-09-30", bare(none), reset: bare(0)),
      reading("P3", "2023-09-30", bare(100), reset: bare(none)),
      reading("P3", "2024-09-30", bare(200)),
    ])

    expect ice_measured("P3", "fixed") == "false false false true true"
  })
}

fn ice_areas(system: Str) -> Text {
  expect_same_cells("/glaciers/aletsch/history.csv", glacier_history(), "years")
  column(glacier_history(), "measured.{system}.ice_area_m2").join(" ")
}

test "a glacier's year says over how much of its measured area the ice was measured" {
  with_server(() => {
    add_pits_and_lost_stake()
    expect add_stake("B", 3_000_000).status() == 201
    add_readings(List.filled_by(5, i => reading("B", "{2019 + i}-09-30", bare(0))))
    areas = "3000000 3000000 4000000 3000000 0 1000000"
    expect ice_areas("fixed") == areas and ice_areas("floating") == areas
    expect set_visit(2020, "2020-09-15").status() == 200
    expect ice_areas("fixed") == areas
    expect ice_areas("floating") == "0 4000000 4000000 3000000 0 1000000"
  })
}

test "a stake's own history decides its ice area, which is the area that weighed it" {
  with_server(() => {
    add_p3()
    expect set_visit(2020, "2020-09-15").status() == 200
    add_readings([
      reading("P3", "2019-09-30", bare(0)),
      reading("P3", "2020-09-15", bare(1_000)),
      reading("P3", "2020-09-28", snow(200, 400, height: 800)),
    ])

    expect set_area("P3", 2021, 5).status() == 200
    expect ice_areas("fixed") == "5 0" and ice_areas("floating") == "1000000 5"
    expect set_area("P3", 2021, 0).status() == 200
    expect ice_areas("fixed") == "1000000"
    expect team().patch(reading_path("2020-09-28"), `{"stake_height_mm":null}`).status() == 200
    expect ice_measured("P3", "fixed") == "false null"
    expect ice_areas("fixed") == "0" and ice_areas("floating") == "1000000"
  })
}

test "a height that's read after a stake is retired still counts toward its ice area" {
  with_server(() => {
    add_p3()
    expect set_visit(2020, "2020-09-15").status() == 200
    add_readings([
      reading("P3", "2019-09-30", bare(0)),
      reading("P3", "2020-09-15", bare(none)),
      reading("P3", "2020-09-28", bare(1_000)),
    ])

    expect set_area("P3", 2021, 0).status() == 200
    expect column(history_of("P3"), "fixed.balance_mm") == ["-900", "null"]
    expect ice_measured("P3", "fixed") == "true null"
    expect column(glacier_history(), "year") == ["2020"]
    expect_balances([glacier_history()], "0")
    expect ice_areas("fixed") == "1000000" and ice_areas("floating") == "0"
  })
}
