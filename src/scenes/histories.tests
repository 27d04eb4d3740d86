// Which year gets a change, in the history of a stake and of a glacier.
import server/scenarios { anonymous }
import ../helpers { bare }
import ../main { with_server }
import ./client {
  add_readings, add_stake, column, expect_balances, glacier_history, history_of, reading,
  reading_path, set_visit, team,
}
import ./samples { add_p3, add_two_years, add_upper_stake }

with scenarios

test "snow after the visit is in this fixed year and the next floating year, once in each" {
  with_server(() => {
    add_two_years()
    history = history_of("P3")
    expect_balances([history], "-1720 -980", floating: "-1800 -900")
    expect history.int_at("total_mm") == -2_700
    expect history.int_at("years.0.carried_forward_mm") == 80
    expect history.json_at("changes.1")
      == `{"from":"2020-09-15","to":"2020-09-28","change_mm":80,"fixed_year":2020,"floating_year":2021}`
    expect history.json_at("years.1.floating")
      == `{"first_day":"2020-09-16","last_day":"2021-09-30","measured_from":"2020-09-15",`
        + `"measured_to":"2021-09-20","balance_mm":-900,"cumulative_mm":-2700,"ice_measured":true}`
  })
}

test "a history follows a moved visit, a corrected reading and a removed one" {
  with_server(() => {
    add_two_years()
    expect set_visit(2020, "2020-09-28").status() == 200
    expect column(history_of("P3"), "floating.balance_mm") == ["-1720", "-980"]
    late_snow = reading_path("2020-09-28")
    expect team().patch(late_snow, `{"snow_density_kg_m3":200}`).status() == 200
    expect column(history_of("P3"), "fixed.balance_mm") == ["-1760", "-940"]
    expect team().delete(late_snow).status() == 204
    expect column(history_of("P3"), "fixed.balance_mm") == ["-1800", "-900"]
  })
}

test "a stake's history is empty until its second reading, whatever its neighbours have" {
  with_server(() => {
    add_p3()
    expect add_stake("P30").status() == 201
    add_readings([
      reading("P3", "2020-09-15", bare(500)),
      reading("P30", "2020-09-16", bare(700)),
      reading("P30", "2020-09-17", bare(900)),
    ])

    expect history_of("P3").body
      == `{"glacier":"aletsch","stake":"P3","total_mm":0,"years":[],"changes":[]}`
    expect anonymous().get("/glaciers/aletsch/stakes/P4/history").status() == 404
  })
}

test "the glacier-wide history weights the stakes by area, and says which were measured" {
  with_server(() => {
    add_two_years()
    add_upper_stake()
    history = glacier_history()
    expect_balances([history], "-130 -245", floating: "-150 -225")
    expect history.int_at("total_mm") == -375 and history.int_at("area_m2") == 4_000_000
    expect history.json_at("years.0.measured.floating")
      == `{"area_m2":4000000,"ice_area_m2":4000000,"mean_mm":-150,"stakes":{"P3":-1800,"P7":400}}`
    expect history.json_at("years.1.measured.floating")
      == `{"area_m2":1000000,"ice_area_m2":1000000,"mean_mm":-900,"stakes":{"P3":-900}}`
  })
}

test "a glacier's history has nothing of another's" {
  with_server(() => {
    add_two_years()
    expect anonymous().get("/glaciers/alet/history").status() == 404
    expect team().post("/glaciers", `{"id":"alet","name":"Alet"}`).status() == 201
    expect anonymous().get("/glaciers/alet/history").body
      == `{"glacier":"alet","area_m2":0,"total_mm":0,"years":[]}`
  })
}
