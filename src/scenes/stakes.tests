// Stakes and their entries of area. weighting.tests has what those do to a history.
import tasks
import server/scenarios { anonymous }
import ../helpers { bare }
import ../main { with_server }
import ./client {
  add_stake, area_path, first_stakes_entries, lose_power, reading, saved_readings, set_area, submit,
  team,
}
import ./samples { add_aletsch, add_p3 }

with scenarios

test "a stake needs a glacier, an id of its own and an area" {
  with_server(() => {
    expect add_stake("P3").status() == 404
    expect anonymous().get("/glaciers/aletsch/stakes").status() == 404
    add_aletsch()
    expect add_stake("P3", 0).text_at("field") == "area_m2"
    expect add_stake("P3").int_at("ice_density_kg_m3") == 900
    expect add_stake("P3").text_at("error") == "id_taken"
  })
}

test "ids that differ only in case are of different stakes" {
  with_server(() => {
    add_p3()
    expect add_stake("p3").status() == 201
    expect anonymous().get("/glaciers/aletsch/stakes").int_at("stakes.size") == 2
  })
}

test "correcting a stake keeps what isn't sent" {
  with_server(() => {
    add_aletsch()
    expect add_stake("P3").status() == 201
    expect team().patch("/glaciers/aletsch/stakes/P3", `{"ice_density_kg_m3":600}`).status() == 200
    expect team().patch("/glaciers/aletsch/stakes/P3", `{"area_m2":5}`).status() == 200
    expect team().patch("/glaciers/aletsch/stakes/P4", `{"area_m2":5}`).status() == 404
    expect anonymous().get("/glaciers/aletsch/stakes").json_at("stakes")
      == `[{"id":"P3","area_m2":5,"ice_density_kg_m3":600,"areas":[]}]`
  })
}

test "a stake that's removed as a reading arrives either keeps it or refuses it" {
  with_server(() => {
    add_p3()
    statuses = simulate(only: [], () => tasks.map_index(2, i => {
      if i == 0 {
        return team("polar").delete("/glaciers/aletsch/stakes/P3").status()
      }

      submit([reading("P3", "2020-09-15", bare(500))]).status()
    }))

    if statuses == [409, 200] {
      expect saved_readings().int_at("readings.size") == 1
    } else {
      expect statuses == [204, 400] and saved_readings().status() == 404
    }
  })
}

test "a stake's entries are made in any order, replaced and removed" {
  with_server(() => {
    add_p3()
    for (year, area_m2) in [(2999, 0), (2020, 5), (1800, 1_000_000_000_000), (2010, 6)] {
      expect set_area("P3", year, area_m2).status() == 200
    }

    expect team().delete(area_path("P3", 2010)).status() == 204
    expect team().delete(area_path("P3", 2010)).status() == 404
    entries = `[{"year":1800,"area_m2":1000000000000},{"year":2020,"area_m2":7},`
      + `{"year":2999,"area_m2":0}]`
    expect set_area("P3", 2020, 7).body
      == `{"id":"P3","area_m2":1000000,"ice_density_kg_m3":900,"areas":` + entries + "}"
    lose_power()
    expect first_stakes_entries() == entries
  })
}

test "correcting a stake keeps its entries, and removing it removes them" {
  with_server(() => {
    add_p3()
    expect set_area("P3", 2020, 5).status() == 200
    expect team().patch("/glaciers/aletsch/stakes/P3", `{"areas":[]}`).status() == 400
    expect team().patch("/glaciers/aletsch/stakes/P3", `{"area_m2":9}`).json_at("areas")
      == `[{"year":2020,"area_m2":5}]`
    expect team().delete("/glaciers/aletsch/stakes/P3").status() == 204
    expect add_stake("P3").json_at("areas") == "[]" and first_stakes_entries() == "[]"
  })
}

test "an entry needs a year and an area in range, a stake and a token" {
  with_server(() => {
    add_p3()
    expect set_area("P3", 2020, 5).status() == 200
    for (refusal, field) in [
      (set_area("P3", 2020, -1), "area_m2"),
      (set_area("P3", 2020, 1_000_000_000_001), "area_m2"),
      (team().put(area_path("P3", 2020), `{}`), "area_m2"),
      (set_area("P3", 1799, 6), "year"),
      (set_area("P3", 3000, 6), "year"),
    ] {
      expect (refusal.status(), refusal.text_at("field")) == (400, field)
    }

    expect set_area("P4", 2020, 6).status() == 404
    expect team().delete(area_path("P4", 2020)).status() == 404
    expect team().delete(area_path("P3", 3000)).status() == 404
    expect anonymous().put(area_path("P3", 2020), `{"area_m2":6}`).status() == 401
    expect anonymous().delete(area_path("P3", 2020)).status() == 401
    expect anonymous().get("/glaciers/aletsch/stakes").json_at("stakes")
      == `[{"id":"P3","area_m2":1000000,"ice_density_kg_m3":900,"areas":[{"year":2020,"area_m2":5}]}]`
  })
}

test "entries and a correction that are sent at once are all kept" {
  with_server(() => {
    add_p3()
    statuses = simulate(only: [], () => tasks.map_index(3, i => {
      if i == 0 {
        return team("polar").patch("/glaciers/aletsch/stakes/P3", `{"area_m2":9}`).status()
      }

      set_area("P3", 2020 + i, i).status()
    }))

    expect statuses == [200, 200, 200]
    expect anonymous().get("/glaciers/aletsch/stakes").int_at("stakes.0.area_m2") == 9
    expect first_stakes_entries() == `[{"year":2021,"area_m2":1},{"year":2022,"area_m2":2}]`
  })
}
