// Glaciers, the ends of their years and winters, and their visits.
import json
import tasks
import server/scenarios { anonymous, kill, Reply, start }
import ../main { with_server }
import ./client {
  add_stake, correct_glacier, lose_power, set_visit, set_winter_end, shown_glacier, team,
}
import ./samples { add_aletsch, aletsch, southern }

with scenarios

test "a glacier survives a crash, and its id can't be used again" {
  with_server(() => {
    expect team().post("/glaciers", aletsch).status() == 201
    kill()
    start([])
    expect team("polar").post("/glaciers", aletsch).text_at("error") == "id_taken"
  })
}

test "a glacier's id has to suit a URL" {
  with_server(() => {
    for id in ["", "a/b", "a.csv", "é"] {
      expect team().post("/glaciers", aletsch.replace("\"aletsch", "\"{id}")).text_at("field")
        == "id"
    }
  })
}

fn add_glacier(id: Str, name: Str) -> Reply {
  team().post("/glaciers", json.object().put("id", id).put("name", name).finish())
}

test "an id is at most 40 letters, and a name is 1 to 200 bytes" {
  with_server(() => {
    expect add_glacier("a".repeat(40), "é".repeat(100)).status() == 201
    for (refusal, field) in [
      (add_glacier("a".repeat(41), "A"), "id"),
      (add_glacier("a", "é".repeat(101)), "name"),
      (add_glacier("a", ""), "name"),
    ] {
      expect (refusal.status(), refusal.text_at("field")) == (400, field)
    }
  })
}

test "anyone can see the glaciers, whose years end on 30 September unless they say otherwise" {
  with_server(() => {
    add_aletsch()
    brewster = `{"id":"brewster","name":"Brewster","fixed_year_end":{"month":3,"day":31}}`
    expect team().post("/glaciers", brewster).json_at("fixed_year_end") == `{"month":3,"day":31}`
    expect anonymous().get("/glaciers/aletsch").json_at("fixed_year_end") == `{"month":9,"day":30}`
    expect anonymous().get("/glaciers").json_at("glaciers.1")
      == `{"id":"brewster","name":"Brewster"}`
    expect anonymous().get("/glaciers/rhone").status() == 404
  })
}

test "a glacier can only be removed once its stakes are" {
  with_server(() => {
    add_aletsch()
    expect add_stake("P3").status() == 201
    expect team().delete("/glaciers/aletsch").status() == 409
    expect team().delete("/glaciers/aletsch/stakes/P3").status() == 204
    expect team().delete("/glaciers/aletsch").status() == 204
    expect team().delete("/glaciers/aletsch").status() == 404
  })
}

test "a glacier that's removed leaves nothing to a new one with its id" {
  with_server(() => {
    add_aletsch()
    expect set_winter_end(4, 30).status() == 200 and set_visit(2020, "2020-09-15").status() == 200
    expect team().delete("/glaciers/aletsch").status() == 204
    add_aletsch()
    kill()
    start([])
    expect shown_glacier().json_at("winter_end") == "null"
    expect shown_glacier().json_at("end_of_summer_visits") == "[]"
  })
}

test "a year can't end on a day that some years lack" {
  with_server(() => {
    leap = `{"id":"a","name":"A","fixed_year_end":{"month":2,"day":29}}`
    expect team().post("/glaciers", leap).text_at("field") == "fixed_year_end"
  })
}

test "the fixed year's end can be corrected, as long as the visits still suit it" {
  with_server(() => {
    add_aletsch()
    expect set_visit(2020, "2020-09-15").status() == 200
    expect team().patch("/glaciers/aletsch", `{"fixed_year_end":{"month":8,"day":31}}`).status()
      == 200
    expect team().patch("/glaciers/aletsch", `{"fixed_year_end":{"month":1}}`).status() == 409
    renamed = team().patch("/glaciers/aletsch", `{"name":"Aletsch"}`)
    expect renamed.text_at("name") == "Aletsch" and renamed.int_at("fixed_year_end.month") == 8
  })
}

test "a winter's end is null until it's set, and is kept until it's cleared" {
  with_server(() => {
    add_aletsch()
    expect shown_glacier().json_at("winter_end") == "null"
    expect set_winter_end(4, 30).json_at("winter_end") == `{"month":4,"day":30}`
    expect correct_glacier(`{"name":"Aletsch"}`).status() == 200
    expect set_visit(2020, "2020-09-15").status() == 200
    lose_power()
    expect shown_glacier().json_at("winter_end") == `{"month":4,"day":30}`
    expect correct_glacier(`{"winter_end":null}`).status() == 200
    expect shown_glacier().json_at("winter_end") == "null"
  })
}

test "a winter ends on a day that every year has, and not with the year" {
  with_server(() => {
    for end in [`"month":2,"day":29`, `"month":4,"day":31`, `"month":3,"day":31`] {
      refusal = team().post("/glaciers", southern.replace(`"month":9,"day":30`, end))
      expect (refusal.status(), refusal.text_at("field")) == (400, "winter_end")
    }

    by_default = `{"id":"aletsch","name":"A","winter_end":{"month":9,"day":30}}`
    expect team().post("/glaciers", by_default).status() == 400
    expect team().post("/glaciers", southern).json_at("winter_end") == `{"month":9,"day":30}`
    before = shown_glacier().body
    for refusal in [
      set_winter_end(2, 29),
      set_winter_end(4, 31),
      set_winter_end(3, 31),
      correct_glacier(`{"name":"B","fixed_year_end":{"month":9,"day":30}}`),
    ] {
      expect (refusal.status(), refusal.text_at("field")) == (400, "winter_end")
    }

    expect shown_glacier().body == before
    swapped = `"fixed_year_end":{"month":9,"day":30},"winter_end":{"month":3,"day":31}`
    expect correct_glacier("\{{swapped}}").status() == 200
    expect shown_glacier().contains(swapped)
  })
}

test "the two ends are compared before the visits, and a refusal keeps both" {
  with_server(() => {
    add_aletsch()
    expect set_visit(2020, "2020-09-15").status() == 200 and set_winter_end(1, 31).status() == 200
    before = shown_glacier().body
    expect correct_glacier(`{"fixed_year_end":{"month":1,"day":31}}`).status() == 400
    expect correct_glacier(`{"fixed_year_end":{"month":1,"day":31},"winter_end":null}`).status()
      == 409
    expect shown_glacier().body == before
  })
}

test "two corrections at once can't put the winter's end on the year's" {
  with_server(() => {
    add_aletsch()
    patches = [`{"fixed_year_end":{"month":5,"day":1}}`, `{"winter_end":{"month":5,"day":1}}`]
    statuses = simulate(only: [], () => tasks.map_index(2, i => {
      team(["alpine", "polar"][i]).patch("/glaciers/aletsch", patches[i]).status()
    }))

    expect statuses.sorted() == [200, 400]
    expect shown_glacier().json_at("winter_end") != shown_glacier().json_at("fixed_year_end")
  })
}

test "visits are recorded in any order, moved and removed" {
  with_server(() => {
    add_aletsch()
    for (year, date) in [
      (2021, "2021-10-08"),
      (2019, "2019-09-01"),
      (2020, "2020-09-10"),
      (2020, "2020-09-15"),
    ] {
      expect set_visit(year, date).status() == 200
    }

    expect team().delete("/glaciers/aletsch/end-of-summer/2019").status() == 204
    expect team().delete("/glaciers/aletsch/end-of-summer/2019").status() == 404
    kill()
    start([])
    expect anonymous().get("/glaciers/aletsch").json_at("end_of_summer_visits")
      == `[{"year":2020,"date":"2020-09-15"},{"year":2021,"date":"2021-10-08"}]`
  })
}

test "a visit can't be in the future, or far from the end of its year" {
  with_server(() => {
    add_aletsch()
    expect set_visit(2020, "2021-09-15").text_at("error") == "visit_out_of_season"
    expect set_visit(2027, "2027-09-15").text_at("error") == "future_date"
    expect set_visit(1020, "1020-09-15").text_at("field") == "date"
  })
}

test "visits that are recorded at once are all kept" {
  with_server(() => {
    add_aletsch()
    statuses = simulate(
      only: [],
      () => tasks.map_index(3, i => set_visit(2020 + i, "{2020 + i}-09-15").status()),
    )
    expect statuses == [200, 200, 200]
    expect anonymous().get("/glaciers/aletsch").int_at("end_of_summer_visits.size") == 3
  })
}
