// These tests run the real server on a simulated network, disk and clock.
import gzip
import json
import server/access_test { Customer }
import server/request_search
import server/scenarios { anonymous, kill, Reply, start }
import ./areas { Entry, EntryArea }
import ./calendar { Calendar, YearEnd }
import ./estimate
import ./helpers { bare, day, snow }
import ./history
import ./state { Glacier, Measured, Stake, State }
import ./water { Density }
import ./weighting { Area }
import ./scenes/client {
  add_readings, add_stake, column, correct_glacier, distinct, estimate_of, expect_balances,
  expect_same_cells, glacier_estimate, glacier_history, history_of, lose_power, members, reading,
  redate, set_area, set_winter_end, sheet_rows, submit, team,
}
import ./scenes/samples {
  add_a_and_b, add_aletsch, add_late_visit, add_p3, add_two_years, add_upper_stake, aletsch,
  southern,
}

with scenarios

pub fn with_server(scenario: fn()) {
  teams = "TEAM_TOKENS=alpine:token-of-the-alpine-team,polar:token-of-the-polar-team"
  scenarios.run(main, settings: [teams], scenario)
}

test "a token has to match in full, and with no teams nobody can write" {
  with_server(() => {
    for token in [
      "", "alpine", "token-of-the-alpine", "token-of-the-alpine-team2",
      "alpine:token-of-the-alpine-team",
    ] {
      stranger = anonymous().with_header("authorization", "Bearer {token}".trim())
      expect stranger.post("/glaciers", aletsch).status() == 401
    }

    kill()
    start([`TEAM_TOKENS={}`])
    expect team().post("/glaciers", aletsch).status() == 401
  })
}

test "only a field team can write" {
  with_server(() => {
    expect anonymous().post("/glaciers", aletsch).status() == 401
    expect team("unknown").post("/glaciers", aletsch).status() == 401
  })
}

const year_columns = "year,end_of_summer_visit,"
  + "fixed_first_day,fixed_last_day,fixed_measured_from,fixed_measured_to,"
  + "fixed_balance_mm,fixed_cumulative_mm,"
  + "floating_first_day,floating_last_day,floating_measured_from,floating_measured_to,"
  + "floating_balance_mm,floating_cumulative_mm,carried_forward_mm"

test "a stake's years download as a spreadsheet, in which what wasn't measured is blank" {
  with_server(() => {
    add_two_years()
    add_readings([reading("P3", "2023-09-01", bare(4_500))])
    expect sheet_rows("stakes/P3/history.csv") == [
      year_columns + ",fixed_ice_measured,floating_ice_measured",
      "2020,2020-09-15,2019-10-01,2020-09-30,2019-09-30,2020-09-28,-1720,-1720,"
        + "2019-10-01,2020-09-15,2019-09-30,2020-09-15,-1800,-1800,80,true,true",
      "2021,,2020-10-01,2021-09-30,2020-09-28,2021-09-20,-980,-2700,"
        + "2020-09-16,2021-09-30,2020-09-15,2021-09-20,-900,-2700,0,true,true",
      "2022,,2021-10-01,2022-09-30,,,,-2700,2021-10-01,2022-09-30,,,,-2700,0,,",
      "2023,,2022-10-01,2023-09-30,2021-09-20,2023-09-01,-900,-3600,"
        + "2022-10-01,2023-09-30,2021-09-20,2023-09-01,-900,-3600,0,true,true",
    ]

    download = anonymous().get("/glaciers/aletsch/stakes/P3/history.csv")
    expect download.header("content-disposition").contains(`filename="aletsch-P3-history.csv"`)
  })
}

test "a stake's changes download as a spreadsheet" {
  with_server(() => {
    add_two_years()
    expect sheet_rows("stakes/P3/changes.csv") == [
      "from,to,change_mm,fixed_year,floating_year",
      "2019-09-30,2020-09-15,-1800,2020,2020",
      "2020-09-15,2020-09-28,80,2020,2021",
      "2020-09-28,2021-04-20,720,2021,2021",
      "2021-04-20,2021-09-20,-1700,2021,2021",
    ]
  })
}

test "the glacier-wide years download as a spreadsheet" {
  with_server(() => {
    add_two_years()
    add_upper_stake()
    expect sheet_rows("history.csv") == [
      year_columns
        + ",area_m2,fixed_measured_area_m2,fixed_measured_mean_mm,"
        + "floating_measured_area_m2,floating_measured_mean_mm,"
        + "fixed_measured_ice_area_m2,floating_measured_ice_area_m2",
      "2020,2020-09-15,2019-10-01,2020-09-30,2019-09-30,2020-09-28,-130,-130,"
        + "2019-10-01,2020-09-15,2019-09-30,2020-09-15,-150,-150,20,4000000,4000000,-130,4000000,-150"
        + ",4000000,4000000",
      "2021,,2020-10-01,2021-09-30,2020-09-28,2021-09-20,-245,-375,"
        + "2020-09-16,2021-09-30,2020-09-15,2021-09-20,-225,-375,0,4000000,1000000,-980,1000000,-900"
        + ",1000000,1000000",
    ]
  })
}

test "a long history or estimate is compressed, but only for a client that accepts that" {
  with_server(() => {
    add_p3()
    add_readings(List.filled_by(50, i => reading("P3", "{1970 + i}-09-15", bare(700 * i))))
    for name in [
      "history", "history.csv", "stakes/P3/history", "stakes/P3/history.csv",
      "stakes/P3/changes.csv", "estimate", "estimate.csv", "stakes/P3/estimate",
      "stakes/P3/estimate.csv",
    ] {
      path = "/glaciers/aletsch/{name}"
      plain = anonymous().get(path)
      packed = anonymous().with_header("accept-encoding", "gzip").get(path)
      last_date = if name.contains("estimate") { "2019-09-30" } else { "2019-09-15" }
      expect plain.contains(last_date) and not plain.contains("content-encoding")
      expect packed.header("content-encoding") == "gzip"
        and packed.header("vary") == "accept-encoding"
      expect packed.bytes().size * 3 < plain.bytes().size
      expect gzip.decompress(packed.bytes(), max_output: 1 << 20) == plain.bytes()
    }
  })
}

test "an estimate shares the summer before a late visit between two fixed years" {
  with_server(() => {
    add_late_visit()
    expect column(history_of("P3"), "fixed.balance_mm") == ["1000", "-2800"]
    years = `"total_mm":-1800,"years":[`
      + `{"year":2020,"first_day":"2019-10-01","winter_last_day":null,"last_day":"2020-09-30",`
      + `"winter_mm":null,"summer_mm":null,`
      + `"estimate_mm":-1677,"cumulative_mm":-1677,"missing_days":0},`
      + `{"year":2021,"first_day":"2020-10-01","winter_last_day":null,"last_day":"2021-09-30",`
      + `"winter_mm":null,"summer_mm":null,`
      + `"estimate_mm":-123,"cumulative_mm":-1800,"missing_days":358}]}`
    expect estimate_of("P3").body == `{"glacier":"aletsch","stake":"P3",` + years
    expect glacier_estimate().body == `{"glacier":"aletsch",` + years
  })
}

// The winter, the summer and the whole of one of an estimate's years.
fn amounts(reply: Reply, at: Int = 0) -> Text {
  ["winter_mm", "summer_mm", "estimate_mm"].map(field => column(reply, field)[at]).join(" ")
}

fn history_bodies() -> List<Text> {
  [history_of("P3").body, glacier_history().body] + sheet_rows("history.csv")
}

test "the seasons meet at the winter's end, which alters no history" {
  with_server(() => {
    add_late_visit()
    (before, without_seasons) = (history_bodies(), estimate_of("P3").body)
    expect set_winter_end(4, 30).status() == 200
    kill()
    start([])
    expect column(estimate_of("P3"), "winter_last_day") == [`"2020-04-30"`, `"2021-04-30"`]
    expect amounts(estimate_of("P3"), 1) == "-123 null -123"
    for (month, day_of_month, expected) in [
      (4, 30, "1000 -2677 -1677"),
      (5, 10, "825 -2502 -1677"),
      (6, 14, "213 -1890 -1677"),
      (6, 15, "null null -1677"),
      (3, 16, "789 -2466 -1677"),
      (3, 15, "null null -1677"),
    ] {
      expect set_winter_end(month, day_of_month).status() == 200
      expect amounts(estimate_of("P3")) == expected and amounts(glacier_estimate()) == expected
      expect history_bodies() == before
    }

    expect correct_glacier(`{"winter_end":null}`).status() == 200
    expect estimate_of("P3").body == without_seasons
  })
}

// A gains 400 mm by the end of September 2020, and loses 1,300 mm by the end of March.
fn add_southern_year() {
  expect team().post("/glaciers", southern).status() == 201 and add_stake("A").status() == 201
  add_readings([
    reading("A", "2020-03-31", bare(0)),
    reading("A", "2020-09-30", snow(1_000, 400, height: -1_000)),
    reading("A", "2021-03-31", bare(1_000)),
  ])
}

test "a winter may end in the calendar year before its year's" {
  with_server(() => {
    add_southern_year()
    expect column(estimate_of("A"), "year") == ["2021"]
    expect column(estimate_of("A"), "winter_last_day") == [`"2020-09-30"`]
    expect amounts(estimate_of("A")) == "400 -1300 -900"
  })
}

test "a stake with no spring reading takes away the glacier's seasons, unless it's retired" {
  with_server(() => {
    add_southern_year()
    own = estimate_of("A").body
    expect amounts(glacier_estimate()) == "400 -1300 -900"
    expect add_stake("B").status() == 201
    add_readings([reading("B", "2020-03-31", bare(0)), reading("B", "2021-03-31", bare(2_000))])
    expect amounts(glacier_estimate()) == "null null -1350"
    expect estimate_of("A").body == own
    expect set_area("B", 2021, 0).status() == 200
    expect amounts(glacier_estimate()) == "400 -1300 -900"
  })
}

test "a missed year gets its share of a change, at that change's weight in the history" {
  with_server(() => {
    add_aletsch()
    expect add_stake("A").status() == 201 and add_stake("B", 3_000_000).status() == 201
    add_readings(List.filled_by(4, i => reading("A", "{2019 + i}-09-30", bare(1_000 * i))))
    add_readings([
      reading("B", "2019-09-30", bare(0)),
      reading("B", "2020-09-30", bare(1_000)),
      reading("B", "2022-09-30", bare(5_000)),
    ])

    expect_balances([glacier_history()], "-900 -225 -2925")
    for (entry, years, missing, total_mm) in [
      (none, "-900 -1575 -1575", "0 0 0", -4_050),
      (some(1_000_000), "-900 -1125 -1350", "0 0 0", -3_375),
      (some(0), "-900 -225 -900", "0 365 0", -2_025),
    ] {
      if entry is some(area_m2) { expect set_area("B", 2022, area_m2).status() == 200 }
      expect column(glacier_estimate(), "estimate_mm").join(" ") == years
      expect column(glacier_estimate(), "missing_days").join(" ") == missing
      expect glacier_estimate().int_at("total_mm") == total_mm
      expect glacier_history().int_at("total_mm") == total_mm
      expect column(estimate_of("B"), "estimate_mm") == ["-900", "-1800", "-1800"]
    }
  })
}

test "a new stake's first change gives to the years before it has an area" {
  with_server(() => {
    add_a_and_b()
    add_readings([reading("B", "2019-09-30", bare(0)), reading("B", "2021-09-30", bare(2_000))])
    expect_balances([glacier_history()], "-900 -900 -1350")
    expect column(glacier_estimate(), "estimate_mm") == ["-900", "-1350", "-900"]
    expect column(glacier_estimate(), "missing_days") == ["0", "0", "0"]
  })
}

test "all of a year's days are missing if no stake has an area, and it's null if none is covered" {
  with_server(() => {
    add_p3()
    add_readings(List.filled_by(3, i => reading("P3", "{[2018, 2020, 2021][i]}-09-30", bare(0))))
    add_readings([reading("P3", "2022-09-30", bare(1_000))])
    expect set_area("P3", 2021, 0).status() == 200 and set_area("P3", 2022, 5).status() == 200
    expect column(glacier_estimate(), "estimate_mm") == ["0", "0", "null", "-900"]
    expect column(glacier_estimate(), "missing_days") == ["365", "0", "365", "0"]
    expect column(estimate_of("P3"), "missing_days") == ["0", "0", "0", "0"]
  })
}

test "an estimate begins with the first covered day, even if the history has no such year" {
  with_server(() => {
    add_p3()
    add_readings([reading("P3", "2019-09-29", bare(0)), reading("P3", "2020-09-30", bare(3_670))])
    expect column(history_of("P3"), "year") == ["2020"]
    expect column(estimate_of("P3"), "year") == ["2019", "2020"]
    expect column(estimate_of("P3"), "estimate_mm") == ["-9", "-3294"]
    expect column(estimate_of("P3"), "missing_days") == ["364", "0"]
  })
}

test "with no changes an estimate has no years, and with no glacier or stake there's none" {
  with_server(() => {
    expect estimate_of("P3").status() == 404 and glacier_estimate().status() == 404
    add_aletsch()
    expect glacier_estimate().body == `{"glacier":"aletsch","total_mm":0,"years":[]}`
    expect add_stake("P3").status() == 201
    add_readings([reading("P3", "2020-09-15", bare(500))])
    expect estimate_of("P3").body == `{"glacier":"aletsch","stake":"P3","total_mm":0,"years":[]}`
    expect estimate_of("P4").status() == 404
  })
}

const estimate_columns = "year,first_day,winter_last_day,last_day,"
  + "winter_mm,summer_mm,estimate_mm,cumulative_mm,missing_days"

test "an estimate downloads as a spreadsheet, in which a null is blank" {
  with_server(() => {
    add_late_visit()
    (path, name) = each(("estimate.csv", "aletsch"), ("stakes/P3/estimate.csv", "aletsch-P3"))
    expect sheet_rows(path)[1] == "2020,2019-10-01,,2020-09-30,,,-1677,-1677,0"
    expect set_winter_end(4, 30).status() == 200
    expect sheet_rows(path) == [
      estimate_columns,
      "2020,2019-10-01,2020-04-30,2020-09-30,1000,-2677,-1677,-1677,0",
      "2021,2020-10-01,2021-04-30,2021-09-30,-123,,-123,-1800,358",
    ]

    download = anonymous().get("/glaciers/aletsch/{path}")
    expect download.header("content-disposition").contains("filename=\"{name}-estimate.csv\"")
  })
}

test "an estimate with no years downloads as a header alone" {
  with_server(() => {
    expect anonymous().get("/glaciers/aletsch/estimate.csv").status() == 404
    add_aletsch()
    expect sheet_rows("estimate.csv") == [estimate_columns]
    expect anonymous().get("/glaciers/aletsch/stakes/P3/estimate.csv").status() == 404
    expect add_stake("P3").status() == 201
    add_readings([reading("P3", "2020-09-15", bare(500))])
    expect sheet_rows("stakes/P3/estimate.csv") == [estimate_columns]
  })
}

// Every team shares one archive, so this only gives the search some requests that work.
fn set_up_archive(name: Str) -> Customer {
  (writer, glacier) = (team(), "/glaciers/{name}")
  _ = writer.post("/glaciers", json.object().put("id", name).put("name", name).finish())
  _ = writer.post("{glacier}/stakes", `{"id":"P3","area_m2":2}`)
  _ = writer.put("{glacier}/end-of-summer/2020", `{"date":"2020-09-15"}`)
  _ = writer.put("{glacier}/stakes/P3/areas/2021", `{"area_m2":3}`)
  readings = [
    reading("P3", "2020-09-15", snow(0, 400, height: 500)),
    reading("P3", "2020-09-28", snow(200, 400, height: 300)),
  ]
  _ = writer.post("{glacier}/readings", `{"readings":[` + readings.join(",") + "]}")
  _ = writer.patch("{glacier}/stakes/P3/readings/2020-09-28", `{"snow_depth_mm":250}`)
  _ = writer.patch("{glacier}/stakes/P3/readings/2020-09-28", `{"date":"2020-09-27"}`)
  Customer { people: [writer, team("polar")] }
}

test "no sequence of requests breaks a rule or gets a 500" (seed: request_search.Seed) {
  request_search.run(with_server, seed, set_up_archive)
}

// The ids begin alike, so that a walk over too many rows would show.
table Site  | glacier: Str | stake: Str {
  low       | "alet"       | "P3"
  high      | "alet"       | "P30"
  elsewhere | "aletsch"    | "P3"
}

// A few days around the end of 2020, so that actions often meet.
table FieldDay | date: Str {
  year_before  | "2019-09-30"
  early        | "2020-09-15"
  last         | "2020-09-30"
  late         | "2020-10-01"
  years_after  | "2022-04-20"
}

type NearYear = Int where 2019 <= it <= 2022

type Action =
  | submit(Site, FieldDay, Measured, is_distinct: Bool)
  | correct(Site, FieldDay, Measured)
  | redate(Site, FieldDay, FieldDay, Measured?)
  | remove(Site, FieldDay)
  | visit(Site, FieldDay?)
  | survey(Site, Area, Density)
  | enter(Site, NearYear, EntryArea?)
  | end_winter(Site, YearEnd?)
  | lose_power

type Actions = List<Action> where it.size <= 12

fn Site.path(self) -> Text { "/glaciers/{@glacier}/stakes/{@stake}" }

fn Site.key(self, when: FieldDay) -> state.ReadingKey { (@glacier, @stake, day(when.date)) }

// Each saved reading, with the key that it was first sent with.
type Origins = Map<state.ReadingKey, state.ReadingKey>

// Sends the action to the server, and edits the model as README.md says that it should.
fn act(edit model: State, edit origins: Origins, action: Action) {
  match action {
    :submit(site, when, measured, is_distinct) => {
      (key, sent) = (site.key(when), reading(site.stake, when.date, measured.found, measured.reset))
      body = `{"readings":[` + (if is_distinct { distinct(sent) } else { sent }) + "]}"
      reply = team().post("/glaciers/{site.glacier}/readings", body)
      if not model.readings.has(key) and (is_distinct or not origins.values().has(key)) {
        model.readings.insert(key, measured)
        origins[key] = key
      }

      expect reply.status()
        == if model.readings.get(site.key(when)) == measured { 200 } else { 409 }
    }
    :correct(site, when, measured) => {
      reply = team().patch("{site.path()}/readings/{when.date}", "\{{members(measured)}}")
      exists = model.readings.has(site.key(when))
      if exists { model.readings.put(site.key(when), measured) }
      expect reply.status() == if exists { 200 } else { 404 }
    }
    :redate(site, from, to, measured) => {
      saved = model.readings.get(site.key(from))
      is_taken = to != from and model.readings.has(site.key(to))
      if saved is some(was) and not is_taken {
        model.readings.remove(site.key(from))
        model.readings.insert(site.key(to), measured else was)
        origin = origins.swap_remove(site.key(from)) else panic("it was sent")
        origins[site.key(to)] = origin
      }

      others = measured.map(sent => ",{members(sent)}") else ""
      reply =
        team().patch("{site.path()}/readings/{from.date}", "\{\"date\":\"{to.date}\"{others}}")
      expect reply.status() == if saved is none { 404 } else if is_taken { 409 } else { 200 }
    }
    :remove(site, when) => {
      status = match model.readings.get(site.key(when)) {
        none => 404
        some(saved) => if saved.reset is none { 204 } else { 409 }
      }

      if status == 204 {
        model.readings.remove(site.key(when))
        _ = origins.swap_remove(site.key(when))
      }

      expect team().delete("{site.path()}/readings/{when.date}").status() == status
    }
    :visit(site, when) => {
      path = "/glaciers/{site.glacier}/end-of-summer/2020"
      var glacier = model.glacier(site.glacier)
      if when is some(chosen) {
        status = if glacier.calendar.set_visit(2020, day(chosen.date)) { 200 } else { 409 }
        expect team().put(path, json.object().put("date", chosen.date).finish()).status() == status
      } else {
        expect team().delete(path).status()
          == if glacier.calendar.remove_visit(2020) { 204 } else { 404 }
      }

      model.glaciers.put(site.glacier, glacier)
    }
    :survey(site, area_m2, ice_density_kg_m3) => {
      body =
        json.object().put("area_m2", area_m2).put("ice_density_kg_m3", ice_density_kg_m3).finish()
      expect team().patch(site.path(), body).status() == 200
      stake = Stake { ..model.stake(site.glacier, site.stake), area_m2, ice_density_kg_m3 }
      model.stakes.put((site.glacier, site.stake), stake)
    }
    :enter(site, year, entry) => {
      path = "{site.path()}/areas/{year}"
      var stake = model.stake(site.glacier, site.stake)
      if entry is some(area_m2) {
        stake.areas.set(Entry { year, area_m2 })
        expect team().put(path, json.object().put("area_m2", area_m2).finish()).status() == 200
      } else {
        expect team().delete(path).status() == if stake.areas.remove(year) { 204 } else { 404 }
      }

      model.stakes.put((site.glacier, site.stake), stake)
    }
    :end_winter(site, winter_end) => {
      glacier = model.glacier(site.glacier)
      is_allowed = winter_end != glacier.calendar.year_end
      if is_allowed {
        model.glaciers.put(site.glacier, Glacier { ..glacier, winter_end })
      }

      body = `{"winter_end":` + (winter_end.map(end => json.encode(end)) else "null") + "}"
      expect team().patch("/glaciers/{site.glacier}", body).status()
        == if is_allowed { 200 } else { 400 }
    }
    :lose_power => lose_power()
  }
}

// Adds the sites to the server, each with two readings, and returns a model of that.
fn set_up_sites(edit origins: Origins) -> State {
  var model = State()
  for i, site in Site.all {
    if not model.glaciers.has(site.glacier) {
      expect team()
          .post("/glaciers", json.object().put("id", site.glacier).put("name", "A").finish())
          .status()
        == 201
      model.glaciers.insert(site.glacier, Glacier {
        name: "A",
        calendar: Calendar(YearEnd { month: 9, day: 30 }),
      })
    }

    stake = json.object().put("id", site.stake).put("area_m2", i + 1).finish()
    expect team().post("/glaciers/{site.glacier}/stakes", stake).status() == 201
    model.stakes.insert((site.glacier, site.stake), Stake {
      area_m2: i + 1,
      ice_density_kg_m3: 900,
    })

    for (when, height) in [(FieldDay.year_before, 0), (FieldDay.last, 1_000 * (i + 1))] {
      found = bare(height)
      act(edit model, edit origins, :submit(site, when, Measured { found, reset: none }, false))
    }
  }

  model
}

// The histories are proved right for a given State. This tests what's around them: that requests
// are saved as they were meant, and that the replies say what was worked out.
test "after any edits, the histories, estimates and spreadsheets are those of a model" (
  actions: Actions,
) {
  with_server(() => {
    var origins = Origins()
    var model = set_up_sites(edit origins)
    for action in actions { act(edit model, edit origins, action) }
    for site in Site.all {
      stake = anonymous().get("{site.path()}/history")
      expect stake.body == json.encode(history.of_stake(model, site.glacier, site.stake))
      expect_same_cells("{site.path()}/history.csv", stake, "years")
      expect_same_cells("{site.path()}/changes.csv", stake, "changes")
      estimated = anonymous().get("{site.path()}/estimate")
      expect estimated.body == json.encode(estimate.of_stake(model, site.glacier, site.stake))
      expect_same_cells("{site.path()}/estimate.csv", estimated, "years")
    }

    for id in model.glaciers.all().keys() {
      glacier = anonymous().get("/glaciers/{id}/history")
      expect glacier.body == json.encode(history.of_glacier(model, id))
      expect_same_cells("/glaciers/{id}/history.csv", glacier, "years")
      estimated = anonymous().get("/glaciers/{id}/estimate")
      expect estimated.body == json.encode(estimate.of_glacier(model, id))
      expect_same_cells("/glaciers/{id}/estimate.csv", estimated, "years")
    }
  })
}
