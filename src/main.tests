// These tests run the real server on a simulated network, disk and clock.
import json
import server/access_test { Customer }
import server/request_search
import server/scenarios { anonymous, kill, start }
import ./areas { Entry, EntryArea }
import ./calendar { Calendar, YearEnd }
import ./estimate
import ./helpers { bare, day, snow }
import ./history
import ./state { Glacier, Measured, Stake, State }
import ./water { Density }
import ./weighting { Area }
import ./scenes/client {
  distinct, expect_same_cells, lose_power, members, reading, redate, submit, team,
}
import ./scenes/samples { aletsch }

with scenarios

pub fn with_server(scenario: fn()) {
  teams = "TEAM_TOKENS=alpine:token-of-the-alpine-team,polar:token-of-the-polar-team"
  scenarios.run(main, settings: [teams], scenario)
}

test "a token has to match in full, and with no teams nobody can write" {
  with_server(() => {
    for token in [
      "", "alpine", "token-of-the-alpine", "token-of-the-alpine-team2",
      "alpine:token-of-the-alpine-team",
    ] {
      stranger = anonymous().with_header("authorization", "Bearer {token}".trim())
      expect stranger.post("/glaciers", aletsch).status() == 401
    }

    kill()
    start([`TEAM_TOKENS={}`])
    expect team().post("/glaciers", aletsch).status() == 401
  })
}

test "only a field team can write" {
  with_server(() => {
    expect anonymous().post("/glaciers", aletsch).status() == 401
    expect team("unknown").post("/glaciers", aletsch).status() == 401
  })
}

// Every team shares one archive, so this only gives the search some requests that work.
fn set_up_archive(name: Str) -> Customer {
  (writer, glacier) = (team(), "/glaciers/{name}")
  _ = writer.post("/glaciers", json.object().put("id", name).put("name", name).finish())
  _ = writer.post("{glacier}/stakes", `{"id":"P3","area_m2":2}`)
  _ = writer.put("{glacier}/end-of-summer/2020", `{"date":"2020-09-15"}`)
  _ = writer.put("{glacier}/stakes/P3/areas/2021", `{"area_m2":3}`)
  readings = [
    reading("P3", "2020-09-15", snow(0, 400, height: 500)),
    reading("P3", "2020-09-28", snow(200, 400, height: 300)),
  ]
  _ = writer.post("{glacier}/readings", `{"readings":[` + readings.join(",") + "]}")
  _ = writer.patch("{glacier}/stakes/P3/readings/2020-09-28", `{"snow_depth_mm":250}`)
  _ = writer.patch("{glacier}/stakes/P3/readings/2020-09-28", `{"date":"2020-09-27"}`)
  Customer { people: [writer, team("polar")] }
}

test "no sequence of requests breaks a rule or gets a 500" (seed: request_search.Seed) {
  request_search.run(with_server, seed, set_up_archive)
}

// The ids begin alike, so that a walk over too many rows would show.
table Site  | glacier: Str | stake: Str {
  low       | "alet"       | "P3"
  high      | "alet"       | "P30"
  elsewhere | "aletsch"    | "P3"
}

// A few days around the end of 2020, so that actions often meet.
table FieldDay | date: Str {
  year_before  | "2019-09-30"
  early        | "2020-09-15"
  last         | "2020-09-30"
  late         | "2020-10-01"
  years_after  | "2022-04-20"
}

type NearYear = Int where 2019 <= it <= 2022

type Action =
  | submit(Site, FieldDay, Measured, is_distinct: Bool)
  | correct(Site, FieldDay, Measured)
  | redate(Site, FieldDay, FieldDay, Measured?)
  | remove(Site, FieldDay)
  | visit(Site, FieldDay?)
  | survey(Site, Area, Density)
  | enter(Site, NearYear, EntryArea?)
  | end_winter(Site, YearEnd?)
  | lose_power

type Actions = List<Action> where it.size <= 12

fn Site.path(self) -> Text { "/glaciers/{@glacier}/stakes/{@stake}" }

fn Site.key(self, when: FieldDay) -> state.ReadingKey { (@glacier, @stake, day(when.date)) }

// Each saved reading, with the key that it was first sent with.
type Origins = Map<state.ReadingKey, state.ReadingKey>

// Sends the action to the server, and edits the model as README.md says that it should.
fn act(edit model: State, edit origins: Origins, action: Action) {
  match action {
    :submit(site, when, measured, is_distinct) => {
      (key, sent) = (site.key(when), reading(site.stake, when.date, measured.found, measured.reset))
      body = `{"readings":[` + (if is_distinct { distinct(sent) } else { sent }) + "]}"
      reply = team().post("/glaciers/{site.glacier}/readings", body)
      if not model.readings.has(key) and (is_distinct or not origins.values().has(key)) {
        model.readings.insert(key, measured)
        origins[key] = key
      }

      expect reply.status()
        == if model.readings.get(site.key(when)) == measured { 200 } else { 409 }
    }
    :correct(site, when, measured) => {
      reply = team().patch("{site.path()}/readings/{when.date}", "\{{members(measured)}}")
      exists = model.readings.has(site.key(when))
      if exists { model.readings.put(site.key(when), measured) }
      expect reply.status() == if exists { 200 } else { 404 }
    }
    :redate(site, from, to, measured) => {
      saved = model.readings.get(site.key(from))
      is_taken = to != from and model.readings.has(site.key(to))
      if saved is some(was) and not is_taken {
        model.readings.remove(site.key(from))
        model.readings.insert(site.key(to), measured else was)
        origin = origins.swap_remove(site.key(from)) else panic("it was sent")
        origins[site.key(to)] = origin
      }

      others = measured.map(sent => ",{members(sent)}") else ""
      reply =
        team().patch("{site.path()}/readings/{from.date}", "\{\"date\":\"{to.date}\"{others}}")
      expect reply.status() == if saved is none { 404 } else if is_taken { 409 } else { 200 }
    }
    :remove(site, when) => {
      status = match model.readings.get(site.key(when)) {
        none => 404
        some(saved) => if saved.reset is none { 204 } else { 409 }
      }

      if status == 204 {
        model.readings.remove(site.key(when))
        _ = origins.swap_remove(site.key(when))
      }

      expect team().delete("{site.path()}/readings/{when.date}").status() == status
    }
    :visit(site, when) => {
      path = "/glaciers/{site.glacier}/end-of-summer/2020"
      var glacier = model.glacier(site.glacier)
      if when is some(chosen) {
        status = if glacier.calendar.set_visit(2020, day(chosen.date)) { 200 } else { 409 }
        expect team().put(path, json.object().put("date", chosen.date).finish()).status() == status
      } else {
        expect team().delete(path).status()
          == if glacier.calendar.remove_visit(2020) { 204 } else { 404 }
      }

      model.glaciers.put(site.glacier, glacier)
    }
    :survey(site, area_m2, ice_density_kg_m3) => {
      body =
        json.object().put("area_m2", area_m2).put("ice_density_kg_m3", ice_density_kg_m3).finish()
      expect team().patch(site.path(), body).status() == 200
      stake = Stake { ..model.stake(site.glacier, site.stake), area_m2, ice_density_kg_m3 }
      model.stakes.put((site.glacier, site.stake), stake)
    }
    :enter(site, year, entry) => {
      path = "{site.path()}/areas/{year}"
      var stake = model.stake(site.glacier, site.stake)
      if entry is some(area_m2) {
        stake.areas.set(Entry { year, area_m2 })
        expect team().put(path, json.object().put("area_m2", area_m2).finish()).status() == 200
      } else {
        expect team().delete(path).status() == if stake.areas.remove(year) { 204 } else { 404 }
      }

      model.stakes.put((site.glacier, site.stake), stake)
    }
    :end_winter(site, winter_end) => {
      glacier = model.glacier(site.glacier)
      is_allowed = winter_end != glacier.calendar.year_end
      if is_allowed {
        model.glaciers.put(site.glacier, Glacier { ..glacier, winter_end })
      }

      body = `{"winter_end":` + (winter_end.map(end => json.encode(end)) else "null") + "}"
      expect team().patch("/glaciers/{site.glacier}", body).status()
        == if is_allowed { 200 } else { 400 }
    }
    :lose_power => lose_power()
  }
}

// Adds the sites to the server, each with two readings, and returns a model of that.
fn set_up_sites(edit origins: Origins) -> State {
  var model = State()
  for i, site in Site.all {
    if not model.glaciers.has(site.glacier) {
      expect team()
          .post("/glaciers", json.object().put("id", site.glacier).put("name", "A").finish())
          .status()
        == 201
      model.glaciers.insert(site.glacier, Glacier {
        name: "A",
        calendar: Calendar(YearEnd { month: 9, day: 30 }),
      })
    }

    stake = json.object().put("id", site.stake).put("area_m2", i + 1).finish()
    expect team().post("/glaciers/{site.glacier}/stakes", stake).status() == 201
    model.stakes.insert((site.glacier, site.stake), Stake {
      area_m2: i + 1,
      ice_density_kg_m3: 900,
    })

    for (when, height) in [(FieldDay.year_before, 0), (FieldDay.last, 1_000 * (i + 1))] {
      found = bare(height)
      act(edit model, edit origins, :submit(site, when, Measured { found, reset: none }, false))
    }
  }

  model
}

// The histories are proved right for a given State. This tests what's around them: that requests
// are saved as they were meant, and that the replies say what was worked out.
test "after any edits, the histories, estimates and spreadsheets are those of a model" (
  actions: Actions,
) {
  with_server(() => {
    var origins = Origins()
    var model = set_up_sites(edit origins)
    for action in actions { act(edit model, edit origins, action) }
    for site in Site.all {
      stake = anonymous().get("{site.path()}/history")
      expect stake.body == json.encode(history.of_stake(model, site.glacier, site.stake))
      expect_same_cells("{site.path()}/history.csv", stake, "years")
      expect_same_cells("{site.path()}/changes.csv", stake, "changes")
      estimated = anonymous().get("{site.path()}/estimate")
      expect estimated.body == json.encode(estimate.of_stake(model, site.glacier, site.stake))
      expect_same_cells("{site.path()}/estimate.csv", estimated, "years")
    }

    for id in model.glaciers.all().keys() {
      glacier = anonymous().get("/glaciers/{id}/history")
      expect glacier.body == json.encode(history.of_glacier(model, id))
      expect_same_cells("/glaciers/{id}/history.csv", glacier, "years")
      estimated = anonymous().get("/glaciers/{id}/estimate")
      expect estimated.body == json.encode(estimate.of_glacier(model, id))
      expect_same_cells("/glaciers/{id}/estimate.csv", estimated, "years")
    }
  })
}
