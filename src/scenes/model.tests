// Makes generated edits on both the server and a model, and compares all of their reports.
import json
import server/scenarios { anonymous }
import ../areas { Area, Entry, EntryArea }
import ../calendar { Calendar, YearEnd }
import ../estimate
import ../helpers { bare, day }
import ../history
import ../main { with_server }
import ../state { Glacier, Measured, Stake, State }
import ../water { Density }
import ./client { distinct, expect_same_cells, lose_power, members, reading, team }

with scenarios

// The ids begin alike, so that a walk over too many rows would show.
table SampleStake | glacier: Str | id: Str {
  low             | "alet"       | "P3"
  high            | "alet"       | "P30"
  elsewhere       | "aletsch"    | "P3"
}

// A few days around the end of 2020, so that actions often meet.
table FieldDay | date: Str {
  year_before  | "2019-09-30"
  early        | "2020-09-15"
  last         | "2020-09-30"
  late         | "2020-10-01"
  years_after  | "2022-04-20"
}

type NearYear = Int where 2019 <= it <= 2022

type Action =
  | submit(SampleStake, FieldDay, Measured, is_distinct: Bool)
  | correct(SampleStake, FieldDay, Measured)
  | redate(SampleStake, FieldDay, FieldDay, Measured?)
  | remove(SampleStake, FieldDay)
  | visit(SampleStake, FieldDay?)
  | survey(SampleStake, Area, Density)
  | enter(SampleStake, NearYear, EntryArea?)
  | end_winter(SampleStake, YearEnd?)
  | lose_power

type Actions = List<Action> where it.size <= 12

fn SampleStake.path(self) -> Text { "/glaciers/{@glacier}/stakes/{@id}" }

fn SampleStake.key(self, when: FieldDay) -> state.ReadingKey { (@glacier, @id, day(when.date)) }

// Each saved reading, with the key that it was first sent with.
type Origins = Map<state.ReadingKey, state.ReadingKey>

// Sends the action to the server, and edits the model as README.md says that it should.
fn act(edit model: State, edit origins: Origins, action: Action) {
  match action {
    :submit(sample, when, measured, is_distinct) => {
      (key, sent) =
        (sample.key(when), reading(sample.id, when.date, measured.found, measured.reset))
      body = `{"readings":[` + (if is_distinct { distinct(sent) } else { sent }) + "]}"
      reply = team().post("/glaciers/{sample.glacier}/readings", body)
      if not model.readings.has(key) and (is_distinct or not origins.values().has(key)) {
        model.readings.insert(key, measured)
        origins[key] = key
      }

      expect reply.status()
        == if model.readings.get(sample.key(when)) == measured { 200 } else { 409 }
    }
    :correct(sample, when, measured) => {
      reply = team().patch("{sample.path()}/readings/{when.date}", "\{{members(measured)}}")
      exists = model.readings.has(sample.key(when))
      if exists { model.readings.put(sample.key(when), measured) }
      expect reply.status() == if exists { 200 } else { 404 }
    }
    :redate(sample, from, to, measured) => {
      saved = model.readings.get(sample.key(from))
      is_taken = to != from and model.readings.has(sample.key(to))
      if saved is some(was) and not is_taken {
        model.readings.remove(sample.key(from))
        model.readings.insert(sample.key(to), measured else was)
        origin = origins.swap_remove(sample.key(from)) else panic("it was sent")
        origins[sample.key(to)] = origin
      }

      others = measured.map(sent => ",{members(sent)}") else ""
      reply =
        team().patch("{sample.path()}/readings/{from.date}", "\{\"date\":\"{to.date}\"{others}}")
      expect reply.status() == if saved is none { 404 } else if is_taken { 409 } else { 200 }
    }
    :remove(sample, when) => {
      status = match model.readings.get(sample.key(when)) {
        none => 404
        some(saved) => if saved.reset is none { 204 } else { 409 }
      }

      if status == 204 {
        model.readings.remove(sample.key(when))
        _ = origins.swap_remove(sample.key(when))
      }

      expect team().delete("{sample.path()}/readings/{when.date}").status() == status
    }
    :visit(sample, when) => {
      path = "/glaciers/{sample.glacier}/end-of-summer/2020"
      var glacier = model.glacier(sample.glacier)
      if when is some(chosen) {
        status = if glacier.calendar.set_visit(2020, day(chosen.date)) { 200 } else { 409 }
        expect team().put(path, json.object().put("date", chosen.date).finish()).status() == status
      } else {
        expect team().delete(path).status()
          == if glacier.calendar.remove_visit(2020) { 204 } else { 404 }
      }

      model.glaciers.put(sample.glacier, glacier)
    }
    :survey(sample, area_m2, ice_density_kg_m3) => {
      body =
        json.object().put("area_m2", area_m2).put("ice_density_kg_m3", ice_density_kg_m3).finish()
      expect team().patch(sample.path(), body).status() == 200
      stake = Stake { ..model.stake(sample.glacier, sample.id), area_m2, ice_density_kg_m3 }
      model.stakes.put((sample.glacier, sample.id), stake)
    }
    :enter(sample, year, entry) => {
      path = "{sample.path()}/areas/{year}"
      var stake = model.stake(sample.glacier, sample.id)
      if entry is some(area_m2) {
        stake.areas.set(Entry { year, area_m2 })
        expect team().put(path, json.object().put("area_m2", area_m2).finish()).status() == 200
      } else {
        expect team().delete(path).status() == if stake.areas.remove(year) { 204 } else { 404 }
      }

      model.stakes.put((sample.glacier, sample.id), stake)
    }
    :end_winter(sample, winter_end) => {
      glacier = model.glacier(sample.glacier)
      is_allowed = winter_end != glacier.calendar.year_end
      if is_allowed {
        model.glaciers.put(sample.glacier, Glacier { ..glacier, winter_end })
      }

      body = `{"winter_end":` + (winter_end.map(end => json.encode(end)) else "null") + "}"
      expect team().patch("/glaciers/{sample.glacier}", body).status()
        == if is_allowed { 200 } else { 400 }
    }
    :lose_power => lose_power()
  }
}

// Adds the stakes to the server, each with two readings, and returns a model of that.
fn set_up_stakes(edit origins: Origins) -> State {
  var model = State()
  for i, sample in SampleStake.all {
    if not model.glaciers.has(sample.glacier) {
      expect team()
          .post("/glaciers", json.object().put("id", sample.glacier).put("name", "A").finish())
          .status()
        == 201
      model.glaciers.insert(sample.glacier, Glacier {
        name: "A",
        calendar: Calendar(YearEnd { month: 9, day: 30 }),
      })
    }

    stake = json.object().put("id", sample.id).put("area_m2", i + 1).finish()
    expect team().post("/glaciers/{sample.glacier}/stakes", stake).status() == 201
    model.stakes.insert((sample.glacier, sample.id), Stake {
      area_m2: i + 1,
      ice_density_kg_m3: 900,
    })

    for (when, height) in [(FieldDay.year_before, 0), (FieldDay.last, 1_000 * (i + 1))] {
      found = bare(height)
      act(edit model, edit origins, :submit(sample, when, Measured { found, reset: none }, false))
    }
  }

  model
}

// The histories are proved right for a given State. This tests what's around them: that requests
// are saved as they were meant, and that the replies say what was worked out.
test "after any edits, the histories, estimates and spreadsheets are those of a model" (
  actions: Actions,
) {
  with_server(() => {
    var origins = Origins()
    var model = set_up_stakes(edit origins)
    for action in actions { act(edit model, edit origins, action) }
    for sample in SampleStake.all {
      stake = anonymous().get("{sample.path()}/history")
      expect stake.body == json.encode(history.of_stake(model, sample.glacier, sample.id))
      expect_same_cells("{sample.path()}/history.csv", stake, "years")
      expect_same_cells("{sample.path()}/changes.csv", stake, "changes")
      estimated = anonymous().get("{sample.path()}/estimate")
      expect estimated.body == json.encode(estimate.of_stake(model, sample.glacier, sample.id))
      expect_same_cells("{sample.path()}/estimate.csv", estimated, "years")
    }

    for id in model.glaciers.all().keys() {
      glacier = anonymous().get("/glaciers/{id}/history")
      expect glacier.body == json.encode(history.of_glacier(model, id))
      expect_same_cells("/glaciers/{id}/history.csv", glacier, "years")
      estimated = anonymous().get("/glaciers/{id}/estimate")
      expect estimated.body == json.encode(estimate.of_glacier(model, id))
      expect_same_cells("/glaciers/{id}/estimate.csv", estimated, "years")
    }
  })
}
