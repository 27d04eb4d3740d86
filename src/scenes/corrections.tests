// Correcting what a reading measured, and removing one. moves.tests corrects its date.
import tasks
import server/scenarios { anonymous }
import ../helpers { bare, snow }
import ../main { with_server }
import ./client { add_readings, history_of, reading, reading_path, saved_readings, team }
import ./samples { add_a_and_b, add_p3 }

with scenarios

test "correcting a reading keeps what isn't sent, and can't leave snow with no density" {
  with_server(() => {
    add_p3()
    expect team().patch(reading_path("2020-09-15"), `{"stake_height_mm":550}`).status() == 404
    add_readings([reading("P3", "2020-09-15", snow(20, 400, height: 500))])
    expect team().patch(reading_path("2020-09-15"), `{"stake_height_mm":550}`).status() == 200
    expect team().patch(reading_path("2020-09-15"), `{"snow_density_kg_m3":null}`).status() == 400
    expect saved_readings().json_at("readings.0")
      == `{"date":"2020-09-15","stake_height_mm":550,"snow_depth_mm":20,"snow_density_kg_m3":400}`
  })
}

test "correcting a height leaves its reset's height alone, unless that's named too" {
  with_server(() => {
    add_p3()
    add_readings([
      reading("P3", "2019-09-30", bare(2_000)),
      reading("P3", "2020-09-30", snow(1_000, 500, height: 1_500), reset: bare(1_500)),
      reading("P3", "2021-09-30", snow(1_000, 500, height: 0)),
    ])

    path = reading_path("2020-09-30")
    expect team().patch(path, `{"stake_height_mm":1000}`).int_at("reset.stake_height_mm") == 1_500
    expect history_of("P3").int_at("total_mm") == 1_450
    expect team().patch(path, `{"stake_height_mm":1000,"reset":{"stake_height_mm":1000}}`).status()
      == 200
    expect history_of("P3").int_at("total_mm") == 1_000
  })
}

test "when two teams correct one reading at once, neither correction is lost" {
  with_server(() => {
    add_p3()
    add_readings([reading("P3", "2020-09-15", snow(20, 400, height: 500))])
    patches = [`{"stake_height_mm":550}`, `{"snow_depth_mm":30}`]
    statuses = simulate(only: [], () => tasks.map_index(2, i => {
      team(["alpine", "polar"][i]).patch(reading_path("2020-09-15"), patches[i]).status()
    }))

    expect statuses == [200, 200]
    expect saved_readings().json_at("readings.0")
      == `{"date":"2020-09-15","stake_height_mm":550,"snow_depth_mm":30,"snow_density_kg_m3":400}`
  })
}

test "whatever fails, a correction leaves the old reading or the new, and can be sent again" {
  with_server(() => {
    add_p3()
    add_readings([reading("P3", "2020-09-15", bare(500))])
    reply = simulate(() => team().patch(reading_path("2020-09-15"), `{"stake_height_mm":550}`))
    height = saved_readings().int_at("readings.0.stake_height_mm")
    expect height == 550 or (height == 500 and reply.end is not :status(200))
    expect team().patch(reading_path("2020-09-15"), `{"stake_height_mm":550}`).status() == 200
  })
}

test "a correction by the wrong method is refused, and the reading stays" {
  with_server(() => {
    add_a_and_b()
    for method in ["PUT", "POST"] {
      for body in [`{"stake_height_mm":1100,"snow_depth_mm":0}`, ""] {
        expect team().call(method, "/glaciers/aletsch/stakes/A/readings/2019-09-30", body).status()
          == 405
      }
    }

    expect anonymous().get("/glaciers/aletsch/stakes/A/readings").json_at("readings.1")
      == `{"date":"2019-09-30","stake_height_mm":1000,"snow_depth_mm":0}`
  })
}

test "a reading can only be removed once its reset is cleared" {
  with_server(() => {
    add_p3()
    add_readings([reading("P3", "2020-09-15", bare(4_000))])
    reset = `{"reset":{"stake_height_mm":100,"snow_depth_mm":0}}`
    expect team().patch(reading_path("2020-09-15"), reset).int_at("reset.stake_height_mm") == 100
    expect team().delete(reading_path("2020-09-15")).text_at("error") == "has_reset"
    expect team().patch(reading_path("2020-09-15"), `{"reset":null}`).status() == 200
    expect team().delete(reading_path("2020-09-15")).status() == 204
    expect team().delete(reading_path("2020-09-15")).status() == 404
  })
}

test "nothing but DELETE on a reading's own path removes it" {
  with_server(() => {
    add_a_and_b()
    stake = "/glaciers/aletsch/stakes/A"
    own_path = "{stake}/readings/2019-09-30"
    for method in ["GET", "HEAD", "POST", "PUT", "PATCH", "DELETE", "OPTIONS", "QUERY"] {
      for path in [
        "/glaciers",
        "/glaciers/aletsch",
        "/glaciers/aletsch/readings",
        "/glaciers/aletsch/stakes",
        stake,
        "{stake}/areas/2019",
        "{stake}/readings",
        own_path,
      ] {
        if method == "DELETE" and path == own_path { continue }
        for body in [`{"stake_height_mm":1100,"snow_depth_mm":0}`, `{}`, ""] {
          _ = team().call(method, path, body)
          expect anonymous().get("{stake}/readings").int_at("readings.size") == 4
        }
      }
    }

    expect team().delete(own_path).status() == 204
    expect anonymous().get("{stake}/readings").int_at("readings.size") == 3
  })
}
