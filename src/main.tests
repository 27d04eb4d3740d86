// A scene runs the real server on a simulated network, disk and clock. Those here are about the
// server as a whole, and scenes/ has a file for each other subject.
import json
import server/access_test { Customer }
import server/request_search
import server/scenarios { anonymous, kill, start }
import ./helpers { snow }
import ./scenes/client { reading, team }
import ./scenes/samples { aletsch }

with scenarios

pub fn with_server(scenario: fn()) {
  teams = "TEAM_TOKENS=alpine:token-of-the-alpine-team,polar:token-of-the-polar-team"
  scenarios.run(main, settings: [teams], scenario)
}

test "a token has to match in full, and with no teams nobody can write" {
  with_server(() => {
    for token in [
      "", "alpine", "token-of-the-alpine", "token-of-the-alpine-team2",
      "alpine:token-of-the-alpine-team",
    ] {
      stranger = anonymous().with_header("authorization", "Bearer {token}".trim())
      expect stranger.post("/glaciers", aletsch).status() == 401
    }

    kill()
    start([`TEAM_TOKENS={}`])
    expect team().post("/glaciers", aletsch).status() == 401
  })
}

test "only a field team can write" {
  with_server(() => {
    expect anonymous().post("/glaciers", aletsch).status() == 401
    expect team("unknown").post("/glaciers", aletsch).status() == 401
  })
}

test "the health check needs no token" {
  with_server(() => { expect anonymous().get("/healthz").status() == 200 })
}

// Every team shares one archive, so this only gives the search some requests that work.
fn set_up_archive(name: Str) -> Customer {
  (writer, glacier) = (team(), "/glaciers/{name}")
  _ = writer.post("/glaciers", json.object().put("id", name).put("name", name).finish())
  _ = writer.post("{glacier}/stakes", `{"id":"P3","area_m2":2}`)
  _ = writer.put("{glacier}/end-of-summer/2020", `{"date":"2020-09-15"}`)
  _ = writer.put("{glacier}/stakes/P3/areas/2021", `{"area_m2":3}`)
  readings = [
    reading("P3", "2020-09-15", snow(0, 400, height: 500)),
    reading("P3", "2020-09-28", snow(200, 400, height: 300)),
  ]
  _ = writer.post("{glacier}/readings", `{"readings":[` + readings.join(",") + "]}")
  _ = writer.patch("{glacier}/stakes/P3/readings/2020-09-28", `{"snow_depth_mm":250}`)
  _ = writer.patch("{glacier}/stakes/P3/readings/2020-09-28", `{"date":"2020-09-27"}`)
  Customer { people: [writer, team("polar")] }
}

test "no sequence of requests breaks a rule or gets a 500" (seed: request_search.Seed) {
  request_search.run(with_server, seed, set_up_archive)
}
