// These tests run the real server on a simulated network, disk and clock.
import server/scenarios { TestClient, anonymous, as_user, kill, start }

with scenarios

fn with_server(scenario: fn()) {
  teams = "TEAM_TOKENS=alpine:token-of-the-alpine-team,polar:token-of-the-polar-team"
  scenarios.run(main, settings: [teams], scenario)
}

fn team(name: Str = "alpine") -> TestClient {
  as_user(name).with_header("authorization", "Bearer token-of-the-{name}-team")
}

const aletsch = `{"id":"aletsch","name":"Grosser Aletschgletscher"}`

test "a glacier survives a crash, and its id can't be used again" {
  with_server(() => {
    expect team().post("/glaciers", aletsch).status() == 201
    kill()
    start([])
    expect team("polar").post("/glaciers", aletsch).text_at("error") == "id_taken"
  })
}

test "a glacier's id has to suit a URL" {
  with_server(() => {
    for id in ["", "a/b", "a.csv", "é"] {
      expect team().post("/glaciers", aletsch.replace("\"aletsch", "\"{id}")).text_at("field")
        == "id"
    }
  })
}

test "only a field team can write" {
  with_server(() => {
    expect anonymous().post("/glaciers", aletsch).status() == 401
    expect team("unknown").post("/glaciers", aletsch).status() == 401
  })
}
