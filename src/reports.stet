// The routes that serve histories. They're built and encoded inside `database.read`, which lets
// other requests run during a long one.
import server/http { Anyone, Request, Response }
import server/verbs { Verbs }
import ./history
import ./state { database }

pub fn add_routes(edit router: http.Router<Text>) {
  router.read("GET /glaciers/:glacier_id/history", glacier_json)
  router.read("GET /glaciers/:glacier_id/stakes/:stake_id/history", stake_json)
}

fn glacier_json(_: Anyone, request: Request, glacier_id: Str) -> Response {
  database.read(request, state => http.json_of(200, history.of_glacier(state, glacier_id)))
}

fn stake_json(_: Anyone, request: Request, glacier_id: Str, stake_id: Str) -> Response {
  database.read(request, state => http.json_of(200, history.of_stake(state, glacier_id, stake_id)))
}
