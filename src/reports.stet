// The routes that serve histories and estimates. They're built and encoded inside `database.read`,
// which lets other requests run during a long one.
import server/http { Anyone, Request, Response }
import server/sheets
import server/verbs { Verbs }
import ./estimate
import ./history
import ./spreadsheets
import ./state { database }

pub fn add_routes(edit router: http.Router<Text>) {
  // The largest history is 11 MB, which takes longer than the usual limit to build and compress.
  router.with(http.Options { cpu: 2s }, group => {
    group.read("GET /glaciers/:glacier_id/history", glacier_json)
    group.read("GET /glaciers/:glacier_id/history.csv", glacier_csv)
    group.read("GET /glaciers/:glacier_id/stakes/:stake_id/history", stake_json)
    group.read("GET /glaciers/:glacier_id/stakes/:stake_id/history.csv", stake_csv)
    group.read("GET /glaciers/:glacier_id/stakes/:stake_id/changes.csv", changes_csv)
    group.read("GET /glaciers/:glacier_id/estimate", glacier_estimate_json)
    group.read("GET /glaciers/:glacier_id/estimate.csv", glacier_estimate_csv)
    group.read("GET /glaciers/:glacier_id/stakes/:stake_id/estimate", stake_estimate_json)
    group.read("GET /glaciers/:glacier_id/stakes/:stake_id/estimate.csv", stake_estimate_csv)
  })
}

fn glacier_json(_: Anyone, request: Request, glacier_id: Str) -> Response {
  database.read(request, state => http.json_of(200, history.of_glacier(state, glacier_id)))
}

fn glacier_csv(_: Anyone, request: Request, glacier_id: Str) -> Response {
  database.read(request, state => {
    sheet = spreadsheets.glacier_years(history.of_glacier(state, glacier_id))
    sheets.download("{glacier_id}-history.csv", sheet)
  })
}

fn stake_json(_: Anyone, request: Request, glacier_id: Str, stake_id: Str) -> Response {
  database.read(request, state => http.json_of(200, history.of_stake(state, glacier_id, stake_id)))
}

fn stake_csv(_: Anyone, request: Request, glacier_id: Str, stake_id: Str) -> Response {
  database.read(request, state => {
    sheet = spreadsheets.stake_years(history.of_stake(state, glacier_id, stake_id))
    sheets.download("{glacier_id}-{stake_id}-history.csv", sheet)
  })
}

fn changes_csv(_: Anyone, request: Request, glacier_id: Str, stake_id: Str) -> Response {
  database.read(request, state => {
    sheet = spreadsheets.stake_changes(history.of_stake(state, glacier_id, stake_id))
    sheets.download("{glacier_id}-{stake_id}-changes.csv", sheet)
  })
}

fn glacier_estimate_json(_: Anyone, request: Request, glacier_id: Str) -> Response {
  database.read(request, state => http.json_of(200, estimate.of_glacier(state, glacier_id)))
}

fn glacier_estimate_csv(_: Anyone, request: Request, glacier_id: Str) -> Response {
  database.read(request, state => {
    sheet = spreadsheets.estimated_years(estimate.of_glacier(state, glacier_id).years)
    sheets.download("{glacier_id}-estimate.csv", sheet)
  })
}

fn stake_estimate_json(_: Anyone, request: Request, glacier_id: Str, stake_id: Str) -> Response {
  database.read(request, state => http.json_of(200, estimate.of_stake(state, glacier_id, stake_id)))
}

fn stake_estimate_csv(_: Anyone, request: Request, glacier_id: Str, stake_id: Str) -> Response {
  database.read(request, state => {
    sheet = spreadsheets.estimated_years(estimate.of_stake(state, glacier_id, stake_id).years)
    sheets.download("{glacier_id}-{stake_id}-estimate.csv", sheet)
  })
}
