// An archive of glacier stake readings, which reports each year's mass balance by fixed dates and
// by end-of-summer visits. NOTES.md lists the rules that must always hold.

import cores
import settings
import system
import server/auth
import server/compression
import server/config
import server/http
import server/saved_state
import ./glaciers
import ./readings
import ./reports
import ./stakes
import ./state { database }

// Only the two routes that name a reading may replace or remove one.
claim never uses state.State.amend_reading except [readings.correct, readings.remove]

// And only DELETE on a reading's own path leads to the one that removes it.
claim never uses readings.remove except [readings.add_removal_route]

fn add_routes(edit router: http.Router<Text>) {
  // Anyone may read the archive, but only a field team may change it.
  claim before http.Router.adds(_, route, _) { route.entry is :credential or not route.writes }

  glaciers.add_routes(edit router)
  stakes.add_routes(edit router)
  readings.add_routes(edit router)
  reports.add_routes(edit router)
  router.health("/healthz", () => true)
}

// TEAM_TOKENS lists the field teams as name:token pairs, and DATA is the folder for the archive.
fn main() {
  system.private_file_modes()  // so that this machine's other users can't read what it saves
  host = settings.host("HOST") else "127.0.0.1"
  port = settings.port("PORT") else 8080
  teams = config.tokens_from_env("TEAM_TOKENS")
  http_config = http.Config {
    max_body: 65_536,
    logged_params: ["glacier_id", "stake_id", "date", "year"],  // so the log says who changed what
  }

  // Check the settings first, since opening the data may upgrade it, and that can't be undone.
  http_config.validate(host)
  with saved_state.Store = database.open() {
    cores.each(config.core_count(port), _ => {
      http.serve(
        host,
        port,
        http_config,
        request => auth.by_token(request.bearer(), teams),
        http.coded_errors,
        add_routes,
        store: database.upkeep(),
        order: compression.Gzipped(),
      )
    })
  }
}
