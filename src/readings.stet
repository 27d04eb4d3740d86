// The routes by which field teams submit their readings.
import error
import format { Flat }
import json { Json }
import server/http { Anyone, Request, Response, SignedIn }
import server/verbs { Verbs }
import ./calendar { FieldDate }
import ./glaciers
import ./state { database, Id, Measured, State }
import ./water { Measurement }

pub fn add_routes(edit router: http.Router<Text>) {
  router.read("GET /glaciers/:glacier_id/stakes/:stake_id/readings", list)
  router.with(http.Options { max_body: 4 << 20, cpu: 2s }, group => {
    group.write("POST /glaciers/:glacier_id/readings", submit)
  })

  router.write("PATCH /glaciers/:glacier_id/stakes/:stake_id/readings/:date", correct)
  router.write("DELETE /glaciers/:glacier_id/stakes/:stake_id/readings/:date", remove)
}

data SentReading is Json {
  stake: Id,
  date: FieldDate,
  found: Flat<Measurement>,
  reset: Measurement?,
}

const max_readings_per_batch = 10_000

type SentReadings = List<SentReading> where it.size <= max_readings_per_batch

data Batch is Json { readings: SentReadings }
data Receipt is Json { added: Int, unchanged: Int }

// Saves all of a batch or none of it. Sending a reading again is harmless, so a team that got no
// reply can retry, but a reading that differs from the saved one is refused.
fn submit(team: SignedIn<Text>, request: Request, glacier_id: Str, batch: Batch) -> Response {
  database.write(request, team, (state, tx) => {
    _ = state.glacier(glacier_id)
    var receipt = Receipt { added: 0, unchanged: 0 }
    for i, sent in batch.readings {
      glaciers.check_has_come(sent.date, tx.now, "readings[{i}].date")
      if not state.stakes.has((glacier_id, sent.stake)) {
        unknown = error.bad_request("There's no such stake.", code: "unknown_stake")
        fail error.with_field(unknown, "readings[{i}].stake")
      }

      key = (glacier_id, sent.stake, sent.date)
      measured = Measured { found: sent.found.value, reset: sent.reset }
      match state.readings.get(key) {
        none => {
          state.readings.insert(key, measured)
          receipt.added += 1
        }
        some(saved) if saved == measured => receipt.unchanged += 1
        some(_) => {
          differs = error.conflict(
            "This stake has a different reading for that date.",
            code: "reading_differs",
          )
          fail error.with_field(differs, "readings[{i}]")
        }
      }
    }

    http.json_of(200, receipt)
  })
}

data ReadingView is Json { date: FieldDate, found: Flat<Measurement>, reset: Measurement? }

fn view(date: FieldDate, measured: Measured) -> ReadingView {
  ReadingView { date, found: Flat(measured.found), reset: measured.reset }
}

data ReadingList is Json { readings: List<ReadingView> }

fn list(_: Anyone, request: Request, glacier_id: Str, stake_id: Str) -> ReadingList {
  database.read(request, state => {
    _ = state.stake(glacier_id, stake_id)
    rows = state.readings.all().under((glacier_id, stake_id)).to_list()
    ReadingList { readings: rows.map((((_, _, date), measured)) => view(date, measured)) }
  })
}

fn saved_reading(state: State, key: (Text, Text, FieldDate)) -> Measured {
  state.readings.get(key) else fail error.not_found("There's no such reading.")
}

data Correction is Json { found: Flat<Measurement>, reset: Measurement? }

fn correct(
  team: SignedIn<Text>,
  request: Request,
  glacier_id: Str,
  stake_id: Str,
  date: FieldDate,
  patch: http.Patch<Correction>,
) -> Response {
  database.write(request, team, (state, _) => {
    key = (glacier_id, stake_id, date)
    saved = saved_reading(state, key)
    correction = patch.applied_to(Correction { found: Flat(saved.found), reset: saved.reset })
    measured = Measured { found: correction.found.value, reset: correction.reset }
    state.readings.put(key, measured)
    http.json_of(200, view(date, measured))
  })
}

fn remove(
  team: SignedIn<Text>,
  request: Request,
  glacier_id: Str,
  stake_id: Str,
  date: FieldDate,
) -> Response {
  database.write(request, team, (state, _) => {
    key = (glacier_id, stake_id, date)

    // Without its reset, redrilling a stake would look like metres of new ice.
    if saved_reading(state, key).reset is not none {
      fail error.conflict(
        "Later changes start from this reading's reset. Clear that first.",
        code: "has_reset",
      )
    }

    state.readings.remove(key)
    http.empty(204)
  })
}
