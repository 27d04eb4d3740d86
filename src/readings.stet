// The routes by which field teams submit their readings.
import error
import format { Flat }
import json { Json }
import server/http { Anyone, Request, Response, SignedIn }
import server/verbs { Verbs }
import ./calendar { FieldDate }
import ./glaciers
import ./state { database, Id, Measured, ReadingKey, State }
import ./water { Measurement }

pub fn add_routes(edit router: http.Router<Text>) {
  router.read("GET /glaciers/:glacier_id/stakes/:stake_id/readings", list)
  router.with(http.Options { max_body: 4 << 20, cpu: 2s }, group => {
    group.write("POST /glaciers/:glacier_id/readings", submit)
  })

  router.write("PATCH /glaciers/:glacier_id/stakes/:stake_id/readings/:date", correct)
  add_removal_route(edit router)
}

// main.stet lets no other function reach `remove`.
fn add_removal_route(edit router: http.Router<Text>) {
  claim before http.Router.adds(_, route, _) {
    route.text == "DELETE /glaciers/:glacier_id/stakes/:stake_id/readings/:date"
  }

  router.write("DELETE /glaciers/:glacier_id/stakes/:stake_id/readings/:date", remove)
}

data SentReading is Json {
  stake: Id,
  date: FieldDate,
  found: Flat<Measurement>,
  reset: Measurement?,
  distinct: Bool = false,  // It's not a reading that was moved from this date.
}

const max_readings_per_batch = 10_000

type SentReadings = List<SentReading> where it.size <= max_readings_per_batch

data Batch is Json { readings: SentReadings }
data Receipt is Json { added: Int, unchanged: Int }

fn SentReading.measured(self) -> Measured { Measured { found: @found.value, reset: @reset } }

type Accepted = new | already_saved

// Fails with the first reason to refuse the reading at this index of a batch. Sending one again is
// harmless, so a team that got no reply can retry. But a reading that differs from the saved one is
// refused, and so is one whose date has since been corrected.
fn check_reading(
  state: State,
  glacier_id: Str,
  sent: SentReading,
  index: Int,
  now: Moment,
) -> Accepted {
  glaciers.check_has_come(sent.date, now, "readings[{index}].date")
  if not state.stakes.has((glacier_id, sent.stake)) {
    unknown = error.bad_request("There's no such stake.", code: "unknown_stake")
    fail error.with_field(unknown, "readings[{index}].stake")
  }

  key = (glacier_id, sent.stake, sent.date)
  if state.readings.get(key) is some(saved) {
    if saved == sent.measured() { return :already_saved }
    differs =
      error.conflict("This stake has a different reading for that date.", code: "reading_differs")
    fail error.with_field(differs, "readings[{index}]")
  }

  if not sent.distinct and state.remembers(key) {
    moved = error.conflict(
      "A reading that was sent with that date has been moved. If this is another, mark it distinct.",
      code: "reading_moved",
    )
    fail error.with_field(moved, "readings[{index}]")
  }

  :new
}

spec fn SentReading.is_saved_as(self, measured: Measured) -> Bool {
  measured.found == @found.value and measured.reset == @reset
}

// Whether the archive has no reason to refuse this reading of a batch.
spec fn SentReading.is_acceptable(
  self,
  state: State,
  glacier_id: Str,
  batch: [SentReading],
  now: Moment,
) -> Bool {
  not calendar.is_in_future(@date, now)
    and state.stakes.row((glacier_id, @stake)) is not none
    and (if state.readings.row((glacier_id, @stake, @date)) is some(saved) { @is_saved_as(saved) })
    and every other in batch {
      if other.stake == @stake and other.date == @date {
        other.found.value == @found.value and other.reset == @reset
      }
    }
}

// Whether this would put a reading back on a date that one was moved from, without saying
// `distinct`.
spec fn SentReading.may_double(
  self,
  state: State,
  glacier_id: Str,
  earlier: [SentReading],
) -> Bool {
  not @distinct
    and state.remembers((glacier_id, @stake, @date))
    and state.readings.row((glacier_id, @stake, @date)) is none
    and every other in earlier { other.stake != @stake or other.date != @date }
}

// Takes the readings in order, so each is checked against those before it too.
fn add_batch(edit state: State, glacier_id: Str, batch: [SentReading], now: Moment) -> Receipt {
  claim succeeds
    == (old state.glaciers.row(glacier_id) is not none and every i, sent in batch {
      sent.is_acceptable(old state, glacier_id, batch, now)
        and not sent.may_double(old state, glacier_id, batch[..i])
    })

  // Each reading is saved as it was sent.
  claim if succeeds {
    every sent in batch {
      state.readings.row((glacier_id, sent.stake, sent.date)) is some(saved)
        and sent.is_saved_as(saved)
    }
  }

  // No reading is replaced, and none is made up.
  claim every key: ReadingKey {
    if old state.readings.row(key) is some(saved) {
      state.readings.row(key) == saved
    } else {
      state.readings.row(key) is none
        or any sent in batch { key == (glacier_id, sent.stake, sent.date) }
    }
  }

  claim if succeeds {
    result.added == state.readings.sum_change(old state.readings, _ => 1)
      and result.added + result.unchanged == batch.size
  }

  _ = state.glacier(glacier_id)
  var receipt = Receipt { added: 0, unchanged: 0 }
  for i, sent in batch {
    invariant receipt.added + receipt.unchanged == i
    invariant every earlier in batch[..i] {
      not calendar.is_in_future(earlier.date, now)
        and state.stakes.row((glacier_id, earlier.stake)) is not none
        and state.readings.row((glacier_id, earlier.stake, earlier.date)) is some(saved)
        and earlier.is_saved_as(saved)
    }

    invariant every key: ReadingKey {
      if old state.readings.row(key) is some(saved) {
        state.readings.row(key) == saved
      } else {
        state.readings.row(key) is none
          or any earlier in batch[..i] { key == (glacier_id, earlier.stake, earlier.date) }
      }
    }

    if check_reading(state, glacier_id, sent, i, now) is :new {
      state.readings.insert((glacier_id, sent.stake, sent.date), sent.measured())
      receipt.added += 1
    } else {
      receipt.unchanged += 1
    }
  }

  receipt
}

// Saves all of a batch or none of it, since a change that fails is undone.
fn submit(team: SignedIn<Text>, request: Request, glacier_id: Str, batch: Batch) -> Response {
  claim before add_batch(_, id, sent, _) { id == glacier_id and sent == batch.readings }

  database.write(request, team, (state, tx) => {
    http.json_of(200, add_batch(edit state, glacier_id, batch.readings, tx.now))
  })
}

// A saved reading as it's shown, which is also all that a correction may change.
data ReadingView is Json { date: FieldDate, found: Flat<Measurement>, reset: Measurement? }

fn view(date: FieldDate, measured: Measured) -> ReadingView {
  ReadingView { date, found: Flat(measured.found), reset: measured.reset }
}

data ReadingList is Json { readings: List<ReadingView> }

fn list(_: Anyone, request: Request, glacier_id: Str, stake_id: Str) -> ReadingList {
  database.read(request, state => {
    _ = state.stake(glacier_id, stake_id)
    rows = state.readings.all().under((glacier_id, stake_id)).to_list()
    ReadingList { readings: rows.map((((_, _, date), measured)) => view(date, measured)) }
  })
}

fn saved_reading(state: State, key: ReadingKey) -> Measured {
  state.readings.get(key) else fail error.not_found("There's no such reading.")
}

fn correct(
  team: SignedIn<Text>,
  request: Request,
  glacier_id: Str,
  stake_id: Str,
  date: FieldDate,
  patch: http.Patch<ReadingView>,
) -> Response {
  claim before State.amend_reading(_, key, amendment) {
    key == (glacier_id, stake_id, date) and amendment is not :remove
  }

  database.write(request, team, (state, tx) => {
    key = (glacier_id, stake_id, date)
    correction = patch.applied_to(view(date, saved_reading(state, key)))
    measured = Measured { found: correction.found.value, reset: correction.reset }
    if correction.date == date {
      state.amend_reading(key, :correct(measured))
    } else {
      glaciers.check_has_come(correction.date, tx.now, "date")
      state.amend_reading(key, :move(correction.date, measured))
    }

    http.json_of(200, correction)
  })
}

fn remove(
  team: SignedIn<Text>,
  request: Request,
  glacier_id: Str,
  stake_id: Str,
  date: FieldDate,
) -> Response {
  claim before State.amend_reading(_, key, _) { key == (glacier_id, stake_id, date) }

  database.write(request, team, (state, _) => {
    key = (glacier_id, stake_id, date)

    // Without its reset, redrilling a stake would look like metres of new ice.
    if saved_reading(state, key).reset is not none {
      fail error.conflict(
        "Later changes start from this reading's reset. Clear that first.",
        code: "has_reset",
      )
    }

    state.amend_reading(key, :remove)
    http.empty(204)
  })
}
