// These tests break each rule in `State.rules` on purpose, so that it's noticed if one is weakened.
import ./helpers { bare, day, days_after }

const glacier = Glacier {
  name: "Aletsch",
  calendar: Calendar(calendar.YearEnd { month: 9, day: 30 }),
}

const stake = Stake { area_m2: 1, ice_density_kg_m3: 900 }

// One glacier, with one stake.
fn archive() -> State {
  var made = State {}
  made.glaciers.insert("aletsch", glacier)
  made.stakes.insert(("aletsch", "P3"), stake)
  made
}

fn is_allowed(make_edit: fn(edit State)) -> Bool { is_allowed_on(archive(), make_edit) }

// Returns whether the rules allow this edit.
fn is_allowed_on(before: State, make_edit: fn(edit State)) -> Bool {
  var after = copy before, tx = saved_state.fake_tx("alpine", Moment.epoch())
  make_edit(edit after)
  saved_state.run_rules(before, after, edit tx)
  tx.broken_rule is none
}

test "the archive holds at most 1,000 glaciers" {
  expect is_allowed(state => for i in 1..1_000 { state.glaciers.insert("{i}", glacier) })
  expect not is_allowed(state => for i in 1..1_001 { state.glaciers.insert("{i}", glacier) })
}

test "a glacier has at most 500 stakes" {
  expect is_allowed(state => for i in 1..500 { state.stakes.insert(("aletsch", "{i}"), stake) })
  expect not is_allowed(state => for i in 1..501 { state.stakes.insert(("aletsch", "{i}"), stake) })
}

test "a stake is never left without its glacier" {
  expect not is_allowed(state => state.stakes.insert(("rhone", "P3"), stake))
  expect not is_allowed(state => state.glaciers.remove("aletsch"))
}

fn add_daily_readings(edit state: State, stake_id: Str, count: Int) {
  for i in 0..count {
    state.readings.insert(("aletsch", stake_id, days_after("1900-01-01", i)), measured(0))
  }
}

test "a reading is never left without its stake" {
  expect not is_allowed(state => add_daily_readings(edit state, "P4", 1))
  expect not is_allowed(state => {
    add_daily_readings(edit state, "P3", 1)
    state.stakes.remove(("aletsch", "P3"))
  })
}

test "a stake has at most 40,000 readings" {
  set_time_limit(120s)
  expect is_allowed(state => add_daily_readings(edit state, "P3", 40_000))
  expect not is_allowed(state => add_daily_readings(edit state, "P3", 40_001))
}

fn measured(height: water.Height, reset: Measurement? = none) -> Measured {
  Measured { found: bare(height), reset }
}

fn on(date: Str) -> ReadingKey { ("aletsch", "P3", day(date)) }

fn with_two_readings() -> State {
  var made = archive()
  made.readings.insert(on("2020-09-15"), measured(500))
  made.readings.insert(on("2020-09-28"), measured(600))
  made
}

test "a reading is only replaced or removed by amending that very reading" {
  (saved, key) = (with_two_readings(), on("2020-09-15"))
  amendment = each(
    Amendment.remove,
    Amendment.correct(measured(501)),
    Amendment.move(key.2, measured(501)),
    Amendment.move(day("2020-10-15"), measured(500)),
  )
  expect is_allowed_on(saved, state => state.amend_reading(key, amendment))
  expect not is_allowed_on(saved, state => state.readings.put(key, measured(501)))
  expect not is_allowed_on(saved, state => state.readings.remove(key))
  expect not is_allowed_on(saved, state => state.readings.clear())
  expect not is_allowed_on(saved, state => {
    state.amend_reading(on("2020-09-28"), :correct(measured(601)))
    state.readings.remove(key)
  })
}

test "an earlier correction doesn't excuse a later accident" {
  var saved = with_two_readings()
  key = on("2020-09-15")
  saved.amend_reading(key, :correct(measured(501)))
  expect not is_allowed_on(saved, state => state.readings.put(key, measured(502)))
  expect is_allowed_on(saved, state => state.amend_reading(key, :correct(measured(502))))
}

test "removing a stake can't take its readings with it" {
  expect not is_allowed_on(with_two_readings(), state => {
    _ = state.readings.remove_range(:under(("aletsch", "P3")))
    state.stakes.remove(("aletsch", "P3"))
  })
}

test "a reading with a reset isn't removed, even on purpose" {
  var saved = archive()
  key = on("2020-09-15")
  saved.readings.insert(key, measured(4_000, reset: bare(100)))
  expect not is_allowed_on(saved, state => state.amend_reading(key, :remove))
  expect is_allowed_on(saved, state => state.amend_reading(key, :correct(measured(4_000))))
}

test "a reading with a reset may move to another date, but not to another stake" {
  var saved = archive()
  (key, redrilled) = (on("2020-09-15"), measured(4_000, reset: bare(100)))
  saved.readings.insert(key, redrilled)
  saved.stakes.insert(("aletsch", "P30"), stake)
  expect is_allowed_on(
    saved,
    state => state.amend_reading(key, :move(day("2020-10-15"), redrilled)),
  )
  expect not is_allowed_on(saved, state => {
    state.amend_reading(key, :remove)
    state.readings.insert(("aletsch", "P30", key.2), redrilled)
  })
}

test "moving one reading doesn't excuse removing another that has a reset" {
  var saved = with_two_readings()
  saved.readings.put(on("2020-09-15"), measured(4_000, reset: bare(100)))
  expect not is_allowed_on(saved, state => {
    state.amend_reading(on("2020-09-15"), :remove)
    state.amend_reading(on("2020-09-28"), :move(day("2020-10-15"), measured(600)))
  })
}

test "a reading never moves onto another" {
  var saved = with_two_readings()
  expect saved.amend_reading(
    on("2020-09-15"),
    :move(day("2020-09-28"), measured(500)),
  ) fails error.Error { status: 409, .. }

  expect not is_allowed_on(saved, state => {
    state.amend_reading(on("2020-09-15"), :remove)
    state.readings.put(on("2020-09-28"), measured(500))
  })
}

test "a first date is never left without its reading" {
  var saved = with_two_readings()
  key = on("2020-10-15")
  expect not is_allowed_on(saved, state => state.first_dates.put(key, day("2020-09-15")))
  saved.amend_reading(on("2020-09-15"), :move(key.2, measured(500)))
  expect is_allowed_on(saved, state => state.amend_reading(key, :remove))
  expect not is_allowed_on(saved, state => {
    state.amend_reading(key, :remove)
    state.first_dates.put(key, day("2020-09-15"))
  })
}
