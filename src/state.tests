// These tests break each rule in `State.rules` on purpose, so that it's noticed if one is weakened.
import ./helpers { day }

const glacier = Glacier {
  name: "Aletsch",
  calendar: Calendar(calendar.YearEnd { month: 9, day: 30 }),
}

const stake = Stake { area_m2: 1, ice_density_kg_m3: 900 }

// Returns whether the rules allow this edit to an archive that has one glacier, with one stake.
fn is_allowed(make_edit: fn(edit State)) -> Bool {
  var before = State {}
  before.glaciers.insert("aletsch", glacier)
  before.stakes.insert(("aletsch", "P3"), stake)
  var after = copy before, tx = saved_state.fake_tx("alpine", Moment.epoch())
  make_edit(edit after)
  saved_state.run_rules(before, after, edit tx)
  tx.broken_rule is none
}

test "the archive holds at most 1,000 glaciers" {
  expect is_allowed(state => for i in 1..1_000 { state.glaciers.insert("{i}", glacier) })
  expect not is_allowed(state => for i in 1..1_001 { state.glaciers.insert("{i}", glacier) })
}

test "a glacier has at most 500 stakes" {
  expect is_allowed(state => for i in 1..500 { state.stakes.insert(("aletsch", "{i}"), stake) })
  expect not is_allowed(state => for i in 1..501 { state.stakes.insert(("aletsch", "{i}"), stake) })
}

test "a stake is never left without its glacier" {
  expect not is_allowed(state => state.stakes.insert(("rhone", "P3"), stake))
  expect not is_allowed(state => state.glaciers.remove("aletsch"))
}

fn add_daily_readings(edit state: State, stake_id: Str, count: Int) {
  found = Measurement { stake_height_mm: 0, snow_depth_mm: 0, snow_density_kg_m3: none }
  for i in 0..count {
    date = day("1900-01-01").plus_days(i) else panic("that's a date")
    state.readings.insert(("aletsch", stake_id, date), Measured { found, reset: none })
  }
}

test "a reading is never left without its stake" {
  expect not is_allowed(state => add_daily_readings(edit state, "P4", 1))
  expect not is_allowed(state => {
    add_daily_readings(edit state, "P3", 1)
    state.stakes.remove(("aletsch", "P3"))
  })
}

test "a stake has at most 40,000 readings" {
  set_time_limit(120s)
  expect is_allowed(state => add_daily_readings(edit state, "P3", 40_000))
  expect not is_allowed(state => add_daily_readings(edit state, "P3", 40_001))
}
