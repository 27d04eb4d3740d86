// The stored data, and the rules that every change to it has to pass.
import error
import server/saved_state { Tx }
import server/store
import ./areas { Area, Areas }
import ./calendar { Calendar, FieldDate, YearEnd }
import ./water { Density, Measurement, Reading }

const id_characters = ascii_set_where(c => c is 'a'..='z' | 'A'..='Z' | '0'..='9' | '-' | '_')

// What researchers call a glacier or a stake in a URL.
pub type Id = Text
  where 1 <= it.size <= 40 and it.bytes.all(c => id_characters.has(c)),
    "must be 1 to 40 letters, digits, hyphens or underscores"

pub type Name = Text where 1 <= it.size <= 200

// `winter_end` is kept out of the calendar, so that it can't reach a history.
pub data Glacier { name: Name, calendar: Calendar, winter_end: YearEnd? = none }
  where winter_end != calendar.year_end

// `area_m2` is the part of the glacier that the stake stands for, until an entry in `areas` says
// otherwise.
pub data Stake { area_m2: Area, ice_density_kg_m3: Density, areas: Areas = Areas() }

// A `water.Reading` without its date, which is in its key.
pub data Measured { found: Measurement, reset: Measurement? }

pub type ReadingKey = (Text, Text, FieldDate)  // the glacier, the stake and the date

// Several readings may have been first sent with one date, as when a team said `distinct`.
data FirstDateIndexes { sent_as: store.Index<ReadingKey> }

FirstDateIndexes is store.Indexes<ReadingKey, FieldDate> {
  fn add_keys(edit self, key: ReadingKey, first_date: FieldDate) {
    @sent_as.add((key.0, key.1, first_date))
  }
}

pub type State {
  pub glaciers: store.Table<Text, Glacier> = store.Table(),
  pub stakes: store.Table<(Text, Text), Stake> = store.Table(),  // by glacier and id

  // Balances are worked out from these on each request and never stored, so a reading or a visit
  // that arrives late can't leave one out of date.
  pub readings: store.Table<ReadingKey, Measured> = store.Table(),

  // The date that each corrected reading was first sent with. Any other still has its first.
  first_dates: store.Table<ReadingKey, FieldDate, store.InMemory, FirstDateIndexes> = store.Table(),

  // How often each reading has been through `amend_reading` since the server started. That's how
  // the rules tell a correction from an accident.
  amendments: store.Table<ReadingKey, Int, store.Unsaved> = store.Table(),
}

pub State is store.Tables { may edit }

// An empty archive.
pub fn State.new() -> State { State {} }

pub const database = saved_state.Database<State>.new()

pub fn State.glacier(self, id: Str) -> Glacier {
  @glaciers.get(id) else fail error.not_found("There's no such glacier.")
}

pub fn State.stake(self, glacier_id: Str, id: Str) -> Stake {
  @stakes.get((glacier_id, id)) else fail error.not_found("There's no such stake.")
}

// A glacier's stakes, with their ids. This fails if there's no such glacier.
pub fn State.stakes_of(self, glacier_id: Str) -> List<(Text, Stake)> {
  claim succeeds == (@glaciers.row(glacier_id) is not none)
  claim if succeeds {
    every (id, stake) in result { @stakes.row((glacier_id, id)) == stake }
  }

  claim if succeeds {
    every id: Text {
      if @stakes.row((glacier_id, id)) is some(stake) { result.has((id, stake)) }
    }
  }

  claim if succeeds {
    every i in 1..result.size { result[i - 1].0 < result[i].0 }
  }

  _ = @glacier(glacier_id)
  @stakes.all().under(glacier_id).to_list().map((((_, id), stake)) => (id, stake))
}

// All of a stake's readings and no others, in order of date.
pub fn State.readings_of(self, glacier_id: Str, stake_id: Str) -> List<Reading> {
  claim every i in 1..result.size { result[i - 1].date < result[i].date }
  claim every reading in result {
    @readings.row((glacier_id, stake_id, reading.date))
      == Measured { found: reading.found, reset: reading.reset }
  }

  claim every date: FieldDate {
    if @readings.row((glacier_id, stake_id, date)) is not none {
      any reading in result { reading.date == date }
    }
  }

  @readings.all()
    .under((glacier_id, stake_id))
    .to_list()
    .map((((_, _, date), measured)) => Reading {
      date,
      found: measured.found,
      reset: measured.reset,
    })
}

// Whether one of the stake's corrected readings was first sent with this date.
pub fn State.remembers(self, key: ReadingKey) -> Bool {
  claim result == any date: FieldDate { @first_dates.row((key.0, key.1, date)) == key.2 }

  @first_dates.count_by(it => it.sent_as, key) > 0
}

// What can be done to a saved reading on purpose. A move may correct what was measured too.
pub type Amendment = correct(Measured) | move(FieldDate, Measured) | remove

// Where the reading that's at `key` ends up, and as what.
spec fn Amendment.outcome(self, key: ReadingKey) -> (ReadingKey, Measured)? {
  match self {
    :correct(measured) => (key, measured)
    :move(date, measured) => ((key.0, key.1, date), measured)
    :remove => none
  }
}

// The rules refuse any other way of replacing, moving or removing a reading. A move fails if
// another of the stake's readings has the new date.
pub fn State.amend_reading(edit self, key: ReadingKey, amendment: Amendment) {
  claim fails
    == (amendment is :move(date, _)
      and date != key.2
      and old @readings.row((key.0, key.1, date)) is not none)
  claim if fails { identical(self, old self) }
  claim if succeeds {
    every other: ReadingKey {
      if amendment.outcome(key) is some((new_key, measured)) and other == new_key {
        @readings.row(other) == measured
      } else if other == key {
        @readings.row(other) is none
      } else {
        @readings.row(other) == old @readings.row(other)
      }
    }
  }

  // No other reading is ever lost or altered, and a correction neither loses nor doubles its own.
  claim every other: ReadingKey {
    if other != key and old @readings.row(other) is some(saved) { @readings.row(other) == saved }
  }

  claim if amendment is not :remove and old @readings.row(key) is not none {
    @readings.sum_change(old @readings, _ => 1) == 0
  }

  // A reading takes its first date along, and one that's removed is forgotten.
  claim if succeeds {
    every other: ReadingKey {
      if amendment.outcome(key) is some((new_key, _)) and other == new_key {
        @first_dates.row(other) == (old @first_dates.row(key) else key.2)
      } else if other == key {
        @first_dates.row(other) is none
      } else {
        @first_dates.row(other) == old @first_dates.row(other)
      }
    }
  }

  (glacier_id, stake_id, old_date) = key
  if amendment is :move(date, _)
      and date != old_date
      and @readings.has((glacier_id, stake_id, date)) {
    taken = error.conflict("This stake already has a reading for that date.", code: "date_taken")
    fail error.with_field(taken, "date")
  }

  @amendments.put(key, (@amendments.get(key) else 0) + 1)
  first_date = @first_dates.get(key) else old_date
  @first_dates.remove(key)
  @readings.remove(key)
  match amendment {
    :correct(measured) => @save_amended(key, measured, first_date)
    :move(date, measured) => @save_amended((glacier_id, stake_id, date), measured, first_date)
    :remove => {}
  }
}

fn State.save_amended(edit self, key: ReadingKey, measured: Measured, first_date: FieldDate) {
  @readings.insert(key, measured)
  @first_dates.put(key, first_date)
}

pub State is saved_state.Stored {
  fn rules(before: State, after: State, edit tx: Tx) {
    // A new table won't compile until it's listed here, so that its rules aren't forgotten.
    State { glaciers: _, stakes: _, readings: _, first_dates: _, amendments: _ } = after

    // These two are proved of every route. The rest are only checked, on every write.
    kept_on_purpose = tx.keeps_rule(
      "a reading is only replaced or removed on purpose",
      changed_readings_were_amended(before, after),
    )
    proved require kept_on_purpose

    kept_count = tx.keeps_rule(
      "a stake keeps its count of readings when one with a reset leaves its date",
      leaving_resets_keep_count(before, after),
    )
    proved require kept_count

    guard_references(before, after, edit tx)
    guard_quotas(before, after, edit tx)
  }
}

fn changed_readings_were_amended(before: State, after: State) -> Bool {
  after.readings.all_changes(before.readings, (key, was, _) => {
    was is none or (after.amendments.get(key) else 0) > (before.amendments.get(key) else 0)
  })
}

// This lets a reading with a reset move to another date, and stops it from simply being removed. It
// only counts, so it's `amend_reading` that claims that the same reading arrives at the new date.
fn leaving_resets_keep_count(before: State, after: State) -> Bool {
  after.readings.all_changes(before.readings, ((glacier, stake, _), was, now) => {
    now is not none
      or was?.reset is none
      or after.readings.count_under((glacier, stake))
        == before.readings.count_under((glacier, stake))
  })
}

// A reference can be broken from either end: by adding the row that refers, or by removing the row
// that it refers to.
fn guard_references(before: State, after: State, edit tx: Tx) {
  tx.guard_rule("a first date is of a saved reading", first_dates_have_readings(before, after))
  tx.guard_rule("a stake is on a glacier", stakes_have_glaciers(before, after))
  tx.guard_rule(
    "a glacier with stakes is never removed",
    removed_glaciers_are_empty(before, after),
    message: "This glacier still has stakes.",
  )

  tx.guard_rule("a reading is of a stake", readings_have_stakes(before, after))
  tx.guard_rule(
    "a stake with readings is never removed",
    removed_stakes_are_empty(before, after),
    message: "This stake still has readings.",
  )
}

fn first_dates_have_readings(before: State, after: State) -> Bool {
  after.first_dates.all_changes(before.first_dates, (key, _, now) => {
    now is none or after.readings.has(key)
  })
    and after.readings.all_changes(before.readings, (key, _, now) => {
      now is not none or not after.first_dates.has(key)
    })
}

fn stakes_have_glaciers(before: State, after: State) -> Bool {
  after.stakes.all_changes(before.stakes, ((glacier, _), _, stake) => {
    stake is none or after.glaciers.has(glacier)
  })
}

fn removed_glaciers_are_empty(before: State, after: State) -> Bool {
  after.glaciers.all_changes(before.glaciers, (id, _, glacier) => {
    glacier is not none or after.stakes.count_under(id) == 0
  })
}

fn readings_have_stakes(before: State, after: State) -> Bool {
  after.readings.all_changes(before.readings, ((glacier, stake, _), _, reading) => {
    reading is none or after.stakes.has((glacier, stake))
  })
}

fn removed_stakes_are_empty(before: State, after: State) -> Bool {
  after.stakes.all_changes(before.stakes, (key, _, stake) => {
    stake is not none or after.readings.count_under(key) == 0
  })
}

const max_glaciers = 1_000
const max_stakes_per_glacier = 500
const max_readings_per_stake = 40_000  // over a century of daily readings
const max_readings_per_glacier = 500_000

fn guard_quotas(before: State, after: State, edit tx: Tx) {
  tx.guard_rule(
    "the glaciers are within their quota",
    after.glaciers.size() <= max_glaciers,
    message: "The archive holds at most 1,000 glaciers.",
  )

  tx.guard_rule(
    "the stakes are within their quota",
    stakes_are_within_quota(before, after),
    message: "A glacier has at most 500 stakes.",
  )

  tx.guard_rule(
    "the readings are within their quota",
    readings_are_within_quota(before, after),
    message: "A stake has at most 40,000 readings, and a glacier 500,000.",
  )
}

fn stakes_are_within_quota(before: State, after: State) -> Bool {
  after.stakes.all_changes(before.stakes, ((glacier, _), _, _) => {
    after.stakes.count_under(glacier) <= max_stakes_per_glacier
  })
}

fn readings_are_within_quota(before: State, after: State) -> Bool {
  after.readings.all_changes(before.readings, ((glacier, stake, _), _, _) => {
    after.readings.count_under((glacier, stake)) <= max_readings_per_stake
      and after.readings.count_under(glacier) <= max_readings_per_glacier
  })
}
