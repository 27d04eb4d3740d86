// A generated stake, and the part of a plain model that weighting.tests and seasons.tests share.
// The model weighs one change at a time, and uses nothing from series.stet or fraction.stet to do
// it.
import big { Integer }
import ./areas { Area, Areas, Entry }
import ./helpers { alpine, day }
import ./series { Series }
import ./water { Change }

// In order: days on each side of the ends of alpine()'s years, 45 and 46 days on each side of
// 30 April, and a first and a last day that are years from the rest.
const field_days: List<Text> = [
  "2016-09-30", "2018-09-29", "2018-09-30", "2019-04-20", "2019-04-30", "2019-09-30", "2019-10-01",
  "2020-03-15", "2020-03-16", "2020-05-01", "2020-06-14", "2020-06-15", "2020-09-15", "2020-09-16",
  "2020-09-30", "2020-10-01", "2021-09-30", "2021-10-08", "2021-10-09", "2022-04-29", "2023-04-20",
]

pub type FieldDay = Int where 0 <= it < field_days.size
pub type Millimetres = Int where -10_000 <= it <= 10_000
pub type NearYear = Int where 2017 <= it <= 2024

// An entry that's none retires the stake, which a drawn area would seldom do. Each reading has the
// change since the one before, which the first ignores.
pub data DrawnStake {
  area_m2: Area,
  entries: Map<NearYear, Area?>,
  readings: Map<FieldDay, Millimetres>,
}

pub type DrawnStakes = List<DrawnStake> where it.size <= 5

pub fn DrawnStake.changes(self) -> List<Change> {
  read = @readings.map((at, mm) => (day(field_days[at]), Int(mm))).sorted()
  List.filled_by(max(read.size - 1, 0), i => {
    Change { from: read[i].0, to: read[i + 1].0, mm: read[i + 1].1 }
  })
}

// The stake as the code takes it.
pub fn DrawnStake.series(self, stake_id: Str) -> Series {
  var entered = Areas()
  for year, area_m2 in @entries { entered.set(Entry { year, area_m2: area_m2 else 0 }) }
  Series { stake_id, area_m2: @area_m2, areas: entered, changes: @changes(), unmeasured_ice: Set() }
}

pub fn all_series(stakes: [DrawnStake]) -> List<Series> {
  List.filled_by(stakes.size, i => stakes[i].series("{i}"))
}

pub fn DrawnStake.model_area(self, year: Int) -> Int {
  if @changes().all(change => alpine().year_of(:floating, change.to) > year) { return 0 }
  for from in reverse 2017..=min(year, 2024) {
    if @entries.get(from) is some(entry) { return entry else 0 }
  }

  @area_m2
}

// A change that weighs `part` over `whole`.
pub data Weighed { change: Change, part: Int, whole: Int }

// The stake's changes that count toward a glacier with these stakes.
pub fn DrawnStake.weighed(self, stakes: [DrawnStake]) -> List<Weighed> {
  @changes()
    .map(change => {
      year = alpine().year_of(:floating, change.to)
      Weighed {
        change,
        part: @model_area(year),
        whole: stakes.sum(stake => stake.model_area(year)),
      }
    })
    .filter(it => it.part > 0)
}

// The nearest whole number to a quotient, with halves going up.
pub fn nearest(top: Integer, bottom: Integer) -> Int {
  halves = top.mul_int(2).div_rem_floor(bottom)?.quotient.to_int() else panic("that's small")
  (halves + 1).floor_div(2)
}

// Adds up an amount from each change at its weight, and only then rounds.
pub fn weighed_sum(all: [Weighed], amount_mm: fn(Change) -> Int) -> Int {
  var top = Integer.from_int(0), bottom = Integer.from_int(1)
  for it in all {
    top = top.mul_int(it.whole).add(bottom.mul_int(it.part * amount_mm(it.change)))
    bottom = bottom.mul_int(it.whole)
  }

  nearest(top, bottom)
}
