// The archives that scenes on several subjects start from.
import server/scenarios
import ../helpers { bare, snow }
import ./client { add_readings, add_stake, reading, set_visit, team }

pub const aletsch = `{"id":"aletsch","name":"Grosser Aletschgletscher"}`

// Its years end on 31 March, and its winters on 30 September.
pub const southern = `{"id":"aletsch","name":"A","fixed_year_end":{"month":3,"day":31},`
  + `"winter_end":{"month":9,"day":30}}`

pub fn add_aletsch() { expect team().post("/glaciers", aletsch).status() == 201 }

pub fn add_p3() {
  add_aletsch()
  expect add_stake("P3").status() == 201
}

// P3 loses 1,800 mm over 2020, and gains 80 mm of snow after that year's visit. The snow is 800 mm
// by April, and melts in 2021 along with 900 mm of ice. The readings arrive out of order.
pub fn add_two_years() {
  add_p3()
  add_readings([
    reading("P3", "2021-04-20", snow(2_000, 400, height: 500)),
    reading("P3", "2021-09-20", bare(3_500)),
  ])
  add_readings([
    reading("P3", "2019-09-30", bare(500)),
    reading("P3", "2020-09-15", bare(2_500)),
    reading("P3", "2020-09-28", snow(200, 400, height: 2_300)),
  ])

  expect set_visit(2020, "2020-09-15").status() == 200
}

// P7 stands for three times P3's area. It gains 400 mm in 2020, and hasn't been read since.
pub fn add_upper_stake() {
  expect add_stake("P7", 3_000_000).status() == 201
  add_readings([
    reading("P7", "2019-09-30", bare(3_000)),
    reading("P7", "2020-09-15", snow(1_000, 400, height: 2_000)),
  ])
}

// A loses 900 mm in each of 2019, 2020 and 2021. B is as large, and has no readings.
pub fn add_a_and_b() {
  add_aletsch()
  expect add_stake("A").status() == 201
  add_readings(List.filled_by(4, i => reading("A", "{2018 + i}-09-30", bare(1_000 * i))))
  expect add_stake("B").status() == 201
}

// P3 gains 1,000 mm by the end of April 2020, and loses 2,800 mm by a visit on 7 October.
pub fn add_late_visit() {
  add_p3()
  expect set_visit(2020, "2020-10-07").status() == 200
  add_readings([
    reading("P3", "2019-09-30", bare(0)),
    reading("P3", "2020-04-30", snow(2_500, 400, height: -2_500)),
    reading("P3", "2020-10-07", bare(2_000)),
  ])
}

// P3 is redrilled in September 2020, which is typed in as October.
pub fn mistyped_redrilling() -> List<Text> {
  redrilled = reading("P3", "2020-10-20", bare(3_000), reset: bare(500))
  [reading("P3", "2019-09-30", bare(0)), redrilled, reading("P3", "2021-09-30", bare(1_500))]
}

pub fn add_mistyped_redrilling() {
  add_p3()
  add_readings(mistyped_redrilling())
}
