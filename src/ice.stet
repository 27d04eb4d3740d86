// Finds a stake's gaps: the years whose balance doesn't have just that year's change in the ice,
// because a pit alone says nothing about it.
import time { Date }
import ./calendar { Calendar, System, Year }
import ./water { has_height, Reading, sets_stake }

pub type Gaps = Set<(System, Year)>

// Whether the ice was measured at both of these dates, and no stake was lost in between.
pub spec fn is_measured(readings: [Reading], from: Date, to: Date) -> Bool {
  every reading in readings {
    (if reading.date == to { has_height(reading) })
      and (if reading.date == from { has_height(reading) or sets_stake(reading) })
      and (if from < reading.date <= to { has_height(reading) or not sets_stake(reading) })
  }
}

fn is_pit(reading: Reading) -> Bool { reading.found.stake_height_mm is none }

fn has_reset_height(reading: Reading) -> Bool { reading.reset?.stake_height_mm is not none }

// Whether the change that ends at `readings[at]` leaves a gap in its year.
fn leaves_gap(calendar: Calendar, system: System, readings: [Reading], at: Int) -> Bool {
  require 1 <= at < readings.size

  (earlier, later) = (readings[at - 1], readings[at])
  year = calendar.year_of(system, later.date)
  is_first = at == 1 or calendar.year_of(system, earlier.date) != year
  is_last = at == readings.size - 1 or calendar.year_of(system, readings[at + 1].date) != year
  (is_first and is_pit(earlier) and not has_reset_height(earlier))
    or (is_pit(later) and (is_last or has_reset_height(later)))
}

// The readings are in order of date.
pub fn gaps(calendar: Calendar, readings: [Reading]) -> Gaps {
  var found = Gaps()
  for at in 1..readings.size {
    if not is_pit(readings[at - 1]) and not is_pit(readings[at]) { continue }
    for system in System.all {
      if leaves_gap(calendar, system, readings, at) {
        found.add((system, calendar.year_of(system, readings[at].date)))
      }
    }
  }

  found
}
