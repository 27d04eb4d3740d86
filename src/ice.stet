// Works out `ice_measured`: whether a stake's balance for a year has just that year's change in the
// ice. It may not, because a pit alone says nothing about the ice.
import time { Date }
import ./calendar { Calendar, System, Year }
import ./ledger
import ./water { Change, has_height, Reading, sets_stake }

part proofs/ice

// The years whose ice wasn't measured. A year that has no change isn't among them.
pub type UnmeasuredYears = Set<(System, Year)>

// Whether the ice was measured at both of these dates, and no stake was lost in between.
pub spec fn is_measured_between(readings: [Reading], from: Date, to: Date) -> Bool {
  every reading in readings {
    (if reading.date == to { has_height(reading) })
      and (if reading.date == from { has_height(reading) or sets_stake(reading) })
      and (if from < reading.date <= to { has_height(reading) or not sets_stake(reading) })
  }
}

fn is_pit(reading: Reading) -> Bool { reading.found.stake_height_mm is none }

fn has_reset_height(reading: Reading) -> Bool { reading.reset?.stake_height_mm is not none }

// Whether the change between two readings leaves its year's ice unmeasured. `next` is the reading
// after them.
fn leaves_unmeasured(
  calendar: Calendar,
  system: System,
  earlier: Reading,
  later: Reading,
  is_first_change: Bool,
  next: Reading?,
) -> Bool {
  year = calendar.year_of(system, later.date)
  begins_year = is_first_change or calendar.year_of(system, earlier.date) != year
  ends_year = not (next is some(reading) and calendar.year_of(system, reading.date) == year)
  (begins_year and is_pit(earlier) and not has_reset_height(earlier))
    or (is_pit(later) and (ends_year or has_reset_height(later)))
}

// Whether a change between the first `end` readings leaves this year's ice unmeasured.
spec fn is_left_unmeasured(
  calendar: Calendar,
  system: System,
  year: Year,
  readings: [Reading],
  end: Int,
) -> Bool {
  any at in 1..min(end, readings.size) {
    calendar.holds(system, year, readings[at].date)
      and leaves_unmeasured(
        calendar,
        system,
        readings[at - 1],
        readings[at],
        at == 1,
        readings.get(at + 1),
      )
  }
}

pub spec fn are_unmeasured_years(
  found: UnmeasuredYears,
  calendar: Calendar,
  readings: [Reading],
) -> Bool {
  every system: System {
    every year: Year {
      found.has((system, year))
        == is_left_unmeasured(calendar, system, year, readings, readings.size)
    }
  }
}

// The readings are in order of date.
pub fn unmeasured_years(calendar: Calendar, readings: [Reading]) -> UnmeasuredYears {
  claim are_unmeasured_years(result, calendar, readings)

  var found = UnmeasuredYears()
  for at in 1..readings.size {
    invariant every system: System {
      every year: Year {
        found.has((system, year)) == is_left_unmeasured(calendar, system, year, readings, at)
      }
    }

    (earlier, later) = (readings[at - 1], readings[at])
    if not is_pit(earlier) and not is_pit(later) { continue }
    for system in [System.fixed, System.floating] {
      if leaves_unmeasured(calendar, system, earlier, later, at == 1, readings.get(at + 1)) {
        found.add((system, calendar.year_of(system, later.date)))
      }
    }
  }

  found
}
