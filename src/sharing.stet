// Shares each of a stake's changes evenly over the days that it covers: those after its earlier
// reading, up to and including its later one. A list of changes is always in order of date.
import time { Date }
import ./water { Change }

fn length(change: Change) -> Int { time.days_between(change.from, change.to) }

// How many of a change's days have passed by the end of `day`.
fn days_passed(change: Change, day: Date) -> Int {
  if day <= change.from { 0 } else { time.days_between(change.from, min(day, change.to)) }
}

// What a change has given by the end of a day, to the nearest millimetre.
pub fn given(change: Change, day: Date) -> Int {
  if change.to <= day { return change.mm }
  if day <= change.from { return 0 }
  (2 * change.mm * days_passed(change, day) + length(change)).floor_div(2 * length(change))
}

// The changes that cover any of the days after `eve`, up to and including `last_day`.
pub fn covering(changes: [Change], eve: Date, last_day: Date) -> [Change] {
  begun = changes[..changes.partition_point(change => change.from < last_day)]
  begun[begun.partition_point(change => change.to <= eve)..]
}

// The change that covers both this day and the next, if there is one.
pub fn under_way(changes: [Change], day: Date) -> Change? {
  change = try changes.get(changes.partition_point(change => change.to <= day))
  if change.from < day { change } else { none }
}

// How many of the days after `eve`, up to and including `last_day`, no change covers.
pub fn missing_days(changes: [Change], eve: Date, last_day: Date) -> Int {
  covered = covering(changes, eve, last_day)
    .sum(change => days_passed(change, last_day) - days_passed(change, eve))
  time.days_between(eve, last_day) - covered
}
