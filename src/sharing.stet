// Shares each of a stake's changes evenly over the days that it covers: those after its earlier
// reading, up to and including its later one. A list of changes is always in order of date.
import time { Date }
import ./water { Change }

pub spec fn are_in_order(changes: [Change]) -> Bool {
  every i, change in changes {
    change.from < change.to and every earlier in 0..i { changes[earlier].to <= change.from }
  }
}

// Whether a change covers any of the days after `eve`, up to and including `last_day`.
pub spec fn covers_any(change: Change, eve: Date, last_day: Date) -> Bool {
  change.from < last_day and eve < change.to
}

// Whether a change covers both this day and the next.
pub spec fn is_under_way(change: Change, day: Date) -> Bool { change.from < day < change.to }

// Whether `mm` is C × k / N to the nearest millimetre, with halves going up.
spec fn is_even_share(mm: Int, change: Change, day: Date) -> Bool {
  n = time.epoch_day(change.to) - time.epoch_day(change.from)
  k = time.epoch_day(day) - time.epoch_day(change.from)
  -n < 2 * (mm * n - change.mm * k) <= n
}

// What a change has given by the end of a day.
pub spec fn share(change: Change, day: Date) -> Int {
  claim if is_under_way(change, day) { is_even_share(result, change, day) }

  // It never gives more than was measured, or turns a loss into a gain.
  claim min(change.mm, 0) <= result <= max(change.mm, 0)

  n = time.epoch_day(change.to) - time.epoch_day(change.from)
  k = time.epoch_day(day) - time.epoch_day(change.from)
  if change.to <= day { return change.mm }
  if day <= change.from { 0 } else { (2 * change.mm * k + n).floor_div(2 * n) }
}

fn length(change: Change) -> Int { time.days_between(change.from, change.to) }

// How many of a change's days have passed by the end of `day`.
fn days_passed(change: Change, day: Date) -> Int {
  if day <= change.from { 0 } else { time.days_between(change.from, min(day, change.to)) }
}

// What a change has given by the end of a day, to the nearest millimetre.
pub fn given(change: Change, day: Date) -> Int {
  claim result == share(change, day)

  if change.to <= day { return change.mm }
  if day <= change.from { return 0 }
  (2 * change.mm * days_passed(change, day) + length(change)).floor_div(2 * length(change))
}

// The changes that cover any of the days after `eve`, up to and including `last_day`.
pub fn covering(changes: [Change], eve: Date, last_day: Date) -> [Change] {
  claim if are_in_order(changes) {
    result.is_empty() == every change in changes { not covers_any(change, eve, last_day) }
  }

  begun = changes[..changes.partition_point(change => change.from < last_day)]
  begun[begun.partition_point(change => change.to <= eve)..]
}

// The change that covers both this day and the next, if there is one.
pub fn under_way(changes: [Change], day: Date) -> Change? {
  proved require are_in_order(changes)
  claim if result is some(found) { changes.has(found) and is_under_way(found, day) }
  claim every change in changes {
    if is_under_way(change, day) { result == change }
  }

  change = try changes.get(changes.partition_point(change => change.to <= day))
  if change.from < day { change } else { none }
}

// How many of the days after `eve`, up to and including `last_day`, no change covers.
pub fn missing_days(changes: [Change], eve: Date, last_day: Date) -> Int {
  covered = covering(changes, eve, last_day)
    .sum(change => days_passed(change, last_day) - days_passed(change, eve))
  time.days_between(eve, last_day) - covered
}
