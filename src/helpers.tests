// What the tests of the calculations share.
import time { Date }
import ./calendar { Calendar, FieldDate, YearEnd }
import ./water { Change }

pub fn day(text: Str) -> FieldDate { Date.read(text) else panic("that's a date") }

// Years that end on 30 September, with an early visit in 2020 and a late one in 2021.
pub fn alpine() -> Calendar {
  var made = Calendar(YearEnd { month: 9, day: 30 })
  expect made.set_visit(2020, day("2020-09-15")) and made.set_visit(2021, day("2021-10-08"))
  made
}

// The changes of a stake that was set on `start`, each with the date of its later reading.
pub fn series(start: Str, steps: [(Text, Int)]) -> List<Change> {
  var changes = List<Change>()
  for (date, mm) in steps {
    changes.push(Change { from: changes.last()?.to else day(start), to: day(date), mm })
  }

  changes
}
