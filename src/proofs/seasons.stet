// The lemmas behind the claims in seasons.stet.
part of seasons

// The history's running total at the end of a day.
pub spec fn Subject.measured_by(self, day: Date) -> Int {
  match self {
    :stake(changes) => ledger.measured_by(day, changes)
    :glacier(network) => weighting.exact_by(network.calendar, day, network.stakes).nearest()
  }
}

pub spec fn Subject.is_total(self, mm: Int) -> Bool { mm == @measured_by(last_field_date) }

pub proof fn given_is_measured(subject: Subject, day: Date) {
  require every change in subject.changes() { not sharing.is_under_way(change, day) }
  claim subject.given_by(day) == subject.measured_by(day)

  if subject is :glacier(network) {
    weighting.given_is_measured(network.calendar, day, network.stakes)
  }
}

proof fn same_changes_give_same_total(subject: Subject, a: Date, b: Date) {
  require every change in subject.changes() { (change.to <= a) == (change.to <= b) }
  claim subject.measured_by(a) == subject.measured_by(b)

  if subject is :glacier(network) {
    weighting.same_changes_give_same_total(network.calendar, a, b, network.stakes)
  }
}

proof fn changes_run_forward(subject: Subject) {
  require subject.is_in_order()
  claim every change in subject.changes() { change.from < change.to }
}

proof fn nothing_is_given_yet(subject: Subject, day: Date) {
  require subject.is_in_order(), every change in subject.changes() { day <= change.from }
  claim subject.given_by(day) == 0

  given_is_measured(subject, day)
  if subject is :glacier(network) {
    weighting.nothing_is_measured_yet(network.calendar, day, network.stakes)
  }
}

proof fn all_is_given(subject: Subject, day: Date) {
  require every change in subject.changes() { change.to <= day }
  claim subject.is_total(subject.given_by(day))

  given_is_measured(subject, day)
  same_changes_give_same_total(subject, day, last_field_date)
}

// So a null amount hides no water.
proof fn uncovered_days_give_nothing(subject: Subject, eve: Date, last_day: Date) {
  require subject.is_in_order(), eve <= last_day
  claim (subject.given_between(eve, last_day) else 0)
    == subject.given_by(last_day) - subject.given_by(eve)

  if subject.given_between(eve, last_day) is none {
    changes_run_forward(subject)

    // No change is under way at either end, and none ends in between.
    given_is_measured(subject, eve)
    given_is_measured(subject, last_day)
    same_changes_give_same_total(subject, eve, last_day)
  }
}

proof fn year_adds_up(
  row: EstimatedYear,
  calendar: Calendar,
  winter_end: YearEnd?,
  subject: Subject,
) {
  require subject.is_in_order(), row.is_of(calendar, winter_end, subject)
  claim (row.estimate_mm else 0)
    == row.cumulative_mm - subject.given_by(calendar.last_day(:fixed, row.year - 1))
  claim row.seasons_add_up()

  eve = calendar.last_day(:fixed, row.year - 1)
  uncovered_days_give_nothing(subject, eve, row.last_day)
  if row.winter_last_day is some(day) {
    uncovered_days_give_nothing(subject, eve, day)
    uncovered_days_give_nothing(subject, day, row.last_day)
  }
}
