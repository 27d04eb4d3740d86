// The lemmas behind the claims in seasons.stet.
part of seasons

// The history's running total at the end of a day.
pub spec fn Site.measured_by(self, day: Date) -> Int {
  match self {
    :stake(changes) => ledger.measured_by(day, changes)
    :glacier(network) => weighting.exact_by(network.calendar, day, network.stakes).nearest()
  }
}

pub spec fn Site.is_total(self, mm: Int) -> Bool { mm == @measured_by(last_field_date) }

pub proof fn given_is_measured(site: Site, day: Date) {
  require every change in site.changes() { not sharing.is_under_way(change, day) }
  claim site.given_by(day) == site.measured_by(day)

  if site is :glacier(network) {
    weighting.given_is_measured(network.calendar, day, network.stakes)
  }
}

proof fn same_changes_give_same_total(site: Site, a: Date, b: Date) {
  require every change in site.changes() { (change.to <= a) == (change.to <= b) }
  claim site.measured_by(a) == site.measured_by(b)

  if site is :glacier(network) {
    weighting.same_changes_give_same_total(network.calendar, a, b, network.stakes)
  }
}

proof fn changes_run_forward(site: Site) {
  require site.is_in_order()
  claim every change in site.changes() { change.from < change.to }
}

proof fn nothing_is_given_yet(site: Site, day: Date) {
  require site.is_in_order(), every change in site.changes() { day <= change.from }
  claim site.given_by(day) == 0

  given_is_measured(site, day)
  if site is :glacier(network) {
    weighting.nothing_is_measured_yet(network.calendar, day, network.stakes)
  }
}

proof fn all_is_given(site: Site, day: Date) {
  require every change in site.changes() { change.to <= day }
  claim site.is_total(site.given_by(day))

  given_is_measured(site, day)
  same_changes_give_same_total(site, day, last_field_date)
}

// So a null amount hides no water.
proof fn uncovered_days_give_nothing(site: Site, eve: Date, last_day: Date) {
  require site.is_in_order(), eve <= last_day
  claim (site.given_between(eve, last_day) else 0) == site.given_by(last_day) - site.given_by(eve)

  if site.given_between(eve, last_day) is none {
    changes_run_forward(site)

    // No change is under way at either end, and none ends in between.
    given_is_measured(site, eve)
    given_is_measured(site, last_day)
    same_changes_give_same_total(site, eve, last_day)
  }
}

proof fn year_adds_up(row: EstimatedYear, calendar: Calendar, winter_end: YearEnd?, site: Site) {
  require site.is_in_order(), row.is_of(calendar, winter_end, site)
  claim (row.estimate_mm else 0)
    == row.cumulative_mm - site.given_by(calendar.last_day(:fixed, row.year - 1))
  claim row.seasons_add_up()

  eve = calendar.last_day(:fixed, row.year - 1)
  uncovered_days_give_nothing(site, eve, row.last_day)
  if row.winter_last_day is some(day) {
    uncovered_days_give_nothing(site, eve, day)
    uncovered_days_give_nothing(site, day, row.last_day)
  }
}
