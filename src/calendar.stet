// The bounds of a glacier's balance years, in both systems. A year is named for the calendar year
// in which its fixed-date form ends, and both its first day and its last belong to it.
import json { Json }
import time { Date }
import server/store

pub type System = fixed | floating

// The day of some fieldwork. The range catches a mistyped year, and limits a history's length.
pub type FieldDate = Date where 1800 <= it.year <= 2999, "must be in the years 1800 to 2999"

// Whether that day has yet to begin anywhere. Some time zones are 14 hours ahead of UTC.
pub fn is_in_future(date: Date, now: Moment) -> Bool { date.start_of_day() > now + 14h }

// Every change has been measured by the end of this day.
pub const last_field_date = Date { year: 2999, month: 12, day: 31 }

// The earliest and the latest year that can hold a FieldDate. If years end in December, a visit in
// January 1800 ends the floating year 1799. If they end in January, a visit in August 2999 ends the
// floating year 3000, and the rest of 2999 is in 3001.
pub const earliest_year = 1799
pub const latest_year = 3001

pub type Year = Int where earliest_year <= it <= latest_year

// As the end of a range of years, which is left out of it, this takes in every Year.
pub const end_of_years = latest_year + 1

const common_year = 2001

// The last day of each fixed-date year, or of its winter.
pub data YearEnd is Json { month: time.Month, day: time.Day }
  where day <= time.days_in_month(common_year, month), "must be a day that every year has"

// Returns the year whose end is nearest to `date`, in whole months. For a year that ends in
// September, that's from April to the next March. Keeping each year's end within that stretch is
// what keeps the years in order.
fn YearEnd.nearest_year(self, date: Date) -> Int {
  (date.year * 12 + date.month - @month + 5).floor_div(12)
}

pub type Calendar { pub readonly year_end: YearEnd, visits: Map<Int, FieldDate> }
  claim every year, visit in @visits { @year_end.nearest_year(visit) == year }

pub Calendar is store.Row

pub fn Calendar.new(year_end: YearEnd) -> Calendar { Calendar { year_end, visits: Map() } }

// The day of the end-of-summer visit that ends this floating year.
pub fn Calendar.visit(self, year: Int) -> FieldDate? { @visits.get(year) }

// Every visit with its year, in order.
pub fn Calendar.visit_list(self) -> List<(Int, FieldDate)> {
  @visits.map((year, visit) => (year, visit)).sorted_by(((year, _)) => year)
}

// Whether a visit is from five calendar months before the month of that year's end to six after.
spec fn YearEnd.allows_visit(self, year: Int, date: Date) -> Bool {
  -5 <= (date.year - year) * 12 + date.month - @month <= 6
}

// Returns false, and changes nothing, if a visit would then be nearer to the end of another year.
pub fn Calendar.set_year_end(edit self, year_end: YearEnd) -> Bool {
  claim result == every year, visit in @visits { year_end.allows_visit(year, visit) }
  claim if result { @year_end == year_end } else { identical(self, old self) }
  claim every year: Int { @visit(year) == (old self).visit(year) }

  if not @visits.all((year, visit) => year_end.nearest_year(visit) == year) { return false }
  @year_end = year_end
  true
}

spec fn Calendar.keeps_other_years(self, was: Calendar, year: Int) -> Bool {
  @year_end == was.year_end
    and every other: Int { other == year or @visit(other) == was.visit(other) }
}

// Returns false, and changes nothing, if the date is nearer to the end of another year.
pub fn Calendar.set_visit(edit self, year: Int, date: FieldDate) -> Bool {
  claim result == @year_end.allows_visit(year, date)
  claim if result { @visit(year) == date } else { identical(self, old self) }
  claim @keeps_other_years(old self, year)

  if @year_end.nearest_year(date) != year { return false }
  @visits[year] = date
  true
}

// Returns false if the year had no visit.
pub fn Calendar.remove_visit(edit self, year: Int) -> Bool {
  claim result == ((old self).visit(year) is not none)
  claim @visit(year) is none and @keeps_other_years(old self, year)

  @visits.swap_remove(year) is not none
}

pub fn Calendar.last_day(self, system: System, year: time.Year) -> Date {
  claim if system is :floating and @visit(year) is some(visit) {
    result == visit
  } else {
    result.year == year and result.month == @year_end.month and result.day == @year_end.day
  }

  if system is :floating and @visit(year) is some(visit) { return visit }
  Date { year, month: @year_end.month, day: @year_end.day }
}

pub fn Calendar.first_day(self, system: System, year: Year) -> Date {
  claim every date: Date { (result <= date) == (@last_day(system, year - 1) < date) }

  eve = @last_day(system, year - 1)
  first = eve.plus_days(1) else panic("a Year is far from the last date")
  prove every date: Date { (first <= date) == (eve < date) } by {
    time.epoch_day_is_monotonic(eve, date)
  }

  first
}

// The one date within a fixed year that has this month and day.
pub fn Calendar.day_in(self, year: Year, end: YearEnd) -> Date {
  claim @holds(:fixed, year, result) and result.month == end.month and result.day == end.day

  is_year_before = (end.month, end.day) > (@year_end.month, @year_end.day)
  Date { year: if is_year_before { year - 1 } else { year }, month: end.month, day: end.day }
}

// The day before the earliest floating year begins, by which nothing can have been measured.
pub spec fn Calendar.eve_of_all_years(self) -> Date { @last_day(:floating, earliest_year - 1) }

// Whether `date` is within the year's bounds.
pub spec fn Calendar.holds(self, system: System, year: Year, date: Date) -> Bool {
  @last_day(system, year - 1) < date and date <= @last_day(system, year)
}

// Returns the one year whose bounds hold `date`.
pub fn Calendar.year_of(self, system: System, date: FieldDate) -> Year {
  claim every year: Year { @holds(system, year, date) == (year == result) }

  // What's measured after an end-of-summer visit never counts in the year that it ended, or an
  // earlier one. What's measured up to that visit never counts in a later one.
  claim if system is :floating {
    every year: Year {
      if @visit(year) is some(visit) { (date > visit) == (result > year) }
    }
  }

  year = @year_end.nearest_year(date)
  if date <= @last_day(system, year) { year } else { year + 1 }
}
