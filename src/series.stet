// The area that each of a glacier's stakes stands for, year by year, and so which of its changes
// count toward the glacier.
import ./areas { Area, Areas }
import ./calendar { Calendar, Year }
import ./ice { UnmeasuredYears }
import ./water { Change }

// A stake's changes, the years whose ice they don't measure, and the part of the glacier that it
// stands for.
pub data Series {
  stake_id: Text,
  area_m2: Area,
  areas: Areas,
  changes: List<Change>,
  unmeasured_ice: UnmeasuredYears,
}

// The area that a stake stands for in a floating year, which is none before its first change.
pub spec fn Series.stands_for(self, calendar: Calendar, year: Year) -> Int {
  has_begun = @changes.first() is some(first) and calendar.year_of(:floating, first.to) <= year
  if has_begun { @areas.latest(year) else @area_m2 } else { 0 }
}

pub fn Series.area_in(self, calendar: Calendar, year: Year) -> Int {
  claim result == @stands_for(calendar, year)

  first = @changes.first() else return 0
  if calendar.last_day(:floating, year) < first.to {
    0
  } else {
    @areas.in_force(year) else @area_m2
  }
}

// The changes that the glacier's history takes in, which leaves out those of a retired stake.
pub spec fn Series.counted(self, calendar: Calendar) -> [Change] {
  @changes.filter(change => @stands_for(calendar, calendar.year_of(:floating, change.to)) > 0)
}

pub fn Series.changes_to_count(self, calendar: Calendar) -> List<Change> {
  claim result == @counted(calendar)

  @changes.filter(change => @area_in(calendar, calendar.year_of(:floating, change.to)) > 0)
}

pub spec fn whole_area(calendar: Calendar, year: Year, stakes: [Series]) -> Int {
  stakes.sum(stake => stake.stands_for(calendar, year))
}

pub spec fn all_changes(calendar: Calendar, stakes: [Series]) -> [Change] {
  stakes.flat_map(stake => stake.counted(calendar))
}
