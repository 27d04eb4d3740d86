// A stake's area, and the entries that give it another from some floating year on.
import json { Json }
import server/store

pub type Area = Int where 1 <= it <= 1_000_000_000_000

pub type EntryYear = Int where 1800 <= it <= 2999

// An area of 0 retires the stake.
pub type EntryArea = Int where 0 <= it <= 1_000_000_000_000

pub data Entry is Json { year: EntryYear, area_m2: EntryArea }

// The entries are in order of year, with at most one for each.
pub type Areas { pub readonly entries: List<Entry> }
  claim every i in 1..@entries.size { @entries[i - 1].year < @entries[i].year }

pub Areas is store.Row

pub fn Areas.new() -> Areas { Areas { entries: [] } }

// The area of the latest entry that's for this year or an earlier one.
pub spec fn Areas.latest(self, year: Int) -> EntryArea? {
  at = @entries.find_last_where(entry => entry.year <= year) else return none
  @entries[at].area_m2
}

pub proof fn later_entries_are_ignored(a: Areas, b: Areas, year: Int) {
  require every entry: Entry {
    entry.year > year or a.entries.has(entry) == b.entries.has(entry)
  }

  claim a.latest(year) == b.latest(year)
}

pub fn Areas.in_force(self, year: Int) -> EntryArea? {
  claim result == @latest(year)

  begun = @entries.partition_point(entry => entry.year <= year)
  @entries[..begun].last()?.area_m2
}

// Makes or replaces the entry for its year.
pub fn Areas.set(edit self, entry: Entry) {
  claim every other: Entry {
    @entries.has(other)
      == if other.year == entry.year { other == entry } else { (old @entries).has(other) }
  }

  at = @entries.partition_point(other => other.year < entry.year)
  if @entries.get(at)?.year == entry.year {
    @entries[at] = entry
  } else {
    @entries.insert(at, entry)
  }
}

// Returns false if the year had no entry.
pub fn Areas.remove(edit self, year: Int) -> Bool {
  claim result == any entry in old @entries { entry.year == year }
  claim every other: Entry {
    @entries.has(other) == (other.year != year and (old @entries).has(other))
  }

  at = @entries.find_where(entry => entry.year == year) else return false
  @entries.remove(at)
  true
}
