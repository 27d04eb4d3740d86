// The lemmas behind the claims in coverage.stet.
part of coverage

// Whether `now` is the tally `was` with one more stake in it.
spec fn is_added(
  now: Tally?,
  was: Tally?,
  stake_id: Str,
  area_m2: Int,
  total: Change,
  ice_measured: Bool,
) -> Bool {
  now is some(tally)
    and tally.litres == (was?.litres else 0) + area_m2 * total.mm
    and tally.area_m2 == (was?.area_m2 else 0) + area_m2
    and tally.ice_area_m2 == (was?.ice_area_m2 else 0) + (if ice_measured { area_m2 } else { 0 })
    and tally.from == min(was?.from else total.from, total.from)
    and tally.to == max(was?.to else total.to, total.to)
    and every id: Text {
      tally.stakes.get(id) == if id == stake_id { some(total.mm) } else { was?.stakes.get(id) }
    }
}

proof fn one_more_stake(
  now: Tally?,
  was: Tally?,
  total: YearTotal,
  calendar: Calendar,
  system: System,
  year: Year,
  stakes: [Series],
  at: Int,
) {
  require 0 <= at < stakes.size, is_tally(was, calendar, system, year, stakes[..at])
  require amount(total) == ledger.owed(calendar, system, year, stakes[at].counted(calendar))
  require ledger.is_span(
    total?.from,
    total?.to,
    calendar,
    system,
    year,
    stakes[at].counted(calendar),
  )
  require if total is some(change) {
    area_m2 = stakes[at].stands_for(calendar, calendar.year_of(:floating, change.to))
    ice_measured = not stakes[at].unmeasured_ice.has((system, year))
    is_added(now, was, stakes[at].stake_id, area_m2, change, ice_measured)
  } else {
    identical(now, was)
  }

  claim is_tally(now, calendar, system, year, stakes[..at + 1])

  prove ledger.is_span(
    now?.from,
    now?.to,
    calendar,
    system,
    year,
    all_changes(calendar, stakes[..at]) + stakes[at].counted(calendar),
  )
  prove if now is some(found) {
    lists_stakes(found.stakes, calendar, system, year, stakes[..at + 1])
  }
}
