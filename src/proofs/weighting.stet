// The lemmas behind the claims in weighting.stet.
part of weighting

// Whether `now` is the tally `was` with one more stake in it.
spec fn is_added(now: Tally?, was: Tally?, stake: Series, total: Change) -> Bool {
  now is some(tally)
    and tally.litres == litres(was) + stake.area_m2 * total.mm
    and tally.area_m2 == (was?.area_m2 else 0) + stake.area_m2
    and tally.from == min(was?.from else total.from, total.from)
    and tally.to == max(was?.to else total.to, total.to)
    and every id: Text {
      tally.stakes.get(id)
        == if id == stake.stake_id { some(total.mm) } else { was?.stakes.get(id) }
    }
}

// Whether this is the year's tally of just these stakes.
spec fn is_tally(
  tally: Tally?,
  calendar: Calendar,
  system: System,
  year: Year,
  stakes: [Series],
) -> Bool {
  opaque
  litres(tally) == owed_litres(calendar, system, year, stakes)
    and ledger.is_span(tally?.from, tally?.to, calendar, system, year, all_changes(stakes))
    and (tally?.area_m2 else 0) == measured_area(calendar, system, year, stakes)
    and if tally is some(found) {
      found.area_m2 > 0 and lists_stakes(found.stakes, calendar, system, year, stakes)
    } else {
      every stake in stakes { not stake.is_measured(calendar, system, year) }
    }
}

proof fn one_more_stake(
  now: Tally?,
  was: Tally?,
  total: YearTotal,
  calendar: Calendar,
  system: System,
  year: Year,
  stakes: [Series],
  at: Int,
) {
  require 0 <= at < stakes.size, is_tally(was, calendar, system, year, stakes[..at])
  require amount(total) == ledger.owed(calendar, system, year, stakes[at].changes)
  require ledger.is_span(total?.from, total?.to, calendar, system, year, stakes[at].changes)
  require if total is some(change) {
    is_added(now, was, stakes[at], change)
  } else {
    identical(now, was)
  }

  claim is_tally(now, calendar, system, year, stakes[..at + 1])

  prove all_changes(stakes[..at + 1]) == all_changes(stakes[..at]) + stakes[at].changes
  prove stakes[at].is_measured(calendar, system, year) == (total is not none)
  prove ledger.is_span(
    now?.from,
    now?.to,
    calendar,
    system,
    year,
    all_changes(stakes[..at]) + stakes[at].changes,
  )
  prove (now?.area_m2 else 0) == measured_area(calendar, system, year, stakes[..at + 1])
  prove if now is some(found) {
    lists_stakes(found.stakes, calendar, system, year, stakes[..at + 1])
  }
}

proof fn year_adds_its_litres(calendar: Calendar, system: System, year: Year, stakes: [Series]) {
  claim litres_by(calendar.last_day(system, year), stakes)
    == litres_by(calendar.last_day(system, year - 1), stakes)
      + owed_litres(calendar, system, year, stakes)

  if stakes.last() is some(last) {
    year_adds_its_litres(calendar, system, year, stakes[..stakes.size - 1])
    ledger.year_adds_what_it_is_owed(calendar, system, year, last.changes)
  }
}

proof fn litres_run_up(
  tallies: [Tally?],
  count: Int,
  calendar: Calendar,
  system: System,
  years: Years,
  stakes: [Series],
) {
  require every stake in stakes { years.covers(calendar, system, stake.changes) }
  require 0 <= count <= tallies.size, tallies.size == years.size()
  require every i, tally in tallies {
    litres(tally) == owed_litres(calendar, system, years.first + i, stakes)
  }

  claim tallies[..count].sum(tally => litres(tally))
    == litres_by(calendar.last_day(system, years.first + count - 1), stakes)

  if count == 0 {
    prove every stake in stakes {
      ledger.measured_by(calendar.last_day(system, years.first - 1), stake.changes) == 0
    } by {
      ledger.nothing_is_before(calendar, system, years, stake.changes)
    }
  } else {
    litres_run_up(tallies, count - 1, calendar, system, years, stakes)
    year_adds_its_litres(calendar, system, years.first + count - 1, stakes)
  }
}
