// The lemmas behind the claims in weighting.stet.
part of weighting

// Whether `now` is the tally `was` with one more stake in it.
spec fn is_added(now: Tally?, was: Tally?, stake_id: Str, area_m2: Int, total: Change) -> Bool {
  now is some(tally)
    and tally.litres == (was?.litres else 0) + area_m2 * total.mm
    and tally.area_m2 == (was?.area_m2 else 0) + area_m2
    and tally.from == min(was?.from else total.from, total.from)
    and tally.to == max(was?.to else total.to, total.to)
    and every id: Text {
      tally.stakes.get(id) == if id == stake_id { some(total.mm) } else { was?.stakes.get(id) }
    }
}

// Whether this is the year's tally of just these stakes.
spec fn is_tally(
  tally: Tally?,
  calendar: Calendar,
  system: System,
  year: Year,
  stakes: [Series],
) -> Bool {
  opaque
  (tally?.litres else 0) == measured_litres(calendar, system, year, stakes)
    and ledger.is_span(
      tally?.from,
      tally?.to,
      calendar,
      system,
      year,
      all_changes(calendar, stakes),
    )
    and (tally?.area_m2 else 0) == measured_area(calendar, system, year, stakes)
    and if tally is some(found) {
      found.area_m2 > 0 and lists_stakes(found.stakes, calendar, system, year, stakes)
    } else {
      every stake in stakes { not stake.is_measured(calendar, system, year) }
    }
}

proof fn one_more_stake(
  now: Tally?,
  was: Tally?,
  total: YearTotal,
  calendar: Calendar,
  system: System,
  year: Year,
  stakes: [Series],
  at: Int,
) {
  require 0 <= at < stakes.size, is_tally(was, calendar, system, year, stakes[..at])
  require amount(total) == ledger.owed(calendar, system, year, stakes[at].counted(calendar))
  require ledger.is_span(
    total?.from,
    total?.to,
    calendar,
    system,
    year,
    stakes[at].counted(calendar),
  )
  require if total is some(change) {
    is_added(
      now,
      was,
      stakes[at].stake_id,
      stakes[at].measured_area(calendar, system, year),
      change,
    )
  } else {
    identical(now, was)
  }

  claim is_tally(now, calendar, system, year, stakes[..at + 1])

  prove all_changes(calendar, stakes[..at + 1])
    == all_changes(calendar, stakes[..at]) + stakes[at].counted(calendar)
  prove stakes[at].is_measured(calendar, system, year) == (total is not none)
  prove ledger.is_span(
    now?.from,
    now?.to,
    calendar,
    system,
    year,
    all_changes(calendar, stakes[..at]) + stakes[at].counted(calendar),
  )
  prove (now?.area_m2 else 0) == measured_area(calendar, system, year, stakes[..at + 1])
  prove if now is some(found) {
    lists_stakes(found.stakes, calendar, system, year, stakes[..at + 1])
  }
}
