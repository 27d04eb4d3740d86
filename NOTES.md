# Notes

## Rules that must always hold
Rules 1, 2 and 4 are about the histories. They don't bind an estimate, which moves when a change that covers its days
is added, corrected or reweighed.

1. Snow that falls after the end-of-summer visit counts toward the following floating year, and is never counted twice.
2. In each system, every measured change is in exactly one year, and a year never gains a reading that's dated outside
   its own bounds. Only a glacier's history leaves any change out, and only those of a stake that's retired.
3. Amounts are whole millimetres of water equivalent, and rounding never builds up over the decades. A stake's years add
   up to the change between its first reading and its last. A glacier's add up to the same total in both systems,
   however the areas change.
4. Adding a stake, or making or removing an entry of area, never alters the balance of a year that ended before the
   first floating year to which that applies.
5. A layer of buried snow that has all melted has taken away just the water that it brought, unless a reset dug it up.
   Where there has never been a layer, every move of the surface counts as ice.
6. An estimate neither makes nor loses water. Its years add up to the history's `total_mm`, and a year's two seasons add
   up to that year. Where no change covers both a year's last day and the next, its `cumulative_mm` is the history's
   fixed one.
7. Nothing is ever estimated for a floating year, and no history depends on the `winter_end`.
8. The `fixed_year_end` and any `winter_end` are different days, which every year has.
9. An accepted reading is never lost, or replaced by accident. Only DELETE on its own path removes it. A correction of
   its date moves it within its stake, and never onto another reading.
10. A correction is saved whole or not at all, and the histories and estimates follow it at once, and after a restart.
11. A reading is never doubled by sending its first batch again, unless that says `distinct`, or the reading was moved
    before the archive kept first dates.
12. Only a field team can change the archive.

## Other rules

### Years and visits
- A glacier has one end-of-summer visit a year, for all its stakes. It has to be from five calendar months before the
  month of the fixed year's end to six after, and may be after that end.
- A correction that makes the winter and the year end on the same day gets 400, even if a visit would also be out of
  season, which alone gets 409.
- A history runs from the first year that has a change, in either system, to the last.
- Reports are worked out afresh from the current readings, visits, areas and densities, so a correction changes past
  years too.

### Batches and corrections
- A batch may be empty. It's taken in order, and refused for its first bad reading, whose date is checked before its
  stake. So if it has one reading twice on a remembered date, the first has to say `distinct`.
- A reading whose date is corrected may pass the stake's other readings, and needs no room in a quota. It gets
  `date_taken` even if the reading that has the date is just like it.
- Nothing is left at a reading's old date, so sending the same correction again gets 404.
- The dates that a reading passed through aren't remembered. For one that was saved before the archive kept first
  dates, the first is the date that it had then.
- A glacier can't be removed while it has stakes, a stake while it has readings, or a reading while it has a reset. A
  glacier's visits and a stake's entries are removed with it.

### Pits and lost stakes
- A pit measures no change in the ice. That's counted at the next stake height. If the first reading has no height, the
  ice is only counted from the first that has.
- A pit whose reset has a height records a stake that replaces a lost one. The ice's change since the lost stake was
  last read was never measured, and is in no year.

### Areas
- An entry for a year before a stake's first change takes effect with that change.
- An entry for a year outside 1800 to 2999 gets 400. Removing one gets 404.
- Once a stake has begun, its area counts until it's retired, even in a year when it's missed. A year's whole area may
  be 0.
- A change that's left out as retired can still be the stake's first. It adds no year to the glacier's history, and no
  date or stake to a year. It covers no day of the glacier's estimate, and takes away no seasons.
- `mean_mm` weighs a stake's whole balance for the year by its area in `measured`.
- A stake's first change may cover days of the years before it has an area. It adds to the glacier's estimate for those
  years, but doesn't count toward their `missing_days`.

### Rounding
- Running totals are rounded, with halves going up, and each amount is the difference between two of them. So one change
  or glacier-wide year may be up to a millimetre from its exact value.
- A glacier's exact total is that of its stakes' whole-millimetre changes. So each time the shares change, up to a
  millimetre of a stake's own rounding can stay in the glacier's total.
- Part of a layer is rounded up to 10⁻¹⁵ mm of water. So a running total that's within 10⁻¹⁰ mm of a half may go either
  way.

### Names and limits
- A download is named for its glacier, any stake and its report, as in `g-history.csv` and `g-A-changes.csv`.
- An id is 1 to 40 ASCII letters, digits, hyphens or underscores, and its case matters. A name is 1 to 200 bytes.
- Dates are from 1800 on, and a date that hasn't begun anywhere on Earth is refused.
- Heights and depths are at most 100 m, densities are 1 to 1,000 kg/m³, and an area is at most 10¹² m².
- The quotas are 1,000 glaciers, 500 stakes and 500,000 readings on a glacier, 40,000 readings of a stake, and 10,000
  readings or 4 MiB in a batch. Reading has no rate limit.
