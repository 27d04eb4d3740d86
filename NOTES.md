# Notes

## Rules that must always hold
Which year gets a change (rules 1 to 3), and past years staying as they were (rule 7), are about the
histories. They don't bind an estimate, which moves when a change that covers its days is added, corrected
or reweighed.

1. Snow that falls after the end-of-summer visit counts toward the following floating year, and is
   never counted twice.
2. In each system, every measured change is in exactly one balance year, so the years add up to the
   total change between the first reading and the last. Only the glacier-wide history leaves any out:
   those of a stake that's retired.
3. A year never gains a reading that's dated outside its own bounds.
4. Amounts are whole millimetres of water equivalent, and rounding never builds up over the decades.
5. A reading that the archive has accepted is never lost, or replaced by accident. Only DELETE on
   its own path removes it. A correction of its date moves it, within its stake, and never onto another.
6. Only a field team can change the archive.
7. Adding a stake, or making or removing an entry of area, never alters the balance of a year that ended
   before the first floating year to which that applies.
8. The glacier-wide years add up to the same total in both systems, however the areas change, and rule 4
   holds for them too.
9. An estimate neither makes nor loses water. Its years add up to the history's `total_mm`, and where a
   year has both seasons they add up to it.
10. Where no change covers both a year's last day and the next, that year's `cumulative_mm` in the estimate
    is the history's fixed one.
11. No history depends on the `winter_end`.
12. Nothing is ever estimated for a floating year.
13. A `winter_end` is a day that every year has, and differs from the `fixed_year_end`.
14. The histories and estimates follow a reading's corrected date at once, and after a restart.
15. A correction is saved whole or not at all.
16. A layer of buried snow that has all melted has taken away just the water that it brought, unless a reset
    dug it up.
17. At a stake that has never had a layer, every move of the surface counts as ice.
18. A reading is never doubled by sending its first batch again, unless that says `distinct`, or the reading was
    moved before the archive kept first dates.

## Other rules
- A year is named for the calendar year in which its fixed-date form ends. A reading on a year's last
  day, or on the day of its visit, belongs to that year.
- A history never splits a measured change between years. All of it goes to the year that holds its later
  reading, so snow that falls on 25 September and is first measured in April is in the next fixed year.
- A floating year with no visit ends on the fixed year's last day.
- A glacier has one end-of-summer visit a year, for all its stakes. It has to be from five calendar
  months before the month of the fixed year's end to six after, and may be after that end.
- A fixed year can't end on 29 February.
- Dates are from 1800 on, and a date that hasn't begun anywhere on Earth is refused.
- A stake has one reading a day. Sending the same one again changes nothing, and sending a different one
  gets 409. Only PATCH replaces a reading.
- A reading whose date is corrected keeps all that the correction leaves unnamed, including its reset. It may
  pass the stake's other readings, and needs no room in a quota. An end-of-summer visit doesn't move with it.
- A correction to a date that another of the stake's readings has gets 409 `date_taken`, even if the two are alike.
- Correcting a height leaves its reset's height alone.
- Nothing is left at a reading's old date. So sending the same correction again gets 404.
- Only the date that a reading was first sent with is remembered, and not those that it passed through. For one that
  was saved before the archive kept such dates, it's the date that it had then.
- A batch is taken in order. If it has one reading twice on a remembered date, the first has to say `distinct`.
- Histories and estimates are worked out afresh from the current readings, visits, areas and densities, so a
  correction changes past years too. Earlier values aren't kept.
- An entry for a year before a stake's first change takes effect with that change. A change that's left out
  as retired is still the stake's first.
- An entry for a year outside 1800 to 2999 gets 400. Removing one gets 404.
- A missed stake isn't filled in. Once it has begun, its area counts until it's retired.
- In `measured`, a stake's area is the one that weighed its last change in that year, and `mean_mm`
  weighs the stake's whole balance by that area.
- A history runs from the first year that has a change, in either system, to the last. A change that's left
  out as retired adds no year to the glacier's, and no date or stake to a year. A year's whole area may be 0.
- A snow pit alone measures no change in the ice. That's counted at the next stake height. If the first
  reading has no height, the ice is only counted from the first that has.
- A reset with no height leaves the stake where it was. So a stake that's redrilled with no height in its
  reset looks like new ice.
- A pit whose reset has a height records a stake that replaces a lost one. The ice's change since the
  lost stake was last read was never measured, and is in no year.
- A layer's density is what its reset implies, even if that's negative or above the ice's. A layer that has melted
  still gives its density to a rise through its levels, until a later one replaces it.
- A layer that's buried before the stake's first height, or before a lost stake is replaced, is taken to be whole
  until the next height.
- Part of a layer is rounded up to 10⁻¹⁵ mm of water. So a running total that's within 10⁻¹⁰ mm of a half may go
  either way.
- Running totals are rounded, with halves going up, and each amount is the difference between two of
  them. So one change or glacier-wide year may be up to a millimetre from its exact value.
- A glacier's exact total is that of its stakes' whole-millimetre changes. So each time the shares change,
  up to a millimetre of a stake's own rounding can stay in the glacier's total.
- In an estimate, a change weighs what it does in the history on all of its days. So a year's weights needn't
  add up to 1, and nothing marks a year whose weights don't.
- A change that's left out as retired covers no day of the glacier's estimate, and takes away no seasons.
- A stake has no area before the floating year of its first change, even if that change covers earlier days.
  So it doesn't count toward the glacier's `missing_days` in those years, though it adds to their amounts.
- A correction that makes the winter and the year end on the same day gets 400, even if a visit would also
  be out of season, which alone gets 409.
- A glacier can't be removed while it has stakes, a stake while it has readings, or a reading while it
  has a reset.
- Anyone reads, with no rate limit, and any team writes, to any glacier.
- A corrected or removed reading isn't kept, so a mistake can only be undone from a backup.
- Heights and depths are at most 100 m, densities are 1 to 1,000 kg/m³, and an area is at most 10¹² m².
  An id is 1 to 40 ASCII letters, digits, hyphens or underscores, and its case matters. A name is 1 to 200
  bytes.
- The quotas are 1,000 glaciers, 500 stakes and 500,000 readings on a glacier, 40,000 readings of a stake,
  and 10,000 readings or 4 MiB in a batch.
