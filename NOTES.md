# Notes

## Open questions
- **Should a change that spans the end of a year be split?** Nobody measures on the fixed year's last
  day, so most such years end between two readings. The spec puts every change in exactly one year,
  and lets no year gain a reading from outside its bounds. So a change is never split: all of it goes
  to the year that holds its later reading. Snow that falls on 25 September and is first measured in
  April is thus in the next fixed year. If a stake is missed at the end-of-summer visit, its summer
  melt goes to a later year in the same way.
- **When does a floating year end if it has no end-of-summer visit?** On the fixed year's last day,
  until a visit is recorded. The other choice was to merge it with the next year.
- **What is the glacier-wide balance of a year in which some stakes weren't read?** Filling in a
  missed stake would count its change twice, since its next reading measures that change. So it
  adds nothing to that year, and its area still counts. So each year also gives the area that was
  measured, and the mean over just that area.
- **Does a reset with no height leave the stake where it was?** It's taken to, so the next height is
  compared with the last one, and the melt between them counts. A stake that's redrilled with no height
  in its reset then looks like new ice, as it does with no reset at all. The other choice is to refuse
  such a reset, which would also refuse a new summer surface over a stake that couldn't be found.
- **Who may read and write?** The spec doesn't say. Anyone may read, and only field teams, who have
  tokens, may write. Any team may change any glacier. Readers have no rate limit, so one who asks for a
  very large history many times at once makes other readers wait, or get 503.
- **Should a corrected or removed reading be kept?** It isn't, so a mistaken PATCH or DELETE can only be
  undone from a backup. The other choice is to keep every version.

## Rules that must always hold
1. Snow that falls after the end-of-summer visit counts toward the following floating year, and is
   never counted twice.
2. In each system, every measured change is in exactly one balance year, so the years add up to the
   total change between the first reading and the last. Only the glacier-wide history leaves any out:
   those of a stake that's retired.
3. A year never gains a reading that's dated outside its own bounds.
4. Amounts are whole millimetres of water equivalent, and rounding never builds up over the decades.
5. A reading that the archive has accepted is never lost, or replaced by accident. Only DELETE on
   its own path removes it.
6. Only a field team can change the archive.
7. Adding a stake, or making or removing an entry of area, never alters the balance of a year that ended
   before the first floating year to which that applies.
8. The glacier-wide years add up to the same total in both systems, however the areas change.

## Other rules
- A year is named for the calendar year in which its fixed-date form ends. A reading on a year's last
  day, or on the day of its visit, belongs to that year.
- A glacier has one end-of-summer visit a year, for all its stakes. It has to be from five calendar
  months before the month of the fixed year's end to six after, and may be after that end.
- A fixed year can't end on 29 February.
- Dates are from 1800 on, and a date that hasn't begun anywhere on Earth is refused.
- A stake has one reading a day. Sending the same one again changes nothing, and sending a different one
  gets 409. Only PATCH replaces a reading.
- Histories are worked out afresh from the current readings, visits, areas and densities, so a
  correction changes past years too. Earlier values aren't kept.
- A stake stands for no area before the floating year of its first change, or while it has no change.
  An entry for an earlier year takes effect then, and a change that's left out as retired is still its first.
- A year's whole area is the sum of the stakes' areas in that floating year. In both systems, a change
  weighs its stake's share of the whole area in the change's floating year.
- In `measured`, a stake's area is the one that weighed its last change in that year, and `mean_mm`
  weighs the stake's whole balance by that area.
- A history runs from the first year that has a change, in either system, to the last. A change that's left
  out as retired adds no year to the glacier's, and no date or stake to a year. A year's whole area may be 0.
- A snow pit alone measures no change in the ice. That's counted at the next stake height. If the first
  reading has no height, the ice is only counted from the first that has.
- A pit whose reset has a height records a stake that replaces a lost one. The ice's change since the
  lost stake was last read was never measured, and is in no year.
- Running totals are rounded, with halves going up, and each amount is the difference between two of
  them. So one change or glacier-wide year may be up to a millimetre from its exact value.
- A glacier can't be removed while it has stakes, a stake while it has readings, or a reading while it
  has a reset.
- Heights and depths are at most 100 m, densities are 1 to 1,000 kg/m³, and an area is at most 10¹² m².
  An id is 1 to 40 ASCII letters, digits, hyphens or underscores, and its case matters. A name is 1 to 200
  bytes.
- The quotas are 1,000 glaciers, 500 stakes and 500,000 readings on a glacier, 40,000 readings of a stake,
  and 10,000 readings or 4 MiB in a batch.
