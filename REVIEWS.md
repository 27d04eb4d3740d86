# Reviews

## 2027-01-07, a second look, where the review below didn't go

**One bug found.** Numbers are in mm, with one stake, ice at 900 kg/m³ and years that end on 30 September.

### Bug: snow that melts after a new summer surface takes away more water than it brought
Send these readings, which record a new summer surface as README.md says to:

    {"readings": [
      {"stake": "A", "date": "2019-09-30", "stake_height_mm": 2000, "snow_depth_mm": 0},
      {"stake": "A", "date": "2020-09-30", "stake_height_mm": 1000, "snow_depth_mm": 1000,
       "snow_density_kg_m3": 500, "reset": {"stake_height_mm": 1000, "snow_depth_mm": 0}},
      {"stake": "A", "date": "2021-09-30", "stake_height_mm": 2000, "snow_depth_mm": 0}]}

- **The right answer** is 500 for 2020, -500 for 2021, and a `total_mm` of 0. A metre of snow lasted one summer and
  melted in the next. The stake never moved, and its first and last readings are the same bare ice at the same
  height. SPEC.md and rule 2 of NOTES.md say that the years add up to the change between those two readings.
  README.md says, as proved, that "a new summer surface doesn't alter that sum if a `reset` records it".
- **The program gives** 500, **-900** and a `total_mm` of **-400**, with no warning. That's in both systems, and in
  the stake's and the glacier's histories and estimates. It's the same if the reset has no height. With no reset,
  the same readings give the right answer.
- If the last height is 3,000, so that a metre of ice melted too, the total is -1,300 and should be -900.
- It builds up. Ten such pairs of years, which end on the ice that they began on, give -4,000 and should give 0.

A stake near the snow line meets this whenever a bad year follows a good one. A comment in src/water.stet says that
the buried snow "counts as ice from here on", but neither README.md nor NOTES.md has such a rule.

### For the owner to decide
These follow README.md and NOTES.md, but could mislead a researcher.

1. **Correcting a height leaves the same typo in its reset, which then looks like redrilling.** Send 2,000 on
   2019-09-30, and then 1,500 with 1,000 of snow at 500 kg/m³ and a reset to 1,500 with no snow on 2020-09-30, and
   then 0 with 1,000 of such snow on 2021-09-30. Both 1,500s are typos for 1,000, but the total of 1,000 is
   right. Correct the middle height with `{"stake_height_mm": 1000}`, and the total is 1,450. Should a correction
   that changes just one of two equal heights be refused?
2. **A site with only pits never shows the loss of an earlier year's snow.** Pits with no snow in 2019, with 1,000
   at 500 kg/m³ and a new surface in 2020, and with no snow in 2021 give 500 and 0, however much melted in 2021.
   That 0 is shown as measured, and a depth can't be negative. Should such a year be marked?

### What else was tried, on the built server, and was right
- Storage: writes that begin to fail and then recover, a flipped bit in 40 places, a data folder reached through a
  link or replaced while in use, and copies taken during writes. Nothing that got a 200 was lost or altered unnoticed.
- Load: 64 callers at once on a stake with 40,000 readings and a glacier with 500,000, while a team made corrections.
  Five other large shapes of glacier, one with 249,831 entries, took at most 0.6 s a report. With `STET_MEMORY` at
  128M, the full glacier's reports get 507, and at 256M they're served.
- Histories read while the year's end was being changed, 1,020 glaciers added by eight callers, and ids used again.
- The first and last allowed dates, with the year ending on the first and the last day of every month.
- Ten forms of `Accept-Encoding`, HEAD, ranges, odd ids and names, and over 30 nested or malformed corrections.

## 2027-01-07, after "Let a correction change a reading's date"

**No bug found.** All of this was tried on the built server:
- 600 generated glaciers, with pits, resets, entries, visits, six other months for the year's end, and readings
  that were moved and removed. Their histories and estimates matched a separate model, before and after a kill.
- README.md's examples, and about 100 odd requests: bad dates, nulls, duplicate and misspelt keys, odd paths,
  wrong tokens and reused idempotency keys.
- Six callers moving the same 20 readings while batches arrived, through 12 kills and stops. No reading was lost
  or doubled, and no batch was saved in part.
- A data file cut short, and a second server on one folder. Both refuse to start. Data saved by the first
  version was upgraded rightly.
- 500 stakes with 499,725 readings and 113,500 entries. Each report took under half a second, and 120 histories at
  once were all served within 11 s.

### For the owner to decide
Each of these follows README.md or NOTES.md, but could mislead a researcher. The worst is first. Numbers are
heights or amounts in mm, with ice at 900 kg/m³, no snow, equal areas and years that end on 30 September.

1. **A pit between two heights puts all the melt after the pit, and nothing shows it.** Heights of 0 on
   2019-09-30 and 2,000 on 2020-10-07 give an estimate of -1,766 for 2020. Add a pit with no snow on 2020-09-28,
   and it's -400, with `missing_days` 0. In a history, heights of 0 in 2019 and 4,000 in 2021, with a pit on
   2020-09-30, give 0 and -3,600, and 2021's `measured_from` is 2020-09-30, as if that were one year's melt.
   Should the ice's change be dated from the last height, or the year be marked?
2. **Sending a batch again after a date was corrected can count melt twice.** Send 0 on 2019-09-30, 3,000 with a
   reset to 500 on 2020-10-20, and 1,500 on 2021-09-30. Correct the middle date to 2020-09-20, and send the
   same batch again. It gets 200 with `added` 1, and `total_mm` goes from -3,600 to -5,850, as the reset is now
   there twice. Should a date that a reading was moved from be remembered, and refused?
3. **A lost stake's year looks like a measured 0.** A height of 0 on 2019-09-30, and then a pit whose reset has a
   height on 2020-09-30, give 2020 a `balance_mm` of 0, with its whole area `measured` and no `missing_days`.
   The ice was never measured. Should that year be marked?
4. **A glacier's `missing_days` can call a whole year missing when every day is covered.** With the two heights
   in 1 and no pit or visit, the glacier's estimate for 2020 is -1,766 with `missing_days` 366, because the stake has
   no area until 2021. A researcher who filters on that column drops a good year.
5. **Retiring a stake drops the melt of a year in which it was missed.** Two stakes each lose 900 a year from
   2019 to 2022. One is missed in 2021, and retired from 2022. The glacier's 2021 stays at -450 and its total at
   -2,250, not -2,700, even once that stake is read in 2022. `measured` and `missing_days` do show it.

The owner has already settled these, and they behave as NOTES.md says:
- A redrilled stake whose reset has no height looks like new ice. A year that lost 900 showed a gain of 1,350.
- A new stake's long first change overweighs. Where every stake lost 900 a year, one year showed -1,350.
- Any team can overwrite any reading, and only a backup has the old values. The log names the team and the
  reading's old date, but not its new one.
