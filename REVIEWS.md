# Reviews

## 2027-01-07, after "Let a correction change a reading's date"

**No bug found.** All of this was tried on the built server:
- 600 generated glaciers, with pits, resets, entries, visits, six other months for the year's end, and readings
  that were moved and removed. Their histories and estimates matched a separate model, before and after a kill.
- README.md's examples, and about 100 odd requests: bad dates, nulls, duplicate and misspelt keys, odd paths,
  wrong tokens and reused idempotency keys.
- Six callers moving the same 20 readings while batches arrived, through 12 kills and stops. No reading was lost
  or doubled, and no batch was saved in part.
- A data file cut short, and a second server on one folder. Both refuse to start. Data saved by the first
  version was upgraded rightly.
- 500 stakes with 499,725 readings and 113,500 entries. Each report took under half a second, and 120 histories at
  once were all served within 11 s.

### For the owner to decide
Each of these follows README.md or NOTES.md, but could mislead a researcher. The worst is first. Numbers are
heights or amounts in mm, with ice at 900 kg/m³, no snow, equal areas and years that end on 30 September.

1. **A pit between two heights puts all the melt after the pit, and nothing shows it.** Heights of 0 on
   2019-09-30 and 2,000 on 2020-10-07 give an estimate of -1,766 for 2020. Add a pit with no snow on 2020-09-28,
   and it's -400, with `missing_days` 0. In a history, heights of 0 in 2019 and 4,000 in 2021, with a pit on
   2020-09-30, give 0 and -3,600, and 2021's `measured_from` is 2020-09-30, as if that were one year's melt.
   Should the ice's change be dated from the last height, or the year be marked?
2. **Sending a batch again after a date was corrected can count melt twice.** Send 0 on 2019-09-30, 3,000 with a
   reset to 500 on 2020-10-20, and 1,500 on 2021-09-30. Correct the middle date to 2020-09-20, and send the
   same batch again. It gets 200 with `added` 1, and `total_mm` goes from -3,600 to -5,850, as the reset is now
   there twice. Should a date that a reading was moved from be remembered, and refused?
3. **A lost stake's year looks like a measured 0.** A height of 0 on 2019-09-30, and then a pit whose reset has a
   height on 2020-09-30, give 2020 a `balance_mm` of 0, with its whole area `measured` and no `missing_days`.
   The ice was never measured. Should that year be marked?
4. **A glacier's `missing_days` can call a whole year missing when every day is covered.** With the two heights
   in 1 and no pit or visit, the glacier's estimate for 2020 is -1,766 with `missing_days` 366, because the stake has
   no area until 2021. A researcher who filters on that column drops a good year.
5. **Retiring a stake drops the melt of a year in which it was missed.** Two stakes each lose 900 a year from
   2019 to 2022. One is missed in 2021, and retired from 2022. The glacier's 2021 stays at -450 and its total at
   -2,250, not -2,700, even once that stake is read in 2022. `measured` and `missing_days` do show it.

The owner has already settled these, and they behave as NOTES.md says:
- A redrilled stake whose reset has no height looks like new ice. A year that lost 900 showed a gain of 1,350.
- A new stake's long first change overweighs. Where every stake lost 900 a year, one year showed -1,350.
- Any team can overwrite any reading, and only a backup has the old values. The log names the team and the
  reading's old date, but not its new one.
