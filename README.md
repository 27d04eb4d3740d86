# Balance Year Archive

This is an HTTP service for people who study glaciers. Field teams send it their readings, and it works out how much
water each glacier gained or lost in each year, which is that year's *mass balance*.

A *reading* says how far a stake stood out of the glacier on some day, and how deep and dense the snow there was. One
that only measures the snow is a *pit*. The difference between a stake's reading and its next is a *change*, in whole
millimetres of water. A *history* adds the changes up by year, for one stake or for a whole glacier.

Researchers have to report two kinds of year, so every history has both.

- The **fixed year** ends on the same date every year, which is 30 September unless you choose another.
- The **floating year** ends on the day of the team's end-of-summer visit, which moves from year to year. If there was
  no visit, it ends with the fixed year.

Both are named for the calendar year in which the fixed one ends, and both include their last day. All of a change
goes to the year that holds its later reading. So snow that's measured after the visit, but by 30 September, is in
this fixed year and in the next floating year, and each kind counts it once.

## From readings to a spreadsheet

Build the server and start it, with a secret token for your team. Anyone may read the archive, but writing takes a
token.

    stet build
    TEAM_TOKENS=alpine:[REDACTED] tmp/main

In a second terminal, add a glacier and a stake, with the area that the stake stands for. Then record the visit that
ended the summer of 2020.

    G=http://127.0.0.1:8080/glaciers
    TEAM='Authorization: Bearer [REDACTED]'
    curl -H "$TEAM" $G --json '{"id": "aletsch", "name": "Grosser Aletschgletscher"}'
    curl -H "$TEAM" $G/aletsch/stakes --json '{"id": "P3", "area_m2": 1000000}'
    curl -H "$TEAM" -X PUT $G/aletsch/end-of-summer/2020 --json '{"date": "2020-09-15"}'

Send the team's readings as one batch. Two metres of ice had melted by the visit, and then 200 mm of snow fell.

    curl -H "$TEAM" $G/aletsch/readings --json '{"readings": [
      {"stake": "P3", "date": "2019-09-30", "stake_height_mm": 500, "snow_depth_mm": 0},
      {"stake": "P3", "date": "2020-09-15", "stake_height_mm": 2500, "snow_depth_mm": 0},
      {"stake": "P3", "date": "2020-09-28", "stake_height_mm": 2300, "snow_depth_mm": 200,
       "snow_density_kg_m3": 400}]}'

The reply is `{"added":3,"unchanged":0}`. Now download the glacier's spreadsheet, and look at four of its columns.

    curl --compressed -o tmp/aletsch.csv $G/aletsch/history.csv
    cut -d, -f1,7,13,15 tmp/aletsch.csv

That prints:

    year,fixed_balance_mm,floating_balance_mm,carried_forward_mm
    "2020","-1720","-1800","80"
    "2021","","80","0"

The ice held 1,800 mm of water, and the snow 80 mm. The fixed year 2020 has both. The floating year ended at the
visit, so the snow is carried forward to 2021. A blank cell means that nothing was measured.

## What is proved, and what is only tested

`stet prove` checks the statements below for every possible input, and `stet test --scripts` runs the tests. Some of
the statements use three more words. A *reset* records that the team redrilled a stake, or began to measure snow from
a new surface. An *entry* gives a stake another area from some year on, or retires it. An *estimate* shares each
change over its days, in place of giving it all to one year.

### Proved

- **Every date is in exactly one year of each kind.** A date after a visit is in a later floating year than that
  visit's.
- **Every saved stake and glacier has a history and an estimate,** which are worked out from all of its saved readings
  and no others, with the saved visits, areas and densities.
- **A stake's change is counted once.** It's just what its later reading adds to those before it, and it's in just the
  year of each kind that holds that reading. Each year's dates and running total are right, and both kinds of year add
  up to the same total.
- **That total is the water gained between the first reading and the last,** to the nearest millimetre, with any mix
  of pits, heights and resets. It leaves out what a reset only measures anew, and any melt that no two heights
  measured, as when a stake is lost.
- **Buried snow that has all melted has taken away just the water that it brought,** to within a millimetre, unless a
  reset in between deepened the snow, or changed its water and not its depth. Where no snow was ever buried, every
  move of the surface counts as ice.
- **A glacier's running totals are its stakes' changes, weighted by area,** to the nearest millimetre, less those of
  retired stakes. Both kinds of year add up to the same total, and their running totals agree wherever they've counted
  the same changes. A year's dates, areas and `measured` part, and a stake's `ice_measured`, are as the reference
  describes.
- **Adding a stake, or making or removing an entry, alters no earlier year of a history.** That covers the balance and
  running total of each year that ended before the floating year from which it counts.
- **An estimate neither makes nor loses water.** Its dates and amounts are as the reference describes, its years add
  up to the history's total, and a year's seasons add up to that year. Its running total is the history's at any fixed
  year's end that no change spans.
- **A saved reading is only replaced, moved or removed by a request that names it,** and only DELETE on its own path
  removes it. If one with a reset leaves its date, its stake still has as many readings.
- **Saving a correction loses and alters no other reading.** It leaves the reading under one date of its own stake,
  remembers the date that it was first sent with, and is refused just when another reading has the new date.
- **Saving a batch stores each reading as it was sent, and nothing else.** Apart from the quotas, it's refused just
  when its glacier or a stake is unknown, a date hasn't come, a reading differs from another for that stake and day,
  or one would be added on a moved reading's first date without saying `distinct`.
- **Every route that writes needs a credential.**

The proofs cover those calculations and saving steps. They don't show that a route takes those steps and replies with
the result, and only a reading's removal is tied to a method and a path. They don't cover a request that crashes or
runs out of time or memory, and they trust the store's tables. New code in src/state.stet could also get past the rule
on saved readings, by recording an amendment that nobody asked for.

### Checked on every write, and not proved

The quotas hold. No first date, reading or stake is left without its reading, stake or glacier. A `winter_end` is a
day that every year has, and isn't the fixed year's end.

### Only tested

- Requests are read rightly, a 200 means "saved", and the right report is sent as JSON or CSV, with or without gzip.
- Corrections, glaciers, stakes, entries and visits are saved as they were sent, and a correction keeps what it
  doesn't name.
- A refused batch saves nothing, a correction is saved whole or not at all, and accepted ones survive crashes and
  races.
- Sending a batch again doubles no reading, whatever is done in between.
- The totals are the water that a simulated site really gained. They also match exact fractions, which matters because
  the proofs round part of a buried layer as the code does.
- A past year's balance stays listed when the stakes change, and doesn't go between 0 and null.
- An estimate's `missing_days` is right, no report has empty years at its ends, and the `winter_end` alters no
  history.
- The server knows which dates have come, and which tokens are a team's.
- An archive that's filled to its quotas gives the same reports as a separate model, in `test/largest.py`.

## Reference

[NOTES.md](NOTES.md) has the finer rules and the quotas. The examples here go on from the one above, in order.

The server listens on 127.0.0.1:8080, unless you set `HOST` or `PORT`, and saves in `data/`, unless you set `DATA`.
`TEAM_TOKENS` is a comma-separated list of `name:token` pairs. **Any team can write to any glacier, and a corrected or
removed reading isn't kept,** so a mistake can only be undone from a backup.

### Routes

| Path, under `/glaciers` | Methods | What it is |
|-|-|-|
| | GET, POST | Glaciers: `id`, `name`, `fixed_year_end`, by default `{"month": 9, "day": 30}`, and `winter_end`, which is another such day or, by default, null |
| `/G` | GET, PATCH, DELETE | One glacier, with its visits |
| `/G/end-of-summer/YEAR` | PUT, DELETE | The `date` of the visit that ends a floating year. If it took several days, give the last |
| `/G/stakes` | GET, POST | Stakes: `id`, the `area_m2` that it stands for, and `ice_density_kg_m3`, by default 900. Replies list its entries as `areas` |
| `/G/stakes/S` | PATCH, DELETE | One stake |
| `/G/stakes/S/areas/YEAR` | PUT, DELETE | An entry: the stake's `area_m2` from that floating year on. 0 retires it |
| `/G/readings` | POST | A batch of `readings`, in any order. All are saved or none |
| `/G/stakes/S/readings` | GET | A stake's readings |
| `/G/stakes/S/readings/DATE` | PATCH, DELETE | One reading. PATCH takes any of its fields but `stake` |
| `/G/stakes/S/history`, `history.csv` | GET | A stake's years. The JSON also has each change |
| `/G/stakes/S/changes.csv` | GET | Each change, with its year in both systems |
| `/G/history`, `history.csv` | GET | The glacier-wide years: the stakes' mean, weighted by area |
| `/G/estimate`, `estimate.csv` | GET | The glacier's estimated fixed years, with their seasons |
| `/G/stakes/S/estimate`, `estimate.csv` | GET | The same for one stake |

Long replies are gzipped for clients that accept it. A refusal has an `error` code, a `message` and, if one is at
fault, a `field`. `/healthz` answers while the server is up, and needs no token.

### Readings

A reading has its `stake`, its `date` and these fields:

- `stake_height_mm` is from the top of the snow or bare ice up to the stake's top. It's negative if the stake is
  buried. Leave it out for a pit.
- `snow_depth_mm` is down to the ice, or to the summer surface that the site is measured from. `snow_density_kg_m3` is
  needed unless the depth is 0.
- `reset` holds those three again, as measured after redrilling the stake or **on starting to measure from a new
  summer surface**, as in `"reset": {"stake_height_mm": 100, "snow_depth_mm": 0}`. The next change starts from it.
  **Give it a height whenever the stake was redrilled or replaced.** Without one the stake is taken to be where it
  was, so redrilling looks like new ice.

A stake has one reading a day. Sending the same one again changes nothing, and a different one gets 409.

### Histories

A year has a `fixed` and a `floating` part. Each has its `first_day` and `last_day`, the dates of the readings that it
was `measured_from` and `measured_to`, its `balance_mm`, which is null if nothing was measured, and its running total,
`cumulative_mm`. `carried_forward_mm` is what the fixed years have counted so far and the floating years haven't.

In a stake's history each part also has `ice_measured`, which is null if it has no change. It's false if the
`measured_to` reading has no height, if the `measured_from` reading has none in itself or its reset, or if one of the
changes ends at a pit whose reset has a height. The balance then lacks some of the ice's change, or has some of an
earlier year's, and the readings can't say how much. Otherwise it's true.

A glacier's year also has the whole `area_m2`, which is the sum of the stakes' areas in that floating year. The
history's own `area_m2` is its last year's, or 0. In both kinds of year, a change weighs its stake's share of the
whole area in the change's floating year. `measured` lists the stakes that have a change in the year, with their
balances, their area and their `mean_mm`. Each counts for the area that weighed its last change in that year.
`ice_area_m2` is the part of that area whose stakes have `ice_measured` true.

**If a stake was missed, `balance_mm` leaves its part of the glacier out.** It brings all of its change to the year in
which it's next read, so that year's `balance_mm` and `mean_mm` cover more than a year, and its `measured_from` shows
it.

**`ice_area_m2` follows the stake's own history, even if the stake is retired for part of that fixed year.** That
history has the changes that the glacier leaves out too. So a stake's area may be included though its last counted
change ends at a pit, or left out though that ends at a height.

### Buried snow

A reset that lessens the snow's depth buries a *layer*. It's as thick as the difference in depth, and holds the
difference in water, spread evenly, even if that makes its density negative or above the ice's. The reset itself gains
and loses nothing.

- The layer lies on the surface that the snow was measured from, where that was last known, and replaces any parts of
  earlier layers above that level.
- When that surface is later measured lower or higher, the part of the move that's at a layer's level counts at that
  layer's density, even if the layer had melted. The rest counts as ice.
- Layers outlast pits, redrilling and lost stakes. One that's buried before the stake's first height, or before a lost
  stake is replaced, is taken to be whole until the next height.

So a metre of snow at 500 kg/m³ brings 500 mm, and takes away 500 mm if it melts after a new summer surface.

**A layer's settling isn't measured.** It keeps the thickness and density that it was buried with, so if it settles,
the surface's fall counts as melt.

**A layer that's dug up loses its own density.** A reset that deepens the snow gains and loses nothing, and that snow
then melts at the reset's density. So a layer of 1,000 mm at 500 kg/m³ that's measured again at 600 takes away 600 mm.

### When the stakes change

A stake stands for no area before the floating year of its first change. From then on it stands for its `area_m2`,
unless an entry says otherwise. An entry holds from its floating year until the stake's next one.

    # Add a stake. Its first change is in 2021, so it counts from then.
    curl -H "$TEAM" $G/aletsch/stakes --json '{"id": "P7", "area_m2": 400000}'
    curl -H "$TEAM" $G/aletsch/readings --json '{"readings": [
      {"stake": "P7", "date": "2020-09-28", "stake_height_mm": 0, "snow_depth_mm": 0},
      {"stake": "P7", "date": "2021-09-20", "stake_height_mm": 1000, "snow_depth_mm": 0}]}'

    # Share out the areas anew: from 2021, P3 stands for what's left.
    curl -H "$TEAM" -X PUT $G/aletsch/stakes/P3/areas/2021 --json '{"area_m2": 600000}'

    # Retire P3 from 2023, and give its area to P7.
    curl -H "$TEAM" -X PUT $G/aletsch/stakes/P3/areas/2023 --json '{"area_m2": 0}'
    curl -H "$TEAM" -X PUT $G/aletsch/stakes/P7/areas/2023 --json '{"area_m2": 1000000}'

The floating year 2020 is still -1,800 mm. The fixed year 2020 goes from -1,720 to -1,752 mm, because it ended after
the floating year 2021 began, and its late snow weighs by that year's areas. While a stake is retired, its changes
stay in its own history, and are left out of the glacier's. Use PATCH on `area_m2` only to mend a mistake, since that
reweighs every year before the stake's first entry.

### Estimating the fixed year

An estimate shares a change evenly over the days after its earlier reading, up to and including its later one. Say
that a stake loses 2,800 mm between 30 April and 7 October 2020. Its history puts all of that in the fixed year 2021,
but its estimate gives 153 of those 160 days, or 2,677 mm, to 2020. With a `winter_end`, it has seasons too.

    curl -H "$TEAM" -X PATCH $G/aletsch --json '{"winter_end": {"month": 4, "day": 30}}'
    curl --compressed $G/aletsch/estimate.csv

Its years run from the first with a day that a change covers to the last.

- A change of C mm over N days has given C × k / N after k of them, to the nearest millimetre. For the glacier, that
  weighs what the whole change weighs in the history, and one that's left out there as retired is left out here. So if
  a change spans the addition of a stake or a new sharing of areas, the weights of its earlier days needn't add up to
  1, and nothing shows that.
- `cumulative_mm` is all that has been given by the `last_day`. Each amount is the difference between two such running
  totals, or null if no change covers any of its days.
- `winter_mm` runs from the `first_day` through the `winter_last_day`, `summer_mm` is the rest, and `estimate_mm` is
  the whole year. Both seasons are null if there's no `winter_end`, or if a change has one reading more than 45 days
  before the `winter_last_day` and the other more than 45 days after it.
- `missing_days` counts the year's days that no change covers. For the glacier, it's the most for any stake with an
  area in that floating year, or all the year's days if no stake has one.

**Sharing evenly by days ignores the weather, so an estimate is only as good as the readings are near the dates.** It
also moves whenever a change that covers its days is added, corrected or reweighed, even in a year that's long past.
Nothing is estimated for a floating year.

**An estimate puts the ice's change after the last pit,** since a pit doesn't measure it. Nothing in the estimate
shows that, so check the histories' `ice_measured` and `ice_area_m2`.

### Correcting a reading

PATCH changes the fields that it names, and keeps the rest, including any reset. The `date` is one of them.

    # A reading of 20 September is typed in as October's, which puts its 900 mm of melt in 2023.
    curl -H "$TEAM" $G/aletsch/readings --json '{"readings": [
      {"stake": "P7", "date": "2022-10-20", "stake_height_mm": 2000, "snow_depth_mm": 0}]}'
    curl -H "$TEAM" -X PATCH $G/aletsch/stakes/P7/readings/2022-10-20 --json '{"date": "2022-09-20"}'

The reading is now at `readings/2022-09-20`, and its melt is in 2022. If the stake already has a reading for the new
date, the correction gets 409 `date_taken` and changes nothing. An end-of-summer visit stays where it is, so if its
date was mistyped too, PUT it again. A reading can't be given to another stake.

While a moved reading exists, the archive remembers the date that it was first sent with. A batch that would add a
reading of that stake on that date gets 409 `reading_moved`, with that reading as its `field`, and saves nothing. So
sending the October batch again can't count its melt twice. If the team really read the stake that day too, add
`"distinct": true` to that reading. That isn't saved, and has no other effect. A correction may move a reading to any
free date, even a remembered one.

**Correcting a height leaves its reset's height alone.** If the same typo is in both, correct both, as in
`{"stake_height_mm": 1000, "reset": {"stake_height_mm": 1000}}`. Otherwise the difference looks like redrilling, and
the total is wrong from then on.
