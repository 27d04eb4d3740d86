# Balance Year Archive

An HTTP service that keeps a glacier's stake and snow-pit readings, and reports each year's mass
balance two ways: between fixed dates, and between end-of-summer visits. It also estimates each fixed-date
year, with its winter and summer. Amounts are whole millimetres of water equivalent. [NOTES.md](NOTES.md)
has the finer rules.

## Running it

    stet build
    TEAM_TOKENS=alpine:[REDACTED] tmp/main

It listens on 127.0.0.1:8080 (`HOST`, `PORT`) and saves in `data/` (`DATA`). Anyone may read. Writing
takes a token from `TEAM_TOKENS`, which is a comma-separated list of `name:token` pairs.

    G=http://127.0.0.1:8080/glaciers
    TEAM='Authorization: Bearer [REDACTED]'
    curl -H "$TEAM" $G --json '{"id": "aletsch", "name": "Grosser Aletschgletscher"}'
    curl -H "$TEAM" $G/aletsch/stakes --json '{"id": "P3", "area_m2": 1000000}'
    curl -H "$TEAM" -X PUT $G/aletsch/end-of-summer/2020 --json '{"date": "2020-09-15"}'
    curl -H "$TEAM" $G/aletsch/readings --json '{"readings": [
      {"stake": "P3", "date": "2019-09-30", "stake_height_mm": 500, "snow_depth_mm": 0},
      {"stake": "P3", "date": "2020-09-15", "stake_height_mm": 2500, "snow_depth_mm": 0},
      {"stake": "P3", "date": "2020-09-28", "stake_height_mm": 2300, "snow_depth_mm": 200,
       "snow_density_kg_m3": 400}]}'
    curl --compressed $G/aletsch/stakes/P3/history
    curl --compressed $G/aletsch/history.csv

The stake lost 1,800 mm by the visit, and then gained 80 mm of snow. So the fixed year 2020 is
-1,720 mm, the floating year 2020 is -1,800 mm, and the floating year 2021 begins with the 80 mm.

## Buried snow

A reset that lessens the snow's depth buries a layer. It's as thick as the difference in depth, and holds the
difference in water, spread evenly. The reset itself gains and loses nothing.

- The layer lies on the surface that the snow was measured from, where that was last known, and replaces any parts
  of earlier layers above that level.
- When that surface is later measured lower or higher, the part of the move that's at a layer's level counts at that
  layer's density. The rest counts as ice.
- Layers outlast pits, redrilling and lost stakes.

So a metre of snow at 500 kg/m³ brings 500 mm, and takes away 500 mm if it melts after a new summer surface.
**A layer's settling isn't measured.** It keeps the thickness and density that it was buried with, so if it settles,
the surface's fall counts as melt.

**A layer that's dug up loses its own density.** A reset that deepens the snow gains and loses nothing, and that snow
then melts at the reset's density. So a layer of 1,000 mm at 500 kg/m³ that's measured again at 600 takes away 600 mm.

## When the stakes change

A stake stands for no area before the floating year of its first change. From then on it stands for its
`area_m2`, unless an entry says otherwise. An entry holds from its floating year until the stake's next one.

    # Add a stake. Its first change is in 2021, so it counts from then.
    curl -H "$TEAM" $G/aletsch/stakes --json '{"id": "P7", "area_m2": 400000}'
    curl -H "$TEAM" $G/aletsch/readings --json '{"readings": [
      {"stake": "P7", "date": "2020-09-28", "stake_height_mm": 0, "snow_depth_mm": 0},
      {"stake": "P7", "date": "2021-09-20", "stake_height_mm": 1000, "snow_depth_mm": 0}]}'

    # Share out the areas anew: from 2021, P3 stands for what's left.
    curl -H "$TEAM" -X PUT $G/aletsch/stakes/P3/areas/2021 --json '{"area_m2": 600000}'

    # Retire P3 from 2023, and give its area to P7.
    curl -H "$TEAM" -X PUT $G/aletsch/stakes/P3/areas/2023 --json '{"area_m2": 0}'
    curl -H "$TEAM" -X PUT $G/aletsch/stakes/P7/areas/2023 --json '{"area_m2": 1000000}'

The floating year 2020 is still -1,800 mm. The fixed year 2020 goes from -1,720 to -1,752 mm, because it
ended after the floating year 2021 began, and its late snow weighs by that year's areas. While a stake is
retired, its changes stay in its own history, and are left out of the glacier's. Use PATCH on `area_m2` only
to mend a mistake, since that reweighs every year before the stake's first entry.

## Estimating the fixed-date year

A history gives all of a change to the year of its later reading. An estimate shares it evenly over the days
after its earlier reading, up to and including its later one. With a `winter_end`, it has seasons too.

    curl -H "$TEAM" $G --json '{"id": "rhone", "name": "Rhonegletscher", "winter_end": {"month": 4, "day": 30}}'
    curl -H "$TEAM" $G/rhone/stakes --json '{"id": "R1", "area_m2": 1000000}'
    curl -H "$TEAM" -X PUT $G/rhone/end-of-summer/2020 --json '{"date": "2020-10-07"}'
    curl -H "$TEAM" $G/rhone/readings --json '{"readings": [
      {"stake": "R1", "date": "2019-09-30", "stake_height_mm": 0, "snow_depth_mm": 0},
      {"stake": "R1", "date": "2020-04-30", "stake_height_mm": -2500, "snow_depth_mm": 2500,
       "snow_density_kg_m3": 400},
      {"stake": "R1", "date": "2020-10-07", "stake_height_mm": 2000, "snow_depth_mm": 0}]}'
    curl --compressed $G/rhone/estimate.csv

The history's fixed years are 1,000 and -2,800 mm, since the summer's melt was read on 7 October. The
estimate gives 153 of that change's 160 days to 2020:

| year | first_day | winter_last_day | last_day | winter_mm | summer_mm | estimate_mm | cumulative_mm | missing_days |
|-|-|-|-|-|-|-|-|-|
| 2020 | 2019-10-01 | 2020-04-30 | 2020-09-30 | 1000 | -2677 | -1677 | -1677 | 0 |
| 2021 | 2020-10-01 | 2021-04-30 | 2021-09-30 | -123 | | -123 | -1800 | 358 |

**Sharing evenly by days ignores the weather, so an estimate is only as good as the readings are near the
dates.** It also moves whenever a change that covers its days is added, corrected or reweighed, even in a year
that's long past. Nothing is estimated for a floating year.

**An estimate puts the ice's change after the last pit,** since a pit doesn't measure it. Nothing in the estimate shows
that, so check the histories' `ice_measured` and `ice_area_m2`.

## Correcting a reading

PATCH changes the fields that it names, and keeps the rest, including any reset. The `date` is one of them.

    # A reading of 20 September is typed in as October's, which puts its 900 mm of melt in 2022.
    curl -H "$TEAM" $G/rhone/readings --json '{"readings": [
      {"stake": "R1", "date": "2021-10-20", "stake_height_mm": 3000, "snow_depth_mm": 0}]}'
    curl -H "$TEAM" -X PATCH $G/rhone/stakes/R1/readings/2021-10-20 --json '{"date": "2021-09-20"}'

The reading is now at `readings/2021-09-20`, and its melt is in 2021. If the stake already has a reading for
the new date, the correction gets 409 `date_taken` and changes nothing. An end-of-summer visit stays where it is, so if
its date was mistyped too, PUT it again. A reading can't be given to another stake.

While a moved reading exists, the archive remembers the date that it was first sent with. A batch that would add a
reading of that stake on that date gets 409 `reading_moved`, with that reading as its `field`, and saves nothing. So
sending the October batch again can't count its melt twice. If the team really read the stake that day too, add
`"distinct": true` to that reading. That isn't saved, and has no other effect. A correction may move a reading to
any free date, even a remembered one.

**Correcting a height leaves its reset's height alone.** If the same typo is in both, correct both, as in
`{"stake_height_mm": 1000, "reset": {"stake_height_mm": 1000}}`. Otherwise the difference looks like redrilling,
and the total is wrong from then on.

## Routes

| Path, under `/glaciers` | Methods | What it is |
|-|-|-|
| | GET, POST | Glaciers: `id`, `name`, `fixed_year_end`, by default `{"month": 9, "day": 30}`, and `winter_end`, which is another such day or, by default, null |
| `/G` | GET, PATCH, DELETE | One glacier, with its visits |
| `/G/end-of-summer/YEAR` | PUT, DELETE | The `date` of the visit that ends a floating year. If it took several days, give the last |
| `/G/stakes` | GET, POST | Stakes: `id`, the `area_m2` that it stands for, and `ice_density_kg_m3`, by default 900. Replies list its entries as `areas` |
| `/G/stakes/S` | PATCH, DELETE | One stake |
| `/G/stakes/S/areas/YEAR` | PUT, DELETE | An entry: the stake's `area_m2` from that floating year on. 0 retires it |
| `/G/readings` | POST | A batch of `readings`, in any order. All are saved or none |
| `/G/stakes/S/readings` | GET | A stake's readings |
| `/G/stakes/S/readings/DATE` | PATCH, DELETE | One reading. PATCH takes any of its fields but `stake` |
| `/G/stakes/S/history`, `history.csv` | GET | A stake's years. The JSON also has each change |
| `/G/stakes/S/changes.csv` | GET | Each change, with its year in both systems |
| `/G/history`, `history.csv` | GET | The glacier-wide years: the stakes' mean, weighted by area |
| `/G/estimate`, `estimate.csv` | GET | The glacier's estimated fixed years, with their seasons |
| `/G/stakes/S/estimate`, `estimate.csv` | GET | The same for one stake |

Long replies are gzipped for clients that accept it. A refusal has an `error` code, a `message` and,
if one is at fault, a `field`. `/healthz` answers while the server is up.

**A reading** has its `stake`, its `date` and these:
- `stake_height_mm` is from the surface, snow or ice, up to the stake's top. It's negative if the stake
  is buried. Leave it out for a snow pit alone.
- `snow_depth_mm` is down to the ice, or to the summer surface that the site is measured from.
  `snow_density_kg_m3` is needed unless the depth is 0.
- `reset` holds those three again, as measured after redrilling the stake or **on starting to measure
  from a new summer surface**, as in `"reset": {"stake_height_mm": 100, "snow_depth_mm": 0}`. The next
  change starts from it. Give it a height whenever the stake was redrilled or replaced. Without one, as
  in `"reset": {"snow_depth_mm": 0}`, the stake is taken to be where it was.
- `distinct`, in a batch, says that it isn't a reading which was moved from that date.

**A year** has a `fixed` and a `floating` part. Each has its `first_day` and `last_day`, the dates of
the readings that it was `measured_from` and `measured_to`, its `balance_mm`, which is null if nothing
was measured, and a `cumulative_mm`. `carried_forward_mm` reconciles the two: it's what the fixed years
have counted so far and the floating years haven't.

In a stake's history each part also has `ice_measured`, which is null if it has no change. It's false if the
`measured_to` reading has no height, if the `measured_from` reading has none in itself or its reset, or if one of the
changes ends at a pit whose reset has a height. The balance then lacks some of the ice's change, or has some of an
earlier year's, and the readings can't say how much. Otherwise it's true.

**A glacier-wide year** also has the whole `area_m2`, which is the sum of the stakes' areas in that floating
year. The history's own `area_m2` is its last year's, or 0. In both systems, a change weighs its stake's
share of the whole area in the change's floating year. A year also says which stakes were `measured`, their
area, their `mean_mm`, and the `ice_area_m2`, which is the part of that area whose stakes have `ice_measured` true.
If a stake was missed, `balance_mm` leaves its part of the glacier out. It brings all of its change to the year in
which it's next read, so that year's `balance_mm` and `mean_mm` cover more than a year, and its `measured_from`
shows it.

**`ice_area_m2` follows the stake's own history, even if the stake is retired for part of that fixed year.** That
history has the changes that the glacier leaves out too. So a stake's area may be included though its last counted
change ends at a pit, or left out though that ends at a height.

**An estimate** has a `total_mm`, and `years` from the first with a day that a change covers to the last.
- A change of C mm over N days has given C × k / N after k of them, to the nearest millimetre. For the glacier,
  that weighs what the whole change weighs in the history, and one that's left out there as retired is left out
  here. So if a change spans the addition of a stake or a new sharing of areas, the weights of its earlier days
  needn't add up to 1.
- `cumulative_mm` is all that has been given by the `last_day`. Each amount is the difference between two such
  running totals, or null if no change covers any of its days.
- `winter_mm` runs from the `first_day` through the `winter_last_day`, `summer_mm` is the rest, and
  `estimate_mm` is the whole year. Both seasons are null if there's no `winter_end`, or if a change has one
  reading more than 45 days before the `winter_last_day` and the other more than 45 days after it.
- `missing_days` counts the year's days that no change covers. For the glacier, it's the most for any stake
  with an area in that floating year, or all the year's days if no stake has one.

## What's proved

**Years**
- Every date is in exactly one year of each system. A date after an end-of-summer visit is in a later
  floating year than the one that the visit ended.

**A stake's history**
- There's one for every saved stake. It's worked out from all of that stake's saved readings and no
  others, in order of date, with its saved density and its glacier's saved visits.
- Each change is just what its later reading adds to those before it. So snow that's first measured
  after a visit is in no change up to that visit.
- With any mix of pits, heights and resets, the changes add up to the water gained between the first reading and
  the last, to the nearest millimetre. That's the change in the snow, and the ice and layers between the surface's
  first level and its last. A reset that buries a layer, or only redrills, gains and loses nothing. What any other
  reset measures anew is left out of the sum.
- The surface's last level follows from the resets, and from the first and last heights of each stake that stood there.
- Buried snow that has all melted has taken away just the water that it brought: once the surface is back where
  it was, with no layer since buried lower, only the snow on it has changed, apart from under a millimetre of
  rounding. That's unless a reset in between deepened the snow, or changed its water and not its depth.
- At a stake that has never had a layer, every move of the surface counts as ice.
- The years follow one another, and leave out no change. Each is the sum of just the changes whose later
  reading is from its `first_day` to its `last_day`, and each change's `fixed_year` and `floating_year`
  name those years. A balance is null only if there are none. `measured_from` and `measured_to` are
  their first and last dates.
- `cumulative_mm` is what the readings up to the year's last day give by themselves, and
  `carried_forward_mm` is the fixed one less the floating one. In both systems the years add up to
  `total_mm`, which is what all the readings give.
- `ice_measured` is true, false or null just as described above.

**A glacier's history**
- There's one for every saved glacier. It takes in each of its stakes once, with its saved area and entries,
  and the same changes as in the stake's own history, less those of the years in which it's retired. Its
  years' days and dates are proved as a stake's are.
- Each year's `area_m2` is the sum of the stakes' areas in that floating year, and the history's is the last.
- Each running total, and `total_mm`, is the sum of the weighed changes so far, to the nearest millimetre.
  Each year is the difference between two running totals, and in both systems the years add up to `total_mm`.
- Where the two systems have counted the same changes, their running totals are equal. Where the whole area
  never changes, a running total is all the water so far over that area, to the nearest millimetre.
- A new stake counts from the floating year of its first change, and an entry from the one that it names. Adding
  either, or removing an entry, alters no balance or running total of a year that ended before then. It's only
  tested that such a balance stays listed, and doesn't go between 0 and null.
- `measured` has just the stakes with a counted change in that year, their balances, the area that weighed
  each one's last change, and their mean by those areas. `ice_area_m2` adds up those areas for the stakes whose own
  history has `ice_measured` true.

**An estimate**
- There's one for every saved stake and glacier, from the same changes and weights as its history, and the
  saved `winter_end`. Its years follow one another, and leave out no day that a change covers.
- Each year's dates, amounts and `cumulative_mm` are as described above, and are null just when that says.
- It neither makes nor loses water. Its years add up to its `total_mm`, which is the history's, and where a
  year has seasons they add up to it.
- Where no change covers both a year's last day and the next, and the history has that year, the two have
  the same fixed `cumulative_mm`.

**Writing**
- A saved reading is only replaced, moved or removed by a correction or a removal that names it. Only DELETE on
  its own path removes it.
- A reading that has a reset is never simply removed. If it leaves its date, its stake still has as many readings.
- Saving a correction puts the reading under one date of its own stake, and leaves none at a date that it moved
  from. No other reading is lost or altered. Saving it is refused just when another of the stake's readings
  has the new date.
- A corrected reading keeps the date that it was first sent with, and a removed one's is forgotten.
- A batch passes its own checks just when its glacier and stakes exist, its dates have come, none of its readings
  differs from a saved one or another in the batch, and none would be added on a remembered date without saying
  `distinct`. Saving it stores each reading as it was sent, adds nothing else, and counts them rightly. The quotas
  can still refuse it.
- Every route that writes needs a credential.

**Where the proofs stop**
- They cover working out a history or an estimate, and what saving a batch or a correction does. They don't show
  that a route takes those steps and replies with the result. So it's only tested that a 200 means "saved".
- They don't cover a request that crashes, or runs out of time or memory, and they trust the store's tables.
- Only the removal of a reading is tied to a method and a path.
- New code in src/state.stet could mark a reading as amended, and so get past the first rule under Writing.

**Checked on every write,** and not proved: the quotas, that no first date, reading or stake is left without its
reading, stake or glacier, and that a `winter_end` is a day that every year has and isn't the `fixed_year_end`.

**Only tested**
- Reading requests, and sending the right history or estimate as JSON or CSV, with or without gzip. A test makes
  generated edits, and compares the replies with a model's and each cell with the JSON.
- That the totals are the water that a site really gained. A test follows its ice, snow, layers and stake.
  Another compares them with exact fractions, since the proofs round part of a layer as the code does.
- An estimate's `missing_days`, and that it has no empty years at its ends. A test compares generated stakes
  with a model that goes day by day.
- That the `winter_end` alters no history. The calculations of a history aren't given it.
- That the other writes save what was sent: corrections, glaciers, stakes, entries and visits. That includes a
  correction's new date, and its keeping what it leaves unnamed, such as a reset.
- That sending a batch again doubles no reading, whatever is done in between. A test draws the steps.
- Which dates have come, which tokens are a team's, and that a history has no empty years at its ends.
- That a refused batch saves nothing, that a correction is saved whole or not at all, and that accepted
  readings and corrections survive crashes and races.
- The largest archive. `test/largest.py` fills a glacier to its quotas, gives one stake an entry for every
  year, corrects two dates, and compares the histories and estimates with a separate model.
