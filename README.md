# Balance Year Archive

An HTTP service that keeps a glacier's stake and snow-pit readings, and reports each year's mass
balance two ways: between fixed dates, and between end-of-summer visits. Amounts are whole millimetres
of water equivalent. [NOTES.md](NOTES.md) has the open questions and the finer rules.

## Running it

    stet build
    TEAM_TOKENS=alpine:[REDACTED] tmp/main

It listens on 127.0.0.1:8080 (`HOST`, `PORT`) and saves in `data/` (`DATA`). Anyone may read. Writing
takes a token from `TEAM_TOKENS`, which is a comma-separated list of `name:token` pairs.

    G=http://127.0.0.1:8080/glaciers
    TEAM='Authorization: Bearer [REDACTED]'
    curl -H "$TEAM" $G --json '{"id": "aletsch", "name": "Grosser Aletschgletscher"}'
    curl -H "$TEAM" $G/aletsch/stakes --json '{"id": "P3", "area_m2": 1000000}'
    curl -H "$TEAM" -X PUT $G/aletsch/end-of-summer/2020 --json '{"date": "2020-09-15"}'
    curl -H "$TEAM" $G/aletsch/readings --json '{"readings": [
      {"stake": "P3", "date": "2019-09-30", "stake_height_mm": 500, "snow_depth_mm": 0},
      {"stake": "P3", "date": "2020-09-15", "stake_height_mm": 2500, "snow_depth_mm": 0},
      {"stake": "P3", "date": "2020-09-28", "stake_height_mm": 2300, "snow_depth_mm": 200,
       "snow_density_kg_m3": 400}]}'
    curl --compressed $G/aletsch/stakes/P3/history
    curl --compressed $G/aletsch/history.csv

The stake lost 1,800 mm by the visit, and then gained 80 mm of snow. So the fixed year 2020 is
-1,720 mm, the floating year 2020 is -1,800 mm, and the floating year 2021 begins with the 80 mm.

## When the stakes change

A stake stands for no area before the floating year of its first change. From then on it stands for its
`area_m2`, unless an entry says otherwise. An entry holds from its floating year until the stake's next one.

    # Add a stake. Its first change is in 2021, so it counts from then.
    curl -H "$TEAM" $G/aletsch/stakes --json '{"id": "P7", "area_m2": 400000}'
    curl -H "$TEAM" $G/aletsch/readings --json '{"readings": [
      {"stake": "P7", "date": "2020-09-28", "stake_height_mm": 0, "snow_depth_mm": 0},
      {"stake": "P7", "date": "2021-09-20", "stake_height_mm": 1000, "snow_depth_mm": 0}]}'

    # Share out the areas anew: from 2021, P3 stands for what's left.
    curl -H "$TEAM" -X PUT $G/aletsch/stakes/P3/areas/2021 --json '{"area_m2": 600000}'

    # Retire P3 from 2023, and give its area to P7.
    curl -H "$TEAM" -X PUT $G/aletsch/stakes/P3/areas/2023 --json '{"area_m2": 0}'
    curl -H "$TEAM" -X PUT $G/aletsch/stakes/P7/areas/2023 --json '{"area_m2": 1000000}'

The floating year 2020 is still -1,800 mm. The fixed year 2020 goes from -1,720 to -1,752 mm, because it
ended after the floating year 2021 began, and its late snow weighs by that year's areas. While a stake is
retired, its changes stay in its own history, and are left out of the glacier's. Use PATCH on `area_m2` only
to mend a mistake, since that reweighs every year before the stake's first entry.

## Routes

| Path, under `/glaciers` | Methods | What it is |
|-|-|-|
| | GET, POST | Glaciers: `id`, `name` and `fixed_year_end`, by default `{"month": 9, "day": 30}` |
| `/G` | GET, PATCH, DELETE | One glacier, with its visits |
| `/G/end-of-summer/YEAR` | PUT, DELETE | The `date` of the visit that ends a floating year. If it took several days, give the last |
| `/G/stakes` | GET, POST | Stakes: `id`, the `area_m2` that it stands for, and `ice_density_kg_m3`, by default 900. Replies list its entries as `areas` |
| `/G/stakes/S` | PATCH, DELETE | One stake |
| `/G/stakes/S/areas/YEAR` | PUT, DELETE | An entry: the stake's `area_m2` from that floating year on. 0 retires it |
| `/G/readings` | POST | A batch of `readings`, in any order. All are saved or none |
| `/G/stakes/S/readings` | GET | A stake's readings |
| `/G/stakes/S/readings/DATE` | PATCH, DELETE | One reading |
| `/G/stakes/S/history`, `history.csv` | GET | A stake's years. The JSON also has each change |
| `/G/stakes/S/changes.csv` | GET | Each change, with its year in both systems |
| `/G/history`, `history.csv` | GET | The glacier-wide years: the stakes' mean, weighted by area |

Long replies are gzipped for clients that accept it. A refusal has an `error` code, a `message` and,
if one is at fault, a `field`. `/healthz` answers while the server is up.

**A reading** has its `stake`, its `date` and these:
- `stake_height_mm` is from the surface, snow or ice, up to the stake's top. It's negative if the stake
  is buried. Leave it out for a snow pit alone.
- `snow_depth_mm` is down to the ice, or to the summer surface that the site is measured from.
  `snow_density_kg_m3` is needed unless the depth is 0.
- `reset` holds those three again, as measured after redrilling the stake or **on starting to measure
  from a new summer surface**, as in `"reset": {"stake_height_mm": 100, "snow_depth_mm": 0}`. The next
  change starts from it. Give it a height whenever the stake was redrilled or replaced. Without one, as
  in `"reset": {"snow_depth_mm": 0}`, the stake is taken to be where it was.

**A year** has a `fixed` and a `floating` part. Each has its `first_day` and `last_day`, the dates of
the readings that it was `measured_from` and `measured_to`, its `balance_mm`, which is null if nothing
was measured, and a `cumulative_mm`. `carried_forward_mm` reconciles the two: it's what the fixed years
have counted so far and the floating years haven't.

**A glacier-wide year** also has the whole `area_m2`, which is the sum of the stakes' areas in that floating
year. The history's own `area_m2` is its last year's, or 0. In both systems, a change weighs its stake's
share of the whole area in the change's floating year. A year also says which stakes were `measured`, their
area, and their `mean_mm`. If a stake was missed, `balance_mm` leaves its part of the glacier out. It brings
all of its change to the year in which it's next read, so that year's `balance_mm` and `mean_mm` cover more
than a year, and its `measured_from` shows it.

## What's proved

**Years**
- Every date is in exactly one year of each system. A date after an end-of-summer visit is in a later
  floating year than the one that the visit ended.

**A stake's history**
- There's one for every saved stake. It's worked out from all of that stake's saved readings and no
  others, in order of date, with its saved density and its glacier's saved visits.
- Each change is just what its later reading adds to those before it. So snow that's first measured
  after a visit is in no change up to that visit.
- If the first and last readings have heights, and no stake was replaced without being read, the changes
  add up to the difference between those two, to the nearest millimetre. Redrilling and new summer
  surfaces neither add to that nor take from it.
- With any mix of pits, heights and resets, they add up to the differences between the ends of the
  stretches from one setting of the stake to the next, to the nearest millimetre. The ends are the first
  and last snow depths, with any snow that's under a new surface, and the first and last stake heights.
- The years follow one another, and leave out no change. Each is the sum of just the changes whose later
  reading is from its `first_day` to its `last_day`, and each change's `fixed_year` and `floating_year`
  name those years. A balance is null only if there are none. `measured_from` and `measured_to` are
  their first and last dates.
- `cumulative_mm` is what the readings up to the year's last day give by themselves, and
  `carried_forward_mm` is the fixed one less the floating one. In both systems the years add up to
  `total_mm`, which is what all the readings give.

**A glacier's history**
- There's one for every saved glacier. It takes in each of its stakes once, with its saved area and entries,
  and the same changes as in the stake's own history, less those of the years in which it's retired. Its
  years' days and dates are proved as a stake's are.
- Each year's `area_m2` is the sum of the stakes' areas in that floating year, and the history's is the last.
- Each running total, and `total_mm`, is the sum of the weighed changes so far, to the nearest millimetre.
  Each year is the difference between two running totals, and in both systems the years add up to `total_mm`.
- Where the two systems have counted the same changes, their running totals are equal. Where the whole area
  never changes, a running total is all the water so far over that area, to the nearest millimetre.
- Adding a stake alters no balance or running total of a year that ended before the floating year of its
  first change. Nor does making or removing an entry, of a year that ended before its floating year. That
  takes a null balance as 0, and compares the years that both histories have.
- `measured` has just the stakes with a counted change in that year, their balances, the area that weighed
  each one's last change, and their mean by those areas.

**Writing**
- No route replaces or removes a saved reading unless src/state.stet marks it as amended. The function
  that does so is only called by the handlers that correct and remove a reading, for the one that they name.
  No route removes a reading that has a reset. Every write is also checked for the mark and the reset.
- The only route that leads to the handler which removes a reading is DELETE on that reading's path.
- A batch passes its own checks just when its glacier and stakes exist, its dates have come, and none of
  its readings differs from a saved one or another in the batch. Each is then stored as it was sent,
  nothing else is added, and the receipt counts them rightly. The quotas can still refuse it.
- Every route that writes needs a credential.

**Where the proofs stop.** They cover the calls that return, so not one that runs out of time or memory,
and they take the store's word for what its tables do. A history is proved from the saved data to the
record that a route is handed, and a batch from the parsed request to the edit of the tables. Apart from
the removal of a reading, they don't say which method and path lead to a handler. They don't stop new code in
src/state.stet from marking a reading.

**Checked on every write,** and not proved: the quotas, and that no reading or stake is left without its
stake or glacier.

**Only tested**
- Reading requests, and sending the right history as JSON or CSV, with or without gzip. A test makes
  generated edits, and compares the replies with a model's and each cell with the JSON.
- That the totals are the water that a site really gained. A test follows its ice, snow and stake.
- That the other writes save what was sent: corrections, glaciers, stakes, entries and visits.
- That a new stake or an entry neither drops an earlier year that has a balance, nor turns its 0 into null.
- Which dates have come, which tokens are a team's, and that a history has no empty years at its ends.
- That a refused batch saves nothing, and that accepted readings survive crashes and races.
- The largest archive. `test/largest.py` fills a glacier to its quotas, gives one stake an entry for every
  year, and compares the histories with a separate model.
