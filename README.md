# Balance Year Archive

An HTTP service that keeps a glacier's stake and snow-pit readings, and reports each year's mass
balance two ways: between fixed dates, and between end-of-summer visits. Amounts are whole millimetres
of water equivalent. [NOTES.md](NOTES.md) has the open questions and the finer rules.

## Running it

    stet build
    TEAM_TOKENS=alpine:[REDACTED] tmp/main

It listens on 127.0.0.1:8080 (`HOST`, `PORT`) and saves in `data/` (`DATA`). Anyone may read. Writing
takes a token from `TEAM_TOKENS`, which is a comma-separated list of `name:token` pairs.

    G=http://127.0.0.1:8080/glaciers
    TEAM='Authorization: Bearer [REDACTED]'
    curl -H "$TEAM" $G --json '{"id": "aletsch", "name": "Grosser Aletschgletscher"}'
    curl -H "$TEAM" $G/aletsch/stakes --json '{"id": "P3", "area_m2": 1000000}'
    curl -H "$TEAM" -X PUT $G/aletsch/end-of-summer/2020 --json '{"date": "2020-09-15"}'
    curl -H "$TEAM" $G/aletsch/readings --json '{"readings": [
      {"stake": "P3", "date": "2019-09-30", "stake_height_mm": 500, "snow_depth_mm": 0},
      {"stake": "P3", "date": "2020-09-15", "stake_height_mm": 2500, "snow_depth_mm": 0},
      {"stake": "P3", "date": "2020-09-28", "stake_height_mm": 2300, "snow_depth_mm": 200,
       "snow_density_kg_m3": 400}]}'
    curl --compressed $G/aletsch/stakes/P3/history
    curl --compressed $G/aletsch/history.csv

The stake lost 1,800 mm by the visit, and then gained 80 mm of snow. So the fixed year 2020 is
-1,720 mm, the floating year 2020 is -1,800 mm, and the floating year 2021 begins with the 80 mm.

## Routes

| Path, under `/glaciers` | Methods | What it is |
|-|-|-|
| | GET, POST | Glaciers: `id`, `name` and `fixed_year_end`, by default `{"month": 9, "day": 30}` |
| `/G` | GET, PATCH, DELETE | One glacier, with its visits |
| `/G/end-of-summer/YEAR` | PUT, DELETE | The `date` of the visit that ends a floating year. If it took several days, give the last |
| `/G/stakes` | GET, POST | Stakes: `id`, the `area_m2` that it stands for, and `ice_density_kg_m3`, by default 900 |
| `/G/stakes/S` | PATCH, DELETE | One stake |
| `/G/readings` | POST | A batch of `readings`, in any order. All are saved or none |
| `/G/stakes/S/readings` | GET | A stake's readings |
| `/G/stakes/S/readings/DATE` | PATCH, DELETE | One reading |
| `/G/stakes/S/history`, `history.csv` | GET | A stake's years. The JSON also has each change |
| `/G/stakes/S/changes.csv` | GET | Each change, with its year in both systems |
| `/G/history`, `history.csv` | GET | The glacier-wide years: the stakes' mean, weighted by area |

Long replies are gzipped for clients that accept it. A refusal has an `error` code, a `message` and,
if one is at fault, a `field`. `/healthz` answers while the server is up.

**A reading** has its `stake`, its `date` and these:
- `stake_height_mm` is from the surface, snow or ice, up to the stake's top. It's negative if the stake
  is buried. Leave it out for a snow pit alone.
- `snow_depth_mm` is down to the ice, or to the summer surface that the site is measured from.
  `snow_density_kg_m3` is needed unless the depth is 0.
- `reset` holds those three again, as measured after redrilling the stake or **on starting to measure
  from a new summer surface**, as in `"reset": {"stake_height_mm": 100, "snow_depth_mm": 0}`. The next
  change starts from it.

**A year** has a `fixed` and a `floating` part. Each has its `first_day` and `last_day`, the dates of
the readings that it was `measured_from` and `measured_to`, its `balance_mm`, which is null if nothing
was measured, and a `cumulative_mm`. `carried_forward_mm` reconciles the two: it's what the fixed years
have counted so far and the floating years haven't. A glacier-wide year also says which stakes were
`measured`, their area, and their `mean_mm`. If that isn't the whole area, `balance_mm` leaves the rest
of the glacier out, and `mean_mm` is the better estimate of that one year.

## What's proved

- Every date is in exactly one year of each system. A date after an end-of-summer visit is in a later
  floating year than the one that the visit ended.
- Each of a stake's years is the sum of just those changes whose later reading is within its bounds,
  and in both systems the years add up to the sum of all its changes.
- A stake's changes add up to the difference between its first and last readings, apart from resets, to
  the nearest millimetre. That's for a stake whose first and last readings and resets all have heights.
- Each glacier-wide year is within a millimetre of the weighted mean of the stakes' changes in it. In
  both systems the years add up to the weighted mean of the stakes' totals, to the nearest millimetre.
- Every route that writes needs a credential.

These are only tested: the size of each single change, pits with no stake height, finding a stake's
readings in the store, the dates, running totals and coverage that a history shows, the JSON, CSV and
gzip, and that accepted readings survive crashes and races. `test/largest.py` fills a glacier to its
quotas and compares its histories with a separate model. The quotas, and that no reading or stake is
left without its stake or glacier, are checked on every write.
