#!/usr/bin/env python3
"""Fills the built server to its quotas, kills it, and checks its reports against a plain model.

PROGRAM is the server, PORT a free port and URL that port's address.
"""
import csv
import gzip
import io
import json
import os
import random
import subprocess
import time
import urllib.error
import urllib.request
from bisect import bisect_right
from collections import Counter, defaultdict
from concurrent.futures import ThreadPoolExecutor
from datetime import date, timedelta
from fractions import Fraction
from functools import cache
from itertools import groupby

TOKEN = "token-of-the-alpine-team"
FIRST_DAY = date(1800, 1, 1)
DAYS = (date(2026, 1, 1) - FIRST_DAY).days
FINE = 10**30  # the model's parts of a micrometre
rng = random.Random(1)

# Some visits are before the fixed year's end and some after, and every seventh year has none.
VISITS = {y: date(y, 9, 1) + timedelta(rng.randrange(60)) for y in range(1800, 2026) if y % 7}


def start():
    env = dict(os.environ, TEAM_TOKENS=f"alpine:{TOKEN}")
    server = subprocess.Popen([os.environ["PROGRAM"]], env=env, stdout=subprocess.PIPE)
    assert server.stdout.readline(), "the server didn't start"
    return server


def write(method, path, body):
    headers = {"authorization": f"Bearer {TOKEN}", "content-type": "application/json"}
    request = urllib.request.Request(
        os.environ["URL"] + path, json.dumps(body, default=str).encode(), headers, method=method
    )
    urllib.request.urlopen(request, timeout=60).read()


def write_all(requests):
    """Sends a few at a time, which keeps this script within a minute."""
    with ThreadPoolExecutor(3) as pool:
        list(pool.map(lambda request: write(*request), requests))


def download(path):
    began = time.monotonic()
    request = urllib.request.Request(os.environ["URL"] + path, headers={"accept-encoding": "gzip"})
    packed = urllib.request.urlopen(request, timeout=60).read()
    seconds = time.monotonic() - began
    body = gzip.decompress(packed)
    print(f"{path}: {len(body):,} bytes, sent as {len(packed):,} in {seconds:.2f} s")
    return body.decode("utf-8-sig")


def download_sheet(path):
    return list(csv.DictReader(io.StringIO(download(path))))


def measurement():
    # randint would take seconds longer. One in ten has no height.
    return {
        "stake_height_mm": int(rng.random() * 200_001) - 100_000 if rng.random() < 0.9 else None,
        "snow_depth_mm": int(rng.random() * 100_001),
        "snow_density_kg_m3": int(rng.random() * 1_000) + 1,
    }


def any_days(count):
    return sorted(rng.sample(range(DAYS), count))


def add_glacier(glacier, areas, draw_days):
    """Returns each stake's readings in order of date. They're submitted in no order."""
    write("POST", "/glaciers", {"id": glacier, "name": glacier, "winter_end": {"month": 4, "day": 30}})
    for year, visit in VISITS.items():
        write("PUT", f"/glaciers/{glacier}/end-of-summer/{year}", {"date": visit})

    readings = {}
    for stake, area in areas.items():
        write("POST", f"/glaciers/{glacier}/stakes", {"id": stake, "area_m2": area})
        readings[stake] = [
            {"stake": stake, "date": FIRST_DAY + timedelta(day), **measurement(), "reset": measurement()}
            for day in draw_days()
        ]

    unsent = [reading for of_stake in readings.values() for reading in of_stake]
    rng.shuffle(unsent)
    write_all(
        ("POST", f"/glaciers/{glacier}/readings", {"readings": unsent[at : at + 10_000]})
        for at in range(0, len(unsent), 10_000)
    )
    return readings


def add_entries(glacier, stakes, years, count):
    """Returns each stake's areas by the year of their entry. One in four retires it."""
    entries = {stake: {} for stake in stakes}
    for stake in stakes:
        for year in rng.sample(years, count):
            entries[stake][year] = rng.randint(1, 10**12) if rng.randrange(4) else 0

    write_all(
        ("PUT", f"/glaciers/{glacier}/stakes/{stake}/areas/{year}", {"area_m2": area})
        for stake, by_year in entries.items()
        for year, area in by_year.items()
    )
    return entries


def move_first_to_last(glacier, stake, readings):
    """Corrects the date of a stake's first reading, which takes its reset past all the others."""
    first, day = readings[stake].pop(0), FIRST_DAY + timedelta(DAYS)
    began = time.monotonic()
    write("PATCH", f"/glaciers/{glacier}/stakes/{stake}/readings/{first['date']}", {"date": day})
    print(f"{glacier}: a date corrected in {time.monotonic() - began:.3f} s")
    readings[stake].append({**first, "date": day})
    return first


def expect_refusal(glacier, reading, reason):
    try:
        write("POST", f"/glaciers/{glacier}/readings", {"readings": [reading]})
    except urllib.error.HTTPError as refusal:
        assert refusal.code == 409 and reason in refusal.read()
    else:
        raise AssertionError(f"{reading} was accepted")


def expect_full(glacier, stake):
    expect_refusal(glacier, {"stake": stake, "date": "2026-01-02", **measurement()}, b"at most")


@cache
def year_of(system, day):
    visit = VISITS.get(day.year) if system == "floating" else None
    return day.year if day <= (visit or date(day.year, 9, 30)) else day.year + 1


def snow(measured):
    return measured["snow_depth_mm"] * measured["snow_density_kg_m3"]


def has_height(measured):
    return measured["stake_height_mm"] is not None


def water_between(layers, low, high):
    """Adds up the layers that lie between two levels one by one, and takes the rest as ice."""
    water, ice = 0, high - low
    for at in range(bisect_right(layers, low, key=lambda layer: layer[1]), len(layers)):
        bottom, top, density = layers[at]
        if bottom >= high:
            break
        overlap = min(high, top) - max(low, bottom)
        water, ice = water + overlap * density, ice - overlap
    return water + ice * 900 * FINE


def changes(readings):
    """Yields each change's date and whole millimetres, by rounding the stake's running total."""
    layers, surface, water, total_mm = [], 0, 0, 0
    first = readings[0]
    stake_top = first["stake_height_mm"] + first["snow_depth_mm"] if has_height(first) else None
    for earlier, now in zip(readings, readings[1:]):
        was = earlier["reset"]
        thickness = earlier["snow_depth_mm"] - was["snow_depth_mm"]
        if thickness > 0:
            while layers and layers[-1][0] >= surface:
                layers.pop()
            if layers:
                layers[-1][1] = min(layers[-1][1], surface)
            layers.append([surface, surface + thickness, (snow(earlier) - snow(was)) * FINE // thickness])

        surface += thickness
        if has_height(was):
            stake_top = surface + was["snow_depth_mm"] + was["stake_height_mm"]

        rise = 0
        if has_height(now):
            seen_top = surface + now["snow_depth_mm"] + now["stake_height_mm"]
            stake_top = seen_top if stake_top is None else stake_top
            rise = stake_top - seen_top

        moved = water_between(layers, min(surface, surface + rise), max(surface, surface + rise))
        water += (moved if rise > 0 else -moved) + (snow(now) - snow(was)) * FINE
        surface += rise

        # The last term outweighs what the densities lose, so that an exact half goes up.
        rounded = (water + 500 * FINE + 10**15) // (1_000 * FINE)
        yield now["date"], rounded - total_mm
        total_mm = rounded


def ice_years(system, readings):
    """Yields each year that has a change, and whether its ice was measured."""
    pairs = zip(readings, readings[1:])
    for year, in_year in groupby(pairs, lambda pair: year_of(system, pair[1]["date"])):
        (start, *_), ends = zip(*in_year)
        is_lost = any(not has_height(end) and has_height(end["reset"]) for end in ends)
        yield year, has_height(ends[-1]) and (has_height(start) or has_height(start["reset"])) and not is_lost


def areas_by_year(area, entries, readings):
    began, by_year = year_of("floating", readings[1]["date"]), {}
    for year in range(1800, 2027):
        area = entries.get(year, area)
        by_year[year] = area if year >= began else 0
    return by_year


def areas_of(areas, entries, readings):
    """Returns each stake's area in each floating year, and the whole area in each."""
    stood_for = {
        stake: areas_by_year(area, entries.get(stake, {}), readings[stake])
        for stake, area in areas.items()
    }
    whole = Counter()
    for by_year in stood_for.values():
        whole.update(by_year)
    return stood_for, whole


def check_history(path, areas, entries, readings, measured):
    """Each running total has to be the exact one to the nearest millimetre, with halves going up."""
    history = json.loads(download(f"{path}/history"))
    sheet = download_sheet(f"{path}/history.csv")
    assert len(sheet) == len(history["years"])
    stood_for, whole = areas_of(areas, entries, readings)
    for system in ["fixed", "floating"]:
        volumes, ice_areas, ice_measured = Counter(), Counter(), {}
        for stake, by_year in stood_for.items():
            last_areas = Counter()
            for day, amount in measured[stake]:
                year, floating = year_of(system, day), year_of("floating", day)
                if by_year[floating]:
                    volumes[year, floating] += by_year[floating] * amount
                    last_areas[year] = by_year[floating]

            ice_measured = dict(ice_years(system, readings[stake]))
            ice_areas.update({year: area for year, area in last_areas.items() if ice_measured[year]})

        weighted = Counter()
        for (year, floating), volume in volumes.items():
            weighted[year] += Fraction(volume, whole[floating])

        exact, reported = Fraction(0), 0
        for row, cells in zip(history["years"], sheet):
            balance = row[system]["balance_mm"]
            assert (balance is None) == (row["year"] not in weighted)
            assert cells[f"{system}_balance_mm"] == ("" if balance is None else str(balance))
            if "/stakes/" in path:
                assert row[system]["ice_measured"] == ice_measured.get(row["year"])
            else:
                assert row["measured"][system]["ice_area_m2"] == ice_areas[row["year"]]
                assert cells[f"{system}_measured_ice_area_m2"] == str(ice_areas[row["year"]])

            exact += weighted.pop(row["year"], 0)
            reported += balance or 0
            assert reported == (2 * exact + 1) // 2, (path, system, row["year"])

        assert not weighted and reported == history["total_mm"]

    return history, whole


def given(amount, start, end, day):
    length = (end - start).days
    passed = min(max((day - start).days, 0), length)
    return (2 * amount * passed + length) // (2 * length)


def check_estimate(path, areas, entries, readings, measured, history):
    """Every field has to be the model's, and the years have to add up to the history's total."""
    estimate = json.loads(download(f"{path}/estimate"))
    cells = [{k: "" if v is None else str(v) for k, v in row.items()} for row in estimate["years"]]
    assert download_sheet(f"{path}/estimate.csv") == cells
    stood_for, whole = areas_of(areas, entries, readings)
    covering = defaultdict(list)  # the counted changes that cover any day of each fixed year
    for stake, by_year in stood_for.items():
        for earlier, (end, amount) in zip(readings[stake], measured[stake]):
            start, floating = earlier["date"], year_of("floating", end)
            if by_year[floating]:
                for year in range(year_of("fixed", start + timedelta(1)), year_of("fixed", end) + 1):
                    covering[year].append((stake, start, end, amount, floating))

    assert [row["year"] for row in estimate["years"]] == list(range(min(covering), max(covering) + 1))
    exact = Fraction(0)
    for row in estimate["years"]:
        year = row["year"]
        eve, spring, last = date(year - 1, 9, 30), date(year, 4, 30), date(year, 9, 30)
        seasons, covered = [], Counter()
        for after, through in [(eve, spring), (spring, last)]:
            volumes = Counter()
            for stake, start, end, amount, floating in covering[year]:
                if start < through and after < end:
                    share = given(amount, start, end, through) - given(amount, start, end, after)
                    volumes[floating] += stood_for[stake][floating] * share
                    covered[stake] += (min(end, through) - max(start, after)).days

            opening = (2 * exact + 1) // 2
            exact += sum(Fraction(volume, whole[floating]) for floating, volume in volumes.items())
            seasons.append((2 * exact + 1) // 2 - opening if volumes else None)

        near = timedelta(45)
        is_split = not any(c[1] < spring - near and c[2] > spring + near for c in covering[year])
        counting = [stake for stake in areas if stood_for[stake][year] or "/stakes/" in path]
        assert row == {
            "year": year,
            "first_day": str(eve + timedelta(1)),
            "winter_last_day": str(spring),
            "last_day": str(last),
            "winter_mm": seasons[0] if is_split else None,
            "summer_mm": seasons[1] if is_split else None,
            "estimate_mm": sum(mm or 0 for mm in seasons) if covering[year] else None,
            "cumulative_mm": (2 * exact + 1) // 2,
            "missing_days": (last - eve).days - min((covered[stake] for stake in counting), default=0),
        }, (path, row)

    assert sum(row["estimate_mm"] or 0 for row in estimate["years"]) == history["total_mm"]
    assert estimate["total_mm"] == history["total_mm"]


def check_reports(path, areas, entries, readings):
    measured = {stake: list(changes(readings[stake])) for stake in areas}
    history, whole = check_history(path, areas, entries, readings, measured)
    check_estimate(path, areas, entries, readings, measured, history)
    return history, whole


server = start()
try:
    wide_areas = {f"{n:040}": rng.randint(1, 10**12) for n in range(500)}
    wide = add_glacier("wide", wide_areas, lambda: any_days(1_000))
    long = add_glacier("long", {"P3": 1}, lambda: any_days(40_000))

    # Its changes all begin in 1800 and end in many years, so an estimate adds up the most fractions.
    sparse = add_glacier("sparse", wide_areas, lambda: [0, rng.randrange(1, DAYS)])
    wide_entries = add_entries("wide", wide_areas, range(1800, 2027), 3)
    long_entries = add_entries("long", ["P3"], range(1800, 3000), 1_200)
    move_first_to_last("wide", f"{0:040}", wide)
    mistyped = move_first_to_last("long", "P3", long)
    expect_full("wide", f"{0:040}")
    expect_full("long", "P3")

    server.kill()
    server.wait()
    server = start()

    expect_refusal("long", mistyped, b"reading_moved")
    history, whole = check_reports("/glaciers/wide", wide_areas, wide_entries, wide)
    assert all(row["area_m2"] == whole[row["year"]] for row in history["years"])
    check_reports("/glaciers/long", {"P3": 1}, long_entries, long)
    check_reports("/glaciers/long/stakes/P3", {"P3": 1}, {}, long)
    check_reports("/glaciers/sparse", wide_areas, {}, sparse)
    shown = json.loads(download("/glaciers/long/stakes"))["stakes"][0]["areas"]
    assert [(entry["year"], entry["area_m2"]) for entry in shown] == sorted(long_entries["P3"].items())
    assert len(download_sheet("/glaciers/long/stakes/P3/changes.csv")) == 39_999
    assert len(json.loads(download("/glaciers/long/stakes/P3/readings"))["readings"]) == 40_000

    server.terminate()
    assert server.wait(30) == 0, "the server didn't stop cleanly"
finally:
    server.kill()
