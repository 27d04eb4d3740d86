#!/usr/bin/env python3
"""Fills the built server to its quotas, kills it, and checks its histories against a plain model.

PROGRAM is the server, PORT a free port and URL that port's address.
"""
import csv
import gzip
import io
import json
import os
import random
import subprocess
import time
import urllib.error
import urllib.request
from collections import Counter
from datetime import date, timedelta
from fractions import Fraction

TOKEN = "token-of-the-alpine-team"
FIRST_DAY = date(1800, 1, 1)
DAYS = (date(2026, 1, 1) - FIRST_DAY).days
rng = random.Random(1)

# Some visits are before the fixed year's end and some after, and every seventh year has none.
VISITS = {y: date(y, 9, 1) + timedelta(rng.randrange(60)) for y in range(1800, 2026) if y % 7}


def start():
    env = dict(os.environ, TEAM_TOKENS=f"alpine:{TOKEN}")
    server = subprocess.Popen([os.environ["PROGRAM"]], env=env, stdout=subprocess.PIPE)
    assert server.stdout.readline(), "the server didn't start"
    return server


def write(method, path, body):
    headers = {"authorization": f"Bearer {TOKEN}", "content-type": "application/json"}
    request = urllib.request.Request(
        os.environ["URL"] + path, json.dumps(body, default=str).encode(), headers, method=method
    )
    urllib.request.urlopen(request, timeout=60).read()


def download(path):
    began = time.monotonic()
    request = urllib.request.Request(os.environ["URL"] + path, headers={"accept-encoding": "gzip"})
    packed = urllib.request.urlopen(request, timeout=60).read()
    seconds = time.monotonic() - began
    body = gzip.decompress(packed)
    print(f"{path}: {len(body):,} bytes, sent as {len(packed):,} in {seconds:.2f} s")
    return body.decode("utf-8-sig")


def download_sheet(path):
    return list(csv.DictReader(io.StringIO(download(path))))


def measurement():
    return {
        "stake_height_mm": rng.randint(-100_000, 100_000),
        "snow_depth_mm": rng.randint(0, 100_000),
        "snow_density_kg_m3": rng.randint(1, 1_000),
    }


def add_glacier(glacier, areas, readings_per_stake):
    """Returns each stake's readings in order of date. They're submitted in no order."""
    write("POST", "/glaciers", {"id": glacier, "name": glacier})
    for year, visit in VISITS.items():
        write("PUT", f"/glaciers/{glacier}/end-of-summer/{year}", {"date": visit})

    readings = {}
    for stake, area in areas.items():
        write("POST", f"/glaciers/{glacier}/stakes", {"id": stake, "area_m2": area})
        readings[stake] = [
            {"stake": stake, "date": FIRST_DAY + timedelta(day), **measurement(), "reset": measurement()}
            for day in sorted(rng.sample(range(DAYS), readings_per_stake))
        ]

    unsent = [reading for of_stake in readings.values() for reading in of_stake]
    rng.shuffle(unsent)
    for at in range(0, len(unsent), 10_000):
        write("POST", f"/glaciers/{glacier}/readings", {"readings": unsent[at : at + 10_000]})

    return readings


def add_entries(glacier, stakes, years, count):
    """Returns each stake's areas by the year of their entry. One in four retires it."""
    entries = {stake: {} for stake in stakes}
    for stake in stakes:
        for year in rng.sample(years, count):
            area = entries[stake][year] = rng.randint(1, 10**12) if rng.randrange(4) else 0
            write("PUT", f"/glaciers/{glacier}/stakes/{stake}/areas/{year}", {"area_m2": area})

    return entries


def expect_full(glacier, stake):
    reading = {"stake": stake, "date": "2026-01-02", **measurement()}
    try:
        write("POST", f"/glaciers/{glacier}/readings", {"readings": [reading]})
    except urllib.error.HTTPError as refusal:
        assert refusal.code == 409 and b"at most" in refusal.read()
    else:
        raise AssertionError("a reading was accepted past the quota")


def year_of(system, day):
    visit = VISITS.get(day.year) if system == "floating" else None
    return day.year if day <= (visit or date(day.year, 9, 30)) else day.year + 1


def changes(readings):
    """Yields each change's date and whole millimetres, by rounding the stake's running total."""
    micrometres, total_mm = 0, 0
    for earlier, now in zip(readings, readings[1:]):
        was = earlier["reset"]
        surface_rise = was["stake_height_mm"] - now["stake_height_mm"]
        ice_rise = surface_rise - (now["snow_depth_mm"] - was["snow_depth_mm"])
        micrometres += (
            ice_rise * 900
            + now["snow_depth_mm"] * now["snow_density_kg_m3"]
            - was["snow_depth_mm"] * was["snow_density_kg_m3"]
        )
        rounded = (micrometres + 500) // 1_000
        yield now["date"], rounded - total_mm
        total_mm = rounded


def areas_by_year(area, entries, readings):
    began, by_year = year_of("floating", readings[1]["date"]), {}
    for year in range(1800, 2027):
        area = entries.get(year, area)
        by_year[year] = area if year >= began else 0
    return by_year


def check_history(path, areas, entries, readings):
    """Each running total has to be the exact one to the nearest millimetre, with halves going up."""
    history = json.loads(download(f"{path}/history"))
    sheet = download_sheet(f"{path}/history.csv")
    assert len(sheet) == len(history["years"])
    stood_for = {
        stake: areas_by_year(area, entries.get(stake, {}), readings[stake])
        for stake, area in areas.items()
    }
    whole = Counter()
    for by_year in stood_for.values():
        whole.update(by_year)

    for system in ["fixed", "floating"]:
        volumes = Counter()
        for stake, by_year in stood_for.items():
            for day, amount in changes(readings[stake]):
                floating = year_of("floating", day)
                if by_year[floating]:
                    volumes[year_of(system, day), floating] += by_year[floating] * amount

        weighted = Counter()
        for (year, floating), volume in volumes.items():
            weighted[year] += Fraction(volume, whole[floating])

        exact, reported = Fraction(0), 0
        for row, cells in zip(history["years"], sheet):
            balance = row[system]["balance_mm"]
            assert (balance is None) == (row["year"] not in weighted)
            assert cells[f"{system}_balance_mm"] == ("" if balance is None else str(balance))
            exact += weighted.pop(row["year"], 0)
            reported += balance or 0
            assert reported == (2 * exact + 1) // 2, (path, system, row["year"])

        assert not weighted and reported == history["total_mm"]

    return history, whole


server = start()
try:
    wide_areas = {f"{n:040}": rng.randint(1, 10**12) for n in range(500)}
    wide = add_glacier("wide", wide_areas, 1_000)
    long = add_glacier("long", {"P3": 1}, 40_000)
    wide_entries = add_entries("wide", wide_areas, range(1800, 2027), 3)
    long_entries = add_entries("long", ["P3"], range(1800, 3000), 1_200)
    expect_full("wide", f"{0:040}")
    expect_full("long", "P3")

    server.kill()
    server.wait()
    server = start()

    history, whole = check_history("/glaciers/wide", wide_areas, wide_entries, wide)
    assert all(row["area_m2"] == whole[row["year"]] for row in history["years"])
    check_history("/glaciers/long", {"P3": 1}, long_entries, long)
    check_history("/glaciers/long/stakes/P3", {"P3": 1}, {}, long)
    shown = json.loads(download("/glaciers/long/stakes"))["stakes"][0]["areas"]
    assert [(entry["year"], entry["area_m2"]) for entry in shown] == sorted(long_entries["P3"].items())
    assert len(download_sheet("/glaciers/long/stakes/P3/changes.csv")) == 39_999
    assert len(json.loads(download("/glaciers/long/stakes/P3/readings"))["readings"]) == 40_000

    server.terminate()
    assert server.wait(30) == 0, "the server didn't stop cleanly"
finally:
    server.kill()
