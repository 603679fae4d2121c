#!/usr/bin/env python3
"""Runs a whole runway through the built program, and checks the rules on the report that it prints.

It's run again at round times, and with pockets in a quarter of the sections, for the drill sheets.

The arguments, if any, are the numbers of sections, outlooks and days.
"""
import json
import math
import os
import random
import re
import subprocess
import sys
import time
from datetime import datetime, timedelta

SECTIONS, OUTLOOKS, DAYS = map(int, sys.argv[1:] or [600, 8, 10])
START = datetime(2027, 1, 10)
FORMAT = "%Y-%m-%d %H:%M"
HOUR = timedelta(hours=1)
rng = random.Random(1)


def window(start_hours, minutes):
    start = START + timedelta(minutes=round(60 * start_hours))
    end = start + timedelta(minutes=minutes)
    return {"from": start.strftime(FORMAT), "to": end.strftime(FORMAT)}


def section(number):
    top = rng.uniform(-12, -1)
    return {
        "name": f"S{number}",
        "snow_mm": rng.choice([0, 0, 0, 10, 30, 70, 150]),
        "dust": rng.random() ** 2,
        "probes": [{"depth_cm": 10, "temp_c": top}, {"depth_cm": 200, "temp_c": top - 6}],
    }


def outlook(number):
    days = [(rng.random(), rng.uniform(-13, -6), rng.uniform(2, 9)) for _ in range(DAYS)]
    hours = [(*day, math.cos((hour - 13) * math.pi / 12)) for day in days for hour in range(24)]
    return {
        "name": f"outlook {number}",
        "sunlight_w_m2": [(430 + 260 * sun) * (1 - 0.6 * cloud**2) for cloud, _, _, sun in hours],
        "air_c": [air + 2.5 * sun for _, air, _, sun in hours],
        "wind_m_s": [wind for _, _, wind, _ in hours],
        "cloud": [cloud for cloud, _, _, _ in hours],
    }


survey = {
    "start": START.strftime(FORMAT),
    "spreading": {"layer_mm": 20, "max_cover_mm": 100},
    "shifts": [window(24 * day + 6.5, 600) for day in range(DAYS)],
    "flights": [
        {"name": f"F{day}", **window(24 * day + rng.uniform(5, 18), 95)} for day in range(DAYS)
    ],
    "sections": [section(number) for number in range(SECTIONS)],
    "outlooks": [outlook(number) for number in range(OUTLOOKS)],
}
with open("survey.json", "w") as file:
    json.dump(survey, file)

began = time.monotonic()
report = subprocess.check_output([os.environ["PROGRAM"], "survey.json"], text=True)
print(f"{SECTIONS} sections, {OUTLOOKS} outlooks, {DAYS} days: {time.monotonic() - began:.2f} s")


def parse(text):
    return datetime.strptime(text, FORMAT)


def table(part):
    return [re.split(r"\s{2,}", line) for line in part.splitlines()[2:]]


_, inspections, flights, effects, work, energy = report.split("\n\n")
listed = {row[0]: parse(row[1]) for row in table(inspections)}
assert 0 < len(listed) < SECTIONS
assert set(listed) == {row[0] for row in table(effects)}

flight_lists = re.split(r"^F\d+, .*$", flights, flags=re.M)[1:]
for flight, names in zip(survey["flights"], flight_lists, strict=True):
    due = {name for name, melts in listed.items() if melts < parse(flight["to"])}
    assert set(re.findall(r"S\d+", names)) == due, flight


def check_jobs(jobs):
    cover = {section["name"]: section["snow_mm"] for section in survey["sections"]}
    last_end = START
    for start_text, end_text, name, depth in jobs:
        start = parse(start_text)
        end = start + HOUR
        assert end.strftime("%H:%M") == end_text and last_end <= start
        assert any(parse(s["from"]) <= start and end <= parse(s["to"]) for s in survey["shifts"])
        assert all(end <= parse(f["from"]) or parse(f["to"]) <= start for f in survey["flights"])
        cover[name] += int(depth)
        assert name in listed and cover[name] <= 100
        last_end = end


assert len(table(work)) >= 7 * DAYS
check_jobs(table(work))
assert "to 0.000 J/m2" in energy

# The shifts begin on the half hour, and the flights clear at any minute.
for step in (15, 60):
    began = time.monotonic()
    command = [os.environ["PROGRAM"], "--round", str(step), "survey.json"]
    *_, work, energy = subprocess.check_output(command, text=True).split("\n\n")
    jobs = table(work)
    print(f"with --round {step}, {len(jobs)} jobs: {time.monotonic() - began:.2f} s")
    assert len(jobs) >= 5 * DAYS and all(parse(job[0]).minute % step == 0 for job in jobs)
    check_jobs(jobs)
    assert "to 0.000 J/m2" in energy

# Drilling finds a pocket, at any depth, in every fourth section.
pockets = {}
for own in survey["sections"][::4]:
    top = rng.choice([0, rng.uniform(0, 40), rng.uniform(0, 320)])
    pocket = {"top_cm": top, "bottom_cm": top + rng.uniform(1, 30), "water": rng.choice([0.1, 1])}
    own["pockets"] = [pocket]
    pockets[own["name"]] = pocket
survey["flights"].insert(0, {"name": "F99", **window(-1, 90)})
with open("drilled.json", "w") as file:
    json.dump(survey, file)

began = time.monotonic()
report = subprocess.check_output([os.environ["PROGRAM"], "--sheets", "drilled.json"], text=True)
print(f"with {len(pockets)} pockets and the sheets: {time.monotonic() - began:.2f} s")

_, inspections, flights, _, _, energy = report.split("\n\n")
listed = {row[0]: row for row in table(inspections)}
assert {name for name, row in listed.items() if row[5] == "water found"} == set(pockets)
for name, pocket in pockets.items():
    top, bottom = map(int, listed[name][4].split("-"))
    assert top <= pocket["top_cm"] and pocket["bottom_cm"] <= bottom

RANKS = {"trace": 0, "probe": -1, "none": -2}
sheets = re.split(r"^F\d+, .*$", flights, flags=re.M)[1:]
for flight, sheet in zip(survey["flights"], sheets, strict=True):
    rows = [row[1:] for row in table(sheet)]
    due = {name for name, row in listed.items() if parse(row[1]) < parse(flight["to"])}
    assert sorted(row[0] for row in rows) == sorted(due) and due >= set(pockets), flight
    assert all(row[4] == listed[row[0]][4] for row in rows), flight
    order = [(-float(RANKS.get(row[1], row[1])), int(row[0][1:])) for row in rows]
    assert order == sorted(order), flight

# The first flight is read at the start, when all the water that was entered is still there.
first_mm = {row[1]: row[2] for row in table(sheets[0])}
for name, pocket in pockets.items():
    entered_mm = 9.17 * (pocket["bottom_cm"] - pocket["top_cm"]) * pocket["water"]
    assert float(first_mm[name]) >= entered_mm, name

assert "to 0.000 J/m2" in energy
