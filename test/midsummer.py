#!/usr/bin/env python3
"""Times a midsummer survey of a whole runway, and checks that its report hasn't changed.

The survey is left in survey.json, for profiling.
"""
import hashlib
import json
import math
import os
import random
import subprocess
import time
from datetime import datetime, timedelta

SECTIONS, OUTLOOKS, DAYS = 800, 20, 14
START = datetime(2027, 1, 10)
FORMAT = "%Y-%m-%d %H:%M"

# Of the last report that was read and accepted. If a change to the rules moves it, compare the two.
DIGEST = "46d916a315817aa6508d38ce5ad75c8bbc1fa0b88d2d47588a6b84c8707971c8"

rng = random.Random(2)


def window(start_hour, hours):
    start = START + timedelta(hours=start_hour)
    return {"from": start.strftime(FORMAT), "to": (start + timedelta(hours=hours)).strftime(FORMAT)}


def section(number):
    top = rng.uniform(-8, -1)
    return {
        "name": f"S{number}",
        "snow_mm": int(81 * rng.random()),
        "dust": round(rng.random(), 3),
        "probes": [
            {"depth_cm": depth, "temp_c": round(top - colder + rng.uniform(-0.3, 0.3), 2)}
            for depth, colder in ((10, 0), (50, 1.5), (100, 3), (200, 6))
        ],
    }


def outlook(number):
    days = [(rng.random(), rng.uniform(-12, -4), rng.uniform(2, 8)) for _ in range(DAYS)]
    hours = [(*day, math.cos((hour - 13) * math.pi / 12)) for day in days for hour in range(24)]
    return {
        "name": f"outlook {number}",
        "sunlight_w_m2": [
            round((475 + 250 * sun) * (1 - 0.6 * cloud**2), 1) for cloud, _, _, sun in hours
        ],
        "air_c": [round(air + 2 * sun, 2) for _, air, _, sun in hours],
        "wind_m_s": [round(wind, 1) for _, _, wind, _ in hours],
        "cloud": [round(cloud, 2) for cloud, _, _, _ in hours],
    }


survey = {
    "start": START.strftime(FORMAT),
    "spreading": {"layer_mm": 20, "max_cover_mm": 100},
    "shifts": [window(24 * day + 6, 12) for day in range(DAYS)],
    "flights": [{"name": f"F{day}", **window(24 * day + 11, 2)} for day in range(1, DAYS, 2)],
    "sections": [section(number) for number in range(SECTIONS)],
    "outlooks": [outlook(number) for number in range(OUTLOOKS)],
}
with open("survey.json", "w") as file:
    json.dump(survey, file)

began = time.monotonic()
report = subprocess.check_output([os.environ["PROGRAM"], "survey.json"])
seconds = time.monotonic() - began
listed = len(report.split(b"\n\n")[1].splitlines()) - 2
print(f"{listed} of {SECTIONS} sections melt: {seconds:.2f} s")
assert hashlib.sha256(report).hexdigest() == DIGEST
