#!/usr/bin/env python3
"""Times a midsummer survey of a whole runway, and checks that its report hasn't changed.

The survey is left in survey.json, for profiling.
"""
import hashlib
import json
import os
import random
import subprocess
import time

from surveys import DAY_MINUTES, HOUR_MINUTES, outlook, section, survey_of, window

SECTIONS, OUTLOOKS, DAYS = 800, 20, 14

# Of the last report that was read and accepted. If a change to the rules moves it, compare the two.
DIGEST = "46d916a315817aa6508d38ce5ad75c8bbc1fa0b88d2d47588a6b84c8707971c8"

rng = random.Random(2)


def four_probes(top):
    return [
        (depth, round(top - colder + rng.uniform(-0.3, 0.3), 2))
        for depth, colder in ((10, 0), (50, 1.5), (100, 3), (200, 6))
    ]


def rounded(weather):
    """As a forecaster would write it."""
    for field, places in {"sunlight_w_m2": 1, "air_c": 2, "wind_m_s": 1, "cloud": 2}.items():
        weather[field] = [round(value, places) for value in weather[field]]
    return weather


def hours_on(day, first_hour, hours):
    return window(DAY_MINUTES * day + HOUR_MINUTES * first_hour, HOUR_MINUTES * hours)


ICE = dict(
    top_c=(-8, -1),
    snow_mm=lambda: int(81 * rng.random()),
    dust=lambda: round(rng.random(), 3),
    probes=four_probes,
)
WEATHER = dict(sunlight=(475, 250), air_c=(-12, -4), air_swing=2, wind_m_s=(2, 8))
survey = survey_of(
    shifts=[hours_on(day, 6, 12) for day in range(DAYS)],
    flights=[{"name": f"F{day}", **hours_on(day, 11, 2)} for day in range(1, DAYS, 2)],
    sections=[section(rng, number, **ICE) for number in range(SECTIONS)],
    outlooks=[rounded(outlook(rng, number, DAYS, **WEATHER)) for number in range(OUTLOOKS)],
)
with open("survey.json", "w") as file:
    json.dump(survey, file)

began = time.monotonic()
report = subprocess.check_output([os.environ["PROGRAM"], "survey.json"])
seconds = time.monotonic() - began
listed = len(report.split(b"\n\n")[1].splitlines()) - 2
print(f"{listed} of {SECTIONS} sections melt: {seconds:.2f} s")
assert hashlib.sha256(report).hexdigest() == DIGEST
