#!/usr/bin/env python3
"""Runs a whole runway through the built program, and checks the rules on the report that it prints.

It's run again at round times, and with pockets in a quarter of the sections, for the drill sheets.

The arguments, if any, are the numbers of sections, outlooks and days.
"""
import copy
import json
import os
import random
import re
import subprocess
import sys
import time
from collections import namedtuple
from datetime import datetime, timedelta
from pathlib import Path

from surveys import FORMAT, HOUR_MINUTES, START, outlook, section, survey_of, window

Report = namedtuple("Report", "heading inspections flights effects work energy")
RANKS = {"trace": 0, "probe": -1, "none": -2}


def make_survey(rng, sections, outlooks, days):
    def window_on(day, hour, minutes):
        return window(round(HOUR_MINUTES * (24 * day + hour)), minutes)

    ice = dict(
        top_c=(-12, -1),
        snow_mm=lambda: rng.choice([0, 0, 0, 10, 30, 70, 150]),
        dust=lambda: rng.random() ** 2,
    )
    weather = dict(sunlight=(430, 260), air_c=(-13, -6), air_swing=2.5, wind_m_s=(2, 9))

    # The shifts begin on the half hour, and the flights clear at any minute.
    return survey_of(
        shifts=[window_on(day, 6.5, 600) for day in range(days)],
        flights=[
            {"name": f"F{day}", **window_on(day, rng.uniform(5, 18), 95)} for day in range(days)
        ],
        sections=[section(rng, number, **ice) for number in range(sections)],
        outlooks=[outlook(rng, number, days, **weather) for number in range(outlooks)],
    )


def drilled(rng, undrilled):
    """Every fourth section has a pocket at any depth, and a flight is there at the start."""
    survey = copy.deepcopy(undrilled)
    for own in survey["sections"][::4]:
        top = rng.choice([0, rng.uniform(0, 40), rng.uniform(0, 320)])
        bottom = top + rng.uniform(1, 30)
        own["pockets"] = [{"top_cm": top, "bottom_cm": bottom, "water": rng.choice([0.1, 1])}]
    survey["flights"].insert(0, {"name": "F99", **window(-60, 90)})
    return survey


def run(survey, file, *options):
    """Leaves the survey in the file, for profiling."""
    Path(file).write_text(json.dumps(survey))
    began = time.monotonic()
    printed = subprocess.check_output([os.environ["PROGRAM"], *options, file], text=True)
    print(*options, f"{file}: {time.monotonic() - began:.2f} s")
    report = Report(*printed.split("\n\n"))
    assert "to 0.000 J/m2" in report.energy
    return report


def parse(text):
    return datetime.strptime(text, FORMAT)


def table(part):
    """The rows that follow a heading, each with its cells by their columns' titles."""
    lines = [re.split(r"\s{2,}", line.strip()) for line in part.splitlines()[1:]]
    return [dict(zip(lines[0], cells, strict=True)) for cells in lines[1:]]


def listed_in(report):
    return {row["section"]: row for row in table(report.inspections)}


def each_flight(survey, report):
    """Yields each flight with the text under its title, and the sections that are due for it."""
    listed = {name: parse(row["from"]) for name, row in listed_in(report).items()}
    parts = re.split(r"^F\d+, .*$", report.flights, flags=re.M)[1:]
    for flight, part in zip(survey["flights"], parts, strict=True):
        end = parse(flight["to"])
        yield flight, part, {name for name, melts in listed.items() if melts < end}


def check_jobs(survey, jobs, listed):
    cover = {own["name"]: own["snow_mm"] for own in survey["sections"]}
    last_end = START
    for job in jobs:
        start, name = parse(job["from"]), job["section"]
        end = start + timedelta(hours=1)
        assert end.strftime("%H:%M") == job["to"] and last_end <= start
        assert any(parse(s["from"]) <= start and end <= parse(s["to"]) for s in survey["shifts"])
        assert all(end <= parse(f["from"]) or parse(f["to"]) <= start for f in survey["flights"])
        cover[name] += int(job["add mm"])
        assert name in listed and cover[name] <= 100
        last_end = end


def check_report(survey, days):
    """Returns the sections that are listed."""
    report = run(survey, "survey.json")
    listed = set(listed_in(report))
    assert 0 < len(listed) < len(survey["sections"])
    assert listed == {row["section"] for row in table(report.effects)}
    for flight, names, due in each_flight(survey, report):
        assert set(re.findall(r"S\d+", names)) == due, flight

    jobs = table(report.work)
    assert len(jobs) >= 7 * days
    check_jobs(survey, jobs, listed)
    return listed


def check_round_times(survey, days, listed, step):
    jobs = table(run(survey, "survey.json", "--round", str(step)).work)
    assert len(jobs) >= 5 * days and all(parse(job["from"]).minute % step == 0 for job in jobs)
    check_jobs(survey, jobs, listed)


def check_sheets(survey):
    report = run(survey, "drilled.json", "--sheets")
    listed = listed_in(report)
    pockets = {own["name"]: own["pockets"][0] for own in survey["sections"] if "pockets" in own}
    assert {name for name, row in listed.items() if row["starts"] == "water found"} == set(pockets)
    for name, pocket in pockets.items():
        top, bottom = map(int, listed[name]["depth cm"].split("-"))
        assert top <= pocket["top_cm"] and pocket["bottom_cm"] <= bottom

    def rank(row):
        return -float(RANKS.get(row["water mm"], row["water mm"])), int(row["section"][1:])

    sheets = [(flight, table(part), due) for flight, part, due in each_flight(survey, report)]
    for flight, rows, due in sheets:
        assert sorted(row["section"] for row in rows) == sorted(due) and due >= set(pockets), flight
        assert all(row["depth cm"] == listed[row["section"]]["depth cm"] for row in rows), flight
        assert rows == sorted(rows, key=rank), flight

    # The first flight is read at the start, when all the water that was entered is still there.
    _, first_rows, _ = sheets[0]
    first_mm = {row["section"]: row["water mm"] for row in first_rows}
    for name, pocket in pockets.items():
        entered_mm = 9.17 * (pocket["bottom_cm"] - pocket["top_cm"]) * pocket["water"]
        assert float(first_mm[name]) >= entered_mm, name


def main(sections=600, outlooks=8, days=10):
    print(f"{sections} sections, {outlooks} outlooks, {days} days")
    rng = random.Random(1)
    survey = make_survey(rng, sections, outlooks, days)
    listed = check_report(survey, days)
    for step in (15, 60):
        check_round_times(survey, days, listed, step)
    check_sheets(drilled(rng, survey))


main(*map(int, sys.argv[1:]))
