#!/usr/bin/env python3
"""Has audit/main.stet check the plans that are printed for large and awkward surveys.

The arguments, if any, are the first seed and the number of random surveys.
"""
import json
import math
import os
import random
import re
import subprocess
import sys
from datetime import datetime, timedelta
from pathlib import Path

FIRST_SEED, SURVEYS = map(int, sys.argv[1:] or [0, 60])
START = datetime(2027, 1, 10)
PLANNER, AUDIT = os.path.abspath("planner"), os.path.abspath("audit")

# The ranges of a day's air and of a section's top probe. In a thaw the snow melts too, and a layer
# can do harm.
MARGINAL, MIDSUMMER, THAW = ((-16, -8), (-9, -3)), ((-12, -4), (-8, -1)), ((-6, 5), (-3, 0.2))


def time_at(minutes):
    return (START + timedelta(minutes=minutes)).strftime("%Y-%m-%d %H:%M")


def window(start, minutes):
    return {"from": time_at(start), "to": time_at(start + minutes)}


def section(rng, number, top_range):
    top = rng.uniform(*top_range)
    return {
        "name": f"S{number}",
        "snow_mm": rng.choice([0, rng.randrange(20), rng.randrange(110)]),
        "dust": rng.random(),
        "probes": [{"depth_cm": 10, "temp_c": top}, {"depth_cm": 200, "temp_c": top - 6}],
    }


def outlook(rng, number, days, air_range):
    daily = [(rng.random(), rng.uniform(*air_range), rng.uniform(0, 9)) for _ in range(days)]
    hours = [(*day, math.cos((hour - 13) * math.pi / 12)) for day in daily for hour in range(24)]
    return {
        "name": f"outlook {number}",
        "sunlight_w_m2": [(475 + 300 * sun) * (1 - 0.6 * cloud**2) for cloud, _, _, sun in hours],
        "air_c": [air + 3 * sun for _, air, _, sun in hours],
        "wind_m_s": [wind for _, _, wind, _ in hours],
        "cloud": [cloud for cloud, _, _, _ in hours],
    }


def make_survey(rng, sections, outlooks, days, climate, shift_hours, layer_mm):
    air_range, top_range = climate
    return {
        "start": time_at(0),
        "spreading": {"layer_mm": layer_mm, "max_cover_mm": 100},
        "shifts": [
            window(1440 * day + rng.randrange(720), 60 * shift_hours) for day in range(days)
        ],
        "flights": [
            {"name": f"F{day}", **window(1440 * day + rng.randrange(1300), 95)}
            for day in range(0, days, 2)
        ],
        "sections": [section(rng, number, top_range) for number in range(sections)],
        "outlooks": [outlook(rng, number, days, air_range) for number in range(outlooks)],
    }


def random_survey(rng):
    survey = make_survey(
        rng,
        sections=rng.choice([3, 9, 25, 70]),
        outlooks=rng.choice([1, 3, 8, 9, 17]),
        days=rng.randint(2, 6),
        climate=rng.choice([MARGINAL, MIDSUMMER, THAW]),
        shift_hours=rng.choice([2, 8, 24]),
        layer_mm=rng.choice([2, 10, 20, 50]),
    )

    # Twins tie for every hour, and near twins differ by less than a bound can tell.
    for original in rng.sample(survey["sections"], rng.choice([0, 3])):
        for number, change in enumerate([0, 1e-5, 1e-3]):
            twin = {"name": f"{original['name']}-{number}", "dust": original["dust"] * (1 - change)}
            survey["sections"].insert(rng.randrange(3), {**original, **twin})
    return survey


def drilled_survey(rng):
    survey = random_survey(rng)
    for own in survey["sections"][::2]:
        top = rng.choice([0, rng.uniform(0, 40), rng.uniform(0, 320)])
        water = rng.choice([1, rng.uniform(0.01, 1)])
        own["pockets"] = [{"top_cm": top, "bottom_cm": top + rng.uniform(1, 30), "water": water}]
    return survey


def printed_jobs(survey, options):
    Path("survey.json").write_text(json.dumps(survey))
    command = [PLANNER, *options, "survey.json"]
    reports = {
        subprocess.check_output(command, env={"STET_CORES": cores}, text=True)
        for cores in ("1", "4", "16")
    }
    assert len(reports) == 1, "the report depends on the number of cores"
    count, rows = re.search(r"SNOW-SPREADING: (\d+) .*\n((?:.+\n)*)", reports.pop()).groups()
    jobs = [re.split(r"\s{2,}", row) for row in rows.splitlines()[1:]]
    assert len(jobs) == int(count)
    return [{"from": start, "section": name} for start, _, name, _ in jobs]


def complaint(jobs, options=()):
    command = [AUDIT, *options, "survey.json"]
    done = subprocess.run(command, input=json.dumps(jobs), text=True, capture_output=True)
    assert (done.returncode == 0) == (done.stderr == ""), done
    return done.stderr


def check(label, survey, options=()):
    jobs = printed_jobs(survey, options)
    found = complaint(jobs, options)
    assert not found, f"{label}: {found}"
    return jobs


# $PROGRAM may be a development build, which is fifty times slower.
project = Path(__file__).resolve().parent.parent
for source, program in (("src/main.stet", PLANNER), ("audit/main.stet", AUDIT)):
    subprocess.run(["stet", "build", source, "-o", program], cwd=project, check=True)

# The audit has to notice a bad plan.
survey = make_survey(random.Random(0), 20, 3, 2, MIDSUMMER, 8, 20)
survey["sections"].append({**survey["sections"][0], "name": "buried", "snow_mm": 500})
first, *others = check("the first survey", survey)
assert "would prevent more on" in complaint(others)
assert "prevents no melt" in complaint([{**first, "section": "buried"}, *others])

jobs = 0
for seed in range(FIRST_SEED, FIRST_SEED + SURVEYS):
    jobs += len(check(f"seed {seed}", random_survey(random.Random(seed))))
assert jobs > 10 * SURVEYS

for seed in range(FIRST_SEED, FIRST_SEED + SURVEYS // 6):
    check(f"seed {seed} with pockets", drilled_survey(random.Random(seed)))

for seed, step in enumerate(["5", "10", "15", "30", "60"], FIRST_SEED):
    survey = {**random_survey(random.Random(seed)), "start": time_at(17)}
    check(f"seed {seed} with --round {step}", survey, ["--round", step])

whole_runway = make_survey(random.Random(FIRST_SEED), 800, 20, 14, MIDSUMMER, 8, 20)
assert len(check("the whole runway", whole_runway)) > 90
