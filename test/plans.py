#!/usr/bin/env python3
"""Audits the plans that are printed for awkward surveys. slow/whole_runway.py does a large one.

The arguments, if any, are the first seed and the number of random surveys.
"""
import random
import sys

from auditing import MARGINAL, MIDSUMMER, THAW, build, check, complaint, make_survey
from surveys import time_at

FIRST_SEED, SURVEYS = map(int, sys.argv[1:] or [0, 60])


def random_survey(rng):
    survey = make_survey(
        rng,
        sections=rng.choice([3, 9, 25, 70]),
        outlooks=rng.choice([1, 3, 8, 9, 17]),
        days=rng.randint(2, 6),
        climate=rng.choice([MARGINAL, MIDSUMMER, THAW]),
        shift_hours=rng.choice([2, 8, 24]),
        layer_mm=rng.choice([2, 10, 20, 50]),
    )

    # Twins tie for every hour, and near twins differ by less than a bound can tell.
    for original in rng.sample(survey["sections"], rng.choice([0, 3])):
        for number, change in enumerate([0, 1e-5, 1e-3]):
            twin = {"name": f"{original['name']}-{number}", "dust": original["dust"] * (1 - change)}
            survey["sections"].insert(rng.randrange(3), {**original, **twin})
    return survey


def drilled_survey(rng):
    survey = random_survey(rng)
    for own in survey["sections"][::2]:
        top = rng.choice([0, rng.uniform(0, 40), rng.uniform(0, 320)])
        water = rng.choice([1, rng.uniform(0.01, 1)])
        own["pockets"] = [{"top_cm": top, "bottom_cm": top + rng.uniform(1, 30), "water": water}]
    return survey


build()

# The audit has to notice a bad plan.
survey = make_survey(random.Random(0), 20, 3, 2, MIDSUMMER, 8, 20)
survey["sections"].append({**survey["sections"][0], "name": "buried", "snow_mm": 500})
first, *others = check("the first survey", survey)
assert "would prevent more on" in complaint(others)
assert "prevents no melt" in complaint([{**first, "section": "buried"}, *others])

jobs = 0
for seed in range(FIRST_SEED, FIRST_SEED + SURVEYS):
    jobs += len(check(f"seed {seed}", random_survey(random.Random(seed))))
assert jobs > 10 * SURVEYS

for seed in range(FIRST_SEED, FIRST_SEED + SURVEYS // 6):
    check(f"seed {seed} with pockets", drilled_survey(random.Random(seed)))

for seed, step in enumerate(["5", "10", "15", "30", "60"], FIRST_SEED):
    survey = {**random_survey(random.Random(seed)), "start": time_at(17)}
    check(f"seed {seed} with --round {step}", survey, ["--round", step])
