#!/usr/bin/env python3
"""Audits the plan for a whole runway. Run it in an empty folder after a change to the planner.

The argument, if any, is the survey's seed.
"""
import random
import sys
from pathlib import Path

sys.path.insert(0, str(Path(__file__).resolve().parent.parent / "test"))
from auditing import MIDSUMMER, build, check, make_survey

[SEED] = map(int, sys.argv[1:] or [0])

build()
whole_runway = make_survey(random.Random(SEED), 800, 20, 14, MIDSUMMER, 8, 20)
assert len(check("the whole runway", whole_runway)) > 90
