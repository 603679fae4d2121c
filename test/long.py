#!/usr/bin/env python3
"""Runs sixty years of the harshest weather that a survey allows, to see that energy still balances."""
import json
import os
import subprocess

HOURS = 60 * 365 * 24
survey = {
    "start": "2027-01-10 00:00",
    "spreading": {"layer_mm": 20, "max_cover_mm": 0},
    "shifts": [],
    "flights": [],
    "sections": [
        {"name": f"S{snow}", "snow_mm": snow, "dust": 1, "probes": [{"depth_cm": 0, "temp_c": -100}]}
        for snow in (0, 2000)
    ],
    "outlooks": [
        {
            "name": "furnace",
            "sunlight_w_m2": [2000] * HOURS,
            "air_c": [30] * HOURS,
            "wind_m_s": [0] * HOURS,
            "cloud": [1] * HOURS,
        }
    ],
}
report = subprocess.check_output([os.environ["PROGRAM"]], input=json.dumps(survey), text=True)
assert "Energy balances in every column" in report

# The whole column melts once: 3.545 m of ice is 3250.5 mm of water.
assert "3250.5" in report

# With an hour to give out, the planner's own runs are just as long, and are checked too.
survey["spreading"]["max_cover_mm"] = 20
survey["shifts"] = [{"from": "2027-01-10 00:00", "to": "2027-01-10 01:00"}]
report = subprocess.check_output([os.environ["PROGRAM"]], input=json.dumps(survey), text=True)
assert "of 1 free hour" in report and "Energy balances in every column" in report

# A column that starts as water gives it all up in the cold. The sheets log every hour of that.
survey["outlooks"][0].update(name="night", sunlight_w_m2=[0] * HOURS, air_c=[-100] * HOURS)
survey["shifts"] = []
survey["flights"] = [
    {"name": "long", "from": "2027-01-10 00:00", "to": "2086-01-10 00:00"},
    {"name": "last", "from": "2086-01-10 00:00", "to": "2086-01-10 01:00"},
]
for section in survey["sections"]:
    section["pockets"] = [{"top_cm": 0, "bottom_cm": 350, "water": 1}]
command = [os.environ["PROGRAM"], "--sheets"]
report = subprocess.check_output(command, input=json.dumps(survey), text=True)
rows = [line.split() for line in report.splitlines() if line.startswith("  S")]
assert [row[1] for row in rows] == ["3209.5", "3209.5", "none", "none"]
assert "Energy balances in every column" in report and "WHERE SNOW" not in report
