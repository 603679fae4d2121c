"""Has audit/main.stet check the plan that's printed for a survey. It works in the current folder."""
import json
import os
import re
import subprocess
from pathlib import Path

from surveys import DAY_MINUTES, HOUR_MINUTES, outlook, section, survey_of, window

PLANNER, AUDIT = os.path.abspath("planner"), os.path.abspath("audit")

# The ranges of a day's air and of a section's top probe. In a thaw the snow melts too, and a layer
# can do harm.
MARGINAL, MIDSUMMER, THAW = ((-16, -8), (-9, -3)), ((-12, -4), (-8, -1)), ((-6, 5), (-3, 0.2))


def make_survey(rng, sections, outlooks, days, climate, shift_hours, layer_mm):
    air_c, top_c = climate
    ice = dict(
        top_c=top_c,
        snow_mm=lambda: rng.choice([0, rng.randrange(20), rng.randrange(110)]),
        dust=rng.random,
    )
    weather = dict(sunlight=(475, 300), air_c=air_c, air_swing=3, wind_m_s=(0, 9))
    return survey_of(
        shifts=[
            window(DAY_MINUTES * day + rng.randrange(720), HOUR_MINUTES * shift_hours)
            for day in range(days)
        ],
        flights=[
            {"name": f"F{day}", **window(DAY_MINUTES * day + rng.randrange(1300), 95)}
            for day in range(0, days, 2)
        ],
        sections=[section(rng, number, **ice) for number in range(sections)],
        outlooks=[outlook(rng, number, days, **weather) for number in range(outlooks)],
        layer_mm=layer_mm,
    )


def build():
    """$PROGRAM may be a development build, which is fifty times slower."""
    project = Path(__file__).resolve().parent.parent
    for source, program in (("src/main.stet", PLANNER), ("audit/main.stet", AUDIT)):
        subprocess.run(["stet", "build", source, "-o", program], cwd=project, check=True)


def printed_jobs(survey, options):
    Path("survey.json").write_text(json.dumps(survey))
    command = [PLANNER, *options, "survey.json"]
    reports = {
        subprocess.check_output(command, env={"STET_CORES": cores}, text=True)
        for cores in ("1", "4", "16")
    }
    assert len(reports) == 1, "the report depends on the number of cores"
    count, rows = re.search(r"SNOW-SPREADING: (\d+) .*\n((?:.+\n)*)", reports.pop()).groups()
    jobs = [re.split(r"\s{2,}", row) for row in rows.splitlines()[1:]]
    assert len(jobs) == int(count)
    return [{"from": start, "section": name} for start, _, name, _ in jobs]


def complaint(jobs, options=()):
    command = [AUDIT, *options, "survey.json"]
    done = subprocess.run(command, input=json.dumps(jobs), text=True, capture_output=True)
    assert (done.returncode == 0) == (done.stderr == ""), done
    return done.stderr


def check(label, survey, options=()):
    jobs = printed_jobs(survey, options)
    found = complaint(jobs, options)
    assert not found, f"{label}: {found}"
    return jobs
