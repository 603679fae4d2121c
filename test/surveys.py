"""Draws random surveys for the scripts.

Each script has its own ranges. A seed has to go on giving the same survey, since midsummer.py keeps
a digest of its report and README.md gives their times, so keep the order in which numbers are drawn.
"""
import math
from datetime import datetime, timedelta

START = datetime(2027, 1, 10)
FORMAT = "%Y-%m-%d %H:%M"
HOUR_MINUTES, DAY_MINUTES = 60, 1440


def time_at(minutes):
    return (START + timedelta(minutes=minutes)).strftime(FORMAT)


def window(start, minutes):
    """The times of a shift or a flight that begins `start` minutes into the survey."""
    return {"from": time_at(start), "to": time_at(start + minutes)}


def section(rng, number, top_c, snow_mm, dust, probes=lambda top: [(10, top), (200, top - 6)]):
    """`top_c` is the range of the temperature near the top.

    `snow_mm` and `dust` draw those fields, and `probes` gives each probe's depth and temperature.
    """
    top = rng.uniform(*top_c)
    return {
        "name": f"S{number}",
        "snow_mm": snow_mm(),
        "dust": dust(),
        "probes": [{"depth_cm": depth, "temp_c": temp} for depth, temp in probes(top)],
    }


def outlook(rng, number, days, sunlight, air_c, air_swing, wind_m_s):
    """Each day has its own cloud, and its air and wind from those ranges.

    The sunlight under a clear sky has a mean and a daily swing. It and the air peak at 13:00.
    """
    mean, swing = sunlight
    daily = [(rng.random(), rng.uniform(*air_c), rng.uniform(*wind_m_s)) for _ in range(days)]
    hours = [(*day, math.cos((hour - 13) * math.pi / 12)) for day in daily for hour in range(24)]
    return {
        "name": f"outlook {number}",
        "sunlight_w_m2": [(mean + swing * sun) * (1 - 0.6 * cloud**2) for cloud, _, _, sun in hours],
        "air_c": [air + air_swing * sun for _, air, _, sun in hours],
        "wind_m_s": [wind for _, _, wind, _ in hours],
        "cloud": [cloud for cloud, _, _, _ in hours],
    }


def survey_of(shifts, flights, sections, outlooks, layer_mm=20):
    return {
        "start": time_at(0),
        "spreading": {"layer_mm": layer_mm, "max_cover_mm": 100},
        "shifts": shifts,
        "flights": flights,
        "sections": sections,
        "outlooks": outlooks,
    }
