// Builds the parts of a survey, for the tests of every module.
import math { pi }
import random
import ./survey { Outlook, Pocket, Probe, Section }

// Its first probe reads `temp_c` at 10 cm. Each deeper one is a depth and a temperature, and with
// none of those all of its ice is as warm as the first.
pub fn section(
  name: Str,
  temp_c: F64,
  dust: F64 = 0.0,
  snow_mm: Int = 0,
  deeper: [(F64, F64)] = [],
  pockets: [Pocket] = [],
) -> Section {
  readings = [(10.0, temp_c)] + deeper
  probes = readings.map(((depth_cm, reading)) => Probe { depth_cm, temp_c: reading })
  Section { name, snow_mm, dust, probes, pockets }
}

pub fn pocket(top_cm: F64, bottom_cm: F64, water: F64) -> Pocket {
  Pocket { top_cm, bottom_cm, water }
}

// It's named after its weather, since no two of a survey's outlooks may have one name.
pub fn steady(
  sunlight: F64,
  air_c: F64,
  wind: F64 = 4.0,
  cloud: F64 = 0.0,
  hours: Size = 12,
) -> Outlook {
  Outlook {
    name: "{sunlight} W/m2, {air_c} C, {wind} m/s, cloud {cloud}",
    sunlight_w_m2: List.filled(hours, sunlight),
    air_c: List.filled(hours, air_c),
    wind_m_s: List.filled(hours, wind),
    cloud: List.filled(hours, cloud),
  }
}

// Adds a daily swing to the sunlight and the air, which peaks at 13:00.
pub fn with_daily_swing(take outlook: Outlook, sunlight: F64, air_c: F64) -> Outlook {
  for hour in 0..outlook.air_c.size {
    swing = (F64(hour - 13) * pi / 12.0).cos()
    outlook.sunlight_w_m2[hour] = (outlook.sunlight_w_m2[hour] + sunlight * swing).round()
    outlook.air_c[hour] = (10.0 * (outlook.air_c[hour] + air_c * swing)).round() / 10.0
  }

  outlook
}

// Weather around the melting point, which is new in every hour. Some tests keep a seed that once
// found a fault, and would lose their case if this drew its numbers differently.
pub fn any_outlook(
  edit rng: random.Rng,
  name: Str,
  hours: Size,
  most_sunlight: F64 = 1200.0,
) -> Outlook {
  Outlook {
    name,
    sunlight_w_m2: List.filled_by(hours, _ => most_sunlight * rng.float()),
    air_c: List.filled_by(hours, _ => 6.0 - 20.0 * rng.float()),
    wind_m_s: List.filled_by(hours, _ => 10.0 * rng.float()),
    cloud: List.filled_by(hours, _ => rng.float()),
  }
}
