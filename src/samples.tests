// Builds the parts of a survey, for the tests of every module.
import math { pi }
import random
import ./survey { Flight, Outlook, Pocket, Probe, Section, Shift, Spreading, Survey }
import ./times { Time }

// It starts at midnight on 10 January 2027, and has no flights. It has one shift from the start if
// `shift_minutes` is given, and otherwise none.
pub fn survey_of(
  sections: [Section],
  outlooks: [Outlook],
  shift_minutes: Int? = none,
  max_cover_mm: Int = 60,
) -> Survey {
  var shifts = List<Shift>()
  if shift_minutes is some(minutes) { shifts.push(shift(after_start(0), after_start(minutes))) }
  spreading = Spreading { layer_mm: 20, max_cover_mm }
  Survey { start: after_start(0), spreading, shifts, flights: [], sections, outlooks }
}

// A time on a day of that January.
pub fn at(clock: Str, day: Int = 10) -> Time {
  Time.read("2027-01-{day.zero_pad(2)} {clock}") else panic("it's a time")
}

// Counts from the start that `survey_of` gives.
pub fn after_start(minutes: Int) -> Time { Time { minute: at("00:00").minute + minutes } }

pub fn shift(from: Time, to: Time) -> Shift { Shift { from, to } }

pub fn flight(name: Str, from: Time, to: Time) -> Flight { Flight { name, from, to } }

// Its first probe reads `temp_c` at 10 cm. Each deeper one is a depth and a temperature, and with
// none of those all of its ice is as warm as the first.
pub fn section(
  name: Str,
  temp_c: F64,
  dust: F64 = 0.0,
  snow_mm: Int = 0,
  deeper: [(F64, F64)] = [],
  pockets: [Pocket] = [],
) -> Section {
  readings = [(10.0, temp_c)] + deeper
  probes = readings.map(((depth_cm, reading)) => Probe { depth_cm, temp_c: reading })
  Section { name, snow_mm, dust, probes, pockets }
}

pub fn pocket(top_cm: F64, bottom_cm: F64, water: F64) -> Pocket {
  Pocket { top_cm, bottom_cm, water }
}

// It's named after its weather, since no two of a survey's outlooks may have one name.
pub fn steady(
  sunlight: F64,
  air_c: F64,
  wind: F64 = 4.0,
  cloud: F64 = 0.0,
  hours: Size = 12,
) -> Outlook {
  Outlook {
    name: "{sunlight} W/m2, {air_c} C, {wind} m/s, cloud {cloud}",
    sunlight_w_m2: List.filled(hours, sunlight),
    air_c: List.filled(hours, air_c),
    wind_m_s: List.filled(hours, wind),
    cloud: List.filled(hours, cloud),
  }
}

pub const cold_night = steady(0.0, -10.0, 5.0, cloud: 1.0)

// Adds a daily swing to the sunlight and the air, which peaks at 13:00.
pub fn with_daily_swing(take outlook: Outlook, sunlight: F64, air_c: F64) -> Outlook {
  for hour in 0..outlook.air_c.size {
    swing = (F64(hour - 13) * pi / 12.0).cos()
    outlook.sunlight_w_m2[hour] = (outlook.sunlight_w_m2[hour] + sunlight * swing).round()
    outlook.air_c[hour] = (10.0 * (outlook.air_c[hour] + air_c * swing)).round() / 10.0
  }

  outlook
}

// Up to 20 hours of weather around the melting point, with an early shift and a later one.
pub fn any_survey(edit rng: random.Rng, most_sections: Size) -> Survey {
  hours = 1 + rng.below(20)
  var sections = List.filled_by(1 + rng.below(most_sections), i => {
    section("{i}", 0.3 - 3.0 * rng.float(), rng.float(), [0, 0, 3, 25][rng.below(4)])
  })

  // Twins tie for every hour.
  if rng.below(3) == 0 { sections.push(Section { ..sections[0], name: "twin" }) }
  outlooks = List.filled_by(1 + rng.below(3), i => any_outlook(edit rng, "{i}", hours))
  var survey = survey_of(sections, outlooks, shift_minutes: 60 + rng.below(130))
  late = rng.below(60 * hours)
  survey.shifts.push(shift(after_start(late), after_start(late + 120)))
  survey.spreading.layer_mm = [2, 20, 30][rng.below(3)]
  survey
}

// Weather around the melting point, which is new in every hour. Some tests keep a seed that once
// found a fault, and would lose their case if this drew its numbers differently.
pub fn any_outlook(
  edit rng: random.Rng,
  name: Str,
  hours: Size,
  most_sunlight: F64 = 1200.0,
) -> Outlook {
  Outlook {
    name,
    sunlight_w_m2: List.filled_by(hours, _ => most_sunlight * rng.float()),
    air_c: List.filled_by(hours, _ => 6.0 - 20.0 * rng.float()),
    wind_m_s: List.filled_by(hours, _ => 10.0 * rng.float()),
    cloud: List.filled_by(hours, _ => rng.float()),
  }
}

// Gives pockets to about two thirds of the sections.
pub fn drill_some(edit survey: Survey, edit rng: random.Rng) {
  for edit own in survey.sections {
    if rng.below(3) > 0 { own.pockets = any_pockets(edit rng) }
  }
}

// Up to four pockets in any order, some of which touch. They may be thin, deep or all water.
pub fn any_pockets(edit rng: random.Rng) -> List<Pocket> {
  deepest = [5.0, 40.0, 350.0][rng.below(3)]
  var ends = List.filled_by(2 + rng.below(4), _ => deepest * rng.float()).sorted_by(cm => cm)
  if rng.below(4) == 0 { ends[0] = 0.0 }
  if rng.below(4) == 0 { ends[ends.size - 1] = deepest }
  var pockets = List<Pocket>()
  for i in 1..ends.size {
    water = [1.0, 0.02, 1.0 - rng.float()][rng.below(3)]
    if i == 1 or rng.below(2) == 0 {
      pockets.push(Pocket { top_cm: ends[i - 1], bottom_cm: ends[i], water })
    }
  }

  rng.shuffle(edit pockets)
  pockets
}
