// Builds the parts of a survey, for the tests of every module.
import ./survey { Pocket, Probe, Section }

// Its first probe reads `temp_c` at 10 cm. Each deeper one is a depth and a temperature, and with
// none of those all of its ice is as warm as the first.
pub fn section(
  name: Str,
  temp_c: F64,
  dust: F64 = 0.0,
  snow_mm: Int = 0,
  deeper: [(F64, F64)] = [],
  pockets: [Pocket] = [],
) -> Section {
  readings = [(10.0, temp_c)] + deeper
  probes = readings.map(((depth_cm, reading)) => Probe { depth_cm, temp_c: reading })
  Section { name, snow_mm, dust, probes, pockets }
}

pub fn pocket(top_cm: F64, bottom_cm: F64, water: F64) -> Pocket {
  Pocket { top_cm, bottom_cm, water }
}
