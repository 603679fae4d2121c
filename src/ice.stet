// A column of ice: its cells, how warm they start and how much light each one catches.
// Units are SI, except that temperatures are in degrees Celsius, so ice melts at 0.
import ./survey { Probe, Section }

pub const density = 917.0
pub const conductivity = 2.2
pub const specific_heat = 2050.0  // Meltwater is given the same one.
pub const latent_heat = 334_000.0

// Cells thicken with depth, from 3 cm at the top, and reach 3.5 m.
pub const cells = 24
pub const thickness: [F64; cells] = per_cell(cell => 0.03 * F64(1.12).powi(cell))

// How fast visible light fades, per metre.
const clean_extinction = 2.5
const dusty_extinction = 7.5

pub data Column {
  temperature: [F64; cells],
  light_share: [F64; cells],  // of the visible light that enters the ice
  dust: F64,
  snow_mm: Int,
}

pub fn Column.new(section: Section) -> Column {
  probes = section.probes.sorted_by(probe => probe.depth_cm)
  extinction = blend(clean_extinction, dusty_extinction, section.dust)

  // The last cell takes all the light that's left.
  Column {
    temperature: per_cell(cell => min(temperature_at(probes, 100.0 * middle_of(cell)), 0.0)),
    light_share: per_cell(cell => {
      passed_on = if cell == cells - 1 { 0.0 } else { (-extinction * top_of(cell + 1)).exp() }
      (-extinction * top_of(cell)).exp() - passed_on
    }),
    dust: section.dust,
    snow_mm: section.snow_mm,
  }
}

pub fn top_of(cell: Int) -> F64 { thickness[..cell].sum() }

pub fn middle_of(cell: Int) -> F64 { top_of(cell) + thickness[cell] / 2.0 }

pub inline fn blend(from: F64, to: F64, share: F64) -> F64 { from + (to - from) * share }

pub fn per_cell(value: fn(Int) -> F64) -> [F64; cells] {
  var values = [0.0; cells]
  for cell in 0..cells { values[cell] = value(cell) }
  values
}

// Follows a straight line between probes, and holds the first and last readings beyond them.
fn temperature_at(sorted_probes: [Probe], depth_cm: F64) -> F64 {
  next = sorted_probes.find_where(probe => probe.depth_cm > depth_cm)
    else return sorted_probes[sorted_probes.size - 1].temp_c
  below = sorted_probes[next]
  if next == 0 { return below.temp_c }
  above = sorted_probes[next - 1]
  blend(above.temp_c, below.temp_c, (depth_cm - above.depth_cm) / (below.depth_cm - above.depth_cm))
}
