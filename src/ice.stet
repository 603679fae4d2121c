// A column of ice: its cells, how warm and wet they start and how much light each one catches.
// Units are SI, except that temperatures are in degrees Celsius, so ice melts at 0.
import ./survey { Pocket, Probe, Section }

pub const density = 917.0
pub const conductivity = 2.2
pub const specific_heat = 2050.0  // Meltwater is given the same one.
pub const latent_heat = 334_000.0

// Cells thicken with depth, from 3 cm at the top, and reach 3.5 m.
pub const cells = 24
pub const thickness: [F64; cells] = per_cell(cell => 0.03 * F64(1.12).powi(cell))

// The top of each cell, and then the bottom of the last. They're rounded to the decimals that the
// crew would write, so that a pocket which begins on an edge doesn't reach into the cell above.
const edges_cm = List.filled_by(cells + 1, cell => (1e14 * top_of(cell)).round() / 1e12)

// The ice is stepped explicitly. A test checks that the step is too short for a cell to overshoot.
pub const steps_per_hour = 15
pub const step_seconds = 3600.0 / F64(steps_per_hour)

pub const melting_range = latent_heat / specific_heat
pub const cell_mass = per_cell(cell => density * thickness[cell])

// How many degrees a cell gains in a step from 1 W/m².
pub const step_gain = per_cell(cell => step_seconds / (cell_mass[cell] * specific_heat))

// No heat crosses the bottom of the column.
pub const conductance_below = per_cell(cell => {
  if cell == cells - 1 { return 0.0 }
  conductivity / (middle_of(cell + 1) - middle_of(cell))
})

// If a frozen cell's neighbors are at 0 or below, it's sure to stay frozen for an hour in which
// light adds less than this share of its cold in each step. That allows for the cold it could lose
// to them, and 1% for rounding. The top cell's neighbor is the cover, which may be warmer.
pub const safe_light_share = per_cell(cell => {
  if cell == 0 { return 0.0 }
  kept = 1.0 - step_gain[cell] * (conductance_below[cell - 1] + conductance_below[cell])
  0.99 * kept.powi(steps_per_hour) / F64(steps_per_hour)
})

// How fast visible light fades, per metre.
const clean_extinction = 2.5
const dusty_extinction = 7.5

pub data Column {
  temperature: [F64; cells],
  water_share: [F64; cells],  // of each cell's mass, from the pockets that were found
  light_share: [F64; cells],  // of the visible light that enters the ice
  dust: F64,
  snow_mm: Int,
}

pub fn Column.new(section: Section) -> Column {
  probes = section.probes.sorted_by(probe => probe.depth_cm)
  pockets = section.pockets.sorted_by(pocket => pocket.top_cm)
  extinction = blend(clean_extinction, dusty_extinction, section.dust)

  // The last cell takes all the light that's left.
  Column {
    temperature: per_cell(cell => {
      if pockets.any(pocket => cm_inside(pocket, cell) > 0.0) { return 0.0 }
      min(temperature_at(probes, 100.0 * middle_of(cell)), 0.0)
    }),
    water_share: per_cell(cell => water_share(pockets, cell)),
    light_share: per_cell(cell => {
      passed_on = if cell == cells - 1 { 0.0 } else { (-extinction * top_of(cell + 1)).exp() }
      (-extinction * top_of(cell)).exp() - passed_on
    }),
    dust: section.dust,
    snow_mm: section.snow_mm,
  }
}

pub fn top_of(cell: Int) -> F64 { thickness[..cell].sum() }

pub fn middle_of(cell: Int) -> F64 { top_of(cell) + thickness[cell] / 2.0 }

pub inline fn blend(from: F64, to: F64, share: F64) -> F64 { from + (to - from) * share }

pub fn per_cell(value: fn(Int) -> F64) -> [F64; cells] {
  var values = [0.0; cells]
  for cell in 0..cells { values[cell] = value(cell) }
  values
}

// Returns the top and bottom, in cm, of the cells that a pocket reaches into.
pub fn cells_around(pocket: Pocket) -> (F64, F64) {
  claim result.0 <= pocket.top_cm, pocket.bottom_cm <= result.1

  (
    edges_cm.last_where(edge => edge <= pocket.top_cm) else panic("it's inside the column"),
    edges_cm.first_where(edge => edge >= pocket.bottom_cm) else panic("it's inside the column"),
  )
}

fn cm_inside(pocket: Pocket, cell: Int) -> F64 {
  max(min(pocket.bottom_cm, edges_cm[cell + 1]) - max(pocket.top_cm, edges_cm[cell]), 0.0)
}

fn water_share(pockets: [Pocket], cell: Int) -> F64 {
  water_cm = pockets.sum(pocket => pocket.water * cm_inside(pocket, cell))
  share = water_cm / (edges_cm[cell + 1] - edges_cm[cell])

  // If several pockets fill a cell, rounding mustn't leave it a speck of ice or heat to melt with.
  if share.is_near(1.0, 1e-14) { 1.0 } else { share }
}

// Follows a straight line between probes, and holds the first and last readings beyond them.
fn temperature_at(sorted_probes: [Probe], depth_cm: F64) -> F64 {
  next = sorted_probes.find_where(probe => probe.depth_cm > depth_cm)
    else return sorted_probes[sorted_probes.size - 1].temp_c
  below = sorted_probes[next]
  if next == 0 { return below.temp_c }
  above = sorted_probes[next - 1]
  blend(above.temp_c, below.temp_c, (depth_cm - above.depth_cm) / (below.depth_cm - above.depth_cm))
}
