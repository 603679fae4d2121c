// Steps columns of ice through the weather, one column in each SIMD lane.
//
// A cell keeps its heat content and not its temperature, so melting and refreezing need no cases of
// their own. Heat is counted in degrees: the temperature of frozen ice, and then up to
// `melting_range` more while the cell melts at 0. The snow cover is one more cell, counted in J/m².
import parallel
import ./ice { Column, cells }
import ./surface { Sky, Surface }

const lanes = 8
type Row = [F64; lanes]
type Rows = [Row; cells]

// The ice is stepped explicitly. A test checks that the step is too short for a cell to overshoot.
const steps_per_hour = 15
const step_seconds = 3600.0 / F64(steps_per_hour)

const melting_range = ice.latent_heat / ice.specific_heat
const cell_mass = ice.per_cell(cell => ice.density * ice.thickness[cell])

// How many degrees a cell gains in a step from 1 W/m².
const step_gain = ice.per_cell(cell => step_seconds / (cell_mass[cell] * ice.specific_heat))

// No heat crosses the bottom of the column.
const conductance_below = ice.per_cell(cell => {
  if cell == cells - 1 { return 0.0 }
  ice.conductivity / (ice.middle_of(cell + 1) - ice.middle_of(cell))
})

// In J/m². Rounding errors add up with the length of a run, so this does too.
pub fn energy_tolerance(hours: Size) -> F64 { 0.001 * F64(hours) }

// One column under one outlook. A layer of snow is laid as each hour in `layer_hours` begins.
pub data Run { column: read Column, skies: [Sky], layer_hours: [Int] = [], layer_mm: Int = 0 }

pub data Melt {
  first_hour: Size,
  total_mm: F64,  // of water; ice that refreezes and melts again counts again
  top_cell: Size,
  bottom_cell: Size,
  starts_hidden: Bool,  // the top cell stays frozen through the first hour
}

// In J/m². `supplied` is added up as heat crosses the surface, and the other two are read from the
// column's state at the start and the end.
pub data Energy { supplied: F64, warming: F64, melting: F64 }

pub fn Energy.imbalance(self) -> F64 { (@supplied - @warming - @melting).abs() }

pub data Outcome { melt: Melt?, energy: Energy }

// Returns each run's outcome, in order.
pub fn simulate(runs: [Run]) -> List<Outcome> {
  require runs.all(run => run.layer_hours.is_sorted() and run.skies.size == runs[0].skies.size)

  batches = parallel.filled_by(runs.size.ceil_div(lanes), batch => {
    simulate_batch(runs[batch * lanes..min((batch + 1) * lanes, runs.size)])
  })

  outcomes = batches.flat_map(batch => batch)
  for at, outcome in outcomes {
    is_balanced = outcome.energy.imbalance() <= energy_tolerance(runs[at].skies.size)
    if not is_balanced { panic("a column's energy doesn't balance") }
  }

  outcomes
}

type Batch {
  heat: Rows = [[0.0; lanes]; cells],
  light_gain: Rows = [[0.0; lanes]; cells],  // degrees in a step, for 1 W/m² that enters the ice
  dust: Row = [0.0; lanes],
  snow_heat: Row = [0.0; lanes],
  snow_mass: Row = [0.0; lanes],
  // Snow that has melted no longer shades or insulates, even once it has refrozen.
  unmelted_snow_mass: Row = [0.0; lanes],
  supplied: Row = [0.0; lanes],
  melted_mm: Row = [0.0; lanes],
  hours_before_melt: Row = [0.0; lanes],
  hours_before_top_melts: Row = [0.0; lanes],
  most_heat: Rows = [[0.0; lanes]; cells],  // above 0 in each cell that has ever held water
}

simd fn simulate_batch(runs: [Run]) -> List<Outcome> {
  require 1 <= runs.size <= lanes

  // Spare lanes repeat the last run.
  hours = runs[0].skies.size
  var batch = Batch {}
  for lane in 0..lanes { batch.load(lane, runs[min(lane, runs.size - 1)].column) }
  start = copy batch

  var skies = [runs[0].skies[0]; lanes], layers_laid = [0; lanes]
  for hour in 0..hours {
    for lane, run in runs {
      skies[lane] = run.skies[hour]
      while run.layer_hours.get(layers_laid[lane]) == hour {
        batch.spread(lane, run.layer_mm, skies[lane].air_temperature)
        layers_laid[lane] += 1
      }
    }

    batch.pass_hour(skies)
  }

  List.filled_by(runs.size, lane => batch.outcome(lane, start, hours))
}

// Snow that's already there starts as warm as the ice beneath it.
fn Batch.load(edit self, lane: Size, column: Column) {
  for cell in 0..cells {
    @heat[cell][lane] = column.temperature[cell]
    @light_gain[cell][lane] = column.light_share[cell] * step_gain[cell]
  }

  @dust[lane] = column.dust
  _ = @add_snow(lane, column.snow_mm, column.temperature[0])
}

// Spread snow is dry, and otherwise as warm as the air.
fn Batch.spread(edit self, lane: Size, depth_mm: Int, air_temperature: F64) {
  heat = @add_snow(lane, depth_mm, min(air_temperature, 0.0))
  @supplied[lane] += heat
}

// Returns the heat that the snow brings.
fn Batch.add_snow(edit self, lane: Size, depth_mm: Int, temperature: F64) -> F64 {
  mass = F64(depth_mm) / 1000.0 * surface.snow_density
  heat = mass * ice.specific_heat * temperature
  @snow_mass[lane] += mass
  @unmelted_snow_mass[lane] += mass
  @snow_heat[lane] += heat
  heat
}

// The part of some heat that has gone into melting, if it takes `range` to melt everything.
inline fn latent_part(heat: F64, range: F64) -> F64 {
  above_zero = if heat > 0.0 { heat } else { 0.0 }
  if above_zero < range { above_zero } else { range }
}

inline fn temperature_of(heat: F64) -> F64 { heat - latent_part(heat, melting_range) }

inline fn larger(a: F64, b: F64) -> F64 {
  if a > b { a } else { b }
}

inline fn Batch.pass_hour(edit self, skies: [Sky; lanes]) {
  var outside_temperature = [0.0; lanes], outside_conductance = [0.0; lanes]
  var ice_conductance = [0.0; lanes], light_in_cover = [0.0; lanes], light_in_ice = [0.0; lanes]
  for k in 0..lanes {
    top = Surface(skies[k], @dust[k], @unmelted_snow_mass[k] * (1.0 / surface.snow_density))
    outside_temperature[k] = top.outside_temperature
    outside_conductance[k] = top.outside_conductance
    ice_conductance[k] = top.ice_conductance
    light_in_cover[k] = top.light_in_cover
    light_in_ice[k] = top.light_in_ice
  }

  var snow_range = [0.0; lanes], snow_response = [0.0; lanes]
  for k in 0..lanes {
    snow_range[k] = @snow_mass[k] * ice.latent_heat
    exchange = step_seconds * (outside_conductance[k] + ice_conductance[k])
    snow_response[k] = 1.0 / (@snow_mass[k] * ice.specific_heat + exchange)
  }

  heat_before = copy @heat
  var peak = copy @heat, snow_heat = copy @snow_heat, from_outside = [0.0; lanes]
  for _ in 0..steps_per_hour {
    // The cover may be as thin as nothing, so its step is implicit. `driven` is the heat that it
    // would have after a step spent at 0 degrees.
    var flow_in = [0.0; lanes], temperature = [0.0; lanes]
    for k in 0..lanes {
      temperature[k] = temperature_of(@heat[0][k])
      driven = snow_heat[k] + step_seconds * (
        outside_conductance[k] * outside_temperature[k] + light_in_cover[k]
          + ice_conductance[k] * temperature[k]
      )
      cover_temperature = (driven - latent_part(driven, snow_range[k])) * snow_response[k]
      gained = outside_conductance[k] * (outside_temperature[k] - cover_temperature)
      flow_in[k] = ice_conductance[k] * (cover_temperature - temperature[k])
      snow_heat[k] += step_seconds * (gained + light_in_cover[k] - flow_in[k])
      from_outside[k] += gained
    }

    for cell in 0..cells {
      for k in 0..lanes {
        below = temperature_of(@heat[min(cell + 1, cells - 1)][k])
        flow_out = conductance_below[cell] * (temperature[k] - below)
        lit = @light_gain[cell][k].mul_add(light_in_ice[k], @heat[cell][k])
        heat = (flow_in[k] - flow_out).mul_add(step_gain[cell], lit)
        @heat[cell][k] = heat
        peak[cell][k] = larger(heat, peak[cell][k])
        flow_in[k] = flow_out
        temperature[k] = below
      }
    }
  }

  for k in 0..lanes {
    light = light_in_cover[k] + light_in_ice[k]
    @supplied[k] += step_seconds * from_outside[k] + 3600.0 * light
    thaw = latent_part(snow_heat[k], snow_range[k]) - latent_part(@snow_heat[k], snow_range[k])
    lost_mass = larger(thaw, 0.0) * (1.0 / ice.latent_heat)
    @unmelted_snow_mass[k] = larger(@unmelted_snow_mass[k] - lost_mass, 0.0)
    @snow_heat[k] = snow_heat[k]
  }

  @record_melt(heat_before, peak)
}

// Going by each cell's peak in the hour catches water that refreezes before the hour ends.
inline fn Batch.record_melt(edit self, heat_before: Rows, peak: Rows) {
  var melted_mm = copy @melted_mm
  for cell in 0..cells {
    for k in 0..lanes {
      thaw =
        latent_part(peak[cell][k], melting_range) - latent_part(heat_before[cell][k], melting_range)
      melted_mm[k] += thaw * (cell_mass[cell] / melting_range)
      @most_heat[cell][k] = larger(peak[cell][k], @most_heat[cell][k])
    }
  }

  for k in 0..lanes {
    @melted_mm[k] = melted_mm[k]
    @hours_before_melt[k] += if melted_mm[k] > 0.0 { 0.0 } else { 1.0 }
    @hours_before_top_melts[k] += if @most_heat[0][k] > 0.0 { 0.0 } else { 1.0 }
  }
}

fn Batch.outcome(self, lane: Size, start: Batch, hours: Size) -> Outcome {
  (warmth, latent) = @stored_heat(lane)
  (first_warmth, first_latent) = start.stored_heat(lane)
  Outcome {
    melt: @melt(lane, hours),
    energy: Energy {
      supplied: @supplied[lane],
      warming: warmth - first_warmth,
      melting: latent - first_latent,
    },
  }
}

fn Batch.melt(self, lane: Size, hours: Size) -> Melt? {
  first_hour = @hours_before_melt[lane].to_int(0, hours) else panic("it's a count of hours")
  if first_hour == hours { return none }
  Melt {
    first_hour,
    total_mm: @melted_mm[lane],
    top_cell: @most_heat.find_where(row => row[lane] > 0.0) else panic("some cell melted"),
    bottom_cell: @most_heat.find_last_where(row => row[lane] > 0.0) else panic("some cell melted"),
    starts_hidden: @hours_before_top_melts[lane] > @hours_before_melt[lane],
  }
}

// The heat that a column holds as temperature, and as meltwater, in J/m².
fn Batch.stored_heat(self, lane: Size) -> (F64, F64) {
  var latent = latent_part(@snow_heat[lane], @snow_mass[lane] * ice.latent_heat)
  var warmth = @snow_heat[lane] - latent
  for cell, row in @heat {
    warmth += cell_mass[cell] * ice.specific_heat * temperature_of(row[lane])
    latent += cell_mass[cell] * ice.specific_heat * latent_part(row[lane], melting_range)
  }

  (warmth, latent)
}
