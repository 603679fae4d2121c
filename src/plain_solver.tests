// The solver's equations for one column at a time, with no lanes and no shortcuts. It rounds as the
// solver does, so their outcomes have to be equal to the last bit, and a change to the physics has
// to be made in both. It checks the tuning, and plain.tests checks the equations themselves.
import ./ice { cells }
import ./solver { Energy, Melt, Outcome, made_up_outcome }
import ./surface { Shade, Sky, Surface }
import ./weather { Run }

const step_seconds = 240.0
const melting_range = ice.latent_heat / ice.specific_heat
const cell_mass = ice.per_cell(cell => ice.density * ice.thickness[cell])
const step_gain = ice.per_cell(cell => step_seconds / (cell_mass[cell] * ice.specific_heat))

const conductance_below = ice.per_cell(cell => {
  if cell == cells - 1 { return 0.0 }
  ice.conductivity / (ice.middle_of(cell + 1) - ice.middle_of(cell))
})

type State {
  heat: [F64; cells],
  most_heat: [F64; cells] = [0.0; cells],
  snow_heat: F64 = 0.0,
  snow_mass: F64 = 0.0,
  unmelted_snow_mass: F64 = 0.0,
  supplied: F64 = 0.0,
  melted_mm: F64 = 0.0,
  has_had_film: Bool = false,
  starts_hidden: Bool = false,
}

pub fn simulate(run: Run) -> Outcome {
  var state = State { heat: run.column.temperature }
  for cell, share in run.column.water_share { state.heat[cell] += share * melting_range }
  _ = state.add_snow(run.column.snow_mm, run.column.temperature[0])
  (first_warmth, first_latent) = state.stored_heat()
  var hours_before_melt: Size = 0, film_hour: Size? = none
  for hour, sky in run.skies {
    for _ in 0..run.layer_hours.count(laid => laid == hour) {
      heat = state.add_snow(run.layer_mm, min(sky.air_temperature, 0.0))
      state.supplied += heat
    }

    if state.is_awash() { state.has_had_film = true }
    state.pass_hour(run.column, sky)
    if state.is_awash() { state.has_had_film = true }
    if state.melted_mm == 0.0 { hours_before_melt += 1 }
    if state.has_had_film and film_hour is none { film_hour = hour }
  }

  (warmth, latent) = state.stored_heat()
  energy = Energy {
    supplied: state.supplied,
    warming: warmth - first_warmth,
    melting: latent - first_latent,
  }

  if hours_before_melt == run.skies.size { return made_up_outcome(none, film_hour, energy, run) }
  melt = Melt {
    first_hour: hours_before_melt,
    total_mm: state.melted_mm,
    top_cell: state.most_heat.find_where(heat => heat > 0.0) else panic("some cell melted"),
    bottom_cell: state.most_heat.find_last_where(heat => heat > 0.0) else panic("some cell melted"),
    starts_hidden: state.starts_hidden,
  }

  made_up_outcome(melt, film_hour, energy, run)
}

fn State.add_snow(edit self, depth_mm: Int, temperature: F64) -> F64 {
  mass = F64(depth_mm) / 1000.0 * surface.snow_density
  heat = mass * ice.specific_heat * temperature
  latent_before = latent_part(@snow_heat, @snow_mass * ice.latent_heat)
  @snow_mass += mass
  @snow_heat += heat
  gain = latent_part(@snow_heat, @snow_mass * ice.latent_heat) - latent_before
  lost_mass = max(gain, 0.0) * (1.0 / ice.latent_heat)
  @unmelted_snow_mass = max(@unmelted_snow_mass + mass - lost_mass, 0.0)
  if @snow_heat >= @snow_mass * ice.latent_heat { @unmelted_snow_mass = 0.0 }
  heat
}

fn State.is_awash(self) -> Bool {
  @snow_mass > 0.0 and @unmelted_snow_mass == 0.0 and @snow_heat > 0.0
}

inline fn latent_part(heat: F64, range: F64) -> F64 {
  if heat > range { range } else if heat > 0.0 { heat } else { 0.0 }
}

inline fn temperature_of(heat: F64) -> F64 { heat - latent_part(heat, melting_range) }

fn State.pass_hour(edit self, column: ice.Column, sky: Sky) {
  shade = Shade(column.dust, @unmelted_snow_mass * (1.0 / surface.snow_density))
  top = Surface(sky, shade)
  snow_range = @snow_mass * ice.latent_heat
  exchange = step_seconds * (top.outside_conductance + top.ice_conductance)
  snow_response = 1.0 / (@snow_mass * ice.specific_heat + exchange)
  gain_at_zero = max(sky.conductance * top.outside_temperature, 0.0)
  most_added = step_seconds * gain_at_zero * (shade.snow_resistance * top.outside_conductance)
  slope = step_seconds * top.outside_conductance
    / (@snow_mass * ice.specific_heat + step_seconds * top.ice_conductance)
  last_heat = max(@snow_heat, 0.0) + @unmelted_snow_mass * ice.latent_heat
  heat_before = copy @heat
  var peak = copy @heat, snow_heat = copy @snow_heat, from_outside = 0.0
  for _ in 0..15 {
    var temperature = temperature_of(@heat[0])
    var driven = snow_heat + step_seconds * (
      top.outside_conductance * top.outside_temperature + top.light_in_cover
        + top.ice_conductance * temperature
    )
    var added = 0.0
    if most_added > 0.0 and @unmelted_snow_mass > 0.0 {
      added = max(slope.mul_add(min(driven + most_added, 0.0), most_added), 0.0)
      beyond = driven + added - last_heat
      if beyond > 0.0 {
        to_melt = max(last_heat - snow_heat, 0.0)
        added *= to_melt / (to_melt + beyond)
        @unmelted_snow_mass = 0.0
      }
    }

    driven += added
    cover_temperature = (driven - latent_part(driven, snow_range)) * snow_response
    gained = top.outside_conductance * (top.outside_temperature - cover_temperature)
      + added * (1.0 / step_seconds)
    var flow_in = top.ice_conductance * (cover_temperature - temperature)
    snow_heat += step_seconds * (gained + top.light_in_cover - flow_in)
    from_outside += gained
    if flow_in.mul_add(-shade.snow_resistance, cover_temperature) > 0.0 { @has_had_film = true }
    for cell in 0..cells {
      below = temperature_of(@heat[min(cell + 1, cells - 1)])
      flow_out = conductance_below[cell] * (temperature - below)
      lit = (column.light_share[cell] * step_gain[cell]).mul_add(top.light_in_ice, @heat[cell])
      @heat[cell] = (flow_in - flow_out).mul_add(step_gain[cell], lit)
      if @heat[cell] > peak[cell] { peak[cell] = @heat[cell] }
      flow_in = flow_out
      temperature = below
    }
  }

  @supplied += step_seconds * from_outside + 3600.0 * (top.light_in_cover + top.light_in_ice)
  snow_gain = latent_part(snow_heat, snow_range) - latent_part(@snow_heat, snow_range)
  lost_mass = max(snow_gain, 0.0) * (1.0 / ice.latent_heat)
  @unmelted_snow_mass = max(@unmelted_snow_mass - lost_mass, 0.0)
  if snow_heat >= snow_range { @unmelted_snow_mass = 0.0 }
  @snow_heat = snow_heat
  for cell in 0..cells {
    gain = latent_part(peak[cell], melting_range) - latent_part(heat_before[cell], melting_range)
    @melted_mm += gain * (cell_mass[cell] / melting_range)
    @most_heat[cell] = max(peak[cell], @most_heat[cell])
  }

  if heat_before.all(heat => heat <= 0.0) and peak[0] <= 0.0 and peak.any(heat => heat > 0.0) {
    @starts_hidden = true
  }
}

fn State.stored_heat(self) -> (F64, F64) {
  var latent = latent_part(@snow_heat, @snow_mass * ice.latent_heat)
  var warmth = @snow_heat - latent
  for cell, heat in @heat {
    warmth += cell_mass[cell] * ice.specific_heat * temperature_of(heat)
    latent += cell_mass[cell] * ice.specific_heat * latent_part(heat, melting_range)
  }

  (warmth, latent)
}
