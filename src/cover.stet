// The snow on each lane's column. It's one more cell above the ice, whose heat is counted in J/m².
import ./ice { step_seconds }
import ./rows { Row, lanes, larger, latent_part }
import ./surface { Shade, Sky, Surface }

pub data Snow {
  heat: F64 = 0.0,
  mass: F64 = 0.0,
  // Snow that has melted no longer shades or insulates, even once it has refrozen.
  unmelted_mass: F64 = 0.0,
}

// Returns the heat that the new snow brings.
pub fn Snow.add(edit self, depth_mm: Int, temperature: F64) -> F64 {
  mass = F64(depth_mm) / 1000.0 * surface.snow_density
  heat = mass * ice.specific_heat * temperature
  latent_before = @latent_heat()
  @mass += mass
  @heat += heat
  @unmelted_mass += mass

  // Meltwater that's above 0 melts some of the new snow at once.
  @unmelted_mass = @left_unmelted(latent_before, has_melted_last: false)
  heat
}

pub inline fn Snow.latent_heat(self) -> F64 { latent_part(@heat, @mass * ice.latent_heat) }

// Returns the mass that's still snow, now that the cover's heat has changed. This is the only rule
// for that: whatever latent heat the cover has gained has melted some. None is left if the cover is
// all water, where rounding could leave a speck, or if a Thaw melted the last of it along the way,
// though some may have refrozen since.
inline fn Snow.left_unmelted(self, latent_before: F64, has_melted_last: Bool) -> F64 {
  melted_mass = larger(@latent_heat() - latent_before, 0.0) * (1.0 / ice.latent_heat)
  is_all_water = @heat >= @mass * ice.latent_heat
  if is_all_water or has_melted_last { 0.0 } else { larger(@unmelted_mass - melted_mass, 0.0) }
}

pub type Cover {
  pub readonly heat: Row = [0.0; lanes],
  pub readonly mass: Row = [0.0; lanes],
  pub readonly unmelted_mass: Row = [0.0; lanes],
  dust: Row = [0.0; lanes],

  // Each lane's Shade is costly, and most hours leave it as it was.
  is_shade_stale: Bool = true,
  let_through: Row = [0.0; lanes],
  visible_absorbed: Row = [0.0; lanes],
  infrared_absorbed: Row = [0.0; lanes],
  dilution: Row = [0.0; lanes],
  snow_resistance: Row = [0.0; lanes],
  ice_conductance: Row = [0.0; lanes],
}

pub fn Cover.new() -> Cover { Cover {} }

pub inline fn Cover.snow(self, lane: Size) -> Snow {
  Snow { heat: @heat[lane], mass: @mass[lane], unmelted_mass: @unmelted_mass[lane] }
}

pub fn Cover.load(edit self, lane: Size, snow: Snow, dust: F64) {
  @heat[lane] = snow.heat
  @mass[lane] = snow.mass
  @unmelted_mass[lane] = snow.unmelted_mass
  @dust[lane] = dust
  @is_shade_stale = true
}

// Ice is awash if its snow has all melted, while some of that water is unfrozen.
pub inline fn Cover.is_awash(self) -> [Bool; lanes] {
  var is_awash = [false; lanes]
  for k in 0..lanes {
    snow = @snow(k)
    (has_snow, has_water) = (snow.unmelted_mass > 0.0, snow.latent_heat() > 0.0)
    is_awash[k] = has_water and not has_snow
  }

  is_awash
}

// Spread snow is dry, and otherwise as warm as the air. Returns the heat that it brings.
pub fn Cover.spread(edit self, lane: Size, depth_mm: Int, sky: Sky) -> F64 {
  var snow = @snow(lane)
  heat = snow.add(depth_mm, min(sky.air_temperature, 0.0))
  @load(lane, snow, @dust[lane])
  heat
}

// Each lane's Surface for one hour, and what the cover's steps need beside it.
pub data Exchange {
  outside_temperature: Row = [0.0; lanes],
  outside_conductance: Row = [0.0; lanes],
  ice_conductance: Row = [0.0; lanes],
  gain_at_zero: Row = [0.0; lanes],     // from the weather, in W/m², if the cover's top is at 0
  snow_resistance: Row = [0.0; lanes],  // from the middle of the cover to the top of the ice
  light_in_cover: Row = [0.0; lanes],
  light_in_ice: Row = [0.0; lanes],
  snow_range: Row = [0.0; lanes],     // the heat that would melt all of the snow
  snow_response: Row = [0.0; lanes],  // degrees for each J/m² that a step drives into it
}

pub inline fn Cover.begin_hour(edit self, skies: [Sky; lanes]) -> Exchange {
  if @is_shade_stale { @update_shade() }
  var hour = Exchange {}
  for k in 0..lanes {
    shade = Shade {
      let_through: @let_through[k],
      visible_absorbed: @visible_absorbed[k],
      infrared_absorbed: @infrared_absorbed[k],
      dilution: @dilution[k],
      snow_resistance: @snow_resistance[k],
      ice_conductance: @ice_conductance[k],
    }

    top = Surface(skies[k], shade)
    hour.outside_temperature[k] = top.outside_temperature
    hour.outside_conductance[k] = top.outside_conductance
    hour.ice_conductance[k] = top.ice_conductance
    hour.snow_resistance[k] = shade.snow_resistance
    hour.light_in_cover[k] = top.light_in_cover
    hour.light_in_ice[k] = top.light_in_ice
    hour.snow_range[k] = @mass[k] * ice.latent_heat
    exchange = step_seconds * (top.outside_conductance + top.ice_conductance)
    hour.snow_response[k] = 1.0 / (@mass[k] * ice.specific_heat + exchange)
  }

  // In the loop above, this would keep that from being vectorized.
  for k in 0..lanes {
    hour.gain_at_zero[k] = skies[k].conductance * hour.outside_temperature[k]
  }

  hour
}

inline fn Cover.update_shade(edit self) {
  for k in 0..lanes {
    shade = Shade(@dust[k], @unmelted_mass[k] * (1.0 / surface.snow_density))
    @let_through[k] = shade.let_through
    @visible_absorbed[k] = shade.visible_absorbed
    @infrared_absorbed[k] = shade.infrared_absorbed
    @dilution[k] = shade.dilution
    @snow_resistance[k] = shade.snow_resistance
    @ice_conductance[k] = shade.ice_conductance
  }

  @is_shade_stale = false
}

// Takes the heat that the hour's steps left in the snow, and its Thaw's `has_melted_last`.
pub inline fn Cover.end_hour(edit self, heat: Row, has_melted_last: Row) {
  var changed: u8 = 0
  for k in 0..lanes {
    before = @snow(k)
    after = Snow { ..before, heat: heat[k] }
    left = after.left_unmelted(before.latent_heat(), has_melted_last[k] > 0.0)
    changed |= if left < before.unmelted_mass { u8(1) << k } else { 0 }
    @unmelted_mass[k] = left
    @heat[k] = heat[k]
  }

  @is_shade_stale = changed != 0
}
