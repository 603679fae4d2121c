// A slow, plain version of the physics, for the solver's tests. It takes the survey's own numbers,
// works on any grid, and keeps temperature and water apart. It calls nothing of the solver's.
import ./survey { Outlook, Section }

pub data Grid { thickness: List<F64>, steps_per_hour: Int }

pub const solver_grid = Grid {
  thickness: List.filled_by(24, i => 0.03 * F64(1.12).powi(i)),
  steps_per_hour: 15,
}

// A change this small in standing water may be rounding.
const speck_mm = 1e-11

pub data PlainOutcome {
  film_hour: Int?,
  first_melt_hour: Int?,
  // This is earlier if found water may have grown by just a speck before that.
  earliest_melt_hour: Int?,
  starts_hidden: Bool,
  melt_mm: F64,
  melted_cells: List<Int>,
  heat_gained: F64,
  water_mm: List<List<F64>>,  // in each cell, at the start and after each hour
  has_film: List<Bool>,       // in each hour
}

// Masses are in kg/m².
data Slab { mass: F64, temperature: F64, water: F64 = 0.0 }

fn Slab.heat(self) -> F64 { @mass * 2050.0 * @temperature + @water * 334_000.0 }

fn Slab.add_heat(edit self, joules: F64) {
  if @mass == 0.0 { return }
  heat = @heat() + joules
  @water = (heat / 334_000.0).clamp(0.0, @mass)
  @temperature = if heat < 0.0 or @water == @mass {
    (heat - @water * 334_000.0) / (@mass * 2050.0)
  } else {
    0.0
  }
}

// Finds the temperature at which the cover ends a step, if it gains `source - loss * temperature`.
fn settled_temperature(cover: Slab, source: F64, loss: F64) -> F64 {
  capacity = cover.mass * 2050.0
  if_frozen = (cover.heat() + source) / (capacity + loss)
  if_liquid = (cover.heat() + source - cover.mass * 334_000.0) / (capacity + loss)
  if if_frozen < 0.0 { if_frozen } else if if_liquid > 0.0 { if_liquid } else { 0.0 }
}

// The section's first probe gives the temperature of all its ice that has no pocket.
pub fn simulate(
  grid: Grid,
  section: Section,
  outlook: Outlook,
  layer_hours: [Int],
  layer_mm: Int,
) -> PlainOutcome {
  dz = grid.thickness
  dt = 3600.0 / F64(grid.steps_per_hour)
  dust = section.dust
  temperature = min(section.probes[0].temp_c, 0.0)
  var slabs = dz.map(depth => Slab { mass: 917.0 * depth, temperature })
  for pocket in section.pockets {
    for i, edit slab in slabs {
      top_cm = 100.0 * dz[..i].sum()
      cm = min(pocket.bottom_cm, top_cm + 100.0 * dz[i]) - max(pocket.top_cm, top_cm)
      if cm > 0.0 {
        slab.temperature = 0.0
        slab.water += 9.17 * cm * pocket.water
      }
    }
  }

  var cover = Slab { mass: 0.4 * F64(section.snow_mm), temperature: slabs[0].temperature }
  var snow_depth = F64(section.snow_mm) / 1000.0
  first_heat = cover.heat() + slabs.sum(slab => slab.heat())
  var first_melt_hour: Int? = none, starts_hidden = false
  var water_mm: List<List<F64>> = [slabs.map(slab => slab.water)]
  var has_film = List.filled(outlook.sunlight_w_m2.size, false)
  var earliest_melt_hour: Int? = none
  var melt_mm = 0.0, has_melted = slabs.map(slab => slab.water > 0.0)

  for hour, sunlight in outlook.sunlight_w_m2 {
    air = outlook.air_c[hour]
    if layer_hours.has(hour) {
      layer = Slab { mass: 0.4 * F64(layer_mm), temperature: min(air, 0.0) }
      heat = cover.heat() + layer.heat()
      old_water = cover.water
      cover = Slab { mass: cover.mass + layer.mass, temperature: 0.0 }
      cover.add_heat(heat)
      snow_depth += F64(layer_mm) / 1000.0 - max(cover.water - old_water, 0.0) / 400.0
      if cover.water == cover.mass { snow_depth = 0.0 }
    }

    if snow_depth == 0.0 and cover.water > 0.0 { has_film[hour] = true }

    bare = (-40.0 * snow_depth).exp()
    visible = 0.6 * sunlight * (bare * (0.32 + 0.4 * dust) + (1.0 - bare) * (0.05 + 0.2 * dust))
    infrared = 0.4 * sunlight * (bare * 0.55 + (1.0 - bare) * 0.35)
    into_ice = visible * (-20.0 * snow_depth).exp()
    into_cover = (visible - into_ice) / (10.0 * snow_depth).hypot(1.0)

    radiation = 0.97 * 5.670374e-8 * (air + 273.15).powi(4)
    net_radiation = visible
      + infrared
      - into_ice
      - into_cover
      + radiation * (0.22 * outlook.cloud[hour].powi(3) - 0.235)
    humidity = 0.0038 * (2_834_000.0 / 461.5 * air / (273.15 * (air + 273.15))).exp()
    vapor = humidity * F64(2_834_000.0).powi(2) / (1005.0 * 461.5 * (air + 273.15).powi(2))
    exchange = 3.0 + 2.6 * outlook.wind_m_s[hour] * (1.0 + vapor) + 4.0 * radiation / (air + 273.15)
    outside = air + net_radiation / exchange
    above = 1.0 / exchange + snow_depth / 2.0 / 0.4
    beneath = snow_depth / 2.0 / 0.4 + dz[0] / 2.0 / 2.2
    light = List.filled_by(dz.size, i => into_ice * (-(2.5 + 5.0 * dust) * dz[..i].sum()).exp())

    cover_water = cover.water
    water = slabs.map(slab => slab.water)
    var most_water = copy water
    at_zero = exchange * outside
    last_snow_heat = 334_000.0 * (cover_water + 400.0 * snow_depth)
    var is_snow_left = snow_depth > 0.0
    for _ in 0..grid.steps_per_hour {
      // Until the moment when its last snow melts, a cover takes in at least `at_zero`.
      from_within = into_cover + slabs[0].temperature / beneath
      var shortfall = 0.0
      if is_snow_left and at_zero > 0.0 {
        middle = min(settled_temperature(cover, dt * (at_zero + from_within), dt / beneath), 0.0)
        shortfall = max(at_zero - (outside - middle) / above, 0.0)
        gain = dt * (at_zero + from_within - middle / beneath)
        if cover.heat() + gain > last_snow_heat {
          shortfall *= (last_snow_heat - cover.heat()) / gain
          is_snow_left = false
        }
      }

      face = settled_temperature(
        cover,
        dt * (outside / above + shortfall + from_within),
        dt / above + dt / beneath,
      )

      // The top of the ice lies between the middles of the cover and of the first cell.
      share_in_snow = snow_depth / 2.0 / 0.4 / beneath
      top_of_ice = (1.0 - share_in_snow) * face + share_in_snow * slabs[0].temperature
      if top_of_ice > 0.0 { has_film[hour] = true }

      // What goes down through the top of each cell, as heat and as light.
      var down: List<F64> = [(face - slabs[0].temperature) / beneath + light[0]]
      for i in 1..dz.size {
        gradient = (slabs[i - 1].temperature - slabs[i].temperature) / ((dz[i - 1] + dz[i]) / 2.0)
        down.push(2.2 * gradient + light[i])
      }

      down.push(0.0)
      cover.add_heat(dt * ((outside - face) / above + shortfall + into_cover + into_ice - down[0]))
      for i in 0..dz.size {
        slabs[i].add_heat(dt * (down[i] - down[i + 1]))
        most_water[i] = max(most_water[i], slabs[i].water)
        if slabs[i].water > 0.0 {
          has_melted[i] = true
          gain = slabs[i].water - water[i]
          if first_melt_hour is none and (water[i] == 0.0 or gain > speck_mm) {
            first_melt_hour = hour
          }

          if earliest_melt_hour is none
              and gain > -speck_mm
              and water[i] < slabs[i].mass - speck_mm {
            earliest_melt_hour = hour
          }
        }
      }
    }

    water_mm.push(slabs.map(slab => slab.water))
    melt_mm += most_water.sum() - water.sum()
    if water.sum() == 0.0 and most_water.sum() > 0.0 and most_water[0] == 0.0 {
      starts_hidden = true
    }

    snow_depth = max(snow_depth - max(cover.water - cover_water, 0.0) / 400.0, 0.0)
    if not is_snow_left or cover.water == cover.mass { snow_depth = 0.0 }
    if snow_depth == 0.0 and cover.water > 0.0 { has_film[hour] = true }
  }

  PlainOutcome {
    film_hour: has_film.find(true),
    first_melt_hour,
    earliest_melt_hour,
    starts_hidden,
    melt_mm,
    melted_cells: List.filled_by(dz.size, i => i).filter(i => has_melted[i]),
    heat_gained: cover.heat() + slabs.sum(slab => slab.heat()) - first_heat,
    water_mm,
    has_film,
  }
}
