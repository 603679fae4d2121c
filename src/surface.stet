// What an hour's weather does at the top of a column, through whatever snow lies on it.
import ./ice { blend }
import ./survey { Outlook }

pub const snow_density = 400.0
const snow_conductivity = 0.4
const snow_extinction = 20.0  // per metre

// Visible light goes into the ice. The rest is infrared, which stops at the surface.
const visible_share = 0.6

// The share of light that's reflected. Dust darkens only the visible band.
const clean_ice_albedo = 0.68
const dusty_ice_albedo = 0.28
const clean_snow_albedo = 0.95
const dusty_snow_albedo = 0.75
const infrared_ice_albedo = 0.45
const infrared_snow_albedo = 0.65

const emissivity = 0.97
const stefan_boltzmann = 5.670374e-8
const zero_celsius = 273.15

// Heat exchange with the air, in W/m²K: in a calm, and for each m/s of wind.
const calm_exchange = 3.0
const wind_exchange = 2.6

const sublimation_heat = 2_834_000.0
const vapor_gas_constant = 461.5
const air_specific_heat = 1005.0
const humidity_at_zero = 0.0038  // kg of vapor in a kg of saturated air, at sea level

// An hour's weather. In the dark, a surface at T gains `conductance * (dark_temperature - T)`.
pub data Sky { sunlight: F64, dark_temperature: F64, conductance: F64, air_temperature: F64 }

pub fn skies(outlook: Outlook) -> List<Sky> {
  List.filled_by(outlook.sunlight_w_m2.size, hour => {
    Sky(
      outlook.sunlight_w_m2[hour],
      outlook.air_c[hour],
      outlook.wind_m_s[hour],
      outlook.cloud[hour],
    )
  })
}

// The surface's radiation and sublimation are taken as straight lines through the air's
// temperature.
pub fn Sky.new(sunlight: F64, air_temperature: F64, wind: F64, cloud: F64) -> Sky {
  kelvin = air_temperature + zero_celsius
  emitted = emissivity * stefan_boltzmann * kelvin.powi(4)
  sky_emissivity = 0.765 + 0.22 * cloud.powi(3)  // König-Langlo and Augstein's polar fit
  by_wind = wind_exchange * wind * (1.0 + sublimation_ratio(kelvin))
  conductance = calm_exchange + by_wind + 4.0 * emitted / kelvin
  dark_temperature = air_temperature - emitted * (1.0 - sky_emissivity) / conductance
  Sky { sunlight, dark_temperature, conductance, air_temperature }
}

// The heat that wind carries off as vapor, for each watt that it carries off as warm air. This is
// much of what keeps a surface frozen over a pocket. The survey has no humidity, so the air is
// taken to be saturated, which cools the ice least.
fn sublimation_ratio(kelvin: F64) -> F64 {
  scale = sublimation_heat / vapor_gas_constant
  humidity = humidity_at_zero * (scale / zero_celsius - scale / kelvin).exp()
  sublimation_heat / air_specific_heat * humidity * scale / (kelvin * kelvin)
}

// How heat and light reach the middle of the cover, and pass from there to the top cell of ice.
// With no snow, the cover is just the face of the ice.
pub data Surface {
  outside_temperature: F64,  // includes the light that stops at the surface
  outside_conductance: F64,
  ice_conductance: F64,
  light_in_cover: F64,
  light_in_ice: F64,
}

// The part of a Surface that's the same in any weather, and so lasts until the snow's depth
// changes.
pub data Shade {
  let_through: F64,
  visible_absorbed: F64,
  infrared_absorbed: F64,
  dilution: F64,  // the light that the snow catches, for each watt of it that heats the middle
  snow_resistance: F64,
  ice_conductance: F64,
}

pub inline fn Shade.new(dust: F64, snow_depth: F64) -> Shade {
  // Light that the ice reflects crosses the snow twice.
  let_through = (-snow_extinction * snow_depth).exp()
  ice_showing = let_through * let_through
  visible_albedo = blend(
    blend(clean_snow_albedo, dusty_snow_albedo, dust),
    blend(clean_ice_albedo, dusty_ice_albedo, dust),
    ice_showing,
  )

  // Thin snow catches light around its middle, and deep snow near its top. Sharing it between the
  // two by its mean depth keeps a deep cover from being heated where no light reaches.
  half_depth = snow_depth / 2.0
  optical_depth = snow_extinction * half_depth
  snow_resistance = half_depth * (1.0 / snow_conductivity)
  Shade {
    let_through,
    visible_absorbed: 1.0 - visible_albedo,
    infrared_absorbed: 1.0 - blend(infrared_snow_albedo, infrared_ice_albedo, ice_showing),
    dilution: (1.0 + optical_depth * optical_depth).sqrt(),
    snow_resistance,
    ice_conductance: 1.0 / (snow_resistance + ice.thickness[0] / 2.0 / ice.conductivity),
  }
}

pub inline fn Surface.new(sky: Sky, shade: Shade) -> Surface {
  visible = sky.sunlight * visible_share * shade.visible_absorbed
  infrared = sky.sunlight * (1.0 - visible_share) * shade.infrared_absorbed
  caught_by_snow = visible * (1.0 - shade.let_through)
  light_in_cover = caught_by_snow / shade.dilution
  light_at_surface = infrared + caught_by_snow - light_in_cover
  air_resistance = 1.0 / sky.conductance
  Surface {
    outside_temperature: sky.dark_temperature + light_at_surface * air_resistance,
    outside_conductance: 1.0 / (air_resistance + shade.snow_resistance),
    ice_conductance: shade.ice_conductance,
    light_in_cover,
    light_in_ice: visible * shade.let_through,
  }
}
