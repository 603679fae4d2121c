import ./survey { Fraction, SnowDepth }

const noon = Sky(1000.0, -5.0, 3.0, 0.0)

fn albedo(dust: F64, snow_depth: F64) -> F64 {
  surface = Surface(noon, Shade(dust, snow_depth))
  at_surface = (surface.outside_temperature - noon.dark_temperature) * noon.conductance
  1.0 - (at_surface + surface.light_in_cover + surface.light_in_ice) / noon.sunlight
}

test "albedos are those of blue ice and of snow" {
  expect albedo(0.0, 0.0).is_near(0.588, 1e-9)
  expect albedo(1.0, 0.0).is_near(0.348, 1e-9)
  expect albedo(0.0, 1.0).is_near(0.83, 1e-9)
  expect albedo(1.0, 1.0).is_near(0.71, 1e-9)
}

test "more snow lets less light into the ice" (dust: Fraction, snow_mm: SnowDepth) {
  depth = F64(snow_mm) / 1000.0
  (thinner, thicker) = (Shade(dust, depth), Shade(dust, depth + 0.001))
  expect Surface(noon, thicker).light_in_ice < Surface(noon, thinner).light_in_ice
}

test "a clear sky takes about 67 W/m² from a surface as warm as the air, and cloud about 4" {
  (cloud, loss) = each((0.0, 66.8), (1.0, 4.3))
  sky = Sky(0.0, -5.0, 3.0, cloud)
  expect (sky.conductance * (-5.0 - sky.dark_temperature)).is_near(loss, 0.1)
}

test "at 0 degrees, vapor carries off 0.88 W for each watt of warm air" {
  expect sublimation_ratio(zero_celsius).is_near(0.88, 0.01)
}
