fn column_of(readings: [(F64, F64)], dust: F64 = 0.0) -> Column {
  probes = readings.map(((depth_cm, temp_c)) => Probe { depth_cm, temp_c })
  Column(Section { name: "A", snow_mm: 0, dust, probes })
}

test "the cells reach 3.5 m" { expect top_of(cells).is_near(3.545, 0.001) }

test "probes in any order give a profile that's straight between them and flat beyond" {
  column = column_of([(110.0, -12.0), (10.0, -2.0)])
  for cell, temperature in column.temperature {
    expect temperature.is_near((-1.0 - 10.0 * middle_of(cell)).clamp(-12.0, -2.0), 1e-9)
  }
}

test "ice starts no warmer than its melting point" {
  expect column_of([(20.0, 1.5)]).temperature.all(temperature => temperature == 0.0)
}

test "all the light that enters is caught" (dust: survey.Fraction) {
  shares = column_of([(0.0, -5.0)], dust).light_share
  expect shares.all(share => share > 0.0)
  expect shares.sum().is_near(1.0, 1e-12)
}

test "dust catches light nearer the top" {
  expect column_of([(0.0, -5.0)], 0.0).light_share[0].is_near(0.0723, 0.0001)
  expect column_of([(0.0, -5.0)], 1.0).light_share[0].is_near(0.2015, 0.0001)
}
