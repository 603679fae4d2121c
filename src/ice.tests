import ./samples { pocket, section }

fn column_of(readings: [(F64, F64)], dust: F64 = 0.0) -> Column {
  probes = readings.map(((depth_cm, temp_c)) => Probe { depth_cm, temp_c })
  Column(Section { name: "A", snow_mm: 0, dust, probes })
}

test "the cells reach 3.5 m" { expect top_of(cells).is_near(3.545, 0.001) }

test "probes in any order give a profile that's straight between them and flat beyond" {
  column = column_of([(110.0, -12.0), (10.0, -2.0)])
  for cell, temperature in column.temperature {
    expect temperature.is_near((-1.0 - 10.0 * middle_of(cell)).clamp(-12.0, -2.0), 1e-9)
  }
}

test "ice starts no warmer than its melting point" {
  expect column_of([(20.0, 1.5)]).temperature.all(temperature => temperature == 0.0)
}

test "all the light that enters is caught" (dust: survey.Fraction) {
  shares = column_of([(0.0, -5.0)], dust).light_share
  expect shares.all(share => share > 0.0)
  expect shares.sum().is_near(1.0, 1e-12)
}

test "dust catches light nearer the top" {
  expect column_of([(0.0, -5.0)], 0.0).light_share[0].is_near(0.0723, 0.0001)
  expect column_of([(0.0, -5.0)], 1.0).light_share[0].is_near(0.2015, 0.0001)
}

test "a pocket brings just the cells that it reaches into to 0, and not one that it touches" {
  (top_cm, bottom_cm, first, last) = each(
    (0.0, 3.0, 0, 0),
    (2.999, 3.001, 0, 1),
    (3.0, 6.36, 1, 1),
    (6.36, 10.1232, 2, 2),
    (10.1232, 14.337984, 3, 3),
    (14.337984, 27.0, 4, 6),
    (0.0, 350.0, 0, 23),
  )

  column = Column(section("A", -5.0, pockets: [pocket(top_cm, bottom_cm, 0.5)]))
  for cell in 0..cells {
    expect column.temperature[cell] == if first <= cell <= last { 0.0 } else { -5.0 }
    expect (column.water_share[cell] > 0.0) == (first <= cell <= last)
  }
}

test "a cell has the water of the parts inside it" {
  pockets = [pocket(2.0, 4.68, 0.6), pocket(0.0, 1.0, 0.3)]
  shares = Column(section("A", -5.0, pockets: pockets)).water_share
  expect shares[0].is_near(0.3, 1e-12) and shares[1].is_near(0.3, 1e-12) and shares[2] == 0.0
}

test "a cell that touching pockets fill is exactly full" {
  cut = F64(each(1..200)) / 10.0
  pockets = [pocket(0.0, cut, 1.0), pocket(cut, cut + 0.7, 1.0), pocket(cut + 0.7, 30.0, 1.0)]
  column = Column(section("A", -5.0, pockets: pockets))
  expect column.water_share[..6].all(share => share == 1.0)
}
