import random
import ./ice { Column }
import ./samples { section }
import ./solver { any_column, any_drilled_column, any_skies, stop_message, unbalanced }
import ./surface { Shade, Sky, Surface }
import ./survey { Fraction }

test "an hour of the strongest sun adds less than is allowed for" (dust: Fraction) {
  column = Column(section("A", 0.0, each(dust, 1.0)))
  light = Surface(Sky(2000.0, 0.0, 0.0, 0.0), Shade(column.dust, 0.0)).light_in_ice
  for cell, share in column.light_share {
    expect F64(ice.steps_per_hour) * step_gain[cell] * share * light < most_light_gain
  }
}

fn water_mm(cell: Size, heat: F64) -> F64 {
  heat.clamp(0.0, melting_range) / melting_range * cell_mass[cell]
}

test "the bound is the solver's melt at the ends of the hours, and never more than its total" (
  seed: u32,
) {
  var rng = random.new(seed)
  wet_cells = rng.below(cells + 1)
  most_heat = [0.0, 2.0, melting_range - 12.1, melting_range + 9.0][rng.below(4)]
  columns = List.filled_by(1 + rng.below(lanes), _ => any_column(edit rng, wet_cells, most_heat))
  hours = 8
  weather = columns.map(_ => any_skies(edit rng, hours))
  layers = columns.map(_ => List.filled_by(rng.below(3), _ => rng.below(hours + 1)).sorted())
  runs = List.filled_by(columns.size, i => {
    Run { column: columns[i], skies: weather[i], layer_hours: layers[i], layer_mm: 10 }
  })

  start_hour = rng.below(3)
  expect_solvers_melt(runs, start_hour, start_hour + rng.below(3))
}

test "with pockets at any depth, the bound is the solver's melt at the hours' ends" (seed: u32) {
  var rng = random.new(seed)
  column = any_drilled_column(edit rng)
  skies = any_skies(edit rng, 8)
  run = Run { column, skies, layer_hours: [rng.below(12)], layer_mm: 10 }
  expect_solvers_melt([run], 0, rng.below(3))
}

test "rounding stays far inside its allowance through a fortnight of melting" {
  var rng = random.new(each(1, 2))
  columns = List.filled_by(lanes, _ => any_column(edit rng, 0, 0.0))
  weather = columns.map(_ => List.filled_by(14 * 24, hour => {
    noon = (F64(hour) * 0.2618).cos()
    Sky(500.0 + 250.0 * noon, -5.0 + 2.0 * noon, 8.0 * rng.float(), rng.float())
  }))

  runs = List.filled_by(lanes, i => {
    Run { column: columns[i], skies: weather[i], layer_hours: [10, 100], layer_mm: 20 }
  })

  expect_solvers_melt(runs, 0, 10)
}

fn expect_solvers_melt(runs: [Run], start_hour: Size, first_hour: Size) {
  hours = runs[0].skies.size
  var batch = solver.Batch(runs, runs.map(run => State(run.column)), 0)
  var history = List<List<State>>()
  for hour in 0..=hours {
    batch.run_until(hour)
    history.push(List.filled_by(runs.size, lane => batch.state(lane)))
  }

  melted = melted_mm(runs, history[start_hour], start_hour, first_hour)
  for lane, least in least_melt(runs, history[start_hour], start_hour, first_hour) {
    var expected = 0.0
    for hour in first_hour..hours {
      for cell, heat in history[hour][lane].heat {
        expected += max(
          water_mm(cell, history[hour + 1][lane].heat[cell]) - water_mm(cell, heat),
          0.0,
        )
      }
    }

    expect melted[lane].is_near(expected, 1e-9)
    expect F64(least)
      <= 1000.0 * (history[hours][lane].melted_mm - history[first_hour][lane].melted_mm)
  }
}

// These equations conserve whatever light a column has, so the fault here is one of rounding.
test "the bound stops if the energy in any lane doesn't balance" {
  var rng = random.new(1)
  column = any_column(edit rng, 0, 0.0)
  skies = any_skies(edit rng, 2)
  runs = List.filled(lanes, Run { column, skies })
  var states = List.filled(lanes, State(column))
  expect stop_message(() => { _ = least_melt(runs, states, 0, 0) }) is none

  states[each(0..lanes)].heat[cells - 1] = -1e15
  expect stop_message(() => { _ = least_melt(runs, states, 0, 0) }) == unbalanced
}
