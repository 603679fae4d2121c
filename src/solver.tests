import random
import runtime
import sim
import tasks
import ./samples { any_outlook, any_pockets, pocket, section, steady }
import ./surface { Shade, Surface }
import ./plain
import ./plain_solver
import ./survey { Celsius, Fraction, Outlook, Pocket, Section, SnowDepth, Sunlight, WindSpeed }

fn even_column(temp_c: F64, dust: F64 = 0.0, snow_mm: Int = 0, pockets: [Pocket] = []) -> Column {
  Column(section("A", temp_c, dust, snow_mm, pockets: pockets))
}

fn outcome_of(column: Column, skies: [Sky], layer_hours: [Int] = [], layer_mm: Int = 0) -> Outcome {
  simulate([Run { column, skies, layer_hours, layer_mm }])[0]
}

const sun = Sky(750.0, -8.0, 4.0, 0.0)
const night = Sky(0.0, -25.0, 8.0, 0.0)

test "no cell can overshoot its neighbors in a step" {
  var conductance_above = Surface(sun, Shade(0.0, 0.0)).ice_conductance
  for cell in 0..cells {
    expect step_gain[cell] * (conductance_above + conductance_below[cell]) < 1.0
    conductance_above = conductance_below[cell]
  }
}

test "sunlight melts a pocket under a surface that stays frozen" {
  melt = outcome_of(even_column(-2.0), List.filled(24, sun)).melt else panic("it should melt")
  expect melt.starts_hidden and melt.top_cell > 0 and melt.bottom_cell < cells - 1
}

test "a thin cover prevents the pocket, if it's laid in time" {
  skies = List.filled(24, sun)
  expect outcome_of(even_column(-2.0, snow_mm: 40), skies).melt is none
  expect outcome_of(even_column(-2.0), skies, [1, 2], 20).melt is none
  expect outcome_of(even_column(-2.0), skies, [22, 23], 20).melt is not none
}

test "a layer that's laid on warm meltwater stops shading once it has melted too" {
  column = even_column(-2.0, 0.5, snow_mm: 40)
  skies = List.filled(48, Sky(500.0, 3.0, 5.0, 0.5))
  runs: List<Run> = [Run { column, skies, layer_hours: [24], layer_mm: 10 }]
  var batch = Batch(runs, [State(column)], 0)
  batch.run_until(48)
  snow = batch.state(0).snow
  expect snow.heat > snow.mass * 334_000.0
  expect snow.unmelted_mass.is_near(0.0, 1e-9)
}

test "a pocket that has refrozen is still reported" {
  outcome = outcome_of(even_column(-1.0), List.filled(8, sun) + List.filled(60, night))
  expect outcome.energy.melting == 0.0
  expect outcome.melt is some(melt) and melt.first_hour < 8
}

test "a column starts with just the water that was entered, under dry snow" (seed: u32) {
  var rng = random.new(seed)
  pockets = any_pockets(edit rng)
  state = State(even_column(1.0 - 5.0 * rng.float(), snow_mm: rng.below(50), pockets: pockets))
  entered_mm = pockets.sum(pocket => 9.17 * (pocket.bottom_cm - pocket.top_cm) * pocket.water)
  expect (state.stored_heat().1 / 334_000.0).is_near(entered_mm, 1e-10)
  expect state.heat.all(heat => heat <= melting_range) and state.snow.heat <= 0.0
}

test "found water gives up its heat as it freezes, and isn't melt" {
  column = even_column(-10.0, snow_mm: each(0, 20), pockets: [pocket(0.0, 10.0, 0.4)])
  outcome = outcome_of(column, List.filled(72, night))
  expect outcome.melt is none and outcome.film_hour is none
  expect outcome.energy.melting.is_near(-36.68 * 334_000.0, 0.001)
  expect outcome.energy.imbalance() < 0.001
}

const warm_wind = Sky(0.0, 2.0, 12.0, 1.0)

test "a film counts though it's gone by the end of its hour" {
  var column = even_column(-30.0)
  column.temperature[0] = -0.1
  outcome = outcome_of(column, List.filled(2, warm_wind))
  expect outcome.film_hour == 0 and outcome.melt is none
}

test "snow that's melting isn't a film, even on ice at its melting point" {
  column = even_column(each(-3.0, 0.0), snow_mm: 60)
  outcome = outcome_of(column, List.filled(12, warm_wind))
  expect outcome.energy.melting > 0.0
  expect outcome.film_hour is none and outcome.melt is none
}

test "slush that's refreezing at exactly 0 is a film just if no snow is left in it" {
  unmelted_mass = each(0.0, 10.0)
  column = even_column(-0.1 * F64(each(1..40)))
  slush = Snow { heat: 1e7, mass: 40.0, unmelted_mass }
  runs: List<Run> = [Run { column, skies: [warm_wind] }]
  var batch = Batch(runs, [State { heat: column.temperature, snow: slush }], 0)
  batch.run_until(1)
  expect (batch.first_hour(batch.hours_before_film[0]) == 0) == (unmelted_mass == 0.0)
}

test "ice at its melting point turns all the light that it absorbs into water" {
  // Clean ice absorbs 41.2% of the light. The surface is cut off from the air.
  still = Sky { sunlight: 500.0, dark_temperature: 0.0, conductance: 1e-3, air_temperature: 0.0 }
  outcome = outcome_of(even_column(0.0), List.filled(4, still))
  absorbed = 0.412 * 500.0 * 4.0 * 3600.0
  expect outcome.energy.melting.is_near(absorbed, 50.0)
  expect outcome.melt is some(melt)
    and melt.first_hour == 0
    and melt.total_mm.is_near(absorbed / 334_000.0, 0.001)
}

test "a chilled surface draws heat as the textbook's half-space does" {
  chill = Sky { sunlight: 0.0, dark_temperature: -30.0, conductance: 1e6, air_temperature: -30.0 }
  exact = -2.0 * 20.0 * (2.2 * 917.0 * 2050.0 * 48.0 * 3600.0 / 3.14159265).sqrt()
  drawn = outcome_of(even_column(-10.0), List.filled(48, chill)).energy.warming
  expect (drawn / exact).is_near(1.0, 0.005)
}

data Hour { sunlight: Sunlight, air: Celsius, wind: WindSpeed, cloud: Fraction, is_spread: Bool }
type Hours = List<Hour> where 1 <= it.size <= 12

test "energy balances in any weather" (
  hours: Hours,
  temp_c: Celsius,
  dust: Fraction,
  snow_mm: SnowDepth,
  layer_mm: SnowDepth,
  pocket: Pocket?,
) {
  skies = hours.map(hour => Sky(hour.sunlight, hour.air, hour.wind, hour.cloud))
  var layer_hours = List<Int>()
  for at, hour in hours {
    if hour.is_spread { layer_hours.push(at) }
  }

  var surveyed = section("A", temp_c, dust, snow_mm)
  if pocket is some(found) { surveyed.pockets.push(found) }
  outcome = outcome_of(Column(surveyed), skies, layer_hours, layer_mm)
  expect outcome.energy.imbalance() < 0.001
}

pub const unbalanced = "a column's energy doesn't balance"

// Returns the message of the panic that stops some work, or none if the work finishes.
pub fn stop_message(work: concurrent fn()) -> Text? {
  sim.allow_panics(1)
  tasks.isolated(work) catch _ { return runtime.last_stop()?.message }
  none
}

test "the tolerance is 0.001 J/m² for each hour, either way, and NaN is outside it" {
  (supplied, melting, hours, is_balanced) = each(
    (700.0009, 200.0, 1, true),
    (700.0011, 200.0, 1, false),
    (699.9989, 200.0, 1, false),
    (700.0719, 200.0, 72, true),
    (700.0721, 200.0, 72, false),
    (700.0, 0.0, 72, false),
    (700.0, F64.nan(), 72, false),
  )

  energy = Energy { supplied, warming: 500.0, melting }
  expect (stop_message(() => check_balance(energy.imbalance(), hours)) is none) == is_balanced
}

test "the solver stops if the column in any lane loses or gains a millionth of its light" {
  sound = even_column(-1.0)
  var leaky = copy sound
  leaky.light_share[3] += each(-1e-6, 1e-6)
  skies = List.filled(2, sun)
  at = each(0..lanes + 2)
  runs = List.filled_by(lanes + 1, i => Run { column: if i == at { leaky } else { sound }, skies })
  expected: Text? = if at < runs.size { unbalanced } else { none }
  expect stop_message(() => { _ = simulate(runs) }) == expected
  expect stop_message(() => { _ = log(runs) }) == expected
}

test "a run's outcome doesn't depend on its lane or its neighbors" {
  columns = List.filled_by(11, i => even_column(-0.2 * F64(i), F64(i) / 10.0, i % 3 * 5))
  weather = [List.filled(6, sun), List.filled(3, night) + List.filled(3, sun)]
  layers: List<List<Int>> = [[], [2], [0, 4]]
  runs = List.filled_by(11, i => {
    Run { column: columns[i], skies: weather[i % 2], layer_hours: layers[i % 3], layer_mm: 10 }
  })

  expect simulate(runs) == runs.map(run => simulate([run])[0])
}

test "a run's log doesn't depend on its neighbors, and ends in its unlogged outcome" (seed: u32) {
  var rng = random.new(seed)
  columns = List.filled_by(1 + rng.below(11), _ => any_drilled_column(edit rng))
  weather = columns.map(_ => any_skies(edit rng, 3))
  layers = columns.map(_ => List.filled(1, rng.below(4)))
  runs = List.filled_by(columns.size, i => {
    Run { column: columns[i], skies: weather[i], layer_hours: layers[i], layer_mm: 10 }
  })

  logs = log(runs)
  expect logs.map(own => own.outcome) == simulate(runs)
  expect logs == runs.map(run => log([run])[0])
}

test "a log has each film in its own hour, and no water that's in the snow" {
  gust = Sky(0.0, 5.0, 15.0, 1.0)
  skies = [night, gust, night, night, gust]
  [bare, covered] = log([
    Run { column: even_column(-12.0), skies },
    Run { column: even_column(-1.0, snow_mm: 100), skies: List.filled(5, gust) },
  ]) else panic("there are two runs")
  expect bare.has_film == [false, true, false, false, true]
  expect covered.outcome.energy.melting > 0.0 and covered.water.all(water => water is none)
}

fn expect_plain_log(found: Log, expected: plain.PlainOutcome) {
  expect found.water.size == expected.water_mm.size
  for hour, cells_mm in expected.water_mm {
    water = found.water[hour]
    expect (F64(water?.picometres else 0) / 1e9).is_near(cells_mm.sum(), 1e-6)
    expect water?.top_cell == cells_mm.find_where(mm => mm > 0.0)
    expect water?.bottom_cell == cells_mm.find_last_where(mm => mm > 0.0)
  }

  expect found.has_film == expected.has_film
}

fn expect_plain_outcome(surveyed: Section, outlook: Outlook, layer_hours: [Int], layer_mm: Int) {
  expected = plain.simulate(plain.solver_grid, surveyed, outlook, layer_hours, layer_mm)
  outcome = outcome_of(Column(surveyed), surface.skies(outlook), layer_hours, layer_mm)
  expect outcome.energy.supplied.is_near(expected.heat_gained, 0.01)
  expect outcome.film_hour == expected.film_hour
  if surveyed.pockets.is_empty() { expect outcome.melt?.first_hour == expected.first_melt_hour }
  never_hour = outlook.air_c.size
  expect (expected.earliest_melt_hour else never_hour)
    <= (outcome.melt?.first_hour else never_hour)
    <= (expected.first_melt_hour else never_hour)
  expect (outcome.melt?.total_mm else 0.0).is_near(expected.melt_mm, 1e-6)
  run = Run { column: Column(surveyed), skies: surface.skies(outlook), layer_hours, layer_mm }
  expect_plain_log(log([run])[0], expected)
  some(melt) = outcome.melt else return
  expect melt.starts_hidden == expected.starts_hidden
  expect melt.top_cell == expected.melted_cells.first()
  expect melt.bottom_cell == expected.melted_cells.last()
}

test "the solver agrees with the plain version around the melting point" (seed: u32) {
  expect_plain_near_melting(seed, each(false, true))
}

test "the solver agrees with the plain version on slush that lies on a warm pond" {
  expect_plain_near_melting(3341, true)
}

test "the solver agrees with the plain version on a deep pocket that barely any light reaches" {
  expect_plain_near_melting(826162225, true)
}

fn expect_plain_near_melting(seed: u32, has_pockets: Bool) {
  var rng = random.new(seed)
  snow_mm = [0, 0, 2, 15, 300][rng.below(5)]
  var surveyed = section("A", -0.1 - 3.0 * rng.float(), rng.float(), snow_mm)
  if has_pockets { surveyed.pockets = any_pockets(edit rng) }
  outlook = any_outlook(edit rng, "changeable", 12, most_sunlight: 1000.0)
  expect_plain_outcome(surveyed, outlook, [rng.below(6), 6 + rng.below(12)], 1 + rng.below(20))
}

test "the solver agrees with the plain version at the ends of the survey's ranges" {
  surveyed = section("A", each(-100.0, -0.01), 1.0, each(0, 1, 2000))
  (sunlight, air) = each((0.0, -100.0), (2000.0, 30.0))
  expect_plain_outcome(surveyed, steady(sunlight, air, each(0.0, 100.0), hours: 6), [3], 1)
}

test "cells of 1 cm and steps of 20 s change the melt by under 2%" {
  surveyed = section("A", -3.0, 0.4, 0)
  outlook = steady(700.0, -8.0, hours: 16)
  fine = plain.Grid { thickness: List.filled(120, 0.01), steps_per_hour: 180 }
  expected = plain.simulate(fine, surveyed, outlook, [], 0)
  melt = outcome_of(Column(surveyed), surface.skies(outlook)).melt else panic("it should melt")
  expect melt.first_hour == expected.first_melt_hour
  expect (melt.total_mm / expected.melt_mm).is_near(1.0, 0.02)
}

test "cells of 3 mm and steps of 2 s have their film in the same hour" {
  set_time_limit(120s)
  surveyed = section("A", -15.0, 0.0, 0)
  outlook = steady(0.0, 2.0, 12.0, cloud: 1.0, hours: 6)
  thickness = List.filled_by(24, i => 0.003 * F64(1.2).powi(i))
  expected =
    plain.simulate(plain.Grid { thickness, steps_per_hour: 1800 }, surveyed, outlook, [], 0)
  outcome = outcome_of(Column(surveyed), surface.skies(outlook))
  expect outcome.melt is none and outcome.film_hour == 5
  expect expected.film_hour == 5
}

// Starting part of the way through melting reaches in hours what would otherwise take weeks.
pub fn any_column(edit rng: random.Rng, wet_cells: Int, most_heat: F64) -> Column {
  var column = even_column(0.0, rng.float(), [0, 0, 1, 15, 300][rng.below(5)])
  cold = [0.0, 0.05, 2.0, 30.0][rng.below(4)]
  for cell, edit heat in column.temperature {
    heat = if cell < wet_cells { most_heat - 3.0 * rng.float() } else { -cold * rng.float() }
  }

  column
}

pub fn any_drilled_column(edit rng: random.Rng) -> Column {
  cold = [0.0, 0.05, 2.0, 30.0][rng.below(4)]
  even_column(-cold, rng.float(), [0, 0, 1, 15, 300][rng.below(5)], any_pockets(edit rng))
}

pub fn any_skies(edit rng: random.Rng, hours: Size) -> List<Sky> {
  (sunlight, air) = [(0.0, -5.0), (700.0, -2.0), (2000.0, 30.0)][rng.below(3)]
  List.filled_by(hours, _ => {
    Sky(sunlight * rng.float(), air - 10.0 * rng.float(), 10.0 * rng.float(), rng.float())
  })
}

test "outcomes equal the plain solver's, however deep and complete the melt" (seed: u32) {
  var rng = random.new(seed)
  wet_cells = rng.below(cells + 1)
  most_heat = [0.0, 2.0, melting_range - 0.1, melting_range + 9.0][rng.below(4)]
  columns = List.filled_by(1 + rng.below(3), _ => any_column(edit rng, wet_cells, most_heat))
  weather = columns.map(_ => any_skies(edit rng, 6))
  layers = columns.map(_ => List.filled_by(rng.below(3), _ => rng.below(7)).sorted())
  runs = List.filled_by(columns.size, i => {
    Run { column: columns[i], skies: weather[i], layer_hours: layers[i], layer_mm: 10 }
  })

  expect simulate(runs) == runs.map(run => plain_solver.simulate(run))
}

// Ice that's wet beneath frozen ice tries the solver's choice of which cells may melt.
test "outcomes equal the plain solver's with pockets at any depth" (seed: u32) {
  var rng = random.new(seed)
  column = any_drilled_column(edit rng)
  skies = any_skies(edit rng, 8)
  run = Run { column, skies, layer_hours: [rng.below(12)], layer_mm: 10 }
  expect simulate([run])[0] == plain_solver.simulate(run)
}

test "no more snow shades the ice than is still frozen" (seed: u32) {
  var rng = random.new(seed)
  hours = 12
  columns = List.filled_by(lanes, _ => any_column(edit rng, 0, 0.0))
  weather = columns.map(_ => any_skies(edit rng, hours))
  layers = columns.map(_ => List.filled_by(rng.below(5), _ => rng.below(hours)))
  runs = List.filled_by(lanes, i => Run {
    column: columns[i],
    skies: weather[i],
    layer_hours: layers[i],
    layer_mm: 1 + rng.below(20),
  })

  var batch = Batch(runs, columns.map(column => State(column)), 0)
  for hour in 1..=hours {
    batch.run_until(hour)
    for lane in 0..lanes {
      snow = batch.state(lane).snow
      water = (snow.heat / 334_000.0).clamp(0.0, snow.mass)
      expect 0.0 <= snow.unmelted_mass <= snow.mass - water + 1e-9
    }
  }
}

// In W/m², all that a column would take in if the top of its cover were at 0.
fn gain_at_zero(sky: Sky, dust: F64, snow: Snow) -> F64 {
  top = Surface(sky, Shade(dust, snow.unmelted_mass / 400.0))
  sky.conductance * top.outside_temperature + top.light_in_cover + top.light_in_ice
}

// A run's state as an hour begins, once any layer is laid, and as it ends.
data Passage { before: State, after: State }

fn passages(run: Run) -> List<Passage> {
  runs: List<Run> = [run]
  var batch = Batch(runs, [State(run.column)], 0), all = List<Passage>()
  for hour, sky in run.skies {
    var before = batch.state(0)
    if run.layer_hours.has(hour) {
      before.supplied += before.snow.add(run.layer_mm, min(sky.air_temperature, 0.0))
    }

    batch.run_until(hour + 1)
    all.push(Passage { before, after: batch.state(0) })
  }

  all
}

test "while snow is left, it takes in at least what the weather would give its top at 0" (
  seed: u32,
) {
  var rng = random.new(seed)
  for layer_mm in 5..150 by 20 {
    column = any_drilled_column(edit rng)
    skies = any_skies(edit rng, 12)
    for hour, passage in passages(Run { column, skies, layer_hours: [rng.below(12)], layer_mm }) {
      if passage.after.snow.unmelted_mass == 0.0 { continue }
      least = 3600.0 * gain_at_zero(skies[hour], column.dust, passage.before.snow)
      expect passage.after.supplied - passage.before.supplied >= least - 0.001
    }
  }
}

// A speck of snow that rounding has left doesn't keep ice dry.
fn is_under_water(snow: Snow) -> Bool { snow.unmelted_mass < 1e-9 and snow.latent_heat() > 0.0 }

test "an hour that begins or ends awash has a film, and snow on frozen ice has none" (seed: u32) {
  var rng = random.new(seed)
  for layer_mm in 1..=8 {
    column = even_column(-30.0 * rng.float(), rng.float(), rng.below(20))
    skies = any_skies(edit rng, 4) + any_skies(edit rng, 4) + any_skies(edit rng, 4)
    run = Run { column, skies, layer_hours: [rng.below(6), 6 + rng.below(6)], layer_mm }
    found = log([run])[0]
    for hour, passage in passages(run) {
      states = [passage.before, passage.after]
      if states.any(state => is_under_water(state.snow)) {
        expect found.has_film[hour] and found.outcome.film_hour is some(first) and first <= hour
      } else if states.all(state => state.snow.unmelted_mass > 0.0 and state.heat[0] < 0.0) {
        expect not found.has_film[hour]
      }
    }
  }
}

test "a layer that warm water melts at once leaves no speck of snow" {
  mass = 0.4 * F64(each(30..60))
  var snow = Snow { heat: mass * (334_000.0 + 2050.0 * 25.0), mass }
  _ = snow.add(each(1, 2, 3), -1.0)
  expect snow.unmelted_mass == 0.0
}

// Ice at 0 draws no heat from a cover in the dark, so there's an exact answer.
test "in a dark thaw, a cover lasts just until the air has given it the heat to melt" (seed: u32) {
  var rng = random.new(seed)
  snow_mm = 1 + rng.below([3, 30, 300][rng.below(3)])
  sky = Sky(0.0, 1.0 + 29.0 * rng.float().powi(3), 100.0 * rng.float().powi(3), 1.0)
  column = even_column(0.0, rng.float(), snow_mm)
  runs: List<Run> = [Run { column, skies: List.filled(12, sky) }]
  var batch = Batch(runs, [State(column)], 0)
  for hour in 1..=12 {
    batch.run_until(hour)
    snow = batch.state(0).snow
    melted = 3600.0 * F64(hour) * sky.conductance * sky.dark_temperature / 334_000.0
    expect snow.unmelted_mass.is_near(max(0.4 * F64(snow_mm) - melted, 0.0), 1e-9)

    // Its water is never warmer than the air could make it.
    expect snow.heat <= snow.mass * (334_000.0 + 2050.0 * sky.dark_temperature)
  }
}

pub fn made_up_outcome(melt: Melt?, film_hour: Size?, energy: Energy, run: Run) -> Outcome {
  Outcome { melt, film_hour, energy, run: proof_only(run) }
}

test "outcomes equal the plain solver's through ten days, with layers early and late" {
  set_time_limit(120s)
  var rng = random.new(each(1, 2))
  hours = 10 * 24
  columns = List.filled_by(lanes + 1, _ => even_column(-8.0 * rng.float(), rng.float()))
  skies = List.filled_by(hours, hour => {
    noon = (F64(hour) * 0.2618).cos()
    Sky(500.0 + 250.0 * noon, -6.0 + 3.0 * noon, 8.0 * rng.float(), rng.float())
  })

  // The solver takes a run's layers in any order.
  layers = columns.map(_ => List.filled_by(4, _ => rng.below(hours + 1)))
  runs = List.filled_by(columns.size, i => {
    Run { column: columns[i], skies, layer_hours: layers[i], layer_mm: 10 }
  })

  outcomes = simulate(runs)
  expect outcomes.any(outcome => outcome.melt is not none)
  expect outcomes == runs.map(run => plain_solver.simulate(run))
}
