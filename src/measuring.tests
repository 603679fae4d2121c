import random
import ./forecast { with_leak }
import ./samples { any_outlook, section, survey_of }
import ./solver { stop_message, unbalanced }
import ./trials { trial_with }

// One section, in weather that often melts it and sometimes melts its snow.
pub fn any_forecaster(edit rng: random.Rng, hours: Size) -> Forecaster {
  (temp_c, layer_mm, snow_mm) = (-3.0 * rng.float(), 1 + rng.below(20), rng.below(10))
  own = section("A", temp_c, rng.float(), snow_mm)
  outlooks = List.filled_by([1, 3, 9][rng.below(3)], i => any_outlook(edit rng, "{i}", hours))
  var survey = survey_of([own], outlooks)
  survey.spreading.layer_mm = layer_mm
  Forecaster(survey)
}

test "a measurement is the same whatever the trail was last used for" (seed: u32) {
  var rng = random.new(seed)
  forecaster = any_forecaster(edit rng, 52)
  hours: List<Int> = [1, 5, 13, 25, 26, 38, 52]
  gauge = Gauge(forecaster, hours)
  var trail = Trail { is_backward: rng.below(2) == 0 }
  for _ in 0..4 {
    trial = trial_with(0, hours.filter(_ => rng.below(4) == 0))
    expect gauge.measure(trial, rng.below(hours.size), edit trail) == gauge.forecast([trial])[0].1
  }
}

test "the melt before a free hour is all the melt of a forecast that ends there" {
  var rng = random.new(1)
  forecaster = any_forecaster(edit rng, 30)
  trial = trial_with(0, [20])
  measurement = Gauge(forecaster, [20, 30]).forecast([trial])[0].1
  short_runs = forecaster.runs_of([trial]).map(run => Run { ..run, skies: run.skies[..20] })
  early = micrometres(solver.simulate(short_runs).sum(run => run.melt?.total_mm else 0.0))
  expect 0 < early < measurement.melt
  expect measurement.melt_before == [early, measurement.melt]
}

test "a column that doesn't balance stops the first forecast, a trial and the last forecast" {
  var rng = random.new(1)
  forecaster = with_leak(any_forecaster(edit rng, 30))
  gauge = Gauge(forecaster, [1, 20])
  trial = trial_with(0, [20])
  expect stop_message(() => { _ = gauge.untreated() }) == unbalanced
  expect stop_message(() => { _ = forecaster.run([trial]) }) == unbalanced
  expect stop_message(() => {
    var trail = Trail { is_backward: false }
    _ = gauge.measure(trial, 1, edit trail)
  }) == unbalanced
}
