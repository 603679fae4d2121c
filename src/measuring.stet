// Measures trials for the planner: how much ice melts, and how much of that is before each free
// hour. Melt is added up over the outlooks, in whole micrometres, so that plans compare exactly.
import parallel
import ./forecast { Forecaster, Trial }
import ./rows { lanes }
import ./solver { Batch, Outcome }

pub data Measurement { trial: Trial, melt: Int, melt_before: List<Int> }

// `hours` has, for each free hour, the hour of the forecast from which its layer is in place.
pub data Gauge { forecaster: read Forecaster, hours: [Int] }

// Returns each section's outcomes with no new snow, and its measurement.
pub fn Gauge.untreated(self) -> (List<List<Outcome>>, List<Measurement>) {
  // This many sections fill every lane, however many outlooks there are.
  trials = List.filled_by(@forecaster.sections(), section => Trial { section })
  groups = parallel.map(trials.chunks(lanes).list(), group => @measure_all(group))
  var outcomes = List<List<Outcome>>(), measurements = List<Measurement>()
  for (own_outcomes, own_measurements) in take groups {
    outcomes.append(own_outcomes)
    measurements.append(own_measurements)
  }

  (outcomes, measurements)
}

pub fn Gauge.measure(self, trial: Trial) -> Measurement { @measure_all([trial]).1[0] }

fn Gauge.measure_all(self, trials: [Trial]) -> (List<List<Outcome>>, List<Measurement>) {
  outlooks = @forecaster.outlook_count()
  var outcomes = List.filled(trials.size, List<Outcome>())
  var mm_before = List.filled(trials.size, List.filled(@hours.size, 0.0))
  var first = 0
  for runs in @forecaster.runs_of(trials).chunks(lanes) {
    owners = List.filled_by(runs.size, lane => (first + lane) / outlooks)
    var batch = Batch.starting(runs)
    for slot, hour in @hours {
      batch.run_until(hour)
      for lane, owner in owners { mm_before[owner][slot] += batch.melted_mm[lane] }
    }

    batch.run_until(@forecaster.hours())
    for lane, outcome in batch.outcomes() { outcomes[owners[lane]].push(outcome) }
    first += runs.size
  }

  measurements = List.filled_by(trials.size, at => Measurement {
    trial: trials[at],
    melt: micrometres(outcomes[at].sum(run => run.melt?.total_mm else 0.0)),
    melt_before: mm_before[at].map(micrometres),
  })

  (outcomes, measurements)
}

fn micrometres(mm: F64) -> Int { (mm * 1000.0).ceil().to_int() else panic("melt is finite") }
