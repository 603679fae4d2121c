// Measures trials for the planner: how much ice melts, and how much of that is before each free
// hour. Melt is added up over the outlooks, in whole micrometres, so that plans compare exactly.
import parallel
import ./forecast { Forecaster, Outcomes }
import ./rows { lanes }
import ./solver { Batch, Outcome, State }
import ./trials { Trial }
import ./weather { Run }

pub data Measurement { trial: Trial, melt: Int, melt_before: List<Int>, outlook_mm: List<F64> }

fn Measurement.new(
  take trial: Trial,
  take melt_before: List<Int>,
  take outlook_mm: List<F64>,
) -> Measurement {
  Measurement { trial, melt: micrometres(outlook_mm.sum(mm => mm)), melt_before, outlook_mm }
}

// Free hours that are this close together share a stop, where a section's state can be saved.
const stop_hours = 12

// An hour of the forecast, and how many free hours come before it.
pub data Stop { hour: Size, slots: Size }

// A trial at one of the stops, which are numbered from 0 for the start of the forecast.
pub data Snapshot {
  stop: Size,
  layers_laid: List<Int>,
  states: List<State>,  // in each outlook
  earlier: Frozen<Snapshot>?,
  recent_melt_before: List<Int>,  // for the free hours since `earlier`, or all of them if it's none
}

fn Snapshot.melt_before(self) -> List<Int> {
  some(earlier) = @earlier else return @recent_melt_before
  earlier.melt_before() + @recent_melt_before
}

// A section's snapshots, which save its trials from beginning again at the first hour. Any trail of
// a section gives the same answers as any other.
pub data Trail { is_backward: Bool, latest: Frozen<Snapshot>? = none }

pub type Gauge {
  pub readonly forecaster: read Forecaster,
  pub readonly hours: [Int],
  pub readonly stops: List<Stop>,
}
  claim @stops.size > 0 and @stops[0] == Stop { hour: 0, slots: 0 }
  claim every stop in @stops { comes_first(stop, @hours) }

// None of the free hours that are counted as coming after the stop is really before it.
spec fn comes_first(stop: Stop, hours: [Int]) -> Bool {
  every slot in stop.slots..hours.size { stop.hour <= hours[slot] }
}

// `hours` has, for each free hour, the hour of the forecast from which its layer is in place.
pub fn Gauge.new(forecaster: Forecaster, hours: [Int]) -> Gauge {
  proved require trials.are_rising(hours), every hour in hours { hour >= 0 }

  var stops: List<Stop> = [Stop { hour: 0, slots: 0 }]
  for slots, hour in hours {
    if slots == 0 or hour >= stops[stops.size - 1].hour + stop_hours {
      stops.push(Stop { hour, slots })
    }
  }

  Gauge { forecaster, hours, stops }
}

// Returns each section's outcomes with no new snow, and its measurement.
pub fn Gauge.untreated(self) -> (List<Outcomes>, List<Measurement>) {
  claim result.0.size == @forecaster.sections(), result.1.size == @forecaster.sections()
  claim every section, outcomes in result.0 {
    forecast.is_forecast(outcomes.value, @forecaster.runway, section, [])
  }

  claim every section, measurement in result.1 { measurement.trial == Trial.bare(section) }

  // This many sections fill every lane, however many outlooks there are.
  trials = List.filled_by(@forecaster.sections(), section => Trial.bare(section))
  groups = parallel.filled_by(trials.size.ceil_div(lanes), number => {
    @forecast(trials[number * lanes..min((number + 1) * lanes, trials.size)])
  })

  var outcomes = List<Outcomes>(), measurements = List<Measurement>()
  for number, group in take groups {
    invariant outcomes.size == min(number * lanes, trials.size), measurements.size == outcomes.size
    invariant every section, runs in outcomes {
      forecast.is_forecast(runs.value, @forecaster.runway, section, [])
    }

    invariant every section, measurement in measurements {
      measurement.trial == Trial.bare(section)
    }

    for at, (runs, measurement) in take group {
      invariant outcomes.size == number * lanes + at, measurements.size == outcomes.size
      invariant every section, earlier in outcomes {
        forecast.is_forecast(earlier.value, @forecaster.runway, section, [])
      }

      invariant every section, earlier in measurements { earlier.trial == Trial.bare(section) }

      outcomes.push(runs)
      measurements.push(measurement)
    }
  }

  (outcomes, measurements)
}

fn Gauge.forecast(self, trials: [Trial]) -> List<(Outcomes, Measurement)> {
  claim result.size == trials.size
  claim every at, trial in trials {
    forecast.is_forecast(result[at].0.value, @forecaster.runway, trial.section, trial.layer_hours)
      and result[at].1.trial == trial
  }

  runs = @forecaster.runs_of(trials)
  var outcomes = List<Outcome>()
  melt_before = @follow(runs, runs.map(run => State(run.column)), @stops[0], @end(), batch => {
    invariant outcomes.size <= runs.size, solver.are_outcomes_of(outcomes, runs[..outcomes.size])

    outcomes.append(batch.outcomes())
  })

  prove solver.are_outcomes_of(outcomes, runs)

  List.filled_by(trials.size, at => {
    own = outcomes.chunk(at, @forecaster.outlook_count())
    (
      Frozen.of(copy own),
      Measurement(trials[at], melt_before[at], own.map(run => run.melt?.total_mm else 0.0)),
    )
  })
}

// The trail is left at the stop for the free hour `slot`.
pub fn Gauge.measure(self, trial: Trial, slot: Size, edit trail: Trail) -> Measurement {
  start = @snapshot_for(trial, slot, edit trail)
  (states, melt_before) = @go_on(trial, start.value, @end())
  for outlook, state in states { _ = state.checked_energy(@forecaster.run_of(trial, outlook)) }
  Measurement(trial, start.melt_before() + melt_before, states.map(state => state.melted_mm))
}

// Returns the trial at the last stop by the free hour `slot`, and leaves the trail there.
pub fn Gauge.snapshot_for(self, trial: Trial, slot: Size, edit trail: Trail) -> Frozen<Snapshot> {
  // It has just the layers that the trial has by then, and isn't too late for one in that hour.
  claim result.stop < @stops.size
  claim result.layers_laid == trial.layer_hours.filter(laid => laid < @stops[result.stop].hour)
  claim if slot < @hours.size { @stops[result.stop].hour <= @hours[slot] }

  target = @stops.partition_point(stop => stop.slots <= slot) - 1
  while trail.latest is some(latest)
      and not (latest.stop <= target and latest.layers_laid == @layers_by(trial, latest.stop)) {
    trail.latest = copy latest.earlier
  }

  var snapshot = trail.latest else Frozen.of(@first_snapshot(trial))
  while snapshot.stop < target {
    // A backward sweep wants the earlier stops next. Saving one halfway to the target each time
    // keeps both the snapshots and the repeated work to a logarithm of the number of stops.
    stop = if trail.is_backward { (snapshot.stop + target + 1) / 2 } else { target }
    (states, melt_before) = @go_on(trial, snapshot.value, @stops[stop])
    earlier = if trail.is_backward { trail.latest.take() } else { none }
    recent_melt_before = if earlier is none {
      snapshot.melt_before() + melt_before
    } else {
      melt_before
    }

    layers_laid = @layers_by(trial, stop)
    snapshot = Frozen.of(Snapshot { stop, layers_laid, states, earlier, recent_melt_before })
    trail.latest = snapshot
  }

  snapshot
}

fn Gauge.layers_by(self, trial: Trial, stop: Size) -> [Int] {
  trial.layers_before(@stops[stop].hour)
}

fn Gauge.first_snapshot(self, trial: Trial) -> Snapshot {
  state = State(@forecaster.run_of(trial, 0).column)
  states = List.filled(@forecaster.outlook_count(), state)
  Snapshot { stop: 0, layers_laid: [], states, earlier: none, recent_melt_before: [] }
}

fn Gauge.end(self) -> Stop { Stop { hour: @forecaster.hours(), slots: @hours.size } }

// Returns the trial's states at a later stop, and its melt before each free hour on the way.
fn Gauge.go_on(self, trial: Trial, from: Snapshot, to: Stop) -> (List<State>, List<Int>) {
  var states = List<State>()
  states.reserve(from.states.size)
  melt_before = @follow(@forecaster.runs_of([trial]), from.states, @stops[from.stop], to, batch => {
    for lane in 0..batch.size() { states.push(batch.state(lane)) }
  })

  (states, melt_before[0])
}

// Takes some trials' runs from one stop to another, and passes each batch to `arrive`. Returns each
// trial's melt before each free hour on the way.
fn Gauge.follow(
  self,
  runs: [Run],
  states: [State],
  from: Stop,
  to: Stop,
  arrive: fn(Batch),
) -> List<List<Int>> {
  outlooks = @forecaster.outlook_count()
  hours = @hours[from.slots..to.slots]
  var mm_before = List.filled(runs.size / outlooks, List.filled(hours.size, 0.0))
  for first in 0..runs.size by lanes {
    end = min(first + lanes, runs.size)
    owners = List.filled_by(end - first, lane => (first + lane) / outlooks)
    var batch = Batch(runs[first..end], states[first..end], from.hour)
    for at, hour in hours {
      batch.run_until(hour)
      for lane, owner in owners { mm_before[owner][at] += batch.melted_mm[lane] }
    }

    batch.run_until(to.hour)
    arrive(batch)
  }

  mm_before.map(own => own.map(micrometres))
}

fn micrometres(mm: F64) -> Int { (mm * 1000.0).ceil().to_int() else panic("melt is finite") }
