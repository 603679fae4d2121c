// Runs a survey's sections under all of its outlooks.
import ./ice { Column }
import ./solver { Outcome }
import ./surface { Sky }
import ./survey { Survey }
import ./trials { Trial }
import ./weather { Run }

// A trial's outcome in each outlook. A section that gets no snow has the same ones with the plan.
pub type Outcomes = Frozen<List<Outcome>>

pub type Forecaster { columns: List<Column>, outlooks: List<List<Sky>>, layer_mm: Int }

pub fn Forecaster.new(runway: Survey) -> Forecaster {
  Forecaster {
    columns: runway.sections.map(section => Column(section)),
    outlooks: runway.outlooks.map(outlook => surface.skies(outlook)),
    layer_mm: runway.spreading.layer_mm,
  }
}

pub fn Forecaster.run(self, trials: [Trial]) -> List<Outcomes> {
  claim result.size == trials.size

  outcomes = solver.simulate(@runs_of(trials))
  each_trial = @outlooks.size
  List.filled_by(trials.size, i => Frozen.of(copy outcomes.chunk(i, each_trial)))
}

pub fn Forecaster.sections(self) -> Size { @columns.size }

pub fn Forecaster.outlook_count(self) -> Size { @outlooks.size }

pub fn Forecaster.hours(self) -> Size { @outlooks[0].size }

// Each trial in turn, under each outlook.
pub fn Forecaster.runs_of(self, trials: [Trial]) -> List<Run> {
  var runs = List<Run>()
  for trial in trials {
    for outlook in 0..@outlooks.size { runs.push(@run_of(trial, outlook)) }
  }

  runs
}

pub fn Forecaster.run_of(self, trial: Trial, outlook: Size) -> Run {
  Run {
    column: @columns[trial.section],
    skies: @outlooks[outlook],
    layer_hours: trial.layer_hours,
    layer_mm: @layer_mm,
  }
}
