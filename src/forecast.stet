// Runs a survey's sections under all of its outlooks.
import ./ice { Column }
import ./solver { Log, Outcome }
import ./surface { Sky }
import ./survey { Survey }
import ./trials { Trial }
import ./weather { Run }

// A trial's outcome in each outlook. A section that gets no snow has the same ones with the plan.
pub type Outcomes = Frozen<List<Outcome>>

// There's an outcome for each of the survey's outlooks, and each is of the right run.
pub spec fn is_forecast(
  outcomes: [Outcome],
  runway: Survey,
  section: Int,
  layer_hours: [Int],
) -> Bool {
  outcomes.size == runway.outlooks.size and every outlook, outcome in outcomes {
    is_run_of(outcome.solved_run(), runway, section, layer_hours, outlook)
  }
}

pub spec fn are_logs_of(logs: [Log], runway: Survey, section: Int, layer_hours: [Int]) -> Bool {
  logs.size == runway.outlooks.size and every outlook, log in logs {
    is_run_of(log.outcome.solved_run(), runway, section, layer_hours, outlook)
  }
}

pub spec fn is_run_of(
  run: Run,
  runway: Survey,
  section: Int,
  layer_hours: [Int],
  outlook: Int,
) -> Bool {
  0 <= section < runway.sections.size
    and 0 <= outlook < runway.outlooks.size
    and identical(run.column, Column(runway.sections[section]))
    and identical(run.skies, surface.skies(runway.outlooks[outlook]))
    and run.layer_hours == layer_hours
    and run.layer_mm == runway.spreading.layer_mm
}

pub type Forecaster {
  pub readonly runway: ProofOnly<Survey>,
  columns: List<Column>,
  outlooks: List<List<Sky>>,
  layer_mm: Int,
}
  claim @columns.size == @runway.sections.size, @outlooks.size == @runway.outlooks.size
  claim every at, column in @columns { identical(column, Column(@runway.sections[at])) }
  claim every at, skies in @outlooks { identical(skies, surface.skies(@runway.outlooks[at])) }
  claim @outlooks.size > 0, every skies in @outlooks { skies.size == @outlooks[0].size }
  claim @layer_mm == @runway.spreading.layer_mm

pub fn Forecaster.new(runway: Survey) -> Forecaster {
  proved require runway.has_whole_outlooks()
  claim identical(result.runway, runway)

  Forecaster {
    runway: proof_only(runway),
    columns: runway.sections.map(section => Column(section)),
    outlooks: runway.outlooks.map(outlook => surface.skies(outlook)),
    layer_mm: runway.spreading.layer_mm,
  }
}

pub fn Forecaster.run(self, trials: [Trial]) -> List<Outcomes> {
  claim result.size == trials.size
  claim every at, trial in trials {
    is_forecast(result[at].value, @runway, trial.section, trial.layer_hours)
  }

  outcomes = solver.simulate(@runs_of(trials))
  each_trial = @outlooks.size
  List.filled_by(trials.size, i => Frozen.of(copy outcomes.chunk(i, each_trial)))
}

// Returns each trial's log in each outlook.
pub fn Forecaster.log(self, trials: [Trial]) -> List<List<Log>> {
  claim result.size == trials.size
  claim every at, trial in trials {
    are_logs_of(result[at], @runway, trial.section, trial.layer_hours)
  }

  logs = solver.log(@runs_of(trials))
  List.filled_by(trials.size, i => copy logs.chunk(i, @outlooks.size))
}

pub fn Forecaster.sections(self) -> Size { @columns.size }

pub fn Forecaster.outlook_count(self) -> Size { @outlooks.size }

pub fn Forecaster.hours(self) -> Size { @outlooks[0].size }

// Each trial in turn, under each outlook.
pub fn Forecaster.runs_of(self, trials: [Trial]) -> List<Run> {
  claim result.size == trials.size * @outlook_count()
  claim every at, trial in trials {
    every outlook in 0..@outlook_count() {
      is_run_of(
        result[at * @outlook_count() + outlook],
        @runway,
        trial.section,
        trial.layer_hours,
        outlook,
      )
    }
  }

  claim every run in result { run.skies.size == @hours() }

  var runs = List<Run>()
  for trial in trials {
    for outlook in 0..@outlooks.size { runs.push(@run_of(trial, outlook)) }
  }

  runs
}

pub fn Forecaster.run_of(self, trial: Trial, outlook: Size) -> Run {
  claim is_run_of(result, @runway, trial.section, trial.layer_hours, outlook)
  claim result.skies.size == @hours()

  Run {
    column: @columns[trial.section],
    skies: @outlooks[outlook],
    layer_hours: trial.layer_hours,
    layer_mm: @layer_mm,
  }
}
