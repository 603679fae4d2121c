// audit [--round N] SURVEY < JOBS
//
// Checks a printed plan by forecasting every choice from the first hour, with none of the planner's
// bounds or saved states. It's a program because that takes an optimized build, and
// test/auditing.py runs it.
import cli
import error
import io
import json { Json }
import /src/ice { Column }
import /src/solver
import /src/surface { Sky }
import /src/survey { Survey }
import /src/times { MarkStep, Time }
import /src/weather { Run }
import ./plain_hours
import ./plain_sharing { Trial, trial_of }

// Checks that a plan's hours help, and wouldn't help more elsewhere.
data Options { survey: cli.File, round: MarkStep? }

Options is cli.Cli { survey as "SURVEY" }

data PrintedJob { from: Time, section: Text }

PrintedJob is Json

// The melt of each trial that has been solved, in micrometres over all the outlooks.
type Melts {
  columns: List<Column>,
  outlooks: List<List<Sky>>,
  layer_mm: Int,
  known: Map<Trial, Int> = Map(),
}

fn Melts.new(runway: Survey) -> Melts {
  Melts {
    columns: runway.sections.map(section => Column(section)),
    outlooks: runway.outlooks.map(outlook => surface.skies(outlook)),
    layer_mm: runway.spreading.layer_mm,
  }
}

// Many trials at once keep every lane and core in work.
fn Melts.solve(edit self, trials: [Trial]) {
  unsolved = trials.filter(trial => not @known.has(trial))
  var runs = List<Run>()
  for trial in unsolved {
    for skies in @outlooks {
      column = @columns[trial.section]
      runs.push(Run { column, skies, layer_hours: trial.layer_hours, layer_mm: @layer_mm })
    }
  }

  outcomes = solver.simulate(runs)
  for at, trial in unsolved {
    mm = outcomes.chunk(at, @outlooks.size).sum(outcome => outcome.melt?.total_mm else 0.0)
    @known[trial] = (mm * 1000.0).ceil().to_int() else panic("melt is finite")
  }
}

fn Melts.of(edit self, trial: Trial) -> Int {
  if not @known.has(trial) { @solve([trial]) }
  @known[trial]
}

// Returns the melt that a free hour would prevent on each section, with the others as they stand.
fn gains(edit melts: Melts, hours: [Int], room: [Size], shares: [Size?], slot: Size) -> List<Int> {
  var others = copy shares
  others[slot] = none
  thinner = List.filled_by(room.size, section => trial_of(section, hours, others))
  melts.solve(thinner)
  thicker = thinner
    .filter(trial => melts.known[trial] > 0 and trial.layer_hours.size < room[trial.section])
    .map(trial => Trial { ..trial, layer_hours: (trial.layer_hours + [hours[slot]]).sorted() })
  melts.solve(thicker)

  var all = List.filled(room.size, 0)
  for trial in thicker {
    all[trial.section] = melts.known[thinner[trial.section]] - melts.known[trial]
  }

  all
}

fn audit(runway: Survey, jobs: [PrintedJob], step: MarkStep?) {
  start = runway.start.minute
  starts = plain_hours.free_hours(runway, step)
  hours = starts.map(minute => (minute + 60 - start).ceil_div(60))
  room = runway.sections.map(section => {
    Size(max(runway.spreading.max_cover_mm - section.snow_mm, 0) / runway.spreading.layer_mm)
  })

  var shares: List<Size?> = List.filled(starts.size, none)
  for job in jobs {
    slot = starts.find(job.from.minute) else fail error.other("{job.from} isn't a free hour")
    shares[slot] = runway.sections.find_where(section => section.name == job.section)
      else fail error.other("there's no section {job.section}")
  }

  var melts = Melts(runway)
  for slot, share in shares {
    time = Time { minute: starts[slot] }
    all = gains(edit melts, hours, room, shares, slot)
    own = share.map(section => all[section]) else 0
    if share is not none and own <= 0 { fail error.other("the job at {time} prevents no melt") }
    if all.find_where(gain => gain > own) is some(better) {
      fail error.other("the hour at {time} would prevent more on {runway.sections[better].name}")
    }
  }

  if shares != plain_sharing.share(hours, room, trial => melts.of(trial)) {
    fail error.other("the plain search finds another plan")
  }
}

fn main() {
  options = cli.read<Options>("audit")
  runway = survey.parse(io.read(options.survey.path()))
  audit(runway, json.decode<List<PrintedJob>>(io.read_stdin()), options.round)
}
