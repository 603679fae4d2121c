// Works out everything that the crew is told about a survey.
import ./forecast { Forecaster, Outcomes }
import ./inspection { Entry }
import ./measuring { Gauge }
import ./narrowing
import ./needs
import ./sharing
import ./sheets { Sheet }
import ./shifts { Timetable }
import ./solver { Outcome }
import ./survey { Section, Spreading, Survey }
import ./times { MarkStep, Minute }
import ./trials { Trial }

// One hour of spreading snow on a section.
pub data Job { start: Minute, section: Size }

// The outcomes are for each section, in each outlook.
pub data Advice {
  untreated: List<Outcomes>,
  treated: List<Outcomes>,  // if the jobs are done
  inspections: List<Entry>,
  free_hours: List<Minute>,  // when each begins
  jobs: List<Job>,
  layers_needed: List<Size?>,  // to prevent all of a section's melt, if a thin cover can
  sheets: List<Sheet>?,        // for each flight, if they were asked for
}

// With a `step`, the work begins on its marks.
pub fn advise(runway: Survey, with_sheets: Bool = false, step: MarkStep? = none) -> Advice {
  proved require runway.has_whole_outlooks()
  claim result.untreated.size == runway.sections.size, result.treated.size == runway.sections.size
  claim every section, outcomes in result.untreated {
    forecast.is_forecast(outcomes.value, runway, section, [])
  }

  claim every section, outcomes in result.treated {
    forecast.is_forecast(outcomes.value, runway, section, layers_of(runway, result.jobs, section))
  }

  claim every outcomes in result.untreated { are_balanced(outcomes.value, runway.hours()) }
  claim every outcomes in result.treated { are_balanced(outcomes.value, runway.hours()) }

  // The work may not get done, and snow can hold heat in, so melt counts with it or without it.
  claim inspection.lists_all_melt(result.inspections, result.untreated)
  claim inspection.lists_all_melt(result.inspections, result.treated)
  claim inspection.lists_warm_probes(result.inspections, runway.sections)
  claim inspection.lists_pockets(result.inspections, runway.sections)
  claim every entry in result.inspections {
    entry.has_reason(runway.sections, result.untreated, result.treated)
      and entry.reaches_all_water(runway.sections, result.untreated, result.treated)
  }

  claim (result.sheets is not none) == with_sheets
  claim if result.sheets is some(all) {
    all.size == runway.flights.size and every at, flight in runway.flights {
      is_permutation(
        all[at].map(line => line.section),
        inspection.before_flight(runway, result.inspections, flight),
      )
    }
  }

  claim if result.sheets is some(all) {
    all.size == runway.flights.size and every at, flight in runway.flights {
      every line in all[at] {
        line.is_safe(runway, flight, layers_of(runway, result.jobs, line.section))
      }
    }
  }

  claim if result.sheets is some(all) {
    every sheet in all { sheets.have_listed_depths(sheet, result.inspections) }
  }

  claim every job in result.jobs {
    shifts.is_safe_hour(runway.shifts, runway.flights, job.start)
  }

  claim are_apart(result.jobs)
  claim every job in result.jobs { result.free_hours.has(job.start) }

  // Every free hour can be worked, none is missed, and no other choice has more of them.
  spec timetable = Timetable(runway, step)
  claim every start in result.free_hours { timetable.can_work(start) }
  claim shifts.are_apart(result.free_hours)
  claim timetable.misses_no_hour(result.free_hours), timetable.has_no_more_than(result.free_hours)
  claim if step is some(minutes) {
    every job in result.jobs { times.is_mark(job.start, minutes) }
  }

  claim every job in result.jobs {
    runway.start.minute <= job.start and job.start + 60 <= runway.start.minute + 60 * runway.hours()
  }

  claim every job in result.jobs { job.section < runway.sections.size }

  // Snow that's already too deep is left as it is.
  claim every at, section in runway.sections {
    added_mm = runway.spreading.layer_mm * result.jobs.count(job => job.section == at)
    added_mm == 0 or section.snow_mm + added_mm <= runway.spreading.max_cover_mm
  }

  forecaster = Forecaster(runway)
  starts = Timetable(runway, step).free_hours()
  hours = starts.map(start => layer_hour(runway, start))
  room = runway.sections.map(section => room_for_layers(section, runway.spreading))
  gauge = Gauge(forecaster, hours)
  (untreated, measurements) = gauge.untreated()
  shares = sharing.share(
    hours,
    room,
    measurements,
    (trial, slot, edit trail) => gauge.measure(trial, slot, edit trail),
    (slot, target, edit rivals) => narrowing.narrow(gauge, slot, target, edit rivals),
  )

  jobs = jobs_for(starts, shares)

  // This is what keeps each cover within its limit.
  prove every at, section in runway.sections {
    layers = jobs.count(job => job.section == at)
    layers <= room[at]
      and (layers == 0
        or section.snow_mm + runway.spreading.layer_mm * layers <= runway.spreading.max_cover_mm)
  }

  plan = planned_trials(runway, jobs)
  treated = with_plan(forecaster, untreated, plan)
  inspections = inspection.list(runway.sections, untreated, treated)
  Advice {
    untreated,
    treated,
    inspections,
    free_hours: starts,
    jobs,
    layers_needed: needs.layers_needed(forecaster, untreated, room),
    sheets: if with_sheets { sheets.draw_up(runway, forecaster, inspections, plan) } else { none },
  }
}

// A layer counts only from the first whole hour of the forecast after it's finished.
fn layer_hour(runway: Survey, job_start: Minute) -> Int {
  // The forecast never has snow that isn't there yet, or goes a whole hour without snow that is.
  claim job_start + 60 <= runway.start.minute + 60 * result < job_start + 120

  (job_start + 60 - runway.start.minute).ceil_div(60)
}

// The hours from which the jobs' layers are in place on one section.
spec fn layers_of(runway: Survey, jobs: [Job], section: Int) -> [Int] {
  jobs.filter(job => job.section == section).map(job => layer_hour(runway, job.start))
}

// Returns each section with the layers that the jobs lay on it.
fn planned_trials(runway: Survey, jobs: [Job]) -> List<Trial> {
  proved require are_apart(jobs)
  claim result.size == runway.sections.size
  claim every section, trial in result {
    trial.section == section and trial.layer_hours == layers_of(runway, jobs, section)
  }

  var plan = List.filled_by(runway.sections.size, section => Trial.bare(section))
  for at, job in jobs {
    invariant every section, trial in plan {
      trial.section == section and trial.layer_hours == layers_of(runway, jobs[..at], section)
    }

    plan[job.section] = plan[job.section].with_layer(layer_hour(runway, job.start))
  }

  plan
}

// A section that gets no snow keeps its forecast.
fn with_plan(forecaster: Forecaster, untreated: [Outcomes], plan: [Trial]) -> List<Outcomes> {
  proved require plan.size == untreated.size,
    every section, trial in plan { trial.section == section }
  proved require every section, outcomes in untreated {
    forecast.is_forecast(outcomes.value, forecaster.runway, section, [])
  }

  claim result.size == untreated.size
  claim every section, outcomes in result {
    forecast.is_forecast(outcomes.value, forecaster.runway, section, plan[section].layer_hours)
  }

  var treated = copy untreated
  changed = plan.filter(trial => not trial.layer_hours.is_empty())
  for at, runs in forecaster.run(changed) {
    invariant every section, outcomes in treated {
      is_waiting = any later in at..changed.size { changed[later].section == section }
      is_waiting
        or forecast.is_forecast(
          outcomes.value,
          forecaster.runway,
          section,
          plan[section].layer_hours,
        )
    }

    treated[changed[at].section] = runs
  }

  treated
}

fn room_for_layers(section: Section, spreading: Spreading) -> Size {
  claim result == 0 or section.snow_mm + result * spreading.layer_mm <= spreading.max_cover_mm
  claim section.snow_mm + (result + 1) * spreading.layer_mm > spreading.max_cover_mm

  max(spreading.max_cover_mm - section.snow_mm, 0) / spreading.layer_mm
}

fn jobs_for(starts: [Minute], shares: [Size?]) -> List<Job> {
  require shares.size == starts.size
  claim every job in result { starts.has(job.start) }
  claim if shifts.are_apart(starts) { are_apart(result) }
  claim every job in result { shares.has(job.section) }
  claim every section: Size {
    result.count(job => job.section == section) == shares.count(share => share == section)
  }

  var jobs = List<Job>()
  for slot, start in starts {
    if shares[slot] is some(section) { jobs.push(Job { start, section }) }
  }

  jobs
}

spec fn are_apart(jobs: [Job]) -> Bool {
  every j in 0..jobs.size {
    every i in 0..j { jobs[i].start + 60 <= jobs[j].start }
  }
}

spec fn are_balanced(outcomes: [Outcome], hours: Int) -> Bool {
  every outcome in outcomes { solver.is_balanced(outcome.energy, hours) }
}
