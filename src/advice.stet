// Works out everything that the crew is told about a survey.
part promises

import ./forecast { Forecaster, Outcomes }
import ./inspection { Entry }
import ./measuring { Gauge }
import ./narrowing
import ./needs
import ./sharing
import ./sheets { Sheet }
import ./shifts { Timetable }
import ./solver { Outcome }
import ./survey { Section, Spreading, Survey }
import ./times { MarkStep, Minute }
import ./trials { Trial }

// One hour of spreading snow on a section.
pub data Job { start: Minute, section: Size }

// The outcomes are for each section, in each outlook.
pub data Advice {
  untreated: List<Outcomes>,
  treated: List<Outcomes>,  // if the jobs are done
  inspections: List<Entry>,
  free_hours: List<Minute>,  // when each begins
  jobs: List<Job>,
  layers_needed: List<Size?>,  // to prevent all of a section's melt, if a thin cover can
  sheets: List<Sheet>?,        // for each flight, if they were asked for
}

// With a `step`, the work begins on its marks. promises.stet spells out the claims.
pub fn advise(runway: Survey, with_sheets: Bool = false, step: MarkStep? = none) -> Advice {
  proved require runway.has_whole_outlooks()
  claim result.has_every_forecast(runway)
  claim result.lists_just_what_may_be_wet(runway)
  claim (result.sheets is not none) == with_sheets, result.has_safe_sheets(runway)
  claim result.has_every_free_hour(Timetable(runway, step))
  claim result.has_safe_jobs(runway, step), result.keeps_covers_thin(runway)

  forecaster = Forecaster(runway)
  starts = Timetable(runway, step).free_hours()
  hours = starts.map(start => layer_hour(runway, start))
  room = runway.sections.map(section => room_for_layers(section, runway.spreading))
  gauge = Gauge(forecaster, hours)
  (untreated, measurements) = gauge.untreated()
  shares = sharing.share(
    hours,
    room,
    measurements,
    (trial, slot, edit trail) => gauge.measure(trial, slot, edit trail),
    (slot, target, edit rivals) => narrowing.narrow(gauge, slot, target, edit rivals),
  )

  jobs = jobs_for(starts, shares)

  // This is what keeps each cover within its limit.
  prove every at, section in runway.sections {
    layers = jobs.count(job => job.section == at)
    layers <= room[at]
      and (layers == 0
        or section.snow_mm + runway.spreading.layer_mm * layers <= runway.spreading.max_cover_mm)
  }

  plan = planned_trials(runway, jobs)
  treated = with_plan(forecaster, untreated, plan)
  inspections = inspection.list(runway.sections, untreated, treated)
  Advice {
    untreated,
    treated,
    inspections,
    free_hours: starts,
    jobs,
    layers_needed: needs.layers_needed(forecaster, untreated, room),
    sheets: if with_sheets { sheets.draw_up(runway, forecaster, inspections, plan) } else { none },
  }
}

// A layer counts only from the first whole hour of the forecast after it's finished.
fn layer_hour(runway: Survey, job_start: Minute) -> Int {
  // The forecast never has snow that isn't there yet, or goes a whole hour without snow that is.
  claim job_start + 60 <= runway.start.minute + 60 * result < job_start + 120

  (job_start + 60 - runway.start.minute).ceil_div(60)
}

// Returns each section with the layers that the jobs lay on it.
fn planned_trials(runway: Survey, jobs: [Job]) -> List<Trial> {
  proved require are_apart(jobs)
  claim result.size == runway.sections.size
  claim every section, trial in result {
    trial.section == section and trial.layer_hours == layers_of(runway, jobs, section)
  }

  var plan = List.filled_by(runway.sections.size, section => Trial.bare(section))
  for at, job in jobs {
    invariant every section, trial in plan {
      trial.section == section and trial.layer_hours == layers_of(runway, jobs[..at], section)
    }

    plan[job.section] = plan[job.section].with_layer(layer_hour(runway, job.start))
  }

  plan
}

// A section that gets no snow keeps its forecast.
fn with_plan(forecaster: Forecaster, untreated: [Outcomes], plan: [Trial]) -> List<Outcomes> {
  proved require plan.size == untreated.size,
    every section, trial in plan { trial.section == section }
  proved require every section, outcomes in untreated {
    forecast.is_forecast(outcomes.value, forecaster.runway, section, [])
  }

  claim result.size == untreated.size
  claim every section, outcomes in result {
    forecast.is_forecast(outcomes.value, forecaster.runway, section, plan[section].layer_hours)
  }

  var treated = copy untreated
  changed = plan.filter(trial => not trial.layer_hours.is_empty())
  for at, runs in forecaster.run(changed) {
    invariant every section, outcomes in treated {
      is_waiting = any later in at..changed.size { changed[later].section == section }
      is_waiting
        or forecast.is_forecast(
          outcomes.value,
          forecaster.runway,
          section,
          plan[section].layer_hours,
        )
    }

    treated[changed[at].section] = runs
  }

  treated
}

fn room_for_layers(section: Section, spreading: Spreading) -> Size {
  claim result == 0 or section.snow_mm + result * spreading.layer_mm <= spreading.max_cover_mm
  claim section.snow_mm + (result + 1) * spreading.layer_mm > spreading.max_cover_mm

  max(spreading.max_cover_mm - section.snow_mm, 0) / spreading.layer_mm
}

fn jobs_for(starts: [Minute], shares: [Size?]) -> List<Job> {
  require shares.size == starts.size
  claim every job in result { starts.has(job.start) }
  claim if shifts.are_apart(starts) { are_apart(result) }
  claim every job in result { shares.has(job.section) }
  claim every section: Size {
    result.count(job => job.section == section) == shares.count(share => share == section)
  }

  var jobs = List<Job>()
  for slot, start in starts {
    if shares[slot] is some(section) { jobs.push(Job { start, section }) }
  }

  jobs
}
