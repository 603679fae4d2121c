// What `advise` is proved to give the crew.
part of advice

// Each section has a forecast in every outlook with no new snow, and one with just its jobs'
// layers. The energy balances in all of them.
spec fn Advice.has_every_forecast(self, runway: Survey) -> Bool {
  @untreated.size == runway.sections.size
    and @treated.size == runway.sections.size
    and (every section, outcomes in @untreated {
      forecast.is_forecast(outcomes.value, runway, section, [])
    })
    and (every section, outcomes in @treated {
      forecast.is_forecast(outcomes.value, runway, section, layers_of(runway, @jobs, section))
    })
    and (every outcomes in @untreated { are_balanced(outcomes.value, runway.hours()) })
    and (every outcomes in @treated { are_balanced(outcomes.value, runway.hours()) })
}

// The work may not get done, and snow can hold heat in, so melt counts with it or without it.
spec fn Advice.lists_just_what_may_be_wet(self, runway: Survey) -> Bool {
  inspection.lists_all_melt(@inspections, @untreated)
    and inspection.lists_all_melt(@inspections, @treated)
    and inspection.lists_warm_probes(@inspections, runway.sections)
    and inspection.lists_pockets(@inspections, runway.sections)
    and every entry in @inspections {
      entry.has_reason(runway.sections, @untreated, @treated)
        and entry.reaches_all_water(runway.sections, @untreated, @treated)
    }
}

// Each flight's sheet has just its sections, with their depths, and plays down none of their water.
spec fn Advice.has_safe_sheets(self, runway: Survey) -> Bool {
  some(all) = @sheets else return true
  all.size == runway.flights.size and every at, flight in runway.flights {
    due = inspection.before_flight(runway, @inspections, flight)
    is_permutation(all[at].map(line => line.section), due)
      and sheets.have_listed_depths(all[at], @inspections)
      and every line in all[at] {
        line.is_safe(runway, flight, layers_of(runway, @jobs, line.section))
      }
  }
}

// Every free hour can be worked, none is missed, and no other choice has more of them.
spec fn Advice.has_every_free_hour(self, timetable: Timetable) -> Bool {
  (every start in @free_hours { timetable.can_work(start) })
    and shifts.are_apart(@free_hours)
    and timetable.misses_no_hour(@free_hours)
    and timetable.has_no_more_than(@free_hours)
}

// Each job is a free hour on a real section. It lies inside the outlooks and one shift, overlaps no
// flight and no other job, and begins on a mark if there's a step.
spec fn Advice.has_safe_jobs(self, runway: Survey, step: MarkStep?) -> Bool {
  are_apart(@jobs) and every job in @jobs {
    @free_hours.has(job.start)
      and job.section < runway.sections.size
      and runway.start.minute <= job.start
      and job.start + 60 <= runway.start.minute + 60 * runway.hours()
      and shifts.is_safe_hour(runway.shifts, runway.flights, job.start)
      and if step is some(minutes) { times.is_mark(job.start, minutes) }
  }
}

// The jobs take no cover past its limit. Snow that's already too deep is left as it is.
spec fn Advice.keeps_covers_thin(self, runway: Survey) -> Bool {
  every at, section in runway.sections {
    added_mm = runway.spreading.layer_mm * @jobs.count(job => job.section == at)
    added_mm == 0 or section.snow_mm + added_mm <= runway.spreading.max_cover_mm
  }
}

// The hours from which the jobs' layers are in place on one section.
spec fn layers_of(runway: Survey, jobs: [Job], section: Int) -> [Int] {
  jobs.filter(job => job.section == section).map(job => layer_hour(runway, job.start))
}

spec fn are_apart(jobs: [Job]) -> Bool {
  every j in 0..jobs.size {
    every i in 0..j { jobs[i].start + 60 <= jobs[j].start }
  }
}

spec fn are_balanced(outcomes: [Outcome], hours: Int) -> Bool {
  every outcome in outcomes { solver.is_balanced(outcome.energy, hours) }
}
