// Decides which sections to drill, how deep, and before which flights.
import ./forecast { Outcomes }
import ./solver { Outcome }
import ./survey { Flight, Section, Survey }
import ./wetness { Depths, Span, film_span }

// A section, by its position in the survey, that may hold water from `hour` on.
pub data Entry { section: Size, hour: Size }

// Each section's runs are given without the planned snow and with it. Returns the entries in the
// survey's order.
pub fn list(sections: [Section], untreated: [Outcomes], treated: [Outcomes]) -> List<Entry> {
  require untreated.size == sections.size, treated.size == sections.size
  claim lists_all_melt(result, untreated), lists_all_melt(result, treated)
  claim lists_warm_probes(result, sections), lists_pockets(result, sections)

  // Nothing is listed without one of those reasons.
  claim every entry in result {
    entry.section < sections.size
      and (has_warm_probe(sections[entry.section])
        or not sections[entry.section].pockets.is_empty()
        or melts_at(untreated[entry.section].value, entry.hour)
        or melts_at(treated[entry.section].value, entry.hour))
  }

  var entries = List<Entry>()
  for section in 0..sections.size {
    runs = untreated[section].value + treated[section].value
    if has_warm_probe(sections[section]) or not sections[section].pockets.is_empty() {
      entries.push(Entry { section, hour: 0 })
    } else if first_melt_hour(runs) is some(hour) {
      entries.push(Entry { section, hour })
    }
  }

  entries
}

// Returns the sections to drill before a flight: those that may melt before it's over.
pub fn before_flight(runway: Survey, entries: [Entry], flight: Flight) -> List<Size> {
  claim every entry in entries {
    if runway.start.minute + 60 * entry.hour < flight.to.minute { result.has(entry.section) }
  }

  claim every section in result {
    any entry in entries {
      entry.section == section and runway.start.minute + 60 * entry.hour < flight.to.minute
    }
  }

  // No flight goes without a section in which water was found.
  claim if lists_pockets(entries, runway.sections) and runway.start.minute < flight.to.minute {
    every at, section in runway.sections { section.pockets.is_empty() or result.has(at) }
  }

  entries
    .filter(entry => runway.time_after(entry.hour).minute < flight.to.minute)
    .map(entry => entry.section)
}

// Returns where a listed section may hold water.
pub fn depths(section: Section, runs: [Outcome]) -> Depths {
  claim result.reach_warm_probes(section),
    result.reach_pockets(section),
    result.reach_all_melt(runs)

  probes = section.probes.filter(probe => probe.temp_c >= 0.0)
  melts = runs.filter_map(run => run.melt)
  var spans = probes.map(probe => Span.at(probe.depth_cm))
    + section.pockets.map(pocket => Span.of_pocket(pocket))
    + melts.map(melt => Span.of_cells(melt.top_cell, melt.bottom_cell))
  if runs.any(run => run.film_hour is not none) { spans.push(film_span) }
  Depths.around(spans) else panic("a listed section may be wet somewhere")
}

// Such a probe may already be sitting in water, whatever the weather does next.
pub fn has_warm_probe(section: Section) -> Bool {
  claim result == any probe in section.probes { probe.temp_c >= 0.0 }

  section.probes.any(probe => probe.temp_c >= 0.0)
}

fn first_melt_hour(runs: [Outcome]) -> Size? {
  claim every run in runs {
    if run.melt is some(melt) { result is some(hour) and hour <= melt.first_hour }
  }

  claim every run in runs {
    if run.film_hour is some(film_hour) { result is some(hour) and hour <= film_hour }
  }

  claim if result is some(hour) { melts_at(runs, hour) }

  (runs.filter_map(run => run.melt?.first_hour) + runs.filter_map(run => run.film_hour)).min()
}

// Each section that melts in any run, even just as a film, is listed from that hour or earlier.
pub spec fn lists_all_melt(entries: [Entry], outcomes: [Outcomes]) -> Bool {
  every section, runs in outcomes {
    every run in runs.value {
      (if run.melt is some(melt) { is_listed_by(entries, section, melt.first_hour) })
        and (if run.film_hour is some(hour) { is_listed_by(entries, section, hour) })
    }
  }
}

// Each section with a probe at the melting point is listed from the start.
pub spec fn lists_warm_probes(entries: [Entry], sections: [Section]) -> Bool {
  every at, section in sections {
    if section.probes.any(probe => probe.temp_c >= 0.0) { is_listed_by(entries, at, 0) }
  }
}

// Each section in which water was found is listed from the start.
pub spec fn lists_pockets(entries: [Entry], sections: [Section]) -> Bool {
  every at, section in sections {
    if section.pockets.size > 0 { is_listed_by(entries, at, 0) }
  }
}

spec fn is_listed_by(entries: [Entry], section: Int, hour: Int) -> Bool {
  any entry in entries { entry.section == section and entry.hour <= hour }
}

pub spec fn melts_at(runs: [Outcome], hour: Int) -> Bool {
  any run in runs { run.melt?.first_hour == hour or run.film_hour == hour }
}
