// Decides which sections to drill, how deep, and before which flights.
import ./forecast { Outcomes }
import ./ice
import ./solver { Outcome }
import ./survey { Flight, Section, Survey }

// A section, by its position in the survey, that may hold water from `hour` on.
pub data Entry { section: Size, hour: Size }

// Each section's runs are given without the planned snow and with it. Returns the entries in the
// survey's order.
pub fn list(sections: [Section], untreated: [Outcomes], treated: [Outcomes]) -> List<Entry> {
  require untreated.size == sections.size, treated.size == sections.size
  claim lists_all_melt(result, untreated), lists_all_melt(result, treated)
  claim lists_warm_probes(result, sections), lists_pockets(result, sections)

  // Nothing is listed without one of those reasons.
  claim every entry in result {
    entry.section < sections.size
      and (has_warm_probe(sections[entry.section])
        or not sections[entry.section].pockets.is_empty()
        or melts_at(untreated[entry.section].value, entry.hour)
        or melts_at(treated[entry.section].value, entry.hour))
  }

  var entries = List<Entry>()
  for section in 0..sections.size {
    runs = untreated[section].value + treated[section].value
    if has_warm_probe(sections[section]) or not sections[section].pockets.is_empty() {
      entries.push(Entry { section, hour: 0 })
    } else if first_melt_hour(runs) is some(hour) {
      entries.push(Entry { section, hour })
    }
  }

  entries
}

// Returns the sections to drill before a flight: those that may melt before it's over.
pub fn before_flight(runway: Survey, entries: [Entry], flight: Flight) -> List<Size> {
  claim every entry in entries {
    if runway.start.minute + 60 * entry.hour < flight.to.minute { result.has(entry.section) }
  }

  claim every section in result {
    any entry in entries {
      entry.section == section and runway.start.minute + 60 * entry.hour < flight.to.minute
    }
  }

  // No flight goes without a section in which water was found.
  claim if lists_pockets(entries, runway.sections) and runway.start.minute < flight.to.minute {
    every at, section in runway.sections { section.pockets.is_empty() or result.has(at) }
  }

  entries
    .filter(entry => runway.time_after(entry.hour).minute < flight.to.minute)
    .map(entry => entry.section)
}

// Whole centimetres below the top of the ice.
pub data Depths { top_cm: Int, bottom_cm: Int }

// Returns where a listed section may hold water.
pub fn depths(section: Section, runs: [Outcome]) -> Depths {
  claim result.reach_warm_probes(section),
    result.reach_pockets(section),
    result.reach_all_melt(runs)

  probes = section.probes.filter(probe => probe.temp_c >= 0.0)
  melts = runs.filter_map(run => run.melt)
  var wet_cm = probes.map(probe => probe.depth_cm)
    + section.pockets.map(pocket => ice.cells_around(pocket).0)
    + section.pockets.map(pocket => ice.cells_around(pocket).1)
    + melts.map(melt => 100.0 * ice.top_of(melt.top_cell))
    + melts.map(melt => 100.0 * ice.top_of(melt.bottom_cell + 1))
  if runs.any(run => run.film_hour is not none) { wet_cm.extend([0.0, 3.0]) }
  Depths.around(wet_cm)
}

pub fn Depths.around(wet_cm: [F64]) -> Depths {
  claim every cm in wet_cm { result.include(cm) }

  Depths {
    top_cm: wet_cm.min()?.floor().to_int() else panic("something may be wet"),
    bottom_cm: wet_cm.max()?.ceil().to_int() else panic("something may be wet"),
  }
}

// Such a probe may already be sitting in water, whatever the weather does next.
pub fn has_warm_probe(section: Section) -> Bool {
  claim result == any probe in section.probes { probe.temp_c >= 0.0 }

  section.probes.any(probe => probe.temp_c >= 0.0)
}

fn first_melt_hour(runs: [Outcome]) -> Size? {
  claim every run in runs {
    if run.melt is some(melt) { result is some(hour) and hour <= melt.first_hour }
  }

  claim every run in runs {
    if run.film_hour is some(film_hour) { result is some(hour) and hour <= film_hour }
  }

  claim if result is some(hour) { melts_at(runs, hour) }

  (runs.filter_map(run => run.melt?.first_hour) + runs.filter_map(run => run.film_hour)).min()
}

// Each section that melts in any run, even just as a film, is listed from that hour or earlier.
pub spec fn lists_all_melt(entries: [Entry], outcomes: [Outcomes]) -> Bool {
  every section, runs in outcomes {
    every run in runs.value {
      (if run.melt is some(melt) { is_listed_by(entries, section, melt.first_hour) })
        and (if run.film_hour is some(hour) { is_listed_by(entries, section, hour) })
    }
  }
}

// Each section with a probe at the melting point is listed from the start.
pub spec fn lists_warm_probes(entries: [Entry], sections: [Section]) -> Bool {
  every at, section in sections {
    if section.probes.any(probe => probe.temp_c >= 0.0) { is_listed_by(entries, at, 0) }
  }
}

// So is each section in which water was found.
pub spec fn lists_pockets(entries: [Entry], sections: [Section]) -> Bool {
  every at, section in sections {
    if section.pockets.size > 0 { is_listed_by(entries, at, 0) }
  }
}

pub spec fn Depths.reach_pockets(self, section: Section) -> Bool {
  every pocket in section.pockets {
    F64(@top_cm) <= pocket.top_cm and pocket.bottom_cm <= F64(@bottom_cm)
  }
}

pub spec fn Depths.reach_warm_probes(self, section: Section) -> Bool {
  every probe in section.probes {
    if probe.temp_c >= 0.0 { @include(probe.depth_cm) }
  }
}

pub spec fn Depths.reach_all_melt(self, runs: [Outcome]) -> Bool {
  every run in runs {
    (if run.film_hour is not none { @include(0.0) and @include(3.0) })
      and (if run.melt is some(melt) {
        @include(100.0 * ice.top_of(melt.top_cell))
          and @include(100.0 * ice.top_of(melt.bottom_cell + 1))
      })
  }
}

spec fn Depths.include(self, depth_cm: F64) -> Bool { F64(@top_cm) <= depth_cm <= F64(@bottom_cm) }

spec fn is_listed_by(entries: [Entry], section: Int, hour: Int) -> Bool {
  any entry in entries { entry.section == section and entry.hour <= hour }
}

pub spec fn melts_at(runs: [Outcome], hour: Int) -> Bool {
  any run in runs { run.melt?.first_hour == hour or run.film_hour == hour }
}
