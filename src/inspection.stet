// Decides which sections to drill, before which flights, and all that their rows say.
import ./forecast { Outcomes }
import ./solver { Outcome }
import ./survey { Flight, Section, Survey }
import ./wetness { Amount, Depths, Span, film_span }

// One row of the list: a section, by its position in the survey, that may hold water from `hour`
// on.
pub data Entry {
  section: Size,
  hour: Size,
  melting_outlooks: Size,  // with no new snow, and counting films
  melt: Amount,            // in the worst of those
  depths: Depths,
  start: Start,
}

// How a section's water begins. If several of these apply, it's the first.
pub type Start = water_found | warm_probe | hidden | at_top

// Each section's runs are given without the planned snow and with it. Returns the entries in the
// survey's order.
pub fn list(sections: [Section], untreated: [Outcomes], treated: [Outcomes]) -> List<Entry> {
  require untreated.size == sections.size, treated.size == sections.size
  claim lists_all_melt(result, untreated), lists_all_melt(result, treated)
  claim lists_warm_probes(result, sections), lists_pockets(result, sections)
  claim every entry in result { entry.has_reason(sections, untreated, treated) }
  claim every entry in result { entry.reaches_all_water(sections, untreated, treated) }

  var entries = List<Entry>()
  for at, section in sections {
    if wet_from(section, untreated[at].value + treated[at].value) is some(hour) {
      entries.push(entry_for(at, hour, section, untreated[at], treated[at]))
    }
  }

  entries
}

// Returns the first hour in which a section may hold water, if there is one.
fn wet_from(section: Section, runs: [Outcome]) -> Size? {
  if has_warm_probe(section) or not section.pockets.is_empty() { 0 } else { first_melt_hour(runs) }
}

// Where to look, and for what, has to be right whether or not the work gets done.
fn entry_for(
  at: Size,
  hour: Size,
  section: Section,
  untreated: [Outcome],
  treated: [Outcome],
) -> Entry {
  claim result.section == at, result.hour == hour
  claim result.depths.reach_warm_probes(section), result.depths.reach_pockets(section)
  claim result.depths.reach_all_melt(untreated), result.depths.reach_all_melt(treated)

  either_way = untreated + treated
  has_film = untreated.any(run => run.film_hour is not none)
  melt = worst_melt(untreated)
  Entry {
    section: at,
    hour,
    melting_outlooks: untreated.count(run => run.melt is not none or run.film_hour is not none),
    melt: if melt is :dry and has_film { :trace } else { melt },
    depths: depths(section, either_way),
    start: how_it_starts(section, either_way),
  }
}

// Melt is rounded up, so that a little doesn't read as none. A film adds nothing.
pub fn worst_melt(runs: [Outcome]) -> Amount {
  worst_mm = runs.filter_map(run => run.melt?.total_mm).max() else return :dry
  :tenths((worst_mm * 10.0).ceil().to_int() else panic("melt is finite"))
}

fn how_it_starts(section: Section, runs: [Outcome]) -> Start {
  if not section.pockets.is_empty() { return :water_found }
  if has_warm_probe(section) { return :warm_probe }
  if runs.any(run => run.melt is some(melt) and melt.starts_hidden) { :hidden } else { :at_top }
}

// Returns the sections to drill before a flight: those that may melt before it's over.
pub fn before_flight(runway: Survey, entries: [Entry], flight: Flight) -> List<Size> {
  claim every entry in entries {
    if runway.start.minute + 60 * entry.hour < flight.to.minute { result.has(entry.section) }
  }

  claim every section in result {
    any entry in entries {
      entry.section == section and runway.start.minute + 60 * entry.hour < flight.to.minute
    }
  }

  // No flight goes without a section in which water was found.
  claim if lists_pockets(entries, runway.sections) and runway.start.minute < flight.to.minute {
    every at, section in runway.sections { section.pockets.is_empty() or result.has(at) }
  }

  entries
    .filter(entry => runway.time_after(entry.hour).minute < flight.to.minute)
    .map(entry => entry.section)
}

// Returns where a listed section may hold water.
fn depths(section: Section, runs: [Outcome]) -> Depths {
  claim result.reach_warm_probes(section),
    result.reach_pockets(section),
    result.reach_all_melt(runs)

  probes = section.probes.filter(probe => probe.temp_c >= 0.0)
  melts = runs.filter_map(run => run.melt)
  var spans = probes.map(probe => Span.at(probe.depth_cm))
    + section.pockets.map(pocket => Span.of_pocket(pocket))
    + melts.map(melt => Span.of_cells(melt.top_cell, melt.bottom_cell))
  if runs.any(run => run.film_hour is not none) { spans.push(film_span) }
  Depths.around(spans) else panic("a listed section may be wet somewhere")
}

// Such a probe may already be sitting in water, whatever the weather does next.
pub fn has_warm_probe(section: Section) -> Bool {
  claim result == any probe in section.probes { probe.temp_c >= 0.0 }

  section.probes.any(probe => probe.temp_c >= 0.0)
}

fn first_melt_hour(runs: [Outcome]) -> Size? {
  claim every run in runs {
    if run.melt is some(melt) { result is some(hour) and hour <= melt.first_hour }
  }

  claim every run in runs {
    if run.film_hour is some(film_hour) { result is some(hour) and hour <= film_hour }
  }

  claim if result is some(hour) { melts_at(runs, hour) }

  (runs.filter_map(run => run.melt?.first_hour) + runs.filter_map(run => run.film_hour)).min()
}

// Each section that melts in any run, even just as a film, is listed from that hour or earlier.
pub spec fn lists_all_melt(entries: [Entry], outcomes: [Outcomes]) -> Bool {
  every section, runs in outcomes {
    every run in runs.value {
      (if run.melt is some(melt) { is_listed_by(entries, section, melt.first_hour) })
        and (if run.film_hour is some(hour) { is_listed_by(entries, section, hour) })
    }
  }
}

// Each section with a probe at the melting point is listed from the start.
pub spec fn lists_warm_probes(entries: [Entry], sections: [Section]) -> Bool {
  every at, section in sections {
    if section.probes.any(probe => probe.temp_c >= 0.0) { is_listed_by(entries, at, 0) }
  }
}

// Each section in which water was found is listed from the start.
pub spec fn lists_pockets(entries: [Entry], sections: [Section]) -> Bool {
  every at, section in sections {
    if section.pockets.size > 0 { is_listed_by(entries, at, 0) }
  }
}

// Nothing is listed without one of those reasons.
pub spec fn Entry.has_reason(
  self,
  sections: [Section],
  untreated: [Outcomes],
  treated: [Outcomes],
) -> Bool {
  @section < min(sections.size, min(untreated.size, treated.size))
    and (has_warm_probe(sections[@section])
      or not sections[@section].pockets.is_empty()
      or melts_at(untreated[@section].value, @hour)
      or melts_at(treated[@section].value, @hour))
}

// Its depths take in every place where its section may hold water.
pub spec fn Entry.reaches_all_water(
  self,
  sections: [Section],
  untreated: [Outcomes],
  treated: [Outcomes],
) -> Bool {
  @section < min(sections.size, min(untreated.size, treated.size))
    and @depths.reach_warm_probes(sections[@section])
    and @depths.reach_pockets(sections[@section])
    and @depths.reach_all_melt(untreated[@section].value)
    and @depths.reach_all_melt(treated[@section].value)
}

spec fn is_listed_by(entries: [Entry], section: Int, hour: Int) -> Bool {
  any entry in entries { entry.section == section and entry.hour <= hour }
}

spec fn melts_at(runs: [Outcome], hour: Int) -> Bool {
  any run in runs { run.melt?.first_hour == hour or run.film_hour == hour }
}
