// Works out each flight's drill sheet: the water that its sections may hold while it's there.
//
// The listed sections are forecast again for this, so that a report with no sheets pays nothing.
import parallel
import ./forecast { Forecaster }
import ./inspection { Entry }
import ./rows { lanes }
import ./solver { Log, Water }
import ./survey { Flight, Section, Survey }
import ./trials { Trial }
import ./wetness { Amount, Depths, Span, film_span }

const picometres_per_tenth = 100_000_000

// One section during one flight.
pub data Line {
  section: Size,
  amount: Amount,
  wet_outlooks: Size,
  wet_depths: Depths?,
  depths: Depths,  // as in the inspection list
  untreated: ProofOnly<List<Log>>,
  treated: ProofOnly<List<Log>>,
}

// The line was read from its section's logs in every outlook, with no new snow and with these
// layers, and plays down none of them.
pub spec fn Line.is_safe(self, runway: Survey, flight: Flight, layer_hours: [Int]) -> Bool {
  opaque

  forecast.are_logs_of(@untreated, runway, @section, [])
    and forecast.are_logs_of(@treated, runway, @section, layer_hours)
    and (every log in @untreated { covers(@amount, log, runway, flight) })
    and (every log in @treated { covers(@amount, log, runway, flight) })
}

spec fn covers(amount: Amount, log: Log, runway: Survey, flight: Flight) -> Bool {
  (every hour, reading in log.water {
    if reading is some(water) and is_read_at(runway, flight, hour) { is_at_least(amount, water) }
  })
    and every hour, has_film in log.has_film {
      if has_film and overlaps(runway, flight, hour) { amount is :tenths(_) | :trace }
    }
}

spec fn is_at_least(amount: Amount, water: Water) -> Bool {
  amount is :tenths(tenths) and 1_000_000_000 * tenths >= 10 * water.picometres
}

// Water is read as each of a flight's hours begins and ends.
spec fn is_read_at(runway: Survey, flight: Flight, hour: Int) -> Bool {
  overlaps(runway, flight, hour) or overlaps(runway, flight, hour - 1)
}

spec fn overlaps(runway: Survey, flight: Flight, hour: Int) -> Bool {
  begins = runway.start.minute + 60 * hour
  hour >= 0 and begins < flight.to.minute and flight.from.minute < begins + 60
}

// The wettest section comes first.
pub type Sheet = List<Line>

// Returns a sheet for each of the survey's flights. `plan` has each section's planned layers.
pub fn draw_up(
  runway: Survey,
  forecaster: Forecaster,
  entries: [Entry],
  plan: [Trial],
) -> List<Sheet> {
  proved require identical(forecaster.runway, runway)
  proved require every section, trial in plan { trial.section == section }
  claim result.size == runway.flights.size
  claim every at, flight in runway.flights {
    is_permutation(
      result[at].map(line => line.section),
      inspection.before_flight(runway, entries, flight),
    )
  }

  claim every at, flight in runway.flights { are_safe(result[at], runway, plan, flight) }
  claim every sheet in result { have_listed_depths(sheet, entries) }

  lines = lines_by_section(runway, forecaster, plan, entries)
  List.filled_by(runway.flights.size, at => {
    due = inspection.before_flight(runway, entries, runway.flights[at])
    in_order = due.sorted_by(section => -rank(lines[section][at].amount))
    sheet = in_order.map(section => lines[section][at])
    prove sheet.map(line => line.section) == in_order
    prove are_safe(sheet, runway, plan, runway.flights[at])
    sheet
  })
}

pub spec fn are_safe(lines: [Line], runway: Survey, plan: [Trial], flight: Flight) -> Bool {
  every line in lines {
    line.section < plan.size and line.is_safe(runway, flight, plan[line.section].layer_hours)
  }
}

pub spec fn have_listed_depths(lines: [Line], entries: [Entry]) -> Bool {
  every line in lines {
    any entry in entries {
      entry.section == line.section and entry.depths == line.depths
    }
  }
}

table rank(amount: Amount) -> Int {
  :tenths(tenths) => tenths
  :trace          => 0
  :probe          => -1
  :dry            => -2
}

spec fn are_lines_of(lines: [Line], runway: Survey, plan: [Trial], section: Int) -> Bool {
  0 <= section < plan.size and lines.size == runway.flights.size and every at, line in lines {
    line.section == section and line.is_safe(runway, runway.flights[at], plan[section].layer_hours)
  }
}

// Each section has a line for every flight.
fn lines_by_section(
  runway: Survey,
  forecaster: Forecaster,
  plan: [Trial],
  entries: [Entry],
) -> Map<Size, List<Line>> {
  proved require identical(forecaster.runway, runway)
  proved require every section, trial in plan { trial.section == section }
  claim every section, own in result { are_lines_of(own, runway, plan, section) }
  claim every _, own in result { have_listed_depths(own, entries) }

  // Logs are large, so a core keeps only enough of them to fill its lanes.
  groups = parallel.filled_by(entries.size.ceil_div(lanes), number => {
    group = entries[number * lanes..min((number + 1) * lanes, entries.size)]
    lines_for(runway, forecaster, plan, group)
  })

  var lines = Map<Size, List<Line>>()
  for group in groups {
    invariant every section, own in lines { are_lines_of(own, runway, plan, section) }

    prove every found in group { are_lines_of(found.1, runway, plan, found.0) }
    for (section, own) in group {
      invariant every done, earlier in lines { are_lines_of(earlier, runway, plan, done) }

      lines[section] = own
    }
  }

  lines
}

fn lines_for(
  runway: Survey,
  forecaster: Forecaster,
  plan: [Trial],
  entries: [Entry],
) -> List<(Size, List<Line>)> {
  proved require identical(forecaster.runway, runway)
  proved require every section, trial in plan { trial.section == section }
  claim every found in result { are_lines_of(found.1, runway, plan, found.0) }
  claim every found in result { have_listed_depths(found.1, entries) }

  bare_logs = forecaster.log(entries.map(entry => Trial.bare(entry.section)))
  List.filled_by(entries.size, at => {
    (trial, untreated) = (plan[entries[at].section], bare_logs[at])
    treated = if trial.layer_hours.is_empty() { untreated } else { forecaster.log([trial])[0] }
    lines = runway.flights.map(flight => line_for(runway, flight, entries[at], untreated, treated))
    (trial.section, lines)
  })
}

// The hours of the outlooks that a flight overlaps, from `first` until `end`.
data Hours { first: Size, end: Size }

fn Hours.of(runway: Survey, flight: Flight) -> Hours {
  claim every hour: Int {
    overlaps(runway, flight, hour) == (result.first <= hour < result.end)
  }

  Hours {
    first: max(flight.from.minute - runway.start.minute, 0) / 60,
    end: (flight.to.minute - runway.start.minute).ceil_div(60),
  }
}

fn Hours.water(self, log: Log) -> List<Water> {
  log.water[@first..@end + 1].filter_map(water => water)
}

fn Hours.have_film(self, log: Log) -> Bool { log.has_film[@first..@end].has(true) }

fn Hours.are_wet(self, log: Log) -> Bool { @have_film(log) or not @water(log).is_empty() }

// The logs are the section's in each outlook, without the planned snow and with it.
fn line_for(
  runway: Survey,
  flight: Flight,
  entry: Entry,
  untreated: [Log],
  treated: [Log],
) -> Line {
  claim result.section == entry.section, result.depths == entry.depths
  claim identical(result.untreated, untreated), identical(result.treated, treated)
  claim every log in untreated { covers(result.amount, log, runway, flight) }
  claim every log in treated { covers(result.amount, log, runway, flight) }

  hours = Hours.of(runway, flight)
  water = untreated.flat_map(log => hours.water(log)) + treated.flat_map(log => hours.water(log))
  has_film = untreated.any(log => hours.have_film(log)) or treated.any(log => hours.have_film(log))
  are_wet = List.filled_by(untreated.size, outlook => {
    hours.are_wet(untreated[outlook]) or hours.are_wet(treated[outlook])
  })

  Line {
    section: entry.section,
    amount: amount_of(runway.sections[entry.section], water, has_film),
    wet_outlooks: are_wet.count(is_wet => is_wet),
    wet_depths: wet_depths(water, has_film),
    depths: entry.depths,
    untreated: proof_only(untreated),
    treated: proof_only(treated),
  }
}

fn amount_of(section: Section, water: [Water], has_film: Bool) -> Amount {
  claim every reading in water { is_at_least(result, reading) }
  claim if has_film { result is :tenths(_) | :trace }

  if water.map(reading => reading.picometres).max() is some(most) {
    return :tenths(most.ceil_div(picometres_per_tenth))
  }

  if has_film { :trace } else if inspection.has_warm_probe(section) { :probe } else { :dry }
}

fn wet_depths(water: [Water], has_film: Bool) -> Depths? {
  var spans: List<Span> = if has_film { [film_span] } else { [] }
  if water.map(reading => reading.top_cell).min() is some(top_cell)
      and water.map(reading => reading.bottom_cell).max() is some(bottom_cell) {
    spans.push(Span.of_cells(top_cell, bottom_cell))
  }

  Depths.around(spans)
}
