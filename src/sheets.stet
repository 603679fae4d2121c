// Works out each flight's drill sheet: the water that its sections may hold while it's there.
//
// The listed sections are forecast again for this, so that a report with no sheets pays nothing.
import parallel
import ./forecast { Forecaster }
import ./ice
import ./inspection { Depths, Entry }
import ./rows { lanes }
import ./solver { Log, Water }
import ./survey { Flight, Section, Survey }
import ./trials { Trial }

const picometres_per_tenth = 100_000_000

// A section's most water, in tenths of a millimetre, or else the best reason to expect some.
pub type Amount = tenths(Int) | trace | probe | dry

// One section during one flight.
pub data Line { section: Size, amount: Amount, wet_outlooks: Size, wet_depths: Depths? }

// The wettest section comes first.
pub type Sheet = List<Line>

// Returns a sheet for each of the survey's flights. `plan` has each section's planned layers.
pub fn draw_up(
  runway: Survey,
  forecaster: Forecaster,
  entries: [Entry],
  plan: [Trial],
) -> List<Sheet> {
  // Logs are large, so a core keeps only enough of them to fill its lanes.
  groups = entries.map(entry => plan[entry.section]).chunks(lanes).map(group => copy group)
  var lines = Map<Size, List<Line>>()
  for group in parallel.map(groups, group => lines_for(runway, forecaster, group)) {
    for (section, own) in group { lines[section] = own }
  }

  List.filled_by(runway.flights.size, flight => {
    inspection.before_flight(runway, entries, runway.flights[flight])
      .map(section => lines[section][flight])
      .sorted_by(line => -rank(line.amount))
  })
}

table rank(amount: Amount) -> Int {
  :tenths(tenths) => tenths
  :trace          => 0
  :probe          => -1
  :dry            => -2
}

// Returns each trial's section, with its line for every flight.
fn lines_for(runway: Survey, forecaster: Forecaster, plan: [Trial]) -> List<(Size, List<Line>)> {
  bare_logs = forecaster.log(plan.map(trial => Trial.bare(trial.section)))
  List.filled_by(plan.size, at => {
    (trial, untreated) = (plan[at], bare_logs[at])
    treated = if trial.layer_hours.is_empty() { untreated } else { forecaster.log([trial])[0] }
    lines =
      runway.flights.map(flight => line_for(runway, flight, trial.section, untreated, treated))
    (trial.section, lines)
  })
}

// The hours of the outlooks that a flight overlaps, from `first` until `end`.
data Hours { first: Size, end: Size }

fn Hours.of(runway: Survey, flight: Flight) -> Hours {
  Hours {
    first: max(flight.from.minute - runway.start.minute, 0) / 60,
    end: (flight.to.minute - runway.start.minute).ceil_div(60),
  }
}

fn Hours.water(self, log: Log) -> List<Water> {
  log.water[@first..@end + 1].filter_map(water => water)
}

fn Hours.have_film(self, log: Log) -> Bool { log.has_film[@first..@end].has(true) }

fn Hours.are_wet(self, log: Log) -> Bool { @have_film(log) or not @water(log).is_empty() }

// The logs are the section's in each outlook, without the planned snow and with it.
fn line_for(
  runway: Survey,
  flight: Flight,
  section: Size,
  untreated: [Log],
  treated: [Log],
) -> Line {
  hours = Hours.of(runway, flight)
  water = untreated.flat_map(log => hours.water(log)) + treated.flat_map(log => hours.water(log))
  has_film = untreated.any(log => hours.have_film(log)) or treated.any(log => hours.have_film(log))
  are_wet = List.filled_by(untreated.size, outlook => {
    hours.are_wet(untreated[outlook]) or hours.are_wet(treated[outlook])
  })

  Line {
    section,
    amount: amount_of(runway.sections[section], water, has_film),
    wet_outlooks: are_wet.count(is_wet => is_wet),
    wet_depths: wet_depths(water, has_film),
  }
}

fn amount_of(section: Section, water: [Water], has_film: Bool) -> Amount {
  if water.map(reading => reading.picometres).max() is some(most) {
    return :tenths(most.ceil_div(picometres_per_tenth))
  }

  if has_film { :trace } else if inspection.has_warm_probe(section) { :probe } else { :dry }
}

fn wet_depths(water: [Water], has_film: Bool) -> Depths? {
  var wet_cm: List<F64> = if has_film { [0.0, 3.0] } else { [] }
  if water.map(reading => reading.top_cell).min() is some(cell) {
    wet_cm.push(100.0 * ice.top_of(cell))
  }

  if water.map(reading => reading.bottom_cell).max() is some(cell) {
    wet_cm.push(100.0 * ice.top_of(cell + 1))
  }

  if wet_cm.is_empty() { none } else { Depths.around(wet_cm) }
}
