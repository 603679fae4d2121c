// Steps columns of ice through the weather, one column in each SIMD lane.
//
// A cell keeps its heat content and not its temperature, so melting and refreezing need no cases of
// their own. Heat is counted in degrees: the temperature of frozen ice, and then up to
// `melting_range` more while the cell melts at 0.
import parallel
import cpu/simd512
import ./cover { Cover, Exchange, Snow }
import ./ice { Column, cell_mass, cells, conductance_below, melting_range, step_gain, step_seconds }
import ./rows { Row, Rows, any_reaches, in_lane, lanes, larger, latent_part, smaller }
import ./shortcuts
import ./surface { Sky }
import ./thaw { Thaw }
import ./weather { Run, Weather }

// In J/m². Rounding errors add up with the length of a run, so this does too.
pub fn energy_tolerance(hours: Size) -> F64 { 0.001 * F64(hours) }

pub fn check_balance(imbalance: F64, hours: Size) {
  claim imbalance <= 0.001 * F64(hours)

  is_balanced = imbalance <= energy_tolerance(hours)
  if not is_balanced { panic("a column's energy doesn't balance") }
}

// Of ice that melts during a run. Found water adds nothing to it, though its cells count as wet.
pub data Melt {
  first_hour: Size,
  total_mm: F64,  // of water; ice that refreezes and melts again counts again
  top_cell: Size,
  bottom_cell: Size,
  starts_hidden: Bool,  // in some hour that begins dry, ice melts and the top cell doesn't
}

// In J/m². `supplied` is added up as heat crosses the surface, and the other two are read from the
// column's state at the start and the end.
pub data Energy { supplied: F64, warming: F64, melting: F64 }

pub fn Energy.imbalance(self) -> F64 { (@supplied - @warming - @melting).abs() }

// Only a Batch makes one, and `run` is what the lane that it came from was given.
pub type Outcome {
  pub readonly melt: Melt?,
  // The first hour in which the very top of the ice is above 0, even if the top cell isn't, or that
  // begins or ends with the ice awash. Such a film adds no melt, and the planner doesn't see it.
  pub readonly film_hour: Size?,
  pub readonly energy: Energy,
  run: ProofOnly<Run>,
}
  claim is_balanced(@energy, @run.skies.size)

pub Outcome is Equal {
  fn equals(self, other: Outcome) -> Bool {
    @melt == other.melt and @film_hour == other.film_hour and @energy == other.energy
  }
}

pub spec fn Outcome.solved_run(self) -> Run { @run }

pub spec fn is_balanced(energy: Energy, hours: Int) -> Bool {
  (energy.supplied - energy.warming - energy.melting).abs() <= 0.001 * F64(hours)
}

pub spec fn are_outcomes_of(outcomes: [Outcome], runs: [Run]) -> Bool {
  outcomes.size == runs.size and every at, run in runs { identical(outcomes[at].run, run) }
}

// Returns each run's outcome, in order.
pub fn simulate(runs: [Run]) -> List<Outcome> {
  require runs.all(run => run.skies.size == runs[0].skies.size)
  claim are_outcomes_of(result, runs)

  batches = parallel.filled_by(runs.size.ceil_div(lanes), number => {
    simulate_batch(runs[number * lanes..min((number + 1) * lanes, runs.size)])
  })

  List.filled_by(runs.size, at => batches[at / lanes][at % lanes])
}

fn simulate_batch(runs: [Run]) -> List<Outcome> {
  proved require every run in runs { run.skies.size == runs[0].skies.size }
  claim are_outcomes_of(result, runs)

  var batch = Batch(runs, runs.map(run => State(run.column)), 0)
  batch.run_until(runs[0].skies.size)
  batch.outcomes()
}

// The water that stands in a column's ice, found or melted. Its depth is in whole picometres, so
// that an error in a float's last bits can't add a tenth of a millimetre when it's rounded up.
pub data Water { picometres: Int, top_cell: Size, bottom_cell: Size } where picometres > 0

// A run, hour by hour.
pub type Log {
  pub readonly outcome: Outcome,
  pub readonly water: List<Water?>,   // as each hour begins, and as the last one ends
  pub readonly has_film: List<Bool>,  // in each hour
}

// Returns each run's log, in order. This is slower than `simulate`, and gives the same outcomes.
pub fn log(runs: [Run]) -> List<Log> {
  require runs.all(run => run.skies.size == runs[0].skies.size)
  claim result.size == runs.size
  claim every at, run in runs { identical(result[at].outcome.run, run) }

  var logs = List<Log>()
  for first in 0..runs.size by lanes {
    logs.append(log_batch(runs[first..min(first + lanes, runs.size)]))
  }

  logs
}

fn log_batch(runs: [Run]) -> List<Log> {
  proved require every run in runs { run.skies.size == runs[0].skies.size }
  claim result.size == runs.size
  claim every at, run in runs { identical(result[at].outcome.run, run) }

  var batch = Batch(runs, runs.map(run => State(run.column)), 0)
  var water: List<List<Water?>> = List.filled_by(runs.size, lane => [batch.water(lane)])
  var has_film = List.filled(runs.size, List<Bool>())
  for hour in 0..runs[0].skies.size {
    earlier_films = copy batch.hours_with_film
    batch.run_until(hour + 1)
    for lane in 0..runs.size {
      water[lane].push(batch.water(lane))
      has_film[lane].push(batch.hours_with_film[lane] > earlier_films[lane])
    }
  }

  outcomes = batch.outcomes()
  List.filled_by(runs.size, lane => {
    Log { outcome: outcomes[lane], water: water[lane], has_film: has_film[lane] }
  })
}

// A column at the start of an hour, before any snow is laid in it.
pub data State { heat: [F64; cells], snow: Snow, supplied: F64 = 0.0, melted_mm: F64 = 0.0 }

// Snow that's already there starts dry, and as warm as the ice beneath it.
pub fn State.new(column: Column) -> State {
  var snow = Snow {}
  _ = snow.add(column.snow_mm, column.temperature[0])
  heat = ice.per_cell(cell => column.temperature[cell] + column.water_share[cell] * melting_range)
  State { heat, snow }
}

// Of the state in which a run ends. The program stops if it doesn't balance.
pub fn State.checked_energy(self, run: Run) -> Energy {
  claim is_balanced(result, run.skies.size)

  (warmth, latent) = @stored_heat()
  (first_warmth, first_latent) = State(run.column).stored_heat()
  energy = Energy {
    supplied: @supplied,
    warming: warmth - first_warmth,
    melting: latent - first_latent,
  }

  check_balance(energy.imbalance(), run.skies.size)
  energy
}

// The heat that a column holds as temperature, and as meltwater, in J/m².
fn State.stored_heat(self) -> (F64, F64) {
  var latent = @snow.latent_heat()
  var warmth = @snow.heat - latent
  for cell, heat in @heat {
    melted = latent_part(heat, melting_range)
    warmth += cell_mass[cell] * ice.specific_heat * (heat - melted)
    latent += cell_mass[cell] * ice.specific_heat * melted
  }

  (warmth, latent)
}

// Up to `lanes` runs, at the start of one hour.
pub type Batch {
  pub readonly runs: [Run],
  pub readonly hour: Size,
  pub readonly is_from_start: ProofOnly<Bool>,
  weather: Weather,
  heat: Rows = [[0.0; lanes]; cells],
  light_gain: Rows = [[0.0; lanes]; cells],  // degrees in a step, for 1 W/m² that enters the ice
  cover: Cover = Cover(),
  supplied: Row = [0.0; lanes],
  pub readonly melted_mm: Row = [0.0; lanes],
  hours_before_melt: Row = [0.0; lanes],
  hidden_starts: Row = [0.0; lanes],
  most_heat: Rows = [[0.0; lanes]; cells],  // above 0 in each cell that has ever held water
  hours_before_film: Row = [0.0; lanes],
  hours_with_film: Row = [0.0; lanes],
}

pub fn Batch.new(runs: [Run], states: [State], hour: Size) -> Batch {
  require 1 <= runs.size <= lanes, states.size == runs.size
  claim identical(result.runs, runs), result.hour == hour
  claim result.is_from_start == are_at_start(runs, states, hour)

  var batch = Batch {
    runs,
    hour,
    is_from_start: proof_only(are_at_start(runs, states, hour)),
    weather: Weather(runs, hour),
  }

  for lane in 0..lanes {
    batch.load(lane, in_lane(runs, lane).column, in_lane(states, lane))
  }

  batch
}

pub spec fn are_at_start(runs: [Run], states: [State], hour: Int) -> Bool {
  hour == 0 and identical(states, runs.map(run => State(run.column)))
}

pub fn Batch.size(self) -> Size { @runs.size }

pub simd fn Batch.run_until(edit self, end: Size) {
  require @hour <= end
  claim @hour == end, identical(@runs, old @runs), @is_from_start == old @is_from_start

  simd512.enable()
  for hour in @hour..end {
    @weather.lay_snow(hour, edit @cover, edit @supplied)
    exchange = @cover.begin_hour(@weather.skies(hour))
    shortcuts.pass_hour(edit self, exchange)
  }

  @hour = end
}

pub fn Batch.outcomes(self) -> List<Outcome> {
  // The runs have gone from their first hour to their last.
  proved require @is_from_start, every run in @runs { run.skies.size == @hour }
  claim are_outcomes_of(result, @runs)

  var outcomes = List<Outcome>()
  for lane, run in @runs {
    energy = @state(lane).checked_energy(run)
    film_hour = @first_hour(@hours_before_film[lane])
    outcomes.push(Outcome { melt: @melt(lane), film_hour, energy, run: proof_only(run) })
  }

  outcomes
}

fn Batch.load(edit self, lane: Size, column: Column, state: State) {
  for cell in 0..cells {
    @heat[cell][lane] = state.heat[cell]
    @light_gain[cell][lane] = column.light_share[cell] * step_gain[cell]
  }

  @cover.load(lane, state.snow, column.dust)
  @supplied[lane] = state.supplied
  @melted_mm[lane] = state.melted_mm
}

pub fn Batch.state(self, lane: Size) -> State {
  State {
    heat: ice.per_cell(cell => @heat[cell][lane]),
    snow: @cover.snow(lane),
    supplied: @supplied[lane],
    melted_mm: @melted_mm[lane],
  }
}

Batch is shortcuts.Columns {
  inline fn may_melt(self, from: Size, to: Size, hour: Exchange) -> Bool {
    var worst = [-1.0; lanes]
    for cell in from..to {
      for k in 0..lanes {
        allowed = @heat[cell][k] * ice.safe_light_share[cell]
        worst[k] = larger(worst[k], @light_gain[cell][k].mul_add(hour.light_in_ice[k], allowed))
      }
    }

    any_reaches(worst, 0.0)
  }

  // Every kind of hour gives the same bits.
  inline fn try_hour(edit self, liquid: Size, wet: Size, hour: Exchange) -> Bool {
    if any_liquid(@heat, liquid, wet) { return false }
    var heat = copy @heat, peak = copy @heat, thaw = Thaw(@cover, hour)
    var snow_heat = copy @cover.heat, from_outside = [0.0; lanes], warmest_face = [0.0; lanes]
    for _ in 0..ice.steps_per_hour {
      // The cover may be as thin as nothing, so its step is implicit. `driven` is the heat that it
      // would have after a step spent at 0 degrees.
      var flow_in = [0.0; lanes], temperature = [0.0; lanes], driven = [0.0; lanes]
      for k in 0..lanes {
        temperature[k] = temperature_in(0, heat[0][k], liquid, wet)
        driven[k] = snow_heat[k] + step_seconds * (
          hour.outside_conductance[k] * hour.outside_temperature[k] + hour.light_in_cover[k]
            + hour.ice_conductance[k] * temperature[k]
        )
      }

      added = thaw.step(snow_heat, edit driven)
      for k in 0..lanes {
        sensible = driven[k] - latent_part(driven[k], hour.snow_range[k])
        cover_temperature = sensible * hour.snow_response[k]
        gained = hour.outside_conductance[k] * (hour.outside_temperature[k] - cover_temperature)
          + added[k] * (1.0 / step_seconds)
        flow_in[k] = hour.ice_conductance[k] * (cover_temperature - temperature[k])
        snow_heat[k] += step_seconds * (gained + hour.light_in_cover[k] - flow_in[k])
        from_outside[k] += gained

        // Working down from the cover keeps ice under slush at exactly 0 from rounding to above it.
        face = flow_in[k].mul_add(-hour.snow_resistance[k], cover_temperature)
        warmest_face[k] = larger(warmest_face[k], face)
      }

      for cell in 0..cells {
        for k in 0..lanes {
          next = min(cell + 1, cells - 1)
          below = temperature_in(next, heat[next][k], liquid, wet)
          flow_out = conductance_below[cell] * (temperature[k] - below)
          lit = @light_gain[cell][k].mul_add(hour.light_in_ice[k], heat[cell][k])
          heat[cell][k] = (flow_in[k] - flow_out).mul_add(step_gain[cell], lit)
          if cell < wet { peak[cell][k] = larger(peak[cell][k], heat[cell][k]) }
          flow_in[k] = flow_out
          temperature[k] = below
        }
      }
    }

    if any_liquid(peak, liquid, wet) { return false }
    for k in 0..lanes {
      light = hour.light_in_cover[k] + hour.light_in_ice[k]
      @supplied[k] += step_seconds * from_outside[k] + 3600.0 * light
    }

    was_awash = @cover.is_awash()
    @cover.end_hour(snow_heat, thaw.has_melted_last)
    @record_melt(peak, wet)
    @record_film(warmest_face, was_awash, @cover.is_awash())
    @heat = heat
    true
  }
}

inline fn temperature_in(cell: Size, heat: F64, liquid: Size, wet: Size) -> F64 {
  if cell < liquid { return heat - latent_part(heat, melting_range) }
  if cell < wet { smaller(heat, 0.0) } else { heat }
}

inline fn any_liquid(heat: Rows, from: Size, to: Size) -> Bool {
  var most = [0.0; lanes]
  for cell in from..to {
    for k in 0..lanes { most[k] = larger(most[k], heat[cell][k]) }
  }

  any_reaches(most, melting_range)
}

// Going by each cell's peak in the hour catches water that refreezes before the hour ends.
inline fn Batch.record_melt(edit self, peak: Rows, wet: Size) {
  var melted_mm = copy @melted_mm, most_before = [0.0; lanes], most_during = [0.0; lanes]
  for cell in 0..wet {
    for k in 0..lanes {
      latent_before = latent_part(@heat[cell][k], melting_range)
      growth = latent_part(peak[cell][k], melting_range) - latent_before
      melted_mm[k] += growth * (cell_mass[cell] / melting_range)
      @most_heat[cell][k] = larger(peak[cell][k], @most_heat[cell][k])
      most_before[k] = larger(@heat[cell][k], most_before[k])
      most_during[k] = larger(peak[cell][k], most_during[k])
    }
  }

  for k in 0..lanes {
    @melted_mm[k] = melted_mm[k]
    @hours_before_melt[k] += if melted_mm[k] > 0.0 { 0.0 } else { 1.0 }
    is_hidden = larger(most_before[k], peak[0][k]) <= 0.0 and most_during[k] > 0.0
    @hidden_starts[k] += if is_hidden { 1.0 } else { 0.0 }
  }
}

inline fn Batch.record_film(
  edit self,
  warmest_face: Row,
  was_awash: [Bool; lanes],
  is_awash: [Bool; lanes],
) {
  for k in 0..lanes {
    has_film = warmest_face[k] > 0.0 or was_awash[k] or is_awash[k]
    @hours_with_film[k] += if has_film { 1.0 } else { 0.0 }
    @hours_before_film[k] += if @hours_with_film[k] > 0.0 { 0.0 } else { 1.0 }
  }
}

// Returns the hour in which something began, or none if all the hours so far came before it.
fn Batch.first_hour(self, hours_before: F64) -> Size? {
  hour = hours_before.to_int(0, @hour) else panic("it's a count of hours")
  if hour < @hour { hour } else { none }
}

fn Batch.melt(self, lane: Size) -> Melt? {
  first_hour = try @first_hour(@hours_before_melt[lane])
  Melt {
    first_hour,
    total_mm: @melted_mm[lane],
    top_cell: @most_heat.find_where(row => row[lane] > 0.0) else panic("some cell melted"),
    bottom_cell: @most_heat.find_last_where(row => row[lane] > 0.0) else panic("some cell melted"),
    starts_hidden: @hidden_starts[lane] > 0.0,
  }
}

fn Batch.water(self, lane: Size) -> Water? {
  top_cell = try @heat.find_where(row => row[lane] > 0.0)
  bottom_cell = @heat.find_last_where(row => row[lane] > 0.0) else panic("some cell is wet")
  var mm = 0.0
  for cell in top_cell..=bottom_cell {
    mm += latent_part(@heat[cell][lane], melting_range) * (cell_mass[cell] / melting_range)
  }

  // However little water there is, it isn't none.
  picometres = max((mm * 1e9).round().to_int() else panic("water is finite"), 1)
  Water { picometres, top_cell, bottom_cell }
}
