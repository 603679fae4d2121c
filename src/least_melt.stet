// Finds a lower bound on the melt in some runs, in half the time that the solver would take. It's
// only used to rule sections out, so nothing that it computes reaches the report.
//
// These are the solver's equations on the solver's grid, rearranged so that a frozen cell's step is
// two multiply-adds. A cell's heat is counted from the profile at which conduction would carry off
// all of the hour's light, which removes the light from the step. It's also divided by `scale`,
// which removes the weight on the cell above. So the states differ from the solver's by rounding.
//
// Melt is read only as each hour ends. That misses any water that has refrozen by then, which the
// solver would count, but never adds any.
import cpu/simd512
import ./cover { Cover, Exchange }
import ./ice { cell_mass, cells, conductance_below, melting_range, step_gain, step_seconds }
import ./rows { Row, Rows, any_reaches, in_lane, lanes, larger, smaller }
import ./shortcuts
import ./solver { State }
import ./thaw { Thaw }
import ./weather { Run, Weather }

fn weight_above(cell: Int) -> F64 {
  if cell == 0 { 0.0 } else { step_gain[cell] * conductance_below[cell - 1] }
}

const scale = ice.per_cell(cell => {
  var product = 1.0
  for above in 1..=cell { product *= weight_above(above) }
  product
})

// The share of its temperature that a cell gives to its neighbors in a step.
const given = ice.per_cell(cell => weight_above(cell) + step_gain[cell] * conductance_below[cell])

const weight_below = ice.per_cell(cell => {
  if cell == cells - 1 { return 0.0 }
  step_gain[cell] * conductance_below[cell] * weight_above(cell + 1)
})

const scaled_range = ice.per_cell(cell => melting_range / scale[cell])

// Returns, in whole micrometres, some melt that each run is sure to have from `first_hour` on. The
// states are at `start_hour`.
pub fn least_melt(runs: [Run], states: [State], start_hour: Size, first_hour: Size) -> List<Int> {
  require 1 <= runs.size <= lanes, states.size == runs.size, start_hour <= first_hour

  // A micrometre and a millionth are taken off for rounding. A test holds the rounding in a
  // fortnight of melt to a millionth of a micrometre.
  melted_mm(runs, states, start_hour, first_hour)[..runs.size].map(mm => {
    max(((mm * 999.999).floor().to_int() else panic("melt is finite")) - 1, 0)
  })
}

simd fn melted_mm(runs: [Run], states: [State], start_hour: Size, first_hour: Size) -> Row {
  simd512.enable()
  var batch = Batch {}, light_share: Rows = [[0.0; lanes]; cells]
  for lane in 0..lanes {
    column = in_lane(runs, lane).column
    state = in_lane(states, lane)
    for cell in 0..cells {
      batch.heat[cell][lane] = state.heat[cell]
      light_share[cell][lane] = column.light_share[cell]
    }

    batch.cover.load(lane, state.snow, column.dust)
  }

  batch.rearrange(light_share)
  first_heat = batch.stored_heat()
  hours = runs[0].skies.size
  var weather = Weather(runs, start_hour)
  for hour in start_hour..hours {
    weather.lay_snow(hour, edit batch.cover, edit batch.supplied)
    exchange = batch.cover.begin_hour(weather.skies(hour))
    shortcuts.pass_hour(edit batch, exchange)
    if hour < first_hour { batch.melted_mm = [0.0; lanes] }
  }

  for lane, heat in batch.stored_heat() {
    solver.check_balance((batch.supplied[lane] - (heat - first_heat[lane])).abs(), hours)
  }

  batch.melted_mm
}

// Each row for a cell is divided by the cell's scale, and those about light are for 1 W/m².
type Batch {
  heat: Rows = [[0.0; lanes]; cells],
  profile: Rows = [[0.0; lanes]; cells],
  // the degrees below 0 that keep a cell frozen for an hour
  safe_cold: Rows = [[0.0; lanes]; cells],
  cover: Cover = Cover(),
  supplied: Row = [0.0; lanes],
  melted_mm: Row = [0.0; lanes],
}

inline fn Batch.rearrange(edit self, light_share: Rows) {
  var light_below = [1.0; lanes], profile = [0.0; lanes]
  for cell in 1..cells {
    for k in 0..lanes {
      light_below[k] -= light_share[cell - 1][k]
      profile[k] += light_below[k] * (1.0 / conductance_below[cell - 1])
      @heat[cell][k] *= 1.0 / scale[cell]
      @profile[cell][k] = profile[k] * (1.0 / scale[cell])
      @safe_cold[cell][k] = light_share[cell][k] * safe_cold_per_share[cell]
    }
  }
}

const safe_cold_per_share = ice.per_cell(cell => {
  if cell == 0 { 0.0 } else { step_gain[cell] / (ice.safe_light_share[cell] * scale[cell]) }
})

// In J/m².
inline fn Batch.stored_heat(self) -> Row {
  var total = copy @cover.heat
  for cell in 0..cells {
    for k in 0..lanes {
      total[k] += @heat[cell][k] * (scale[cell] * cell_mass[cell] * ice.specific_heat)
    }
  }

  total
}

Batch is shortcuts.Columns {
  inline fn may_melt(self, from: Size, to: Size, hour: Exchange) -> Bool {
    var worst = [-1.0; lanes]
    for cell in from..to {
      for k in 0..lanes {
        worst[k] =
          larger(worst[k], @safe_cold[cell][k].mul_add(hour.light_in_ice[k], @heat[cell][k]))
      }
    }

    any_reaches(worst, 0.0)
  }

  inline fn try_hour(edit self, liquid: Size, wet: Size, hour: Exchange) -> Bool {
    if @is_nearly_liquid(liquid, wet) { return false }

    // With these in a record, the compiler doesn't unroll the steps, and the planner is 1% slower.
    var heat: Rows = [[0.0; lanes]; cells], zero: Rows = [[0.0; lanes]; cells]
    @remove_profile(edit heat, edit zero, wet, hour)
    var top = Top(@cover, hour), peak = copy heat[min(liquid, cells - 1)]
    for _ in 0..ice.steps_per_hour {
      step(edit top, edit heat, zero, liquid, wet, hour)
      if liquid < wet {
        for k in 0..lanes { peak[k] = larger(peak[k], heat[liquid][k]) }
      }
    }

    // Of the cells that mustn't melt entirely, only the first can have a neighbor that's above 0.
    if liquid < wet {
      for k in 0..lanes { peak[k] -= zero[liquid][k] }
      if any_reaches(peak, scaled_range[liquid]) { return false }
    }

    @take_heat(heat, liquid, wet, hour)
    @record_supply(top, hour)
    @cover.end_hour(top.snow_heat, top.thaw.has_melted_last)
    true
  }
}

// Between neighbors at 0 or below, a melting cell gains only its light. A test checks that an hour
// of the strongest sun adds less than this.
const most_light_gain = 12.0

inline fn Batch.is_nearly_liquid(self, from: Size, to: Size) -> Bool {
  var most = [0.0; lanes]
  for cell in from..to {
    for k in 0..lanes { most[k] = larger(most[k], @heat[cell][k] * scale[cell]) }
  }

  any_reaches(most, melting_range - most_light_gain)
}

// Counts each cell's heat, and its melting point `zero`, from the profile of the hour's light.
inline fn Batch.remove_profile(self, edit heat: Rows, edit zero: Rows, wet: Size, hour: Exchange) {
  for cell in 0..cells {
    for k in 0..lanes {
      heat[cell][k] = @profile[cell][k].mul_add(-hour.light_in_ice[k], @heat[cell][k])
      if cell < wet { zero[cell][k] = @profile[cell][k] * -hour.light_in_ice[k] }
    }
  }
}

// Puts the light's profile back into the heat that an hour's steps left, and counts the new water.
inline fn Batch.take_heat(edit self, heat: Rows, liquid: Size, wet: Size, hour: Exchange) {
  var melted_mm = copy @melted_mm
  for cell in 0..cells {
    for k in 0..lanes {
      after = @profile[cell][k].mul_add(hour.light_in_ice[k], heat[cell][k])
      if cell < wet {
        water = if cell < liquid { smaller(after, scaled_range[cell]) } else { after }
        growth = larger(water - larger(@heat[cell][k], 0.0), 0.0)
        melted_mm[k] = growth.mul_add(cell_mass[cell] / scaled_range[cell], melted_mm[k])
      }

      @heat[cell][k] = after
    }
  }

  @melted_mm = melted_mm
}

// Adds up the heat that crossed the surface in an hour.
inline fn Batch.record_supply(edit self, top: Top, hour: Exchange) {
  for k in 0..lanes {
    lost_outside = hour.outside_conductance[k] * hour.snow_response[k] * top.all_sensible[k]
    @supplied[k] += F64(ice.steps_per_hour) * top.source[k]
      + top.all_added[k]
      + 3600.0 * hour.light_in_ice[k]
      - step_seconds * lost_outside
  }
}

// The cover during one hour, and how a step moves heat between it and the top cell. Its sensible
// heat is the part that isn't latent, and sets its temperature.
type Top {
  snow_heat: Row,
  thaw: Thaw,
  all_sensible: Row = [0.0; lanes],  // added up over the steps
  all_added: Row = [0.0; lanes],     // by the thaw

  source: Row = [0.0; lanes],    // the J/m² that the weather gives a cover at 0
  from_ice: Row = [0.0; lanes],  // what the cover gains for each degree of the top cell
  lost: Row = [0.0; lanes],      // its change for each J/m² of its sensible heat
  to_ice: Row = [0.0; lanes],    // the top cell's change for the same
  given: Row = [0.0; lanes],     // the top cell's change for each degree of its own
  light: Row = [0.0; lanes],     // what it gains from the light
}

inline fn Top.new(cover: Cover, hour: Exchange) -> Top {
  var top = Top { snow_heat: cover.heat, thaw: Thaw(cover, hour) }
  for k in 0..lanes {
    (outside, inside) = (hour.outside_conductance[k], hour.ice_conductance[k])
    gain = outside.mul_add(hour.outside_temperature[k], hour.light_in_cover[k])
    top.source[k] = step_seconds * gain
    top.from_ice[k] = step_seconds * inside
    top.lost[k] = -step_seconds * (outside + inside) * hour.snow_response[k]
    top.to_ice[k] = step_gain[0] * inside * hour.snow_response[k]
    top.given[k] = inside.mul_add(-step_gain[0], -given[0])
    top.light[k] = step_gain[0] * hour.light_in_ice[k]
  }

  top
}

// Steps the cover and the top cell's `heat`, given the temperatures of the first two cells.
inline fn Top.step(edit self, edit heat: Row, first: Row, second: Row, hour: Exchange) {
  var driven = [0.0; lanes]
  for k in 0..lanes {
    driven[k] = @from_ice[k].mul_add(first[k], @snow_heat[k] + @source[k])
  }

  added = @thaw.step(@snow_heat, edit driven)
  for k in 0..lanes {
    sensible = smaller(driven[k], larger(driven[k] - hour.snow_range[k], 0.0))
    @snow_heat[k] = @lost[k].mul_add(sensible, driven[k])
    @all_added[k] += added[k]
    @all_sensible[k] += sensible
    lit = second[k].mul_add(weight_below[0], heat[k] + @light[k])
    heat[k] = @to_ice[k].mul_add(sensible, @given[k].mul_add(first[k], lit))
  }
}

// Steps the whole column once, from the top down.
inline fn step(
  edit top: Top,
  edit heat: Rows,
  zero: Rows,
  liquid: Size,
  wet: Size,
  hour: Exchange,
) {
  var above = [0.0; lanes], own = [0.0; lanes]
  for k in 0..lanes {
    above[k] = temperature_in(0, heat[0][k], 0.0, liquid, wet)
    own[k] = temperature_in(1, heat[1][k], zero[1][k], liquid, wet)
  }

  top.step(edit heat[0], above, own, hour)
  for cell in 1..cells {
    for k in 0..lanes {
      next = min(cell + 1, cells - 1)
      below = temperature_in(next, heat[next][k], zero[next][k], liquid, wet)
      kept = if cell < wet {
        own[k].mul_add(-given[cell], heat[cell][k] + above[k])
      } else {
        own[k].mul_add(1.0 - given[cell], above[k])
      }

      heat[cell][k] = if cell < cells - 1 { below.mul_add(weight_below[cell], kept) } else { kept }
      above[k] = own[k]
      own[k] = below
    }
  }
}

// `zero` is the melting point, counted as `heat` is.
inline fn temperature_in(cell: Size, heat: F64, zero: F64, liquid: Size, wet: Size) -> F64 {
  if cell < liquid {
    return smaller(heat, larger(heat - scaled_range[cell], zero))
  }

  if cell < wet { smaller(heat, zero) } else { heat }
}
