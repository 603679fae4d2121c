// Keeps the top of each lane's snow from being above 0.
//
// A cover is one cell, so a step takes its temperature to run in a straight line from its middle to
// its top. If that puts the top above 0, the air carries off heat that should have warmed or melted
// the snow. This gives that heat back, until the last of the snow melts. Heat is in J/m².
import ./cover { Cover, Exchange }
import ./ice { step_seconds }
import ./rows { Row, any_exceeds, lanes, larger, smaller }

const out_of_reach = F64.infinity()

// For one hour. A step gives back `most` if it leaves the middle of the cover at 0, and `slope`
// less for each J/m² that it's short of that.
pub type Thaw {
  is_on: Bool = false,
  most: Row = [0.0; lanes],
  slope: Row = [0.0; lanes],
  last_heat: Row = [0.0; lanes],                     // the cover's heat as its last snow melts
  pub readonly has_melted_last: Row = [0.0; lanes],  // 1 once a step has reached that, or else 0
}

pub inline fn Thaw.new(cover: Cover, hour: Exchange) -> Thaw {
  var thaw = Thaw {}
  for k in 0..lanes {
    // A top that's free to warm sheds this share of the gain, which is none on bare ice.
    shed = hour.snow_resistance[k] * hour.outside_conductance[k]
    thaw.most[k] = step_seconds * larger(hour.gain_at_zero[k], 0.0) * shed

    // A colder middle has a colder top, from which the air carries off less.
    thaw.slope[k] = step_seconds * hour.outside_conductance[k]
      / (cover.mass[k] * ice.specific_heat + step_seconds * hour.ice_conductance[k])

    // A lane with nothing to give back does the same whether or not its neighbors turn this on.
    last_heat = larger(cover.heat[k], 0.0) + cover.unmelted_mass[k] * ice.latent_heat
    thaw.last_heat[k] = if thaw.most[k] > 0.0 { last_heat } else { out_of_reach }
  }

  thaw.is_on = any_exceeds(thaw.most, 0.0)
  thaw
}

// Adds to `driven`, the heat that a cover with `heat` would have after a step spent at 0 degrees.
// Returns how much it added.
pub inline fn Thaw.step(edit self, heat: Row, edit driven: Row) -> Row {
  var added = [0.0; lanes], beyond = [0.0; lanes]
  if not @is_on { return added }
  for k in 0..lanes {
    added[k] = larger(@slope[k].mul_add(smaller(driven[k] + @most[k], 0.0), @most[k]), 0.0)
    beyond[k] = driven[k] + added[k] - @last_heat[k]
  }

  // Water can be above 0, so only the part of a step before the last snow melts gets anything.
  if any_exceeds(beyond, 0.0) {
    for k in 0..lanes {
      to_melt = larger(@last_heat[k] - heat[k], 0.0)
      share = to_melt / (to_melt + beyond[k])
      is_last = beyond[k] > 0.0
      added[k] *= if is_last { share } else { 1.0 }
      @most[k] = if is_last { 0.0 } else { @most[k] }
      @last_heat[k] = if is_last { out_of_reach } else { @last_heat[k] }
      @has_melted_last[k] = if is_last { 1.0 } else { @has_melted_last[k] }
    }
  }

  for k in 0..lanes { driven[k] += added[k] }
  added
}
