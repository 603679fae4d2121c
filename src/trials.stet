// A way of covering one section, which can be forecast.

// A section, by its position in the survey, and the hours at which layers of snow are added to it.
pub type Trial { pub readonly section: Size, pub readonly layer_hours: List<Int> }
  // The planner looks trials up by their layers, and matches a saved state by the first few.
  claim are_in_order(@layer_hours)
  claim every hour in @layer_hours { hour >= 0 }

pub spec fn are_in_order(hours: [Int]) -> Bool {
  every j in 0..hours.size {
    every i in 0..j { hours[i] <= hours[j] }
  }
}

// Free hours are like this, so a layer's hour says which free hour laid it.
pub spec fn are_rising(hours: [Int]) -> Bool {
  every j in 0..hours.size {
    every i in 0..j { hours[i] < hours[j] }
  }
}

pub fn Trial.bare(section: Size) -> Trial {
  claim result.section == section, result.layer_hours.is_empty()

  Trial { section, layer_hours: [] }
}

pub fn Trial.with_layer(self, hour: Size) -> Trial {
  claim result.section == @section
  claim is_permutation(result.layer_hours, @layer_hours + [hour])

  var layer_hours = copy @layer_hours
  layer_hours.insert(layer_hours.partition_point(laid => laid < hour), hour)
  Trial { section: @section, layer_hours }
}

pub fn Trial.without_layer(self, hour: Int) -> Trial {
  Trial { section: @section, layer_hours: @layer_hours.filter(laid => laid != hour) }
}

pub fn Trial.layers_before(self, hour: Int) -> [Int] {
  claim result == @layer_hours.filter(laid => laid < hour)

  @layer_hours[..@layer_hours.partition_point(laid => laid < hour)]
}
