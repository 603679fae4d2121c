// A way of covering one section, which can be forecast.

// A section, by its position in the survey, and the hours at which layers of snow are added to it.
pub type Trial { pub readonly section: Size, pub readonly layer_hours: List<Int> }
  // The planner looks trials up by their layers, and matches a saved state by the first few.
  claim are_in_order(@layer_hours)
  claim every hour in @layer_hours { hour >= 0 }

pub spec fn are_in_order(hours: [Int]) -> Bool {
  every j in 0..hours.size {
    every i in 0..j { hours[i] <= hours[j] }
  }
}

// Free hours are like this, so a layer's hour says which free hour laid it.
pub spec fn are_rising(hours: [Int]) -> Bool {
  every j in 0..hours.size {
    every i in 0..j { hours[i] < hours[j] }
  }
}

pub spec fn Trial.layers_at(self, hour: Int) -> Int { @layer_hours.count_of(hour) }

pub spec fn Trial.adds_layer_to(self, thinner: Trial, hour: Int) -> Bool {
  @section == thinner.section
    and @layer_hours.size == thinner.layer_hours.size + 1
    and every other: Int {
      @layers_at(other) == thinner.layers_at(other) + if other == hour { 1 } else { 0 }
    }
}

pub fn Trial.bare(section: Size) -> Trial {
  claim result.section == section, result.layer_hours.is_empty()

  Trial { section, layer_hours: [] }
}

pub fn Trial.with_layer(self, hour: Size) -> Trial {
  claim result.adds_layer_to(self, hour)
  claim if @layer_hours.all(laid => laid < hour) { result.layer_hours == @layer_hours + [hour] }

  var layer_hours = copy @layer_hours
  layer_hours.insert(layer_hours.partition_point(laid => laid < hour), hour)
  Trial { section: @section, layer_hours }
}

pub fn Trial.without_layer(self, hour: Int) -> Trial {
  claim result.section == @section
  claim result.layer_hours.size == @layer_hours.size - @layers_at(hour)
  claim every other: Int {
    result.layers_at(other) == if other == hour { 0 } else { @layers_at(other) }
  }

  Trial { section: @section, layer_hours: @layer_hours.filter(laid => laid != hour) }
}

pub fn Trial.layers_before(self, hour: Int) -> [Int] {
  claim result == @layer_hours.filter(laid => laid < hour)

  @layer_hours[..@layer_hours.partition_point(laid => laid < hour)]
}
