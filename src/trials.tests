pub fn trial_with(section: Size, layer_hours: [Int]) -> Trial {
  Trial { section, layer_hours: layer_hours.sorted() }
}

test "layers that are added in any order give the same trial" (hours: List<Size>) {
  var trial = Trial.bare(3)
  for hour in hours { trial = trial.with_layer(hour) }
  expect trial == trial_with(3, hours)
}

test "a layer that's laid as an hour begins isn't before it" {
  expect trial_with(0, [2, 5, 5, 9]).layers_before(5) == [2]
  expect trial_with(0, [2, 5, 5, 9]).layers_before(6) == [2, 5, 5]
}
