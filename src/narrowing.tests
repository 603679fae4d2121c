import random
import ./measuring { any_forecaster }
import ./trials { trial_with }

test "a bound never falls below the gain, and ends the same in one call or many" (seed: u32) {
  var rng = random.new(seed)
  forecaster = any_forecaster(edit rng, 30)
  hours: List<Int> = [1, 5, 13, 18, 30]
  gauge = Gauge(forecaster, hours)
  slot = rng.below(hours.size)
  var trail = Trail { is_backward: rng.below(2) == 0 }
  var rivals = List<Rival>(), gains = List<Int>()
  for _ in 0..3 {
    layer_hours = hours.filter(hour => hour != hours[slot] and rng.below(3) == 0)
    trial = trial_with(0, layer_hours)
    without = gauge.measure(trial, slot, edit trail)
    bound = Bound { gain: without.melt - without.melt_before[slot] }
    rivals.push(Rival { trial, outlook_mm: without.outlook_mm, bound, trail })
    gains.push(without.melt - gauge.measure(trial.with_layer(hours[slot]), slot, edit trail).melt)
  }

  var alone = copy rivals
  for target in [rng.below(100_000), rng.below(10_000)] {
    narrow(gauge, slot, target, edit rivals)
    finals = rivals.filter(rival => rival.bound.is_final).map(rival => rival.bound.gain)
    for at, rival in rivals {
      expect rival.bound.gain >= gains[at]
      expect rival.bound.is_final or rival.bound.gain < max(target, finals.max() else 0)
    }
  }

  for at in 0..rivals.size {
    narrow(gauge, slot, Int.min_value(), edit rivals[at..at + 1])
    narrow(gauge, slot, Int.min_value(), edit alone[at..at + 1])
    expect alone[at].bound.is_final and alone[at].bound.gain >= gains[at]

    // Which lanes a run shares can change its rounding, by up to a micrometre.
    expect (rivals[at].bound.gain - alone[at].bound.gain).abs() <= 1
  }
}
