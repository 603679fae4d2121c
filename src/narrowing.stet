// Lowers the bounds on what a layer could gain, one outlook at a time. Whatever still melts in an
// outlook with the layer in place is melt that the layer doesn't prevent, so most sections are out
// of the running long before their last outlook.
import ./least_melt { least_melt }
import ./measuring { Gauge, Snapshot, Trail }
import ./rows { lanes }
import ./solver { State }
import ./trials { Trial }
import ./weather { Run }

// A guess at how much of an outlook's melt a layer leaves. It only affects the order of the work.
const usual_share_left = 0.7

// The most melt that a layer could prevent. It's final once every outlook that melts is tried, or
// as many as it can count. A bound holds however few were tried.
pub data Bound { gain: Int, outlooks_tried: u16 = 0, is_final: Bool = false }

// A trial that might get one more layer. `outlook_mm` has its melt in each outlook without it.
pub data Rival { trial: Trial, outlook_mm: List<F64>, bound: Bound, trail: Trail }

// A rival with the layer, and its outlooks with the melt that they have to come, worst first. That
// order depends only on the trial and the hour, so a later call goes on where this one stops, and
// counts no outlook twice.
data Entry { thicker: Trial, start: Frozen<Snapshot>, outlooks: List<(Int, F64)> }

// Tries a layer in the free hour `slot`, until each bound is final or can't reach `target`.
pub fn narrow(gauge: Gauge, slot: Size, target: Int, edit rivals: [Rival]) {
  var entries = List<Entry>()
  for edit rival in rivals {
    start = gauge.snapshot_for(rival.trial, slot, edit rival.trail)
    var outlooks = List
      .filled_by(start.states.size, at => (at, rival.outlook_mm[at] - start.states[at].melted_mm))
      .filter(((_, mm)) => mm > 0.0)
      .sorted_by(((_, mm)) => -mm)
    outlooks.truncate(u16.max_value())
    rival.bound.is_final = rival.bound.outlooks_tried == outlooks.size
    entries.push(Entry { thicker: rival.trial.with_layer(gauge.hours[slot]), start, outlooks })
  }

  start_hour = gauge.stops[entries[0].start.stop].hour
  var least_gain = target
  loop {
    // Each lane goes to the bound that's likely to be the highest after the lanes before it.
    var likely = rivals.map(rival => F64(rival.bound.gain) / 1000.0)
    var owners = List<Size>(), runs = List<Run>(), states = List<State>()
    while runs.size < lanes and highest_open(rivals, likely, least_gain) is some(at) {
      edit bound = rivals[at].bound
      (outlook, mm) = entries[at].outlooks[bound.outlooks_tried]
      bound.outlooks_tried += 1
      bound.is_final = bound.outlooks_tried == entries[at].outlooks.size
      likely[at] -= usual_share_left * mm
      owners.push(at)
      runs.push(gauge.forecaster.run_of(entries[at].thicker, outlook))
      states.push(entries[at].start.states[outlook])
    }

    if runs.is_empty() { return }
    for lane, melt in least_melt(runs, states, start_hour, gauge.hours[slot]) {
      rivals[owners[lane]].bound.gain -= melt
    }

    // A final bound is nearly the gain itself, so the others now have that to beat.
    for rival in rivals {
      if rival.bound.is_final { least_gain = max(least_gain, rival.bound.gain) }
    }
  }
}

fn highest_open(rivals: [Rival], likely: [F64], least_gain: Int) -> Size? {
  var highest: Size? = none
  for at, rival in rivals {
    if rival.bound.is_final or rival.bound.gain < least_gain { continue }
    if not (highest is some(other) and likely[other] >= likely[at]) { highest = at }
  }

  highest
}
