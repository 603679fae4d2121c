// Shares the free hours among the sections where snow prevents the most melt.
//
// What a layer is worth depends on when it's laid and on the section's other layers, so the search
// takes one hour at a time and gives it to the best section, with the other hours as they stand. It
// repeats that until no hour moves. Each move lowers the melt or frees an hour, so it ends.
import ./forecast { Trial }

// How many sections are tried at once.
const wave_size = 32

// For each free hour, the section that gets it.
pub type Shares = List<Size?>

// - `hours` has, for each free hour, the hour of the forecast from which its layer is in place.
// - `room` has the number of layers that each section can take.
// - `measure` returns the melt in each trial, which is never negative.
pub fn share(hours: [Int], room: [Size], measure: fn([Trial]) -> List<Int>) -> Shares {
  claim result.size == hours.size

  // Going forward stops the worst melt soonest, but may spend the only early hour on a section that
  // could have waited. Going backward has the opposite fault, so try both.
  var search = Search { hours, room }
  slots = List.filled_by(hours.size, slot => slot)
  forward = search.settle(slots, measure)
  backward = search.settle(slots.reversed(), measure)
  if search.cost(backward, measure) < search.cost(forward, measure) { backward } else { forward }
}

// Returns each section with the layers that it has been given.
pub fn trials(hours: [Int], shares: [Size?], sections: Size) -> List<Trial> {
  claim result.size == sections

  var all = List.filled_by(sections, section => Trial { section })
  for slot, share in shares {
    if share is some(section) { all[section].layer_hours.push(hours[slot]) }
  }

  all
}

// Most sections are asked about again with the same layers, so every measurement is kept.
type Search { hours: [Int], room: [Size], known: Map<Trial, Int> = Map() }

fn Search.settle(edit self, order: [Int], measure: fn([Trial]) -> List<Int>) -> Shares {
  claim result.size == @hours.size

  var shares: Shares = List.filled(@hours.size, none)
  loop {
    var has_moved = false
    for slot in order {
      holder = shares[slot].take()
      shares[slot] = @best_section(shares, @hours[slot], holder, measure)
      if shares[slot] != holder { has_moved = true }
    }

    if not has_moved { return shares }
  }
}

// Returns the section where one more layer at `hour` prevents the most melt, if it prevents any. A
// tie goes to the hour's last holder, and then to the first in the survey.
fn Search.best_section(
  edit self,
  shares: [Size?],
  hour: Int,
  holder: Size?,
  measure: fn([Trial]) -> List<Int>,
) -> Size? {
  current = trials(@hours, shares, @room.size)
  melt = @melt(current, measure)
  candidates = current
    .filter(trial => melt[trial.section] > 0 and trial.layer_hours.size < @room[trial.section])
    .map(trial => Trial { ..trial, layer_hours: (trial.layer_hours + [hour]).sorted() })

  // A layer can't prevent more melt than there is, so start with the worst sections, and stop when
  // the rest have too little to win.
  var best: Size? = none, best_rank = (0, false, 0)
  for wave in candidates.sorted_by(trial => -melt[trial.section]).chunks(wave_size) {
    if melt[wave[0].section] < best_rank.0 { break }
    for at, melt_left in @melt(wave, measure) {
      section = wave[at].section
      gain = melt[section] - melt_left
      rank = (gain, holder == section, -section)
      if gain > 0 and rank > best_rank { (best, best_rank) = (section, rank) }
    }
  }

  best
}

// Less melt is better, and then less work.
fn Search.cost(edit self, shares: [Size?], measure: fn([Trial]) -> List<Int>) -> (Int, Int) {
  melt = @melt(trials(@hours, shares, @room.size), measure)
  (melt.sum(), shares.count(share => share is not none))
}

// Measures the new trials together, so that they fill the solver's lanes and cores.
fn Search.melt(edit self, asked: [Trial], measure: fn([Trial]) -> List<Int>) -> List<Int> {
  unknown = asked.filter(trial => not @known.has(trial))
  for at, melt in measure(unknown) { @known[unknown[at]] = melt }
  asked.map(trial => @known.get(trial) else panic("every trial has been measured"))
}
