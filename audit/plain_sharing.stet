// The search for a plan with no shortcuts: each hour is tried on every section that has room.

pub data Trial { section: Size, layer_hours: List<Int> }

type Search { hours: [Int], room: [Size], known: Map<Trial, Int> = Map() }

// Returns the section that gets each free hour.
pub fn share(hours: [Int], room: [Size], measure: fn(Trial) -> Int) -> List<Size?> {
  var search = Search { hours, room }
  slots = List.filled_by(hours.size, slot => slot)
  forward = search.settle(slots, measure)
  backward = search.settle(slots.reversed(), measure)
  if search.cost(backward, measure) < search.cost(forward, measure) { backward } else { forward }
}

pub fn trial_of(section: Size, hours: [Int], shares: [Size?]) -> Trial {
  slots = List.filled_by(hours.size, slot => slot).filter(slot => shares[slot] == section)
  Trial { section, layer_hours: slots.map(slot => hours[slot]) }
}

fn Search.settle(edit self, order: [Int], measure: fn(Trial) -> Int) -> List<Size?> {
  var shares: List<Size?> = List.filled(@hours.size, none)
  loop {
    var has_moved = false
    for slot in order {
      holder = shares[slot].take()
      var best_rank = (0, false, 0)
      for section in 0..@room.size {
        trial = trial_of(section, @hours, shares)
        melt = @melt(trial, measure)
        if melt == 0 or trial.layer_hours.size >= @room[section] { continue }
        thicker = Trial { section, layer_hours: (trial.layer_hours + [@hours[slot]]).sorted() }
        gain = melt - @melt(thicker, measure)
        rank = (gain, holder == section, -section)
        if gain > 0 and rank > best_rank { best_rank = rank }
      }

      if best_rank.0 > 0 { shares[slot] = -best_rank.2 }
      if shares[slot] != holder { has_moved = true }
    }

    if not has_moved { return shares }
  }
}

fn Search.cost(edit self, shares: [Size?], measure: fn(Trial) -> Int) -> (Int, Int) {
  var melt = 0
  for section in 0..@room.size { melt += @melt(trial_of(section, @hours, shares), measure) }
  (melt, shares.count(share => share is not none))
}

fn Search.melt(edit self, trial: Trial, measure: fn(Trial) -> Int) -> Int {
  if @known.get(trial) is some(melt) { return melt }
  melt = measure(trial)
  @known[trial] = melt
  melt
}
