// Shares the free hours among the sections where snow prevents the most melt.
//
// What a layer is worth depends on when it's laid and on the section's other layers, so a sweep
// takes one hour at a time and gives it to the best section, with the other hours as they stand. It
// repeats that until no hour moves. Each move lowers the melt or frees an hour, so it ends.
//
// Most trials are never measured. Each has a bound on its gain, and an hour is settled once a
// measured gain beats every other bound. So the plan doesn't depend on which jobs are done, or in
// what order, and a core that would be idle can work on an hour whose turn hasn't come.
import cores
import parallel
import ./forecast { Trial }
import ./measuring { Measurement, Trail }

// For each free hour, the section that gets it.
pub type Shares = List<Size?>

// - `hours` has, for each free hour, the hour of the forecast from which its layer is in place.
// - `room` has the number of layers that each section can take.
// - `untreated` has each section's measurement with no layers.
pub fn share(
  hours: [Int],
  room: [Size],
  take untreated: List<Measurement>,
  measure: pure fn(Trial, Size, edit Trail) -> Measurement,
) -> Shares {
  claim result.size == hours.size

  search = parallel.work_through(
    Search(hours, room, untreated),
    at_once: cores.count(),
    next: (edit search) => search.next_job(),
    run: (take job) => {
      job.measurement = measure(job.trial, job.slot, edit job.trail)
      job
    },
    finish: (edit search, take job) => search.finish(job),
  )

  best = search.best_shares()
  List.filled_by(hours.size, slot => best[slot])
}

// Returns each section with the layers that it has been given.
pub fn trials(hours: [Int], shares: [Size?], sections: Size) -> List<Trial> {
  claim result.size == sections

  var all = List.filled_by(sections, section => Trial { section })
  for slot, share in shares {
    if share is some(section) { all[section].layer_hours.push(hours[slot]) }
  }

  all
}

// A trial that has been measured. For each free hour, `bounds` has the most melt that one more
// layer could prevent. It's empty if the section has no room, or no melt.
data Case { trial: Trial, melt: Int, bounds: List<Int> }

// Going forward stops the worst melt soonest, but may spend the only early hour on a section that
// could have waited. Going backward has the opposite fault, so there's a sweep for each.
data Sweep {
  is_backward: Bool,
  shares: Shares,
  cases: List<Size>,    // for each section, with the hours that it holds
  trails: List<Trail>,  // for each section
  turn: Size = 0,       // how many hours this pass has settled
  has_moved: Bool = false,
  is_waiting: List<Bool>,  // for each hour, whether it had no job to give when it was last asked
}

fn Sweep.slot(self, turn: Size) -> Size {
  if @is_backward { @shares.size - 1 - turn } else { turn }
}

fn Sweep.is_finished(self) -> Bool { @turn == @shares.size }

data Job { sweep: Size, slot: Size, trial: Trial, trail: Trail, measurement: Measurement? = none }

// A section with the case that it would have, if it got an hour. A tie goes to the hour's last
// holder, and then to the first in the survey.
data Bid { section: Size, gain: Int, is_holder: Bool = false, case: Size = 0 }

fn Bid.beats(self, other: Bid?) -> Bool {
  some(best) = other else return @gain > 0
  (@gain, @is_holder, -@section) > (best.gain, best.is_holder, -best.section)
}

type Verdict = settled(Bid?) | needs(Job) | waiting

type Search {
  hours: List<Int>,
  room: List<Size>,
  sweeps: List<Sweep>,
  cases: List<Case> = [],
  known: Map<Trial, Size?> = Map(),  // each trial's case, or none while it's being measured
}

fn Search.new(hours: [Int], room: [Size], take untreated: List<Measurement>) -> Search {
  sweeps = [true, false].map(is_backward => Sweep {
    is_backward,
    shares: List.filled(hours.size, none),
    cases: List.filled_by(room.size, section => section),
    trails: List.filled(room.size, Trail { is_backward }),
    is_waiting: List.filled(hours.size, false),
  })

  var search = Search { hours, room, sweeps }
  for measurement in take untreated { search.add(measurement) }
  search
}

fn Search.add(edit self, take measurement: Measurement) {
  Measurement { trial, melt, melt_before } = take measurement
  can_gain = melt > 0 and trial.layer_hours.size < @room[trial.section]

  // A layer can't change what melted before it was laid.
  bounds = if can_gain { melt_before.map(before => melt - before) } else { [] }
  @known[trial] = some(@cases.size)
  @cases.push(Case { trial, melt, bounds })
}

// Settles every hour that it can, and returns the job that's needed soonest.
fn Search.next_job(edit self) -> Job? {
  for at in 0..@sweeps.size {
    while not @sweeps[at].is_finished() {
      match take @review(at, @sweeps[at].slot(@sweeps[at].turn)) {
        :settled(winner) => @settle(at, winner)
        :needs(job) => return job
        :waiting => break
      }
    }
  }

  for ahead in 1..@hours.size {
    for at in 0..@sweeps.size {
      turn = @sweeps[at].turn + ahead
      if turn >= @hours.size { continue }
      slot = @sweeps[at].slot(turn)
      if @sweeps[at].is_waiting[slot] { continue }
      if take @review(at, slot) is :needs(job) { return job }
      @sweeps[at].is_waiting[slot] = true
    }
  }

  none
}

fn Search.finish(edit self, take job: Job) {
  @sweeps[job.sweep].is_waiting[job.slot] = false
  @sweeps[job.sweep].trails[job.trial.section] = job.trail
  @add(job.measurement else panic("the job is done"))
}

// Finds who gets an hour, with the other hours as they stand, or what's needed to tell.
fn Search.review(edit self, sweep: Size, slot: Size) -> Verdict {
  var best: Bid? = none
  holder = @sweeps[sweep].shares[slot]
  if holder is some(section) {
    case = @sweeps[sweep].cases[section]
    thinner = without_layer(@cases[case].trial, @hours[slot])
    some(some(without)) = @known.get(thinner) else return @ask(sweep, slot, thinner)
    bid = Bid { section, gain: @cases[without].melt - @cases[case].melt, is_holder: true, case }
    if bid.beats(none) { best = bid }
  }

  var rivals = List<Bid>()
  for section, case in @sweeps[sweep].cases {
    if @cases[case].bounds.get(slot) is some(gain) and holder != section {
      bid = Bid { section, gain, case }
      if bid.beats(best) { rivals.push(bid) }
    }
  }

  var is_waiting = false
  rivals.sort_by_int(rival => -rival.gain)
  for rival in rivals {
    if not rival.beats(best) { continue }
    thicker = with_layer(@cases[rival.case].trial, @hours[slot])
    match @known.get(thicker) {
      none => return @ask(sweep, slot, thicker)
      some(none) => is_waiting = true
      some(some(case)) => {
        bid = Bid {
          section: rival.section,
          gain: @cases[rival.case].melt - @cases[case].melt,
          case,
        }

        @cases[rival.case].bounds[slot] = bid.gain
        if bid.beats(best) { best = bid }
      }
    }
  }

  if is_waiting { :waiting } else { :settled(best) }
}

fn Search.ask(edit self, sweep: Size, slot: Size, trial: Trial) -> Verdict {
  if @known.has(trial) { return :waiting }
  @known[trial] = none
  :needs(Job { sweep, slot, trial, trail: @sweeps[sweep].trails[trial.section] })
}

fn Search.settle(edit self, at: Size, winner: Bid?) {
  edit sweep = @sweeps[at]
  slot = sweep.slot(sweep.turn)
  holder = sweep.shares[slot]
  if winner?.section != holder {
    if holder is some(section) {
      thinner = without_layer(@cases[sweep.cases[section]].trial, @hours[slot])
      some(some(case)) = @known.get(thinner) else panic("the holder's gain was measured")
      sweep.cases[section] = case
    }

    if winner is some(bid) { sweep.cases[bid.section] = bid.case }
    sweep.shares[slot] = winner?.section
    sweep.has_moved = true
    sweep.is_waiting.fill(false)
  }

  sweep.turn += 1
  if sweep.is_finished() and sweep.has_moved {
    (sweep.turn, sweep.has_moved) = (0, false)
    sweep.is_waiting.fill(false)
  }
}

// Less melt is better, then less work, and then the forward sweep.
fn Search.best_shares(self) -> Shares {
  if not @sweeps.all(sweep => sweep.is_finished()) { panic("the search ran out of jobs") }
  best = @sweeps.min_by(sweep => {
    melt = sweep.cases.sum(case => @cases[case].melt)
    (melt, sweep.shares.count(share => share is not none), sweep.is_backward)
  })

  (best else panic("there are two sweeps")).shares
}

fn with_layer(trial: Trial, hour: Int) -> Trial {
  Trial { ..trial, layer_hours: (trial.layer_hours + [hour]).sorted() }
}

fn without_layer(trial: Trial, hour: Int) -> Trial {
  var layer_hours = copy trial.layer_hours
  _ = layer_hours.remove(layer_hours.find(hour) else panic("the section holds the hour"))
  Trial { ..trial, layer_hours }
}
