// Shares the free hours among the sections where snow prevents the most melt.
//
// What a layer is worth depends on when it's laid and on the section's other layers, so a sweep
// takes one hour at a time and gives it to the best section, with the other hours as they stand. It
// repeats that until no hour moves. Each move lowers the melt or frees an hour, so it ends.
//
// Most trials are never measured. Each has a bound on its gain, and an hour is settled once a
// measured gain beats every other bound. Measuring a trial, or narrowing some bounds, is a task for
// one core. The plan doesn't depend on which of those are run, or in what order, so a core that
// would be idle can work on an hour whose turn hasn't come.
import cores
import parallel
import ./measuring { Measurement, Trail }
import ./narrowing { Bound, Rival }
import ./trials { Trial }

// Work on an hour that's further off than this is mostly wasted, as the hours before it move.
const most_ahead = 16

// For each free hour, the section that gets it.
pub type Shares = List<Size?>

// - `hours` has, for each free hour, the hour of the forecast from which its layer is in place.
// - `room` has the number of layers that each section can take.
// - `untreated` has each section's measurement with no layers.
// - `measure` and `narrow` do the tasks, as `Gauge.measure` and `narrowing.narrow` do.
pub fn share(
  hours: [Int],
  room: [Size],
  take untreated: List<Measurement>,
  measure: pure fn(Trial, Size, edit Trail) -> Measurement,
  narrow: pure fn(Size, Int, edit [Rival]),
) -> Shares {
  proved require trials.are_rising(hours), are_bare(untreated, room.size)
  claim result.size == hours.size, fits(result, room)

  search = parallel.work_through(
    Search(hours, room, untreated),
    at_once: cores.count(),
    next: (edit search) => search.next_task(),
    run: (take task) => {
      task.run(measure, narrow)
      task
    },
    finish: (edit search, take task) => search.finish(task),
  )

  // The prover can't see that the search which comes back is the one that went in.
  if search.hours != hours or search.room != room { panic("it's the same search") }
  search.best_shares()
}

// Each hour that's given goes to a real section, and none gets more than it has room for.
pub spec fn fits(shares: [Size?], room: [Size]) -> Bool {
  (every share in shares {
    if share is some(section) { section < room.size }
  }) and every section, layers in room { shares.count(share => share == section) <= layers }
}

spec fn are_bare(untreated: [Measurement], sections: Int) -> Bool {
  untreated.size == sections and every section, own in untreated {
    own.trial.section == section and own.trial.layer_hours.is_empty()
  }
}

// The trial has one layer for each hour that the section holds, and no others.
spec fn is_planned(trial: Trial, section: Int, hours: [Int], shares: [Size?]) -> Bool {
  trial.section == section
    and shares.size == hours.size
    and trial.layer_hours.size == shares.count(share => share == section)
    and every slot, hour in hours {
      trial.layers_at(hour) == if shares[slot] == section { 1 } else { 0 }
    }
}

// A trial that has been measured. For each free hour, `bounds` has the most melt that one more
// layer could prevent. It's empty if the section has no room, or no melt.
data Case { trial: Trial, melt: Int, outlook_mm: List<F64>, unit: Int, bounds: List<PackedBound> }

fn Case.new(take measurement: Measurement, room: [Size]) -> Case {
  claim result.trial == old measurement.trial, result.has_room_if_open(room)

  Measurement { trial, melt, melt_before, outlook_mm } = take measurement
  can_gain = melt > 0 and trial.layer_hours.size < room[trial.section]
  unit = melt / u32.max_value() + 1

  // A layer can't change what melted before it was laid.
  befores = if can_gain { melt_before } else { [] }
  bounds = befores.map(before => PackedBound(Bound { gain: melt - before }, unit))
  Case { trial, melt, outlook_mm, unit, bounds }
}

spec fn Case.has_room_if_open(self, room: [Size]) -> Bool {
  @bounds.is_empty()
    or @trial.section < room.size and @trial.layer_hours.size < room[@trial.section]
}

// There are many of these, so the gain is rounded up to the case's `unit`. That's 1 micrometre,
// unless there are kilometres of melt.
data PackedBound { units: u32, outlooks_tried: u16, is_final: Bool, is_busy: Bool = false }

fn PackedBound.new(bound: Bound, unit: Int) -> PackedBound {
  Bound { gain, outlooks_tried, is_final } = bound
  PackedBound { units: u32(max(gain, 0).ceil_div(unit)), outlooks_tried, is_final }
}

fn Case.bound(self, slot: Size) -> Bound {
  PackedBound { units, outlooks_tried, is_final, .. } = @bounds[slot]
  Bound { gain: units * @unit, outlooks_tried, is_final }
}

// Going forward stops the worst melt soonest, but may spend the only early hour on a section that
// could have waited. Going backward has the opposite fault, so there's a sweep for each.
data Sweep {
  is_backward: Bool,
  shares: Shares,
  cases: List<Size>,    // for each section, with the hours that it holds
  trails: List<Trail>,  // for each section
  turn: Size = 0,       // how many hours this pass has settled
  has_moved: Bool = false,
  last_gain: Int? = none,  // of the hour that this pass settled last
  is_waiting: List<Bool>,  // for each hour, whether it had no task to give when it was last asked
}

fn Sweep.slot(self, turn: Size) -> Size {
  if @is_backward { @shares.size - 1 - turn } else { turn }
}

fn Sweep.is_finished(self) -> Bool { @turn == @shares.size }

// What one core does at a time, to help settle the free hour `slot`.
data Task { sweep: Size, slot: Size, work: Work }

type Work = measure(Measuring) | narrow(Narrowing)
data Measuring { trial: Trial, trail: Trail, result: Measurement? = none }
data Narrowing { target: Int, cases: List<Size>, rivals: List<Rival> }

fn Task.run(
  edit self,
  measure: fn(Trial, Size, edit Trail) -> Measurement,
  narrow: fn(Size, Int, edit [Rival]),
) {
  match edit @work {
    :measure(work) => work.result = measure(work.trial, @slot, edit work.trail)
    :narrow(work) => narrow(@slot, work.target, edit work.rivals)
  }
}

// What an hour could gain on a section. The case includes the hour's layer if the gain has been
// measured, and otherwise doesn't. A tie goes to the hour's last holder, and then to the first in
// the survey.
data Bid { section: Size, gain: Int, case: Size, is_holder: Bool = false }

fn Bid.beats(self, other: Bid?) -> Bool {
  some(best) = other else return @gain > 0
  (@gain, @is_holder, -@section) > (best.gain, best.is_holder, -best.section)
}

type Verdict = settled(Bid?) | needs(Task) | waiting

type Search {
  hours: List<Int>,
  room: List<Size>,
  sweeps: List<Sweep>,
  melt_to_come: List<F64>,  // on the untreated runway, from each free hour
  cases: List<Case>,
  known: Map<Trial, Size?>,  // each trial's case, or none while it's being measured
}
  claim trials.are_rising(@hours)
  claim every trial, found in @known {
    if found is some(case) { case < @cases.size and @cases[case].trial == trial }
  }
  claim every case in @cases { case.has_room_if_open(@room) }
  claim every sweep in @sweeps {
    sweep.shares.size == @hours.size
      and sweep.cases.size == @room.size
      and fits(sweep.shares, @room)
  }
  // What the search takes for a section's melt was measured with the layers that it holds.
  claim every sweep in @sweeps {
    every section, case in sweep.cases {
      case < @cases.size and is_planned(@cases[case].trial, section, @hours, sweep.shares)
    }
  }

// The bid is the holder's, or its case is the section's with this hour's layer, which has room.
spec fn Search.can_award(self, sweep: Size, slot: Size, bid: Bid) -> Bool {
  sweep < @sweeps.size
    and slot < @hours.size
    and bid.section < @room.size
    and (@sweeps[sweep].shares[slot] == bid.section
      or bid.case < @cases.size
        and @cases[bid.case].trial.layer_hours.size <= @room[bid.section]
        and @cases[bid.case].trial.adds_layer_to(
          @cases[@sweeps[sweep].cases[bid.section]].trial,
          @hours[slot],
        ))
}

fn Search.new(hours: [Int], room: [Size], take untreated: List<Measurement>) -> Search {
  proved require trials.are_rising(hours), are_bare(untreated, room.size)
  claim result.hours == hours, result.room == room

  // The first sweep's tasks come first. It's cheaper to go forward through the trials that both
  // need.
  sweeps = [false, true].map(is_backward => Sweep {
    is_backward,
    shares: List.filled(hours.size, none),
    cases: List.filled_by(room.size, section => section),
    trails: List.filled(room.size, Trail { is_backward }),
    is_waiting: List.filled(hours.size, false),
  })

  melt_to_come = List.filled_by(hours.size, slot => {
    1.0 + untreated.sum(own => F64(own.melt - own.melt_before[slot]))
  })

  var cases = List<Case>(), known = Map<Trial, Size?>()
  for section, measurement in take untreated {
    known[measurement.trial] = some(section)
    cases.push(Case(measurement, room))
  }

  Search { hours, room, sweeps, melt_to_come, cases, known }
}

fn Search.add(edit self, take measurement: Measurement) {
  @known[measurement.trial] = some(@cases.size)
  @cases.push(Case(measurement, @room))
}

// Settles every hour that it can, and returns the task that's needed soonest.
fn Search.next_task(edit self) -> Task? {
  for at in 0..@sweeps.size {
    while not @sweeps[at].is_finished() {
      match take @review(at, @sweeps[at].slot(@sweeps[at].turn)) {
        :settled(winner) => @settle(at, winner)
        :needs(task) => return task
        :waiting => break
      }
    }
  }

  for ahead in 1..=most_ahead {
    for at in 0..@sweeps.size {
      turn = @sweeps[at].turn + ahead
      if turn >= @hours.size { continue }
      slot = @sweeps[at].slot(turn)
      if @sweeps[at].is_waiting[slot] { continue }
      if take @review(at, slot) is :needs(task) { return task }
      @sweeps[at].is_waiting[slot] = true
    }
  }

  none
}

fn Search.finish(edit self, take task: Task) {
  Task { sweep, slot, work } = take task
  @sweeps[sweep].is_waiting[slot] = false
  match take work {
    :measure(done) => {
      @sweeps[sweep].trails[done.trial.section] = done.trail
      @add(done.result else panic("the task has run"))
    }
    :narrow(done) => for at, rival in done.rivals {
      @sweeps[sweep].trails[rival.trial.section] = rival.trail
      edit case = @cases[done.cases[at]]
      case.bounds[slot] = PackedBound(rival.bound, case.unit)
    }
  }
}

// Finds who gets an hour, with the other hours as they stand, or what's needed to tell.
fn Search.review(edit self, sweep: Size, slot: Size) -> Verdict {
  claim if result is :settled(some(bid)) { @can_award(sweep, slot, bid) }

  var holders_bid: Bid? = none
  if @sweeps[sweep].shares[slot] is some(section) {
    case = @sweeps[sweep].cases[section]
    thinner = @cases[case].trial.without_layer(@hours[slot])
    some(some(without)) = @known.get(thinner) else return @ask(sweep, slot, thinner)
    bid = Bid { section, gain: @cases[without].melt - @cases[case].melt, is_holder: true, case }
    if bid.beats(none) { holders_bid = bid }
  }

  Bids { best, leader, highest, open } = take @bids(sweep, slot, holders_bid)
  some(top) = highest else return :settled(best)
  if not top.beats(best) { return :settled(best) }

  // The top bid always reaches the target, so it gets a task unless it already has one.
  guess = @guess_gain(sweep, slot, top.gain)
  target = max(guess, max(best?.gain else 1, leader?.gain else 1))
  contenders = open.filter(bid => bid.gain >= target and bid.beats(best))
  if not contenders.is_empty() {
    return :needs(@narrowing_task(sweep, slot, target, contenders))
  }

  if leader is some(bid) and bid.gain >= target and bid.beats(best) {
    return @ask(sweep, slot, @cases[bid.case].trial.with_layer(@hours[slot]))
  }

  :waiting
}

// Only `best` is a measured gain, and the rest are bounds.
data Bids {
  best: Bid?,
  highest: Bid? = none,
  leader: Bid? = none,   // the highest that's final
  open: List<Bid> = [],  // those that a new task could narrow
}

// Leaves out the hour's holder, and may leave out any bid that's beaten by a measured gain.
fn Search.bids(self, sweep: Size, slot: Size, holders_bid: Bid?) -> Bids {
  proved require slot < @hours.size
  proved require if holders_bid is some(bid) { @can_award(sweep, slot, bid) }
  claim if result.best is some(bid) { @can_award(sweep, slot, bid) }

  var bids = Bids { best: holders_bid }
  holder = @sweeps[sweep].shares[slot]
  for section, case in @sweeps[sweep].cases {
    bound = @cases[case].bounds.get(slot) else continue
    bid = Bid { section, gain: bound.units * @cases[case].unit, case }
    if holder == section or not bid.beats(bids.best) { continue }
    if bound.is_final {
      if @known.get(@cases[case].trial.with_layer(@hours[slot])) is some(some(thicker)) {
        measured = Bid { section, gain: @cases[case].melt - @cases[thicker].melt, case: thicker }
        if measured.beats(bids.best) { bids.best = measured }
        continue
      }

      if bid.beats(bids.leader) { bids.leader = bid }
    } else if not bound.is_busy {
      bids.open.push(bid)
    }

    if bid.beats(bids.highest) { bids.highest = bid }
  }

  bids
}

// Guesses an hour's best gain, so that no bound is narrowed much further than it needs to be. A bad
// guess only costs time: if it's too high, the bounds fall below it, and it falls with `top_bound`.
fn Search.guess_gain(self, at: Size, slot: Size, top_bound: Int) -> Int {
  sweep = @sweeps[at]

  // An hour seldom moves, so its holder's gain is guess enough.
  if sweep.shares[slot] is not none { return 0 }
  most = top_bound - top_bound / 20
  last_gain = sweep.last_gain else return most
  share = @melt_to_come[slot] / @melt_to_come[sweep.slot(sweep.turn - 1)]
  (F64(last_gain) * share).to_int_clamped(0, most)
}

// A large task fills its lanes best, and smaller ones near the end let the cores finish together.
fn Search.narrowing_task(edit self, sweep: Size, slot: Size, target: Int, bids: [Bid]) -> Task {
  var work = Narrowing { target, cases: [], rivals: [] }
  for bid in bids.first_items((bids.size / 4).clamp(4, 16)) {
    edit case = @cases[bid.case]
    case.bounds[slot].is_busy = true
    work.cases.push(bid.case)
    work.rivals.push(Rival {
      trial: case.trial,
      outlook_mm: case.outlook_mm,
      bound: case.bound(slot),
      trail: @sweeps[sweep].trails[bid.section],
    })
  }

  Task { sweep, slot, work: :narrow(work) }
}

fn Search.ask(edit self, sweep: Size, slot: Size, trial: Trial) -> Verdict {
  if @known.has(trial) { return :waiting }
  @known[trial] = none
  trail = @sweeps[sweep].trails[trial.section]
  :needs(Task { sweep, slot, work: :measure(Measuring { trial, trail }) })
}

fn Search.settle(edit self, at: Size, winner: Bid?) {
  proved require at < @sweeps.size and not @sweeps[at].is_finished()
  proved require if winner is some(bid) { @can_award(at, @sweeps[at].slot(@sweeps[at].turn), bid) }

  edit sweep = @sweeps[at]
  slot = sweep.slot(sweep.turn)
  holder = sweep.shares[slot]
  if winner?.section != holder {
    if holder is some(section) {
      thinner = @cases[sweep.cases[section]].trial.without_layer(@hours[slot])
      some(some(case)) = @known.get(thinner) else panic("the holder's gain was measured")
      sweep.cases[section] = case
    }

    if winner is some(bid) { sweep.cases[bid.section] = bid.case }
    sweep.shares[slot] = winner?.section
    sweep.has_moved = true
    sweep.is_waiting.fill(false)
  }

  sweep.turn += 1
  sweep.last_gain = some(winner?.gain else 0)
  if not sweep.is_finished() { return }
  if sweep.has_moved {
    (sweep.turn, sweep.has_moved, sweep.last_gain) = (0, false, none)
    sweep.is_waiting.fill(false)
  } else {
    for edit trail in sweep.trails { trail.latest = none }
  }
}

// Less melt is better, then less work, and then the forward sweep.
fn Search.best_shares(self) -> Shares {
  claim result.size == @hours.size, fits(result, @room)

  if not @sweeps.all(sweep => sweep.is_finished()) { panic("the search ran out of tasks") }
  best = @sweeps.min_by(sweep => {
    melt = sweep.cases.sum(case => @cases[case].melt)
    (melt, sweep.shares.count(share => share is not none), sweep.is_backward)
  })

  (best else panic("there are two sweeps")).shares
}
