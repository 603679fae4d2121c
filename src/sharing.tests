import random
import /audit/plain_sharing

// A made-up runway, in which each section has some melt in each hour, and every layer that's in
// place takes `shade` off that.
data Toy { melt: List<List<Int>>, shade: Int }

fn Toy.melt_in(self, section: Size, layer_hours: [Int], end: Int = 99) -> Int {
  var total = 0
  for hour, melt in @melt[section].first_items(end) {
    total += max(melt - @shade * layer_hours.count(laid => laid <= hour), 0)
  }

  total
}

fn Toy.measure(self, hours: [Int], trial: Trial) -> Measurement {
  Measurement {
    trial,
    melt: @melt_in(trial.section, trial.layer_hours),
    melt_before: hours.map(hour => @melt_in(trial.section, trial.layer_hours, hour)),
    outlook_mm: [],
  }
}

// Each try goes half of the way to the gain, and the third is final, whether or not it's exact.
fn Toy.narrow(self, hour: Int, target: Int, edit rivals: [Rival]) {
  for edit rival in rivals {
    section = rival.trial.section
    thicker = rival.trial.with_layer(hour)
    gain = @melt_in(section, rival.trial.layer_hours) - @melt_in(section, thicker.layer_hours)
    while rival.bound.gain >= target and not rival.bound.is_final {
      rival.bound.gain -= (rival.bound.gain - gain + 1) / 2
      rival.bound.outlooks_tried += 1
      rival.bound.is_final = rival.bound.outlooks_tried == 3
    }
  }
}

fn Toy.untreated(self, hours: [Int]) -> List<Measurement> {
  List.filled_by(@melt.size, section => @measure(hours, Trial.bare(section)))
}

fn Toy.share(self, hours: [Int], room: [Size]) -> Shares {
  share(
    hours,
    room,
    @untreated(hours),
    (trial, _, edit _trail) => @measure(hours, trial),
    (slot, target, edit rivals) => @narrow(hours[slot], target, edit rivals),
  )
}

fn Toy.total(self, hours: [Int], shares: [Size?]) -> Int {
  var total = 0
  for section in 0..@melt.size {
    slots = List.filled_by(hours.size, slot => slot).filter(slot => shares[slot] == section)
    total += @melt_in(section, slots.map(slot => hours[slot]))
  }

  total
}

test "an hour goes where it prevents the most, and not just where the melt is worst" {
  toy = Toy { melt: [[90, 0, 0], [0, 5, 5], [0, 8, 0]], shade: 10 }
  expect toy.share([1], [9, 9, 9]) == [1]
}

test "a section that can wait leaves the early hour to one that can't" {
  toy = Toy { melt: [[0, 0, 9], [5, 0, 0]], shade: 10 }
  expect toy.share([0, 2], [9, 9]) == [1, 0]
}

test "hours that would prevent nothing are left free" {
  toy = Toy { melt: [[0, 15, 0, 0]], shade: 10 }
  expect toy.share([0, 1, 2, 3], [9]) == [0, 0, none, none]
  expect toy.share([], [9]).is_empty()
}

test "a layer that adds to the melt is never laid" {
  expect Toy { melt: [[4, 4]], shade: -1 }.share([0, 1], [9]) == [none, none]
}

test "a section with no room is passed over, and a tie goes to the first" {
  expect Toy { melt: [[9], [5], [5]], shade: 10 }.share([0], [0, 1, 1]) == [1]
}

test "covers stay thin, every hour helps, and none would help more elsewhere" (seed: u32) {
  var rng = random.new(seed)
  sections = 1 + rng.below(5)
  toy = Toy {
    melt: List.filled_by(sections, _ => List.filled_by(8, _ => max(rng.below(30) - 15, 0))),
    shade: 1 + rng.below(9),
  }

  room = List.filled_by(sections, _ => Size(rng.below(4)))
  hours = List.filled_by(9, hour => hour).filter(_ => rng.below(3) > 0)

  shares = toy.share(hours, room)
  total = toy.total(hours, shares)
  for section in 0..sections {
    expect shares.count(share => share == section) <= room[section]
  }

  for slot, share in shares {
    var changed = copy shares
    changed[slot] = none
    if share is not none { expect toy.total(hours, changed) > total }
    for section in 0..sections {
      changed[slot] = section
      if changed.count(other => other == section) <= room[section] {
        expect toy.total(hours, changed) >= total
      }
    }
  }
}

test "the best section is found behind many whose melt is worse, but too early to stop" {
  toy = Toy { melt: List.filled(96, [50, 4]) + [[0, 5]], shade: 10 }
  expect toy.share([1], List.filled(toy.melt.size, 1)) == [96]
}

test "the plan is the plain version's, in whatever order many cores finish" (seed: u32) {
  var rng = random.new(seed)
  sections = 1 + rng.below(24)

  // The larger melt is too much for a bound to hold exactly.
  scale = [1, 10_000_000_000][rng.below(2)]
  toy = Toy {
    melt: List.filled_by(
      sections,
      _ => List.filled_by(8, _ => max(scale * (rng.below(30) - 15) + rng.below(2), 0)),
    ),
    shade: scale * (rng.below(11) - 1),
  }

  room = List.filled_by(sections, _ => Size(rng.below(4)))
  hours = List.filled_by(9, hour => hour).filter(_ => rng.below(5) > 0)
  expected =
    plain_sharing.share(hours, room, trial => toy.melt_in(trial.section, trial.layer_hours))
  expect toy.share(hours, room) == expected

  at_once = 2 + rng.below(12)
  var search = Search(hours, room, toy.untreated(hours)), running = List<Task>()
  loop {
    while running.size < at_once and search.next_task() is some(task) { running.push(task) }
    if running.is_empty() { break }
    var task = running.swap_remove(rng.below(running.size))
    task.run(
      (trial, _, edit _trail) => toy.measure(hours, trial),
      (slot, target, edit rivals) => toy.narrow(hours[slot], target, edit rivals),
    )
    search.finish(task)
  }

  expect search.best_shares() == expected
}
