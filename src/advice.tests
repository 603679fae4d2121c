import random
import /audit/plain_hours
import /audit/plain_sharing
import ./ice { Column }
import ./plain_solver
import ./samples { after_start, any_survey, drill_some, flight, section, shift, steady, survey_of }
import ./surface
import ./times { Time }
import ./trials { trial_with }
import ./weather { Run }

test "a section stays on the list though snow would save it, and only one outlook melts it" {
  sections = [section("cold", -20.0), section("warm", -2.0, 0.3)]
  survey = survey_of(sections, [steady(100.0, -15.0), steady(700.0, -9.0)], shift_minutes: 240)
  advice = advise(survey)
  expect advice.untreated[1].map(run => run.melt is not none) == [false, true]
  expect advice.treated[1].all(run => run.melt is none)
  expect advice.inspections.map(entry => entry.section) == [1]

  // One layer isn't enough, and a third would be wasted.
  expect Forecaster(survey).run([trial_with(1, [1])])[0][1].melt is not none
  expect advice.jobs
    == [0, 60].map(minutes => Job { start: after_start(minutes).minute, section: 1 })
  expect advice.free_hours.size == 4
}

test "the only free hour goes to the dustier section, once the flight has gone" {
  sections = [section("clean", -1.0, 0.1), section("dusty", -1.0, 0.8)]
  var survey = survey_of(sections, [steady(700.0, -9.0)], shift_minutes: 150)
  survey.flights.push(flight("F", after_start(30), after_start(75)))
  advice = advise(survey)
  expect advice.jobs == [Job { start: after_start(75).minute, section: 1 }]

  // The layer is finished at 135 minutes, and so counts from hour 3.
  expect advice.treated[1] == Forecaster(survey).run([trial_with(1, [3])])[0]
}

test "a cover never passes its limit, counting the snow that's already there" {
  (snow_mm, layers) = each((0, 3), (20, 2), (21, 1), (41, 0), (70, 0))
  dusty = section("dusty", -0.1, 1.0, snow_mm)
  advice = advise(survey_of([dusty], [steady(1000.0, -3.0)], shift_minutes: 600))
  expect advice.untreated[0][0].melt is not none
  expect advice.jobs.size == layers
}

test "no work is planned where nothing melts" {
  advice = advise(survey_of([section("cold", -20.0)], [steady(700.0, -9.0)], shift_minutes: 240))
  expect advice.inspections.is_empty() and advice.jobs.is_empty()
}

test "the cover that a section needs is found even with no hours to lay it" {
  sections = [
    section("cold", -20.0),
    section("mild", -3.0, 0.3),
    section("filthy", -0.1, 1.0),
    section("full", -0.1, 1.0, snow_mm: 60),
  ]
  survey = survey_of(sections, [steady(100.0, -15.0), steady(700.0, -9.0)], shift_minutes: 30)
  advice = advise(survey)
  expect advice.free_hours.is_empty()
  expect advice.layers_needed == [0, 1, none, none]
}

test "a cover has to hold in every outlook, and not just the one that melts the most" {
  outlooks = [steady(0.0, 4.5), steady(470.0, -9.0)]
  survey = survey_of([section("mild", -1.0, 0.6)], outlooks)
  advice = advise(survey)
  melt = advice.untreated[0].map(run => run.melt?.total_mm else 0.0)
  expect melt[0] > melt[1]
  one_layer = plain_outcomes(survey, 0, [0])
  expect one_layer.map(run => run.melt is none) == [true, false]
  expect advice.layers_needed == [2]
}

pub fn plain_outcomes(survey: Survey, section: Size, layer_hours: [Int]) -> List<Outcome> {
  column = Column(survey.sections[section])
  layer_mm = survey.spreading.layer_mm
  survey.outlooks.map(outlook => {
    skies = surface.skies(outlook)
    plain_solver.simulate(Run { column, skies, layer_hours, layer_mm })
  })
}

fn plain_layers_needed(survey: Survey, section: Size, room: Size) -> Size? {
  for layers in 0..=room {
    runs = plain_outcomes(survey, section, List.filled(layers, 0))
    if runs.all(run => run.melt is none) { return layers }
  }

  none
}

fn expect_plain_advice(survey: Survey, step: MarkStep? = none) {
  starts = plain_hours.free_hours(survey, step)
  hours = starts.map(start => (start + 60 - survey.start.minute).ceil_div(60))
  room = survey.sections.map(section => room_for_layers(section, survey.spreading))
  shares = plain_sharing.share(hours, room, trial => {
    mm = plain_outcomes(survey, trial.section, trial.layer_hours)
      .sum(run => run.melt?.total_mm else 0.0)
    (mm * 1000.0).ceil().to_int() else panic("melt is finite")
  })

  advice = advise(survey, step: step)
  expect advice.free_hours == starts
  expect advice.jobs == jobs_for(starts, shares)
  for section in 0..room.size {
    planned = plain_sharing.trial_of(section, hours, shares)
    expect advice.untreated[section].value == plain_outcomes(survey, section, [])
    expect advice.treated[section].value == plain_outcomes(survey, section, planned.layer_hours)
    expect advice.layers_needed[section] == plain_layers_needed(survey, section, room[section])
  }
}

const example: [u8] = embed "../examples/runway.json"

test "the example gets the plain version's advice" {
  set_time_limit(120s)
  expect_plain_advice(survey.parse(example))
}

test "a random survey gets the plain version's advice" (seed: u32) {
  set_time_limit(120s)
  var rng = random.new(seed)
  expect_plain_advice(any_survey(edit rng, 3))
}

test "a random survey with pockets gets the plain version's advice" (seed: u32) {
  set_time_limit(120s)
  var rng = random.new(seed)
  var survey = any_survey(edit rng, 3)
  drill_some(edit survey, edit rng)
  expect_plain_advice(survey)
}

// The outlooks, the shifts and the flights begin at any minute, and may overlap.
fn add_odd_times(edit survey: Survey, edit rng: random.Rng) {
  survey.start.minute += rng.below(60) - 30
  for _ in 0..rng.below(3) {
    from = survey.start.minute + rng.below(60 * survey.hours() + 60) - 60
    survey.shifts.push(shift(Time { minute: from }, Time { minute: from + 60 + rng.below(90) }))
  }

  for _ in 0..rng.below(4) {
    to = survey.start.minute + 1 + rng.below(60 * survey.hours())
    survey.flights.push(flight("F", Time { minute: to - 1 - rng.below(45) }, Time { minute: to }))
  }
}

fn any_step(edit rng: random.Rng) -> MarkStep { [5, 10, 15, 30, 60][rng.below(5)] }

test "a random survey with work on marks gets the plain version's advice" (seed: u32) {
  set_time_limit(120s)
  var rng = random.new(seed)
  var survey = any_survey(edit rng, 2)
  add_odd_times(edit survey, edit rng)
  expect_plain_advice(survey, any_step(edit rng))
}

// With no forecasts to run, this can try many more timetables.
test "the free hours on marks are the plain version's" (seed: u32) {
  var rng = random.new(seed)
  for _ in 0..20 {
    var survey = any_survey(edit rng, 1)
    add_odd_times(edit survey, edit rng)
    step = any_step(edit rng)
    expect Timetable(survey, step).free_hours() == plain_hours.free_hours(survey, step)
  }
}

// There are enough melting sections to fill several batches, and two groups of searches for covers.
test "a section's forecast and the cover that it needs don't depend on the other sections" {
  set_time_limit(120s)
  var rng = random.new(each(1, 2))
  sections = List.filled_by(50, i => {
    section("{i}", 0.3 - 4.0 * rng.float(), rng.float(), [0, 0, 0, 25][rng.below(4)])
  })

  outlooks = [steady(100.0, -15.0), steady(0.0, 5.0), steady(700.0, -9.0)]
  together = advise(survey_of(sections, outlooks))
  expect together.inspections.size > 32 and Set.of(together.layers_needed).size > 2
  for at, own in sections {
    alone = advise(survey_of([own], outlooks))
    expect together.untreated[at] == alone.untreated[0]
    expect together.layers_needed[at] == alone.layers_needed[0]
  }
}
